// Shows students where their points went, with a section for each of their submissions.
import ./judge { Job, SheetIndex }
import ./scoring { Group, full_credit }
import ./sheet { TestResult, marks_of }
import ./standings { Earned, Entry, GradedProblem, Standings }

// The scores come from `entry`. `results` has its results, and any that `--full` added.
data Section { problem: read GradedProblem, entry: read Entry, results: List<TestResult> }

// Each section comes after a blank line.
pub fn sections(now: Standings, jobs: [Job], students: Set<Text>) -> List<Text> {
  sheets = SheetIndex.of(jobs)
  var lines = List<Text>()
  for row in now.rows() {
    if not students.has(row.student) { continue }
    for problem in now.problems {
      entries = problem.entries_of(row.student).sorted_by(entry => entry.submission.file[..])
      counted = problem.find_counted(entries)
      for at, entry in entries {
        results = if sheets.find(problem.rules, entry.submission) is some(found) {
          sheet.with_extras(entry.results, found.extras)
        } else {
          copy entry.results
        }

        lines.push("")
        lines.append(Section { problem, entry, results }.lines(counts: at == counted))
      }
    }
  }

  lines
}

fn Section.lines(self, counts: Bool) -> List<Text> {
  proved require sheet.adds_to(@results, @entry.results)

  var lines: List<Text> = [@heading(counts)]
  if sheet.build_failure(@results) is some(said) {
    lines.push("  failed to build")
    lines.append(said.map(line => "    {line.naming(@entry.submission.file)}"))
    if @problem.score_of(@entry) == 0 { return lines }
  }

  if @entry.submission.time_percent > 100 {
    lines.push("  time limit: {@problem.rules.limits_for(@entry.submission).time_ms} ms")
  }

  lines + @problem.rules.groups.map(group => @group_line(group)) + @test_lines()
}

fn Section.heading(self, counts: Bool) -> Text {
  (rules, submission) = (@problem.rules, @entry.submission)
  points = rules.groups.sum(group => Int(group.points))
  mark = if counts { " (counts)" } else { "" }
  "{submission.student}, {rules.name}, {submission.file}: {@earned().text()} of {points}{mark}"
}

fn Section.group_line(self, group: Group) -> Text {
  earned = @earned_in(group)
  line = "  group {group.name}: {earned.text()} of {group.points}"
  if earned.score == Int(group.points) * full_credit { return line }
  "{line}, weakest test {@test_name(@weakest_test(group))}"
}

fn Section.earned(self) -> Earned {
  // It's the score that the standings go by, and the groups' parts add up to it.
  claim result.score == @problem.earned_by(@entry)
  claim result.score == @problem.rules.groups.sum(group => @part_of(group))
  claim result.is_provisional == @problem.relies_on_excuse(@entry)

  @problem.earned(@entry)
}

fn Section.earned_in(self, group: Group) -> Earned {
  claim result.score == @part_of(group)

  marks = marks_of(@entry.results)
  Earned { score: group.score(marks), is_provisional: scoring.is_provisional([group], marks) }
}

spec fn Section.part_of(self, group: Group) -> Int {
  scoring.earned_by(group, @entry.results.map(each => each.mark()))
}

fn Section.weakest_test(self, group: Group) -> Size {
  group.tests.min_by(test => (@results[test].mark().credit(), @test_name(test)))
    else panic("a group that lost points has a test")
}

fn Section.test_name(self, test: Size) -> Str { @problem.rules.tests[test].name }

fn Section.test_lines(self) -> List<Text> {
  proved require sheet.adds_to(@results, @entry.results)

  // Each result that a group was scored on is shown as it is.
  claim every group in @problem.rules.groups {
    every test in group.tests {
      @entry.results[test] is :not_run
        or result.has("  test {@test_name(test)}: {describe(@entry.results[test])}")
    }
  }

  @problem.rules.grouped_tests()
    .map(test => "  test {@test_name(test)}: {describe(@results[test])}")
}

fn describe(found: TestResult) -> Text {
  :judged(outcome) = found else return found.describe()
  if outcome.verdict is :not_built { return found.describe() }
  tenths = max(outcome.cpu_ms.ceil_div(100), 1)
  alone = if outcome.was_alone { " alone" } else { "" }
  note = if outcome.note is some(:remark(text)) { ": {text}" } else { "" }
  "{found.describe()}, {tenths / 10}.{tenths % 10} s{alone}{note}"
}
