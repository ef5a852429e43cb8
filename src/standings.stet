// Every submission's results, and the students' totals and places that follow from them.
import json { Json }
import unicode
import ./contest { Contest, Problem, Rules, Submission }
import ./judge { Job, SheetIndex }
import ./scoring { Score }
import ./sheet { TestResult, marks_of }

pub data Standings { problems: List<GradedProblem> }
pub Standings is Json { is_saved = true }

pub data GradedProblem { rules: Rules, entries: List<Entry> }
  where every entry in entries { entry.results.size == rules.tests.size }

pub data Entry { submission: Submission, results: List<TestResult> }

pub fn Standings.of(contest: Contest, jobs: [Job]) -> Standings {
  proved require judge.are_jobs_of(contest, jobs)
  claim result.are_from(contest, jobs)
  claim if jobs.all(job => job.sheet.is_settled()) { result.is_settled() }
  claim result.has_distinct_names()
  claim never panics

  sheets = SheetIndex.of(jobs)
  problems = contest.problems.map(problem => GradedProblem {
    rules: problem.rules,
    entries: problem.submissions.map(submission => {
      found = sheets.find(problem.rules, submission) else panic("every source has a job")
      Entry { submission, results: found.results }
    }),
  })

  prove every at, graded in problems { graded.is_from(contest.problems[at], jobs) }
  prove every at, graded in problems { graded.has_distinct_names() } by {
    names_stay_distinct(graded, contest.problems[at], jobs)
  }

  Standings { problems }
}

pub spec fn Standings.are_from(self, contest: Contest, jobs: [Job]) -> Bool {
  @problems.size == contest.problems.size
    and every at, graded in @problems { graded.is_from(contest.problems[at], jobs) }
}

// It has the problem's rules, and an entry for each submission, with its own job's results.
pub spec fn GradedProblem.is_from(self, problem: Problem, jobs: [Job]) -> Bool {
  @rules == problem.rules
    and @entries.size == problem.submissions.size
    and every at, entry in @entries {
      entry.submission == problem.submissions[at] and any job in jobs {
        job.judges(@rules, entry.submission) and entry.results == job.sheet.results
      }
    }
}

pub spec fn Standings.has_distinct_names(self) -> Bool {
  @problems.all_distinct(problem => problem.rules.name)
    and every problem in @problems { problem.has_distinct_names() }
}

pub spec fn GradedProblem.has_distinct_names(self) -> Bool {
  @rules.groups.all_distinct(group => group.name)
    and @entries.all_distinct(entry => (entry.submission.student, entry.submission.file))
}

proof fn names_stay_distinct(graded: GradedProblem, problem: Problem, jobs: [Job]) {
  require graded.is_from(problem, jobs)
  claim graded.has_distinct_names()
}

// The score of a group, a submission or a student, and whether it's shown with a `?`.
pub data Earned { score: Score, is_provisional: Bool }

pub fn Earned.text(self) -> Text {
  scoring.format(@score) + if @is_provisional { "?" } else { "" }
}

pub fn GradedProblem.earned(self, entry: Entry) -> Earned {
  Earned { score: @score_of(entry), is_provisional: @is_provisional(entry) }
}

pub fn GradedProblem.score_of(self, entry: Entry) -> Score {
  claim result == @earned_by(entry)

  scoring.score(@rules.groups, marks_of(entry.results))
}

pub fn GradedProblem.is_provisional(self, entry: Entry) -> Bool {
  claim result == @relies_on_excuse(entry)

  scoring.is_provisional(@rules.groups, marks_of(entry.results))
}

pub spec fn GradedProblem.earned_by(self, entry: Entry) -> Int {
  scoring.total(@rules.groups, entry.results.map(each => each.mark()))
}

pub spec fn GradedProblem.relies_on_excuse(self, entry: Entry) -> Bool {
  scoring.relies_on(@rules.groups, entry.results.map(each => each.mark()), :excused)
}

// Whether no test that was left out could change a score.
pub spec fn Standings.is_settled(self) -> Bool {
  every problem in @problems {
    every entry in problem.entries {
      scoring.is_settled(problem.rules.groups, entry.results.map(each => each.mark()))
    }
  }
}

// Whether each score is also the student's own, and owes nothing to a runner's failure.
pub spec fn Standings.is_final(self) -> Bool {
  @is_settled() and every problem in @problems {
    every entry in problem.entries { not problem.relies_on_excuse(entry) }
  }
}

pub fn Standings.is_provisional(self) -> Bool {
  claim result == any problem in @problems {
    any entry in problem.entries { problem.relies_on_excuse(entry) }
  }

  @problems.any(problem => problem.entries.any(entry => problem.is_provisional(entry)))
}

// Which of a student's submissions gives their score. Of equal scores, a final one wins, and then
// the first.
pub fn GradedProblem.find_counted(self, entries: [Entry]) -> Int? {
  claim (result is none) == entries.is_empty()
  claim if result is some(chosen) {
    0 <= chosen < entries.size and every at, entry in entries {
      not @is_better(entry, entries[chosen])
        and (at >= chosen or @is_better(entries[chosen], entry))
    }
  }

  entries.find_max_by(entry => (@score_of(entry), not @is_provisional(entry)))
}

pub spec fn GradedProblem.is_better(self, a: Entry, b: Entry) -> Bool {
  @earned_by(a) > @earned_by(b)
    or @earned_by(a) == @earned_by(b) and @relies_on_excuse(b) and not @relies_on_excuse(a)
}

// The score that counts, or none if the student submitted nothing.
pub fn GradedProblem.best_of(self, student: Str) -> Earned? {
  claim @is_best(student, result)

  entries = @entries_of(student)
  @earned(entries[try @find_counted(entries)])
}

pub fn GradedProblem.entries_of(self, student: Str) -> List<Entry> {
  @entries.filter(entry => entry.submission.student == student)
}

// One of the student's own submissions has this score, and none of them does better.
pub spec fn GradedProblem.is_best(self, student: Str, cell: Earned?) -> Bool {
  best = cell else return @entries.all(entry => entry.submission.student != student)
  (any entry in @entries {
    entry.submission.student == student
      and @earned_by(entry) == best.score
      and @relies_on_excuse(entry) == best.is_provisional
  })
    and every entry in @entries {
      if entry.submission.student == student {
        @earned_by(entry) < best.score
          or @earned_by(entry) == best.score
            and (@relies_on_excuse(entry) or not best.is_provisional)
      }
    }
}

// `cells` has an item for each problem.
pub data Row { place: Int, student: Text, total: Score, cells: List<Earned?> }

// From first place down. Students with equal totals share a place, and are listed by name.
pub fn Standings.rows(self) -> List<Row> {
  // Everyone who submitted has one row, and nobody else has any.
  claim every student: Text {
    result.any(row => row.student == student) == @has_student(student)
  }

  claim result.all_distinct(row => row.student)
  claim every row in result { @adds_up(row) }

  // A place is one more than the number of students who have more points.
  claim every row in result {
    row.place == 1 + result.count(other => other.total > row.total)
  }

  claim every at in 1..result.size { result[at - 1].total >= result[at].total }

  students = @problems.flat_map(problem => problem.entries.map(entry => entry.submission.student))
  var rows = Set.of(students).keys().map(student => {
    cells = @problems.map(problem => problem.best_of(student))
    Row { place: 0, student, total: cells.sum(cell => cell?.score else 0), cells }
  })

  rows.sort_by(row => (-row.total, row.student[..]))
  for at in 0..rows.size {
    invariant every done in 0..at { are_above(rows, rows[done].place - 1, rows[done].total) }

    is_tied = at > 0 and rows[at].total == rows[at - 1].total
    rows[at].place = if is_tied { rows[at - 1].place } else { at + 1 }
  }

  prove every row in rows {
    row.place == 1 + rows.count(other => other.total > row.total)
  } by {
    count_above(rows, row.place - 1, row.total)
  }

  rows
}

// Whether the first `count` rows have more than `total`, and no others do.
spec fn are_above(rows: [Row], count: Int, total: Int) -> Bool {
  0 <= count <= rows.size and every at, row in rows { (row.total > total) == (at < count) }
}

proof fn count_above(rows: [Row], count: Int, total: Int) {
  require are_above(rows, count, total)
  claim rows.count(row => row.total > total) == count

  if rows.size > 0 {
    count_above(rows[..rows.size - 1], min(count, rows.size - 1), total)
  }
}

pub spec fn Standings.has_student(self, student: Str) -> Bool {
  any problem in @problems {
    any entry in problem.entries { entry.submission.student == student }
  }
}

// The row has the student's best score on each problem, and their sum.
pub spec fn Standings.adds_up(self, row: Row) -> Bool {
  row.cells.size == @problems.size
    and row.total == row.cells.sum(cell => cell?.score else 0)
    and every at, problem in @problems { problem.is_best(row.student, row.cells[at]) }
}

pub fn Standings.table(self) -> Text {
  // Below the headings there's a line for each row, in order.
  claim any unicode.format_table(lines, _) returned text {
    text == result
      and lines.size == @rows().size + 1
      and lines[0][2..] == @problems.map(problem => problem.rules.name) + ["Total"]
      and every at, row in @rows() { row.is_shown_as(lines[at + 1]) }
  }

  names = @problems.map(problem => problem.rules.name)
  headings: List<List<Text>> = [["Place", "Student"] + names + ["Total"]]
  lines = headings + @rows().map(row => row.texts())
  unicode.format_table(lines, [:right, :left] + List.filled(names.size + 1, unicode.Align.right))
}

fn Row.texts(self) -> List<Text> {
  claim @is_shown_as(result)

  total = Earned { score: @total, is_provisional: @cells.any(cell => cell?.is_provisional == true) }

  ["{@place}", @student] + @cells.map(cell => cell?.text() else "-") + [total.text()]
}

spec fn Row.is_shown_as(self, texts: [Text]) -> Bool {
  is_provisional = any cell in @cells { cell is some(best) and best.is_provisional }
  texts.size == @cells.size + 3
    and texts[0].bytes == signed_decimal(@place)
    and texts[1] == @student
    and shows(texts[texts.size - 1], @total, is_provisional)
    and every at, cell in @cells {
      if cell is some(best) {
        shows(texts[at + 2], best.score, best.is_provisional)
      } else {
        texts[at + 2] == "-"
      }
    }
}

spec fn shows(text: Str, score: Score, is_provisional: Bool) -> Bool {
  text == if is_provisional { "{scoring.format(score)}?" } else { scoring.format(score) }
}

// A line for each provisional score and reason, with the tests that it was given for.
pub fn Standings.excuses(self) -> List<Text> {
  var lines = List<Text>()
  for problem in @problems {
    for entry in problem.entries {
      if not problem.is_provisional(entry) { continue }
      var tests_by_reason = Map<Text, List<Text>>()
      for test, found in entry.results {
        if found is :excused(reason) {
          tests_by_reason.get_or_insert(reason, []).push(problem.rules.tests[test].name)
        }
      }

      label = entry.submission.label(problem.rules.name)
      for reason, tests in tests_by_reason {
        lines.push("{label}, on {tests.join(", ")}: {reason}")
      }
    }
  }

  lines
}
