// Explains every score that differs between two standings.
//
// Students, problems, files, groups and tests are all matched by name.
part proofs/changes

import ./contest { Rules }
import ./outcomes { Outcome }
import ./scoring { Credit, Group, Score, format, full_credit }
import ./sheet { TestResult, marks_of }
import ./standings { Entry, GradedProblem, Row, Standings }

// One submission, as it was graded on one occasion.
data Grading { problem: read GradedProblem, entry: read Entry }

// Returns the report's lines, which are none if no submission's score has changed.
pub fn explain(before: Standings, after: Standings) -> List<Text> {
  claim result.is_empty() == not any student: Text { has_changed(before, after, student) }

  // Each student whose scores changed has a part, which begins with their old and new totals.
  claim every student: Text {
    if has_changed(before, after, student) {
      has_block(
        result,
        under(heading(student, before.rows(), after.rows()), explain_files(before, after, student)),
      )
    }
  }

  (old_rows, new_rows) = (before.rows(), after.rows())
  students = either(new_rows.map(row => row.student), old_rows.map(row => row.student))
  lines = students.flat_map(student => explain_student(before, after, student, old_rows, new_rows))
  proof pieces_are_blocks(
    students,
    student => explain_student(before, after, student, old_rows, new_rows),
  )
  prove every student: Text {
    if has_changed(before, after, student) { students.has(student) }
  }

  lines
}

// Whether one of the student's files has come, gone or changed its score.
pub spec fn has_changed(before: Standings, after: Standings, student: Str) -> Bool {
  any problem: Text {
    any file: Text {
      score_in(find(before, student, problem, file))
        != score_in(find(after, student, problem, file))
    }
  }
}

fn explain_student(
  before: Standings,
  after: Standings,
  student: Str,
  old_rows: [Row],
  new_rows: [Row],
) -> List<Text> {
  details = explain_files(before, after, student)
  if details.is_empty() { [] } else { under(heading(student, old_rows, new_rows), details) }
}

fn heading(student: Str, old_rows: [Row], new_rows: [Row]) -> Text {
  claim if old_rows.all_distinct(row => row.student) and new_rows.all_distinct(row => row.student) {
    every was in old_rows {
      every now in new_rows {
        if was.student == student and now.student == student {
          result
            == "{student}: {format(was.total)} (place {was.place}) -> {format(now.total)} (place {now.place})"
        }
      }
    }
  }

  was = old_rows.first_where(row => row.student == student)
  now = new_rows.first_where(row => row.student == student)
  "{student}: {describe_row(was)} -> {describe_row(now)}"
}

fn explain_files(before: Standings, after: Standings, student: Str) -> List<Text> {
  claim result.is_empty() == not has_changed(before, after, student)
  claim every problem: Text {
    every file: Text {
      has_block(result, explain_file(before, after, student, (problem, file)))
    }
  }

  files = either(files_of(after, student), files_of(before, student))
  lines = files.flat_map(file => explain_file(before, after, student, file))
  proof pieces_are_blocks(files, file => explain_file(before, after, student, file))
  prove every problem: Text {
    every file: Text {
      files.has((problem, file))
        or find(before, student, problem, file) is none
          and find(after, student, problem, file) is none
    }
  }

  lines
}

fn explain_file(
  before: Standings,
  after: Standings,
  student: Str,
  name: (Text, Text),
) -> List<Text> {
  (problem, file) = name
  explain_submission(find(before, student, problem, file), find(after, student, problem, file))
}

fn describe_row(found: read Row?) -> Text {
  row = found else return "absent"
  "{format(row.total)} (place {row.place})"
}

// The problem and the name of each of a student's files.
fn files_of(all: Standings, student: Str) -> List<(Text, Text)> {
  claim every problem in all.problems {
    every entry in problem.entries {
      if entry.submission.student == student {
        result.has((problem.rules.name, entry.submission.file))
      }
    }
  }

  all.problems.flat_map(problem => {
    problem.entries
      .filter(entry => entry.submission.student == student)
      .map(entry => (problem.rules.name, entry.submission.file))
  })
}

fn find(all: Standings, student: Str, problem_name: Str, file: Str) -> Grading? {
  problem = try all.problems.first_where(each => each.rules.name == problem_name)
  entry = try problem.entries.first_where(each => {
    each.submission.student == student and each.submission.file == file
  })

  Grading { problem, entry }
}

fn explain_submission(before: Grading?, after: Grading?) -> List<Text> {
  claim result.is_empty() == (score_in(before) == score_in(after))

  // A changed score is given with every group whose score changed, and there's at least one.
  claim if before is some(was) and after is some(now) and was.score() != now.score() {
    result[0].starts_with("{now.title()}: {format(was.score())} -> {format(now.score())}")
      and (every name: Text { has_block(result, explain_group(name, was, now)) })
      and if was.problem.has_distinct_names() and now.problem.has_distinct_names() {
        result.size >= 3
      }
  }

  match (before, after) {
    (none, none) => []
    (none, some(now)) => ["{now.title()}: new, and scores {format(now.score())}{now.aside()}"]
    (some(was), none) => ["{was.title()}: removed, and had scored {format(was.score())}"]
    (some(was), some(now)) => {
      if was.score() == now.score() { return [] }
      title = "{now.title()}: {format(was.score())} -> {format(now.score())}{now.aside()}"
      under(title, explain_groups(was, now))
    }
  }
}

spec fn score_in(found: Grading?) -> Int? {
  grading = try found
  grading.problem.earned_by(grading.entry)
}

fn explain_groups(was: Grading, now: Grading) -> List<Text> {
  claim every name: Text { has_block(result, explain_group(name, was, now)) }
  claim if was.problem.has_distinct_names()
      and now.problem.has_distinct_names()
      and score_in(was) != score_in(now) {
    result.size >= 2
  }

  names = either(now.group_names(), was.group_names())
  lines = names.flat_map(name => explain_group(name, was, now))
  proof pieces_are_blocks(names, name => explain_group(name, was, now))
  prove every name: Text {
    names.has(name) or was.earned_in_named(name) == now.earned_in_named(name)
  }

  proof some_group_changed(was, now)
  lines
}

fn explain_group(name: Str, was: Grading, now: Grading) -> List<Text> {
  // A group whose score changed gets a line with both scores, and at least one reason below it.
  claim if was.earned_in_named(name) == now.earned_in_named(name) {
    result.is_empty()
  } else {
    result.size >= 2
      and result[0]
        == "group {name}: {format(was.group_score(name))} -> {format(now.group_score(name))}"
  }

  (old_score, new_score) = (was.group_score(name), now.group_score(name))
  if old_score == new_score { return [] }
  reasons: List<Text> = match (was.group(name), now.group(name)) {
    (_, none) => ["the group was removed"]
    (none, some(group)) => ["the group is new"] + now.shortfall(group)
    (some(old_group), some(new_group)) => reasons_within(was, old_group, now, new_group)
  }

  ["group {name}: {format(old_score)} -> {format(new_score)}"] + indented(reasons)
}

fn reasons_within(was: Grading, old_group: Group, now: Grading, new_group: Group) -> List<Text> {
  claim if old_group.points != new_group.points or was.credit(old_group) != now.credit(new_group) {
    result.size > 0
  }

  var reasons = List<Text>()
  if old_group.points != new_group.points {
    reasons.push("it's now worth {new_group.points} points, not {old_group.points}")

    // The tests of a group that's worth nothing aren't run, so there's nothing to compare.
    if old_group.points == 0 or new_group.points == 0 { return reasons + now.shortfall(new_group) }
  }

  // The tests that account for a change are those, on the worse side, that are below the better
  // side's weakest. The better side earned something, so none of its tests was skipped.
  (old_credit, new_credit) = (was.credit(old_group), now.credit(new_group))
  for test in now.tests_below(new_group, old_credit) {
    reasons.push(
      if was.member(old_group, now.test_name(test)) is some(old_test) {
        describe_change(was, old_test, now, test)
      } else {
        "test {now.test_name(test)} joined the group: {now.entry.results[test].describe()}"
      }
    )
  }

  for test in was.tests_below(old_group, new_credit) {
    reasons.push(
      if now.member(new_group, was.test_name(test)) is some(new_test) {
        describe_change(was, test, now, new_test)
      } else {
        "test {was.test_name(test)} left the group, and had been: {was.entry.results[test].describe()}"
      }
    )
  }

  if new_credit >= old_credit { reasons.append(now.shortfall(new_group)) }
  reasons
}

fn describe_change(was: Grading, old_test: Size, now: Grading, new_test: Size) -> Text {
  (old_result, new_result) = (was.entry.results[old_test], now.entry.results[new_test])
  old_key = was.problem.rules.key(was.entry.submission, old_test)
  new_key = now.problem.rules.key(now.entry.submission, new_test)
  var causes = List<Text>()
  if old_key.test != new_key.test { causes.push("the test changed") }
  if old_key.checker != new_key.checker { causes.push("the checker changed") }
  if old_key.limits != new_key.limits { causes.push("the limits changed") }
  if old_key.submission != new_key.submission { causes.push("the source or its language changed") }
  if causes.is_empty() { causes.push("it was run again") }
  is_about_time =
    [old_result, new_result].any(each => each is :judged(Outcome { verdict: :too_slow, .. }))
  if is_about_time and new_result is :judged(outcome) and outcome.was_alone {
    causes.push("took {outcome.cpu_ms} of {new_key.limits.time_ms} ms on an empty machine")
  }

  "test {now.test_name(new_test)}: {old_result.describe()} -> {new_result.describe()} ({causes.join("; ")})"
}

fn Grading.title(self) -> Text { "{@problem.rules.name}, {@entry.submission.file}" }

fn Grading.score(self) -> Score {
  claim result == score_in(self)

  @problem.score_of(@entry)
}

fn Grading.aside(self) -> Str {
  is_beaten = @problem.best_of(@entry.submission.student) is some(best) and best.score > @score()
  if is_beaten { " (a better submission counts)" } else { "" }
}

fn Grading.group_names(self) -> List<Text> { @problem.rules.groups.map(group => group.name) }

fn Grading.group(self, name: Str) -> read Group? {
  @problem.rules.groups.first_where(group => group.name == name)
}

fn Grading.group_score(self, name: Str) -> Score {
  claim result == @earned_in_named(name)

  @group(name)?.score(marks_of(@entry.results)) else 0
}

spec fn Grading.earned_in_named(self, name: Str) -> Int {
  group = @problem.rules.groups.first_where(each => each.name == name) else return 0
  @earned_in(group)
}

spec fn Grading.earned_in(self, group: Group) -> Int {
  scoring.earned_by(group, @entry.results.map(each => each.mark()))
}

fn Grading.credit(self, group: Group) -> Credit { group.weakest_credit(marks_of(@entry.results)) }

fn Grading.test_name(self, test: Size) -> Str { @problem.rules.tests[test].name }

fn Grading.member(self, group: Group, name: Str) -> Size? {
  group.tests.first_where(test => @test_name(test) == name)
}

fn Grading.tests_below(self, group: Group, credit: Credit) -> List<Size> {
  group.tests.filter(test => @entry.results[test].mark().credit() < credit)
}

// Says what keeps a group from its full points, if anything does.
fn Grading.shortfall(self, group: Group) -> List<Text> {
  if group.points == 0 { return [] }
  weakest = @tests_below(group, full_credit).min_by(test => @entry.results[test].mark().credit())
    else return []
  ["its weakest test is {@test_name(weakest)}: {@entry.results[weakest].describe()}"]
}

// The items of both lists, once each.
fn either<T: Key + Copy>(first: [T], second: [T]) -> List<T> { Set.of(first + second).keys() }

fn indented(lines: [Text]) -> List<Text> { lines.map(line => "  {line}") }

fn under(title: Str, details: [Text]) -> List<Text> {
  claim result.size == details.size + 1 and result[0] == title
  claim every block: List<Text> {
    if has_block(details, block) { has_block(result, block) }
  }

  lines = [copy title] + indented(details)
  prove is_block_at(lines, details, 1)
  proof blocks_nest(lines, details)
  lines
}

// Whether the block's lines come one after another in `lines`, however they're indented.
pub spec fn has_block(lines: [Text], block: [Text]) -> Bool {
  block.is_empty() or any at in 0..lines.size { is_block_at(lines, block, at) }
}

pub spec fn is_block_at(lines: [Text], block: [Text], at: Int) -> Bool {
  0 <= at
    and at + block.size <= lines.size
    and every offset, line in block { lines[at + offset].ends_with(line) }
}
