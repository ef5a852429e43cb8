// A contest as the judging sees it. Files are known by their digests, so that renaming one loses no
// results, and editing one always does.
import glob
import json { Json }
import ./outcomes { BaseLimits, Limits, Margin, TimePercent }
import ./scoring { Group }

// A SHA-256 hash, in hex.
pub type Digest = Text

pub data Contest { margin: Margin, languages: Map<Text, Language>, problems: List<Problem> }
  where every later, problem in problems {
    every earlier in 0..later { problems[earlier].rules.name != problem.rules.name }
  }

// A mistake in how the contest is set up, or in what's asked of it.
pub data Mistake { message: Text }

// The student with this name, or else those who match it as a pattern. There's at least one.
pub fn Contest.resolve_students(self, who: Str) -> Set<Text> {
  students = @problems.flat_map(problem => problem.submissions.map(each => each.student))
  if students.has(who) { return Set.of([copy who]) }
  message = "no student matches \"{who}\""
  matching = students.filter(student => glob.fnmatch(who, student, glob.Options {})) catch e {
    fail Mistake { message: "{message}: {e}" }
  }

  if matching.is_empty() { fail Mistake { message } }
  Set.of(matching)
}

// Whether one of these students submitted this source for the problem.
pub fn Contest.has_source_by(self, students: Set<Text>, problem: Str, source: Str) -> Bool {
  @problems.any(each => {
    each.rules.name == problem
      and each.submissions.any(sent => sent.digest == source and students.has(sent.student))
  })
}

pub data Problem { rules: Rules, submissions: List<Submission> }
  where are_distinct(submissions.map(each => (each.student, each.file))),
    are_distinct(rules.groups.map(group => group.name)),
    have_one_percent_per_source(submissions)

// All that decides what a submission scores on a problem.
pub data Rules is Json {
  name: Text,
  limits: BaseLimits,
  checker: Checker?,
  tests: List<Test>,
  groups: List<Group>,
}
  where every group in groups {
    every test in group.tests { test < tests.size }
  }

pub fn Rules.limits_for(self, submission: Submission) -> Limits {
  // The time is the language's percentage of the problem's, rounded up to a whole millisecond.
  claim 0 <= result.time_ms * 100 - Int(@limits.time_ms) * submission.time_percent < 100

  // Nobody gets less than the problem's time, and at 100 they get just that.
  claim result.time_ms >= @limits.time_ms
  claim (result.time_ms == @limits.time_ms) == (submission.time_percent == 100)
  claim result.memory_mb == @limits.memory_mb and result.output_mb == @limits.output_mb

  @limits.with_time(submission.time_percent)
}

// The tests that are in some group, in order.
pub fn Rules.grouped_tests(self) -> List<Size> {
  claim every test: Size {
    result.has(test) == @groups.any(group => group.tests.has(test))
  }

  Set.of(@groups.flat_map(group => group.tests)).keys().sorted()
}

// Changes are found by name, so a name that was used twice could hide one.
fn are_distinct<T: Key + Copy>(names: [T]) -> Bool {
  claim result == names.all_distinct(name => name)

  Set.of(names).size == names.size
}

// Identical sources share their results, so they have to share a time limit.
fn have_one_percent_per_source(submissions: [Submission]) -> Bool {
  claim result == every a in submissions {
    every b in submissions {
      if a.digest == b.digest { a.time_percent == b.time_percent }
    }
  }

  percents = Map.of(submissions, each => (each.digest, each.time_percent))
  submissions.all(each => percents.get(each.digest) == each.time_percent)
}

// `digest` covers the executable and the files beside it.
pub data Checker is Json { file: Text, digest: Digest }

// `digest` covers the input and the answer.
pub data Test is Json { name: Text, digest: Digest }

// `digest` covers the source and its language's commands. `language` is the file's extension, and
// `time_percent` is that language's.
pub data Submission is Json {
  student: Text,
  file: Text,
  language: Text,
  digest: Digest,
  time_percent: TimePercent = 100,
}

pub fn Submission.label(self, problem: Str) -> Text { "{@student}'s {@file} for {problem}" }

// A program and its arguments, in which {source} and {program} stand for paths.
pub type CommandLine = List<Text> where it.size > 0, "needs a program to run"

// `control` is the source of a program that's known to build and to exit with 0. If it doesn't,
// the fault is the machine's.
pub data Language is Json {
  build: CommandLine?,
  run: CommandLine,
  control: Text,
  time_percent: TimePercent = 100,
}

// All that an outcome depends on.
pub data RunKey is Json { submission: Digest, test: Digest, checker: Digest?, limits: Limits }

pub fn Rules.key(self, submission: Submission, test: Size) -> RunKey {
  RunKey {
    submission: submission.digest,
    test: @tests[test].digest,
    checker: @checker?.digest,
    limits: @limits_for(submission),
  }
}

// Two runs share a key exactly when the submission, the test, its checker and the limits are equal.
pub proof fn key_covers_everything(
  a: Rules,
  a_submission: Submission,
  a_test: Size,
  b: Rules,
  b_submission: Submission,
  b_test: Size,
) {
  require a_test < a.tests.size, b_test < b.tests.size
  claim (a.key(a_submission, a_test) == b.key(b_submission, b_test))
    == (a_submission.digest == b_submission.digest
      and a.tests[a_test].digest == b.tests[b_test].digest
      and a.checker?.digest == b.checker?.digest
      and a.limits_for(a_submission) == b.limits_for(b_submission))
}
