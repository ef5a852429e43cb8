// One submission's results, as the judging fills them in.
import json { Json }
import ./contest { Rules, Submission }
import ./journal { Journal }
import ./notes { CompilerLine }
import ./outcomes { Limits, Margin, Outcome }
import ./scoring { Mark }

pub type TestResult =
  | not_run
  | judged(Outcome)
  | excused(reason: Text)  // The runners kept failing.

pub TestResult is Json

pub fn TestResult.mark(self) -> Mark {
  claim (result is :excused) == (self is :excused(_))
  claim (result is :open) == (self is :not_run)
  claim if self is :judged(outcome) {
    result == :earned(if outcome.verdict is :answered(credit) { credit } else { 0 })
  }

  match self {
    :not_run => :open
    :judged(outcome) => :earned(outcome.verdict.credit())
    :excused(_) => :excused
  }
}

pub fn TestResult.describe(self) -> Text {
  match self {
    :not_run => "skipped"
    :judged(outcome) => outcome.verdict.describe()
    :excused(reason) => "excused, since {reason}"
  }
}

pub fn marks_of(results: [TestResult]) -> List<Mark> { results.map(each => each.mark()) }

// What the compiler said, if one of these results is a failed build.
pub fn build_failure(results: [TestResult]) -> List<CompilerLine>? {
  claim (result is not none) == has_failed_to_build(results)

  for each in results {
    if each is :judged(outcome) and outcome.verdict is :not_built {
      return if outcome.note is some(:compiler(lines)) { lines } else { [] }
    }
  }

  none
}

pub spec fn has_failed_to_build(results: [TestResult]) -> Bool {
  any each in results { each is :judged(outcome) and outcome.verdict is :not_built }
}

// A submission's results, with those of any skipped tests that were run afterward.
pub fn with_extras(results: [TestResult], extras: Map<Size, TestResult>) -> List<TestResult> {
  claim adds_to(result, results)

  List.filled_by(results.size, test => {
    if results[test] is :not_run and extras.get(Size(test)) is some(extra) {
      extra
    } else {
      results[test]
    }
  })
}

// Whether only results that were skipped differ.
pub spec fn adds_to(known: [TestResult], scored: [TestResult]) -> Bool {
  known.size == scored.size
    and every test, each in scored { each is :not_run or known[test] == each }
}

// A sheet that `is_full` goes on to its skipped tests. Their results are kept apart, in `extras`,
// so that no score can rest on them.
pub type Sheet {
  pub readonly rules: Frozen<Rules>,
  pub readonly margin: Margin,
  pub readonly submission: Submission,
  pub readonly results: List<TestResult>,
  pub readonly is_full: Bool = false,
  pub readonly extras: Map<Size, TestResult> = Map(),
}
  claim @results.size == @rules.tests.size
  claim if @is_full { @is_settled() }
  // No doubtful run ever counts, unless it had the machine to itself.
  claim every each in @results {
    each.is_beyond_doubt(@rules.limits_for(@submission), @margin)
  }
  claim every _, each in @extras {
    each.is_beyond_doubt(@rules.limits_for(@submission), @margin)
  }
  // A sheet never passes to another submission, or to other rules.
  claim every method { @is_for(old @rules, old @margin, old @submission) }
  // Nothing that's found for a skipped test changes a result that was scored.
  claim every method {
    if old @is_full { @is_full and @results == old @results }
  }

spec fn TestResult.is_beyond_doubt(self, limits: Limits, margin: Margin) -> Bool {
  if self is :judged(outcome) {
    outcome.was_alone or not outcomes.is_doubtful(outcome, limits, margin)
  }
}

pub spec fn Sheet.is_for(self, rules: Rules, margin: Margin, submission: Submission) -> Bool {
  @rules == rules and @margin == margin and @submission == submission
}

// Starts with every earlier outcome that's still valid.
pub fn Sheet.new(
  rules: Frozen<Rules>,
  margin: Margin,
  submission: Submission,
  history: Journal,
) -> Sheet {
  claim result.is_for(rules, margin, submission) and not result.is_full
  claim every test, each in result.results {
    each is :not_run
      or each is :judged(outcome) and history.earlier.get(rules.key(submission, test)) == outcome
  }

  // Only this rejudge's own build can fail a submission.
  claim every each in result.results {
    if each is :judged(outcome) { outcome.verdict is not :not_built }
  }

  // No valid outcome is passed over.
  claim every test, each in result.results {
    limits = rules.limits_for(submission)
    if history.earlier.get(rules.key(submission, test)) is some(outcome)
        and (outcome.was_alone or not outcomes.is_doubtful(outcome, limits, margin)) {
      each == :judged(outcome)
    }
  }

  var results = List<TestResult>()
  for test in 0..rules.tests.size {
    earlier = history.reusable(rules.key(submission, test), margin)
    results.push(if earlier is some(outcome) { :judged(outcome) } else { :not_run })
  }

  Sheet { rules, margin, submission, results }
}

pub fn Sheet.ask_for_skipped(edit self) {
  proved require @is_settled()
  claim @is_full and @results == old @results

  @is_full = true
}

pub fn Sheet.all_results(self) -> List<TestResult> { with_extras(@results, @extras) }

pub fn Sheet.next_test(self) -> Size? {
  claim if result is some(test) { @may_run(test) } else { @is_finished() }

  if @is_full { @next_skipped() } else { scoring.next_test(@rules.groups, marks_of(@results)) }
}

fn Sheet.next_skipped(self) -> Size? {
  known = @all_results()
  if build_failure(known) is not none { return none }
  @rules.grouped_tests().first_where(test => known[test] is :not_run)
}

pub spec fn Sheet.is_finished(self) -> Bool {
  @is_settled()
    and if @is_full {
      every test in 0..@results.size { not @has_skipped(test) }
    }
}

pub spec fn Sheet.may_run(self, test: Size) -> Bool {
  @needs(test) or @is_full and @has_skipped(test)
}

// Whether the test is in a group and has no result, and the submission hasn't failed to build.
pub spec fn Sheet.has_skipped(self, test: Int) -> Bool {
  known = @all_results()
  0 <= test < known.size
    and known[test] is :not_run
    and @rules.groups.any(group => group.tests.any(each => each == test))
    and not has_failed_to_build(known)
}

pub spec fn Sheet.needs(self, test: Size) -> Bool {
  scoring.is_needed(@rules.groups, @results.map(each => each.mark()), test)
}

pub spec fn Sheet.is_settled(self) -> Bool {
  scoring.is_settled(@rules.groups, @results.map(each => each.mark()))
}

// Whether this result may go on the sheet.
pub fn Sheet.accepts(self, offered: TestResult) -> Bool {
  :judged(outcome) = offered else return true
  outcome.is_final(@rules.limits_for(@submission), @margin)
}

// Also fills in any other test with the same contents, which then needn't be run.
pub fn Sheet.fill_in(edit self, test: Size, offered: TestResult) {
  proved require @accepts(offered)
  claim every other, each in @results {
    is_same = @rules.tests[other].digest == @rules.tests[test].digest
    each == if is_same and not @is_full { offered } else { (old @results)[other] }
  }

  claim every other: Size {
    is_same = other < @results.size and @rules.tests[other].digest == @rules.tests[test].digest
    @extras.get(other) == if is_same and @is_full { offered } else { (old @extras).get(other) }
  }

  for other in 0..@results.size {
    if @rules.tests[other].digest != @rules.tests[test].digest { continue }
    if @is_full { @extras[other] = offered } else { @results[other] = offered }
  }
}
