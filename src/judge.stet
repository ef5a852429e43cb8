// Decides what runs, and when.
//
// The work goes in rounds. First the submissions share the machine, and each goes through its tests
// until its score is settled or a run is in doubt. Once all of them have stopped, the machine is
// empty, and the doubtful runs are repeated one by one.
//
// A submission runs one test at a time, since each result may make the next run unnecessary.
//
// Skipped tests that were asked for get rounds of their own, once every score is settled, so that
// they can't disturb a run that counts.
import system
import tasks
import ./contest { Contest, Digest, Rules, RunKey, Submission }
import ./firsts { FirstOutcomes, Firsts }
import ./journal { Journal }
import ./notes { CompilerLine, Note }
import ./outcomes { Outcome, Verdict }
import ./sheet { Sheet, TestResult }

// `failed` means that the runner itself did, and says nothing about the submission.
pub port Runner {
  build(rules: Rules, submission: Submission, is_alone: Bool) within forever
    -> built | rejected(List<CompilerLine>) | failed(Text)

  run(rules: Rules, submission: Submission, test: Size, is_alone: Bool) within forever
    -> ran(verdict: Verdict, cpu_ms: Size, note: Note?) | failed(Text)
}

// `runs` counts submission and test pairs, however many tries each took.
pub type Job {
  pub readonly sheet: Sheet,
  pub readonly reused: Int,
  pub readonly runs: Int = 0,
  pub readonly repeats: Int = 0,
  is_built: Bool = false,
}
  claim every method {
    @sheet.is_for(old @sheet.rules, old @sheet.margin, old @sheet.submission)
      and @sheet.is_full == old @sheet.is_full
      and if @sheet.is_full { @sheet.results == old @sheet.results }
  }

// Finds a submission's sheet, which it shares with any identical source for the same problem.
pub type SheetIndex { sheets: Map<(Text, Digest), read Sheet> }

pub fn SheetIndex.of(jobs: [Job]) -> SheetIndex {
  SheetIndex {
    sheets: Map.of(jobs, job => ((job.sheet.rules.name, job.sheet.submission.digest), job.sheet)),
  }
}

pub fn SheetIndex.find(self, rules: Rules, submission: Submission) -> read Sheet? {
  from self

  @sheets.get((rules.name, submission.digest))
}

// What one try at a test gave. A result that comes from the build holds for every test.
data Try { test_result: TestResult, is_from_build: Bool = false }

const tries_alone = 2

// Settles every score. There's one job for each problem and distinct source, so that identical
// submissions can't end up with different scores. Then it runs the skipped tests of the students
// who are `in_full`.
pub fn judge(
  contest: Contest,
  history: Journal,
  runners: Int,
  in_full: Set<Text> = Set(),
) -> List<Job> {
  claim if succeeds { are_jobs_of(contest, result) }
  claim if succeeds {
    every job in result { job.sheet.is_settled() }
  }

  // Exactly the submissions that were asked for go on to their skipped tests, and leave none out.
  claim if succeeds {
    every job in result {
      job.sheet.is_finished()
        and job.sheet.is_full
          == contest.has_source_by(in_full, job.sheet.rules.name, job.sheet.submission.digest)
    }
  }

  // All that's saved is what a run gave for that very key. So an excused test never is.
  claim before Journal.add(_, key, outcome) { was_run(key, outcome) }
  claim before FirstOutcomes.offer(_, key, outcome) { was_given(key, outcome) }

  // The same goes for what's put on a sheet, unless it's the first that was offered for its key. A
  // test is only excused if a runner failed on it.
  claim before Sheet.fill_in(filled, test, found) {
    test < filled.rules.tests.size and match found {
      :judged(outcome) => was_given(filled.rules.key(filled.submission, test), outcome)
        or FirstOutcomes.offer(_, filled.rules.key(filled.submission, test), _) returned (outcome)
      :excused(_) => has_run_failed(filled.rules, filled.submission, test)
        or has_build_failed(filled.rules, filled.submission)
      :not_run => false
    }
  }

  // Only `share_machine` has runs side by side, and they've all ended by the time that it returns.
  // It sends none as alone, so one that is sent as alone has no other beside it.
  claim never uses tasks except [share_machine, Runner]

  var jobs = plan(contest, history)
  with Firsts = FirstOutcomes() {
    run_rounds(edit jobs, history, runners)
    prove are_jobs_of(contest, jobs)
    ask_for_skipped(edit jobs, contest, in_full)
    prove are_jobs_of(contest, jobs)
    run_rounds(edit jobs, history, runners)
  }

  jobs
}

fn run_rounds(edit jobs: [Job], history: Journal, runners: Int) {
  claim are_same_jobs(jobs, old jobs)
  claim if succeeds {
    every job in jobs { job.sheet.is_finished() }
  }

  while jobs.any(job => job.sheet.next_test() is not none) {
    invariant are_same_jobs(jobs, old jobs)

    share_machine(edit jobs, history, runners)
    for edit job in jobs {
      if job.sheet.next_test() is some(test) { job.repeat_alone(test, history) }
    }
  }
}

spec fn are_same_jobs(jobs: [Job], earlier: [Job]) -> Bool {
  jobs.size == earlier.size and every at, job in jobs {
    was = earlier[at].sheet
    job.sheet.is_for(was.rules, was.margin, was.submission)
      and job.sheet.is_full == was.is_full
      and if was.is_full { job.sheet.results == was.results }
  }
}

fn ask_for_skipped(edit jobs: [Job], contest: Contest, students: Set<Text>) {
  proved require every job in jobs { job.sheet.is_settled() and not job.sheet.is_full }
  claim jobs.size == (old jobs).size and every at, job in jobs {
    was = (old jobs)[at].sheet
    job.sheet.is_for(was.rules, was.margin, was.submission)
      and job.sheet.results == was.results
      and job.sheet.is_full
        == contest.has_source_by(students, was.rules.name, was.submission.digest)
  }

  for edit job in jobs {
    if contest.has_source_by(students, job.sheet.rules.name, job.sheet.submission.digest) {
      job.sheet.ask_for_skipped()
    }
  }
}

// Every submission has a job, and every job is for a submission, under its problem's rules and
// with its language's time.
pub spec fn are_jobs_of(contest: Contest, jobs: [Job]) -> Bool {
  contest.problems.all(problem => covers(jobs, problem.rules, problem.submissions))
    and jobs.all(job => job.is_in(contest))
}

pub spec fn covers(jobs: [Job], rules: Rules, submissions: [Submission]) -> Bool {
  every submission in submissions {
    any job in jobs { job.judges(rules, submission) }
  }
}

pub spec fn Job.is_in(self, contest: Contest) -> Bool {
  @sheet.margin == contest.margin and any problem in contest.problems {
    @sheet.rules == problem.rules and problem.submissions.has(@sheet.submission)
  }
}

pub spec fn Job.judges(self, rules: Rules, submission: Submission) -> Bool {
  @sheet.rules == rules
    and @sheet.submission.digest == submission.digest
    and @sheet.submission.time_percent == submission.time_percent
}

// Whether a runner has given this outcome for this key. A rejected build holds for every test.
spec fn was_given(key: RunKey, outcome: Outcome) -> Bool {
  was_run(key, outcome) or outcome.verdict is :not_built and was_rejected(key, outcome)
}

spec fn was_run(key: RunKey, outcome: Outcome) -> Bool {
  any Runner.run(rules, submission, test, is_alone) returned answer {
    test < rules.tests.size
      and rules.key(submission, test) == key
      and answer == :ran(outcome.verdict, outcome.cpu_ms, outcome.note)
      and is_alone == outcome.was_alone
  }
}

spec fn was_rejected(key: RunKey, outcome: Outcome) -> Bool {
  any Runner.build(rules, submission, is_alone) returned answer {
    key.submission == submission.digest
      and key.limits == rules.limits_for(submission)
      and is_alone == outcome.was_alone
      and answer is :rejected(lines)
      and outcome.note == :compiler(lines)
  }
}

spec fn has_run_failed(rules: Rules, submission: Submission, test: Size) -> Bool {
  any Runner.run(sent_rules, sent, sent_test, _) returned answer {
    sent_rules == rules and sent == submission and sent_test == test and answer is not :ran(_, _, _)
  }
}

spec fn has_build_failed(rules: Rules, submission: Submission) -> Bool {
  any Runner.build(sent_rules, sent, _) returned answer {
    sent_rules == rules and sent == submission and answer is not :built | :rejected(_)
  }
}

fn plan(contest: Contest, history: Journal) -> List<Job> {
  claim are_jobs_of(contest, result)
  claim every job in result { not job.sheet.is_full }

  var jobs = List<Job>()
  for done, problem in contest.problems {
    rules = Frozen.of(problem.rules)
    var seen = Set<Text>()
    for at, submission in problem.submissions {
      invariant every each in contest.problems[..done] {
        covers(jobs, each.rules, each.submissions)
      }

      invariant covers(jobs, rules, problem.submissions[..at])
      invariant every digest in seen {
        any job in jobs {
          job.sheet.rules == rules
            and job.sheet.submission.digest == digest
            and problem.submissions.has(job.sheet.submission)
        }
      }

      if seen.add(submission.digest) {
        fresh = Sheet(rules, contest.margin, submission, history)
        jobs.push(Job { reused: fresh.results.count(each => each is :judged(_)), sheet: fresh })
      }
    }
  }

  jobs
}

fn share_machine(edit jobs: [Job], history: Journal, runners: Int) {
  claim before Runner.build(_, _, is_alone) { not is_alone }
  claim before Runner.run(_, _, _, is_alone) { not is_alone }

  tasks.each(edit jobs, max_tasks: runners, (_, job) => job.run_until_in_doubt(history))
}

// Leaves a doubtful test off the sheet, so that it's still the next one.
fn Job.run_until_in_doubt(edit self, history: Journal) {
  while @sheet.next_test() is some(test) {
    @runs += 1
    found = @try_test(test, is_alone: false).test_result
    if found is :excused(_) or not @sheet.accepts(found) { return }
    @record(test, found, history)
    if @sheet.next_test() is none { @log("judged") }
  }
}

fn Job.repeat_alone(edit self, test: Size, history: Journal) {
  proved require @sheet.may_run(test)

  @repeats += 1
  var latest = @try_test(test, is_alone: true)
  for _ in 1..tries_alone {
    if latest.test_result is :excused(_) { latest = @try_test(test, is_alone: true) }
  }

  @record(test, latest.test_result, history)
  @log("{@sheet.rules.tests[test].name}, alone: {@sheet.all_results()[test].describe()}")
  if latest.is_from_build {
    while @sheet.next_test() is some(other) { @record(other, latest.test_result, history) }
  }
}

fn Job.try_test(edit self, test: Size, is_alone: Bool) -> Try {
  proved require @sheet.may_run(test)
  claim result.test_result is :excused(_)
    or result.test_result is :judged(outcome) and outcome.was_alone == is_alone

  // A verdict only ever comes from a runner that did its job.
  claim if result.test_result is :judged(outcome) {
    (any Runner.run(_, _, sent, alone) returned answer {
      sent == test
        and alone == is_alone
        and answer == :ran(outcome.verdict, outcome.cpu_ms, outcome.note)
    }) or (outcome.verdict is :not_built and Runner.build returned :rejected(_))
  }

  if not @is_built {
    if @build(is_alone) is some(test_result) { return Try { test_result, is_from_build: true } }
    @is_built = true
  }

  test_result: TestResult = match Runner.run(@sheet.rules, @sheet.submission, test, is_alone) {
    :ran(verdict, cpu_ms, note) => :judged(Outcome { verdict, cpu_ms, was_alone: is_alone, note })
    :failed(reason) => :excused(reason)
    :timed_out | :canceled | :malformed => :excused("the runner didn't answer")
  }

  Try { test_result }
}

// Returns none if there's now a program to run.
fn Job.build(self, is_alone: Bool) -> TestResult? {
  match Runner.build(@sheet.rules, @sheet.submission, is_alone) {
    :built => none
    :rejected(lines) => :judged(Outcome {
      verdict: :not_built,
      cpu_ms: 0,
      was_alone: is_alone,
      note: :compiler(lines),
    })
    :failed(reason) => :excused(reason)
    :timed_out | :canceled | :malformed => :excused("the runner didn't answer")
  }
}

// An excused test or a failed build isn't saved, so the next rejudge tries it again.
fn Job.record(edit self, test: Size, found: TestResult, history: Journal) {
  proved require @sheet.accepts(found)
  claim if succeeds and found is :judged(outcome) and outcome.verdict is not :not_built {
    key = @sheet.rules.key(@sheet.submission, test)
    Journal.add(key: key, outcome: outcome) returned _ or Firsts.offer(key, _) returned some(_)
  }

  // No key is saved twice in a rejudge.
  claim before Journal.add(_, key, outcome) { Firsts.offer(key, outcome) returned none }

  if found is :judged(outcome) {
    key = @sheet.rules.key(@sheet.submission, test)
    if Firsts.offer(key, outcome) is some(first) {
      if not @sheet.accepts(:judged(first)) { panic("it counted under the same limits and margin") }
      return @sheet.fill_in(test, :judged(first))
    }

    if outcome.verdict is not :not_built { history.add(key, outcome) }
  }

  @sheet.fill_in(test, found)
}

fn Job.log(self, news: Str) {
  line = "{@sheet.submission.label(@sheet.rules.name)}: {news}"
  Log.line("rejudge: {system.unquoted_line(line)}")
}

pub fn summary(jobs: [Job]) -> Text {
  skipped = jobs.sum(job => job.sheet.all_results().count(each => each is :not_run))
  "Runs: {jobs.sum(job => job.runs)} made, {jobs.sum(job => job.repeats)} of them repeated alone, "
    + "{jobs.sum(job => job.reused)} reused, {skipped} skipped."
}
