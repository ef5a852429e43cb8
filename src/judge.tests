import io
import sim
import system { FakeDisk }
import ./contest { Problem, Test }
import ./outcomes { BaseLimits }
import ./scoring { Group }

// How a submission does on a test. The limit is 1,000 ms.
type Behavior =
  | passes
  | earns_half
  | fails_it
  | loops
  | crashes
  | passes_only_alone
  | slow_even_alone
  | crashes_when_busy
  | breaks_runner_once
  | breaks_runner

type Build = works | is_rejected | is_rejected_when_busy | breaks

data Student { build: Build = :works, on_test: [Behavior; 4] }

data Call { student: Size, test: Size, is_alone: Bool }

// What the fake runners know, and what they've seen.
type MachineState {
  students: List<Student> = [],
  calls: List<Call> = [],
  busy: Int = 0,
  most_busy: Int = 0,
  is_reserved: Bool = false,
}

shared port Machine = MachineState { set_up, enter, leave, note, seen, peak }

fn MachineState.set_up(edit self, students: [Student]) { self = MachineState { students } }
fn MachineState.seen(self) -> List<Call> { @calls }
fn MachineState.peak(self) -> Int { @most_busy }
fn MachineState.leave(edit self) { (@busy, @is_reserved) = (@busy - 1, false) }

fn MachineState.enter(edit self, student: Size, is_alone: Bool) -> Student {
  expect not @is_reserved and (@busy == 0 or not is_alone)
  @is_reserved = is_alone
  @busy += 1
  @most_busy = max(@most_busy, @busy)
  @students[student]
}

// Returns how many times this pair has now been sent.
fn MachineState.note(edit self, call: Call) -> Int {
  @calls.push(call)
  @calls.count(each => each.student == call.student and each.test == call.test)
}

data FakeRunner {}

fn number_of(submission: Submission) -> Size {
  Size(submission.student.to_int() else panic("students are numbered"))
}

fn work_on(submission: Submission, is_alone: Bool) -> Student {
  student = Machine.enter(number_of(submission), is_alone)
  _ = tasks.sleep(100ms * (number_of(submission) + 1))
  Machine.leave()
  student
}

FakeRunner is Runner {
  fn build(self, _rules: Rules, submission: Submission, is_alone: Bool) -> Runner.build {
    match work_on(submission, is_alone).build {
      :works => :built
      :is_rejected => :rejected([])
      :is_rejected_when_busy => if is_alone { :built } else { :rejected([]) }
      :breaks => :failed("no compiler")
    }
  }

  fn run(self, _rules: Rules, submission: Submission, test: Size, is_alone: Bool) -> Runner.run {
    tries = Machine.note(Call { student: number_of(submission), test, is_alone })
    passed = Verdict.answered(10_000)
    (verdict, cpu_ms): (Verdict, Size) = match work_on(submission, is_alone).on_test[test] {
      :passes => (passed, 10)
      :earns_half => (:answered(5000), 10)
      :fails_it => (:answered(0), 10)
      :loops => (:too_slow, 2000)
      :crashes => (:crashed, 10)
      :passes_only_alone => if is_alone { (passed, 950) } else { (:too_slow, 1200) }
      :slow_even_alone => if is_alone { (:too_slow, 1010) } else { (passed, 990) }
      :crashes_when_busy => (if is_alone { passed } else { :crashed }, 10)
      :breaks_runner_once => if tries == 1 { return :failed("no processes") } else { (passed, 10) }
      :breaks_runner => return :failed("the checker crashed")
    }

    :ran(verdict, cpu_ms, :remark("try {tries}"))
  }
}

with Machine = MachineState {}
with Runner = FakeRunner {}
with Fs, Disk, FileInfo, FileControl = FakeDisk.new()

const overlapping: List<Group> = [
  Group { name: "small", points: 30, tests: [0, 1] },
  Group { name: "all", points: 70, tests: [0, 1, 2, 3] },
]

fn contest_of(
  groups: [Group],
  students: [Student],
  digests: [Text] = ["a", "b", "c", "d"],
) -> Contest {
  Machine.set_up(students)
  rules = Rules {
    name: "sum",
    limits: BaseLimits { time_ms: 1000, memory_mb: 64, output_mb: 1 },
    checker: none,
    tests: List.filled_by(4, at => Test { name: "{at}", digest: digests[at] }),
    groups,
  }

  submissions = List.filled_by(students.size, at => Submission {
    student: "{at}",
    file: "1.py",
    language: "py",
    digest: "source {at}",
  })

  Contest { margin: 30, languages: Map(), problems: [Problem { rules, submissions }] }
}

fn scores(contest: Contest, runners: Int = 2) -> List<Int> {
  judge(contest, Journal.open("results"), runners)
    .map(job => scoring.score(job.sheet.rules.groups, sheet.marks_of(job.sheet.results)) / 10_000)
}

fn tests_sent() -> List<Size> { Machine.seen().map(call => call.test) }

// Runs every test on an empty machine, and gives the benefit of the doubt where a runner can't.
fn model_score(groups: [Group], student: Student) -> Int {
  halves = student.on_test.map(behavior => match (student.build, behavior) {
    (:is_rejected, _) => 0
    (:breaks, _) => 2
    (_, :fails_it | :loops | :crashes | :slow_even_alone) => 0
    (_, :earns_half) => 1
    else => 2
  })

  groups.sum(group => Int(group.points) * (group.tests.map(test => halves[test]).min() else 2) / 2)
}

data SmallGroup { tens: u8, has_test: [Bool; 4] }
type SmallGroups = List<SmallGroup> where it.size <= 4
type Students = List<Student> where it.size <= 5

fn groups_of(small: SmallGroups) -> List<Group> {
  List.filled_by(small.size, number => Group {
    name: "{number}",
    points: u32(small[number].tens) * 10,
    tests: List.filled_by(4, at => Size(at)).filter(at => small[number].has_test[at]),
  })
}

test "scores match running everything alone" (small: SmallGroups, students: Students) {
  groups = groups_of(small)
  expected = students.map(student => model_score(groups, student))
  expect scores(contest_of(groups, students)) == expected
  expect Machine.peak() <= 2

  // A second rejudge only has to try what the runners failed on.
  expect scores(contest_of(groups, students)) == expected
  expect Machine.seen().all(call => students[call.student].on_test[call.test] is :breaks_runner)
}

test "skipped tests are run last, for just the students who ask, and change nothing that's scored" (
  small: SmallGroups,
  students: Students,
  asks: [Bool; 5],
) {
  groups = groups_of(small)
  usual = judge(contest_of(groups, students), Journal.open("usual"), 2)
  usual_calls = Machine.seen()
  in_full = Set.of(List.filled_by(5, at => Size(at)).filter(at => asks[at]).map(at => "{at}"))
  full = judge(contest_of(groups, students), Journal.open("full"), 2, in_full)
  expect full.map(job => job.sheet.results) == usual.map(job => job.sheet.results)
  expect Machine.seen()[..usual_calls.size] == usual_calls

  extra_calls = Machine.seen()[usual_calls.size..]
  for at, student in students {
    for test in 0..4 {
      is_wanted = asks[at]
        and student.build is :works | :is_rejected_when_busy
        and usual[at].sheet.results[test] is :not_run
        and groups.any(group => group.tests.has(test))
      expect extra_calls.any(call => call.student == at and call.test == test) == is_wanted
    }
  }

  // They're saved like any others.
  _ = judge(contest_of(groups, students), Journal.open("full"), 2, in_full)
  expect Machine.seen().all(call => students[call.student].on_test[call.test] is :breaks_runner)
}

test "in any order of tasks, skipped tests share the runners, and are repeated alone" {
  student = Student { on_test: [:fails_it, :passes_only_alone, :crashes_when_busy, :breaks_runner] }
  contest = contest_of(overlapping, List.filled(3, student))
  _ = scores(contest, runners: 1)
  jobs =
    simulate(only: [], () => judge(contest, Journal.open("results"), 3, Set.of(["0", "1", "2"])))
  for job in jobs {
    expect job.sheet.all_results().map(each => each.describe())
      == ["wrong answer", "accepted", "accepted", "excused, since the checker crashed"]
  }

  expect Machine.peak() == 3
  expect summary(jobs) == "Runs: 9 made, 9 of them repeated alone, 3 reused, 0 skipped."
}

type Builds = List<Build> where it.size <= 4

// Two problems have the same submission, and may share its runs.
test "however builds have gone before, one that works earns its score" (
  earlier: Builds,
  on_test: [Behavior; 4],
  is_shared: Bool,
) {
  student = Student { on_test }
  var contest = contest_of(overlapping, [student])
  var other = copy contest.problems[0]
  other.rules.name = "other"
  if not is_shared { other.rules.limits.memory_mb = 128 }
  contest.problems.push(other)
  for build in earlier {
    Machine.set_up([Student { build, on_test }])
    _ = scores(contest)
  }

  Machine.set_up([student])
  expect scores(contest) == List.filled(2, model_score(overlapping, student))
}

test "a failed test ends the groups that it's in" {
  student = Student { on_test: [:passes, :passes, :fails_it, :passes] }
  expect scores(contest_of(overlapping, [student])) == [30]
  expect tests_sent() == [0, 1, 2]
}

test "fixing a test runs it and the tests that it had made unnecessary, and no others" {
  _ = scores(contest_of(overlapping, [Student { on_test: [:passes, :fails_it, :passes, :passes] }]))
  fixed =
    contest_of(overlapping, [Student { on_test: [Behavior.passes; 4] }], ["a", "b2", "c", "d"])
  expect scores(fixed) == [100]
  expect tests_sent() == [1, 2, 3]
}

test "identical tests and identical submissions are run once" {
  var contest =
    contest_of(overlapping, [Student { on_test: [Behavior.passes; 4] }], ["a", "b", "a", "b"])
  twin = Submission { ..contest.problems[0].submissions[0], file: "2.py" }
  contest.problems[0].submissions.push(twin)
  expect scores(contest) == [100]
  expect tests_sent() == [0, 1]
}

test "a run that's close to the limit is repeated alone, and a plainly slow one isn't" {
  student = Student { on_test: [:passes_only_alone, :passes, :loops, :passes] }
  expect scores(contest_of(overlapping, [student])) == [30]
  expect Machine.seen().map(call => (call.test, call.is_alone))
    == [(0, false), (0, true), (1, false), (2, false)]
}

test "a repeated run has the repeat's note, and keeps it when it's reused" {
  student = Student { on_test: [:passes_only_alone, :passes, :crashes, :passes] }
  for _ in 0..2 {
    [job] = judge(contest_of(overlapping, [student]), Journal.open("results"), 2)
      else panic("there's one submission")
    expect job.sheet.results.filter_map(each => if each is :judged(run) { run.note } else { none })
      == [:remark("try 2"), :remark("try 1"), :remark("try 2")]
  }

  expect tests_sent().is_empty()
}

const mixed_class: List<Student> = [
  Student { on_test: [:passes_only_alone, :passes, :slow_even_alone, :passes] },
  Student { on_test: [:passes, :earns_half, :crashes_when_busy, :passes] },
  Student { on_test: [:breaks_runner_once, :passes, :passes, :passes_only_alone] },
  Student { on_test: [:passes, :crashes, :passes, :passes] },
]

test "in any order of tasks, the runners are all used, and a repeat has the machine to itself" {
  contest = contest_of(overlapping, mixed_class)
  expect simulate(only: [], () => scores(contest, runners: 3)) == [30, 50, 100, 0]
  expect Machine.peak() == 3
}

test "results that runners save at the same time are all there for the next rejudge" {
  expect simulate(only: [], () => scores(contest_of(overlapping, mixed_class), runners: 4))
    == [30, 50, 100, 0]
  expect scores(contest_of(overlapping, mixed_class)) == [30, 50, 100, 0]
  expect tests_sent().is_empty()
}

test "an excused test is tried three times, and again by the next rejudge" {
  broken = Student { on_test: [:passes, :breaks_runner, :passes, :passes] }
  expect scores(contest_of(overlapping, [broken])) == [100]
  expect tests_sent() == [0, 1, 1, 1, 2, 3]

  mended = Student { on_test: [:passes, :fails_it, :passes, :passes] }
  expect scores(contest_of(overlapping, [mended])) == [0]
  expect tests_sent() == [1]
}

test "whatever fails, nobody loses points, and the next rejudge gets the exact scores" {
  exact: List<Int> = [30, 50, 100, 0]
  contest = contest_of(overlapping, mixed_class)
  simulate(() => sim.with_crashes(() => {
    Machine.set_up(mixed_class)
    found = scores(contest) catch io.Error(_) { return }
    expect every at in 0..4 { found[at] >= exact[at] }
  }))

  expect scores(contest_of(overlapping, mixed_class)) == exact
}

// Gives these credits in turn, whatever it's asked to run, and takes longer for some.
type Dice { halves: [Halves; 12], thrown: Size = 0 }
type Halves = Int where 0 <= it <= 2

shared port Throws = Dice { next }

fn Dice.next(edit self) -> Halves {
  @thrown = (@thrown + 1) % @halves.size
  @halves[@thrown]
}

data ErraticRunner {}

ErraticRunner is Runner {
  fn build(self, _rules: Rules, _submission: Submission, _is_alone: Bool) -> Runner.build { :built }

  fn run(self, _rules: Rules, _submission: Submission, _test: Size, _is_alone: Bool) -> Runner.run {
    halves = Throws.next()
    _ = tasks.sleep(100ms * halves)
    :ran(:answered(halves * 5000), if Throws.next() == 1 { 990 } else { 10 }, none)
  }
}

// Each problem has the same two sources, and four tests that it takes from the same three.
test "however runs vary, a rejudge with nothing to do gives the last one's scores" (
  halves: [Halves; 12],
  picks: [[Halves; 4]; 3],
  is_parallel: Bool,
) {
  students = List.filled(2, Student { on_test: [Behavior.passes; 4] })
  problems = List.filled_by(picks.size, at => {
    var problem = contest_of(overlapping, students, picks[at].map(pick => "{pick}")).problems[0]
    problem.rules.name = "{at}"
    problem
  })

  contest = Contest { margin: 30, languages: Map(), problems }
  with Throws = Dice { halves } {
    with Runner = ErraticRunner {} {
      first = scores(contest, runners: if is_parallel { 4 } else { 1 })
      saved = io.read("results")
      expect scores(contest) == first and io.read("results") == saved
    }
  }
}
