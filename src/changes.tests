import ./contest { Checker }
import ./samples { earned, entry, judged, pass, problem, wrong }

fn only(graded: GradedProblem) -> Standings { Standings { problems: [graded] } }

fn ann_with(results: [TestResult]) -> GradedProblem { problem("sum", [entry("ann", results)]) }

// The lines below the headings for the student, the submission and the first group.
fn reasons(before: GradedProblem, after: GradedProblem) -> List<Text> {
  explain(only(before), only(after))[3..].map(line => copy line.trim())
}

test "a fixed test explains both gains and losses" {
  before = problem("sum", [
    entry("ann", [pass, wrong, :not_run]),
    entry("bo", [pass, pass, pass]),
    entry("cy", [wrong, :not_run, :not_run]),
  ])
  var after = problem("sum", [
    entry("ann", [pass, pass, earned(5000)]),
    entry("bo", [pass, judged(:crashed), pass]),
    entry("cy", [wrong, :not_run, :not_run]),
  ])
  after.rules.tests[1].digest = "fixed"
  expect explain(only(before), only(after)).join("\n") == """
    ann: 30 (place 2) -> 65 (place 1)
      sum, 1.py: 30 -> 65
        group all: 0 -> 35
          test b: wrong answer -> accepted (the test changed)
          its weakest test is c: 50% credit
    bo: 100 (place 1) -> 30 (place 2)
      sum, 1.py: 100 -> 30
        group all: 70 -> 0
          test b: accepted -> crashed (the test changed)
    """
}

test "every cause is named, and so is the time of a retimed run" {
  slow = TestResult.judged(Outcome { verdict: :too_slow, cpu_ms: 520, was_alone: true })
  var after = ann_with([pass, slow, :not_run])
  after.rules.limits.time_ms = 500
  after.rules.checker = Checker { file: "check", digest: "new" }
  after.entries[0].submission.digest = "edited"
  expect reasons(ann_with([pass, pass, pass]), after) == [
    "test b: accepted -> too slow (the checker changed; the limits changed; "
      + "the source or its language changed; took 520 of 500 ms on an empty machine)",
  ]
}

test "a score that relies on the benefit of the doubt says so" {
  excused = ann_with([pass, :excused("the disk is full"), pass])
  expect reasons(ann_with([pass, wrong, pass]), excused)
    == ["test b: wrong answer -> excused, since the disk is full (it was run again)"]
}

test "tests that join or leave a group are explained" {
  whole = ann_with([pass, pass, wrong])
  var smaller = copy whole
  smaller.rules.groups[1].tests = [0, 1]
  expect reasons(whole, smaller) == ["test c left the group, and had been: wrong answer"]
  expect reasons(smaller, whole) == ["test c joined the group: wrong answer"]
}

test "groups that are added, removed or repriced are explained" {
  whole = ann_with([pass, pass, earned(5000)])
  var free = ann_with([pass, :not_run, :not_run])
  free.rules.groups[1].points = 0
  weakest = "its weakest test is c: 50% credit"
  expect reasons(whole, free) == ["it's now worth 0 points, not 70"]
  expect reasons(free, whole) == ["it's now worth 70 points, not 0", weakest]

  free.rules.groups.truncate(1)
  expect reasons(whole, free) == ["the group was removed"]
  expect reasons(free, whole) == ["the group is new", weakest]
}

test "submissions that come and go are explained" {
  before = problem("sum", [entry("ann", [pass, pass, pass]), entry("bo", [pass, wrong, pass])])
  after =
    problem("sum", [entry("ann", [pass, pass, pass]), entry("ann", [pass, wrong, pass], "2.py")])
  expect explain(only(before), only(after)).join("\n") == """
    ann: 100 (place 1) -> 100 (place 1)
      sum, 2.py: new, and scores 30 (a better submission counts)
    bo: 30 (place 2) -> absent
      sum, 1.py: removed, and had scored 30
    """
}

type Level = Int where 0 <= it <= 2
data SmallGroup { points: Level, has_test: [Bool; 3] }
data World { groups: [SmallGroup?; 2], halves: [Level; 3] }

// Grades Ann's submission, and skips the tests that a rejudge would.
fn graded(world: World) -> GradedProblem {
  var groups = List<Group>(), results = List.filled(3, TestResult.not_run)
  for number, small in world.groups {
    SmallGroup { points, has_test } = small else continue
    tests = List.filled_by(3, at => Size(at)).filter(at => has_test[at])
    groups.push(Group { name: "{number}", points: u32(points), tests })
  }

  while scoring.next_test(groups, marks_of(results)) is some(test) {
    results[test] = earned(world.halves[test] * 5000)
  }

  var found = ann_with(results)
  found.rules.groups = groups
  found
}

test "a changed score always comes with a reason for each group" (before: World, after: World) {
  (was, now) = (graded(before), graded(after))
  lines = explain(only(was), only(now))
  is_changed = was.score_of(was.entries[0]) != now.score_of(now.entries[0])
  expect lines.any(line => line.starts_with("    group ")) == is_changed
  for at, line in lines {
    expect not line.contains("skipped")
    if line.starts_with("    group ") { expect lines[at + 1].starts_with("      ") }
  }
}

fn verdict_in(world: World, test: Size) -> Str {
  ["wrong answer", "50% credit", "accepted"][world.halves[test]]
}

test "every test that cost a group points is named, with what it gave" (
  before: World,
  after: World,
) {
  (was, now) = (graded(before), graded(World { ..before, halves: after.halves }))
  lines = explain(only(was), only(now)).map(line => copy line.trim())
  if lines.is_empty() { return }
  changes = List.filled_by(3, test => {
    name = now.rules.tests[test].name
    "test {name}: {verdict_in(before, test)} -> {verdict_in(after, test)} (it was run again)"
  })

  expect lines.all(line => changes.has(line) or not line.starts_with("test "))
  for group in now.rules.groups {
    weakest_before = group.tests.map(test => before.halves[test]).min() else 2
    for test in group.tests {
      was_run = now.entries[0].results[test] is not :not_run
      if group.points > 0 and was_run and after.halves[test] < weakest_before {
        expect lines.has(changes[test])
      }
    }
  }
}
