import ./notes { CompilerLine }
import ./outcomes { Outcome }
import ./samples { earned, entry, pass, problem, wrong }

fn show(problems: [GradedProblem], students: [Text] = ["ann"]) -> Text {
  sections(Standings { problems }, [], Set.of(students)).join("\n")
}

fn headings(shown: Str) -> List<Text> {
  shown.lines()
    .filter(line => not line.is_empty() and not line.starts_with(" "))
    .map(line => copy line)
}

const failed = TestResult.excused("no disk")

test "a section has the score, each group's part of it, and each test's result" {
  expect show([problem("sum", [entry("ann", [pass, earned(2500), failed])])]) == """

    ann, sum, 1.py: 47.5? of 100 (counts)
      group small: 30 of 30
      group all: 17.5? of 70, weakest test b
      test a: accepted, 0.1 s
      test b: 25% credit, 0.1 s
      test c: excused, since no disk
    """
}

test "students are in the table's order, problems in the contest's, and files by name" {
  (none_right, all_right) = (List.filled(3, wrong), List.filled(3, pass))
  problems: List<GradedProblem> = [
    problem("sum", [
      entry("ann", none_right, "2.py"),
      entry("ann", none_right, "10.py"),
      entry("bo", all_right),
      entry("cy", all_right),
    ]),
    problem("odd", [entry("bo", none_right), entry("bo", all_right, "2.py")]),
  ]
  expect headings(show(problems, ["ann", "bo"])) == [
    "bo, sum, 1.py: 100 of 100 (counts)",
    "bo, odd, 1.py: 0 of 100",
    "bo, odd, 2.py: 100 of 100 (counts)",
    "ann, sum, 10.py: 0 of 100 (counts)",
    "ann, sum, 2.py: 0 of 100",
  ]
}

test "a final score counts before an equal provisional one, as in the table" {
  entries = [entry("ann", [pass, pass, failed]), entry("ann", [pass, pass, pass], "2.py")]
  expect headings(show([problem("sum", entries)]))
    == ["ann, sum, 1.py: 100? of 100", "ann, sum, 2.py: 100 of 100 (counts)"]
}

test "the weakest test is the first by name, and a test in no group is left out" {
  var graded = problem("sum", [entry("ann", [wrong, pass, wrong])])
  graded.rules.groups = [
    Group { name: "z", points: 5, tests: [2, 0] },
    Group { name: "samples", points: 0, tests: [0] },
  ]
  expect show([graded]) == """

    ann, sum, 1.py: 0 of 5 (counts)
      group z: 0 of 5, weakest test a
      group samples: 0 of 0
      test a: wrong answer, 0.1 s
      test c: wrong answer, 0.1 s
    """
}

const not_built = TestResult.judged(Outcome {
  verdict: :not_built,
  cpu_ms: 0,
  was_alone: true,
  note: :compiler([CompilerLine { pieces: ["", ": no main"] }]),
})

test "a failed build only has groups and tests if it still scores" {
  entries = [
    entry("ann", [not_built, :not_run, :not_run]),
    entry("ann", [pass, not_built, :not_run], "2.py"),
  ]
  expect show([problem("sum", entries)]) == """

    ann, sum, 1.py: 0 of 100
      failed to build
        1.py: no main

    ann, sum, 2.py: 30 of 100 (counts)
      failed to build
        2.py: no main
      group small: 30 of 30
      group all: 0 of 70, weakest test b
      test a: accepted, 0.1 s
      test b: failed to build
      test c: skipped
    """
}

test "a language's extra time is shown just before the groups, and left out with them" {
  var graded = problem("sum", [
    entry("ann", [not_built, :not_run, :not_run]),
    entry("ann", [pass, not_built, :not_run], "2.py"),
  ])
  for edit each in graded.entries { each.submission.time_percent = 101 }
  expect show([graded]).starts_with("""

    ann, sum, 1.py: 0 of 100
      failed to build
        1.py: no main

    ann, sum, 2.py: 30 of 100 (counts)
      failed to build
        2.py: no main
      time limit: 1010 ms
      group small: 30 of 30
    """)
}

fn describe_slow(cpu_ms: Size, was_alone: Bool) -> Text {
  describe(:judged(Outcome { verdict: :too_slow, cpu_ms, was_alone, note: :remark("stopped") }))
}

test describe_slow {
  0, false     => "too slow, 0.1 s: stopped"
  100, false   => "too slow, 0.1 s: stopped"
  101, true    => "too slow, 0.2 s alone: stopped"
  901, false   => "too slow, 1.0 s: stopped"
  12_000, true => "too slow, 12.0 s alone: stopped"
}
