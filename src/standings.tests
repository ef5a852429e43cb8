import ./samples { earned, entry, pass, problem, wrong }

test "the best submission counts, and ties share a place" {
  standings = Standings {
    problems: [
      problem("sum", [
        entry("cy", [pass, pass, pass]),
        entry("cy", [pass, wrong, :not_run], "2.py"),
        entry("bo", [wrong, :not_run, :not_run]),
        entry("di", [pass, earned(2500), pass]),
      ]),
      problem("sort", [entry("ann", [pass, pass, pass])]),
    ],
  }

  expect standings.table() == """
    Place  Student   sum  sort  Total
        1  ann         -   100    100
        1  cy        100     -    100
        3  di       47.5     -   47.5
        4  bo          0     -      0

    """
}

test "a provisional score is marked, unless a final one equals it" {
  failed = TestResult.excused("no disk")
  standings = Standings {
    problems: [
      problem("sum", [
        entry("ann", [pass, failed, failed]),
        entry("bo", [pass, pass, failed]),
        entry("bo", [pass, pass, pass], "2.py"),
        entry("cy", [pass, failed, wrong]),
      ]),
    ],
  }

  expect standings.table() == """
    Place  Student   sum  Total
        1  ann      100?   100?
        1  bo        100    100
        3  cy         30     30

    """
  expect standings.excuses()
    == ["ann's 1.py for sum, on b, c: no disk", "bo's 1.py for sum, on c: no disk"]
}

expect Standings { problems: [] }.table() == "Place  Student  Total\n"
