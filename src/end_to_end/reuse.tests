// Which results are shared or reused, and which are run again.
import server/scenarios { remove_file, run_command, write_file }
import ./helpers {
  Group, Problem, add_checker, checker_program, edit_language, edit_problem, edit_settings,
  first_table, prints, with_contest, with_one_test,
}

with scenarios

test "a second rejudge runs nothing" {
  with_contest(() => {
    first = run_command("c -j 2")
    expect first.exit_code == 0 and first.stdout.starts_with(first_table)
    expect first.stdout.contains("Runs: 3 made, 0 of them repeated alone, 0 reused, 3 skipped.")

    second = run_command("c")
    expect second.exit_code == 0 and second.stdout.starts_with(first_table)
    expect second.stdout.contains("Runs: 0 made, 0 of them repeated alone, 3 reused, 3 skipped.")
    expect Exec.calls.size == 6  // Each run starts a meter and a program.
  })
}

test "one source gets each problem's own score, for everyone who submitted it" {
  with_contest(() => {
    odd = Problem { name: "odd", groups: [Group { name: "", points: 5, tests: ["1"] }] }
    edit_settings(settings => settings.problems.insert(0, odd))
    write_file("c/odd/tests/1.in", "1")
    write_file("c/odd/tests/1.ans", "no")
    for file in ["odd/submissions/ann/1.a", "odd/submissions/cy/1.b", "sum/submissions/cy/2.a"] {
      write_file("c/{file}", "")
    }

    expect run_command("c").stdout == """
      Place  Student  odd  sum  Total
          1  cy         5   30     35
          2  ann        0   30     30
          3  bo         -    0      0

      Runs: 5 made, 0 of them repeated alone, 0 reused, 3 skipped.

      """
    expect run_command("c").stdout.contains("No score has changed.")
  })
}

test "a source that passes a shared test only once keeps its scores in the next rejudge" {
  with_contest(() => {
    easy = Problem { name: "easy", groups: [Group { name: "", points: 5, tests: ["1"] }] }
    edit_settings(settings => settings.problems.insert(0, easy))
    write_file("c/easy/tests/1.in", "1")
    write_file("c/easy/tests/1.ans", "yes")
    write_file("c/easy/submissions/ann/1.a", "")
    Exec.register_once("run-ann", prints("no"))
    expect run_command("c -j 1").exit_code == 0
    expect run_command("c").stdout.contains("No score has changed.\n\nRuns: 0 made")
  })
}

test "fixing a file that the checker calls reruns the problem" {
  with_one_test(() => {
    add_checker()
    expect run_command("c").stdout == """
      Place  Student  sum  Total
          1  ann      100    100
          1  bo       100    100

      Runs: 2 made, 0 of them repeated alone, 0 reused, 0 skipped.

      """

    write_file("c/sum/check.py", "print(int(output == answer))")
    for credit in ["1", "0"] { Exec.register_once(checker_program, prints(credit)) }
    fixed = run_command("c -j 1")
    expect fixed.exit_code == 0 and fixed.stdout == """
      Place  Student  sum  Total
          1  ann      100    100
          2  bo         0      0

      Changed scores:
        bo: 100 (place 1) -> 0 (place 2)
          sum, 1.b: 100 -> 0
            group all: 100 -> 0
              test 1: accepted -> wrong answer (the checker changed)

      Runs: 2 made, 0 of them repeated alone, 0 reused, 0 skipped.

      """
    expect run_command("c").stdout.contains("Runs: 0 made")
  })
}

test "removing a checker's file reruns the problem, unlike adding a hidden file or a subfolder" {
  with_one_test(() => {
    add_checker()
    for made in [2, 0] { expect run_command("c").stdout.contains("Runs: {made} made") }
    remove_file("c/sum/check.py")
    for made in [2, 0] { expect run_command("c").stdout.contains("Runs: {made} made") }
    for file in [".check.sh.swp", "docs/statement.pdf"] { write_file("c/sum/{file}", "") }
    expect run_command("c").stdout.contains("Runs: 0 made")
  })
}

test "a result is reused if its limit comes out the same" {
  with_one_test(() => {
    remove_file("c/sum/submissions/bo/1.b")
    expect run_command("c").exit_code == 0
    edit_problem(sum => sum.time_ms = 500)
    edit_language("a", language => language.time_percent = 200)
    expect run_command("c").stdout.contains("Runs: 0 made")
  })
}
