// Students' sections, with --show and --full.
import exec { Script }
import server/scenarios { read_file, run_command, write_file }
import ./helpers {
  add_checker, checker_program, edit_language, edit_problem, first_table, is_interrupted, prints,
  run_with_faults, with_contest, with_one_test,
}

with scenarios

const anns_section = """
  ann, sum, 1.a: 30 of 100 (counts)
    group small: 30 of 30
    group all: 0 of 70, weakest test 2
    test 1: accepted, 0.1 s
    test 2: wrong answer, 0.1 s: word 1: got "yes", wanted "no"
    test 3: skipped
  """

test "a student's section comes just before the runs, and looks the same when it's reused" {
  with_contest(() => {
    who = each("ann", "a*", "[ac]??")
    expect run_command("c --show {who}").stdout == """
      {first_table}
      {anns_section}

      Runs: 3 made, 0 of them repeated alone, 0 reused, 3 skipped.

      """
    expect run_command("c --show {who}").stdout == """
      {first_table}
      No score has changed.

      {anns_section}

      Runs: 0 made, 0 of them repeated alone, 3 reused, 3 skipped.

      """
  })
}

test "notes are saved even if nobody is shown" {
  with_contest(() => {
    expect not run_command("c").stdout.contains("word 1")
    expect run_command("c --show ann").stdout.contains("{anns_section}\n\nRuns: 0 made")
  })
}

test "a name isn't taken for a pattern" {
  with_contest(() => {
    write_file("c/sum/submissions/an[n]/1.a", "")
    shown = run_command("c --show an[n]").stdout
    expect shown.contains("\nan[n], sum, 1.a: 30") and not shown.contains("\nann, sum")
  })
}

test "only a submission with extra time is shown its time limit" {
  with_one_test(() => {
    edit_problem(sum => sum.time_ms = 1001)
    edit_language("a", language => language.time_percent = 150)
    edit_language("b", language => language.time_percent = 100)
    expect run_command("c --show *").stdout == """
      Place  Student  sum  Total
          1  ann      100    100
          2  bo         0      0

      ann, sum, 1.a: 100 of 100 (counts)
        time limit: 1502 ms
        group all: 100 of 100
        test 1: accepted, 0.1 s

      bo, sum, 1.b: 0 of 100 (counts)
        group all: 0 of 100, weakest test 1
        test 1: wrong answer, 0.1 s: word 1: got "no", wanted "yes"

      Runs: 2 made, 0 of them repeated alone, 0 reused, 0 skipped.

      """
  })
}

test "whatever is printed, it adds no line and no control character to the report" (text: Text) {
  with_one_test(() => {
    printed = "x\u{1b}[2J\u{9b}\u{2028}\u{0}{text}\r\nRuns: 0"
    is_checked = each(false, true)
    if is_checked { add_checker() }
    Exec.register(checker_program, prints("0 {printed}"))
    Exec.register("run-bo", prints(printed))
    lines = run_command("c --show bo").stdout.split('\n').map(line => copy line)
    expect lines.size == 10 and lines[6].contains("x\u{fffd}[2J\u{fffd}\u{fffd}\u{fffd}")
    expect not lines.join("").char_list().any(char => char.is_unsafe_to_print())
  })
}

test "--full runs the skipped tests of a source that the student shares, and they're reused" {
  with_contest(() => {
    write_file("c/sum/submissions/cy/2.a", "")
    ending = "  test 3: accepted, 0.1 s\n\nRuns:"
    expect run_command("c --show cy --full").stdout
      .ends_with("{ending} 4 made, 0 of them repeated alone, 0 reused, 2 skipped.\n")
    expect run_command("c --show ann").stdout
      .ends_with("{ending} 0 made, 0 of them repeated alone, 4 reused, 2 skipped.\n")
  })
}

test "a runner's failure on a skipped test is excused, and the standings are still published" {
  with_contest(() => {
    Exec.register_once("run-bo", prints("no"))
    Exec.register("run-bo", is_interrupted)
    judged = run_command("c --show bo --full")
    expect judged.exit_code == 0 and judged.stdout == """
      {first_table}
      bo, sum, 1.b: 0 of 100 (counts)
        group small: 0 of 30, weakest test 1
        group all: 0 of 70, weakest test 1
        test 1: wrong answer, 0.1 s: word 1: got "no", wanted "yes"
        test 2: excused, since run-bo exited with 130
        test 3: excused, since run-bo exited with 130

      Runs: 5 made, 2 of them repeated alone, 0 reused, 1 skipped.

      """
    expect read_file("c/.rejudge/published.json") is not none
  })
}

test "a skipped test isn't listed with those that a provisional score rests on" {
  with_contest(() => {
    for script in [is_interrupted, is_interrupted, is_interrupted, prints("yes")] {
      Exec.register_once("run-bo", script)
    }

    Exec.register("run-bo", is_interrupted)
    judged = run_command("c --show bo --full")
    expect judged.exit_code == 1 and judged.stdout.contains("bo's 1.b for sum, on 1: run-bo")
    expect judged.stdout.contains("30? of 100") and judged.stdout.contains("test 3: excused")
  })
}

test "a build that fails for --full alone costs no points" {
  with_contest(() => {
    edit_language("a", language => language.build = ["cc"])
    Exec.register("cc", Script {})
    expect run_command("c").exit_code == 0
    published = read_file("c/.rejudge/published.json")
    for _ in 0..2 {
      Exec.register_once("cc", Script { code: 1, steps: [:stderr("no\troom")] })
    }

    judged = run_command("c --show ann --full --publish")
    expect judged.exit_code == 0 and judged.stdout.starts_with(first_table)
    expect judged.stdout.contains(
      "30 of 100 (counts)\n  failed to build\n    no\u{fffd}room\n  group small: 30"
    )
    expect read_file("c/.rejudge/published.json") == published
  })
}

test "whatever fails on the skipped tests, the scores are the same, and final" {
  set_time_limit(120s)
  with_contest(() => {
    expect run_command("c").exit_code == 0
    first = run_with_faults("c --show * --full") else return
    if first.exit_code == 0 { expect first.stdout.starts_with(first_table) }
    expect first.exit_code != 1
    second = run_command("c")
    expect second.exit_code == 0 and second.stdout.starts_with(first_table)
  })
}
