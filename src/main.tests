// These tests run the real main on a simulated machine. Those in end_to_end/ do too.
import exec { Script }
import server/scenarios {
  CommandResult, read_file, remove_file, run_command, start_command, wait, write_file,
}
import ./end_to_end/helpers {
  Language, add_checker, checker_program, edit_language, edit_problem, edit_settings, first_table,
  is_interrupted, prints, row_of, run_with_faults, with_contest, with_one_test,
}

with scenarios

const report_after_fix = """
  Place  Student  sum  Total
      1  ann      100    100
      2  bo         0      0

  Changed scores:
    ann: 30 (place 1) -> 100 (place 1)
      sum, 1.a: 30 -> 100
        group all: 0 -> 70
          test 2: wrong answer -> accepted (the test changed)

  """

fn judge_then_fix_a_test() {
  expect run_command("c").exit_code == 0
  write_file("c/sum/tests/2.ans", "yes")
}

type TestNumber = Int where 0 <= it <= 2
type Edit = flip_answer(TestNumber) | flip_small_group | rename_bos_file | publish
type Edits = List<Edit> where it.size <= 4

// What Ann and Bo would score if every test were run.
fn model_totals(is_yes: [Bool; 3], small_test: TestNumber) -> List<Int> {
  [true, false].map(says_yes => {
    (if is_yes[small_test] == says_yes { 30 } else { 0 })
      + if is_yes.all(answer => answer == says_yes) { 70 } else { 0 }
  })
}

fn model_place(totals: [Int], at: Size) -> Int { 1 + totals.count(other => other > totals[at]) }

type Event = flip_answer(TestNumber) | break_or_mend_bo | publish | remove_published
type Events = List<Event> where it.size <= 5

const reason_for_bo = "test 1: excused, since run-bo exited with 130 -> wrong answer"

const anns_section = """
  ann, sum, 1.a: 30 of 100 (counts)
    group small: 30 of 30
    group all: 0 of 70, weakest test 2
    test 1: accepted, 0.1 s
    test 2: wrong answer, 0.1 s: word 1: got "yes", wanted "no"
    test 3: skipped
  """

test "two rejudges of a contest don't share the machine" {
  with_contest(() => {
    Exec.register_once("run-ann", Script { steps: [:sleep(4s), :stdout("yes")] })
    first = start_command("c")
    wait(2s)
    expect run_command("c") == CommandResult {
      exit_code: 2,
      stderr: "rejudge: another rejudge of this contest is running\n",
    }

    expect first.wait_for_exit(1m) == 0
  })
}

test "a contest with a mistake in it isn't judged" {
  with_contest(() => {
    expect run_command("c -j 0").exit_code == 2
    remove_file("c/sum/tests/2.ans")
    expect run_command("c") == CommandResult {
      exit_code: 2,
      stderr: "rejudge: c/sum/tests/2.ans: no such file or folder\n",
    }

    write_file("c/contest.json", "[]")
    expect run_command("c").stderr.starts_with("rejudge: contest.json: ")
    expect Exec.calls.is_empty()
  })
}

test "changes are explained until they're published" {
  with_contest(() => {
    judge_then_fix_a_test()
    expect run_command("c").stdout
      == report_after_fix + "\nRuns: 2 made, 0 of them repeated alone, 2 reused, 2 skipped.\n"
    expect run_command("c --publish").stdout.starts_with(report_after_fix)
    expect run_command("c").stdout.contains("No score has changed.")
  })
}

test "whatever fails while publishing, the explanation isn't lost" {
  with_contest(() => {
    judge_then_fix_a_test()
    first = run_with_faults("c --publish") else return
    second = run_command("c")
    expect second.exit_code == 0
    expect second.stdout.starts_with(report_after_fix)
      or first.stdout.starts_with(report_after_fix)
        and second.stdout.contains("No score has changed.")
  })
}

test "after any edits, totals are exact, and the changed ones are explained" (edits: Edits) {
  with_contest(() => {
    var is_yes = [true, false, true], small_test: TestNumber = 0, bos_file = 1
    var published = model_totals(is_yes, small_test)
    expect run_command("c").exit_code == 0
    for change in edits {
      match change {
        :flip_answer(test) => {
          is_yes[test] = not is_yes[test]
          write_file("c/sum/tests/{test + 1}.ans", if is_yes[test] { "yes" } else { "no" })
        }
        :flip_small_group => {
          small_test = if small_test == 0 { 1 } else { 0 }
          edit_problem(sum => sum.groups[0].tests = ["{small_test + 1}"])
        }
        :rename_bos_file => {
          remove_file("c/sum/submissions/bo/{bos_file}.b")
          bos_file += 1
          write_file("c/sum/submissions/bo/{bos_file}.b", "")
        }
        :publish => {}
      }

      judged = run_command(if change is :publish { "c --publish" } else { "c" })
      expect judged.exit_code == 0
      totals = model_totals(is_yes, small_test)
      for at, student in ["ann", "bo"] {
        (was, now) = (published[at], totals[at])
        (old_place, place) = (model_place(published, at), model_place(totals, at))
        expect row_of(student, judged.stdout) == "{place} {student} {now} {now}"
        is_explained = judged.stdout.contains(
          "{student}: {was} (place {old_place}) -> {now} (place {place})\n    sum"
        )
        if was != now { expect is_explained } else if student == "ann" { expect not is_explained }
      }

      if change is :publish | :rename_bos_file { expect judged.stdout.contains("Runs: 0 made") }
      if change is :publish { published = totals }
    }
  })
}

test "provisional standings don't replace the published ones" {
  with_contest(() => {
    judge_then_fix_a_test()
    published = read_file("c/.rejudge/published.json")
    Exec.register("run-ann", Script { runnable: false })
    refused = run_command("c --publish")
    expect refused.exit_code == 1 and refused.stderr.contains("not published")
    expect published is not none and read_file("c/.rejudge/published.json") == published
  })
}

test "damaged standings are reported, and not replaced" {
  with_contest(() => {
    file = each("published.json", "provisional.json")
    write_file("c/.rejudge/{file}", "\{")
    refused = run_command("c --publish")
    expect refused.exit_code == 2 and refused.stderr.contains("{file} is damaged")
    expect read_file("c/.rejudge/{file}") == "\{" and Exec.calls.is_empty()
  })
}

test "a change since a provisional first judging is explained" {
  with_one_test(() => {
    Exec.register("run-bo", is_interrupted)
    write_file("c/sum/tests/1.ans", "maybe")
    ending = """
      Provisional (?): the runners failed on these tests, so they count as passed.
        bo's 1.b for sum, on 1: run-bo exited with 130

      Runs: 2 made, 1 of them repeated alone, 0 reused, 0 skipped.

      """
    first = run_command("c")
    expect first.exit_code == 1 and first.stdout == """
      Place  Student   sum  Total
          1  bo       100?   100?
          2  ann         0      0

      {ending}
      """

    write_file("c/sum/tests/1.ans", "yes")
    fixed = run_command("c")
    expect fixed.exit_code == 1 and fixed.stdout == """
      Place  Student   sum  Total
          1  ann       100    100
          1  bo       100?   100?

      Changed scores:
        ann: 0 (place 2) -> 100 (place 1)
          sum, 1.a: 0 -> 100
            group all: 0 -> 100
              test 1: wrong answer -> accepted (the test changed)

      {ending}
      """
  })
}

test "changes are counted from the published standings, or else the first provisional ones" (
  events: Events,
) {
  with_contest(() => {
    var is_yes = [true, false, true], is_broken = true, is_published = false
    var compared: List<Int>? = none
    for at, event in events {
      match event {
        :flip_answer(test) => {
          is_yes[test] = not is_yes[test]
          write_file("c/sum/tests/{test + 1}.ans", if is_yes[test] { "yes" } else { "no" })
        }
        :break_or_mend_bo => {
          is_broken = not is_broken
          write_file("c/sum/submissions/bo/1.b", "version {at}")
        }
        :remove_published => if is_published {
          remove_file("c/.rejudge/published.json")
          (compared, is_published) = (none, false)
        }
        :publish => {}
      }

      Exec.register("run-bo", if is_broken { is_interrupted } else { prints("no") })
      judged = run_command(if event is :publish { "c --publish" } else { "c" })
      expect judged.exit_code == if is_broken { 1 } else { 0 }
      var totals = model_totals(is_yes, 0)
      if is_broken { totals[1] = 100 }
      expect judged.stdout.contains("No score has changed.") == (compared == totals)
      expect judged.stdout.contains("Changed scores:") == (compared is some(was) and was != totals)
      if compared is some(was) {
        for row, student in ["ann", "bo"] {
          from = "{was[row]} (place {model_place(was, row)})"
          to = "{totals[row]} (place {model_place(totals, row)})"
          expect judged.stdout.contains("{student}: {from} -> {to}\n    sum")
            == (was[row] != totals[row])
        }
      }

      is_publishing = not is_broken and (event is :publish or not is_published)
      if is_publishing or compared is none { compared = totals }
      is_published = is_published or is_publishing
      expect (read_file("c/.rejudge/published.json") is not none) == is_published
    }
  })
}

test "whatever fails, provisional standings that were printed are compared with" {
  with_one_test(() => {
    Exec.register("run-bo", is_interrupted)
    first = run_with_faults("c") else return
    Exec.register("run-bo", prints("no"))
    second = run_command("c")
    expect second.exit_code == 0
    if first.stdout.contains("exited with 130") { expect second.stdout.contains(reason_for_bo) }
  })
}

test "whatever fails while the first final standings are published, their changes are explained" {
  with_one_test(() => {
    Exec.register("run-bo", is_interrupted)
    expect run_command("c").exit_code == 1
    Exec.register("run-bo", prints("no"))
    first = run_with_faults("c") else return
    second = run_command("c")
    expect second.exit_code == 0
    expect second.stdout.contains(reason_for_bo)
      or first.stdout.contains(reason_for_bo) and second.stdout.contains("No score has changed.")
  })
}

test "an answer that begins with a byte-order mark stops the judging" {
  with_one_test(() => {
    write_file("c/sum/tests/1.ans", "\u{feff}yes\r\n")
    expect run_command(each("c", "c --publish")) == CommandResult {
      exit_code: 2,
      stderr: "rejudge: sum/tests/1.ans: begins with a byte-order mark, so save it as UTF-8 without one\n",
    }

    expect Exec.calls.is_empty() and read_file("c/.rejudge/published.json") is none
  })
}

test "a test in a subfolder doesn't count, and each rejudge says so" {
  with_one_test(() => {
    remove_file("c/sum/submissions/bo/1.b")
    write_file("c/sum/tests/extra/2.in", "2")
    write_file("c/sum/tests/extra/2.ans", "no")
    warning = "rejudge: sum: extra is a folder in tests/, so nothing in it counts\n"
    first = run_command("c")
    expect first.exit_code == 0 and first.stdout == """
      Place  Student  sum  Total
          1  ann      100    100

      Runs: 1 made, 0 of them repeated alone, 0 reused, 0 skipped.

      """
    expect first.stderr.contains(warning)
    expect run_command("c").stderr == warning
  })
}

test "a student's section comes just before the runs, and looks the same when it's reused" {
  with_contest(() => {
    who = each("ann", "a*", "[ac]??")
    expect run_command("c --show {who}").stdout == """
      {first_table}
      {anns_section}

      Runs: 3 made, 0 of them repeated alone, 0 reused, 3 skipped.

      """
    expect run_command("c --show {who}").stdout == """
      {first_table}
      No score has changed.

      {anns_section}

      Runs: 0 made, 0 of them repeated alone, 3 reused, 3 skipped.

      """
  })
}

test "notes are saved even if nobody is shown" {
  with_contest(() => {
    expect not run_command("c").stdout.contains("word 1")
    expect run_command("c --show ann").stdout.contains("{anns_section}\n\nRuns: 0 made")
  })
}

test "nothing is judged if nobody matches" {
  with_contest(() => {
    who = each("zed", "an", "ANN", "z*", "[[:none:]]")
    refused = run_command("c --show {who}")
    expect refused.exit_code == 2 and refused.stdout.is_empty()
    expect refused.stderr.starts_with("rejudge: no student matches \"{who}\"")
    expect Exec.calls.is_empty() and read_file("c/.rejudge/results") is none
  })
}

test "a name isn't taken for a pattern" {
  with_contest(() => {
    write_file("c/sum/submissions/an[n]/1.a", "")
    shown = run_command("c --show an[n]").stdout
    expect shown.contains("\nan[n], sum, 1.a: 30") and not shown.contains("\nann, sum")
  })
}

test "whatever is printed, it adds no line and no control character to the report" (text: Text) {
  with_one_test(() => {
    printed = "x\u{1b}[2J\u{9b}\u{2028}\u{0}{text}\r\nRuns: 0"
    is_checked = each(false, true)
    if is_checked { add_checker() }
    Exec.register(checker_program, prints("0 {printed}"))
    Exec.register("run-bo", prints(printed))
    lines = run_command("c --show bo").stdout.split('\n').map(line => copy line)
    expect lines.size == 10 and lines[6].contains("x\u{fffd}[2J\u{fffd}\u{fffd}\u{fffd}")
    expect not lines.join("").char_list().any(char => char.is_unsafe_to_print())
  })
}

test "--full is refused without --show" {
  with_contest(() => {
    refused = run_command("c --full")
    expect refused.exit_code == 2 and refused.stderr.contains("--full needs --show")
    expect Exec.calls.is_empty()
  })
}

test "--full runs the skipped tests of a source that the student shares, and they're reused" {
  with_contest(() => {
    write_file("c/sum/submissions/cy/2.a", "")
    ending = "  test 3: accepted, 0.1 s\n\nRuns:"
    expect run_command("c --show cy --full").stdout
      .ends_with("{ending} 4 made, 0 of them repeated alone, 0 reused, 2 skipped.\n")
    expect run_command("c --show ann").stdout
      .ends_with("{ending} 0 made, 0 of them repeated alone, 4 reused, 2 skipped.\n")
  })
}

test "a runner's failure on a skipped test is excused, and the standings are still published" {
  with_contest(() => {
    Exec.register_once("run-bo", prints("no"))
    Exec.register("run-bo", is_interrupted)
    judged = run_command("c --show bo --full")
    expect judged.exit_code == 0 and judged.stdout == """
      {first_table}
      bo, sum, 1.b: 0 of 100 (counts)
        group small: 0 of 30, weakest test 1
        group all: 0 of 70, weakest test 1
        test 1: wrong answer, 0.1 s: word 1: got "no", wanted "yes"
        test 2: excused, since run-bo exited with 130
        test 3: excused, since run-bo exited with 130

      Runs: 5 made, 2 of them repeated alone, 0 reused, 1 skipped.

      """
    expect read_file("c/.rejudge/published.json") is not none
  })
}

test "a skipped test isn't listed with those that a provisional score rests on" {
  with_contest(() => {
    for script in [is_interrupted, is_interrupted, is_interrupted, prints("yes")] {
      Exec.register_once("run-bo", script)
    }

    Exec.register("run-bo", is_interrupted)
    judged = run_command("c --show bo --full")
    expect judged.exit_code == 1 and judged.stdout.contains("bo's 1.b for sum, on 1: run-bo")
    expect judged.stdout.contains("30? of 100") and judged.stdout.contains("test 3: excused")
  })
}

test "a build that fails for --full alone costs no points" {
  with_contest(() => {
    edit_language("a", language => language.build = ["cc"])
    Exec.register("cc", Script {})
    expect run_command("c").exit_code == 0
    published = read_file("c/.rejudge/published.json")
    for _ in 0..2 {
      Exec.register_once("cc", Script { code: 1, steps: [:stderr("no\troom")] })
    }

    judged = run_command("c --show ann --full --publish")
    expect judged.exit_code == 0 and judged.stdout.starts_with(first_table)
    expect judged.stdout.contains(
      "30 of 100 (counts)\n  failed to build\n    no\u{fffd}room\n  group small: 30"
    )
    expect read_file("c/.rejudge/published.json") == published
  })
}

test "whatever fails on the skipped tests, the scores are the same, and final" {
  set_time_limit(120s)
  with_contest(() => {
    expect run_command("c").exit_code == 0
    first = run_with_faults("c --show * --full") else return
    if first.exit_code == 0 { expect first.stdout.starts_with(first_table) }
    expect first.exit_code != 1
    second = run_command("c")
    expect second.exit_code == 0 and second.stdout.starts_with(first_table)
  })
}

test "any other time_percent is refused, even if nobody submitted in that language" {
  with_contest(() => {
    percent = each(
      "99",
      "1001",
      "150.5",
      "150.0",
      "0",
      "-150",
      `"150"`,
      "null",
      "true",
      "[]",
      "9".repeat(30),
    )
    write_file(
      "c/contest.json",
      """
        \{"languages": \{"a": \{"run": ["run-ann"], "control": "", "time_percent": {percent}},
          "b": \{"run": ["run-bo"], "control": ""}},
        "problems": [\{"name": "sum", "time_ms": 1000,
          "groups": [\{"name": "all", "points": 100, "tests": ["*"]}]}]}
        """,
    )
    if each(false, true) { remove_file("c/sum/submissions/ann/1.a") }
    refused = run_command("c")
    expect refused.exit_code == 2 and refused.stdout.is_empty()
    expect refused.stderr.contains("time_percent") and Exec.calls.is_empty()
  })
}

test "only a submission with extra time is shown its time limit" {
  with_one_test(() => {
    edit_problem(sum => sum.time_ms = 1001)
    edit_language("a", language => language.time_percent = 150)
    edit_language("b", language => language.time_percent = 100)
    expect run_command("c --show *").stdout == """
      Place  Student  sum  Total
          1  ann      100    100
          2  bo         0      0

      ann, sum, 1.a: 100 of 100 (counts)
        time limit: 1502 ms
        group all: 100 of 100
        test 1: accepted, 0.1 s

      bo, sum, 1.b: 0 of 100 (counts)
        group all: 0 of 100, weakest test 1
        test 1: wrong answer, 0.1 s: word 1: got "no", wanted "yes"

      Runs: 2 made, 0 of them repeated alone, 0 reused, 0 skipped.

      """
  })
}

test "every command is given its source as Main, and the report has the student's own name" {
  with_one_test(() => {
    extension = each("java", "C", "c++")
    file = "{each("Main", "main", "1", "Sum.v2", "my sum")}.{extension}"
    language = Language { build: ["cc", `{source}`], run: ["run-ann", `{source}`] }
    edit_settings(settings => settings.languages[extension] = language)
    for other in ["ann/1.a", "bo/1.b"] { remove_file("c/sum/submissions/{other}") }
    write_file("c/sum/submissions/ann/{file}", "")

    // She crashes twice, so that the control program is built and run too.
    Exec.register("cc", Script {})
    for _ in 0..2 { Exec.register_once("run-ann", Script { code: 1 }) }
    expect run_command("c --show ann").stdout.contains("\nann, sum, {file}: 0 of 100")
    sources = Exec.calls.filter(call => call[0] is "cc" | "run-ann").map(call => call[1])
    expect sources.map(path => copy (path.cut_last('/').1 else ""))
      == List.filled(5, "Main.{extension}")
  })
}
