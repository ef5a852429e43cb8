// What the command refuses, and what it gives the programs that it starts. The other tests of the
// whole program are in end_to_end/, by topic.
import exec { Script }
import server/scenarios {
  CommandResult, read_file, remove_file, run_command, start_command, wait, write_file,
}
import ./end_to_end/helpers { Language, edit_settings, with_contest, with_one_test }

with scenarios

test "two rejudges of a contest don't share the machine" {
  with_contest(() => {
    Exec.register_once("run-ann", Script { steps: [:sleep(4s), :stdout("yes")] })
    first = start_command("c")
    wait(2s)
    expect run_command("c") == CommandResult {
      exit_code: 2,
      stderr: "rejudge: another rejudge of this contest is running\n",
    }

    expect first.wait_for_exit(1m) == 0
  })
}

test "a contest with a mistake in it isn't judged" {
  with_contest(() => {
    expect run_command("c -j 0").exit_code == 2
    remove_file("c/sum/tests/2.ans")
    expect run_command("c") == CommandResult {
      exit_code: 2,
      stderr: "rejudge: c/sum/tests/2.ans: no such file or folder\n",
    }

    write_file("c/contest.json", "[]")
    expect run_command("c").stderr.starts_with("rejudge: contest.json: ")
    expect Exec.calls.is_empty()
  })
}

test "damaged standings are reported, and not replaced" {
  with_contest(() => {
    file = each("published.json", "provisional.json")
    write_file("c/.rejudge/{file}", "\{")
    refused = run_command("c --publish")
    expect refused.exit_code == 2 and refused.stderr.contains("{file} is damaged")
    expect read_file("c/.rejudge/{file}") == "\{" and Exec.calls.is_empty()
  })
}

test "an answer that begins with a byte-order mark stops the judging" {
  with_one_test(() => {
    write_file("c/sum/tests/1.ans", "\u{feff}yes\r\n")
    expect run_command(each("c", "c --publish")) == CommandResult {
      exit_code: 2,
      stderr: "rejudge: sum/tests/1.ans: begins with a byte-order mark, so save it as UTF-8 without one\n",
    }

    expect Exec.calls.is_empty() and read_file("c/.rejudge/published.json") is none
  })
}

test "a test in a subfolder doesn't count, and each rejudge says so" {
  with_one_test(() => {
    remove_file("c/sum/submissions/bo/1.b")
    write_file("c/sum/tests/extra/2.in", "2")
    write_file("c/sum/tests/extra/2.ans", "no")
    warning = "rejudge: sum: extra is a folder in tests/, so nothing in it counts\n"
    first = run_command("c")
    expect first.exit_code == 0 and first.stdout == """
      Place  Student  sum  Total
          1  ann      100    100

      Runs: 1 made, 0 of them repeated alone, 0 reused, 0 skipped.

      """
    expect first.stderr.contains(warning)
    expect run_command("c").stderr == warning
  })
}

test "nothing is judged if nobody matches" {
  with_contest(() => {
    who = each("zed", "an", "ANN", "z*", "[[:none:]]")
    refused = run_command("c --show {who}")
    expect refused.exit_code == 2 and refused.stdout.is_empty()
    expect refused.stderr.starts_with("rejudge: no student matches \"{who}\"")
    expect Exec.calls.is_empty() and read_file("c/.rejudge/results") is none
  })
}

test "--full is refused without --show" {
  with_contest(() => {
    refused = run_command("c --full")
    expect refused.exit_code == 2 and refused.stderr.contains("--full needs --show")
    expect Exec.calls.is_empty()
  })
}

test "any other time_percent is refused, even if nobody submitted in that language" {
  with_contest(() => {
    percent = each(
      "99",
      "1001",
      "150.5",
      "150.0",
      "0",
      "-150",
      `"150"`,
      "null",
      "true",
      "[]",
      "9".repeat(30),
    )
    write_file(
      "c/contest.json",
      """
        \{"languages": \{"a": \{"run": ["run-ann"], "control": "", "time_percent": {percent}},
          "b": \{"run": ["run-bo"], "control": ""}},
        "problems": [\{"name": "sum", "time_ms": 1000,
          "groups": [\{"name": "all", "points": 100, "tests": ["*"]}]}]}
        """,
    )
    if each(false, true) { remove_file("c/sum/submissions/ann/1.a") }
    refused = run_command("c")
    expect refused.exit_code == 2 and refused.stdout.is_empty()
    expect refused.stderr.contains("time_percent") and Exec.calls.is_empty()
  })
}

test "every command is given its source as Main, and the report has the student's own name" {
  with_one_test(() => {
    extension = each("java", "C", "c++")
    file = "{each("Main", "main", "1", "Sum.v2", "my sum")}.{extension}"
    language = Language { build: ["cc", `{source}`], run: ["run-ann", `{source}`] }
    edit_settings(settings => settings.languages[extension] = language)
    for other in ["ann/1.a", "bo/1.b"] { remove_file("c/sum/submissions/{other}") }
    write_file("c/sum/submissions/ann/{file}", "")

    // She crashes twice, so that the control program is built and run too.
    Exec.register("cc", Script {})
    for _ in 0..2 { Exec.register_once("run-ann", Script { code: 1 }) }
    expect run_command("c --show ann").stdout.contains("\nann, sum, {file}: 0 of 100")
    sources = Exec.calls.filter(call => call[0] is "cc" | "run-ann").map(call => call[1])
    expect sources.map(path => copy (path.cut_last('/').1 else ""))
      == List.filled(5, "Main.{extension}")
  })
}
