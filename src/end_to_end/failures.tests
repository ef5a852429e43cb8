// Builds and runs that go wrong, and rejudges that are disturbed.
import exec { Script }
import server/scenarios {
  HostProcess, read_file, remove_file, run_command, start_command, wait, write_file,
}
import ./helpers {
  Language, edit_language, edit_settings, first_table, row_of, run_with_faults, with_contest,
  with_one_test,
}

with scenarios

// As Ctrl-Z and `fg` do. The rejudge's programs aren't in its process group, and so go on.
fn suspend(rejudging: HostProcess, time: Duration) {
  rejudging.signal(:stop)
  wait(time)
  rejudging.signal(:cont)
}

test "a missing interpreter makes a score provisional, until it's back" {
  with_contest(() => {
    for _ in 0..9 { Exec.register_once("run-bo", Script { runnable: false }) }
    broken = run_command(each("c", "c --publish"))
    expect broken.exit_code == 1
    expect broken.stdout.contains("1  bo       100?   100?")
    expect broken.stdout.contains("bo's 1.b for sum, on 1, 2, 3: run-bo isn't a program")
    expect read_file("c/.rejudge/published.json") is none

    mended = run_command("c")
    expect mended.exit_code == 0 and mended.stdout.starts_with(first_table)
    expect mended.stdout.contains("bo: 100 (place 1) -> 0 (place 2)")
  })
}

test "a run that hangs or crashes once, before or after its answer, costs no points" {
  with_contest(() => {
    student = each("run-ann", "run-bo")
    (delay, code) = each((1h, 0), (0s, 1))
    Exec.register_once(student, Script { steps: [:stdout(each("", "yes")), :sleep(delay)], code })
    judged = run_command("c -j 2")
    expect judged.exit_code == 0 and judged.stdout.starts_with(first_table)
  })
}

test "a build that fails both times earns nothing, and isn't tried for each test" {
  with_contest(() => {
    edit_language("b", language => language.build = ["cc"])
    for _ in 0..2 { Exec.register_once("cc", Script { code: 1 }) }
    Exec.register("cc", Script {})
    expect run_command("c").stdout.starts_with(first_table)
    expect Exec.calls.count(call => call[0] == "cc") == 3  // The third is the control program.
  })
}

// Ann's build needs more room than the machine has at first, and Bo's source is at fault.
test "a build that the machine broke earns its points once the machine is mended" {
  with_one_test(() => {
    edit_language("a", language => language.build = ["cc-ann"])
    edit_language("b", language => language.build = ["cc-bo"])
    edit_settings(settings => settings.languages["c"] = Language { run: ["run-ann"] })
    write_file("c/sum/submissions/cy/1.c", "")
    for compiler in ["cc-ann", "cc-bo"] {
      for _ in 0..2 { Exec.register_once(compiler, Script { code: 1 }) }
      Exec.register(compiler, Script {})
    }

    expect run_command("c").stdout == """
      Place  Student  sum  Total
          1  cy       100    100
          2  ann        0      0
          2  bo         0      0

      Runs: 3 made, 2 of them repeated alone, 0 reused, 0 skipped.

      """

    for _ in 0..2 { Exec.register_once("cc-bo", Script { code: 1 }) }
    mended = run_command("c")
    expect mended.exit_code == 0 and mended.stdout == """
      Place  Student  sum  Total
          1  ann      100    100
          1  cy       100    100
          3  bo         0      0

      Changed scores:
        ann: 0 (place 2) -> 100 (place 1)
          sum, 1.a: 0 -> 100
            group all: 0 -> 100
              test 1: failed to build -> accepted (it was run again)

      Runs: 2 made, 1 of them repeated alone, 1 reused, 0 skipped.

      """
  })
}

test "whatever fails, final standings are right, and so are the next ones" {
  with_contest(() => {
    first = run_with_faults("c -j 2") else return
    if first.exit_code == 0 { expect first.stdout.starts_with(first_table) }
    second = run_command("c")
    expect second.exit_code == 0 and second.stdout.starts_with(first_table)
  })
}

test "a repeat that ends while the rejudge is suspended earns its points" {
  with_contest(() => {
    remove_file("c/sum/submissions/bo/1.b")
    Exec.register_once("run-ann", Script { code: 1 })
    rejudging = start_command("c")
    while Exec.calls.size < 4 { wait(10ms) }  // Each run starts a meter and a program.
    suspend(rejudging, 5400ms)
    expect rejudging.wait_for_exit(1m) == 0
    expect row_of("ann", rejudging.stdout()) == "1 ann 30 30"
  })
}

// Ann's first run crashes, and the others either answer after a while or never end.
test "no suspension changes a verdict" {
  (delay, total) = each((100ms, "30"), (2s, "30"), (4500ms, "30"), (1h, "0"))
  (start, length) = (each(0s, 1s, 4s), 700ms * each(1..=10))
  with_contest(() => {
    remove_file("c/sum/submissions/bo/1.b")
    Exec.register_once("run-ann", Script { code: 1 })
    Exec.register("run-ann", Script { steps: [:sleep(delay), :stdout("yes")] })
    Exec.register("run-ann", Script {}, ["/here/c/.rejudge/work/control/build/Main.a"])
    rejudging = start_command("c")
    while Exec.calls.size < 4 { wait(10ms) }
    wait(start)
    if rejudging.exit_code() is none { suspend(rejudging, length) }
    expect rejudging.wait_for_exit(1m) == 0
    expect row_of("ann", rejudging.stdout()) == "1 ann {total} {total}"
  })
}
