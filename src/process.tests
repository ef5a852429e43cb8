import exec { FakeExec, FakeStreams, Script, Scripts }
import system { FakeDisk }

with Exec, Scripts = FakeExec.new(), Net = FakeStreams.new()
with Fs, Disk, FileInfo, FileControl = FakeDisk.new()

fn small_setup(keeps_errors: Bool) -> Setup {
  Setup {
    mode: :direct(keeps_errors),
    folder: ".",
    cpu_ms: 1300,
    max_output_bytes: 5,
    resources: [],
  }
}

fn run_script(script: Script) -> Execution {
  Exec.register("solve", script)
  run(["solve"], small_setup(keeps_errors: false))
}

// The first child will seem to have run and queued for this long.
fn set_usage(running_ms: Int, queued_ms: Int) {
  Exec.pid.answer_next(70)
  Fs.files["/proc/70/task/70/schedstat"] = copy "0 0 1\n".bytes
  Fs.files["/proc/70/task/70/children"] = copy "71 72 ".bytes
  Fs.files["/proc/71/task/71/schedstat"] =
    copy "{running_ms * 1_000_000} {queued_ms * 1_000_000} 9\n".bytes
}

test "a run has its output, exit code and processor time" {
  script = Script { steps: [:stdout("12345")], code: 3, resource_usage: (200_000, 50_001, none) }
  expect run_script(script) == Execution { ending: :exited(3), cpu_ms: 251, output: "12345".bytes }
}

test "a program that writes too much is stopped" {
  expect run_script(Script { steps: [:stdout("123456"), :sleep(1h)] }).ending == :too_much_output
}

test "a program that sleeps is overdue" {
  set_usage(running_ms: 20, queued_ms: 5)
  expect run_script(Script { steps: [:sleep(1h)] })
    == Execution { ending: :overdue, cpu_ms: 20, output: [] }
}

test "a program that can't get a processor isn't to blame" {
  set_usage(running_ms: 600, queued_ms: 4400)
  expect run_script(Script { steps: [:sleep(1h)] }) fails Fault {
    reason: "the machine is overloaded",
  }
}

test "a program that has used up its time is to blame, even on an overloaded machine" {
  set_usage(running_ms: 1400, queued_ms: 3600)
  expect run_script(Script { steps: [:sleep(1h)] }).cpu_ms == 1400
}

test "a program that can't start, or is killed from outside, isn't to blame" {
  expect run_script(each(Script { runnable: false }, Script { code: 137 })) fails Fault { .. }
}

test "a kill at the hard limit on processor time isn't from outside" {
  expect run_script(Script { code: 137, resource_usage: (3_000_000, 0, none) }).cpu_ms == 3000
}

// Process 70 has threads 70 and 71. The second started process 72, which has threads 72 and 73.
const threads = [(70, 70), (70, 71), (72, 72), (72, 73)]

fn set_thread_usage(usage_ms: fn(Size) -> (Int, Int)) {
  Exec.pid.answer_next(70)
  Fs.files["/proc/70/task/71/children"] = copy "72 ".bytes
  for at, (pid, thread) in threads {
    (running_ms, queued_ms) = usage_ms(at)
    Fs.files["/proc/{pid}/task/{thread}/schedstat"] =
      copy "{running_ms * 1_000_000} {queued_ms * 1_000_000} 9\n".bytes
  }
}

test "a program isn't to blame, whichever of its threads can't get a processor" {
  starved = each(0..threads.size)
  set_thread_usage(at => if at == starved { (600, 4400) } else { (1, 0) })
  expect run_script(Script { steps: [:sleep(1h)] }) fails Fault {
    reason: "the machine is overloaded",
  }
}

test "threads that only held each other up a little don't excuse a stall" {
  set_thread_usage(_ => (100, 600))
  expect run_script(Script { steps: [:sleep(1h)] })
    == Execution { ending: :overdue, cpu_ms: 400, output: [] }
}

// Process 70 has one thread left, which has only just started. The rest of its time was spent by
// threads that have ended, and by children that it has waited for.
fn set_ended_usage(state: Str, threads_ms: Int, children_ms: Int) {
  Exec.pid.answer_next(70)
  start = "70 (a) R (b) {state} 1 70 70 0 -1 4194304 95 0 0 0"
  Fs.files["/proc/70/stat"] =
    copy "{start} {threads_ms / 10 - 1} 1 {children_ms / 10 - 2} 2 20 0\n".bytes
  Fs.files["/proc/70/task/71/stat"] = copy "{start} 0 0 0 0 20 0\n".bytes
}

test "a program that's ready to run is only to blame if its threads and children had their time" {
  run_as_written()  // Only Linux writes these files, so none holds a time that overflows.
  (state, threads_ms, children_ms, expected) = each(
    ("R", 100, 200, "the machine is overloaded"),
    ("R", 700, 600, "the machine is overloaded"),
    ("R", 700, 610, "overdue after 1310 ms"),
    ("S", 100, 200, "overdue after 300 ms"),
  )
  set_ended_usage(state, threads_ms, children_ms)
  found = {
    execution = run_script(Script { steps: [:sleep(1h)] })
    "{execution.ending} after {execution.cpu_ms} ms"
  } catch e {
    "{e}"
  }

  expect found == expected
}

// Linux can take seconds to free the memory of a large program that has been killed.
test "a run isn't over until a program that was stopped has gone" {
  Exec.wait.answer_next(:timed_out)
  expect run_script(Script { steps: [:sleep(1h)] }).ending == :overdue
  expect Exec.wait returned :killed(9)
}

test "errors are kept on request, and too many of them don't stop a program" {
  Exec.register("cc", Script {
    steps: [:stderr("abc"), :sleep(each(0s, 100ms, 1s)), :stdout("12"), :stderr("defg")],
  })

  (keeps_errors, errors) = each((true, "abcde"), (false, ""))
  expect run(["cc"], small_setup(keeps_errors))
    == Execution { ending: :exited(0), cpu_ms: 0, output: "12".bytes, errors: errors.bytes }
}
