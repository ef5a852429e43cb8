import exec { FakeExec, FakeStreams, Script, Scripts }
import json
import system { Disks, FakeDisk }
import ./builds { BuiltFiles }
import ./meter
import ./process { Measurement }

const settings = `
  {
    "languages": {
      "c": {"build": ["cc", "{source}"], "run": ["box", "{program}"], "control": ""}
    },
    "problems": [
      {"name": "plain", "time_ms": 1000, "groups": [{"name": "", "points": 1, "tests": ["1"]}]},
      {"name": "checked", "time_ms": 1000, "checker": "check",
        "groups": [{"name": "", "points": 1, "tests": ["1"]}]}
    ]
  }
  `

fn disk_with_contest() -> FakeDisk {
  var disk = FakeDisk.new()
  disk.files["/c/contest.json"] = copy settings.bytes
  disk.files["/c/checked/check"] = []
  for problem in ["plain", "checked"] {
    disk.files["/c/{problem}/tests/1.in"] = copy "1 2\n".bytes
    disk.files["/c/{problem}/tests/1.ans"] = copy "3 4\n".bytes
    disk.files["/c/{problem}/submissions/ann/1.c"] = copy "source".bytes
  }

  disk
}

with Fs, Disk, Disks, FileInfo, FileControl = disk_with_contest()
with Exec, Scripts = FakeExec.new(), Net = FakeStreams.new()
with Builds = BuiltFiles()

const plain = 0
const checked = 1
const right_answer = Script { steps: [:stdout("3 4\n")] }

const meter_program = "/proc/self/exe"

// A meter whose program follows this script. main.tests runs the real one.
fn metered(script: Script) -> Script {
  (user_micros, system_micros, _) = script.resource_usage
  measured = Measurement { ending: :exited(script.code), cpu_micros: user_micros + system_micros }
  Script { steps: script.steps + [:stderr(json.encode(meter.Report.ended(measured)))] }
}

fn do_nothing() {}

// Builds and runs the problem's submission on an empty machine, and says how that went.
fn try_alone(problem: Size, after_loading: fn() = do_nothing) -> Text {
  contest_folder = ContestFolder("/c")
  contest.Contest { margin, languages, problems } = contest_folder.load()
  after_loading()
  (rules, submission) = (problems[problem].rules, problems[problem].submissions[0])
  runner = LocalRunner { folder: contest_folder, state: "/c", work: "/c/work", languages, margin }
  {
    if runner.build_or_reject(rules, submission, is_alone: true) is some(lines) {
      return "failed to build" + lines.map(line => "\n{line.naming("1.c")}").join("")
    }

    TestRun { verdict, note, .. } = runner.run_test(rules, submission, 0, is_alone: true)
    verdict.describe() + if note is some(:remark(text)) { ": {text}" } else { "" }
  } catch e {
    "fault: {e}"
  }
}

test "a submission's verdict and note follow from how it ran" {
  (script, expected) = each(
    (Script { steps: [:stdout(" 3\r\n4")] }, "accepted"),
    (Script { ..right_answer, resource_usage: (1_000_000, 0, none) }, "accepted"),
    (Script { ..right_answer, resource_usage: (1_000_000, 1, none) }, "too slow"),
    (Script { steps: [:stdout("3")] }, `wrong answer: word 2: got nothing, wanted "4"`),
    (Script { steps: [:stdout("34")] }, `wrong answer: word 1: got "34", wanted "3"`),
    (Script { steps: [:stdout("3 4 5")] }, `wrong answer: word 3: got "5", wanted nothing`),
    (Script { ..right_answer, code: 1 }, "crashed: exited with 1"),
    (Script { steps: [:stdout("3 4"), :sleep(1h)] }, "stalled"),
  )
  Exec.register("cc", Script {})
  Exec.register_once(meter_program, metered(script))
  Exec.register(meter_program, metered(Script {}))
  expect try_alone(plain) == expected
}

test "a crash says how it ended, and a slow run whether it was stopped" {
  (ending, cpu_ms, expected): (Ending, Int, Text) = each(
    (:killed(11), 5, "crashed: was killed by signal 11"),
    (:too_much_memory, 2000, "crashed: used too much memory"),
    (:killed(24), 2000, "too slow: stopped"),
    (:exited(152), 2000, "too slow: stopped"),
    (:killed(9), 3000, "too slow: stopped"),
    (:overdue, 1500, "too slow: stopped"),
    (:too_much_output, 1500, "too slow: stopped"),
    (:too_much_output, 5, "too much output"),
    (:exited(0), 1900, "too slow"),
    (:exited(3), 1900, "too slow"),
    (:killed(11), 1900, "too slow"),
  )
  report = meter.Report.ended(Measurement { ending, cpu_micros: cpu_ms * 1000 })
  Exec.register("cc", Script {})
  Exec.register_once(meter_program, Script { steps: [:stderr(json.encode(report))] })
  Exec.register(meter_program, metered(Script {}))
  expect try_alone(plain) == expected
}

test "a run is given its test and its limits, and a checker the paths in order" {
  Exec.register("cc", Script {})
  Exec.register(meter_program, metered(right_answer))
  Exec.register("/c/checked/check", Script { steps: [:stdout("1")] })
  expect try_alone(checked) == "accepted"

  [compiler, [_, _, sent], checker] = copy Exec.calls else panic("three programs are started")
  home = compiler[1].trim_suffix("/build/Main.c")
  request = json.decode<meter.Request>(sent)
  expect request.command == ["box", "{home}/build/program"] and request.memory_bytes == 256 << 20
  expect request.limits.map(limit => (limit.resource, limit.soft))
    == [(:file_size, 256 << 20), (:cpu, 2), (:core, 0)]
  expect Exec.start_settings[1].input is :file(path, :read)
    and path.display() == "/c/checked/tests/1.in"
  expect checker[1..] == ["/c/checked/tests/1.in", "/c/checked/tests/1.ans", "{home}/output"]
}

test "a build that's meant to write a program, and leaves nothing, is made just once more" {
  Fs.files["/c/contest.json"] =
    copy settings.replace(`"{source}"`, `"{source}", "-o{program}"`).bytes
  Exec.register("cc", Script {})
  Exec.register(meter_program, metered(right_answer))
  expect try_alone(plain) == "accepted"
  expect Exec.calls.map(call => call[0]) == ["cc", "cc", meter_program]
  expect Exec.calls[1][2] == "-o" + Exec.calls[1][1].replace("Main.c", "program")
}

test "a failed build is the student's only if the control program builds" {
  Exec.register_once("cc", Script { code: 1 })
  Exec.register(meter_program, metered(Script {}))
  (code, expected) =
    each((0, "failed to build"), (1, "fault: the control program for c doesn't build"))
  Exec.register("cc", Script { code })
  expect try_alone(plain) == expected
}

test "a failed build's note is from its own compiler, and not the control program's" {
  Exec.register_once("cc", Script { code: 1, steps: [:stdout("1 error\n"), :stderr("no main")] })
  Exec.register("cc", Script { steps: [:stderr("a warning")] })
  Exec.register(meter_program, metered(Script {}))
  expect try_alone(plain) == "failed to build\nno main\n1 error"
}

test "a build that fails on a nearly full disk isn't the student's, though the control fits" {
  Fs.free_bytes = 50_000
  Exec.register_once("cc", Script { code: 1, steps: [:stderr("No space left on device")] })
  Exec.register("cc", Script {})
  Exec.register(meter_program, metered(Script {}))
  expect try_alone(plain) == "fault: the disk is nearly full"
}

test "a run is only blamed for failing if the disk had room, and an answer always counts" {
  (build_code, script, verdict) = each(
    (1, right_answer, "failed to build"),
    (0, Script { code: 1 }, "crashed: exited with 1"),
    (0, Script { steps: [:sleep(1h)] }, "stalled"),
    (0, right_answer, "accepted"),
  )
  (free_bytes, has_room) =
    each((10_000, false), (1 << 20, false), (63 << 20, false), (65 << 20, true))
  Fs.free_bytes = free_bytes
  Exec.register_once("cc", Script { code: build_code })
  Exec.register("cc", Script {})
  Exec.register_once(meter_program, metered(if build_code == 0 { script } else { Script {} }))
  Exec.register(meter_program, metered(Script {}))
  expect try_alone(plain)
    == if has_room or verdict == "accepted" { verdict } else { "fault: the disk is nearly full" }
}

test "a crash isn't the student's if the control program crashes too" {
  Exec.register("cc", Script {})
  Exec.register(meter_program, metered(Script { code: 127 }))
  expect try_alone(plain) == "fault: the control program for c exited with 127"
}

test "a meter that fails or is killed isn't the student's doing" {
  failure = json.encode(meter.Report.failed("no room"))
  (script, expected) = each(
    (Script { steps: [:stderr("a warning\n{failure}\n")] }, "fault: no room"),
    (Script { code: 101 }, "fault: the meter of box exited with 101, and gave no report"),
    (Script { code: 137 }, "fault: the meter of box exited with 137, and gave no report"),
  )
  Exec.register("cc", Script {})
  Exec.register(meter_program, script)
  expect try_alone(plain) == expected
}

test "a checker gives partial credit, and its failures aren't the student's" {
  no_number = "fault: the checker didn't print a number from 0 to 1"
  (printed, code, expected) = each(
    ("1\n", 0, "accepted"),
    ("0.333333 too long\n", 0, "33.33% credit: too long"),
    ("0", 0, "wrong answer"),
    ("0", 1, "fault: the checker exited with 1"),
    ("", 0, no_number),
    ("1.01", 0, no_number),
    ("-1", 0, no_number),
    ("nan", 0, no_number),
  )
  Exec.register("cc", Script {})
  Exec.register(meter_program, metered(right_answer))
  Exec.register("/c/checked/check", Script { steps: [:stdout(printed)], code })
  expect try_alone(checked) == expected
}

test "a file that's edited during the rejudge gives no verdict" {
  (file, what) = each(
    ("tests/1.in", "test"),
    ("tests/1.ans", "test"),
    ("check", "checker"),
    ("check.py", "checker"),
    ("submissions/ann/1.c", "submission"),
  )
  Exec.register("cc", Script {})
  Exec.register(meter_program, metered(right_answer))
  Exec.register("/c/checked/check", Script { steps: [:stdout("0")] })
  expect try_alone(checked, () => Fs.files["/c/checked/{file}"] = copy "edited".bytes)
    == "fault: the {what} changed during the rejudge"
}

test "only a run and its control program get extra time, and they get nothing else" {
  Fs.files["/c/contest.json"] = copy settings.replace(`"run"`, `"time_percent": 1000, "run"`).bytes
  (build_code, run_code, verdict, run_count) =
    each((0, 0, "accepted", 1), (0, 1, "crashed: exited with 1", 2), (1, 0, "failed to build", 1))
  Exec.register_once("cc", Script { code: build_code })
  Exec.register("cc", Script {})
  Exec.register_once(meter_program, metered(Script { code: run_code }))
  Exec.register(meter_program, metered(Script {}))
  Exec.register("/c/checked/check", Script { steps: [:stdout("1")] })
  expect try_alone(checked) == verdict
  expect Exec.calls.count(call => call[0] == meter_program) == run_count
  expect Exec.calls.size == run_count + 2

  for at, call in Exec.calls {
    if call[0] == meter_program {
      request = json.decode<meter.Request>(call[2])
      expect request.memory_bytes == 256 << 20
      expect request.limits.map(limit => (limit.resource, limit.soft))
        == [(:file_size, 256 << 20), (:cpu, 14), (:core, 0)]
    } else {
      expect Exec.start_settings[at].limits.any(
        limit => limit.resource is :cpu and limit.soft == 61
      )
    }
  }
}
