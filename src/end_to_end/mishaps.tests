// Rejudges on a simulated machine whose compiler, interpreter and checker really use their files.
import file_details
import io
import tasks
import server/scenarios { CommandResult, main_host, run_command, start_command, wait, write_file }
import ../main as tool

const settings = `
  {
    "languages": {
      "a": {"build": ["cc", "{source}", "{program}"], "run": ["run", "{source}", "{program}"],
        "control": "says nothing"}
    },
    "problems": [{"name": "sum", "time_ms": 1000, "checker": "check",
      "groups": [{"name": "all", "points": 100, "tests": ["*"]}]}]
  }
  `

with scenarios

// Ann is right, and Bo isn't.
const contest_files = [
  ("c/contest.json", settings),
  ("c/sum/check", "compares"),
  ("c/sum/library", "compares"),
  ("c/sum/tests/1.in", "yes"),
  ("c/sum/tests/1.ans", "yes"),
  ("c/sum/submissions/ann/1.a", "copies"),
  ("c/sum/submissions/bo/1.a", "says no"),
]

fn sleep(time: Duration) { _ = tasks.sleep(time) }

fn argument(at: Size) -> Path { "{Env.args()[at]}" }

// The waits leave time for something to happen to the file, and to be undone. A file that's gone
// reads as empty, so that a loss gives a wrong answer, which isn't repeated.
fn slowly_read(path: Path) -> Text {
  sleep(30ms)
  text = io.read_text(path) catch io.Error { reason: :missing, .. } { "" }
  sleep(30ms)
  text
}

// As javac does, it makes a folder.
fn compile() {
  source = slowly_read(argument(0))
  io.make_folders(argument(1), durable: false)
  io.save("{argument(1)}/code", source, durable: false)
}

// The simulated machine can't give it a file as standard input, so it opens the first test's.
fn interpret() {
  is_copier = [slowly_read(argument(0)), slowly_read("{argument(1)}/code")] == ["copies", "copies"]
  Console.print(if is_copier { slowly_read("/here/c/sum/tests/1.in") } else { "no" })
}

fn check() {
  (answer, output) = (slowly_read(argument(1)), slowly_read(argument(2)))
  code = ["check", "library", "new_library"].map(name => slowly_read("/here/c/sum/{name}"))
  is_whole = code == ["compares", "compares", ""]
  Console.print(if is_whole and output.trim() == answer.trim() { "1" } else { "0" })
}

fn play(name: Str, before_check: fn() fails io.Error) -> u8 {
  {
    match name {
      "cc" => compile()
      "run" => interpret()
      "/here/c/sum/check" => {
        before_check()
        check()
      }
      else => return tool.main()
    }
  } catch _ {
    return 1
  }

  0
}

fn with_contest(before_check: concurrent fn() fails io.Error, scene: fn()) {
  files = contest_files.map(((path, text)) => (path, text.bytes))
  scenarios.run(
    tool.main,
    autostart: false,
    files: files,
    other_programs: name => play(name, before_check),
    scene,
  )
}

const right_table = """
  Place  Student  sum  Total
      1  ann      100    100
      2  bo         0      0

  """

// It takes the name of everything that the rejudge has in its own folder.
test "a check starts in an empty folder, and nothing that it writes there changes a score" {
  with_contest(
    () => {
      if not io.list_names(".").is_empty() { fail io.error(".", :not_empty) }
      names = io
        .walk("/here/c/.rejudge", _ => true)
        .flat_map(entry => entry.name.split('/').map(name => copy name))
      for name in names { io.save("./{name}", "spoiled", durable: false) }
    },
    () => {
      write_file("c/sum/tests/2.in", "yes")
      write_file("c/sum/tests/2.ans", "yes\n")
      judged = run_command("c -j {each(1, 2)}")
      expect judged.exit_code == 0
        and judged.stdout
          == "{right_table}\nRuns: 3 made, 0 of them repeated alone, 0 reused, 1 skipped.\n"
    },
  )
}

fn leave_alone() {}

// An edit that's in secret puts the file's time back, as `cp -p` does.
type Way = emptied | overwritten | overwritten_in_secret | moved_away
type Tens = Int where 0 <= it <= 120

fn write_in_place(path: Path, contents: [u8]) {
  file = io.open_to_write(path, durable: false)
  file.resize(contents.size)
  file.write_at(0, contents)
}

// Disturbs a file for a while, and leaves it as it was. If it's overwritten, it has Bo's answer.
fn disturb(path: Path, way: Way, meanwhile: fn()) {
  if way is :moved_away {
    io.rename(path, "{path}.away", durable: false)
    meanwhile()
    return io.rename("{path}.away", path, durable: false)
  }

  (contents, was) = (io.read(path), io.stat(path) else panic("it was just read"))
  write_in_place(path, if way is :emptied { "" } else { "no".pad_end(contents.size) })
  if way is :overwritten_in_secret { file_details.set_times(path, was.modified, was.modified) }
  meanwhile()
  write_in_place(path, contents)
  if way is :overwritten_in_secret { file_details.set_times(path, was.modified, was.modified) }
}

// Something happens this many hundredths of a second after the first build starts.
fn rejudge_during(start: Tens, mishap: fn()) -> CommandResult {
  rejudging = start_command("c -j 2")
  while Exec.calls.is_empty() { wait(1ms) }
  wait(10ms * start)
  main_host().run_function(mishap)
  exit_code = rejudging.wait_for_exit(1m) else panic("a rejudge ends")
  CommandResult { exit_code, stdout: rejudging.stdout() }
}

type ContestFile = input | answer | checker | library | new_library

test "whatever a run or a check meets for a while, no wrong result counts or is saved" (
  file: ContestFile,
  way: Way,
  start: Tens,
  length: Tens,
) {
  with_contest(leave_alone, () => {
    meanwhile = 10ms * length
    first = rejudge_during(start, () => match file {
      :input => disturb("c/sum/tests/1.in", way, () => sleep(meanwhile))
      :answer => disturb("c/sum/tests/1.ans", way, () => sleep(meanwhile))
      :checker => disturb("c/sum/check", way, () => sleep(meanwhile))
      :library => disturb("c/sum/library", way, () => sleep(meanwhile))
      :new_library => {
        io.save("c/sum/new_library", "says no", durable: false)
        sleep(meanwhile)
        io.remove("c/sum/new_library", durable: false)
      }
    })

    totals = first.stdout.lines()[1..3].map(row => row.words().list()[1..3].join("=")).join(" ")
    expect totals is "ann=100 bo=0" | "ann=100? bo=0" | "ann=100 bo=100?" | "ann=100? bo=100?"
    expect first.exit_code == if totals.contains("?") { 1 } else { 0 }
    second = run_command("c")
    expect second.exit_code == 0 and second.stdout.starts_with(right_table)
  })
}

type Loss = removed | disturbed(Way)

// With the wider margin, every run is repeated alone.
test "whatever happens once to a working file or folder, the scores are right, and final" (
  pick: u8,
  loss: Loss,
  start: Tens,
  is_repeated: Bool,
) {
  with_contest(leave_alone, () => {
    if is_repeated { repeat_every_run() }
    first = rejudge_during(start, () => {
      work: Path = "c/.rejudge/work"
      paths = (io.walk(work, _ => true) catch _ { return }).map(entry => entry.path) + [work]
      path = paths[pick % paths.size]
      {
        match loss {
          :removed => io.remove_tree(path, durable: false)
          :disturbed(way) => disturb(path, way, () => sleep(40ms))
        }
      } catch _ {}  // It was a folder, or the rejudge got there first.
    })

    expect first.exit_code == 0 and first.stdout.starts_with(right_table)
    expect run_command("c").stdout.contains("No score has changed.\n\nRuns: 0 made")
  })
}

fn repeat_every_run() {
  write_file(
    "c/contest.json",
    settings.replace(`"languages"`, `"margin_percent": 100, "languages"`),
  )
}

test "removing all of .rejudge may stop a rejudge, but costs no points" (
  start: Tens,
  is_repeated: Bool,
) {
  with_contest(leave_alone, () => {
    if is_repeated { repeat_every_run() }
    first = rejudge_during(start, () => io.remove_tree("c/.rejudge", durable: false) catch _ {})
    expect first.exit_code is 0 | 2
    expect first.stdout.starts_with(right_table) or first.exit_code == 2 and first.stdout.is_empty()
    expect run_command("c").stdout.starts_with(right_table)
  })
}
