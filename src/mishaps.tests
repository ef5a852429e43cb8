// Rejudges on a simulated machine whose compiler, interpreter and checker really use their files.
import io
import tasks
import server/scenarios { CommandResult, run_command }
import ./main as tool

const settings = `
  {
    "languages": {
      "a": {"build": ["cc", "{source}", "{program}"], "run": ["run", "{source}", "{program}"],
        "control": "says nothing"}
    },
    "problems": [{"name": "sum", "time_ms": 1000, "checker": "check",
      "groups": [{"name": "all", "points": 100, "tests": ["*"]}]}]
  }
  `

with scenarios

// Ann is right, and Bo isn't.
const contest_files = [
  ("c/contest.json", settings),
  ("c/sum/check", "compares"),
  ("c/sum/tests/1.in", "yes"),
  ("c/sum/tests/1.ans", "yes"),
  ("c/sum/tests/2.in", "yes"),
  ("c/sum/tests/2.ans", "yes\n"),
  ("c/sum/submissions/ann/1.a", "copies"),
  ("c/sum/submissions/bo/1.a", "says no"),
]

// Each program waits before and after it uses a file, so that something can happen to it meanwhile.
fn pause() { _ = tasks.sleep(50ms) }

fn argument(at: Size) -> Path { "{Env.args()[at]}" }

// A file that's gone reads as empty, so that a loss gives a wrong answer, which isn't repeated.
fn slowly_read(path: Path) -> Text {
  pause()
  text = io.read_text(path) catch io.Error { reason: :missing, .. } { "" }
  pause()
  text
}

// As javac does, it makes a folder.
fn compile() {
  source = slowly_read(argument(0))
  io.make_folders(argument(1), durable: false)
  io.save("{argument(1)}/code", source, durable: false)
}

// The simulated machine can't give it a file as standard input, so it opens the first test's.
fn interpret() {
  is_copier = [slowly_read(argument(0)), slowly_read("{argument(1)}/code")] == ["copies", "copies"]
  Console.print(if is_copier { slowly_read("/here/c/sum/tests/1.in") } else { "no" })
}

fn check() {
  (answer, output) = (slowly_read(argument(1)), slowly_read(argument(2)))
  Console.print(if output.trim() == answer.trim() { "1" } else { "0" })
}

fn play(name: Str, before_check: fn() fails io.Error) -> u8 {
  {
    match name {
      "cc" => compile()
      "run" => interpret()
      "/here/c/sum/check" => {
        before_check()
        check()
      }
      else => return tool.main()
    }
  } catch _ {
    return 1
  }

  0
}

fn with_contest(before_check: concurrent fn() fails io.Error, scene: fn()) {
  files = contest_files.map(((path, text)) => (path, text.bytes))
  scenarios.run(
    tool.main,
    autostart: false,
    files: files,
    other_programs: name => play(name, before_check),
    scene,
  )
}

const right_table = """
  Place  Student  sum  Total
      1  ann      100    100
      2  bo         0      0

  """

// It takes the name of everything that the rejudge has in its own folder.
test "a check starts in an empty folder, and nothing that it writes there changes a score" {
  with_contest(
    () => {
      if not io.list_names(".").is_empty() { fail io.error(".", :not_empty) }
      names = io
        .walk("/here/c/.rejudge", _ => true)
        .flat_map(entry => entry.name.split('/').map(name => copy name))
      for name in names { io.save("./{name}", "spoiled", durable: false) }
    },
    () => {
      judged = run_command("c -j {each(1, 2)}")
      expect judged.exit_code == 0
        and judged.stdout
          == "{right_table}\nRuns: 3 made, 0 of them repeated alone, 0 reused, 1 skipped.\n"
    },
  )
}
