// A small contest on a simulated machine, where the real main runs both as the rejudge and as its
// meters.
import exec { Script }
import json { Json }
import server/scenarios { CommandResult, read_file, remove_file, run_command, write_file }
import ../main as tool

with scenarios

// The contents of contest.json. A setting that's none is left out.
pub data Settings is Json {
  margin_percent: Int? = none,
  languages: Map<Text, Language>,
  problems: List<Problem>,
}

pub data Language {
  build: List<Text>? = none,
  run: List<Text>,
  control: Text = "",
  time_percent: Int? = none,
}

pub data Problem {
  name: Text,
  time_ms: Int = 1000,
  memory_mb: Int? = none,
  output_mb: Int? = none,
  checker: Text? = none,
  groups: List<Group>,
}

pub data Group { name: Text, points: Int, tests: List<Text> }

pub const default_limit_bytes = 256 << 20

// Each student has a language of their own, so that the fake programs can tell them apart.
const first_settings = Settings {
  languages: Map.of_pairs([
    ("a", Language { run: ["run-ann", `{source}`] }),
    ("b", Language { run: ["run-bo", `{source}`] }),
  ]),
  problems: [
    Problem {
      name: "sum",
      groups: [
        Group { name: "small", points: 30, tests: ["1"] },
        Group { name: "all", points: 70, tests: ["*"] },
      ],
    },
  ],
}

pub fn prints(answer: Str) -> Script { Script { steps: [:sleep(100ms), :stdout(answer)] } }

// This looks like a kill from outside, and so makes a score provisional.
pub const is_interrupted = Script { code: 130 }

// Ann always answers yes, which is right on tests 1 and 3. Bo always answers no.
pub fn with_contest(scene: fn()) {
  Exec.register("run-ann", prints("yes"))
  Exec.register("run-bo", prints("no"))
  contest_json = json.encode(first_settings)
  files: [(Str, [u8])] = [
    ("c/contest.json", contest_json),
    ("c/sum/tests/1.in", "1"),
    ("c/sum/tests/1.ans", "yes"),
    ("c/sum/tests/2.in", "2"),
    ("c/sum/tests/2.ans", "no"),
    ("c/sum/tests/3.in", "3"),
    ("c/sum/tests/3.ans", "yes"),
    ("c/sum/submissions/ann/1.a", ""),
    ("c/sum/submissions/bo/1.b", ""),
  ]
  scenarios.run(tool.main, autostart: false, files: files, other_programs: _ => tool.main(), scene)
}

pub const first_table = """
  Place  Student  sum  Total
      1  ann       30     30
      2  bo         0      0

  """

// Leaves one test, which is worth 100 points, and which Ann passes and Bo fails.
pub fn with_one_test(scene: fn()) {
  with_contest(() => {
    edit_problem(sum => sum.groups = [Group { name: "all", points: 100, tests: ["*"] }])
    for file in ["2.in", "2.ans", "3.in", "3.ans"] { remove_file("c/sum/tests/{file}") }
    scene()
  })
}

pub fn edit_settings(change: fn(edit Settings)) {
  var settings = json.decode<Settings>(read_file("c/contest.json") else panic("there's a contest"))
  change(edit settings)
  write_file("c/contest.json", json.encode(settings))
}

pub fn edit_problem(change: fn(edit Problem)) {
  edit_settings(settings => change(edit settings.problems[0]))
}

pub fn edit_language(extension: Str, change: fn(edit Language)) {
  edit_settings(settings => {
    edit language = settings.languages.get(extension) else panic("the contest has this language")
    change(edit language)
  })
}

pub const checker_program = "/here/c/sum/check.sh"

// The checker calls check.py, and accepts anything.
pub fn add_checker() {
  edit_problem(sum => sum.checker = "check.sh")
  write_file("c/sum/check.sh", "python3 check.py")
  write_file("c/sum/check.py", "print(1)")
  Exec.register(checker_program, prints("1"))
}

// A fault can hang a repeat, or make it exit with 1, and nothing could tell that from the
// submission's own doing. `except` can't leave out the second without the disk's errors too, so
// this returns none if it happened.
pub fn run_with_faults(arguments: Str) -> CommandResult? {
  ran = simulate(except: [:slow], () => run_command(arguments))
  if Exec.wait returned :exited(1) { none } else { ran }
}

// The student's place, name, scores and total in a report's table, as in "1 ann 30 30".
pub fn row_of(student: Str, report: Str) -> Text {
  rows = report.cut_text("\n\n").0.lines()
  row = rows.first_where(line => line.words().get(1) == student)
    else panic("the student is in the table")
  row.words().list().join(" ")
}
