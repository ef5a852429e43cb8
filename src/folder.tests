import file_details
import system { FakeDisk, FakeLog }

const settings = `
  {
    "languages": {"py": {"run": ["python3", "{source}"], "control": "pass"}},
    "problems": [{"name": "sum", "time_ms": 1000, "checker": "check", "groups": [
      {"name": "small", "points": 30, "tests": ["small-*"]},
      {"name": "all", "points": 70, "tests": ["small-2", "*"]}
    ]}]
  }
  `

fn disk_with_contest() -> FakeDisk {
  var disk = FakeDisk.new()
  disk.files["c/contest.json"] = copy settings.bytes
  disk.files["c/sum/check"] = []
  for test in ["small-1", "small-2", "big"] {
    disk.files["c/sum/tests/{test}.in"] = copy "1 2".bytes
    disk.files["c/sum/tests/{test}.ans"] = copy "3".bytes
  }

  for file in ["ann/1.py", "ann/2.py", "ann/.1.py.swp", "j.doe/1.py"] {
    disk.files["c/sum/submissions/{file}"] = copy "print(3)".bytes
  }

  disk
}

with Fs, Disk, FileInfo, FileControl = disk_with_contest()

fn load() -> Contest { ContestFolder("c").load() }

// The key of the first submission on the test named big.
fn first_key() -> contest.RunKey {
  problem = load().problems[0]
  problem.rules.key(problem.submissions[0], 0)
}

fn edit_settings(from: Str, to: Str) { io.save("c/contest.json", settings.replace(from, to)) }

fn mistake() -> Text {
  _ = load() catch e {
    return if e is Mistake(found) { found.message } else { "{e}" }
  }

  "no mistake"
}

test "a contest is read from its folder" {
  Problem { rules, submissions } = load().problems[0]
  expect rules.tests.map(test => test.name) == ["big", "small-1", "small-2"]
  expect rules.groups.map(group => group.tests) == [[1, 2], [2, 0, 1]]
  expect rules.limits == BaseLimits { time_ms: 1000, memory_mb: 256, output_mb: 64 }
  expect submissions.map(each => "{each.student} {each.file}")
    == ["ann 1.py", "ann 2.py", "j.doe 1.py"]
}

test "editing any file that a run depends on changes its key" {
  before = first_key()
  file: Path =
    each("c/sum/tests/big.in", "c/sum/tests/big.ans", "c/sum/check", "c/sum/submissions/ann/1.py")
  io.save(file, "edited")
  expect first_key() != before
}

// Only the first three are directly in the problem's folder, and have no dot in front.
const neighbors = ["a", "ab", "lib.py", ".a.swp", "docs/a"]

type Neighbor = Int where 0 <= it <= 4
type Contents = empty | b | other
type FileEdit = save(Neighbor, Contents) | remove(Neighbor) | rename(Neighbor, Neighbor)
type FileEdits = List<FileEdit> where it.size <= 8

fn neighbor(at: Neighbor) -> Path {
  root: Path = "c/sum"
  root.inside(neighbors[at]) else panic("it's a plain path")
}

test "two runs share a key exactly when their checkers had the same files beside them" (
  edits: FileEdits,
) {
  io.make_folders("c/sum/docs")
  var model = List<Contents?>.filled(neighbors.size, none)
  var seen = List<(List<Contents?>, contest.RunKey)>()
  seen.push((copy model[..3], first_key()))
  for change in edits {
    match change {
      :save(at, contents) => {
        io.save(neighbor(at), if contents is :empty { "" } else { contents.name })
        model[at] = contents
      }
      :remove(at) => {
        io.remove(neighbor(at))
        model[at] = none
      }
      :rename(from, to) => if model[from].take() is some(contents) {
        io.rename(neighbor(from), neighbor(to))
        model[to] = contents
      }
    }

    key = first_key()
    for (files, earlier_key) in seen { expect (key == earlier_key) == (files == model[..3]) }
    seen.push((copy model[..3], key))
  }
}

test "a checker has the digest that saved results and standings know it by" {
  expect first_key().checker == "e3b0c44298fc1c149afbf4c8996fb92427ae41e4649b934ca495991b7852b855"
  io.save("c/sum/lib.py", "pass")
  expect first_key().checker == "5bc46003c49668cba7090735c8bbb18f7493edf020069ad1d354fe08e9b5f41e"
}

test "a problem's other files don't matter if it has no checker" {
  edit_settings(`"checker": "check",`, "")
  before = first_key()
  io.save("c/sum/statement.pdf", "new")
  expect first_key() == before
}

test "moving bytes from a test's input to its answer changes its key" {
  before = first_key()
  io.save("c/sum/tests/big.in", "1 ")
  io.save("c/sum/tests/big.ans", "23")
  expect first_key() != before
}

test "changing a limit or a language's commands changes the key" {
  before = first_key()
  (from, to) = each(
    ("1000", "999"),
    ("1000", `1000, "memory_mb": 16`),
    ("1000", `1000, "output_mb": 1`),
    (`"run"`, `"time_percent": 101, "run"`),
    ("python3", "pypy3"),
    (`"run"`, `"build": ["lint"], "run"`),
  )
  edit_settings(from, to)
  expect first_key() != before
}

test "names and points aren't part of the key" {
  before = first_key()
  edit_settings("70", "50")
  io.rename("c/sum/tests/big.in", "c/sum/tests/a.in")
  io.rename("c/sum/tests/big.ans", "c/sum/tests/a.ans")
  io.rename("c/sum/submissions/ann/1.py", "c/sum/submissions/ann/0.py")
  expect first_key() == before
}

test "a mistake in contest.json is reported" {
  (from, to, message) = each(
    ("small-*", "smal-*", "sum: group small: no test matches smal-*"),
    (`"all"`, `"small"`, "sum: two groups are named small"),
    (`["small-*"]`, "[]", "can't be empty"),
    ("1000", "0", "time_ms"),
    (`"checker"`, `"chekcer"`, "chekcer"),
    (`"py"`, `"cpp"`, "sum/submissions/ann/1.py: contest.json has no language for it"),
    (
      `[{"name": "sum"`,
      `[{"name": "sum", "time_ms": 1, "groups": []}, {"name": "sum"`,
      "two problems",
    ),
  )
  edit_settings(from, to)
  expect mistake().contains(message)
}

test "a test needs both of its files" {
  file: Path = each("c/sum/tests/big.in", "c/sum/tests/big.ans")
  io.remove(file)
  expect load() fails io.Error { reason: :missing, .. }
}

// These make the marks of UTF-8 and UTF-16, parts of them, and marks that come later in a file.
const pieces: List<List<u8>> = [[], [0xef, 0xbb], [0xbf], [0xfe], [0xff], ['3']]

test "a test is refused exactly if one of its files begins with a byte-order mark" {
  file = each("big.in", "big.ans", "small-2.in", "small-2.ans")
  edit_settings(`"*"`, `"small-1"`)  // These two tests are now in no group, and in both.
  contents = concat([each(pieces), each(pieces), each(pieces)])
  io.save("c/sum/tests/{file}", contents)
  if ["efbbbf", "feff", "fffe"].any(mark => codec.hex(contents).starts_with(mark)) {
    expect mistake().starts_with("sum/tests/{file}: begins with a byte-order mark")
  } else {
    expect mistake() == "no mistake"
  }
}

test "other files may begin with a byte-order mark" {
  file: Path = each("c/sum/tests/notes", "c/sum/check", "c/sum/submissions/ann/1.py")
  io.save(file, "\u{feff}")
  expect mistake() == "no mistake"
}

test "a file with no extension is reported, and not passed over" {
  io.save("c/sum/submissions/ann/solution", "print(3)")
  expect mistake() == "sum/submissions/ann/solution: contest.json has no language for it"
}

test "a problem needn't have submissions, and a test needn't be in a group" {
  io.remove_tree("c/sum/submissions")
  edit_settings(`"*"`, `"small-1"`)
  Problem { rules, submissions } = load().problems[0]
  expect submissions.is_empty() and rules.tests.size == 3
  expect rules.groups.all(group => not group.tests.has(0))
}

test "the margin is 30% unless the contest sets it" {
  expect load().margin == 30
  edit_settings(`"languages"`, `"margin_percent": 5, "languages"`)
  expect load().margin == 5
}

// Gives the contest a second language, which has this `time_percent`.
fn add_slow_language(percent: Str) {
  slow = `"slow": {"run": ["slow"], "control": "", "time_percent": PERCENT}, "py"`
  edit_settings(`"py"`, slow.replace("PERCENT", percent))
}

test "a submission has its language's time_percent, which is 100 unless the contest sets it" {
  percent = each(100, 101, 1000)
  add_slow_language("{percent}")
  io.save("c/sum/submissions/ann/3.slow", "print(3)")
  expect load().problems[0].submissions.map(each => each.time_percent) == [100, 100, percent, 100]
}

type Thing = empty_folder | folder_of_tests | link_to_folder

test "every visible folder in tests/ is warned about, and changes nothing"
    with Log = FakeLog.new() {
  before = load()
  names = [each("extra", "4.in", "old.ans", ".git"), each("more tests", ".old.in")]
  for name in names {
    path: Path = "c/sum/tests/{name}"
    match each(Thing.all) {
      :empty_folder => io.make_folders(path)
      :folder_of_tests => for file in ["4.in", "4.ans", "deeper/5.in"] {
        Fs.files["c/sum/tests/{name}/{file}"] = []
      }
      :link_to_folder => file_details.make_symlink("../submissions", path)
    }
  }

  io.save("c/sum/tests/generate.py", "")
  expect load() == before
  visible = names.filter(name => not name.starts_with("."))
  expect Log.lines.size == visible.size
  for name in visible {
    expect Log.lines.any(line => line.contains(name) and line.contains("is a folder in tests/"))
  }
}

test "a name in tests/ that can't be looked at is warned about too" with Log = FakeLog.new() {
  before = load()
  io.make_folders("c/sum/tests/extra")
  Fs.denied = ["c/sum/tests/extra"]
  expect load() == before
  expect Log.lines == ["rejudge: sum: extra in tests/ can't be read, so it doesn't count"]
}
