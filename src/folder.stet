// Reads a contest from its folder, which README.md describes.
import codec
import glob
import io
import json { Json }
import sha256
import ./contest { Checker, Contest, Digest, Language, Mistake, Problem, Rules, Submission, Test }
import ./outcomes { BaseLimits, Margin, Positive }
import ./scoring { Group, Points }
import ./stamps { Stamps }

// A file that can't be read may have changed, so it's given a digest that's new in each rejudge.
pub type ContestFolder { pub readonly root: Path, unread_digest: Digest }

pub fn ContestFolder.new(root: Path) -> ContestFolder {
  ContestFolder { root, unread_digest: digest_of(Random.bytes(16)) }
}

data Settings is Json {
  margin_percent: Margin = 30,
  languages: Map<Text, Language>,
  problems: List<ProblemSettings>,
}

data ProblemSettings is Json {
  name: Text,
  time_ms: Positive,
  memory_mb: Positive = 256,
  output_mb: Positive = 64,
  checker: Text?,
  groups: List<GroupSettings>,
}

data GroupSettings is Json { name: Text, points: Points, tests: Patterns }

type Patterns = List<Text> where it.size > 0, "can't be empty"

pub fn ContestFolder.input(self, problem: Str, test: Str) -> Path {
  "{@root}/{problem}/tests/{test}.in"
}

pub fn ContestFolder.answer(self, problem: Str, test: Str) -> Path {
  "{@root}/{problem}/tests/{test}.ans"
}

pub fn ContestFolder.source(self, problem: Str, student: Str, file: Str) -> Path {
  "{@root}/{problem}/submissions/{student}/{file}"
}

pub fn ContestFolder.checker(self, problem: Str, file: Str) -> Path { "{@root}/{problem}/{file}" }

pub fn ContestFolder.load(self) -> Contest {
  settings = json.decode_strict<Settings>(io.read("{@root}/contest.json")) catch json.Error(e) {
    fail Mistake { message: "contest.json: {e}" }
  }

  if repeated(settings.problems.map(problem => problem.name)) is some(name) {
    fail Mistake { message: "contest.json: two problems are named {name}" }
  }

  problems = settings.problems.map(problem => Problem {
    rules: @load_rules(problem),
    submissions: @load_submissions(problem.name, settings.languages),
  })

  Contest { margin: settings.margin_percent, languages: settings.languages, problems }
}

fn ContestFolder.load_rules(self, problem: ProblemSettings) -> Rules {
  ProblemSettings { name, time_ms, memory_mb, output_mb, .. } = problem
  if repeated(problem.groups.map(group => group.name)) is some(group) {
    fail Mistake { message: "{name}: two groups are named {group}" }
  }

  tests = @test_names(name).map(test => @load_test(name, test))
  groups = problem.groups.map(group => resolve_group(name, group, tests))
  for at, test in tests {
    if not groups.any(group => group.tests.has(at)) {
      Log.line("rejudge: {name}: test {test.name} is in no group, so it doesn't count")
    }
  }

  checker = problem.checker.map(file => @load_checker(name, file))
  Rules { name, limits: BaseLimits { time_ms, memory_mb, output_mb }, checker, tests, groups }
}

// Going by both kinds of file means that one without its partner is reported.
fn ContestFolder.test_names(self, problem: Str) -> List<Text> {
  var names = Set<Text>()
  for file in visible_names("{@root}/{problem}/tests") {
    kind = kind_of(@entry("{problem}/tests", file))
    if kind is :folder {
      Log.line("rejudge: {problem}: {file} is a folder in tests/, so nothing in it counts")
    } else if (file.strip_suffix(".in") else file.strip_suffix(".ans")) is some(name) {
      names.add(name)
    } else if kind is :unreadable {
      Log.line("rejudge: {problem}: {file} in tests/ can't be read, so it doesn't count")
    }
  }

  names.keys().sorted()
}

fn ContestFolder.load_test(self, problem: Str, name: Str) -> Test {
  // The digest comes first, so that a mark that's added after the check is an edit like any other.
  digest = @test_digest(problem, name)
  for (path, extension) in [(@input(problem, name), "in"), (@answer(problem, name), "ans")] {
    if has_byte_order_mark(path) {
      fail Mistake {
        message: "{problem}/tests/{name}.{extension}: begins with a byte-order mark, "
          + "so save it as UTF-8 without one",
      }
    }
  }

  Test { name, digest }
}

// Those of UTF-8, and of UTF-16 in either order.
const byte_order_marks: List<List<u8>> = [[0xef, 0xbb, 0xbf], [0xfe, 0xff], [0xff, 0xfe]]

fn has_byte_order_mark(path: Path) -> Bool {
  file = io.open(path)
  byte_order_marks.any(mark => file.read_exact(0, mark.size) == mark)
}

fn ContestFolder.load_checker(self, problem: Str, file: Str) -> Checker {
  for CheckerFile { name, is_readable, .. } in @checker_files(problem) {
    if not is_readable {
      Log.line("rejudge: {problem}: {name} can't be read, so this problem's results aren't reused")
    }
  }

  Checker { file, digest: @checker_digest(problem, file) }
}

data CheckerFile { name: Text, path: Path, is_readable: Bool }

// The files that are directly in a problem's folder, any of which its checker may load. The checker
// is among them, unless its name begins with a dot.
fn ContestFolder.checker_files(self, problem: Str) -> List<CheckerFile> {
  visible_names("{@root}/{problem}").filter_map(name => {
    path = @entry(problem, name)
    kind = kind_of(path)
    if kind is :folder | :other { return none }
    CheckerFile { name, path, is_readable: kind is :file }
  })
}

fn resolve_group(problem: Str, group: GroupSettings, tests: [Test]) -> Group {
  var members = Set<Size>()
  for pattern in group.tests {
    var is_used = false
    for at, test in tests {
      is_match = glob.fnmatch(pattern, test.name, glob.Options {}) catch e {
        fail Mistake { message: "{problem}: group {group.name}: {e}" }
      }

      if is_match {
        members.add(at)
        is_used = true
      }
    }

    if not is_used {
      fail Mistake { message: "{problem}: group {group.name}: no test matches {pattern}" }
    }
  }

  Group { name: group.name, points: group.points, tests: members.keys() }
}

fn ContestFolder.load_submissions(
  self,
  problem: Str,
  languages: Map<Text, Language>,
) -> List<Submission> {
  folder: Path = "{@root}/{problem}/submissions"
  var submissions = List<Submission>()
  if not io.exists(folder) { return submissions }
  for student in visible_names(folder) {
    for file in visible_names("{folder}/{student}") {
      // Passing over such a file would silently cost its student the points.
      extension = file.cut_last('.').1 else ""
      language = languages.get(extension) else fail Mistake {
        message: "{problem}/submissions/{student}/{file}: contest.json has no language for it",
      }

      digest = source_digest(io.read(@source(problem, student, file)), extension, language)
      submissions.push(Submission {
        student,
        file,
        language: extension,
        digest,
        time_percent: language.time_percent,
      })
    }
  }

  submissions
}

pub fn ContestFolder.test_digest(self, problem: Str, test: Str) -> Digest {
  digest_of(file_digest(@input(problem, test)) + file_digest(@answer(problem, test)))
}

// Covers the checker, and the names and contents of the files beside it.
pub fn ContestFolder.checker_digest(self, problem: Str, file: Str) -> Digest {
  own = file_digest(@checker(problem, file))
  var beside = List<(Text, Digest)>()
  for CheckerFile { name, path, is_readable } in @checker_files(problem) {
    if name == file { continue }
    beside.push((name, if is_readable { file_digest(path) } else { @unread_digest }))
  }

  // Saved standings know a checker that's alone by its file's digest. With any other, they'd put a
  // changed score down to the checker.
  if beside.is_empty() { own } else { digest_of(json.encode((own, beside))) }
}

pub fn ContestFolder.test_stamps(self, problem: Str, test: Str) -> Stamps {
  Stamps.of([@input(problem, test), @answer(problem, test)])
}

// The folder's own stamp is the only sign of a file that comes and goes.
pub fn ContestFolder.checker_stamps(self, problem: Str, file: Str) -> Stamps {
  readable = @checker_files(problem).filter(each => each.is_readable).map(each => each.path)
  Stamps.of(readable + ["{@root}/{problem}", @checker(problem, file)])
}

// The control program is left out, since it has no bearing on what a submission does. So is
// `time_percent`, since a run's key has the limit that it gives.
pub fn source_digest(source: [u8], extension: Str, language: Language) -> Digest {
  digest_of(
    json.encode((digest_of(source), copy extension, copy language.build, copy language.run))
  )
}

fn file_digest(path: Path) -> Digest {
  var hash = sha256.Sha256.new()
  io.open(path).read_with(chunk => hash.add(chunk))
  codec.hex(hash.digest())
}

fn digest_of(bytes: [u8]) -> Digest { codec.hex(sha256.sha256(bytes)) }

fn visible_names(folder: Path) -> List<Text> {
  io.list_names(folder).filter(name => not name.starts_with("."))
}

// The path of a name that a folder lists. If it's a link, it may lead anywhere in the contest.
fn ContestFolder.entry(self, folder: Str, name: Str) -> Path {
  @root.inside("{folder}/{name}") else panic("the folder was just listed, and had this name")
}

// A link that leads out of the contest is unreadable, and one that leads nowhere is `other`.
type Kind = file | folder | unreadable | other

fn kind_of(path: Path) -> Kind {
  {
    match io.stat(path)?.kind {
      some(:file) => {
        _ = io.open(path)
        Kind.file
      }
      some(:folder) => :folder
      else => :other
    }
  } catch e {
    match e.reason {
      :denied => :unreadable
      :invalid => :other  // Links form a loop.
      else => fail e
    }
  }
}

fn repeated(names: [Text]) -> Text? {
  var seen = Set<Text>()
  for name in names {
    if not seen.add(name) { return name }
  }

  none
}
