// The real runner, which builds and runs submissions as child processes.
import exec
import io
import unix
import ./builds { Builds }
import ./contest { Checker, CommandLine, Contest, Language, Rules, Submission }
import ./folder { ContestFolder }
import ./judge { Runner }
import ./notes { CompilerLine, Note }
import ./outcomes { Limits, Margin, Verdict }
import ./process { Ending, Fault, Finished, megabyte, tool_setup }
import ./program { Program, Run }
import ./scoring { Credit, full_credit }
import ./stamps { Stamps }
import ./workspace { Workspace, files_lost }

// `work` is a folder in `state`.
pub data LocalRunner {
  folder: ContestFolder,
  state: Path,
  work: Path,
  languages: Map<Text, Language>,
  margin: Margin,
}

// With less than this free, a build or a run may have failed for lack of room.
const spare_disk_bytes = 64 * megabyte

const test_changed = "the test changed during the rejudge"
const checker_changed = "the checker changed during the rejudge"

pub LocalRunner is Runner {
  fn build(self, rules: Rules, submission: Submission, is_alone: Bool) -> Runner.build {
    claim (result is :built) == LocalRunner.build_or_reject returned none
    claim result is :built | :rejected(_) or LocalRunner.build_or_reject failed _
    claim if result is :rejected(lines) {
      LocalRunner.build_or_reject(self, rules, submission, is_alone) returned some(lines)
    }

    rejection = @build_or_reject(rules, submission, is_alone) catch e { return :failed("{e}") }
    if rejection is some(lines) { :rejected(lines) } else { :built }
  }

  fn run(self, rules: Rules, submission: Submission, test: Size, is_alone: Bool) -> Runner.run {
    claim result is :ran(_, _, _) or LocalRunner.run_test failed _
    claim if result is :ran(verdict, cpu_ms, note) {
      LocalRunner.run_test(self, rules, submission, test, is_alone) returned (verdict, cpu_ms, note)
    }

    (verdict, cpu_ms, note) = @run_test(rules, submission, test, is_alone) catch e {
      return :failed("{e}")
    }

    :ran(verdict, cpu_ms, note)
  }
}

fn LocalRunner.language(self, extension: Str) -> read Language {
  from self

  @languages.get(extension) else panic("a submission's language was checked on loading")
}

fn LocalRunner.program(self, name: Str, extension: Str) -> Program {
  Program {
    workspace: Workspace { state: @state, work: @work, name },
    extension,
    language: @language(extension),
  }
}

fn LocalRunner.program_of(self, rules: Rules, submission: Submission) -> Program {
  @program("{rules.name}-{submission.digest}", submission.language)
}

// Returns what the compiler said if it rejected the submission, or none if there's a program to
// run.
fn LocalRunner.build_or_reject(
  self,
  rules: Rules,
  submission: Submission,
  is_alone: Bool,
) -> List<CompilerLine>? {
  // A rejection only counts when it's alone, and then only if the control program works.
  claim if succeeds and is_alone and result is not none { LocalRunner.check_control returned _ }

  // The answer is the compiler's, on a source that still has the submission's digest.
  claim if succeeds {
    any Program.build(program, source) returned rejection {
      rejection == result
        and folder.source_digest(source, submission.language, program.language) == submission.digest
    }
  }

  rejection = @program_of(rules, submission).build(@read_source(rules, submission))
  if is_alone and rejection is not none {
    @check_control(submission.language, rules.limits_for(submission))
  }

  rejection
}

fn LocalRunner.read_source(self, rules: Rules, submission: Submission) -> List<u8> {
  source = io.read(@folder.source(rules.name, submission.student, submission.file))
  extension = submission.language
  if folder.source_digest(source, extension, @language(extension)) != submission.digest {
    fail Fault { reason: "the submission changed during the rejudge" }
  }

  source
}

// The files of a submission that has been built. If they've been lost since, it's built again.
fn LocalRunner.built_files(self, rules: Rules, submission: Submission) -> Stamps {
  program = @program_of(rules, submission)
  name = program.workspace.name
  if Builds.files_of(name) is some(files) and files.are_intact() { return files }
  if program.build(@read_source(rules, submission)) is not none {
    fail Fault { reason: "{files_lost}, and it didn't build again" }
  }

  Builds.files_of(name) else panic("a build that works is recorded")
}

fn LocalRunner.run_test(
  self,
  rules: Rules,
  submission: Submission,
  test: Size,
  is_alone: Bool,
) -> (Verdict, Size, Note?) {
  claim if succeeds and is_alone and result.0 is :crashed | :stalled {
    (LocalRunner.check_control returned _)
      or any Program.run returned run { run.finished.ending is :too_much_memory }
  }

  // A run that used too much memory earns nothing, and the control program can't excuse it.
  claim if succeeds and result.0 is not :crashed {
    Program.run.calls.size > 0
      and every Program.run returned run { run.finished.ending is not :too_much_memory }
  }

  claim before LocalRunner.check_control(_, _, _) {
    every Program.run returned run { run.finished.ending is not :too_much_memory }
  }

  // Whatever its language, a run has just its problem's memory and output.
  claim before Program.run(_, _, limits, _) {
    limits.memory_mb == rules.limits.memory_mb and limits.output_mb == rules.limits.output_mb
  }

  // The test and its checker are checked once they've been used.
  claim if succeeds {
    LocalRunner.check_unchanged(rules: rules, test: test) returned _
  }

  claim if succeeds {
    after process.run returned _ { LocalRunner.check_unchanged returned _ }
  }

  // The test's files and the program's are stamped before the run, and compared after all that.
  claim before Program.run {
    ContestFolder.test_stamps(_, rules.name, rules.tests[test].name) returned _
      and LocalRunner.built_files(_, rules, submission) returned _
  }

  claim ContestFolder.test_stamps.calls.size <= 1 and LocalRunner.built_files.calls.size <= 1
  claim if succeeds {
    every ContestFolder.test_stamps returned stamps {
      after LocalRunner.check_unchanged returned _ { Stamps.are_untouched(stamps) returned true }
    }
  }

  claim if succeeds {
    every LocalRunner.built_files returned stamps {
      after Program.run returned _ { Stamps.are_intact(stamps) returned true }
    }
  }

  // Any credit is for the run's own output, on this test, and so is its note.
  claim if succeeds and result.0 is :answered(credit) {
    note = result.2
    any Program.run returned run {
      LocalRunner.credit_for(self, run.finished.output, rules, test, _) returned (credit, note)
    }
  }

  // The verdict, the time and the note are those of the submission's own run, and not the control
  // program's.
  claim if succeeds {
    any Program.run(ran, _, limits, _) returned run {
      identical(ran, @program_of(rules, submission))
        and limits == rules.limits_for(submission)
        and is_verdict_of(run.finished, limits, result.0)
        and result.1 == run.finished.cpu_ms
        and (result.0 is :answered(_) or result.2 == note_on_failure(result.0, run.finished.ending))
    }
  }

  // A run only earns credit if it exited with 0 within the time limit.
  claim if succeeds and result.0.credit() > 0 {
    Program.run.calls.size == 1
      and every Program.run returned run {
        run.finished.ending is :exited(0)
          and run.finished.cpu_ms <= rules.limits_for(submission).time_ms
      }
  }

  program = @program_of(rules, submission)
  name = rules.tests[test].name
  limits = rules.limits_for(submission)
  built_files = @built_files(rules, submission)
  test_files = @folder.test_stamps(rules.name, name)
  Run { finished, has_lost_folder } =
    program.run(:file(@folder.input(rules.name, name), :read), limits, @margin)
  (verdict, note) = if failure_of(finished, limits) is some(failure) {
    if is_alone and failure is :crashed | :stalled and finished.ending is not :too_much_memory {
      @check_control(submission.language, limits)
    }

    @check_unchanged(rules, test)
    (failure, note_on_failure(failure, finished.ending))
  } else {
    (credit, remark) = @credit_for(finished.output, rules, test, program)
    (Verdict.answered(credit), remark)
  }

  if not test_files.are_untouched() { fail Fault { reason: test_changed } }

  // A run may remove its own folder, which only matters if it could have cost points.
  if not built_files.are_intact() or has_lost_folder and verdict.credit() < full_credit {
    fail Fault { reason: files_lost }
  }

  (verdict, finished.cpu_ms, note)
}

// What has to be true of a run for it to get each verdict. Only one that ended well is answered.
spec fn is_verdict_of(finished: Finished, limits: Limits, verdict: Verdict) -> Bool {
  ending = finished.ending
  is_in_time = finished.cpu_ms <= limits.time_ms
  match verdict {
    :answered(_) => is_in_time and ending is :exited(0)
    :too_slow => not is_in_time and ending is not :too_much_memory
    :stalled => is_in_time and ending is :overdue
    :too_much_output => is_in_time and ending is :too_much_output
    :crashed => ending is :too_much_memory
      or is_in_time and ending is :exited(_) | :killed(_) and ending is not :exited(0)
    :not_built => false
  }
}

// Returns none if the program ended well, and its output has to be checked.
fn failure_of(finished: Finished, limits: Limits) -> Verdict? {
  match finished.ending {
    :too_much_memory => :crashed
    _ if finished.cpu_ms > limits.time_ms => :too_slow
    :exited(0) => none
    :exited(_) | :killed(_) => :crashed
    :overdue => :stalled
    :too_much_output => :too_much_output
  }
}

fn note_on_failure(verdict: Verdict, ending: Ending) -> Note? {
  match verdict {
    :crashed => :remark(ending.describe())
    :too_slow if ending.was_stopped() => :remark("stopped")
    else => none
  }
}

fn LocalRunner.credit_for(
  self,
  output: [u8],
  rules: Rules,
  test: Size,
  program: Program,
) -> (Credit, Note?) {
  claim if succeeds and rules.checker is none {
    any io.read returned expected {
      result.0 == if output.word_list() == expected.word_list() { full_credit } else { 0 }
    }
  }

  claim if succeeds and rules.checker is none {
    after io.read returned _ {
      LocalRunner.check_unchanged(rules: rules, test: test) returned _
    }
  }

  // A checker that didn't exit with 0 gives no credit, not even none.
  claim if succeeds and rules.checker is not none {
    any process.run returned checked {
      checked.ending is :exited(0)
        and parse_credit(checked.output) == result.0
        and notes.of_checker(checked.output) == result.1
    }
  }

  checker = rules.checker else {
    wanted = io.read(@folder.answer(rules.name, rules.tests[test].name))
    @check_unchanged(rules, test)
    if has_same_words(output, wanted) { return (full_credit, none) }
    return (0, notes.of_difference(output, wanted))
  }

  first = @check(output, rules, checker, test, program)
  if not first.is_in_doubt { return (first.credit, first.note) }

  // If it happens again and makes no difference, it's taken for the checker's own doing.
  second = @check(output, rules, checker, test, program)
  if second.is_in_doubt and second.credit != first.credit { fail Fault { reason: checker_changed } }
  (second.credit, second.note)
}

// A check is in doubt if something happened meanwhile that may or may not have misled it. A file
// that comes and goes beside the checker looks just like a temporary one that doesn't count, and
// some checkers edit or remove the output that they're given.
data Check { credit: Credit, note: Note?, is_in_doubt: Bool }

fn LocalRunner.check(
  self,
  output: [u8],
  rules: Rules,
  checker: Checker,
  test: Size,
  program: Program,
) -> Check {
  // The checker's files are stamped before it starts, and compared after their digest has been.
  claim before process.run {
    ContestFolder.checker_stamps(_, rules.name, checker.file) returned _
  }

  claim if succeeds {
    every ContestFolder.checker_stamps returned stamps {
      after LocalRunner.check_unchanged returned _ { Stamps.are_intact(stamps) returned true }
    }
  }

  name = rules.tests[test].name
  checker_files = @folder.checker_stamps(rules.name, checker.file)
  site = program.workspace.prepare_check(output)
  paths: List<Path> = [
    @folder.checker(rules.name, checker.file),
    @folder.input(rules.name, name),
    @folder.answer(rules.name, name),
    site.output,
  ]
  finished = process.run(paths.map(path => io.real_path(path)), tool_setup(site.folder.path))
  is_disturbed = site.was_disturbed()
  site.remove()
  if not finished.is_success() {
    fail Fault { reason: "the checker {finished.ending.describe()}" }
  }

  credit = parse_credit(finished.output)
    else fail Fault { reason: "the checker didn't print a number from 0 to 1" }
  @check_unchanged(rules, test)
  if not checker_files.are_intact() { fail Fault { reason: checker_changed } }
  is_in_doubt = is_disturbed or not checker_files.are_untouched()
  Check { credit, note: notes.of_checker(finished.output), is_in_doubt }
}

fn has_same_words(output: [u8], answer: [u8]) -> Bool {
  claim result == (output.word_list() == answer.word_list())

  var expected = answer.words()
  for word in output.words() {
    invariant (output.word_list() == answer.word_list())
      == (_rest.remaining() == expected.remaining())

    if expected.next() != word { return false }
  }

  expected.next() is none
}

fn parse_credit(printed: [u8]) -> Credit? {
  share = try (try printed.words().first()).to_float()
  if not (0.0 <= share <= 1.0) { return none }
  (share * F64(full_credit)).round().to_int(0, full_credit)
}

// A broken compiler or interpreter fails just as a bad submission does. So before the student is
// blamed, a program that's known to be good has to work. This only runs on an empty machine, so
// one folder is enough.
fn LocalRunner.check_control(self, extension: Str, limits: Limits) {
  claim if succeeds {
    Program.build returned none
      and any Program.run returned run { run.finished.ending is :exited(0) }
  }

  // The control program is tiny, and so can fit where the submission didn't.
  if @is_short_of_room() { fail Fault { reason: "the disk is nearly full" } }

  control = @program("control", extension)
  if control.build(control.language.control) is not none {
    fail Fault { reason: "the control program for {extension} doesn't build" }
  }

  finished = control.run(:discard, limits, @margin).finished
  if not finished.is_success() {
    fail Fault { reason: "the control program for {extension} {finished.ending.describe()}" }
  }
}

// A disk whose size is 0 is one that doesn't say.
fn LocalRunner.is_short_of_room(self) -> Bool {
  :ok(space) = FileInfo.disk_space(@work)
    else fail Fault { reason: "the disk's free space couldn't be read" }
  space.total > 0 and space.available < spare_disk_bytes
}

// The coach may still be editing, and an outcome mustn't be saved under the old contents' digest.
// This only says what the files hold now. That they held it all along is shown by stamps, which
// have to be taken before the files are used, and compared after this.
fn LocalRunner.check_unchanged(self, rules: Rules, test: Size) {
  claim if succeeds {
    used = rules.tests[test]
    ContestFolder.test_digest(_, rules.name, used.name) returned (used.digest)
  }

  claim if succeeds and rules.checker is some(checker) {
    ContestFolder.checker_digest(_, rules.name, checker.file) returned (checker.digest)
  }

  if @folder.test_digest(rules.name, rules.tests[test].name) != rules.tests[test].digest {
    fail Fault { reason: test_changed }
  }

  if rules.checker is some(checker)
      and @folder.checker_digest(rules.name, checker.file) != checker.digest {
    fail Fault { reason: checker_changed }
  }
}
