// The real runner. It has a submission built, run and checked, and decides whether what went wrong
// is the student's doing, which gets a verdict, or its own, which is a Fault.
import io
import ./builds { Builds }
import ./checking { Assessment }
import ./contest { Language, Rules, Submission }
import ./folder { ContestFolder }
import ./judge { Runner }
import ./notes { CompilerLine, Note }
import ./outcomes { Limits, Margin, Verdict }
import ./process { Ending, Execution, Fault, megabyte }
import ./program { Program, Run }
import ./scoring { full_credit }
import ./stamps { Stamps }
import ./watch
import ./workspace { Workspace, files_lost }

// `work` is a folder in `state`.
pub data LocalRunner {
  folder: ContestFolder,
  state: Path,
  work: Path,
  languages: Map<Text, Language>,
  margin: Margin,
}

// With less than this free, a build or a run may have failed for lack of room.
const spare_disk_bytes = 64 * megabyte

pub LocalRunner is Runner {
  fn build(self, rules: Rules, submission: Submission, is_alone: Bool) -> Runner.build {
    claim (result is :built) == LocalRunner.build_or_reject returned none
    claim result is :built | :rejected(_) or LocalRunner.build_or_reject failed _
    claim if result is :rejected(lines) {
      LocalRunner.build_or_reject(self, rules, submission, is_alone) returned some(lines)
    }

    rejection = @build_or_reject(rules, submission, is_alone) catch e { return :failed("{e}") }
    if rejection is some(lines) { :rejected(lines) } else { :built }
  }

  fn run(self, rules: Rules, submission: Submission, test: Size, is_alone: Bool) -> Runner.run {
    claim result is :ran(_, _, _) or LocalRunner.run_test failed _
    claim if result is :ran(verdict, cpu_ms, note) {
      LocalRunner.run_test(self, rules, submission, test, is_alone) returned TestRun {
        verdict,
        cpu_ms,
        note,
      }
    }

    ran = @run_test(rules, submission, test, is_alone) catch e { return :failed("{e}") }
    :ran(ran.verdict, ran.cpu_ms, ran.note)
  }
}

fn LocalRunner.language(self, extension: Str) -> read Language {
  from self

  @languages.get(extension) else panic("a submission's language was checked on loading")
}

fn LocalRunner.program(self, name: Str, extension: Str) -> Program {
  Program {
    workspace: Workspace { state: @state, work: @work, name },
    extension,
    language: @language(extension),
  }
}

fn LocalRunner.program_of(self, rules: Rules, submission: Submission) -> Program {
  @program("{rules.name}-{submission.digest}", submission.language)
}

// Returns what the compiler said if it rejected the submission, or none if there's a program to
// run.
fn LocalRunner.build_or_reject(
  self,
  rules: Rules,
  submission: Submission,
  is_alone: Bool,
) -> List<CompilerLine>? {
  // A rejection only counts when it's alone, and then only if the control program works.
  claim if succeeds and is_alone and result is not none { LocalRunner.check_control returned _ }

  // The answer is the compiler's, on a source that still has the submission's digest.
  claim if succeeds {
    any Program.build(program, source) returned rejection {
      rejection == result
        and folder.source_digest(source, submission.language, program.language) == submission.digest
    }
  }

  rejection = @program_of(rules, submission).build(@read_source(rules, submission))
  if is_alone and rejection is not none {
    @check_control(submission.language, rules.limits_for(submission))
  }

  rejection
}

fn LocalRunner.read_source(self, rules: Rules, submission: Submission) -> List<u8> {
  source = io.read(@folder.source(rules.name, submission.student, submission.file))
  extension = submission.language
  if folder.source_digest(source, extension, @language(extension)) != submission.digest {
    fail Fault { reason: "the submission changed during the rejudge" }
  }

  source
}

// The files of a submission that has been built. If they've been lost since, it's built again.
fn LocalRunner.built_files(self, rules: Rules, submission: Submission) -> Stamps {
  program = @program_of(rules, submission)
  name = program.workspace.name
  if Builds.files_of(name) is some(files) and files.are_intact() { return files }
  if program.build(@read_source(rules, submission)) is not none {
    fail Fault { reason: "{files_lost}, and it didn't build again" }
  }

  Builds.files_of(name) else panic("a build that works is recorded")
}

data TestRun { verdict: Verdict, cpu_ms: Size, note: Note? }

fn LocalRunner.run_test(
  self,
  rules: Rules,
  submission: Submission,
  test: Size,
  is_alone: Bool,
) -> TestRun {
  // A crash or a stall only counts if the control program works, or the run used too much memory.
  claim if succeeds and is_alone and result.verdict is :crashed | :stalled {
    (LocalRunner.check_control returned _)
      or any Program.run returned run { run.execution.ending is :too_much_memory }
  }

  // A run that used too much memory earns nothing, and the control program can't excuse it.
  claim if succeeds and result.verdict is not :crashed {
    Program.run.calls.size > 0
      and every Program.run returned run { run.execution.ending is not :too_much_memory }
  }

  claim before LocalRunner.check_control(_, _, _) {
    every Program.run returned run { run.execution.ending is not :too_much_memory }
  }

  // Whatever its language, a run has just its problem's memory and output.
  claim before Program.run(_, _, limits, _) {
    limits.memory_mb == rules.limits.memory_mb and limits.output_mb == rules.limits.output_mb
  }

  // The test and its checker are checked once they've been used.
  claim if succeeds { watch.confirm_digests(rules: rules, test: test) returned _ }

  claim if succeeds {
    after process.run returned _ { watch.confirm_digests returned _ }
  }

  // The test's files and the program's are stamped before the run, and compared after all that.
  claim before Program.run {
    ContestFolder.test_stamps(_, rules.name, rules.tests[test].name) returned _
      and LocalRunner.built_files(_, rules, submission) returned _
  }

  claim ContestFolder.test_stamps.calls.size <= 1 and LocalRunner.built_files.calls.size <= 1
  claim if succeeds {
    every ContestFolder.test_stamps returned stamps {
      after watch.confirm_digests returned _ { Stamps.are_untouched(stamps) returned true }
    }
  }

  claim if succeeds {
    every LocalRunner.built_files returned stamps {
      after Program.run returned _ { Stamps.are_intact(stamps) returned true }
    }
  }

  // Any credit is for the run's own output, on this test, and so is its note.
  claim if succeeds and result.verdict is :answered(credit) {
    note = result.note
    any Program.run returned run {
      checking.assess(@folder, run.execution.output, rules, test, _) returned Assessment {
        credit,
        note,
      }
    }
  }

  // The verdict, the time and the note are those of the submission's own run, and not the control
  // program's.
  claim if succeeds {
    any Program.run(ran, _, limits, _) returned run {
      identical(ran, @program_of(rules, submission))
        and limits == rules.limits_for(submission)
        and is_verdict_of(run.execution, limits, result.verdict)
        and result.cpu_ms == run.execution.cpu_ms
        and (result.verdict is :answered(_)
          or result.note == note_on_failure(result.verdict, run.execution.ending))
    }
  }

  // A run only earns credit if it exited with 0 within the time limit.
  claim if succeeds and result.verdict.credit() > 0 {
    Program.run.calls.size == 1
      and every Program.run returned run {
        run.execution.ending is :exited(0)
          and run.execution.cpu_ms <= rules.limits_for(submission).time_ms
      }
  }

  program = @program_of(rules, submission)
  name = rules.tests[test].name
  limits = rules.limits_for(submission)
  built_files = @built_files(rules, submission)
  test_stamps = @folder.test_stamps(rules.name, name)
  Run { execution, has_lost_folder } =
    program.run(:file(@folder.input(rules.name, name), :read), limits, @margin)
  (verdict, note) = if failure_of(execution, limits) is some(failure) {
    if is_alone and failure is :crashed | :stalled and execution.ending is not :too_much_memory {
      @check_control(submission.language, limits)
    }

    watch.confirm_digests(@folder, rules, test)
    (failure, note_on_failure(failure, execution.ending))
  } else {
    assessment = checking.assess(@folder, execution.output, rules, test, program.workspace)
    (Verdict.answered(assessment.credit), assessment.note)
  }

  watch.confirm_test_stamps(test_stamps)

  // A run may add files beside its source. It may also remove its own folder, which only matters if
  // it could have cost points.
  if not built_files.are_intact() or has_lost_folder and verdict.credit() < full_credit {
    fail Fault { reason: files_lost }
  }

  TestRun { verdict, cpu_ms: execution.cpu_ms, note }
}

// What has to be true of a run for it to get each verdict. Only one that ended well is answered.
spec fn is_verdict_of(execution: Execution, limits: Limits, verdict: Verdict) -> Bool {
  ending = execution.ending
  is_in_time = execution.cpu_ms <= limits.time_ms
  match verdict {
    :answered(_) => is_in_time and ending is :exited(0)
    :too_slow => not is_in_time and ending is not :too_much_memory
    :stalled => is_in_time and ending is :overdue
    :too_much_output => is_in_time and ending is :too_much_output
    :crashed => ending is :too_much_memory
      or is_in_time and ending is :exited(_) | :killed(_) and ending is not :exited(0)
    :not_built => false
  }
}

// Returns none if the program ended well, and its output has to be checked.
fn failure_of(execution: Execution, limits: Limits) -> Verdict? {
  match execution.ending {
    :too_much_memory => :crashed
    _ if execution.cpu_ms > limits.time_ms => :too_slow
    :exited(0) => none
    :exited(_) | :killed(_) => :crashed
    :overdue => :stalled
    :too_much_output => :too_much_output
  }
}

fn note_on_failure(verdict: Verdict, ending: Ending) -> Note? {
  match verdict {
    :crashed => :remark(ending.describe())
    :too_slow if ending.was_stopped() => :remark("stopped")
    else => none
  }
}

// A broken compiler or interpreter fails just as a bad submission does. So before the student is
// blamed, a program that's known to be good has to work. This only runs on an empty machine, so
// one folder is enough.
fn LocalRunner.check_control(self, extension: Str, limits: Limits) {
  claim if succeeds {
    Program.build returned none
      and any Program.run returned run { run.execution.ending is :exited(0) }
  }

  // The control program is tiny, and so can fit where the submission didn't.
  if @is_short_of_room() { fail Fault { reason: "the disk is nearly full" } }

  control = @program("control", extension)
  if control.build(control.language.control) is not none {
    fail Fault { reason: "the control program for {extension} doesn't build" }
  }

  execution = control.run(:discard, limits, @margin).execution
  if not execution.is_success() {
    fail Fault { reason: "the control program for {extension} {execution.ending.describe()}" }
  }
}

// A disk whose size is 0 is one that doesn't say.
fn LocalRunner.is_short_of_room(self) -> Bool {
  :ok(space) = FileInfo.disk_space(@work)
    else fail Fault { reason: "the disk's free space couldn't be read" }
  space.total > 0 and space.available < spare_disk_bytes
}
