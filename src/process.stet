// Runs one program within limits, and tells its own failures from the machine's.
import exec
import json { Json }
import net
import system
import tasks
import unix
import ./contest { CommandLine }
import ./meter
import ./procfs { Live, SeenTimes, Times }

// Something went wrong that isn't the program's doing.
pub data Fault { reason: Text }

pub Fault is Shown {
  fn text(self) -> Text { @reason }
}

pub type Mode =
  // The child is a meter, which starts the program and keeps it to this much memory.
  | metered(memory_bytes: Size)
  // The child is the program itself. Its standard error can be kept, up to its output's limit.
  | direct(keeps_errors: Bool)

pub data Setup {
  mode: Mode,
  folder: Path,
  input: exec.Stdio = :discard,
  // The program is stopped within a second after it has used this much processor time.
  cpu_ms: Int,
  max_output_bytes: Int,
  resources: List<(unix.Resource, Int)>,
}

pub const megabyte = 1 << 20

// For compilers and checkers, so that one that runs away can't hold up the rejudge.
const tool_cpu_ms = 60_000
const tool_memory_bytes = 4096 * megabyte
const tool_output_bytes = 64 * megabyte

pub fn tool_setup(folder: Path, keeps_errors: Bool = false) -> Setup {
  Setup {
    mode: :direct(keeps_errors),
    folder,
    cpu_ms: tool_cpu_ms,
    max_output_bytes: tool_output_bytes,
    resources: [(:heap, tool_memory_bytes)],
  }
}

// An exec.ResourceLimit that can be sent to a meter.
pub data ResourceLimit is Json { resource: unix.Resource, soft: Int, hard: Int }

pub fn ResourceLimit.for_exec(self) -> exec.ResourceLimit {
  exec.ResourceLimit { resource: @resource, soft: @soft, hard: @hard }
}

// Why a program is no longer running.
pub type Ending = exited(Int) | killed(Int) | overdue | too_much_output | too_much_memory

// What Linux or a meter can tell of a program that has gone.
pub data Measurement { ending: Ending, cpu_micros: Int }

// All that came of running a program, with what it printed.
pub data Execution { ending: Ending, cpu_ms: Size, output: List<u8>, errors: List<u8> = [] }

// SIGHUP, SIGINT, SIGKILL and SIGTERM come from a person, or from a system that's short of memory.
const outside_signals = [1, 2, 9, 15]

// SIGXCPU and SIGXFSZ come from the limits on processor time and on a file's size.
const limit_signals = [24, 25]

const short_wait = 100ms

pub fn Execution.is_success(self) -> Bool { @ending is :exited(0) }

pub fn Ending.describe(self) -> Text {
  match self {
    :exited(code) => "exited with {code}"
    :killed(signal) => "was killed by signal {signal}"
    :overdue => "didn't end in time"
    :too_much_output => "wrote too much"
    :too_much_memory => "used too much memory"
  }
}

// A shell or a sandbox reports its child's signal as 128 plus the number.
fn Ending.is_by(self, signals: [Int]) -> Bool {
  signals.any(signal => self == :killed(signal) or self == :exited(128 + signal))
}

fn Ending.is_from_outside(self) -> Bool { @is_by(outside_signals) }

// Whether the program wasn't allowed to finish.
pub fn Ending.was_stopped(self) -> Bool {
  self is not :exited(_) | :killed(_) or @is_from_outside() or @is_by(limit_signals)
}

pub fn run(command: CommandLine, setup: Setup) -> Execution {
  // Only a meter can say that a run used too much memory, and what it says is passed on.
  claim if succeeds {
    (result.ending is :too_much_memory)
      == any read_report returned measured { measured.ending is :too_much_memory }
  }

  // Unless it was cut short, a metered run has its meter's ending, and no less time than it says.
  claim if succeeds and setup.mode is :metered(_) and result.ending is :exited(_) | :killed(_) {
    any read_report returned measured {
      measured.ending == result.ending
        and measured.cpu_micros <= result.cpu_ms * 1000 < measured.cpu_micros + 1000
    }
  }

  claim before meter.Request.command_line(request) {
    setup.mode == :metered(request.memory_bytes) and request.command == command
  }

  // It starts one child, and doesn't return until that is known to have gone.
  claim spawn.calls.size <= 1
  claim before spawn(_, options) { options.group is :tree(_) }
  claim if succeeds {
    reap returned _ or any exec.stop returned stopped { stopped is not :timed_out }
  }

  // A program that's killed from outside while it still has time isn't to blame.
  claim if succeeds and result.cpu_ms <= setup.cpu_ms {
    result.ending is not :killed(1 | 2 | 9 | 15) | :exited(129 | 130 | 137 | 143)
  }

  execution = match setup.mode {
    :metered(memory_bytes) => run_metered(command, setup, memory_bytes)
    :direct(keeps_errors) => run_directly(command, setup, keeps_errors)
  }

  // The hard limit on processor time is a SIGKILL too.
  if execution.ending.is_from_outside() and execution.cpu_ms <= setup.cpu_ms {
    fail Fault { reason: "{command[0]} {execution.ending.describe()}" }
  }

  execution
}

fn run_metered(command: CommandLine, setup: Setup, memory_bytes: Size) -> Execution {
  request = meter.Request { command, limits: setup.limits(), memory_bytes }
  child = spawn(request.command_line(), exec.Start { ..setup.start_options(), error: :pipe })
  var printed = Printed { max_bytes: setup.max_output_bytes }
  stopped = supervise(child, command[0], setup, () => printed.collect_output(child))
  Execution.of(stopped else read_report(child, command[0]), printed)
}

fn run_directly(command: CommandLine, setup: Setup, keeps_errors: Bool) -> Execution {
  child = spawn(command, exec.Start {
    ..setup.start_options(),
    error: if keeps_errors { :pipe } else { :discard },
    limits: setup.limits().map(limit => limit.for_exec()),
  })

  var printed = Printed { max_bytes: setup.max_output_bytes }
  stopped = supervise(child, command[0], setup, () => printed.collect_output_and_errors(child))
  Execution.of(stopped else measure(child, command[0]), printed)
}

fn Execution.of(measured: Measurement, take printed: Printed) -> Execution {
  Execution {
    ending: measured.ending,
    cpu_ms: Size(measured.cpu_micros.ceil_div(1000)),
    output: printed.output,
    errors: printed.errors,
  }
}

fn Setup.cpu_seconds(self) -> Int { @cpu_ms / 1000 + 1 }

fn Setup.limits(self) -> List<ResourceLimit> {
  @resources.map(((resource, most)) => ResourceLimit { resource, soft: most, hard: most }) + [
    ResourceLimit { resource: :cpu, soft: @cpu_seconds(), hard: @cpu_seconds() + 1 },
    ResourceLimit { resource: :core, soft: 0, hard: 0 },
  ]
}

fn Setup.start_options(self) -> exec.Start {
  exec.Start {
    input: @input,
    // With a file here, a full disk would look like a wrong answer.
    output: :pipe,
    folder: @folder.any_links(),
    // Whatever the program leaves running is killed, so that the machine really empties. A tree
    // is also started by a fresh process, so a meter doesn't inherit the rejudge's peak.
    group: :tree(0s),
  }
}

pub fn spawn(command: CommandLine, options: exec.Start) -> exec.Child {
  match exec.start(exec.any_program(command[0], command[1..]), options) {
    :started(child) => child
    :not_runnable => fail Fault { reason: "{command[0]} isn't a program" }
    :failed(cause) => fail Fault { reason: "{command[0]} didn't start: {cause}" }
  }
}

// The processor time in microseconds, and the peak memory, of a child that's yet to be reaped.
pub fn resource_usage(child: exec.Child, name: Str) -> (Int, Int?) {
  :ok(user_micros, system_micros, peak_bytes) = Exec.resource_usage(child)
    else fail Fault { reason: "the time of {name} couldn't be measured" }
  (user_micros + system_micros, peak_bytes)
}

pub fn reap(child: exec.Child, name: Str) -> Ending {
  match exec.wait_for_end(child) {
    :exited(code) => :exited(code)
    :killed(signal) => :killed(signal)
    :gone | :timed_out => fail Fault { reason: "the exit of {name} was lost" }
  }
}

// Reaps a child that has ended, and was the program itself.
fn measure(child: exec.Child, name: Str) -> Measurement {
  (cpu_micros, _) = resource_usage(child, name)
  Measurement { ending: reap(child, name), cpu_micros }
}

// Reaps a meter that has ended, and returns what it measured of its program.
fn read_report(child: exec.Child, name: Str) -> Measurement {
  claim if succeeds { json.decode<meter.Report> returned :ended(result) }

  var text = List<u8>()
  if Exec.stream(child, :error) is some(stream) {
    while Net.read(stream, edit text, 1 << 16) is :ok(_) {}
  }

  own_ending = reap(child, name)
  report = json.decode<meter.Report>(text.trim().split('\n').last() else "") catch _ {
    fail Fault { reason: "the meter of {name} {own_ending.describe()}, and gave no report" }
  }

  match report {
    :ended(measured) => measured
    :failed(reason) => fail Fault { reason }
  }
}

// Calls `collect` until the child ends, and then returns none and leaves it to be reaped. If it
// prints too much or takes too long, it's stopped, and its measurement is returned.
//
// Patience is used up in short waits, and not by the clock. So however long the rejudge is
// suspended, or the machine frozen, that takes at most one of them from the child.
fn supervise(
  child: exec.Child,
  name: Str,
  setup: Setup,
  collect: fn() -> Progress fails Fault,
) -> Measurement? {
  patience = 1s * (2 * setup.cpu_seconds() + 1)
  var activity = Activity { pid: "{Exec.pid(child)}", mode: setup.mode }
  var progress = Progress.running
  for _ in 0..patience.ms() / short_wait.ms() {
    progress = collect()
    if progress is not :running or tasks.is_canceled() { break }
    activity.note_short_wait()
  }

  if tasks.is_canceled() { fail Fault { reason: "the rejudge was stopped" } }
  ending: Ending = match progress {
    :ended => return none
    :running => :overdue
    :too_much_output => :too_much_output
  }

  times = activity.times_so_far()

  // A large program can take longer to go than `stop` waits, and the next run may be a repeat.
  if exec.stop(child, :kill, 0s) is :timed_out { _ = reap(child, name) }
  if ending is :overdue
      and times.running_ms <= setup.cpu_ms
      and times.queued_ms > patience.ms() / 4 {
    fail Fault { reason: "the machine is overloaded" }
  }

  Measurement { ending, cpu_micros: 1000 * times.running_ms }
}

// Where a child stands after a short wait.
type Progress = running | ended | too_much_output

// What a child has printed so far. `max_bytes` is for each of the two streams.
type Printed { max_bytes: Int, output: List<u8> = [], errors: List<u8> = [] }

// Reads for one short wait, or until the child ends.
fn Printed.collect_output(edit self, child: exec.Child) -> Progress {
  stream = Exec.stream(child, :output) else fail Fault { reason: "the output was lost" }
  tasks.limit_waits(short_wait, () => {
    loop {
      match Net.read(stream, edit @output, 1 << 16) {
        :ok(_) => if @output.size > @max_bytes { return Progress.too_much_output }
        :closed => break
        :timed_out | :canceled => return :running
        :malformed => fail Fault { reason: "the output was lost" }
      }
    }

    match Exec.wait_without_reaping(child) {
      :exited => :ended
      :timed_out | :canceled => :running
      :closed | :malformed => fail Fault { reason: "the exit was lost" }
    }
  })
}

// Reads the two streams side by side, since the child would block if either pipe filled up.
fn Printed.collect_output_and_errors(edit self, child: exec.Child) -> Progress {
  room = @max_bytes - @errors.size
  (progress, errors) = tasks.all(() => @collect_output(child), () => read_errors(child, room))
  @errors.append(errors)

  // The wait may have run out just as the child ended, with its last errors unread.
  if progress is :ended {
    @errors.append(read_errors(child, @max_bytes - @errors.size))
  }

  progress
}

// Reads for one short wait, or until the stream ends, and drops what there's no room for.
fn read_errors(child: exec.Child, room: Int) -> List<u8> {
  stream = Exec.stream(child, :error) else return []  // They aren't being kept.
  tasks.limit_waits(short_wait, () => {
    var errors = List<u8>()
    loop {
      match Net.read(stream, edit errors, 1 << 16) {
        :ok(_) => errors.truncate(room)
        :closed | :timed_out | :canceled => return errors
        :malformed => fail Fault { reason: "the output was lost" }
      }
    }
  })
}

// What has been seen of a child's processes. `ready_ms` is about how long its program has wanted a
// processor, whether or not it had one.
type Activity { pid: Text, mode: Mode, ready_ms: Int = 0, seen: SeenTimes = SeenTimes() }

fn Activity.note_short_wait(edit self) {
  family = procfs.family(@pid)
  program = @program_in(family)
  if program.any(each => each.is_ready()) { @ready_ms += short_wait.ms() }
  @seen.note(program)
}

// Adds up the times of a live child and its descendants, including those that have ended.
fn Activity.times_so_far(self) -> Times {
  family = procfs.family(@pid)
  recorded_ms =
    @program_in(family).sum(each => each.times().running_ms) + family.sum(each => each.reaped_ms())
  running_ms = max(recorded_ms, @seen.total_ms())

  // Linux's own figure misses the threads that have ended, and the watch misses a starved meter.
  queued_ms = max(family.sum(each => each.times().queued_ms), @ready_ms - running_ms)
  Times { running_ms: Size(running_ms), queued_ms: Size(queued_ms) }
}

// A meter isn't part of its program.
fn Activity.program_in(self, family: [Live]) -> [Live] {
  from family

  if @mode is :metered(_) { family[1..] } else { family }
}
