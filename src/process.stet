// Runs one program within limits, and tells its own failures from the machine's.
import exec
import io
import net
import system
import tasks
import unix
import ./contest { CommandLine }

// Something went wrong that isn't the program's doing.
pub data Fault { reason: Text }

pub Fault is Shown {
  fn text(self) -> Text { @reason }
}

pub data Setup {
  folder: Path,
  input: exec.Stdio = :discard,
  error: exec.Stdio = :discard,
  // The program is stopped within a second after it has used this much processor time.
  cpu_ms: Int,
  max_output_bytes: Int,
  resources: List<(unix.Resource, Int)>,
}

pub type Ending = exited(Int) | killed(Int) | overdue | too_much_output

pub data Finished { ending: Ending, cpu_ms: Size, output: List<u8> }

// SIGHUP, SIGINT, SIGKILL and SIGTERM come from a person, or from a system that's short of memory.
const outside_signals = [1, 2, 9, 15]

pub fn Finished.is_success(self) -> Bool { @ending is :exited(0) }

pub fn Ending.describe(self) -> Text {
  match self {
    :exited(code) => "exited with {code}"
    :killed(signal) => "was killed by signal {signal}"
    :overdue => "didn't end in time"
    :too_much_output => "wrote too much"
  }
}

// A shell or a sandbox reports its child's signal as 128 plus the number.
fn Ending.is_from_outside(self) -> Bool {
  outside_signals.any(signal => self == :killed(signal) or self == :exited(128 + signal))
}

pub fn run(command: CommandLine, setup: Setup) -> Finished {
  cpu_seconds = setup.cpu_ms / 1000 + 1
  child = start(command, setup, cpu_seconds)
  patience = 1s * (2 * cpu_seconds + 1)
  started = Clock.monotonic()
  var output = List<u8>()
  cut_short = tasks.limit_waits(patience, () => watch(child, edit output, setup.max_output_bytes))
  if tasks.is_canceled() { fail Fault { reason: "the rejudge was stopped" } }

  if cut_short is some(ending) {
    usage = usage_so_far("{Exec.pid(child)}")
    _ = exec.stop(child, :kill, 0s)
    if ending is :overdue and usage.running_ms <= setup.cpu_ms {
      if usage.queued_ms > patience.ms() / 4 { fail Fault { reason: "the machine is overloaded" } }

      // While this program is suspended, nothing reads the child's output.
      if Clock.monotonic() - started > patience + 1s {
        fail Fault { reason: "the runner was paused" }
      }
    }

    return Finished { ending, cpu_ms: usage.running_ms, output }
  }

  :ok(user_micros, system_micros, _) = Exec.resource_usage(child)
    else fail Fault { reason: "the time of {command[0]} couldn't be measured" }
  cpu_ms = Size((user_micros + system_micros).ceil_div(1000))
  ending: Ending = match exec.wait_for_end(child) {
    :exited(code) => :exited(code)
    :killed(signal) => :killed(signal)
    :gone | :timed_out => fail Fault { reason: "the exit of {command[0]} was lost" }
  }

  // The hard limit on processor time is a SIGKILL too.
  if ending.is_from_outside() and cpu_ms <= setup.cpu_ms {
    fail Fault { reason: "{command[0]} {ending.describe()}" }
  }

  Finished { ending, cpu_ms, output }
}

fn start(command: CommandLine, setup: Setup, cpu_seconds: Int) -> exec.Child {
  var limits = setup.resources.map(((resource, most)) => exec.ResourceLimit {
    resource,
    soft: most,
    hard: most,
  })

  limits.push(exec.ResourceLimit { resource: :cpu, soft: cpu_seconds, hard: cpu_seconds + 1 })
  limits.push(exec.ResourceLimit { resource: :core, soft: 0, hard: 0 })
  options = exec.Start {
    input: setup.input,
    // With a file here, a full disk would look like a wrong answer.
    output: :pipe,
    error: setup.error,
    folder: setup.folder.any_links(),
    // Whatever the program leaves running is killed, so that the machine really empties.
    group: :tree(0s),
    limits,
  }

  match exec.start(exec.any_program(command[0], command[1..]), options) {
    :started(child) => child
    :not_runnable => fail Fault { reason: "{command[0]} isn't a program" }
    :failed(cause) => fail Fault { reason: "{command[0]} didn't start: {cause}" }
  }
}

// Collects the output until the child has ended. If the child has to be stopped, returns why.
fn watch(child: exec.Child, edit output: List<u8>, max_bytes: Int) -> Ending? {
  stream = Exec.stream(child, :output) else fail Fault { reason: "the output was lost" }
  loop {
    match Net.read(stream, edit output, 1 << 16) {
      :ok(_) => if output.size > max_bytes { return :too_much_output }
      :closed => break
      :timed_out | :canceled => return :overdue
      :malformed => fail Fault { reason: "the output was lost" }
    }
  }

  match Exec.wait_without_reaping(child) {
    :exited => none
    :timed_out | :canceled => :overdue
    :closed | :malformed => fail Fault { reason: "the exit was lost" }
  }
}

// `queued_ms` is the time spent ready to run, but waiting for a processor.
data Usage { running_ms: Size = 0, queued_ms: Size = 0 }

// Adds up Linux's figures for a live process and its descendants.
fn usage_so_far(pid: Str) -> Usage {
  var usage = Usage {}
  nanoseconds = read_proc("/proc/{pid}/schedstat").words().filter_map(word => word.to_u64())
  if nanoseconds is [running, queued, ..] {
    usage = Usage { running_ms: Size(running / 1_000_000), queued_ms: Size(queued / 1_000_000) }
  }

  for child in read_proc("/proc/{pid}/task/{pid}/children").words() {
    below = usage_so_far(child)
    usage.running_ms += below.running_ms
    usage.queued_ms += below.queued_ms
  }

  usage
}

// The file is missing if its process has just ended.
fn read_proc(path: Path) -> Text {
  io.read_text(path) catch io.Error { reason: :missing, .. } { "" }
}
