// Limits the memory that a program really uses.
//
// No resource limit can do that, since they count space that's only set aside. So the program is
// started and watched by a *meter*, which is another copy of rejudge. It has to be a process of its
// own, because Linux counts the peak of whoever starts a program as part of that program's, and
// because the watch has to go on while the rejudge is busy or suspended.
import exec
import io
import json { Json }
import tasks
import unix
import ./contest { CommandLine }
import ./process { Ending, Fault, Measurement, ResourceLimit }
import ./procfs { Live, SeenTimes }

// This is followed by a Request.
pub const flag = "--meter"

pub data Request is Json { command: CommandLine, limits: List<ResourceLimit>, memory_bytes: Size }

// This is the last line of the meter's standard error. Its input and output are the program's.
pub type Report = ended(Measurement) | failed(reason: Text)

pub Report is Json

// How long a program that grows without end can go unnoticed.
const look_every = 10ms

// Enough for a large array that's hardly touched. With no limit at all, glibc would give each
// thread only 2 MB.
const roomy_stack_bytes = 4 << 30

pub fn Request.command_line(self) -> CommandLine {
  claim result is [_, word, text] and word == flag and json.spells(text, self)

  ["/proc/self/exe", flag, json.encode(self)]
}

// The meter's main.
pub fn serve(request: Request) -> u8 {
  // It prints one report, which gives a run's end just as it was.
  claim io.print_error.calls.size == 1
  claim before run(asked) { asked == request }
  claim before io.print_error(line) {
    any report: Report {
      json.spells(line, report) and match report {
        :ended(measured) => run returned measured
        :failed(_) => run failed _
      }
    }
  }

  report = Report.ended(run(request)) catch e { Report.failed("{e}") }
  io.print_error(json.encode(report))
  0
}

fn run(request: Request) -> Measurement {
  // A run is marked exactly when some reading of its memory was over the limit.
  claim if succeeds {
    (result.ending is :too_much_memory) == was_read_above(request.memory_bytes)
  }

  // The peak that Linux kept for the program is always one of those readings.
  claim if succeeds { process.resource_usage(name: request.command[0]) returned _ }

  // A run that isn't marked keeps the way that it ended.
  claim if succeeds and result.ending is not :too_much_memory {
    process.reap(name: request.command[0]) returned (result.ending)
  }

  // The meter never stops a run that's within the limit.
  claim before Exec.signal { was_read_above(request.memory_bytes) }

  if Exec.adopt_orphans() is :failed(cause) { fail cause }
  child = process.spawn(request.command, exec.Start {
    input: :inherit,
    output: :inherit,
    // So a signal that the program sends to its group doesn't reach the meter.
    group: :new_group,
    limits: (request.limits + [stack_limit(request.memory_bytes)]).map(limit => limit.for_exec()),
  })

  var usage = Usage {}
  while tasks.limit_waits(look_every, () => Exec.wait_without_reaping(child)) is :timed_out {
    invariant (usage.peak_bytes > request.memory_bytes) == was_read_above(request.memory_bytes)

    usage.add_ended_orphans()
    usage.add_live(procfs.family("{Process.pid()}")[1..], request.memory_bytes)
    if usage.peak_bytes > request.memory_bytes {
      for group in [true, false] { _ = Exec.signal(child, :kill, group) }
    }
  }

  ending = usage.add_ended(child, request.command[0])
  exec.stop_adopted(:kill, 0s) catch _ {}  // The rejudge's tree deals with any that won't go.
  usage.add_ended_orphans()
  usage.measurement(ending, request.memory_bytes)
}

// Whether Linux has given a larger figure than this for a process, or for several together.
spec fn was_read_above(bytes: Int) -> Bool {
  (any procfs.Live.peak_bytes returned peak { peak > bytes })
    or (any bytes_together returned total { total > bytes })
    or any process.resource_usage returned used { used.1 is some(peak) and peak > bytes }
}

// What a program and all of its processes have used. `cpu_micros` is for those that were waited
// for.
data Usage { cpu_micros: Int = 0, seen: SeenTimes = SeenTimes(), peak_bytes: Int = 0 }

// Whether the peak is the largest of the earlier one and the readings since.
spec fn Usage.has_noted_readings(self, earlier: Usage) -> Bool {
  every bytes: Int {
    (@peak_bytes > bytes) == (earlier.peak_bytes > bytes or was_read_above(bytes))
  }
}

fn Usage.add_live(edit self, live: [Live], memory_bytes: Int) {
  claim if succeeds { @has_noted_readings(old self) }

  @seen.note(live)
  for each in live { @peak_bytes = max(@peak_bytes, each.peak_bytes()) }

  if live.size > 1 and live.sum(each => each.resident_bytes()) > memory_bytes {
    @peak_bytes = max(@peak_bytes, bytes_together(live))
  }
}

// The shares aren't read at one instant, so pages would count twice if one process left them to
// another meanwhile. Taking the lower of two readings keeps that from costing a student.
fn bytes_together(live: [Live]) -> Int {
  first = live.map(each => each.share_bytes())
  var total = 0
  for at, each in live { total += min(first[at], each.share_bytes()) }
  total
}

// Linux keeps the peak of a process that has ended, and of those that it waited for. So this
// catches whatever came and went between two looks.
fn Usage.add_ended(edit self, child: exec.Child, name: Str) -> Ending {
  (cpu_micros, peak) = process.resource_usage(child, name)
  @cpu_micros += cpu_micros

  // It's only unknown if it's no higher than the meter's own, which is about 2 MB.
  if peak is some(bytes) { @peak_bytes = max(@peak_bytes, bytes) }
  process.reap(child, name)
}

fn Usage.add_ended_orphans(edit self) {
  claim if succeeds { @has_noted_readings(old self) }

  :ok(pids) = Exec.unreaped() else fail Fault { reason: "a run's processes couldn't be listed" }
  for pid in pids {
    :ok(orphan) = Exec.take_adopted(pid) else fail Fault { reason: "process {pid} was lost" }
    _ = @add_ended(orphan, "process {pid}")
  }
}

fn Usage.measurement(self, ending: Ending, memory_bytes: Int) -> Measurement {
  claim if @peak_bytes > memory_bytes { result.ending is :too_much_memory }
  claim if @peak_bytes <= memory_bytes { result.ending == ending }

  Measurement {
    ending: if @peak_bytes > memory_bytes { :too_much_memory } else { ending },
    cpu_micros: max(@cpu_micros, 1000 * @seen.total_ms()),
  }
}

// The hard limit stays as it is, since some programs raise their own.
fn stack_limit(memory_bytes: Int) -> ResourceLimit {
  (:ok(_, hard), :ok(machine)) = (Process.resource_limit(:stack), Machine.memory())
    else fail Fault { reason: "the machine's limits couldn't be read" }

  // Each thread sets aside a stack of this size, and Linux refuses a piece that's as large as all
  // of its memory.
  soft = min(max(memory_bytes, min(roomy_stack_bytes, hard)), machine.total - machine.page)
  ResourceLimit { resource: :stack, soft, hard: max(soft, hard) }
}
