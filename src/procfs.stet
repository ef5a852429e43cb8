// What Linux says of live processes, in /proc.
import io

pub data Live { pid: Text, threads: List<Text> }

// Returns a process and then all of its descendants, whichever of their threads started them.
pub fn family(pid: Str) -> List<Live> {
  var found: List<Live> = [find(pid)]
  var seen = Set<Text>(), next = 0
  while next < found.size {
    for child in found[next].children() {
      // A child passes to another thread if its own ends, and so can be listed twice.
      if seen.add(child) { found.push(find(child)) }
    }

    next += 1
  }

  found
}

fn find(pid: Str) -> Live {
  threads = io.list_names("/proc/{pid}/task") catch io.Error { reason: :missing | :other, .. } {
    List<Text>()
  }

  Live { pid, threads }
}

fn Live.children(self) -> List<Text> {
  @threads.flat_map(thread => @read(thread, "children").words().map(pid => copy pid))
}

// Whether one of its threads is running, or is waiting for a processor.
pub fn Live.is_ready(self) -> Bool {
  @threads.any(thread => stat_field(@read(thread, "stat"), 3) == "R")
}

// `queued_ms` is the time spent ready to run, but waiting for a processor. Linux only keeps that
// for threads that are alive.
pub data Times { running_ms: Size = 0, queued_ms: Size = 0 }

// Threads queue at the same time, and often behind each other, so only the longest wait counts.
pub fn Live.times(self) -> Times {
  times = @threads.map(thread => @thread_times(thread))

  // The threads' figures are finer, but only the process's include the threads that have ended.
  Times {
    running_ms: Size(max(times.sum(each => each.running_ms), @own_ms())),
    queued_ms: times.map(each => each.queued_ms).max() else 0,
  }
}

fn Live.own_ms(self) -> Int { @stat_ms([14, 15]) }

// The processor time of the children that it has waited for.
pub fn Live.reaped_ms(self) -> Int { @stat_ms([16, 17]) }

// The processor time that each process had used when it was last seen. Linux keeps no record of one
// whose parent ignores SIGCHLD, so this is all that there is for those. It's never too high.
pub type SeenTimes { ms_by_pid: Map<Text, Int> }

pub fn SeenTimes.new() -> SeenTimes { SeenTimes { ms_by_pid: Map() } }

pub fn SeenTimes.note(edit self, live: [Live]) {
  for each in live {
    edit ms = @ms_by_pid.get_or_insert(each.pid, 0)
    ms = max(ms, each.own_ms())
  }
}

pub fn SeenTimes.total_ms(self) -> Int { @ms_by_pid.values().sum() }

// Adds up some of the process's times, which Linux gives in hundredths of a second.
fn Live.stat_ms(self, fields: [Size]) -> Int {
  stat = read_or_empty("/proc/{@pid}/stat")
  10 * fields.sum(field => stat_field(stat, field)?.to_int() else 0)
}

// Fields are numbered as in `man proc_pid_stat`. The second is a name in parentheses, which can
// hold any character.
fn stat_field(stat: Str, number: Size) -> Str? {
  (try stat.cut_last(')').1).words().get(number - 3)
}

fn Live.thread_times(self, thread: Str) -> Times {
  nanoseconds = @read(thread, "schedstat").words().filter_map(word => word.to_u64())
  [running, queued, ..] = nanoseconds else return Times {}
  Times { running_ms: Size(running / 1_000_000), queued_ms: Size(queued / 1_000_000) }
}

// The most that it has had in RAM at once.
pub fn Live.peak_bytes(self) -> Int { bytes_after("VmHWM:", @figures("status")) }

// What it has in RAM now.
pub fn Live.resident_bytes(self) -> Int { bytes_after("VmRSS:", @figures("status")) }

// The same, but with each page divided among the processes that share it. This is slow to read, and
// is 0 for a process that hides its memory from its user.
pub fn Live.share_bytes(self) -> Int {
  if @is_in_parents_memory() { return 0 }
  bytes_after("Pss:", @figures("smaps_rollup")) catch io.Error { reason: :denied, .. } { 0 }
}

// A child from vfork is, until it execs, and both then report all of that memory as their own.
// /proc only gives it away by their sizes, which are all equal.
fn Live.is_in_parents_memory(self) -> Bool {
  status = @figures("status")
  parent = number_after("PPid:", status) else return false
  sizes_in(status) == sizes_in(find("{parent}").figures("status"))
}

// Threads share their memory, but one that has ended has no sizes, even if it's the main one.
fn Live.figures(self, file: Str) -> Text {
  for thread in @threads {
    text = @read(thread, file)
    if not sizes_in(text).is_empty() { return text }
  }

  ""
}

fn sizes_in(figures: Str) -> List<Str> {
  figures.lines().filter(line => line.ends_with(" kB") and not line.starts_with("Name:"))
}

// A process that has ended has nothing.
fn bytes_after(label: Str, figures: Str) -> Int { 1024 * (number_after(label, figures) else 0) }

fn number_after(label: Str, figures: Str) -> Int? {
  line = try figures.split('\n').first_where(each => each.starts_with(label))
  (try line.words().get(1)).to_int()
}

fn Live.read(self, thread: Str, file: Str) -> Text {
  read_or_empty("/proc/{@pid}/task/{thread}/{file}")
}

// A thread that has just ended has no files, or has ones that fail with ESRCH, which is `other`.
// A thread's name needn't be UTF-8.
fn read_or_empty(path: Path) -> Text {
  io.read(path).utf8_lossy() catch io.Error { reason: :missing | :other, .. } { "" }
}
