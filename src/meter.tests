import system { FakeDisk }
import unix { FakeMachine, FakeProcess, unlimited }

with Process = FakeProcess {}, Machine = FakeMachine.new()
with Fs, Disk, FileInfo, FileControl = FakeDisk.new()

const gigabyte = 1 << 30

test "a stack can take all of a run's memory and more, if the machine lets a thread have one" {
  (memory_bytes, inherited, machine_bytes, soft, hard) = each(
    (1 << 20, unlimited, 16 * gigabyte, 4 * gigabyte, unlimited),
    (8 * gigabyte, unlimited, 16 * gigabyte, 8 * gigabyte, unlimited),
    (99 * gigabyte, unlimited, 16 * gigabyte, 16 * gigabyte - 4096, unlimited),
    (1 << 20, unlimited, 2 * gigabyte, 2 * gigabyte - 4096, unlimited),
    (1 << 20, gigabyte, 16 * gigabyte, gigabyte, gigabyte),
    // Only root may raise a hard limit. For anyone else the start fails, which is the runner's
    // fault.
    (gigabyte, 8 << 20, 16 * gigabyte, gigabyte, gigabyte),
  )
  Process.limits[:stack] = (8 << 20, inherited)
  Machine.memory_info.total = machine_bytes
  expect stack_limit(memory_bytes) == ResourceLimit { resource: :stack, soft, hard }
}

// Each process is given as its peak, what's resident and its share of that, in kB.
fn peak_kilobytes(processes: [(Int, Int, Int)]) -> Int {
  var live = List<Live>()
  for pid, (peak, resident, share) in processes {
    // The main thread has ended, and the other's name isn't UTF-8.
    Fs.files["/proc/{pid}/task/1/status"] = copy "State:\tZ (zombie)\n".bytes
    Fs.files["/proc/{pid}/task/2/status"] =
      concat(["Name:\t", [u8(255)], "\nVmHWM:\t {peak} kB\nVmRSS:\t {resident} kB\n"])
    Fs.files["/proc/{pid}/task/2/smaps_rollup"] = copy "Rss: {resident} kB\nPss: {share} kB\n".bytes
    live.push(Live { pid: "{pid}", threads: ["1", "2"] })
  }

  var usage = Usage {}
  usage.add_live(live, 100 * 1024)
  usage.peak_bytes / 1024
}

test "a peak counts after its memory is freed" { expect peak_kilobytes([(101, 5, 5)]) == 101 }

test "processes are added up, but not their shared pages or their peaks at different times" {
  run_as_written()  // Only Linux writes these files, so none holds a size that overflows.
  expect peak_kilobytes([(60, 60, 60), (60, 60, 60)]) == 120
  expect peak_kilobytes([(80, 80, 40), (80, 80, 40)]) == 80
  expect peak_kilobytes([(80, 5, 5), (80, 80, 80)]) == 80
}

// Gives a process one thread, and 60 kB that it seems to share with nobody.
fn add_process(pid: Int, parent: Int, span_kilobytes: Int) -> Live {
  Fs.files["/proc/{pid}/task/1/status"] =
    copy "PPid:\t{parent}\nVmSize:\t{span_kilobytes} kB\nVmHWM:\t60 kB\nVmRSS:\t60 kB\n".bytes
  Fs.files["/proc/{pid}/task/1/smaps_rollup"] = copy "Pss: 60 kB\n".bytes
  Live { pid: "{pid}", threads: ["1"] }
}

test "a child is added to its parent, unless it's in that parent's memory or has just ended" {
  run_as_written()  // Only Linux writes these files, so none holds a size that overflows.
  (span_kilobytes, has_ended, expected) = each((901, false, 120), (900, false, 60), (901, true, 60))
  live = [add_process(70, 1, 900), add_process(71, 70, span_kilobytes)]
  if has_ended { _ = Fs.files.swap_remove("/proc/71/task/1/smaps_rollup") }
  var usage = Usage {}
  usage.add_live(live, 100 * 1024)
  expect usage.peak_bytes == expected * 1024
}
