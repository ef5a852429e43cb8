import unix { FakeMachine, FakeProcess, unlimited }

with Process = FakeProcess {}, Machine = FakeMachine.new()

const gigabyte = 1 << 30

test "a stack can take all of a run's memory and more, if the machine lets a thread have one" {
  (memory_bytes, inherited, machine_bytes, soft, hard) = each(
    (1 << 20, unlimited, 16 * gigabyte, 4 * gigabyte, unlimited),
    (8 * gigabyte, unlimited, 16 * gigabyte, 8 * gigabyte, unlimited),
    (99 * gigabyte, unlimited, 16 * gigabyte, 16 * gigabyte - 4096, unlimited),
    (1 << 20, unlimited, 2 * gigabyte, 2 * gigabyte - 4096, unlimited),
    (1 << 20, gigabyte, 16 * gigabyte, gigabyte, gigabyte),
    // Only root may raise a hard limit. For anyone else the start fails, which is the runner's
    // fault.
    (gigabyte, 8 << 20, 16 * gigabyte, gigabyte, gigabyte),
  )
  Process.limits[:stack] = (8 << 20, inherited)
  Machine.memory_info.total = machine_bytes
  expect stack_limit(memory_bytes) == ResourceLimit { resource: :stack, soft, hard }
}
