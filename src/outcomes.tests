const one_second = Limits { time_ms: 1000, memory_mb: 64, output_mb: 1 }

fn counts_when_busy(verdict: Verdict, cpu_ms: Size) -> Bool {
  Outcome { verdict, cpu_ms, was_alone: false }.is_final(one_second, 30)
}

test counts_when_busy {
  :answered(10_000), 699 => true
  :answered(10_000), 700 => false
  :answered(0), 1000     => false
  :too_slow, 1300        => false
  :too_slow, 1301        => true
  :too_much_output, 5    => true
  :crashed, 5            => false
  :stalled, 5            => false
  :not_built, 0          => false
}

test "any run on an empty machine counts" (verdict: Verdict, cpu_ms: Size) {
  expect Outcome { verdict, cpu_ms, was_alone: true }.is_final(one_second, 30)
}

expect Verdict.answered(1250).describe() == "12.5% credit"

fn time_limit(time_ms: Positive, percent: TimePercent) -> Int {
  BaseLimits { time_ms, memory_mb: 64, output_mb: 1 }.with_time(percent).time_ms
}

test time_limit {
  1001, 100           => 1001
  1000, 150           => 1500
  1001, 150           => 1502
  1, 101              => 2
  4_294_967_295, 1000 => 42_949_672_950
}
