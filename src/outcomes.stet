// What came of running a submission on a test, and when that can be trusted.
import json { Json }
import ./notes { Note }
import ./scoring { Credit, full_credit }

pub type Positive = u32 where it > 0

// A problem's limits, before a language's extra time. No run is judged by these.
pub data BaseLimits is Json { time_ms: Positive, memory_mb: Positive, output_mb: Positive }

// How much of a problem's time limit a language gets.
pub type TimePercent = Int where 100 <= it <= 1000

// Up to ten times the most that a problem can set.
pub type TimeLimit = Int where 0 < it <= 10 * 0xffff_ffff

// The limits that a run is judged by.
pub data Limits is Json { time_ms: TimeLimit, memory_mb: Positive, output_mb: Positive }

pub fn BaseLimits.with_time(self, percent: TimePercent) -> Limits {
  Limits {
    time_ms: (Int(@time_ms) * percent).ceil_div(100),
    memory_mb: @memory_mb,
    output_mb: @output_mb,
  }
}

// How far from the time limit a run still counts as close to it, as a percentage of that limit.
pub type Margin = Int where 0 <= it <= 100

// Each of these is the submission's own doing. A runner's failure never becomes a Verdict.
pub type Verdict =
  | answered(Credit)
  | too_slow
  | stalled  // It stopped using the processor, and didn't end.
  | too_much_output
  | crashed
  | not_built

// Earlier releases saved no note.
pub data Outcome is Json { verdict: Verdict, cpu_ms: Size, was_alone: Bool, note: Note? = none }

pub fn Verdict.credit(self) -> Credit {
  if self is :answered(credit) { credit } else { 0 }
}

pub fn Verdict.describe(self) -> Text {
  match self {
    :answered(credit) if credit == full_credit => "accepted"
    :answered(0) => "wrong answer"
    :answered(credit) => "{scoring.format(credit * 100)}% credit"
    :too_slow => "too slow"
    :stalled => "stalled"
    :too_much_output => "too much output"
    :crashed => "crashed"
    :not_built => "failed to build"
  }
}

// The most processor time that's still close to the limit. A run can be stopped after that.
pub fn Limits.cutoff_ms(self, margin: Margin) -> Int { @time_ms * (100 + margin) / 100 }

// Whether an outcome counts. If it doesn't, the run has to be repeated on an empty machine.
pub fn Outcome.is_final(self, limits: Limits, margin: Margin) -> Bool {
  claim result == (@was_alone or not is_doubtful(self, limits, margin))

  // A busy machine can cause these too, as when it runs short of memory or processes.
  if @verdict is :stalled | :crashed | :not_built { return @was_alone }
  distance = (@cpu_ms - limits.time_ms).abs()
  @was_alone or distance > limits.time_ms * margin / 100
}

pub spec fn is_doubtful(outcome: Outcome, limits: Limits, margin: Margin) -> Bool {
  limit = limits.time_ms
  outcome.verdict is :stalled | :crashed | :not_built
    or limit * (100 - margin) <= outcome.cpu_ms * 100 <= limit * (100 + margin)
}
