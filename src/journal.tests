import system { FakeDisk }
import ./outcomes { Limits, Verdict }

with Fs, Disk, FileInfo, FileControl = FakeDisk.new()

const limits = Limits { time_ms: 1000, memory_mb: 64, output_mb: 1 }
const key = RunKey { submission: "s", test: "t", checker: none, limits }
const other_key = RunKey { ..key, test: "other" }
const accepted = Outcome { verdict: :answered(10_000), cpu_ms: 600, was_alone: false }
const crashed = Outcome { verdict: :crashed, cpu_ms: 1, was_alone: true }

test "an outcome is reused only for the same submission, test, checker and limits" {
  Journal.open("results").add(key, accepted)
  journal = Journal.open("results")
  expect journal.reusable(key, 30) == accepted

  changed = each(
    RunKey { ..key, submission: "edited" },
    RunKey { ..key, test: "fixed" },
    RunKey { ..key, checker: "added" },
    RunKey { ..key, limits: Limits { ..limits, time_ms: 2000 } },
    RunKey { ..key, limits: Limits { ..limits, memory_mb: 65 } },
    RunKey { ..key, limits: Limits { ..limits, output_mb: 2 } },
  )
  expect journal.reusable(changed, 30) is none
}

test "any note reads back as it was saved" (text: Text) {
  noted = Outcome { ..accepted, note: :remark(text) }
  Journal.open("results").add(key, noted)
  expect Journal.open("results").reusable(key, 30) == noted
}

test "a wider margin brings an old run into doubt, and its retiming replaces it" {
  Journal.open("results").add(key, accepted)
  expect Journal.open("results").reusable(key, 40) is none

  retimed = Outcome { ..accepted, was_alone: true }
  Journal.open("results").add(key, retimed)
  expect Journal.open("results").reusable(key, 40) == retimed
}

test "a saved outcome is reused unless it's another release's, or a failed build" {
  verdict: Verdict = each(
    :answered(10_000),
    :answered(0),
    :too_slow,
    :too_much_output,
    :stalled,
    :crashed,
    :not_built,
  )
  edition = each(1..=6)
  io.save("results", encode_line(Record { key, outcome: Outcome { ..crashed, verdict }, edition }))
  expect Journal.open("results").earlier.has(key) == (edition == 5 and verdict is not :not_built)
}

test "a line that was cut short doesn't spoil the next one" {
  line = encode_line(Record { key, outcome: accepted, edition: current_edition })
  io.save("results", line.bytes[..each(1, 17, line.size - 1)])
  Journal.open("results").add(other_key, crashed)
  expect Journal.open("results").reusable(other_key, 30) == crashed
}

test "a damaged line is dropped, even if it's still JSON" {
  damaged =
    encode_line(Record { key, outcome: accepted, edition: current_edition }).replace("10000", "0")
  intact = encode_line(Record { key: other_key, outcome: crashed, edition: current_edition })
  io.save("results", damaged + intact)
  expect Journal.open("results").earlier.keys() == [other_key]
  expect io.read_text("results") == intact
}
