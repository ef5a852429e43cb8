// The outcomes of earlier runs. Each is added to a file as soon as it's known, so that a rejudge
// that's interrupted can go on where it stopped.
import codec
import io
import json { Json }
import sha256
import ./contest { RunKey }
import ./outcomes { Margin, Outcome }

// Raise this when runs are judged differently, and say in `is_trusted` which outcomes still stand.
const current_edition = 5

pub data Record { key: RunKey, outcome: Outcome, edition: Int = 1 }
Record is Json { is_saved = true }

// Until edition 5, any outcome may have come from a file that was half written, overwritten or
// lost. In any edition, a failed build may have been the machine's doing.
fn Record.is_trusted(self) -> Bool {
  claim if result { @edition > 4 }

  @edition == current_edition and @outcome.verdict is not :not_built
}

// `earlier` has the trusted outcomes that the file held when it was opened.
pub type Journal { file: io.File, pub readonly earlier: Map<RunKey, Outcome> }
  claim every _, outcome in @earlier { outcome.verdict is not :not_built }

// The caller has to keep other processes away from the file. Lines that are damaged are dropped,
// which is safe because their runs are simply repeated.
pub fn Journal.open(path: Path) -> Journal {
  // Every earlier outcome comes from a line of the file, and has that line's key.
  claim if succeeds {
    every key, outcome in result.earlier {
      any io.read returned contents {
        any line in contents.parts('\n') {
          decode_line(line) is some(record) and record.vouches_for(key, outcome)
        }
      }
    }
  }

  contents = io.read(path) catch io.Error { reason: :missing, .. } { List<u8>() }
  records = contents.split('\n').filter_map(line => decode_line(line))

  // Without this step, the proof takes a long search.
  prove every record in records {
    any line in contents.parts('\n') { decode_line(line) == record }
  }

  is_damaged = records.size < contents.count(byte => byte == '\n')
    or contents.last() is some(end) and end != '\n'
  if is_damaged {
    Log.line("rejudge: some saved results were damaged, and have been dropped")
    io.save_with(path, add => for record in records { add(encode_line(record)) })
  }

  Journal { file: io.open_to_write(path), earlier: index(records) }
}

// Returns an earlier outcome that can stand in for this run. The margin may have grown since, and
// then a run that wasn't close to the limit may be now.
pub fn Journal.reusable(self, key: RunKey, margin: Margin) -> Outcome? {
  claim if result is some(outcome) {
    @earlier.get(key) == outcome and outcome.is_final(key.limits, margin)
  }

  claim if @earlier.get(key) is some(outcome) and outcome.is_final(key.limits, margin) {
    result is not none
  }

  outcome = try @earlier.get(key)
  if outcome.is_final(key.limits, margin) { outcome } else { none }
}

// There's no sync, since an outcome that's lost in a power cut only costs another run.
pub fn Journal.add(self, key: RunKey, outcome: Outcome) {
  claim io.File.add.calls.size == 1
  claim before io.File.add(_, line) {
    line == encode_line(Record { key, outcome, edition: current_edition }).bytes
  }

  @file.add(encode_line(Record { key, outcome, edition: current_edition }))
}

// A later record replaces an earlier one with the same key. Those that aren't trusted are left out.
fn index(records: [Record]) -> Map<RunKey, Outcome> {
  claim every key, outcome in result {
    any record in records { record.vouches_for(key, outcome) }
  }

  var by_key = Map<RunKey, Outcome>()
  for record in records {
    if record.is_trusted() { by_key[record.key] = record.outcome }
  }

  by_key
}

spec fn Record.vouches_for(self, key: RunKey, outcome: Outcome) -> Bool {
  @key == key and @outcome == outcome and @is_trusted()
}

fn encode_line(record: Record) -> Text {
  text = json.encode(record)
  "{checksum(text)} {text}\n"
}

fn decode_line(line: [u8]) -> Record? {
  (sum, some(text)) = line.cut(' ') else return none
  if sum != checksum(text).bytes { return none }
  json.try_decode<Record>(try text.utf8())
}

fn checksum(text: [u8]) -> Text { codec.hex(sha256.sha256(text)[..8]) }

// A line that's saved reads back as the same record.
pub proof fn record_reads_back(record: Record) {
  claim if encode_line(record) returns line {
    line.bytes.last() == '\n'
      and not line.bytes[..line.size - 1].has('\n')
      and decode_line(line.bytes[..line.size - 1]) == record
  }
}
