// What a student is told about a result, beyond its verdict.
//
// A note may hold anything that a program printed, so it has to be made safe before it's shown.
import json { Json }

pub type Note = remark(Text) | compiler(List<CompilerLine>)

// A line that's split wherever it had the source's path. Identical submissions share their results,
// so the file's name can only be filled in when it's shown.
pub data CompilerLine { pieces: List<Text> }

pub Note is Json

const max_word_chars = 30
const max_line_chars = 200
const max_compiler_lines = 10

// Names the first word in which an output differs from its answer, if there is one.
pub fn of_difference(output: [u8], answer: [u8]) -> Note? {
  var got_words = output.words(), wanted_words = answer.words(), number = 0
  loop {
    (got, wanted) = (got_words.next(), wanted_words.next())
    number += 1
    if got != wanted {
      return :remark("word {number}: {contrast(got else "", wanted else "")}")
    }

    if got is none { return none }
  }
}

// A word that's missing is given as empty.
fn contrast(got: [u8], wanted: [u8]) -> Text {
  is_long = [got, wanted].any(word => size_of_first(word, max_word_chars) < word.size)
  start = if is_long { size_in_common(got, wanted) } else { 0 }
  "got {excerpt(got, start)}, wanted {excerpt(wanted, start)}"
}

fn excerpt(word: [u8], start: Size) -> Text {
  if word.is_empty() { return "nothing" }
  end = start + size_of_first(word[start..], max_word_chars)
  before = if start > 0 { "..." } else { "" }
  after = if end < word.size { "..." } else { "" }
  "\"{before}{decode(word[start..end])}{after}\""
}

// Whatever follows the credit on its line, in what a checker printed.
pub fn of_checker(printed: [u8]) -> Note? {
  line = printed.trim_start().cut('\n').0
  credit = try line.words().first()
  rest = line[credit.size..].trim()
  if rest.is_empty() { none } else { :remark(decode(rest[..size_of_first(rest, max_line_chars)])) }
}

// The first lines that a compiler printed, when it was given the source at this path.
pub fn compiler_lines(errors: [u8], output: [u8], path: Str) -> List<CompilerLine> {
  var lines = List<CompilerLine>()
  for stream in [errors, output] {
    var rest = stream
    while not rest.is_empty() and lines.size < max_compiler_lines {
      (line, after) = rest.cut('\n')
      lines.push(CompilerLine.of(line.strip_suffix("\r") else line, path))
      rest = after else ""
    }
  }

  lines
}

// Keeps as much as could be shown with the shortest name, which has one character.
fn CompilerLine.of(line: [u8], path: Str) -> CompilerLine {
  var pieces = List<Text>(), rest = line, room = max_line_chars
  while room >= 0 {
    (before, after) = rest.cut_bytes(path)
    piece = decode(before[..size_of_first(before, room)])
    room -= piece.char_count() + 1
    pieces.push(piece)
    rest = after else break
  }

  CompilerLine { pieces }
}

pub fn CompilerLine.naming(self, file: Str) -> Text {
  @pieces.join(file).first_chars(max_line_chars)
}

// A program's output needn't be UTF-8. Here, each byte that isn't counts as a character.
fn char_size(bytes: [u8], at: Size) -> Size {
  if bytes.decode_char(at) is some((_, size)) { size } else { 1 }
}

// How many bytes the first `count` characters take.
fn size_of_first(bytes: [u8], count: Int) -> Size {
  var size: Size = 0
  for _ in 0..count {
    if size < bytes.size { size += char_size(bytes, size) }
  }

  size
}

// How many bytes come before the first character that differs.
fn size_in_common(a: [u8], b: [u8]) -> Size {
  var size: Size = 0
  while size < a.size and size < b.size {
    next = char_size(a, size)
    if a[size..size + next] != b[size..size + char_size(b, size)] { break }
    size += next
  }

  size
}

fn decode(bytes: [u8]) -> Text {
  var text = "", at: Size = 0
  while at < bytes.size {
    text.push_char(if bytes.decode_char(at) is some((char, _)) { char } else { '\u{fffd}' })
    at += char_size(bytes, at)
  }

  text
}
