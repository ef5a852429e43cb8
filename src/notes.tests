fn text_of(note: Note?) -> Text {
  if note is some(:remark(text)) { text } else { "no note" }
}

fn difference(output: [u8], answer: [u8]) -> Text { text_of(of_difference(output, answer)) }

test difference {
  " 3\r\n4", "3 4\n" => "no note"
  "3 5 6", "3\n4 7"  => `word 2: got "5", wanted "4"`
  "\n", "3"          => `word 1: got nothing, wanted "3"`
  "3 nothing", "3"   => `word 2: got "nothing", wanted nothing`
}

test "a word of over 30 characters is shown from the difference, and so is the other" {
  full = "é".repeat(30)
  (got, wanted, expected) = each(
    (copy full, "éè", "got \"{full}\", wanted \"éè\""),
    ("{full}é", "éè", "got \"...{full}\", wanted \"...è\""),
    ("éè", "{full}éé", `got "...è", wanted ` + "\"...{full}...\""),
    ("{full}x", copy full, `got "...x", wanted "..."`),
    ("{full}x", "", "got \"{full}...\", wanted nothing"),
  )
  expect difference(got, wanted) == "word 1: {expected}"
}

test "words that differ in bytes that aren't UTF-8 are shown from there" {
  start = "a".repeat(40)
  expect difference(concat([start, [0xc3], "z"]), concat([start, "éz"]))
    == "word 1: got \"...\u{fffd}z\", wanted \"...éz\""
  expect difference(concat([start, [0xfe]]), concat([start, [0xff]]))
    == "word 1: got \"...\u{fffd}\", wanted \"...\u{fffd}\""
}

type Letter = Int where 0 <= it <= 3
type Length = Int where 0 <= it <= 40
data Word { run: Length, middle: Letter, rest: Length }

fn Word.chars(self) -> List<Char> {
  "{"é".repeat(@run)}{["", "a", "è", "😀"][@middle]}{"é".repeat(@rest)}".char_list()
}

fn model_excerpt(word: [Char], other: [Char]) -> Text {
  if word.is_empty() { return "nothing" }
  var start = 0
  if word.size > 30 or other.size > 30 {
    while word.get(start) == other.get(start) { start += 1 }
  }

  var text = if start > 0 { "..." } else { "" }
  text.add(spelled(word[start..].first_items(30)))
  if word.size - start > 30 { text.add("...") }
  "\"{text}\""
}

fn spelled(chars: [Char]) -> Text { chars.map(char => "{char}").join("") }

test "any two words are shown as a model that works on characters shows them" (a: Word, b: Word) {
  (got, wanted) = (a.chars(), b.chars())
  expect difference("x {spelled(got)}", "x\n{spelled(wanted)}")
    == if got == wanted {
      "no note"
    } else {
      "word 2: got {model_excerpt(got, wanted)}, wanted {model_excerpt(wanted, got)}"
    }
}

test "any output has a note exactly if its words differ" (output: List<u8>, answer: List<u8>) {
  expect (of_difference(output, answer) is none) == (output.words().list() == answer.words().list())
  expect of_difference(output, concat([" ", output])) is none
}

fn remark_in(printed: [u8]) -> Text { text_of(of_checker(printed)) }

test remark_in {
  "0.5  off by  one \r\nmore" => "off by  one"
  "\n 1\tfine"                => "fine"
  "0 \nfar off"               => "no note"
  "1"                         => "no note"
}

expect remark_in("0   " + "é".repeat(201)) == "é".repeat(200)

const path = "/c/work/main.c"

fn shown_lines(errors: [u8], output: [u8], file: Str = "a.c") -> List<Text> {
  compiler_lines(errors, output, path).map(line => line.naming(file))
}

test "a compiler's first ten lines are kept, from its errors and then its output" {
  expect shown_lines("", "").is_empty()
  expect shown_lines("a\r\n\n  b", "c\n") == ["a", "", "  b", "c"]
  expect shown_lines("e\n".repeat(8), "1\n2\n3\n") == List.filled(8, copy "e") + ["1", "2"]
  expect shown_lines("e\n".repeat(11), "1\n") == List.filled(10, copy "e")
}

type Part = source(times: u8) | text(times: u8) | placeholder

test "a compiler's line is cut after the student's file is named" (parts: List<Part>, length: u8) {
  file = "é".repeat(Int(length) + 1)
  line = parts
    .map(part => match part {
      :source(times) => path.repeat(times)
      :text(times) => "è".repeat(times)
      :placeholder => copy `{source}`
    })
    .join("")

  expect shown_lines("{line}\n", "", file) == [line.replace(path, file).first_chars(200)]
}
