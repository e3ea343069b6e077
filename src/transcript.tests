fn lines_of(bytes: [u8]) -> List<Text> {
  var transcript = Transcript.new()
  transcript.add(bytes)
  List.filled_by(transcript.line_count(), index => transcript.line(index))
}

test "the last line is shown before it ends" {
  expect lines_of("").is_empty()
  expect lines_of("one\r\n\ntwo\n") == ["one", "", "two"]
  expect lines_of("one\ntw") == ["one", "tw"]
}

test "a progress meter shows its latest state" {
  expect lines_of("get\n10%\r55%\r\x1b[K100%\r\nok\r") == ["get", "100%", "ok"]
}

test "colors, links and titles are dropped" {
  expect lines_of("\x1b[1;31merror\x1b(B\x1b[m: \x1b]8;;http://a\x1b\\here\x1b]0;title\x07!")
    == ["error: here!"]
  expect lines_of("a\x1b]never ended\nb") == ["a", "b"]
}

test "nothing is left of what a task writes for tmux" {
  expect lines_of("\x1b[1merror\x1b[m\x0f: \x1bPtmux;\x1b\x1b]0;title\x07\x1b\\here")
    == ["error: here"]
}

test "a carriage return replaces all of a long line" {
  expect lines_of("get\n{".".repeat(5000)}\rdone\n") == ["get", "done"]
}

test "a long line is broken between characters, and nothing is lost" {
  text = "€".repeat(5000)
  expect lines_of(text).size == 4 and lines_of(text).join("") == text
  expect lines_of(List.filled(10_000, u8(0x80))).size == 3
}

test "any bytes can be shown, however they were split" (first: List<u8>, second: List<u8>) {
  var split = Transcript.new(), whole = Transcript.new()
  split.add(first)
  split.add(second)
  whole.add(first + second)
  expect split == whole
  expect lines_of(first + second).all(line => not line.contains("\x1b"))
}

// Each kind of sequence in ECMA-48, and the shifts between character sets.
table Sequence    | bytes: Str {
  control         | "\x1b[?1;31 q"
  short           | "\x1b7"
  character_set   | "\x1b(B"
  shift_out       | "\x0e"
  shift_in        | "\x0f"
  command         | "\x1b]0;title\x1b\\"
  command_to_bell | "\x1b]0;title\x07"
  device_control  | "\x1bP+q544e\x1b\\"
  string          | "\x1bXhidden\x1b\\"
  privacy_message | "\x1b^hidden\x1b\\"
  application     | "\x1b_Ga=T\x1b\\"
}

type Piece = word(u8) | long_word | sequence(Sequence) | carriage_return | line_break

test "each line has just the text after its last carriage return" (pieces: List<Piece>) {
  var written = "", expected = "", line = "", has_returned = false
  for piece in pieces.first_items(16) + [Piece.line_break] {
    match piece {
      :word(_) | :long_word => {
        word = if piece is :word(number) { "{number}é" } else { ".".repeat(5000) }
        written.add(word)
        line = if has_returned { word } else { line + word }
        has_returned = false
      }
      :sequence(sequence) => written.add(sequence.bytes)
      :carriage_return => {
        written.add("\r")
        has_returned = true
      }
      :line_break => {
        written.add("$\n")
        expected.add(if has_returned { "$" } else { "{line}$" })
        (line, has_returned) = ("", false)
      }
    }
  }

  // A long line is in several parts, so its end is told by the $.
  expect lines_of(written).join("") == expected
}
