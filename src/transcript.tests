fn lines_of(bytes: [u8]) -> List<Text> {
  var transcript = Transcript.new()
  transcript.add(bytes)
  List.filled_by(transcript.line_count(), index => transcript.line(index))
}

test "the last line is shown before it ends" {
  expect lines_of("").is_empty()
  expect lines_of("one\r\n\ntwo\n") == ["one", "", "two"]
  expect lines_of("one\ntw") == ["one", "tw"]
}

test "a progress meter shows its latest state" {
  expect lines_of("get\n10%\r55%\r\x1b[K100%\r\nok\r") == ["get", "100%", "ok"]
}

test "colors, links and titles are dropped" {
  expect lines_of("\x1b[1;31merror\x1b(B\x1b[m: \x1b]8;;http://a\x1b\\here\x1b]0;title\x07!")
    == ["error: here!"]
  expect lines_of("a\x1b]never ended\nb") == ["a", "b"]
}

test "nothing is left of what a task writes for tmux" {
  expect lines_of("\x1b[1merror\x1b[m\x0f: \x1bPtmux;\x1b\x1b]0;title\x07\x1b\\here")
    == ["error: here"]
}

test "a carriage return replaces all of a long line" {
  expect lines_of("get\n{".".repeat(5000)}\rdone\n") == ["get", "done"]
}

test "a long line is broken between characters, and nothing is lost" {
  text = "€".repeat(5000)
  expect lines_of(text).size == 4 and lines_of(text).join("") == text
  expect lines_of(List.filled(10_000, u8(0x80))).size == 3
}

test "any bytes can be shown, however they were split" (first: List<u8>, second: List<u8>) {
  var split = Transcript.new(), whole = Transcript.new()
  split.add(first)
  split.add(second)
  whole.add(first + second)
  expect split == whole
  expect lines_of(first + second).all(line => not line.contains("\x1b"))
}
