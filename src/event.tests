fn at(seconds: Int) -> Moment { Moment.from_seconds(seconds) }

test "a line is a begin, an end or a report, whatever space is around its words" {
  (line, kind) = each(
    ("7 begin\n", Kind.begin([])),
    ("\u{feff}7 begin a end\r\n", Kind.begin(["a", "end"])),
    (" 7\tend  130\n", Kind.end(130)),
    ("7 failed begin\n", Kind.report(:failed, "begin")),
  )
  expect Event.parse(line) == Event { at: at(7), kind }
}

test "a blank line or a comment is no event" {
  expect Event.parse(each("\n", " \r\n", "\u{feff}\n", " # begin\n", "#7 start a\n")) is none
}

test "only a begin may have bytes that aren't UTF-8" {
  expect decode_line(concat(["7 begin a", [0xe9]])) == "7 begin a\u{fffd}"
  line = concat([each("7 start a", "7 end ", "# a", "# begin a"), [0xe9]])
  expect decode_line(line) fails Problem.not_an_event
}

test "times are in Unix seconds or RFC 3339" {
  expect parse_time("1799215200.123456789") == at(1_799_215_200) + 123ms
  expect parse_time("7.05") == at(7) + 50ms
  expect parse_time("2027-01-06T07:00:00.1239+01:00") == at(1_799_215_200) + 123ms
  expect parse_time(each("", "-1", "1.", ".5", "1.2.3", "1.N", "1e3", "1799215200123")) is none
}
