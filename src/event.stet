// One line of the build's file of events, whatever came before it.
import time

pub type Action = start | done | failed

// A `begin` with no names means every task.
pub type Kind = begin(names: List<Str>) | end(status: u8) | report(Action, name: Str)

pub data Event { at: Moment, kind: Kind }

// Why a line is skipped.
pub table Problem | message: Str {
  not_an_event    | "expected TIME start|done|failed NAME"
  bad_time        | "the time isn't in Unix seconds or RFC 3339"
  bad_status      | "expected TIME end STATUS, from 0 to 255"
  unknown_task    | "that task isn't in the list"
}

// A line has to be UTF-8, even if it's a comment. But no name may spoil a `begin`.
pub fn decode_line(line: [u8]) -> Text {
  if line.utf8() is some(text) { return text }

  text = line.utf8_lossy()
  if words_of(text).get(1) != "begin" { fail Problem.not_an_event }
  text
}

// A comment has no words.
fn words_of(line: Str) -> List<Str> {
  text = line.trim_prefix("\u{feff}").trim_start()
  if text.starts_with("#") { [] } else { text.words().list() }
}

// Returns none for a blank line or a comment.
pub fn Event.parse(line: Str) -> Event? {
  words = words_of(line)
  match words {
    [] => none
    [time_word, "begin", ..] => {
      at = parse_time(time_word) else fail Problem.bad_time
      Event { at, kind: :begin(copy words[2..]) }
    }
    [time_word, "end", status_word] => {
      at = parse_time(time_word) else fail Problem.bad_time
      status = parse_status(status_word) else fail Problem.bad_status
      Event { at, kind: :end(status) }
    }
    [_, "end", ..] => fail Problem.bad_status
    [time_word, action_word, name] => {
      action = Action.from_name(action_word) else fail Problem.not_an_event
      at = parse_time(time_word) else fail Problem.bad_time
      Event { at, kind: :report(action, name) }
    }
    else => fail Problem.not_an_event
  }
}

fn parse_status(word: Str) -> u8? { u8.of(try word.parse_digits(10)) }

// Reads RFC 3339, or seconds since 1970 as `date +%s.%N` prints them, to the millisecond. Both end
// with the year 9999, which also catches a count of milliseconds in place of seconds.
fn parse_time(word: Str) -> Moment? {
  if time.parse(word) is some(at) { return at.round_down(1ms) }

  (whole, decimals) = word.cut('.')
  fraction = decimals else "0"
  if fraction.is_empty() or not fraction.bytes.all(byte => byte.is_digit()) { return none }

  seconds = try whole.parse_digits(10)
  if seconds > time.max_millis / 1000 { return none }
  ms = try "{fraction}00".first_bytes(3).parse_digits(10)
  Moment.from_seconds(seconds) + 1ms * ms
}
