fn two_tasks() -> Plan { Plan.parse("a:\nab: a") }

fn journal_of(bytes: [u8]) -> Journal {
  var journal = Journal.new(two_tasks())
  journal.add(two_tasks(), bytes)
  journal
}

fn at(seconds: Int) -> Moment { Moment.from_seconds(seconds) }

test "a start and a finish give a timing" {
  journal = journal_of("10 start a\r\n\n# a note\n12.5 done a\n13 start ab\n")
  expect journal.reports == [:done(Timing { start: at(10), took: 2.5s }), :running(at(13))]
  expect journal.span == Span { first: at(10), last: at(13) }
  expect journal.skipped_count == 0
}

test "a finish has no timing without a start, or if it comes before its start" {
  expect journal_of("5 done a\n9 start ab\n8 failed ab\n").reports == [:done(none), :failed(none)]
}

test "a finish that's repeated keeps its timing" {
  expect journal_of("1 start a\n3 done a\n9 done a\n").reports[0]
    == :done(Timing { start: at(1), took: 2s })
}

test "a task that's tried again is timed from its last start" {
  retried = "1 start a\n2 failed a\n5 start a\n"
  expect journal_of(retried).reports[0] == :running(at(5))
  expect journal_of("{retried}9 done a\n").reports[0] == :done(Timing { start: at(5), took: 4s })
}

test "each attempt that was done is remembered once" {
  journal =
    journal_of("1 start a\n3 done a\n4 done a\n4 start a\n5 failed a\n5 start a\n9 done a\n")
  expect journal.timings
    == [[Timing { start: at(1), took: 2s }, Timing { start: at(5), took: 4s }], []]
}

test "half a line isn't taken for another task" {
  expect journal_of("1 start a").reports == [:unreported, :unreported]
}

test "a bad line is counted and skipped" {
  (line, problem) = each(
    ("1 start", Problem.not_an_event),
    ("1 began a", Problem.not_an_event),
    ("1 start a b", Problem.not_an_event),
    ("noon start a", Problem.bad_time),
    ("noon begin", Problem.bad_time),
    ("noon end 0", Problem.bad_time),
    ("1 end", Problem.bad_status),
    ("1 end 256", Problem.bad_status),
    ("1 end -1", Problem.bad_status),
    ("1 end ok", Problem.bad_status),
    ("1 end 0 0", Problem.bad_status),
    ("1 start c", Problem.unknown_task),
  )
  journal = journal_of("?\n{line}\n2 start ab\n")
  expect journal.reports == [:unreported, :running(at(2))]
  expect journal.skipped_count == 2 and journal.last_skipped == SkippedLine { number: 2, problem }
  expect journal_of([0xff, '\n']).skipped_count == 1
}

test "it doesn't matter how the writes were split" (lines: List<(u8, Action?, Bool)>, step: u8) {
  var text = ""
  for (seconds, action, is_first) in lines {
    word = if action is some(known) { known.name } else { "é" }
    text.add("{seconds} {word} {if is_first { "a" } else { "ab" }}\n")
  }

  var journal = Journal.new(two_tasks())
  for chunk in text.bytes.chunks(Int(step) + 1) { journal.add(two_tasks(), chunk) }
  expect journal == journal_of(text)
}

test "no bytes make the reader panic" (bytes: List<u8>, word: Text) {
  _ = journal_of(concat([bytes, "\n{word} start a\n"]))
}

test "a begin leaves nothing of the lines before it, apart from their number" {
  run = "10 begin\n11 start ab\noops\n12 do"
  expect journal_of("1 begin a new\n3 done a\n?\n{run}") == journal_of("\n\n\n{run}")
  expect journal_of("1 start a\n3 done a\n4 end 1\n{run}") == journal_of("\n\n\n{run}")
  expect journal_of("\n\n\n{run}").last_skipped?.number == 6
}

test "another plan gets this run's lines, with their numbers and the unfinished one" {
  events = "1 done new\n10 begin\n11 start new\n11 start a\n12 do"
  plan = Plan.parse("new:")
  var fresh = Journal.new(plan)
  fresh.add(plan, events)
  expect journal_of(events).against(plan) == fresh
}

test "only the first end counts" {
  expect journal_of("5 end 255\n").end == End { at: at(5), status: 255 }
  journal = journal_of("5 end 2\n{each(1, 9)} end 0\n")
  expect journal.end == End { at: at(5), status: 2 } and journal.skipped_count == 0
  expect journal.span == Span { first: at(5), last: at(5) }
}

test "a start after the end begins a new run, even if its task isn't listed" {
  journal = journal_of("1 done a\n5 end 0\n9 start new\n")
  expect journal.begin == Begin { at: at(9), line: 3 } and journal.end is none
  expect journal.reports == [:unreported, :unreported] and journal.last_skipped?.number == 3

  listed = journal.against(Plan.parse("a:\nnew:"))
  expect listed.begin == journal.begin and listed.reports == [:unreported, :running(at(9))]
}

test "a line that isn't a good start leaves the run ended" {
  journal = journal_of("1 done a\n5 end 0\n{each("noon start a", "9 start", "9 done new")}\n")
  expect journal.end is not none and journal.reports[0] == :done(none)
}

test "a name that isn't listed doesn't spoil a begin, even if it isn't UTF-8" {
  journal = journal_of(concat(["1 begin new ab new caf", [0xe9], "\r\n"]))
  expect journal.is_needed(1) and not journal.is_needed(0) and journal.skipped_count == 0
  expect journal.unlisted.keys() == ["new", "caf\u{fffd}"]
}

test "a begin with only unlisted names needs no listed task" {
  expect not journal_of("1 begin new\n").is_needed(each(0, 1))
}

test "a comment is ignored, whatever its second word" {
  comment = each("# begin linking", "#5 begin", "# end 0", "# end of it")
  journal = journal_of("1 done a\n{comment}\n")
  expect journal.skipped_count == 0 and journal.begin is none and journal.end is none
}
