fn add(edit history: History, events: Str) -> Int {
  tally_of(edit history, events, is_whole: true).added
}

fn tally_of(edit history: History, events: Str, is_whole: Bool) -> Tally {
  plan = Plan.parse("a:\nb:\nc:\nd:")
  var journal = Journal.new(plan)
  journal.add(plan, events)
  history.add_run(plan, journal, is_whole)
}

test "only a task that ran to its end is added" {
  var history = History.new()
  expect add(edit history, "1 start a\n3.5 done a\n1 start b\n2 failed b\n1 start c\n1 done d\n")
    == 1
  expect history.to_json()
    == `{"timings":{"a":[{"start":"1970-01-01T00:00:01.000Z","took_ms":2500}]}}` + "\n"
}

test "saving a run again adds only what has finished since" {
  var history = History.new()
  early = "1 start a\n1 start b\n2 done a\n"
  expect add(edit history, early) == 1 and add(edit history, early) == 0
  expect add(edit history, "{early}5 done b\n") == 1
  expect history.of_task("a").size == 1 and history.of_task("b").size == 1
}

test "a task that's tried again takes the place of its attempt that was saved" {
  var history = History.new()
  _ = add(edit history, "1 start a\n4 done a\n")
  first = "100 start a\n110 done a\n"
  expect add(edit history, first) == 1
  expect add(edit history, "{first}120 start a\n") == 0
  expect history.of_task("a").map(timing => timing.took) == [3s, 10s]
  expect add(edit history, "{first}120 start a\n135 done a\n") == 1
  expect history.of_task("a").map(timing => timing.took) == [3s, 15s]
}

test "without the events, a timing is left out only for one that's unknown and no earlier" {
  (theirs, tally, times) = each(
    ("99 start a\n101 done a\n", Tally { added: 1 }, "[2s, 10s]"),
    ("100 start a\n102 done a\n", Tally { left_out: 1 }, "[2s]"),
    ("900 start a\n902 done a\n", Tally { left_out: 1 }, "[2s]"),
    ("200 start a\n202 done a\n", Tally { added: 1 }, "[10s]"),
  )
  var history = History.new()
  _ = add(edit history, theirs)

  // The clock went back between the two attempts that this copy has read.
  mine = "200 start a\n202 done a\n100 start a\n110 done a\n"
  expect tally_of(edit history, mine, is_whole: false) == tally
  expect "{history.of_task("a").map(timing => timing.took)}" == times
}

test "a timing that's already saved isn't said to be left out" {
  var history = History.new()
  mine = "100 start a\n110 done a\n"
  _ = add(edit history, mine)
  _ = add(edit history, "900 start a\n902 done a\n")
  before = copy history
  expect tally_of(edit history, mine, is_whole: false) == Tally {} and history == before
}

type Name = a | b
type Step = done(Name, seconds: u8) | failed(Name) | start(Name) | save | new_build | begin

test "a history has one timing of a task for each run that saved it" (steps: List<Step>) {
  var history = History.new(), events = "", now = 0, run = 0

  // For each task, its timing if it's done, and the one that each run saved last.
  var latest: List<Timing?> = [none, none], saved = List.filled(2, Map<Int, Timing>())
  for step in steps {
    now += 1000
    match step {
      :done(name, seconds) => {
        events.add("{now} start {name}\n{now + seconds} done {name}\n")
        latest[Int(name)] = Timing { start: Moment.from_seconds(now), took: 1s * seconds }
      }
      :failed(name) | :start(name) => {
        events.add("{now} {if step is :start(_) { "start" } else { "failed" }} {name}\n")
        latest[Int(name)] = none
      }
      :save => {
        _ = add(edit history, events)
        for id, timing in latest {
          if timing is some(done) { saved[id][run] = done }
        }
      }
      :new_build => (events, latest, run) = ("", [none, none], run + 1)
      :begin => (events, latest, run) = ("{events}{now} begin\n", [none, none], run + 1)
    }

    for name in Name.all {
      expect history.of_task(name.name) == saved[Int(name)].values().last_items(10)
    }
  }
}

test "the last ten timings are kept, and other tasks are left alone" {
  var history = History {
    timings: Map.of_pairs([("gone", [Timing { start: Moment.epoch(), took: 1s }])]),
  }

  for took in 1..=12 { _ = add(edit history, "100 start a\n{100 + took} done a\n") }
  expect history.of_task("a").map(timing => timing.took.seconds())
    == [3, 4, 5, 6, 7, 8, 9, 10, 11, 12]
  expect history.of_task("gone").size == 1
}

test "any time that the build can report reads back" {
  start = each("0", "1.0009", "0000-01-01T00:00:00+01:00", "9999-12-31T23:59:58-01:00")
  end = each("253402300799.999", "9999-12-31T23:59:59-01:00")
  var history = History.new()
  _ = add(edit history, "{start} start a\n{end} done a\n")
  expect History.parse(history.to_json()) == history
}

test "a file that isn't a history is refused" {
  expect History.parse(
    each(
      "",
      `{}`,
      `{"timings":{},"name":"package"}`,
      `{"timings":{"a":[{"start":"1970-01-01T00:00:01Z","took_ms":-1}]}}`,
    )
  ) fails json.Error { .. }
}
