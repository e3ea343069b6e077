fn history_of(seconds: [(Str, List<Int>)]) -> History {
  var history = History.new()
  for (name, runs) in seconds {
    history.timings[name] = runs.map(took => Timing { start: Moment.epoch(), took: 1s * took })
  }

  history
}

// Returns the estimates of a, b and c, with a question mark on each guess.
fn estimates(history: History, events: Str = "") -> Text {
  plan = Plan.parse("a:\nb:\nc:")
  var journal = Journal.new(plan)
  journal.add(plan, events)
  estimates_of(plan, history, journal)
    .map(estimate => "{estimate.time}{if estimate.is_guess { "?" } else { "" }}")
    .join(" ")
}

test "an estimate is the median of the last five runs" {
  history = history_of([("a", [1, 1, 1, 1, 7, 900, 8, 6, 9]), ("b", [4, 2]), ("c", [0])])
  expect estimates(history) == "8s 4s 0s"
}

test "a new task is guessed to be like the plan's other tasks" {
  history = history_of([("a", [5]), ("b", [9]), ("c", []), ("gone", [1]), ("lost", [1])])
  expect estimates(history) == "5s 9s 9s?"
}

test "with no history, the guess follows this run" {
  expect estimates(History.new()) == "30s? 30s? 30s?"
  expect estimates(History.new(), "1 start a\n4 done a\n1 start b\n9 failed b\n") == "3s? 3s? 3s?"
}

test "a run that has been saved isn't its own history" {
  expect estimates(
    history_of([("a", [4]), ("b", [2, 7])]),
    "0 start a\n4 done a\n0 start b\n7 done b\n",
  ) == "2s? 2s 2s?"
}

test "nor is an attempt that was saved before the task was tried again" {
  retry = each("20 start a\n", "20 start a\n25 failed a\n", "20 failed a\n20 done a\n")
  expect estimates(history_of([("a", [10])]), "0 start a\n10 done a\n{retry}") == "30s? 30s? 30s?"
  expect estimates(history_of([("a", [3, 10])]), "0 start a\n10 done a\n{retry}") == "3s 3s? 3s?"
}
