import ./samples { history_of_runs }

// Returns the estimates of a, b and c, with a question mark on each guess.
fn estimates(history: History, events: Str = "") -> Text {
  plan = Plan.parse("a:\nb:\nc:")
  var journal = Journal.new(plan)
  journal.add(plan, events)
  estimates_of(plan, history, journal)
    .map(estimate => "{estimate.time}{if estimate.is_guess { "?" } else { "" }}")
    .join(" ")
}

test "an estimate is the median of the last five runs" {
  history =
    history_of_runs([("a", [1s, 1s, 1s, 1s, 7s, 900s, 8s, 6s, 9s]), ("b", [4s, 2s]), ("c", [0s])])
  expect estimates(history) == "8s 4s 0s"
}

test "a new task is guessed to be like the plan's other tasks" {
  history = history_of_runs([("a", [5s]), ("b", [9s]), ("c", []), ("gone", [1s]), ("lost", [1s])])
  expect estimates(history) == "5s 9s 9s?"
}

test "with no history, the guess follows this run" {
  expect estimates(History.new()) == "30s? 30s? 30s?"
  expect estimates(History.new(), "1 start a\n4 done a\n1 start b\n9 failed b\n") == "3s? 3s? 3s?"
}

test "a run that has been saved isn't its own history" {
  expect estimates(
    history_of_runs([("a", [4s]), ("b", [2s, 7s])]),
    "0 start a\n4 done a\n0 start b\n7 done b\n",
  ) == "2s? 2s 2s?"
}

test "nor is an attempt that was saved before the task was tried again" {
  retry = each("20 start a\n", "20 start a\n25 failed a\n", "20 failed a\n20 done a\n")
  expect estimates(history_of_runs([("a", [10s])]), "0 start a\n10 done a\n{retry}")
    == "30s? 30s? 30s?"
  expect estimates(history_of_runs([("a", [3s, 10s])]), "0 start a\n10 done a\n{retry}")
    == "3s 3s? 3s?"
}
