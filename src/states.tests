fn states_after(events: Str) -> List<State> {
  plan = Plan.parse("a:\nb: a\nc: b\nd:")
  var journal = Journal.new(plan)
  journal.add(plan, events)
  standings_of(plan, journal).0.map(standing => standing.state)
}

test "a failure blocks all that comes after it, and nothing else" {
  expect states_after("1 failed a\n") == [:failed, :blocked, :blocked, :waiting]
}

test "trying again unblocks them" {
  expect states_after("1 failed a\n2 start a\n") == [:running, :waiting, :waiting, :waiting]
}

test "the build is believed when it goes on past a failure" {
  expect states_after("1 failed a\n2 start b\n") == [:failed, :running, :waiting, :waiting]
  expect states_after("1 failed a\n2 done b\n") == [:failed, :done, :waiting, :waiting]
}

test "each state has its own count" {
  expect Counts.of(states_after("1 failed a\n2 start d\n"))
    == Counts { waiting: 0, running: 1, done: 0, failed: 1, blocked: 2 }
}
