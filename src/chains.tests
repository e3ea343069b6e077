import ./samples { ended, relay, running, waiting }

const diamond = "a:\nb: a\nc: a\nd: b c"

fn longest(tasks: Str, work: [Work]) -> Text {
  plan = Plan.parse(tasks)
  chain = longest_chain(plan, work)
  "{chain.tasks.map(id => plan.tasks[id].name).join(" ")} = {chain.length}"
}

test "the chain takes the slower branch" {
  expect longest(diamond, [running(1), waiting(2), waiting(3), waiting(4)]) == "a c d = 8s"
  expect longest(diamond, [running(1), waiting(9), waiting(3), waiting(4)]) == "a b d = 14s"
}

test "a tie goes to the task that's listed first" {
  expect longest(diamond, [running(1), waiting(3), waiting(3), waiting(4)]) == "a b d = 8s"
}

test "an overdue task stays at the head of its chain" {
  expect longest(diamond, [ended(:done), running(0), ended(:done), waiting(4)]) == "b d = 4s"
}

test "a task that has started waits for nothing" {
  expect longest("a:\nb: a\nc: b", [waiting(5), running(3), waiting(3)]) == "b c = 6s"
}

test "nothing is left after a failure at the root" {
  expect longest("a:\nb: a", [ended(:failed), ended(:blocked)]) == " = 0s"
}

test "a chain goes through relays, and doesn't end with one" {
  work = [running(1), relay(), relay(), waiting(4), relay()]
  expect longest("a:\nb: a\nc: b\nd: c\ne: d", work) == "a b c d = 5s"
}
