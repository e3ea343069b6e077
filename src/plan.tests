// Returns the plan in the form of its file.
fn listing(plan: Plan) -> List<Text> {
  plan.tasks.map(task => "{task.name}:{task.needs.map(id => " {plan.tasks[id].name}").join("")}")
}

test "prerequisites come first, and otherwise the order is the file's" {
  plan = Plan.parse("app: main.o util.o\ndocs:\nutil.o:\nmain.o:\n")
  expect listing(plan) == ["main.o:", "util.o:", "app: main.o util.o", "docs:"]
  expect plan.find("app") == 2 and plan.find("nothing") is none
}

test "comments, blank lines, CR LF and a byte-order mark are skipped" {
  expect listing(Plan.parse("\u{feff}a:\r\n\r\n  # b: c\r\n\tb:  a \r\n")) == ["a:", "b: a"]
}

test "a name may have colons and slashes" {
  expect listing(Plan.parse(":app:jar: //lib:core\n//lib:core:"))
    == ["//lib:core:", ":app:jar: //lib:core"]
}

test "a mistake is refused with its line" {
  expect Plan.parse("# nothing\n") fails :no_tasks
  expect Plan.parse("a:\nb a") fails :not_a_task(2)
  expect Plan.parse(": a") fails :not_a_task(1)
  expect Plan.parse("a:\n\na:") fails :listed_twice(3, "a")
  expect Plan.parse("a:\nb: a c") fails :unknown_prerequisite(2, "c")
}

test "a cycle is refused with its tasks" {
  expect Plan.parse("a: a") fails :cycle(["a"])
  expect Plan.parse("ok:\na: b ok\nb: c\nc: a") fails :cycle(["a", "b", "c"])
}

test "a plan keeps every line of a file that has no cycle" (picks: List<List<u8>>) {
  var lines: List<Text> = ["t0:"]
  for needs in picks {
    lines.push("t{lines.size}:{needs.map(pick => " t{pick % lines.size}").join("")}")
  }

  expect listing(Plan.parse(lines.reversed().join("\n"))).sorted() == lines.sorted()
}

test "no text makes the reader panic" (text: Text) {
  _ = Plan.parse(text) catch _ { return }
}
