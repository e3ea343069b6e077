// The tasks of a build and their prerequisites, and the file that lists them.
import graph

// A task's position in its plan.
pub type TaskId = Size

pub data Task { name: Text, needs: List<TaskId> }

// A task comes after all that it needs, so there's no cycle, and one pass from the front meets
// prerequisites first. Apart from that, the tasks are in the order of the file.
pub type Plan {
  pub readonly tasks: List<Task>,
  // For each task, those that need it.
  pub readonly dependents: List<List<TaskId>>,
  ids: Map<Text, TaskId>,
} where is_in_order(tasks)
  claim are_dependents(@dependents, @tasks)

pub spec fn are_dependents(dependents: [List<TaskId>], tasks: [Task]) -> Bool {
  dependents.size == tasks.size and every need in 0..tasks.size {
    every id in 0..tasks.size {
      dependents[need].count_of(id) == tasks[id].needs.count_of(need)
    }
  }
}

pub fn is_in_order(tasks: [Task]) -> Bool {
  for id, task in tasks {
    if task.needs.any(need => need >= id) { return false }
  }

  true
}

pub type PlanError =
  | no_tasks
  | not_a_task(line: Int)
  | listed_twice(line: Int, name: Text)
  | unknown_prerequisite(line: Int, name: Text)
  | cycle(List<Text>)

PlanError is Shown {
  fn text(self) -> Text {
    match self {
      :no_tasks => "it lists no tasks"
      :not_a_task(line) => "line {line}: expected NAME: PREREQUISITE ..."
      :listed_twice(line, name) => "line {line}: {name} is listed twice"
      :unknown_prerequisite(line, name) => "line {line}: {name} isn't listed as a task"
      :cycle(names) => "these tasks need each other: {names.join(", ")}"
    }
  }
}

pub fn Plan.of(take tasks: List<Task>) -> Plan {
  require is_in_order(tasks)

  var ids = Map<Text, TaskId>()
  for id, task in tasks { ids[task.name] = id }
  dependents = dependents_of(tasks)
  Plan { tasks, dependents, ids }
}

fn dependents_of(tasks: [Task]) -> List<List<TaskId>> {
  claim are_dependents(result, tasks)

  var dependents = List.filled(tasks.size, List<TaskId>())
  for id, task in tasks {
    invariant are_dependents_so_far(dependents, tasks, id, [])

    for at, next in task.needs {
      invariant are_dependents_so_far(dependents, tasks, id, task.needs[..at])

      dependents[next].push(id)
    }
  }

  dependents
}

// Covers the tasks before `last`, and these needs of that one.
spec fn are_dependents_so_far(
  dependents: [List<TaskId>],
  tasks: [Task],
  last: Int,
  needs: [TaskId],
) -> Bool {
  dependents.size == tasks.size and every need in 0..tasks.size {
    every id in 0..tasks.size {
      seen = if id < last { tasks[id].needs[..] } else if id == last { needs } else { [] }
      dependents[need].count_of(id) == seen.count_of(need)
    }
  }
}

pub fn Plan.find(self, name: Str) -> TaskId? { @ids.get(name) }

// One line of the file.
type Entry { line: Int, needs: List<Text> }

// Reads lines such as `app: main.o util.o`. Only the colon that ends the first word is special, so
// a name may have colons of its own.
fn read_entries(text: Str) -> Map<Text, Entry> {
  var entries = Map<Text, Entry>()
  for index, content in text.trim_prefix("\u{feff}").lines() {
    line = index + 1
    words = content.words().list()
    first = words.first() else continue
    if first.starts_with("#") { continue }

    name = first.strip_suffix(":") else fail PlanError.not_a_task(line)
    if name.is_empty() { fail PlanError.not_a_task(line) }
    if entries.has(name) { fail PlanError.listed_twice(line, name) }
    entries[name] = Entry { line, needs: words[1..].map(word => copy word) }
  }

  entries
}

// Returns the names, each after those that it needs.
fn build_order(entries: Map<Text, Entry>) -> List<Text> {
  var edges = List<(Text, Text)>()
  for name, entry in entries {
    for need in entry.needs {
      if not entries.has(need) { fail PlanError.unknown_prerequisite(entry.line, need) }
      edges.push((name, need))
    }
  }

  match take graph.dependency_order(entries.keys(), edges) {
    :sorted(names) => names
    :cycle(names) => fail PlanError.cycle(names)
  }
}

pub fn Plan.parse(text: Str) -> Plan {
  entries = read_entries(text)
  if entries.is_empty() { fail PlanError.no_tasks }

  var ids = Map<Text, TaskId>(), tasks = List<Task>()
  for id, name in build_order(entries) {
    entry = entries.get(name) else panic("only listed tasks are ordered")
    needs = entry.needs.map(need => ids.get(need) else panic("prerequisites come first"))
    tasks.push(Task { name, needs })
    ids[name] = id
  }

  Plan.of(tasks)
}
