import ./model { FewWorkers }
import ./samples { Sample, build_of, ended, relay, running, waiting }

fn end_seconds(tasks: Str, work: [Work], workers: Workers) -> List<Int> {
  play_out(Plan.parse(tasks), work, workers).ends.map(end => end.seconds())
}

test "more workers finish sooner, until the chain is all that's left" {
  tasks = "a:\nb:\nc:\nlink: a b c"
  work = [waiting(4), waiting(3), waiting(2), waiting(1)]
  expect end_seconds(tasks, work, 1) == [4, 7, 9, 10]
  expect end_seconds(tasks, work, 2) == [4, 3, 5, 6]
  expect end_seconds(tasks, work, each(3, Int.max_value())) == [4, 3, 2, 5]
}

test "a task that isn't ready doesn't hold up those below it" {
  expect end_seconds("a:\nb: a\nc:", [running(5), waiting(1), waiting(2)], 2) == [5, 6, 2]
}

test "if more are running than there are workers, nothing starts until one is free" {
  expect end_seconds("a:\nb:\nc:", [running(2), running(6), waiting(1)], 1) == [2, 6, 7]
}

test "failed and blocked tasks take no worker" {
  expect end_seconds("a:\nb: a\nc:", [ended(:failed), ended(:blocked), waiting(3)], 1) == [0, 0, 3]
}

test "tasks that end together free their workers one at a time" {
  work = [running(5), running(5), waiting(1), waiting(1), waiting(9)]
  expect end_seconds("a:\nb:\nc: b\nd: b\ne:", work, 2) == [5, 5, 6, 7, 14]
}

test "a prerequisite may be named twice" {
  expect end_seconds("a:\nb: a a", [running(2), waiting(1)], 2) == [2, 3]
}

test "a task waits through any number of relays" {
  work = [running(5), relay(), relay(), waiting(1)]
  expect end_seconds("a:\nb: a\nc: b\nd: c", work, 2) == [5, 5, 5, 6]
}

test "a relay is passed before a worker takes a task, even if another ends at that moment" {
  work = [running(5), running(5), relay(), waiting(1), waiting(1), waiting(9)]
  expect end_seconds("a:\nb:\nr: a\nc: r\nd: r\ne:", work, 2) == [5, 5, 5, 6, 6, 15]
}

test "no worker is overbooked, or idle while a task is ready" (
  samples: List<Sample>,
  workers: FewWorkers,
) {
  (plan, work) = build_of(samples)
  ends = play_out(plan, work, workers).ends
  remaining = List.filled_by(work.size, id => id).filter(id => work[id].state.is_remaining())
  starts = List.filled_by(work.size, id => ends[id] - work[id].left)

  // The number of busy workers changes only when a task ends.
  var moments = remaining.map(id => ends[id])
  moments.push(0s)
  for moment in moments {
    busy = remaining.count(id => starts[id] <= moment < ends[id])
    for id in remaining {
      if work[id].state is :running {
        expect starts[id] == 0s
        continue
      }

      is_ready = plan.tasks[id].needs.all(need => not remaining.has(need) or ends[need] <= moment)
      if is_ready and moment < starts[id] { expect busy >= workers }
      if starts[id] <= moment < ends[id] { expect is_ready and busy <= workers }
    }
  }
}
