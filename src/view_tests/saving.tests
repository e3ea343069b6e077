// Saving a run's timings, alone and beside other copies of the program.
import io
import system { FakeDisk }
import tasks
import unix
import ../history { History }
import ../history_file
import ../journal { Timing }
import ../model { Tick }
import ../view { notice_time, refresh_period }
import ./screen { Example, Screen, compiler, saved_times }

with Fs, Disk, FileInfo, FileControl = FakeDisk.new()

// A slow save holds the others up, and changes nothing.
type Actor = retry | copy_saves | slow_save

// A move to another disk is a copy and a removal, so a reader's open file stops growing.
type Mishap = moved | moved_to_another_disk | denied

// The task may be tried again, and then the events may be lost to all the copies so far. The task
// is tried once more, a new copy begins, and then some of the copies poll or save.
data Round { is_retried: Bool, mishap: Mishap?, is_noticed: Bool, acts: List<(u8, Bool)> }

// Each attempt takes a second longer than the last, and every other one has the same start.
fn try_again(file: Str, edit attempts: Int) {
  attempts += 1
  start = 60 + attempts / 2
  io.append_lines("./{file}", "{start} start a\n{start + attempts} done a\n")
}

test "s saves once, and says what it did" {
  var screen = Screen.of(compiler, "1790 start parser\n")
  io.remove("history")
  screen.press("s")
  expect screen.shows("nothing to save") and not Fs.files.has("history")
  screen.add_events("1799 done parser\n", wait: 1s)
  screen.press("s")
  expect screen.shows("Saved 1 timing in history")
  screen.press("s")
  expect screen.shows("already saved")
  screen.wait(notice_time)
  expect not screen.shows("already saved")
}

test "a failed save stays on the screen until one succeeds" {
  var screen = Screen.of(compiler, "1790 start parser\n1799 done parser\n")
  Fs.free_bytes = 0
  screen.press("s")
  screen.wait(1h)
  expect screen.shows("Not saved: history")
  Fs.free_bytes = 1_000_000
  screen.press("s")
  expect screen.shows("Saved 1 timing") and not screen.shows("Not saved")
}

test "a task that's saved and then tried again is still a guess, and is saved once" {
  var screen = Screen.of(compiler, "1760 start link\n1770 done link\n")
  screen.press("s")
  screen.add_events("1780 start link\n1795 done link\n", wait: 1s)
  expect screen.rows()[3] == "link done 15s guess 15s"
  screen.press("s")
  expect screen.shows("Saved 1 timing") and saved_times("link") == [15s]
}

test "a copy that hasn't seen the retry yet doesn't save the run a second time" {
  var ahead = Screen.of(compiler, "1760 start link\n1770 done link\n")
  var behind = Screen.of(compiler, "1760 start link\n1770 done link\n")
  ahead.add_events("1780 start link\n1795 done link\n", wait: 1s)
  ahead.press("s")
  behind.press("s")
  expect behind.shows("already saved") and saved_times("link") == [15s]
}

test "nor does one that waits for its turn while another saves the retry" {
  var waiting = Screen.of(compiler, "1760 start link\n1770 done link\n")
  var theirs = History.new()
  theirs.timings["link"] = [Timing { start: Moment.from_seconds(1780), took: 15s }]
  _ = tasks.all(
    () => {
      _ = tasks.sleep(100ms)
      waiting.press("s")
    },
    () => io.update("history", _ => {
      _ = tasks.sleep(1s)
      theirs.to_json().into_bytes()
    }),
    () => {
      _ = tasks.sleep(500ms)
      io.append_lines("events", "1780 start link\n1795 done link\n")
    },
  )
  expect saved_times("link") == [15s] and waiting.shows("already saved")
}

test "a run counts once, whenever copies save and its task is tried again" (
  cast: List<(Actor, Tick)>,
) {
  Example { list: "a:", usual: [("a", 1h)] }.write("60 start a\n70 done a\n")

  // Two copies are kept waiting, with a retry between them, and the rest is drawn.
  actors = [(Actor.slow_save, Tick(0)), (:copy_saves, 1), (:retry, 2), (:copy_saves, 3)]
    + cast.first_items(4)
  _ = tasks.map(List.filled_by(actors.size, number => number), number => {
    (actor, ticks) = actors[number]
    _ = tasks.sleep(50ms * ticks)
    match actor {
      :retry => io.append_lines("events", "80 start a\n{100 + number} done a\n")
      :copy_saves => {
        var screen = Screen.watch(workers: 1)
        screen.press("s")
      }
      :slow_save => io.update("history", had => {
        _ = tasks.sleep(250ms)
        copy (had else panic("it was written above"))
      })
    }
  })

  times = saved_times("a")
  expect times.size == 2 and times[0] == 1h
}

test "a save goes by a list that changes while it waits for its turn" {
  var screen =
    Screen.of(Example { list: "a:" }, "100 start a\n110 done a\n110 start b\n130 done b\n")
  _ = tasks.all(
    () => {
      _ = tasks.sleep(100ms)
      screen.press("s")
    },
    () => io.update("history", had => {
      _ = tasks.sleep(1s)
      copy (had else panic("it was written above"))
    }),
    () => {
      _ = tasks.sleep(500ms)
      io.save("tasks", "b:")
    },
  )
  expect saved_times("a") == [] and saved_times("b") == [20s]
}

test "the next build is forecast from what another copy has saved" {
  var mine = Screen.of(compiler, "1760 start link\n1770 done link\n")
  var theirs = Screen.of(compiler, "1760 start link\n1770 done link\n")
  theirs.press("s")
  Fs.write_file("events", "")
  mine.wait(1s)
  expect mine.lines()[0] == "Not started. It should take 40s"
}

test "without its events, a save leaves out a task that may have been tried again and saved" {
  var mine =
    Screen.of(Example { list: "a:\nb:" }, "1700 start a\n1700 start b\n1705 done b\n1710 done a\n")
  io.rename("events", "moved")
  mine.wait(1s)
  io.append_lines("moved", "1720 start a\n1740 done a\n")
  Fs.write_file("just_a", "a:")
  var theirs = Screen.watch(now: mine.now, list: "just_a", events: "moved")
  theirs.press("s")

  mine.press("s")
  expect saved_times("a") == [20s] and saved_times("b") == [5s]
  expect mine.shows("Saved 1 timing in history, with 1 left out")
  saved = history_file.load("history")
  mine.session.resize((40, 20))
  mine.press("s")
  expect history_file.load("history") == saved
  expect mine.lines().join(" ").contains("Saved 0 timings in history, with 1 left out")
}

test "with its events, a save adds a timing that started before one in the history" {
  var screen = Screen.of(Example { list: "a:" }, "1700 start a\n1710 done a\n")
  later = Timing { start: Moment.from_seconds(1720), took: 20s }
  Fs.write_file("history", History { timings: Map.of_pairs([("a", [later])]) }.to_json())
  screen.press("s")
  expect saved_times("a") == [20s, 10s] and not screen.shows("left out")
}

test "a run counts once, whichever copies have lost its events" (first: Round, rest: List<Round>) {
  var copies: List<Screen> = [
    Screen.of(Example { list: "a:", usual: [("a", 1h)] }, "60 start a\n61 done a\n"),
  ]
  var file = "events", attempts = 1, saved = 0s
  for number, round in [first] + rest.first_items(3) {
    if round.is_retried { try_again(file, edit attempts) }
    if round.mishap is some(mishap) {
      next = "events{number}"
      if mishap is :moved {
        io.rename("./{file}", "./{next}")
      } else {
        io.copy_file("./{file}", "./{next}")
      }

      if mishap is :denied { Fs.denied.push(file) } else { io.remove("./{file}") }
      file = next
    }

    if round.is_noticed {
      for edit screen in copies { screen.wait(refresh_period) }
    }

    try_again(file, edit attempts)
    copies.push(Screen.watch(workers: 1, events: "./{file}"))

    // Whatever else is drawn, the newest copy saves, and then the oldest.
    acts = round.acts.first_items(3) + [(u8(copies.size - 1), true), (0, true)]
    for (pick, is_save) in acts {
      edit screen = copies[pick % copies.size]
      if not is_save {
        screen.wait(refresh_period)
        continue
      }

      // The history has the last attempt that any copy had read when it saved.
      screen.press("s")
      saved = max(saved, screen.app.journal.time_spent(0, screen.now) else panic("it ran"))
      expect saved_times("a") == [1h, saved]
    }
  }
}
