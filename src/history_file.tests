import sim
import system { FakeDisk }
import tasks
import unix
import ./journal { Journal }
import ./plan { Plan }

with Fs, Disk, FileInfo, FileControl = FakeDisk.new()

// Saves a run in which one task took so many seconds.
fn save_one(seconds: Int) -> Int {
  plan = Plan.parse("a:")
  var journal = Journal.new(plan)
  journal.add(plan, "0 start a\n{seconds} done a\n")
  update(
    "history",
    edit journal,
    (edit run, edit past) => past.add_run(plan, run, is_whole: true),
  ).added
}

fn saved_seconds() -> List<Int> {
  load("history").of_task("a").map(timing => timing.took.seconds())
}

test "copies that save at once lose nothing, and count a run once" {
  run_as_written()
  added = tasks.map([1, 2, 3, 2], seconds => save_one(seconds))
  expect added.sum() == 3 and saved_seconds().sorted() == [1, 2, 3]
}

test "a file that isn't a history is left alone" {
  run_as_written()
  Fs.write_file("history", "shopping list")
  expect save_one(1) fails Trouble { .. }
  expect Fs.files["history"] == "shopping list"
}

test "a crash, a failing disk or a power cut leaves the old history or the new one" {
  _ = save_one(1)
  is_saved = simulate(() => sim.with_crashes(() => {
    _ = save_one(2) catch _ { return false }
    true
  }))

  Disk.restart(Sim.below(9))
  expect saved_seconds() == [1, 2] or (not is_saved and saved_seconds() == [1])
}

fn reads_so_far() -> Int { Fs.read.calls.size + Disk.open.calls.size }

test "a file that isn't a history is reported for as long as it's there, but read only once" {
  run_as_written()
  var file = HistoryFile.open("history")
  Fs.write_file("history", `{"timings":{`)
  expect file.refresh() fails Trouble { .. }
  reads = reads_so_far()
  expect file.refresh() fails Trouble { .. }
  expect reads > 0 and reads_so_far() == reads
}

type Change = save(u8) | damage(u8) | remove | deny | allow

test "a refresh says what's in the file, and reads it only after a change" (changes: List<Change>) {
  run_as_written()
  var file = HistoryFile.open("history"), kept = History.new()
  for change in changes.first_items(8) {
    match change {
      :save(seconds) => _ = save_one(seconds) catch _ { 0 }
      :damage(size) => io.save("history", "?".repeat(size)) catch _ {}
      :remove => io.remove("history") catch _ {}
      :deny => Fs.denied = ["history"]
      :allow => Fs.denied = []
    }

    is_read = refreshes(edit file)
    reads = reads_so_far()
    expect refreshes(edit file) == is_read
    if not Fs.denied.is_empty() { continue }

    expect reads_so_far() == reads
    contents = some(load("history")) catch _ { none }
    kept = contents else kept
    expect is_read == (contents is not none) and file.history == kept
  }
}

fn refreshes(edit file: HistoryFile) -> Bool {
  file.refresh() catch _ { return false }
  true
}
