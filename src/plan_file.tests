import system { FakeDisk }
import tasks
import unix

with Fs, Disk, FileInfo, FileControl = FakeDisk.new()

fn reads_so_far() -> Int { Fs.read.calls.size + Disk.open.calls.size }

// Returns whether there's a new plan, or none if the list is reported.
fn refreshed(edit file: PlanFile) -> Bool? {
  some(file.refresh()) catch _ { none }
}

// The lists are all one size, so only the file's times can tell them apart.
type Change = list(u8) | copy_with_old_time(u8) | cycle | not_text | remove | deny | allow

fn list_of(number: u8) -> Text { "t{number % 3}:   " }

test "a refresh says what's in the file, and stops reading one that stays the same" (
  changes: List<(Change, Bool)>,
) {
  run_as_written()
  Fs.write_file("tasks", list_of(0))
  var file = PlanFile.open("tasks"), kept = copy file.plan.tasks
  for (change, is_left_alone) in changes.first_items(8) {
    match change {
      :list(number) => Fs.write_file("tasks", list_of(number))
      :copy_with_old_time(number) => {
        Fs.write_file("tasks", list_of(number))
        file_details.set_times(
          "tasks",
          FileTime.from_seconds(1),
          FileTime.from_seconds(1),
        ) catch _ {}
      }
      :cycle => Fs.write_file("tasks", "t0: t0")
      :not_text => Fs.write_file("tasks", List.filled(6, u8(0xff)))
      :remove => io.remove("tasks") catch _ {}
      :deny => Fs.denied = ["tasks"]
      :allow => Fs.denied = []
    }

    fresh = some(copy PlanFile.open("tasks").plan.tasks) catch _ { none }
    answer = refreshed(edit file)
    expect (answer is none) == (fresh is none)
    if fresh is some(listed) and listed != kept { expect answer == true }
    kept = fresh else kept
    expect file.plan.tasks == kept
    if not is_left_alone { continue }

    _ = tasks.sleep(longest_tick)
    same = answer.map(_ => false)
    expect refreshed(edit file) == same
    reads = reads_so_far()
    expect refreshed(edit file) == same and reads_so_far() == reads and reads > 0
  }
}

test "a list that loses its permissions is reported" {
  run_as_written()
  Fs.write_file("tasks", "a:")
  var file = PlanFile.open("tasks")
  _ = tasks.sleep(longest_tick)
  expect not file.refresh()
  file_details.chmod("tasks", 0)
  expect file.refresh() fails Trouble { message: "./tasks: access is denied" }
}

test "a list that becomes a pipe is reported, and isn't waited for" {
  run_as_written()
  Fs.write_file("tasks", "a:")
  var file = PlanFile.open("tasks")
  io.remove("tasks")
  file_details.make_pipe("tasks", 0o600)
  expect file.refresh() fails Trouble { .. }
}
