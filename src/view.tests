// The screen's other tests are in view_tests/, with a file for each subject. Their helpers are in
// view_tests/screen.tests.
import system { FakeDisk }
import unix
import ./view_tests/screen { Screen, compiler }

with Fs, Disk, FileInfo, FileControl = FakeDisk.new()

type Step = event(task: u8, action: u8, seconds: u32) | input(u8) | resize(u8, u8) | new_build

test "no events, keys or sizes break the screen" (steps: List<Step>) {
  var screen = Screen.of(compiler)
  for step in steps.first_items(12) {
    match step {
      :event(task, action, seconds) => {
        name = screen.app.list.plan.tasks[task % 4].name
        screen.add_events("{seconds} {["start", "done", "failed"][action % 3]} {name}\n", wait: 1s)
      }
      :input(choice) => {
        events = screen.session.active_events()
        screen.session.send_event(events[choice % events.size])
      }
      :resize(columns, rows) => screen.session.resize((Int(columns), Int(rows)))
      :new_build => Fs.write_file("events", "")
    }

    _ = screen.frame()
    expect screen.app.rows.tasks.sorted() == [0, 1, 2, 3] and screen.app.rows.selected < 4
  }
}
