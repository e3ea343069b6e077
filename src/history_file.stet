// The file that holds the history. Several copies of this program may share it.
import io
import ./history { History }
import ./journal { Journal }
import ./plan { Plan }

// The screen stands still during a save, so it doesn't wait long for another copy's.
const turn_wait = 2s

pub data HistoryError { message: Text }

pub fn load(path: Path) -> History {
  bytes = io.read(path) catch e {
    if e.reason is :missing { return History.new() }
    fail HistoryError { message: e.unquoted() }
  }

  parse(path, bytes)
}

// Adds this run to what the file holds now. Returns all of that, and how many timings were new.
pub fn save_run(path: Path, plan: Plan, journal: Journal) -> (History, Int) {
  var merged = History.new(), added = 0
  io.update(path, wait: turn_wait, contents => {
    merged = if contents is some(bytes) { parse(path, bytes) } else { History.new() }
    added = merged.add_run(plan, journal)
    merged.to_json().into_bytes()
  }) catch io.Error(e) {
    fail HistoryError { message: e.unquoted() }
  }

  (merged, added)
}

fn parse(path: Path, bytes: [u8]) -> History {
  History.parse(bytes) catch e {
    fail HistoryError { message: "{path.display()} isn't a history: {e}" }
  }
}
