// The file that holds the history. Several copies of this program may share it.
import io
import ./history { History, Tally }
import ./trouble { Trouble }

// The screen stands still during a save, so it doesn't wait long for another copy's.
const turn_wait = 2s

// What the file held when it was last read.
pub type HistoryFile {
  pub readonly path: Path,
  pub readonly history: History,
  stat: io.Stat?,
  // Why that wasn't a history, in which case `history` is from an earlier read.
  damage: Trouble? = none,
}

pub fn HistoryFile.open(take path: Path) -> HistoryFile {
  // This comes first, so that a save in between is taken for a change.
  stat = stat_of(path)
  history = load(path)
  HistoryFile { path, history, stat }
}

// Reads the file again if it has changed. If this fails, the history stays as it was.
//
// A Stat misses a write in place that keeps the file's size and time, and PlanFile takes more care,
// since any tool may write the list. The history is written by saves, and each puts a new file in
// place of the old, so its inode changes too. And a missed change only leaves the estimates stale,
// since a save always reads the file afresh.
pub fn HistoryFile.refresh(edit self) {
  stat = stat_of(@path)
  if stat != @stat {
    contents = read(@path)
    (@stat, @damage) = (stat, none)
    { @history = parse(@path, contents) } catch e { @damage = e }
  }

  if @damage is some(error) { fail error }
}

fn stat_of(path: Path) -> io.Stat? {
  io.stat(path) catch e { fail Trouble.of(e) }
}

pub fn load(path: Path) -> History { parse(path, read(path)) }

fn read(path: Path) -> List<u8>? {
  some(io.read(path)) catch e {
    if e.reason is :missing { return none }
    fail Trouble.of(e)
  }
}

// Lets `change` add to what the file holds now, and returns its tally. No other copy can save
// meanwhile. It may only read files, and only edit `state` and the history.
pub fn update<S, E>(
  path: Path,
  edit state: S,
  change: readonly fn(edit S, edit History) -> Tally fails E,
) -> Tally {
  var tally = Tally {}
  io.update(path, wait: turn_wait, contents => {
    var history = parse(path, contents)
    tally = change(edit state, edit history)
    history.to_json().into_bytes()
  }) catch io.Error(e) {
    fail Trouble.of(e)
  }

  tally
}

fn parse(path: Path, contents: [u8]?) -> History {
  bytes = contents else return History.new()
  History.parse(bytes) catch e {
    fail Trouble { message: "{path.display()} isn't a history: {e}" }
  }
}
