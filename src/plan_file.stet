// The file that lists the tasks. It may change at any time, as when its user switches branches.
import file_details
import io
import system { FileTime }
import ./plan { Plan }
import ./trouble { Trouble }

// Two writes within one tick of a disk's clock leave the same times. FAT's is the longest.
const longest_tick = 2s

// Unlike an `io.Stat`, this changes with the file's permissions, and after `cp -p`.
data Stamp { device: Int, inode: Int, size: Int, changed: FileTime }

pub type PlanFile {
  // The last good list.
  pub readonly plan: Plan,
  path: Path,
  // A pipe, such as `<(list-tasks)`, can be read only once.
  is_pipe: Bool,
  // What the file held when it was last read.
  contents: List<u8>,
  // Why that wasn't a good list.
  damage: Trouble? = none,
  // The file holds `contents` for as long as it has this stamp. A recent one isn't kept, since the
  // next write could leave it as it is.
  stamp: Stamp? = none,
}

pub fn PlanFile.open(take path: Path) -> PlanFile {
  (contents, stat) = (io.read(path), io.stat(path)) catch e { fail Trouble.of(e) }

  is_pipe = stat is some(found) and found.kind is not :file
  PlanFile { plan: parse(path, contents), path, is_pipe, contents }
}

// Returns whether there's a new plan. If this fails, the plan stays as it was.
pub fn PlanFile.refresh(edit self) -> Bool {
  if @is_pipe { return false }

  has_changed = @read_change() catch e { fail Trouble.of(e) }
  if has_changed {
    @damage = none
    { @plan = parse(@path, @contents) } catch e { @damage = e }
  }

  if @damage is some(error) { fail error }
  has_changed
}

// Brings `contents` up to date, and returns whether that changed them.
fn PlanFile.read_change(edit self) -> Bool {
  // These come before the read, so that a write in between is taken for a change.
  now = Clock.now()
  found = file_details.metadata(@path, follow: true) else fail io.error(@path, :missing)
  stamp = Stamp {
    device: found.device,
    inode: found.inode,
    size: found.size,
    changed: found.changed,
  }

  if @stamp == stamp { return false }

  contents = file_details.open_regular_file(@path).read_all()
  is_recent = now - longest_tick < stamp.changed.moment() < now + longest_tick
  @stamp = if is_recent { none } else { stamp }
  replace(edit @contents, contents) != @contents
}

fn parse(path: Path, contents: [u8]) -> Plan {
  text = contents.utf8() else fail Trouble.of(io.error(path, :not_utf8))
  Plan.parse(text) catch e { fail Trouble { message: "{path.display()}: {e}" } }
}
