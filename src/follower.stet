// Follows a file that another program is writing.
import crc
import io

// A large file is read in pieces, so that keys are answered in between.
const piece_bytes = 8 << 20

// A file that's emptied and refilled between two polls can be as long as before, and keep its
// inode. So each poll reads this much again, to see that it's still there, and a piece of the rest.
const overlap_bytes = 4096

pub type News =
  | missing
  // These bytes come after those so far. There may be none.
  | added(List<u8>)
  // The bytes so far are gone, and the file now begins with these.
  | replaced(List<u8>)

// How far into the file a pass has got, and the checksum of the bytes before that.
type Mark { at: Size = 0, sum: u32 = 0 }

fn Mark.advance(edit self, bytes: [u8]) {
  @at += bytes.size
  @sum = crc.crc32(@sum, bytes)
}

pub type Follower {
  pub readonly path: Path,
  // Whether the last poll left some of the file unread.
  pub readonly is_behind: Bool = false,
  // Whether the last poll read the file at `path`. What's left of one that has gone doesn't count.
  pub readonly is_in_reach: Bool = false,
  seen: Mark = Mark {},
  // This goes over what has been seen, again and again.
  checked: Mark = Mark {},
  overlap: List<u8> = [],
  // This stays open between polls, since the writer may remove it straight after its last write.
  file: io.File? = none,
}

pub fn Follower.new(take path: Path) -> Follower { Follower { path } }

// If this fails, the next poll carries on from the same place.
pub fn Follower.poll(edit self, max_bytes: Size = piece_bytes) -> News {
  (@is_behind, @is_in_reach) = (false, false)
  stat = io.stat(@path) else return @read_rest(max_bytes)

  // Opening a pipe would wait for its writer.
  if stat.kind is not :file { fail io.error(@path, :not_file) }
  file = io.open(@path)
  news = @read(file, max_bytes)
  @file = file
  @is_in_reach = true
  news
}

// Reads what's left of a file that has gone away, and then lets go of it.
fn Follower.read_rest(edit self, max_bytes: Size) -> News {
  file = @file.take() else return :missing
  news = @read(file, max_bytes)
  if @is_behind { @file = file }
  if news == :added([]) { :missing } else { news }
}

fn Follower.read(edit self, file: io.File, max_bytes: Size) -> News {
  size = file.size()
  bytes = read_part(file, size, @seen.at - @overlap.size, @overlap.size + max_bytes)
  if bytes.strip_prefix(@overlap) is some(added) and not @finds_change(file, size, max_bytes) {
    @advance(added, size)
    return :added(added)
  }

  beginning = read_part(file, size, 0, max_bytes)
  (@seen, @checked, @overlap) = (Mark {}, Mark {}, [])
  @advance(beginning, size)
  :replaced(beginning)
}

// Reads the next piece of what has been seen. A change shows once the last piece has been read.
fn Follower.finds_change(edit self, file: io.File, file_size: Size, max_bytes: Size) -> Bool {
  @checked.advance(read_part(file, file_size, @checked.at, min(@seen.at - @checked.at, max_bytes)))
  if @checked.at < @seen.at { return false }
  replace(edit @checked, Mark {}) != @seen
}

fn Follower.advance(edit self, bytes: [u8], file_size: Size) {
  @seen.advance(bytes)
  @overlap = copy concat([@overlap, bytes.last_items(overlap_bytes)]).last_items(overlap_bytes)
  @is_behind = @seen.at < file_size
}

fn read_part(file: io.File, file_size: Size, at: Int, max_bytes: Int) -> List<u8> {
  var bytes = List.filled((file_size - at).clamp(0, max_bytes), u8(0))
  count = file.read_at(at, edit bytes)
  bytes.truncate(count)
  bytes
}
