import system { FakeDisk }
import unix

with Fs, Disk, FileInfo, FileControl = FakeDisk.new()

fn poll_after_writing(edit follower: Follower, contents: Str) -> News {
  Fs.write_file("log", contents)
  follower.poll()
}

test "a file is followed from before it exists" {
  run_as_written()
  var follower = Follower.new("log")
  expect follower.poll() is :missing
  expect poll_after_writing(edit follower, "one") == :added(copy "one".bytes)
  expect follower.poll() == :added([])
  expect poll_after_writing(edit follower, "one two") == :added(copy " two".bytes)
}

test "a file that's written again is noticed, whatever its new size" {
  run_as_written()
  var follower = Follower.new("log")
  _ = poll_after_writing(edit follower, "one")
  contents = each("", "1", "two", "three")
  expect poll_after_writing(edit follower, contents) == :replaced(copy contents.bytes)
  expect poll_after_writing(edit follower, "{contents}!") == :added(['!'])
}

test "a folder is refused" {
  run_as_written()
  io.make_folders("log")
  var follower = Follower.new("log")
  expect follower.poll() fails io.Error { reason: :not_file, .. }
}

type Change = add(u16) | rewrite(u16) | remove | poll

test "what has been read is the file, whatever happened to it" (changes: List<Change>) {
  run_as_written()
  var follower = Follower.new("log"), contents = "", seen = List<u8>()
  for number, change in changes.first_items(12) {
    match change {
      :add(count) => contents.add("{number},".repeat(count % 3000))
      :rewrite(count) => contents = "{number};".repeat(count % 3000)
      :remove => contents.clear()
      :poll => read_piece(edit follower, edit seen)
    }

    if change is :remove { io.remove("log") } else { Fs.write_file("log", contents) }
  }

  Fs.write_file("log", contents)
  read_piece(edit follower, edit seen)
  while follower.is_behind { read_piece(edit follower, edit seen) }
  expect seen == contents.bytes
}

fn read_piece(edit follower: Follower, edit seen: List<u8>) {
  match follower.poll(max_bytes: 3000) {
    :missing => {}
    :added(bytes) => seen.extend(bytes)
    :replaced(bytes) => seen = bytes
  }
}

// The writer adds so many numbers, and then the follower may poll.
data Burst { count: u16, is_polled: Bool }

test "all that was written is read, however soon the file goes away" (
  bursts: List<Burst>,
  is_moved: Bool,
) {
  run_as_written()
  Fs.write_file("log", "")
  var follower = Follower.new("log"), contents = "", seen = List<u8>()
  read_piece(edit follower, edit seen)
  for number, burst in bursts.first_items(8) {
    line = "{"{number},".repeat(burst.count % 3000)}\n"
    io.append_lines("log", line)
    contents.add(line)
    if burst.is_polled { read_piece(edit follower, edit seen) }
  }

  if is_moved { io.rename("log", "log.old") } else { io.remove("log") }
  read_piece(edit follower, edit seen)
  while follower.is_behind { read_piece(edit follower, edit seen) }
  expect seen == contents.bytes

  // A removed file takes up room for as long as it's open.
  expect follower.poll() is :missing and Fs.open_count() == 0
}

type Edit = add(u16) | change_byte(at: u16) | poll

test "a change to any byte is noticed, within two passes over the file" (edits: List<Edit>) {
  run_as_written()
  var follower = Follower.new("log"), contents = List.filled(10_000, u8(0)), seen = List<u8>()
  Fs.write_file("log", contents)
  while seen.size < contents.size { read_piece(edit follower, edit seen) }
  for step in edits.first_items(12) {
    match step {
      :add(count) => contents.grow_by(count % 3000, 0)
      :change_byte(at) => contents[at % contents.size] += 1
      :poll => read_piece(edit follower, edit seen)
    }

    Fs.write_file("log", contents)
  }

  // A third pass reads the file afresh.
  for _ in 0..3 * contents.size.ceil_div(3000) { read_piece(edit follower, edit seen) }
  expect seen == contents

  // It isn't read afresh for no reason.
  for _ in 0..contents.size.ceil_div(3000) { expect follower.poll(max_bytes: 3000) == :added([]) }
}
