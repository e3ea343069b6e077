// A task's output as lines of plain text. Compilers write colors, links and progress meters, and
// none of that may reach the terminal.

// A longer line carries on in the next, so that it doesn't have to be laid out whole for each
// frame.
const long_line_bytes = 4096

const escape = 0x1b
const bell = 0x07

// These change the character set. Under tmux, the sequence that ends a color has the second.
const shift_out = 0x0e
const shift_in = 0x0f

// How far into an escape sequence the bytes have got.
type Mode = text | after_escape | in_control | in_command

pub type Transcript {
  bytes: List<u8> = [],
  // Where each finished line ends in `bytes`.
  line_ends: List<Size> = [],
  // How many of those came before the last line break. The rest are parts of a long line.
  ended_count: Size = 0,
  mode: Mode = :text,
  // After a carriage return, more text replaces the line.
  has_returned: Bool = false,
}

pub fn Transcript.new() -> Transcript { Transcript {} }

// A line that's still being written counts.
pub fn Transcript.line_count(self) -> Size {
  @line_ends.size + if @bytes.size > @open_line_start() { 1 } else { 0 }
}

pub fn Transcript.line(self, index: Size) -> Text {
  require index < @line_count()

  start = if index == 0 { 0 } else { @line_ends[index - 1] }
  end = if index == @line_ends.size { @bytes.size } else { @line_ends[index] }
  @bytes[start..end].utf8_lossy()
}

pub fn Transcript.add(edit self, bytes: [u8]) {
  for byte in bytes {
    if @mode is :text and byte != escape or byte == '\n' { @add_text(byte) }
    @mode = mode_after(@mode, byte)
  }
}

// A line break ends any sequence, so that a stray escape can't hide the rest of the output.
table mode_after(mode: Mode, byte: u8) -> Mode {
  _             | '\n'                            => :text
  _             | transcript.escape               => :after_escape
  :text         | _                               => :text
  :after_escape | '['                             => :in_control
  :after_escape | ']' or 'P' or 'X' or '^' or '_' => :in_command
  :after_escape | ' '..='/'                       => :after_escape
  :after_escape | _                               => :text
  :in_control   | '@'..='~'                       => :text
  :in_control   | _                               => :in_control
  :in_command   | transcript.bell                 => :text
  :in_command   | _                               => :in_command
}

fn Transcript.add_text(edit self, byte: u8) {
  match byte {
    transcript.shift_out | transcript.shift_in => return
    '\n' => {
      @line_ends.push(@bytes.size)
      @ended_count = @line_ends.size
    }
    '\r' => {}
    else => {
      if @has_returned {
        @line_ends.truncate(@ended_count)
        @bytes.truncate(@open_line_start())
      }

      // A character has up to three more bytes, which stay with its first.
      room = long_line_bytes + if byte is 0x80..=0xbf { 3 } else { 0 }
      if @bytes.size - @open_line_start() >= room { @line_ends.push(@bytes.size) }
      @bytes.push(byte)
    }
  }

  @has_returned = byte == '\r'
}

fn Transcript.open_line_start(self) -> Size { @line_ends.last() else 0 }
