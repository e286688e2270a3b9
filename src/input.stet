// Opens the files and pipes that a session reads.
import io

pub const standard_input: Path = "/dev/stdin"

const byte_order_mark = "\u{feff}"

// A file may be saved in place at any time, so it's read whole as it's opened. Anything else, such
// as a pipe, is read as it arrives, and ends the same way whether its writer finished or died.
pub type Input = file(List<u8>, unread_from: Size) | pipe(io.Reader)

// Opens standard input if there's no path.
pub fn open(path: Path?) -> Input {
  if path is some(named) { return from_open_file(io.open(named)) }
  if io.open_stdin() is some(file) { from_open_file(file) } else { from_read_once_stdin() }
}

fn from_open_file(take file: io.File) -> Input {
  opened = file.stat()
  if opened.kind is not :file { return :pipe(file.into_reader()) }
  :file(read_one_version(file, opened), 0)
}

// Fails if the file changes as it's read, unless it only gains whole lines.
fn read_one_version(file: io.File, opened: io.Stat) -> List<u8> {
  bytes = file.reader().read_all()
  if file.stat() == opened { return bytes }

  // A longer version that was saved ahead of the read looks like an append, so its end is kept too.
  latest = file.read_all()
  is_whole = latest.size == opened.size or (latest.size > opened.size and latest.ends_with("\n"))
  if not (is_whole and latest.starts_with(bytes)) { fail file.error(:changed) }
  latest
}

// `io.open_stdin` gives no File for standard input that can only be read once. That's a pipe or a
// terminal, but also a file that's partly read or is open for writing too.
fn from_read_once_stdin() -> Input {
  opened = io.stat(standard_input)
  if opened?.kind is not some(:file) { return :pipe(io.stdin()) }
  bytes = io.read_stdin()
  if io.stat(standard_input) != opened { fail io.error(standard_input, :changed) }
  :file(bytes, 0)
}

pub data Line { bytes: List<u8>, may_be_cut: Bool }

fn Line.new(bytes: [u8], may_be_cut: Bool) -> Line {
  Line { bytes: bytes.strip_prefix(byte_order_mark) else bytes, may_be_cut }
}

// In a pipe, only a line ending shows that all of a line has arrived. A file's last needs none.
pub fn Input.read_line(edit self) -> Line? {
  match edit self {
    :file(bytes, unread_from) => {
      if unread_from >= bytes.size { return none }
      line = bytes[unread_from..].cut('\n').0
      unread_from += line.size + 1
      Line(line, may_be_cut: false)
    }
    :pipe(reader) => {
      start = reader.position()
      line = try reader.read_until('\n')
      Line(line, may_be_cut: reader.position() - start == line.size)
    }
  }
}

// Returns none if a pipe ends without a line ending, and so may have been cut short.
pub fn read_text(path: Path) -> Text? {
  bytes = match take open(path) {
    :file(whole, _) => whole
    :pipe(reader) => {
      arrived = reader.read_all()
      if not arrived.ends_with("\n") { return none }
      arrived
    }
  }

  bytes.into_text() else fail io.error(path, :not_utf8)
}
