// A certificate's text, a line at a time. Empty lines are passed over.
import io

pub data Malformed { line_number: Int, expected: Text }

// `line` is the current line, or none at the end of the input, and it begins at `line_start`.
// `file` is the input too, if it's a file, so that it can be read again or by several cores.
pub type Input {
  stream: io.Reader,
  pub readonly file: io.File?,
  pub readonly line: List<u8>? = none,
  pub readonly line_start: Int = 0,
  pub readonly line_number: Int = 0,
}

// Reads standard input if there's no path. A named file of fewer than `least_file_bytes` is read
// as a pipe would be.
pub fn Input.open(path: Path?, least_file_bytes: Int) -> Input {
  // If that fails, so does opening it as a stream, which says why.
  file = large_file(path, least_file_bytes) catch _ { none }
  stream = if file is some(opened) { opened.reader() } else { io.reader_or_stdin(path) }
  var input = Input { stream, file }
  input.advance()
  input
}

fn large_file(path: Path?, least_size: Int) -> io.File? {
  name = path else return io.open_stdin()
  stat = try io.stat(name)
  if stat.kind is :file and stat.size >= least_size { io.open(name) } else { none }
}

pub fn Input.advance(edit self) {
  loop {
    @line_start = @stream.position()
    @line = @stream.read_line()
    @line_number += 1
    if not (@line is some(line) and line.is_empty()) { return }
  }
}

pub fn Input.is_at(self, prefix: Str) -> Bool { @line is some(line) and line.starts_with(prefix) }

pub fn Input.peek<T: Owned>(self, parse: fn(Str) -> T?) -> T? { parse(try (try @line).utf8()) }

// Moves past the line only if it parses.
pub fn Input.parse_line<T: Owned>(edit self, parse: fn(Str) -> T?) -> T? {
  parsed = try @peek(parse)
  @advance()
  parsed
}

// Moves past the line only if it's this text.
pub fn Input.skip(edit self, text: Str) -> Bool {
  if not (@line is some(line) and line == text.bytes) { return false }
  @advance()
  true
}

pub fn Input.malformed(self, expected: Str) -> Malformed {
  Malformed { line_number: @line_number, expected }
}

// Goes back to the line of a file that begins at this offset. Line numbers are wrong from then on.
pub fn Input.go_back_to(edit self, line_start: Int) {
  _ = @stream.seek(line_start)
  @advance()
}

// The rest of this file is for reading the lines after the current one in bulk.

// Reads until `ahead` has this many bytes, or the input ends.
pub fn Input.read_ahead(edit self, least_bytes: Int) { _ = @stream.fill(least_bytes) }

// Returns what's been read beyond the current line.
pub fn Input.ahead(self) -> [u8] { @stream.buffered() }

// Returns the offsets at which the rest of the input begins and ends.
pub fn Input.rest(self) -> (Int, Int) { (@stream.position(), @stream.end) }

// Returns none for a pipe.
pub fn Input.size(self) -> Size? { @stream.size() }

// Drops lines of one length from the start of `ahead`.
pub fn Input.drop_lines(edit self, count: Int, line_bytes: Int) {
  @stream.skip(count * line_bytes)
  @line_number += count
}

// The same, for lines that were read straight from the file.
pub fn Input.seek_past_lines(edit self, count: Int, line_bytes: Int) {
  _ = @stream.seek(@stream.position() + count * line_bytes)
  @line_number += count
}
