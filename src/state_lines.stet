// Reads a closed set's lines in bulk, with vector instructions.
import io
import masks
import ./heads { Heads }
import ./heap { Heap }
import ./problem { Region }
import ./state_set { Batch }

// A line is read only if the text has this many bytes from its start.
pub const line_room = 64

// Visits the heaps at the start of the text, up to a line that isn't a picture and LF or that lacks
// room. Returns how many there were.
pub simd fn scan(text: [u8], region: Region, visit: fn(Heap)) -> Int {
  if region < 32 {
    scan_with(text, region, (line, symbol) => u64(masks.bitmask_x32(k => line[k] == symbol)), visit)
  } else {
    scan_with(text, region, (line, symbol) => masks.bitmask_x64(k => line[k] == symbol), visit)
  }
}

inline fn scan_with(
  text: [u8],
  region: Region,
  places_of: fn([u8], u8) -> u64,
  visit: fn(Heap),
) -> Int {
  bytes = (u64(1) << region) - 1
  var at: Size = 0
  while at + line_room <= text.size {
    line = text[at..at + line_room]
    starts = places_of(line, '#') & bytes
    rests = places_of(line, '=') & bytes
    used = starts | rests
    strange = (bytes & ~(used | places_of(line, '.'))) | (rests & ~(used << 1))
    if strange != 0 or line[region] != '\n' { break }
    visit(Heap { used, starts })
    at += region + 1
  }

  at / (region + 1)
}

// This much is read at a time, so that it's still in the cache when it's scanned.
const buffer_size = 128 << 10

// Returns the heaps from `start` up to `end`, or up to the first line that isn't a picture and LF.
pub fn read_batch(file: io.File, start: Int, end: Int, region: Region, numbering: Heads) -> Batch {
  var batch = Batch.new(), buffer = List.filled(buffer_size + line_room, u8(0)), at = start
  while at < end {
    size = file.read_at(at, edit buffer[..min(buffer_size, end - at)])

    // The zeros give the last line its room, and can't complete one that's cut short.
    buffer[size..size + line_room].fill(0)
    count = scan(buffer[..size + line_room], region, state => { _ = batch.add(numbering, state) })
    if count == 0 { break }
    at += count * (region + 1)
  }

  batch
}
