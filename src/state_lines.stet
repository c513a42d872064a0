// Reads a closed set's lines in bulk, with vector instructions.
import io
import masks
import ./bits
import ./heads { Heads }
import ./heap { Heap }
import ./problem { Region }
import ./state_set { Batch }

// A line is read only if the text has this many bytes from its start.
pub const room_to_scan = 64

// One of the lines that begin in `from..to` has this state's picture.
pub spec fn lists(text: [u8], from: Int, to: Int, region: Region, state: Heap) -> Bool {
  any at in from..to { starts_line(text, at) and state.is_drawn(text, at, region) }
}

pub spec fn starts_line(text: [u8], at: Int) -> Bool {
  at == 0 or (0 < at <= text.size and text[at - 1] == '\n')
}

// Adds the heaps at the start of the text, up to a line that isn't a picture and LF or that lacks
// room. Passes on their receipts, and returns how many there were.
pub simd fn scan(
  text: [u8],
  region: Region,
  numbering: Heads,
  edit batch: Batch,
  keep: fn(Int),
) -> Int {
  claim result >= 0 and batch.count == old batch.count + result
  claim starts_line(text, result * (region + 1))
  claim every state: Heap {
    batch.has(numbering, state)
      == ((old batch).has(numbering, state) or lists(text, 0, result * (region + 1), region, state))
  }

  if region < 32 {
    scan_lanes<32>(text, region, numbering, edit batch, keep)
  } else {
    scan_lanes<64>(text, region, numbering, edit batch, keep)
  }
}

inline fn scan_lanes<lanes>(
  text: [u8],
  region: Region,
  numbering: Heads,
  edit batch: Batch,
  keep: fn(Int),
) -> Int {
  require region < lanes
  claim result >= 0 and batch.count == old batch.count + result
  claim starts_line(text, result * (region + 1))
  claim every state: Heap {
    batch.has(numbering, state)
      == ((old batch).has(numbering, state) or lists(text, 0, result * (region + 1), region, state))
  }

  var at: Size = 0, count: Size = 0
  while at + room_to_scan <= text.size {
    invariant at == count * (region + 1)
      and batch.count == old batch.count + count
      and starts_line(text, at)

    found = heap_on<lanes>(text[at..at + room_to_scan], region) else break
    proof lists_one_more(text, 0, at, region, found)
    keep(batch.add(numbering, found))
    at += region + 1
    count += 1
  }

  count
}

inline fn heap_on<lanes>(line: [u8], region: Region) -> Heap? {
  require region < lanes, line.size == room_to_scan
  claim if result is some(state) { state.is_drawn(line, 0, region) and line[region] == '\n' }

  bytes = (u64(1) << region) - 1
  state = try heap_with(
    places_of<lanes>(line, '#'),
    places_of<lanes>(line, '='),
    places_of<lanes>(line, '.'),
    bytes,
  )
  proof bits.are_below(state.used, region)
  if line[region] == '\n' { state } else { none }
}

inline fn places_of<lanes>(line: [u8], symbol: u8) -> u64 {
  require line.size == room_to_scan
  claim every k in 0..lanes { has_bit(result, k) == (line[k] == symbol) }

  if lanes == 32 {
    u64(masks.bitmask_x32(k => line[k] == symbol))
  } else {
    masks.bitmask_x64(k => line[k] == symbol)
  }
}

// Takes the places of each of the three symbols, of which only those in `bytes` count.
inline fn heap_with(firsts: u64, rests: u64, dots: u64, bytes: u64) -> Heap? {
  claim if result is some(state) { state.is_drawable() and state.used & ~bytes == 0 } by bits
  claim if result is some(state) {
    every k in 0..64 {
      if has_bit(bytes, k) {
        has_bit(if state.is_start(k) { firsts } else if state.is_used(k) { rests } else { dots }, k)
      }
    }
  } by bits

  used = (firsts | rests) & bytes
  strange = bytes & (~(used | dots) | (rests & ~(used <<% 1)))
  if strange == 0 { Heap { used, starts: firsts & bytes } } else { none }
}

// This much is read at a time, so that it's still in the cache when it's scanned.
const buffer_size = 128 << 10

// Returns the heaps from `start` up to `end`, or up to the first line that isn't a picture and LF.
pub fn read_batch(file: io.File, start: Int, end: Int, region: Region, numbering: Heads) -> Batch {
  claim never uses files except [files.read]
  claim every contents: List<u8> {
    if succeeds and io.holds(file.name, contents) and starts_line(contents, start) {
      is_read_into(result, contents, start, region, numbering)
    }
  }

  var batch = Batch.new(), buffer = List.filled(buffer_size + room_to_scan, u8(0)), at = start
  while at < end {
    invariant at == start + batch.count * (region + 1) and buffer.size == buffer_size + room_to_scan

    size = file.read_at(at, edit buffer[..min(buffer_size, end - at)])

    // The zeros give the last line its room, and can't complete one that's cut short.
    buffer[size..size + room_to_scan].fill(0)
    count = scan(buffer[..size + room_to_scan], region, numbering, edit batch, _ => {})
    prove every contents: List<u8> {
      if io.holds(file.name, contents) and starts_line(contents, start) {
        is_read_into(batch, contents, start, region, numbering)
      }
    } by {
      prove starts_line(contents, at)
      prove contents[at..at + size] == buffer[..size]
      lists_same_part(contents, at, buffer[..size + room_to_scan], count * (region + 1), region)
    }

    if count == 0 { break }
    at += count * (region + 1)
  }

  batch
}

// The batch has just the heaps on its count of lines from `start`.
pub spec fn is_read_into(
  batch: Batch,
  text: [u8],
  start: Int,
  region: Region,
  numbering: Heads,
) -> Bool {
  end = start + batch.count * (region + 1)
  starts_line(text, end) and every state: Heap {
    batch.has(numbering, state) == lists(text, start, end, region, state)
  }
}

pub proof fn lists_one_more(text: [u8], from: Int, at: Int, region: Region, found: Heap) {
  require from <= at, starts_line(text, at), found.is_drawn(text, at, region)
  claim every state: Heap {
    lists(text, from, at + region + 1, region, state)
      == (lists(text, from, at, region, state) or state == found)
  }

  prove every state: Heap {
    if state.is_drawn(text, at, region) { state == found }
  } by {
    heap.is_drawn_once(state, found, text, at, region)
  }
}

// The part begins with `size` bytes of whole lines, which the text has at this offset.
pub proof fn lists_same_part(text: [u8], at: Int, part: [u8], size: Int, region: Region) {
  require 0 <= size <= part.size, 0 <= at <= text.size - size, text[at..at + size] == part[..size]
  require starts_line(text, at), starts_line(part, size)
  claim starts_line(text, at + size)
  claim every state: Heap {
    lists(text, at, at + size, region, state) == lists(part, 0, size, region, state)
  }

  prove every state: Heap {
    every k in at..at + size {
      if starts_line(text, k) and state.is_drawn(text, k, region) {
        lists(part, 0, size, region, state)
      }
    }
  } by {
    is_same_line(text, at, part, size, region, state, k - at)
  }
}

proof fn is_same_line(
  text: [u8],
  at: Int,
  part: [u8],
  size: Int,
  region: Region,
  state: Heap,
  k: Int,
) {
  require 0 <= k < size <= part.size,
    0 <= at <= text.size - size,
    text[at..at + size] == part[..size]
  require starts_line(text, at), starts_line(part, size)
  claim starts_line(text, at + k) == starts_line(part, k)
  claim state.is_drawn(text, at + k, region) == state.is_drawn(part, k, region)
}
