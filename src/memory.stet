// A real region, in which blocks are written and erased. It knows nothing of policies or of the
// masks in heap.stet, so a counterexample that replays here doesn't rest on those alone.
import ./problem { ByteCount, Region }

const vacant: u8 = 0

// Every byte of a block holds its tag, which is its address plus one.
pub type Memory { bytes: List<u8>, ceiling: ByteCount }

pub fn Memory.new(region: Region, ceiling: ByteCount) -> Memory {
  Memory { bytes: List.filled(region, vacant), ceiling }
}

// Writes a block. Returns false if it would pass the ceiling, leave the region or overwrite
// another.
pub fn Memory.fill(edit self, start: Int, size: ByteCount) -> Bool {
  if not (@may_request(size) and @is_vacant(start, size)) { return false }
  @bytes[start..start + size].fill(u8(start + 1))
  true
}

// Erases the block that starts at this address. Returns false if none does.
pub fn Memory.release(edit self, start: Int) -> Bool {
  tag = @bytes.get(start) else return false
  if tag != start + 1 { return false }
  for edit byte in @bytes {
    if byte == tag { byte = vacant }
  }

  true
}

// Says whether a request is within the ceiling, and yet fits nowhere.
pub fn Memory.is_stuck_on(self, size: ByteCount) -> Bool {
  for start in 0..@bytes.size {
    if @is_vacant(start, size) { return false }
  }

  @may_request(size)
}

fn Memory.may_request(self, size: ByteCount) -> Bool {
  size <= @ceiling - @bytes.count(byte => byte != vacant)
}

fn Memory.is_vacant(self, start: Int, size: ByteCount) -> Bool {
  0 <= start <= @bytes.size - size and @bytes[start..start + size].all(byte => byte == vacant)
}
