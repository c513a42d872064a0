// A real region, in which blocks are written and erased. Its code knows nothing of policies or of
// the masks in heap.stet, so a counterexample that replays here doesn't rest on those alone.
import ./bits
import ./heap { Heap, adds_block, has_room, is_block, removes_block }
import ./problem { ByteCount, Region }

const vacant: u8 = 0

// Every byte of a block holds its tag, which is its address plus one.
pub type Memory { bytes: List<u8>, ceiling: ByteCount }

pub fn Memory.new(region: Region, ceiling: ByteCount) -> Memory {
  claim result.mirrors(heap.empty, region, ceiling)

  Memory { bytes: List.filled(region, vacant), ceiling }
}

// Writes a heap's blocks, whether or not they're within the ceiling.
pub fn Memory.of(state: Heap, region: Region, ceiling: ByteCount) -> Memory {
  claim if state.is_within(region) { result.mirrors(state, region, ceiling) }

  var bytes = List<u8>(), tag = vacant
  for address in 0..region {
    invariant bytes.size == address and tag == (bytes.last() else vacant)
    invariant if state.is_within(region) { has_tags(bytes, state) }

    if state.is_start(address) { tag = u8(address + 1) }
    if not state.is_used(address) { tag = vacant }
    bytes.push(tag)
  }

  Memory { bytes, ceiling }
}

// Says whether the bytes have this heap's picture.
pub fn Memory.shows(self, state: Heap) -> Bool {
  claim every region: Region {
    if @mirrors(state, region, @ceiling) { result }
  }

  for address, tag in @bytes {
    symbol: u8 = if tag == vacant { '.' } else if tag == address + 1 { '#' } else { '=' }
    if symbol != state.symbol_at(address) { return false }
  }

  true
}

// Writes a block. Returns false if it would pass the ceiling, leave the region or overwrite
// another.
pub fn Memory.fill(edit self, start: Int, size: ByteCount) -> Bool {
  claim result == (old self).has_place(start, size)
  claim if result { @is_filled(old self, start, size) }

  if not (@may_request(size) and @is_vacant(start, size)) { return false }
  @bytes[start..start + size].fill(u8(start + 1))
  true
}

// Erases the block that starts at this address. Returns false if none does.
pub fn Memory.release(edit self, start: Int) -> Bool {
  claim result == (old self).has_block(start)
  claim if result { @is_released(old self, start) }

  tag = @bytes.get(start) else return false
  if tag != start + 1 { return false }
  for edit byte in @bytes {
    if byte == tag { byte = vacant }
  }

  true
}

// Says whether a request is within the ceiling, and yet fits nowhere.
pub fn Memory.is_stuck_on(self, size: ByteCount) -> Bool {
  claim result == @lacks_place(size)

  for start in 0..@bytes.size {
    if @is_vacant(start, size) { return false }
  }

  @may_request(size)
}

fn Memory.may_request(self, size: ByteCount) -> Bool {
  size <= @ceiling - @bytes.count(byte => byte != vacant)
}

fn Memory.is_vacant(self, start: Int, size: ByteCount) -> Bool {
  claim result == are_vacant(@bytes, start, size)

  0 <= start <= @bytes.size - size and @bytes[start..start + size].all(byte => byte == vacant)
}

// The rest of this file shows that a move which the rules allow always replays.

// The bytes have the heap's blocks.
pub spec fn Memory.mirrors(self, state: Heap, region: Region, ceiling: ByteCount) -> Bool {
  @bytes.size == region
    and @ceiling == ceiling
    and (every address in region..64 { not state.is_used(address) and not state.is_start(address) })
    and has_tags(@bytes, state)
}

spec fn has_tags(bytes: [u8], state: Heap) -> Bool {
  (every address, tag in bytes {
    state.is_used(address) == (tag != vacant)
      and state.is_start(address) == (tag == address + 1)
      and tag <= address + 1
  })
    and every address, tag in bytes {
      tag == vacant or every earlier in tag - 1..address { bytes[earlier] == tag }
    }
}

spec fn are_vacant(bytes: [u8], start: Int, size: Int) -> Bool {
  0 <= start <= bytes.size - size
    and every address in start..start + size { bytes[address] == vacant }
}

spec fn Memory.has_allowance(self, size: ByteCount) -> Bool {
  size <= @ceiling - @bytes.count(byte => byte != vacant)
}

pub spec fn Memory.has_place(self, start: Int, size: ByteCount) -> Bool {
  @has_allowance(size) and are_vacant(@bytes, start, size)
}

pub spec fn Memory.lacks_place(self, size: ByteCount) -> Bool {
  @has_allowance(size) and every start in 0..@bytes.size { not are_vacant(@bytes, start, size) }
}

pub spec fn Memory.has_block(self, start: Int) -> Bool {
  0 <= start < @bytes.size and @bytes[start] == start + 1
}

pub spec fn Memory.is_filled(self, before: Memory, start: Int, size: ByteCount) -> Bool {
  @ceiling == before.ceiling and @bytes.size == before.bytes.size and every address, tag in @bytes {
    tag == if start <= address < start + size { start + 1 } else { before.bytes[address] }
  }
}

pub spec fn Memory.is_released(self, before: Memory, start: Int) -> Bool {
  @ceiling == before.ceiling and @bytes.size == before.bytes.size and every address, tag in @bytes {
    tag == if before.bytes[address] == start + 1 { vacant } else { before.bytes[address] }
  }
}

pub proof fn mirrors_request(
  memory: Memory,
  state: Heap,
  size: ByteCount,
  region: Region,
  ceiling: ByteCount,
) {
  require memory.mirrors(state, region, ceiling), state.live_bytes() + size <= ceiling
  claim every start in 0..region {
    if heap.is_vacant(state, start, start + size, region) { memory.has_place(start, size) }
  }

  claim has_room(state, size, region) or memory.lacks_place(size)

  counts_live_bytes(memory, state, region, ceiling, region)
  prove memory.bytes[..region] == memory.bytes
  bits.ones_are_counted(state.used)
  prove every address in region..65 {
    bits.ones(state.used, address) == bits.ones(state.used, region)
  }

  prove memory.has_allowance(size)
  prove every start in 0..region {
    are_vacant(memory.bytes, start, size) == heap.is_vacant(state, start, start + size, region)
  }
}

proof fn counts_live_bytes(
  memory: Memory,
  state: Heap,
  region: Region,
  ceiling: ByteCount,
  end: Int,
) {
  require memory.mirrors(state, region, ceiling), 0 <= end <= region
  claim memory.bytes[..end].count(byte => byte != vacant) == bits.ones(state.used, end)

  if end > 0 { counts_live_bytes(memory, state, region, ceiling, end - 1) }
}

pub proof fn mirrors_fill(
  before: Memory,
  after: Memory,
  state: Heap,
  next: Heap,
  start: Int,
  size: ByteCount,
  region: Region,
  ceiling: ByteCount,
) {
  require before.mirrors(state, region, ceiling), before.has_place(start, size)
  require after.is_filled(before, start, size), adds_block(state, next, start, start + size)
  claim after.mirrors(next, region, ceiling)
}

pub proof fn mirrors_release(
  before: Memory,
  after: Memory,
  state: Heap,
  next: Heap,
  start: Int,
  region: Region,
  ceiling: ByteCount,
) {
  require before.mirrors(state, region, ceiling), after.is_released(before, start)
  require any end in 0..=64 {
    is_block(state, start, end) and removes_block(state, next, start, end)
  }

  claim after.mirrors(next, region, ceiling)

  prove every end in 0..=64 {
    if is_block(state, start, end) and removes_block(state, next, start, end) {
      after.mirrors(next, region, ceiling)
    }
  } by {
    prove 0 <= start < region and before.bytes[start] == start + 1
    prove every address in start..end { address < region and before.bytes[address] == start + 1 }
  }
}
