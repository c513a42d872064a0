// What a move does to a heap, a byte at a time. This is the checker's account of the rules, so it's
// written to be read and proved. The search has its own.
import ./bits
import ./problem { ByteCount, Move, Policy, Region, Workload }

// Bit i of `used` says that byte i is in a block, and bit i of `starts` that it's a block's first.
pub data Heap { used: u64, starts: u64 }

pub const empty = Heap { used: 0, starts: 0 }

pub type Outcome =
  | illegal  // the program isn't allowed to make this move
  | no_room  // the request is legal, and the policy can't serve it
  | done(Heap)

pub fn Heap.after(self, move: Move, workload: Workload, policy: Policy, region: Region) -> Outcome {
  claim never panics
  claim terminates

  match move {
    :allocate(size) => @allocate(size, workload, policy, region)
    :free(address) => @free(address)
  }
}

fn Heap.allocate(
  self,
  size: ByteCount,
  workload: Workload,
  policy: Policy,
  region: Region,
) -> Outcome {
  claim (result is :illegal)
    == not (workload.sizes.has(size) and @live_bytes() + size <= workload.ceiling)
  claim if result is :no_room { not has_room(self, size, region) }
  claim if result is :done(next) { next.live_bytes() == @live_bytes() + size }
  claim if result is :done(next) {
    @place(size, policy, region) is some(start) and adds_block(self, next, start, start + size)
  }

  if not workload.sizes.has(size) or size > workload.ceiling - @live_bytes() { return :illegal }
  start = @place(size, policy, region) else return :no_room
  proof fills_vacant_bytes(@used, start, start + size)
  :done(Heap { used: @used | span(start, start + size), starts: @starts | span(start, start + 1) })
}

pub fn Heap.free(self, address: Int) -> Outcome {
  claim (result is :done(_)) == @is_start(address)
  claim result is not :no_room
  claim if result is :done(next) { next == @without_block(address) }
  claim if result is :done(next) { next.live_bytes() <= @live_bytes() }
  claim if result is :done(next) {
    any end in 0..=64 {
      is_block(self, address, end) and removes_block(self, next, address, end)
    }
  }

  if not @is_start(address) { return :illegal }
  var end = address + 1
  while @is_used(end) and not @is_start(end) {
    decreases 64 - end

    end += 1
  }

  proof clears_bits(@used, span(address, end))
  proof spans_block(self, address, end)
  :done(Heap { used: @used & ~span(address, end), starts: @starts & ~span(address, end) })
}

// A certificate's list of sizes may be of any length. Once it's in order and has no repeats, a size
// that fits in a region is among its first 63, so a loop over many moves should use this workload.
pub fn with_sizes_in_order(workload: Workload) -> Workload {
  claim are_ascending(result.sizes) and result.ceiling == workload.ceiling
  claim every size: ByteCount { result.sizes.has(size) == workload.sizes.has(size) }
  claim every policy: Policy {
    every region: Region {
      every state: Heap {
        every move: Move {
          state.after(move, result, policy, region) == state.after(move, workload, policy, region)
        }
      }
    }
  }

  var sizes = workload.sizes.sorted()
  sizes.dedup()
  Workload { ..workload, sizes }
}

// Returns the address at which the policy puts a block, or none if no gap is large enough.
pub fn Heap.place(self, size: ByteCount, policy: Policy, region: Region) -> Int? {
  // Whatever the policy, a request is refused only if it fits nowhere, and a block never overlaps
  // another or leaves the region.
  claim if result is none { not has_room(self, size, region) }
  claim if result is some(start) { is_vacant(self, start, start + size, region) }

  claim if result is some(start) {
    any end in 0..=region { is_choice(self, size, policy, region, start, end) }
  }

  var chosen: Int? = none, chosen_size = 0, start = 0
  for end in 0..region + 1 {
    invariant 0 <= start <= end and (start == 0 or start > region or @is_used(start - 1))
    invariant if end > region { start == end }
    invariant every address in start..end { not @is_used(address) }
    invariant if chosen is none {
      every from in 0..start - size { not is_vacant(self, from, from + size, region) }
    }

    invariant if chosen is some(from) {
      is_gap(self, from, from + chosen_size, region)
        and chosen_size >= size
        and from < start
        and leads(self, size, policy, region, from, from + chosen_size, start)
    }

    if end < region and not @is_used(end) { continue }
    gap_size = end - start
    if gap_size >= size and (chosen is none or prefers(policy, gap_size, chosen_size)) {
      chosen = start
      chosen_size = gap_size
    }

    start = end + 1
  }

  chosen
}

// Says whether a policy passes over a gap of one size for a later gap of another.
pub table prefers(policy: Policy, later: Int, earlier: Int) -> Bool {
  :first_fit | _ | _ => false
  :best_fit  | _ | _ => later < earlier
  :worst_fit | _ | _ => later > earlier
}

// Says whether a block of this size could go at this address.
pub inline fn Heap.fits(self, start: Int, size: ByteCount, region: Region) -> Bool {
  claim result == is_vacant(self, start, start + size, region)

  0 <= start <= region - size and @used & span(start, start + size) == 0
}

// The bytes have to be free.
pub fn Heap.with_block(self, start: Int, size: ByteCount) -> Heap {
  require 0 <= start <= 64 - size
  claim never panics

  Heap { used: @used | span(start, start + size), starts: @starts | span(start, start + 1) }
}

// What's left when the block at this address is freed.
pub inline fn Heap.without_block(self, address: Int) -> Heap {
  require 0 <= address < 64

  @without_block_from(u64(1) << address)
}

// The same, given the bit of the block's first byte. The sum carries along the block's bytes.
pub inline fn Heap.without_block_from(self, first: u64) -> Heap {
  run = (@used & ~@starts) | first
  block = run & ~(run +% first)
  Heap { used: @used & ~block, starts: @starts & ~block }
}

// Puts together two heaps whose blocks don't overlap.
pub inline fn Heap.with_blocks_of(self, other: Heap) -> Heap {
  Heap { used: @used | other.used, starts: @starts | other.starts }
}

pub fn Heap.live_bytes(self) -> Int { @used.count_ones() }
pub fn Heap.block_count(self) -> Int { @starts.count_ones() }
pub fn Heap.is_used(self, address: Int) -> Bool { has(@used, address) }
pub fn Heap.is_start(self, address: Int) -> Bool { has(@starts, address) }

// Says whether each start is a live byte, and each other live byte continues a block.
pub inline fn Heap.is_drawable(self) -> Bool {
  @starts & ~@used == 0 and @used & ~@starts & ~(@used <<% 1) == 0
}

// Says whether the heap has a picture of this size.
pub fn Heap.is_within(self, region: Region) -> Bool { @is_drawable() and @used >> region == 0 }

fn has(bits: u64, index: Int) -> Bool { 0 <= index < 64 and (bits >> index) & 1 == 1 }

// The bits from `start` up to `end`.
fn span(start: Int, end: Int) -> u64 {
  require 0 <= start < end <= 64
  claim every i in 0..64 { has(result, i) == (start <= i < end) } by bits

  (u64.max_value() >> (64 - (end - start))) << start
}

// A picture has a character for each byte: # for the first of a block, = for the rest, and . if
// it's free.
pub fn Heap.symbol_at(self, address: Int) -> u8 {
  if @is_start(address) { '#' } else if @is_used(address) { '=' } else { '.' }
}

// The heap is inside the region, and the text has its picture at this offset.
pub spec fn Heap.is_drawn(self, text: [u8], at: Int, region: Region) -> Bool {
  @is_drawable()
    and @used >> region == 0
    and 0 <= at <= text.size - region
    and every offset in at..at + region { text[offset] == @symbol_at(offset - at) }
}

pub fn Heap.picture(self, region: Region) -> Text {
  claim result.size == region
  claim if @is_drawable() and @used >> region == 0 { @is_drawn(result.bytes, 0, region) }

  drawn = List.filled_by(region, address => @symbol_at(address))
  drawn.into_text() else panic("a picture is ASCII")
}

pub fn Heap.from_picture(picture: [u8], region: Region) -> Heap? {
  claim every state: Heap {
    (result == state) == (picture.size == region and state.is_drawn(picture, 0, region))
  }

  if picture.size != region { return none }
  var heap = empty
  for address, symbol in picture {
    invariant every i in 0..64 { has_bit(heap.used, i) == (i < address and picture[i] != '.') }
    invariant every i in 0..64 {
      has_bit(heap.starts, i) == (i < address and picture[i] == '#')
    }

    if not (symbol is '#' | '=' | '.') { return none }
    heap.used = bits.with_bit(heap.used, address, symbol != '.')
    heap.starts = bits.with_bit(heap.starts, address, symbol == '#')
  }

  prove every state: Heap {
    if state.is_drawn(picture, 0, region) { state == heap }
  } by {
    bits_of_drawn(state, picture, 0, region)
    bits.are_same(state.used, heap.used)
    bits.are_same(state.starts, heap.starts)
  }

  proof bits.are_below(heap.used, region)
  if heap.is_drawable() { heap } else { none }
}

// The rest of this file has the words that the claims use, and their lemmas.

pub spec fn are_ascending(sizes: [ByteCount]) -> Bool {
  every later in 0..sizes.size {
    every earlier in 0..later { sizes[earlier] < sizes[later] }
  }
}

pub spec fn is_vacant(heap: Heap, start: Int, end: Int, region: Int) -> Bool {
  0 <= start <= end <= region and every address in start..end { not heap.is_used(address) }
}

pub spec fn has_room(heap: Heap, size: Int, region: Int) -> Bool {
  any start in 0..region { is_vacant(heap, start, start + size, region) }
}

pub spec fn is_gap(heap: Heap, start: Int, end: Int, region: Int) -> Bool {
  is_vacant(heap, start, end, region)
    and (start == 0 or heap.is_used(start - 1))
    and (end == region or heap.is_used(end))
}

// The gap from `start` to `end` is large enough, and the policy has it ahead of any other that is.
pub spec fn is_choice(
  heap: Heap,
  size: Int,
  policy: Policy,
  region: Int,
  start: Int,
  end: Int,
) -> Bool {
  is_gap(heap, start, end, region)
    and end - start >= size
    and leads(heap, size, policy, region, start, end, region + 1)
}

// The policy has this gap ahead of every large enough gap that ends before `limit`.
spec fn leads(
  heap: Heap,
  size: Int,
  policy: Policy,
  region: Int,
  start: Int,
  end: Int,
  limit: Int,
) -> Bool {
  every other_start in 0..region {
    every other_end in other_start + size..limit {
      if is_gap(heap, other_start, other_end, region) {
        rank(policy, start, end) <= rank(policy, other_start, other_end)
      }
    }
  }
}

pub spec fn rank(policy: Policy, start: Int, end: Int) -> (Int, Int) {
  match policy {
    :first_fit => (0, start)
    :best_fit => (end - start, start)
    :worst_fit => (start - end, start)
  }
}

pub spec fn is_block(heap: Heap, start: Int, end: Int) -> Bool {
  start < end
    and heap.is_start(start)
    and every address in start + 1..end { heap.is_used(address) and not heap.is_start(address) }
    and (heap.is_start(end) or not heap.is_used(end))
}

pub spec fn adds_block(before: Heap, after: Heap, start: Int, end: Int) -> Bool {
  every address in 0..64 {
    after.is_used(address) == (before.is_used(address) or start <= address < end)
      and after.is_start(address) == (before.is_start(address) or address == start)
  }
}

pub spec fn removes_block(before: Heap, after: Heap, start: Int, end: Int) -> Bool {
  every address in 0..64 {
    after.is_used(address) == (before.is_used(address) and not start <= address < end)
      and after.is_start(address) == (before.is_start(address) and address != start)
  }
}

pub proof fn room_is_free(heap: Heap, size: ByteCount, region: Int) {
  require 0 <= region <= 63, heap.used >> region == 0
  claim if has_room(heap, size, region) { heap.live_bytes() + size <= region }

  prove every start in 0..region {
    if is_vacant(heap, start, start + size, region) { heap.live_bytes() + size <= region }
  } by {
    fills_vacant_bytes(heap.used, start, start + size)
    fits_in_region(heap.used, span(start, start + size), region)
  }
}

pub proof fn gains_block(heap: Heap, start: Int, size: ByteCount, region: Region) {
  require is_vacant(heap, start, start + size, region)
  claim adds_block(heap, heap.with_block(start, size), start, start + size)
  claim heap.with_block(start, size).live_bytes() == heap.live_bytes() + size

  fills_vacant_bytes(heap.used, start, start + size)
}

proof fn fits_in_region(a: u64, b: u64, region: Int) {
  require 0 <= region <= 63, a >> region == 0, b >> region == 0
  claim (a | b).count_ones() <= region by bits
}

proof fn fills_vacant_bytes(used: u64, start: Int, end: Int) {
  require 0 <= start < end <= 64, every address in start..end { not has(used, address) }
  claim (used | span(start, end)).count_ones() == used.count_ones() + end - start
  decreases end - start

  if end - start > 1 {
    fills_vacant_bytes(used, start, end - 1)
    extends_span(used, start, end)
    sets_bit(used | span(start, end - 1), end - 1)
  } else {
    sets_bit(used, start)
  }
}

proof fn extends_span(used: u64, start: Int, end: Int) {
  require 0 <= start, start + 1 < end <= 64
  claim (used | span(start, end)) == (used | span(start, end - 1) | span(end - 1, end)) by bits
}

proof fn sets_bit(bits: u64, index: Int) {
  require 0 <= index < 64, not has(bits, index)
  claim (bits | span(index, index + 1)).count_ones() == bits.count_ones() + 1 by bits
}

proof fn clears_bits(bits: u64, mask: u64) {
  claim (bits & ~mask).count_ones() <= bits.count_ones() by bits
}

pub proof fn spans_block(heap: Heap, start: Int, end: Int) {
  require 0 <= start < end <= 64
  require every i in 0..64 {
    if start < i < end { heap.is_used(i) and not heap.is_start(i) }
  }

  require heap.is_start(end) or not heap.is_used(end)
  claim heap.without_block(start)
    == Heap { used: heap.used & ~span(start, end), starts: heap.starts & ~span(start, end) }

  first = u64(1) <<% start
  run = (heap.used & ~heap.starts) | first
  prove every i in 0..64 {
    has(run, i) == (i == start or (heap.is_used(i) and not heap.is_start(i)))
  } by bits

  carries_along(run, start, end)
}

proof fn carries_along(run: u64, start: Int, end: Int) {
  require 0 <= start < end <= 64, not has(run, end)
  require every i in 0..64 {
    if start <= i < end { has(run, i) }
  }

  claim run & ~(run +% (u64(1) <<% start)) == span(start, end) by bits
}

proof fn bits_of_drawn(state: Heap, text: [u8], at: Int, region: Region) {
  require state.is_drawn(text, at, region)
  claim every i in 0..64 {
    has_bit(state.used, i) == (i < region and text[at + i] != '.')
  }

  claim every i in 0..64 {
    has_bit(state.starts, i) == (i < region and text[at + i] == '#')
  }
}

// A picture is of one heap.
pub proof fn is_drawn_once(state: Heap, other: Heap, text: [u8], at: Int, region: Region) {
  require state.is_drawn(text, at, region), other.is_drawn(text, at, region)
  claim state == other
}
