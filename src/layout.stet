// The search's heaps, each packed into one word.
//
// From the lowest bit up, a free byte is a 0, and a block of n bytes is a 1, then n - 1 zeros, and
// then another 1. So a block takes one bit more than its size, and each heap has exactly one word.
// The heap `#.#==.` is 11 0 1001 0.
import ./bits { ones }
import ./halves { is_below }
import ./heap { Heap, has_room, is_choice, is_gap, is_vacant, rank }
import ./packing { address_of, has_one_more, is_inside, is_opening, stands_for }
import ./problem { ByteCount, Move, Policy, Region, Workload, max_region }

part proofs/layout, proofs/requests

pub type Layout = u64

pub const empty: Layout = 0

// A workload and a policy, in a region whose layouts all fit in a word.
pub type Rules {
  pub readonly sizes: List<ByteCount>,
  pub readonly ceiling: ByteCount,
  pub readonly policy: Policy,
  pub readonly region: Region,
}
  claim every later in 0..@sizes.size {
    every earlier in 0..later { @sizes[earlier] < @sizes[later] }
  }

// A run of free bytes. `opening` is the bit that stands for the first of them.
pub data Gap { opening: u64, size: Int where 0 <= it <= max_region }

// Says whether a word has room for the region's bytes, and for as many blocks as could be live.
fn fits_in_word(sizes: [ByteCount], ceiling: ByteCount, region: Region) -> Bool {
  sizes.all(size => region + min(region, ceiling) / size <= 64)
}

// Every smaller region fits too.
pub fn largest_region(workload: Workload) -> Region {
  var region: Region = max_region
  while not fits_in_word(workload.sizes, workload.ceiling, region) { region -= 1 }
  region
}

// Both searches try the sizes in this order, so that they can stop at the first that's too large.
pub fn ascending_sizes(workload: Workload) -> List<ByteCount> {
  var sizes = workload.sizes.sorted()
  sizes.dedup()
  sizes
}

pub fn Rules.new(workload: Workload, policy: Policy, region: Region) -> Rules {
  require fits_in_word(workload.sizes, workload.ceiling, region)
  claim result.are_for(workload) and result.policy == policy and result.region == region

  Rules { sizes: ascending_sizes(workload), ceiling: workload.ceiling, policy, region }
}

// Returns the largest legal request, if it finds no room. If it fits, so does every smaller one.
pub fn Rules.failing_request(self, layout: Layout) -> ByteCount? {
  claim every workload: Workload {
    every state: Heap {
      if @are_for(workload) and @is_layout_of(layout, state) {
        match result {
          some(size) => state.after(:allocate(size), workload, @policy, @region) is :no_room
          none => every size: ByteCount {
            state.after(:allocate(size), workload, @policy, @region) is not :no_room
          }
        }
      }
    }
  }

  gaps = @gaps(layout)
  allowance = @allowance(gaps)
  prove every state: Heap {
    if @is_layout_of(layout, state) { allowance == @ceiling - state.live_bytes() }
  } by {
    counts_gaps(layout, state, @region, gaps)
  }

  largest = try @sizes.last_where(size => size <= allowance)
  places = places_for(largest, gaps)
  prove every state: Heap {
    if @is_layout_of(layout, state) { has_room(state, largest, @region) == (places != 0) }
  } by {
    finds_room(layout, state, @region, gaps, largest, places)
  }

  if places == 0 { largest } else { none }
}

// Calls `visit` with the layout after each legal move. No request may be failing in this one.
pub inline fn Rules.each_successor(self, layout: Layout, visit: fn(Layout)) {
  each_free(layout, visit)
  gaps = @gaps(layout)
  allowance = @allowance(gaps)
  for size in @sizes {
    if size > allowance { break }
    visit(@after_request(layout, size))
  }
}

// The request has to find room.
inline fn Rules.after_request(self, layout: Layout, size: ByteCount) -> Layout {
  claim every state: Heap {
    if @is_layout_of(layout, state) {
      state.place(size, @policy, @region) is some(start)
        and stands_for(result, state.with_block(start, size))
    }
  }

  gaps = @gaps(layout)
  places = places_for(size, gaps)
  opening = choose(@policy, places)
  longer = with_block(layout, opening, size)
  prove every state: Heap {
    if @is_layout_of(layout, state) {
      state.place(size, @policy, @region) is some(start)
        and stands_for(longer, state.with_block(start, size))
    }
  } by {
    bit = opening.trailing_zeros()
    chooses_alike(layout, state, @region, gaps, size, places, @policy, bit)
    packing.gains_block(longer, layout, bit, size, state)
  }

  longer
}

// Calls `visit` with the layout that a new block makes at each address where it fits, lowest first.
pub inline fn each_placement(layout: Layout, size: ByteCount, region: Region, visit: fn(Layout)) {
  _ = first_placement(layout, size, region, next => {
    visit(next)
    false
  })
}

// Returns the first of those layouts that's wanted.
pub inline fn first_placement(
  layout: Layout,
  size: ByteCount,
  region: Region,
  is_wanted: fn(Layout) -> Bool,
) -> Layout? {
  var places = places_for(size, free_bits(layout, region + block_count(layout)))
  while places != 0 {
    next = with_block(layout, lowest_bit(places), size)
    if is_wanted(next) { return next }
    places ^= lowest_bit(places)
  }

  none
}

// Calls `visit` with the layout that's left when each block is freed.
pub inline fn each_free(layout: Layout, visit: fn(Layout)) {
  claim every offer(freed, _) returned _ {
    every state: Heap {
      if stands_for(layout, state) {
        any address in 0..64 {
          state.is_start(address) and stands_for(freed, state.without_block(address))
        }
      }
    }
  }

  claim every state: Heap {
    every address in 0..64 {
      if stands_for(layout, state) and state.is_start(address) {
        any offer(freed, _) returned _ { stands_for(freed, state.without_block(address)) }
      }
    }
  }

  var above = layout
  spec var done = 0
  while above != 0 {
    invariant every state: Heap {
      every address in 0..64 {
        if stands_for(layout, state)
            and state.is_start(address)
            and address < address_of(layout, done) {
          any offer(freed, _) returned _ { stands_for(freed, state.without_block(address)) }
        }
      }
    }

    spec rest = above
    below = layout & (lowest_bit(above) - 1)
    above ^= lowest_bit(above)
    spec next = above.trailing_zeros() + 1
    above ^= lowest_bit(above)
    freed = below | (above >> 1)
    proof frees_next_block(layout, rest, done, above, next, freed)
    offer(freed, visit)
    spec done = next
  }

  proof frees_no_more(layout, done)
}

// It lets a claim say which layouts are visited.
inline fn offer(layout: Layout, visit: fn(Layout)) { visit(layout) }

// Puts a block in the free bytes that begin at the bit `opening`.
pub inline fn with_block(layout: Layout, opening: u64, size: ByteCount) -> Layout {
  claim every bit in 0..64 {
    if opening == u64(1) <<% bit and has_space(layout, bit, size) {
      has_one_more(result, layout, bit, size)
    }
  }

  below = layout & (opening - 1)
  longer = below | opening | (opening << size) | ((layout ^ below) << 1)
  prove every bit in 0..64 {
    if opening == u64(1) <<% bit and has_space(layout, bit, size) {
      has_one_more(longer, layout, bit, size)
    }
  } by {
    splices_in(layout, bit, size)
  }

  longer
}

pub inline fn block_count(layout: Layout) -> Int { layout.count_ones() / 2 }
pub inline fn live_bytes(layout: Layout) -> Int { inside_blocks(layout).count_ones() }

// The address after the last block.
pub inline fn end_address(layout: Layout) -> Int { layout.bit_width() - block_count(layout) }

// Returns the gap that a policy would take if it could only use those below the last block.
pub fn inner_gap(layout: Layout, size: ByteCount, policy: Policy) -> Gap? {
  if layout == empty { return none }
  chosen_gap(free_bits(layout, layout.bit_width()), size, policy)
}

// Returns how many gaps there are below the last block, and the size of the largest.
pub fn fragmentation(layout: Layout) -> (Int, Int) {
  if layout == empty { return (0, 0) }
  var runs = free_bits(layout, layout.bit_width()), largest = 0
  count = (runs & ~(runs >> 1)).count_ones()
  while runs != 0 {
    runs &= runs >> 1
    largest += 1
  }

  (count, largest)
}

// Returns the gap that the policy would take if it could only use those above the first block.
pub fn Rules.upper_gap(self, layout: Layout, size: ByteCount) -> Gap? {
  chosen_gap(@gaps(layout) & ~(lowest_bit(layout) -% 1), size, @policy)
}

// Calls `visit` with each layout from which a legal move leads to this one, unless a request fails
// there.
pub fn Rules.each_predecessor(self, layout: Layout, visit: fn(Layout)) {
  var smaller = List<Layout>()
  each_free(layout, before => smaller.push(before))
  for before in smaller {
    if @leads_to(before, layout) { visit(before) }
  }

  gaps = @gaps(layout)
  for size in @sizes {
    if size > @allowance(gaps) { break }
    each_placement(layout, size, @region, before => {
      if @failing_request(before) is none { visit(before) }
    })
  }
}

pub fn Rules.leads_to(self, from: Layout, target: Layout) -> Bool {
  if @failing_request(from) is not none { return false }
  var is_found = false
  @each_successor(from, next => {
    if next == target { is_found = true }
  })

  is_found
}

// Returns the blocks that lie wholly below an address, and the others.
pub fn cut_at(layout: Layout, address: Int) -> (Layout, Layout) {
  var above = layout, count = 0
  while above != 0 {
    closing = lowest_bit(above ^ lowest_bit(above))
    if closing.trailing_zeros() - count > address { break }
    above ^= lowest_bit(above) ^ closing
    count += 1
  }

  (layout ^ above, above >> count)
}

// Undoes `cut_at`.
pub inline fn joined(lower: Layout, upper: Layout) -> Layout {
  claim every head: Heap {
    every tail: Heap {
      if stands_for(lower, head) and stands_for(upper, tail) and is_below(head, tail) {
        stands_for(result, tail.with_blocks_of(head))
      }
    }
  } by {
    if stands_for(lower, head) and stands_for(upper, tail) and is_below(head, tail) {
      joins(lower, upper, head, tail)
    }
  }

  lower | (upper << block_count(lower))
}

inline fn chosen_gap(gaps: u64, size: ByteCount, policy: Policy) -> Gap? {
  places = places_for(size, gaps)
  if places == 0 { return none }
  opening = choose(policy, places)
  Gap { opening, size: (~(gaps >> opening.trailing_zeros())).trailing_zeros() }
}

// Returns a mask of the bits that stand for free bytes.
inline fn Rules.gaps(self, layout: Layout) -> u64 {
  claim every state: Heap {
    if @is_layout_of(layout, state) { are_gaps(result, layout, state, @region) }
  } by {
    marks_gaps(layout, state, @region, result)
  }

  free_bits(layout, @region + block_count(layout))
}

inline fn free_bits(layout: Layout, width: Int) -> u64 {
  claim 1 <= width <= 64
  claim every bit in 0..64 {
    has_bit(result, bit) == (bit < width and has_space(layout, bit, 1))
  }

  inside = inside_blocks(layout)
  ~(inside | layout) & (u64.max_value() >> (64 - width))
}

// Returns the bits that stand for live bytes. Each has an odd number of ones up to it.
inline fn inside_blocks(layout: Layout) -> u64 {
  claim every bit in 0..64 { has_bit(result, bit) == is_inside(layout, bit + 1) }

  var inside = layout
  for step in 0..6 { inside ^= inside <<% (1 << step) }
  prove inside == layout ^ (inside <<% 1) by bits
  inside
}

// How many more bytes may be live.
inline fn Rules.allowance(self, gaps: u64) -> Int { @ceiling - (@region - gaps.count_ones()) }

// Returns a mask of the bits at which `size` free bytes begin.
inline fn places_for(size: ByteCount, gaps: u64) -> u64 {
  claim has_runs(result, gaps, size)

  var places = gaps, covered = 1
  while covered < size and places != 0 {
    step = min(covered, size - covered)
    places &= places >> step
    covered += step
  }

  places
}

// Returns the bit of the place that the policy takes. Each gap that's large enough is one run of
// places, and a larger gap is a longer run, so this shortens all the runs together to compare them.
inline fn choose(policy: Policy, places: u64) -> u64 {
  require places != 0
  claim result != 0 and result == u64(1) <<% result.trailing_zeros()
  claim is_best_run(places, policy, result.trailing_zeros())

  var runs = places
  spec var length = 1
  match policy {
    :first_fit => {
      proof takes_first_run(places)
      lowest_bit(runs)
    }
    :best_fit => {
      starts = places & ~(places <<% 1)
      while starts & ~runs == 0 {
        runs &= runs >> 1
        spec length += 1
      }

      proof takes_shortest_run(places, starts, runs, length)
      lowest_bit(starts & ~runs)
    }
    :worst_fit => {
      while runs & (runs >> 1) != 0 {
        runs &= runs >> 1
        spec length += 1
      }

      proof takes_longest_run(places, runs, length)
      lowest_bit(runs)
    }
  }
}

// Returns the move that leads from a layout to one of its successors.
pub fn move_between(before: Layout, after: Layout) -> Move {
  opening = lowest_bit(before ^ after)
  position = opening.trailing_zeros()
  if after & opening != 0 {
    return :allocate((after >> (position + 1)).trailing_zeros() + 1)
  }

  :free(position - (before & (opening - 1)).count_ones() / 2)
}

// Converts a layout to the checker's form.
pub fn unpack(layout: Layout) -> Heap {
  claim stands_for(layout, result)

  var unpacked = heap.empty, above = layout
  while above != 0 {
    spec (longer, before) = (above, unpacked)
    opening = lowest_bit(above)
    closing = lowest_bit(above ^ opening)
    unpacked.used |= closing - opening
    unpacked.starts |= opening
    above = (above ^ opening ^ closing) >> 1
    prove every rest: Heap {
      if stands_for(above, rest) { stands_for(layout, rest.with_blocks_of(unpacked)) }
    } by {
      peels_block(longer, rest)
      block = Heap { used: closing - opening, starts: opening }
      prove rest.with_blocks_of(block).with_blocks_of(before)
        == rest.with_blocks_of(unpacked) by bits
    }
  }

  proof packing.empty_stands_for_empty()
  unpacked
}

// Undoes `unpack`.
pub fn pack(unpacked: Heap) -> Layout {
  claim if unpacked.is_drawable() {
    stands_for(result, unpacked) and block_count(result) == unpacked.block_count()
  }

  if unpacked.starts == 0 { return empty }

  opening = lowest_bit(unpacked.starts)
  rest = unpacked.without_block_from(opening)
  closing = (unpacked.used ^ rest.used) + opening
  above = pack(rest)
  proof if unpacked.is_drawable() {
    takes_lowest_block(unpacked)
    if above < 1 << 63 { packs_block(unpacked, above) }
  }

  opening | closing | (above << 1)
}

inline fn lowest_bit(bits: u64) -> u64 { bits & (0 -% bits) }

// Spreads layouts evenly over the numbers below `count`.
pub inline fn hash_below(layout: Layout, count: Int) -> Int {
  Int(((layout ^ (layout >> 29)) *% 0xbf58_476d_1ce4_e5b9).mul_high(u64(count)))
}

// The rest of this file has the words that its public claims use.

pub spec fn Rules.are_for(self, workload: Workload) -> Bool {
  @ceiling == workload.ceiling
    and every size: ByteCount { @sizes.has(size) == workload.sizes.has(size) }
}

pub spec fn Rules.is_layout_of(self, layout: Layout, state: Heap) -> Bool {
  stands_for(layout, state) and state.used >> @region == 0
}
