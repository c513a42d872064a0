// The search's heaps, each packed into one word.
//
// From the lowest bit up, a free byte is a 0, and a block of n bytes is a 1, then n - 1 zeros, and
// then another 1. So a block takes one bit more than its size, and each heap has exactly one word.
// The heap `#.#==.` is 11 0 1001 0.
import ./heap { Heap }
import ./problem { ByteCount, Move, Policy, Problem, Region, max_region }

pub type Layout = u64

pub const empty: Layout = 0

// A problem in a region whose layouts all fit in a word. The sizes are distinct and ascending.
pub type Rules { sizes: List<ByteCount>, ceiling: ByteCount, policy: Policy, region: Region }

// Says whether a word has room for the region's bytes, and for as many blocks as could be live.
fn fits_in_word(problem: Problem, region: Region) -> Bool {
  problem.sizes.all(size => region + min(region, problem.ceiling) / size <= 64)
}

// Every smaller region fits too.
pub fn largest_region(problem: Problem) -> Region {
  var region: Region = max_region
  while not fits_in_word(problem, region) { region -= 1 }
  region
}

pub fn Rules.new(problem: Problem, region: Region) -> Rules {
  require fits_in_word(problem, region)

  var sizes = problem.sizes.sorted()
  sizes.dedup()
  Rules { sizes, ceiling: problem.ceiling, policy: problem.policy, region }
}

// Returns the largest legal request, if it finds no room. If it fits, so does every smaller one.
pub fn Rules.failing_request(self, layout: Layout) -> ByteCount? {
  gaps = @gaps(layout)
  allowance = @allowance(gaps)
  largest = try @sizes.last_where(size => size <= allowance)
  if places_for(largest, gaps) == 0 { largest } else { none }
}

// Calls `visit` with the layout after each legal move. No request may be failing in this one.
pub inline fn Rules.each_successor(self, layout: Layout, visit: fn(Layout)) {
  var above = layout
  while above != 0 {
    below = layout & (lowest_bit(above) - 1)
    above ^= lowest_bit(above)
    above ^= lowest_bit(above)
    visit(below | (above >> 1))
  }

  gaps = @gaps(layout)
  allowance = @allowance(gaps)
  for size in @sizes {
    if size > allowance { break }
    opening = choose(@policy, places_for(size, gaps))
    below = layout & (opening - 1)
    visit(below | opening | (opening << size) | ((layout ^ below) << 1))
  }
}

// Returns a mask of the bits that stand for free bytes.
inline fn Rules.gaps(self, layout: Layout) -> u64 {
  // A bit is inside a block if there's an odd number of ones up to it.
  var inside = layout
  for step in 0..6 { inside ^= inside <<% (1 << step) }
  width = @region + layout.count_ones() / 2
  ~(inside | layout) & (u64.max_value() >> (64 - width))
}

// How many more bytes may be live.
inline fn Rules.allowance(self, gaps: u64) -> Int { @ceiling - (@region - gaps.count_ones()) }

// Returns a mask of the bits at which `size` free bytes begin.
inline fn places_for(size: ByteCount, gaps: u64) -> u64 {
  var places = gaps, covered = 1
  while covered < size and places != 0 {
    step = min(covered, size - covered)
    places &= places >> step
    covered += step
  }

  places
}

// Returns the bit of the place that the policy takes. Each gap that's large enough is one run of
// places, and a larger gap is a longer run, so this shortens all the runs together to compare them.
inline fn choose(policy: Policy, places: u64) -> u64 {
  require places != 0

  var runs = places
  match policy {
    :first_fit => lowest_bit(runs)
    :best_fit => {
      starts = places & ~(places <<% 1)
      while starts & ~runs == 0 { runs &= runs >> 1 }
      lowest_bit(starts & ~runs)
    }
    :worst_fit => {
      while runs & (runs >> 1) != 0 { runs &= runs >> 1 }
      lowest_bit(runs)
    }
  }
}

// Returns the move that leads from a layout to one of its successors.
pub fn move_between(before: Layout, after: Layout) -> Move {
  opening = lowest_bit(before ^ after)
  position = opening.trailing_zeros()
  if after & opening != 0 {
    return :allocate((after >> (position + 1)).trailing_zeros() + 1)
  }

  :free(position - (before & (opening - 1)).count_ones() / 2)
}

// Converts a layout to the checker's form.
pub fn unpack(layout: Layout) -> Heap {
  var unpacked = heap.empty, above = layout
  while above != 0 {
    opening = lowest_bit(above)
    closing = lowest_bit(above ^ opening)
    unpacked.used |= closing - opening
    unpacked.starts |= opening
    above = (above ^ opening ^ closing) >> 1
  }

  unpacked
}

inline fn lowest_bit(bits: u64) -> u64 { bits & (0 -% bits) }
