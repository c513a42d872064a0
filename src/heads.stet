// The checker cuts a heap at an address. The blocks that lie wholly below the cut are its head, and
// the others are its tail. Every head that could be drawn has a number, whatever its blocks' sizes.
import masks
import ./halves { is_below }
import ./heap { Heap }
import ./problem { ByteCount, Region }

pub const max_cut = 12

// A head's `used` and `starts` have a bit for each byte below the cut, so each is less than this.
const pattern_count = 1 << max_cut

// Heads are numbered in groups of 64, and those of a group have the same number of blocks.
pub const group_size = 64

// A group's index is a u16, and the last one is left unused.
pub const index_count = Int(u16.max_value()) + 1
pub const max_heads = group_size * (index_count - 1)

// It's what `number_of` returns for a head that isn't listed, so it's no number in any set.
const unlisted = u32.max_value()

// It's in `ends` for a number that's left over, so that no tail has room for that number.
const left_over: u8 = 255

// The heads that a program could make come first, in order of live bytes, so that a tail's heads
// are usually a short and dense run of numbers. A number that's left over repeats an earlier head.
pub type Heads {
  pub readonly cut: Int where 0 <= it <= max_cut,
  pub readonly heaps: List<Heap>,
  numbers: List<u32>,  // by `code_of`
  ends: List<u8>,      // the address after each head's last block
}
  claim @heaps.size <= max_heads and @ends.size == @heaps.size
  claim every number in 0..@heaps.size { is_in_place(@heaps, number, @cut) }
  claim every code, number in @numbers {
    number == unlisted or (number < @heaps.size and code_of(@heaps[number]) == code)
  }
  claim every number, end in @ends {
    end == left_over
      or (end == @heaps[number].used.bit_width()
        and @numbers.get(code_of(@heaps[number])) == u32(number))
  }

// The head is below the cut, and is like the first of its group.
pub fn is_in_place(heaps: [Heap], number: Int, cut: Int) -> Bool {
  require 0 <= number < heaps.size, 0 <= cut <= max_cut

  (head, first) = (heaps[number], heaps[number / group_size * group_size])
  is_head(head, cut)
    and head.live_bytes() == first.live_bytes()
    and head.block_count() == first.block_count()
}

pub fn is_head(blocks: Heap, cut: Int) -> Bool {
  require 0 <= cut <= max_cut

  blocks.is_drawable() and blocks.used >> cut == 0
}

// None of its blocks ends by the cut.
pub fn is_tail(blocks: Heap, cut: Int) -> Bool {
  require 0 <= cut <= max_cut

  block_ends = (blocks.used <<% 1) & (~blocks.used | blocks.starts)
  blocks.is_drawable() and block_ends & ((u64(2) << cut) - 1) == 0
}

// A higher cut makes a large set smaller and quicker to check, but takes longer to set up.
pub fn cut_for(region: Region, state_count: Int) -> Int {
  var cut = 0, worthwhile = 32
  while cut < min(region, max_cut) and worthwhile * 13 / 5 <= state_count {
    cut += 1
    worthwhile = worthwhile * 13 / 5  // There are this many times as many heads.
  }

  cut
}

pub fn Heads.new(sizes: [ByteCount], cut: Int) -> Heads {
  require 0 <= cut <= max_cut
  claim result.cut == cut

  heaps = list_heads(sizes, cut)
  if heaps.size > max_heads { panic("there are too many heads") }
  var numbers = List.filled(3.pow(cut), unlisted), ends = List.filled(heaps.size, left_over)
  for number, head in heaps {
    if not is_in_place(heaps, number, cut) { panic("the heads are listed wrongly") }
    if numbers[code_of(head)] == unlisted {
      numbers[code_of(head)] = u32(number)
      ends[number] = u8(head.used.bit_width())
    }
  }

  Heads { cut, heaps, numbers, ends }
}

// Nothing is proved about this list, so `Heads.new` checks it.
fn list_heads(sizes: [ByteCount], cut: Int) -> List<Heap> {
  // The second half is for the heads that have a block of some other size.
  half = (cut + 1) * (cut + 1)
  var classes = List.filled(2 * half, List<Heap>())
  is_listed = List.filled_by(cut + 1, size => size > 0 and sizes.has(size))
  each_head(heap.empty, 0, cut, is_listed, false, (head, is_foreign) => {
    classes[Int(is_foreign) * half + head.live_bytes() * (cut + 1) + head.block_count()].push(head)
  })

  var heaps = List<Heap>()
  heaps.reserve(classes.sum(class => class.size.round_up(group_size)))
  for class in classes {
    heaps.extend(class)
    if class.last() is some(last) { heaps.grow_to(heaps.size.round_up(group_size), last) }
  }

  heaps
}

// Visits each head that's made by adding blocks to `upper` below the `taken` bytes at its top.
// Heads that differ only in their lowest bytes come together, as they do in a certificate.
fn each_head(
  upper: Heap,
  taken: Int,
  cut: Int,
  is_listed: [Bool],
  is_foreign: Bool,
  visit: fn(Heap, Bool),
) {
  visit(upper, is_foreign)
  for end in 1..=cut - taken {
    for size in 1..=end {
      start = end - size
      each_head(
        upper.with_block(start, size),
        cut - start,
        cut,
        is_listed,
        is_foreign or not is_listed[size],
        visit,
      )
    }
  }
}

// Returns the number of a heap's head, and its tail.
pub inline fn Heads.split(self, state: Heap) -> (Int, Heap) {
  claim result.0 >= 0
  claim if state.is_drawable() and result.0 < max_heads { @joins(result.1, result.0, state) }

  below = head_bytes(state, @cut)
  head = Heap { used: state.used & below, starts: state.starts & below }
  (@number_of(head), Heap { used: state.used & ~below, starts: state.starts & ~below })
}

// The head ends at the last address, up to the cut, that doesn't continue a block.
inline fn head_bytes(state: Heap, cut: Int) -> u64 {
  require 0 <= cut <= max_cut
  claim if state.is_drawable() {
    is_head(Heap { used: state.used & result, starts: state.starts & result }, cut)
  } by bits

  boundaries = (~state.used | state.starts) & ((u64(2) << cut) - 1)
  u64.max_value() >> 1 >> (boundaries | 1).leading_zeros()
}

pub inline fn Heads.number_of(self, head: Heap) -> Int {
  claim result == unlisted or 0 <= result < @heaps.size
  claim if is_head(head, @cut) and result < @heaps.size { @heaps[result] == head }

  number = @numbers[code_of(head)]
  proof if is_head(head, @cut) and number < @heaps.size { codes_differ(head, @heaps[number], @cut) }

  number
}

// Returns a bit for each number in the group that `goes_with` the tail.
pub inline fn Heads.going_with(self, tail: Heap, index: u16) -> u64 {
  claim result == 0 or group_size * (index + 1) <= @heaps.size
  claim every lane in 0..64 {
    if has_bit(result, lane) { @goes_with(tail, group_size * index + lane) }
  }

  if not is_tail(tail, @cut) { return 0 }
  first = u8(tail.used.trailing_zeros())
  ends = @ends.chunk(index, group_size)
  members = masks.bitmask_x64(lane => ends[lane] <= first)
  prove every lane in 0..64 {
    if has_bit(members, lane) { @goes_with(tail, group_size * index + lane) }
  } by {
    halves.ends_before_tail(@heaps[group_size * index + lane], tail)
  }

  members
}

// The tail and the head with this number make up the state.
pub spec fn Heads.joins(self, tail: Heap, number: Int, state: Heap) -> Bool {
  0 <= number < @heaps.size and tail.with_blocks_of(@heaps[number]) == state
}

// The number isn't left over, the tail is one, and they don't overlap.
pub spec fn Heads.goes_with(self, tail: Heap, number: Int) -> Bool {
  0 <= number < @heaps.size
    and @ends[number] != left_over
    and is_tail(tail, @cut)
    and is_below(@heaps[number], tail)
}

// So a state is in a set at most once.
pub proof fn splits_one_way(
  numbering: Heads,
  state: Heap,
  tail: Heap,
  number: Int,
  other_tail: Heap,
  other: Int,
) {
  require numbering.goes_with(tail, number), numbering.joins(tail, number, state)
  require numbering.goes_with(other_tail, other), numbering.joins(other_tail, other, state)
  claim tail == other_tail and number == other

  head_is_found(numbering.heaps[number], tail, numbering.cut)
  head_is_found(numbering.heaps[other], other_tail, numbering.cut)
}

proof fn head_is_found(head: Heap, tail: Heap, cut: Int) {
  require 0 <= cut <= max_cut, is_head(head, cut), is_tail(tail, cut), is_below(head, tail)

  spec state = tail.with_blocks_of(head)
  spec below = head_bytes(state, cut)
  claim head == Heap { used: state.used & below, starts: state.starts & below } by bits
  claim tail == Heap { used: state.used & ~below, starts: state.starts & ~below } by bits
}

// Reads a head as a number in base 3, with a digit for each byte.
inline fn code_of(head: Heap) -> Int {
  Int(in_base_3[Int(head.used % pattern_count)]) + in_base_3[Int(head.starts % pattern_count)]
}

const in_base_3: [u32; pattern_count] = {
  var values = [u32(0); pattern_count]
  for bits in 1..pattern_count { values[bits] = 3 * values[bits / 2] + u32(bits % 2) }
  values
}

proof fn codes_differ(a: Heap, b: Heap, cut: Int) {
  require 0 <= cut <= max_cut, is_head(a, cut), is_head(b, cut), code_of(a) == code_of(b)
  claim a == b

  prove a.used < pattern_count and a.starts < pattern_count and a.starts & ~a.used == 0 by bits
  prove b.used < pattern_count and b.starts < pattern_count and b.starts & ~b.used == 0 by bits

  digits_differ(a.used, a.starts, b.used, b.starts)
}

proof fn digits_differ(used: u64, starts: u64, other_used: u64, other_starts: u64) {
  require used < pattern_count, starts < pattern_count, starts & ~used == 0
  require other_used < pattern_count, other_starts < pattern_count, other_starts & ~other_used == 0
  require in_base_3[used] + in_base_3[starts] == in_base_3[other_used] + in_base_3[other_starts]
  claim used == other_used and starts == other_starts
  decreases used + other_used

  if used + other_used > 0 {
    last_digit(used)
    last_digit(starts)
    last_digit(other_used)
    last_digit(other_starts)
    prove starts % 2 <= used % 2 and (starts / 2) & ~(used / 2) == 0 by bits
    prove other_starts % 2 <= other_used % 2 and (other_starts / 2) & ~(other_used / 2) == 0 by bits
    digits_differ(used / 2, starts / 2, other_used / 2, other_starts / 2)
  }
}

proof fn last_digit(bits: u64) {
  require bits < pattern_count
  claim in_base_3[bits] == 3 * in_base_3[bits / 2] + bits % 2 by bits
}
