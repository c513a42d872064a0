// Why a heap's moves can be worked out from its head and its tail separately. Most of it is proof.
import ./heap { Heap, has_room, is_choice, is_gap, is_vacant, prefers, rank }
import ./problem { ByteCount, Policy, Region, Workload }

// The head's blocks are all below the tail's.
pub spec fn is_below(head: Heap, tail: Heap) -> Bool {
  opaque

  head.is_drawable() and tail.is_drawable() and head.used & (tail.used | (0 -% tail.used)) == 0
}

pub proof fn ends_before_tail(head: Heap, tail: Heap) {
  require head.is_drawable(), tail.is_drawable()
  claim is_below(head, tail) == (head.used.bit_width() <= tail.used.trailing_zeros()) by bits
}

pub proof fn live_bytes_add_up(head: Heap, tail: Heap) {
  require is_below(head, tail)
  claim tail.with_blocks_of(head).live_bytes() == tail.live_bytes() + head.live_bytes() by bits
}

// A block is freed from the head or from the tail, and the other stays as it is.
pub proof fn frees_in_one_half(head: Heap, tail: Heap, address: Int) {
  require is_below(head, tail), 0 <= address < 64

  spec whole = tail.with_blocks_of(head)
  claim whole.is_start(address) == (head.is_start(address) or tail.is_start(address)) by bits
  claim if head.is_start(address) {
    whole.without_block(address) == tail.with_blocks_of(head.without_block(address))
  }

  claim if tail.is_start(address) {
    whole.without_block(address) == tail.without_block(address).with_blocks_of(head)
  }

  first = u64(1) <<% address
  prove head.is_start(address) == (head.starts & first != 0) by bits
  prove tail.is_start(address) == (tail.starts & first != 0) by bits
  frees_from_bit(head, tail, first)
}

proof fn frees_from_bit(head: Heap, tail: Heap, first: u64) {
  require is_below(head, tail), first & (first -% 1) == 0

  spec freed = tail.with_blocks_of(head).without_block_from(first)
  claim if head.starts & first != 0 {
    freed == tail.with_blocks_of(head.without_block_from(first))
  } by bits

  claim if tail.starts & first != 0 {
    freed == tail.without_block_from(first).with_blocks_of(head)
  } by bits
}

// The tail, with every byte below its first block taken.
pub fn filled_below(tail: Heap, first: Int) -> Heap {
  require 0 <= first < 64

  Heap { ..tail, used: tail.used | ((u64(1) <<% first) -% 1) }
}

// `gap` has the address and the size of the gap that the policy takes, or is none if none fits.
pub spec fn is_chosen(
  gap: (Int, Int)?,
  state: Heap,
  size: Int,
  policy: Policy,
  region: Int,
) -> Bool {
  match gap {
    some((start, length)) => is_choice(state, size, policy, region, start, start + length)
    none => not has_room(state, size, region)
  }
}

// Says where a heap's bytes come from, given where its head ends and where its tail begins.
spec fn is_made_of(
  whole: Heap,
  head: Heap,
  filled: Heap,
  end: Int,
  first: Int,
  region: Int,
) -> Bool {
  0 <= end <= first <= region <= 63
    and (every i in 0..64 {
      if i < end { whole.is_used(i) == head.is_used(i) }
    })
    and (every i in 0..64 {
      if end <= i < first { not whole.is_used(i) }
    })
    and (every i in 0..64 { filled.is_used(i) == (i < first or whole.is_used(i)) })
    and (end == 0 or head.is_used(end - 1))
    and (first == region or whole.is_used(first))
}

proof fn bytes_of_whole(head: Heap, tail: Heap, region: Region) {
  spec whole = tail.with_blocks_of(head)
  spec end = head.used.bit_width()
  spec first = min(tail.used.trailing_zeros(), region)

  require is_below(head, tail), end <= region

  claim is_made_of(whole, head, filled_below(tail, first), end, first, region)

  prove end <= first by bits
  prove every i in 0..64 {
    if i < end { whole.is_used(i) == head.is_used(i) }
  } by bits

  prove every i in 0..64 {
    filled_below(tail, first).is_used(i) == (i < first or whole.is_used(i))
  } by bits
}

// Each gap is an inner one, the middle one or an upper one.
proof fn three_kinds_of_gap(
  whole: Heap,
  head: Heap,
  filled: Heap,
  end: Int,
  first: Int,
  region: Int,
  from: Int,
  to: Int,
) {
  require is_made_of(whole, head, filled, end, first, region), from < to
  claim if is_gap(head, from, to, end) { to < end and is_gap(whole, from, to, region) }
  claim if from == end and to == first { is_gap(whole, from, to, region) }
  claim if is_gap(filled, from, to, region) { first < from and is_gap(whole, from, to, region) }
  claim if is_gap(whole, from, to, region) {
    is_gap(head, from, to, end) or (from == end and to == first) or is_gap(filled, from, to, region)
  }

  if is_gap(filled, from, to, region) { prove not filled.is_used(from) }
}

proof fn chosen_is_ahead(
  gap: (Int, Int)?,
  state: Heap,
  size: ByteCount,
  policy: Policy,
  region: Int,
  from: Int,
  to: Int,
) {
  require is_chosen(gap, state, size, policy, region)
  require is_gap(state, from, to, region), to - from >= size
  claim gap is some((start, length))
    and rank(policy, start, start + length) <= rank(policy, from, to)
}

pub fn size_of(gap: (Int, Int)?) -> Int {
  if gap is some((_, size)) { size } else { 0 }
}

// Says whether the policy takes a gap ahead of a later one. A size of 0 means that there's none.
pub spec fn is_ahead(policy: Policy, size: Int, earlier: Int, later: Int) -> Bool {
  earlier >= size and (later == 0 or not prefers(policy, later, earlier))
}

pub spec fn best_of_three(
  policy: Policy,
  size: Int,
  inner: (Int, Int)?,
  middle: (Int, Int),
  upper: (Int, Int)?,
) -> (Int, Int)? {
  later = if is_ahead(policy, size, middle.1, size_of(upper)) { some(middle) } else { upper }
  if is_ahead(policy, size, size_of(inner), size_of(later)) { inner } else { later }
}

pub proof fn chooses_best_of_three(
  head: Heap,
  tail: Heap,
  size: ByteCount,
  policy: Policy,
  region: Region,
  inner: (Int, Int)?,
  upper: (Int, Int)?,
) {
  spec end = head.used.bit_width()
  spec first = min(tail.used.trailing_zeros(), region)

  require is_below(head, tail), end <= region
  require is_chosen(inner, head, size, policy, end)
  require is_chosen(upper, filled_below(tail, first), size, policy, region)

  spec best = best_of_three(policy, size, inner, (end, first - end), upper)
  claim if best is not none {
    is_chosen(best, tail.with_blocks_of(head), size, policy, region)
  }

  whole = tail.with_blocks_of(head)
  filled = filled_below(tail, first)
  bytes_of_whole(head, tail, region)
  if inner is some((start, length)) {
    three_kinds_of_gap(whole, head, filled, end, first, region, start, start + length)
  }

  if upper is some((start, length)) {
    three_kinds_of_gap(whole, head, filled, end, first, region, start, start + length)
  }

  if best is some((start, length)) {
    prove every from in 0..region {
      every to in from + size..region + 1 {
        if is_gap(whole, from, to, region) {
          rank(policy, start, start + length) <= rank(policy, from, to)
        }
      }
    } by {
      // Any other gap is one of the three kinds, and is behind the best of its kind.
      three_kinds_of_gap(whole, head, filled, end, first, region, from, to)
      if is_gap(head, from, to, end) { chosen_is_ahead(inner, head, size, policy, end, from, to) }
      if is_gap(filled, from, to, region) {
        chosen_is_ahead(upper, filled, size, policy, region, from, to)
      }
    }
  }
}

// A request that's legal puts its block at the start of the chosen gap.
pub proof fn takes_chosen_gap(
  state: Heap,
  size: ByteCount,
  workload: Workload,
  policy: Policy,
  region: Region,
  gap: (Int, Int),
) {
  require is_chosen(gap, state, size, policy, region)

  spec outcome = state.after(:allocate(size), workload, policy, region)
  claim outcome is :illegal or outcome == :done(state.with_block(gap.0, size))

  prove state.place(size, policy, region) == gap.0
}
