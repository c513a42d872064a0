// What each move does to a group of heads, worked out by the rules in heap.stet.
import masks
import ./halves { is_chosen }
import ./heads { Heads, group_size, is_head }
import ./heap { Heap, is_choice, is_gap }
import ./problem { ByteCount, Policy, Region }
import ./bits

// `inner_gap` is the size of the gap that the policy prefers below the head's last block, or 0 if
// none fits, and `inner` is the head that results. `appended` is the head with a block right after
// its last, if that's below the cut.
pub data Request { inner_gap: u8, inner_start: u8, inner: u32, appended: u32? }

pub data HeadMoves {
  live_bytes: Int = 0,
  ends: List<u8> = [],                  // for each head, the address after its last block
  ending_at: List<u64> = [],            // for each address up to the cut, a bit for each such head
  frees: List<[u32; group_size]> = [],  // for each block and each head, the head without that block
  requests: List<List<Request>> = [],   // for each size and each head
}

pub fn HeadMoves.of(numbering: Heads, index: Int, policy: Policy, sizes: [ByteCount]) -> HeadMoves {
  claim result.describes(numbering, index, policy, sizes)

  group = numbering.heaps.chunk(index, group_size)
  prove every lane in 0..group_size {
    is_head(group[lane], numbering.cut) and group[lane].live_bytes() == group[0].live_bytes()
  }

  ends = group.map(head => u8(head.used.bit_width()))
  moves = HeadMoves {
    live_bytes: group[0].live_bytes(),
    ends,
    ending_at: List.filled_by(
      numbering.cut + 1,
      end => masks.bitmask_x64(lane => ends[lane] == end),
    ),
    frees: frees_of(numbering, group),
    requests: sizes.map(size => requests_of(numbering, group, size, policy)),
  }

  prove every lane in 0..group_size {
    moves.describes_head(numbering, lane, group[lane], policy, sizes)
  } by {
    ends_by_cut(group[lane], numbering.cut)
  }

  moves
}

fn frees_of(numbering: Heads, group: [Heap]) -> List<[u32; group_size]> {
  require group.size == group_size
  proved require every head in group { is_head(head, numbering.cut) }
  claim every lane, head in group { has_frees(result, numbering, lane, head, 0) }

  var frees = List.filled(group[0].block_count(), [u32(0); group_size])
  for lane, head in group {
    invariant every done in 0..lane { has_frees(frees, numbering, done, group[done], 0) }

    spec before = frees
    var starts = head.starts, block = 0
    while starts != 0 {
      invariant every k in 0..frees.size {
        every done in 0..lane { frees[k][done] == before[k][done] }
      }

      invariant has_frees(frees[..block], numbering, lane, head, starts)

      address = starts.trailing_zeros()
      proof bits.of_lowest_cleared(starts)
      proof stays_a_head(head, u64(1) << address, numbering.cut)
      frees[block][lane] = u32(numbering.number_of(head.without_block(address)))
      block += 1
      starts &= starts - 1
    }
  }

  frees
}

fn requests_of(numbering: Heads, group: [Heap], size: ByteCount, policy: Policy) -> List<Request> {
  proved require every head in group { is_head(head, numbering.cut) }
  claim result.size == group.size
  claim every lane, head in group { result[lane].describes(numbering, head, size, policy) }

  group.map(head => request(numbering, head, size, policy))
}

fn request(numbering: Heads, head: Heap, size: ByteCount, policy: Policy) -> Request {
  proved require is_head(head, numbering.cut)
  claim result.describes(numbering, head, size, policy)

  end = head.used.bit_width()
  proof ends_by_cut(head, numbering.cut)
  appended = if size <= numbering.cut - end {
    proof grows_a_head(head, end, size, numbering.cut)
    u32(numbering.number_of(head.with_block(end, size)))
  } else {
    none
  }

  proof heap.room_is_free(head, size, end)
  if end > head.live_bytes() and chosen_gap(head, size, policy, end) is some((start, gap)) {
    return Request {
      inner_gap: u8(gap),
      inner_start: u8(start),
      inner: u32(numbering.number_of(head.with_block(start, size))),
      appended,
    }
  }

  Request { inner_gap: 0, inner_start: 0, inner: 0, appended }
}

// Returns the address and the size of the gap that the policy takes.
pub fn chosen_gap(state: Heap, size: ByteCount, policy: Policy, region: Region) -> (Int, Int)? {
  proved require state.used >> region == 0
  claim is_chosen(result, state, size, policy, region)
  claim if result is some((start, gap)) { 0 <= start and size <= gap <= region - start }

  proof heap.room_is_free(state, size, region)
  if size > region - state.live_bytes() { return none }
  start = try state.place(size, policy, region)
  gap = min((state.used >> start).trailing_zeros(), region - start)
  prove every end in 0..=region {
    if is_gap(state, start, end, region) { end == start + gap }
  } by {
    measures_gap(state, start, region)
  }

  (start, gap)
}

// The rest of this file has the words that the claims use, and their lemmas.

pub spec fn HeadMoves.describes(
  self,
  numbering: Heads,
  index: Int,
  policy: Policy,
  sizes: [ByteCount],
) -> Bool {
  0 <= index and group_size * (index + 1) <= numbering.heaps.size and every lane in 0..group_size {
    @describes_head(numbering, lane, numbering.heaps[group_size * index + lane], policy, sizes)
  }
}

pub spec fn HeadMoves.describes_head(
  self,
  numbering: Heads,
  lane: Int,
  head: Heap,
  policy: Policy,
  sizes: [ByteCount],
) -> Bool {
  opaque

  end = head.used.bit_width()
  0 <= lane < group_size
    and @live_bytes == head.live_bytes()
    and @live_bytes <= end <= numbering.cut
    and @ends.size == group_size
    and @ends[lane] == end
    and end < @ending_at.size
    and has_bit(@ending_at[end], lane)
    and has_frees(@frees, numbering, lane, head, 0)
    and @requests.size == sizes.size
    and every nth, requests in @requests {
      requests.size == group_size and requests[lane].describes(numbering, head, sizes[nth], policy)
    }
}

pub spec fn Request.describes(
  self,
  numbering: Heads,
  head: Heap,
  size: ByteCount,
  policy: Policy,
) -> Bool {
  opaque

  end = head.used.bit_width()
  is_chosen(@inner_choice(), head, size, policy, end)
    and (@inner_gap == 0
      or (@inner_gap < end
        and size <= @inner_gap <= 64 - @inner_start
        and leads_to(numbering, @inner, head.with_block(@inner_start, size))))
    and if @appended is some(number) {
      end + size <= 64 and leads_to(numbering, number, head.with_block(end, size))
    }
}

pub spec fn Request.inner_choice(self) -> (Int, Int)? {
  if @inner_gap == 0 { none } else { (Int(@inner_start), Int(@inner_gap)) }
}

// The lane has the result of freeing each of the head's blocks, but for those that start in `left`.
pub spec fn has_frees(
  frees: [[u32; group_size]],
  numbering: Heads,
  lane: Int,
  head: Heap,
  left: u64,
) -> Bool {
  require 0 <= lane < group_size

  every address in 0..64 {
    if head.is_start(address) and not has_bit(left, address) {
      any block in 0..frees.size {
        leads_to(numbering, frees[block][lane], head.without_block(address))
      }
    }
  }
}

// The number is the head's, unless it's beyond them all, so that no set has it.
pub spec fn leads_to(numbering: Heads, number: u32, head: Heap) -> Bool {
  number >= numbering.heaps.size or numbering.heaps[number] == head
}

proof fn ends_by_cut(head: Heap, cut: Int) {
  require 0 <= cut <= heads.max_cut, is_head(head, cut)

  spec end = head.used.bit_width()
  claim head.live_bytes() <= end <= cut and head.used >> end == 0 by bits
  claim end == 0 or head.is_used(end - 1) by bits
}

proof fn stays_a_head(head: Heap, first: u64, cut: Int) {
  require 0 <= cut <= heads.max_cut, is_head(head, cut), first & (first -% 1) == 0
  claim is_head(head.without_block_from(first), cut) by bits
}

proof fn grows_a_head(head: Heap, start: Int, size: ByteCount, cut: Int) {
  require 0 <= cut <= heads.max_cut,
    is_head(head, cut),
    0 <= start <= heads.max_cut,
    size <= heads.max_cut,
    start + size <= cut
  claim is_head(head.with_block(start, size), cut) by bits
}

proof fn measures_gap(state: Heap, start: Int, region: Region) {
  require 0 <= start < 64

  spec end = start + (state.used >> start).trailing_zeros()
  claim every i in 0..64 {
    if start <= i < end { not state.is_used(i) }
  } by bits

  claim end >= 64 or state.is_used(end) by bits
}
