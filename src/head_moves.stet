// What each move does to a group of heads, worked out by the rules in heap.stet.
import ./heads { Heads, group_size }
import ./heap { Heap }
import ./problem { ByteCount, Policy, Problem, Region, max_region }

// `inner_gap` is the size of the gap that the policy prefers below the head's last block, or 0 if
// none fits, and `inner` is the head that results. `appended` is the head with a block right after
// its last, if that's below the cut.
pub data Request { inner_gap: u8, inner: u32, appended: u32? }

// Each list goes through the heads in order.
pub data HeadMoves {
  live_bytes: Int = 0,
  ends: List<u8> = [],                 // the address after the last block
  ending_at: List<u64> = [],           // for each address up to the cut, a bit for each such head
  frees: List<u32> = [],               // the heads that they lead to, equally many for each
  requests: List<List<Request>> = [],  // for each size
}

pub fn HeadMoves.of(
  numbering: Heads,
  index: Int,
  problem: Problem,
  sizes: [ByteCount],
) -> HeadMoves {
  // The group's first head stands in for the numbers that are left over.
  group = numbering.heaps.chunk(index, group_size)
  members = group.map(head => if head == heap.empty { group[0] } else { head })
  var moves = HeadMoves {
    live_bytes: group[0].live_bytes(),
    ends: members.map(head => u8(head.used.bit_width())),
    ending_at: List.filled(numbering.cut + 1, u64(0)),
    requests: sizes.map(
      size => members.map(head => request(numbering, head, size, problem.policy))
    ),
  }

  for n, head in members {
    moves.ending_at[moves.ends[n]] |= u64(1) << n
    each_free(head, problem, freed => moves.frees.push(u32(numbering.number_of(freed))))
  }

  moves
}

fn request(numbering: Heads, head: Heap, size: ByteCount, policy: Policy) -> Request {
  end = head.used.bit_width()
  appended = if size <= numbering.cut - end {
    u32(numbering.number_of(head.with_block(end, size)))
  } else {
    none
  }

  if end > head.live_bytes() and chosen_gap(head, size, policy, end) is some((start, gap)) {
    return Request {
      inner_gap: u8(gap),
      inner: u32(numbering.number_of(head.with_block(start, size))),
      appended,
    }
  }

  Request { inner_gap: 0, inner: 0, appended }
}

// Returns the address and the size of the gap that the policy takes.
pub fn chosen_gap(state: Heap, size: ByteCount, policy: Policy, region: Region) -> (Int, Int)? {
  if size > region - state.live_bytes() { return none }
  start = try state.place(size, policy, region)
  (start, min((state.used >> start).trailing_zeros(), region - start))
}

pub fn each_free(state: Heap, problem: Problem, visit: fn(Heap)) {
  var starts = state.starts
  while starts != 0 {
    :done(freed) = state.after(:free(starts.trailing_zeros()), problem, max_region)
      else panic("a block can be freed")
    visit(freed)
    starts &= starts - 1
  }
}
