// Checks the evidence that a region is safe under a policy, which is a set that's closed as
// closure.stet defines it. It takes 64 tails at a time, and doesn't say what's wrong with a set.
//
// A move among a tail's blocks keeps the head, so it's checked for a group of heads with one
// instruction. A move among a head's blocks keeps the tail, so once the bits have been transposed,
// it's checked for 64 tails with one instruction.
import parallel
import ./bits
import ./closure { is_safe, play }
import ./exits { Exits, is_followed, way_for, way_of }
import ./halves { best_of_three, is_below }
import ./head_moves { HeadMoves, Request, leads_to }
import ./heads { Heads, group_size, max_cut, max_heads }
import ./heap { Heap, Outcome }
import ./holders { Holders, Tail }
import ./offers { Mask, Offers, first_address }
import ./problem { ByteCount, Move, Policy, Region, Workload }
import ./state_set { Group, StateSet, have, is_in_order }

part proofs/bulk_closure

// `sizes` are those that are ever legal, and `moves` has the groups of heads that are in the set.
type Checker {
  workload: read Workload,
  policy: Policy,
  region: Region,
  set: read StateSet,
  sizes: List<ByteCount>,
  moves: List<HeadMoves>,
}

pub fn is_closed(workload: Workload, policy: Policy, region: Region, set: StateSet) -> Bool {
  require set.heads.cut <= region
  claim if result { is_closed_set(workload, policy, region, set) }
  claim if result { is_safe(workload, policy, region) }
  claim if result {
    every tail, _ in set.tails { tail.used >> region == 0 }
  }

  if not has_empty_heap(set) { return false }
  var sizes = workload.sizes.filter(size => size <= workload.ceiling).sorted()
  sizes.dedup()
  if sizes.any(size => size > region) { return false }

  checker = Checker { workload, policy, region, set, sizes, moves: moves_in(set, policy, sizes) }
  tails = tails_of(set)
  if tails.any(tail => tail.blocks.used >> region != 0) { return false }
  if not checker.all_stay_inside(tails) { return false }

  proof checker_is_right(checker, tails)
  proof closed_is_safe(workload, policy, region, set)
  true
}

// The empty heap is in the set, and no legal move from a state in it fails or leaves it.
pub spec fn is_closed_set(
  workload: Workload,
  policy: Policy,
  region: Region,
  set: StateSet,
) -> Bool {
  set.has(heap.empty) and every state: Heap {
    if set.has(state) {
      every move: Move { is_within(set, state.after(move, workload, policy, region)) }
    }
  }
}

spec fn is_within(set: StateSet, outcome: Outcome) -> Bool {
  outcome is :illegal or (outcome is :done(next) and set.has(next))
}

fn has_empty_heap(set: StateSet) -> Bool {
  claim if result { set.has(heap.empty) }

  first = Group { index: 0, members: 1 }
  if not set.covers(heap.empty, [first], group => group.members) { return false }
  set.heads.heaps[0] == heap.empty
}

fn moves_in(set: StateSet, policy: Policy, sizes: [ByteCount]) -> List<HeadMoves> {
  claim every _, groups in set.tails {
    every group in groups {
      group.index < result.size
        and result[group.index].describes(set.heads, group.index, policy, sizes)
    }
  }

  var is_present = List.filled(set.heads.heaps.size / group_size, false)
  for _, groups in set.tails {
    invariant every tail, done in set.tails {
      _rest.has(tail)
        or every group in done { group.index < is_present.size and is_present[group.index] }
    }

    spec before = is_present
    for next, group in groups {
      invariant is_present.size == before.size and every index in 0..before.size {
        if before[index] { is_present[index] }
      }

      invariant every done in 0..next {
        groups[done].index < is_present.size and is_present[groups[done].index]
      }

      is_present[group.index] = true
    }
  }

  parallel.filled_by(is_present.size, index => {
    if is_present[index] { HeadMoves.of(set.heads, index, policy, sizes) } else { HeadMoves {} }
  })
}

// Tails that have as many heads go together, so that few of the transposed bits are wasted.
fn tails_of(set: StateSet) -> List<Tail> {
  claim every tail in result { is_listed(set, tail) }
  claim every blocks, _ in set.tails {
    any tail in result { tail.blocks == blocks }
  }

  var tails = set.tails.map((blocks, groups) => Tail { blocks, groups })
  tails.sort_by_int(tail => -Int(tail.groups[tail.groups.size - 1].index))
  tails
}

fn Checker.all_stay_inside(self, tails: [Tail]) -> Bool {
  proved require every tail in tails { @knows(tail) }
  claim if result {
    every tail in tails { @keeps_inside(tail) }
  }

  verdicts = parallel.filled_by(
    tails.size.ceil_div(64),
    k => @stays_inside(tails[64 * k..min(64 * k + 64, tails.size)]),
  )
  if verdicts.has(false) { return false }
  prove every n, tail in tails { @keeps_inside(tail) } by { prove verdicts[n / 64] }

  true
}

// Says whether every legal move from these tails' states leads to a state in the set.
simd fn Checker.stays_inside(self, tails: [Tail]) -> Bool {
  proved require every tail in tails { @knows(tail) }
  claim if result {
    every tail in tails { @keeps_inside(tail) }
  }

  holders = Holders.of(tails)
  if not @head_frees_stay(holders) { return false }
  for nth in 0..@sizes.size {
    invariant every done in 0..nth {
      every tail in tails { @keeps_requests(tail, @sizes[done]) }
    }

    if not @requests_stay(tails, nth, holders) { return false }
  }

  if not tails.all(tail => @tail_frees_stay(tail)) { return false }
  prove every n, tail in tails { @keeps_frees(tail) } by { frees_stay(self, tail, n, holders) }
  true
}

fn Checker.tail_frees_stay(self, tail: Tail) -> Bool {
  claim if result { @keeps_tail_frees(tail, 0) }

  var starts = tail.blocks.starts
  while starts != 0 {
    invariant @keeps_tail_frees(tail, starts)

    freed = tail.blocks.without_block(starts.trailing_zeros())
    if not @set.covers(freed, tail.groups, group => group.members) { return false }
    proof bits.of_lowest_cleared(starts)
    starts &= starts - 1
  }

  true
}

inline fn Checker.head_frees_stay(self, holders: Holders) -> Bool {
  claim if result { @keeps_head_frees(holders) }

  for index in holders.present {
    for freed in @moves[index].frees {
      if not heads_stay(holders, index, freed) { return false }
    }
  }

  true
}

// Says whether each tail that has one of a group's heads has the head that it leads to.
inline fn heads_stay(holders: Holders, index: Int, next: [u32; group_size]) -> Bool {
  claim if result { leads_within(holders, index, next) }

  holding = holders.masks.chunk(index, group_size)
  var leaks: Mask = 0
  for lane in 0..group_size { leaks |= holding[lane] & ~holders.of_head(next[lane]) }

  leaks == 0
}

inline fn Checker.requests_stay(self, tails: [Tail], nth: Int, holders: Holders) -> Bool {
  proved require 0 <= nth < @sizes.size
  proved require every n, tail in tails { @knows(tail) and holders.describes(n, tail.groups) }
  claim if result {
    every tail in tails { @keeps_requests(tail, @sizes[nth]) }
  }

  size = @sizes[nth]
  offers =
    Offers.of(tails.map(tail => tail.blocks), size, @workload, @policy, @region, @set.heads.cut)
  exits = Exits.of(@moves, nth, offers, holders) else return false
  for n, tail in tails {
    if not @exits_stay(tail, n, size, offers, exits) { return false }
    prove every number in 0..max_heads {
      if have(tail.groups, number) { @keeps_move(tail, number, :allocate(size)) }
    } by {
      request_stays(self, tail, n, number, nth, offers, holders, exits)
    }
  }

  true
}

inline fn Checker.exits_stay(
  self,
  tail: Tail,
  n: Int,
  size: ByteCount,
  offers: Offers,
  exits: Exits,
) -> Bool {
  require 0 <= n < 64
  proved require is_in_order(tail.groups)
  claim if result { @keeps_upper(tail, n, size, offers, exits) }
  claim if result {
    every end in 0..max_cut + 1 { @keeps_crossing(tail, n, size, end, exits) }
  }

  squares = exits.squares[..]
  groups = tail.groups[..tail.groups.partition_point(group => group.index < squares.size)]

  if (exits.takers.upper >> n) & 1 == 1 {
    (start, _) = offers.uppers[n] else return false  // The request finds no room.
    next = tail.blocks.with_block(start, size)
    if not @set.covers(next, groups, group => squares[group.index].upper[n]) { return false }
  }

  for end, takers in exits.takers.crossing {
    if (takers >> n) & 1 == 0 { continue }
    is_covered = @set.covers(tail.blocks.with_block(end, size), groups, group => {
      squares[group.index].crossing[n] & @moves[group.index].ending_at[end]
    })

    if not is_covered { return false }
  }

  true
}
