// Decides what closure.stet does, for 64 tails at a time. It only says whether the set is closed.
//
// A move among a tail's blocks keeps the head, so it's checked for a group of heads with one
// instruction. A move among a head's blocks keeps the tail, so once the bits have been transposed,
// it's checked for 64 tails with one instruction.
import parallel
import ./exits { Exits }
import ./head_moves { HeadMoves }
import ./heads { group_size }
import ./heap { Heap }
import ./holders { Holders, Tail }
import ./offers { Mask, Offers }
import ./problem { ByteCount, Problem, Region }
import ./state_set { Group, StateSet }

// `sizes` are those that are ever legal, and `moves` has the groups of heads that are in the set.
type Checker {
  problem: read Problem,
  region: Region,
  set: read StateSet,
  sizes: List<ByteCount>,
  moves: List<HeadMoves>,
}

pub fn is_closed(problem: Problem, region: Region, set: StateSet) -> Bool {
  require set.heads.cut <= region

  if not set.covers(heap.empty, [Group { index: 0, members: 1 }], group => group.members) {
    return false
  }

  var sizes = problem.sizes.filter(size => size <= problem.ceiling).sorted()
  sizes.dedup()
  if sizes.any(size => size > region) { return false }

  var is_present = List.filled(set.heads.heaps.size / group_size, false), tails = List<Tail>()
  for blocks, groups in set.tails {
    if blocks.used >> region != 0 { return false }
    for group in groups { is_present[group.index] = true }
    tails.push(Tail { blocks, groups })
  }

  moves = parallel.filled_by(is_present.size, index => {
    if is_present[index] {
      HeadMoves.of(set.heads, index, problem.policy, sizes)
    } else {
      HeadMoves {}
    }
  })

  // Tails that have as many heads go together, so that few of the transposed bits are wasted.
  tails.sort_by_int(tail => -Int(tail.groups[tail.groups.size - 1].index))
  checker = Checker { problem, region, set, sizes, moves }
  parallel.find_where(tails.chunks(64).list(), together => not checker.stays_inside(together))
    is none
}

// Says whether every legal move from these tails' states leads to a state in the set.
simd fn Checker.stays_inside(self, tails: [Tail]) -> Bool {
  holders = Holders.of(tails)
  if not @head_frees_stay(holders) { return false }
  for nth in 0..@sizes.size {
    if not @requests_stay(tails, nth, holders) { return false }
  }

  tails.all(tail => @tail_frees_stay(tail))
}

fn Checker.tail_frees_stay(self, tail: Tail) -> Bool {
  var starts = tail.blocks.starts
  while starts != 0 {
    freed = tail.blocks.without_block(starts.trailing_zeros())
    if not @set.covers(freed, tail.groups, group => group.members) { return false }
    starts &= starts - 1
  }

  true
}

inline fn Checker.head_frees_stay(self, holders: Holders) -> Bool {
  var leaks: Mask = 0
  for index in holders.present {
    holding = holders.masks.chunk(index, group_size)
    for freed in @moves[index].frees {
      for lane in 0..group_size { leaks |= holding[lane] & ~holders.of_head(freed[lane]) }
    }
  }

  leaks == 0
}

inline fn Checker.requests_stay(self, tails: [Tail], nth: Int, holders: Holders) -> Bool {
  size = @sizes[nth]
  offers = Offers.of(tails.map(tail => tail.blocks), size, @problem, @region, @set.heads.cut)
  exits = Exits.of(@moves, nth, offers, holders) else return false
  for n, tail in tails {
    if not @exits_stay(tail, n, size, offers, exits) { return false }
  }

  true
}

inline fn Checker.exits_stay(
  self,
  tail: Tail,
  n: Int,
  size: ByteCount,
  offers: Offers,
  exits: Exits,
) -> Bool {
  squares = exits.squares[..]
  groups = tail.groups[..tail.groups.partition_point(group => group.index < squares.size)]
  if (exits.takers.upper >> n) & 1 == 1 {
    (start, _) = offers.uppers[n] else return false  // The request finds no room.
    next = tail.blocks.with_block(start, size)
    if not @set.covers(next, groups, group => squares[group.index].upper[n]) { return false }
  }

  for end, takers in exits.takers.crossing {
    if (takers >> n) & 1 == 0 { continue }
    is_covered = @set.covers(tail.blocks.with_block(end, size), groups, group => {
      squares[group.index].crossing[n] & @moves[group.index].ending_at[end]
    })

    if not is_covered { return false }
  }

  true
}
