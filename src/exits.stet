// Follows a request for one size from each state of up to 64 tails.
//
// If the new block belongs to the head, the tail stays the same, so that's checked here. If it
// belongs to the tail, by crossing the cut or by going in an upper gap, it's noted as an exit.
import ./bits
import ./head_moves { HeadMoves, Request }
import ./heads { group_size, max_cut }
import ./holders { Holders }
import ./offers { Mask, Offers }
import ./transposing { transpose }

// For one group of heads, and each tail, the heads from which the request takes each kind of exit.
pub data Square { crossing: [u64; 64] = [0; 64], upper: [u64; 64] = [0; 64] }

// The tails that have any such head. Those that cross are listed by the address of the new block.
pub data Takers { crossing: [Mask; max_cut + 1] = [0; max_cut + 1], upper: Mask = 0 }

pub data Exits { squares: List<Square>, takers: Takers }

// Returns none if the request leads to a head that its tail doesn't have.
pub inline fn Exits.of(moves: [HeadMoves], nth: Int, offers: Offers, holders: Holders) -> Exits? {
  claim if result is some(exits) {
    every index in holders.present {
      0 <= index < moves.size and exits.follows(moves[index], index, nth, offers, holders)
    }
  }

  asking = holders.present.filter(index => offers.legal_with[moves[index].live_bytes] != 0)
  var exits = Exits {
    squares: List.filled((asking.last() else -1) + 1, Square {}),
    takers: Takers {},
  }

  for next, index in asking {
    invariant every done in 0..next {
      0 <= asking[done] < moves.size
        and exits.follows(moves[asking[done]], asking[done], nth, offers, holders)
    }

    if not follow(
      moves[index],
      index,
      nth,
      offers,
      holders,
      edit exits.squares[index],
      edit exits.takers,
    ) {
      return none
    }
  }

  prove every index in holders.present {
    0 <= index < moves.size and exits.follows(moves[index], index, nth, offers, holders)
  } by {
    cases asking.has(index)
  }

  exits
}

inline fn follow(
  moves: HeadMoves,
  index: Int,
  nth: Int,
  offers: Offers,
  holders: Holders,
  edit square: Square,
  edit takers: Takers,
) -> Bool {
  claim takers.includes(old takers)
  claim if result {
    every lane in 0..group_size {
      every n in 0..64 {
        is_followed(
          way_of(moves, index, nth, offers, holders, lane, n),
          n,
          holders,
          takers,
          has_bit(square.crossing[n], lane),
          has_bit(square.upper[n], lane),
        )
      }
    }
  }

  legal = offers.legal_with[moves.live_bytes]
  holding = holders.masks.chunk(index, group_size)
  requests = moves.requests[nth][..group_size]
  ends = moves.ends[..group_size]
  var leaks: Mask = 0
  for lane in 0..group_size {
    invariant if leaks == 0 {
      every done in 0..lane {
        every n in 0..64 {
          is_followed(
            way_of(moves, index, nth, offers, holders, done, n),
            n,
            holders,
            takers,
            has_bit(square.crossing[done], n),
            has_bit(square.upper[done], n),
          )
        }
      }
    }

    (request, end) = (requests[lane], ends[lane])
    (crossing, upper, leaked) =
      follow_head(holding[lane] & legal, request, end, offers, holders, edit takers)
    (square.crossing[lane], square.upper[lane]) = (crossing, upper)
    leaks |= leaked
    prove every n in 0..64 {
      way_of(moves, index, nth, offers, holders, lane, n)
        == if has_bit(holding[lane] & legal, n) {
          way_for(request, end, offers, n)
        } else {
          Way.not_asked
        }
    }
  }

  _ = transpose(edit square.crossing)
  _ = transpose(edit square.upper)
  leaks == 0
}

// Returns the tails whose new block crosses the cut, those that put it in an upper gap, and those
// that lack the head that it leads to.
inline fn follow_head(
  asked: Mask,
  request: Request,
  end: u8,
  offers: Offers,
  holders: Holders,
  edit takers: Takers,
) -> (Mask, Mask, Mask) {
  claim takers.includes(old takers)
  claim if result.2 == 0 {
    every n in 0..64 {
      if has_bit(asked, n) {
        is_followed(
          way_for(request, end, offers, n),
          n,
          holders,
          takers,
          has_bit(result.0, n),
          has_bit(result.1, n),
        )
      }
    }
  }

  (inner, middle, upper) = three_ways(
    asked,
    offers.choices[end].inner_if[request.inner_gap],
    offers.choices[end].otherwise_middle,
  )
  proof bits.of_or(takers.upper, upper)
  takers.upper |= upper
  proof bits.of_subset(inner, holders.of_head(request.inner))
  leaks = inner & ~holders.of_head(request.inner)
  if request.appended is some(appended) {
    return (0, upper, leaks | (middle & ~holders.of_head(appended)))
  }

  takers.crossing[end] |= middle
  (middle, upper, leaks)
}

inline fn three_ways(asked: Mask, first: Mask, second: Mask) -> (Mask, Mask, Mask) {
  claim every n in 0..64 {
    if has_bit(asked, n) {
      has_bit(
        if has_bit(first, n) { result.0 } else if has_bit(second, n) { result.1 } else { result.2 },
        n,
      )
    }
  } by bits

  (asked & first, asked & ~first & second, asked & ~first & ~second)
}

// The rest of this file has the words that the claims use.

// What the tables say that the request does to one state.
pub spec type Way = not_asked | to_head(Int) | crossing(end: Int) | upper

pub spec fn way_of(
  moves: HeadMoves,
  index: Int,
  nth: Int,
  offers: Offers,
  holders: Holders,
  lane: Int,
  n: Int,
) -> Way {
  opaque

  legal = offers.legal_with.get(moves.live_bytes) else return :not_asked
  holding = holders.masks.get(group_size * index + lane) else return :not_asked
  if not (has_bit(holding, n) and has_bit(legal, n)) { return :not_asked }
  requests = moves.requests.get(nth) else return :not_asked
  request = requests.get(lane) else return :not_asked
  end = moves.ends.get(lane) else return :not_asked
  way_for(request, end, offers, n)
}

pub spec fn way_for(request: Request, end: u8, offers: Offers, n: Int) -> Way {
  opaque

  if end > max_cut or request.inner_gap > max_cut { return :not_asked }
  if has_bit(offers.choices[end].inner_if[request.inner_gap], n) { return :to_head(request.inner) }
  if not has_bit(offers.choices[end].otherwise_middle, n) { return :upper }
  if request.appended is some(appended) { :to_head(appended) } else { :crossing(end) }
}

pub spec fn is_followed(
  way: Way,
  n: Int,
  holders: Holders,
  takers: Takers,
  is_crossing: Bool,
  is_upper: Bool,
) -> Bool {
  match way {
    :not_asked => true
    :to_head(head) => has_bit(holders.masks.get(head) else 0, n)
    :crossing(end) => is_crossing and has_bit(takers.crossing.get(end) else 0, n)
    :upper => is_upper and has_bit(takers.upper, n)
  }
}

pub spec fn Exits.follows(
  self,
  moves: HeadMoves,
  index: Int,
  nth: Int,
  offers: Offers,
  holders: Holders,
) -> Bool {
  opaque

  every lane in 0..group_size {
    every n in 0..64 {
      is_followed(
        way_of(moves, index, nth, offers, holders, lane, n),
        n,
        holders,
        @takers,
        0 <= index < @squares.size and has_bit(@squares[index].crossing[n], lane),
        0 <= index < @squares.size and has_bit(@squares[index].upper[n], lane),
      )
    }
  }
}

spec fn Takers.includes(self, other: Takers) -> Bool {
  every n in 0..64 {
    (if has_bit(other.upper, n) { has_bit(@upper, n) }) and every end in 0..max_cut + 1 {
      if has_bit(other.crossing[end], n) { has_bit(@crossing[end], n) }
    }
  }
}
