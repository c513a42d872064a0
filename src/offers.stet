// What up to 64 tails do with a request for one size, as masks with a bit for each tail.
//
// A state has three kinds of gap. From the lowest up, they're the inner gaps below its head's last
// block, the middle gap between its head and its tail, and the upper gaps above its tail's first
// block.
import masks
import ./halves { filled_below, is_ahead, is_chosen, size_of }
import ./head_moves { chosen_gap }
import ./heads { max_cut }
import ./heap { Heap }
import ./problem { ByteCount, Policy, Region, Workload }

pub type Mask = u64

// Says which gap the tails choose, for heads that end at one address.
pub data Choice {
  inner_if: [Mask; max_cut + 1] = [0; max_cut + 1],  // by the size of the best inner gap
  otherwise_middle: Mask = 0,
}

pub data Offers {
  legal_with: [Mask; max_cut + 1] = [0; max_cut + 1],         // by the head's live bytes
  choices: [Choice; max_cut + 1] = [Choice {}; max_cut + 1],  // by the head's end
  uppers: [(Int, Int)?; 64] = [none; 64],                     // each tail's best upper gap
}

pub simd fn Offers.of(
  tails: [Heap],
  size: ByteCount,
  workload: Workload,
  policy: Policy,
  region: Region,
  cut: Int,
) -> Offers {
  require tails.size <= 64, size <= region, 0 <= cut <= max_cut
  proved require every tail in tails { tail.used >> region == 0 }
  claim every n, tail in tails {
    result.describes(n, tail, size, workload, policy, region, cut)
  }

  // A room is one more than the live bytes that a head may have, or 0 if the request is illegal.
  var rooms = [u8(0); 64], firsts = [u8(0); 64], upper_sizes = [u8(0); 64], offers = Offers {}
  for n, tail in tails {
    invariant every done in 0..n {
      rooms[done] == (spare_bytes(tails[done], size, workload) + 1).clamp(0, 64)
        and (rooms[done] == 0
          or (firsts[done] == first_address(tails[done], region)
            and upper_sizes[done] == size_of(offers.uppers[done])
            and is_chosen(
              offers.uppers[done],
              filled_below(tails[done], firsts[done]),
              size,
              policy,
              region,
            )))
    }

    spare = workload.ceiling - size - tail.live_bytes()
    rooms[n] = u8((spare + 1).clamp(0, 64))
    if spare < 0 { continue }
    first = first_address(tail, region)
    firsts[n] = u8(first)
    proof stays_in_region(tail, first, region)
    offers.uppers[n] = chosen_gap(filled_below(tail, first), size, policy, region)
    upper_sizes[n] = u8(size_of(offers.uppers[n]))
  }

  spec uppers = offers.uppers
  for at in 0..cut + 1 {
    invariant offers.uppers == uppers
    invariant every done in 0..at {
      every n in 0..64 {
        has_bit(offers.legal_with[done], n) == (done < rooms[n])
          and (done > firsts[n]
            or offers.choices[done].describes(
              n,
              policy,
              size,
              done,
              firsts[n] - done,
              upper_sizes[n],
            ))
      }
    }

    offers.legal_with[at] = masks.bitmask_x64(n => u8(at) < rooms[n])
    offers.choices[at] = Choice.of(policy, u8(size), u8(at), firsts, upper_sizes)
  }

  offers
}

inline fn Choice.of(
  policy: Policy,
  size: u8,
  end: u8,
  firsts: [u8; 64],
  upper_sizes: [u8; 64],
) -> Choice {
  require size >= 1, end <= max_cut
  claim every n in 0..64 {
    if end <= firsts[n] {
      result.describes(n, policy, size, end, firsts[n] - end, upper_sizes[n])
    }
  }

  var choice = Choice {
    otherwise_middle: masks.bitmask_x64(
      n => is_taken(policy, size, firsts[n] -% end, upper_sizes[n])
    ),
  }

  var later_sizes = upper_sizes
  for n in 0..64 {
    middle = firsts[n] -% end
    later_sizes[n] = if is_taken(policy, size, middle, upper_sizes[n]) {
      middle
    } else {
      upper_sizes[n]
    }
  }

  for gap in 0..Int(end) {
    invariant every done in 0..max_cut + 1 {
      every n in 0..64 {
        has_bit(choice.inner_if[done], n)
          == (done < gap and is_ahead(policy, size, done, later_sizes[n]))
      }
    }

    choice.inner_if[gap] = masks.bitmask_x64(n => is_taken(policy, size, u8(gap), later_sizes[n]))
  }

  choice
}

// It has no branches, so that it can be worked out for many tails at once.
inline fn is_taken(policy: Policy, size: u8, earlier: u8, later: u8) -> Bool {
  claim result == is_ahead(policy, size, earlier, later)

  is_passed_over =
    ((policy is :best_fit) & (later < earlier)) | ((policy is :worst_fit) & (later > earlier))
  (earlier >= size) & ((later == 0) | (not is_passed_over))
}

pub fn first_address(tail: Heap, region: Region) -> Int { min(tail.used.trailing_zeros(), region) }

// The rest of this file has the words that the claims use, and their lemmas.

// How many live bytes a head may have, if the request is to be legal.
pub spec fn spare_bytes(tail: Heap, size: ByteCount, workload: Workload) -> Int {
  workload.ceiling - size - tail.live_bytes()
}

pub spec fn Offers.describes(
  self,
  n: Int,
  tail: Heap,
  size: ByteCount,
  workload: Workload,
  policy: Policy,
  region: Region,
  cut: Int,
) -> Bool {
  opaque

  spare = spare_bytes(tail, size, workload)
  first = first_address(tail, region)
  if spare < 0 { return true }
  0 <= n < 64
    and cut <= max_cut
    and is_chosen(@uppers[n], filled_below(tail, first), size, policy, region)
    and (every live in 0..cut + 1 { has_bit(@legal_with[live], n) == (live <= spare) })
    and every end in 0..min(first, cut) + 1 {
      @choices[end].describes(n, policy, size, end, first - end, size_of(@uppers[n]))
    }
}

pub spec fn Choice.describes(
  self,
  n: Int,
  policy: Policy,
  size: Int,
  end: Int,
  middle: Int,
  upper: Int,
) -> Bool {
  opaque

  is_middle = is_ahead(policy, size, middle, upper)
  later = if is_middle { middle } else { upper }
  has_bit(@otherwise_middle, n) == is_middle and every gap in 0..max_cut + 1 {
    has_bit(@inner_if[gap], n) == (gap < end and is_ahead(policy, size, gap, later))
  }
}

proof fn stays_in_region(tail: Heap, first: Int, region: Region) {
  require tail.used >> region == 0, 0 <= first <= region
  claim filled_below(tail, first).used >> region == 0 by bits
}
