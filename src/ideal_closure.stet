// Checks the evidence that a region is safe for the ideal allocator, which is a set of states that
// it never has to leave.
import parallel
import ./closure { Flaw }
import ./game { Moves, can_force, can_lead, is_legal, is_safe, successors }
import ./heap { Heap, Outcome }
import ./problem { Move, Policy, Region, Workload }

pub fn check(workload: Workload, region: Region, states: [Heap]) {
  claim succeeds == is_closed(workload, region, states)
  claim if succeeds { is_safe(workload, region) }
  claim if succeeds { can_stay_for_ever(workload, region, states) }

  listed = Set.of(states)
  if not listed.has(heap.empty) { fail Flaw.no_empty_heap }
  ordered = heap.with_sizes_in_order(workload)
  leak = parallel.find_where(states, state => way_out(ordered, region, listed, state) is not none)
  if leak is some(index) {
    from = states[index]
    move = way_out(ordered, region, listed, from) else panic("this state has a way out")
    prove is_legal(workload, from, move) and not can_reach(states, from, move, region)
    prove states.has(from) and not is_closed(workload, region, states)
    if successors(from, move, region).is_empty() { fail Flaw.request_fails(from, move) }
    fail Flaw.leaves_set(from, move)
  }

  prove every state in states { way_out(ordered, region, listed, state) is none }
  prove every state in states {
    every move: Move {
      if is_legal(workload, state, move) { can_reach(states, state, move, region) }
    }
  } by {
    prove is_legal(ordered, state, move)
    prove stays(listed, state, move, region)
  }

  proof closed_is_safe(workload, region, states)
}

// Returns a legal move from this state that can't lead to a listed one.
fn way_out(workload: Workload, region: Region, listed: Set<Heap>, state: Heap) -> Move? {
  proved require heap.are_ascending(workload.sizes)
  claim never panics
  claim terminates
  claim if result is some(move) {
    is_legal(workload, state, move) and not stays(listed, state, move, region)
  }

  claim if result is none {
    every move: Move {
      if is_legal(workload, state, move) { stays(listed, state, move, region) }
    }
  }

  for size in workload.sizes {
    if size > workload.ceiling - state.live_bytes() { break }
    if not can_stay(listed, state, :allocate(size), region) { return :allocate(size) }
  }

  for address in 0..64 {
    if state.is_start(address) and not can_stay(listed, state, :free(address), region) {
      return :free(address)
    }
  }

  none
}

fn can_stay(listed: Set<Heap>, state: Heap, move: Move, region: Region) -> Bool {
  claim result == stays(listed, state, move, region)

  successors(state, move, region).any(next => listed.has(next))
}

// The rest of this file has the words that the claims use, and their lemmas.

pub spec fn is_closed(workload: Workload, region: Region, states: [Heap]) -> Bool {
  states.has(heap.empty) and every state in states {
    every move: Move {
      if is_legal(workload, state, move) { can_reach(states, state, move, region) }
    }
  }
}

spec fn can_reach(states: [Heap], state: Heap, move: Move, region: Region) -> Bool {
  any next in states { can_lead(state, move, region, next) }
}

spec fn stays(listed: Set<Heap>, state: Heap, move: Move, region: Region) -> Bool {
  any next: Heap { listed.has(next) and can_lead(state, move, region, next) }
}

// No sequence of legal moves, however long, drives the allocator in `play` out of the set.
pub spec fn can_stay_for_ever(workload: Workload, region: Region, states: [Heap]) -> Bool {
  every moves: List<Move> {
    closure.is_within(states, play(workload, region, states, moves))
  }
}

// Makes the moves on an empty heap. The allocator sees one at a time, and takes the first listed
// state that it can.
spec fn play(workload: Workload, region: Region, states: [Heap], moves: [Move]) -> Outcome {
  last = moves.last() else return :done(heap.empty)
  before = play(workload, region, states, moves[..moves.size - 1])
  :done(state) = before else return before
  if not is_legal(workload, state, last) { return :illegal }
  chosen = states.first_where(next => can_lead(state, last, region, next)) else return :no_room
  :done(chosen)
}

proof fn closed_is_safe(workload: Workload, region: Region, states: [Heap]) {
  require is_closed(workload, region, states)
  claim is_safe(workload, region) and can_stay_for_ever(workload, region, states)

  prove every moves: Moves { not can_force(workload, region, heap.empty, moves.count) } by {
    is_never_forced(workload, region, states, moves.count)
  }

  prove every moves: List<Move> {
    closure.is_within(states, play(workload, region, states, moves))
  } by {
    stays_inside(workload, region, states, moves)
  }
}

proof fn is_never_forced(workload: Workload, region: Region, states: [Heap], moves: Int) {
  require is_closed(workload, region, states)
  claim every state in states { not can_force(workload, region, state, moves) }
  decreases moves

  if moves > 0 { is_never_forced(workload, region, states, moves - 1) }
}

proof fn stays_inside(workload: Workload, region: Region, states: [Heap], moves: [Move]) {
  require is_closed(workload, region, states)
  claim closure.is_within(states, play(workload, region, states, moves))

  if moves.size > 0 {
    stays_inside(workload, region, states, moves[..moves.size - 1])
  }
}

// The ideal allocator can do whatever a policy does. So a region that's called safe under any
// policy is never called unsafe under ideal.
pub proof fn no_policy_does_better(
  workload: Workload,
  policy: Policy,
  region: Region,
  states: [Heap],
) {
  require closure.is_closed(workload, policy, region, states)
  claim is_safe(workload, region)

  prove every state in states {
    every move: Move {
      if is_legal(workload, state, move) { can_reach(states, state, move, region) }
    }
  } by {
    prove state.after(move, workload, policy, region) is :done(next)
      and states.has(next)
      and can_lead(state, move, region, next)
  }

  closed_is_safe(workload, region, states)
}
