// Defines what it means, under a policy, for a set to be closed and a region to be safe.
//
// `check` is the plain checker, which takes one state at a time. The commands get their verdict
// from bulk_closure.stet, and run this one only to explain why a set was rejected.
import parallel
import ./heap { Heap, Outcome }
import ./problem { Move, Policy, Region, Workload, is_same_workload }

pub type Flaw =
  | no_empty_heap
  | request_fails(from: Heap, move: Move)
  | leaves_set(from: Heap, move: Move)

pub fn check(workload: Workload, policy: Policy, region: Region, states: [Heap]) {
  claim succeeds == is_closed(workload, policy, region, states)
  claim if succeeds { is_safe(workload, policy, region) }

  listed = Set.of(states)
  if not listed.has(heap.empty) { fail Flaw.no_empty_heap }
  ordered = heap.with_sizes_in_order(workload)
  leak = parallel.find_where(
    states,
    state => way_out(ordered, policy, region, listed, state) is not none,
  )
  if leak is some(index) {
    from = states[index]
    move = way_out(ordered, policy, region, listed, from) else panic("this state has a way out")
    if from.after(move, workload, policy, region) is :no_room {
      fail Flaw.request_fails(from, move)
    }

    fail Flaw.leaves_set(from, move)
  }

  prove every state in states { way_out(ordered, policy, region, listed, state) is none }
  prove every outcome: Outcome { stays(listed, outcome) == is_within(states, outcome) }
  prove is_closed(workload, policy, region, states)
  prove every moves: List<Move> { play(workload, policy, region, moves) is not :no_room } by {
    stays_inside(workload, policy, region, states, moves)
  }
}

// Returns a legal move from this state that fails, or leads to a state that isn't listed.
fn way_out(
  workload: Workload,
  policy: Policy,
  region: Region,
  listed: Set<Heap>,
  state: Heap,
) -> Move? {
  proved require heap.are_ascending(workload.sizes)
  claim never panics
  claim terminates
  claim if result is some(move) {
    not stays(listed, state.after(move, workload, policy, region))
  }

  claim if result is none {
    every move: Move { stays(listed, state.after(move, workload, policy, region)) }
  }

  for size in workload.sizes {
    if size > workload.ceiling - state.live_bytes() { break }
    if not stays(listed, state.after(:allocate(size), workload, policy, region)) {
      return :allocate(size)
    }
  }

  for address in 0..64 {
    if not stays(listed, state.after(:free(address), workload, policy, region)) {
      return :free(address)
    }
  }

  none
}

fn stays(listed: Set<Heap>, outcome: Outcome) -> Bool {
  match outcome {
    :illegal => true
    :no_room => false
    :done(next) => listed.has(next)
  }
}

// No sequence of legal moves, however long, ends in a request that finds no room.
pub spec fn is_safe(workload: Workload, policy: Policy, region: Region) -> Bool {
  every moves: List<Move> { play(workload, policy, region, moves) is not :no_room }
}

// Makes the moves on an empty heap, as far as the first that's illegal or finds no room.
pub spec fn play(workload: Workload, policy: Policy, region: Region, moves: [Move]) -> Outcome {
  last = moves.last() else return :done(heap.empty)
  before = play(workload, policy, region, moves[..moves.size - 1])
  if before is :done(state) { state.after(last, workload, policy, region) } else { before }
}

pub spec fn is_closed(workload: Workload, policy: Policy, region: Region, states: [Heap]) -> Bool {
  states.has(heap.empty) and every state in states {
    every move: Move {
      is_within(states, state.after(move, workload, policy, region))
    }
  }
}

pub spec fn is_within(states: [Heap], outcome: Outcome) -> Bool {
  outcome is :illegal or (outcome is :done(next) and states.has(next))
}

proof fn stays_inside(
  workload: Workload,
  policy: Policy,
  region: Region,
  states: [Heap],
  moves: [Move],
) {
  require is_closed(workload, policy, region, states)
  claim is_within(states, play(workload, policy, region, moves))

  if moves.size > 0 {
    stays_inside(workload, policy, region, states, moves[..moves.size - 1])
  }
}

pub proof fn plays_alike(a: Workload, b: Workload, policy: Policy, region: Region, moves: [Move]) {
  require is_same_workload(a, b)
  claim play(a, policy, region, moves) == play(b, policy, region, moves)

  if moves.size > 0 { plays_alike(a, b, policy, region, moves[..moves.size - 1]) }
}
