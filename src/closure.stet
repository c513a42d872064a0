// Checks the evidence that a region is safe, which is a set of states that no legal move can leave.
import parallel
import ./heap { Heap, Outcome }
import ./problem { Move, Problem, Region, is_same_workload }

pub type Flaw =
  | no_empty_heap
  | request_fails(from: Heap, move: Move)
  | leaves_set(from: Heap, move: Move)

pub fn check(problem: Problem, region: Region, states: [Heap]) {
  claim succeeds == is_closed(problem, region, states)
  claim if succeeds { is_safe(problem, region) }

  listed = Set.of(states)
  if not listed.has(heap.empty) { fail Flaw.no_empty_heap }
  ordered = heap.with_sizes_in_order(problem)
  leak = parallel.find_where(states, state => way_out(ordered, region, listed, state) is not none)
  if leak is some(index) {
    from = states[index]
    move = way_out(ordered, region, listed, from) else panic("this state has a way out")
    if from.after(move, problem, region) is :no_room { fail Flaw.request_fails(from, move) }
    fail Flaw.leaves_set(from, move)
  }

  prove every state in states { way_out(ordered, region, listed, state) is none }
  prove every outcome: Outcome { stays(listed, outcome) == is_within(states, outcome) }
  prove is_closed(problem, region, states)
  prove every moves: List<Move> { play(problem, region, moves) is not :no_room } by {
    stays_inside(problem, region, states, moves)
  }
}

// Returns a legal move from this state that fails, or leads to a state that isn't listed.
fn way_out(problem: Problem, region: Region, listed: Set<Heap>, state: Heap) -> Move? {
  proved require heap.are_ascending(problem.sizes)
  claim never panics
  claim terminates
  claim if result is some(move) { not stays(listed, state.after(move, problem, region)) }
  claim if result is none {
    every move: Move { stays(listed, state.after(move, problem, region)) }
  }

  for size in problem.sizes {
    if size > problem.ceiling - state.live_bytes() { break }
    if not stays(listed, state.after(:allocate(size), problem, region)) { return :allocate(size) }
  }

  for address in 0..64 {
    if not stays(listed, state.after(:free(address), problem, region)) { return :free(address) }
  }

  none
}

fn stays(listed: Set<Heap>, outcome: Outcome) -> Bool {
  match outcome {
    :illegal => true
    :no_room => false
    :done(next) => listed.has(next)
  }
}

// No sequence of legal moves, however long, ends in a request that finds no room.
pub spec fn is_safe(problem: Problem, region: Region) -> Bool {
  every moves: List<Move> { play(problem, region, moves) is not :no_room }
}

// Makes the moves on an empty heap, as far as the first that's illegal or finds no room.
pub spec fn play(problem: Problem, region: Region, moves: [Move]) -> Outcome {
  last = moves.last() else return :done(heap.empty)
  before = play(problem, region, moves[..moves.size - 1])
  if before is :done(state) { state.after(last, problem, region) } else { before }
}

pub spec fn is_closed(problem: Problem, region: Region, states: [Heap]) -> Bool {
  states.has(heap.empty) and every state in states {
    every move: Move { is_within(states, state.after(move, problem, region)) }
  }
}

pub spec fn is_within(states: [Heap], outcome: Outcome) -> Bool {
  outcome is :illegal or (outcome is :done(next) and states.has(next))
}

proof fn stays_inside(problem: Problem, region: Region, states: [Heap], moves: [Move]) {
  require is_closed(problem, region, states)
  claim is_within(states, play(problem, region, moves))

  if moves.size > 0 {
    stays_inside(problem, region, states, moves[..moves.size - 1])
  }
}

pub proof fn plays_alike(a: Problem, b: Problem, region: Region, moves: [Move]) {
  require a.policy == b.policy, is_same_workload(a.workload(), b.workload())
  claim play(a, region, moves) == play(b, region, moves)

  if moves.size > 0 { plays_alike(a, b, region, moves[..moves.size - 1]) }
}
