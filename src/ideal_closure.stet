// Checks the evidence that a region is safe for the ideal allocator, which is a set of states that
// it never has to leave.
import parallel
import ./closure { Flaw }
import ./game { Moves, can_force, can_lead, is_legal, is_safe, successors }
import ./heap { Heap }
import ./problem { ByteCount, Move, Region, Workload }

pub fn check(workload: Workload, region: Region, states: [Heap]) {
  claim succeeds == is_closed(workload, region, states)
  claim if succeeds { is_safe(workload, region) }

  listed = Set.of(states)
  if not listed.has(heap.empty) { fail Flaw.no_empty_heap }

  // A certificate's list of sizes may be of any length, and only 63 of these can fit.
  var sizes = workload.sizes.sorted()
  sizes.dedup()
  ordered = Workload { sizes, ceiling: workload.ceiling }
  leak = parallel.find_where(states, state => way_out(ordered, region, listed, state) is not none)
  if leak is some(index) {
    from = states[index]
    move = way_out(ordered, region, listed, from) else panic("this state has a way out")
    if successors(from, move, region).is_empty() { fail Flaw.request_fails(from, move) }
    fail Flaw.leaves_set(from, move)
  }
}

// Returns a legal move from this state that can't lead to a listed one.
fn way_out(workload: Workload, region: Region, listed: Set<Heap>, state: Heap) -> Move? {
  proved require heap.are_ascending(workload.sizes)
  claim never panics
  claim terminates

  for size in workload.sizes {
    if size > workload.ceiling - state.live_bytes() { break }
    if not can_stay(listed, state, :allocate(size), region) { return :allocate(size) }
  }

  for address in 0..64 {
    if state.is_start(address) and not can_stay(listed, state, :free(address), region) {
      return :free(address)
    }
  }

  none
}

fn can_stay(listed: Set<Heap>, state: Heap, move: Move, region: Region) -> Bool {
  successors(state, move, region).any(next => listed.has(next))
}

pub spec fn is_closed(workload: Workload, region: Region, states: [Heap]) -> Bool {
  states.has(heap.empty) and every state in states {
    every move: Move {
      if is_legal(workload, state, move) {
        any next in states { can_lead(state, move, region, next) }
      }
    }
  }
}
