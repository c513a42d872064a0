// The checker's rules for the ideal allocator. The program chooses a move, and then the allocator
// chooses any address at which the block fits.
import ./heap { Heap, has_room, is_vacant }
import ./problem { ByteCount, Move, Region, Workload, is_same_workload }

// Returns the heaps that a move can lead to, whether or not a request is legal.
pub fn successors(state: Heap, move: Move, region: Region) -> List<Heap> {
  claim every next: Heap { result.has(next) == can_lead(state, move, region, next) }
  claim if move is :allocate(size) { result.is_empty() == not has_room(state, size, region) }

  match move {
    :allocate(size) => placements(state, size, region)
    :free(address) => if state.is_start(address) { [state.without_block(address)] } else { [] }
  }
}

fn placements(state: Heap, size: ByteCount, region: Region) -> List<Heap> {
  claim every next: Heap {
    result.has(next) == can_lead(state, :allocate(size), region, next)
  }

  claim result.is_empty() == not has_room(state, size, region)

  var found = List<Heap>()
  for start in 0..region {
    if state.fits(start, size, region) { found.push(state.with_block(start, size)) }
  }

  found
}

pub spec fn is_legal(workload: Workload, state: Heap, move: Move) -> Bool {
  match move {
    :allocate(size) => workload.sizes.has(size) and state.live_bytes() + size <= workload.ceiling
    :free(address) => state.is_start(address)
  }
}

pub spec fn can_lead(state: Heap, move: Move, region: Region, next: Heap) -> Bool {
  match move {
    :allocate(size) => any start in 0..region {
      is_vacant(state, start, start + size, region) and next == state.with_block(start, size)
    }
    :free(address) => state.is_start(address) and next == state.without_block(address)
  }
}

// Legal moves can make a request fail within this many moves, wherever blocks are put. A request
// that fails leads to no heap, so it needs no moves after it.
pub spec fn can_force(workload: Workload, region: Region, state: Heap, moves: Int) -> Bool {
  decreases moves

  moves > 0 and any move: Move {
    is_legal(workload, state, move) and every next: Heap {
      if can_lead(state, move, region, next) { can_force(workload, region, next, moves - 1) }
    }
  }
}

// Its count has no limit, unlike an Int.
pub spec data Moves { count: Int }

pub spec fn is_safe(workload: Workload, region: Region) -> Bool {
  every moves: Moves { not can_force(workload, region, heap.empty, moves.count) }
}

pub proof fn keeps_to_ceiling(
  workload: Workload,
  region: Region,
  state: Heap,
  move: Move,
  next: Heap,
) {
  require is_legal(workload, state, move), can_lead(state, move, region, next)
  claim if state.live_bytes() <= workload.ceiling { next.live_bytes() <= workload.ceiling }

  match move {
    :allocate(size) => prove every start in 0..region {
      if is_vacant(state, start, start + size, region) {
        state.with_block(start, size).live_bytes() == state.live_bytes() + size
      }
    } by {
      heap.gains_block(state, start, size, region)
    }
    :free(address) => prove state.free(address) == :done(next)
  }
}

pub proof fn forces_alike(a: Workload, b: Workload, region: Region, state: Heap, moves: Int) {
  require is_same_workload(a, b)
  claim can_force(a, region, state, moves) == can_force(b, region, state, moves)
  decreases moves

  if moves > 0 {
    prove every next: Heap {
      can_force(a, region, next, moves - 1) == can_force(b, region, next, moves - 1)
    } by {
      forces_alike(a, b, region, next, moves - 1)
    }
  }
}
