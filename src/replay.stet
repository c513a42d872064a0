// Checks the evidence that a region is unsafe, which is a sequence of moves that ends in failure.
import ./closure
import ./heap { Heap }
import ./memory { Memory, mirrors_fill, mirrors_release, mirrors_request }
import ./problem { ByteCount, Move, Policy, Region, Workload }

pub data Step { move: Move, after: Heap }

// After the steps, a request for `request` bytes finds no room.
pub data Counterexample { steps: List<Step>, request: ByteCount }

// Moves are numbered from 1, and the request that should fail is the last of them.
pub data Flaw { move_number: Int, reason: Reason }

pub table Reason    | message: Str {
  illegal           | "isn't legal"
  fails_early       | "finds no room, but isn't the last"
  wrong_heap        | "doesn't give the heap that's shown"
  is_served         | "finds room"
  differs_in_memory | "doesn't replay in a real region"
}

pub fn check(workload: Workload, policy: Policy, region: Region, example: Counterexample) {
  claim succeeds == is_genuine(workload, policy, region, example)
  claim if succeeds {
    closure.play(workload, policy, region, example.moves()) is :no_room
  }

  claim if succeeds { not closure.is_safe(workload, policy, region) }
  claim if succeeds {
    every step in example.steps { step.after.live_bytes() <= workload.ceiling }
  }

  ordered = heap.with_sizes_in_order(workload)
  var state = heap.empty, memory = Memory.new(region, workload.ceiling)
  for index, step in example.steps {
    invariant closure.play(workload, policy, region, example.steps[..index].map(each => each.move))
      == :done(state)
    invariant state == example.before(index) and memory.mirrors(state, region, workload.ceiling)
    invariant every done in 0..index { follows(workload, policy, region, example, done) }
    invariant state.live_bytes() <= workload.ceiling
    invariant every done in example.steps[..index] { done.after.live_bytes() <= workload.ceiling }

    move_number = index + 1
    next = match state.after(step.move, ordered, policy, region) {
      :illegal => fail Flaw { move_number, reason: :illegal }
      :no_room => fail Flaw { move_number, reason: :fails_early }
      :done(next) => next
    }

    if next != step.after { fail Flaw { move_number, reason: :wrong_heap } }
    if not replay_move(edit memory, state, step.move, workload, policy, region) {
      fail Flaw { move_number, reason: :differs_in_memory }
    }

    state = next
  }

  moves = example.moves()
  move_number = moves.size
  match state.after(:allocate(example.request), workload, policy, region) {
    :illegal => fail Flaw { move_number, reason: :illegal }
    :done(_) => fail Flaw { move_number, reason: :is_served }
    :no_room => {}
  }

  proof mirrors_request(memory, state, example.request, region, workload.ceiling)
  if not memory.is_stuck_on(example.request) {
    fail Flaw { move_number, reason: :differs_in_memory }
  }

  prove closure.play(workload, policy, region, moves) is :no_room
}

fn replay_move(
  edit memory: Memory,
  state: Heap,
  move: Move,
  workload: Workload,
  policy: Policy,
  region: Region,
) -> Bool {
  proved require memory.mirrors(state, region, workload.ceiling)
  proved require state.after(move, workload, policy, region) is :done(_)
  claim result
  claim if state.after(move, workload, policy, region) is :done(next) {
    memory.mirrors(next, region, workload.ceiling)
  }

  spec before = memory
  spec next = if state.after(move, workload, policy, region) is :done(after) {
    after
  } else {
    state
  }

  match move {
    :allocate(size) => {
      start = state.place(size, policy, region) else return false
      proof mirrors_request(memory, state, size, region, workload.ceiling)
      if not memory.fill(start, size) { return false }
      proof mirrors_fill(before, memory, state, next, start, size, region, workload.ceiling)
    }
    :free(address) => {
      if not memory.release(address) { return false }
      proof mirrors_release(before, memory, state, next, address, region, workload.ceiling)
    }
  }

  true
}

pub fn Counterexample.moves(self) -> List<Move> {
  @steps.map(step => step.move) + [Move.allocate(@request)]
}

// Each move is legal and gives the heap that's shown, and then a legal request finds no room.
pub spec fn is_genuine(
  workload: Workload,
  policy: Policy,
  region: Region,
  example: Counterexample,
) -> Bool {
  (every index in 0..example.steps.size { follows(workload, policy, region, example, index) })
    and example.before(example.steps.size)
        .after(:allocate(example.request), workload, policy, region)
      is :no_room
}

spec fn follows(
  workload: Workload,
  policy: Policy,
  region: Region,
  example: Counterexample,
  index: Int,
) -> Bool {
  example.steps.get(index) is some(step)
    and example.before(index).after(step.move, workload, policy, region) == :done(step.after)
}

spec fn Counterexample.before(self, index: Int) -> Heap {
  if @steps.get(index - 1) is some(step) { step.after } else { heap.empty }
}
