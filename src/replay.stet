// Checks the evidence that a region is unsafe, which is a sequence of moves that ends in failure.
import ./closure
import ./heap { Heap }
import ./memory { Memory }
import ./problem { ByteCount, Move, Problem, Region }

pub data Step { move: Move, after: Heap }

// After the steps, a request for `request` bytes finds no room.
pub data Counterexample { steps: List<Step>, request: ByteCount }

// Moves are numbered from 1, and the request that should fail is the last of them.
pub data Flaw { move_number: Int, reason: Reason }

pub table Reason    | message: Str {
  illegal           | "isn't legal"
  fails_early       | "finds no room, but isn't the last"
  wrong_heap        | "doesn't give the heap that's shown"
  is_served         | "finds room"
  differs_in_memory | "doesn't replay in a real region"
}

pub fn check(problem: Problem, region: Region, example: Counterexample) {
  claim if succeeds { closure.play(problem, region, example.moves()) is :no_room }
  claim if succeeds { not closure.is_safe(problem, region) }
  claim if succeeds {
    every step in example.steps { step.after.live_bytes() <= problem.ceiling }
  }

  var state = heap.empty, memory = Memory.new(region, problem.ceiling)
  for index, step in example.steps {
    invariant closure.play(problem, region, example.steps[..index].map(each => each.move))
      == :done(state)
    invariant state.live_bytes() <= problem.ceiling
    invariant every done in example.steps[..index] { done.after.live_bytes() <= problem.ceiling }

    move_number = index + 1
    next = match state.after(step.move, problem, region) {
      :illegal => fail Flaw { move_number, reason: :illegal }
      :no_room => fail Flaw { move_number, reason: :fails_early }
      :done(next) => next
    }

    if next != step.after { fail Flaw { move_number, reason: :wrong_heap } }
    is_replayed = match step.move {
      :allocate(size) =>
        state.place(size, problem.policy, region) is some(start) and memory.fill(start, size)
      :free(address) => memory.release(address)
    }

    if not is_replayed { fail Flaw { move_number, reason: :differs_in_memory } }
    state = next
  }

  moves = example.moves()
  move_number = moves.size
  match state.after(:allocate(example.request), problem, region) {
    :illegal => fail Flaw { move_number, reason: :illegal }
    :done(_) => fail Flaw { move_number, reason: :is_served }
    :no_room => {}
  }

  if not memory.is_stuck_on(example.request) {
    fail Flaw { move_number, reason: :differs_in_memory }
  }

  prove closure.play(problem, region, moves) is :no_room
}

pub fn Counterexample.moves(self) -> List<Move> {
  @steps.map(step => step.move) + [Move.allocate(@request)]
}
