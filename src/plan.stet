// Checks the evidence that a region is unsafe for the ideal allocator, which is a plan that ends in
// failure wherever blocks are put.
import ./game { can_lead, is_legal, successors }
import ./heap { Heap, has_room }
import ./memory { Memory }
import ./problem { Action, ByteCount, Move, Region, Workload }

part proofs/plan

pub data Line { state: Heap, action: Action }

pub data Plan { lines: List<Line> }

// `state` is the heap at fault.
pub data Flaw { state: Heap, reason: Reason }

pub type Reason =
  | has_no_line
  | is_first_but_not_empty
  | is_repeated
  | illegal(Move)
  | finds_no_room(Move)
  | is_served(Move)
  | has_no_later_line(Move, next: Heap)
  | differs_in_memory

// Returns how many moves the longest play has, counting the request that fails.
pub fn check(workload: Workload, region: Region, plan: Plan) -> Int {
  claim succeeds == plan.is_genuine(workload, region)

  claim if succeeds { plan.wins_in(workload, region, result) }
  claim if succeeds { not game.is_safe(workload, region) }

  first = plan.lines.first() else fail Flaw { state: heap.empty, reason: :has_no_line }
  if first.state != heap.empty {
    fail Flaw { state: first.state, reason: :is_first_but_not_empty }
  }

  numbers = number_lines(plan.lines)

  // A certificate's list of sizes may be of any length, and any of them may be on every line.
  sizes = Set.of(workload.sizes)
  var lengths = List.filled(plan.lines.size, 0)
  for at, line in reverse plan.lines {
    invariant every done in at..plan.lines.size {
      plan.lines[done].is_true(workload, region) and goes_on(plan.lines, done, region)
    }

    // Each line that's done has the length of the longest play from its heap.
    invariant every done in at..plan.lines.size {
      plan.lasts(workload, region, plan.lines[done].state, lengths[done])
    }

    reached = check_move(line, workload, sizes, region)
    length = 1 + longest_after(at, line, reached, numbers, lengths)
    proof lasts_one_more(plan, workload, region, numbers, lengths, at, length)
    lengths[at] = length
  }

  proof winning_forces(plan, workload, region, lengths[0])
  lengths[0]
}

// Returns the greatest length among the lines that this one leads to, or 0 if there are none.
fn longest_after(
  at: Int,
  line: Line,
  reached: [Heap],
  numbers: Map<Heap, Int>,
  lengths: [Int],
) -> Int {
  claim succeeds == every next in reached { numbers.get(next) is some(later) and later > at }
  claim if succeeds {
    result >= 0 and every next in reached {
      numbers.get(next) is some(later) and lengths.get(later) is some(length) and length <= result
    }
  }

  claim if succeeds and result > 0 {
    any next in reached {
      numbers.get(next) is some(later) and lengths.get(later) == result
    }
  }

  var longest = 0
  for next in reached {
    if numbers.get(next) is some(later) and later > at {
      longest = max(longest, lengths[later])
    } else {
      fail Flaw { state: line.state, reason: :has_no_later_line(line.action.move(), next) }
    }
  }

  longest
}

// Returns the position of each heap's line.
fn number_lines(lines: [Line]) -> Map<Heap, Int> {
  claim succeeds == has_no_repeats(lines)
  claim if succeeds { are_numbered(lines, result) }

  var numbers = Map<Heap, Int>()
  for at, line in lines {
    invariant are_numbered(lines[..at], numbers)

    if numbers.get_or_insert(line.state, at) != at {
      fail Flaw { state: line.state, reason: :is_repeated }
    }
  }

  numbers
}

// Returns the heaps that the line's move can lead to.
fn check_move(line: Line, workload: Workload, sizes: Set<ByteCount>, region: Region) -> List<Heap> {
  proved require every size: ByteCount { sizes.has(size) == workload.sizes.has(size) }
  claim succeeds == line.is_true(workload, region)
  claim if succeeds {
    every next: Heap {
      result.has(next) == can_lead(line.state, line.action.move(), region, next)
    }
  }

  (state, move) = (line.state, line.action.move())
  is_allowed = match move {
    :allocate(size) => sizes.has(size) and size <= workload.ceiling - state.live_bytes()
    :free(address) => state.is_start(address)
  }

  if not is_allowed { fail Flaw { state, reason: :illegal(move) } }
  reached = successors(state, move, region)
  match line.action {
    :then(_) => if reached.is_empty() { fail Flaw { state, reason: :finds_no_room(move) } }
    :cannot(_) => if not reached.is_empty() { fail Flaw { state, reason: :is_served(move) } }
  }

  if not (state.is_within(region) and replays(line, workload, region)) {
    fail Flaw { state, reason: :differs_in_memory }
  }

  reached
}

// Makes the line's move in a real region, and tries a request at every address.
fn replays(line: Line, workload: Workload, region: Region) -> Bool {
  proved require line.is_true(workload, region)
  claim result

  (state, ceiling) = (line.state, workload.ceiling)
  before = Memory.of(state, region, ceiling)
  match line.action {
    :cannot(size) => {
      proof memory.mirrors_request(before, state, size, region, ceiling)
      before.is_stuck_on(size)
    }
    :then(:free(address)) => {
      var after = copy before
      :done(next) = state.free(address) else return false
      if not after.release(address) { return false }
      proof memory.mirrors_release(before, after, state, next, address, region, ceiling)
      after.shows(next)
    }
    :then(:allocate(size)) => {
      proof memory.mirrors_request(before, state, size, region, ceiling)
      for start in 0..region {
        var after = copy before
        is_placed = after.fill(start, size)
        if is_placed != state.fits(start, size, region) { return false }
        if not is_placed { continue }
        next = state.with_block(start, size)
        proof memory.mirrors_fill(before, after, state, next, start, size, region, ceiling)
        if not after.shows(next) { return false }
      }

      true
    }
  }
}

// The rest of this file has the words that the claims use.

// The conditions that README.md gives. Each heap also has to have a picture, as any that was read
// from a certificate does.
pub spec fn Plan.is_genuine(self, workload: Workload, region: Region) -> Bool {
  @lines.first() is some(first)
    and first.state == heap.empty
    and has_no_repeats(@lines)
    and every at, line in @lines {
      line.is_true(workload, region) and goes_on(@lines, at, region)
    }
}

spec fn has_no_repeats(lines: [Line]) -> Bool {
  every later in 0..lines.size {
    every earlier in 0..later { lines[earlier].state != lines[later].state }
  }
}

spec fn Line.is_true(self, workload: Workload, region: Region) -> Bool {
  @state.is_within(region)
    and is_legal(workload, @state, @action.move())
    and (@action is :cannot(_))
      == (@action.move() is :allocate(size) and not has_room(@state, size, region))
}

spec fn goes_on(lines: [Line], at: Int, region: Region) -> Bool {
  lines.get(at) is some(line) and every next: Heap {
    if can_lead(line.state, line.action.move(), region, next) {
      any later in at + 1..lines.size { lines[later].state == next }
    }
  }
}

// Every play stays within the ceiling and ends in a failure, and the longest has this many moves.
pub spec fn Plan.wins_in(self, workload: Workload, region: Region, moves: Int) -> Bool {
  @wins(workload, region, heap.empty, moves) and not @wins(workload, region, heap.empty, moves - 1)
}

// Wherever blocks are put, following the plan from this heap makes only legal moves, stays within
// the ceiling, and comes to a request that fits nowhere within this many moves.
pub spec fn Plan.wins(self, workload: Workload, region: Region, state: Heap, moves: Int) -> Bool {
  decreases moves

  moves > 0 and state.live_bytes() <= workload.ceiling and any line in @lines {
    line.state == state and is_legal(workload, state, line.action.move()) and every next: Heap {
      if can_lead(state, line.action.move(), region, next) {
        @wins(workload, region, next, moves - 1)
      }
    }
  }
}
