// Why a plan that's accepted wins, and in just as many moves as the checker says.
part of plan

spec fn are_numbered(lines: [Line], numbers: Map<Heap, Int>) -> Bool {
  (every at, line in lines { numbers.get(line.state) == at })
    and every state, at in numbers { 0 <= at < lines.size and lines[at].state == state }
}

// The longest play from this heap has this many moves. Play can't reach one that's over the
// ceiling.
spec fn Plan.lasts(self, workload: Workload, region: Region, state: Heap, length: Int) -> Bool {
  length > 0
    and (state.live_bytes() > workload.ceiling
      or every moves: Int { @wins(workload, region, state, moves) == (moves >= length) })
}

proof fn lasts_one_more(
  plan: Plan,
  workload: Workload,
  region: Region,
  numbers: Map<Heap, Int>,
  lengths: [Int],
  at: Int,
  length: Int,
) {
  require 0 <= at < plan.lines.size, lengths.size == plan.lines.size, length > 0

  spec state = plan.lines[at].state
  spec move = plan.lines[at].action.move()

  require are_numbered(plan.lines, numbers), is_legal(workload, state, move)
  require every later in at + 1..lengths.size {
    plan.lasts(workload, region, plan.lines[later].state, lengths[later])
  }

  require every next: Heap {
    if can_lead(state, move, region, next) {
      numbers.get(next) is some(later) and later > at and lengths[later] < length
    }
  }

  require length == 1 or any next: Heap {
    can_lead(state, move, region, next)
      and numbers.get(next) is some(later)
      and lengths[later] == length - 1
  }

  claim plan.lasts(workload, region, state, length)

  if state.live_bytes() <= workload.ceiling {
    prove every next: Heap {
      if can_lead(state, move, region, next) { next.live_bytes() <= workload.ceiling }
    } by {
      game.keeps_to_ceiling(workload, region, state, move, next)
    }

    prove every line in plan.lines {
      if line.state == state { line == plan.lines[at] }
    }

    prove every moves: Int {
      if moves >= length { plan.wins(workload, region, state, moves) }
    } by {
      prove every next: Heap {
        if can_lead(state, move, region, next) { plan.wins(workload, region, next, moves - 1) }
      }

      wins_by_line(plan, workload, region, plan.lines[at], moves)
    }
  }
}

proof fn wins_by_line(plan: Plan, workload: Workload, region: Region, line: Line, moves: Int) {
  require moves > 0, plan.lines.has(line), line.state.live_bytes() <= workload.ceiling
  require is_legal(workload, line.state, line.action.move())
  require every next: Heap {
    if can_lead(line.state, line.action.move(), region, next) {
      plan.wins(workload, region, next, moves - 1)
    }
  }

  claim plan.wins(workload, region, line.state, moves)
}

proof fn winning_forces(plan: Plan, workload: Workload, region: Region, moves: Int) {
  claim every state: Heap {
    if plan.wins(workload, region, state, moves) { game.can_force(workload, region, state, moves) }
  }

  decreases moves

  if moves > 0 { winning_forces(plan, workload, region, moves - 1) }
}
