// Runs the search that suits the allocator, and turns its result for each region into evidence that
// the checker can read.
import ./ideal_search
import ./layout { Layout }
import ./plan { Line, Plan }
import ./problem { Question, Region, Workload }
import ./replay { Counterexample, Step }
import ./report { Evidence, Finding }
import ./search { Budget, Searcher }
import ./state_set { StateSet }

// A policy's search carries what it has learned from one region to the next. The ideal allocator's
// starts afresh in each.
pub type Decider = under_policy(Searcher) | ideal(Workload, Budget)

pub fn Decider.new(question: Question, budget: Budget) -> Decider {
  match question.allocator {
    :follows(policy) => :under_policy(Searcher.new(question.workload, policy, budget))
    :ideal => :ideal(question.workload, budget)
  }
}

// Regions have to come in ascending order.
pub fn Decider.decide(edit self, region: Region) -> Finding {
  evidence = match edit self {
    :under_policy(searcher) => decide_under_policy(edit searcher, region)
    :ideal(workload, budget) => decide_ideally(workload, region, budget)
  }

  Finding { region, evidence }
}

fn decide_under_policy(edit searcher: Searcher, region: Region) -> Evidence {
  match take searcher.explore(region) {
    :closed(states) => :closed_set(states)
    :failing(path, request) => :sequence(Counterexample { steps: steps_along(path), request })
    :over_budget => :undecided(searcher.budget)
  }
}

fn steps_along(path: [Layout]) -> List<Step> {
  List.filled_by(path.size, index => {
    before = if index == 0 { layout.empty } else { path[index - 1] }
    Step { move: layout.move_between(before, path[index]), after: layout.unpack(path[index]) }
  })
}

fn decide_ideally(workload: Workload, region: Region, budget: Budget) -> Evidence {
  match ideal_search.explore(workload, region, budget) {
    :closed(layouts) =>
      :closed_set(StateSet.of(workload.sizes, region, layouts.map(each => layout.unpack(each))))
    :forced(lines) => :plan(Plan {
      lines: lines.map(((from, action)) => Line { state: layout.unpack(from), action }),
    })
    :over_budget => :undecided(budget)
  }
}
