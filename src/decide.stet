// Turns the search's result for one region into evidence that the checker can read.
import ./ideal_search
import ./layout { Layout }
import ./plan { Line, Plan }
import ./problem { Region, Workload }
import ./replay { Counterexample, Step }
import ./report { Finding }
import ./search { Budget, Searcher }
import ./state_set { StateSet }

pub fn decide(edit searcher: Searcher, region: Region) -> Finding {
  Finding {
    region,
    evidence: match take searcher.explore(region) {
      :closed(states) => :safe(states)
      :failing(path, request) => :unsafe(Counterexample { steps: steps_along(path), request })
      :over_budget => :undecided(searcher.budget)
    },
  }
}

fn steps_along(path: [Layout]) -> List<Step> {
  List.filled_by(path.size, index => {
    before = if index == 0 { layout.empty } else { path[index - 1] }
    Step { move: layout.move_between(before, path[index]), after: layout.unpack(path[index]) }
  })
}

pub fn decide_ideally(workload: Workload, region: Region, budget: Budget) -> Finding {
  Finding {
    region,
    evidence: match ideal_search.explore(workload, region, budget) {
      :closed(layouts) =>
        :safe(StateSet.of(workload.sizes, region, layouts.map(each => layout.unpack(each))))
      :forced(lines) => :forced(Plan {
        lines: lines.map(((from, action)) => Line { state: layout.unpack(from), action }),
      })
      :over_budget => :undecided(budget)
    },
  }
}
