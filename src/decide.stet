// Turns the search's result for one region into evidence that the checker can read.
import ./layout { Layout }
import ./problem { Region }
import ./replay { Counterexample, Step }
import ./report { Finding }
import ./search { Searcher }

pub fn decide(edit searcher: Searcher, region: Region) -> Finding {
  Finding {
    region,
    evidence: match take searcher.explore(region) {
      :closed(states) => :safe(states)
      :failing(path, request) => :unsafe(Counterexample { steps: steps_along(path), request })
      :over_budget => :undecided(searcher.budget)
    },
  }
}

fn steps_along(path: [Layout]) -> List<Step> {
  List.filled_by(path.size, index => {
    before = if index == 0 { layout.empty } else { path[index - 1] }
    Step { move: layout.move_between(before, path[index]), after: layout.unpack(path[index]) }
  })
}
