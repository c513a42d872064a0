// The search as it would be written without regard to speed, a word at a time. Unlike the model, it
// says just which path is printed.
import ./layout { Layout, Rules }
import ./search { Budget, Result }

// A `Result` that can be compared. Its layouts are in ascending order.
pub type Answer =
  | closed(layouts: List<Layout>)
  | failing(path: List<Layout>, request: Int)
  | over_budget

pub fn answer_of(result: Result) -> Answer {
  match result {
    :closed(states) => {
      expect states.listed_count == states.list().size
      :closed(states.list().map(state => layout.pack(state)).sorted())
    }
    :failing(path, request) => :failing(path, request)
    :over_budget => :over_budget
  }
}

pub fn explore(rules: Rules, budget: Budget) -> Answer {
  var least_parents = Map.of_pairs([(layout.empty, layout.empty)])
  var level: List<Layout> = [layout.empty]
  while not level.is_empty() {
    for last in level {
      request = rules.failing_request(last) else continue
      var path = List<Layout>(), current = last
      while current != layout.empty {
        path.push(current)
        current = least_parents.get(current) else panic("every layout has a parent")
      }

      return :failing(path.reversed(), request)
    }

    var reached = List<Layout>()
    for from in level {
      rules.each_successor(from, next => {
        if least_parents.has(next) { return }
        least_parents[next] = from
        reached.push(next)
      })
    }

    if least_parents.size > budget { return :over_budget }
    level = reached.sorted()
  }

  :closed(least_parents.keys().sorted())
}
