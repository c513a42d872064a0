import ./model { SmallCase }
import ./pictures { heap_of }
import ./problem { Policy, Problem, Region }

fn compare_with_model(problem: Problem, region: Region) {
  rules = Rules.new(problem, region)
  expected = model.solve(problem, region)
  needed = expected.pictures.size
  match explore(rules, needed) {
    :closed(layouts) => {
      expect expected.failing_moves is none
      expect layouts.size == needed and layouts.is_sorted()
      expect Set.of(layouts.map(found => layout.unpack(found)))
        == Set.of(expected.pictures.map(picture => heap_of(picture)))
    }
    :failing(path, request) => {
      expect expected.failing_moves == path.size + 1
      var from = layout.empty
      for next in path {
        expect leads_to(rules, from, next)
        from = next
      }

      expect rules.failing_request(from) == request
    }
    :over_budget => panic("the model's states are within the budget")
  }

  if needed > 1 { expect explore(rules, needed - 1) == :over_budget }
}

test "it finds the model's states or as short a failure, within exactly the model's budget" (
  case: SmallCase,
) {
  compare_with_model(case.problem(), case.region)
}

test "it agrees with the model on either side of the smallest safe size" {
  compare_with_model(
    Problem { sizes: [1, 2, 3], ceiling: 6, policy: each(Policy.all) },
    each(8..13),
  )
}

test "it agrees with the model on layouts that need the top half of the word" {
  compare_with_model(
    Problem { sizes: [9, 13], ceiling: 36, policy: each(Policy.all) },
    each(48, 60),
  )
}

// With one size, first fit can reach every subset of the places. The widest level here is more
// than one batch for each shard.
test "a level that takes more than one batch is expanded in full" {
  rules = Rules.new(Problem { sizes: [1], ceiling: 19, policy: :first_fit }, 19)
  expect explore(rules, 1 << 19) is :closed(layouts) and layouts.size == 1 << 19
}
