import ./game
import ./model { SmallCase }

fn compare_with_model(workload: Workload, region: Region) {
  answer = model.solve_ideally(workload, region)
  needed = model.all_heaps(workload, region).size
  if needed > 1 { expect explore(workload, region, needed - 1) is :over_budget }
  match explore(workload, region, needed) {
    :closed(layouts) => {
      expect answer.failing_moves is none and layouts.size == answer.pictures.size
      expect Set.of(layouts.map(next => layout.unpack(next).picture(region))) == answer.pictures
    }
    :forced(lines) => expect longest_play(lines, region) == answer.failing_moves
    :over_budget => expect false
  }
}

// Checks that play reaches every line, and never goes back.
fn longest_play(lines: [(Layout, Action)], region: Region) -> Int {
  var waiting = Map.of_pairs([(layout.empty, 1)]), longest = 0
  for (from, action) in lines {
    moves = waiting.swap_remove(from) else panic("play reaches this line")
    longest = max(longest, moves)
    for next in game.successors(layout.unpack(from), action.move(), region) {
      edit later = waiting.get_or_insert(layout.pack(next), 0)
      later = max(later, moves + 1)
    }
  }

  expect waiting.is_empty()
  longest
}

test "every tiny problem has the model's answer, at exactly the model's budget" {
  set_time_limit(120s)
  chosen = each(1..16)
  sizes = List.filled_by(4, n => ByteCount(n + 1)).filter(size => (chosen >> (size - 1)) & 1 == 1)
  workload = Workload { sizes, ceiling: each(1..=6) }
  for region in 1..=9 { compare_with_model(workload, region) }
}

test "sizes may repeat, come in any order or be above the ceiling" (case: SmallCase) {
  compare_with_model(case.workload(), case.region)
}

test "it agrees with the model on long plays and in wide regions" {
  set_time_limit(120s)
  (sizes, ceiling, region): (List<ByteCount>, Int, Int) = each(
    ([2, 3], 12, 14),
    ([2, 3], 12, 15),
    ([1, 2], 7, 9),
    ([11, 20], 42, 45),
    ([11, 20], 42, 61),
    ([31], 62, 62),
    ([40], 40, 63),
  )

  compare_with_model(Workload { sizes, ceiling }, region)
}

test "the budget, the ceiling and a size can be as large as an Int" {
  huge = Int.max_value()
  compare_with_model(Workload { sizes: [1, 2], ceiling: huge }, 5)
  expect explore(Workload { sizes: [1, huge], ceiling: huge }, 32, huge)
    == :forced([(layout.empty, :cannot(huge))])
}
