import ./model { SmallCase }
import ./pictures { heap_of }
import ./plain
import ./problem { ByteCount, Policy }

fn explore(workload: Workload, policy: Policy, region: Region, budget: Budget) -> plain.Answer {
  var searcher = Searcher.new(workload, policy, budget)
  plain.answer_of(searcher.explore(region))
}

fn compare_with_model(workload: Workload, policy: Policy, region: Region) {
  rules = Rules.new(workload, policy, region)
  expected = model.solve(workload, policy, region)
  needed = expected.pictures.size
  match explore(workload, policy, region, needed) {
    :closed(layouts) => {
      expect expected.failing_moves is none
      expect layouts.size == needed and layouts.is_sorted()
      expect Set.of(layouts.map(found => layout.unpack(found)))
        == Set.of(expected.pictures.map(picture => heap_of(picture)))
    }
    :failing(path, request) => {
      expect expected.failing_moves == path.size + 1
      var from = layout.empty
      for next in path {
        expect rules.leads_to(from, next)
        from = next
      }

      expect rules.failing_request(from) == request
    }
    :over_budget => panic("the model's states are within the budget")
  }

  if needed > 1 {
    expect explore(workload, policy, region, needed - 1) == :over_budget
  }
}

test "it finds the model's states or as short a failure, within exactly the model's budget" (
  case: SmallCase,
) {
  compare_with_model(case.workload(), case.policy, case.region)
}

test "it agrees with the model on either side of the smallest safe size" {
  compare_with_model(Workload { sizes: [1, 2, 3], ceiling: 6 }, each(Policy.all), each(8..13))
}

test "it agrees with the model on layouts that need the top half of the word" {
  compare_with_model(Workload { sizes: [9, 13], ceiling: 36 }, each(Policy.all), each(48, 60))
}

// With one size, first fit can reach every subset of the places.
test "a search that starts again with a higher cut finds every layout" {
  workload = Workload { sizes: [1], ceiling: 19 }
  expect explore(workload, :first_fit, 19, 1 << 19) is :closed(layouts) and layouts.size == 1 << 19
}

// Forgets every level that it may, and looks at the budget as often as it can.
fn compare_with_plain(
  workload: Workload,
  policy: Policy,
  region: Region,
  cut: Int,
  shard_count: Int,
  budget: Budget,
) {
  rules = Rules.new(workload, policy, region)
  if rules.failing_request(layout.empty) is not none { return }
  columns = Columns.new(rules, cut)
  grid = Grid.new(rules, columns)
  var search = Search.new(grid, shard_count)
  tuning = Tuning { max_rows: Int.max_value(), large_level: 0, least_quota: 0 }
  expect search.run(grid, budget, tuning).map(result => plain.answer_of(result))
    == plain.explore(rules, budget)
}

test "wherever it cuts, it gives the plain search's layouts or its very path" (
  case: SmallCase,
  cut: u8,
  shards: u8,
  budget: u8,
) {
  cut_address = Int(cut) % (case.region + 1)
  compare_with_plain(
    case.workload(),
    case.policy,
    case.region,
    cut_address,
    1 + shards % 5,
    each(1 + Int(budget), 9999),
  )
}

test "it gives the plain search's answers on long paths, wide words and many blocks" {
  set_time_limit(120s)
  (sizes, ceiling, region, cut): (List<ByteCount>, Int, Int, Int) = each(
    ([1, 2, 4], 7, 13, 6),
    ([1, 2], 9, 12, 10),
    ([1], 12, 12, 11),
    ([2, 3, 5], 11, 20, 9),
    ([9, 13], 36, 60, 25),
    ([1, 30], 31, 32, 4),
    ([1, 2], 2, 62, 62),
  )

  compare_with_plain(Workload { sizes, ceiling }, each(Policy.all), region, cut, 32, 30_000)
}

// The ceiling lets up to three of the smaller blocks be live, so there are few states.
test "it gives the plain search's answers up to the largest region, and the highest cut" (
  sizes: [Region; 2],
  spare: u8,
  below_largest: u8,
  below_highest: u8,
) {
  set_time_limit(120s)
  smaller = min(sizes[0], sizes[1])
  workload = Workload { sizes: [sizes[0], sizes[1]], ceiling: smaller + Int(spare) % (3 * smaller) }
  policy = each(Policy.all)
  largest = layout.largest_region(workload)
  region = largest - each(0, Int(below_largest) % largest)
  highest = widest_cut(Rules.new(workload, policy, region), 2000)
  compare_with_plain(
    workload,
    policy,
    region,
    highest - each(0, Int(below_highest) % (highest + 1)),
    2,
    500,
  )
}

test "a searcher's earlier regions don't change its answers" {
  workload = Workload { sizes: [1, 2, 4], ceiling: 6 }
  policy = each(Policy.all)
  var searcher = Searcher.new(workload, policy, 9999)
  for region in 1..=14 {
    expect plain.answer_of(searcher.explore(region))
      == plain.explore(Rules.new(workload, policy, region), 9999)
  }
}

test "a search that goes on from a smaller region gives what a new one would" (
  case: SmallCase,
  budget: u8,
  step: u8,
) {
  limit = each(1 + Int(budget), 9999)
  var searcher = Searcher.new(case.workload(), case.policy, limit)
  for region in case.region..=10 by 1 + step % 2 {
    expect plain.answer_of(searcher.explore(region))
      == plain.explore(Rules.new(case.workload(), case.policy, region), limit)
  }
}

test "the budget and the ceiling can be as large as an Int" {
  workload = Workload { sizes: [1, 2], ceiling: each(3, Int.max_value()) }
  policy = each(Policy.all)
  expect explore(workload, policy, 5, Int.max_value())
    == plain.explore(Rules.new(workload, policy, 5), Int.max_value())
}

test "every tiny problem has the model's verdict, at exactly the model's budget" {
  set_time_limit(120s)
  chosen = each(1..16)
  sizes = List.filled_by(4, n => ByteCount(n + 1)).filter(size => (chosen >> (size - 1)) & 1 == 1)
  workload = Workload { sizes, ceiling: each(1..=6) }
  policy = each(Policy.all)
  for region in 1..=10 { compare_with_model(workload, policy, region) }
}

test "the budget's edge is exact when many shards share it, whether or not the region is safe" {
  set_time_limit(120s)
  workload = Workload { sizes: [1, 2, 3], ceiling: 6 }
  policy = each(Policy.all)
  region = each(9, 10, 13)
  needed = model.solve(workload, policy, region).pictures.size
  expect plain.explore(Rules.new(workload, policy, region), needed) is not :over_budget
  expect plain.explore(Rules.new(workload, policy, region), needed - 1) is :over_budget
  compare_with_plain(workload, policy, region, each(3, 6), each(3, 32), each(needed - 1, needed))
}
