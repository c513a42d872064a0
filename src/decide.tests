import ./problem { Policy, Problem }
import ./report { Report }

fn smallest_safe(sizes: List<problem.ByteCount>, ceiling: Int, policy: Policy) -> Int {
  var report = Report.new(Problem { sizes, ceiling, policy }), region = 0
  var searcher = Searcher.new(report.problem, 1_000_000)
  while report.smallest_safe() is none {
    region += 1
    report.add(decide(edit searcher, region))
  }

  region
}

// Robson (1971) showed that with sizes 1 and 2, no allocator can do with less than this.
test "no policy beats Robson's bound" {
  ceiling = each(1..9)
  expect smallest_safe([1, 2], ceiling, each(Policy.all)) >= (3 * ceiling - 1) / 2
}

test "blocks of one size never fragment" {
  size = each(1, 3, 7)
  ceiling = each(7..10)
  expect smallest_safe([size], ceiling, each(Policy.all)) == ceiling / size * size
}

test "a size above the ceiling, a repeated one and their order change nothing" {
  policy = each(Policy.all)
  expect smallest_safe([Int.max_value(), 2, 1, 2], 5, policy) == smallest_safe([1, 2], 5, policy)
  expect smallest_safe([6], 5, policy) == 1
}
