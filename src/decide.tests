import ./problem { Allocator, Question }
import ./report { Report }

fn smallest_safe(sizes: List<problem.ByteCount>, ceiling: Int, allocator: Allocator) -> Int {
  question = Question { workload: Workload { sizes, ceiling }, allocator }
  var report = Report.new(question), region = 0
  var searcher = allocator.policy.map(policy => Searcher.new(question.workload, policy, 1_000_000))
  while report.smallest_safe() is none {
    region += 1
    report.add(
      if edit searcher is some(under_policy) {
        decide(edit under_policy, region)
      } else {
        decide_ideally(question.workload, region, 1_000_000)
      }
    )
  }

  region
}

// Robson (1971) showed that with sizes 1 and 2, no allocator can do with less than this.
test "no policy beats Robson's bound" {
  ceiling = each(1..9)
  expect smallest_safe([1, 2], ceiling, each(Allocator.all)) >= (3 * ceiling - 1) / 2
}

test "blocks of one size never fragment" {
  size = each(1, 3, 7)
  ceiling = each(7..10)
  expect smallest_safe([size], ceiling, each(Allocator.all)) == ceiling / size * size
}

test "a size above the ceiling, a repeated one and their order change nothing" {
  policy = each(Allocator.all)
  expect smallest_safe([Int.max_value(), 2, 1, 2], 5, policy) == smallest_safe([1, 2], 5, policy)
  expect smallest_safe([6], 5, policy) == 1
}

test "the ideal allocator meets Robson's bound" {
  ceiling = each(1..8)
  expect smallest_safe([1, 2], ceiling, :ideal) == (3 * ceiling - 1) / 2
}

test "the ideal allocator can need less than every policy" {
  expect smallest_safe([2, 3], 12, :ideal) == 15
  expect smallest_safe([2, 3], 12, each(:first_fit, :best_fit, :worst_fit)) == 20
}
