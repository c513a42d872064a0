import ./problem { Allocator, Policy }
import ./report { Report }

const allocators = Policy.all.map(policy => Allocator.follows(policy)) + [Allocator.ideal]

fn smallest_safe(sizes: List<problem.ByteCount>, ceiling: Int, allocator: Allocator) -> Int {
  question = Question { workload: Workload { sizes, ceiling }, allocator }
  var decider = Decider.new(question, 1_000_000), report = Report.new(question), region = 0
  while report.smallest_safe() is none {
    region += 1
    report.add(decider.decide(region))
  }

  region
}

// Robson (1971) showed that with sizes 1 and 2, no allocator can do with less than this.
test "no policy beats Robson's bound" {
  ceiling = each(1..9)
  expect smallest_safe([1, 2], ceiling, each(allocators)) >= (3 * ceiling - 1) / 2
}

test "blocks of one size never fragment" {
  size = each(1, 3, 7)
  ceiling = each(7..10)
  expect smallest_safe([size], ceiling, each(allocators)) == ceiling / size * size
}

test "a size above the ceiling, a repeated one and their order change nothing" {
  policy = each(allocators)
  expect smallest_safe([Int.max_value(), 2, 1, 2], 5, policy) == smallest_safe([1, 2], 5, policy)
  expect smallest_safe([6], 5, policy) == 1
}

test "the ideal allocator meets Robson's bound" {
  ceiling = each(1..8)
  expect smallest_safe([1, 2], ceiling, :ideal) == (3 * ceiling - 1) / 2
}

test "the ideal allocator can need less than every policy" {
  expect smallest_safe([2, 3], 12, :ideal) == 15
  expect smallest_safe([2, 3], 12, :follows(each(Policy.all))) == 20
}
