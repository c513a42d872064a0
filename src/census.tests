import ./model { SmallCase }

fn count(take sizes: List<ByteCount>, ceiling: ByteCount, region: Region) -> Int {
  Census.new(Workload { sizes, ceiling }, region).count
}

// Checks that each layout's number is its position.
fn layouts_of(census: Census) -> List<Layout> {
  var layouts = List<Layout>()
  census.each_layout(next => {
    expect census.number_of(next) == layouts.size
    layouts.push(next)
  })

  expect layouts.size == census.count
  layouts
}

test "the layouts are the model's heaps, and each has a number of its own" (case: SmallCase) {
  layouts = layouts_of(Census.new(case.workload(), case.region))
  expect Set.of(layouts.map(next => layout.unpack(next).picture(case.region)))
    == model.all_heaps(case.workload(), case.region)
}

test "layouts that take all of a word are numbered too" {
  (sizes, ceiling, region): (List<ByteCount>, Int, Int) =
    each(([63], 63, 63), ([1], 1, 63), ([21, 30], 62, 62), ([1, 2], 2, 62))
  expect layouts_of(Census.new(Workload { sizes, ceiling }, region)).any(next => next >> 63 == 1)
}

test "the empty heap counts, and a size that repeats or never fits adds nothing" {
  expect count([5], 4, 9) == 1
  expect count([2, Int.max_value(), 1, 2], Int.max_value(), 3) == 12
}

test "far more layouts can be counted than could be listed" {
  expect count([1], 32, 32) == 1 << 32

  // With blocks of every size, it's the 65th Fibonacci number.
  expect count(List.filled_by(32, n => ByteCount(n + 1)), 32, 32) == 17_167_680_177_565
}
