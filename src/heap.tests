import ./pictures { heap_of }

fn outcome(
  picture: Str,
  move: Move,
  policy: Policy = :first_fit,
  ceiling: ByteCount = 99,
) -> Outcome {
  heap_of(picture).after(move, Workload { sizes: [1, 2, 63, 64], ceiling }, policy, picture.size)
}

test "each policy chooses its own gap" {
  before = ".#...#..#=...."
  expect outcome(before, :allocate(2), :first_fit) == :done(heap_of(".##=.#..#=...."))
  expect outcome(before, :allocate(2), :best_fit) == :done(heap_of(".#...##=#=...."))
  expect outcome(before, :allocate(2), :worst_fit) == :done(heap_of(".#...#..#=#=.."))
}

test "a tie goes to the lowest address" {
  expect outcome("#..#..", :allocate(1), each(Policy.all)) == :done(heap_of("##.#.."))
}

test "a request fails if the free bytes aren't together" {
  expect outcome(".#.#.", :allocate(2), each(Policy.all)) == :no_room
}

test "a request has to be for one of the sizes, and within the ceiling" {
  expect outcome("#.....", :allocate(3)) == :illegal
  expect outcome("#.....", :allocate(2), ceiling: 2) == :illegal
  expect outcome("#.....", :allocate(2), ceiling: 3) == :done(heap_of("##=..."))
}

test "freeing a block leaves its neighbors alone" {
  expect outcome("##=#=", :free(1)) == :done(heap_of("#..#="))
  expect outcome("##=#=", :free(3)) == :done(heap_of("##=.."))
  expect outcome("##=#=.", :free(each(-1, 2, 5, 6, 64))) == :illegal
}

test "a block can fill the largest region" {
  full = "#" + "=".repeat(62)
  expect outcome(".".repeat(63), :allocate(63)) == :done(heap_of(full))
  expect outcome(".".repeat(63), :allocate(64)) == :no_room
  expect outcome(full, :free(0)) == :done(empty)
}

test "a picture reads back as it was drawn" { expect heap_of("#==.##=.").picture(8) == "#==.##=." }

test "a picture has the region's size, and no block without a first byte" {
  expect Heap.from_picture(each("", "#=", "#=..", "=..", "#.=", "#x."), 3) is none
}
