import ./pictures { heap_of }

test "a block can't overwrite another, leave the region or pass the ceiling" {
  var memory = Memory.new(6, 4)
  expect memory.fill(1, 2)
  (start, size) = each((0, 2), (2, 1), (5, 2), (-1, 1), (3, 3))
  expect not memory.fill(start, size)
  expect memory.fill(4, 2)
  expect memory.bytes == [0, 2, 2, 0, 5, 5]
}

test "a block is released once, by its first byte" {
  var memory = Memory.new(4, 4)
  expect memory.fill(0, 2) and memory.fill(2, 2)
  expect not memory.release(each(-1, 1, 4))
  expect memory.release(0)
  expect not memory.release(0)
  expect memory.bytes == [0, 0, 3, 3]
}

test "a request is stuck only if it's within the ceiling and fits nowhere" {
  var memory = Memory.new(4, 4)
  expect memory.fill(1, 1)
  expect not memory.is_stuck_on(2)
  expect memory.is_stuck_on(3)
  expect not memory.is_stuck_on(4)
}

test "a region can begin with a heap's blocks, even if they're over the ceiling" {
  var memory = Memory.of(heap_of(".#=##=="), 7, 2)
  expect memory.bytes == [0, 2, 2, 4, 5, 5, 5]
  expect memory.release(3)
  expect memory.shows(heap_of(".#=.#=="))
  expect not memory.shows(heap_of(each(".#=##==", ".##.#==", "...#===")))
}
