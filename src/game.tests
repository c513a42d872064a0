import ./pictures { heap_of, heaps_of }

fn after(picture: Str, move: Move) -> List<Heap> {
  successors(heap_of(picture), move, picture.size)
}

test "a block can go wherever it fits, even in the middle of a gap" {
  expect after("....#..", :allocate(2)) == heaps_of("#=..#.. .#=.#.. ..#=#.. ....##=")
}

test "a request that fits nowhere leads nowhere" {
  expect after(".#.#.", :allocate(each(2, 6, 64, Int.max_value()))) == []
}

test "a block can fill the largest region, or take its last byte" {
  expect after(".".repeat(63), :allocate(63)) == [heap_of("#" + "=".repeat(62))]
  expect after("#".repeat(62) + ".", :allocate(1)) == [heap_of("#".repeat(63))]
}

test "only a live block can be freed, and that leads to one heap" {
  expect after("##=#=.", :free(1)) == heaps_of("#..#=.")
  expect after("##=#=.", :free(each(-1, 2, 5, 6, 64))) == []
}
