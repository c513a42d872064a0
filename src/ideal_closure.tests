import ./pictures { heap_of, heaps_of }

const twos_and_threes = Workload { sizes: [3, 2, 3], ceiling: 5 }

// It leaves out such heaps as .#=.., where a request for 3 would fail.
const closed = "..... ...#= ..#== #==#= #=#== #==.. #=..."

test "a set is accepted if one placement of each request stays in it" {
  check(twos_and_threes, 5, heaps_of("{closed} #=.#="))
  check(twos_and_threes, 5, heaps_of("{closed} #=.#=").reversed())
}

test "a set may have states that can't be reached, even with other sizes or over the ceiling" {
  check(Workload { sizes: [1, 9], ceiling: 1 }, 3, heaps_of("... ..# #=. #=#"))
}

test "a set without the empty heap is rejected" {
  expect check(twos_and_threes, 5, each([], heaps_of("#=..."))) fails :no_empty_heap
}

test "a set is rejected if no placement of a request stays in it" {
  expect check(twos_and_threes, 5, heaps_of(closed)) fails :leaves_set(
    heap_of("...#="),
    :allocate(2),
  )
}

test "a set is rejected if a free leaves it" {
  expect check(twos_and_threes, 5, heaps_of("{closed} #=.#= .#=#=")) fails :leaves_set(
    heap_of(".#=#="),
    :free(3),
  )
}

test "a set in which a request fits nowhere is rejected" {
  expect check(
    twos_and_threes,
    5,
    heaps_of("{closed} #=.#= .#=#= .#=..").reversed(),
  ) fails :request_fails(heap_of(".#=.."), :allocate(3))
}
