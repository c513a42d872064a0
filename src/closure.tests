import ./pictures { heap_of, heaps_of }

fn ones_and_twos(ceiling: Int) -> Workload { Workload { sizes: [1, 2], ceiling } }

// All that first fit can reach in two bytes, if both may be live.
const closed = ".. #. #= ## .#"

test "a closed set is accepted, in any order" {
  check(ones_and_twos(2), :first_fit, 2, heaps_of(closed))
  check(ones_and_twos(2), :first_fit, 2, heaps_of(closed).reversed())
}

test "a closed set may have states that can't be reached" {
  check(ones_and_twos(1), :first_fit, 2, heaps_of(".. #. .#"))
}

test "a set without the empty heap is rejected" {
  expect check(ones_and_twos(2), :first_fit, 2, []) fails :no_empty_heap
  expect check(ones_and_twos(2), :first_fit, 2, heaps_of("#. #= ## .#")) fails :no_empty_heap
}

test "a set that an allocation or a free can leave is rejected" {
  expect check(ones_and_twos(2), :first_fit, 2, heaps_of(".. #. ## .#")) fails :leaves_set(
    heap.empty,
    :allocate(2),
  )
  expect check(ones_and_twos(2), :first_fit, 2, heaps_of(".. #. #= ##")) fails :leaves_set(
    heap_of("##"),
    :free(0),
  )
}

test "a set in which a request fails is rejected" {
  states = heaps_of("... #.. #=. ##. #=# ##= ### .#. ..# .#= .## #.#")
  expect check(ones_and_twos(3), :first_fit, 3, states) fails :request_fails(
    heap_of(".#."),
    :allocate(2),
  )
}
