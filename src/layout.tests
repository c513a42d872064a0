import random
import ./game
import ./pictures { heap_of, random_heap }

test "a block takes one bit more than its size" {
  expect unpack(0b0_1001_0_11) == heap_of("#.#==.")
  expect unpack(empty) == heap.empty
}

test "a region fits if its bytes and its blocks come to at most 64" {
  ones = Workload { sizes: [1, 8], ceiling: 20 }
  expect largest_region(ones) == 44
  expect largest_region(Workload { ..ones, ceiling: 999 }) == 32
  expect largest_region(Workload { ..ones, sizes: [20] }) == 63
}

fn successors(rules: Rules, layout: Layout) -> List<Layout> {
  var found = List<Layout>()
  rules.each_successor(layout, next => found.push(next))
  found
}

// Compares every move from a layout with the checker's rules, and returns the successors.
fn compare_moves(
  workload: Workload,
  policy: Policy,
  region: Region,
  layout: Layout,
) -> List<Layout> {
  rules = Rules.new(workload, policy, region)
  state = unpack(layout)
  failing = workload.sizes.filter(
    size => state.after(:allocate(size), workload, policy, region) is :no_room
  )
  expect rules.failing_request(layout) == failing.max()
  if not failing.is_empty() { return [] }

  moves = List.filled_by(region, address => Move.free(address))
    + rules.sizes.map(size => Move.allocate(size))
  legal = moves.filter(move => state.after(move, workload, policy, region) is not :illegal)
  found = successors(rules, layout)
  expect found.map(next => move_between(layout, next)) == legal
  for index, move in legal {
    expect state.after(move, workload, policy, region) == :done(unpack(found[index]))
  }

  found
}

type SmallSize = Int where 1 <= it <= 12

test "a random walk agrees with the checker's rules" (
  sizes: [SmallSize; 3],
  ceiling: Region,
  policy: Policy,
  seed: u64,
) {
  workload = Workload { sizes: sizes[..].map(size => ByteCount(size)), ceiling }
  var rng = random.new(seed), layout = empty
  region = min(1 + rng.below(63), largest_region(workload))
  for _ in 0..60 {
    found = compare_moves(workload, policy, region, layout)
    if found.is_empty() { break }

    // The last successor allocates, if any does, so leaning that way fills the heap.
    layout = found[if rng.below(3) == 0 { found.size - 1 } else { rng.below(found.size) }]
  }
}

test "the word's last bit can be used" {
  (size, region) = each((1, 32), (7, 56), (63, 63))
  workload = Workload { sizes: [size], ceiling: region }
  policy = each(Policy.all)
  var layout = empty
  for _ in 0..region / size {
    layout = compare_moves(workload, policy, region, layout).last() else panic("there's room")
  }

  expect layout.leading_zeros() == 0
  expect compare_moves(workload, policy, region, layout).size == region / size
}

test "a request can be far larger than the region" {
  huge = Int.max_value()
  rules = Rules.new(Workload { sizes: [huge], ceiling: huge }, :first_fit, 63)
  expect rules.failing_request(empty) == huge
}

test "a layout unpacks to the heap that it was packed from, and is cut as its blocks lie" (
  region: Region,
  cut: Region,
  seed: u64,
) {
  var rng = random.new(seed)
  state = random_heap(region, edit rng)
  if region + state.starts.count_ones() > 64 { return }
  layout = pack(state)
  expect unpack(layout) == state

  (lower, upper) = cut_at(layout, cut)
  expect joined(lower, upper) == layout and end_address(lower) <= cut
  expect upper == empty or (upper & (upper - 1)).trailing_zeros() > cut
}

test "a block's placements are those of the checker's rules" (size: SmallSize, seed: u64) {
  var rng = random.new(seed), found = List<Heap>()
  region = 1 + rng.below(63)
  state = random_heap(region, edit rng)
  if region + state.block_count() >= 64 { return }
  each_placement(pack(state), size, region, next => found.push(unpack(next)))
  expect found == game.successors(state, :allocate(size), region)
}
