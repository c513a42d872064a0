import random
import ./closure
import ./model { SmallCase }
import ./pictures { heaps_of, random_heap }
import ./problem { Move, Policy }

// Compares it with the plain checker, and returns their verdict.
fn compare(workload: Workload, policy: Policy, region: Region, cut: Int, states: [Heap]) -> Bool {
  expected = {
    closure.check(workload, policy, region, states)
    true
  } catch _ {
    false
  }

  expect is_closed(workload, policy, region, StateSet.with_cut(workload.sizes, cut, states))
    == expected
  expected
}

// All that can be reached from these heaps, leaving out the requests that fail.
fn reachable(workload: Workload, policy: Policy, region: Region, from: [Heap]) -> List<Heap> {
  moves = List.filled_by(region, address => Move.free(address))
    + workload.sizes.map(size => Move.allocate(size))
  var states = copy from, seen = Set.of(from), done = 0
  while done < states.size {
    for move in moves {
      if states[done].after(move, workload, policy, region) is :done(next) and seen.add(next) {
        states.push(next)
      }
    }

    done += 1
  }

  states
}

test "it agrees with the plain checker, with stray states or with one missing" (
  case: SmallCase,
  cut: u8,
  seed: u64,
) {
  var rng = random.new(seed)
  (workload, policy, region) = (case.workload(), case.policy, case.region)
  cut_address = min(Int(cut) % 8, region)
  strays = List.filled_by(rng.below(3), _ => random_heap(region, edit rng))
  var states = reachable(workload, policy, region, strays + [heap.empty])
  _ = compare(workload, policy, region, cut_address, states)
  states.swap_remove(rng.below(states.size))
  _ = compare(workload, policy, region, cut_address, states)
}

test "it notices each state that's missing from a closed set" {
  workload = Workload { sizes: [1, 3], ceiling: 4 }
  policy = each(Policy.all)
  cut = each(0, 2, 3, 5)
  states = reachable(workload, policy, 9, [heap.empty])
  expect compare(workload, policy, 9, cut, states)
  for index in 0..states.size {
    expect not compare(
      workload,
      policy,
      9,
      cut,
      states[..index].list() + states[index + 1..].list(),
    )
  }
}

// A missing state that has the ceiling's bytes live can only be noticed by a request.
test "it agrees on sets of many tails and many groups, and of the widest heaps" {
  set_time_limit(120s)
  (sizes, ceiling, region, cut): (List<ByteCount>, Int, Int, Int) =
    each(([1, 2], 6, 14, 4), ([1, 2, 3], 5, 13, 9), ([2, 3], 9, 24, 8), ([9, 13], 36, 63, 6))

  workload = Workload { sizes, ceiling }
  policy = each(Policy.all)
  var rng = random.new(1)
  states = reachable(workload, policy, region, [heap.empty])
  _ = compare(workload, policy, region, cut, states)
  for _ in 0..6 {
    missing =
      rng.choice(states.filter(state => state.live_bytes() == ceiling)) else panic("some are full")
    expect not compare(workload, policy, region, cut, states.filter(state => state != missing))
  }
}

test "a size that's above the region fails at once, unless it's above the ceiling too" {
  huge = Int.max_value()
  states = [heap.empty]
  expect not compare(Workload { sizes: [huge], ceiling: huge }, :first_fit, 63, 3, states)
  expect compare(Workload { sizes: [huge], ceiling: huge - 1 }, :first_fit, 63, 3, states)
}

// Only a faulty search could make such a set, and a certificate couldn't show it.
test "a set with a block beyond the region is rejected" {
  workload = Workload { sizes: [1], ceiling: 1 }
  expect is_closed(workload, :first_fit, 2, StateSet.of([1], 2, heaps_of(".. #. .#")))
  expect not is_closed(workload, :first_fit, 2, StateSet.of([1], 2, heaps_of("... #.. ..#")))
}
