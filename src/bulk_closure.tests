import random
import ./closure
import ./model { SmallCase }
import ./pictures { heaps_of, random_heap }
import ./problem { Move, Policy }

// Compares it with the proved checker, and returns their verdict.
fn compare(problem: Problem, region: Region, cut: Int, states: [Heap]) -> Bool {
  expected = {
    closure.check(problem, region, states)
    true
  } catch _ {
    false
  }

  expect is_closed(problem, region, StateSet.with_cut(problem.sizes, cut, states)) == expected
  expected
}

// All that can be reached from these heaps, leaving out the requests that fail.
fn reachable(problem: Problem, region: Region, from: [Heap]) -> List<Heap> {
  moves = List.filled_by(region, address => Move.free(address))
    + problem.sizes.map(size => Move.allocate(size))
  var states = copy from, seen = Set.of(from), done = 0
  while done < states.size {
    for move in moves {
      if states[done].after(move, problem, region) is :done(next) and seen.add(next) {
        states.push(next)
      }
    }

    done += 1
  }

  states
}

test "it agrees with the proved checker, with stray states or with one missing" (
  case: SmallCase,
  cut: u8,
  seed: u64,
) {
  var rng = random.new(seed)
  (problem, region) = (case.problem(), case.region)
  cut_address = min(Int(cut) % 8, region)
  strays = List.filled_by(rng.below(3), _ => random_heap(region, edit rng))
  var states = reachable(problem, region, strays + [heap.empty])
  _ = compare(problem, region, cut_address, states)
  states.swap_remove(rng.below(states.size))
  _ = compare(problem, region, cut_address, states)
}

test "it notices each state that's missing from a closed set" {
  problem = Problem { sizes: [1, 3], ceiling: 4, policy: each(Policy.all) }
  cut = each(0, 2, 3, 5)
  states = reachable(problem, 9, [heap.empty])
  expect compare(problem, 9, cut, states)
  for index in 0..states.size {
    expect not compare(problem, 9, cut, states[..index].list() + states[index + 1..].list())
  }
}

// A missing state that has the ceiling's bytes live can only be noticed by a request.
test "it agrees on sets of many tails and many groups, and of the widest heaps" {
  set_time_limit(120s)
  (sizes, ceiling, region, cut): (List<ByteCount>, Int, Int, Int) =
    each(([1, 2], 6, 14, 4), ([1, 2, 3], 5, 13, 9), ([2, 3], 9, 24, 8), ([9, 13], 36, 63, 6))

  problem = Problem { sizes, ceiling, policy: each(Policy.all) }
  var rng = random.new(1)
  states = reachable(problem, region, [heap.empty])
  _ = compare(problem, region, cut, states)
  for _ in 0..6 {
    missing =
      rng.choice(states.filter(state => state.live_bytes() == ceiling)) else panic("some are full")
    expect not compare(problem, region, cut, states.filter(state => state != missing))
  }
}

test "a size that's above the region fails at once, unless it's above the ceiling too" {
  huge = Int.max_value()
  states = [heap.empty]
  expect not compare(Problem { sizes: [huge], ceiling: huge, policy: :first_fit }, 63, 3, states)
  expect compare(Problem { sizes: [huge], ceiling: huge - 1, policy: :first_fit }, 63, 3, states)
}

// Only a faulty search could make such a set, and a certificate couldn't show it.
test "a set with a block beyond the region is rejected" {
  problem = Problem { sizes: [1], ceiling: 1, policy: :first_fit }
  expect is_closed(problem, 2, StateSet.of(problem.sizes, 2, heaps_of(".. #. .#")))
  expect not is_closed(problem, 2, StateSet.of(problem.sizes, 2, heaps_of("... #.. ..#")))
}
