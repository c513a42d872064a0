import random
import sim
import tasks
import ./pictures { heap_of, random_heap }

test "a block that crosses the cut belongs to the tail" {
  numbering = Heads.new([1, 2], 4)
  (picture, head, tail) = each(
    ("#.#=#.", "#.#=..", "....#."),
    ("#..#=.", "#.....", "...#=."),
    ("#====#", "......", "#====#"),
    ("#==...", "#==...", "......"),
  )

  (number, found_tail) = numbering.split(heap_of(picture))
  expect numbering.heaps[number] == heap_of(head) and found_tail == heap_of(tail)
}

test "a set has just the heaps that were added, whatever the cut" (
  region: Region,
  cut: u8,
  seed: u64,
) {
  var rng = random.new(seed)
  numbering = Heads.new([1, 2], min(cut % 9, region))
  var pile = Pile.new(), added = List<Heap>()
  for _ in 0..3 {
    var batch = Batch.new()
    for _ in 0..rng.below(60) {
      state = if rng.below(4) == 0 {
        rng.choice(added) else heap.empty
      } else {
        random_heap(region, edit rng)
      }

      receipt = batch.add(numbering, state)
      expect batch.heap_for(numbering, receipt) == state
      added.push(state)
    }

    pile.add(batch)
  }

  set = pile.into_set(numbering)
  expect set.listed_count == added.size
  expect Set.of(set.list()) == Set.of(added) and set.list().size == Set.of(added).size
  expect set.tails.all((_, groups) => groups.is_sorted_by(group => group.index))
}

test "no heap is lost at the highest cut, or when entries take each other's places" {
  var rng = random.new(1)
  states = List.filled_by(10_000, _ => random_heap(20, edit rng))
  listed = StateSet.with_cut([1, 2], heads.cut_for(20, Int.max_value()), states + states).list()
  expect Set.of(listed) == Set.of(states) and listed.size == Set.of(states).size
}

fn is_refused(tail: Heap, group: Group) -> Bool {
  tasks.isolated(() => {
    var batch = Batch.new(), pile = Pile.new()
    batch.add_group(tail, group)
    pile.add(batch)
    pile.into_set(Heads.new([1, 2], 4)).list().is_empty()
  }) catch tasks.StopReport(_) {
    true
  }
}

test "a group that doesn't suit its tail stops the program, whoever made it" {
  sim.allow_panics(6)
  (number, _) = Heads.new([1, 2], 4).split(heap_of("...#.."))
  group = Group { index: u16(number / group_size), members: u64(1) << (number % group_size) }
  expect not is_refused(heap_of("....#="), group)

  expect is_refused(heap_of("....#="), Group { ..group, members: 0 })
  expect is_refused(heap_of("....#="), Group { ..group, members: group.members | (1 << 63) })
  expect is_refused(heap_of("....#="), Group { ..group, index: 999 })
  expect is_refused(heap_of("...#=."), group)
  expect is_refused(heap_of("..#.#="), Group { index: 0, members: 1 })
  expect is_refused(Heap { used: 1 << 4, starts: 0 }, group)
}
