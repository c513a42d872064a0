// A set of heaps, kept as a bit for each head that each tail has. heads.stet says what those are.
import ./bits
import ./heads { Heads, group_size, max_heads }
import ./heap { Heap }
import ./problem { ByteCount, Region }

// Bit n of `members` stands for the head whose number is `group_size * index + n`.
pub data Group { index: u16, members: u64 }

pub type StateSet {
  pub readonly heads: Heads,
  pub readonly tails: Map<Heap, List<Group>>,
  pub readonly listed_count: Int,  // a heap that was listed twice counts twice
}
  claim every tail, groups in @tails { is_in_order(groups) and suit(@heads, tail, groups) }

pub spec fn is_in_order(groups: [Group]) -> Bool {
  groups.size > 0 and every later in 0..groups.size {
    every earlier in 0..later { groups[earlier].index < groups[later].index }
  }
}

// No group is empty, no member's number is left over, and the tail overlaps none of the heads.
pub spec fn suit(numbering: Heads, tail: Heap, groups: [Group]) -> Bool {
  (every group in groups {
    group.members != 0 and group_size * (group.index + 1) <= numbering.heaps.size
  })
    and every number in 0..max_heads {
      if have(groups, number) { numbering.goes_with(tail, number) }
    }
}

pub spec fn Group.has(self, number: Int) -> Bool { has_bit(@members, number - group_size * @index) }

pub spec fn have(groups: [Group], number: Int) -> Bool {
  any group in groups { group.has(number) }
}

pub spec fn StateSet.holds(self, tail: Heap, number: Int) -> Bool {
  @tails.get(tail) is some(groups) and have(groups, number)
}

// What it means for a state to be in the set.
pub spec fn StateSet.has(self, state: Heap) -> Bool {
  any tail: Heap {
    any number in 0..max_heads { @holds(tail, number) and @heads.joins(tail, number, state) }
  }
}

pub fn StateSet.of(sizes: [ByteCount], region: Region, states: [Heap]) -> StateSet {
  proved require every state in states { state.is_drawable() }
  claim every state: Heap { result.has(state) == states.has(state) }

  StateSet.with_cut(sizes, heads.cut_for(region, states.size), states)
}

pub fn StateSet.with_cut(sizes: [ByteCount], cut: Int, states: [Heap]) -> StateSet {
  proved require every state in states { state.is_drawable() }
  claim every state: Heap { result.has(state) == states.has(state) }

  numbering = Heads.new(sizes, cut)
  var batch = Batch.new(), pile = Pile {}
  for at, state in states {
    invariant every other: Heap { batch.has(numbering, other) == states[..at].has(other) }

    _ = batch.add(numbering, state)
  }

  pile.add(batch)
  pile.into_set(numbering)
}

pub fn StateSet.list(self) -> List<Heap> {
  claim every state: Heap { result.has(state) == @has(state) }

  var states = List<Heap>()
  for tail, groups in @tails {
    invariant every state in states { @has(state) }
    invariant every done: Heap {
      every number in 0..max_heads {
        if not _rest.has(done) and @holds(done, number) {
          states.has(done.with_blocks_of(@heads.heaps[number]))
        }
      }
    }

    states.append(states_with(@heads, tail, groups))
  }

  states
}

fn states_with(numbering: Heads, tail: Heap, groups: [Group]) -> List<Heap> {
  claim every state: Heap {
    result.has(state) == any number in 0..numbering.heaps.size {
      have(groups, number) and numbering.joins(tail, number, state)
    }
  }

  var states = List<Heap>()
  for at, group in groups {
    for lane in 0..group_size {
      invariant every state: Heap {
        states.has(state) == any number in 0..numbering.heaps.size {
          (have(groups[..at], number)
              or (group.has(number) and number < group_size * group.index + lane))
            and numbering.joins(tail, number, state)
        }
      }

      if (group.members >> lane) & 1 == 0 { continue }
      states.push(tail.with_blocks_of(numbering.heaps[group_size * Int(group.index) + lane]))
    }
  }

  states
}

// Says whether the set has this tail with each of the heads that `wanted` picks from the groups.
pub inline fn StateSet.covers(self, tail: Heap, groups: [Group], wanted: fn(Group) -> u64) -> Bool {
  claim if result {
    every group in groups { @holds_all(tail, group.index, wanted(group)) }
  }

  listed: [Group] = if @tails.get(tail) is some(found) { found } else { [] }
  var at = 0, missing: u64 = 0
  for next, group in groups {
    invariant 0 <= at <= listed.size
    invariant if missing == 0 {
      every done in 0..next { @holds_all(tail, groups[done].index, wanted(groups[done])) }
    }

    while at < listed.size and listed[at].index < group.index { at += 1 }
    members = if at < listed.size and listed[at].index == group.index {
      listed[at].members
    } else {
      0
    }

    asked = wanted(group)
    missing |= asked & ~members
  }

  missing == 0
}

pub spec fn StateSet.holds_all(self, tail: Heap, index: Int, members: u64) -> Bool {
  every lane in 0..group_size {
    if has_bit(members, lane) { @holds(tail, group_size * index + lane) }
  }
}

data Entry { tail: Heap, group: Group }

const recent_bits = 13

// One thread's heaps, on their way to a set. `recent` finds an entry by its hash, unless a later
// one has taken its place. Then the group just gets a second entry. The first entry matches no
// heap.
pub type Batch { entries: List<Entry>, recent: List<u32>, pub readonly count: Size = 0 }
  claim @entries.size > 0 and @entries[0].group.index == u16.max_value()

pub spec fn Batch.holds(self, tail: Heap, number: Int) -> Bool {
  any entry in @entries { entry.tail == tail and entry.group.has(number) }
}

pub spec fn Batch.has(self, numbering: Heads, state: Heap) -> Bool {
  any tail: Heap {
    any number in 0..max_heads {
      @holds(tail, number) and numbering.joins(tail, number, state)
    }
  }
}

pub fn Batch.new() -> Batch {
  claim result.count == 0
  claim every tail: Heap {
    every number in 0..max_heads { not result.holds(tail, number) }
  }

  Batch {
    entries: [Entry { tail: heap.empty, group: Group { index: u16.max_value(), members: 0 } }],
    recent: List.filled(1 << recent_bits, u32(0)),
  }
}

// Returns a receipt, from which `heap_for` gives the heap back.
pub inline fn Batch.add(edit self, numbering: Heads, state: Heap) -> Int {
  claim @count == old @count + 1
  claim if state.is_drawable() {
    every other: Heap {
      @has(numbering, other) == ((old self).has(numbering, other) or other == state)
    }
  }

  (number, tail) = numbering.split(state)
  @add_member(tail, number)
}

inline fn Batch.add_member(edit self, tail: Heap, number: Int) -> Int {
  require 0 <= number < max_heads
  claim @count == old @count + 1
  claim every other_tail: Heap {
    every other in 0..max_heads {
      @holds(other_tail, other)
        == ((old self).holds(other_tail, other) or (other_tail == tail and other == number))
    }
  }

  index = u16(number / group_size)
  hash =
    ((tail.used +% u64(index)) *% 0x9e37_79b9_7f4a_7c15) +% (tail.starts *% 0xc2b2_ae3d_27d4_eb4f)
  slot = Int(hash >> (64 - recent_bits))
  var at = Int(@recent[slot])
  found = @entries[at]
  if (found.tail.used ^ tail.used)
        | (found.tail.starts ^ tail.starts)
        | u64(found.group.index ^ index)
      != 0 {
    at = @entries.size
    @recent[slot] = u32(at)
    @entries.push(Entry { tail, group: Group { index, members: 0 } })
  }

  prove @entries[at].tail == tail and @entries[at].group.index == index
  @entries[at].group.members = bits.with_bit(@entries[at].group.members, number % group_size)
  @count += 1
  group_size * at + number % group_size
}

// The group has to suit the tail, which `Pile.into_set` checks.
pub inline fn Batch.add_group(edit self, tail: Heap, group: Group) {
  @entries.push(Entry { tail, group })
  @count += group.members.count_ones()
}

pub fn Batch.heap_for(self, numbering: Heads, receipt: Int) -> Heap {
  entry = @entries[receipt / group_size]
  entry.tail.with_blocks_of(
    numbering.heaps[group_size * Int(entry.group.index) + receipt % group_size]
  )
}

// The batches so far. A tail's groups are in no order, and may repeat.
pub type Pile { tails: Map<Heap, List<Group>> = Map(), listed_count: Int = 0 }

pub fn Pile.new() -> Pile {
  claim every tail: Heap {
    every number in 0..max_heads { not result.holds(tail, number) }
  }

  Pile {}
}

pub fn Pile.add(edit self, batch: Batch) {
  claim every tail: Heap {
    every number in 0..max_heads {
      @holds(tail, number) == ((old self).holds(tail, number) or batch.holds(tail, number))
    }
  }

  for at in 1..batch.entries.size {
    invariant every tail: Heap {
      every number in 0..max_heads {
        @holds(tail, number)
          == ((old self).holds(tail, number) or any done in 0..at {
            batch.entries[done].tail == tail and batch.entries[done].group.has(number)
          })
      }
    }

    @add_group(batch.entries[at].tail, batch.entries[at].group)
  }

  @listed_count += batch.count
}

inline fn Pile.add_group(edit self, tail: Heap, group: Group) {
  claim every other: Heap {
    every number in 0..max_heads {
      @holds(other, number)
        == ((old self).holds(other, number) or (other == tail and group.has(number)))
    }
  }

  @tails.get_or_insert(tail, []).push(group)
}

pub spec fn Pile.holds(self, tail: Heap, number: Int) -> Bool {
  @tails.get(tail) is some(groups) and have(groups, number)
}

// This is the only way to make a set. It panics if a batch had a group that doesn't suit its tail,
// so the set's shape doesn't depend on who filled the batches.
pub fn Pile.into_set(take self, take numbering: Heads) -> StateSet {
  claim identical(result.heads, numbering)
  claim every tail: Heap {
    every number in 0..max_heads { result.holds(tail, number) == @holds(tail, number) }
  }

  spec piled = @tails
  tails = @tails.keys()
  var lists = List<List<Group>>()
  for at in 0..tails.size {
    invariant @tails.keys() == tails and lists.size == at
    invariant every done in 0..at { lists[done] == piled.value_at(done) }

    lists.push(@tails.value_at(at).take())
  }

  lists.parallel_each((at, edit groups) => {
    invariant every done in 0..at {
      is_tidied(numbering, tails[done], lists[done], piled.value_at(done))
    }

    tidy(numbering, tails[at], edit groups)
  })

  spec tidied = lists
  for at in 0..tails.size {
    invariant @tails.keys() == tails and lists.size == tails.size
    invariant every done in 0..at { @tails.value_at(done) == tidied[done] }

    @tails.value_at(at) = lists[at].take()
  }

  StateSet { heads: numbering, tails: take @tails, listed_count: @listed_count }
}

spec fn is_tidied(numbering: Heads, tail: Heap, groups: [Group], before: [Group]) -> Bool {
  opaque

  is_in_order(groups)
    and suit(numbering, tail, groups)
    and every number in 0..max_heads { have(groups, number) == have(before, number) }
}

simd fn tidy(numbering: Heads, tail: Heap, edit groups: List<Group>) {
  claim is_tidied(numbering, tail, groups, old groups)

  merge_repeats(edit groups)
  for at, group in groups {
    invariant suit(numbering, tail, groups[..at])

    suiting = numbering.going_with(tail, group.index)
    if group.members == 0 or group.members & ~suiting != 0 {
      panic("a group doesn't suit its tail")
    }

    prove every lane in 0..64 {
      if has_bit(group.members, lane) { has_bit(suiting, lane) }
    } by bits
  }
}

fn merge_repeats(edit groups: List<Group>) {
  require groups.size > 0
  claim is_in_order(groups)
  claim every number in 0..max_heads { have(groups, number) == have(old groups, number) }

  groups.sort_by_int(group => group.index)
  spec sorted = groups
  var last = 0
  for next in 1..groups.size {
    invariant 0 <= last < next and groups.size == sorted.size
    invariant every later in next..groups.size { groups[later] == sorted[later] }
    invariant is_in_order(groups[..last + 1]) and groups[last].index == sorted[next - 1].index
    invariant every number in 0..max_heads {
      have(groups[..last + 1], number) == have(sorted[..next], number)
    }

    if groups[next].index == groups[last].index {
      proof bits.of_or(groups[last].members, groups[next].members)
      groups[last].members |= groups[next].members
    } else {
      last += 1
      groups[last] = groups[next]
    }
  }

  groups.truncate(last + 1)
}
