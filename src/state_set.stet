// A set of heaps, kept as a bit for each head that each tail has. heads.stet says what those are.
import ./heads { Heads, group_size }
import ./heap { Heap }
import ./problem { Problem, Region }

// Bit n of `members` stands for the head whose number is `group_size * index + n`.
pub data Group { index: u16, members: u64 }

// Each tail's groups are in order of index, and none is empty.
pub type StateSet {
  pub readonly heads: Heads,
  pub readonly tails: Map<Heap, List<Group>>,
  pub readonly listed_count: Int,  // a heap that was listed twice counts twice
}

pub fn StateSet.of(problem: Problem, region: Region, states: [Heap]) -> StateSet {
  numbering = Heads.new(problem.sizes, heads.cut_for(region, states.size))
  var batch = Batch.new(), pile = Pile {}
  for state in states { _ = batch.add(numbering, state) }
  pile.add(batch)
  pile.into_set(numbering)
}

pub fn StateSet.list(self) -> List<Heap> {
  var states = List<Heap>()
  for tail, groups in @tails {
    for group in groups {
      each_member(group, number => states.push(tail.with_blocks_of(@heads.heaps[number])))
    }
  }

  states
}

pub inline fn each_member(group: Group, visit: fn(Int)) {
  var members = group.members
  while members != 0 {
    visit(group_size * Int(group.index) + members.trailing_zeros())
    members &= members - 1
  }
}

data Entry { tail: Heap, group: Group }

const recent_bits = 13

// One thread's heaps, on their way to a set. `recent` finds an entry by its hash, unless a later
// one has taken its place. Then the group just gets a second entry. The first entry matches no
// heap.
pub type Batch { entries: List<Entry>, recent: List<u32>, pub readonly count: Size = 0 }

pub fn Batch.new() -> Batch {
  Batch {
    entries: [Entry { tail: heap.empty, group: Group { index: u16.max_value(), members: 0 } }],
    recent: List.filled(1 << recent_bits, u32(0)),
  }
}

// Returns a receipt, from which `heap_for` gives the heap back.
pub inline fn Batch.add(edit self, numbering: Heads, state: Heap) -> Int {
  (number, tail) = numbering.split(state)
  index = u16(number / group_size)
  hash =
    ((tail.used +% u64(index)) *% 0x9e37_79b9_7f4a_7c15) +% (tail.starts *% 0xc2b2_ae3d_27d4_eb4f)
  slot = Int(hash >> (64 - recent_bits))
  var at = Int(@recent[slot])
  found = @entries[at]
  if (found.tail.used ^ tail.used)
        | (found.tail.starts ^ tail.starts)
        | u64(found.group.index ^ index)
      != 0 {
    at = @entries.size
    @recent[slot] = u32(at)
    @entries.push(Entry { tail, group: Group { index, members: 0 } })
  }

  @entries[at].group.members |= u64(1) << (number % group_size)
  @count += 1
  group_size * at + number % group_size
}

// The group can't be empty.
pub inline fn Batch.add_group(edit self, tail: Heap, group: Group) {
  @entries.push(Entry { tail, group })
  @count += group.members.count_ones()
}

pub fn Batch.heap_for(self, numbering: Heads, receipt: Int) -> Heap {
  entry = @entries[receipt / group_size]
  entry.tail.with_blocks_of(
    numbering.heaps[group_size * Int(entry.group.index) + receipt % group_size]
  )
}

// The batches so far. A tail's groups are in no order, and may repeat.
pub type Pile { tails: Map<Heap, List<Group>> = Map(), listed_count: Int = 0 }

pub fn Pile.new() -> Pile { Pile {} }

pub fn Pile.add(edit self, batch: Batch) {
  for entry in batch.entries[1..] { @tails.get_or_insert(entry.tail, []).push(entry.group) }
  @listed_count += batch.count
}

pub fn Pile.into_set(take self, take numbering: Heads) -> StateSet {
  var lists = List<List<Group>>()
  for _, edit groups in @tails { lists.push(groups.take()) }
  lists.parallel_each((_, edit groups) => merge_repeats(edit groups))
  lists.reverse()
  for _, edit groups in @tails { groups = lists.pop() else panic("each tail has a list") }
  StateSet { heads: numbering, tails: take @tails, listed_count: @listed_count }
}

fn merge_repeats(edit groups: List<Group>) {
  groups.sort_by_int(group => group.index)
  var last = 0
  for next in 1..groups.size {
    if groups[next].index == groups[last].index {
      groups[last].members |= groups[next].members
    } else {
      last += 1
      groups[last] = groups[next]
    }
  }

  groups.truncate(last + 1)
}
