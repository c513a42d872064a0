// Turns up to 64 tails' heads into each head's tails.
import ./heads { group_size, index_count }
import ./heap { Heap }
import ./offers { Mask }
import ./state_set { Group, have, is_in_order }
import ./transposing { transpose }

pub data Tail { blocks: Heap, groups: [Group] }

// `masks[n]` has the tails that have head n, and `present` the indexes of the groups that any has.
pub data Holders { masks: List<Mask>, present: List<Int> }

pub inline fn Holders.of(tails: [Tail]) -> Holders {
  require tails.size <= 64
  proved require every tail in tails { is_in_order(tail.groups) }
  claim every n, tail in tails { result.describes(n, tail.groups) }

  width = tails.map(tail => Int(tail.groups[tail.groups.size - 1].index) + 1).max() else 0
  var masks = List.filled(group_size * width, Mask(0))
  for n, tail in tails {
    invariant every done in 0..n { has_column(masks, done, tails[done].groups) }
    invariant every later in n..64 { has_column(masks, later, []) }

    write_column(edit masks, n, tail.groups)
  }

  spec columns = masks
  var present = List<Int>()
  for index in 0..width {
    invariant every at in group_size * index..masks.size { masks[at] == columns[at] }
    invariant every number in 0..group_size * index {
      is_transposed(masks[number], columns, number)
    }

    if transpose(edit masks.chunk(index, group_size)) { present.push(index) }
  }

  holders = Holders { masks, present }
  prove every n, tail in tails { holders.describes(n, tail.groups) } by {
    reads_column(holders, columns, n, tail.groups)
  }

  holders
}

inline fn write_column(edit masks: [Mask], n: Int, groups: [Group]) {
  require 0 <= n < 64
  proved require is_in_order(groups), has_column(masks, n, [])
  claim masks.size == old masks.size and has_column(masks, n, groups)
  claim every at in 0..masks.size { at % group_size == n or masks[at] == (old masks)[at] }

  for group in groups { masks[group_size * Int(group.index) + n] = group.members }
}

// None of the tails has a head that's beyond the list.
pub inline fn Holders.of_head(self, head: Int) -> Mask { @masks.get(head) else 0 }

// The rest of this file has the words that the claims use, and their lemmas.

pub spec fn Holders.describes(self, n: Int, groups: [Group]) -> Bool {
  opaque

  every number in 0..group_size * index_count {
    has_bit(@of_head(number), n) == have(groups, number)
      and if have(groups, number) { @present.has(number / group_size) }
  } and @masks.size <= group_size * index_count
}

spec fn word_at(masks: [Mask], index: Int, n: Int) -> Mask {
  masks.get(group_size * index + n) else 0
}

// Word n of each square has the members of the group with that square's index.
spec fn has_column(masks: [Mask], n: Int, groups: [Group]) -> Bool {
  (every group in groups { word_at(masks, group.index, n) == group.members })
    and every index in 0..index_count {
      word_at(masks, index, n) == 0 or any group in groups { group.index == index }
    }
}

spec fn is_transposed(mask: Mask, columns: [Mask], number: Int) -> Bool {
  opaque

  every n in 0..64 {
    has_bit(mask, n) == has_bit(word_at(columns, number / group_size, n), number % group_size)
  }
}

proof fn reads_column(holders: Holders, columns: [Mask], n: Int, groups: [Group]) {
  require 0 <= n < 64, has_column(columns, n, groups)
  require holders.masks.size == columns.size,
    columns.size % group_size == 0,
    columns.size <= group_size * index_count
  require every number, mask in holders.masks { is_transposed(mask, columns, number) }
  require every number, mask in holders.masks {
    mask == 0 or holders.present.has(number / group_size)
  }

  claim holders.describes(n, groups)

  zero_has_no_bits()
  prove every number in 0..group_size * index_count {
    has_bit(holders.of_head(number), n) == have(groups, number)
  }
}
