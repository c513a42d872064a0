// Why the bit operations in layout.stet pack, unpack and free as heap.stet would.
part of layout

// The bits from `bit` on stand for `size` free bytes.
pub spec fn has_space(layout: Layout, bit: Int, size: Int) -> Bool {
  not is_inside(layout, bit) and every k in bit..bit + size { not has_bit(layout, k) }
}

proof fn splices_in(layout: Layout, bit: Int, size: ByteCount) {
  require 0 <= bit, bit + size < 64, layout < 1 << 63 or bit > 63, has_space(layout, bit, size)

  spec opening = u64(1) <<% bit
  spec below = layout & (opening -% 1)
  spec longer = below | opening | (opening <<% size) | ((layout ^ below) <<% 1)
  claim has_one_more(longer, layout, bit, size)

  prove every k in 0..64 { has_bit(below, k) == (k < bit and has_bit(layout, k)) } by bits
}

// `rest` is the layout from the bit `from` on, which is between two blocks.
spec fn is_rest(layout: Layout, rest: u64, from: Int) -> Bool {
  0 <= from <= 64
    and not is_inside(layout, from)
    and every k in 0..64 { has_bit(rest, k) == (k >= from and has_bit(layout, k)) }
}

proof fn lowest_bit_is(word: u64) {
  require word != 0

  spec bit = word.trailing_zeros()
  claim bit < 64 and lowest_bit(word) == u64(1) <<% bit and has_bit(word, bit) by bits
  claim every k in 0..64 { k >= bit or not has_bit(word, k) } by bits
  claim every k in 0..64 {
    has_bit(word ^ lowest_bit(word), k) == (has_bit(word, k) and k != bit)
  } by bits
}

proof fn frees_next_block(
  layout: Layout,
  rest: u64,
  from: Int,
  above: u64,
  next: Int,
  freed: Layout,
) {
  require rest != 0

  spec without_opening = rest ^ lowest_bit(rest)

  require above == without_opening ^ lowest_bit(without_opening),
    next == without_opening.trailing_zeros() + 1
  require freed == (layout & (lowest_bit(rest) -% 1)) | (above >> 1)

  spec is_even = layout.count_ones() % 2 == 0

  require not is_even or is_rest(layout, rest, from)

  claim not is_even or is_rest(layout, above, next)
  spec start = address_of(layout, rest.trailing_zeros())
  claim every state: Heap {
    if stands_for(layout, state) {
      is_even
        and state.is_start(start)
        and stands_for(freed, state.without_block(start))
        and every address in address_of(layout, from)..address_of(layout, next) {
          address == start or not state.is_start(address)
        }
    }
  }

  bits.ones_are_counted(layout)
  if not is_even { return }
  opening = rest.trailing_zeros()
  lowest_bit_is(rest)
  prove from <= opening and has_bit(layout, opening)
  bits.ones_grow(layout, from, opening)
  prove without_opening != 0 by { bits.ones_grow(layout, opening + 1, 64) }

  lowest_bit_is(without_opening)
  closing = next - 1
  prove opening < closing and has_bit(layout, closing)
  bits.ones_grow(layout, opening + 1, closing)
  prove is_rest(layout, above, next)
  splices_out(layout, above, opening, closing, freed)
  prove every state: Heap {
    if stands_for(layout, state) {
      state.is_start(start) and stands_for(freed, state.without_block(start))
    }
  } by {
    packing.loses_block(layout, freed, opening, ByteCount(closing - opening), state)
  }

  prove every state: Heap {
    every address in address_of(layout, from)..address_of(layout, next) {
      if stands_for(layout, state) and state.is_start(address) { address == start }
    }
  } by {
    finds_opening(layout, state, address, from, next)
    bit = packing.bit_of(layout, address)
    prove has_bit(rest, bit) and opening <= bit <= closing
    prove bit == opening
  }
}

proof fn splices_out(layout: Layout, above: u64, opening: Int, closing: Int, freed: Layout) {
  require 0 <= opening < closing < 64, is_opening(layout, opening), has_bit(layout, closing)
  require every k in opening + 1..closing { not has_bit(layout, k) }
  require is_rest(layout, above, closing + 1)

  spec below = layout & ((u64(1) <<% opening) -% 1)

  require freed == below | (above >> 1)

  claim has_one_more(layout, freed, opening, closing - opening)

  prove every k in 0..64 { has_bit(below, k) == (k < opening and has_bit(layout, k)) } by bits

  bits.ones_match(layout, 0, freed, 0, opening)
}

// A block that starts between two bits' addresses opens between those bits.
proof fn finds_opening(layout: Layout, state: Heap, address: Int, from: Int, to: Int) {
  require stands_for(layout, state),
    state.is_start(address),
    0 <= from <= 64,
    not is_inside(layout, from)
  require 0 <= to, address_of(layout, from) <= address < address_of(layout, to)

  spec bit = packing.bit_of(layout, address)
  claim from <= bit < to and is_opening(layout, bit)

  packing.reads_bit(layout, state, bit)
  if bit < from { packing.addresses_rise(layout, bit, from) }
  if bit > to { packing.addresses_rise(layout, to, bit) }
}

proof fn frees_no_more(layout: Layout, from: Int) {
  require layout.count_ones() % 2 == 1 or is_rest(layout, 0, from)
  claim every state: Heap {
    every address in 0..64 {
      if stands_for(layout, state) and state.is_start(address) {
        address < address_of(layout, from)
      }
    }
  } by {
    bits.ones_are_counted(layout)
    if address >= address_of(layout, from) {
      finds_opening(layout, state, address, from, packing.reach)
    }
  }
}

// A block goes below all the others.
proof fn adds_lowest_block(above: Layout, rest: Heap, start: Int, end: Int) {
  require stands_for(above, rest), above < 1 << 63, 0 <= start < end < 64
  require every k in 0..64 { k >= end or not has_bit(above, k) }

  spec (opening, closing) = (u64(1) <<% start, u64(1) <<% end)
  spec longer = opening | closing | (above <<% 1)
  claim stands_for(longer, rest.with_blocks_of(Heap { used: closing -% opening, starts: opening }))
  claim ones(longer, 64) == ones(above, 64) + 2

  size = ByteCount(end - start)
  bits.ones_grow(above, 0, start)
  splices_in(above, start, size)
  prove opening <<% (end - start) == closing by bits
  packing.gains_block(longer, above, start, size, rest)
  prove heap.empty.with_block(start, size)
    == Heap { used: closing -% opening, starts: opening } by bits
}

proof fn peels_block(layout: Layout, rest: Heap) {
  spec opening = lowest_bit(layout)
  spec closing = lowest_bit(layout ^ opening)
  spec above = (layout ^ opening ^ closing) >> 1

  require layout != 0, closing >= opening, stands_for(above, rest)

  claim stands_for(layout, rest.with_blocks_of(Heap { used: closing -% opening, starts: opening }))

  lowest_bit_is(layout)
  lowest_bit_is(layout ^ opening)

  prove above < 1 << 63 and layout == opening | closing | (above <<% 1) by bits
  adds_lowest_block(above, rest, layout.trailing_zeros(), (layout ^ opening).trailing_zeros())
}

proof fn takes_lowest_block(state: Heap) {
  require state.is_drawable(), state.starts != 0

  spec opening = lowest_bit(state.starts)
  spec rest = state.without_block_from(opening)
  spec closing = (state.used ^ rest.used) +% opening
  claim rest.is_drawable() by bits
  claim rest.starts == state.starts & (state.starts -% 1) by bits
  claim (state.starts & (state.starts -% 1)).count_ones() + 1 == state.starts.count_ones() by bits
  claim state == rest.with_blocks_of(Heap { used: closing -% opening, starts: opening }) by bits
  claim closing == 0
    or (opening < closing
      and closing == lowest_bit(closing)
      and rest.used & (closing -% 1) == 0) by bits
}

proof fn packs_block(state: Heap, above: Layout) {
  require state.is_drawable(), state.starts != 0, above < 1 << 63

  spec opening = lowest_bit(state.starts)
  spec rest = state.without_block_from(opening)
  spec closing = (state.used ^ rest.used) +% opening

  require closing != 0, stands_for(above, rest)

  spec longer = opening | closing | (above <<% 1)
  claim stands_for(longer, state) and block_count(longer) == block_count(above) + 1

  takes_lowest_block(state)
  lowest_bit_is(state.starts)
  lowest_bit_is(closing)
  (start, end) = (state.starts.trailing_zeros(), closing.trailing_zeros())
  powers_rise(start, end)
  is_clear_below(rest.used, end)
  packing.starts_clear(above, rest, end)
  bits.ones_grow(above, 0, end)
  adds_lowest_block(above, rest, start, end)
  bits.ones_are_counted(above)
  bits.ones_are_counted(longer)
}

proof fn powers_rise(a: Int, b: Int) {
  require 0 <= a < 64, 0 <= b < 64, u64(1) <<% a < u64(1) <<% b
  claim a < b by bits
}

proof fn is_clear_below(word: u64, end: Int) {
  require 0 <= end < 64, word & ((u64(1) <<% end) -% 1) == 0
  claim every k in 0..64 { k >= end or not has_bit(word, k) } by bits
}

// The head's layout is below the tail's, once that has moved up by a bit for each of its blocks.
pub proof fn joins(lower: Layout, upper: Layout, head: Heap, tail: Heap) {
  require stands_for(lower, head), stands_for(upper, tail), is_below(head, tail)

  spec blocks = block_count(lower)

  require (upper << blocks) <= u64.max_value()

  spec whole = lower | (upper <<% blocks)
  claim stands_for(whole, tail.with_blocks_of(head))

  end = head.used.bit_width()
  halves.ends_before_tail(head, tail)
  prove every k in 0..64 { k < end or not head.is_used(k) } by bits
  bits.ones_are_counted(lower)
  packing.starts_clear(upper, tail, end)
  bits.ones_grow(upper, 0, end)
  prove every k in 0..64 {
    if has_bit(lower, k) { k < end + blocks }
  } by {
    packing.ends_clear(lower, head, end, k)
  }

  bits.of_shifted_up(upper, blocks)
  prove is_joined(whole, lower, upper, end, blocks)
  state = tail.with_blocks_of(head)
  prove every address in 0..packing.reach + 1 {
    state.symbol_at(address)
      == if address < end { head.symbol_at(address) } else { tail.symbol_at(address) }
  }

  prove every bit in 0..packing.reach { packing.shows(whole, bit, state) } by {
    counts_joined(whole, lower, upper, end, blocks, bit)
    if bit < end + blocks {
      prove packing.shows(lower, bit, head) and has_bit(whole, bit) == has_bit(lower, bit)
      packing.addresses_rise(lower, bit, end + blocks)
      counts_joined(whole, lower, upper, end, blocks, end + blocks)
    } else {
      prove packing.shows(upper, bit - blocks, tail)
        and has_bit(whole, bit) == has_bit(upper, bit - blocks)
      if bit - blocks > end { packing.addresses_rise(upper, end, bit - blocks) }
    }
  }

  counts_joined(whole, lower, upper, end, blocks, packing.reach)
  packing.ones_in_word(whole, packing.reach)
  packing.ones_in_word(upper, packing.reach - blocks)
  prove state.is_drawable() by bits
}

spec fn is_joined(whole: Layout, lower: Layout, upper: Layout, end: Int, blocks: Int) -> Bool {
  0 <= end <= 64
    and 0 <= blocks <= 32
    and ones(lower, 64) == 2 * blocks
    and ones(upper, end) == 0
    and (every k in end + blocks..64 { not has_bit(lower, k) })
    and bits.match_from(whole, 0, lower, 0, end + blocks)
    and bits.match_from(whole, end + blocks, upper, end, packing.reach)
}

proof fn counts_joined(
  whole: Layout,
  lower: Layout,
  upper: Layout,
  end: Int,
  blocks: Int,
  bit: Int,
) {
  require is_joined(whole, lower, upper, end, blocks), 0 <= bit <= packing.reach
  claim if bit <= end + blocks { ones(whole, bit) == ones(lower, bit) }
  claim if bit >= end + blocks { ones(whole, bit) == 2 * blocks + ones(upper, bit - blocks) }
}
