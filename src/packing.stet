// What it means for a layout's word to stand for a heap. It's all proof.
import ./bits { match_from, ones, ones_grow, ones_match }
import ./halves { is_below }
import ./heap { Heap, is_vacant }
import ./problem { ByteCount }

// Every bit but a block's closing one stands for a byte. Zeros go on for ever above the word, and
// this many bits are enough for any region.
pub const reach = 128

pub spec fn stands_for(layout: u64, state: Heap) -> Bool {
  ones(layout, 64) % 2 == 0
    and state.is_drawable()
    and every bit in 0..reach { shows(layout, bit, state) }
}

pub spec fn shows(layout: u64, bit: Int, state: Heap) -> Bool {
  opaque

  is_closing(layout, bit)
    or (0 <= address_of(layout, bit) <= reach
      and state.symbol_at(address_of(layout, bit)) == symbol_of(layout, bit))
}

pub spec fn is_inside(layout: u64, bit: Int) -> Bool { ones(layout, bit) % 2 == 1 }

pub spec fn is_closing(layout: u64, bit: Int) -> Bool {
  has_bit(layout, bit) and is_inside(layout, bit)
}

pub spec fn is_opening(layout: u64, bit: Int) -> Bool {
  has_bit(layout, bit) and not is_inside(layout, bit)
}

pub spec fn address_of(layout: u64, bit: Int) -> Int { bit - ones(layout, bit) / 2 }

pub spec fn symbol_of(layout: u64, bit: Int) -> u8 {
  if has_bit(layout, bit) { '#' } else if is_inside(layout, bit) { '=' } else { '.' }
}

// The bit that stands for the byte at an address.
pub spec fn bit_of(layout: u64, address: Int) -> Int {
  require address >= 0
  claim result >= 0 and not is_closing(layout, result) and address_of(layout, result) == address

  if address == 0 { return 0 }
  next = bit_of(layout, address - 1) + 1
  if is_closing(layout, next) { next + 1 } else { next }
}

pub proof fn addresses_rise(layout: u64, lower: Int, higher: Int) {
  require 0 <= lower < higher
  claim address_of(layout, lower) + Int(not is_closing(layout, lower)) <= address_of(layout, higher)
  decreases higher - lower

  if lower + 1 < higher { addresses_rise(layout, lower, higher - 1) }
}

pub proof fn ones_in_word(layout: u64, bit: Int) {
  require bit >= 0
  claim ones(layout, bit) <= ones(layout, 64) <= 64
    and (bit < 64 or ones(layout, bit) == ones(layout, 64))
}

pub proof fn empty_stands_for_empty() { claim stands_for(0, heap.empty) }

// A layout stands for at most one heap.
pub proof fn stands_for_one(layout: u64, state: Heap, other: Heap) {
  require stands_for(layout, state), stands_for(layout, other)
  claim state == other

  prove every address in 0..64 { state.symbol_at(address) == other.symbol_at(address) } by {
    bit = bit_of(layout, address)
    prove shows(layout, bit, state) and shows(layout, bit, other)
  }
}

// What the heap has at a bit's address.
pub proof fn reads_bit(layout: u64, state: Heap, bit: Int) {
  require stands_for(layout, state), 0 <= bit < reach, not is_closing(layout, bit)
  claim state.is_start(address_of(layout, bit)) == has_bit(layout, bit)
  claim state.is_used(address_of(layout, bit)) == (has_bit(layout, bit) or is_inside(layout, bit))

  prove shows(layout, bit, state)
}

// `long` is `short` with a block of `size` bytes in the free ones that begin at the bit `opening`.
pub spec fn has_one_more(long: u64, short: u64, opening: Int, size: Int) -> Bool {
  0 <= opening
    and 1 <= size
    and opening + size < 64
    and not is_inside(short, opening)
    and match_from(long, 0, short, 0, opening)
    and (every bit in opening..opening + size { not has_bit(short, bit) })
    and (every bit in opening..opening + size + 1 {
      has_bit(long, bit) == (bit == opening or bit == opening + size)
    })
    and match_from(long, opening + size + 1, short, opening + size, 2 * reach)
}

proof fn counts_one_more(long: u64, short: u64, opening: Int, size: Int, bit: Int) {
  require has_one_more(long, short, opening, size), 0 <= bit <= reach + 1
  claim if bit <= opening { ones(long, bit) == ones(short, bit) }
  claim if opening < bit <= opening + size {
    ones(long, bit) == ones(short, opening) + 1 and ones(short, bit) == ones(short, opening)
  }

  claim if bit > opening + size { ones(long, bit) == ones(short, bit - 1) + 2 }
}

// The heaps' pictures are the same, but for a block in one where the other has free bytes.
spec fn differ_by_block(fuller: Heap, emptier: Heap, start: Int, size: Int) -> Bool {
  every address in 0..reach + 1 {
    if start <= address < start + size {
      emptier.symbol_at(address) == '.'
        and fuller.symbol_at(address) == if address == start { '#' } else { '=' }
    } else {
      fuller.symbol_at(address) == emptier.symbol_at(address)
    }
  }
}

proof fn shows_alike(
  long: u64,
  short: u64,
  opening: Int,
  size: Int,
  fuller: Heap,
  emptier: Heap,
  bit: Int,
) {
  require has_one_more(long, short, opening, size), 0 <= bit <= reach
  require differ_by_block(fuller, emptier, address_of(short, opening), size)
  claim if bit < opening { shows(long, bit, fuller) == shows(short, bit, emptier) }
  claim if opening <= bit < opening + size {
    shows(long, bit, fuller) and shows(short, bit, emptier)
  }

  claim if bit == opening + size { shows(long, bit, fuller) }
  claim if bit > opening + size { shows(long, bit, fuller) == shows(short, bit - 1, emptier) }

  counts_one_more(long, short, opening, size, bit)
  counts_one_more(long, short, opening, size, opening + size)
  if bit < opening { addresses_rise(short, bit, opening) }
  if bit > opening + size {
    if bit - 1 > opening + size { addresses_rise(short, opening + size, bit - 1) }
  }
}

pub proof fn gains_block(long: u64, short: u64, opening: Int, size: ByteCount, state: Heap) {
  require has_one_more(long, short, opening, size), stands_for(short, state)

  spec start = address_of(short, opening)
  claim 0 <= start <= opening and stands_for(long, state.with_block(start, size))
  claim ones(long, 64) == ones(short, 64) + 2

  prove every address in start..start + size {
    not state.is_used(address) and not state.is_start(address)
  } by {
    reads_bit(short, state, opening + address - start)
  }

  draws_block(state, start, size)
  prove every bit in 0..reach { shows(long, bit, state.with_block(start, size)) } by {
    shows_alike(long, short, opening, size, state.with_block(start, size), state, bit)
  }

  counts_one_more(long, short, opening, size, 65)
}

pub proof fn loses_block(long: u64, short: u64, opening: Int, size: ByteCount, state: Heap) {
  require has_one_more(long, short, opening, size), stands_for(long, state)

  spec start = address_of(long, opening)
  claim state.is_start(start) and stands_for(short, state.without_block(start))

  counts_one_more(long, short, opening, size, opening)
  reads_bit(long, state, opening)
  prove every address in start + 1..start + size {
    state.is_used(address) and not state.is_start(address)
  } by {
    counts_one_more(long, short, opening, size, opening + address - start)
    reads_bit(long, state, opening + address - start)
  }

  counts_one_more(long, short, opening, size, opening + size)
  reads_bit(long, state, opening + size + 1)
  erases_block(state, start, size)
  counts_one_more(long, short, opening, size, 65)
  freed = state.without_block(start)
  prove every bit in 0..reach - 1 { shows(short, bit, freed) } by {
    shows_alike(
      long,
      short,
      opening,
      size,
      state,
      freed,
      if bit < opening + size { bit } else { bit + 1 },
    )
  }

  ones_in_word(short, reach - 1)
  prove shows(short, reach - 1, freed)
}

proof fn draws_block(state: Heap, start: Int, size: ByteCount) {
  require state.is_drawable(), 0 <= start, start + size < 64
  require every address in start..start + size {
    not state.is_used(address) and not state.is_start(address)
  }

  claim differ_by_block(state.with_block(start, size), state, start, size)
  claim state.with_block(start, size).is_drawable() by bits
}

proof fn erases_block(state: Heap, start: Int, size: ByteCount) {
  require state.is_drawable(), state.is_start(start), start + size < 64
  require every address in start + 1..start + size {
    state.is_used(address) and not state.is_start(address)
  }

  require state.is_start(start + size) or not state.is_used(start + size)
  claim differ_by_block(state, state.without_block(start), start, size)
  claim state.without_block(start).is_drawable()

  heap.spans_block(state, start, start + size)
  stays_drawable(state, u64(1) <<% start)
}

proof fn stays_drawable(state: Heap, first: u64) {
  require state.is_drawable(), first & (first -% 1) == 0
  claim state.without_block_from(first).is_drawable() by bits
}

// Free bytes at a heap's start are as many zeros at its layout's.
pub proof fn starts_clear(layout: u64, state: Heap, end: Int) {
  require stands_for(layout, state),
    0 <= end <= 64,
    every address in 0..end { not state.is_used(address) }
  claim ones(layout, end) == 0
  decreases end

  if end > 0 { starts_clear(layout, state, end - 1) }
}

// A heap that ends by an address has a layout that takes one more bit for each block.
pub proof fn ends_clear(layout: u64, state: Heap, end: Int, bit: Int) {
  require stands_for(layout, state),
    end >= 0,
    every address in end..64 { not state.is_used(address) }
  require has_bit(layout, bit)
  claim address_of(layout, bit) + Int(not is_closing(layout, bit)) <= end
  claim bit < end + ones(layout, 64) / 2

  reads_bit(layout, state, if is_closing(layout, bit) { bit - 1 } else { bit })
}
