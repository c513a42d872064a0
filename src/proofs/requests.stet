// Why the bit operations in layout.stet place a block where heap.stet does.
part of layout

// How many bits in a row are set, from this one up.
spec fn run_at(word: u64, bit: Int) -> Int {
  claim 0 <= result <= max(64 - bit, 0)
  claim every k in bit..bit + result { has_bit(word, k) }
  claim not has_bit(word, bit + result)
  decreases 64 - bit

  if has_bit(word, bit) { 1 + run_at(word, bit + 1) } else { 0 }
}

spec fn starts_run(word: u64, bit: Int) -> Bool {
  has_bit(word, bit) and not has_bit(word, bit - 1)
}

// `marks` has the bits of the word that begin `length` or more in a row.
spec fn has_runs(marks: u64, word: u64, length: Int) -> Bool {
  every bit in 0..64 { has_bit(marks, bit) == (run_at(word, bit) >= length) }
}

spec fn is_best_run(word: u64, policy: Policy, bit: Int) -> Bool {
  starts_run(word, bit) and every other in 0..64 {
    if starts_run(word, other) {
      rank(policy, bit, bit + run_at(word, bit)) <= rank(policy, other, other + run_at(word, other))
    }
  }
}

proof fn lengthens_runs(marks: u64, word: u64, length: Int, step: Int) {
  require has_runs(marks, word, length), 1 <= step <= length, step < 64
  claim has_runs(marks & (marks >> step), word, length + step)
}

proof fn takes_first_run(word: u64) {
  require word != 0

  spec chosen = lowest_bit(word)
  claim chosen != 0
    and chosen == u64(1) <<% chosen.trailing_zeros()
    and is_best_run(word, :first_fit, chosen.trailing_zeros())
}

proof fn is_one_bit(word: u64) {
  require word != 0
  claim lowest_bit(word) != 0 and lowest_bit(word).trailing_zeros() == word.trailing_zeros() by bits
}

proof fn takes_shortest_run(word: u64, starts: u64, runs: u64, length: Int) {
  require every bit in 0..64 { has_bit(starts, bit) == starts_run(word, bit) }
  require has_runs(runs, word, length), starts & ~runs != 0
  require every bit in 0..64 {
    if starts_run(word, bit) { run_at(word, bit) >= length - 1 }
  }

  spec chosen = lowest_bit(starts & ~runs)
  claim chosen != 0
    and chosen == u64(1) <<% chosen.trailing_zeros()
    and is_best_run(word, :best_fit, chosen.trailing_zeros())

  lowest_bit_is(starts & ~runs)
  is_one_bit(starts & ~runs)
}

proof fn takes_longest_run(word: u64, runs: u64, length: Int) {
  require length >= 1, has_runs(runs, word, length), runs != 0, runs & (runs >> 1) == 0

  spec chosen = lowest_bit(runs)
  claim chosen != 0
    and chosen == u64(1) <<% chosen.trailing_zeros()
    and is_best_run(word, :worst_fit, chosen.trailing_zeros())

  lengthens_runs(runs, word, length, 1)
  lowest_bit_is(runs)
  bit = runs.trailing_zeros()
  prove run_at(word, bit) == length and run_at(word, bit - 1) <= length
}

// `gaps` has the bits that stand for the region's free bytes.
spec fn are_gaps(gaps: u64, layout: Layout, state: Heap, region: Region) -> Bool {
  region + ones(layout, 64) / 2 <= 64 and every bit in 0..packing.reach {
    has_bit(gaps, bit)
      == (not packing.is_closing(layout, bit)
        and address_of(layout, bit) < region
        and not state.is_used(address_of(layout, bit)))
  }
}

proof fn marks_gaps(layout: Layout, state: Heap, region: Region, gaps: u64) {
  spec width = region + block_count(layout)

  require stands_for(layout, state), state.used >> region == 0, width <= 64
  require every bit in 0..64 {
    has_bit(gaps, bit) == (bit < width and has_space(layout, bit, 1))
  }

  claim are_gaps(gaps, layout, state, region)

  bits.ones_are_counted(layout)
  prove every bit in 0..packing.reach {
    has_bit(gaps, bit)
      == (not packing.is_closing(layout, bit)
        and address_of(layout, bit) < region
        and not state.is_used(address_of(layout, bit)))
  } by {
    if not packing.is_closing(layout, bit) {
      packing.reads_bit(layout, state, bit)
      is_in_width(layout, state, region, bit)
    }
  }
}

proof fn is_in_width(layout: Layout, state: Heap, region: Region, bit: Int) {
  require stands_for(layout, state),
    state.used >> region == 0,
    bit >= 0,
    not packing.is_closing(layout, bit)
  claim (address_of(layout, bit) < region) == (bit < region + ones(layout, 64) / 2)

  packing.ones_in_word(layout, bit)
  if address_of(layout, bit) >= region and bit < 64 {
    prove every k in bit..64 { not has_bit(layout, k) } by {
      packing.ends_clear(layout, state, region, k)
      if bit < k { packing.addresses_rise(layout, bit, k) }
    }
  }
}

proof fn counts_gaps(layout: Layout, state: Heap, region: Region, gaps: u64) {
  require stands_for(layout, state),
    state.used >> region == 0,
    are_gaps(gaps, layout, state, region)
  claim gaps.count_ones() + state.live_bytes() == region

  counts_gaps_below(layout, state, region, gaps, 64)
  bits.ones_are_counted(gaps)
  bits.ones_are_counted(state.used)
  bits.are_below(state.used, region)
  bits.ones_grow(state.used, region, 64)
}

proof fn counts_gaps_below(layout: Layout, state: Heap, region: Region, gaps: u64, end: Int) {
  require are_gaps(gaps, layout, state, region), 0 <= end <= 64

  spec bytes = min(address_of(layout, end), region)
  claim ones(gaps, end) + ones(state.used, bytes) == bytes

  decreases end

  if end > 0 { counts_gaps_below(layout, state, region, gaps, end - 1) }
}

// A run of gap bits is as many free bytes, up to a block or the region's end.
proof fn run_is_vacant(layout: Layout, state: Heap, region: Region, gaps: u64, bit: Int) {
  require stands_for(layout, state), are_gaps(gaps, layout, state, region)
  require 0 <= bit < packing.reach,
    not packing.is_closing(layout, bit),
    address_of(layout, bit) <= region

  spec start = address_of(layout, bit)
  spec end = start + run_at(gaps, bit)
  claim is_vacant(state, start, end, region) and (end == region or state.is_used(end))
  claim has_space(layout, bit, run_at(gaps, bit)) or run_at(gaps, bit) == 0

  decreases 64 - bit

  if has_bit(gaps, bit) {
    packing.reads_bit(layout, state, bit)
    run_is_vacant(layout, state, region, gaps, bit + 1)
  }
}

// A run starts where a gap does.
proof fn run_is_gap(layout: Layout, state: Heap, region: Region, gaps: u64, bit: Int) {
  require stands_for(layout, state), are_gaps(gaps, layout, state, region), has_bit(gaps, bit)

  spec start = address_of(layout, bit)
  claim starts_run(gaps, bit) == (start == 0 or state.is_used(start - 1))

  if bit > 0 {
    if packing.is_closing(layout, bit - 1) { packing.reads_bit(layout, state, bit - 2) }
  }
}

// Finds the run that has some vacant bytes.
proof fn vacancy_is_run(
  layout: Layout,
  state: Heap,
  region: Region,
  gaps: u64,
  from: Int,
  to: Int,
) {
  require stands_for(layout, state), are_gaps(gaps, layout, state, region)
  require is_vacant(state, from, to, region), from < to

  spec bit = packing.bit_of(layout, from)
  claim has_bit(gaps, bit) and run_at(gaps, bit) >= to - from
  claim if is_gap(state, from, to, region) {
    starts_run(gaps, bit) and run_at(gaps, bit) == to - from
  }

  run_is_vacant(layout, state, region, gaps, bit)
}

proof fn finds_room(
  layout: Layout,
  state: Heap,
  region: Region,
  gaps: u64,
  size: ByteCount,
  places: u64,
) {
  require stands_for(layout, state),
    are_gaps(gaps, layout, state, region),
    has_runs(places, gaps, size)
  claim has_room(state, size, region) == (places != 0)

  if places != 0 {
    bit = places.trailing_zeros()
    run_is_vacant(layout, state, region, gaps, bit)
  }

  prove every start in 0..region {
    if is_vacant(state, start, start + size, region) { places != 0 }
  } by {
    vacancy_is_run(layout, state, region, gaps, start, start + size)
  }
}

// A gap that's large enough is a run of places that's shorter by one less than the size.
proof fn shortens_run(places: u64, gaps: u64, size: ByteCount, bit: Int) {
  require has_runs(places, gaps, size), 0 <= bit <= 64
  claim run_at(places, bit) == max(run_at(gaps, bit) - size + 1, 0)
  claim starts_run(places, bit) == (starts_run(gaps, bit) and run_at(gaps, bit) >= size)
  decreases 64 - bit

  if has_bit(places, bit) { shortens_run(places, gaps, size, bit + 1) }
}

proof fn chooses_alike(
  layout: Layout,
  state: Heap,
  region: Region,
  gaps: u64,
  size: ByteCount,
  places: u64,
  policy: Policy,
  bit: Int,
) {
  require stands_for(layout, state), are_gaps(gaps, layout, state, region)
  require has_runs(places, gaps, size), is_best_run(places, policy, bit)

  spec start = address_of(layout, bit)
  claim has_space(layout, bit, size) and state.place(size, policy, region) == start

  shortens_run(places, gaps, size, bit)
  run_is_vacant(layout, state, region, gaps, bit)
  run_is_gap(layout, state, region, gaps, bit)
  end = start + run_at(gaps, bit)
  prove every from in 0..region {
    every to in from + size..region + 1 {
      if is_gap(state, from, to, region) { rank(policy, start, end) <= rank(policy, from, to) }
    }
  } by {
    other = packing.bit_of(layout, from)
    vacancy_is_run(layout, state, region, gaps, from, to)
    shortens_run(places, gaps, size, other)
    if bit < other { packing.addresses_rise(layout, bit, other) }
  }
}
