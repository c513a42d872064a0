// What the operators on words do to each bit.

pub inline fn with_bit(word: u64, index: Int, is_set: Bool = true) -> u64 {
  require 0 <= index < 64
  claim every k in 0..64 {
    has_bit(result, k) == (has_bit(word, k) or (k == index and is_set))
  } by bits

  word | (u64(is_set) << index)
}

pub proof fn of_or(a: u64, b: u64) {
  claim every k in 0..64 { has_bit(a | b, k) == (has_bit(a, k) or has_bit(b, k)) } by bits
}

pub proof fn of_lowest_cleared(word: u64) {
  require word != 0
  claim has_bit(word, word.trailing_zeros()) by bits
  claim every k in 0..64 {
    has_bit(word & (word - 1), k) == (has_bit(word, k) and k != word.trailing_zeros())
  } by bits
}

pub proof fn of_subset(part: u64, whole: u64) {
  claim if part & ~whole == 0 {
    every k in 0..64 {
      if has_bit(part, k) { has_bit(whole, k) }
    }
  } by bits
}

pub proof fn are_same(a: u64, b: u64) {
  require every k in 0..64 { has_bit(a, k) == has_bit(b, k) }
  claim a == b by bits
}

pub proof fn are_below(word: u64, limit: Int) {
  require 0 <= limit < 64
  claim (word >> limit == 0) == every k in 0..64 { k < limit or not has_bit(word, k) } by bits
}

// How many of the bits below `end` are set.
pub spec fn ones(word: u64, end: Int) -> Int {
  claim 0 <= result <= max(end, 0)

  if end <= 0 { 0 } else { ones(word, end - 1) + Int(has_bit(word, end - 1)) }
}

pub proof fn ones_are_counted(word: u64) {
  claim ones(word, 64) == word.count_ones()
  claim every end in 0..64 {
    ones(word, end) == (word & ((u64(1) <<% end) -% 1)).count_ones()
  }

  prove every end in 0..64 {
    ones(word, end) == (word & ((u64(1) <<% end) -% 1)).count_ones()
  } by {
    if end > 0 { counts_one_more(word, end) }
  }

  prove word.count_ones()
    == (word & ((u64(1) <<% 63) -% 1)).count_ones() + Int(has_bit(word, 63)) by bits
}

proof fn counts_one_more(word: u64, end: Int) {
  require 0 < end < 64
  claim (word & ((u64(1) <<% end) -% 1)).count_ones()
    == (word & ((u64(1) <<% (end - 1)) -% 1)).count_ones() + Int(has_bit(word, end - 1)) by bits
}

pub proof fn ones_grow(word: u64, from: Int, to: Int) {
  require 0 <= from <= to
  claim 0 <= ones(word, to) - ones(word, from) <= to - from
  claim (ones(word, to) == ones(word, from)) == every k in from..to { not has_bit(word, k) }
  decreases to - from

  if from < to { ones_grow(word, from, to - 1) }
}

// Two words have the same bits, from a place in each.
pub spec fn match_from(a: u64, a_from: Int, b: u64, b_from: Int, size: Int) -> Bool {
  every k in a_from..a_from + size { has_bit(a, k) == has_bit(b, k - a_from + b_from) }
}

pub proof fn ones_match(a: u64, a_from: Int, b: u64, b_from: Int, size: Int) {
  require 0 <= a_from, 0 <= b_from, 0 <= size, match_from(a, a_from, b, b_from, size)
  claim ones(a, a_from + size) - ones(a, a_from) == ones(b, b_from + size) - ones(b, b_from)
  decreases size

  if size > 0 { ones_match(a, a_from, b, b_from, size - 1) }
}

pub proof fn of_shifted_up(word: u64, by_bits: Int) {
  require 0 <= by_bits < 64, (word << by_bits) <= u64.max_value()
  claim every k: Int { has_bit(word <<% by_bits, k) == has_bit(word, k - by_bits) }

  prove every k in 0..128 { has_bit(word <<% by_bits, k) == has_bit(word, k - by_bits) } by bits
}
