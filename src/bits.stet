// What the operators on words do to each bit. It's all proof.

pub proof fn of_or(a: u64, b: u64) {
  claim every k in 0..64 { has_bit(a | b, k) == (has_bit(a, k) or has_bit(b, k)) } by bits
}

pub proof fn of_one_more(word: u64, added: Int) {
  require 0 <= added < 64
  claim every k in 0..64 {
    has_bit(word | (u64(1) << added), k) == (has_bit(word, k) or k == added)
  } by bits
}

pub proof fn of_lowest_cleared(word: u64) {
  require word != 0
  claim has_bit(word, word.trailing_zeros()) by bits
  claim every k in 0..64 {
    has_bit(word & (word - 1), k) == (has_bit(word, k) and k != word.trailing_zeros())
  } by bits
}

pub proof fn of_subset(part: u64, whole: u64) {
  claim if part & ~whole == 0 {
    every k in 0..64 {
      if has_bit(part, k) { has_bit(whole, k) }
    }
  } by bits
}

pub proof fn of_and(a: u64, b: u64) {
  claim every k in 0..64 { has_bit(a & b, k) == (has_bit(a, k) and has_bit(b, k)) } by bits
}
