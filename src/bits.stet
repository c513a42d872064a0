// What the operators on words do to each bit. It's all proof.

pub proof fn of_or(a: u64, b: u64) {
  claim every k in 0..64 { has_bit(a | b, k) == (has_bit(a, k) or has_bit(b, k)) } by bits
}
