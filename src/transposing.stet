// Transposes a square of 64 by 64 bits.

// Swaps bit j of word i with bit i of word j. Returns false if they're all 0.
pub simd fn transpose(edit words: [u64]) -> Bool {
  require words.size == 64
  claim every i in 0..64 {
    every j in 0..64 { has_bit(words[i], j) == has_bit((old words)[j], i) }
  }

  claim result or every word in words { word == 0 }

  var any_bits: u64 = 0
  for at, word in words {
    invariant any_bits != 0 or every done in 0..at { words[done] == 0 }

    any_bits |= word
  }

  if any_bits == 0 { return false }
  spec original = words
  swap_quarters<32>(edit words, 0x0000_0000_ffff_ffff, proof_only(original))
  swap_quarters<16>(edit words, 0x0000_ffff_0000_ffff, proof_only(original))
  swap_quarters<8>(edit words, 0x00ff_00ff_00ff_00ff, proof_only(original))
  swap_quarters<4>(edit words, 0x0f0f_0f0f_0f0f_0f0f, proof_only(original))
  swap_quarters<2>(edit words, 0x3333_3333_3333_3333, proof_only(original))
  swap_quarters<1>(edit words, 0x5555_5555_5555_5555, proof_only(original))
  true
}

// In each square whose sides are twice `half`, swaps the two quarters that are off the diagonal.
inline fn swap_quarters<half>(edit words: [u64], low_bits: u64, original: ProofOnly<List<u64>>) {
  require words.size == 64
  proved require every j in 0..64 { has_bit(low_bits, j) == (j % (2 * half) < half) }
  proved require has_squares_moved(words, original, 2 * half)
  claim has_squares_moved(words, original, half)

  for base in 0..64 by 2 * half {
    invariant every k in 0..64 {
      words[k] == if k < base { swapped(old words, k, half, low_bits) } else { (old words)[k] }
    }

    for i in base..base + half {
      invariant every k in 0..64 {
        words[k]
          == if k < i or base + half <= k < i + half {
            swapped(old words, k, half, low_bits)
          } else {
            (old words)[k]
          }
      }

      moved = ((words[i] >> half) ^ words[i + half]) & low_bits
      words[i] ^= moved <<% half
      words[i + half] ^= moved
    }
  }

  prove every i in 0..64 {
    every j in 0..64 { is_moved(words, original, half, i, j) }
  } by {
    moves_bit<half>(old words, words, original, low_bits, i, j)
  }
}

// Each square with this side is where it belongs, though it has yet to be transposed itself.
spec fn has_squares_moved(words: [u64], original: [u64], side: Int) -> Bool {
  words.size == 64 and original.size == 64 and every i in 0..64 {
    every j in 0..64 { is_moved(words, original, side, i, j) }
  }
}

spec fn is_moved(words: [u64], original: [u64], side: Int, i: Int, j: Int) -> Bool {
  opaque

  has_bit(words.get(i) else 0, j)
    == has_bit(original.get(source(i, j, side)) else 0, source(j, i, side))
}

// Takes the square from one index, and the place within it from the other.
spec fn source(within: Int, square: Int, side: Int) -> Int {
  opaque

  if side > 0 { square - square % side + within % side } else { 0 }
}

spec fn swapped(words: [u64], i: Int, half: Int, low_bits: u64) -> u64 {
  require 1 <= half <= 32

  word = words.get(i) else 0
  if i % (2 * half) < half {
    word ^ ((((word >> half) ^ (words.get(i + half) else 0)) & low_bits) <<% half)
  } else {
    word ^ ((((words.get(i - half) else 0) >> half) ^ word) & low_bits)
  }
}

proof fn moves_bit<half>(
  before: [u64],
  after: [u64],
  original: [u64],
  low_bits: u64,
  i: Int,
  j: Int,
) {
  require 0 <= i < 64, 0 <= j < 64, after.size == 64
  require every k in 0..64 { has_bit(low_bits, k) == (k % (2 * half) < half) }
  require has_squares_moved(before, original, 2 * half),
    after[i] == swapped(before, i, half, low_bits)
  claim is_moved(after, original, half, i, j)

  is_upper = i % (2 * half) < half
  is_left = j % (2 * half) < half
  step = if is_upper == is_left { 0 } else if is_upper { half } else { -half }
  prove 0 <= i + step < 64
    and 0 <= j - step < 64
    and 0 <= (if is_upper { i + half } else { i - half }) < 64 by bits
  prove source(i, j, half) == source(i + step, j - step, 2 * half) by bits

  prove has_bit(after[i], j) == has_bit(before[i + step], j - step)
  prove is_moved(before, original, 2 * half, i + step, j - step)
}
