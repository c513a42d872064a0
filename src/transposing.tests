test "transposing swaps each bit with its mirror image" (words: [u64; 64]) {
  var swapped = words
  _ = transpose(edit swapped)
  for i in 0..64 {
    for j in 0..64 { expect (swapped[i] >> j) & 1 == (words[j] >> i) & 1 }
  }
}
