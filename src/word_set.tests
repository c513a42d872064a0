test "it keeps the same words as the built-in Set, in the same order" (batches: List<List<u8>>) {
  var set = WordSet.new(), model = Set<u64>()
  for batch in batches {
    words = batch.map(byte => u64(byte))
    set.add_all(words)
    model.extend(words)
    expect set.words == model.keys()
  }
}

test "no word is lost or repeated as the table grows" {
  words = List.filled_by(5000, i => u64(i).reverse_bits())
  var set = WordSet.new()
  set.add_all(words)
  set.add_all(words.reversed())
  expect set.words == words
}
