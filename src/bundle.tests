test "a bundle lists the items that it holds, in order" (words: List<u64>) {
  bundles = words.filter(word => lanes_of(word) != 0)
  var expected = List<Item>()
  for bundle in bundles { each_item(bundle, item => expected.push(Item(item))) }
  expect expected.size == bundles.sum(bundle => lanes_of(bundle).count_ones())
  expect expected.all(item => bundles.any(bundle => holds(bundle, item)))

  var items = List.filled(expected.size + list_margin, Item(0))
  count = list_items(bundles, edit items)
  expect items[..count] == expected
}
