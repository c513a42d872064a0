import random
import ./heap { Heap }
import ./pictures { heaps_of, random_heap }

fn compare_with_sorting(states: [Heap], region: Region, cut: Int, page_size: Int) {
  set = StateSet.with_cut([1, 2], cut, states)
  listing = Listing.of(set, region, page_size)
  written = listing.pages.flat_map(page => listing.draw(page))

  in_order = Set.of(states).keys().sorted_by(state => layout.pack(state))
  expect written.utf8() == in_order.map(state => state.picture(region) + "\n").join("")
}

test "each state is listed once, in order, whatever the size of a page" (
  region: u8,
  cut: u8,
  page_size: u8,
  seed: u64,
) {
  var rng = random.new(seed)
  width = Region(1 + region % 32)
  states = List.filled_by(rng.below(300), _ => random_heap(width, edit rng))
  compare_with_sorting(states, width, min(cut % 9, width), 1 + page_size % 20)
}

test "layouts that use the word's last bit come last" {
  ones = "#".repeat(31)
  states = heaps_of("{ones}# .{ones} {ones}. {".".repeat(32)} #={ones[1..]}")
  compare_with_sorting(states, 32, each(0, 5), 1)
}
