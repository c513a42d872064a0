// A bundle is a set of up to 50 numbered items in one word, so that one instruction can move them
// all. Its top bits are its index, and each of the others is a lane. The item in lane n of the
// bundle with index i has the number 64 * i + n.

pub type Bundle = u64

pub const lane_count = 50
pub const max_bundles = 1 << (64 - lane_count)
pub const all_lanes: u64 = (1 << lane_count) - 1

pub type Index = Int where 0 <= it < max_bundles
pub type Item = u32 where it < 64 * max_bundles

pub inline fn index_of(bundle: Bundle) -> Index { Int(bundle >> lane_count) }
pub inline fn lanes_of(bundle: Bundle) -> u64 { bundle & all_lanes }
pub inline fn bundle_of(index: Index, lanes: u64) -> Bundle { (u64(index) << lane_count) | lanes }

// The index of the bundle that an item is in, and the bit of its lane.
pub inline fn index_for(item: Item) -> Index { Int(item >> 6) }
pub inline fn lane_for(item: Item) -> u64 { u64(1) << Int(item & 63) }

pub inline fn each_item(bundle: Bundle, visit: fn(Int)) {
  var lanes = lanes_of(bundle)
  while lanes != 0 {
    visit(64 * index_of(bundle) + lanes.trailing_zeros())
    lanes &= lanes - 1
  }
}

pub inline fn holds(bundle: Bundle, item: Item) -> Bool {
  index_of(bundle) == index_for(item) and bundle & lane_for(item) != 0
}

// How many places `list_items` may overwrite after its last item.
pub const list_margin = 8

// Writes the bundles' items to `items`, and returns how many there are. It writes eight at a time,
// whether or not there are that many, since a loop that ended exactly would be mispredicted.
pub inline fn list_items(bundles: [Bundle], edit items: [Item]) -> Int {
  var count = 0
  for bundle in bundles {
    first = u32(64 * index_of(bundle))
    var lanes = lanes_of(bundle), at = count
    count += lanes.count_ones()
    loop {
      edit group = items[at..at + list_margin]
      for k in 0..list_margin {
        group[k] = first | u32(lanes.trailing_zeros() & 63)
        lanes &= lanes -% 1
      }

      if lanes == 0 { break }
      at += list_margin
    }
  }

  count
}
