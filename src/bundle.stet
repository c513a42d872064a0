// A bundle is a set of up to 51 numbered items in one word, so that one instruction can move them
// all. Its top bits are its index, and each of the others is a lane. The item in lane n of the
// bundle with index i has the number 64 * i + n.

pub type Bundle = u64

pub const lane_count = 51
pub const max_bundles = 1 << (64 - lane_count)
pub const all_lanes: u64 = (1 << lane_count) - 1

pub inline fn index_of(bundle: Bundle) -> Int { Int(bundle >> lane_count) }
pub inline fn lanes_of(bundle: Bundle) -> u64 { bundle & all_lanes }
pub inline fn bundle_of(index: Int, lanes: u64) -> Bundle { (u64(index) << lane_count) | lanes }

// The index of the bundle that an item is in, and the bit of its lane.
pub inline fn index_for(item: u32) -> Int { Int(item >> 6) }
pub inline fn lane_for(item: u32) -> u64 { u64(1) << Int(item & 63) }

// The number of the nth item of a run that starts with a bundle of its own.
pub inline fn nth_item(first_index: Int, n: Int) -> u32 {
  u32(64 * (first_index + n / lane_count) + n % lane_count)
}

pub inline fn each_item(bundle: Bundle, visit: fn(Int)) {
  var lanes = lanes_of(bundle)
  while lanes != 0 {
    visit(64 * index_of(bundle) + lanes.trailing_zeros())
    lanes &= lanes - 1
  }
}

pub inline fn holds(bundle: Bundle, item: u32) -> Bool {
  index_of(bundle) == index_for(item) and bundle & lane_for(item) != 0
}

// How many places `list_items` may overwrite after its last item.
pub const list_margin = 8

// Writes the bundles' items to `items`, and returns how many there are. It writes eight at a time,
// whether or not there are that many, since a loop that ended exactly would be mispredicted.
pub inline fn list_items(bundles: [Bundle], edit items: [u32]) -> Int {
  var count = 0
  for bundle in bundles {
    first = u32(64 * index_of(bundle))
    var lanes = lanes_of(bundle), at = count
    count += lanes.count_ones()
    loop {
      edit group = items[at..at + list_margin]
      for k in 0..list_margin {
        group[k] = first + u32(lanes.trailing_zeros())
        lanes &= lanes -% 1
      }

      if lanes == 0 { break }
      at += list_margin
    }
  }

  count
}
