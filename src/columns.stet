// Numbers the lower parts of layouts, and tabulates the moves among them.
//
// The search cuts a layout at an address. The blocks that lie wholly below the cut are its column,
// and the others are its row. Each is packed like a layout that has only those blocks.
import parallel
import ./bundle { Bundle, Item, lane_count }
import ./layout { Layout, Rules, block_count, end_address, live_bytes }
import ./problem { ByteCount, Policy, max_region }

// This leaves room in `bundle.max_bundles` for the bundles that are only partly filled.
const max_columns = 700_000

// Every move adds or removes a block, so it leads from one side to the other.
pub type Columns {
  pub readonly cut: Int where 0 <= it <= max_region,
  pub readonly sides: List<Side>,  // those with an even number of blocks, and then an odd one
  pub readonly count: Int,
  sizes: List<ByteCount>,
  policy: Policy,
}

// The columns are in order of live bytes, so those that a row leaves room for come first. The
// columns of a bundle have the same live bytes and the same number of blocks.
pub data Side {
  layouts: List<Layout>,
  slots: List<Item>,                  // a linear-probing table of the columns' numbers
  limits: List<Int>,                  // for each n, how many bundles have at most n live bytes
  spans: List<Span>,                  // for each bundle
  frees: List<Item>,                  // the columns that frees lead to
  placements: List<List<Placement>>,  // for each size up to the cut, and each column with room
  masks: List<u64>,                   // for each plane, and then each bundle
}

// The column in lane n has `blocks` entries in `frees`, from `start + n * blocks`.
pub data Span { start: u32, blocks: u32 }

// `frees` has this many spare entries at its end, so that they can be copied in whole groups.
pub const frees_margin = 8

// What a column offers to a request: the gap that the policy prefers among those below its last
// block, and the space after that block. Each leads to a column of the other side, or to `nowhere`.
pub data Placement { inner: u32, after: u32 }

pub const nowhere: Item = 64 * bundle.max_bundles - 1

pub inline fn Placement.inner_column(self) -> Item { @inner & nowhere }
pub inline fn Placement.inner_rank(self) -> u8 { u8(@inner >> 24) }
pub inline fn Placement.column_after(self) -> Item { @after & nowhere }
pub inline fn Placement.end(self) -> u8 { u8(@after >> 24) }

// A policy takes the gap of the lowest rank, and among those the one at the lowest address.
pub const no_room: u8 = 64

pub fn rank_of(gap: Int, size: ByteCount, policy: Policy) -> u8 {
  proved require 0 <= gap <= max_region
  claim never panics
  claim (result < no_room) == (gap >= size)

  if gap < size { return no_room }
  match policy {
    :first_fit => 0
    :best_fit => u8(gap)
    :worst_fit => u8(63 - gap)
  }
}

// Returns the highest cut, up to the region, that gives at most this many columns.
pub fn widest_cut(rules: Rules, limit: Int) -> Int {
  // counts[cut][live] is the number of columns with that many live bytes.
  var counts: List<List<Int>> = [[1]]
  for cut in 1..=rules.region {
    var by_live = counts[cut - 1] + [0]
    for size in rules.sizes {
      if size > cut { break }
      for live, count in counts[cut - size] {
        if live + size <= rules.ceiling { by_live[live + size] += count }
      }
    }

    if by_live.sum() > min(limit, max_columns) { return cut - 1 }
    counts.push(by_live)
  }

  rules.region
}

// They serve for any region that reaches the cut.
pub fn Columns.new(rules: Rules, cut: Int) -> Columns {
  sizes = rules.sizes.filter(size => size <= cut)
  var classes = List.filled((cut + 1) * (cut + 1), List<Layout>())
  each_extension(layout.empty, 0, sizes, rules.ceiling, cut, column => {
    classes[live_bytes(column) * (cut + 1) + block_count(column)].push(column)
  })

  // Columns that are fragmented alike tend to be reached at the same depth, so this fills bundles.
  classes.parallel_each((_, edit class) => class.sort_by_int(column => {
    (count, largest) = layout.fragmentation(column)
    64 * count + largest
  }))

  sides = parallel.filled_by(2, parity => number_side(classes, parity, cut))
  var columns = Columns {
    cut,
    sides,
    count: classes.sum(class => class.size),
    sizes,
    policy: rules.policy,
  }

  classes.clear()
  for parity in 0..2 { columns.tabulate(parity, rules.ceiling) }
  columns
}

pub fn Side.number_of(self, column: Layout) -> Item {
  var slot = layout.hash_below(column, slot_count(@layouts))
  while @layouts[@slots[slot]] != column { slot += 1 }
  @slots[slot]
}

inline fn slot_count(layouts: [Layout]) -> Int { 3 * layouts.size / 2 }

// Visits a column, and each that can be made by adding blocks after its last.
fn each_extension(
  column: Layout,
  live: Int,
  sizes: [ByteCount],
  ceiling: ByteCount,
  cut: Int,
  visit: fn(Layout),
) {
  visit(column)
  for size in sizes {
    if live + size > ceiling { break }
    for address in end_address(column)..=cut - size {
      each_extension(appended(column, address, size), live + size, sizes, ceiling, cut, visit)
    }
  }
}

fn appended(column: Layout, address: Int, size: ByteCount) -> Layout {
  layout.with_block(column, u64(1) << (address + block_count(column)), size)
}

fn number_side(classes: [List<Layout>], parity: Int, cut: Int) -> Side {
  var side = Side {
    layouts: [],
    slots: [],
    limits: [],
    spans: [],
    frees: [],
    placements: [],
    masks: [],
  }

  var free_count = 0, width = 0
  for index, class in classes {
    if index % (cut + 1) % 2 == parity { width += class.size.ceil_div(lane_count) }
  }

  side.layouts.reserve_exact(64 * width)
  for live in 0..=cut {
    for blocks in parity..=live by 2 {
      for group in classes[live * (cut + 1) + blocks].chunks(lane_count) {
        side.layouts.extend(group)
        side.layouts.grow_by(64 - group.size, unused)
        side.spans.push(Span { start: u32(free_count), blocks: u32(blocks) })
        free_count += group.size * blocks
      }
    }

    side.limits.push(side.spans.size)
  }

  // The table doesn't wrap around. It grows if a probe runs off its end.
  side.slots = List.filled(slot_count(side.layouts) + 64, nowhere)
  for number, column in side.layouts {
    if column == unused { continue }
    var slot = layout.hash_below(column, slot_count(side.layouts))
    while slot < side.slots.size and side.slots[slot] != nowhere { slot += 1 }
    if slot == side.slots.size { side.slots.push(nowhere) }
    side.slots[slot] = Item(number)
  }

  side.frees = List.filled(free_count + frees_margin, Item(0))
  side
}

// Fills the lanes that have no column. No layout has an odd number of ones.
pub const unused: Layout = 1

fn Columns.tabulate(edit self, parity: Int, ceiling: ByteCount) {
  var frees = @sides[parity].frees.take(), placements = List<List<Placement>>()
  side = @sides[parity]
  other = @sides[1 - parity]
  bounds = side.spans.map(span => Int(span.start)) + [frees.size]
  parallel.parts(edit frees, bounds, (index, edit part) => {
    var count = 0
    for column in side.layouts.chunk(index, 64) {
      if column == unused { break }
      layout.each_free(column, freed => {
        part[count] = other.number_of(freed)
        count += 1
      })
    }
  })

  for size in @sizes {
    with_room = side.layouts[..64 * side.limit(ceiling - size)]
    placements.push(parallel.map(with_room, column => @placement(column, size, other)))
  }

  @sides[parity].frees = frees
  @sides[parity].placements = placements
  @sides[parity].masks = @masks(@sides[parity])
}

// How many bundles have at most this many live bytes.
pub inline fn Side.limit(self, live: Int) -> Int {
  if live < 0 { 0 } else { @limits[min(live, @limits.size - 1)] }
}

fn Columns.placement(self, column: Layout, size: ByteCount, other: Side) -> Placement {
  var inner = nowhere, rank = no_room, after = nowhere, end = 0
  if column != unused {
    if layout.inner_gap(column, size, @policy) is some(gap) {
      inner = other.number_of(layout.with_block(column, gap.opening, size))
      rank = rank_of(gap.size, size, @policy)
    }

    end = end_address(column)
    if end + size <= @cut { after = other.number_of(appended(column, end, size)) }
  }

  Placement { inner: inner | (u32(rank) << 24), after: after | (u32(end) << 24) }
}

// A plane has a bit for each column. A filter passes the columns that are in the plane `gaps`, and
// in just one of the other two, and have at most `live` live bytes.
pub data Filter { live: u8, ends: u8, other_ends: u8, gaps: u16 }

// The columns whose last block ends at this address or later, and those that it ends before.
pub fn Columns.ending_from(self, address: Int) -> u8 { u8(2 * address.clamp(0, @cut + 1)) }
pub fn Columns.ending_before(self, address: Int) -> u8 { @ending_from(address) + 1 }

// The columns with no inner gap that the policy would take for the nth size, if a later gap had
// this size. Any gap that fits is taken ahead of one of size 0. Every inner gap is smaller than the
// cut, so a gap of that size stands for all the larger ones.
pub fn Columns.yielding_to(self, nth_size: Int, gap: Int) -> u16 {
  if nth_size >= @sizes.size { return u16(@ending_from(0)) }
  u16(2 * (@cut + 2) + nth_size * (@cut + 1) + min(gap, @cut))
}

fn Columns.masks(self, side: Side) -> List<u64> {
  width = side.spans.size
  var masks = List.filled((2 * (@cut + 2) + @sizes.size * (@cut + 1)) * width, u64(0))
  for index in 0..width {
    var by_end = [u64(0); 65], later: u64 = 0
    for lane, column in side.layouts.chunk(index, 64) {
      if column != unused { by_end[end_address(column)] |= u64(1) << lane }
    }

    for address in reverse 0..=@cut + 1 {
      later |= by_end[address]
      masks[Int(@ending_from(address)) * width + index] = later
      masks[Int(@ending_before(address)) * width + index] = bundle.all_lanes & ~later
    }
  }

  for nth_size, size in @sizes {
    placements = side.placements[nth_size][..]
    for index in 0..placements.size / 64 {
      // above[r] has the lanes whose inner gap's rank is above r, or that have none.
      var above = [u64(0); 65]
      for lane, placement in placements.chunk(index, 64)[..lane_count] {
        above[placement.inner_rank()] |= u64(1) << lane
      }

      var higher = above[no_room]
      for rank in reverse 0..no_room { higher |= replace(edit above[rank], higher) }
      for gap in 0..=@cut {
        masks[Int(@yielding_to(nth_size, gap)) * width + index] = above[rank_of(gap, size, @policy)]
      }
    }
  }

  masks
}

// Calls `visit` with each bundle's index, and its lanes that pass. They're in order of index.
pub inline fn Side.sift(self, bundles: [Bundle], filter: Filter, visit: fn(Int, u64)) {
  width = @spans.size
  gaps = @masks.chunk(Int(filter.gaps), width)
  ends = @masks.chunk(Int(filter.ends), width)
  other_ends = @masks.chunk(Int(filter.other_ends), width)
  limit = @limit(filter.live)
  for each in bundles {
    index = bundle.index_of(each)
    if index >= limit { break }
    visit(index, each & gaps[index] & (ends[index] ^ other_ends[index]))
  }
}
