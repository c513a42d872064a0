// Counts the layouts that fit in a region within the ceiling, and numbers them from 0 with no gaps.
// So the ideal allocator's search can keep what it knows of them all in a plain list.
//
// Two layouts are ordered by the lowest address at which they differ. A free byte comes first, and
// then a smaller block.
import ./layout { Layout }
import ./problem { ByteCount, Region, Workload }

// `sizes` are in ascending order. `ahead` has, for a block of each size at each address with so
// many bytes live below it, how many layouts are the same up to that address and come before it
// there.
pub type Census {
  sizes: List<ByteCount>,
  ceiling: ByteCount,
  pub readonly region: Region,
  pub readonly count: Int,
  ahead: List<Int>,
}

// Every layout has to fit in a word. This takes no longer if there are more of them.
pub fn Census.new(workload: Workload, region: Region) -> Census {
  sizes = layout.ascending_sizes(workload)

  // How many ways there are to fill the rest of the region, by address and then by live bytes.
  var ways = List.filled(region + 1, List.filled(region + 1, 1))
  var ahead = List.filled(index_of(region, 0, 0, region), 0)
  for address in reverse 0..region {
    for live in 0..=min(address, workload.ceiling) {
      var count = ways[address + 1][live]
      for size in sizes {
        if size > min(region - address, workload.ceiling - live) { break }
        ahead[index_of(address, live, size, region)] = count
        count += ways[address + size][live + size]
      }

      ways[address][live] = count
    }
  }

  Census { sizes, ceiling: workload.ceiling, region, count: ways[0][0], ahead }
}

inline fn index_of(address: Int, live: Int, size: Int, region: Region) -> Int {
  (address * region + live) * (region + 1) + size
}

// The layout has to be one of those that were counted.
pub inline fn Census.number_of(self, of: Layout) -> Int {
  var above = of, address = 0, live = 0, number = 0
  while above != 0 {
    gap = above.trailing_zeros()
    above = above >> gap >> 1
    size = above.trailing_zeros() + 1
    above >>= size
    number += @ahead[index_of(address + gap, live, size, @region)]
    address += gap + size
    live += size
  }

  number
}

// Returns the sizes that are legal in this layout, whether or not they fit.
pub inline fn Census.requests(self, from: Layout) -> [ByteCount] {
  allowance = @ceiling - layout.live_bytes(from)
  @sizes[..@sizes.partition_point(size => size <= allowance)]
}

// Visits every layout, in the order of their numbers.
pub fn Census.each_layout(self, visit: fn(Layout)) { @each_above(layout.empty, visit) }

fn Census.each_above(self, lower: Layout, visit: fn(Layout)) {
  visit(lower)
  sizes = @requests(lower)
  if sizes.is_empty() { return }
  for address in reverse layout.end_address(lower)..@region {
    for size in sizes {
      if size > @region - address { break }
      opening = u64(1) << (address + layout.block_count(lower))
      @each_above(layout.with_block(lower, opening, size), visit)
    }
  }
}
