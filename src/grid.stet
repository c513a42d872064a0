// Makes the moves from a whole row of layouts at once. columns.stet says what rows and columns are.
//
// A move either changes the column and stays in the row, or changes the row and keeps the column.
// The second kind moves whole bundles.
import ./bundle { Bundle, Item, index_for, lane_for }
import ./columns { Columns, Filter, Side, no_room, nowhere, rank_of }
import ./layout { Layout, Rules }

pub type Grid {
  pub readonly rules: read Rules,
  pub readonly columns: read Columns,
  gap_ranks: List<[u8; 256]>,  // for each size that's ever legal, and each size of gap
}

// `first` is the address of the row's first block, or the region's end. `allowance` is how many
// bytes its columns may have live. The middle gap runs from a column's last block up to `first`.
pub data Row { blocks: Layout, allowance: u8, first: u8 }

pub fn Grid.new(rules: Rules, columns: Columns) -> Grid {
  require columns.cut <= rules.region, rules.failing_request(layout.empty) is none

  var gap_ranks = List<[u8; 256]>()
  for size in rules.sizes {
    if size > rules.ceiling { break }
    var ranks = [no_room; 256]
    for gap in 0..64 { ranks[gap] = rank_of(gap, size, rules.policy) }
    gap_ranks.push(ranks)
  }

  Grid { rules, columns, gap_ranks }
}

pub inline fn Grid.size_count(self) -> Int { @gap_ranks.size }

// Appends the rank of the row's best upper gap to `upper_ranks`, for each size.
pub fn Grid.describe(self, blocks: Layout, edit upper_ranks: List<u8>) -> Row {
  for nth, ranks in @gap_ranks {
    upper_ranks.push(ranks[@rules.upper_gap(blocks, @rules.sizes[nth])?.size else 0])
  }

  // Twice the region is room for any column and any request.
  allowance = min(@rules.ceiling - layout.live_bytes(blocks), 2 * @rules.region)
  Row { blocks, allowance: u8(allowance), first: u8(min(blocks.trailing_zeros(), @rules.region)) }
}

// Calls `visit` with each row that a request can lead to, and a filter that passes the columns from
// which it does.
pub fn Grid.each_exit(self, row: Row, visit: fn(Layout, Filter)) {
  cut = @columns.cut
  first = Int(row.first)
  for nth, ranks in @gap_ranks {
    size = @rules.sizes[nth]
    if size > row.allowance { break }
    upper = @rules.upper_gap(row.blocks, size)
    upper_size = upper?.size else 0

    // The middle gap is ahead of the upper one for the columns that end in `from..to`.
    var from = cut + 1, to = 0
    for end in 0..=min(cut, first - size) {
      if ranks[first - end] > ranks[upper_size] { continue }
      (from, to) = (min(from, end), end + 1)
      if end + size <= cut or (end > 0 and size == row.allowance) { continue }
      visit(
        layout.with_block(row.blocks, u64(1) << end, size),
        @filter(row, nth, first - end, @columns.ending_from(end), @columns.ending_from(end + 1)),
      )
    }

    if upper is some(gap) and (from > 0 or to <= min(cut, first)) {
      visit(
        layout.with_block(row.blocks, gap.opening, size),
        @filter(
          row,
          nth,
          gap.size,
          @columns.ending_before(min(from, to)),
          @columns.ending_from(to),
        ),
      )
    }
  }
}

inline fn Grid.filter(self, row: Row, nth: Int, gap: Int, ends: u8, other_ends: u8) -> Filter {
  live = u8(Int(row.allowance) - @rules.sizes[nth])
  Filter { live, ends, other_ends, gaps: @columns.yielding_to(nth, gap) }
}

// Returns the least layout among these in which a request fails, or else `least`.
pub inline fn Grid.least_stuck(
  self,
  row: Row,
  upper_ranks: [u8],
  parity: Int,
  bundles: [Bundle],
  least: Layout?,
) -> Layout? {
  var found = least
  side = @columns.sides[parity]
  for nth, rank in upper_ranks {
    size = @rules.sizes[nth]
    if size > row.allowance { break }
    if rank != no_room { continue }
    too_late = @columns.ending_from(Int(row.first) - size + 1)
    filter = @filter(row, nth, 0, too_late, @columns.ending_before(0))
    side.sift(bundles, filter, (index, lanes) => {
      bundle.each_item(bundle.bundle_of(index, lanes), column => {
        stuck = layout.joined(side.layouts[column], row.blocks)
        found = min(stuck, found else stuck)
      })
    })
  }

  found
}

// How many bundles are expanded at a time, which keeps the scratch lists in the cache.
const batch_size = 24

pub type Scratch { sources: List<Item>, targets: List<Item> }

pub fn Grid.scratch(self) -> Scratch {
  most = min(batch_size * bundle.lane_count, @columns.count)
  Scratch {
    sources: List.filled(most + bundle.list_margin, Item(0)),
    targets: List.filled(most * (@columns.cut + @size_count()) + columns.frees_margin, Item(0)),
  }
}

// Marks the columns that the moves within a row lead to. No request may fail in these layouts.
pub inline fn Grid.move_within(
  self,
  row: Row,
  upper_ranks: [u8],
  parity: Int,
  bundles: [Bundle],
  edit scratch: Scratch,
  edit reached: [u64],
) {
  side = @columns.sides[parity]
  for batch in bundles.chunks(batch_size) {
    source_count = bundle.list_items(batch, edit scratch.sources)
    sources = scratch.sources[..source_count]
    var count = list_frees(side.spans, side.frees, sources, edit scratch.targets)
    for nth, placements in side.placements {
      limit = side.limit(Int(row.allowance) - @rules.sizes[nth])
      if index_for(sources[0]) >= limit { break }
      count += list_placements(
        placements[..64 * limit],
        @gap_ranks[nth],
        row.first,
        upper_ranks[nth],
        sources,
        edit scratch.targets[count..],
      )
    }

    if count > 0 { mark(scratch.targets[..count], edit reached) }
  }
}

simd fn mark(items: [Item], edit reached: [u64]) {
  require reached.size == bundle.max_bundles

  // Neighbors often share a word, so taking four parts in turn keeps the changes from queuing up.
  part = items.size / 4
  (a, b, c, d) =
    (items[..part], items[part..2 * part], items[2 * part..3 * part], items[3 * part..4 * part])
  for k in 0..part {
    reached[index_for(a[k])] |= lane_for(a[k])
    reached[index_for(b[k])] |= lane_for(b[k])
    reached[index_for(c[k])] |= lane_for(c[k])
    reached[index_for(d[k])] |= lane_for(d[k])
  }

  for k in 1..4 {
    item = items[max(items.size - k, 0)]
    reached[index_for(item)] |= lane_for(item)
  }
}

simd fn list_frees(
  spans: [columns.Span],
  frees: [Item],
  sources: [Item],
  edit targets: [Item],
) -> Int {
  group = columns.frees_margin
  var count: Size = 0
  for source in sources {
    span = spans[index_for(source)]
    blocks = Int(span.blocks)
    start = Int(span.start) + Int(source & 63) * blocks
    targets[count..count + group].copy_from(frees[start..start + group])
    if blocks > group {
      for k in group..blocks by group {
        targets[count + k..count + k + group].copy_from(frees[start + k..start + k + group])
      }
    }

    count += blocks
  }

  count
}

// Takes the sources up to the first that has no placement.
simd fn list_placements(
  placements: [columns.Placement],
  gap_ranks: [u8; 256],
  first: u8,
  upper_rank: u8,
  sources: [Item],
  edit targets: [Item],
) -> Int {
  var count: Size = 0
  for source in sources {
    if source >= placements.size { break }
    placement = placements[source]
    middle_rank = gap_ranks[first -% placement.end()]
    (inner, after) = (placement.inner_column(), placement.column_after())
    later = if middle_rank > upper_rank { nowhere } else { after }
    target = if placement.inner_rank() <= min(middle_rank, upper_rank) { inner } else { later }
    targets[count] = target
    count += Int(target != nowhere)
  }

  count
}
