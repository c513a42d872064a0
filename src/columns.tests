import ./bundle { index_for, lane_for }
import ./model { SmallCase }

// Every column of both sides, as its side, its number and its layout.
fn all_of(columns: Columns) -> List<(Int, u32, Layout)> {
  var found = List<(Int, u32, Layout)>()
  for parity, side in columns.sides {
    for number, column in side.layouts {
      if column != unused { found.push((parity, u32(number), column)) }
    }
  }

  found
}

fn passes(side: Side, number: u32, filter: Filter) -> Bool {
  var passed: u64 = 0
  side.sift([bundle.bundle_of(index_for(number), lane_for(number))], filter, (_, lanes) => {
    passed |= lanes
  })

  passed != 0
}

test "the widest cut is the last within the limit" (case: SmallCase) {
  rules = Rules.new(case.workload(), case.policy, case.region)
  count = Columns.new(rules, case.region).count
  expect widest_cut(rules, count) == case.region
  if count > 1 { expect widest_cut(rules, count - 1) < case.region }
}

test "columns are in order of live bytes, and list their frees" (case: SmallCase) {
  columns = Columns.new(Rules.new(case.workload(), case.policy, case.region), case.region)
  for (parity, number, column) in all_of(columns) {
    side = columns.sides[parity]
    index = index_for(number)
    expect side.number_of(column) == number and block_count(column) % 2 == parity
    expect side.limit(live_bytes(column) - 1) <= index < side.limit(live_bytes(column))

    var expected = List<Layout>()
    layout.each_free(column, freed => expected.push(freed))
    span = side.spans[index]
    listed = side.frees[span.start + number % 64 * span.blocks..][..span.blocks]
    expect listed.map(freed => columns.sides[1 - parity].layouts[freed]) == expected
  }
}

test "a filter picks columns by their inner gaps and their ends" (
  case: SmallCase,
  gap: u8,
  end: u8,
) {
  rules = Rules.new(case.workload(), case.policy, case.region)
  columns = Columns.new(rules, case.region)
  (later_gap, address) = (Int(gap % 12), Int(end % 12) - 1)
  for (parity, number, column) in all_of(columns) {
    for nth_size, size in rules.sizes {
      if size > rules.ceiling { break }
      side = columns.sides[parity]
      filter = Filter {
        live: u8(rules.ceiling - size),
        gaps: columns.yielding_to(nth_size, later_gap),
        ends: columns.ending_from(address),
        other_ends: columns.ending_before(0),
      }

      is_outranked = layout.inner_gap(column, size, rules.policy).map(
        inner => rank_of(inner.size, size, rules.policy) > rank_of(later_gap, size, rules.policy)
      ) else true
      expect passes(side, number, filter)
        == (live_bytes(column) + size <= rules.ceiling
          and end_address(column) >= address
          and is_outranked)
    }
  }
}
