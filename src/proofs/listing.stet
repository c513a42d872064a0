// Why a listing's pages have a set's states, and no others.
part of listing

import ../halves

spec fn Listing.has(self, page: Page, found: Layout) -> Bool {
  any index, run in @runs { page.has(index, found) and run.has(@head_layouts, found) }
}

spec fn Page.has(self, run: Int, found: Layout) -> Bool {
  @first <= found <= @last and (@earlier_runs.has(run) or @from_run <= run < @to_run)
}

spec fn Run.has(self, head_layouts: [Layout], found: Layout) -> Bool {
  any group in @groups { @gives(group, head_layouts, found) }
}

spec fn Run.gives(self, group: Group, head_layouts: [Layout], found: Layout) -> Bool {
  start = group_size * group.index
  blocks_for(group, head_layouts) == @blocks
    and start + group_size <= head_layouts.size
    and is_among(found, @tail, head_layouts[start..start + group_size], group.members, 0)
}

// It leaves out the members that are in `left`.
spec fn is_among(found: Layout, tail: Layout, heads: [Layout], members: u64, left: u64) -> Bool {
  any lane, head in heads {
    has_bit(members, lane) and not has_bit(left, lane) and found == tail | head
  }
}

spec fn blocks_for(group: Group, head_layouts: [Layout]) -> Int {
  if head_layouts.get(group_size * group.index) is some(first) {
    layout.block_count(first)
  } else {
    -1
  }
}

spec fn are_packed(head_layouts: [Layout], numbering: Heads) -> Bool {
  head_layouts.size == numbering.heaps.size and every number, head in numbering.heaps {
    stands_for(head_layouts[number], head)
      and layout.block_count(head_layouts[number]) == head.block_count()
  }
}

spec fn Run.is_from(self, set: StateSet) -> Bool {
  set.tails.get(@source) is some(groups)
    and groups == @groups
    and any packed: Layout { @is_shifted(packed, set.heads.cut) }
}

spec fn Run.is_shifted(self, packed: Layout, cut: Int) -> Bool {
  width = min(@source.used.trailing_zeros(), cut) + @blocks
  stands_for(packed, @source)
    and @blocks <= max_cut
    and 0 <= width < 64
    and (packed << @blocks) <= u64.max_value()
    and @tail == packed <<% @blocks
    and @last == @tail | ((u64(1) <<% width) -% 1)
}

spec fn has_run(runs: [Run], source: Heap, blocks: Int) -> Bool {
  any run in runs { run.source == source and run.blocks == blocks }
}

spec fn has_runs_for(runs: [Run], tail: Heap, groups: [Group], head_layouts: [Layout]) -> Bool {
  every group in groups {
    0 <= blocks_for(group, head_layouts) <= max_cut
      and has_run(runs, tail, blocks_for(group, head_layouts))
  }
}

spec fn are_in_order(runs: [Run]) -> Bool {
  every later in 0..runs.size {
    every earlier in 0..later { runs[earlier].tail <= runs[later].tail }
  }
}

// Each run that could have the layout is on a page that would list it.
spec fn are_paged(pages: [Page], runs: [Run], found: Layout) -> Bool {
  opaque

  every index, run in runs {
    if run.tail <= found <= run.last {
      any page in pages { page.has(index, found) }
    }
  }
}

proof fn keys_keep_order(a: Layout, b: Layout) {
  claim (sort_key(a) <= sort_key(b)) == (a <= b) by bits
}

proof fn has_a_head(set: StateSet, tail: Heap) {
  require set.tails.has(tail)
  claim tail.is_drawable()

  group = set.tails[tail][0]
  number = group_size * group.index + group.members.trailing_zeros()
  prove group.has(number) and have(set.tails[tail], number)
}

// A run has the layout of its tail with each head of as many blocks.
proof fn joins_member(run: Run, set: StateSet, head_layouts: [Layout], group: Group, lane: Int) {
  require run.is_from(set), are_packed(head_layouts, set.heads)
  require run.groups.has(group),
    has_bit(group.members, lane),
    blocks_for(group, head_layouts) == run.blocks

  spec number = group_size * group.index + lane
  claim number < head_layouts.size and set.holds(run.source, number)
  spec found = run.tail | head_layouts[number]
  spec state = run.source.with_blocks_of(set.heads.heaps[number])
  claim stands_for(found, state) and run.tail <= found <= run.last

  prove group.has(number) and have(run.groups, number)
  prove set.heads.goes_with(run.source, number)
  prove heads.is_in_place(set.heads.heaps, number, set.heads.cut)
  (head, lower) = (set.heads.heaps[number], head_layouts[number])
  prove layout.block_count(lower) == run.blocks
  end = min(run.source.used.trailing_zeros(), set.heads.cut)
  head_ends_by(head, run.source, set.heads.cut)
  bits.ones_are_counted(lower)
  prove every k in 0..64 {
    if has_bit(lower, k) { k < end + run.blocks }
  } by {
    packing.ends_clear(lower, head, end, k)
  }

  is_in_run(run.tail, lower, end + run.blocks)
  prove every packed: Layout {
    if run.is_shifted(packed, set.heads.cut) { stands_for(lower | run.tail, state) }
  } by {
    layout.joins(lower, packed, head, run.source)
  }
}

proof fn head_ends_by(head: Heap, tail: Heap, cut: Int) {
  require 0 <= cut <= max_cut, heads.is_head(head, cut), halves.is_below(head, tail)
  claim every k in 0..64 {
    k < min(tail.used.trailing_zeros(), cut) or not head.is_used(k)
  } by bits
}

proof fn is_in_run(tail: Layout, lower: Layout, width: Int) {
  require 0 <= width < 64,
    every k in 0..64 {
      if has_bit(lower, k) { k < width }
    }

  claim tail <= (tail | lower) <= (tail | ((u64(1) <<% width) -% 1)) by bits
}

spec fn is_inside(set: StateSet, region: Region) -> Bool {
  set.heads.cut <= region and every tail, _ in set.tails { tail.used >> region == 0 }
}

proof fn is_in_set(run: Run, set: StateSet, head_layouts: [Layout], region: Region, found: Layout) {
  require run.is_from(set),
    are_packed(head_layouts, set.heads),
    is_inside(set, region),
    run.has(head_layouts, found)
  claim fits(found, region)
  claim every state: Heap {
    if stands_for(found, state) { set.has(state) }
  }

  bits.ones_are_counted(found)
  prove every group in run.groups {
    every lane in 0..group_size {
      if blocks_for(group, head_layouts) == run.blocks
          and has_bit(group.members, lane)
          and head_layouts.get(group_size * group.index + lane) is some(head)
          and found == run.tail | head {
        any member: Heap {
          stands_for(found, member) and member.used >> region == 0 and set.has(member)
        }
      }
    }
  } by {
    joins_member(run, set, head_layouts, group, lane)
    number = group_size * group.index + lane
    member = run.source.with_blocks_of(set.heads.heaps[number])
    prove set.heads.joins(run.source, number, member) and set.has(member)
    prove heads.is_in_place(set.heads.heaps, number, set.heads.cut)
    stays_in_region(set.heads.heaps[number].used, run.source.used, set.heads.cut, region)
    prove member.used >> region == 0
  }

  prove any member: Heap {
    stands_for(found, member) and member.used >> region == 0 and set.has(member)
  }

  prove every member: Heap {
    every state: Heap {
      if stands_for(found, member) and stands_for(found, state) { state == member }
    }
  } by {
    packing.stands_for_one(found, state, member)
  }
}

proof fn stays_in_region(head: u64, tail: u64, cut: Int, region: Region) {
  require 0 <= cut <= region, head >> cut == 0, tail >> region == 0
  claim (tail | head) >> region == 0 by bits
}

proof fn only_members_are_shown(listing: Listing, set: StateSet, page: Page, state: Heap) {
  require every run in listing.runs { run.is_from(set) }
  require are_packed(listing.head_layouts, set.heads),
    is_inside(set, listing.region),
    listing.shows(page, state)
  claim set.has(state)

  prove every run in listing.runs {
    every found: Layout {
      if run.has(listing.head_layouts, found) and stands_for(found, state) { set.has(state) }
    }
  } by {
    is_in_set(run, set, listing.head_layouts, listing.region, found)
  }
}

proof fn is_shown(listing: Listing, set: StateSet, state: Heap) {
  spec (runs, head_layouts) = (listing.runs, listing.head_layouts)

  require every run in runs { run.is_from(set) }
  require every tail, groups in set.tails { has_runs_for(runs, tail, groups, head_layouts) }
  require every found: Layout { are_paged(listing.pages, runs, found) }
  require are_packed(head_layouts, set.heads), set.has(state)

  claim any page in listing.pages { listing.shows(page, state) }

  zero_has_no_bits()
  prove every tail: Heap {
    every number in 0..heads.max_heads {
      if set.holds(tail, number) and set.heads.joins(tail, number, state) {
        any page in listing.pages { listing.shows(page, state) }
      }
    }
  } by {
    if set.tails[tail].first_where(each => each.has(number)) is some(group) {
      prove has_run(runs, tail, blocks_for(group, head_layouts))
      if runs.find_where(
        each => each.source == tail and each.blocks == blocks_for(group, head_layouts)
      ) is some(index) {
        run = runs[index]
        start = group_size * group.index
        joins_member(run, set, head_layouts, group, number - start)
        found = run.tail | head_layouts[number]
        prove head_layouts[start..start + group_size][number - start] == head_layouts[number]
        prove run.gives(group, head_layouts, found) and run.has(head_layouts, found)
        prove are_paged(listing.pages, runs, found)
        unfold are_paged(listing.pages, runs, found)
        if listing.pages.first_where(each => each.has(index, found)) is some(page) {
          prove listing.has(page, found) and listing.shows(page, state)
        }
      }
    }
  }
}
