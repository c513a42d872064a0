// Lists a set's states in ascending order of their layouts, a page at a time, so that there's never
// a list of them all.
import parallel
import sorted/numbers
import ./drawing { fits }
import ./heads { Heads, group_size, max_cut }
import ./heap { Heap }
import ./layout { Layout }
import ./packing { stands_for }
import ./problem { Region }
import ./state_lines { lists }
import ./state_set { Group, StateSet, have }
import ./bits

part proofs/listing

// The states that have one tail and a head of so many blocks. Their layouts are `tail` plus the
// head's, so they're close together.
data Run {
  tail: Layout,
  last: Layout,
  groups: [Group],
  blocks: u8,
  count: u32,
  source: ProofOnly<Heap>,
}

// A page has the layouts in `first..=last`, which are all in these runs.
pub data Page { first: Layout, last: Layout, earlier_runs: List<Int>, from_run: Int, to_run: Int }

pub type Listing {
  pub readonly region: Region,
  head_layouts: List<Layout>,
  runs: List<Run>,
  pub readonly pages: List<Page>,
}
  claim every run in @runs {
    every found: Layout {
      if run.has(@head_layouts, found) { fits(found, @region) }
    }
  }

// Every layout has to fit in a word. A page has about `page_size` states.
pub fn Listing.of(set: StateSet, region: Region, page_size: Int = 4000) -> Listing {
  require set.heads.cut <= region, set.tails.all((tail, _) => tail.used >> region == 0)
  claim result.region == region
  claim every state: Heap {
    set.has(state) == any page in result.pages { result.shows(page, state) }
  }

  head_layouts = layouts_of(set.heads)
  runs = runs_of(set, head_layouts)
  pages = pages_of(runs, page_size)
  prove every run in runs {
    every found: Layout {
      if run.has(head_layouts, found) { fits(found, region) }
    }
  } by {
    is_in_set(run, set, head_layouts, region, found)
  }

  listing = Listing { region, head_layouts, runs, pages }
  prove every state: Heap {
    if set.has(state) {
      any page in listing.pages { listing.shows(page, state) }
    }
  } by {
    is_shown(listing, set, state)
  }

  prove every state: Heap {
    every page in listing.pages {
      if listing.shows(page, state) { set.has(state) }
    }
  } by {
    only_members_are_shown(listing, set, page, state)
  }

  listing
}

fn layouts_of(numbering: Heads) -> List<Layout> {
  claim are_packed(result, numbering)

  parallel.map(numbering.heaps, head => layout.pack(head))
}

inline fn blocks_in(group: Group, head_layouts: [Layout]) -> Int {
  layout.block_count(head_layouts[group_size * Int(group.index)])
}

// They're in order of `tail`.
fn runs_of(set: StateSet, head_layouts: [Layout]) -> List<Run> {
  claim every run in result { run.is_from(set) }
  claim every tail, groups in set.tails { has_runs_for(result, tail, groups, head_layouts) }
  claim are_in_order(result)

  var runs = List<Run>()
  for tail, groups in set.tails { add_runs(set, tail, groups, head_layouts, edit runs) }

  runs.sort_by_int(run => sort_key(run.tail))

  prove every later in 0..runs.size {
    every earlier in 0..later { runs[earlier].tail <= runs[later].tail }
  } by {
    keys_keep_order(runs[earlier].tail, runs[later].tail)
  }

  runs
}

inline fn add_runs(
  set: StateSet,
  tail: Heap,
  groups: [Group],
  head_layouts: [Layout],
  edit runs: List<Run>,
) {
  from groups

  proved require set.tails.get(tail) is some(listed) and listed == groups
  proved require every run in runs { run.is_from(set) }
  claim every run in runs { run.is_from(set) }
  claim has_runs_for(runs, tail, groups, head_layouts)
  claim every source: Heap {
    every size in 0..max_cut + 1 {
      if has_run(old runs, source, size) { has_run(runs, source, size) }
    }
  }

  counts = counts_of(groups, head_layouts)
  proof has_a_head(set, tail)
  packed = layout.pack(tail)
  head_bytes = min(tail.used.trailing_zeros(), set.heads.cut)
  for blocks, count in counts {
    invariant every run in runs { run.is_from(set) }

    invariant every done in 0..blocks { counts[done] == 0 or has_run(runs, tail, done) }

    if count == 0 { continue }
    shifted = packed << blocks
    last = shifted | ((u64(1) << (head_bytes + blocks)) - 1)
    run = Run { tail: shifted, last, groups, blocks: u8(blocks), count, source: proof_only(tail) }
    prove run.is_shifted(packed, set.heads.cut)
    runs.push(run)
  }

  prove every group in groups { group.members != 0 }
}

inline fn sort_key(tail: Layout) -> Int { Int.wrap(tail ^ (1 << 63)) }

// How many of the heads have each number of blocks.
inline fn counts_of(groups: [Group], head_layouts: [Layout]) -> [u32; max_cut + 1] {
  claim every group in groups {
    0 <= blocks_for(group, head_layouts) <= max_cut
      and (group.members == 0 or result[blocks_for(group, head_layouts)] > 0)
  }

  var counts = [u32(0); max_cut + 1]
  for next, group in groups {
    invariant every done in groups[..next] {
      0 <= blocks_for(done, head_layouts) <= max_cut
        and (done.members == 0 or counts[blocks_for(done, head_layouts)] > 0)
    }

    counts[blocks_in(group, head_layouts)] += u32(group.members.count_ones())
  }

  counts
}

fn pages_of(runs: [Run], page_size: Int) -> List<Page> {
  proved require are_in_order(runs)
  claim every found: Layout { are_paged(result, runs, found) }

  var pages = List<Page>(), count = 0
  var page = Page {
    first: 0,
    last: u64.max_value(),
    earlier_runs: [],
    from_run: 0,
    to_run: runs.size,
  }

  for index, run in runs {
    if count >= page_size and run.tail > page.first {
      next = Page {
        ..page,
        first: run.tail,
        earlier_runs: unfinished(page, runs, index),
        from_run: index,
      }

      pages.push(Page { ..replace(edit page, next), last: run.tail - 1, to_run: index })

      count = 0
    }

    count += run.count
  }

  pages.push(page)
  pages
}

// Returns the page's runs before this one that reach as far as its start.
fn unfinished(page: Page, runs: [Run], index: Int) -> List<Int> {
  require 0 <= page.from_run <= index < runs.size
  claim every earlier in 0..index {
    if (earlier >= page.from_run or page.earlier_runs.has(earlier))
        and runs[earlier].last >= runs[index].tail {
      result.has(earlier)
    }
  }

  own = List.filled_by(index - page.from_run, n => page.from_run + n)
  prove every earlier in page.from_run..index {
    own[earlier - page.from_run] == earlier and own.has(earlier)
  }

  var found = page.earlier_runs + own
  found.retain(earlier => runs[earlier].last >= runs[index].tail)
  found
}

pub simd fn Listing.draw(self, page: Page) -> List<u8> {
  claim state_lines.starts_line(result, result.size)
  claim every state: Heap {
    lists(result, 0, result.size, @region, state) == @shows(page, state)
  }

  var layouts = @layouts_on(page)
  spec unsorted = layouts
  numbers.sort_u64s(edit layouts)
  prove every found: Layout { layouts.has(found) == unsorted.has(found) }
  drawing.draw_lines(layouts, @region)
}

inline fn Listing.layouts_on(self, page: Page) -> List<Layout> {
  claim every found: Layout { result.has(found) == @has(page, found) }

  indexes = page.earlier_runs + List.filled_by(page.to_run - page.from_run, n => page.from_run + n)
  prove every index in page.from_run..page.to_run {
    indexes[page.earlier_runs.size + index - page.from_run] == index
  }

  var layouts = List<Layout>()
  layouts.reserve(indexes.sum(index => Int(@runs[index].count)))
  for next, index in indexes {
    invariant every found: Layout {
      layouts.has(found)
        == (page.first <= found <= page.last and any done in indexes[..next] {
          0 <= done < @runs.size and @runs[done].has(@head_layouts, found)
        })
    }

    collect(@runs[index], @head_layouts, page, edit layouts)
  }

  layouts
}

// Appends the run's layouts that are on the page.
inline fn collect(run: Run, head_layouts: [Layout], page: Page, edit layouts: List<Layout>) {
  claim every found: Layout {
    layouts.has(found)
      == ((old layouts).has(found)
        or (page.first <= found <= page.last and run.has(head_layouts, found)))
  }

  var count = layouts.size
  layouts.grow_by(run.count, layout.empty)
  edit room = layouts[..]
  for next, group in run.groups {
    invariant every found: Layout {
      room[..count].has(found)
        == ((old layouts).has(found)
          or (page.first <= found <= page.last
            and any done in 0..next { run.gives(run.groups[done], head_layouts, found) }))
    }

    if blocks_in(group, head_layouts) != run.blocks { continue }
    count = collect_group(
      run.tail,
      head_layouts.chunk(Int(group.index), group_size),
      group.members,
      page,
      edit room,
      count,
    )
  }

  layouts.truncate(count)
}

// Writes after the first `start` layouts, and returns how many there are then.
inline fn collect_group(
  tail: Layout,
  heads: [Layout],
  members: u64,
  page: Page,
  edit room: [Layout],
  start: Int,
) -> Int {
  require 0 <= start <= room.size, heads.size == group_size, page.first <= page.last
  claim room.size == old room.size and 0 <= result <= room.size
  claim every found: Layout {
    room[..result].has(found)
      == ((old room)[..start].has(found)
        or (page.first <= found <= page.last and is_among(found, tail, heads, members, 0)))
  }

  var left = members, count = start
  while left != 0 {
    invariant every lane in 0..group_size {
      if has_bit(left, lane) { has_bit(members, lane) }
    }

    invariant every found: Layout {
      room[..count].has(found)
        == ((old room)[..start].has(found)
          or (page.first <= found <= page.last and is_among(found, tail, heads, members, left)))
    }

    proof bits.of_lowest_cleared(left)
    next = tail | heads[left.trailing_zeros()]
    room[count] = next
    is_on_page = next -% page.first <= page.last - page.first
    count += Int(is_on_page)

    left &= left - 1
  }

  count
}

// The page has a line for this state.
pub spec fn Listing.shows(self, page: Page, state: Heap) -> Bool {
  any found: Layout { @has(page, found) and stands_for(found, state) }
}
