// Lists a set's states in ascending order of their layouts, a page at a time, so that there's never
// a list of them all.
import parallel
import sorted/numbers
import ./drawing
import ./heads { group_size }
import ./layout { Layout }
import ./problem { Region }
import ./state_set { Group, StateSet }

// The states that have one tail and a head of so many blocks. Their layouts are `tail` plus the
// head's, so they're close together.
data Run { tail: Layout, last: Layout, groups: [Group], blocks: u8, count: u32 }

// A page has the layouts in `first..=last`, which are all in these runs.
pub data Page { first: Layout, last: Layout, earlier_runs: List<Int>, from_run: Int, to_run: Int }

pub type Listing {
  region: Region,
  head_layouts: List<Layout>,
  runs: List<Run>,
  pub readonly pages: List<Page>,
}

// Every layout has to fit in a word. A page has about `page_size` states.
pub fn Listing.of(set: StateSet, region: Region, page_size: Int = 4000) -> Listing {
  head_layouts = parallel.map(set.heads.heaps, head => layout.pack(head))
  runs = runs_of(set, head_layouts)
  pages = pages_of(runs, page_size)
  Listing { region, head_layouts, runs, pages }
}

inline fn blocks_in(group: Group, head_layouts: [Layout]) -> Int {
  layout.block_count(head_layouts[group_size * Int(group.index)])
}

// They're in order of `tail`.
fn runs_of(set: StateSet, head_layouts: [Layout]) -> List<Run> {
  var runs = List<Run>()
  for tail, groups in set.tails {
    var counts = [u32(0); heads.max_cut + 1]
    for group in groups {
      counts[blocks_in(group, head_layouts)] += u32(group.members.count_ones())
    }

    packed = layout.pack(tail)
    head_bytes = min(tail.used.trailing_zeros(), set.heads.cut)
    for blocks, count in counts {
      if count == 0 { continue }
      shifted = packed << blocks
      last = shifted | ((u64(1) << (head_bytes + blocks)) - 1)
      runs.push(Run { tail: shifted, last, groups, blocks: u8(blocks), count })
    }
  }

  runs.sort_by_int(run => Int.wrap(run.tail ^ (1 << 63)))
  runs
}

fn pages_of(runs: [Run], page_size: Int) -> List<Page> {
  var pages = List<Page>(), count = 0
  var page = Page {
    first: 0,
    last: u64.max_value(),
    earlier_runs: [],
    from_run: 0,
    to_run: runs.size,
  }

  for index, run in runs {
    if count >= page_size and run.tail > page.first {
      var unfinished =
        page.earlier_runs + List.filled_by(index - page.from_run, n => page.from_run + n)
      unfinished.retain(earlier => runs[earlier].last >= run.tail)
      next = Page { ..page, first: run.tail, earlier_runs: unfinished, from_run: index }
      pages.push(Page { ..replace(edit page, next), last: run.tail - 1, to_run: index })
      count = 0
    }

    count += run.count
  }

  pages.push(page)
  pages
}

pub simd fn Listing.draw(self, page: Page) -> List<u8> {
  var layouts = List<Layout>()
  layouts.reserve(
    page.earlier_runs.sum(index => Int(@runs[index].count))
      + @runs[page.from_run..page.to_run].sum(run => Int(run.count))
  )
  for index in page.earlier_runs { @collect(@runs[index], page, edit layouts) }
  for run in @runs[page.from_run..page.to_run] { @collect(run, page, edit layouts) }
  numbers.sort_u64s(edit layouts)
  drawing.draw_lines(layouts, @region)
}

// Appends the run's layouts that are on the page.
inline fn Listing.collect(self, run: Run, page: Page, edit layouts: List<Layout>) {
  var count = layouts.size
  layouts.grow_by(run.count, layout.empty)
  edit room = layouts[..]
  for group in run.groups {
    if blocks_in(group, @head_layouts) != run.blocks { continue }
    state_set.each_member(group, head => {
      found = run.tail | @head_layouts[head]
      room[count] = found
      count += Int(found -% page.first <= page.last - page.first)
    })
  }

  layouts.truncate(count)
}
