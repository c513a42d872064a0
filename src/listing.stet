// Lists a set's states in ascending order of their layouts, a page at a time, so that there's never
// a list of them all.
import parallel
import sorted/numbers
import ./heads { group_size }
import ./layout { Layout }
import ./problem { Region }
import ./state_set { Group, StateSet }

// The states that have one tail and a head of so many blocks. Their layouts are `tail` plus the
// head's, so they're close together.
data Run { tail: Layout, last: Layout, groups: [Group], blocks: u8, count: u32 }

// A page has the layouts in `first..=last`, which are all in these runs.
data Page { first: Layout, last: Layout, earlier_runs: List<Int>, from_run: Int, to_run: Int }

type Listing { region: Region, head_layouts: List<Layout>, runs: List<Run> }

data Sheet { layouts: List<Layout> = [], text: List<u8> = [], size: Size = 0 }

// How many pages are drawn at a time, on all cores.
const batch_size = 16

// Every layout has to fit in a word. A page has about `page_size` states.
pub fn write_states<E>(
  set: StateSet,
  region: Region,
  page_size: Int = 8192,
  add: fn([u8]) fails E,
) {
  head_layouts = parallel.map(set.heads.heaps, head => layout.pack(head))
  runs = runs_of(set, head_layouts)
  listing = Listing { region, head_layouts, runs }
  pages = pages_of(listing.runs, page_size)

  var sheets = List.filled(batch_size, Sheet {})
  for batch in pages.chunks(batch_size) {
    sheets[..batch.size].parallel_each((n, edit sheet) => listing.draw(batch[n], edit sheet))
    for sheet in sheets[..batch.size] { add(sheet.text[..sheet.size]) }
  }
}

inline fn blocks_in(group: Group, head_layouts: [Layout]) -> Int {
  layout.block_count(head_layouts[group_size * group.index])
}

// They're in order of `tail`.
fn runs_of(set: StateSet, head_layouts: [Layout]) -> List<Run> {
  var runs = List<Run>()
  for tail, groups in set.tails {
    var counts = [u32(0); heads.max_cut + 1]
    for group in groups {
      counts[blocks_in(group, head_layouts)] += u32(group.members.count_ones())
    }

    packed = layout.pack(tail)
    head_bytes = min(tail.used.trailing_zeros(), set.heads.cut)
    for blocks, count in counts {
      if count == 0 { continue }
      shifted = packed << blocks
      last = shifted | ((u64(1) << (head_bytes + blocks)) - 1)
      runs.push(Run { tail: shifted, last, groups, blocks: u8(blocks), count })
    }
  }

  runs.sort_by_int(run => Int.wrap(run.tail ^ (1 << 63)))
  runs
}

fn pages_of(runs: [Run], page_size: Int) -> List<Page> {
  var pages = List<Page>(), count = 0
  var page = Page {
    first: 0,
    last: u64.max_value(),
    earlier_runs: [],
    from_run: 0,
    to_run: runs.size,
  }

  for index, run in runs {
    if count >= page_size and run.tail > page.first {
      var unfinished =
        page.earlier_runs + List.filled_by(index - page.from_run, n => page.from_run + n)
      unfinished.retain(earlier => runs[earlier].last >= run.tail)
      next = Page { ..page, first: run.tail, earlier_runs: unfinished, from_run: index }
      pages.push(Page { ..replace(edit page, next), last: run.tail - 1, to_run: index })
      count = 0
    }

    count += run.count
  }

  pages.push(page)
  pages
}

simd fn Listing.draw(self, page: Page, edit sheet: Sheet) {
  sheet.layouts.clear()
  for index in page.earlier_runs { @collect(@runs[index], page, edit sheet.layouts) }
  for run in @runs[page.from_run..page.to_run] { @collect(run, page, edit sheet.layouts) }
  numbers.sort_u64s(edit sheet.layouts)

  width = @region + 1
  sheet.size = sheet.layouts.size * width
  sheet.text.grow_to(sheet.size + layout.draw_margin, 0)
  edit text = sheet.text[..]
  for n, found in sheet.layouts {
    edit line = text[n * width..]
    layout.draw(found, @region, edit line)
    line[@region] = '\n'
  }
}

// Appends the run's layouts that are on the page.
inline fn Listing.collect(self, run: Run, page: Page, edit layouts: List<Layout>) {
  var count = layouts.size
  layouts.grow_by(run.count, layout.empty)
  edit room = layouts[..]
  for group in run.groups {
    if blocks_in(group, @head_layouts) != run.blocks { continue }
    state_set.each_member(group, head => {
      found = run.tail | @head_layouts[head]
      room[count] = found
      count += Int(found -% page.first <= page.last - page.first)
    })
  }

  layouts.truncate(count)
}
