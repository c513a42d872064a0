// Searches breadth first through every layout that a program can reach, on all cores.
//
// Each layout's word is cut into a row and a column (columns.stet), and a level is a set of columns
// for each row. The levels don't depend on the cut or on the number of cores, only the speed does.
import parallel
import ./bundle
import ./columns { Columns, widest_cut }
import ./grid { Grid }
import ./handover
import ./layout { Layout, Rules }
import ./problem { ByteCount, Policy, Region, Workload }
import ./level { Level, max_shards }
import ./shard { Notice, Shard, owner_of }
import ./state_set { StateSet }

pub type Budget = Int where it >= 1

pub type Result =
  | closed(states: StateSet)  // every reachable heap
  // the path leaves out the empty heap it starts at
  | failing(path: List<Layout>, request: ByteCount)
  | over_budget

// None of these changes an answer. A level of more bundles than `large_level` is kept only if its
// depth is a multiple of `stride`. Before the total is looked at, a shard may gain its share of
// what's left of the budget, or `least_quota` states if that's more.
data Tuning { max_rows: Int, large_level: Int = 100_000, least_quota: Int = 4096 }

const stride = 8

// `levels` are those before the one that the shards hold.
type Search { shards: List<Shard>, levels: List<List<Level>?> = [] }

// Searches regions in ascending order, and learns from each where to cut the next.
//
// First fit doesn't look at the region's end unless nothing else fits. So up to the level at which
// it fails, a larger region has the same levels, and its search goes on from the `paused` one.
pub type Searcher {
  workload: Workload,
  policy: Policy,
  pub readonly budget: Budget,
  columns: Columns,
  pub readonly region: Int = 0,
  row_count: Int = 0,
  paused: Search? = none,
}

pub fn Searcher.new(take workload: Workload, policy: Policy, budget: Budget) -> Searcher {
  columns = Columns.new(Rules.new(workload, policy, 1), 0)
  Searcher { workload, policy, budget, columns }
}

// A search is quickest with about eight columns to a row, but `widen` has to be asked for more. It
// rounds the cut down, and it goes by the last region's rows, where this one will have more.
const first_ratio = 20

// A search that was given up for having too many rows had found only some of them.
const retry_ratio = 64

pub fn Searcher.explore(edit self, region: Region) -> Result {
  require region > @region

  @region = region
  rules = Rules.new(@workload, @policy, region)
  if rules.failing_request(layout.empty) is some(request) { return :failing([], request) }

  if @paused is none { @widen(rules, first_ratio) }
  loop {
    if @try_search(rules) is some(found) { return found }
    @widen(rules, retry_ratio)
  }
}

// Returns none if the cut turns out to be too low.
fn Searcher.try_search(edit self, rules: Rules) -> Result? {
  is_widest = @columns.cut == widest_cut(rules, Int.max_value())
  tuning = Tuning { max_rows: if is_widest { Int.max_value() } else { row_limit(@columns) } }
  grid = Grid.new(rules, @columns)
  var search = match @paused.take() {
    some(earlier) => earlier.enlarged(grid)
    none => Search.new(grid, shards_for(@columns))
  }

  outcome = search.run(grid, @budget, tuning)
  @row_count = search.row_count()
  if rules.policy is :first_fit and outcome is some(:failing(_, _)) { @paused = search }
  outcome
}

// With fewer than two columns to a row, it pays to start again at a higher cut. The spare rows keep
// a small search from starting again for nothing.
fn row_limit(columns: Columns) -> Int {
  spare_rows = 64
  columns.count / 2 + spare_rows
}

// Each shard has tables of its own to set up, so a small search gets few. It's the rows that are
// shared out, but they aren't known yet, so this goes by the columns.
fn shards_for(columns: Columns) -> Int {
  columns_per_shard = 256  // That's 32 rows, at eight columns to a row.
  (columns.count / columns_per_shard).clamp(1, max_shards)
}

// Raises the cut until there would be up to this many columns to a row. Their product stays about
// the same.
fn Searcher.widen(edit self, rules: Rules, ratio: Int) {
  cut = widest_cut(rules, (ratio * @row_count * @columns.count).isqrt())
  if cut <= @columns.cut { return }
  @columns = Columns.new(rules, 0)  // This frees the old tables before the new ones are made.
  @columns = Columns.new(rules, cut)
}

fn Search.new(grid: Grid, shard_count: Int) -> Search {
  Search { shards: List.filled_by(shard_count, id => Shard.new(grid, id, shard_count)) }
}

fn Search.enlarged(take self, grid: Grid) -> Search {
  depth = @levels.size
  @shards.parallel_each((_, edit shard) => shard.enlarge(grid, depth))
  self
}

// Returns none if there are too many rows. A level is looked at for failures only if it's within
// the budget, with all the levels before it.
fn Search.run(edit self, grid: Grid, budget: Budget, tuning: Tuning) -> Result? {
  require @state_count() <= budget
  claim (result is some(:over_budget)) == (@state_count() > budget)
  claim if result is some(:closed(states)) { states.listed_count <= budget }

  // A failure is reported from the first level that has one, with a move for each level before it.
  claim if result is some(:failing(path, _)) { path.size == @levels.size }
  claim before Shard.finish_level(finished, _) { finished.least_stuck is none }

  count = @shards.size
  var last = List.filled(count, Level {})
  loop {
    depth = @levels.size
    bundle_count = @shards.sum(shard => shard.level_size())
    if bundle_count == 0 {
      @levels.clear()
      states = handover.states_of(@shards, grid, @state_count())
      if states.listed_count != @state_count() { panic("the search miscounted its states") }
      return :closed(states)
    }

    if @shards.filter_map(shard => shard.least_stuck).min() is some(stuck) {
      request = grid.rules.failing_request(stuck) else panic("a request was found to fail here")
      return :failing(@path_to(stuck, grid), request)
    }

    if @row_count() > tuning.max_rows { return none }
    var current = List<Level>(), posts = List<List<List<Notice>>>()
    for edit shard in @shards {
      (part, post) = shard.finish_level(last.pop() else Level {})
      current.push(part)
      posts.push(post)
    }

    var is_first_round = true
    while is_first_round or not @shards.all(shard => shard.is_level_done()) {
      invariant is_first_round or @state_count() <= budget

      // The quotas limit how far a search can run past its budget before it notices.
      quota = max((budget - @state_count()) / count, tuning.least_quota)
      @shards.parallel_each((_, edit shard) => {
        if is_first_round { shard.receive(grid, posts) }

        shard.advance(grid, current, depth + 1, quota)
      })

      if @state_count() > budget { return :over_budget }
      is_first_round = false
    }

    is_kept = bundle_count <= tuning.large_level or depth % stride == 0
    @levels.push(if is_kept { parallel.map(current, part => copy part) } else { none })
    last = current
  }
}

fn Search.row_count(self) -> Int { @shards.sum(shard => shard.row_count()) }
fn Search.state_count(self) -> Int { @shards.sum(shard => shard.state_count) }

// Works back a level at a time, which saves keeping a parent for every layout. Taking the least
// parent makes the result independent of the order in which they were found.
fn Search.path_to(self, last: Layout, grid: Grid) -> List<Layout> {
  claim result.size == @levels.size

  var path = List<Layout>(), current = last, dead_ends = Set<(Layout, Int)>()
  for depth in reverse 0..@levels.size {
    path.push(current)
    current = @least_parent(current, depth, grid, edit dead_ends)
      else panic("every layout has a parent on the level before")
  }

  path.reversed()
}

// Returns the least layout at this depth that leads to `child`, which can't be nearer than one
// more.
fn Search.least_parent(
  self,
  child: Layout,
  depth: Int,
  grid: Grid,
  edit dead_ends: Set<(Layout, Int)>,
) -> Layout? {
  var parents = List<Layout>()
  grid.rules.each_predecessor(child, parent => parents.push(parent))

  // It takes a move to add each block.
  parents.retain(parent => layout.block_count(parent) <= depth)
  parents.sort()
  for parent in parents {
    (lower, row) = layout.cut_at(parent, grid.columns.cut)
    owner = owner_of(row, @shards.size)
    number = @shards[owner].number_of(row) else continue
    column = grid.columns.sides[layout.block_count(lower) % 2].number_of(lower)
    if @levels[depth] is some(kept) {
      if kept[owner].of_row(number).any(each => bundle.holds(each, column)) { return parent }
    } else if not dead_ends.has((parent, depth)) {
      if @shards[owner].has_seen(number, layout.block_count(lower) % 2, column)
          and @least_parent(parent, depth - 1, grid, edit dead_ends) is not none {
        return parent
      }

      _ = dead_ends.add((parent, depth))
    }
  }

  none
}
