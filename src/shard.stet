// One thread's share of the search: some rows, and the layouts that have been seen in them.
//
// A row belongs to one shard, by its hash. It works out its part of the next level by reading the
// last level's bundles from the rows that lead to it, so no two threads write to the same thing.
import masks
import ./bundle { Bundle, index_of, lanes_of }
import ./columns { Filter }
import ./grid { Grid, Row, Scratch }
import ./layout { Layout }
import ./level { Inflow, Level, Link, RowId, Unfiltered, max_shards }

// How many rows' feeds are fetched at a time.
const batch_size = 128

// Says that a move leads from one row to another. It's a request if it has a filter.
pub data Notice { to: Layout, from: RowId, filter: Filter? }

// `seen` has the bundles of each side, in no order.
type Record { row: Row, is_announced: Bool = false, seen: [List<Bundle>; 2] = [[], []] }

pub type Shard {
  pub readonly state_count: Int = 0,
  pub readonly least_stuck: Layout? = none,
  id: Int,
  shard_count: Int,
  numbers: Map<Layout, u32> = Map(),
  records: List<Record> = [],
  upper_ranks: List<u8> = [],  // for each row, and then each size
  frees: Inflow<Unfiltered> = Inflow.new(),
  requests: Inflow<Filter> = Inflow.new(),
  next: Level = Level {},
  outbox: List<List<Notice>>,  // for each shard
  reached: List<u64>,          // the lanes for each index, which are all clear between rows
  is_seen: List<u8>,           // whether the row has seen each index, likewise
  scratch: Scratch,
}

pub fn owner_of(row: Layout, shard_count: Int) -> Int { layout.hash_below(row, shard_count) }

// The shard that owns the empty heap starts with that as its level.
pub fn Shard.new(grid: Grid, id: Int, shard_count: Int) -> Shard {
  var shard = Shard {
    id,
    shard_count,
    outbox: List.filled(shard_count, List<Notice>()),
    reached: List.filled(bundle.max_bundles, u64(0)),
    is_seen: List.filled(bundle.max_bundles, u8(0)),
    scratch: grid.scratch(),
  }

  if owner_of(layout.empty, shard_count) == id {
    number = shard.number_for(grid, layout.empty)
    shard.reached[0] = 1
    shard.settle(grid, number, 0)
  }

  shard
}

pub fn Shard.row_count(self) -> Int { @records.size }
pub fn Shard.level_size(self) -> Int { @next.bundles.size }

// Keeps what's been seen, up to the level at this depth, and works out again whatever depends on
// the region.
pub fn Shard.enlarge(edit self, grid: Grid, depth: Int) {
  (@frees, @requests, @least_stuck) = (Inflow.new(), Inflow.new(), none)
  @upper_ranks.clear()
  for edit notices in @outbox { notices.clear() }
  for number in 0..@records.size {
    row = grid.describe(@records[number].row.blocks, edit @upper_ranks)
    @records[number].row = row
    @look_for_stuck(grid, number, parity_at(depth, row))
    if @records[number].is_announced { @announce(grid, number) }
  }
}

// Says which side a row's columns are on at a depth, since each move adds or removes a block.
inline fn parity_at(depth: Int, row: Row) -> Int { (depth + layout.block_count(row.blocks)) & 1 }

// Hands over the level that's been worked out, and the notices for each shard.
pub fn Shard.finish_level(edit self, take spare: Level) -> (Level, List<List<Notice>>) {
  spare.starts.truncate(1)
  spare.bundles.clear()
  (replace(edit @next, spare), replace(edit @outbox, List.filled(@shard_count, List<Notice>())))
}

pub fn Shard.receive(edit self, grid: Grid, posts: [List<List<Notice>>]) {
  var frees = List<Link<Unfiltered>>(), requests = List<Link<Filter>>()
  for post in posts {
    for notice in post[@id] {
      (to, from) = (u32(@number_for(grid, notice.to)), notice.from)
      match notice.filter {
        none => frees.push(Link { to, from, filter: Unfiltered {} })
        some(filter) => requests.push(Link { to, from, filter })
      }
    }
  }

  @frees.merge(frees)
  @requests.merge(requests)
}

fn Shard.number_for(edit self, grid: Grid, row: Layout) -> Int {
  number = @numbers.get_or_insert(row, u32(@records.size))
  if number == @records.size {
    @records.push(Record { row: grid.describe(row, edit @upper_ranks) })
  }

  number
}

pub fn Shard.is_level_done(self) -> Bool { @next.starts.size > @records.size }

// Goes on with the level at this depth, until it's done or has gained more than `quota` states.
pub simd fn Shard.advance(edit self, grid: Grid, last: [Level], depth: Int, quota: Int) {
  before = @state_count
  while not @is_level_done() and @state_count - before <= quota {
    start = @next.starts.size - 1
    end = min(start + batch_size, @records.size)
    @frees.fetch(last, end)
    @requests.fetch(last, end)
    for number in start..end {
      if @records.get(number + 2) is some(ahead) {
        seen = ahead.seen[parity_at(depth, ahead.row)][..]
        for line in 0..3 { seen.prefetch(8 * line) }
      }

      parity = parity_at(depth, @records[number].row)
      if @gather(grid, last, number, parity) {
        @settle(grid, number, parity)
      } else {
        @next.starts.push(u32(@next.bundles.size))
      }
    }
  }
}

// Marks every column that a move from the last level reaches in this row. Returns false if there
// was nothing to move.
inline fn Shard.gather(edit self, grid: Grid, last: [Level], number: Int, parity: Int) -> Bool {
  edit reached = @reached[..bundle.max_bundles]
  own = last[@id].of_row(number)
  upper_ranks = @upper_ranks.chunk(number, grid.size_count())
  if not own.is_empty() {
    grid.move_within(
      @records[number].row,
      upper_ranks,
      1 - parity,
      own,
      edit @scratch,
      edit reached,
    )
  }

  var moved = u64(own.size)
  @frees.drain(last, number, (bundles, _) => {
    for each in bundles { reached[index_of(each)] |= each }
    moved = 1
  })

  side = grid.columns.sides[parity]
  @requests.drain(last, number, (bundles, filter) => {
    side.sift(bundles, filter, (index, lanes) => {
      reached[index] |= lanes
      moved |= lanes
    })
  })

  moved != 0
}

// Makes the marked columns that the row hasn't seen into its part of the level.
inline fn Shard.settle(edit self, grid: Grid, number: Int, parity: Int) {
  edit record = @records[number]
  edit seen = record.seen[parity]
  edit reached = @reached[..bundle.max_bundles]
  edit is_seen = @is_seen[..bundle.max_bundles]
  for edit each in seen {
    index = index_of(each)
    marked = reached[index]
    reached[index] = marked & ~each
    each |= marked
    is_seen[index] = 1
  }

  limit = grid.columns.sides[parity].limit(record.row.allowance)
  var count = 0
  for base in 0..limit by 64 {
    edit group = reached[base..base + 64]
    edit group_seen = is_seen[base..base + 64]
    var fresh = masks.bitmask_x64(k => group[k] != 0)
    var unseen = fresh & masks.bitmask_x64(k => group_seen[k] == 0)
    group_seen.fill(0)
    while unseen != 0 {
      k = unseen.trailing_zeros()
      if seen.size % 8 == 0 { seen.reserve_exact(8) }
      seen.push(bundle.bundle_of(base + k, group[k]))
      unseen &= unseen - 1
    }

    while fresh != 0 {
      k = fresh.trailing_zeros()
      lanes = lanes_of(replace(edit group[k], 0))
      @next.bundles.push(bundle.bundle_of(base + k, lanes))
      count += lanes.count_ones()
      fresh &= fresh - 1
    }
  }

  @next.starts.push(u32(@next.bundles.size))
  if count == 0 { return }
  @state_count += count
  is_new = not replace(edit record.is_announced, true)
  @look_for_stuck(grid, number, parity)
  if is_new { @announce(grid, number) }
}

inline fn Shard.look_for_stuck(edit self, grid: Grid, number: Int, parity: Int) {
  upper_ranks = @upper_ranks.chunk(number, grid.size_count())
  @least_stuck =
    grid.least_stuck(@records[number].row, upper_ranks, parity, @next.of_row(number), @least_stuck)
}

// Tells each row that this one leads to. That's done once, when it gets its first layout.
fn Shard.announce(edit self, grid: Grid, number: Int) {
  row = @records[number].row
  from = RowId(number * max_shards + @id)
  layout.each_free(row.blocks, to => {
    @outbox[owner_of(to, @shard_count)].push(Notice { to, from, filter: none })
  })

  grid.each_exit(row, (to, filter) => {
    @outbox[owner_of(to, @shard_count)].push(Notice { to, from, filter })
  })
}

pub fn Shard.number_of(self, row: Layout) -> Int? { Int(try @numbers.get(row)) }

pub fn Shard.has_seen(self, number: Int, parity: Int, column: bundle.Item) -> Bool {
  @records[number].seen[parity].any(each => bundle.holds(each, column))
}

// Calls `visit` with each row, a side, and the columns of that side that the row has seen.
pub inline fn Shard.each_seen(self, visit: fn(Layout, Int, [Bundle])) {
  for record in @records {
    for parity, bundles in record.seen { visit(record.row.blocks, parity, bundles) }
  }
}
