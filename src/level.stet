// A level of the search, and the links along which its bundles flow to other rows.
import ./bundle { Bundle }

pub const max_shards = 32

// A row's number in its shard, times `max_shards`, plus the shard's.
pub type RowId = u32

// The layouts of one shard at one depth. Row n has the bundles from `starts[n]` up to
// `starts[n + 1]`, in order of index. The rows that came later have none.
pub data Level { starts: List<u32> = [0], bundles: List<Bundle> = [] }

pub inline fn Level.of_row(self, number: Int) -> [Bundle] {
  if number + 1 >= @starts.size { return [] }
  @bundles[@starts[number]..@starts[number + 1]]
}

// Says that a move leads to one of a shard's rows from another row. A free needs no filter.
pub data Link<F> { to: u32, from: RowId, filter: F }
pub data Unfiltered {}

// How many feeds ahead their bundles are prefetched.
const lookahead = 12

// The bundles that come along a link at one level.
data Feed<F> { to: u32, shard: u32, start: u32, end: u32, filter: F }

// The links of one kind, in order of `to`, and how far the level has got through them.
pub type Inflow<F> {
  links: List<Link<F>> = [],
  next_link: Size = 0,
  feeds: List<Feed<F>> = [],
  next_feed: Size = 0,
}

pub fn Inflow.new<F>() -> Inflow<F> { Inflow {} }

// Adds links, and goes back to the first for a new level.
pub fn Inflow.merge<F: Plain>(edit self, take more: List<Link<F>>) {
  more.sort_by_int(link => link.to)
  var old_count = @links.size
  @links.reserve_exact(more.size)
  @links.extend(more)
  for index, link in reverse more {
    while old_count > 0 and @links[old_count - 1].to > link.to {
      old_count -= 1
      @links[old_count + index + 1] = @links[old_count]
    }

    @links[old_count + index] = link
  }

  @next_link = 0
}

// Finds what comes to the rows below `end`. That's done for many rows at once and without a branch,
// so that the cache misses overlap.
pub inline fn Inflow.fetch<F: Plain>(edit self, last: [Level], end: Int) {
  rest = @links[@next_link..]
  links = rest[..rest.partition_point(link => link.to < end)]
  @next_link += links.size
  @next_feed = 0
  if links.is_empty() {
    @feeds.clear()
    return
  }

  @feeds.grow_to(links.size, Feed { to: 0, shard: 0, start: 0, end: 0, filter: links[0].filter })
  edit feeds = @feeds[..links.size]
  var count = 0
  for link in links {
    shard = link.from % max_shards
    number = Int(link.from / max_shards)
    starts = last[shard].starts[..]
    feed = Feed {
      to: link.to,
      shard,
      start: starts[number],
      end: starts[number + 1],
      filter: link.filter,
    }

    feeds[count] = feed
    count += Int(feed.end > feed.start)
  }

  @feeds.truncate(count)
}

// Visits what was fetched for a row. The rows have to be drained in order.
pub inline fn Inflow.drain<F: Plain>(edit self, last: [Level], row: Int, visit: fn([Bundle], F)) {
  feeds = @feeds[..]
  var at = @next_feed
  while at < feeds.size and feeds[at].to == row {
    if feeds.get(at + lookahead) is some(ahead) {
      for line in 0..3 {
        last[ahead.shard].bundles.prefetch(min(Int(ahead.start) + 8 * line, Int(ahead.end) - 1))
      }
    }

    feed = feeds[at]
    visit(last[feed.shard].bundles[feed.start..feed.end], feed.filter)
    at += 1
  }

  @next_feed = at
}
