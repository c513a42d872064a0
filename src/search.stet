// Searches breadth first through every layout that a program can reach, on all cores.
//
// A layout belongs to one shard, by its hash. To go a level deeper, each shard posts the successors
// of its frontier to the shards that they belong to, and then each shard takes in its own post. No
// two threads write to the same thing, so the result is the same on any number of cores.
import parallel
import ./layout { Layout, Rules }
import ./problem { ByteCount }
import ./word_set { WordSet }

const shard_bits = 5
const shard_count = 1 << shard_bits

// How many layouts a shard expands before the post is delivered. This keeps the post in the cache,
// and limits how far a search can run past its budget before it notices.
const batch_size = 1024

pub type Budget = Int where it >= 1

pub type Result =
  | closed(layouts: List<Layout>)  // every reachable layout, in ascending order
  // the path leaves out the empty heap it starts at
  | failing(path: List<Layout>, request: ByteCount)
  | over_budget

// The layouts at depth d are those in `seen` from `level_starts[d]` up to `level_starts[d + 1]`.
type Shard { seen: WordSet, level_starts: List<Int> }

// What one shard has for each of the shards.
type Post { to: List<List<Layout>> }

// A level is looked at for failures only if it's within the budget, with all the levels before it.
pub fn explore(rules: Rules, budget: Budget) -> Result {
  var shards = List.filled_by(shard_count, _ => Shard { seen: WordSet.new(), level_starts: [0] })
  var posts =
    List.filled_by(shard_count, _ => Post { to: List.filled(shard_count, List<Layout>()) })
  shards[shard_of(layout.empty)].seen.add_all([layout.empty])

  var depth = 0
  loop {
    for edit shard in shards { shard.level_starts.push(shard.seen.words.size) }
    widest = shards.map(shard => shard.level(depth).size).max() else panic("there are shards")
    if widest == 0 { return :closed(all_layouts(take shards)) }

    if least_where(shards, depth, found => rules.failing_request(found) is not none)
        is some(stuck) {
      request = rules.failing_request(stuck) else panic("a request was found to fail here")
      return :failing(path_to(stuck, depth, shards, rules), request)
    }

    for start in 0..widest by batch_size {
      posts.parallel_each((index, edit post) => {
        frontier = shards[index].level(depth)
        post.refill(frontier[min(start, frontier.size)..].first_items(batch_size), rules)
      })

      shards.parallel_each((index, edit shard) => {
        for post in posts { shard.seen.add_all(post.to[index]) }
      })

      if shards.sum(shard => shard.seen.words.size) > budget { return :over_budget }
    }

    depth += 1
  }
}

fn Shard.level(self, depth: Int) -> [Layout] {
  @seen.words[@level_starts[depth]..@level_starts[depth + 1]]
}

fn Post.refill(edit self, frontier: [Layout], rules: Rules) {
  for edit layouts in @to { layouts.clear() }
  for from in frontier {
    rules.each_successor(from, next => @to[shard_of(next)].push(next))
  }
}

fn shard_of(found: Layout) -> Int { Int(word_set.hash(found) >> (64 - shard_bits)) }

// Works back a level at a time, which saves keeping a parent for every layout.
fn path_to(last: Layout, depth: Int, shards: [Shard], rules: Rules) -> List<Layout> {
  var path = List<Layout>(), current = last
  for earlier in reverse 0..depth {
    path.push(current)
    child = current
    current = least_where(shards, earlier, from => leads_to(rules, from, child))
      else panic("every layout has a parent on the level before")
  }

  path.reversed()
}

fn leads_to(rules: Rules, from: Layout, target: Layout) -> Bool {
  // A move adds or removes one block, and this rules out most layouts cheaply.
  if (from.count_ones() - target.count_ones()).abs() != 2 { return false }
  var is_found = false
  rules.each_successor(from, next => {
    if next == target { is_found = true }
  })

  is_found
}

// Taking the least match, and not the first, makes the result independent of the hash.
fn least_where(shards: [Shard], depth: Int, test: pure fn(Layout) -> Bool) -> Layout? {
  matches = parallel.map(shards, shard => shard.level(depth).filter(found => test(found)).min())
  matches.filter_map(least => least).min()
}

fn all_layouts(take shards: List<Shard>) -> List<Layout> {
  var layouts = List<Layout>()
  for shard in take shards { layouts.extend(shard.seen.words) }
  layouts.sort()
  layouts
}
