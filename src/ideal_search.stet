// Works out from which layouts a failure can be forced on the ideal allocator, and how soon.
//
// It goes backward, breadth first. The first level has the layouts in which a request fails. Each
// later one has those with a move that can only lead to the levels before it.
import parallel
import ./census { Census }
import ./layout { Layout }
import ./problem { Action, ByteCount, Region, Workload }
import ./search { Budget }

pub type Result =
  | closed(layouts: List<Layout>)          // all that the lowest safe addresses reach
  | forced(lines: List<(Layout, Action)>)  // each layout comes before those that its move leads to
  | over_budget

// `depths` has each layout's level, by its number, or 0 if it has none so far. That's the fewest
// moves in which a failure can be forced, counting the request that fails.
type Search { census: Census, depths: List<u16> }

pub fn explore(workload: Workload, region: Region, budget: Budget) -> Result {
  claim (result is :over_budget) == (Census.new(workload, region).count > budget)

  census = Census.new(workload, region)
  if census.count > budget { return :over_budget }
  if census.requests(layout.empty).first_where(size => size > region) is some(size) {
    return :forced([(layout.empty, :cannot(size))])
  }

  var search = Search { depths: List.filled(census.count, u16(0)), census }
  search.run()
  if search.depth_of(layout.empty) == 0 {
    :closed(search.safe_layouts())
  } else {
    :forced(search.plan())
  }
}

// A core takes a chunk of a level at a time. What a batch finds is recorded before the next begins,
// so that few layouts are found twice.
const chunk_size = 256
const batch_size = 64 * chunk_size

// Stops once the empty heap has a level, or when no other layout can get one.
fn Search.run(edit self) {
  var level = List<Layout>(), depth = 1
  @census.each_layout(from => {
    if @forcing_request(from, 1) is not none { level.push(from) }
  })

  for stuck in level { @depths[@census.number_of(stuck)] = 1 }
  while not level.is_empty() and @depth_of(layout.empty) == 0 {
    depth += 1
    var next = List<Layout>()
    for batch in level.chunks(batch_size) {
      for found in parallel.map(
        batch.chunks(chunk_size).list(),
        chunk => @parents_at(depth, chunk),
      ) {
        for (parent, number) in found {
          if @depths[number] != 0 { continue }
          @depths[number] = u16(depth)
          next.push(parent)
        }
      }
    }

    level = next
  }
}

// Returns the layouts that are new at this depth and lead to one of the children, which are on the
// level before it. Each comes with its number.
fn Search.parents_at(self, depth: Int, children: [Layout]) -> List<(Layout, Int)> {
  var found = List<(Layout, Int)>()
  for child in children {
    // The program frees a block that the child lacks.
    for size in @census.requests(child) {
      layout.each_placement(child, size, @census.region, parent => {
        number = @census.number_of(parent)
        if @depths[number] == 0 { found.push((parent, number)) }
      })
    }

    // It asks for one of the child's blocks, and the allocator has no better place for it.
    layout.each_free(child, parent => {
      number = @census.number_of(parent)
      if @depths[number] != 0 { return }
      size = layout.live_bytes(child) - layout.live_bytes(parent)
      if @is_forcing(parent, size, depth) { found.push((parent, number)) }
    })
  }

  found
}

inline fn Search.depth_of(self, of: Layout) -> Int { @depths[@census.number_of(of)] }

inline fn Search.fails_before(self, from: Layout, depth: Int) -> Bool {
  0 < @depth_of(from) < depth
}

// Says whether the request forces a failure within this many moves, wherever its block is put.
inline fn Search.is_forcing(self, from: Layout, size: ByteCount, depth: Int) -> Bool {
  layout.first_placement(from, size, @census.region, next => not @fails_before(next, depth)) is none
}

fn Search.forcing_request(self, from: Layout, depth: Int) -> ByteCount? {
  @census.requests(from).first_where(size => @is_forcing(from, size, depth))
}

// A free is tried first, since it leads to just one layout and so keeps a plan small.
fn Search.action_from(self, from: Layout, depth: Int) -> (Action, List<Layout>) {
  var reached = List<Layout>()
  layout.each_free(from, next => reached.push(next))
  if reached.first_where(next => @fails_before(next, depth)) is some(freed) {
    return (:then(layout.move_between(from, freed)), [freed])
  }

  size = @forcing_request(from, depth) else panic("some move gave this layout its level")
  reached.clear()
  layout.each_placement(from, size, @census.region, next => reached.push(next))
  (if reached.is_empty() { :cannot(size) } else { :then(:allocate(size)) }, reached)
}

// Each move leads to lower levels, so the lines go from the empty heap's level down.
fn Search.plan(self) -> List<(Layout, Action)> {
  var lines = List<(Layout, Action)>()
  var waiting = List.filled(@depth_of(layout.empty), Set<Layout>())
  waiting.push(Set.of([layout.empty]))
  while waiting.pop() is some(level) {
    for from in level {
      (action, reached) = @action_from(from, waiting.size)
      lines.push((from, action))
      for next in reached { waiting[@depth_of(next)].add(next) }
    }
  }

  lines
}

fn Search.safe_layouts(self) -> List<Layout> {
  var found: List<Layout> = [layout.empty], is_found = List.filled(@census.count, false), done = 0
  is_found[@census.number_of(layout.empty)] = true
  while done < found.size {
    from = found[done]
    @each_safe_successor(from, next => {
      if not replace(edit is_found[@census.number_of(next)], true) { found.push(next) }
    })

    done += 1
  }

  found
}

// Each request takes the lowest address from which no failure can be forced.
inline fn Search.each_safe_successor(self, from: Layout, visit: fn(Layout)) {
  layout.each_free(from, visit)
  for size in @census.requests(from) {
    placed = layout.first_placement(from, size, @census.region, next => @depth_of(next) == 0)
    visit(placed else panic("a safe layout has a safe place for each request"))
  }
}
