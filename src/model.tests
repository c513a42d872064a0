// A slow and obvious answer to the spec's question, for tests to compare with. It keeps a heap as a
// picture, and calls none of the program's logic.
import ./problem { Policy, Workload }

pub data Answer {
  // Every heap that can be reached in as few moves as it takes to get stuck, or every heap that can
  // be reached at all if the region is safe.
  pictures: Set<Text>,
  // The length of a shortest failing sequence, counting the request that fails.
  failing_moves: Int?,
}

pub fn solve(workload: Workload, policy: Policy, region: Int) -> Answer {
  var level: List<Text> = [".".repeat(region)], moves = 1
  var pictures = Set.of(level)
  while not level.is_empty() {
    var reached = List<Text>()
    for picture in level {
      reached.append(frees(picture))
      for size in workload.sizes {
        if region - picture.count(".") + size > workload.ceiling { continue }
        next = allocate(picture, size, policy) else return Answer { pictures, failing_moves: moves }
        reached.push(next)
      }
    }

    level = reached.filter(picture => pictures.add(picture))
    moves += 1
  }

  Answer { pictures, failing_moves: none }
}

fn frees(picture: Str) -> List<Text> {
  var results = List<Text>()
  for start, symbol in picture.bytes {
    if symbol != '#' { continue }
    end = picture.skip(start + 1, "=")
    results.push(picture[..start] + ".".repeat(end - start) + picture[end..])
  }

  results
}

fn allocate(picture: Str, size: Int, policy: Policy) -> Text? {
  var gaps = List<(Int, Int)>()
  for start, symbol in picture.bytes {
    if symbol != '.' or (start > 0 and picture[start - 1] == '.') { continue }
    length = picture.skip(start, ".") - start
    if length >= size { gaps.push((start, length)) }
  }

  (at, _) = try gaps.min_by(((start, length)) => match policy {
    :first_fit => (0, start)
    :best_fit => (length, start)
    :worst_fit => (-length, start)
  })

  picture[..at] + "#" + "=".repeat(size - 1) + picture[at + size..]
}

// The ideal allocator's answer. It has pictures only if the region is safe.
pub fn solve_ideally(workload: Workload, region: Int) -> Answer {
  empty = ".".repeat(region)
  moves = all_heaps(workload, region).map(picture => {
    (picture, frees(picture).map(freed => [freed].list()) + requests(workload, picture))
  })

  // The heaps from which a failure can be forced in as many moves as there have been rounds.
  var lost = Set<Text>(), rounds = 0
  loop {
    forced = moves.filter(((_, options)) => options.any(ends => ends.all(end => lost.has(end))))
    if forced.size == lost.size { break }
    lost = Set.of(forced.map(((picture, _)) => picture))
    rounds += 1
    if lost.has(empty) { return Answer { pictures: Set(), failing_moves: rounds } }
  }

  var waiting: List<Text> = [empty], pictures = Set.of([empty])
  while waiting.pop() is some(picture) {
    lowest =
      requests(workload, picture).filter_map(ends => ends.first_where(end => not lost.has(end)))
    waiting.append((frees(picture) + lowest).filter(next => pictures.add(next)))
  }

  Answer { pictures, failing_moves: none }
}

// Every layout of the sizes within the ceiling.
pub fn all_heaps(workload: Workload, region: Int) -> Set<Text> {
  var pictures: List<Text> = [".".repeat(region)], done = 0
  var found = Set.of(pictures)
  while done < pictures.size {
    for placed in requests(workload, pictures[done]) {
      pictures.append(placed.filter(picture => found.add(picture)))
    }

    done += 1
  }

  found
}

// For each legal request, the heaps that it can lead to, from the lowest address up.
fn requests(workload: Workload, picture: Str) -> List<List<Text>> {
  live = picture.size - picture.count(".")
  workload.sizes.filter(size => size <= workload.ceiling - live).map(size => {
    var placed = List<Text>()
    for at in 0..=picture.size - size {
      if picture[at..at + size] != ".".repeat(size) { continue }
      placed.push(picture[..at] + "#" + "=".repeat(size - 1) + picture[at + size..])
    }

    placed
  })
}

// A problem that's small enough for `solve`. The sizes may repeat, or be above the ceiling.
pub data SmallCase {
  sizes: [SmallSize; 3],
  ceiling: SmallCeiling,
  policy: Policy,
  region: SmallRegion,
}

pub type SmallSize = Int where 1 <= it <= 5
pub type SmallCeiling = Int where 1 <= it <= 6
pub type SmallRegion = Int where 1 <= it <= 9

pub fn SmallCase.workload(self) -> Workload {
  Workload { sizes: [@sizes[0], @sizes[1], @sizes[2]], ceiling: @ceiling }
}
