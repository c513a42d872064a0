import random
import ./heap
import ./pictures { heap_of, random_heap }

test "a layout is drawn as its heap is" (region: Region, seed: u64) {
  var rng = random.new(seed)
  whole = heap_of("#" + "=".repeat(region - 1))
  states = (
    List.filled_by(20, _ => random_heap(region, edit rng)) + [whole, whole, heap.empty]
  ).filter(state => region + state.starts.count_ones() <= 64)
  expect draw_lines(states.map(state => layout.pack(state)), region).utf8()
    == states.map(state => state.picture(region) + "\n").join("")
}
