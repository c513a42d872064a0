import io
import random
import system { FakeDisk, FakeStdin }
import ./input { Malformed }
import ./pictures { random_heap }

with Fs, Disk, FileInfo, FileControl = FakeDisk.new(), Stdin = FakeStdin.new([])

// The states in their order and the number of the line after them, or the number of a bad line.
type Reading = states(List<Heap>, next_line: Int) | malformed(line_number: Int)

fn read_plainly(text: Str, region: Region) -> Reading {
  var states = List<Heap>()
  for index, line in text.lines() {
    if line.starts_with("region ") or line.starts_with("end") { return :states(states, index + 1) }
    if line.is_empty() { continue }
    states.push(Heap.from_picture(line, region) else return :malformed(index + 1))
  }

  panic("the text has an end")
}

fn read_in_bulk(text: Str, region: Region, is_file: Bool, batch_bytes: Int) -> Reading {
  io.save("input", text)
  var reader = if is_file {
    Reader.open("input", batch_bytes)
  } else {
    Reader { input: Input.open("input", least_file_bytes: Int.max_value()), batch_bytes }
  }

  set = reader.read_states([1], region) catch Malformed { line_number, .. } {
    return :malformed(line_number)
  }

  next_line = reader.input.line_number
  states = reader.states_as_listed(set, region)
  expect set.listed_count == states.size and Set.of(set.list()) == Set.of(states)
  :states(states, next_line)
}

test "lines that are read in bulk give what they would one at a time" (region: Region, seed: u64) {
  var rng = random.new(seed)
  var lines = List.filled_by(1 + rng.below(150), _ => random_heap(region, edit rng).picture(region))
  for _ in 0..rng.below(4) {
    edit line = lines[rng.below(lines.size)]
    at = rng.below(line.size)
    line = match rng.below(6) {
      0 => "{line}\r"
      1 => "{line}\n"
      2 => "{line}\nregion 1 safe"
      3 => "{line}."
      else => line[..at] + (rng.choice(["=", "x", "\n", "\0", "\r"]) else "") + line[at + 1..]
    }
  }

  text = lines.join("\n") + "\n" + each("", "\n") + "end\n"
  expect read_in_bulk(text, region, each(true, false), 64 + rng.below(300))
    == read_plainly(text, region)
}

test "a batch that's longer than its buffer is read in full" {
  set_time_limit(120s)
  var rng = random.new(1)
  pictures = List.filled_by(9, _ => random_heap(62, edit rng).picture(62) + "\n")
  text = pictures.join("").repeat(700) + "end"
  expect read_in_bulk(text, 62, true, 200_000) == read_plainly(text, 62)
}
