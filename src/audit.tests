import sim
import tasks
import ./pictures { heaps_of }
import ./problem { Workload }

const one_byte = Question {
  workload: Workload { sizes: [1], ceiling: 1 },
  allocator: :follows(:first_fit),
}

// Explains the rejection of the set that was `checked`, whose lines are now `read_again`.
fn explain(checked: Str, read_again: Str) -> Text {
  first_flaw(one_byte, 1, StateSet.of([1], 1, heaps_of(checked)), heaps_of(read_again))
}

test "a file that's mended while it's being checked is still rejected" {
  expect explain(".", ". #")
    == "its states weren't closed, though they were when they were read again"
}

test "if the two checkers disagree about the same states, the certificate isn't blamed" {
  sim.allow_panics(1)
  expect tasks.isolated(() => explain(". #", "# .")) fails tasks.StopReport { .. }
}
