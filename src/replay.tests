import ./pictures { heap_of }

const ones_and_twos = Workload { sizes: [1, 2], ceiling: 3 }

fn step(move: Move, picture: Str) -> Step { Step { move, after: heap_of(picture) } }

// Leaves one byte live in the middle of three.
fn split_region() -> Counterexample {
  Counterexample {
    steps: [step(:allocate(1), "#.."), step(:allocate(1), "##."), step(:free(0), ".#.")],
    request: 2,
  }
}

test "a sequence that ends in failure is accepted" {
  check(ones_and_twos, :first_fit, 3, split_region())
  check(ones_and_twos, :first_fit, 1, Counterexample { steps: [], request: 2 })
}

test "a last request that's over the ceiling is rejected" {
  expect check(Workload { ..ones_and_twos, ceiling: 2 }, :first_fit, 3, split_region()) fails Flaw {
    move_number: 4,
    reason: :illegal,
  }
}

test "an earlier request that's over the ceiling is rejected" {
  expect check(Workload { ..ones_and_twos, ceiling: 1 }, :first_fit, 3, split_region()) fails Flaw {
    move_number: 2,
    reason: :illegal,
  }
}

test "a last request that finds room is rejected" {
  expect check(ones_and_twos, :first_fit, 4, split_region()) fails Flaw {
    move_number: 4,
    reason: :is_served,
  }
}

test "a sequence that has already failed is rejected" {
  expect check(ones_and_twos, :first_fit, 1, split_region()) fails Flaw {
    move_number: 2,
    reason: :fails_early,
  }
}

test "a block has to go where the policy puts it" {
  example = Counterexample { steps: [step(:allocate(1), ".#.")], request: 2 }
  expect check(ones_and_twos, :first_fit, 3, example) fails Flaw {
    move_number: 1,
    reason: :wrong_heap,
  }
}

test "only a live block can be freed" {
  example = Counterexample { steps: [step(:free(0), ".")], request: 2 }
  expect check(ones_and_twos, :first_fit, 1, example) fails Flaw {
    move_number: 1,
    reason: :illegal,
  }
}
