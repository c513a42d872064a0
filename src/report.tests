import ./pictures { heaps_of }

fn twos() -> Report {
  Report.new(Question { workload: Workload { sizes: [2], ceiling: 2 }, allocator: :best_fit })
}

const too_small = Finding { region: 1, evidence: :unsafe(Counterexample { steps: [], request: 2 }) }

fn just_enough() -> Finding {
  Finding { region: 2, evidence: :safe(StateSet.of([2], 2, heaps_of(".. #="))) }
}

test "a safe region is the smallest once every smaller one has failed" {
  var report = twos()
  report.add(just_enough())
  expect report.smallest_safe() is none
  report.add(too_small)
  expect report.smallest_safe() == 2 and not report.has_undecided()
  expect report.summary() == """
    sizes 2, ceiling 2, best-fit
    region 2: safe, with 2 states listed
    region 1: unsafe, failing at move 1
    smallest safe region: 2
    """
}

test "an undecided region leaves the smallest open" {
  var report = twos()
  report.add(Finding { region: 1, evidence: :undecided(1) })
  report.add(just_enough())
  expect report.has_undecided()
  expect report.summary() == """
    sizes 2, ceiling 2, best-fit
    region 1: undecided, at the budget of 1 state
    region 2: safe, with 2 states listed
    smallest safe region: not established
    """
}

test "wrong evidence gives no verdict" {
  var report = twos()
  expect report.add(Finding {
    region: 1,
    evidence: :safe(StateSet.of([2], 1, heaps_of("."))),
  }) fails :not_closed

  expect report.add(Finding { ..too_small, region: 2 }) fails :no_replay(_)
  expect report.verdicts.is_empty()
}

test "a region has one verdict" {
  var report = twos()
  report.add(too_small)
  expect report.add(too_small) fails :repeated
}
