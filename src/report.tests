import ./pictures { heaps_of }

fn twos() -> Report {
  Report.new(Question {
    workload: Workload { sizes: [2], ceiling: 2 },
    allocator: :follows(:best_fit),
  })
}

const too_small = Finding {
  region: 1,
  evidence: :sequence(Counterexample { steps: [], request: 2 }),
}

fn just_enough() -> Finding {
  Finding { region: 2, evidence: :closed_set(StateSet.of([2], 2, heaps_of(".. #="))) }
}

test "a safe region is the smallest once every smaller one has failed" {
  var report = twos()
  report.add(just_enough())
  expect report.smallest_safe() is none
  report.add(too_small)
  expect report.smallest_safe() == 2 and not report.has_undecided()
  expect report.summary() == """
    sizes 2, ceiling 2, best-fit
    region 2: safe, with 2 states listed
    region 1: unsafe, failing at move 1
    smallest safe region: 2
    """
}

test "an undecided region leaves the smallest open" {
  var report = twos()
  report.add(Finding { region: 1, evidence: :undecided(1) })
  report.add(just_enough())
  expect report.has_undecided()
  expect report.summary() == """
    sizes 2, ceiling 2, best-fit
    region 1: undecided, at the budget of 1 state
    region 2: safe, with 2 states listed
    smallest safe region: not established
    """
}

test "wrong evidence gives no verdict" {
  var report = twos()
  expect report.add(Finding {
    region: 1,
    evidence: :closed_set(StateSet.of([2], 1, heaps_of("."))),
  }) fails :not_closed

  expect report.add(Finding { ..too_small, region: 2 }) fails :no_replay(_)
  expect report.verdicts.is_empty()
}

test "a region has one verdict" {
  var report = twos()
  report.add(too_small)
  expect report.add(too_small) fails :repeated
}

fn report_of(findings: [Finding]) -> Report {
  var report = twos()
  for finding in findings { report.add(finding) }
  report
}

test "two reports together can establish what neither does" {
  low = report_of([Finding { region: 2, evidence: :undecided(1) }, too_small])
  high = report_of([Finding { region: 63, evidence: :undecided(1) }, just_enough()])
  expect each(low.combined_with(high), high.combined_with(low)).summary() == """
    sizes 2, ceiling 2, best-fit
    region 1: unsafe, failing at move 1
    region 2: safe, with 2 states listed
    region 63: undecided, at the budget of 1 state
    smallest safe region: 2
    """
}

test "the better verdict is the decided one, the shorter one or the one with the larger budget" {
  (better, worse) = each(
    (Verdict.safe(5), Verdict.undecided(1)),
    (Verdict.safe(5), Verdict.undecided(9)),
    (Verdict.unsafe(5), Verdict.undecided(1)),
    (Verdict.unsafe(5), Verdict.undecided(9)),
    (Verdict.safe(5), Verdict.safe(6)),
    (Verdict.unsafe(5), Verdict.unsafe(6)),
    (Verdict.undecided(Int.max_value()), Verdict.undecided(5)),
  )

  expect better_of(better, worse) == better and better_of(worse, better) == better
  expect better_of(better, better) == better
}

fn report_about(
  sizes: List<problem.ByteCount>,
  ceiling: Int,
  allocator: problem.Allocator = :follows(:first_fit),
) -> Report {
  Report.new(Question { workload: Workload { sizes, ceiling }, allocator })
}

test "reports are combined only if they answer the same question" {
  first = report_about([1, 4], 4)
  expect first.combined_with(report_about([4, 5, 1, 4], 4)).question == first.question
  expect first.combined_with(
    report_about([1, 4], 4, each(:follows(:best_fit), :ideal))
  ) fails :policy
  expect first.combined_with(report_about([1, 4], each(3, 5))) fails :ceiling
  expect first.combined_with(report_about([1], 4)) fails :sizes
  expect first.combined_with(report_about([1, 2, 4], 4)) fails :sizes
}
