// What's been established about a problem. A verdict gets here only by passing the checker, whether
// its evidence came straight from the search or from a certificate.
import ./bulk_closure
import ./closure
import ./game
import ./heap
import ./ideal_closure
import ./plan { Plan }
import ./problem { Policy, Question, Region, Workload, is_same_question }
import ./replay { Counterexample }
import ./state_set { StateSet }

// A sequence shows that a region is unsafe under a policy, and a plan that it's unsafe for
// the ideal allocator.
pub type Evidence =
  | closed_set(states: StateSet)
  | sequence(Counterexample)
  | plan(Plan)
  | undecided(budget: Int)

pub data Finding { region: Region, evidence: Evidence }

pub type Verdict = safe(state_count: Int) | unsafe(move_count: Int) | undecided(budget: Int)

pub type Report { pub readonly question: Question, pub readonly verdicts: Map<Region, Verdict> }
  claim every region, verdict in @verdicts {
    if verdict is :unsafe(_) { not is_safe(@question, region) }
  }
  claim every region, verdict in @verdicts {
    if verdict is :safe(_) { is_safe(@question, region) }
  }

pub type Rejection =
  | repeated
  | not_closed
  | no_replay(replay.Flaw)
  | flawed_plan(plan.Flaw)
  | needs_plan
  | needs_sequence

pub fn Report.new(take question: Question) -> Report { Report { question, verdicts: Map() } }

pub fn Report.add(edit self, finding: Finding) {
  claim @question == old @question
  claim if succeeds {
    @verdicts.get(finding.region) is some(verdict) and is_verdict_of(finding, @question, verdict)
  }

  claim if succeeds
      and finding.evidence is :closed_set(states)
      and @question.allocator is :follows(policy) {
    bulk_closure.is_closed_set(@question.workload, policy, finding.region, states)
      and if states.list() returns listed {
        closure.is_closed(@question.workload, policy, finding.region, listed)
      }
  }

  claim if succeeds and finding.evidence is :closed_set(states) and @question.allocator is :ideal {
    ideal_closure.is_closed(@question.workload, finding.region, states.list())
      and ideal_closure.can_stay_for_ever(@question.workload, finding.region, states.list())
  }

  claim if finding.evidence is :plan(given) and @question.allocator is :ideal {
    succeeds
      == (not (old @verdicts).has(finding.region)
        and given.is_genuine(@question.workload, finding.region))
  }

  if @verdicts.has(finding.region) { fail Rejection.repeated }
  verdict = match @question.allocator {
    :follows(policy) => verdict_under(@question.workload, policy, finding)
    :ideal => ideal_verdict(@question.workload, finding)
  }

  @verdicts[finding.region] = verdict
}

fn verdict_under(workload: Workload, policy: Policy, finding: Finding) -> Verdict {
  claim if succeeds and finding.evidence is :closed_set(states) {
    bulk_closure.is_closed_set(workload, policy, finding.region, states)
  }

  match finding.evidence {
    :closed_set(states) => {
      if not bulk_closure.is_closed(workload, policy, finding.region, states) {
        fail Rejection.not_closed
      }

      :safe(states.listed_count)
    }
    :sequence(example) => {
      replay.check(workload, policy, finding.region, example) catch flaw {
        fail Rejection.no_replay(flaw)
      }

      :unsafe(example.steps.size + 1)
    }
    :plan(_) => fail Rejection.needs_sequence
    :undecided(budget) => :undecided(budget)
  }
}

fn ideal_verdict(workload: Workload, finding: Finding) -> Verdict {
  match finding.evidence {
    :closed_set(states) => {
      ideal_closure.check(workload, finding.region, states.list()) catch _ {
        fail Rejection.not_closed
      }

      :safe(states.listed_count)
    }
    :sequence(_) => fail Rejection.needs_plan
    :plan(given) => {
      longest = plan.check(workload, finding.region, given) catch flaw {
        fail Rejection.flawed_plan(flaw)
      }

      :unsafe(longest)
    }
    :undecided(budget) => :undecided(budget)
  }
}

// Returns the better verdict for each region, in ascending order, under this report's question.
// Fails with the difference if the other's verdicts are about another question.
pub fn Report.combined_with(take self, other: Report) -> Report {
  claim succeeds == is_same_question(@question, other.question)
  claim if succeeds {
    result.question == @question and result.verdicts.keys().is_sorted()
  }

  claim if succeeds {
    every region: Region {
      is_best(result.verdicts.get(region), @verdicts.get(region), other.verdicts.get(region))
    }
  }

  if @question.difference_from(other.question) is some(difference) { fail difference }
  prove every region: Region {
    is_safe(@question, region) == is_safe(other.question, region)
  } by {
    equally_safe(@question, other.question, region)
  }

  var verdicts = Map<Region, Verdict>()
  for region in 1..problem.max_region + 1 {
    invariant verdicts.keys().is_sorted() and every done in verdicts.keys() { done < region }
    invariant every done in 1..region {
      is_best(verdicts.get(done), @verdicts.get(done), other.verdicts.get(done))
    }

    if better_of(@verdicts.get(region), other.verdicts.get(region)) is some(verdict) {
      verdicts[region] = verdict
    }
  }

  Report { question: @question, verdicts }
}

fn better_of(first: Verdict?, second: Verdict?) -> Verdict? {
  proved require not (first is some(:safe(_)) and second is some(:unsafe(_)))
  proved require not (first is some(:unsafe(_)) and second is some(:safe(_)))
  claim never panics
  claim is_best(result, first, second)

  match (first else return second, second else return first) {
    (:safe(a), :safe(b)) => :safe(min(a, b))
    (:unsafe(a), :unsafe(b)) => :unsafe(min(a, b))
    (:undecided(a), :undecided(b)) => :undecided(max(a, b))
    (_, :undecided(_)) => first
    (:undecided(_), _) => second
    (:safe(_), :unsafe(_)) | (:unsafe(_), :safe(_)) =>
      panic("a region can't be both safe and unsafe")
  }
}

// Returns none unless every smaller region is known to be unsafe. A failure in one region says
// nothing about another, since the policy may choose differently there.
pub fn Report.smallest_safe(self) -> Region? {
  claim if result is some(smallest) {
    @verdicts.get(smallest) is some(:safe(_))
      and every region in 1..smallest { not is_safe(@question, region) }
  }

  claim if result is some(smallest) { is_safe(@question, smallest) }

  claim every candidate: Region {
    if @verdicts.get(candidate) is some(:safe(_))
        and every region in 1..candidate { @verdicts.get(region) is some(:unsafe(_)) } {
      result == candidate
    }
  }

  for region in 1..problem.max_region + 1 {
    match @verdicts.get(region) {
      some(:safe(_)) => return region
      some(:unsafe(_)) => {}
      some(:undecided(_)) | none => return none
    }
  }

  none
}

pub fn Report.calls_unsafe(self, region: Region) -> Bool {
  @verdicts.get(region) is some(:unsafe(_))
}

pub fn Report.has_undecided(self) -> Bool {
  @verdicts.any((_, verdict) => verdict is :undecided(_))
}

pub fn Report.summary(self) -> Text {
  var text = "{@heading()}\n"
  for region, _ in @verdicts { text.add("{@line_for(region)}\n") }
  text + @conclusion()
}

pub fn Report.heading(self) -> Text {
  Workload { sizes, ceiling } = @question.workload
  "sizes {problem.sizes_text(sizes)}, ceiling {ceiling}, {@question.allocator.word()}"
}

pub fn Report.line_for(self, region: Region) -> Text {
  proved require @verdicts.has(region)

  match @verdicts[region] {
    :safe(count) => "region {region}: safe, with {count.with_noun("state", "states")} listed"
    :unsafe(count) => "region {region}: unsafe, failing at move {count}"
    :undecided(budget) =>
      "region {region}: undecided, at the budget of {budget.with_noun("state", "states")}"
  }
}

pub fn Report.conclusion(self) -> Text {
  if @smallest_safe() is some(region) {
    "smallest safe region: {region}"
  } else {
    "smallest safe region: not established"
  }
}

// The rest of this file has the words that the claims use.

pub spec fn is_safe(question: Question, region: Region) -> Bool {
  match question.allocator {
    :follows(policy) => closure.is_safe(question.workload, policy, region)
    :ideal => game.is_safe(question.workload, region)
  }
}

pub spec fn is_verdict_of(finding: Finding, question: Question, verdict: Verdict) -> Bool {
  match finding.evidence {
    :closed_set(states) => verdict == :safe(states.listed_count)
    :sequence(example) => question.allocator is :follows(_)
      and verdict is :unsafe(count)
      and count == example.steps.size + 1
    :plan(given) => question.allocator is :ideal
      and verdict is :unsafe(count)
      and given.wins_in(question.workload, finding.region, count)
    :undecided(budget) => verdict == :undecided(budget)
  }
}

// It's one of the two, and as good as both.
pub spec fn is_best(chosen: Verdict?, first: Verdict?, second: Verdict?) -> Bool {
  (chosen == first or chosen == second) and is_as_good(chosen, first) and is_as_good(chosen, second)
}

spec fn is_as_good(chosen: Verdict?, other: Verdict?) -> Bool {
  match other {
    none => true
    some(:safe(count)) => chosen is some(:safe(fewest)) and fewest <= count
    some(:unsafe(count)) => chosen is some(:unsafe(fewest)) and fewest <= count
    some(:undecided(budget)) => chosen is some(:safe(_) | :unsafe(_))
      or (chosen is some(:undecided(largest)) and largest >= budget)
  }
}

// Any order of files can be reached by swapping neighbors. These are the first two.
pub proof fn first_two_can_swap(a: Report, b: Report) {
  require is_same_question(a.question, b.question)
  claim every region: Region {
    a.combined_with(b).verdicts.get(region) == b.combined_with(a).verdicts.get(region)
  }
}

pub proof fn later_two_can_swap(earlier: Report, a: Report, b: Report) {
  require is_same_question(earlier.question, a.question),
    is_same_question(earlier.question, b.question)
  claim every region: Region {
    earlier.combined_with(a).combined_with(b).verdicts.get(region)
      == earlier.combined_with(b).combined_with(a).verdicts.get(region)
  }
}

proof fn equally_safe(a: Question, b: Question, region: Region) {
  require is_same_question(a, b)
  claim is_safe(a, region) == is_safe(b, region)

  if a.allocator is :follows(policy) {
    prove every moves: List<problem.Move> {
      closure.play(a.workload, policy, region, moves)
        == closure.play(b.workload, policy, region, moves)
    } by {
      closure.plays_alike(a.workload, b.workload, policy, region, moves)
    }
  } else {
    prove every moves: game.Moves {
      game.can_force(a.workload, region, heap.empty, moves.count)
        == game.can_force(b.workload, region, heap.empty, moves.count)
    } by {
      game.forces_alike(a.workload, b.workload, region, heap.empty, moves.count)
    }
  }
}
