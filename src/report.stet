// What's been established about a problem. A verdict gets here only by passing the checker, whether
// its evidence came straight from the search or from a certificate.
import ./bulk_closure
import ./closure { is_safe }
import ./problem { Problem, Region }
import ./replay { Counterexample }
import ./state_set { StateSet }

pub type Evidence = safe(states: StateSet) | unsafe(Counterexample) | undecided(budget: Int)

pub data Finding { region: Region, evidence: Evidence }

pub type Verdict = safe(state_count: Int) | unsafe(move_count: Int) | undecided(budget: Int)

pub type Report { pub readonly problem: Problem, pub readonly verdicts: Map<Region, Verdict> }
  claim every region, verdict in @verdicts {
    if verdict is :unsafe(_) { not is_safe(@problem, region) }
  }
  claim every region, verdict in @verdicts {
    if verdict is :safe(_) { is_safe(@problem, region) }
  }

pub type Rejection = repeated | not_closed | no_replay(replay.Flaw)

pub fn Report.new(take problem: Problem) -> Report { Report { problem, verdicts: Map() } }

pub fn Report.add(edit self, finding: Finding) {
  claim @problem == old @problem
  claim if succeeds {
    @verdicts.get(finding.region) == verdict_of(finding.evidence)
  }

  claim if succeeds and finding.evidence is :safe(states) {
    closure.is_closed(@problem, finding.region, states.list())
  }

  if @verdicts.has(finding.region) { fail Rejection.repeated }
  match finding.evidence {
    :safe(states) => if not bulk_closure.is_closed(@problem, finding.region, states) {
      fail Rejection.not_closed
    }
    :unsafe(example) => replay.check(@problem, finding.region, example) catch flaw {
      fail Rejection.no_replay(flaw)
    }
    :undecided(_) => {}
  }

  @verdicts[finding.region] = verdict_of(finding.evidence)
}

fn verdict_of(evidence: Evidence) -> Verdict {
  match evidence {
    :safe(states) => :safe(states.listed_count)
    :unsafe(example) => :unsafe(example.steps.size + 1)
    :undecided(budget) => :undecided(budget)
  }
}

// Returns none unless every smaller region is known to be unsafe. A failure in one region says
// nothing about another, since the policy may choose differently there.
pub fn Report.smallest_safe(self) -> Region? {
  claim if result is some(smallest) {
    @verdicts.get(smallest) is some(:safe(_))
      and every region in 1..smallest { not is_safe(@problem, region) }
  }

  claim if result is some(smallest) { is_safe(@problem, smallest) }

  claim every candidate: Region {
    if @verdicts.get(candidate) is some(:safe(_))
        and every region in 1..candidate { @verdicts.get(region) is some(:unsafe(_)) } {
      result == candidate
    }
  }

  for region in 1..problem.max_region + 1 {
    match @verdicts.get(region) {
      some(:safe(_)) => return region
      some(:unsafe(_)) => {}
      some(:undecided(_)) | none => return none
    }
  }

  none
}

pub fn Report.has_undecided(self) -> Bool {
  @verdicts.any((_, verdict) => verdict is :undecided(_))
}

pub fn Report.summary(self) -> Text {
  var text = "sizes {problem.sizes_text(@problem.sizes)}, ceiling {@problem.ceiling}, {@problem.policy.word}\n"
  for region, verdict in @verdicts {
    text.add(match verdict {
      :safe(count) => "region {region}: safe, with {count.with_noun("state", "states")} listed\n"
      :unsafe(count) => "region {region}: unsafe, failing at move {count}\n"
      :undecided(budget) =>
        "region {region}: undecided, at the budget of {budget.with_noun("state", "states")}\n"
    })
  }

  text
    + if @smallest_safe() is some(region) {
      "smallest safe region: {region}"
    } else {
      "smallest safe region: not established"
    }
}
