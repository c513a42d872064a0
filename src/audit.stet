// Checks a whole certificate, on standard input if there's no path. Nothing that this module
// imports is part of the search.
import ./closure
import ./heap { Heap }
import ./problem { Problem, Region, move_text }
import ./reader { Malformed, Reader }
import ./report { Report }
import ./state_set { StateSet }

pub data Rejected { message: Text }

pub fn audit(path: Path?) -> Report {
  {
    var source = Reader.open(path)
    var report = Report.new(source.read_problem())
    loop {
      finding = source.read_finding(report.problem)
      report.add(finding) catch rejection {
        reason: Text = match rejection {
          :repeated => "it appears twice"
          :no_replay(flaw) => "move {flaw.move_number} {flaw.reason.message}"
          :not_closed => {
            :safe(set) = finding.evidence else panic("only a set can fail to be closed")
            states = source.states_as_listed(set, finding.region)
            first_flaw(report.problem, finding.region, set, states)
          }
        }

        fail Rejected { message: "region {finding.region}: {reason}" }
      }

      if source.read_end() { return report }
    }
  } catch Malformed { line_number, expected } {
    fail Rejected { message: "line {line_number}: expected {expected}" }
  }
}

// The bulk checker doesn't say what's wrong with a set, so this asks the plain one. `states` are
// those of the set, unless its file has changed since.
fn first_flaw(problem: Problem, region: Region, set: StateSet, states: [Heap]) -> Text {
  closure.check(problem, region, states) catch flaw {
    return match flaw {
      :no_empty_heap => "the empty heap isn't listed"
      :request_fails(from, move) => "from {from.picture(region)}, {move_text(move)} finds no room"
      :leaves_set(from, move) =>
        "from {from.picture(region)}, {move_text(move)} leads to a heap that isn't listed"
    }
  }

  if Set.of(states) == Set.of(set.list()) { panic("the bulk checker rejected a closed set") }
  "its states weren't closed, though they were when they were read again"
}
