// Checks a whole certificate. Nothing that this module imports is part of the search.
import io
import ./closure
import ./heap { Heap }
import ./problem { Problem, Region, move_text }
import ./reader { Malformed, Reader }
import ./report { Report }

pub data Rejected { message: Text }

pub fn audit(take input: io.Reader) -> Report {
  {
    var source = Reader.new(input)
    var report = Report.new(source.read_problem())
    loop {
      finding = source.read_finding(report.problem)
      report.add(finding) catch rejection {
        reason: Text = match rejection {
          :repeated => "it appears twice"
          :no_replay(flaw) => "move {flaw.move_number} {flaw.reason.message}"
          :not_closed => first_flaw(report.problem, finding.region, source.listed)
        }

        fail Rejected { message: "region {finding.region}: {reason}" }
      }

      if source.read_end() { return report }
    }
  } catch Malformed { line_number, expected } {
    fail Rejected { message: "line {line_number}: expected {expected}" }
  }
}

// The bulk checker doesn't say what's wrong with a set, so this asks the plain one.
fn first_flaw(problem: Problem, region: Region, states: [Heap]) -> Text {
  closure.check(problem, region, states) catch flaw {
    return match flaw {
      :no_empty_heap => "the empty heap isn't listed"
      :request_fails(from, move) => "from {from.picture(region)}, {move_text(move)} finds no room"
      :leaves_set(from, move) =>
        "from {from.picture(region)}, {move_text(move)} leads to a heap that isn't listed"
    }
  }

  panic("the two checkers disagree")
}
