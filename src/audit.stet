// Checks a whole certificate. Nothing that this module imports is part of the search.
import io
import ./certificate { move_text }
import ./problem { Region }
import ./reader { Malformed, Reader }
import ./report { Rejection, Report }

pub data Rejected { message: Text }

pub fn audit(take input: io.Reader) -> Report {
  {
    var source = Reader.new(input)
    var report = Report.new(source.read_problem())
    loop {
      finding = source.read_finding()
      report.add(finding) catch rejection {
        fail Rejected { message: "region {finding.region}: {explain(rejection, finding.region)}" }
      }

      if source.read_end() { return report }
    }
  } catch Malformed { line_number, expected } {
    fail Rejected { message: "line {line_number}: expected {expected}" }
  }
}

fn explain(rejection: Rejection, region: Region) -> Text {
  match rejection {
    :repeated => "it appears twice"
    :no_replay(flaw) => "move {flaw.move_number} {flaw.reason.message}"
    :not_closed(:no_empty_heap) => "the empty heap isn't listed"
    :not_closed(:request_fails(from, move)) =>
      "from {from.picture(region)}, {move_text(move)} finds no room"
    :not_closed(:leaves_set(from, move)) =>
      "from {from.picture(region)}, {move_text(move)} leads to a heap that isn't listed"
  }
}
