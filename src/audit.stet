// Checks a whole certificate, on standard input if there's no path. Nothing that this module
// imports is part of the search.
import ./closure
import ./heap { Heap }
import ./ideal_closure
import ./input { Malformed }
import ./plan
import ./problem { Question, Region, move_text }
import ./reader { Reader }
import ./report { Report }
import ./state_set { StateSet }

pub data Rejected { message: Text }

pub fn audit(path: Path?) -> Report {
  {
    var source = Reader.open(path)
    var report = Report.new(source.read_question())
    loop {
      finding = source.read_finding(report.question)
      report.add(finding) catch rejection {
        reason: Text = match rejection {
          :repeated => "it appears twice"
          :no_replay(flaw) => "move {flaw.move_number} {flaw.reason.message}"
          :flawed_plan(flaw) => explain_plan(flaw, finding.region)
          :needs_plan => "the ideal allocator needs a plan, and not a sequence"
          :needs_sequence => "{report.question.allocator.word()} needs a sequence, and not a plan"
          :not_closed => {
            :closed_set(set) = finding.evidence else panic("only a set can fail to be closed")
            states = source.states_as_listed(set, finding.region)
            first_flaw(report.question, finding.region, set, states)
          }
        }

        fail Rejected { message: "region {finding.region}: {reason}" }
      }

      if source.read_end() { return report }
    }
  } catch Malformed { line_number, expected } {
    fail Rejected { message: "line {line_number}: expected {expected}" }
  }
}

fn explain_plan(flaw: plan.Flaw, region: Region) -> Text {
  from = flaw.state.picture(region)
  match flaw.reason {
    :has_no_line => "the plan has no line for {from}"
    :is_first_but_not_empty =>
      "the plan begins with {from}, and not with {heap.empty.picture(region)}"
    :is_repeated => "{from} has two lines"
    :illegal(move) => "from {from}, {move_text(move)} isn't legal"
    :finds_no_room(move) => "from {from}, {move_text(move)} finds no room"
    :is_served(move) => "from {from}, {move_text(move)} finds room"
    :has_no_later_line(move, next) =>
      "from {from}, {move_text(move)} can lead to {next.picture(region)}, which has no later line"
    :differs_in_memory => "the line for {from} doesn't replay in a real region"
  }
}

// The bulk checker doesn't say what's wrong with a set, and a set doesn't keep its order, so this
// asks a plain checker. `states` are those of the set, unless its file has changed since.
fn first_flaw(question: Question, region: Region, set: StateSet, states: [Heap]) -> Text {
  {
    match question.allocator {
      :follows(policy) => closure.check(question.workload, policy, region, states)
      :ideal => ideal_closure.check(question.workload, region, states)
    }
  } catch flaw {
    return match flaw {
      :no_empty_heap => "the empty heap isn't listed"
      :request_fails(from, move) => "from {from.picture(region)}, {move_text(move)} finds no room"
      :leaves_set(from, move) =>
        "from {from.picture(region)}, {move_text(move)} leads to a heap that isn't listed"
    }
  }

  if Set.of(states) == Set.of(set.list()) { panic("the bulk checker rejected a closed set") }
  "its states weren't closed, though they were when they were read again"
}
