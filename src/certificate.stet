// Writes a certificate, in the format that README.md describes.
import ./problem { Move, Problem, Region, sizes_text }
import ./report { Finding }

pub const title = "safeheap certificate 1"

pub fn opening(problem: Problem) -> Text {
  "{title}\nsizes {sizes_text(problem.sizes)}\nceiling {problem.ceiling}\npolicy {problem.policy.word}\n"
}

pub const closing = "\nend\n"

// Passes the text to `add` a line at a time, since a closed set can be very large.
pub fn write_finding<E>(finding: Finding, add: fn([u8]) fails E) {
  region = finding.region
  match finding.evidence {
    :safe(states) => {
      add("\nregion {region} safe\n")
      var line = List<u8>()
      for state in states {
        line.clear()
        state.draw(region, edit line)
        line.push('\n')
        add(line)
      }
    }
    :unsafe(example) => {
      add("\nregion {region} unsafe\n")
      for step in example.steps { add("{step.after.picture(region)} {move_text(step.move)}\n") }
      add("cannot allocate {example.request}\n")
    }
    :undecided(budget) => add("\nregion {region} undecided at {budget}\n")
  }
}

pub fn move_text(move: Move) -> Text {
  match move {
    :allocate(size) => "allocate {size}"
    :free(address) => "free at {address}"
  }
}
