// Writes a certificate, in the format that README.md describes.
import ./listing
import ./problem { Problem, move_text, sizes_text }
import ./reader { title }
import ./report { Finding }

pub fn opening(problem: Problem) -> Text {
  "{title}\nsizes {sizes_text(problem.sizes)}\nceiling {problem.ceiling}\npolicy {problem.policy.word}\n"
}

pub const closing = "\nend\n"

// Passes the text to `add` a page at a time, since a closed set can be very large.
pub fn write_finding<E>(finding: Finding, add: fn([u8]) fails E) {
  region = finding.region
  match finding.evidence {
    :safe(states) => {
      add("\nregion {region} safe\n")
      listing.write_states(states, region, add: add)
    }
    :unsafe(example) => {
      add("\nregion {region} unsafe\n")
      for step in example.steps { add("{step.after.picture(region)} {move_text(step.move)}\n") }
      add("cannot allocate {example.request}\n")
    }
    :undecided(budget) => add("\nregion {region} undecided at {budget}\n")
  }
}
