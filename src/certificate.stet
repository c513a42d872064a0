// Writes a certificate, in the format that README.md describes.
import file_changes { Writer }
import file_details
import io
import parallel
import ./listing { Listing }
import ./problem { Question, Workload, action_text, move_text, sizes_text }
import ./reader { title }
import ./report { Finding }

// Saves or prints a certificate as `io.save_or_print` would, with each finding that `fill` passes
// to the function that it's given.
pub fn save_or_print(
  out: Path?,
  question: Question,
  fill: fn(fn(Finding) fails io.Error) fails io.Error,
) {
  // A Writer is quicker, since one core can write while the others draw. But it refuses a pipe, a
  // device or a link to one, so those are left to `io.save_or_print`, as is a file that can't be
  // begun.
  var has_begun = false
  if out is some(path) and is_file_or_missing(path) {
    file_changes.save_by_writer(path, (edit writer) => {
      has_begun = true
      writer.add(opening(question))
      fill(finding => save_finding(finding, edit writer))
      writer.add(closing)
    }) catch e {
      if has_begun { fail e }
    }
  }

  if has_begun { return }
  io.save_or_print(out, add => {
    add(opening(question))
    fill(finding => print_finding(finding, add))
    add(closing)
  })
}

fn is_file_or_missing(path: Path) -> Bool {
  found = file_details.metadata(path, follow: false) catch _ { return false }
  found is none or (found is some(details) and details.kind is :file)
}

fn opening(question: Question) -> Text {
  Workload { sizes, ceiling } = question.workload
  "{title}\nsizes {sizes_text(sizes)}\nceiling {ceiling}\npolicy {question.allocator.word()}\n"
}

const closing = "\nend\n"

// How many pages are drawn at a time.
const batch_size = 24

// A `cores.fold` would be simpler, but under one the file doesn't start on its way to the disk
// until the final sync.
pub fn save_finding(finding: Finding, edit writer: Writer) {
  writer.add(text_without_states(finding))
  :safe(states) = finding.evidence else return
  listing = Listing.of(states, finding.region)
  var drawn = List<List<u8>>()
  for batch in listing.pages.chunks(batch_size) {
    (_, next) = parallel.both_complete(
      () => for text in drawn { writer.add(text) },
      () => parallel.map(batch, page => listing.draw(page)),
    )

    drawn = next
  }

  for text in drawn { writer.add(text) }
}

pub fn print_finding(finding: Finding, add: fn([u8]) fails io.Error) {
  add(text_without_states(finding))
  :safe(states) = finding.evidence else return
  listing = Listing.of(states, finding.region)
  for batch in listing.pages.chunks(batch_size) {
    for text in parallel.map(batch, page => listing.draw(page)) { add(text) }
  }
}

fn text_without_states(finding: Finding) -> Text {
  region = finding.region
  match finding.evidence {
    :safe(_) => "\nregion {region} safe\n"
    :unsafe(example) => {
      var text = "\nregion {region} unsafe\n"
      for step in example.steps {
        text.add("{step.after.picture(region)} {move_text(step.move)}\n")
      }

      text + "cannot allocate {example.request}\n"
    }
    :forced(plan) => {
      var text = "\nregion {region} unsafe\n"
      for line in plan.lines {
        text.add("{line.state.picture(region)} {action_text(line.action)}\n")
      }

      text
    }
    :undecided(budget) => "\nregion {region} undecided at {budget}\n"
  }
}
