// Writes a certificate, in the format that README.md describes.
import file_changes { Writer }
import file_details
import io
import parallel
import ./listing { Listing }
import ./problem { Question, Workload, action_text, move_text, sizes_text }
import ./reader { title }
import ./report { Finding }

// A piece of a certificate. A set can be too large to hold as text, so it's drawn as it's written.
type Part = text(Text) | states(Listing)

// Saves or prints a certificate as `io.save_or_print` would, with each finding that `fill` passes
// to the function that it's given.
pub fn save_or_print(
  out: Path?,
  question: Question,
  fill: fn(fn(Finding) fails io.Error) fails io.Error,
) {
  if out is some(path) and suits_writer(path) {
    file_changes.save_by_writer(path, (edit writer) => {
      write_certificate(question, fill, part => match part {
        :text(text) => writer.add(text)
        :states(listing) => write_while_drawing(listing, edit writer)
      })
    })
  } else {
    io.save_or_print(out, add => {
      write_certificate(question, fill, part => match part {
        :text(text) => add(text)
        :states(listing) => write_after_drawing(listing, add)
      })
    })
  }
}

fn write_certificate(
  question: Question,
  fill: fn(fn(Finding) fails io.Error) fails io.Error,
  write: fn(Part) fails io.Error,
) {
  write(:text(opening(question)))
  fill(finding => write_finding(finding, write))
  write(:text("\nend\n"))
}

fn write_finding(finding: Finding, write: fn(Part) fails io.Error) {
  write(:text(text_without_states(finding)))
  if finding.evidence is :closed_set(states) { write(:states(Listing.of(states, finding.region))) }
}

fn opening(question: Question) -> Text {
  Workload { sizes, ceiling } = question.workload
  "{title}\nsizes {sizes_text(sizes)}\nceiling {ceiling}\npolicy {question.allocator.word()}\n"
}

fn text_without_states(finding: Finding) -> Text {
  region = finding.region
  match finding.evidence {
    :closed_set(_) => "\nregion {region} safe\n"
    :sequence(example) => {
      var text = "\nregion {region} unsafe\n"
      for step in example.steps {
        text.add("{step.after.picture(region)} {move_text(step.move)}\n")
      }

      text + "cannot allocate {example.request}\n"
    }
    :plan(plan) => {
      var text = "\nregion {region} unsafe\n"
      for line in plan.lines {
        text.add("{line.state.picture(region)} {action_text(line.action)}\n")
      }

      text
    }
    :undecided(budget) => "\nregion {region} undecided at {budget}\n"
  }
}

// A Writer is the quicker way to save, but it refuses a pipe, a device, a descriptor or a link to
// one. `io.save_or_print` knows standard output by its name, even if there's no such file.
fn suits_writer(path: Path) -> Bool {
  name: Text = "{path}"
  if name == "/dev/stdout" or name.starts_with("/dev/fd/") { return false }
  found = file_details.metadata(path, follow: false) catch _ { return false }
  found is none or (found is some(details) and details.kind is :file)
}

// How many pages are drawn at a time.
const batch_size = 24

// One core writes each batch while the others draw the next. A `cores.fold` would be simpler, but
// under one the file doesn't start on its way to the disk until the final sync.
fn write_while_drawing(listing: Listing, edit writer: Writer) {
  var drawn = List<List<u8>>()
  for batch in listing.pages.chunks(batch_size) {
    (_, next) = parallel.both_complete(
      () => for text in drawn { writer.add(text) },
      () => parallel.map(batch, page => listing.draw(page)),
    )

    drawn = next
  }

  for text in drawn { writer.add(text) }
}

// `add` may wait for a pipe, so it can't run beside the drawing.
fn write_after_drawing(listing: Listing, add: fn([u8]) fails io.Error) {
  for batch in listing.pages.chunks(batch_size) {
    for text in parallel.map(batch, page => listing.draw(page)) { add(text) }
  }
}
