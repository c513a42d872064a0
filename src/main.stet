// safeheap search --sizes 1,2 --ceiling 4 -o FILE
// safeheap check FILE...
//
// Finds how large a region a placement policy needs and writes a certificate, or checks some.
import cli
import file_changes
import io
import ./audit { Rejected, audit }
import ./certificate
import ./decide { Decider }
import ./layout
import ./problem { Allocator, ByteCount, Question, Region, Workload }
import ./report { Finding, Report }
import ./search { Budget, Searcher }

// Finds how much memory a placement policy needs, by exploring every state of a tiny heap.
type Command =
  // decide each region size, and write a certificate; a region larger than a safe one can be unsafe
  | search(SearchOptions)
  // verify certificates for one problem, and print one summary; one may be - for standard input
  | check(file: cli.FileOrDash, more: List<cli.FileOrDash>)

data SearchOptions {
  sizes: Sizes,        // the block sizes in bytes, such as 1,2,4
  ceiling: ByteCount,  // the most bytes that may be live at once
  // where a block is placed; ideal may use any address, and needs the least that any policy could
  policy: PolicyOption = :first_fit,
  from: Region = 1,  // the first region size
  to: Region?,       // the last, or else it stops at the first that isn't unsafe
  // the most states to hold for one region; under ideal, every heap that fits in it counts
  budget: Budget = 20_000_000,
  out: cli.File?,  // save the certificate here, in place of printing it
} where from <= (to else from), "--from is above --to"

Command is cli.Cli

SearchOptions is cli.Cli {
  sizes as "--sizes LIST", policy as "--policy", out as "-o --out"
}

// cli offers a choice only among cases that hold nothing, so this has one for each allocator.
table PolicyOption | allocator: Allocator {
  first_fit        | :follows(:first_fit)
  best_fit         | :follows(:best_fit)
  worst_fit        | :follows(:worst_fit)
  ideal            | :ideal
}

data Sizes { list: List<ByteCount> }

Sizes is Shown {
  fn text(self) -> Text { problem.sizes_text(@list) }
}

Sizes is FromText {
  misfit = "has to be positive integers with commas between them, such as 1,2,4"
  fn read(text: Str) -> Sizes? { Sizes { list: try problem.parse_sizes(text) } }
}

table Exit  | code: u8 {
  decided   | 0
  rejected  | 1
  unusable  | 2  // a wrong command line, or a file that can't be read or written
  undecided | 3
}

fn main() -> u8 {
  command = cli.read<Command>("safeheap", reject_repeats: true) catch e { return cli.report(e) }
  match command {
    :search(options) => run_search(options)
    :check(file, more) => run_check(file, more)
  }
}

fn run_search(options: SearchOptions) -> u8 {
  // No evidence is written until the checker has accepted it.
  claim before certificate.write_finding(written, _) { Report.add(_, written) returned _ }

  // The summary's last line is only given for a whole certificate.
  claim before Report.conclusion(_) {
    file_changes.save_by_writer returned _ or io.save_or_print returned _
  }

  workload = Workload { sizes: options.sizes.list, ceiling: options.ceiling }
  question = Question { workload, allocator: options.policy.allocator }
  largest = layout.largest_region(workload)
  too_wide =
    "with these sizes and this ceiling, a region over {largest} bytes doesn't fit in a word"
  if (options.to else options.from) > largest { return complain(:unusable, too_wide) }

  var report = Report.new(question)
  certificate.save_or_print(options.out?.path(), question, write => {
    sweep(edit report, options, largest, write)
  }) catch e {
    return complain(:unusable, "the certificate wasn't written: {e}")
  }

  io.print_error(if options.out is not none { report.conclusion() } else { report.summary() })
  if has_given_up(report, options, largest) { return complain(:undecided, "undecided: {too_wide}") }
  exit_code(report)
}

// Says whether the search stopped at the largest region, though it would have gone on.
fn has_given_up(report: Report, options: SearchOptions, largest: Region) -> Bool {
  options.to is none and report.calls_unsafe(largest)
}

// The heading has been printed, and so has the line of each region that the checker has accepted.
spec fn has_shown_progress() -> Bool {
  (any Report.heading(_) returned heading { io.print_error(heading) called })
    and after Report.add(_, finding) returned _ {
      any Report.line_for(_, region) returned line {
        region == finding.region and io.print_error(line) called
      }
    }
}

// Decides each region in turn, and with -o prints the summary as it goes. Without -o, the
// certificate may share a terminal with the summary, which then has to wait.
fn sweep(
  edit report: Report,
  options: SearchOptions,
  largest: Region,
  write: fn(Finding) fails io.Error,
) {
  // A search that's stopped has already shown what it knows.
  claim before Decider.decide(_, _) {
    if options.out is not none { has_shown_progress() }
  }

  if options.out is not none { io.print_error(report.heading()) }
  var decider = Decider.new(report.question, options.budget)
  for region in options.from..=(options.to else largest) {
    invariant if options.out is not none { has_shown_progress() }

    finding = decider.decide(region)
    report.add(finding) catch _ { panic("the checker rejected the search's own evidence") }
    if options.out is not none { io.print_error(report.line_for(region)) }
    write(finding)
    if options.to is none and not report.calls_unsafe(region) { return }
  }
}

fn run_check(first: cli.FileOrDash, more: [cli.FileOrDash]) -> u8 {
  if ([first] + more).count(file => file.path() is none) > 1 {
    return cli.report(cli.invalid("safeheap", "only one file can be -"))
  }

  report = audit_all(first, more) catch e {
    return match e {
      Rejected(rejected) => complain(:rejected, "rejected: {rejected.message}")
      io.Error(reason) => complain(:unusable, "{reason}")
    }
  }

  io.write_stdout(report.summary() + "\n") catch e {
    return complain(:unusable, "the summary wasn't written: {e}")
  }

  exit_code(report)
}

// Stops at the first file that's rejected or can't be read.
fn audit_all(first: cli.FileOrDash, more: [cli.FileOrDash]) -> Report {
  if more.is_empty() { return audit(first.path()) }

  var report = audit_by_name(first)
  for file in more {
    next = audit_by_name(file)
    report = report.combined_with(next) catch difference {
      fail Rejected {
        message: "{file.text()}: it differs from {first.text()} in its {difference.name}",
      }
    }
  }

  report
}

// Names the file in a rejection.
fn audit_by_name(file: cli.FileOrDash) -> Report {
  audit(file.path()) catch Rejected { message } {
    fail Rejected { message: "{file.text()}: {message}" }
  }
}

fn exit_code(report: Report) -> u8 {
  if report.has_undecided() { Exit.undecided.code } else { Exit.decided.code }
}

fn complain(exit: Exit, message: Str) -> u8 {
  io.print_error("safeheap: {message}")
  exit.code
}
