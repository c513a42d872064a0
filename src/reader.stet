// Reads a certificate a region at a time, so that only one closed set is ever in memory.
import io
import ./heap { Heap }
import ./problem { ByteCount, Move, Policy, Problem, Region, parse_sizes }
import ./replay { Counterexample, Step }
import ./report { Evidence, Finding }
import ./state_set { StateSet }

pub const title = "safeheap certificate 1"

pub data Malformed { line_number: Int, expected: Text }

// `line` is the next line that isn't empty, or none at the end of the input.
pub type Reader {
  input: io.Reader,
  line: List<u8>? = none,
  line_number: Int = 0,
  pub readonly listed: List<Heap> = [],
}

type Heading = safe | unsafe | undecided(budget: Int)

pub fn Reader.new(take input: io.Reader) -> Reader {
  var reader = Reader { input }
  reader.advance()
  reader
}

pub fn Reader.read_problem(edit self) -> Problem {
  if not @skip(title) { fail @malformed("\"{title}\"") }
  sizes = @parse_line(text => parse_sizes(try text.strip_prefix("sizes ")))
    else fail @malformed(`"sizes" and a list, such as 1,2`)
  ceiling = @parse_line(text => positive_after("ceiling ", text))
    else fail @malformed(`"ceiling" and a size`)
  policy = @parse_line(text => Policy.all.first_where(each => text == "policy {each.word}"))
    else fail @malformed(`"policy" and its name`)
  Problem { sizes, ceiling, policy }
}

pub fn Reader.read_finding(edit self, problem: Problem) -> Finding {
  (region, heading) = @parse_line(text => parse_heading(text))
    else fail @malformed(`"region", its size and a verdict`)
  evidence: Evidence = match heading {
    :safe => {
      @listed = @read_states(region)
      :safe(StateSet.of(problem, region, @listed))
    }
    :unsafe => :unsafe(@read_counterexample(region))
    :undecided(budget) => :undecided(budget)
  }

  Finding { region, evidence }
}

// Returns true after the closing line, and false if another region is next.
pub fn Reader.read_end(edit self) -> Bool {
  if @is_at("region ") { return false }
  if not @skip("end") { fail @malformed(`"region" or "end"`) }
  if @line is not none { fail @malformed(`nothing after "end"`) }
  true
}

fn Reader.read_states(edit self, region: Region) -> List<Heap> {
  var states = List<Heap>()
  while @line is some(line) and not (@is_at("region ") or @is_at("end")) {
    states.push(
      Heap.from_picture(line, region)
        else fail @malformed("a heap of {region.with_noun("byte", "bytes")}")
    )
    @advance()
  }

  states
}

fn Reader.read_counterexample(edit self, region: Region) -> Counterexample {
  var steps = List<Step>()
  while @parse_line(text => parse_step(text, region)) is some(step) { steps.push(step) }
  request = @parse_line(text => positive_after("cannot allocate ", text))
    else fail @malformed(`a heap and its move, or "cannot allocate" and a size`)
  Counterexample { steps, request }
}

fn parse_heading(text: Str) -> (Region, Heading)? {
  (digits, rest) = (try text.strip_prefix("region ")).cut(' ')
  region = try Region.of(try digits.parse_digits(10))
  match try rest {
    "safe" => (region, :safe)
    "unsafe" => (region, :unsafe)
    other => (region, :undecided(try positive_after("undecided at ", other)))
  }
}

fn parse_step(text: Str, region: Region) -> Step? {
  (picture, rest) = text.cut(' ')
  Step { move: try parse_move(try rest), after: try Heap.from_picture(picture, region) }
}

fn parse_move(text: Str) -> Move? {
  if positive_after("allocate ", text) is some(size) { return :allocate(size) }
  :free(try number_after("free at ", text))
}

fn number_after(prefix: Str, text: Str) -> Int? { (try text.strip_prefix(prefix)).parse_digits(10) }

fn positive_after(prefix: Str, text: Str) -> ByteCount? {
  ByteCount.of(try number_after(prefix, text))
}

// Moves past the line only if it parses.
fn Reader.parse_line<T: Owned>(edit self, parse: fn(Str) -> T?) -> T? {
  parsed = try parse(try (try @line).utf8())
  @advance()
  parsed
}

fn Reader.skip(edit self, text: Str) -> Bool {
  if not (@line is some(line) and line == text.bytes) { return false }
  @advance()
  true
}

fn Reader.is_at(self, prefix: Str) -> Bool { @line is some(line) and line.starts_with(prefix) }

fn Reader.advance(edit self) {
  loop {
    @line = @input.read_line()
    @line_number += 1
    if not (@line is some(line) and line.is_empty()) { return }
  }
}

fn Reader.malformed(self, expected: Str) -> Malformed {
  Malformed { line_number: @line_number, expected }
}
