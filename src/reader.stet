// The grammar of a certificate, as README.md describes it. It's read a region at a time, so that
// only one closed set is ever in memory.
import ./gathering { Gatherer, Order }
import ./heap { Heap }
import ./input { Input }
import ./plan { Line, Plan }
import ./problem { Action, Allocator, ByteCount, Move, Question, Region, Workload, parse_sizes }
import ./replay { Counterexample, Step }
import ./report { Evidence, Finding }
import ./state_set { StateSet }

pub const title = "safeheap certificate 1"

// `order` is that of the last set that was read.
pub type Reader { input: Input, batch_bytes: Int, order: Order? = none }

type Heading = safe | unsafe | undecided(budget: Int)

// Reads standard input if there's no path.
pub fn Reader.open(path: Path?, batch_bytes: Int = gathering.default_batch_bytes) -> Reader {
  Reader { input: Input.open(path, gathering.long_run_bytes(batch_bytes)), batch_bytes }
}

pub fn Reader.read_question(edit self) -> Question {
  if not @input.skip(title) { fail @input.malformed("\"{title}\"") }
  sizes = @input.parse_line(text => parse_sizes(try text.strip_prefix("sizes ")))
    else fail @input.malformed(`"sizes" and a list, such as 1,2`)
  ceiling = @input.parse_line(text => positive_after("ceiling ", text))
    else fail @input.malformed(`"ceiling" and a size`)
  allocator = @input.parse_line(text => problem.parse_allocator(try text.strip_prefix("policy ")))
    else fail @input.malformed(`"policy" and its name`)
  Question { workload: Workload { sizes, ceiling }, allocator }
}

pub fn Reader.read_finding(edit self, question: Question) -> Finding {
  (region, heading) = @input.parse_line(text => parse_heading(text))
    else fail @input.malformed(`"region", its size and a verdict`)
  evidence: Evidence = match heading {
    :safe => :closed_set(@read_states(question.workload.sizes, region))
    :unsafe if @is_at_plan(question.allocator, region) => :plan(@read_plan(region))
    :unsafe => :sequence(@read_counterexample(region))
    :undecided(budget) => :undecided(budget)
  }

  Finding { region, evidence }
}

// Returns true after the closing line, and false if another region is next.
pub fn Reader.read_end(edit self) -> Bool {
  if @input.is_at("region ") { return false }
  if not @input.skip("end") { fail @input.malformed(`"region" or "end"`) }
  if @input.line is not none { fail @input.malformed(`nothing after "end"`) }
  true
}

// A set has a picture on each line. `add_plain_lines` is only a shortcut, and this loop would read
// the same states without it.
fn Reader.read_states(edit self, sizes: [ByteCount], region: Region) -> StateSet {
  @order = none  // This frees the last set's before another is gathered.
  var gatherer = Gatherer.new(edit @input, sizes, region, @batch_bytes)
  while @next_state(region) is some(state) {
    gatherer.add(state)
    gatherer.add_plain_lines(edit @input)
    @input.advance()
  }

  (set, order) = gatherer.finish(@input)
  @order = order
  set
}

// Returns the heap on the current line, or none if the set has ended.
fn Reader.next_state(self, region: Region) -> Heap? {
  line = try @input.line
  if @is_past_evidence() { return none }
  Heap.from_picture(line, region)
    else fail @input.malformed("a heap of {region.with_noun("byte", "bytes")}")
}

// Returns the states of the set that was just read, in the certificate's order. That's only needed
// to explain a rejection, and nothing more can be read after it.
pub fn Reader.states_as_listed(edit self, set: StateSet, region: Region) -> List<Heap> {
  order = @order.take() else panic("a set has just been read")
  if @input.file is none { return order.kept_states(set) }

  var states = List<Heap>()
  states.reserve(set.listed_count)
  @input.go_back_to(order.start)
  while @next_state(region) is some(state) {
    states.push(state)
    @input.advance()
  }

  states
}

fn Reader.read_counterexample(edit self, region: Region) -> Counterexample {
  var steps = List<Step>()
  while @input.parse_line(text => parse_step(text, region)) is some(step) { steps.push(step) }
  request = @input.parse_line(text => positive_after("cannot allocate ", text))
    else fail @input.malformed(`a heap and its move, or "cannot allocate" and a size`)
  Counterexample { steps, request }
}

// A plan and a sequence are told apart by their first lines, so that the wrong kind can be rejected
// as that. A line that's neither is a mistake in the kind that the allocator calls for.
fn Reader.is_at_plan(self, allocator: Allocator, region: Region) -> Bool {
  if @input.peek(text => parse_plan_line(text, region)) is not none { return true }
  allocator is :ideal
    and @input.peek(text => parse_step(text, region)) is none
    and not @input.is_at("cannot ")
}

fn Reader.read_plan(edit self, region: Region) -> Plan {
  var lines = List<Line>()
  while @input.line is not none and not @is_past_evidence() {
    line = @input.parse_line(text => parse_plan_line(text, region))
      else fail @input.malformed("a line of the plan for region {region}")
    lines.push(line)
  }

  Plan { lines }
}

fn Reader.is_past_evidence(self) -> Bool { @input.is_at("region ") or @input.is_at("end") }

fn parse_heading(text: Str) -> (Region, Heading)? {
  (digits, rest) = (try text.strip_prefix("region ")).cut(' ')
  region = try Region.of(try digits.parse_digits(10))
  match try rest {
    "safe" => (region, :safe)
    "unsafe" => (region, :unsafe)
    other => (region, :undecided(try positive_after("undecided at ", other)))
  }
}

fn parse_step(text: Str, region: Region) -> Step? {
  (picture, rest) = text.cut(' ')
  Step { move: try parse_move(try rest), after: try Heap.from_picture(picture, region) }
}

fn parse_plan_line(text: Str, region: Region) -> Line? {
  (picture, rest) = text.cut(' ')
  Line { action: try parse_action(try rest), state: try Heap.from_picture(picture, region) }
}

fn parse_action(text: Str) -> Action? {
  if positive_after("cannot allocate ", text) is some(size) { return :cannot(size) }
  :then(try parse_move(try text.strip_prefix("then ")))
}

fn parse_move(text: Str) -> Move? {
  if positive_after("allocate ", text) is some(size) { return :allocate(size) }
  :free(try number_after("free at ", text))
}

fn number_after(prefix: Str, text: Str) -> Int? { (try text.strip_prefix(prefix)).parse_digits(10) }

fn positive_after(prefix: Str, text: Str) -> ByteCount? {
  ByteCount.of(try number_after(prefix, text))
}
