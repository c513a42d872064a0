// Reads a certificate a region at a time, so that only one closed set is ever in memory.
import cores
import io
import ./heads { Heads }
import ./heap { Heap }
import ./plan { Line, Plan }
import ./problem { Action, Allocator, ByteCount, Move, Question, Region, Workload, parse_sizes }
import ./replay { Counterexample, Step }
import ./report { Evidence, Finding }
import ./state_lines
import ./state_set { Batch, Pile, StateSet }

pub const title = "safeheap certificate 1"

pub data Malformed { line_number: Int, expected: Text }

// `line` is the next line that isn't empty, or none at the end of the input, and it begins at
// `line_start`. `file` is the input too, if it's a large file, so that several cores can read it.
pub type Reader {
  input: io.Reader,
  file: io.File?,
  batch_bytes: Int,
  line: List<u8>? = none,
  line_start: Int = 0,
  line_number: Int = 0,
  listed: Listed = :kept([]),
}

// How to get the last set's states back in their order. That's only needed to explain a rejection,
// so a file is read again.
type Listed = kept(List<Receipted>) | in_file(from: Int)

data Receipted { batch: Batch, receipts: List<u32> }

type Heading = safe | unsafe | undecided(budget: Int)

// Reads standard input if there's no path. A batch of states is about `batch_bytes` of text.
pub fn Reader.open(path: Path?, batch_bytes: Int = 2 << 20) -> Reader {
  require batch_bytes >= state_lines.room_to_scan

  // If that fails, so does opening it as a stream, which says why.
  file = large_file(path, batch_bytes / 8) catch _ { none }
  input = if file is some(opened) { opened.reader() } else { io.reader_or_stdin(path) }
  var reader = Reader { input, file, batch_bytes }
  reader.advance()
  reader
}

fn large_file(path: Path?, least_size: Int) -> io.File? {
  name = path else return io.open_stdin()
  stat = try io.stat(name)
  if stat.kind is :file and stat.size >= least_size { io.open(name) } else { none }
}

pub fn Reader.read_question(edit self) -> Question {
  if not @skip(title) { fail @malformed("\"{title}\"") }
  sizes = @parse_line(text => parse_sizes(try text.strip_prefix("sizes ")))
    else fail @malformed(`"sizes" and a list, such as 1,2`)
  ceiling = @parse_line(text => positive_after("ceiling ", text))
    else fail @malformed(`"ceiling" and a size`)
  allocator = @parse_line(text => problem.parse_allocator(try text.strip_prefix("policy ")))
    else fail @malformed(`"policy" and its name`)
  Question { workload: Workload { sizes, ceiling }, allocator }
}

pub fn Reader.read_finding(edit self, question: Question) -> Finding {
  (region, heading) = @parse_line(text => parse_heading(text))
    else fail @malformed(`"region", its size and a verdict`)
  evidence: Evidence = match heading {
    :safe => :closed_set(@read_states(question.workload.sizes, region))
    :unsafe if @is_at_plan(question.allocator, region) => :plan(@read_plan(region))
    :unsafe => :sequence(@read_counterexample(region))
    :undecided(budget) => :undecided(budget)
  }

  Finding { region, evidence }
}

// Returns true after the closing line, and false if another region is next.
pub fn Reader.read_end(edit self) -> Bool {
  if @is_at("region ") { return false }
  if not @skip("end") { fail @malformed(`"region" or "end"`) }
  if @line is not none { fail @malformed(`nothing after "end"`) }
  true
}

// Lines that are just a picture and LF are read in bulk, and any other by itself.
fn Reader.read_states(edit self, sizes: [ByteCount], region: Region) -> StateSet {
  numbering = Heads.new(sizes, heads.cut_for(region, @most_states(region)))
  @listed = if @file is none { :kept([]) } else { :in_file(@line_start) }
  var pile = Pile.new(), current = Receipted { batch: Batch.new(), receipts: [] }
  while @next_state(region) is some(state) {
    current.receipts.push(u32(current.batch.add(numbering, state)))
    var streak = 0
    loop {
      if current.batch.count * (region + 1) >= @batch_bytes {
        pile.add(current.batch)
        full = replace(edit current, Receipted { batch: Batch.new(), receipts: [] })
        if edit @listed is :kept(batches) { batches.push(full) }
      }

      _ = @input.fill(state_lines.room_to_scan)
      count = state_lines.scan(
        @input.buffered(),
        region,
        numbering,
        edit current.batch,
        receipt => { current.receipts.push(u32(receipt)) },
      )

      if count == 0 { break }
      @input.skip(count * (region + 1))
      @line_number += count
      streak += count * (region + 1)
      if streak >= @batch_bytes / 8 and @file is not none {
        pile = @read_on_all_cores(pile, numbering, region)
        streak = 0
      }
    }

    @advance()
  }

  pile.add(current.batch)
  if edit @listed is :kept(batches) { batches.push(current) }
  pile.into_set(numbering)
}

// It's only for choosing a cut, so it needn't be exact. No picture has an `e`, but the line after a
// set begins with "region" or "end". If there's none in sight, the set may fill the input.
fn Reader.most_states(edit self, region: Region) -> Int {
  _ = @input.fill(1 << 16)
  bytes = @input.buffered().find('e') else @input.size() else Int.max_value()
  bytes / (region + 1)
}

// Returns the heap on the current line, or none if the set has ended.
fn Reader.next_state(self, region: Region) -> Heap? {
  line = try @line
  if @is_past_evidence() { return none }
  Heap.from_picture(line, region)
    else fail @malformed("a heap of {region.with_noun("byte", "bytes")}")
}

// Goes as far as the lines can be read in bulk. They all have one length, so each core knows where
// its own begin, and what lies beyond the first odd line is thrown away. Each round is twice as
// long as the last, which keeps that waste in proportion.
fn Reader.read_on_all_cores(edit self, take pile: Pile, numbering: Heads, region: Region) -> Pile {
  var progress = Progress { pile }, batch_count = 4
  file = @file else panic("only a file is read on all cores")
  (start, end) = (@input.position(), @input.end)
  lines = @batch_bytes / (region + 1)
  while progress.is_unbroken {
    offsets =
      List.filled_by(batch_count, n => start + (progress.line_count + n * lines) * (region + 1))
    progress = cores.fold(
      offsets,
      :in_order,
      progress,
      offset => state_lines.read_batch(
        file,
        offset,
        min(offset + lines * (region + 1), end),
        region,
        numbering,
      ),
      (edit so_far, take batch) => {
        if not so_far.is_unbroken { return }
        so_far.pile.add(batch)
        so_far.line_count += batch.count
        so_far.is_unbroken = batch.count == lines
      },
    )

    batch_count *= 2
  }

  _ = @input.seek(start + progress.line_count * (region + 1))
  @line_number += progress.line_count
  progress.pile
}

data Progress { pile: Pile, line_count: Int = 0, is_unbroken: Bool = true }

// Returns the states of the set that was just read, in the certificate's order. Nothing more can be
// read after this.
pub fn Reader.states_as_listed(edit self, set: StateSet, region: Region) -> List<Heap> {
  var states = List<Heap>()
  states.reserve(set.listed_count)
  match replace(edit @listed, :kept([])) {
    :kept(batches) => for each in take batches {
      for receipt in each.receipts { states.push(each.batch.heap_for(set.heads, receipt)) }
    }
    :in_file(from) => {
      _ = @input.seek(from)
      @advance()
      while @next_state(region) is some(state) {
        states.push(state)
        @advance()
      }
    }
  }

  states
}

fn Reader.read_counterexample(edit self, region: Region) -> Counterexample {
  var steps = List<Step>()
  while @parse_line(text => parse_step(text, region)) is some(step) { steps.push(step) }
  request = @parse_line(text => positive_after("cannot allocate ", text))
    else fail @malformed(`a heap and its move, or "cannot allocate" and a size`)
  Counterexample { steps, request }
}

// A plan and a sequence are told apart by their first lines, so that the wrong kind can be rejected
// as that. A line that's neither is a mistake in the kind that the allocator calls for.
fn Reader.is_at_plan(self, allocator: Allocator, region: Region) -> Bool {
  if @peek(text => parse_plan_line(text, region)) is not none { return true }
  allocator is :ideal and @peek(text => parse_step(text, region)) is none and not @is_at("cannot ")
}

fn Reader.read_plan(edit self, region: Region) -> Plan {
  var lines = List<Line>()
  while @line is not none and not @is_past_evidence() {
    line = @parse_line(text => parse_plan_line(text, region))
      else fail @malformed("a line of the plan for region {region}")
    lines.push(line)
  }

  Plan { lines }
}

fn parse_heading(text: Str) -> (Region, Heading)? {
  (digits, rest) = (try text.strip_prefix("region ")).cut(' ')
  region = try Region.of(try digits.parse_digits(10))
  match try rest {
    "safe" => (region, :safe)
    "unsafe" => (region, :unsafe)
    other => (region, :undecided(try positive_after("undecided at ", other)))
  }
}

fn parse_step(text: Str, region: Region) -> Step? {
  (picture, rest) = text.cut(' ')
  Step { move: try parse_move(try rest), after: try Heap.from_picture(picture, region) }
}

fn parse_plan_line(text: Str, region: Region) -> Line? {
  (picture, rest) = text.cut(' ')
  Line { action: try parse_action(try rest), state: try Heap.from_picture(picture, region) }
}

fn parse_action(text: Str) -> Action? {
  if positive_after("cannot allocate ", text) is some(size) { return :cannot(size) }
  :then(try parse_move(try text.strip_prefix("then ")))
}

fn parse_move(text: Str) -> Move? {
  if positive_after("allocate ", text) is some(size) { return :allocate(size) }
  :free(try number_after("free at ", text))
}

fn number_after(prefix: Str, text: Str) -> Int? { (try text.strip_prefix(prefix)).parse_digits(10) }

fn positive_after(prefix: Str, text: Str) -> ByteCount? {
  ByteCount.of(try number_after(prefix, text))
}

// Moves past the line only if it parses.
fn Reader.parse_line<T: Owned>(edit self, parse: fn(Str) -> T?) -> T? {
  parsed = try @peek(parse)
  @advance()
  parsed
}

fn Reader.peek<T: Owned>(self, parse: fn(Str) -> T?) -> T? { parse(try (try @line).utf8()) }

fn Reader.skip(edit self, text: Str) -> Bool {
  if not (@line is some(line) and line == text.bytes) { return false }
  @advance()
  true
}

fn Reader.is_at(self, prefix: Str) -> Bool { @line is some(line) and line.starts_with(prefix) }

fn Reader.is_past_evidence(self) -> Bool { @is_at("region ") or @is_at("end") }

fn Reader.advance(edit self) {
  loop {
    @line_start = @input.position()
    @line = @input.read_line()
    @line_number += 1
    if not (@line is some(line) and line.is_empty()) { return }
  }
}

fn Reader.malformed(self, expected: Str) -> Malformed {
  Malformed { line_number: @line_number, expected }
}
