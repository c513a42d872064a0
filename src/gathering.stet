// Gathers a certificate's states into a set, quickly enough for hundreds of millions of them.
//
// A plain line is just a picture and LF. A run of those is read here, in bulk, and on all cores if
// it's a long run in a file. Any other line is left to reader.stet, which says what's allowed.
import cores
import ./heads { Heads }
import ./heap { Heap }
import ./input { Input }
import ./problem { ByteCount, Region }
import ./state_lines { room_to_scan }
import ./state_set { Batch, Pile, StateSet }

// A batch of states is about this much text.
pub const default_batch_bytes = 2 << 20

// A run of this many bytes is likely to go on, so the rest of it is worth reading on all cores.
pub fn long_run_bytes(batch_bytes: Int) -> Int { batch_bytes / 8 }

pub type Gatherer {
  region: Region,
  numbering: Heads,
  batch_bytes: Int,
  pile: Pile = Pile.new(),
  current: Receipted = Receipted {},
  order: Order,
}

data Receipted { batch: Batch = Batch.new(), receipts: List<u32> = [] }

// A set forgets the order of its states, and this is what it takes to get that back. A file can be
// read again from `start`, so batches are `kept` only for other input.
pub type Order { pub readonly start: Int, kept: List<Receipted> = [] }

pub fn Order.kept_states(take self, set: StateSet) -> List<Heap> {
  var states = List<Heap>()
  states.reserve(set.listed_count)
  for each in take @kept {
    for receipt in each.receipts { states.push(each.batch.heap_for(set.heads, receipt)) }
  }

  states
}

// The set begins at the input's current line.
pub fn Gatherer.new(
  edit input: Input,
  sizes: [ByteCount],
  region: Region,
  batch_bytes: Int,
) -> Gatherer {
  require batch_bytes >= room_to_scan

  numbering = Heads.new(sizes, heads.cut_for(region, most_states(edit input, region)))
  Gatherer { region, numbering, batch_bytes, order: Order { start: input.line_start } }
}

// It's only for choosing a cut, so it needn't be exact. No picture has an `e`, but the line after a
// set begins with "region" or "end". If there's none in sight, the set may fill the input.
fn most_states(edit input: Input, region: Region) -> Int {
  input.read_ahead(1 << 16)
  bytes = input.ahead().find('e') else input.size() else Int.max_value()
  bytes / (region + 1)
}

pub fn Gatherer.add(edit self, state: Heap) {
  @current.receipts.push(u32(@current.batch.add(@numbering, state)))
}

// Takes the run of plain lines that follows the current line out of the input.
pub fn Gatherer.add_plain_lines(edit self, edit input: Input) {
  var run_bytes = 0
  loop {
    if @current.batch.count * @line_bytes() >= @batch_bytes { @end_batch(input) }
    count = @scan_ahead(edit input)
    if count == 0 { return }
    run_bytes += count * @line_bytes()
    if run_bytes >= long_run_bytes(@batch_bytes) and input.file is not none {
      @read_on_all_cores(edit input)
      run_bytes = 0
    }
  }
}

pub fn Gatherer.finish(take self, input: Input) -> (StateSet, Order) {
  @end_batch(input)
  Gatherer { pile, numbering, order, .. } = take self
  (pile.into_set(numbering), order)
}

fn Gatherer.line_bytes(self) -> Int { @region + 1 }

fn Gatherer.end_batch(edit self, input: Input) {
  full = replace(edit @current, Receipted {})
  @pile.add(full.batch)
  if input.file is none { @order.kept.push(full) }
}

// Takes the plain lines that the input already has in memory, and returns how many there were.
fn Gatherer.scan_ahead(edit self, edit input: Input) -> Int {
  input.read_ahead(room_to_scan)
  count = state_lines.scan(input.ahead(), @region, @numbering, edit @current.batch, receipt => {
    @current.receipts.push(u32(receipt))
  })

  input.drop_lines(count, @line_bytes())
  count
}

data Progress { pile: Pile, line_count: Int = 0, is_unbroken: Bool = true }

// Goes as far as the lines are plain. They all have one length, so each core knows where its own
// begin, and what lies beyond the first odd line is thrown away. Each round is twice as long as the
// last, which keeps that waste in proportion.
fn Gatherer.read_on_all_cores(edit self, edit input: Input) {
  file = input.file else panic("only a file is read on all cores")
  (start, end) = input.rest()
  line_bytes = @line_bytes()
  lines = @batch_bytes / line_bytes
  var progress = Progress { pile: replace(edit @pile, Pile.new()) }, batch_count = 4
  while progress.is_unbroken {
    offsets =
      List.filled_by(batch_count, n => start + (progress.line_count + n * lines) * line_bytes)
    progress = cores.fold(
      offsets,
      :in_order,
      progress,
      offset => state_lines.read_batch(
        file,
        offset,
        min(offset + lines * line_bytes, end),
        @region,
        @numbering,
      ),
      (edit so_far, take batch) => {
        if not so_far.is_unbroken { return }
        so_far.pile.add(batch)
        so_far.line_count += batch.count
        so_far.is_unbroken = batch.count == lines
      },
    )

    batch_count *= 2
  }

  input.seek_past_lines(progress.line_count, line_bytes)
  @pile = take progress.pile
}
