// The question that's asked. The search and the checker share these types, and none of their logic.

// The size of a region. A layout has to fit in a 64-bit word, with a bit to spare.
pub const max_region = 63
pub type Region = Int where 1 <= it <= max_region

pub type ByteCount = Int where it >= 1

// A gap is a run of free bytes that can't be extended. A policy chooses among the gaps that are
// large enough, and the block goes at the start of that gap. The lowest address wins a tie.
pub table Policy | word: Str {
  first_fit      | "first-fit"  // the lowest gap
  best_fit       | "best-fit"   // the smallest gap
  worst_fit      | "worst-fit"  // the largest gap
}

// The ideal allocator follows no policy, and may put a block wherever it fits.
pub type Allocator = follows(Policy) | ideal

// Its name in a certificate or a summary.
pub fn Allocator.word(self) -> Text {
  match self {
    :follows(policy) => policy.word
    :ideal => "ideal"
  }
}

pub fn parse_allocator(word: Str) -> Allocator? {
  if word == Allocator.ideal.word() { return :ideal }
  :follows(try Policy.all.first_where(policy => policy.word == word))
}

// A program may ask for any of the sizes, as long as its live bytes stay within the ceiling. It may
// free any of its blocks at any time.
pub data Workload { sizes: List<ByteCount>, ceiling: ByteCount }

// What a certificate answers: in which regions can this allocator serve this workload?
pub data Question { workload: Workload, allocator: Allocator }

pub type Difference = policy | ceiling | sizes

// Returns none if evidence for one question is evidence for the other, however their sizes are
// listed.
pub fn Question.difference_from(self, other: Question) -> Difference? {
  claim (result is none) == is_same_question(self, other)

  if @allocator != other.allocator { return :policy }
  if @workload.ceiling != other.workload.ceiling { return :ceiling }
  if @workload.usable_sizes() != other.workload.usable_sizes() { return :sizes }
  none
}

pub spec fn is_same_question(a: Question, b: Question) -> Bool {
  a.allocator == b.allocator and is_same_workload(a.workload, b.workload)
}

pub spec fn is_same_workload(a: Workload, b: Workload) -> Bool {
  a.ceiling == b.ceiling and every size: ByteCount {
    if size <= a.ceiling { a.sizes.has(size) == b.sizes.has(size) }
  }
}

// A size above the ceiling can never be asked for.
fn Workload.usable_sizes(self) -> Set<ByteCount> { Set.of(@sizes.filter(size => size <= @ceiling)) }

pub fn sizes_text(sizes: [ByteCount]) -> Text { sizes.map(size => "{size}").join(",") }

// Reads sizes that are separated by commas.
pub fn parse_sizes(text: Str) -> List<ByteCount>? {
  var sizes = List<ByteCount>()
  for digits in text.split(',') { sizes.push(try ByteCount.of(try digits.parse_digits(10))) }
  sizes
}

// A block is freed by the address of its first byte.
pub type Move = allocate(size: ByteCount) | free(address: Int)

pub fn move_text(move: Move) -> Text {
  match move {
    :allocate(size) => "allocate {size}"
    :free(address) => "free at {address}"
  }
}

// What a plan says to do from a heap: a move that's served, or a request that fits nowhere.
pub type Action = then(Move) | cannot(size: ByteCount)

pub fn Action.move(self) -> Move {
  match self {
    :then(move) => move
    :cannot(size) => :allocate(size)
  }
}

pub fn action_text(action: Action) -> Text {
  match action {
    :then(move) => "then {move_text(move)}"
    :cannot(size) => "cannot allocate {size}"
  }
}
