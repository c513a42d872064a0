// The checker cuts a heap at an address. The blocks that lie wholly below the cut are its head, and
// the others are its tail. Every head that could be drawn has a number, whatever its blocks' sizes.
import ./heap { Heap }
import ./problem { ByteCount, Region }

pub const max_cut = 12

// Heads are numbered in groups of 64, and those of a group have the same number of blocks.
pub const group_size = 64

// The heads that a program could make come first, in order of live bytes, so that a tail's heads
// are usually a short and dense run of numbers. A number that's left over has the empty head.
pub type Heads {
  pub readonly cut: Int where 0 <= it <= max_cut,
  pub readonly heaps: List<Heap>,
  numbers: List<u32>,  // by `code_of`
}

// A higher cut makes a large set smaller and quicker to check, but takes longer to set up.
pub fn cut_for(region: Region, state_count: Int) -> Int {
  var cut = 0, worthwhile = 32
  while cut < min(region, max_cut) and worthwhile * 13 / 5 <= state_count {
    cut += 1
    worthwhile = worthwhile * 13 / 5  // There are this many times as many heads.
  }

  cut
}

pub fn Heads.new(sizes: [ByteCount], cut: Int) -> Heads {
  require 0 <= cut <= max_cut

  // The second half is for the heads that have a block of some other size.
  half = (cut + 1) * (cut + 1)
  var classes = List.filled(2 * half, List<Heap>())
  is_listed = List.filled_by(cut + 1, size => size > 0 and sizes.has(size))
  each_head(heap.empty, 0, cut, is_listed, false, (head, is_foreign) => {
    classes[Int(is_foreign) * half + head.live_bytes() * (cut + 1) + head.starts.count_ones()].push(
      head
    )
  })

  var heaps = List<Heap>(), numbers = List.filled(3.pow(cut), u32.max_value())
  heaps.reserve(classes.sum(class => class.size.round_up(group_size)))
  for class in classes {
    for index, head in class { numbers[code_of(head)] = u32(heaps.size + index) }
    heaps.extend(class)
    heaps.grow_to(heaps.size.round_up(group_size), heap.empty)
  }

  Heads { cut, heaps, numbers }
}

// Visits each head that's made by adding blocks to `upper` below the `taken` bytes at its top.
// Heads that differ only in their lowest bytes come together, as they do in a certificate.
fn each_head(
  upper: Heap,
  taken: Int,
  cut: Int,
  is_listed: [Bool],
  is_foreign: Bool,
  visit: fn(Heap, Bool),
) {
  visit(upper, is_foreign)
  for end in 1..=cut - taken {
    for size in 1..=end {
      start = end - size
      each_head(
        upper.with_block(start, size),
        cut - start,
        cut,
        is_listed,
        is_foreign or not is_listed[size],
        visit,
      )
    }
  }
}

// Returns the number of a heap's head, and its tail.
pub inline fn Heads.split(self, state: Heap) -> (Int, Heap) {
  // The head ends at the last address, up to the cut, that doesn't continue a block.
  boundaries = (~state.used | state.starts) & ((u64(2) << @cut) - 1)
  below = u64.max_value() >> 1 >> (boundaries | 1).leading_zeros()
  head = Heap { used: state.used & below, starts: state.starts & below }
  (@number_of(head), Heap { used: state.used & ~below, starts: state.starts & ~below })
}

pub inline fn Heads.number_of(self, head: Heap) -> Int { @numbers[code_of(head)] }

// Reads a head as a number in base 3, with a digit for each byte.
inline fn code_of(head: Heap) -> Int {
  Int(in_base_3[Int(head.used % (1 << max_cut))]) + in_base_3[Int(head.starts % (1 << max_cut))]
}

const in_base_3: [u32; 1 << max_cut] = {
  var values = [u32(0); 1 << max_cut]
  for bits in 1..1 << max_cut { values[bits] = 3 * values[bits / 2] + u32(bits % 2) }
  values
}
