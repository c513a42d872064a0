// Draws layouts as `Heap.picture` draws their heaps, but eight bits at a time.
import ./bits { match_from, ones }
import ./heap { Heap }
import ./layout { Layout }
import ./packing { reach, stands_for }
import ./problem { Region }
import ./state_lines { lists, starts_line }

// Returns a line for each layout. It's quickest if they're sorted, since neighbors then differ only
// in their low 16 bits, and the rest of the picture is copied.
pub inline fn draw_lines(layouts: [Layout], region: Region) -> List<u8> {
  proved require every layout in layouts { fits(layout, region) }
  claim result.size == layouts.size * (region + 1) and starts_line(result, result.size)
  claim every state: Heap {
    lists(result, 0, result.size, region, state)
      == any layout in layouts { stands_for(layout, state) }
  }

  // Whole pieces are stored, so each line runs over into the place of the next.
  var text = List.filled(layouts.size * (region + 1) + room_to_draw, u8(0))
  edit room = text[..]
  var high_bits = u64.max_value(), high_picture = [u8(0); 64], at: Size = 0
  for n, layout in layouts {
    invariant at == n * (region + 1) and room.size == layouts.size * (region + 1) + room_to_draw
    invariant high_bits == u64.max_value()
      or draws(high_picture, high_bits, high_bits.count_ones() % 2, reach, 64)

    if layout >> 16 != high_bits {
      high_bits = layout >> 16
      high_picture = picture_of_end(high_bits)
    }

    spec before = room
    draw_line(edit room[at..at + room_to_draw], layout, high_picture, region)
    proof has_one_more_line(before, room, at, layouts[..n], layout, region)
    at += region + 1
  }

  spec whole = room
  text.truncate(at)
  proof state_lines.lists_same_part(text, 0, whole, at, region)
  text
}

// Drawing a line may store this many bytes: up to 16 for its low bits, and then `high_picture`.
const room_to_draw = 16 + 64

inline fn draw_line(edit line: [u8], layout: Layout, high_picture: [u8; 64], region: Region) {
  require line.size == room_to_draw
  proved require layout.count_ones() % 2 == 0
  proved require draws(high_picture, layout >> 16, (layout >> 16).count_ones() % 2, reach, 64)
  claim line.size == room_to_draw and line[region] == '\n' and draws(line, layout, 0, reach, region)

  first = piece_of(layout, 0)
  carry = u8.wrap(layout).count_ones() & 1
  second = piece_of(layout >> 8, carry)
  proof skips_bytes(layout)
  prove carry == u8.wrap(layout).count_ones() % 2 by bits
  prove carry == ones(layout, 8) % 2 and (layout >> 16).count_ones() % 2 == ones(layout, 16) % 2
  line.store_le64(0, first.symbols)
  spec one = line
  line.store_le64(first.size, second.symbols)
  spec two = line
  proof draws_more(one, two, layout, 0, 8, second.symbols.le_bytes(), layout >> 8, 8, 8, 64)
  prove first.size + second.size == place_of(layout, 0, 16)
  edit rest = line[first.size + second.size..]
  rest[..32].copy_from(high_picture[..32])
  if region > 32 { rest[32..64].copy_from(high_picture[32..]) }
  spec three = line
  proof draws_more(two, three, layout, 0, 16, high_picture, layout >> 16, reach, 64, region)
  line[region] = '\n'
  prove every bit in 0..reach { draws_bit(line, layout, 0, bit, region) } by {
    prove draws_bit(three, layout, 0, bit, region)
  }
}

// Draws a layout's last bits, and dots after them. An odd number of ones means that they begin
// inside a block.
fn picture_of_end(word: u64) -> [u8; 64] {
  claim draws(result, word, word.count_ones() % 2, reach, 64)

  var picture: [u8; 64] = ['.'; 64], rest = word, at = 0
  spec carry = word.count_ones() % 2
  spec var done = 0
  while rest != 0 {
    invariant 0 <= done <= 71 and match_from(word, done, rest, 0, 2 * reach)
    invariant at == place_of(word, carry, done)
      and rest.count_ones() % 2 == (ones(word, done) + carry) % 2
    invariant draws(picture, word, carry, done, 64)
      and every later in at..64 { picture[later] == '.' }

    piece = piece_of(rest, rest.count_ones() & 1)
    spec before = picture
    picture[at..at + piece.size].copy_from(piece.symbols.le_bytes()[..piece.size])
    proof draws_more(before, picture, word, carry, done, piece.symbols.le_bytes(), rest, 8, 8, 64)
    proof skips_bytes(rest)
    proof bits.ones_match(word, done, rest, 0, 8)
    proof bits.of_lowest_cleared(rest)
    prove has_bit(word, done + rest.trailing_zeros())
    prove match_from(word, done + 8, rest >> 8, 0, 2 * reach)
    at += piece.size
    rest >>= 8
    spec done += 8
  }

  prove every bit in 0..reach { draws_bit(picture, word, carry, bit, 64) } by {
    if bit >= done { bits.ones_grow(word, done, bit) }
  }

  picture
}

// Draws a word's low byte. The carry is 1 if that begins inside a block.
inline fn piece_of(word: u64, carry: Int) -> Piece {
  require 0 <= carry <= 1
  claim result.size == place_of(word, carry, 8)
    and draws(result.symbols.le_bytes(), word, carry, 8, 8)

  index = 256 * carry + Int(word & 0xff)
  piece = Piece { symbols: piece_symbols[index], size: piece_sizes[index] }
  proof bits.ones_are_counted(word)
  prove every bit in 0..8 { draws_bit(piece.symbols.le_bytes(), word, carry, bit, 8) }

  piece
}

data Piece { symbols: u64, size: Int where 0 <= it <= 8 }

// What each byte of a layout looks like, and then the same for one that begins inside a block. A
// proof can look inside a table of numbers, but not one of records.
const piece_symbols: [u64; 512] = {
  var all = [u64(0); 512]
  for index, edit symbols in all { symbols = piece_for(index).symbols }
  all
}

const piece_sizes: [u8; 512] = {
  var all = [u8(0); 512]
  for index, edit size in all { size = u8(piece_for(index).size) }
  all
}

fn piece_for(index: Int) -> Piece {
  var piece = Piece { symbols: 0, size: 0 }, is_inside = index >= 256
  for bit in 0..8 {
    is_one = (index >> bit) & 1 == 1
    if not (is_one and is_inside) {
      drawn: u8 = if is_one { '#' } else if is_inside { '=' } else { '.' }
      piece.symbols |= u64(drawn) << (8 * piece.size)
      piece.size += 1
    }

    is_inside = is_inside != is_one
  }

  piece
}

// The rest of this file has the words that the claims use, and their lemmas.

// The layout stands for a heap that's inside the region.
pub spec fn fits(layout: Layout, region: Region) -> Bool {
  layout.count_ones() % 2 == 0
    and any state: Heap { stands_for(layout, state) and state.used >> region == 0 }
}

spec fn has_lines(text: [u8], end: Int, layouts: [Layout], region: Region) -> Bool {
  starts_line(text, end) and every state: Heap {
    lists(text, 0, end, region, state) == any layout in layouts { stands_for(layout, state) }
  }
}

// Where the symbol for a bit goes.
spec fn place_of(word: u64, carry: Int, bit: Int) -> Int { bit - (ones(word, bit) + carry) / 2 }

// The text has the symbols for the word's bits up to `end`, as far as it goes before `limit`.
spec fn draws(text: [u8], word: u64, carry: Int, end: Int, limit: Int) -> Bool {
  every bit in 0..end { draws_bit(text, word, carry, bit, limit) }
}

spec fn draws_bit(text: [u8], word: u64, carry: Int, bit: Int, limit: Int) -> Bool {
  opaque

  is_inside = (ones(word, bit) + carry) % 2 == 1
  place = place_of(word, carry, bit)
  (has_bit(word, bit) and is_inside)
    or place >= limit
    or (0 <= place < text.size and text[place] == symbol(has_bit(word, bit), is_inside))
}

spec fn symbol(is_one: Bool, is_inside: Bool) -> u8 {
  if is_one { '#' } else if is_inside { '=' } else { '.' }
}

proof fn skips_bytes(word: u64) {
  claim match_from(word, 8, word >> 8, 0, 2 * reach)
    and match_from(word, 16, word >> 16, 0, 2 * reach)
  claim u8.wrap(word).count_ones() == ones(word, 8)
  claim (word >> 8).count_ones() == word.count_ones() - ones(word, 8)
  claim (word >> 16).count_ones() == word.count_ones() - ones(word, 16)

  prove every k in 0..64 {
    has_bit(word >> 8, k) == has_bit(word, k + 8)
      and has_bit(word >> 16, k) == has_bit(word, k + 16)
  } by bits

  prove u8.wrap(word).count_ones() == (word & ((u64(1) <<% 8) -% 1)).count_ones() by bits
}

proof fn places_rise(word: u64, carry: Int, lower: Int, higher: Int) {
  require 0 <= carry <= 1, 0 <= lower < higher

  spec is_closing = has_bit(word, lower) and (ones(word, lower) + carry) % 2 == 1
  claim 0 <= place_of(word, carry, lower)
    and place_of(word, carry, lower) + Int(not is_closing) <= place_of(word, carry, higher)

  decreases higher - lower

  if lower + 1 < higher { places_rise(word, carry, lower, higher - 1) }
}

// `after` has the picture of the word's first `done` bits, and then `part`, which is of the `rest`.
proof fn draws_more(
  before: [u8],
  after: [u8],
  word: u64,
  carry: Int,
  done: Int,
  part: [u8],
  rest: u64,
  more: Int,
  part_limit: Int,
  limit: Int,
) {
  require 0 <= carry <= 1, 0 <= done, 0 <= more, limit <= after.size, before.size == after.size

  spec at = place_of(word, carry, done)
  spec next_carry = (ones(word, done) + carry) % 2

  require draws(before, word, carry, done, limit),
    every k in 0..min(at, limit) { after[k] == before[k] }
  require match_from(word, done, rest, 0, more), draws(part, rest, next_carry, more, part_limit)
  require part_limit <= part.size, at >= 0
  require every k in at..min(at + place_of(rest, next_carry, more), limit) {
    k - at < part_limit and after[k] == part[k - at]
  }

  claim draws(after, word, carry, done + more, limit)

  prove every bit in 0..done + more { draws_bit(after, word, carry, bit, limit) } by {
    if bit < done {
      places_rise(word, carry, bit, done)
    } else {
      bits.ones_match(word, done, rest, 0, bit - done)
      places_rise(rest, next_carry, bit - done, more)
      prove place_of(word, carry, bit) == at + place_of(rest, next_carry, bit - done)
    }
  }
}

proof fn draws_heap(line: [u8], layout: Layout, state: Heap, region: Region) {
  require draws(line, layout, 0, reach, region), stands_for(layout, state), line.size >= region
  claim every address in 0..region { line[address] == state.symbol_at(address) } by {
    bit = packing.bit_of(layout, address)
    prove draws_bit(line, layout, 0, bit, region) and packing.shows(layout, bit, state)
  }
}

proof fn has_one_more_line(
  before: [u8],
  after: [u8],
  at: Int,
  done: [Layout],
  layout: Layout,
  region: Region,
) {
  require 0 <= at <= after.size - room_to_draw,
    before.size == after.size,
    before[..at] == after[..at]
  require has_lines(before, at, done, region), fits(layout, region)
  require after[at + region] == '\n', draws(after[at..at + room_to_draw], layout, 0, reach, region)
  claim has_lines(after, at + region + 1, done + [layout], region)

  state_lines.lists_same_part(after, 0, before, at, region)
  prove every found: Heap {
    if stands_for(layout, found) and found.used >> region == 0 {
      has_lines(after, at + region + 1, done + [layout], region)
    }
  } by {
    draws_heap(after[at..at + room_to_draw], layout, found, region)
    state_lines.lists_one_more(after, 0, at, region, found)
    prove every state: Heap {
      if stands_for(layout, state) { state == found }
    } by {
      packing.stands_for_one(layout, state, found)
    }

    prove every state: Heap {
      (any each in done + [layout] { stands_for(each, state) })
        == (state == found or any each in done { stands_for(each, state) })
    }
  }
}
