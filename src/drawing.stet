// Draws layouts as `Heap.picture` draws their heaps, but eight bits at a time.
import ./layout { Layout }
import ./problem { Region }

// Returns a line for each layout. It's quickest if they're sorted, since neighbors then differ only
// in their low 16 bits, and the rest of the picture is copied.
pub inline fn draw_lines(layouts: [Layout], region: Region) -> List<u8> {
  width = region + 1

  // Whole pieces are stored, so each line runs over into the place of the next.
  var text = List.filled(layouts.size * width + line_room, u8(0))
  edit room = text[..]
  var high_bits = u64.max_value(), high_picture = [u8(0); 64]
  for n, layout in layouts {
    if layout >> 16 != high_bits {
      high_bits = layout >> 16
      high_picture = picture_of_end(high_bits)
    }

    edit line = room[n * width..][..line_room]
    first = pieces[Int(layout & 0xff)]
    second = pieces[256 * (u8.wrap(layout).count_ones() & 1) + Int((layout >> 8) & 0xff)]
    line.store_le64(0, first.symbols)
    line.store_le64(first.size, second.symbols)
    edit rest = line[first.size + second.size..]
    rest[..32].copy_from(high_picture[..32])
    if region > 32 { rest[32..64].copy_from(high_picture[32..]) }
    line[region] = '\n'
  }

  text.truncate(layouts.size * width)
  text
}

const line_room = 16 + 64

// Draws a layout's last bits, and dots after them. An odd number of ones means that they begin
// inside a block.
fn picture_of_end(bits: u64) -> [u8; 64] {
  var picture: [u8; 64] = ['.'; 64], rest = bits, at = 0
  while rest != 0 {
    piece = pieces[256 * (rest.count_ones() & 1) + Int(rest & 0xff)]
    picture[at..at + piece.size].copy_from(piece.symbols.le_bytes()[..piece.size])
    at += piece.size
    rest >>= 8
  }

  picture
}

data Piece { symbols: u64, size: Int where 0 <= it <= 8 }

// What each byte of a layout looks like, and then the same for one that begins inside a block.
const pieces: [Piece; 512] = {
  var all = [Piece { symbols: 0, size: 0 }; 512]
  for index, edit piece in all {
    var is_inside = index >= 256
    for bit in 0..8 {
      is_one = (index >> bit) & 1 == 1
      if not (is_one and is_inside) {
        symbol: u8 = if is_one { '#' } else if is_inside { '=' } else { '.' }
        piece.symbols |= u64(symbol) << (8 * piece.size)
        piece.size += 1
      }

      is_inside = is_inside != is_one
    }
  }

  all
}
