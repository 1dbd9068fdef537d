// How the drawing of a long plan is carried on over several rows. Lengths are in centimetres.
import ./area { Area }
import ./layout { Layout }
import ./panel { Piece }

// A longer row would be a ribbon, and a shorter one of the widest cloth wouldn't fit on a page.
const shortest_row = 400
const longest_row = 1500

// A row has at least this many pixels on a desktop screen or on paper, and a mark needs these.
const row_pixels = 480
const mark_height_pixels = 16
const letter_pixels = 8

pub type RowLength = Int where shortest_row <= it <= longest_row

// How much cloth a row stands for, in a drawing of `span` centimetres. It depends on the pieces
// that are required, and not on where they lie, so two plans for one job get the same scale.
pub fn row_length_for(span: Int, bolt: Layout) -> RowLength {
  readable = bolt.required.map(longest_readable_row).min() else longest_row

  // A short plan is enlarged to fill its row, until that's a quarter as tall as it's long.
  min(readable, max(span, 4 * bolt.cloth.width)).clamp(shortest_row, longest_row)
}

// This is in whole metres. A break may halve the piece, so its mark has to fit in half its length.
fn longest_readable_row(piece: Piece) -> Int {
  by_width = piece.shape.width * row_pixels / mark_height_pixels
  by_length = piece.shape.length * row_pixels / (2 * piece.mark().size * letter_pixels)
  min(by_width, by_length) / 100 * 100
}

// The part of some cloth that each row shows.
pub fn rows_of(length: Size, width: Int, row_length: RowLength) -> List<Area> {
  // They run from one end to the other, and nothing is skipped or shown twice.
  claim if length == 0 {
    result.is_empty()
  } else {
    result.size > 0 and result[0].along == 0 and result[result.size - 1].end() == length
  }

  claim every i in 1..result.size { result[i].along == result[i - 1].end() }
  claim every row in result {
    0 < row.length <= row_length and row.across == 0 and row.width == width
  }

  List.filled_by(length.ceil_div(row_length), i => Area {
    along: i * row_length,
    across: 0,
    length: min(row_length, length - i * row_length),
    width,
  })
}
