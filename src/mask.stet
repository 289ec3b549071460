// A set of squares on the roller's surface, such as its scrap.
import ./cutter { Cutter }
import ./roller { Length, Roller, max_length }

// Squares are numbered row by row, so the one at (x, y) is `y * width + x`.
pub type Square = Int where 0 <= it < max_length * max_length

pub data Mask { width: Length, circumference: Length, squares: List<Bool> }
  where squares.size == width * circumference

// Returns the squares that no cutter cuts.
pub fn scrap_of(roller: Roller, cutters: [Cutter]) -> Mask {
  require every cutter in cutters { cutter.right() <= roller.width }

  var squares = List.filled(roller.width * roller.circumference, true)
  for cutter in cutters {
    for y, row in cutter.stamp.rows {
      start = roller.wrap(cutter.top + y) * roller.width + cutter.left
      for span in row {
        for square in start + span.start..start + span.end { squares[square] = false }
      }
    }
  }

  Mask { width: roller.width, circumference: roller.circumference, squares }
}
