// A set of squares on the roller's surface, such as its scrap.
import ./cutter { Cutter }
import ./roller { Length, Roller, max_length }
import ./stamp { Span }

// Squares are numbered row by row, so the one at (x, y) is `y * width + x`.
pub type Square = Int where 0 <= it < max_length * max_length

pub data Mask { width: Length, circumference: Length, squares: List<Bool> }
  where squares.size == width * circumference

// The span in row `y` of the cutter's stamp takes this square of the roller.
pub spec fn span_cuts(roller: Roller, cutter: Cutter, y: Int, span: Span, square: Int) -> Bool {
  start = (cutter.top + y).floor_mod(roller.circumference) * roller.width + cutter.left
  start + span.start <= square < start + span.end
}

pub spec fn cuts(roller: Roller, cutter: Cutter, square: Int) -> Bool {
  any y in 0..cutter.stamp.rows.size {
    any span in cutter.stamp.rows[y] { span_cuts(roller, cutter, y, span, square) }
  }
}

pub spec fn uncut(roller: Roller, cutters: [Cutter]) -> Mask {
  squares = range_list(0, roller.width * roller.circumference)
    .map(square => not any cutter in cutters { cuts(roller, cutter, square) })
  Mask { width: roller.width, circumference: roller.circumference, squares }
}

// Returns the squares that no cutter cuts.
pub fn scrap_of(roller: Roller, cutters: [Cutter]) -> Mask {
  proved require every cutter in cutters { cutter.right() <= roller.width }
  claim result == uncut(roller, cutters)

  var squares = List.filled(roller.width * roller.circumference, true)
  for cutter in cutters { cut_out(roller, cutter, edit squares) }

  Mask { width: roller.width, circumference: roller.circumference, squares }
}

fn cut_out(roller: Roller, cutter: Cutter, edit squares: [Bool]) {
  claim every square, is_scrap in squares {
    is_scrap == ((old squares)[square] and not cuts(roller, cutter, square))
  }

  for y, row in cutter.stamp.rows {
    cut_out_row(roller.wrap(cutter.top + y) * roller.width + cutter.left, row, edit squares)
  }
}

fn cut_out_row(start: Size, row: [Span], edit squares: [Bool]) {
  claim every square, is_scrap in squares {
    is_scrap
      == ((old squares)[square]
        and not any span in row { start + span.start <= square < start + span.end })
  }

  for span in row {
    for square in start + span.start..start + span.end { squares[square] = false }
  }
}
