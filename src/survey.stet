// Everything that the program finds out about a layout.
import ./dough { Dough }
import ./layout { Layout }
import ./production { Production }
import ./spacing

// The ones about a piece hold its position in the layout.
pub type Trouble =
  | overlap(Size)
  | too_close(Size)
  | near_side(Size)
  | loose_scrap(area: Size)
  | thin_strand(width_squared: Size)

pub data Problem { trouble: Trouble, x: Int, y: Int }

// `is_misplaced` says, for each piece, whether it breaks the spacing.
pub data Survey {
  dough: Dough,
  production: Production,
  is_misplaced: List<Bool>,
  problems: List<Problem>,
}

pub fn of(layout: Layout) -> Survey {
  roller = layout.roller
  cutters = layout.cutters()
  is_crowded = spacing.find_crowded(cutters, roller.circumference, roller.gap)
  is_overlapped = spacing.find_crowded(cutters, roller.circumference, 0)

  var problems = List<Problem>(), is_misplaced = List<Bool>()
  for index, piece in layout.pieces {
    is_near_side = cutters[index].margin(roller) < roller.gap
    is_misplaced.push(is_crowded[index] or is_near_side)
    if is_crowded[index] {
      trouble: Trouble = if is_overlapped[index] { :overlap(index) } else { :too_close(index) }
      problems.push(Problem { trouble, x: piece.x, y: piece.y })
    }

    if is_near_side {
      problems.push(Problem { trouble: :near_side(index), x: piece.x, y: piece.y })
    }
  }

  found = dough.examine(roller, cutters)
  for scrap in found.loose_scraps {
    problems.push(at_square(:loose_scrap(scrap.area), scrap.first, roller.width))
  }

  for strand in found.strands {
    problems.push(at_square(:thin_strand(strand.width_squared), strand.narrowest, roller.width))
  }

  Survey { dough: found, production: production.of(layout), is_misplaced, problems }
}

fn at_square(trouble: Trouble, square: Size, width: Size) -> Problem {
  Problem { trouble, x: square % width, y: square / width }
}

pub fn Survey.misplaced_count(self) -> Size { @is_misplaced.count(is_misplaced => is_misplaced) }

// Returns whether the layout can be made as it is, with its scrap lifting off whole.
pub fn Survey.is_sound(self) -> Bool { @problems.is_empty() and @dough.ribbon_count <= 1 }
