// Everything that the program finds out about a layout.
import ./cutter { Cutter }
import ./dough { Dough }
import ./layout { Layout }
import ./mask
import ./packs { Packs }
import ./production { Load, Production }
import ./regions { Region }
import ./roller { Length, Roller }
import ./spacing

// The ones about a piece hold its position in the layout.
pub type Trouble =
  | overloaded_lane(lane: Size, excess: Size)
  | overlap(Size)
  | too_close(Size)
  | near_side(Size)
  | loose_scrap(area: Size)
  | thin_strand(width_squared: Size)
  | separate_ribbon(area: Size)

pub data Problem { trouble: Trouble, x: Int, y: Int }

// `is_misplaced` says, for each piece, whether it breaks the spacing.
pub data Survey {
  dough: Dough,
  production: Production,
  packs: Packs?,
  is_misplaced: List<Bool>,
  problems: List<Problem>,
}

spec fn breaks_spacing(roller: Roller, cutters: [Cutter], index: Int) -> Bool {
  cutters.get(index) is some(own)
    and (spacing.is_crowded(cutters, index, roller.circumference, roller.gap)
      or cutter.is_near_a_side(own, roller, roller.gap))
}

// Every cut keeps the gap, and the scrap lifts off in one piece.
pub spec fn can_be_made(roller: Roller, cutters: [Cutter]) -> Bool {
  dough.lifts_off_whole(mask.uncut(roller, cutters), roller.strand)
    and every index in 0..cutters.size { not breaks_spacing(roller, cutters, index) }
}

pub spec fn can_be_baked(layout: Layout) -> Bool {
  every lane in 0..layout.roller.lanes { not production.is_over_limit(layout, lane) }
}

// The list has a problem for each lane that's over the limit, from left to right, and no other.
spec fn are_lane_problems(problems: [Problem], layout: Layout) -> Bool {
  roller = layout.roller
  over = range_list(0, roller.lanes).filter(lane => production.is_over_limit(layout, lane))
  problems.size == over.size and every index, problem in problems {
    problem.trouble is :overloaded_lane(lane, excess)
      and lane == over[index]
      and excess == production.lane_area(layout, layout.pieces, lane) - 100 * roller.lane_limit
      and problem.x * roller.lanes <= lane * roller.width < (problem.x + 1) * roller.lanes
      and problem.y == 0
  }
}

spec fn problems_with(layout: Layout, cutters: [Cutter], index: Int) -> List<Problem> {
  if not 0 <= index < min(layout.pieces.size, cutters.size) { return [] }
  (roller, x, y) = (layout.roller, layout.pieces[index].x, layout.pieces[index].y)
  var found = List<Problem>()
  if spacing.is_crowded(cutters, index, roller.circumference, 0) {
    found.push(Problem { trouble: :overlap(index), x, y })
  } else if spacing.is_crowded(cutters, index, roller.circumference, roller.gap) {
    found.push(Problem { trouble: :too_close(index), x, y })
  }

  if cutter.is_near_a_side(cutters[index], roller, roller.gap) {
    found.push(Problem { trouble: :near_side(index), x, y })
  }

  found
}

spec fn piece_problems(layout: Layout, cutters: [Cutter], count: Int) -> List<Problem> {
  range_list(0, count).flat_map(index => problems_with(layout, cutters, index))
}

// Another ribbon is larger, or is as large and further left.
spec fn is_lesser(ribbon: Region, ribbons: [Region]) -> Bool {
  any other in ribbons {
    other.area > ribbon.area or (other.area == ribbon.area and other.first < ribbon.first)
  }
}

pub fn of(layout: Layout) -> Survey {
  claim dough.is_dough_of(
    result.dough,
    mask.uncut(layout.roller, layout.cutters()),
    layout.roller.strand,
  )
  claim result.production == production.of(layout)
  claim result.packs == packs.of(layout)

  // The wraparound is like anywhere else for this, as `spacing.rolling_changes_nothing` shows.
  claim result.is_misplaced.size == layout.pieces.size
  claim every index, is_misplaced in result.is_misplaced {
    is_misplaced == breaks_spacing(layout.roller, layout.cutters(), index)
  }

  // Each problem is listed once, at its place, and nothing else is.
  claim result.problems
    == lane_problems(layout, result.production.lanes)
      + piece_problems(layout, layout.cutters(), layout.pieces.size)
      + result.dough.loose_scraps.map(
        scrap => at_square(:loose_scrap(scrap.area), scrap.first, layout.roller.width)
      )
      + result.dough.strands.map(
        strand => at_square(
          :thin_strand(strand.width_squared),
          strand.narrowest,
          layout.roller.width,
        )
      )
      + result.dough.ribbons
        .filter(ribbon => is_lesser(ribbon, result.dough.ribbons))
        .map(ribbon => at_square(:separate_ribbon(ribbon.area), ribbon.first, layout.roller.width))

  // A layout is sound exactly when it has no problem, so whatever is wrong, there's one to go to.
  claim result.problems.is_empty()
    == (can_be_made(layout.roller, layout.cutters()) and can_be_baked(layout))

  roller = layout.roller
  cutters = layout.cutters()
  is_crowded = spacing.find_crowded(cutters, roller.circumference, roller.gap)
  is_overlapped = spacing.find_crowded(cutters, roller.circumference, 0)

  made = production.of(layout)
  overloads = lane_problems(layout, made.lanes)

  var problems = copy overloads, is_misplaced = List<Bool>()
  for index, piece in layout.pieces {
    invariant problems == overloads + piece_problems(layout, cutters, index)
      and is_misplaced.size == index
    invariant problems.is_empty()
      == (overloads.is_empty()
        and every done in 0..index { not breaks_spacing(roller, cutters, done) })

    proof spacing.overlapping_is_crowded(cutters, index, roller.circumference, roller.gap)
    is_near_side = cutters[index].margin(roller) < roller.gap
    is_misplaced.push(is_crowded[index] or is_near_side)
    if is_crowded[index] {
      trouble: Trouble = if is_overlapped[index] { :overlap(index) } else { :too_close(index) }
      problems.push(Problem { trouble, x: piece.x, y: piece.y })
    }

    if is_near_side {
      problems.push(Problem { trouble: :near_side(index), x: piece.x, y: piece.y })
    }
  }

  found = dough.examine(roller, cutters)
  for scrap in found.loose_scraps {
    problems.push(at_square(:loose_scrap(scrap.area), scrap.first, roller.width))
  }

  for strand in found.strands {
    problems.push(at_square(:thin_strand(strand.width_squared), strand.narrowest, roller.width))
  }

  for ribbon in all_but_largest(found.ribbons) {
    problems.push(at_square(:separate_ribbon(ribbon.area), ribbon.first, roller.width))
  }

  Survey { dough: found, production: made, packs: packs.of(layout), is_misplaced, problems }
}

fn lane_problems(layout: Layout, lanes: [Load]) -> List<Problem> {
  proved require production.are_lanes_of(lanes, layout, layout.pieces)
  claim are_lane_problems(result, layout)
  claim result.is_empty() == can_be_baked(layout)

  roller = layout.roller
  var problems = List<Problem>()
  for lane, load in lanes {
    excess = roller.overload(load.area) else continue
    left_edge = lane * roller.width / roller.lanes
    problems.push(Problem { trouble: :overloaded_lane(lane, excess), x: left_edge, y: 0 })
  }

  problems
}

fn all_but_largest(ribbons: [Region]) -> List<Region> {
  proved require regions.is_by_first_square(ribbons)
  claim result == ribbons.filter(ribbon => is_lesser(ribbon, ribbons))
  claim result.is_empty() == (ribbons.size <= 1)

  largest = ribbons.max_by(ribbon => (ribbon.area, -ribbon.first)) else return []
  ribbons.filter(ribbon => ribbon.first != largest.first)
}

fn at_square(trouble: Trouble, square: Size, width: Length) -> Problem {
  claim result.trouble == trouble
    and 0 <= result.x < width
    and result.y * width + result.x == square

  Problem { trouble, x: square % width, y: square / width }
}

pub fn Survey.misplaced_count(self) -> Size { @is_misplaced.count(is_misplaced => is_misplaced) }

// Returns whether the layout can be made and baked as it is, with its scrap lifting off whole.
pub fn Survey.is_sound(self) -> Bool { @problems.is_empty() }
