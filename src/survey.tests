// A plain model of the survey, from the rules in README.md and NOTES.md. It starts from the shapes'
// pictures, and works a square at a time on the endless sheet. Strands have their own model, which
// is taken as given here.
import ./dough { Fate }
import ./layout { Piece }
import ./mask { Mask }
import ./production { Load }
import ./roller { Roller }
import ./samples { assorted, scattered }
import ./strands

type Point = (Int, Int)

// Returns the squares that a piece cuts in one turn.
fn cut_by(layout: Layout, piece: Piece) -> List<Point> {
  picture = layout.shapes[piece.shape].stamp().picture()
  var points = List<Point>(), width = picture[0].size, height = picture.size
  for y, row in picture {
    for x, square in row.bytes {
      if square != '#' { continue }
      points.push((if piece.orientation.is_mirrored { width - 1 - x } else { x }, y))
    }
  }

  for _ in 0..piece.orientation.quarter_turns {
    points = points.map(((x, y)) => (height - 1 - y, x))
    (width, height) = (height, width)
  }

  points.map(((x, y)) => (piece.x - width / 2 + x, piece.y - height / 2 + y))
}

fn square_under(roller: Roller, point: Point) -> Int {
  point.1.floor_mod(roller.circumference) * roller.width + point.0
}

// Returns whether a square of one cut is under the gap from a square of another, in any turn.
fn is_near_another(cuts: [List<Point>], index: Size, circumference: Int, gap: Int) -> Bool {
  turns = 2 + 16 / circumference  // No sample is over 10 mm long, and no gap is over 3 mm.
  for other, points in cuts {
    for turn in -turns..=turns {
      if other == index and turn == 0 { continue }
      is_near = cuts[index].any(a => points.any(b => {
        (across, along) = ((a.0 - b.0).abs(), (a.1 - b.1 - turn * circumference).abs())
        across + along == 0 or max(across - 1, 0).pow(2) + max(along - 1, 0).pow(2) < gap * gap
      }))

      if is_near { return true }
    }
  }

  false
}

fn spacing_problems(layout: Layout, cuts: [List<Point>]) -> List<Problem> {
  Roller { width, circumference, gap, .. } = layout.roller
  var problems = List<Problem>()
  for index, piece in layout.pieces {
    var troubles = List<Trouble>()
    if is_near_another(cuts, index, circumference, 0) {
      troubles.push(:overlap(index))
    } else if is_near_another(cuts, index, circumference, gap) {
      troubles.push(:too_close(index))
    }

    if cuts[index].any(((x, _)) => x < gap or x >= width - gap) { troubles.push(:near_side(index)) }
    problems.append(troubles.map(trouble => Problem { trouble, x: piece.x, y: piece.y }))
  }

  problems
}

// `squares` begins with the one that's first on the roller.
data Scrap { squares: List<Int>, goes_on: Bool }

fn scraps_in(roller: Roller, is_scrap: [Bool]) -> List<Scrap> {
  var scraps = List<Scrap>(), seen = Map<Int, Point>()
  for first in 0..is_scrap.size {
    var scrap = Scrap { squares: [], goes_on: false }
    var waiting: List<Point> = [(first % roller.width, first / roller.width)]
    if seen.has(first) or not is_scrap[first] { continue }
    while waiting.pop() is some(point) {
      (x, y) = point
      square = square_under(roller, point)
      if x < 0 or x >= roller.width or not is_scrap[square] { continue }
      if seen.get(square) is some(earlier) {
        if earlier != point { scrap.goes_on = true }
        continue
      }

      seen[square] = point
      scrap.squares.push(square)
      waiting.extend([(x - 1, y), (x + 1, y), (x, y - 1), (x, y + 1)])
    }

    scraps.push(scrap)
  }

  scraps
}

fn ribbon_problems(roller: Roller, ribbons: [Scrap]) -> List<Problem> {
  var found = ribbons.map(ribbon => {
    x = ribbon.squares.filter(square => square < roller.width).min() else panic("it's in row 0")
    (x, ribbon.squares.size)
  })

  found.sort()
  most = found.map(((_, area)) => area).max()
  if found.find_where(((_, area)) => area == most) is some(largest) { _ = found.remove(largest) }
  found.map(((x, area)) => Problem { trouble: :separate_ribbon(area), x, y: 0 })
}

fn loads(count: Size, cuts: [List<Point>], place_of: fn(Size) -> Size) -> List<Load> {
  var all = List.filled(count, Load {})
  for index, points in cuts {
    edit load = all[place_of(index)]
    load = Load { count: load.count + 1, area: load.area + points.size }
  }

  all
}

fn overloads(roller: Roller, lanes: [Load]) -> List<Problem> {
  var problems = List<Problem>()
  for lane, load in lanes {
    excess = load.area - roller.lane_limit * 10 * 10
    if roller.lane_limit == 0 or excess <= 0 { continue }
    var x = 0
    while (x + 1) * roller.lanes <= lane * roller.width { x += 1 }
    problems.push(Problem { trouble: :overloaded_lane(lane, excess), x, y: 0 })
  }

  problems
}

// Boxes the pieces up a pack at a time, until something runs out.
fn boxed_up(layout: Layout) -> Packs? {
  if layout.pack.sum() == 0 { return none }
  var left = layout.pieces.map(piece => piece.shape), whole = 0
  loop {
    spare: List<Size> =
      List.filled_by(layout.shapes.size, shape => left.count(each => each == shape))
    for shape, per_pack in layout.pack {
      for _ in 0..per_pack {
        _ = left.remove(left.find(shape) else return Packs { whole, spare })
      }
    }

    whole += 1
  }
}

test "it agrees with a plain model" (seed: u64) {
  layout = each(scattered(seed), assorted(seed))
  (roller, found) = (layout.roller, of(layout))
  cuts = layout.pieces.map(piece => cut_by(layout, piece))

  expect found.production.mix
    == loads(layout.shapes.size, cuts, index => layout.pieces[index].shape)
  expect found.production.lanes == loads(roller.lanes, cuts, index => {
    // This many lines between lanes are at the centre of area, or left of it.
    middles = cuts[index].sum(((x, _)) => 2 * x + 1)
    List
      .filled_by(roller.lanes - 1, lane => (lane + 1) * roller.width)
      .count(line => line * 2 * cuts[index].size <= middles * roller.lanes)
  })

  expect found.packs == boxed_up(layout)

  var problems = overloads(roller, found.production.lanes) + spacing_problems(layout, cuts)
  expect found.is_misplaced == List.filled_by(cuts.size, index => problems.any(problem => {
    problem.trouble is :overlap(piece) | :too_close(piece) | :near_side(piece) and piece == index
  }))

  // Each square is taken to be the worst that it could be, until it's found to be better.
  var fates = List.filled(roller.width * roller.circumference, Fate.loose)
  for point in cuts.flat_map(points => points) { fates[square_under(roller, point)] = :product }
  scraps = scraps_in(roller, fates.map(fate => fate == :loose))
  for scrap in scraps {
    if scrap.goes_on {
      for square in scrap.squares { fates[square] = :hanging }
    } else {
      (x, y) = (scrap.squares[0] % roller.width, scrap.squares[0] / roller.width)
      problems.push(Problem { trouble: :loose_scrap(scrap.squares.size), x, y })
    }
  }

  is_web = fates.map(fate => fate == :hanging)
  web = Mask { width: roller.width, circumference: roller.circumference, squares: is_web }
  thin = strands.find(web, roller.strand)
  for square, is_thin in thin.mask.squares {
    if is_thin { fates[square] = :strand }
  }

  for strand in thin.all {
    (x, y) = (strand.narrowest % roller.width, strand.narrowest / roller.width)
    problems.push(Problem { trouble: :thin_strand(strand.width_squared), x, y })
  }

  for scrap in scraps_in(roller, fates.map(fate => fate == :hanging)).filter(each => each.goes_on) {
    for square in scrap.squares { fates[square] = :web }
  }

  problems.append(ribbon_problems(roller, scraps.filter(scrap => scrap.goes_on)))
  ribbon_count = scraps.count(scrap => scrap.goes_on)
  expect found.dough.fates == fates and found.problems == problems
  expect found.dough.ribbons.size == ribbon_count
  expect found.dough.depends_on_strands == (ribbon_count > 0 and not fates.has(:web))
  expect found.is_sound() == (problems.is_empty() and ribbon_count <= 1)
}

// The test above is only as good as its layouts.
test "the sample layouts have every kind of finding" {
  surveys = List.filled_by(300, seed => of(scattered(u64(seed))))
  troubles = surveys.flat_map(found => found.problems.map(problem => problem.trouble))
  expect troubles.any(trouble => trouble is :overlap(_))
  expect troubles.any(trouble => trouble is :too_close(_))
  expect troubles.any(trouble => trouble is :near_side(_))
  expect troubles.any(trouble => trouble is :separate_ribbon(_))
  for fate in Fate.all {
    expect surveys.count(found => found.dough.fates.has(fate)) >= 10
  }

  for ribbons in 0..=2 {
    expect surveys.any(found => found.dough.ribbons.size == ribbons)
  }

  expect surveys.any(found => found.dough.depends_on_strands)
  expect surveys.any(found => found.is_sound() and found.is_misplaced.size > 1)
}

test "the assorted layouts have overloaded lanes, and whole packs with spares" {
  surveys = List.filled_by(300, seed => of(assorted(u64(seed))))
  troubles = surveys.flat_map(found => found.problems.map(problem => problem.trouble))
  expect troubles.count(trouble => trouble is :overloaded_lane(_, _)) >= 10
  expect surveys.count(
    found => found.packs is some(made) and made.whole > 0 and made.spare.sum() > 0
  ) >= 10
}
