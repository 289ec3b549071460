import ./cutter { Cutter }
import ./roller { Roller }
import ./samples { Placing, Small, at, block, doodle, drawn, named, scattered, scrap_in, speckled }
import ./shape { Orientation }
import ./spacing
import ./stamp { Stamp }
import ./starter

const roller_50 = Roller { width: 50, circumference: 50 }

fn widths_squared(cutters: [Cutter], strand_width: Clearance) -> List<Int> {
  find(mask.scrap_of(roller_50, cutters), strand_width).all.map(strand => strand.width_squared)
}

// Shows the strands as !.
fn marked(picture: Str, strand_width: Clearance) -> Text {
  web = scrap_in(picture)
  thin = find(web, strand_width).mask
  var shown = ""
  for square, is_web in web.squares {
    if square > 0 and square % web.width == 0 { shown.push(' ') }
    shown.push(if thin.squares[square] { '!' } else if is_web { '.' } else { '#' })
  }

  shown
}

test "the scrap between two cutters is a strand if it's under the width, at any place around" {
  top = each(0..50)
  first = at(block(10, 10), 20, top)
  expect widths_squared([first, at(block(10, 10), 20, (top + 13) % 50)], 4) == [9]
  expect widths_squared([first, at(block(10, 10), 20, (top + 14) % 50)], 4).is_empty()
}

test "a strand can be along a side of the sheet, or between a cutter's own cuts" {
  expect widths_squared([at(block(10, 10), 2, 5)], 4) == [4]
  expect widths_squared([at(block(10, 10), 37, 5)], 4) == [9]
  expect widths_squared([at(block(10, 49), 20, 5)], 4) == [1]
  expect widths_squared([at(block(42, 10), 4, 5)], 4).is_empty()
}

test "two points that nearly meet leave a strand" {
  expect widths_squared([at(block(1, 1), 20, 20), at(block(1, 1), 24, 23)], 4) == [13]
}

test "a square notch or a curve is no strand, but a deep slot is" {
  ell = Stamp.of_squares(30, 30, (x, y) => x < 10 or y < 10) else panic("it's drawn")
  disc = Stamp.of_squares(31, 31, (x, y) => (x - 15).pow(2) + (y - 15).pow(2) < 230)
    else panic("it's drawn")
  fork = Stamp.of_squares(30, 30, (x, y) => y > 20 or x is not 14 | 15) else panic("it's drawn")
  expect widths_squared([at(ell, 10, 40)], each(0..=10)).is_empty()
  expect widths_squared([at(disc, 10, 40)], 9).is_empty()
  expect widths_squared([at(fork, 10, 40)], 4) == [4]
}

test "the strand's own squares are marked" {
  expect marked("......... ......... ..##.##.. ..##.##.. ......... .........", 2)
    == "......... ......... ..##!##.. ..##!##.. ......... ........."
}

test "two separate cutters have a strand exactly when they're closer than the width" (
  right: Small,
  down: Small,
  room: Small,
) {
  diamond = drawn("..#.. .###. ##### .###. ..#..")
  (a, b) = (at(diamond, 20, 44), at(diamond.turned(), 14 + right, (44 + down) % 50))
  if spacing.cutters_clash(a, b, false, 50, 1) { return }
  expect widths_squared([a, b], room).is_empty() != spacing.cutters_clash(a, b, false, 50, room)
}

test "any two cutters that nearly meet are warned of" (a: Placing, b: Placing, room: Small) {
  first = at(doodle(a.bits), 20 + a.left / 2, (44 + a.top) % 50)
  second = at(doodle(b.bits), 20 + b.left / 2, (44 + b.top) % 50)
  are_touching = spacing.cutters_clash(first, second, false, 50, 1)
  if spacing.cutters_clash(first, second, false, 50, room) and not are_touching {
    expect not widths_squared([first, second], room).is_empty()
  }
}

fn rolled(web: Mask, rows: Size) -> Mask {
  split = rows % web.circumference * web.width
  Mask { ..web, squares: web.squares[split..] + web.squares[..split] }
}

test "the strands are in the web, and roll around with it" (
  across: Small,
  around: Small,
  rows: Small,
  room: Small,
  seed: u64,
) {
  web = speckled(across + 1, around + 1, seed)
  thin = find(web, room / 2).mask
  for square, is_thin in thin.squares { expect web.squares[square] or not is_thin }
  expect find(rolled(web, rows), room / 2).mask == rolled(thin, rows)
}

test "in any web, a square that's a strand at one width is a strand at every larger one" (
  across: Small,
  around: Small,
  seed: u64,
) {
  web = speckled(across + 1, around + 1, seed)
  masks = List.filled_by(roller.max_clearance + 1, strand_width => find(web, strand_width).mask)
  for strand_width in 1..masks.size {
    for square, was_thin in masks[strand_width - 1].squares {
      expect masks[strand_width].squares[square] or not was_thin
    }
  }
}

// Returns the squared widths of the strands around a cutter that's too far from the sides, and from
// its own next cut, to leave one there. The wraparound passes above its row `rows_before`.
fn own_widths_squared(stamp: Stamp, rows_before: Size, strand_width: Clearance) -> List<Int> {
  room = roller.max_clearance
  around = Roller { width: stamp.width + 2 * room, circumference: stamp.height() + room }
  scrap = mask.scrap_of(around, [at(stamp, room, around.wrap(-rows_before))])
  web = regions.find(scrap).endless_squares(scrap)
  find(web, strand_width).all.map(strand => strand.width_squared)
}

type SlotWidth = Int where 1 <= it <= roller.max_clearance

// Returns a U, whose sides and bottom are `wall` thick.
fn slotted(width: SlotWidth, depth: Size, wall: Size) -> Stamp {
  Stamp.of_squares(
    width + 2 * wall,
    depth + wall,
    (x, y) => y >= depth or not wall <= x < wall + width,
  ) else panic("it has walls")
}

test "a deep slot is a strand exactly when it's under the width, whichever way and wherever it lies" (
  width: SlotWidth,
  extra_depth: Small,
  extra_wall: Small,
  orientation: Orientation,
  rows_before: u8,
  strand_width: Clearance,
) {
  slot = slotted(width, max(5, 2 * width) + extra_depth, 1 + extra_wall)
  found =
    own_widths_squared(named("Slot", slot).stamp(orientation).value, rows_before, strand_width)
  expect found == if width < strand_width { [width.pow(2)] } else { [] }
}

// The proof leaves out a slot that has its own outline, or one that touches it, just in front of
// it.
test "a slot is warned of or stays behind, whatever is in front of it" (
  seed: u64,
  narrowness: Small,
  is_across: Bool,
  is_reversed: Bool,
  top: Small,
) {
  width = 1 + narrowness % 3
  (depth, clutter) = (width + 3, speckled(16, 16, seed))

  // The slot's mouth is the first of its rows, and the clutter is before that.
  points = List.filled_by(16 * 16, square => {
    (x, y) = (square % 16, (square / 16 + top) % 16)
    (over, along) = if is_across { (x, y) } else { (y, x) }
    (over - 6, if is_reversed { 8 - along } else { along - 7 })
  })

  scrap = Mask {
    ..clutter,
    squares: List.filled_by(16 * 16, square => {
      (over, along) = points[square]
      if not -3 <= over <= width + 2 or not -5 <= along <= depth { return true }
      if along < 0 { clutter.squares[square] } else { along < depth and 0 <= over < width }
    }),
  }

  web = regions.find(scrap).endless_squares(scrap)
  thin = find(web, 4).mask
  for square, (over, along) in points {
    if along == 0 and 0 <= over < width { expect thin.squares[square] == web.squares[square] }
  }
}

test "a slot is a strand once it's 3 mm deeper than it's wide" {
  width = each(1..roller.max_clearance)
  strand_width = each(width + 1, roller.max_clearance)
  expect own_widths_squared(slotted(width, width + 2, 5), 0, strand_width).is_empty()
  expect own_widths_squared(slotted(width, width + 3, 5), 0, strand_width) == [width.pow(2)]
}

// Which way a notch opens, in degrees, and where its point is in a square, in tenths.
data Lie { heading: Heading, right: Tenths, down: Tenths }
type Heading = Int where 0 <= it < 360
type Tenths = Int where 0 <= it < 10

// Returns a round biscuit with a V-shaped notch that reaches its middle, and is 20 mm deep.
fn notched(degrees: Int, lie: Lie) -> Stamp {
  (heading, half) = (F64(lie.heading).to_radians(), F64(degrees).to_radians() / 2.0)
  Stamp.of_squares(42, 42, (column, row) => {
    x = F64(column - 20) - F64(lie.right) / 10.0
    y = F64(row - 20) - F64(lie.down) / 10.0
    distance = (x * x + y * y).sqrt()
    distance <= 20.0 and x * heading.cos() + y * heading.sin() <= distance * half.cos()
  }) else panic("it's drawn")
}

type Sharp = Int where 10 <= it <= 20
type Blunt = Int where 50 <= it <= 120

test "a deep notch of 10 to 20 degrees is a strand at the default width" (
  degrees: Sharp,
  lie: Lie,
) {
  expect not own_widths_squared(notched(degrees, lie), 0, Roller {}.strand).is_empty()
}

test "a notch of 50 degrees or more is no strand, even at the largest width" (
  degrees: Blunt,
  lie: Lie,
) {
  expect own_widths_squared(notched(degrees, lie), 0, roller.max_clearance).is_empty()
}

test "whether a notch of 30 or 35 degrees is a strand depends on how it lies" {
  degrees = each(30, 35)
  is_warned = List.filled_by(46, heading => {
    notch = notched(degrees, Lie { heading, right: 0, down: 0 })
    not own_widths_squared(notch, 0, Roller {}.strand).is_empty()
  })

  expect is_warned.has(true) and is_warned.has(false)
}

test "right angles are never strands" (
  across: Clearance,
  along: Clearance,
  orientation: Orientation,
  rows_before: u8,
  strand_width: Clearance,
) {
  ell = Stamp.of_squares(across + 1, along + 1, (x, y) => x == 0 or y == 0) else panic("it's drawn")
  lying = named("L", ell).stamp(orientation).value
  expect own_widths_squared(lying, rows_before, strand_width).is_empty()
}

test "the starting shapes have no strands of their own" {
  for shape in starter.new_layout().shapes {
    for strand_width in 0..=roller.max_clearance {
      expect own_widths_squared(shape.stamp().value, 10, strand_width).is_empty()
    }

    for quarter_turns in 0..4 {
      for is_mirrored in [false, true] {
        lying = shape.stamp(Orientation { quarter_turns, is_mirrored }).value
        expect own_widths_squared(lying, 10, roller.max_clearance).is_empty()
      }
    }
  }
}

// What follows is a plain model, from README.md's words. It works on the endless sheet, a point at
// a time, and shares nothing with the code.
type Point = (Int, Int)

const eight_ways = [(-1, -1), (0, -1), (1, -1), (-1, 0), (1, 0), (-1, 1), (0, 1), (1, 1)]

fn square_under(web: Mask, point: Point) -> Int {
  point.1.floor_mod(web.circumference) * web.width + point.0
}

fn is_on_web(web: Mask, point: Point) -> Bool {
  0 <= point.0 < web.width and web.squares[square_under(web, point)]
}

fn next_to(point: Point) -> List<Point> { eight_ways.map(((x, y)) => (point.0 + x, point.1 + y)) }

fn is_on_edge(web: Mask, point: Point) -> Bool {
  not is_on_web(web, point) and next_to(point).any(next => is_on_web(web, next))
}

// Returns how many steps it takes to reach each point, over points that are allowed.
fn steps_from(start: Point, limit: Int, is_allowed: fn(Point) -> Bool) -> Map<Point, Int> {
  var steps = Map.of_pairs([(start, 0)]), waiting = Deque<Point>()
  waiting.push_back(start)
  while waiting.pop_front() is some(point) and steps[point] < limit {
    for next in next_to(point) {
      if steps.has(next) or not is_allowed(next) { continue }
      steps[next] = steps[point] + 1
      waiting.push_back(next)
    }
  }

  steps
}

// The square of the distance between the nearest corners of two squares.
fn apart_squared(a: Point, b: Point) -> Int {
  next_to(b).map(((x, y)) => (x - a.0).pow(2) + (y - a.1).pow(2)).min() else panic("there are 8")
}

// Calls `visit` with each two points of the edge that don't touch but are under the width apart.
fn each_narrow_pair(web: Mask, strand_width: Int, visit: fn(Point, Point)) {
  for y in 0..web.circumference {
    for x in -1..=web.width {
      from = (x, y)
      if not is_on_edge(web, from) { continue }
      for to_y in y..=y + strand_width + 1 {
        for to_x in x - strand_width - 1..=x + strand_width + 1 {
          to = (to_x, to_y)
          is_narrow = (y, x) < (to_y, to_x) and 0 < apart_squared(from, to) < strand_width.pow(2)
          if is_narrow and is_on_edge(web, to) { visit(from, to) }
        }
      }
    }
  }
}

fn nearest(amount: Int, parts: Int) -> Int {
  (F64(amount) / F64(parts) + 0.5).floor().to_int() else panic("it's small")
}

// Returns the squares nearest to a straight line, from one end to the other.
fn straight_line(from: Point, to: Point) -> List<Point> {
  steps = max((to.0 - from.0).abs(), (to.1 - from.1).abs())
  List.filled_by(steps + 1, step => {
    (
      from.0 + nearest((to.0 - from.0) * step, steps),
      from.1 + nearest((to.1 - from.1) * step, steps),
    )
  })
}

// Returns the squared width of the strand at each square that's in one.
fn plain_widths(web: Mask, strand_width: Int) -> Map<Int, Int> {
  var widths = Map<Int, Int>()
  each_narrow_pair(web, strand_width, (from, to) => {
    line = straight_line(from, to)
    if not line[1..line.size - 1].all(point => is_on_web(web, point)) { return }
    width_squared = apart_squared(from, to)
    way_round = 3 * width_squared.isqrt() + 3
    if steps_from(from, way_round, point => is_on_edge(web, point)).has(to) { return }
    for step in 1..line.size {
      (a, b) = (line[step - 1], line[step])
      for point in [a, (a.0, b.1), (b.0, a.1), b].filter(each => is_on_web(web, each)) {
        edit width = widths.get_or_insert(square_under(web, point), width_squared)
        width = min(width, width_squared)
      }
    }
  })

  widths
}

// Returns either speckles, or the web that some biscuits leave.
fn any_web(seed: u64) -> Mask {
  if seed % 3 == 0 {
    return speckled(1 + Int(seed / 3 % 12), 1 + Int(seed / 36 % 12), seed)
  }

  layout = scattered(seed)
  scrap = mask.scrap_of(layout.roller, layout.cutters())
  regions.find(scrap).endless_squares(scrap)
}

fn expect_plain_strands(web: Mask, strand_width: Clearance) {
  found = find(web, strand_width)
  widths = plain_widths(web, strand_width)
  expect found.mask.squares == List.filled_by(web.squares.size, square => widths.has(square))

  // Marks that share a side are one strand, which is given where it's first at its narrowest.
  parts = regions.find(found.mask)
  expect found.all == List.filled_by(parts.all.size, part => {
    own = widths.filter_map((square, width) => {
      if parts.labels[square] == part { (width, square) } else { none }
    })

    (width_squared, narrowest) = own.min() else panic("a strand has a square")
    Strand { narrowest, width_squared }
  })
}

test "it agrees with a plain model" (seed: u64, strand_width: Small) {
  expect_plain_strands(any_web(seed), strand_width)
}

test "it agrees with a plain model at the largest width" {
  expect_plain_strands(any_web(u64(each(0..12))), roller.max_clearance)
}

fn box_around(from: Point, to: Point) -> List<Point> {
  var points = List<Point>()
  for y in from.1..=to.1 {
    for x in min(from.0, to.0)..=max(from.0, to.0) { points.push((x, y)) }
  }

  points
}

// These two don't depend on how a line is drawn, or on what counts as a corner.
test "two edges that don't touch are never under the width apart without a warning between them" (
  seed: u64,
  strand_width: Small,
) {
  web = any_web(seed)
  thin = find(web, strand_width / 2).mask
  each_narrow_pair(web, strand_width / 2, (from, to) => {
    is_warned = box_around(from, to).any(point => is_on_web(thin, point))
    expect is_warned or steps_from(from, 40, point => not is_on_web(web, point)).has(to)
  })
}

test "there's no warning where the web is wide enough" (seed: u64, strand_width: Small) {
  web = any_web(seed)
  var is_narrow = List.filled(web.squares.size, false)
  each_narrow_pair(web, strand_width / 2, (from, to) => {
    for point in box_around(from, to) {
      if is_on_web(web, point) { is_narrow[square_under(web, point)] = true }
    }
  })

  for square, is_thin in find(web, strand_width / 2).mask.squares {
    expect is_narrow[square] or not is_thin
  }
}
