import ./cutter { Cutter }
import ./roller { Roller }
import ./samples { Placing, Small, at, block, doodle, drawn, named, scrap_in, speckled }
import ./shape { Orientation }
import ./spacing
import ./stamp { Stamp }
import ./starter

const roller_50 = Roller { width: 50, circumference: 50 }

fn widths_squared(cutters: [Cutter], strand_width: Clearance) -> List<Int> {
  find(mask.scrap_of(roller_50, cutters), strand_width).all.map(strand => strand.width_squared)
}

// Shows the strands as !.
fn marked(picture: Str, strand_width: Clearance) -> Text {
  web = scrap_in(picture)
  thin = find(web, strand_width).mask
  var shown = ""
  for square, is_web in web.squares {
    if square > 0 and square % web.width == 0 { shown.push(' ') }
    shown.push(if thin.squares[square] { '!' } else if is_web { '.' } else { '#' })
  }

  shown
}

test "the scrap between two cutters is a strand if it's under the width, at any place around" {
  top = each(0..50)
  first = at(block(10, 10), 20, top)
  expect widths_squared([first, at(block(10, 10), 20, (top + 13) % 50)], 4) == [9]
  expect widths_squared([first, at(block(10, 10), 20, (top + 14) % 50)], 4).is_empty()
}

test "a strand can be along a side of the sheet, or between a cutter's own cuts" {
  expect widths_squared([at(block(10, 10), 2, 5)], 4) == [4]
  expect widths_squared([at(block(10, 10), 37, 5)], 4) == [9]
  expect widths_squared([at(block(10, 49), 20, 5)], 4) == [1]
  expect widths_squared([at(block(42, 10), 4, 5)], 4).is_empty()
}

test "two points that nearly meet leave a strand" {
  expect widths_squared([at(block(1, 1), 20, 20), at(block(1, 1), 24, 23)], 4) == [13]
}

test "a square notch or a curve is no strand, but a deep slot is" {
  ell = Stamp.of_squares(30, 30, (x, y) => x < 10 or y < 10) else panic("it's drawn")
  disc = Stamp.of_squares(31, 31, (x, y) => (x - 15).pow(2) + (y - 15).pow(2) < 230)
    else panic("it's drawn")
  fork = Stamp.of_squares(30, 30, (x, y) => y > 20 or x is not 14 | 15) else panic("it's drawn")
  expect widths_squared([at(ell, 10, 40)], each(0..=10)).is_empty()
  expect widths_squared([at(disc, 10, 40)], 9).is_empty()
  expect widths_squared([at(fork, 10, 40)], 4) == [4]
}

test "the strand's own squares are marked" {
  expect marked("......... ......... ..##.##.. ..##.##.. ......... .........", 2)
    == "......... ......... ..##!##.. ..##!##.. ......... ........."
}

test "two separate cutters have a strand exactly when they're closer than the width" (
  right: Small,
  down: Small,
  room: Small,
) {
  diamond = drawn("..#.. .###. ##### .###. ..#..")
  (a, b) = (at(diamond, 20, 44), at(diamond.turned(), 14 + right, (44 + down) % 50))
  if spacing.cutters_clash(a, b, false, 50, 1) { return }
  expect widths_squared([a, b], room).is_empty() != spacing.cutters_clash(a, b, false, 50, room)
}

test "any two cutters that nearly meet are warned of" (a: Placing, b: Placing, room: Small) {
  first = at(doodle(a.bits), 20 + a.left / 2, (44 + a.top) % 50)
  second = at(doodle(b.bits), 20 + b.left / 2, (44 + b.top) % 50)
  are_touching = spacing.cutters_clash(first, second, false, 50, 1)
  if spacing.cutters_clash(first, second, false, 50, room) and not are_touching {
    expect not widths_squared([first, second], room).is_empty()
  }
}

fn rolled(web: Mask, rows: Size) -> Mask {
  split = rows % web.circumference * web.width
  Mask { ..web, squares: web.squares[split..] + web.squares[..split] }
}

test "the strands are in the web, and roll around with it" (
  across: Small,
  around: Small,
  rows: Small,
  room: Small,
  seed: u64,
) {
  web = speckled(across + 1, around + 1, seed)
  thin = find(web, room / 2).mask
  for square, is_thin in thin.squares { expect web.squares[square] or not is_thin }
  expect find(rolled(web, rows), room / 2).mask == rolled(thin, rows)
}

test "in any web, a square that's a strand at one width is a strand at every larger one" (
  across: Small,
  around: Small,
  seed: u64,
) {
  web = speckled(across + 1, around + 1, seed)
  masks = List.filled_by(roller.max_clearance + 1, strand_width => find(web, strand_width).mask)
  for strand_width in 1..masks.size {
    for square, was_thin in masks[strand_width - 1].squares {
      expect masks[strand_width].squares[square] or not was_thin
    }
  }
}

// Returns the squared widths of the strands around a cutter that's too far from the sides, and from
// its own next cut, to leave one there. The wraparound passes above its row `rows_before`.
fn own_widths_squared(stamp: Stamp, rows_before: Size, strand_width: Clearance) -> List<Int> {
  room = roller.max_clearance
  around = Roller { width: stamp.width + 2 * room, circumference: stamp.height() + room }
  scrap = mask.scrap_of(around, [at(stamp, room, around.wrap(-rows_before))])
  web = regions.find(scrap).endless_squares(scrap)
  find(web, strand_width).all.map(strand => strand.width_squared)
}

type SlotWidth = Int where 1 <= it <= roller.max_clearance

// Returns a U, whose sides and bottom are `wall` thick.
fn slotted(width: SlotWidth, depth: Size, wall: Size) -> Stamp {
  Stamp.of_squares(
    width + 2 * wall,
    depth + wall,
    (x, y) => y >= depth or not wall <= x < wall + width,
  ) else panic("it has walls")
}

test "a deep slot is a strand exactly when it's under the width, whichever way and wherever it lies" (
  width: SlotWidth,
  extra_depth: Small,
  extra_wall: Small,
  orientation: Orientation,
  rows_before: u8,
  strand_width: Clearance,
) {
  slot = slotted(width, max(5, 2 * width) + extra_depth, 1 + extra_wall)
  found =
    own_widths_squared(named("Slot", slot).stamp(orientation).value, rows_before, strand_width)
  expect found == if width < strand_width { [width.pow(2)] } else { [] }
}

test "a slot is a strand once it's 3 mm deeper than it's wide" {
  width = each(1..roller.max_clearance)
  strand_width = each(width + 1, roller.max_clearance)
  expect own_widths_squared(slotted(width, width + 2, 5), 0, strand_width).is_empty()
  expect own_widths_squared(slotted(width, width + 3, 5), 0, strand_width) == [width.pow(2)]
}

// Which way a notch opens, in degrees, and where its point is in a square, in tenths.
data Lie { heading: Heading, right: Tenths, down: Tenths }
type Heading = Int where 0 <= it < 360
type Tenths = Int where 0 <= it < 10

// Returns a round biscuit with a V-shaped notch that reaches its middle, and is 20 mm deep.
fn notched(degrees: Int, lie: Lie) -> Stamp {
  (heading, half) = (F64(lie.heading).to_radians(), F64(degrees).to_radians() / 2.0)
  Stamp.of_squares(42, 42, (column, row) => {
    x = F64(column - 20) - F64(lie.right) / 10.0
    y = F64(row - 20) - F64(lie.down) / 10.0
    distance = (x * x + y * y).sqrt()
    distance <= 20.0 and x * heading.cos() + y * heading.sin() <= distance * half.cos()
  }) else panic("it's drawn")
}

type Sharp = Int where 10 <= it <= 20
type Blunt = Int where 50 <= it <= 120

test "a deep notch of 10 to 20 degrees is a strand at the default width" (
  degrees: Sharp,
  lie: Lie,
) {
  expect not own_widths_squared(notched(degrees, lie), 0, Roller {}.strand).is_empty()
}

test "a notch of 50 degrees or more is no strand, even at the largest width" (
  degrees: Blunt,
  lie: Lie,
) {
  expect own_widths_squared(notched(degrees, lie), 0, roller.max_clearance).is_empty()
}

test "whether a notch of 30 or 35 degrees is a strand depends on how it lies" {
  degrees = each(30, 35)
  is_warned = List.filled_by(46, heading => {
    notch = notched(degrees, Lie { heading, right: 0, down: 0 })
    not own_widths_squared(notch, 0, Roller {}.strand).is_empty()
  })

  expect is_warned.has(true) and is_warned.has(false)
}

test "right angles are never strands" (
  across: Clearance,
  along: Clearance,
  orientation: Orientation,
  rows_before: u8,
  strand_width: Clearance,
) {
  ell = Stamp.of_squares(across + 1, along + 1, (x, y) => x == 0 or y == 0) else panic("it's drawn")
  lying = named("L", ell).stamp(orientation).value
  expect own_widths_squared(lying, rows_before, strand_width).is_empty()
}

test "the starting shapes have no strands of their own" {
  for shape in starter.new_layout().shapes {
    for strand_width in 0..=roller.max_clearance {
      expect own_widths_squared(shape.stamp().value, 10, strand_width).is_empty()
    }

    for quarter_turns in 0..4 {
      for is_mirrored in [false, true] {
        lying = shape.stamp(Orientation { quarter_turns, is_mirrored }).value
        expect own_widths_squared(lying, 10, roller.max_clearance).is_empty()
      }
    }
  }
}
