import random
import ./layout { Layout, Piece }
import ./samples { Small, block, drawn, named, scattered, workshop_with }
import ./screens { characters_in, cursor_in }
import ./shape { Orientation }
import ./stamp { Stamp }

fn picture(layout: Layout, size: (Int, Int), scale: Size) -> List<Text> {
  var frame = Frame.new(size)
  draw(edit frame, Desk.new(layout), scale)
  frame.text().lines().map(line => "{line.trim_end()}")
}

test "a piece on the wraparound is whole at both ends, with its hole marked" {
  roller = Roller { width: 12, circumference: 12, gap: 1, strand: 1, lanes: 2 }
  var layout = Layout.new(roller, named("Frame", drawn("#### #..# #..# #..# #..# ####")))
  layout.add_piece(Piece { shape: 0, x: 3, y: 1 })
  expect picture(layout, (14, 9), 1) == [
    "   1     2",
    "  █××█",
    "▸ █××█       ◂",
    "  █××█",
    "",
    "       +",
    "",
    "  █××█",
    "▸ █××█       ◂",
  ]
}

test "one square of loose scrap shows at any scale" {
  var layout = Layout.new(Roller {}, named("Docked", drawn("### #.# ###")))
  layout.add_piece(Piece { shape: 0, x: 20, y: 239 })
  expect picture(layout, (310, 130), each(1..=30)).any(line => line.contains("×"))
}

test "pieces that are too close are shaded, and their strand is marked" {
  text = picture(workshop_with([(0, 20, 20), (0, 42, 20)]), (60, 30), 2).join("\n")
  expect text.contains("▒▒▒▒▒!▒▒▒▒▒")
  expect not picture(workshop_with([(0, 20, 20)]), (60, 30), 2).join("\n").contains("▒")
}

test "the fitting scale shows a whole turn, with the wraparound at both ends" (
  columns: u8,
  rows: u8,
) {
  layout = Layout.new(Roller {}, named("Dot", block(1, 1)))
  size = (Int(columns) + 10, Int(rows) / 4 + 6)
  lines = picture(layout, size, fitting_scale(layout.roller, size.0, size.1))
  expect lines.count(line => line.contains("◂")) >= 2
}

test "only a piece that's too thin for the scale is drawn with dots" {
  var layout = Layout.new(Roller {}, named("Stick", block(2, 60)))
  layout.add_piece(Piece { shape: 0, x: 20, y: 100 })
  expect picture(layout, (60, 24), 7).count(line => line.contains("·")) == 5
  expect not picture(workshop_with([(0, 21, 21)]), (60, 24), 3).any(line => line.contains("·"))
}

// Returns a comb, such as a letter E, whose back and teeth are `stroke` thick.
fn comb(teeth: Int, stroke: Int, apart: Int, width: Int) -> Stamp {
  pitch = stroke + apart
  Stamp.of_squares(width, teeth * pitch - apart, (x, y) => x < stroke or y % pitch < stroke)
    else panic("it has a back")
}

// Returns whether a piece that's alone on the default roller shows, in a window that fits it all.
fn is_seen(shape: Stamp, piece: Piece, scale: Size) -> Bool {
  var layout = Layout.new(Roller { strand: 0 }, named("Only", shape))
  layout.add_piece(piece) catch e { panic("{e.message}") }
  sheet = picture(layout, (300 / scale + 3, 120 / scale + 4), scale)[1..].join("")
  sheet.chars.any(glyph => glyph is not ' ' | '+' | '▸' | '◂')
}

test "a comb with thin teeth shows wherever it is, at the scale of an 80 by 24 window" {
  expect is_seen(comb(5, 4, 5, 40), Piece { shape: 0, x: each(231..238), y: 39 }, 7)
}

test "no piece is left out of the picture, whatever its strokes, its place and the scale" (
  seed: u64,
) {
  var rng = random.new(seed)
  (scale, stroke) = (2 + rng.below(10), 1 + rng.below(9))
  shape = comb(1 + rng.below(6), stroke, rng.below(6), stroke + rng.below(50))
  orientation = Orientation { quarter_turns: rng.below(4) }

  // It's kept clear of the cursor, which is in the middle.
  piece = Piece { shape: 0, x: rng.below(80), y: rng.below(240), orientation }
  expect is_seen(shape, piece, scale)
}

// A character on the screen, and its place counted from the cursor's.
data Seen { glyph: Char, style: Style, right: Int, down: Int }

// Returns the characters that show the sheet, which are those below the lanes with a background.
fn seen_in(frame: Frame) -> List<Seen> {
  cursor = cursor_in(frame)
  characters_in(frame)
    .filter(each => each.row > 0 and each.style.background != :usual)
    .map(each => Seen {
      glyph: each.glyph,
      style: each.style,
      right: each.column - cursor.column,
      down: each.row - cursor.row,
    })
}

// Returns the roller's squares that a character stands for, given that the cursor's holds the
// cursor.
fn squares_under(desk: Desk, seen: Seen, scale: Size) -> List<Int> {
  Roller { width, circumference, .. } = desk.layout.roller
  left = (desk.x / scale + seen.right) * scale
  top = (desk.y / (2 * scale) + seen.down) * 2 * scale
  var squares = List<Int>()
  for y in top..top + 2 * scale {
    for x in left..min(left + scale, width) { squares.push(y.floor_mod(circumference) * width + x) }
  }

  squares
}

test "at any zoom and size, a character is marked exactly when it holds loose scrap or a strand" (
  seed: u64,
  columns: u8,
  rows: u8,
  zoom: Small,
  cursor: (i8, i8),
) {
  var desk = Desk.new(scattered(seed)), frame = Frame.new((3 + columns % 45, 2 + rows % 25))
  desk.move_by(cursor.0, cursor.1)
  whole = fitting_scale(desk.layout.roller, frame.columns, frame.rows)
  scale = max(whole - zoom, 1)
  draw(edit frame, desk, scale)

  var shown = Set<Int>()
  for seen in seen_in(frame) {
    squares = squares_under(desk, seen, scale)
    fates = squares.map(square => desk.survey.dough.fates[square])
    expect (seen.glyph == '×') == fates.has(:loose)
    expect (seen.glyph == '!') == (fates.has(:strand) and not fates.has(:loose))
    if seen.glyph == '?' { expect fates.has(:hanging) }
    if seen.glyph == ' ' { expect not fates.has(:hanging) }
    shown.extend(squares)
  }

  // Zoomed out, no square of the roller is left off the screen.
  if scale == whole { expect shown.size == desk.survey.dough.fates.size }
}

// Returns, for each turn of the sheet in which the character has some of the piece, its number.
// This turn is 0.
fn turns_with(desk: Desk, piece: Size, seen: Seen, scale: Size) -> List<Int> {
  (cutter, around) = (desk.layout.cutters()[piece], desk.layout.roller.circumference)
  left = (desk.x / scale + seen.right) * scale
  top = (desk.y / (2 * scale) + seen.down) * 2 * scale
  var turns = List<Int>()
  for y in top..top + 2 * scale {
    for row in (y - cutter.top).floor_mod(around)..cutter.stamp.height() by around {
      for x in max(left, cutter.left)..min(left + scale, cutter.right()) {
        if cutter.stamp.covers(x - cutter.left, row) { turns.push_unique(y.floor_div(around)) }
      }
    }
  }

  turns
}

fn Seen.is_in(self, color: Rgb) -> Bool {
  @glyph != ' ' and [true, false].any(is_bright => @style.color == shaded(color, is_bright))
}

test "at any zoom, a piece that's too close is pink unless it's covered, and nothing else is" (
  seed: u64,
  columns: u8,
  rows: u8,
  zoom: Small,
  cursor: (i8, i8),
) {
  // With no strand width, fewer characters are covered.
  var layout = scattered(seed)
  if each(false, true) { layout.set_roller(Roller { ..layout.roller, strand: 0 }) }
  var desk = Desk.new(layout), frame = Frame.new((3 + columns % 20, 2 + rows % 12))
  if each(false, true) {
    desk.place() catch :too_wide {}
  }

  desk.move_by(cursor.0, cursor.1)
  scale = 1 + zoom
  draw(edit frame, desk, scale)

  seen = seen_in(frame)
  misplaced = List
    .filled_by(desk.layout.pieces.size, piece => piece)
    .filter(piece => desk.survey.is_misplaced[piece])
  for pink in seen.filter(each => each.is_in(misplaced_color)) {
    expect misplaced.any(piece => not turns_with(desk, piece, pink, scale).is_empty())
  }

  for piece in misplaced {
    color = piece_color(desk, piece)
    uncovered = seen.filter(each => {
      is_held = desk.held is some(held) and held != piece and each.is_in(piece_color(desk, held))
      not is_held and each.glyph is not '×' | '!' and (each.right, each.down) != (0, 0)
    })

    // A held piece is a paler pink, and may share its character with another.
    in_view = uncovered.filter(each => not turns_with(desk, piece, each, scale).is_empty())
    expect in_view.is_empty()
      or in_view.any(each => each.is_in(color) or each.is_in(misplaced_color))

    in_this_turn = in_view.filter(each => turns_with(desk, piece, each, scale).has(0))
    undimmed = [shaded(color, true), shaded(misplaced_color, true)]
    expect in_this_turn.is_empty()
      or in_this_turn.any(each => each.glyph != ' ' and undimmed.has(each.style.color))
  }
}

test "the cursor doesn't hide a scrap's only mark, or a strand's" {
  var docked = Layout.new(Roller {}, named("Docked", drawn("### #.# ###")))
  docked.add_piece(Piece { shape: 0, x: 150, y: 120 })
  expect picture(docked, (52, 21), each(1, 7)).any(line => line.contains("×"))

  var dots = Layout.new(Roller {}, named("Dot", block(1, 1)))
  for x in [149, 151] { dots.add_piece(Piece { shape: 0, x, y: 120 }) }
  expect picture(dots, (52, 21), 7).any(line => line.contains("!"))
}
