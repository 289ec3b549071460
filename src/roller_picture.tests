import random
import ./layout { Layout, Piece }
import ./samples { Small, block, drawn, named, scattered, workshop_with }
import ./shape { Orientation }
import ./stamp { Stamp }

fn picture(layout: Layout, size: (Int, Int), scale: Size) -> List<Text> {
  var frame = Frame.new(size)
  draw(edit frame, Desk.new(layout), scale)
  frame.text().lines().map(line => "{line.trim_end()}")
}

test "a piece on the wraparound is whole at both ends, with its hole marked" {
  roller = Roller { width: 12, circumference: 12, gap: 1, strand: 1, lanes: 2 }
  var layout = Layout.new(roller, named("Frame", drawn("#### #..# #..# #..# #..# ####")))
  layout.add_piece(Piece { shape: 0, x: 3, y: 1 })
  expect picture(layout, (14, 9), 1) == [
    "   1     2",
    "  █××█",
    "▸ █××█       ◂",
    "  █××█",
    "",
    "       +",
    "",
    "  █××█",
    "▸ █××█       ◂",
  ]
}

test "one square of loose scrap shows at any scale" {
  var layout = Layout.new(Roller {}, named("Docked", drawn("### #.# ###")))
  layout.add_piece(Piece { shape: 0, x: 20, y: 239 })
  expect picture(layout, (310, 130), each(1..=30)).any(line => line.contains("×"))
}

test "pieces that are too close are shaded, and their strand is marked" {
  text = picture(workshop_with([(0, 20, 20), (0, 42, 20)]), (60, 30), 2).join("\n")
  expect text.contains("▒▒▒▒▒!▒▒▒▒▒")
  expect not picture(workshop_with([(0, 20, 20)]), (60, 30), 2).join("\n").contains("▒")
}

test "the fitting scale shows a whole turn, with the wraparound at both ends" (
  columns: u8,
  rows: u8,
) {
  layout = Layout.new(Roller {}, named("Dot", block(1, 1)))
  size = (Int(columns) + 10, Int(rows) / 4 + 6)
  lines = picture(layout, size, fitting_scale(layout.roller, size.0, size.1))
  expect lines.count(line => line.contains("◂")) >= 2
}

test "only a piece that's too thin for the scale is drawn with dots" {
  var layout = Layout.new(Roller {}, named("Stick", block(2, 60)))
  layout.add_piece(Piece { shape: 0, x: 20, y: 100 })
  expect picture(layout, (60, 24), 7).count(line => line.contains("·")) == 5
  expect not picture(workshop_with([(0, 21, 21)]), (60, 24), 3).any(line => line.contains("·"))
}

// Returns a comb, such as a letter E, whose back and teeth are `stroke` thick.
fn comb(teeth: Int, stroke: Int, apart: Int, width: Int) -> Stamp {
  pitch = stroke + apart
  Stamp.of_squares(width, teeth * pitch - apart, (x, y) => x < stroke or y % pitch < stroke)
    else panic("it has a back")
}

// Returns whether a piece that's alone on the default roller shows, in a window that fits it all.
fn is_seen(shape: Stamp, piece: Piece, scale: Size) -> Bool {
  var layout = Layout.new(Roller { strand: 0 }, named("Only", shape))
  layout.add_piece(piece) catch e { panic("{e.message}") }
  sheet = picture(layout, (300 / scale + 3, 120 / scale + 4), scale)[1..].join("")
  sheet.chars.any(glyph => glyph is not ' ' | '+' | '▸' | '◂')
}

test "a comb with thin teeth shows wherever it is, at the scale of an 80 by 24 window" {
  expect is_seen(comb(5, 4, 5, 40), Piece { shape: 0, x: each(231..238), y: 39 }, 7)
}

test "no piece is left out of the picture, whatever its strokes, its place and the scale" (
  seed: u64,
) {
  var rng = random.new(seed)
  (scale, stroke) = (2 + rng.below(10), 1 + rng.below(9))
  shape = comb(1 + rng.below(6), stroke, rng.below(6), stroke + rng.below(50))
  orientation = Orientation { quarter_turns: rng.below(4) }

  // It's kept clear of the cursor, which is in the middle.
  piece = Piece { shape: 0, x: rng.below(80), y: rng.below(240), orientation }
  expect is_seen(shape, piece, scale)
}

// A character on the screen, and its place counted from the cursor's.
data Seen { glyph: Char, right: Int, down: Int }

// Returns the characters that show the sheet, which are those below the lanes with a background.
fn seen_in(frame: Frame) -> List<Seen> {
  var seen = List<Seen>(), cursors = List<(Int, Int)>()
  for row, runs in frame.runs() {
    var column = 0
    for run in runs {
      for glyph in run.text.chars {
        background = run.style.background
        if background == cursor_style.background { cursors.push((column, row)) }
        if row > 0 and background != :usual { seen.push(Seen { glyph, right: column, down: row }) }
        column += 1
      }
    }
  }

  [(column, row)] = cursors else panic("there should be one cursor")
  seen.map(each => Seen { ..each, right: each.right - column, down: each.down - row })
}

// Returns the roller's squares that a character stands for, given that the cursor's holds the
// cursor.
fn squares_under(desk: Desk, seen: Seen, scale: Size) -> List<Int> {
  Roller { width, circumference, .. } = desk.layout.roller
  left = (desk.x / scale + seen.right) * scale
  top = (desk.y / (2 * scale) + seen.down) * 2 * scale
  var squares = List<Int>()
  for y in top..top + 2 * scale {
    for x in left..min(left + scale, width) { squares.push(y.floor_mod(circumference) * width + x) }
  }

  squares
}

test "at any zoom and size, a character is marked exactly when it holds loose scrap or a strand" (
  seed: u64,
  columns: u8,
  rows: u8,
  zoom: Small,
  cursor: (i8, i8),
) {
  var desk = Desk.new(scattered(seed)), frame = Frame.new((3 + columns % 45, 2 + rows % 25))
  desk.move_by(cursor.0, cursor.1)
  whole = fitting_scale(desk.layout.roller, frame.columns, frame.rows)
  scale = max(whole - zoom, 1)
  draw(edit frame, desk, scale)

  var shown = Set<Int>()
  for seen in seen_in(frame) {
    squares = squares_under(desk, seen, scale)
    fates = squares.map(square => desk.survey.dough.fates[square])
    expect (seen.glyph == '×') == fates.has(:loose)
    expect (seen.glyph == '!') == (fates.has(:strand) and not fates.has(:loose))
    if seen.glyph == '?' { expect fates.has(:hanging) }
    if seen.glyph == ' ' { expect not fates.has(:hanging) }
    shown.extend(squares)
  }

  // Zoomed out, no square of the roller is left off the screen.
  if scale == whole { expect shown.size == desk.survey.dough.fates.size }
}

test "the cursor doesn't hide a scrap's only mark, or a strand's" {
  var docked = Layout.new(Roller {}, named("Docked", drawn("### #.# ###")))
  docked.add_piece(Piece { shape: 0, x: 150, y: 120 })
  expect picture(docked, (52, 21), each(1, 7)).any(line => line.contains("×"))

  var dots = Layout.new(Roller {}, named("Dot", block(1, 1)))
  for x in [149, 151] { dots.add_piece(Piece { shape: 0, x, y: 120 }) }
  expect picture(dots, (52, 21), 7).any(line => line.contains("!"))
}
