// How problems show in the picture, and how p goes to them.
import extra/term_ui as ui
import extra/tui
import ./app { App }
import ./keyboard { down, erase, limit_keys }
import ./layout { Layout, Piece }
import ./report
import ./roller { Roller }
import ./roller_picture
import ./samples {
  Small, alone, assorted, bar_roller, block, box_roller, drawn, named, plain, scattered,
  slotted_square, workshop_with,
}
import ./screens {
  characters_in, cursor_in, frame_after, panel_column, panel_rows, positions, press, type_in,
}
import ./starter

// Returns the column and row of each character in the roller's picture that's pink and undimmed.
fn pink_places(edit app: App) -> List<(Int, Int)> {
  characters_in(frame_after(edit app, ""))
    .filter(each => each.glyph != ' ' and each.style.color == roller_picture.misplaced_style.color)
    .filter(each => each.column < panel_column)
    .map(each => (each.column, each.row))
}

test "discs that are too close are pink, even where they're smaller than a character" {
  var app = App.new(starter.new_layout())
  _ = press(edit app, "o{erase}1000{down}{erase}800{down}{erase}6\r")
  screen = press(edit app, "n LLhJJk \rf\t l {"L".repeat(30)}")
  expect panel_rows(screen).has("▒ Pieces too close 2")
  expect app.desk.survey.problems.map(problem => (problem.x, problem.y)) == [(185, 130), (210, 130)]

  // A character is 23 by 46 mm. The discs share column 11, and each has one more beside it.
  pink = pink_places(edit app)
  expect pink.any(((column, _)) => column is 10 | 11)
  expect pink.any(((column, _)) => column is 11 | 12)
  expect pink.all(((column, row)) => column is 10..=12 and row is 5 | 6)
  _ = press(edit app, "u")
  expect pink_places(edit app).is_empty()
}

test "small boxes that are too close across the wraparound are each pink in this turn" {
  roller = Roller { width: 2000, circumference: 2000, gap: 6, strand: 4 }
  var layout = Layout.new(roller, named("Large", block(100, 100)))
  layout.add_shape(named("Small", block(6, 6)))
  for (shape, y) in [(0, 64), (1, 5), (1, 1994)] { layout.add_piece(Piece { shape, x: 500, y }) }
  var app = App.new(layout)
  expect app.desk.survey.is_misplaced == [false, true, true]

  // A character is 56 by 112 mm, and this turn is in rows 3 to 20.
  expect pink_places(edit app) == [(15, 3), (15, 20)]
}

test "a held piece is a paler pink, and the one that it hides still has a pink character" {
  pale: tui.Color = :rgb(255, 175, 200)
  var app = App.new(starter.new_layout())
  frame = frame_after(edit app, "\r \r")
  row = cursor_in(frame).row
  held = characters_in(frame).filter(each => each.style.color == pale and each.row == row)
  expect pink_places(edit app) == [(held[0].column - 1, row)]
  expect frame.text().lines()[row].char_list()[held[0].column - 1] == '·'

  both_down = frame_after(edit app, "xu")
  expect positions(app) == [(0, 150, 120), (0, 150, 120)] and app.desk.held is none
  expect not characters_in(both_down).any(each => each.style.color == pale)
}

test "zoomed out, a scrap in any corner of the roller is in sight, in any window that shows it" (
  size: (u8, u8),
  columns: u8,
  rows: u8,
  is_right: Bool,
  is_bottom: Bool,
) {
  roller = Roller { width: 3 + Int(size.0), circumference: 4 + Int(size.1) }
  var layout =
    Layout.new(roller, named("Clip", drawn(if is_right { "## #. ##" } else { "## .# ##" })))
  (x, y) = (if is_right { roller.width } else { 0 }, if is_bottom { -1 } else { 0 })
  layout.add_piece(Piece { shape: 0, x, y })
  var app = App.new(layout)
  expect app.desk.survey.dough.areas.loose == 1

  // The panel has a × of its own.
  screen = press(edit app, "", (32 + columns / 4, 5 + rows / 8))
  expect screen.replace("× Scraps", "").lines()[1..].any(line => line.contains("×"))
}

test "a slot keeps its warning when o raises the strand width" {
  var app = App.new(alone(slotted_square(), 3))
  before = press(edit app, "")
  after = press(edit app, "o{down}{down}{down}{erase}4\r")
  expect after.contains("strand 4 mm") and panel_rows(after).has("! Thin strands 1")
  expect before.contains("████!!████") and after.contains("████!!████")
  expect press(edit app, "p").contains("1 of 1: A strand 2.0 mm wide may tear, at 59, 40")
  expect (app.desk.x, app.desk.y) == (59, 40)
}

test "p goes round the problems" {
  var app = App.new(workshop_with([(2, 20, 0), (2, 70, 50)]))
  expect press(edit app, "p").contains("1 of 2: 100 mm² of scrap stays behind, at 15, 0")
  expect press(edit app, "p").contains("2 of 2") and (app.desk.x, app.desk.y) == (65, 45)
  expect press(edit app, "p").contains("1 of 2")
  expect press(edit app, "Xyp").contains("no problem")
}

test "p starts again from the first problem after a change" {
  var app = App.new(starter.new_layout())
  first = "1 of 2: Round overlaps another cut, at 150, 120"
  expect press(edit app, "\r 3\r p").contains(first)
  expect press(edit app, "o{down}{down}{erase}5\rp").contains(first)
  expect press(edit app, "p").contains("2 of 2: Heart overlaps another cut, at 150, 120")
}

test "p goes to a separate ribbon, which has no mark" {
  var app = App.new(bar_roller([20]))
  screen = press(edit app, "p")
  expect screen.contains("1 of 1: 300 mm² of web runs as a separate ribbon, at 0, 0")
  expect (app.desk.x, app.desk.y) == (0, 0)

  // The title bar and the panel each have a × of their own.
  expect not screen.replace("× Scraps", "").lines()[1..].any(line => line.contains("×"))
}

test "p goes to the left edge of a lane that's over the limit" {
  var app = App.new(box_roller(plain([86, 110, 134])))
  expect press(edit app, "{limit_keys(12)}p").contains("no problem")
  screen = press(edit app, "{limit_keys(8)}p")
  expect screen.contains("1 of 1: Lane 2 is 400 mm² over its limit, at 74, 0")
  expect (app.desk.x, app.desk.y) == (74, 0)

  // The other lane can still be filled.
  _ = press(edit app, "1f")
  expect positions(app)[3..].map(((shape, x, _)) => (shape, x)) == [(0, 14), (0, 38)]
}

test "whenever a layout isn't sound, the report lists a problem and p goes to it" (seed: u64) {
  // With no gap or strand width, nothing else is likely to hide a fault in the web.
  var layout = each(scattered(seed), assorted(seed))
  if each(false, true) {
    layout.set_roller(Roller { ..layout.roller, gap: 0, strand: 0 })
  }

  var app = App.new(layout)
  found = copy app.desk.survey.value
  lines = report.lines(layout, found)
  listed = lines[(lines.find(report.web_verdict(found)) else panic("there's a verdict")) + 1..]
  expect listed.is_empty() == found.is_sound()
  for index, line in listed {
    _ = press(edit app, "p")
    expect app.notice == "{index + 1} of {listed.size}: {line.trim()}"
    expect line.ends_with(", at {app.desk.x}, {app.desk.y}")
  }
}

test "p brings each scrap's mark into sight, at any zoom and in any window that shows the roller" (
  seed: u64,
  columns: u8,
  rows: u8,
  zoom: Small,
) {
  var app = App.new(scattered(seed)), session = ui.Session.new((32 + columns / 4, 5 + rows / 8))
  for key in "+".repeat(zoom / 2).chars { _ = type_in(edit session, edit app, "{key}") }

  for problem in copy app.desk.survey.problems {
    frame = type_in(edit session, edit app, "p")
    if problem.trouble is :loose_scrap(_) { expect cursor_in(frame).glyph == '×' }
    if problem.trouble is :thin_strand(_) { expect cursor_in(frame).glyph is '×' | '!' }
  }
}
