// Moving, placing and undoing, the pages and the roller's dialog, and then any keys at all.
import ./keyboard {
  Keystroke, any_keys, down, end, erase, escape, left_arrow, limit_keys, shift_right,
}
import ./layout { Layout, Piece }
import ./layout_file
import ./roller { Roller }
import ./samples { block, named, with_pack, with_pieces, workshop, workshop_with }
import ./screens { panel_rows, positions, press, type_in }
import ./survey

test "the cursor wraps around the roller, and stops at its sides" {
  var app = App.new(workshop())
  _ = press(edit app, "KKKKKk{shift_right}{left_arrow}")
  expect (app.desk.x, app.desk.y) == (59, 99)
  _ = press(edit app, "LLLLLj")
  expect (app.desk.x, app.desk.y) == (99, 0)
}

test "zooming goes in to a millimetre a column, and back out to the whole roller" {
  var app = App.new(workshop_with([(0, 50, 50)]))
  whole = press(edit app, "")
  expect press(edit app, "+++++").contains("█".repeat(20)) and app.scale == 1
  expect press(edit app, "--") == whole
}

test "a piece is placed, carried over the wraparound and put down" {
  var app = App.new(workshop())
  expect press(edit app, "2\rKKKKKk").contains("50, 99 mm   holding Bar")
  expect press(edit app, " JJ").contains("50, 19 mm   next piece: Bar")
  expect positions(app) == [(1, 50, 99)]
  expect press(edit app, "KK H").contains("Yield") and positions(app) == [(1, 40, 99)]
}

test "the next piece lies as the last one did" {
  var app = App.new(workshop())
  _ = press(edit app, "]\rr\rLL")
  expect app.desk.layout.cutters().map(cutter => cutter.stamp.width) == [10, 10]
}

test "the checks follow each move" {
  var app = App.new(workshop_with([(0, 50, 90)]))
  expect panel_rows(press(edit app, "\rKKKkkkkkkk")).has("▒ Pieces too close 0")
  expect panel_rows(press(edit app, "k")).has("▒ Pieces too close 2")
  expect panel_rows(press(edit app, "x")).has("▒ Pieces too close 0")
}

test "a carry is undone as one step, and can be redone" {
  var app = App.new(workshop())
  _ = press(edit app, "\rLLr  JJ Xy")
  expect positions(app).is_empty()
  _ = press(edit app, "u")
  expect positions(app) == [(0, 70, 70)]
  _ = press(edit app, "u")
  expect positions(app) == [(0, 70, 50)]
  expect press(edit app, "uu").contains("nothing to undo") and positions(app).is_empty()
  _ = press(edit app, "UU")
  expect positions(app) == [(0, 70, 70)]
  expect press(edit app, "\rU").contains("nothing to redo")
}

test "a key that can't act says why, until the next key" {
  var app = App.new(workshop())
  expect press(edit app, each("x", "r", " ")).contains("no piece at the cursor")
  expect not press(edit app, "l").contains("no piece at the cursor")
}

test "a piece slides into place, and f fills in around it" {
  var app = App.new(workshop())
  expect press(edit app, "\rw").contains("no place for it to stop")
  _ = press(edit app, "a\rd")
  expect positions(app) == [(0, 14, 50), (0, 38, 50)]
  expect press(edit app, "f").contains("Web lifts off whole") and positions(app).size > 10
  expect press(edit app, "f").contains("no room")
  _ = press(edit app, "u")
  expect positions(app).size == 2
}

// Returns a roller with one upright Bar, 10 mm wide, in its middle.
fn with_bar(roller: Roller, length: Int) -> Layout {
  bar = Piece { shape: 0, x: roller.width / 2, y: roller.circumference / 2 }
  with_pieces(Layout.new(roller, named("Bar", block(10, length))), [bar])
}

test "a piece that's too near its own next cut has no place to slide to" {
  roller = Roller { width: 100, circumference: 100, gap: 3, strand: 4 }
  var app = App.new(with_bar(roller, 96))
  _ = press(edit app, "a")
  expect positions(app) == [(0, 9, 50)]

  app = App.new(with_bar(roller, 97))
  expect press(edit app, "a").contains("There's no place for it to stop that way.")
  expect positions(app) == [(0, 50, 50)]
}

test "a turn that's refused makes no step of undo" {
  var app = App.new(with_bar(Roller { width: 50, circumference: 100 }, 60))
  expect press(edit app, "r").contains("That would make a piece wider than the roller.")
  expect press(edit app, "u").contains("There's nothing to undo.")
}

test "the report and the help are pages that scroll, and leave the layout alone" {
  var app = App.new(workshop_with([(2, 50, 50)]))
  expect press(edit app, "Rx").contains("Whole surface")
  expect press(edit app, end).contains("scrap stays behind")
  expect press(edit app, "q?").contains("Every change is saved")
  expect press(edit app, escape).contains("on Frame")
}

test "o changes the roller, and the checks follow" {
  var app = App.new(workshop_with([(1, 50, 50)]))
  screen = press(edit app, "o{erase}80{down}{erase}12{down}{down}{down}{erase}2\r")
  expect screen.contains("Roller 80 × 12 mm") and panel_rows(screen).has("▒ Pieces too close 1")
  expect app.desk.survey.production.lanes.size == 2
  expect press(edit app, "u").contains("Roller 100 × 100 mm")
}

test "the roller's last field is the lane limit, and a change to it can be undone" {
  var app = App.new(workshop())
  expect press(edit app, limit_keys(40_001)).contains("Lane limit, cm²: use 0 to 40000.")
  _ = press(edit app, escape)
  _ = press(edit app, limit_keys(40_000))
  expect app.desk.layout.roller == Roller { ..workshop().roller, lane_limit: 40_000 }
  _ = press(edit app, "u")
  expect app.desk.layout.value == workshop()
}

test "the help explains packs and the lane limit, and fits the screen" {
  var app = App.new(workshop())
  screen = press(edit app, "?")
  expect screen.contains("go in a pack") and screen.contains("lane limit")
  expect screen.contains("T             trim away the spare pieces")
  expect help.lines().all(line => screen.contains(line))
}

test "settings that are refused or canceled change nothing" {
  var app = App.new(workshop_with([(0, 50, 50)]))
  expect press(edit app, "o{erase}0\r").contains("Width, mm: use 1 to 2000.")
  expect press(edit app, "{erase}59\r").contains("beyond the side")
  expect not press(edit app, escape).contains("Circumference")
  expect app.desk.layout.value == workshop_with([(0, 50, 50)])
}

test "after any keys, on any screen, the survey is that of the layout and the layout can be saved" (
  strokes: List<Keystroke>,
  columns: u8,
  rows: u8,
) {
  set_time_limit(120s)
  var start = with_pack(workshop_with([(2, 20, 0)]), each([0, 0, 0], [1, 0, 1]))
  start.set_roller(Roller { width: 50, circumference: 36 })
  var app = App.new(start), session = ui.Session.new((columns / 2, rows / 8))
  for stroke in strokes.first_items(30) {
    _ = type_in(edit session, edit app, "{any_keys[stroke]}")
  }

  final = app.desk.layout.value
  expect app.desk.survey.value == survey.of(final)
  expect layout_file.decode(layout_file.encode(final).bytes) == final

  var current = app.desk
  loop {
    current.undo() catch _ { break }
  }

  expect current.layout.value == start
}
