// Moving, placing and undoing, the pages and the roller's dialog, and then any keys at all.
import ./keyboard {
  backspace, delete, down, end, erase, escape, left_arrow, limit_keys, shift_right, shift_tab,
}
import ./layout { Layout }
import ./layout_file
import ./roller { Roller }
import ./samples { Small, assorted, block, named, scattered, with_pack, workshop, workshop_with }
import ./screens { after_each_key, panel_rows, positions, press, shape_names, type_in }
import ./starter
import ./survey

test "the cursor wraps around the roller, and stops at its sides" {
  var app = App.new(workshop())
  _ = press(edit app, "KKKKKk{shift_right}{left_arrow}")
  expect (app.desk.x, app.desk.y) == (59, 99)
  _ = press(edit app, "LLLLLj")
  expect (app.desk.x, app.desk.y) == (99, 0)
}

test "zooming goes in to a millimetre a column, and back out to the whole roller" {
  var app = App.new(workshop_with([(0, 50, 50)]))
  whole = press(edit app, "")
  expect press(edit app, "+++++").contains("█".repeat(20)) and app.scale == 1
  expect press(edit app, "--") == whole
}

test "a piece is placed, carried over the wraparound and put down" {
  var app = App.new(workshop())
  expect press(edit app, "2\rKKKKKk").contains("50, 99 mm   holding Bar")
  expect press(edit app, " JJ").contains("50, 19 mm   next piece: Bar")
  expect positions(app) == [(1, 50, 99)]
  expect press(edit app, "KK H").contains("Yield") and positions(app) == [(1, 40, 99)]
}

test "the next piece lies as the last one did" {
  var app = App.new(workshop())
  _ = press(edit app, "]\rr\rLL")
  expect app.desk.layout.cutters().map(cutter => cutter.stamp.width) == [10, 10]
}

test "the checks follow each move" {
  var app = App.new(workshop_with([(0, 50, 90)]))
  expect panel_rows(press(edit app, "\rKKKkkkkkkk")).has("▒ Pieces too close 0")
  expect panel_rows(press(edit app, "k")).has("▒ Pieces too close 2")
  expect panel_rows(press(edit app, "x")).has("▒ Pieces too close 0")
}

test "a carry is undone as one step, and can be redone" {
  var app = App.new(workshop())
  _ = press(edit app, "\rLLr  JJ Xy")
  expect positions(app).is_empty()
  _ = press(edit app, "u")
  expect positions(app) == [(0, 70, 70)]
  _ = press(edit app, "u")
  expect positions(app) == [(0, 70, 50)]
  expect press(edit app, "uu").contains("nothing to undo") and positions(app).is_empty()
  _ = press(edit app, "UU")
  expect positions(app) == [(0, 70, 70)]
  expect press(edit app, "\rU").contains("nothing to redo")
}

test "a key that can't act says why, until the next key" {
  var app = App.new(workshop())
  expect press(edit app, each("x", "r", " ")).contains("no piece at the cursor")
  expect not press(edit app, "l").contains("no piece at the cursor")
}

test "a piece slides into place, and f fills in around it" {
  var app = App.new(workshop())
  expect press(edit app, "\rw").contains("no place for it to stop")
  _ = press(edit app, "a\rd")
  expect positions(app) == [(0, 14, 50), (0, 38, 50)]
  expect press(edit app, "f").contains("Web lifts off whole") and positions(app).size > 10
  expect press(edit app, "f").contains("no room")
  _ = press(edit app, "u")
  expect positions(app).size == 2
}

test "the report and the help are pages that scroll, and leave the layout alone" {
  var app = App.new(workshop_with([(2, 50, 50)]))
  expect press(edit app, "Rx").contains("Whole surface")
  expect press(edit app, end).contains("scrap stays behind")
  expect press(edit app, "q?").contains("Every change is saved")
  expect press(edit app, escape).contains("on Frame")
}

test "o changes the roller, and the checks follow" {
  var app = App.new(workshop_with([(1, 50, 50)]))
  screen = press(edit app, "o{erase}80{down}{erase}12{down}{down}{down}{erase}2\r")
  expect screen.contains("Roller 80 × 12 mm") and panel_rows(screen).has("▒ Pieces too close 1")
  expect app.desk.survey.production.lanes.size == 2
  expect press(edit app, "u").contains("Roller 100 × 100 mm")
}

test "the roller's last field is the lane limit, and a change to it can be undone" {
  var app = App.new(workshop())
  expect press(edit app, limit_keys(40_001)).contains("Lane limit, cm²: use 0 to 40000.")
  _ = press(edit app, escape)
  _ = press(edit app, limit_keys(40_000))
  expect app.desk.layout.roller == Roller { ..workshop().roller, lane_limit: 40_000 }
  _ = press(edit app, "u")
  expect app.desk.layout.value == workshop()
}

test "the help explains packs and the lane limit, and fits the screen" {
  var app = App.new(workshop())
  screen = press(edit app, "?")
  expect screen.contains("go in a pack") and screen.contains("lane limit")
  expect screen.contains("T             trim away the spare pieces")
  expect help.lines().all(line => screen.contains(line))
}

test "settings that are refused or canceled change nothing" {
  var app = App.new(workshop_with([(0, 50, 50)]))
  expect press(edit app, "o{erase}0\r").contains("Width, mm: use 1 to 2000.")
  expect press(edit app, "{erase}59\r").contains("beyond the side")
  expect not press(edit app, escape).contains("Circumference")
  expect app.desk.layout.value == workshop_with([(0, 50, 50)])
}

test "D deletes the chosen shape, unless it has pieces" {
  var app = App.new(workshop_with([(0, 50, 50)]))
  expect press(edit app, "D").contains("Remove this shape's pieces first.")
  expect panel_rows(press(edit app, "3Dy")).has("█▸2 Bar 0")
}

test "X asks before it removes all the pieces, and one u brings them back" {
  var app = App.new(starter.new_layout())
  expect press(edit app, "X").contains("There are no pieces yet.") and app.screen is :roller
  expect press(edit app, "1fX").contains("Remove all 36 pieces?")
  expect press(edit app, "q").contains("Remove all 36 pieces?")
  expect not press(edit app, "n").contains("Remove all") and positions(app).size == 36
  expect not press(edit app, "Xy").contains("Remove all") and positions(app).is_empty()
  _ = press(edit app, "u")
  expect positions(app).size == 36
  expect press(edit app, "u\rX").contains("Remove the 1 piece?")
}

test "D asks before it deletes a shape, unless it's refused" {
  var app = App.new(starter.new_layout())
  expect press(edit app, "3D").contains("Delete the shape Heart?")
  expect not press(edit app, escape).contains("Delete the shape")
  expect shape_names(app) == "Round Finger Heart Star Wedge Ring"
  _ = press(edit app, "Dy")
  expect shape_names(app) == "Round Finger Star Wedge Ring"
  expect press(edit app, "1\r D").contains("Remove this shape's pieces first.")
  expect app.screen is :roller

  app = App.new(Layout.new(Roller {}, named("Only", block(1, 1))))
  expect press(edit app, "D").contains("needs at least one shape") and app.screen is :roller
}

test "a piece stays in the hand through n or Esc, and its carry is still one step" {
  var app = App.new(workshop())
  _ = press(edit app, "\rL2{each("X", "D")}{each("n", escape)}")
  expect press(edit app, "L").contains("70, 50 mm   holding")
  _ = press(edit app, "u")
  expect app.desk.layout.value == workshop()
}

test "y is a step of its own, even with a piece in the hand" {
  var app = App.new(workshop())
  _ = press(edit app, "\rL2{each("X", "D")}y")
  expect app.desk.held is none and app.desk.layout.value != workshop_with([(0, 60, 50)])
  _ = press(edit app, "u")
  expect app.desk.layout.value == workshop_with([(0, 60, 50)])
}

test "while X, D, T or a polygon is asking, any key but y, n and Esc does nothing" {
  var app = App.new(with_pack(workshop_with([(0, 50, 50)]), [2, 0, 0]))
  var session = ui.Session.new((80, 24))
  _ = press(edit app, "+ 2{each("X", "D", "T", "np L b", "np L {escape}")}")
  asking = copy app
  others = List.filled_by(95, code => "{Char(u8(32 + code))}").filter(key => key is not "y" | "n")
  for key in others + ["\r", "\t", backspace, down, shift_right, delete, shift_tab] {
    _ = type_in(edit session, edit app, key)
    expect app == asking and not session.has_quit()
  }

  // Ctrl-Z only suspends the program if the view doesn't take it.
  expect session.active_events().has(:key(:char('z'), :ctrl))
}

type Keystroke = Int where 0 <= it < any_keys.size
const any_keys = "\r\r\r \t{escape}hjklHJKLwasdrmxXuUf12[]neDobpcy+-R?PFT".char_list()

test "after any keys, on any screen, the survey is that of the layout and the layout can be saved" (
  strokes: List<Keystroke>,
  columns: u8,
  rows: u8,
) {
  set_time_limit(120s)
  var start = with_pack(workshop_with([(2, 20, 0)]), each([0, 0, 0], [1, 0, 1]))
  start.set_roller(Roller { width: 50, circumference: 36 })
  var app = App.new(start), session = ui.Session.new((columns / 2, rows / 8))
  for stroke in strokes.first_items(30) {
    _ = type_in(edit session, edit app, "{any_keys[stroke]}")
  }

  final = app.desk.layout.value
  expect app.desk.survey.value == survey.of(final)
  expect layout_file.decode(layout_file.encode(final).bytes) == final

  var current = app.desk
  loop {
    current.undo() catch _ { break }
  }

  expect current.layout.value == start
}

fn pressed_in_turn(strokes: [Keystroke], take app: App) -> App {
  for stroke in strokes.first_items(8) { _ = press(edit app, "{any_keys[stroke]}") }
  app
}

test "on any screen, it takes a question to lose a shape, or several pieces unless T trims them" (
  seed: u64,
  strokes: List<Keystroke>,
) {
  set_time_limit(120s)
  var app = pressed_in_turn(strokes, App.new(each(scattered(seed), assorted(seed))))
  screen = press(edit app, each("", "X", "D", "T"))
  (shapes, pieces) = (app.desk.layout.shapes.size, app.desk.layout.pieces.size)
  for (key, next) in after_each_key(app) {
    // Undo and redo only go back over steps that were taken, and each reverses the other.
    if key is :char('u') | :char('U') { continue }
    if next.desk.layout.shapes.size < shapes {
      expect key == :char('y') and screen.contains("Delete the shape")
    }

    left = next.desk.layout.pieces.size
    if key is :char('T') and left < pieces {
      expect left > 0 and next.desk.survey.packs?.whole == app.desk.survey.packs?.whole
    } else if left < pieces - 1 {
      expect key == :char('y') and screen.contains("Remove all {pieces} pieces?")
    }
  }
}

test "Esc in any dialog puts everything back as it was, whatever was typed there" (
  strokes: List<Small>,
) {
  set_time_limit(120s)

  // The keys that lead up to a dialog, and the one that opens it.
  (lead, opener) = each(
    ("\rL", "o"),
    ("\rL", "P"),
    ("\rL", "X"),
    ("\rL2", "D"),
    ("e", "n"),
    ("en{erase}Other\r", "n"),
    ("n L", "n"),
    ("em", escape),
    ("np L J", "o"),
  )

  var app = App.new(workshop_with([(0, 50, 50)]))
  _ = press(edit app, lead)
  start = copy app
  _ = press(edit app, opener)
  expect app.screen != start.screen

  typing = ["x", "q", "m", "u", "7", " ", "é", "\t", backspace, left_arrow, down, erase]
  _ = press(edit app, strokes.first_items(10).map(key => typing[key]).join("") + escape)
  expect app == start
}
