// The questions that X, D and T ask, and what every question and dialog has in common.
import extra/term_ui as ui
import ./app { App }
import ./keyboard {
  Keystroke, any_keys, backspace, delete, down, erase, escape, left_arrow, shift_right, shift_tab,
}
import ./layout { Layout }
import ./roller { Roller }
import ./samples { Small, assorted, block, named, scattered, with_pack, workshop, workshop_with }
import ./screens { after_each_key, panel_rows, positions, press, shape_names, type_in }
import ./starter

test "X asks before it removes all the pieces, and one u brings them back" {
  var app = App.new(starter.new_layout())
  expect press(edit app, "X").contains("There are no pieces yet.") and app.screen is :roller
  expect press(edit app, "1fX").contains("Remove all 36 pieces?")
  expect press(edit app, "q").contains("Remove all 36 pieces?")
  expect not press(edit app, "n").contains("Remove all") and positions(app).size == 36
  expect not press(edit app, "Xy").contains("Remove all") and positions(app).is_empty()
  _ = press(edit app, "u")
  expect positions(app).size == 36
  expect press(edit app, "u\rX").contains("Remove the 1 piece?")
}

test "D deletes the chosen shape, unless it has pieces" {
  var app = App.new(workshop_with([(0, 50, 50)]))
  expect press(edit app, "D").contains("Remove this shape's pieces first.")
  expect panel_rows(press(edit app, "3Dy")).has("█▸2 Bar 0")
}

test "D asks before it deletes a shape, unless it's refused" {
  var app = App.new(starter.new_layout())
  expect press(edit app, "3D").contains("Delete the shape Heart?")
  expect not press(edit app, escape).contains("Delete the shape")
  expect shape_names(app) == "Round Finger Heart Star Wedge Ring"
  _ = press(edit app, "Dy")
  expect shape_names(app) == "Round Finger Star Wedge Ring"
  expect press(edit app, "1\r D").contains("Remove this shape's pieces first.")
  expect app.screen is :roller

  app = App.new(Layout.new(Roller {}, named("Only", block(1, 1))))
  expect press(edit app, "D").contains("needs at least one shape") and app.screen is :roller
}

test "a piece stays in the hand through n or Esc, and its carry is still one step" {
  var app = App.new(workshop())
  _ = press(edit app, "\rL2{each("X", "D")}{each("n", escape)}")
  expect press(edit app, "L").contains("70, 50 mm   holding")
  _ = press(edit app, "u")
  expect app.desk.layout.value == workshop()
}

test "y is a step of its own, even with a piece in the hand" {
  var app = App.new(workshop())
  _ = press(edit app, "\rL2{each("X", "D")}y")
  expect app.desk.held is none and app.desk.layout.value != workshop_with([(0, 60, 50)])
  _ = press(edit app, "u")
  expect app.desk.layout.value == workshop_with([(0, 60, 50)])
}

test "while X, D, T or a polygon is asking, any key but y, n and Esc does nothing" {
  var app = App.new(with_pack(workshop_with([(0, 50, 50)]), [2, 0, 0]))
  var session = ui.Session.new((80, 24))
  _ = press(edit app, "+ 2{each("X", "D", "T", "np L b", "np L {escape}")}")
  asking = copy app
  others = List.filled_by(95, code => "{Char(u8(32 + code))}").filter(key => key is not "y" | "n")
  for key in others + ["\r", "\t", backspace, down, shift_right, delete, shift_tab] {
    _ = type_in(edit session, edit app, key)
    expect app == asking and not session.has_quit()
  }

  // Ctrl-Z only suspends the program if the view doesn't take it.
  expect session.active_events().has(:key(:char('z'), :ctrl))
}

fn pressed_in_turn(strokes: [Keystroke], take app: App) -> App {
  for stroke in strokes.first_items(8) { _ = press(edit app, "{any_keys[stroke]}") }
  app
}

test "on any screen, it takes a question to lose a shape, or several pieces unless T trims them" (
  seed: u64,
  strokes: List<Keystroke>,
) {
  set_time_limit(120s)
  var app = pressed_in_turn(strokes, App.new(each(scattered(seed), assorted(seed))))
  screen = press(edit app, each("", "X", "D", "T"))
  (shapes, pieces) = (app.desk.layout.shapes.size, app.desk.layout.pieces.size)
  for (key, next) in after_each_key(app) {
    // Undo and redo only go back over steps that were taken, and each reverses the other.
    if key is :char('u') | :char('U') { continue }
    if next.desk.layout.shapes.size < shapes {
      expect key == :char('y') and screen.contains("Delete the shape")
    }

    left = next.desk.layout.pieces.size
    if key is :char('T') and left < pieces {
      expect left > 0 and next.desk.survey.packs?.whole == app.desk.survey.packs?.whole
    } else if left < pieces - 1 {
      expect key == :char('y') and screen.contains("Remove all {pieces} pieces?")
    }
  }
}

test "Esc in any dialog puts everything back as it was, whatever was typed there" (
  strokes: List<Small>,
) {
  set_time_limit(120s)

  // The keys that lead up to a dialog, and the one that opens it.
  (lead, opener) = each(
    ("\rL", "o"),
    ("\rL", "P"),
    ("\rL", "X"),
    ("\rL2", "D"),
    ("e", "n"),
    ("en{erase}Other\r", "n"),
    ("n L", "n"),
    ("em", escape),
    ("np L J", "o"),
  )

  var app = App.new(workshop_with([(0, 50, 50)]))
  _ = press(edit app, lead)
  start = copy app
  _ = press(edit app, opener)
  expect app.screen != start.screen

  typing = ["x", "q", "m", "u", "7", " ", "é", "\t", backspace, left_arrow, down, erase]
  _ = press(edit app, strokes.first_items(10).map(key => typing[key]).join("") + escape)
  expect app == start
}
