import ./keyboard { erase, escape }
import ./samples { Small, ell_roller, workshop, workshop_with }
import ./screens { after_each_key, panel_rows, press, shape_names }
import ./starter

fn draft_in(app: App) -> Draft? {
  :drawing(drawing) = app.screen else return none
  drawing.draft
}

fn board(app: App) -> Sketch {
  :drawing(drawing) = app.screen else panic("no drawing is open")
  drawing.draft.board.value
}

test "a shape is drawn, named, kept and placed, and its hole is found" {
  var app = App.new(workshop())
  expect press(edit app, "nb LJ").contains("Space ends the box at 11 × 11 mm")
  expect press(edit app, " chhkk hk ").contains("11 × 11 mm, 117 mm²")
  screen = press(edit app, "n{erase}Docked\r\r\rp")
  expect panel_rows(screen).has("█▸4 Docked 100% 1") and screen.contains("4 mm² of scrap stays")
}

test "redrawing a shape changes its pieces, and can be undone" {
  var app = App.new(workshop_with([(0, 50, 50)]))
  expect press(edit app, "eb Ll \r").contains("402 mm²")
  expect press(edit app, "u").contains("400 mm²")
}

test "a drawing that isn't one biscuit stays open, and is discarded only after y" {
  var app = App.new(workshop())
  expect press(edit app, "n\r").contains("The shape has nothing in it.")
  expect press(edit app, "  L  \r").contains("is in separate parts")
  expect press(edit app, escape).contains("Discard this drawing?")
  expect press(edit app, "n").contains("11 × 1 mm")
  _ = press(edit app, escape)
  expect press(edit app, "y").contains("Yield") and app.desk.layout.value == workshop()
}

test "Esc in the Name dialog puts back the name that it opened with" {
  var app = App.new(starter.new_layout())
  screen = press(edit app, "1ens\rnxyz{escape}")
  expect panel_rows(screen)[1] == "Rounds" and app.screen is :drawing(_)
  expect not screen.contains("Name") and not screen.contains("Discard")
  _ = press(edit app, "\r")
  expect shape_names(app) == "Rounds Finger Heart Star Wedge Ring"
}

test "Esc asks before it discards a change to a shape that's being redrawn" {
  var app = App.new(ell_roller())
  _ = press(edit app, "1em")
  changed = board(app)
  expect press(edit app, escape).contains("Discard this drawing?")
  screen = press(edit app, "n")
  expect not screen.contains("Discard") and screen.contains("30 × 30 mm, 700 mm²")
  expect board(app) == changed
}

test "Esc asks whenever a drawing has changed, whether its shape is new or not" (
  strokes: List<Small>,
) {
  var app = App.new(ell_roller())
  _ = press(edit app, each("n", "e"))
  opened = board(app)
  typing = [" ", " ", " L ", " J ", "H", "k", "b", "o", "p", "c", "m", "u"]
  _ = press(edit app, strokes.first_items(8).map(key => typing[key]).join(""))
  if board(app) == opened { return }

  // The first Esc only drops a figure that has been started, and may ask about that.
  if app.screen is :drawing(drawing) and not drawing.draft.corners.is_empty() {
    if press(edit app, escape).contains("Discard this polygon?") { _ = press(edit app, "y") }
  }

  expect press(edit app, escape).contains("Discard this drawing?")
}

test "Esc and o ask before they discard a polygon, which can then be finished" {
  var app = App.new(starter.new_layout())
  expect press(edit app, "np LL JJ {escape}").contains("Discard this polygon?")
  expect not press(edit app, "n").contains("Discard")
  expect press(edit app, "o").contains("Discard this polygon?")
  expect not press(edit app, escape).contains("Discard")
  expect press(edit app, "HH \r").contains("21 × 21 mm, 441 mm²")
}

test "y then drops the polygon, or starts a box or an oval from its first corner" {
  var app = App.new(starter.new_layout())
  (key, progress) = each(
    (escape, "Space starts the polygon"),
    ("b", "Space ends the box at 21 × 21 mm"),
    ("o", "Space ends the oval at 21 × 21 mm"),
  )

  expect press(edit app, "np LL JJ {key}").contains("Discard this polygon?")
  screen = press(edit app, "y")
  expect screen.contains(progress) and not screen.contains("Discard")
}

test "no key loses two corners or more without a question, and nothing asks about fewer" (
  strokes: List<Small>,
) {
  set_time_limit(120s)
  var app = App.new(workshop())
  typing = ["L ", "J ", "h ", "k ", "Hj ", "lK ", "L", "p", "c", "m", "u", "\r"]
  _ = press(
    edit app,
    each("np", "ep", "n") + strokes.first_items(6).map(key => typing[key]).join(""),
  )
  started = draft_in(app) else return
  for (key, next) in after_each_key(app) {
    var asked = copy next
    is_asking = press(edit asked, "").contains("Discard this polygon?")
    expect is_asking == (started.corners.size >= 2 and key is :escape | :char('b') | :char('o'))
    if is_asking { expect draft_in(next) == started }

    // Corners that have been painted as a figure aren't lost, and u takes back just one.
    if started.corners.size >= 2 {
      left = draft_in(next) else panic("{key} closed the drawing")
      is_painted = key is :enter | :char(' ') and left.has_changes()
      kept = started.corners.size - if key is :char('u') { 1 } else { 0 }
      expect is_painted or left.corners.first_items(kept) == started.corners[..kept]
    }
  }
}
