// A Session runs the view with no terminal.
import ./samples { workshop, workshop_with }

// Types the keys, and returns the text on the screen.
fn press(edit app: App, typed: Str, size: (Int, Int) = (80, 24)) -> Text {
  var session = ui.Session.new(size)
  session.send_keys(typed, uses_alt: false)
  frame = session.render((edit provider) => with ui.View = edit provider { show(edit app) })
  frame.text()
}

test "the cursor wraps around the roller, and stops at its sides" {
  var app = App.new(workshop())
  _ = press(edit app, "KKKKKk\x1b[1;2C\x1b[D")
  expect (app.desk.x, app.desk.y) == (59, 99)
  _ = press(edit app, "LLLLLj")
  expect (app.desk.x, app.desk.y) == (99, 0)
}

test "zooming goes in to a millimetre a column, and back out to the whole roller" {
  var app = App.new(workshop_with([(0, 50, 50)]))
  whole = press(edit app, "")
  expect press(edit app, "+++++").contains("█".repeat(20)) and app.scale == 1
  expect press(edit app, "--") == whole
}
