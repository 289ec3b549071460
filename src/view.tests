// A Session runs the view with no terminal.
import ./samples { workshop, workshop_with }

// Types the keys, and returns the text on the screen.
fn press(edit app: App, typed: Str, size: (Int, Int) = (80, 24)) -> Text {
  var session = ui.Session.new(size)
  session.send_keys(typed, uses_alt: false)
  frame = session.render((edit provider) => with ui.View = edit provider { show(edit app) })
  frame.text()
}

test "the cursor wraps around the roller, and stops at its sides" {
  var app = App.new(workshop())
  _ = press(edit app, "KKKKKk\x1b[1;2C\x1b[D")
  expect (app.desk.x, app.desk.y) == (59, 99)
  _ = press(edit app, "LLLLLj")
  expect (app.desk.x, app.desk.y) == (99, 0)
}

test "zooming goes in to a millimetre a column, and back out to the whole roller" {
  var app = App.new(workshop_with([(0, 50, 50)]))
  whole = press(edit app, "")
  expect press(edit app, "+++++").contains("█".repeat(20)) and app.scale == 1
  expect press(edit app, "--") == whole
}

// Returns the rows of the side panel, with single spaces between their words.
fn panel_rows(screen: Str) -> List<Text> {
  screen.lines().map(line => {
    var row = ""
    for column, char in line.char_list() {
      if column >= 52 { row.push_char(char) }
    }

    row.words().list().join(" ")
  })
}

test "the panel has the yield, the checks, the mix and the lanes" {
  var app = App.new(workshop_with([(0, 12, 0), (0, 50, 50), (2, 80, 50)]))
  expect panel_rows(press(edit app, ""))[1..17] == [
    "Yield 11.0%",
    "Product 1,100 mm²",
    "Scrap 8,900 mm²",
    "Web leaves scrap behind",
    "▒ Pieces too close 1",
    "× Scraps left behind 1",
    "! Thin strands 1",
    "Mix per turn 3",
    "█ Square 67% 2",
    "█ Bar 0",
    "█ Frame 33% 1",
    "Oven lanes cm² count",
    "1 ■■■■■■■■■■■ 4 1",
    "2 0 0",
    "3 ■■■■■■■■■■■ 4 1",
    "4 ■■■■■■■■■ 3 1",
  ]
}

test "a short screen says that its lists go on" {
  var app = App.new(workshop())
  expect press(edit app, "", (80, 16)).contains("… more in the report")
}
