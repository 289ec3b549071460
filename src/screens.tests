// Runs the view with no terminal, and reads back what it shows, for the tests of several modules.
import extra/term_ui as ui
import extra/tui { Frame, Style }
import ./app { App }
import ./roller_picture
import ./view

// Types the keys in a session that goes on, and returns the screen.
pub fn type_in(edit session: ui.Session, edit app: App, typed: Str) -> Frame {
  session.send_keys(typed)
  session.render((edit provider) => with ui.View = edit provider { view.show(edit app) })
}

// Types the keys in a new session, and returns the screen.
pub fn frame_after(edit app: App, typed: Str, size: (Int, Int) = (80, 24)) -> Frame {
  var session = ui.Session.new(size)
  type_in(edit session, edit app, typed)
}

// Types the keys in a new session, and returns the text on the screen.
pub fn press(edit app: App, typed: Str, size: (Int, Int) = (80, 24)) -> Text {
  frame_after(edit app, typed, size).text()
}

// In a window of 80 columns, the side panel starts here.
pub const panel_column = 52

// Returns the rows of the side panel, with single spaces between their words.
pub fn panel_rows(screen: Str) -> List<Text> {
  screen.lines().map(line => {
    var row = ""
    for column, char in line.char_list() {
      if column >= panel_column { row.push_char(char) }
    }

    row.words().list().join(" ")
  })
}

pub data Character { glyph: Char, style: Style, column: Int, row: Int }

// Returns every character of the frame, a row at a time.
pub fn characters_in(frame: Frame) -> List<Character> {
  var characters = List<Character>()
  for row, runs in frame.runs() {
    var column = 0
    for run in runs {
      for glyph in run.text.chars {
        characters.push(Character { glyph, style: run.style, column, row })
        column += 1
      }
    }
  }

  characters
}

// Returns the one character that's drawn in the cursor's colors.
pub fn cursor_in(frame: Frame) -> Character {
  background = roller_picture.cursor_style.background
  [cursor] = characters_in(frame).filter(each => each.style.background == background)
    else panic("there should be one cursor")
  cursor
}

// Returns each piece's shape, x and y.
pub fn positions(app: App) -> List<(Int, Int, Int)> {
  app.desk.layout.pieces.map(piece => (piece.shape, piece.x, piece.y))
}

pub fn shape_names(app: App) -> Text { app.desk.layout.shapes.map(shape => shape.name).join(" ") }

// Returns the app as it would be after each key that its screen listens for.
pub fn after_each_key(app: App) -> List<(tui.Key, App)> {
  var outcomes = List<(tui.Key, App)>(), session = ui.Session.new((80, 24)), shown = copy app
  _ = type_in(edit session, edit shown, "")
  for event in session.active_events() {
    :key(key, _) = event else continue
    var next = copy app, fresh = ui.Session.new((80, 24))
    fresh.send_event(event)
    _ = type_in(edit fresh, edit next, "")
    outcomes.push((key, next))
  }

  outcomes
}
