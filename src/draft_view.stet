// The screen on which a shape is drawn, and what each key does there.
import extra/term_ui as ui
import extra/tui { Color, Frame, Style }
import ./app { App, Drawing, Interruption }
import ./draft { Draft }
import ./keys { is_typed }
import ./report
import ./sketch { Sketch, board_size }
import ./yes_no

const key_list = """
  Arrows  move, Shift for 10
  Space   set a corner
  b o p   box, oval, polygon
  c       add or cut away
  m       mirror the left half
  u       undo
  + -     zoom
  n       name the shape
  Enter   keep the shape
  Esc     discard it
  """

const max_scale = 6

// How a drawing is left.
type Exit = keep | discard

pub fn show(edit app: App, take drawing: Drawing) {
  drawing_screen(drawing, app.notice)
  exit = drawing_keys(edit drawing) else show_dialog(edit drawing)
  match exit {
    none => app.screen = :drawing(drawing)
    :keep => app.keep(drawing.draft)
    :discard => app.show_roller()
  }
}

fn drawing_screen(drawing: Drawing, notice: Str) {
  ui.row(height: :fill, gap: 1, () => {
    ui.canvas((edit frame) => draw_board(edit frame, drawing.draft, drawing.scale))
    ui.column(width: :fixed(28), () => side_panel(drawing.draft))
  })

  if notice.is_empty() {
    ui.label(progress(drawing.draft))
  } else {
    ui.label(notice, style: Style { color: :yellow, bold: true })
  }
}

fn drawing_keys(edit drawing: Drawing) -> Exit? {
  if is_typed('+') or is_typed('=') { drawing.scale = max(drawing.scale - 1, 1) }
  if is_typed('-') { drawing.scale = min(drawing.scale + 1, max_scale) }
  if is_typed('n') { drawing.dialog = :name(drawing.draft.name) }
  if is_typed('b') { ask_or_abandon(edit drawing, :tool(:box)) }
  if is_typed('o') { ask_or_abandon(edit drawing, :tool(:oval)) }

  edit current = drawing.draft
  if keys.movement() is some((right, down)) { current.move_by(right, down) }
  if is_typed(' ') { current.set_corner() }
  if is_typed('p') { current.choose(:polygon) }
  if is_typed('c') { current.is_cutting = not current.is_cutting }
  if is_typed('m') { current.reflect() }
  if is_typed('u') { current.undo() }

  // Enter and Esc end a figure that has been started, or else the drawing.
  has_figure = not current.corners.is_empty()
  if ui.is_pressed(:enter) {
    if not has_figure { return :keep }
    current.finish_figure()
  }

  if ui.is_pressed(:escape) {
    if has_figure {
      ask_or_abandon(edit drawing, :escape)
    } else if drawing.draft.has_changes() {
      drawing.dialog = :discard_drawing
    } else {
      return :discard
    }
  }

  none
}

// Only a polygon has two corners or more, and undo wouldn't bring them back.
fn ask_or_abandon(edit drawing: Drawing, interruption: Interruption) {
  if drawing.draft.corners.size >= 2 {
    drawing.dialog = :discard_polygon(interruption)
  } else {
    abandon(edit drawing.draft, interruption)
  }
}

// Drops the figure that has been started. If another tool takes over, that keeps the first corner.
fn abandon(edit current: Draft, interruption: Interruption) {
  match interruption {
    :escape => current.drop_figure()
    :tool(tool) => current.choose(tool)
  }
}

// Shows the dialog that's open, if there is one.
fn show_dialog(edit drawing: Drawing) -> Exit? {
  match try copy drawing.dialog {
    :name(opened_with) => name_dialog(edit drawing, opened_with)
    :discard_drawing => {
      answer = try yes_no.ask(:discard_drawing)
      if answer is :yes { return :discard }
      drawing.dialog = none
    }
    :discard_polygon(interruption) => {
      answer = try yes_no.ask(:discard_polygon)
      if answer is :yes { abandon(edit drawing.draft, interruption) }
      drawing.dialog = none
    }
  }

  none
}

fn name_dialog(edit drawing: Drawing, opened_with: Str) {
  ui.dialog("name", "Name", width: :fixed(36), () => {
    if ui.text_input("name", edit drawing.draft.name) { drawing.dialog = none }
    if ui.is_pressed(:escape) { (drawing.draft.name, drawing.dialog) = (opened_with, none) }
  })
}

fn side_panel(current: Draft) {
  ui.label(current.name, style: Style { bold: true, color: :cyan })
  ui.label(match current.board.stamp() {
    some(drawn) => "{drawn.width} × {drawn.height()} mm, {report.area(drawn.area())}"
    none => "Nothing is drawn yet"
  })

  ui.label(
    "Tool: {current.tool.name}, {if current.is_cutting { "cutting away" } else { "adding" }}"
  )
  ui.label("")
  for line in key_list.lines() { ui.label(line, style: Style { dim: true }) }
}

fn progress(current: Draft) -> Text {
  (x, y) = (current.cursor.x, current.cursor.y)
  place = "{x - board_size / 2}, {y - board_size / 2} mm"
  last = current.corners.last() else return "{place}   Space starts the {current.tool.name}"
  if current.tool == :polygon {
    return "{place}   Space sets a corner, and Enter ends the polygon"
  }

  "{place}   Space ends the {current.tool.name} at {(x - last.x).abs() + 1} × {(y - last.y).abs() + 1} mm"
}

// Each character shows two dots, one above the other, and a dot is `scale` millimetres each way.
fn draw_board(edit frame: Frame, current: Draft, scale: Size) {
  figure = current.figure().map(started => started.sketch()) else Sketch.blank()
  left = first_dot(frame.columns, current.cursor.x, scale)
  top = first_dot(2 * frame.rows, current.cursor.y, scale)
  for row in 0..frame.rows {
    for column in 0..frame.columns {
      (x, y) = ((left + column) * scale, (top + 2 * row) * scale)
      upper = dot_color(current, figure, x, y, scale)
      lower = dot_color(current, figure, x, y + scale, scale)
      (glyph, color, background) = match (upper, lower) {
        (none, none) => (" ", Color.usual, paper_color(x, y))
        (some(ink), none) => ("▀", ink, paper_color(x, y))
        (none, some(ink)) => ("▄", ink, paper_color(x, y))
        (some(above), some(below)) => (if above == below { "█" } else { "▀" }, above, below)
      }

      frame.put(column, row, glyph, Style { color, background })
    }
  }
}

// Keeps the board in the middle, until the cursor nears an edge of the screen.
fn first_dot(room: Size, cursor: Int, scale: Size) -> Int {
  reach = max(room / 2 - 3, 0)
  (board_size / 2 / scale).clamp(cursor / scale - reach, cursor / scale + reach) - room / 2
}

// Returns none for bare paper.
fn dot_color(current: Draft, figure: Sketch, x: Int, y: Int, scale: Size) -> Color? {
  if x <= current.cursor.x < x + scale and y <= current.cursor.y < y + scale {
    return :rgb(80, 230, 240)
  }

  if figure.has_any(x, y, scale) {
    return if current.is_cutting { :rgb(200, 70, 70) } else { :rgb(120, 190, 120) }
  }

  if current.board.has_any(x, y, scale) { :rgb(232, 186, 112) } else { none }
}

// The board is checked in centimetres.
fn paper_color(x: Int, y: Int) -> Color {
  if not (0 <= x < board_size and 0 <= y < board_size) { return :usual }
  if (x / 10 + y / 10) % 2 == 0 { :numbered(236) } else { :numbered(237) }
}
