// The main screen, which shows the roller, and what each key does there.
import extra/term_ui as ui
import extra/tui { Style }
import ./app { App }
import ./desk { Desk }
import ./keys { is_typed }
import ./layout
import ./roller_picture
import ./side_panel

// This runs again after every key or timer, so change the state only inside a handler.
pub fn show(edit app: App) {
  title_bar(app)
  ui.row(height: :fill, gap: 1, () => {
    ui.with_size((columns, rows) => roller_canvas(edit app, columns, rows))
    side_panel.show(app.desk)
  })

  status_line(app)
  hint = if app.desk.held is none {
    "Enter place  Space pick up  1-9 shape  f fill  q quit"
  } else {
    "←↑↓→ move  wasd slide  r turn  m mirror  x remove  Space put down"
  }

  ui.label(hint, style: Style { dim: true })

  ui.intercept_keys(_ => {
    app.notice.clear()
    false
  })

  piece_keys(edit app.desk) catch e {
    app.notice = match e {
      desk.Miss(miss) => "{miss.message}"
      layout.Refusal(refusal) => "{refusal.message}"
    }
  }

  if is_typed('q') { ui.quit() }
}

fn title_bar(app: App) {
  if app.save_error is some(reason) {
    return ui.label(" Not saved: {reason}", style: Style { color: :red, reverse: true, bold: true })
  }

  roller = app.desk.layout.roller
  limits = "gap {roller.gap} mm   strand {roller.strand} mm"
  ui.label(" Roller {roller.width} × {roller.circumference} mm   {limits}", style: Style {
    reverse: true,
  })
}

fn piece_keys(edit current: Desk) {
  if keys.movement() is some((right, down)) { current.move_by(right, down) }
  if ui.is_pressed(:enter) { current.place() }
  if is_typed(' ') {
    if current.held is none { current.pick_up() } else { current.put_down() }
  }

  if ui.is_pressed(:escape) { current.put_down() }
  if is_typed('w') { current.slide(0, -1) }
  if is_typed('a') { current.slide(-1, 0) }
  if is_typed('s') { current.slide(0, 1) }
  if is_typed('d') { current.slide(1, 0) }
  if is_typed('f') { current.fill() }
  if is_typed('r') { current.turn() }
  if is_typed('m') { current.mirror() }
  if is_typed('x') or ui.is_pressed(:delete) { current.remove() }
  if is_typed('X') { current.clear() }
  if is_typed('u') { current.undo() }
  if is_typed('U') { current.redo() }

  count = current.layout.shapes.size
  for shape, digit in "123456789".char_list().first_items(count) {
    if is_typed(digit) { current.choose(shape) }
  }

  if is_typed(']') { current.choose((current.chosen + 1) % count) }
  if is_typed('[') { current.choose((current.chosen + count - 1) % count) }
}

fn status_line(app: App) {
  if not app.notice.is_empty() {
    return ui.label(app.notice, style: Style { color: :yellow, bold: true })
  }

  current = app.desk
  shapes = current.layout.shapes
  what = match current.target() {
    some(index) => {
      name = shapes[current.layout.pieces[index].shape].name
      if current.held is none { "on {name}" } else { "holding {name}" }
    }
    none => "next piece: {shapes[current.chosen].name}"
  }

  ui.label("{current.x}, {current.y} mm   {what}")
}

fn roller_canvas(edit app: App, columns: Size, rows: Size) {
  whole = roller_picture.fitting_scale(app.desk.layout.roller, columns, rows)
  scale = min(app.scale else whole, whole)
  ui.canvas((edit frame) => roller_picture.draw(edit frame, app.desk, scale))
  for key in ['+', '='] {
    if is_typed(key) { app.scale = max(scale * 2 / 3, 1) }
  }

  if is_typed('-') {
    wider = (scale * 3).ceil_div(2)
    app.scale = if wider < whole { wider } else { none }
  }
}
