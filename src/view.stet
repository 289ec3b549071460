// The main screen, which shows the roller, and what each key does there.
import extra/term_ui as ui
import extra/tui { Style }
import ./app { App }
import ./keys { is_typed }
import ./roller_picture
import ./side_panel

// This runs again after every key or timer, so change the state only inside a handler.
pub fn show(edit app: App) {
  roller = app.desk.layout.roller
  ui.label(
    " Roller {roller.width} × {roller.circumference} mm   gap {roller.gap} mm   strand {roller.strand} mm",
    style: Style { reverse: true },
  )
  ui.row(height: :fill, gap: 1, () => {
    ui.with_size((columns, rows) => roller_canvas(edit app, columns, rows))
    side_panel.show(app.desk)
  })

  if keys.movement() is some((right, down)) { app.desk.move_by(right, down) }
  if is_typed('q') { ui.quit() }
}

fn roller_canvas(edit app: App, columns: Size, rows: Size) {
  whole = roller_picture.fitting_scale(app.desk.layout.roller, columns, rows)
  scale = min(app.scale else whole, whole)
  ui.canvas((edit frame) => roller_picture.draw(edit frame, app.desk, scale))
  for key in ['+', '='] {
    if is_typed(key) { app.scale = max(scale * 2 / 3, 1) }
  }

  if is_typed('-') {
    wider = (scale * 3).ceil_div(2)
    app.scale = if wider < whole { wider } else { none }
  }
}
