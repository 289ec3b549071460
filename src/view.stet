// The main screen, which shows the roller, and what each key does there.
import extra/term_ui as ui
import extra/tui { Run, Style }
import ./app { App, Removal }
import ./desk { Desk }
import ./draft_view
import ./keys { is_typed }
import ./layout
import ./pack_form { PackForm }
import ./roller_form { RollerForm }
import ./roller_picture
import ./side_panel
import ./yes_no

const help = """
  The sheet runs up the screen. ▸ ◂ mark the wraparound, with the turns before
  and after dimmed beyond it. The oven lanes are numbered along the top.
  ▒ too close   × stays behind   ! thin strand   ? held only by strands

  Arrows, hjkl  move 1 mm, or 10 with Shift    + -    zoom
  1-9  [ ]      choose a shape                 Tab    go to the next piece
  Enter         place one, and hold it         p      go to the next problem
  Space         pick up, or put down           R      read the whole report
  r  m          turn, mirror                   u  U   undo, redo
  w a s d       slide up to the next piece     x  X   remove one, remove all
  f  F          fill with a shape, with packs  o  P   set the roller, the pack
  T             trim away the spare pieces     q      quit
  n  e  D       new, edit, delete a shape

  P sets how many of each shape go in a pack. F adds just the pieces that make
  more whole packs, and counts those you have. Any piece in no pack is spare.
  The last field of o is the lane limit, or 0 for none. A lane that's over it
  is a problem, marked ▲ in the panel, and f and F never take a lane over it.

  Every change is saved as you work, and a drawing is saved when you keep it.
  """

// This runs again after every key or timer, so change the state only inside a handler.
pub fn show(edit app: App) {
  // Whatever the screen, it takes a y to remove all the pieces or to delete a shape.
  claim before layout.Layout.clear_pieces(_) { is_typed('y') returned true }
  claim before layout.Layout.remove_shape(_, _) { is_typed('y') returned true }

  title_bar(app)
  ui.intercept_keys(_ => {
    app.notice.clear()
    false
  })

  match copy app.screen {
    :roller => roller_screen(edit app)
    :drawing(drawing) => draft_view.show(edit app, drawing)
    :removing(removal) => {
      roller_screen(edit app)
      removal_dialog(edit app, removal)
    }
    :settings(form) => {
      roller_screen(edit app)
      settings_dialog(edit app, form)
    }
    :pack(form) => {
      roller_screen(edit app)
      pack_dialog(edit app, form)
    }
    :page(title, lines) => page_screen(edit app, title, lines.value)
  }
}

fn roller_screen(edit app: App) {
  ui.row(height: :fill, gap: 1, () => {
    ui.with_size((columns, rows) => roller_canvas(edit app, columns, rows))
    side_panel.show(app.desk)
  })

  status_line(app)
  hint = if app.desk.held is none {
    "? help  Enter place  Space lift  1-9 shape  n draw  f fill  o roller  q quit"
  } else {
    "? help  ←↑↓→ move  wasd slide  r turn  m mirror  x remove  Space put down"
  }

  ui.label(hint, style: Style { dim: true })

  {
    piece_keys(edit app.desk)
    screen_keys(edit app)
  } catch e {
    app.notice = match e {
      desk.Miss(miss) => "{miss.message}"
      layout.Refusal(refusal) => "{refusal.message}"
    }
  }
}

fn screen_keys(edit app: App) {
  if is_typed('p') { app.visit_problem() }
  if is_typed('F') { app.fill_packs() }
  if is_typed('T') { app.trim() }
  if is_typed('n') { app.draw_new_shape() }
  if is_typed('e') { app.redraw_chosen_shape() }
  if is_typed('X') { app.ask_to_clear() }
  if is_typed('D') { app.ask_to_delete_shape() }
  if is_typed('o') { app.open_settings() }
  if is_typed('P') { app.open_pack() }
  if is_typed('R') { app.open_report() }
  if is_typed('?') {
    app.screen = :page("Help", Frozen.of(help.lines().map(line => "{line}")))
  }

  if is_typed('q') { ui.quit() }
}

fn removal_dialog(edit app: App, removal: Removal) {
  count = app.desk.layout.pieces.size
  question = match removal {
    :all_pieces | :all_as_spares => {
      if count == 1 { "Remove the 1 piece?" } else { "Remove all {count} pieces?" }
    }
    :chosen_shape => "Delete the shape {app.desk.layout.shapes[app.desk.chosen].name}?"
  }

  // The question isn't the title, which would cut a long name short.
  var details = List<Run>()
  if removal is :all_as_spares { details.push(Run { text: "{desk.Miss.all_spare.message}" }) }
  details.push(Run { text: question, style: Style { bold: true } })
  match yes_no.ask(:remove, details) {
    :yes => app.remove(removal)
    :no => app.show_roller()
    none => {}
  }
}

fn settings_dialog(edit app: App, take form: RollerForm) {
  titles = roller_form.Field.all.map(field => "{field.title}")
  answer = form_dialog("Roller", titles, edit form.typed, app.notice)
  app.screen = if answer is :canceled { :roller } else { :settings(form) }
  if answer is :submitted { app.apply_settings(form) }
}

fn pack_dialog(edit app: App, take form: PackForm) {
  names = app.desk.layout.shapes.map(shape => shape.name)
  answer = form_dialog("Pack", names, edit form.typed, app.notice)
  app.screen = if answer is :canceled { :roller } else { :pack(form) }
  if answer is :submitted { app.apply_pack(form) }
}

type Answer = submitted | canceled

// Shows a field for each of the titles. Returns none until Enter or Esc is pressed.
fn form_dialog(heading: Str, titles: [Text], edit typed: [Text], notice: Str) -> Answer? {
  var answer: Answer? = none
  ui.dialog(heading, heading, width: :fixed(44), () => {
    // The fields scroll by themselves, so that the notice stays in sight however many there are.
    ui.scroll("fields", takes_focus: false, height: :fit, () => {
      for index, title in titles {
        ui.row(gap: 1, () => {
          ui.label(title, width: :fixed(19))
          if ui.text_input("{index}", edit typed[index]) { answer = :submitted }
        })
      }
    })

    ui.text(notice, style: Style { color: :yellow })
    ui.label("↑↓ field  Enter apply  Esc cancel", style: Style { dim: true })
    if ui.is_pressed(:escape) { answer = :canceled }
  })

  answer
}

fn page_screen(edit app: App, title: Str, lines: [Text]) {
  ui.panel(
    title,
    height: :fill,
    () => ui.scroll_list("page", lines.size, row => ui.label(lines[row])),
  )
  ui.label("↑↓ PgUp PgDn scroll  Esc back", style: Style { dim: true })
  if ui.is_pressed(:escape) or is_typed('q') { app.show_roller() }
}

fn title_bar(app: App) {
  if app.save_error is some(reason) {
    return ui.label(" Not saved: {reason}", style: Style { color: :red, reverse: true, bold: true })
  }

  roller = app.desk.layout.roller
  limits = "gap {roller.gap} mm   strand {roller.strand} mm"
  ui.label(" Roller {roller.width} × {roller.circumference} mm   {limits}", style: Style {
    reverse: true,
  })
}

fn piece_keys(edit current: Desk) {
  if keys.movement() is some((right, down)) { current.move_by(right, down) }
  if ui.is_pressed(:enter) { current.place() }
  if is_typed(' ') {
    if current.held is none { current.pick_up() } else { current.put_down() }
  }

  if ui.is_pressed(:escape) { current.put_down() }
  if ui.is_pressed(:tab) { current.visit_piece(1) }
  if ui.is_pressed(:tab, mods: :shift) { current.visit_piece(-1) }
  if is_typed('w') { current.slide(0, -1) }
  if is_typed('a') { current.slide(-1, 0) }
  if is_typed('s') { current.slide(0, 1) }
  if is_typed('d') { current.slide(1, 0) }
  if is_typed('f') { current.fill() }
  if is_typed('r') { current.turn() }
  if is_typed('m') { current.mirror() }
  if is_typed('x') or ui.is_pressed(:delete) { current.remove() }
  if is_typed('u') { current.undo() }
  if is_typed('U') { current.redo() }

  count = current.layout.shapes.size
  for shape, digit in "123456789".char_list().first_items(count) {
    if is_typed(digit) { current.choose(shape) }
  }

  if is_typed(']') { current.choose((current.chosen + 1) % count) }
  if is_typed('[') { current.choose((current.chosen + count - 1) % count) }
}

fn status_line(app: App) {
  if not app.notice.is_empty() {
    return ui.label(app.notice, style: Style { color: :yellow, bold: true })
  }

  current = app.desk
  shapes = current.layout.shapes
  what = match current.target() {
    some(index) => {
      name = shapes[current.layout.pieces[index].shape].name
      if current.held is none { "on {name}" } else { "holding {name}" }
    }
    none => "next piece: {shapes[current.chosen].name}"
  }

  ui.label("{current.x}, {current.y} mm   {what}")
}

fn roller_canvas(edit app: App, columns: Size, rows: Size) {
  whole = roller_picture.fitting_scale(app.desk.layout.roller, columns, rows)
  scale = min(app.scale else whole, whole)
  ui.canvas((edit frame) => roller_picture.draw(edit frame, app.desk, scale))
  for key in ['+', '='] {
    if is_typed(key) { app.scale = max(scale * 2 / 3, 1) }
  }

  if is_typed('-') {
    wider = (scale * 3).ceil_div(2)
    app.scale = if wider < whole { wider } else { none }
  }
}
