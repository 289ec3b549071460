// Draws the unrolled surface, with the turns before and after it dimmed above and below.
//
// A character is `scale` millimetres wide and twice as tall, and shows four quarters. Whatever the
// scale, one square of loose scrap or of strand is enough to mark its whole character, and a piece
// that's too close makes at least one character pink.
//
// Drawing finds what's in each character's `Patch` of the sheet, and which characters to make pink.
// `top_layer` then says what covers what, and `character` gives that its glyph and its style.
part proofs/roller_picture

import extra/tui { Color, Frame, Style }
import ./cutter { Cutter }
import ./desk { Desk }
import ./dough { Fate }
import ./roller { Roller }
import ./stamp { Stamp }

type Rgb = (u8, u8, u8)

const web_color: Rgb = (66, 56, 46)
const hanging_color: Rgb = (112, 88, 20)
const misplaced_color: Rgb = (255, 95, 135)
const held_color: Rgb = (255, 255, 255)
const held_misplaced_color: Rgb = (255, 175, 200)

const shape_colors: [Rgb; 6] = [
  (232, 186, 112),
  (150, 196, 140),
  (204, 156, 204),
  (128, 184, 216),
  (222, 150, 104),
  (206, 204, 176),
]

pub const misplaced_style = Style { color: shaded(misplaced_color, true) }

pub const loose_style = Style {
  color: :rgb(255, 255, 255),
  background: :rgb(200, 30, 30),
  bold: true,
}

pub const strand_style = Style { color: :rgb(0, 0, 0), background: :rgb(250, 210, 40), bold: true }
pub const cursor_style = Style { color: :rgb(0, 0, 0), background: :rgb(80, 230, 240), bold: true }

table Warning | glyph: Str | style: Style {
  loose       | "×"        | loose_style
  strand      | "!"        | strand_style
}

// The bits of an index are the top left, top right, bottom left and bottom right quarters.
const quarter_glyphs = [
  "·", "▘", "▝", "▀", "▖", "▌", "▞", "▛", "▗", "▚", "▐", "▜", "▄", "▙", "▟", "█",
]

pub fn shape_color(shape: Size) -> Color { shaded(shape_colors[shape % shape_colors.size], true) }

// The other rows of the sheet belong to the turns before and after, which are dimmed.
fn is_in_this_turn(roller: Roller, y: Int) -> Bool { 0 <= y < roller.circumference }

fn shaded(color: Rgb, is_bright: Bool) -> Color {
  (red, green, blue) = color
  if is_bright { :rgb(red, green, blue) } else { :rgb(red / 2, green / 2, blue / 2) }
}

// Returns the smallest scale that shows a whole turn, and a row of the turn on each side. That
// leaves out a column on each side for the wraparound's marks, and a row for the lanes.
pub fn fitting_scale(roller: Roller, columns: Size, rows: Size) -> Size {
  max(
    roller.width.ceil_div(max(columns - 2, 1)),
    roller.circumference.ceil_div(2 * max(rows - 3, 1)),
  )
}

// The part of the sheet that's shown, in characters from the roller's top left corner.
type Window { scale: Size, left: Int, top: Int, columns: Size, rows: Size }

// Returns where to start, so that all of `size` is in the middle, or else the cursor is.
pub fn first_shown(size: Int, room: Int, cursor: Int) -> Int {
  if size <= room { (size - room) / 2 } else { cursor - room / 2 }
}

// Some character of the window has this square of the sheet in it.
spec fn is_in_sight(window: Window, x: Int, y: Int) -> Bool {
  window.left * window.scale <= x < (window.left + window.columns) * window.scale
    and window.top * 2 * window.scale <= y < (window.top + window.rows) * 2 * window.scale
}

fn Window.new(desk: Desk, frame_columns: Size, frame_rows: Size, scale: Size) -> Window {
  require frame_columns >= 3 and frame_rows >= 2 and scale >= 1

  // It fits beside the wraparound's marks and below the lanes.
  claim result.scale == scale
    and result.columns <= frame_columns - 2
    and result.rows <= frame_rows - 1
  claim is_in_sight(result, desk.x, desk.y)

  // Zoomed out, it shows a whole turn.
  claim if scale >= fitting_scale(desk.layout.roller, frame_columns, frame_rows) {
    is_in_sight(result, 0, 0)
      and is_in_sight(result, desk.layout.roller.width - 1, desk.layout.roller.circumference - 1)
  }

  roller = desk.layout.roller
  across = roller.width.ceil_div(scale)
  (columns, rows) = (min(across, frame_columns - 2), frame_rows - 1)
  proof fewer_at_a_larger_scale(roller.width, frame_columns - 2, scale)
  proof fewer_at_a_larger_scale(roller.circumference, 2 * max(frame_rows - 3, 1), scale)
  prove if scale >= fitting_scale(roller, frame_columns, frame_rows) {
    across == columns and roller.circumference.ceil_div(2 * scale) <= rows
  }

  prove desk.x / scale < across and desk.y / (2 * scale) < roller.circumference.ceil_div(2 * scale)
  window = Window {
    scale,
    left: first_shown(across, columns, desk.x / scale).clamp(0, across - columns),
    top: first_shown(roller.circumference.ceil_div(2 * scale), rows, desk.y / (2 * scale)),
    columns,
    rows,
  }

  proof shown_characters_are_in_sight(window, desk.x, desk.y)
  proof shown_characters_are_in_sight(window, 0, 0)
  proof shown_characters_are_in_sight(window, roller.width - 1, roller.circumference - 1)
  prove (roller.width - 1) / scale == across - 1
  prove (roller.circumference - 1) / (2 * scale) == roller.circumference.ceil_div(2 * scale) - 1
  window
}

// Returns the top left square of a character, on the sheet. Places are counted along the rows.
fn Window.corner(self, place: Size) -> (Int, Int) {
  ((@left + place % @columns) * @scale, (@top + place / @columns) * 2 * @scale)
}

// Returns, for each row of the roller, the rows of the window that show it, if `is_wanted` takes
// that row of the sheet. A small roller is shown several times over.
fn Window.screen_rows(self, roller: Roller, is_wanted: fn(Int) -> Bool) -> List<List<Size>> {
  var screen_rows = List.filled(roller.circumference, List<Size>())
  for down in 0..@rows * 2 * @scale {
    y = @top * 2 * @scale + down
    if is_wanted(y) { screen_rows[roller.wrap(y)].push(down / (2 * @scale)) }
  }

  screen_rows
}

pub fn draw(edit frame: Frame, desk: Desk, scale: Size) {
  if frame.columns < 3 or frame.rows < 2 { return }
  (roller, window) = (desk.layout.roller, Window.new(desk, frame.columns, frame.rows, scale))
  (columns, rows) = (window.columns, window.rows)
  indent = (frame.columns - columns) / 2
  draw_lanes(edit frame, indent, roller, window)
  occupants = occupants_of(desk, window)
  patches = List.filled_by(rows * columns, place => {
    (x, y) = window.corner(place)
    Patch.new(desk, x, y, scale, occupants[place])
  })

  pink_for = choose_pink(desk, window, patches)
  for row in 0..rows {
    for column in 0..columns {
      place = row * columns + column
      (glyph, style) = character(desk, patches[place], pink_for[place])
      frame.put(indent + column, row + 1, glyph, style)
    }

    if roller.wrap(-(window.top + row) * 2 * scale) < 2 * scale {
      frame.put(indent - 1, row + 1, "▸", Style { color: :cyan })
      frame.put(indent + columns, row + 1, "◂", Style { color: :cyan })
    }
  }
}

fn draw_lanes(edit frame: Frame, indent: Int, roller: Roller, window: Window) {
  lanes = List.filled_by(window.columns, column => {
    (window.left + column) * window.scale * roller.lanes / roller.width
  })

  var column = indent
  for run in lanes.chunks_by(lane => lane) {
    number = "{run[0] + 1}"
    title = if number.size <= run.size {
      number.pad_start((run.size + number.size) / 2)
    } else {
      ""
    }

    background: Color = if run[0] % 2 == 0 { :numbered(240) } else { :numbered(237) }
    frame.put(column, 0, title.pad_end(run.size), Style { color: :numbered(253), background })
    column += run.size
  }
}

// What's in the part of the sheet that one character stands for.
type Patch {
  has_cursor: Bool,
  warning: Warning?,
  has_hanging: Bool,
  // The quarters that are filled with biscuit, as an index of `quarter_glyphs`.
  quarters: Int,
  // Its occupant, if there's enough of that to draw.
  piece: Size?,
  // The wraparound may run through a character, so these two can differ.
  is_partly_this_turn: Bool,
  is_half_this_turn: Bool,
}

type Layer = cursor | warning(Warning) | pink | piece(Size) | scrap

// Returns what the character shows. Each line covers those below it. `pink_for` is the piece that's
// too close and that has been given this character, if there is one.
fn top_layer(desk: Desk, patch: Patch, pink_for: Size?) -> Layer {
  if patch.has_cursor { return :cursor }
  if patch.warning is some(warning) { return :warning(warning) }
  if desk.held is some(held) and patch.piece == held and pink_for != held { return :piece(held) }
  if pink_for is not none { return :pink }
  if patch.piece is some(piece) { return :piece(piece) }
  :scrap
}

fn character(desk: Desk, patch: Patch, pink_for: Size?) -> (Str, Style) {
  // A character is dimmed unless at least half of it is in this turn.
  is_bright = patch.is_half_this_turn
  background = shaded(if patch.has_hanging { hanging_color } else { web_color }, is_bright)
  match top_layer(desk, patch, pink_for) {
    // The cursor takes on a warning's glyph, since that may be the only mark that a scrap has. It's
    // then underlined, for a terminal that has no colors.
    :cursor => match patch.warning {
      some(warning) => (warning.glyph, Style { ..cursor_style, underline: true })
      none => ("+", cursor_style)
    }
    :warning(warning) => (warning.glyph, warning.style)
    // Pink is bright if any of the character is in this turn, since a small piece may lie in just
    // that part. It's only the paler pink where the held piece would be drawn anyway.
    :pink => {
      is_held = desk.held is some(held) and patch.piece == held
      pink = if is_held { held_misplaced_color } else { misplaced_color }
      color = shaded(pink, patch.is_partly_this_turn)
      (biscuit_glyph(patch.quarters, true), Style { color, background })
    }
    :piece(piece) => {
      color = shaded(piece_color(desk, piece), is_bright)
      (biscuit_glyph(patch.quarters, desk.survey.is_misplaced[piece]), Style { color, background })
    }
    :scrap => (if patch.has_hanging { "?" } else { " " }, Style { background })
  }
}

// Whatever else is in a character, it has a × or a ! exactly when its squares call for one.
pub proof fn warnings_always_show(
  desk: Desk,
  x: Int,
  y: Int,
  scale: Size,
  occupant: Occupant?,
  pink_for: Size?,
) {
  claim if Patch.new(desk, x, y, scale, occupant) returns patch {
    if character(desk, patch, pink_for) returns shown {
      (shown.0 == "×") == has_fate(desk, :loose, x, y, scale, 2 * scale)
        and (shown.0 == "!") == (has_fate(desk, :strand, x, y, scale, 2 * scale) and shown.0 != "×")
    }
  }
}

// Glyphs tell the same story as the colors, for a terminal that has none.
fn biscuit_glyph(quarters: Int, is_misplaced: Bool) -> Str {
  if quarters == 15 and is_misplaced { "▒" } else { quarter_glyphs[quarters] }
}

fn piece_color(desk: Desk, piece: Size) -> Rgb {
  match (desk.held == piece, desk.survey.is_misplaced[piece]) {
    (true, true) => held_misplaced_color
    (true, false) => held_color
    (false, true) => misplaced_color
    (false, false) => shape_colors[desk.layout.pieces[piece].shape % shape_colors.size]
  }
}

// A small piece may fill no quarter, or lose every character to a larger one. So each piece that's
// too close is given the character that has the most of it, of those where its pink would show.
// That's in this turn if it can be. Returns, for each character, the piece that it's given to.
fn choose_pink(desk: Desk, window: Window, patches: [Patch]) -> List<Size?> {
  roller = desk.layout.roller
  this_turn_then_any = [
    window.screen_rows(roller, y => is_in_this_turn(roller, y)),
    window.screen_rows(roller, _ => true),
  ]

  var pink_for = List<Size?>.filled(patches.size, none)
  for piece, is_misplaced in desk.survey.is_misplaced {
    if not is_misplaced { continue }
    cutter = desk.layout.cutter(desk.layout.pieces[piece])
    for screen_rows in this_turn_then_any {
      var areas = areas_shown(cutter, roller, window, screen_rows)
      areas.retain((at, _) => top_layer(desk, patches[at], piece) is :pink)
      place = areas.keys().max_by(at => areas[at]) else continue
      pink_for[place] = piece
      break
    }
  }

  pink_for
}

// The piece that a character has the most of. `area` is how much of it is there. A fine piece is
// too thin to fill the quarters at this scale, so it's shown by dots.
type Occupant { piece: Size, area: Size, is_fine: Bool }

// Returns, for each character, the piece with the most in it. The held piece is always on top.
fn occupants_of(desk: Desk, window: Window) -> List<Occupant?> {
  roller = desk.layout.roller
  screen_rows = window.screen_rows(roller, _ => true)
  var pieces = List<Occupant?>.filled(window.columns * window.rows, none)
  for piece, cutter in desk.layout.cutters() {
    is_fine = is_too_fine(cutter.stamp.value, window.scale)
    for place, area in areas_shown(cutter, roller, window, screen_rows) {
      is_hidden = pieces[place] is some(other)
        and desk.held != piece
        and (desk.held == other.piece or other.area > area)
      if not is_hidden { pieces[place] = Occupant { piece, area, is_fine } }
    }
  }

  pieces
}

// A piece is fine if it's thin on the whole, or if no part of it is sure to fill a quarter.
fn is_too_fine(cut: Stamp, scale: Size) -> Bool {
  cut.area() < 2 * scale * max(cut.width, cut.height())
    or not cut.holds_box(2 * scale.ceil_div(2) - 1, 2 * scale - 1)
}

// Returns how much of the cutter is in each character that it touches.
fn areas_shown(
  cutter: Cutter,
  roller: Roller,
  window: Window,
  screen_rows: [List<Size>],
) -> Map<Int, Int> {
  var areas = Map<Int, Int>()
  for y, spans in cutter.stamp.rows {
    for row in screen_rows[roller.wrap(cutter.top + y)] {
      for span in spans {
        start = max(cutter.left + span.start - window.left * window.scale, 0)
        end = min(
          cutter.left + span.end - window.left * window.scale,
          window.columns * window.scale,
        )
        for column in start / window.scale..end.ceil_div(window.scale) {
          width = min(end, (column + 1) * window.scale) - max(start, column * window.scale)
          areas.get_or_insert(row * window.columns + column, 0) += width
        }
      }
    }
  }

  areas
}

// Some square in this box on the sheet has the fate. The box may cross the wraparound.
spec fn has_fate(desk: Desk, fate: Fate, left: Int, top: Int, width: Int, height: Int) -> Bool {
  any y in top..top + height { row_has_fate(desk, fate, left, left + width, y) }
}

spec fn row_has_fate(desk: Desk, fate: Fate, left: Int, right: Int, y: Int) -> Bool {
  roller = desk.layout.roller
  any x in left..min(right, roller.width) {
    desk.survey.dough.fates.get(y.floor_mod(roller.circumference) * roller.width + x) == fate
  }
}

// (x, y) is the character's top left square on the sheet.
fn Patch.new(desk: Desk, x: Int, y: Int, scale: Size, occupant: Occupant?) -> Patch {
  claim (result.warning == :loose) == has_fate(desk, :loose, x, y, scale, 2 * scale)
  claim (result.warning is not none)
    == (has_fate(desk, :loose, x, y, scale, 2 * scale)
      or has_fate(desk, :strand, x, y, scale, 2 * scale))

  var quarters = 0, has_loose = false, has_strand = false, has_hanging = false
  for quarter in 0..4 {
    invariant has_loose
      == any done in 0..quarter { quarter_has_fate(desk, :loose, x, y, scale, done) }
    invariant has_strand
      == any done in 0..quarter { quarter_has_fate(desk, :strand, x, y, scale, done) }

    // At an odd scale, the left and right quarters share a column.
    left = x + quarter % 2 * (scale / 2)
    counts = count_fates(desk, left, y + quarter / 2 * scale, scale.ceil_div(2), scale)
    has_loose = has_loose or counts[Int(Fate.loose)] > 0
    has_strand = has_strand or counts[Int(Fate.strand)] > 0
    has_hanging = has_hanging or counts[Int(Fate.hanging)] > 0

    // Asking for well over half keeps the gaps between pieces in sight.
    if 4 * counts[Int(Fate.product)] > 3 * counts.sum() { quarters += 1 << quarter }
  }

  proof quarters_make_a_character(desk, :loose, x, y, scale)
  proof quarters_make_a_character(desk, :strand, x, y, scale)
  Patch {
    has_cursor: x <= desk.x < x + scale and y <= desk.y < y + 2 * scale,
    warning: if has_loose { :loose } else if has_strand { :strand } else { none },
    has_hanging,
    quarters,
    piece: if occupant is some(shown) and (quarters > 0 or shown.is_fine) {
      shown.piece
    } else {
      none
    },
    // This turn starts at the top of a character, so only its end can be inside one.
    is_partly_this_turn: is_in_this_turn(desk.layout.roller, y),
    is_half_this_turn: is_in_this_turn(desk.layout.roller, y + scale - 1),
  }
}

fn count_fates(desk: Desk, left: Int, top: Int, width: Size, height: Size) -> [Int; 5] {
  claim every fate: Fate {
    (result[Int(fate)] > 0) == has_fate(desk, fate, left, top, width, height)
  }

  roller = desk.layout.roller
  var counts = [0; 5]
  for y in top..top + height {
    // A fate has been counted exactly when the rows so far have it.
    invariant every fate: Fate {
      counts[Int(fate)] >= 0
        and (counts[Int(fate)] > 0) == has_fate(desk, fate, left, top, width, y - top)
    }

    start = roller.wrap(y) * roller.width
    for x in left..min(left + width, roller.width) {
      invariant every fate: Fate {
        counts[Int(fate)] >= 0
          and (counts[Int(fate)] > 0)
            == (has_fate(desk, fate, left, top, width, y - top)
              or row_has_fate(desk, fate, left, x, y))
      }

      counts[Int(desk.survey.dough.fates[start + x])] += 1
    }
  }

  counts
}
