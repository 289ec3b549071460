// Why no square of the roller falls outside the window, or between two characters.
part of roller_picture

proof fn shown_characters_are_in_sight(window: Window, x: Int, y: Int) {
  require window.scale > 0, x >= 0, y >= 0
  claim if 0 <= x / window.scale - window.left < window.columns
      and 0 <= y / (2 * window.scale) - window.top < window.rows {
    is_in_sight(window, x, y)
  }
}

proof fn fewer_at_a_larger_scale(length: Int, room: Int, scale: Int) {
  require length > 0, room > 0
  claim if scale >= length.ceil_div(room) { length <= room * scale }
}

spec fn quarter_has_fate(
  desk: Desk,
  fate: Fate,
  x: Int,
  y: Int,
  scale: Size,
  quarter: Int,
) -> Bool {
  has_fate(
    desk,
    fate,
    x + quarter % 2 * (scale / 2),
    y + quarter / 2 * scale,
    scale.ceil_div(2),
    scale,
  )
}

proof fn quarters_make_a_character(desk: Desk, fate: Fate, x: Int, y: Int, scale: Size) {
  claim has_fate(desk, fate, x, y, scale, 2 * scale)
    == any quarter in 0..4 { quarter_has_fate(desk, fate, x, y, scale, quarter) }
}
