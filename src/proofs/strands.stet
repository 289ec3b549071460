// Why the search over a Sheet's places finds exactly the strands that the specs describe.
part of strands

// A place's position on the endless sheet, and back again.
spec fn x_of(sheet: Sheet, place: Int) -> Int {
  place.floor_mod(max(sheet.stride, 1)) - sheet.border
}

spec fn y_of(sheet: Sheet, place: Int) -> Int {
  place.floor_div(max(sheet.stride, 1)) - sheet.border
}

spec fn place_at(sheet: Sheet, x: Int, y: Int) -> Int {
  (y + sheet.border) * sheet.stride + x + sheet.border
}

spec fn is_laid_out(sheet: Sheet, web: Mask) -> Bool {
  stride = sheet.stride
  stride == web.width + 2 * sheet.border
    and sheet.places.size == stride * (web.circumference + 2 * sheet.border)
    and sheet.around == [-stride - 1, -stride, -stride + 1, -1, 1, stride - 1, stride, stride + 1]
}

spec fn shows_point(sheet: Sheet, web: Mask, x: Int, y: Int) -> Bool {
  place = place_at(sheet, x, y)
  0 <= place < sheet.places.size
    and x_of(sheet, place) == x
    and y_of(sheet, place) == y
    and (sheet.places[place] == :web) == is_web_at(web, x, y)
    and (sheet.places[place] == :edge) == is_edge_at(web, x, y)
}

// The outermost places are left out, since not all of their neighbours are there.
spec fn shows(sheet: Sheet, web: Mask) -> Bool {
  is_laid_out(sheet, web) and every y in 2 - sheet.border..web.circumference + sheet.border - 2 {
    every x in 1 - sheet.border..web.width + sheet.border - 1 { shows_point(sheet, web, x, y) }
  }
}

// The web has been copied into the first `rows` rows.
spec fn is_bordered(places: [Place], web: Mask, stride: Int, border: Int, rows: Int) -> Bool {
  stride > 0
    and places.size == stride * (web.circumference + 2 * border)
    and every place, kind in places {
      kind
        == if place / stride < rows
            and is_web_at(web, place % stride - border, place / stride - border) {
              :web
            } else {
              :solid
            }
    }
}

// Solid places are now edges, if they're next to web that's from `start` up to `end`.
spec fn are_edges_marked(
  places: [Place],
  plain: [Place],
  around: [Int],
  start: Int,
  end: Int,
) -> Bool {
  places.size == plain.size and every place, kind in places {
    is_next_to_web = any offset in around {
      start <= place - offset < end and plain.get(place - offset) == :web
    }

    kind == if plain[place] == :solid and is_next_to_web { :edge } else { plain[place] }
  }
}

proof fn point_is_copied(sheet: Sheet, web: Mask, plain: [Place], x: Int, y: Int) {
  require is_laid_out(sheet, web)
  require is_bordered(plain, web, sheet.stride, sheet.border, web.circumference + 2 * sheet.border)
  require 1 - sheet.border <= y < web.circumference + sheet.border - 1
  require -sheet.border <= x < web.width + sheet.border

  spec place = place_at(sheet, x, y)
  claim sheet.stride <= place < plain.size - sheet.stride
  claim x_of(sheet, place) == x and y_of(sheet, place) == y
  claim plain[place] == if is_web_at(web, x, y) { :web } else { :solid }
  claim if is_web_at(web, x, y) { sheet.stride < place < plain.size - sheet.stride - 1 }
}

proof fn point_is_shown(sheet: Sheet, web: Mask, plain: [Place], x: Int, y: Int) {
  require is_laid_out(sheet, web)
  require is_bordered(plain, web, sheet.stride, sheet.border, web.circumference + 2 * sheet.border)
  require are_edges_marked(
    sheet.places,
    plain,
    sheet.around,
    sheet.stride + 1,
    plain.size - sheet.stride - 1,
  )
  require 2 - sheet.border <= y < web.circumference + sheet.border - 2
  require 1 - sheet.border <= x < web.width + sheet.border - 1
  claim shows_point(sheet, web, x, y)

  place = place_at(sheet, x, y)
  point_is_copied(sheet, web, plain, x, y)
  prove every right in -1..=1 {
    every down in -1..=1 {
      next = place + down * sheet.stride + right
      is_web_at(web, x + right, y + down)
        == (sheet.stride < next < plain.size - sheet.stride - 1 and plain.get(next) == :web)
    }
  } by {
    point_is_copied(sheet, web, plain, x + right, y + down)
  }
}

// So many steps over edge places, or fewer, lead from `start` to the place.
spec fn is_near(sheet: Sheet, start: Int, place: Int, steps: Int) -> Bool {
  decreases steps

  if place == start { return true }
  steps > 0 and sheet.places.get(place) == :edge and any offset in sheet.around {
    sheet.places.get(place - offset) is not none
      and is_near(sheet, start, place - offset, steps - 1)
  }
}

proof fn near_stays_near(sheet: Sheet, start: Int, place: Int, steps: Int) {
  require is_near(sheet, start, place, steps)
  claim is_near(sheet, start, place, steps + 1)
  decreases steps

  if place != start {
    prove every offset in sheet.around {
      if is_near(sheet, start, place - offset, steps - 1) {
        is_near(sheet, start, place - offset, steps)
      }
    } by {
      near_stays_near(sheet, start, place - offset, steps - 1)
    }
  }
}

spec fn lists_its_places(corner: Corner) -> Bool {
  (every place in corner.places {
    0 <= place < corner.steps_to.size and corner.steps_to[place] != far
  }) and every place, found in corner.steps_to { found == far or corner.places.has(place) }
}

spec fn is_clear(corner: Corner, sheet: Sheet) -> Bool {
  corner.places.is_empty()
    and corner.steps_to.size == sheet.places.size
    and every found in corner.steps_to { found == far }
}

// The corner has the least number of steps to each place, up to `steps`.
spec fn is_around(corner: Corner, sheet: Sheet, start: Int, steps: Int) -> Bool {
  corner.steps_to.size == sheet.places.size
    and lists_its_places(corner)
    and not corner.places.is_empty()
    and every place, found in corner.steps_to {
      every limit in 0..=steps { (found <= limit) == is_near(sheet, start, place, limit) }
    }
}

// All that's been added since `before` is `step` steps away.
spec fn is_spreading(corner: Corner, before: Corner, sheet: Sheet, start: Int, step: Int) -> Bool {
  corner.steps_to.size == before.steps_to.size
    and lists_its_places(corner)
    and before.places.size <= corner.places.size
    and (every index, place in before.places { corner.places[index] == place })
    and every place, found in corner.steps_to {
      found == before.steps_to[place]
        or (before.steps_to[place] == far and found == step and is_near(sheet, start, place, step))
    }
}

spec fn is_met(corner: Corner, sheet: Sheet, place: Int) -> Bool {
  sheet.places.get(place) != :edge or corner.steps_to.get(place) != far
}

proof fn spreading_is_complete(
  corner: Corner,
  before: Corner,
  sheet: Sheet,
  start: Int,
  step: Int,
) {
  require 0 < step < far,
    is_around(before, sheet, start, step - 1),
    is_spreading(corner, before, sheet, start, step)
  require every found in before.steps_to { found == far or found < step }
  require every place, found in before.steps_to {
    if found == step - 1 {
      every offset in sheet.around { is_met(corner, sheet, place + offset) }
    }
  }

  claim is_around(corner, sheet, start, step)
}

// The border is wide enough for a way along the edge, if it starts in this turn.
spec fn has_room(sheet: Sheet, web: Mask, x: Int, y: Int, steps: Int) -> Bool {
  shows(sheet, web)
    and -1 <= x <= web.width
    and 0 <= y < web.circumference
    and 0 <= steps <= sheet.border - 2
}

proof fn edge_leads_near(
  sheet: Sheet,
  web: Mask,
  x: Int,
  y: Int,
  to_x: Int,
  to_y: Int,
  steps: Int,
) {
  require has_room(sheet, web, x, y, steps), edge_leads(web, x, y, to_x, to_y, steps)
  claim (to_x - x).abs() <= steps and (to_y - y).abs() <= steps
  claim is_near(sheet, place_at(sheet, x, y), place_at(sheet, to_x, to_y), steps)
  decreases steps

  if to_x != x or to_y != y {
    prove every right in -1..=1 {
      every down in -1..=1 {
        if edge_leads(web, x, y, to_x - right, to_y - down, steps - 1) {
          (to_x - x).abs() <= steps
            and (to_y - y).abs() <= steps
            and is_near(sheet, place_at(sheet, x, y), place_at(sheet, to_x, to_y), steps)
        }
      }
    } by {
      edge_leads_near(sheet, web, x, y, to_x - right, to_y - down, steps - 1)
      offset = down * sheet.stride + right
      if offset == 0 {
        near_stays_near(sheet, place_at(sheet, x, y), place_at(sheet, to_x, to_y), steps - 1)
      }
    }
  }
}

proof fn near_is_led_to(sheet: Sheet, web: Mask, x: Int, y: Int, place: Int, steps: Int) {
  require has_room(sheet, web, x, y, steps), is_near(sheet, place_at(sheet, x, y), place, steps)
  claim (x_of(sheet, place) - x).abs() <= steps and (y_of(sheet, place) - y).abs() <= steps
  claim edge_leads(web, x, y, x_of(sheet, place), y_of(sheet, place), steps)
  decreases steps

  if place != place_at(sheet, x, y) {
    prove every offset in sheet.around {
      if is_near(sheet, place_at(sheet, x, y), place - offset, steps - 1) {
        (x_of(sheet, place) - x).abs() <= steps
          and (y_of(sheet, place) - y).abs() <= steps
          and edge_leads(web, x, y, x_of(sheet, place), y_of(sheet, place), steps)
      }
    } by {
      near_is_led_to(sheet, web, x, y, place - offset, steps - 1)
      down = if offset < -1 { -1 } else if offset > 1 { 1 } else { 0 }
      right = offset - down * sheet.stride
      to_x = x_of(sheet, place - offset) + right
      to_y = y_of(sheet, place - offset) + down
      prove shows_point(sheet, web, to_x, to_y)
    }
  }
}

spec fn offset_of(right: Int, down: Int, x_step: Int, y_step: Int, stride: Int) -> Int {
  steps = steps_of(right, down)
  part_of(down, y_step, steps) * stride + part_of(right, x_step, steps)
}

// These are the line's own squares, and those beside its first `done` steps.
spec fn are_touched(touched: [Int], right: Int, down: Int, stride: Int, done: Int) -> Bool {
  steps = steps_of(right, down)
  (every offset in touched {
    any a in 0..=steps {
      any b in 0..=steps {
        (a - b).abs() <= 1 and offset == offset_of(right, down, a, b, stride)
      }
    }
  })
    and (every step in 1..steps { touched.has(offset_of(right, down, step, step, stride)) })
    and every step in 0..done {
      touched.has(offset_of(right, down, step + 1, step, stride))
        and touched.has(offset_of(right, down, step, step + 1, stride))
    }
}

spec fn is_line(line: Line, stride: Int) -> Bool {
  (right, down) = (line.right, line.down)
  steps = steps_of(right, down)
  line.end == down * stride + right
    and line.width_squared == width_squared_of(right, down)
    and line.corner_steps == 3 * width_squared_of(right, down).isqrt() + 3
    and 2 <= steps <= line.corner_steps
    and line.between.size == steps - 1
    and (every index, offset in line.between {
      offset == offset_of(right, down, index + 1, index + 1, stride)
    })
    and are_touched(line.touched, right, down, stride, steps)
}

spec fn is_short(right: Across, down: Clearance, strand_width: Int) -> Bool {
  (down > 0 or right > 0) and 0 < width_squared_of(right, down) < strand_width * strand_width
}

spec fn are_short_lines_before(
  lines: [Line],
  strand_width: Int,
  stride: Int,
  next_right: Int,
  next_down: Int,
) -> Bool {
  (every line in lines {
    is_line(line, stride)
      and is_short(line.right, line.down, strand_width)
      and line.corner_steps <= 3 * strand_width
  })
    and every right: Across {
      every down: Clearance {
        if is_short(right, down, strand_width)
            and right.abs() <= strand_width
            and (down < next_down or (down == next_down and right < next_right)) {
          any line in lines { line.right == right and line.down == down }
        }
      }
    }
}

spec fn are_short_lines(lines: [Line], strand_width: Int, stride: Int) -> Bool {
  (every line in lines {
    is_line(line, stride)
      and is_short(line.right, line.down, strand_width)
      and line.corner_steps <= 3 * strand_width
  })
    and every right: Across {
      every down: Clearance {
        if is_short(right, down, strand_width) {
          any line in lines { line.right == right and line.down == down }
        }
      }
    }
}

spec fn laid_at(line: Line, x: Int, y: Int) -> Crossing {
  Crossing { x, y, right: line.right, down: line.down }
}

spec fn is_on(sheet: Sheet, web: Mask, place: Int, square: Int) -> Bool {
  sheet.places.get(place) == :web
    and square == square_under(web, x_of(sheet, place), y_of(sheet, place))
}

proof fn parts_are_within(whole: Int, step: Int, steps: Int) {
  require 0 <= step <= steps, steps > 0
  claim part_of(whole, step, steps).abs() <= whole.abs()
  claim part_of(whole, 0, steps) == 0 and part_of(whole, steps, steps) == whole
}

proof fn step_is_shown(sheet: Sheet, web: Mask, line: Line, x: Int, y: Int, a: Int, b: Int) {
  require has_room(sheet, web, x, y, line.corner_steps), is_line(line, sheet.stride)

  spec steps = steps_of(line.right, line.down)

  require 0 <= a <= steps, 0 <= b <= steps

  spec to_x = x + part_of(line.right, a, steps)
  spec to_y = y + part_of(line.down, b, steps)
  claim shows_point(sheet, web, to_x, to_y)
  claim place_at(sheet, to_x, to_y)
    == place_at(sheet, x, y) + offset_of(line.right, line.down, a, b, sheet.stride)

  parts_are_within(line.right, a, steps)
  parts_are_within(line.down, b, steps)
}

proof fn line_is_in_sight(sheet: Sheet, web: Mask, line: Line, x: Int, y: Int) {
  require has_room(sheet, web, x, y, line.corner_steps),
    is_line(line, sheet.stride),
    is_edge_at(web, x, y)

  spec start = place_at(sheet, x, y)
  claim is_over_web(web, laid_at(line, x, y))
    == (sheet.places.get(start + line.end) == :edge
      and every offset in line.between { sheet.places.get(start + offset) == :web })

  steps = steps_of(line.right, line.down)
  prove shows_point(sheet, web, x + line.right, y + line.down)
  prove every step in 1..steps {
    (sheet.places.get(start + line.between[step - 1]) == :web)
      == is_web_at(web, x + part_of(line.right, step, steps), y + part_of(line.down, step, steps))
  } by {
    step_is_shown(sheet, web, line, x, y, step, step)
  }
}

proof fn corner_is_as_found(corner: Corner, sheet: Sheet, web: Mask, line: Line, x: Int, y: Int) {
  require has_room(sheet, web, x, y, line.corner_steps), is_line(line, sheet.stride)

  spec start = place_at(sheet, x, y)

  require is_around(corner, sheet, start, sheet.border - 2)

  claim 0 <= start + line.end < corner.steps_to.size
  claim (corner.steps_to[start + line.end] <= line.corner_steps)
    == is_in_a_corner(web, laid_at(line, x, y))

  prove shows_point(sheet, web, x + line.right, y + line.down)
  if is_in_a_corner(web, laid_at(line, x, y)) {
    edge_leads_near(sheet, web, x, y, x + line.right, y + line.down, line.corner_steps)
  } else if is_near(sheet, start, start + line.end, line.corner_steps) {
    near_is_led_to(sheet, web, x, y, start + line.end, line.corner_steps)
  }
}

proof fn touched_are_passed(sheet: Sheet, web: Mask, line: Line, x: Int, y: Int) {
  require has_room(sheet, web, x, y, line.corner_steps),
    is_line(line, sheet.stride),
    is_over_web(web, laid_at(line, x, y))
  claim every square in 0..web.squares.size {
    passes(web, laid_at(line, x, y), square)
      == any offset in line.touched { is_on(sheet, web, place_at(sheet, x, y) + offset, square) }
  }

  steps = steps_of(line.right, line.down)
  parts_are_within(line.right, 0, steps)
  parts_are_within(line.down, 0, steps)
  prove every square in 0..web.squares.size {
    every a in 0..=steps {
      every b in 0..=steps {
        to_x = x + part_of(line.right, a, steps)
        to_y = y + part_of(line.down, b, steps)
        is_on(
          sheet,
          web,
          place_at(sheet, x, y) + offset_of(line.right, line.down, a, b, sheet.stride),
          square,
        ) == (is_web_at(web, to_x, to_y) and square == square_under(web, to_x, to_y))
      }
    }
  } by {
    step_is_shown(sheet, web, line, x, y, a, b)
  }

  prove every a in 0..=steps {
    every b in 0..=steps {
      if (a - b).abs() <= 1
          and is_web_at(web, x + part_of(line.right, a, steps), y + part_of(line.down, b, steps)) {
        line.touched.has(offset_of(line.right, line.down, a, b, sheet.stride))
      }
    }
  }
}

spec fn crosses(web: Mask, line: Crossing, square: Int) -> Bool {
  is_over_web(web, line) and not is_in_a_corner(web, line) and passes(web, line, square)
}

// The first `done` lines from (x, y) have been marked since `before`.
spec fn are_marked_by(
  widths: [u16],
  before: [u16],
  web: Mask,
  lines: [Line],
  done: Int,
  x: Int,
  y: Int,
) -> Bool {
  done <= lines.size and widths.size == before.size and every square, width in widths {
    width <= before[square]
      and (every index in 0..done {
        if crosses(web, laid_at(lines[index], x, y), square) { width <= lines[index].width_squared }
      })
      and (width == before[square] or any index in 0..done {
        crosses(web, laid_at(lines[index], x, y), square) and width == lines[index].width_squared
      })
  }
}

// Each width is that of some line across its square, and no line that starts before (x, y) is
// shorter.
spec fn are_widths_before(widths: [u16], web: Mask, strand_width: Int, x: Int, y: Int) -> Bool {
  limit = strand_width * strand_width
  widths.size == web.squares.size and every square, width in widths {
    (width == not_thin or any line: Crossing {
      marks(web, line, square, limit) and width == width_squared_of(line.right, line.down)
    })
      and every line: Crossing {
        if marks(web, line, square, limit) and (line.y < y or (line.y == y and line.x < x)) {
          width <= width_squared_of(line.right, line.down)
        }
      }
  }
}

proof fn one_more_start(
  widths: [u16],
  before: [u16],
  web: Mask,
  lines: [Line],
  strand_width: Int,
  stride: Int,
  x: Int,
  y: Int,
) {
  require are_widths_before(before, web, strand_width, x, y),
    are_short_lines(lines, strand_width, stride),
    0 <= y < web.circumference
  require if is_edge_at(web, x, y) {
    are_marked_by(widths, before, web, lines, lines.size, x, y)
  } else {
    widths == before
  }

  claim are_widths_before(widths, web, strand_width, x + 1, y)

  limit = strand_width * strand_width
  prove every square, width in widths {
    every line: Crossing {
      if marks(web, line, square, limit) and line.x == x and line.y == y {
        width <= width_squared_of(line.right, line.down)
      }
    }
  } by {
    prove any each in lines { laid_at(each, x, y) == line }
  }
}

proof fn listed_once(thin: Mask, all: [Strand], square: Int, label: Int) {
  require every index, strand in all {
    regions.is_joined(thin, strand.narrowest, square) == (index == label)
  }

  claim all.count(strand => regions.is_joined(thin, strand.narrowest, square))
    == Int(0 <= label < all.size)
}
