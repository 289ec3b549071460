// Why the search over a Sheet's places finds exactly the strands that the specs describe.
part of strands

// A place's position on the endless sheet, and back again.
spec fn x_of(sheet: Sheet, place: Int) -> Int {
  place.floor_mod(max(sheet.stride, 1)) - sheet.border
}

spec fn y_of(sheet: Sheet, place: Int) -> Int {
  place.floor_div(max(sheet.stride, 1)) - sheet.border
}

spec fn place_at(sheet: Sheet, x: Int, y: Int) -> Int {
  (y + sheet.border) * sheet.stride + x + sheet.border
}

spec fn is_laid_out(sheet: Sheet, web: Mask) -> Bool {
  stride = sheet.stride
  stride == web.width + 2 * sheet.border
    and sheet.places.size == stride * (web.circumference + 2 * sheet.border)
    and sheet.around == [-stride - 1, -stride, -stride + 1, -1, 1, stride - 1, stride, stride + 1]
}

spec fn shows_point(sheet: Sheet, web: Mask, x: Int, y: Int) -> Bool {
  place = place_at(sheet, x, y)
  0 <= place < sheet.places.size
    and x_of(sheet, place) == x
    and y_of(sheet, place) == y
    and (sheet.places[place] == :web) == is_web_at(web, x, y)
    and (sheet.places[place] == :edge) == is_edge_at(web, x, y)
}

// The outermost places are left out, since not all of their neighbours are there.
spec fn shows(sheet: Sheet, web: Mask) -> Bool {
  is_laid_out(sheet, web) and every y in 2 - sheet.border..web.circumference + sheet.border - 2 {
    every x in 1 - sheet.border..web.width + sheet.border - 1 { shows_point(sheet, web, x, y) }
  }
}

// The web has been copied into the first `rows` rows.
spec fn is_bordered(places: [Place], web: Mask, stride: Int, border: Int, rows: Int) -> Bool {
  stride > 0
    and places.size == stride * (web.circumference + 2 * border)
    and every place, kind in places {
      kind
        == if place / stride < rows
            and is_web_at(web, place % stride - border, place / stride - border) {
              :web
            } else {
              :solid
            }
    }
}

// Solid places are now edges, if they're next to web that's from `start` up to `end`.
spec fn are_edges_marked(
  places: [Place],
  plain: [Place],
  around: [Int],
  start: Int,
  end: Int,
) -> Bool {
  places.size == plain.size and every place, kind in places {
    is_next_to_web = any offset in around {
      start <= place - offset < end and plain.get(place - offset) == :web
    }

    kind == if plain[place] == :solid and is_next_to_web { :edge } else { plain[place] }
  }
}

proof fn point_is_copied(sheet: Sheet, web: Mask, plain: [Place], x: Int, y: Int) {
  require is_laid_out(sheet, web)
  require is_bordered(plain, web, sheet.stride, sheet.border, web.circumference + 2 * sheet.border)
  require 1 - sheet.border <= y < web.circumference + sheet.border - 1
  require -sheet.border <= x < web.width + sheet.border

  spec place = place_at(sheet, x, y)
  claim sheet.stride <= place < plain.size - sheet.stride
  claim x_of(sheet, place) == x and y_of(sheet, place) == y
  claim plain[place] == if is_web_at(web, x, y) { :web } else { :solid }
  claim if is_web_at(web, x, y) { sheet.stride < place < plain.size - sheet.stride - 1 }
}

proof fn point_is_shown(sheet: Sheet, web: Mask, plain: [Place], x: Int, y: Int) {
  require is_laid_out(sheet, web)
  require is_bordered(plain, web, sheet.stride, sheet.border, web.circumference + 2 * sheet.border)
  require are_edges_marked(
    sheet.places,
    plain,
    sheet.around,
    sheet.stride + 1,
    plain.size - sheet.stride - 1,
  )
  require 2 - sheet.border <= y < web.circumference + sheet.border - 2
  require 1 - sheet.border <= x < web.width + sheet.border - 1
  claim shows_point(sheet, web, x, y)

  place = place_at(sheet, x, y)
  point_is_copied(sheet, web, plain, x, y)
  prove every right in -1..=1 {
    every down in -1..=1 {
      next = place + down * sheet.stride + right
      is_web_at(web, x + right, y + down)
        == (sheet.stride < next < plain.size - sheet.stride - 1 and plain.get(next) == :web)
    }
  } by {
    point_is_copied(sheet, web, plain, x + right, y + down)
  }
}

// So many steps over edge places, or fewer, lead from `start` to the place.
spec fn is_near(sheet: Sheet, start: Int, place: Int, steps: Int) -> Bool {
  decreases steps

  if place == start { return true }
  steps > 0 and sheet.places.get(place) == :edge and any offset in sheet.around {
    sheet.places.get(place - offset) is not none
      and is_near(sheet, start, place - offset, steps - 1)
  }
}

proof fn near_stays_near(sheet: Sheet, start: Int, place: Int, steps: Int) {
  require is_near(sheet, start, place, steps)
  claim is_near(sheet, start, place, steps + 1)
  decreases steps

  if place != start {
    prove every offset in sheet.around {
      if is_near(sheet, start, place - offset, steps - 1) {
        is_near(sheet, start, place - offset, steps)
      }
    } by {
      near_stays_near(sheet, start, place - offset, steps - 1)
    }
  }
}

spec fn lists_its_places(corner: Corner) -> Bool {
  (every place in corner.places {
    0 <= place < corner.steps_to.size and corner.steps_to[place] != far
  }) and every place, found in corner.steps_to { found == far or corner.places.has(place) }
}

spec fn is_clear(corner: Corner, sheet: Sheet) -> Bool {
  corner.places.is_empty()
    and corner.steps_to.size == sheet.places.size
    and every found in corner.steps_to { found == far }
}

// The corner has the least number of steps to each place, up to `steps`.
spec fn is_around(corner: Corner, sheet: Sheet, start: Int, steps: Int) -> Bool {
  corner.steps_to.size == sheet.places.size
    and lists_its_places(corner)
    and not corner.places.is_empty()
    and every place, found in corner.steps_to {
      every limit in 0..=steps { (found <= limit) == is_near(sheet, start, place, limit) }
    }
}

// All that's been added since `before` is `step` steps away.
spec fn is_spreading(corner: Corner, before: Corner, sheet: Sheet, start: Int, step: Int) -> Bool {
  corner.steps_to.size == before.steps_to.size
    and lists_its_places(corner)
    and before.places.size <= corner.places.size
    and (every index, place in before.places { corner.places[index] == place })
    and every place, found in corner.steps_to {
      found == before.steps_to[place]
        or (before.steps_to[place] == far and found == step and is_near(sheet, start, place, step))
    }
}

spec fn is_met(corner: Corner, sheet: Sheet, place: Int) -> Bool {
  sheet.places.get(place) != :edge or corner.steps_to.get(place) != far
}

proof fn spreading_is_complete(
  corner: Corner,
  before: Corner,
  sheet: Sheet,
  start: Int,
  step: Int,
) {
  require 0 < step < far,
    is_around(before, sheet, start, step - 1),
    is_spreading(corner, before, sheet, start, step)
  require every found in before.steps_to { found == far or found < step }
  require every place, found in before.steps_to {
    if found == step - 1 {
      every offset in sheet.around { is_met(corner, sheet, place + offset) }
    }
  }

  claim is_around(corner, sheet, start, step)

  prove every place, found in corner.steps_to {
    if found <= step - 1 { is_near(sheet, start, place, step) }
  } by {
    near_stays_near(sheet, start, place, step - 1)
  }

  prove every place, found in corner.steps_to {
    every offset in sheet.around {
      if sheet.places[place] == :edge
          and sheet.places.get(place - offset) is not none
          and is_near(sheet, start, place - offset, step - 1) {
        found <= step
      }
    }
  } by {
    if before.steps_to[place - offset] < step - 1 {
      prove is_near(sheet, start, place - offset, step - 2)
      prove is_near(sheet, start, place, step - 1)
    } else {
      prove is_met(corner, sheet, place - offset + offset)
    }
  }

  prove every place, found in corner.steps_to {
    (found <= step) == is_near(sheet, start, place, step)
  }
}
