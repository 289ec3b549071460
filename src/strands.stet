// Finds the strands of the web that are likely to tear.
//
// A strand is where a straight line across the web, from one edge to another, is shorter than the
// strand width. The sides of the sheet count as edges. Any corner has such lines too, so a line
// only counts if its ends are on different edges, or are far apart along the edge for a line of its
// length. That mustn't depend on the roller's strand width, so that raising it can only add lines.
part proofs/strands

import ./mask { Mask, Square }
import ./regions
import ./roller { Clearance, max_clearance }

// `width_squared` is the square of its width at `narrowest`.
pub data Strand { narrowest: Square, width_squared: Size }

// `mask` has the squares that any of the lines pass through.
pub data Strands { mask: Mask, all: List<Strand> }

// The ends of a line are in one corner if the edge joins them within this many times the least
// strand width that the line is under. That lets off a right angle, but not a deep slot or a sharp
// notch.
const corner_size = 3

const not_thin = u16.max_value()

// The specs are about the endless sheet, where y goes on past the wraparound both ways.
pub spec fn square_under(web: Mask, x: Int, y: Int) -> Int {
  y.floor_mod(web.circumference) * web.width + x
}

pub spec fn is_web_at(web: Mask, x: Int, y: Int) -> Bool {
  0 <= x < web.width and web.squares.get(square_under(web, x, y)) == true
}

spec fn is_edge_at(web: Mask, x: Int, y: Int) -> Bool {
  not is_web_at(web, x, y) and any right in -1..=1 {
    any down in -1..=1 { is_web_at(web, x + right, y + down) }
  }
}

pub fn find(web: Mask, strand_width: Clearance) -> Strands {
  widths = thin_widths(web, strand_width)
  thin = Mask {
    width: web.width,
    circumference: web.circumference,
    squares: widths.map(width => width != not_thin),
  }

  found = regions.find(thin)
  var narrowest = found.all.map(region => region.first)
  for square, label in found.labels {
    if label != regions.no_region and widths[square] < widths[narrowest[label]] {
      narrowest[label] = square
    }
  }

  all = narrowest.map(square => Strand { narrowest: square, width_squared: widths[square] })
  Strands { mask: thin, all }
}

// Returns, for each square, the squared length of the shortest line that makes it part of a strand.
fn thin_widths(web: Mask, strand_width: Clearance) -> List<u16> {
  reach = corner_size * strand_width  // No line has more `corner_steps` than this.
  sheet = Sheet.new(web, reach + 2)
  lines = short_lines(strand_width, sheet.stride)
  var widths = List.filled(web.squares.size, not_thin)
  var corner = Corner { steps_to: List.filled(sheet.places.size, far) }
  for y in 0..web.circumference {
    for start in sheet.place(-1, y)..sheet.place(web.width + 1, y) {
      if sheet.places[start] != :edge { continue }
      for line in lines {
        if not sheet.is_crossed_by(start, line) { continue }
        if corner.places.is_empty() { corner.follow_edge(sheet, start, reach) }
        if corner.steps_to[start + line.end] <= line.corner_steps { continue }
        for offset in line.touched {
          if sheet.places[start + offset] == :web {
            edit width = widths[sheet.square_at(web, start + offset)]
            width = min(width, line.width_squared)
          }
        }
      }

      corner.clear()
    }
  }

  widths
}

// An `edge` isn't web, but touches it.
type Place = web | edge | solid

// One turn of the web, with a border that holds the turns before and after it, and solid ground
// beyond its sides. So a nearby place is always at a fixed offset.
type Sheet { places: List<Place>, stride: Size, border: Border, around: [Int; 8] }
type Border = Int where 2 <= it <= corner_size * max_clearance + 2

fn Sheet.new(web: Mask, border: Border) -> Sheet {
  claim result.border == border and shows(result, web)

  stride = web.width + 2 * border
  around = [-stride - 1, -stride, -stride + 1, -1, 1, stride - 1, stride, stride + 1]
  var places = bordered(web, stride, border)
  spec plain = places
  mark_edges(edit places, stride, around)
  sheet = Sheet { places, stride, border, around }
  prove every y in 2 - border..web.circumference + border - 2 {
    every x in 1 - border..web.width + border - 1 { shows_point(sheet, web, x, y) }
  } by {
    point_is_shown(sheet, web, plain, x, y)
  }

  sheet
}

fn bordered(web: Mask, stride: Size, border: Border) -> List<Place> {
  proved require stride == web.width + 2 * border
  claim is_bordered(result, web, stride, border, web.circumference + 2 * border)

  var places = List.filled(stride * (web.circumference + 2 * border), Place.solid)
  for row in 0..web.circumference + 2 * border {
    invariant is_bordered(places, web, stride, border, row)

    first = (row - border).floor_mod(web.circumference) * web.width
    spec before = places
    for x, is_web in web.squares[first..first + web.width] {
      invariant places.size == before.size
      invariant every place, kind in places {
        column = place - row * stride - border
        kind == if 0 <= column < x and web.squares[first + column] { :web } else { before[place] }
      }

      if is_web { places[row * stride + border + x] = :web }
    }

    prove every place in 0..places.size {
      (place / stride == row) == (0 <= place - row * stride < stride)
    }
  }

  places
}

fn mark_edges(edit places: [Place], stride: Size, around: [Int; 8]) {
  claim are_edges_marked(places, old places, around, stride + 1, places.size - stride - 1)

  for place in stride + 1..places.size - stride - 1 {
    invariant are_edges_marked(places, old places, around, stride + 1, place)

    if places[place] != :web { continue }
    spec before = places
    for index, offset in around {
      invariant every each, kind in places {
        kind
          == if before[each] == :solid and any done in 0..index { each == place + around[done] } {
            :edge
          } else {
            before[each]
          }
      }

      if places[place + offset] == :solid { places[place + offset] = :edge }
    }
  }
}

fn Sheet.place(self, x: Int, y: Int) -> Int { (y + @border) * @stride + x + @border }

fn Sheet.square_at(self, web: Mask, place: Int) -> Square {
  (place / @stride - @border).floor_mod(web.circumference) * web.width + place % @stride - @border
}

fn Sheet.is_crossed_by(self, start: Int, line: Line) -> Bool {
  @places[start + line.end] == :edge and line.between.all(offset => @places[start + offset] == :web)
}

// A straight line from one square to another, as offsets from the first. `between` may go
// diagonally, and `touched` fills in its steps. It only cuts across a corner if the edge joins its
// ends within `corner_steps`.
type Line {
  end: Int,
  between: List<Int>,
  touched: List<Int>,
  width_squared: u16,
  corner_steps: Size,
}

// Returns the lines between squares that are apart, but by less than the strand width. Each is
// listed from one end only.
fn short_lines(strand_width: Clearance, stride: Size) -> List<Line> {
  var lines = List<Line>()
  for down in 0..=strand_width {
    for right in -strand_width..=strand_width {
      width_squared = max(right.abs() - 1, 0).pow(2) + max(down - 1, 0).pow(2)
      if (down == 0 and right < 0) or not 0 < width_squared < strand_width.pow(2) { continue }

      steps = max(right.abs(), down)
      points = List.filled_by(steps + 1, step => {
        ((2 * right * step + steps).floor_div(2 * steps), (2 * down * step + steps) / (2 * steps))
      })

      between = points[1..steps].map(((x, y)) => y * stride + x)
      var touched = copy between
      for step in 0..steps {
        (from, to) = (points[step], points[step + 1])
        touched.push_unique(from.1 * stride + to.0)
        touched.push_unique(to.1 * stride + from.0)
      }

      lines.push(Line {
        end: down * stride + right,
        between,
        touched,
        width_squared: u16(width_squared),
        corner_steps: corner_size * (width_squared.isqrt() + 1),
      })
    }
  }

  lines
}

// The edge places that are near one of them, going along the edge. `steps_to` says how near, and is
// `far` for every other place.
type Corner { places: List<Int> = [], steps_to: List<u8> }

const far = u8.max_value()

fn Corner.follow_edge(edit self, sheet: Sheet, start: Int, steps: Size) {
  proved require is_clear(self, sheet), steps < far
  claim is_around(self, sheet, start, steps)

  @places.push(start)
  @steps_to[start] = 0
  var done = 0
  for step in 1..steps + 1 {
    invariant is_around(self, sheet, start, step - 1) and 0 <= done <= @places.size
    invariant every found in @steps_to { found == far or found < step }
    invariant every place, found in @steps_to {
      if found == step - 1 { @places[done..].has(place) }
    }

    reached = @places.size
    spec before = self
    for index in done..reached {
      invariant is_spreading(self, before, sheet, start, step)
      invariant every earlier in done..index {
        every offset in sheet.around { is_met(self, sheet, before.places[earlier] + offset) }
      }

      for way, offset in sheet.around {
        invariant is_spreading(self, before, sheet, start, step)
        invariant every earlier in done..index {
          every each in sheet.around { is_met(self, sheet, before.places[earlier] + each) }
        }

        invariant every each in 0..way {
          is_met(self, sheet, before.places[index] + sheet.around[each])
        }

        next = @places[index] + offset
        if sheet.places[next] == :edge and @steps_to[next] == far {
          prove is_near(sheet, start, @places[index], step - 1)
          prove is_near(sheet, start, next, step)
          @steps_to[next] = u8(step)
          @places.push(next)
        }
      }
    }

    prove every place, found in before.steps_to {
      if found == step - 1 {
        every offset in sheet.around { is_met(self, sheet, place + offset) }
      }
    }

    proof spreading_is_complete(self, before, sheet, start, step)
    done = reached
  }
}

fn Corner.clear(edit self) {
  proved require lists_its_places(self)
  claim @places.is_empty() and @steps_to.size == (old @steps_to).size
  claim every found in @steps_to { found == far }

  while @places.pop() is some(place) {
    invariant every each, found in @steps_to { found == far or @places.has(each) }

    @steps_to[place] = far
  }
}
