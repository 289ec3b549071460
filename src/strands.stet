// Finds the strands of the web that are likely to tear.
//
// A strand is where a straight line across the web, from one edge to another, is shorter than the
// strand width. The sides of the sheet count as edges. Any corner has such lines too, so a line
// only counts if its ends are on different edges, or are far apart along the edge for a line of its
// length. That mustn't depend on the roller's strand width, so that raising it can only add lines.
part proofs/strands, proofs/strand_warnings

import ./mask { Mask, Square }
import ./regions
import ./roller { Clearance, max_clearance }

// `width_squared` is the square of its width at `narrowest`.
pub data Strand { narrowest: Square, width_squared: Size }

// `mask` has the squares that any of the lines pass through.
pub data Strands { mask: Mask, all: List<Strand> }

// The ends of a line are in one corner if the edge joins them within this many times the least
// strand width that the line is under. That lets off a right angle, but not a deep slot or a sharp
// notch.
const corner_size = 3

const not_thin = u16.max_value()

// The specs are about the endless sheet, where y goes on past the wraparound both ways.
spec fn square_under(web: Mask, x: Int, y: Int) -> Int {
  y.floor_mod(web.circumference) * web.width + x
}

spec fn is_web_at(web: Mask, x: Int, y: Int) -> Bool {
  0 <= x < web.width and web.squares.get(square_under(web, x, y)) == true
}

spec fn is_edge_at(web: Mask, x: Int, y: Int) -> Bool {
  not is_web_at(web, x, y) and any right in -1..=1 {
    any down in -1..=1 { is_web_at(web, x + right, y + down) }
  }
}

// So many steps along the edge, or fewer, lead from (x, y) to (to_x, to_y). A step may be diagonal.
spec fn edge_leads(web: Mask, x: Int, y: Int, to_x: Int, to_y: Int, steps: Int) -> Bool {
  decreases steps

  if to_x == x and to_y == y { return true }
  steps > 0 and is_edge_at(web, to_x, to_y) and any right in -1..=1 {
    any down in -1..=1 { edge_leads(web, x, y, to_x - right, to_y - down, steps - 1) }
  }
}

// A straight line from the square at (x, y) to the one that's so far to the right and down.
spec data Crossing { x: Int, y: Int, right: Across, down: Clearance }
type Across = Int where -max_clearance <= it <= max_clearance

// The square of the distance between two squares' nearest corners.
spec fn width_squared_of(right: Across, down: Clearance) -> Int {
  (across, along) = (max(right.abs() - 1, 0), max(down - 1, 0))
  across * across + along * along
}

spec fn steps_of(right: Int, down: Int) -> Int { max(right.abs(), down) }

// Returns how much of `whole` a line has gone after some of its steps, to the nearest square.
spec fn part_of(whole: Int, step: Int, steps: Int) -> Int {
  (2 * whole * step + steps).floor_div(2 * max(steps, 1))
}

// The line goes from one edge to another, over nothing but web.
spec fn is_over_web(web: Mask, line: Crossing) -> Bool {
  Crossing { x, y, right, down } = line
  steps = steps_of(right, down)
  is_edge_at(web, x, y) and is_edge_at(web, x + right, y + down) and every step in 1..steps {
    is_web_at(web, x + part_of(right, step, steps), y + part_of(down, step, steps))
  }
}

// The way round along the edge is at most three times the line's width, plus 3 mm.
spec fn is_in_a_corner(web: Mask, line: Crossing) -> Bool {
  Crossing { x, y, right, down } = line
  edge_leads(web, x, y, x + right, y + down, 3 * width_squared_of(right, down).isqrt() + 3)
}

// The square is web, and is on the line or beside one of its diagonal steps.
spec fn passes(web: Mask, line: Crossing, square: Int) -> Bool {
  steps = steps_of(line.right, line.down)
  any x_step in 0..=steps {
    any y_step in 0..=steps {
      x = line.x + part_of(line.right, x_step, steps)
      y = line.y + part_of(line.down, y_step, steps)
      (x_step - y_step).abs() <= 1 and is_web_at(web, x, y) and square == square_under(web, x, y)
    }
  }
}

// Each line is taken from one end only, and in the turn where that end is.
spec fn marks(web: Mask, line: Crossing, square: Int, limit: Int) -> Bool {
  0 <= line.y < web.circumference
    and (line.down > 0 or line.right > 0)
    and 0 < width_squared_of(line.right, line.down) < limit
    and is_over_web(web, line)
    and not is_in_a_corner(web, line)
    and passes(web, line, square)
}

// The square is in a strand whose width, squared, is under the limit.
pub spec fn is_thin(web: Mask, square: Int, limit: Int) -> Bool {
  any line: Crossing { marks(web, line, square, limit) }
}

pub spec fn thin_part(web: Mask, strand_width: Int) -> Mask {
  Mask {
    ..web,
    squares: range_list(0, web.squares.size)
      .map(square => is_thin(web, square, strand_width * strand_width)),
  }
}

// Marks that are joined are one strand, which is listed once, where it's narrowest.
pub spec fn lists_strands(listed: [Strand], web: Mask, thin: Mask) -> Bool {
  (every square, is_marked in thin.squares {
    listed.count(strand => regions.is_joined(thin, strand.narrowest, square)) == Int(is_marked)
  })
    and every strand in listed {
      thin.squares.get(strand.narrowest) == true
        and is_thin(web, strand.narrowest, strand.width_squared + 1)
        and every square in 0..thin.squares.size {
          if regions.is_joined(thin, strand.narrowest, square) {
            not is_thin(web, square, strand.width_squared)
          }
        }
    }
}

pub fn find(web: Mask, strand_width: Clearance) -> Strands {
  claim result.mask == thin_part(web, strand_width)
  claim lists_strands(result.all, web, result.mask)
  claim result.all.is_empty() == not result.mask.squares.has(true)
  claim every square, is_marked in result.mask.squares { web.squares[square] or not is_marked }

  widths = thin_widths(web, strand_width)
  thin = Mask {
    width: web.width,
    circumference: web.circumference,
    squares: widths.map(width => width != not_thin),
  }

  found = regions.find(thin)
  var narrowest = found.all.map(region => region.first)
  for square, label in found.labels {
    invariant every part, best in narrowest { best < widths.size and found.labels[best] == part }
    invariant every done in 0..square {
      found.labels[done] == regions.no_region
        or widths[narrowest[found.labels[done]]] <= widths[done]
    }

    if label != regions.no_region and widths[square] < widths[narrowest[label]] {
      narrowest[label] = square
    }
  }

  all = narrowest.map(square => Strand { narrowest: square, width_squared: widths[square] })
  prove every square, is_marked in thin.squares {
    all.count(strand => regions.is_joined(thin, strand.narrowest, square)) == Int(is_marked)
  } by {
    listed_once(thin, all, square, found.labels[square])
  }

  Strands { mask: thin, all }
}

// Returns, for each square, the squared length of the shortest line that makes it part of a strand.
fn thin_widths(web: Mask, strand_width: Clearance) -> List<u16> {
  claim result.size == web.squares.size
  claim every width in result { width == not_thin or width < strand_width * strand_width }
  claim every square, width in result {
    every limit in 0..=strand_width * strand_width {
      (width < limit) == is_thin(web, square, limit)
    }
  }

  reach = corner_size * strand_width  // No line has more `corner_steps` than this.
  sheet = Sheet.new(web, reach + 2)
  lines = short_lines(strand_width, sheet.stride)
  var widths = List.filled(web.squares.size, not_thin)
  var corner = Corner { steps_to: List.filled(sheet.places.size, far) }
  for y in 0..web.circumference {
    invariant is_clear(corner, sheet) and are_widths_before(widths, web, strand_width, -1, y)

    for x in -1..web.width + 1 {
      invariant is_clear(corner, sheet) and are_widths_before(widths, web, strand_width, x, y)

      spec before = widths
      prove shows_point(sheet, web, x, y)
      if sheet.places[sheet.place(x, y)] == :edge {
        mark_lines_from(x, y, sheet, web, lines, edit corner, edit widths)
      }

      proof one_more_start(widths, before, web, lines, strand_width, sheet.stride, x, y)
    }
  }

  widths
}

inline fn mark_lines_from(
  x: Int,
  y: Int,
  sheet: Sheet,
  web: Mask,
  lines: [Line],
  edit corner: Corner,
  edit widths: [u16],
) {
  proved require has_room(sheet, web, x, y, sheet.border - 2),
    is_edge_at(web, x, y),
    is_clear(corner, sheet)
  proved require widths.size == web.squares.size
  proved require every line in lines {
    is_line(line, sheet.stride) and line.corner_steps <= sheet.border - 2
  }

  claim is_clear(corner, sheet)
  claim are_marked_by(widths, old widths, web, lines, lines.size, x, y)

  start = sheet.place(x, y)
  for index, line in lines {
    invariant is_clear(corner, sheet) or is_around(corner, sheet, start, sheet.border - 2)
    invariant are_marked_by(widths, old widths, web, lines, index, x, y)

    proof line_is_in_sight(sheet, web, line, x, y)
    if not sheet.is_crossed_by(start, line) { continue }
    if corner.places.is_empty() { corner.follow_edge(sheet, start, sheet.border - 2) }
    proof corner_is_as_found(corner, sheet, web, line, x, y)
    if corner.steps_to[start + line.end] <= line.corner_steps { continue }
    proof touched_are_passed(sheet, web, line, x, y)
    mark_line(start, line, sheet, web, edit widths)
  }

  corner.clear()
}

inline fn mark_line(start: Int, line: Line, sheet: Sheet, web: Mask, edit widths: [u16]) {
  claim every square, width in widths {
    was = (old widths)[square]
    width
      == if any offset in line.touched { is_on(sheet, web, start + offset, square) } {
        min(was, line.width_squared)
      } else {
        was
      }
  }

  for index, offset in line.touched {
    invariant every square, width in widths {
      was = (old widths)[square]
      width
        == if any done in 0..index { is_on(sheet, web, start + line.touched[done], square) } {
          min(was, line.width_squared)
        } else {
          was
        }
    }

    if sheet.places[start + offset] == :web {
      edit width = widths[sheet.square_at(web, start + offset)]
      width = min(width, line.width_squared)
    }
  }
}

// An `edge` isn't web, but touches it.
type Place = web | edge | solid

// One turn of the web, with a border that holds the turns before and after it, and solid ground
// beyond its sides. So a nearby place is always at a fixed offset.
type Sheet { places: List<Place>, stride: Size, border: Border, around: [Int; 8] }
type Border = Int where 2 <= it <= corner_size * max_clearance + 2

fn Sheet.new(web: Mask, border: Border) -> Sheet {
  claim result.border == border and shows(result, web)

  stride = web.width + 2 * border
  around = [-stride - 1, -stride, -stride + 1, -1, 1, stride - 1, stride, stride + 1]
  var places = bordered(web, stride, border)
  spec plain = places
  mark_edges(edit places, stride, around)
  sheet = Sheet { places, stride, border, around }
  prove every y in 2 - border..web.circumference + border - 2 {
    every x in 1 - border..web.width + border - 1 { shows_point(sheet, web, x, y) }
  } by {
    point_is_shown(sheet, web, plain, x, y)
  }

  sheet
}

fn bordered(web: Mask, stride: Size, border: Border) -> List<Place> {
  proved require stride == web.width + 2 * border
  claim is_bordered(result, web, stride, border, web.circumference + 2 * border)

  var places = List.filled(stride * (web.circumference + 2 * border), Place.solid)
  for row in 0..web.circumference + 2 * border {
    invariant is_bordered(places, web, stride, border, row)

    first = (row - border).floor_mod(web.circumference) * web.width
    for x, is_web in web.squares[first..first + web.width] {
      if is_web { places[row * stride + border + x] = :web }
    }

    prove every place in 0..places.size {
      (place / stride == row) == (0 <= place - row * stride < stride)
    }
  }

  places
}

fn mark_edges(edit places: [Place], stride: Size, around: [Int; 8]) {
  claim are_edges_marked(places, old places, around, stride + 1, places.size - stride - 1)

  for place in stride + 1..places.size - stride - 1 {
    if places[place] != :web { continue }
    spec before = places
    for index, offset in around {
      invariant every each, kind in places {
        kind
          == if before[each] == :solid and any done in 0..index { each == place + around[done] } {
            :edge
          } else {
            before[each]
          }
      }

      if places[place + offset] == :solid { places[place + offset] = :edge }
    }
  }
}

fn Sheet.place(self, x: Int, y: Int) -> Int { (y + @border) * @stride + x + @border }

fn Sheet.square_at(self, web: Mask, place: Int) -> Square {
  proved require place >= 0
  claim result == square_under(web, x_of(self, place), y_of(self, place))

  (place / @stride - @border).floor_mod(web.circumference) * web.width + place % @stride - @border
}

fn Sheet.is_crossed_by(self, start: Int, line: Line) -> Bool {
  @places[start + line.end] == :edge and line.between.all(offset => @places[start + offset] == :web)
}

// A straight line from one square to another, as offsets from the first. `between` may go
// diagonally, and `touched` fills in its steps. It only cuts across a corner if the edge joins its
// ends within `corner_steps`.
type Line {
  right: Across,
  down: Clearance,
  end: Int,
  between: List<Int>,
  touched: List<Int>,
  width_squared: u16,
  corner_steps: Size,
}

// Returns the lines between squares that are apart, but by less than the strand width. Each is
// listed from one end only.
fn short_lines(strand_width: Clearance, stride: Size) -> List<Line> {
  claim are_short_lines(result, strand_width, stride)

  var lines = List<Line>()
  for down in 0..strand_width + 1 {
    for right in -strand_width..strand_width + 1 {
      invariant are_short_lines_before(lines, strand_width, stride, right, down)

      width_squared = max(right.abs() - 1, 0).pow(2) + max(down - 1, 0).pow(2)
      prove width_squared == width_squared_of(right, down)
      if (down == 0 and right < 0) or not 0 < width_squared < strand_width.pow(2) { continue }
      lines.push(Line.new(right, down, u16(width_squared), stride))
    }
  }

  lines
}

fn Line.new(right: Across, down: Clearance, width_squared: u16, stride: Size) -> Line {
  proved require width_squared == width_squared_of(right, down), width_squared > 0
  claim result.right == right and result.down == down and is_line(result, stride)

  steps = max(right.abs(), down)
  points = List.filled_by(steps + 1, step => {
    ((2 * right * step + steps).floor_div(2 * steps), (2 * down * step + steps) / (2 * steps))
  })

  prove every step, point in points {
    point.0 == part_of(right, step, steps) and point.1 == part_of(down, step, steps)
  }

  between = points[1..steps].map(((x, y)) => y * stride + x)
  prove every step in 1..steps {
    between[step - 1] == offset_of(right, down, step, step, stride)
  }

  var touched = copy between

  for step in 0..steps {
    invariant are_touched(touched, right, down, stride, step)

    (from, to) = (points[step], points[step + 1])
    prove from.1 * stride + to.0 == offset_of(right, down, step + 1, step, stride)
    prove to.1 * stride + from.0 == offset_of(right, down, step, step + 1, stride)
    touched.push_unique(from.1 * stride + to.0)
    touched.push_unique(to.1 * stride + from.0)
  }

  Line {
    right,
    down,
    end: down * stride + right,
    between,
    touched,
    width_squared,
    corner_steps: corner_size * (Int(width_squared).isqrt() + 1),
  }
}

// The edge places that are near one of them, going along the edge. `steps_to` says how near, and is
// `far` for every other place.
type Corner { places: List<Int> = [], steps_to: List<u8> }

const far = u8.max_value()

fn Corner.follow_edge(edit self, sheet: Sheet, start: Int, steps: Size) {
  proved require is_clear(self, sheet), steps < far
  claim is_around(self, sheet, start, steps)

  @places.push(start)
  @steps_to[start] = 0
  var done = 0
  for step in 1..steps + 1 {
    invariant is_around(self, sheet, start, step - 1) and 0 <= done <= @places.size
    invariant every found in @steps_to { found == far or found < step }
    invariant every place, found in @steps_to {
      if found == step - 1 { @places[done..].has(place) }
    }

    reached = @places.size
    spec before = self
    for index in done..reached {
      invariant is_spreading(self, before, sheet, start, step)
      invariant every earlier in done..index {
        every offset in sheet.around { is_met(self, sheet, before.places[earlier] + offset) }
      }

      for way, offset in sheet.around {
        invariant every each in 0..way {
          is_met(self, sheet, before.places[index] + sheet.around[each])
        }

        next = @places[index] + offset
        if sheet.places[next] == :edge and @steps_to[next] == far {
          @steps_to[next] = u8(step)
          @places.push(next)
        }
      }
    }

    proof spreading_is_complete(self, before, sheet, start, step)
    done = reached
  }
}

fn Corner.clear(edit self) {
  proved require lists_its_places(self)
  claim @places.is_empty() and @steps_to.size == (old @steps_to).size
  claim every found in @steps_to { found == far }

  while @places.pop() is some(place) {
    invariant every each, found in @steps_to { found == far or @places.has(each) }

    @steps_to[place] = far
  }
}
