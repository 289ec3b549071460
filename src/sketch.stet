// The drawing board on which a shape is made, by adding figures and cutting them away.
import ./stamp { Stamp, max_side }

pub const board_size = max_side

type OnBoard = Int where 0 <= it < board_size

pub data Point { x: OnBoard, y: OnBoard }

pub type Figure =
  | box(Point, Point)     // between two opposite corners
  | oval(Point, Point)    // inside that box
  | polygon(List<Point>)  // with its outline, so two points make a line and one makes a dot

pub type Sketch { squares: List<Bool> } where squares.size == board_size * board_size

pub fn Sketch.blank() -> Sketch {
  Sketch { squares: List.filled(board_size * board_size, false) }
}

// Puts the stamp in the middle of the board.
pub fn Sketch.of(drawn: Stamp) -> Sketch {
  (left, top) = ((board_size - drawn.width) / 2, (board_size - drawn.height()) / 2)
  Sketch {
    squares: List.filled_by(board_size * board_size, square => {
      drawn.covers(square % board_size - left, square / board_size - top)
    }),
  }
}

pub fn Sketch.has(self, x: Int, y: Int) -> Bool {
  0 <= x < board_size and 0 <= y < board_size and @squares[y * board_size + x]
}

// Returns whether it has any of the `side` by `side` squares that start at (left, top).
pub fn Sketch.has_any(self, left: Int, top: Int, side: Size) -> Bool {
  for y in top..top + side {
    for x in left..left + side {
      if @has(x, y) { return true }
    }
  }

  false
}

// Returns none if the board is blank.
pub fn Sketch.stamp(self) -> Stamp? {
  Stamp.of_squares(board_size, board_size, (x, y) => @has(x, y))
}

// Adds the figure to the biscuit, or cuts it away.
pub fn Sketch.paint(edit self, figure: Figure, is_biscuit: Bool) {
  for square, is_covered in figure.sketch().squares {
    if is_covered { @squares[square] = is_biscuit }
  }
}

// Makes the drawing symmetrical, by copying its left half over its right.
pub fn Sketch.reflect_left_half(edit self) {
  columns = List
    .filled_by(board_size, x => x)
    .filter(x => { List.filled_by(board_size, y => @has(x, y)).has(true) })

  left = columns.first() else return
  right = columns.last() else return
  for y in 0..board_size {
    for x in 0..(right - left + 1) / 2 { @squares[y * board_size + right - x] = @has(left + x, y) }
  }
}

// Returns a board with just this figure on it.
pub fn Figure.sketch(self) -> Sketch {
  var board = Sketch.blank()
  match self {
    :box(a, b) => board.fill_between(a, b, (_, _) => true)
    :oval(a, b) => board.fill_between(a, b, (x, y) => is_in_oval(a, b, x, y))
    :polygon(points) => board.fill_polygon(points)
  }

  board
}

fn Sketch.fill_between(edit self, a: Point, b: Point, is_inside: fn(Int, Int) -> Bool) {
  for y in min(a.y, b.y)..=max(a.y, b.y) {
    for x in min(a.x, b.x)..=max(a.x, b.x) { @squares[y * board_size + x] = is_inside(x, y) }
  }
}

// Tests the middle of the square.
fn is_in_oval(a: Point, b: Point, x: Int, y: Int) -> Bool {
  (width, height) = ((a.x - b.x).abs() + 1, (a.y - b.y).abs() + 1)
  (across, along) = (2 * x - a.x - b.x, 2 * y - a.y - b.y)
  (across * height).pow(2) + (along * width).pow(2) <= (width * height).pow(2)
}

// The board has to be blank. A square is inside if an odd number of sides pass to its left.
fn Sketch.fill_polygon(edit self, points: [Point]) {
  sides = List.filled_by(points.size, index => (points[index], points[(index + 1) % points.size]))
  for (a, b) in sides {
    (upper, lower) = if a.y < b.y { (a, b) } else { (b, a) }
    for y in upper.y..lower.y {
      passes = upper.x + ((y - upper.y) * (lower.x - upper.x)).floor_div(lower.y - upper.y)
      for edit square in @squares[y * board_size + passes + 1..(y + 1) * board_size] {
        square = not square
      }
    }
  }

  for (a, b) in sides { @add_line(a, b) }
}

// Its squares are joined by their sides, so that a sharp point stays part of the biscuit.
fn Sketch.add_line(edit self, from: Point, to: Point) {
  (across, along) = ((to.x - from.x).abs(), (to.y - from.y).abs())
  var x_steps = 0, y_steps = 0
  for _ in 0..=across + along {
    x = from.x + x_steps * (to.x - from.x).sign()
    y = from.y + y_steps * (to.y - from.y).sign()
    @squares[y * board_size + x] = true
    if (2 * x_steps + 1) * along < (2 * y_steps + 1) * across { x_steps += 1 } else { y_steps += 1 }
  }
}
