// A shape in one orientation, as the square millimetres that it cuts from the dough.

pub const max_side = 200

pub type Side = Int where 1 <= it <= max_side
type Offset = Int where 0 <= it <= max_side

// The squares from `start` up to `end` in one row.
pub data Span { start: Offset, end: Offset } where start < end

pub type Stamp { pub readonly width: Side, pub readonly rows: List<List<Span>> }
  where 1 <= rows.size <= max_side and every row in rows {
    every span in row { span.end <= width }
  }

// Makes a stamp of the squares of a board that `is_cut` picks, without the blank margins. Returns
// none if it picks none.
pub fn Stamp.of_squares(width: Side, height: Side, is_cut: fn(Int, Int) -> Bool) -> Stamp? {
  var left: Int = width, right = 0, top: Int = height, bottom = 0
  for y in 0..height {
    for x in 0..width {
      if is_cut(x, y) {
        (left, right) = (min(left, x), max(right, x + 1))
        (top, bottom) = (min(top, y), max(bottom, y + 1))
      }
    }
  }

  if right == 0 { return none }
  rows =
    List.filled_by(bottom - top, y => spans_where(right - left, x => is_cut(left + x, top + y)))
  Stamp { width: right - left, rows }
}

fn spans_where(width: Side, is_cut: fn(Int) -> Bool) -> List<Span> {
  var spans = List<Span>(), x = 0
  while x < width {
    start = x
    while x < width and is_cut(x) { x += 1 }
    if x > start { spans.push(Span { start, end: x }) }
    x += 1
  }

  spans
}

pub table PictureError | message: LogLine {
  empty                | "has nothing in it"
  too_large            | "is over 200 mm across"
  bad_square           | "has a character other than # and ."
}

// Reads a picture that has a # for each square of biscuit, and a . for each other square.
pub fn Stamp.of_picture(picture: [Text]) -> Stamp {
  columns = picture.map(row => row.size).max() else 0
  if columns == 0 { fail PictureError.empty }
  if picture.any(row => row.bytes.any(square => square is not '#' | '.')) {
    fail PictureError.bad_square
  }

  width = Side.of(columns) else fail PictureError.too_large
  height = Side.of(picture.size) else fail PictureError.too_large
  Stamp.of_squares(width, height, (x, y) => picture[y].get(x) == '#') else fail PictureError.empty
}

pub fn Stamp.picture(self) -> List<Text> {
  List.filled_by(@height(), y => {
    var row = ""
    for x in 0..@width {
      row.push(if @covers(x, y) { '#' } else { '.' })
    }

    row
  })
}

pub fn Stamp.height(self) -> Side { @rows.size }

pub fn Stamp.covers(self, x: Int, y: Int) -> Bool {
  0 <= y < @rows.size and @rows[y].any(span => span.start <= x < span.end)
}

pub fn Stamp.area(self) -> Size { @rows.sum(row => row.sum(span => span.end - span.start)) }

// Returns twice the sum of every square's distance from the left side, measured to its middle. So
// the centre of area is `moment / (2 * area)` from the left.
pub fn Stamp.moment(self) -> Size {
  @rows.sum(row => row.sum(span => (span.end - span.start) * (span.start + span.end)))
}

// Returns it after a quarter turn clockwise.
pub fn Stamp.turned(self) -> Stamp {
  Stamp.of_squares(@height(), @width, (x, y) => @covers(y, @height() - 1 - x))
    else panic("a stamp has a square")
}

// Returns it with left and right swapped.
pub fn Stamp.mirrored(self) -> Stamp {
  Stamp.of_squares(@width, @height(), (x, y) => @covers(@width - 1 - x, y))
    else panic("a stamp has a square")
}
