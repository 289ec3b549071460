// A shape in one orientation, as the square millimetres that it cuts from the dough.
part proofs/stamp

pub const max_side = 200

pub type Side = Int where 1 <= it <= max_side
type Offset = Int where 0 <= it <= max_side

// The squares from `start` up to `end` in one row.
pub data Span { start: Offset, end: Offset } where start < end

pub type Stamp { pub readonly width: Side, pub readonly rows: List<List<Span>> }
  where 1 <= rows.size <= max_side and every row in rows {
    every span in row { span.end <= width }
  }
  // No square is in two spans.
  claim every row in @rows { is_in_order(row) }
  // It has no blank margin, so its bounds are those of its cut.
  claim any y in 0..@rows.size { has(@rows[y], 0) }
  claim any y in 0..@rows.size { has(@rows[y], @width - 1) }
  claim any x in 0..@width { has(@rows[0], x) }
  claim any x in 0..@width { has(@rows[@rows.size - 1], x) }

spec fn is_in_order(row: [Span]) -> Bool {
  every later in 0..row.size {
    every earlier in 0..later { row[earlier].end <= row[later].start }
  }
}

pub spec fn has(row: [Span], x: Int) -> Bool {
  any span in row { span.start <= x < span.end }
}

// Makes a stamp of the squares of a board that `is_cut` picks, without the blank margins. Returns
// none if it picks none.
pub fn Stamp.of_squares(width: Side, height: Side, is_cut: fn(Int, Int) -> Bool) -> Stamp? {
  claim if is_tight(0, width, 0, height, is_cut) {
    result is some(stamp)
      and stamp.width == width
      and stamp.height() == height
      and every y in 0..height {
        every x in 0..width { stamp.covers(x, y) == is_cut(x, y) }
      }
  }

  Bounds { left, right, top, bottom } = try bounds_of(width, height, is_cut)
  rows =
    List.filled_by(bottom - top, y => spans_where(right - left, x => is_cut(left + x, top + y)))
  prove every y in top..bottom {
    every x in left..right { has(rows[y - top], x - left) == is_cut(x, y) }
  }

  prove any y in 0..rows.size { has(rows[y], 0) }
  prove any y in 0..rows.size { has(rows[y], right - left - 1) }
  prove any x in 0..right - left { has(rows[0], x) }
  prove any x in 0..right - left { has(rows[rows.size - 1], x) }
  Stamp { width: right - left, rows }
}

// Like the end of a span, `right` and `bottom` are just past the last column and row.
pub data Bounds { left: Int, right: Int, top: Int, bottom: Int }

fn bounds_of(width: Side, height: Side, is_cut: fn(Int, Int) -> Bool) -> Bounds? {
  claim every y in 0..height {
    every x in 0..width {
      if is_cut(x, y) {
        result is some(b) and b.left <= x < b.right and b.top <= y < b.bottom
      }
    }
  }

  claim if result is some(b) {
    b.right <= width and b.bottom <= height and is_tight(b.left, b.right, b.top, b.bottom, is_cut)
  }

  var left: Int = width, right = 0, top: Int = height, bottom = 0
  for y in 0..height {
    invariant every b in 0..y {
      every a in 0..width {
        if is_cut(a, b) { left <= a < right and top <= b < bottom }
      }
    }

    invariant if right == 0 {
      left == width and top == height and bottom == 0
    } else {
      right <= width and bottom <= height and is_tight(left, right, top, bottom, is_cut)
    }

    for x in 0..width {
      invariant every b in 0..y {
        every a in 0..width {
          if is_cut(a, b) { left <= a < right and top <= b < bottom }
        }
      }

      invariant every a in 0..x {
        if is_cut(a, y) { left <= a < right and top <= y < bottom }
      }

      invariant if right == 0 {
        left == width and top == height and bottom == 0
      } else {
        right <= width and bottom <= height and is_tight(left, right, top, bottom, is_cut)
      }

      if is_cut(x, y) {
        (left, right) = (min(left, x), max(right, x + 1))
        (top, bottom) = (min(top, y), max(bottom, y + 1))
      }
    }
  }

  if right == 0 { none } else { Bounds { left, right, top, bottom } }
}

// Each side of the bounds has a square on it.
spec fn is_tight(
  left: Int,
  right: Int,
  top: Int,
  bottom: Int,
  is_cut: fn(Int, Int) -> Bool,
) -> Bool {
  0 <= left < right
    and 0 <= top < bottom
    and (any y in top..bottom { is_cut(left, y) })
    and (any y in top..bottom { is_cut(right - 1, y) })
    and (any x in left..right { is_cut(x, top) })
    and (any x in left..right { is_cut(x, bottom - 1) })
}

fn spans_where(width: Side, is_cut: fn(Int) -> Bool) -> List<Span> {
  claim is_in_order(result) and every span in result { span.end <= width }
  claim every x in 0..width { has(result, x) == is_cut(x) }

  var spans = List<Span>(), x = 0
  while x < width {
    invariant is_in_order(spans) and every span in spans { span.end <= min(x, width) }
    invariant every done in 0..min(x, width) { has(spans, done) == is_cut(done) }

    start = x
    while x < width and is_cut(x) { x += 1 }

    if x > start { spans.push(Span { start, end: x }) }
    x += 1
  }

  spans
}

pub table PictureError | message: LogLine {
  empty                | "has nothing in it"
  too_large            | "is over 200 mm across"
  bad_square           | "has a character other than # and ."
}

// Reads a picture that has a # for each square of biscuit, and a . for each other square.
pub fn Stamp.of_picture(picture: [Text]) -> Stamp {
  columns = picture.map(row => row.size).max() else 0
  if columns == 0 { fail PictureError.empty }
  if picture.any(row => row.bytes.any(square => square is not '#' | '.')) {
    fail PictureError.bad_square
  }

  width = Side.of(columns) else fail PictureError.too_large
  height = Side.of(picture.size) else fail PictureError.too_large
  Stamp.of_squares(width, height, (x, y) => picture[y].get(x) == '#') else fail PictureError.empty
}

pub fn Stamp.picture(self) -> List<Text> {
  List.filled_by(@height(), y => {
    var row = ""
    for x in 0..@width {
      row.push(if @covers(x, y) { '#' } else { '.' })
    }

    row
  })
}

pub fn Stamp.height(self) -> Side { @rows.size }

pub fn Stamp.covers(self, x: Int, y: Int) -> Bool {
  0 <= y < @rows.size and @rows[y].any(span => span.start <= x < span.end)
}

// Returns whether a box of this size fits somewhere inside the cut.
pub fn Stamp.holds_box(self, width: Int, height: Int) -> Bool {
  // For each column, how many of the latest rows are cut for `width` squares from there.
  var depths = List.filled(@width, 0)
  for row in @rows {
    for x, edit depth in depths {
      depth = if row.any(span => span.start <= x <= span.end - width) { depth + 1 } else { 0 }
      if depth >= height { return true }
    }
  }

  false
}

// These two go a square at a time, and say what `area` and `moment` mean.
pub spec fn square_count(stamp: Stamp) -> Int {
  stamp.rows.sum(row => range_list(0, stamp.width).count(x => has(row, x)))
}

pub spec fn doubled_middles(stamp: Stamp) -> Int {
  stamp.rows.sum(row => range_list(0, stamp.width)
    .sum(x => if has(row, x) { 2 * x + 1 } else { 0 }))
}

pub fn Stamp.area(self) -> Size {
  claim result == square_count(self)

  prove every row in @rows {
    row.sum(span => span.end - span.start) == range_list(0, @width).count(x => has(row, x))
  } by {
    spans_add_up(row, @width)
  }

  @rows.sum(row => row.sum(span => span.end - span.start))
}

// Returns twice the sum of every square's distance from the left side, measured to its middle. So
// the centre of area is `moment / (2 * area)` from the left.
pub fn Stamp.moment(self) -> Size {
  claim result == doubled_middles(self)

  prove every row in @rows {
    row.sum(span => (span.end - span.start) * (span.start + span.end))
      == range_list(0, @width).sum(x => if has(row, x) { 2 * x + 1 } else { 0 })
  } by {
    spans_add_up(row, @width)
  }

  @rows.sum(row => row.sum(span => (span.end - span.start) * (span.start + span.end)))
}

pub spec fn is_turned(before: Stamp, after: Stamp) -> Bool {
  after.width == before.height()
    and after.height() == before.width
    and every y in 0..after.height() {
      every x in 0..after.width { after.covers(x, y) == before.covers(y, after.width - 1 - x) }
    }
}

pub spec fn is_mirrored(before: Stamp, after: Stamp) -> Bool {
  after.width == before.width
    and after.height() == before.height()
    and every y in 0..after.height() {
      every x in 0..after.width { after.covers(x, y) == before.covers(after.width - 1 - x, y) }
    }
}

// Returns it after a quarter turn clockwise.
pub fn Stamp.turned(self) -> Stamp {
  claim is_turned(self, result)

  Stamp.of_squares(@height(), @width, (x, y) => @covers(y, @height() - 1 - x))
    else panic("a stamp has a square")
}

// Returns it with left and right swapped.
pub fn Stamp.mirrored(self) -> Stamp {
  claim is_mirrored(self, result)

  prove every x in 0..@width {
    every y in 0..@height() {
      if has(@rows[y], x) {
        any a in 0..@width { @covers(@width - 1 - a, y) }
      }
    }
  } by {
    seen_from_the_right(self, @width - 1 - x, y)
  }

  Stamp.of_squares(@width, @height(), (x, y) => @covers(@width - 1 - x, y))
    else panic("a stamp has a square")
}
