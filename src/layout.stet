// What the technician designs: a roller, the shapes for it, the pieces placed on it, and the pack
// that they're sold in.
//
// Pieces may overlap or be too close while they're being arranged, but each is always wholly
// between the sides of the sheet.
import ./cutter { Cutter }
import ./packs { count_of }
import ./roller { Roller }
import ./shape { Orientation, Shape }

// `shape` is a position in the layout's shapes. (x, y) is the middle of the piece's bounds, so that
// it stays in place when it's turned or redrawn.
pub data Piece { shape: Size, x: Int, y: Int, orientation: Orientation = Orientation {} }

pub const max_per_pack = 99

pub type PerPack = Int where 0 <= it <= max_per_pack

pub type Layout {
  pub readonly roller: Roller,
  pub readonly shapes: List<Shape>,
  pub readonly pieces: List<Piece> = [],
  // How many of each shape go in one pack. All zeros means that there's no pack.
  pub readonly pack: List<PerPack>,
} where not shapes.is_empty()
  claim @pack.size == @shapes.size
  claim every piece in @pieces { is_on_roller(@roller, @shapes, piece) }
  // A file gives each piece's shape by its name.
  claim every later in 0..@shapes.size {
    every earlier in 0..later { @shapes[earlier].name != @shapes[later].name }
  }

pub spec fn is_on_roller(roller: Roller, shapes: [Shape], piece: Piece) -> Bool {
  if piece.shape >= shapes.size { return false }
  width = shapes[piece.shape].stamp(piece.orientation).width
  left = piece.x - width / 2
  0 <= left and left + width <= roller.width and 0 <= piece.y < roller.circumference
}

// The cutter has the piece's shape as it lies, with its middle at the piece's place.
pub spec fn is_cutter_for(layout: Layout, piece: Piece, cutter: Cutter) -> Bool {
  piece.shape < layout.shapes.size
    and cutter.stamp == layout.shapes[piece.shape].stamp(piece.orientation)
    and cutter.left + cutter.stamp.width / 2 == piece.x
    and cutter.top == (piece.y - cutter.stamp.height() / 2).floor_mod(layout.roller.circumference)
}

pub Layout is Equal

// A change that's refused leaves the layout as it was.
pub table Refusal | message: LogLine {
  too_wide        | "That would make a piece wider than the roller."
  piece_outside   | "That would leave a piece beyond the side of the roller."
  name_taken      | "Another shape has that name."
  shape_in_use    | "Remove this shape's pieces first."
  last_shape      | "A layout needs at least one shape."
}

pub fn Layout.new(roller: Roller, take first_shape: Shape) -> Layout {
  Layout { roller, shapes: [first_shape], pack: [0] }
}

pub fn Layout.cutter(self, piece: Piece) -> Cutter {
  claim is_cutter_for(self, piece, result)

  stamp = @shapes[piece.shape].stamp(piece.orientation)
  Cutter { left: piece.x - stamp.width / 2, top: @roller.wrap(piece.y - stamp.height() / 2), stamp }
}

pub fn Layout.cutters(self) -> List<Cutter> {
  claim result.size == @pieces.size
  claim every index, cutter in result { is_cutter_for(self, @pieces[index], cutter) }
  claim every cutter in result { cutter.right() <= @roller.width }

  @pieces.map(piece => @cutter(piece))
}

pub fn Layout.is_within_sides(self, piece: Piece) -> Bool {
  width = @shapes[piece.shape].stamp(piece.orientation).width
  width / 2 <= piece.x <= @roller.width - width + width / 2
}

// Returns the piece wrapped around the roller, and pushed in from the sides if it sticks out.
pub fn Layout.fitted(self, piece: Piece) -> Piece {
  claim if succeeds { is_on_roller(@roller, @shapes, result) }
  claim if is_on_roller(@roller, @shapes, piece) { succeeds and result == piece }

  width = @shapes[piece.shape].stamp(piece.orientation).width
  if width > @roller.width { fail Refusal.too_wide }
  x = piece.x.clamp(width / 2, @roller.width - width + width / 2)
  Piece { ..piece, x, y: @roller.wrap(piece.y) }
}

pub fn Layout.add_piece(edit self, piece: Piece) { @pieces.push(@fitted(piece)) }

// `after` is `before` with the added pieces at the end, and nothing else has changed.
pub spec fn has_gained(before: Layout, after: Layout, added: [Piece]) -> Bool {
  after.pieces == before.pieces + added
    and after.roller == before.roller
    and identical(after.shapes, before.shapes)
    and after.pack == before.pack
}

pub fn Layout.add_pieces(edit self, added: [Piece]) {
  proved require every piece in added { is_on_roller(@roller, @shapes, piece) }
  claim has_gained(old self, self, added)

  @pieces.extend(added)
}

pub fn Layout.set_piece(edit self, index: Size, piece: Piece) { @pieces[index] = @fitted(piece) }

// Like the other ways to remove pieces, this returns the positions that they had, in order.
pub fn Layout.remove_piece(edit self, index: Size) -> List<Size> {
  _ = @pieces.remove(index)
  [index]
}

// A piece stays if at least `counts[shape]` pieces of its shape come after it.
pub spec fn without_newest(pieces: [Piece], counts: [Size]) -> [Piece] {
  claim every piece in result { pieces.has(piece) }
  claim every shape, count in counts {
    count_of(result, shape) == max(count_of(pieces, shape) - count, 0)
  }

  oldest = pieces.first() else return []
  rest = without_newest(pieces[1..], counts)
  is_removed =
    counts.get(oldest.shape) is some(count) and count_of(pieces[1..], oldest.shape) < count
  if is_removed { rest } else { [oldest] + rest }
}

// `after` is `before` without so many of each shape's newest pieces, and nothing else has changed.
pub spec fn has_lost(before: Layout, after: Layout, counts: [Size]) -> Bool {
  after.pieces == without_newest(before.pieces, counts)
    and after.roller == before.roller
    and identical(after.shapes, before.shapes)
    and after.pack == before.pack
}

// `counts` says how many of each shape to remove. The newest pieces are those that come last.
// Returns the positions that they had, in order.
pub fn Layout.remove_newest(edit self, counts: [Size]) -> List<Size> {
  require counts.size == @shapes.size
  claim has_lost(old self, self, counts)

  var to_remove = copy counts, kept = List<Piece>(), removed = List<Size>()
  for index, piece in reverse @pieces {
    invariant kept.reversed() == without_newest(@pieces[index..], counts)
    invariant to_remove.size == counts.size and every shape, left in to_remove {
      left == max(counts[shape] - count_of(@pieces[index..], shape), 0)
    }

    if to_remove[piece.shape] > 0 {
      to_remove[piece.shape] -= 1
      removed.push(index)
    } else {
      kept.push(piece)
    }
  }

  @pieces = kept.reversed()
  removed.reversed()
}

// Returns the positions that the pieces had, in order.
pub fn Layout.clear_pieces(edit self) -> List<Size> {
  count = @pieces.size
  @pieces.clear()
  List.filled_by(count, index => index)
}

// Returns whether there's such a piece, and it cuts this square or has its middle there.
pub fn Layout.is_at(self, index: Size, x: Int, y: Int) -> Bool {
  piece = @pieces.get(index) else return false
  cutter = @cutter(piece)
  for row in @roller.wrap(y - cutter.top)..cutter.stamp.height() by @roller.circumference {
    if cutter.stamp.covers(x - cutter.left, row) { return true }
  }

  (piece.x, piece.y) == (x, y)
}

// Returns the piece that cuts this square, or else one whose bounds hold it, such as a ring around
// it. Of several, it's the one whose middle is nearest.
pub fn Layout.piece_at(self, x: Int, y: Int) -> Size? {
  var found = List<(Bool, Int, Size)>()
  for index, piece in @pieces {
    cutter = @cutter(piece)
    if not cutter.left <= x < cutter.right() { continue }

    // A piece that's longer than a turn passes the same row of the roller more than once.
    for row in @roller.wrap(y - cutter.top)..cutter.stamp.height() by @roller.circumference {
      distance = (x - piece.x).pow(2) + (row - cutter.stamp.height() / 2).pow(2)
      found.push((not cutter.stamp.covers(x - cutter.left, row), distance, index))
    }
  }

  found.min().map(best => best.2)
}

// The pieces stay where they are, and any beyond a shorter circumference wrap around.
pub fn Layout.set_roller(edit self, roller: Roller) {
  if @cutters().any(cutter => cutter.right() > roller.width) { fail Refusal.piece_outside }
  @roller = roller
  for edit piece in @pieces { piece.y = roller.wrap(piece.y) }
}

pub fn Layout.find_shape(self, name: Str) -> Size? {
  @shapes.find_where(shape => shape.name == name)
}

pub fn Layout.add_shape(edit self, take shape: Shape) {
  if @find_shape(shape.name) is not none { fail Refusal.name_taken }
  @shapes.push(shape)
  @pack.push(0)
}

// Each piece has the shape, the turns, the mirroring and the place around the roller that it had.
pub spec fn lie_as_before(pieces: [Piece], before: [Piece]) -> Bool {
  pieces.size == before.size and every index, piece in pieces {
    piece.shape == before[index].shape
      and piece.orientation == before[index].orientation
      and piece.y == before[index].y
  }
}

// Every piece of the old shape takes the new one.
pub fn Layout.set_shape(edit self, index: Size, take shape: Shape) {
  claim lie_as_before(@pieces, old @pieces)
  claim @pack == old @pack

  if @find_shape(shape.name) is some(other) and other != index { fail Refusal.name_taken }
  var changed = Layout { roller: @roller, shapes: @shapes, pack: @pack }
  changed.shapes[index] = shape
  for piece in @pieces { changed.add_piece(piece) }
  self = changed
}

pub fn Layout.check_removable(self, index: Size) {
  if @pieces.any(piece => piece.shape == index) { fail Refusal.shape_in_use }
  if @shapes.size == 1 { fail Refusal.last_shape }
}

pub fn Layout.remove_shape(edit self, index: Size) {
  // The other shapes keep their numbers in the pack.
  claim if succeeds {
    @shapes == (old @shapes)[..index] + (old @shapes)[index + 1..]
      and @pack == (old @pack)[..index] + (old @pack)[index + 1..]
  }

  @check_removable(index)
  _ = @shapes.remove(index)
  _ = @pack.remove(index)
  for edit piece in @pieces {
    if piece.shape > index { piece.shape -= 1 }
  }
}

pub fn Layout.set_pack(edit self, take pack: List<PerPack>) {
  require pack.size == @shapes.size

  @pack = pack
}
