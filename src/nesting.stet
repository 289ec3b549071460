// Helps to nest pieces closely. Sliding and filling keep the gap and the strand width, whichever is
// more, from other pieces and from the sides of the sheet.
import ./batch { Batch }
import ./cutter { Cutter }
import ./layout { Layout, Piece }
import ./packs { count_of }
import ./places { Places }
import ./roller { Clearance, Roller }
import ./shape { Orientation }
import ./spacing
import ./stamp { Stamp }

fn clearance(roller: Roller) -> Clearance { max(roller.gap, roller.strand) }

// Slides a piece by steps of (right, down), and returns it at the last place where it has room. If
// it starts without room, it stops at the first place that has some. Returns none if there's no
// such place, as when nothing is in its way around the roller.
pub fn slide(layout: Layout, index: Size, right: Int, down: Int) -> Piece? {
  roller = layout.roller
  var others = layout.cutters(), piece = layout.pieces[index]
  had_room = has_room(roller, others.remove(index), others)
  for _ in 0..if right == 0 { roller.circumference } else { roller.width } {
    next = Piece { ..piece, x: piece.x + right, y: roller.wrap(piece.y + down) }
    if not layout.is_within_sides(next) {
      return if had_room { piece } else { none }
    }

    if has_room(roller, layout.cutter(next), others) != had_room {
      return if had_room { piece } else { next }
    }

    piece = next
  }

  none
}

fn has_room(roller: Roller, cutter: Cutter, others: [Cutter]) -> Bool {
  room = clearance(roller)
  cutter.margin(roller) >= room
    and not spacing.cutters_clash(cutter, cutter, true, roller.circumference, room)
    and not others.any(
      other => spacing.cutters_clash(cutter, other, false, roller.circumference, room)
    )
}

// Returns pieces of one shape for the space that's free. It puts each at the first place that has
// room, on the roller and in its lane, and keeps the best of several ways to turn them and to go
// over the roller. That's a good start, but it isn't always the most that could fit.
pub fn fill(layout: Layout, shape: Size) -> List<Piece> {
  claim batch.can_be_added(layout, result)

  add_pieces(Batch.new(layout), shape, none, [:by_rows, :by_columns]).pieces
}

// How to go over the roller in search of room.
pub type Sweep = by_rows | by_columns

pub type Quota = Int where it > 0

// `after` is `before` with some more pieces of just this shape, and no more than the quota.
pub spec fn adds_only(before: Batch, after: Batch, shape: Int, quota: Quota?) -> Bool {
  extra = after.pieces.size - before.pieces.size
  identical(after.layout, before.layout)
    and 0 <= extra <= (quota else extra)
    and every other in 0..before.layout.shapes.size {
      count_of(after.pieces, other)
        == count_of(before.pieces, other) + if other == shape { extra } else { 0 }
    }
}

// Adds as many pieces of the shape as it finds room for, or stops at the `quota` if there is one.
// Of the ways that reach that, it keeps the one that leaves the most of the roller untouched.
pub fn add_pieces(start: Batch, shape: Size, quota: Quota?, sweeps: [Sweep]) -> Batch {
  claim adds_only(start, result, shape, quota)

  var best = Nest { added: start, lines_left: 0 }
  for quarter_turns in 0..2 {
    upright = Pose.new(start, shape, Orientation { quarter_turns })
    poses = [upright, Pose.new(start, shape, upright.orientation.turned(2))]
    for count in [1, 2] {
      for sweep in sweeps {
        tried = nest(start, shape, quota, poses[..count], sweep)
        if tried.score() > best.score() { best = tried }
      }
    }
  }

  best.added
}

// If the quota was reached, `lines_left` is how many rows or columns lie beyond the last piece.
type Nest { added: Batch, lines_left: Int }

fn Nest.score(self) -> (Size, Int) { (@added.pieces.size, @lines_left) }

// One orientation of the new shape. `has_room` says which squares its top left corner could be on.
type Pose { orientation: Orientation, stamp: Frozen<Stamp>, has_room: Places }

fn Pose.new(added: Batch, shape: Size, orientation: Orientation) -> Pose {
  layout = added.layout.value
  (roller, room) = (layout.roller, clearance(layout.roller))
  stamp = layout.shapes[shape].stamp(orientation)
  alone = Cutter { stamp, left: 0, top: 0 }
  fits_around = not spacing.cutters_clash(alone, alone, true, roller.circumference, room)
  end = if fits_around { roller.width - stamp.width - room + 1 } else { 0 }
  var free = Places.in_columns(roller, room, end)

  var zones = Map<(Size, Orientation), Zone>()
  for piece in layout.pieces + added.pieces {
    cutter = layout.cutter(piece)
    zone = zones.get_or_insert_by(
      (piece.shape, piece.orientation),
      () => Zone.new(cutter.stamp.value, stamp.value, room),
    )
    zone.rule_out(roller, cutter.left, cutter.top, edit free)
  }

  Pose { orientation, stamp, has_room: free }
}

fn nest(start: Batch, shape: Size, quota: Quota?, poses: [Pose], sweep: Sweep) -> Nest {
  claim adds_only(start, result.added, shape, quota)

  (roller, is_by_rows) = (start.layout.roller, sweep == :by_rows)
  zones = poses.map(
    placed => poses.map(next => Zone.new(placed.stamp.value, next.stamp.value, clearance(roller)))
  )
  var free = poses.map(pose => copy pose.has_room), added = copy start
  lines = if is_by_rows { roller.circumference } else { roller.width }
  for line in 0..lines {
    invariant adds_only(start, added, shape, quota)
      and added.pieces.size - start.pieces.size != quota

    var from: Size = 0
    while next_place(free, sweep, line, from) is some((place, chosen)) {
      (left, top) = if is_by_rows { (place, line) } else { (line, place) }
      pose = poses[chosen]
      (x, y) = (left + pose.stamp.width / 2, roller.wrap(top + pose.stamp.height() / 2))
      if not added.try_add(Piece { shape, x, y, orientation: pose.orientation }) {
        // Its lane is full, and it would be in the same lane anywhere in this column.
        free[chosen].remove_column(left)
        continue
      }

      if added.pieces.size - start.pieces.size == quota {
        depth = if is_by_rows { pose.stamp.height() } else { pose.stamp.width }
        return Nest { added, lines_left: lines - line - depth }
      }

      for next, zone in zones[chosen] { zone.rule_out(roller, left, top, edit free[next]) }
      from = place + 1
    }
  }

  Nest { added, lines_left: 0 }
}

// Returns the next place in the line that has room for any pose, and the first pose that fits it.
fn next_place(free: [Places], sweep: Sweep, line: Size, from: Size) -> (Size, Size)? {
  var first: (Size, Size)? = none
  for pose, places in free {
    found = match sweep {
      :by_rows => places.next_in_row(line, from)
      :by_columns => places.next_in_column(line, from)
    }

    place = found else continue
    if first is some((earlier, _)) and earlier <= place { continue }
    first = (place, pose)
  }

  first
}

// A set of offsets. Each strip has those from `start` up to `end` to the right, in one row.
type Zone { strips: List<Strip> }
type Strip { down: Int, start: Int, end: Int }

// Returns where the next stamp's corner can't go, measured from the corner of the placed one. From
// any square of that, go to one that clashes with it, and then back from any square of the next
// stamp to its corner. Trying each place in turn would take minutes for a large shape.
fn Zone.new(placed: Stamp, next: Stamp, room: Clearance) -> Zone {
  Zone.of(placed).plus(Zone.around_a_square(room)).plus(Zone.of(next).negated())
}

fn Zone.of(cut: Stamp) -> Zone {
  var strips = List<Strip>()
  for down, row in cut.rows {
    for span in row {
      strips.push(Strip { down, start: span.start, end: span.end })
    }
  }

  Zone { strips }
}

// Returns the squares that clash with the one at no offset.
fn Zone.around_a_square(room: Clearance) -> Zone {
  dot = Stamp.of_squares(1, 1, (_, _) => true) else panic("it has a square")
  var strips = List<Strip>()
  for down in -room..=room {
    var reach = 0
    while spacing.stamps_clash(dot, dot, reach + 1, down, room) { reach += 1 }
    strips.push(Strip { down, start: -reach, end: reach + 1 })
  }

  Zone { strips }
}

fn Zone.negated(self) -> Zone {
  Zone {
    strips: @strips.map(strip => Strip {
      down: -strip.down,
      start: 1 - strip.end,
      end: 1 - strip.start,
    }),
  }
}

// The least and the greatest offsets each way.
type Bounds { left: Int, right: Int, top: Int, bottom: Int }

fn Zone.bounds(self) -> Bounds {
  first = @strips[0]
  var found = Bounds { left: first.start, right: first.start, top: first.down, bottom: first.down }
  for strip in @strips {
    (found.left, found.right) = (min(found.left, strip.start), max(found.right, strip.end - 1))
    (found.top, found.bottom) = (min(found.top, strip.down), max(found.bottom, strip.down))
  }

  found
}

// Returns every sum of an offset from each zone.
fn Zone.plus(self, other: Zone) -> Zone {
  (own, others) = (@bounds(), other.bounds())
  (left, top) = (own.left + others.left, own.top + others.top)
  (columns, rows) = (own.right + others.right - left + 2, own.bottom + others.bottom - top + 1)

  // Two strips add up to a strip. Note how many more of those start at each place than end there.
  var changes = List.filled(columns * rows, 0)
  for a in @strips {
    for b in other.strips {
      row = (a.down + b.down - top) * columns - left
      changes[row + a.start + b.start] += 1
      changes[row + a.end + b.end - 1] -= 1
    }
  }

  var strips = List<Strip>(), depth = 0, start = 0
  for place, change in changes {
    right = left + place % columns
    if depth == 0 { start = right }
    depth += change
    if change < 0 and depth == 0 {
      strips.push(Strip { down: top + place / columns, start, end: right })
    }
  }

  Zone { strips }
}

fn Zone.rule_out(self, roller: Roller, left: Int, top: Int, edit free: Places) {
  for strip in @strips {
    free.remove(roller.wrap(top + strip.down), left + strip.start, left + strip.end)
  }
}
