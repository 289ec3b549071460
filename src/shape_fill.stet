// Fills the roller with one shape, keeping the roller's clearance.
import ./batch { Batch }
import ./cutter { Cutter }
import ./layout { Layout, Piece }
import ./packs { count_of }
import ./places { Places }
import ./shape { Orientation }
import ./spacing
import ./stamp { Stamp }
import ./zone { Zone }

// Returns pieces of one shape for the space that's free. It puts each at the first place that has
// room, on the roller and in its lane, and keeps the best of several ways to turn them and to go
// over the roller. That's a good start, but it isn't always the most that could fit.
pub fn fill(layout: Layout, shape: Size) -> List<Piece> {
  claim batch.can_be_added(layout, result)

  find_room(Batch.new(layout), shape, none, [:by_rows, :by_columns]).pieces
}

// How to go over the roller in search of room.
pub type Sweep = by_rows | by_columns

pub type Quota = Int where it > 0

// `after` is `before` with some more pieces of just this shape, and no more than the quota.
pub spec fn adds_only(before: Batch, after: Batch, shape: Int, quota: Quota?) -> Bool {
  extra = after.pieces.size - before.pieces.size
  identical(after.layout, before.layout)
    and 0 <= extra <= (quota else extra)
    and every other in 0..before.layout.shapes.size {
      count_of(after.pieces, other)
        == count_of(before.pieces, other) + if other == shape { extra } else { 0 }
    }
}

// Returns the batch with as many more pieces of the shape as it finds room for, up to the `quota`
// if there is one. Of the ways that reach that, it keeps the one that leaves the most of the roller
// untouched.
pub fn find_room(start: Batch, shape: Size, quota: Quota?, sweeps: [Sweep]) -> Batch {
  claim adds_only(start, result, shape, quota)

  var best = Nest { added: start, lines_left: 0 }
  for quarter_turns in 0..2 {
    upright = Pose.new(start, shape, Orientation { quarter_turns })
    poses = [upright, Pose.new(start, shape, upright.orientation.turned(2))]
    for count in [1, 2] {
      for sweep in sweeps {
        tried = nest(start, shape, quota, poses[..count], sweep)
        if tried.score() > best.score() { best = tried }
      }
    }
  }

  best.added
}

// If the quota was reached, `lines_left` is how many rows or columns lie beyond the last piece.
type Nest { added: Batch, lines_left: Int }

fn Nest.score(self) -> (Size, Int) { (@added.pieces.size, @lines_left) }

// One orientation of the new shape. `free` has the squares that its top left corner could be on.
type Pose { orientation: Orientation, stamp: Frozen<Stamp>, free: Places }

fn Pose.new(added: Batch, shape: Size, orientation: Orientation) -> Pose {
  layout = added.layout.value
  (roller, room) = (layout.roller, layout.roller.clearance())
  stamp = layout.shapes[shape].stamp(orientation)
  alone = Cutter { stamp, left: 0, top: 0 }
  fits_around = not spacing.cutters_clash(alone, alone, true, roller.circumference, room)
  end = if fits_around { roller.width - stamp.width - room + 1 } else { 0 }
  var free = Places.in_columns(roller, room, end)

  var zones = Map<(Size, Orientation), Zone>()
  for piece in layout.pieces + added.pieces {
    cutter = layout.cutter(piece)
    zone = zones.get_or_insert_by(
      (piece.shape, piece.orientation),
      () => Zone.new(cutter.stamp.value, stamp.value, room),
    )
    zone.rule_out(roller, cutter.left, cutter.top, edit free)
  }

  Pose { orientation, stamp, free }
}

fn nest(start: Batch, shape: Size, quota: Quota?, poses: [Pose], sweep: Sweep) -> Nest {
  claim adds_only(start, result.added, shape, quota)

  (roller, is_by_rows) = (start.layout.roller, sweep == :by_rows)
  zones = poses.map(
    placed => poses.map(next => Zone.new(placed.stamp.value, next.stamp.value, roller.clearance()))
  )
  var free = poses.map(pose => copy pose.free), added = copy start
  lines = if is_by_rows { roller.circumference } else { roller.width }
  for line in 0..lines {
    invariant adds_only(start, added, shape, quota)
      and added.pieces.size - start.pieces.size != quota

    var from: Size = 0
    while next_place(free, sweep, line, from) is some((place, chosen)) {
      (left, top) = if is_by_rows { (place, line) } else { (line, place) }
      pose = poses[chosen]
      (x, y) = (left + pose.stamp.width / 2, roller.wrap(top + pose.stamp.height() / 2))
      if not added.try_add(Piece { shape, x, y, orientation: pose.orientation }) {
        // Its lane is full, and it would be in the same lane anywhere in this column.
        free[chosen].remove_column(left)
        continue
      }

      if added.pieces.size - start.pieces.size == quota {
        depth = if is_by_rows { pose.stamp.height() } else { pose.stamp.width }
        return Nest { added, lines_left: lines - line - depth }
      }

      for next, zone in zones[chosen] { zone.rule_out(roller, left, top, edit free[next]) }
      from = place + 1
    }
  }

  Nest { added, lines_left: 0 }
}

// Returns the next place in the line that has room for any pose, and the first pose that fits it.
fn next_place(free: [Places], sweep: Sweep, line: Size, from: Size) -> (Size, Size)? {
  var first: (Size, Size)? = none
  for pose, places in free {
    found = match sweep {
      :by_rows => places.next_in_row(line, from)
      :by_columns => places.next_in_column(line, from)
    }

    place = found else continue
    if first is some((earlier, _)) and earlier <= place { continue }
    first = (place, pose)
  }

  first
}
