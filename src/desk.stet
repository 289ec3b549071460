// The layout that's being worked on, with its survey, the cursor and the history of changes.
import ./batch
import ./history { History, Step }
import ./layout { Layout, PerPack, Piece }
import ./pack_fill
import ./packs
import ./production
import ./roller { Roller }
import ./shape { Orientation, Shape }
import ./shape_fill
import ./sliding
import ./survey { Survey }

// These are Frozen because the interface copies its state for each key.
pub type Desk {
  pub readonly layout: Frozen<Layout>,
  pub readonly survey: Frozen<Survey>,
  pub readonly x: Int,
  pub readonly y: Int,
  // The piece that moves with the cursor, which is then at its middle.
  pub readonly held: Size? = none,
  // The shape and orientation of the next piece to be placed.
  pub readonly chosen: Size = 0,
  orientation: Orientation = Orientation {},
  // The last piece that was gone to or held. It stays the target for as long as it and the cursor
  // stay together, so that one can be reached under another.
  followed_piece: Size? = none,
  // The last problem that the cursor was taken to.
  visited_problem: Size? = none,
  // A step stays open while a piece is held, so that all that happens to it is undone at once.
  history: History = History.new(),
}
  // What's shown is never out of date.
  claim @survey.value == survey.of(@layout.value)
  claim 0 <= @x < @layout.roller.width and 0 <= @y < @layout.roller.circumference

pub table Miss | message: LogLine {
  no_piece     | "There's no piece at the cursor."
  no_stop      | "There's no place for it to stop that way."
  no_room      | "There's no room for another of those."
  no_pack      | "Set up a pack first, with P."
  no_pack_room | "There's no room for another pack."
  no_spares    | "There are no spare pieces."
  all_spare    | "With no whole pack, every piece is spare."
  no_pieces    | "There are no pieces yet."
  no_problem   | "There's no problem to go to."
  no_undo      | "There's nothing to undo."
  no_redo      | "There's nothing to redo."
}

pub fn Desk.new(take layout: Layout) -> Desk {
  (x, y) = (layout.roller.width / 2, layout.roller.circumference / 2)
  Desk { survey: Frozen.of(survey.of(layout)), layout: Frozen.of(layout), x, y }
}

// Every change, undo and redo ends here, so the survey is never out of date. `followed` is the
// followed piece's position in this layout.
fn Desk.switch_to(edit self, take layout: Frozen<Layout>, followed: Size?) {
  @survey = Frozen.of(survey.of(layout.value))
  @layout = layout
  @visited_problem = none
  @chosen = min(@chosen, @layout.shapes.size - 1)
  (x, y) = if @held is some(index) {
    (@layout.pieces[index].x, @layout.pieces[index].y)
  } else {
    (@x, @y)
  }

  (@x, @y) = on_roller(@layout.roller, x, y)
  @followed_piece = if followed is some(index) and @layout.is_at(index, @x, @y) {
    index
  } else {
    none
  }
}

fn Desk.point_at(edit self, x: Int, y: Int) {
  place = on_roller(@layout.roller, x, y)
  if place != (@x, @y) { @followed_piece = none }
  (@x, @y) = place
}

fn on_roller(roller: Roller, x: Int, y: Int) -> (Int, Int) {
  (x.clamp(0, roller.width - 1), roller.wrap(y))
}

// A copy of the layout that's being changed. If pieces are removed, `removed` has their positions.
type Change { layout: Layout, removed: List<Size> = [] }

// Every command changes the layout through this, as a step that can be undone. If `apply` fails or
// changes nothing, there's no step, and the layout stays as it was.
fn Desk.change<E>(edit self, apply: fn(edit Change) fails E) {
  var next = Change { layout: copy @layout.value }
  apply(edit next)
  if next.layout == @layout.value { return }
  step = Step { layout: @layout, removed: Frozen.of(take next.removed) }
  followed = step.position_after(@followed_piece)
  @history.record(step)
  @history.is_step_open = @held is not none
  @switch_to(Frozen.of(take next.layout), followed)
}

pub fn Desk.undo(edit self) {
  earlier = @history.undo(@layout) else fail Miss.no_undo
  @put_down()
  @switch_to(earlier.layout, earlier.position_before(@followed_piece))
}

pub fn Desk.redo(edit self) {
  later = @history.redo(@layout) else fail Miss.no_redo
  @put_down()
  @switch_to(later.layout, later.position_after(@followed_piece))
}

pub fn Desk.move_by(edit self, right: Int, down: Int) {
  index = @held else return @point_at(@x + right, @y + down)
  piece = @layout.pieces[index]
  @change((edit next) => next.layout.set_piece(index, Piece {
    ..piece,
    x: piece.x + right,
    y: piece.y + down,
  }))
}

// Returns the piece that a key would act on.
pub fn Desk.target(self) -> Size? { @held else @followed_piece else @layout.piece_at(@x, @y) }

// Takes the cursor to the piece after the one that it's on, or to the one before.
pub fn Desk.visit_piece(edit self, step: Int) {
  if @layout.pieces.is_empty() { fail Miss.no_pieces }
  next = if @target() is some(index) { (index + step).floor_mod(@layout.pieces.size) } else { 0 }
  @put_down()
  @attend_to(next)
}

// Takes the cursor to the next problem, and returns its position in the survey.
pub fn Desk.visit_problem(edit self) -> Size {
  claim fails == (old @survey).is_sound()
  claim if succeeds {
    @survey.problems.get(result) is some(problem)
      and (@x, @y) == on_roller(@layout.roller, problem.x, problem.y)
  }

  if @survey.problems.is_empty() { fail Miss.no_problem }
  next = if @visited_problem is some(index) { (index + 1) % @survey.problems.size } else { 0 }
  @put_down()
  problem = @survey.problems[next]
  @point_at(problem.x, problem.y)
  @followed_piece = match problem.trouble {
    :overlap(piece) | :too_close(piece) | :near_side(piece) => piece
    else => none
  }

  @visited_problem = next
  next
}

pub fn Desk.choose(edit self, shape: Size) {
  require shape < @layout.shapes.size

  if shape != @chosen { (@chosen, @orientation) = (shape, Orientation {}) }
}

// Adds a piece of the chosen shape at the cursor, and holds it.
pub fn Desk.place(edit self) {
  @put_down()
  piece = Piece { shape: @chosen, x: @x, y: @y, orientation: @orientation }
  @change((edit next) => next.layout.add_piece(piece))
  @hold(@layout.pieces.size - 1)
  @history.is_step_open = true
}

fn Desk.hold(edit self, index: Size) {
  @held = index
  @attend_to(index)
}

// Puts the cursor on the piece, and makes the next piece like it.
fn Desk.attend_to(edit self, index: Size) {
  piece = @layout.pieces[index]
  (@chosen, @orientation) = (piece.shape, piece.orientation)
  @point_at(piece.x, piece.y)
  @followed_piece = index
}

pub fn Desk.pick_up(edit self) { @hold(@target() else fail Miss.no_piece) }

pub fn Desk.put_down(edit self) { (@held, @history.is_step_open) = (none, false) }

pub fn Desk.turn(edit self) { @reorient(orientation => orientation.turned(1)) }

pub fn Desk.mirror(edit self) { @reorient(orientation => orientation.mirrored()) }

fn Desk.reorient(edit self, reoriented: fn(Orientation) -> Orientation) {
  index = @target() else fail Miss.no_piece
  piece = @layout.pieces[index]
  turned = Piece { ..piece, orientation: reoriented(piece.orientation) }
  @change((edit next) => next.layout.set_piece(index, turned))
  @attend_to(index)
}

pub fn Desk.slide(edit self, right: Int, down: Int) {
  index = @target() else fail Miss.no_piece
  slid = sliding.slide(@layout.value, index, right, down) else fail Miss.no_stop
  @change((edit next) => next.layout.set_piece(index, slid))
  @attend_to(index)
}

// Fills the free space with the chosen shape.
pub fn Desk.fill(edit self) {
  claim is_filled_safely(old @layout.value, @layout.value)

  @put_down()
  pieces = shape_fill.fill(@layout.value, @chosen)
  if pieces.is_empty() { fail Miss.no_room }
  @add_pieces(pieces)
}

// Fills the free space with whole packs, and returns how many pieces that took.
pub fn Desk.fill_packs(edit self) -> Size {
  claim is_filled_safely(old @layout.value, @layout.value)
  claim if fails { identical(@layout, old @layout) }

  // It makes more packs, and a shape that it adds to has no spare.
  spec kept = (old @layout).pieces.size
  claim if succeeds {
    @layout.pieces.size == kept + result
      and packs.of(old @layout.value) is some(had)
      and packs.of(@layout.value) is some(made)
      and made.whole > had.whole
      and every piece in @layout.pieces[kept..] { made.spare[piece.shape] == 0 }
  }

  @put_down()
  if @survey.packs is none { fail Miss.no_pack }
  pieces = pack_fill.fill(@layout.value)
  if pieces.is_empty() { fail Miss.no_pack_room }
  spec before = @layout.value
  @add_pieces(pieces)
  proof pack_fill.leaves_no_spare(before, @layout.value, pieces)
  pieces.size
}

// The pieces that were there are as they were, and a lane that's over the limit has gained nothing.
spec fn is_filled_safely(before: Layout, after: Layout) -> Bool {
  if after.pieces.size < before.pieces.size { return false }
  added = after.pieces[before.pieces.size..]
  layout.has_gained(before, after, added) and every lane in 0..after.roller.lanes {
    if production.is_over_limit(after, lane) {
      not added.any(piece => production.is_in_lane(after, piece, lane))
    }
  }
}

fn Desk.add_pieces(edit self, pieces: [Piece]) {
  proved require batch.can_be_added(@layout.value, pieces), not pieces.is_empty()
  claim layout.has_gained(old @layout.value, @layout.value, pieces)
  claim is_filled_safely(old @layout.value, @layout.value)

  @change((edit next) => next.layout.add_pieces(pieces))
}

// Removes the spare pieces, and returns how many there were. It won't remove every piece, since no
// single key may do that.
pub fn Desk.trim(edit self) -> Size {
  spec before = (old @layout).value
  claim succeeds == (packs.of(before) is some(had) and had.whole > 0 and had.spare.sum() > 0)
  claim if fails { identical(@layout, old @layout) }
  claim if succeeds {
    packs.of(before) is some(had)
      and layout.has_lost(before, @layout.value, had.spare)
      and result == before.pieces.size - @layout.pieces.size
  }

  // It leaves as many packs as there were, and no spare.
  claim packs.of(@layout.value)?.whole == packs.of(before)?.whole
  claim if succeeds {
    packs.of(@layout.value) is some(left) and every spare in left.spare { spare == 0 }
  }

  // No piece is moved, turned or mirrored, and some always stay.
  claim every piece in @layout.pieces { before.pieces.has(piece) }
  claim @layout.pieces.is_empty() == before.pieces.is_empty()
  claim @held is none and (@x, @y) == (old @x, old @y)

  @put_down()
  had = packs.of(@layout.value) else fail Miss.no_pack
  count = had.spare.sum()
  if count == 0 { fail Miss.no_spares }
  if had.whole == 0 { fail Miss.all_spare }
  @remove_newest(had.spare)
  proof packs.trimming_leaves_the_packs(before, @layout.value, had)
  count
}

fn Desk.remove_newest(edit self, counts: [Size]) {
  require counts.size == @layout.shapes.size, @held is none
  claim layout.has_lost(old @layout.value, @layout.value, counts)
  claim @held is none and (@x, @y) == (old @x, old @y)

  @change((edit next) => next.removed = next.layout.remove_newest(counts))
}

pub fn Desk.remove(edit self) {
  index = @target() else fail Miss.no_piece
  @put_down()
  @change((edit next) => next.removed = next.layout.remove_piece(index))
}

pub fn Desk.clear(edit self) {
  @put_down()
  @change((edit next) => next.removed = next.layout.clear_pieces())
}

pub fn Desk.set_roller(edit self, roller: Roller) {
  @put_down()
  @change((edit next) => next.layout.set_roller(roller))
}

pub fn Desk.set_pack(edit self, pack: List<PerPack>) {
  @put_down()
  @change((edit next) => next.layout.set_pack(pack))
}

// Replaces a shape or adds a new one, and chooses it.
pub fn Desk.keep_shape(edit self, replaces: Size?, shape: Shape) {
  claim layout.lie_as_before(@layout.pieces, old @layout.pieces)

  @put_down()
  @change((edit next) => match replaces {
    some(index) => next.layout.set_shape(index, shape)
    none => next.layout.add_shape(shape)
  })

  @choose(replaces else (@layout.shapes.size - 1))
}

pub fn Desk.remove_chosen_shape(edit self) {
  @put_down()
  index = @chosen
  @change((edit next) => next.layout.remove_shape(index))
}
