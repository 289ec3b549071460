import random
import ./samples { assorted, block, named }

type Action =
  | move
  | place
  | lift
  | tab
  | problem
  | turn
  | slide
  | remove
  | clear
  | fill
  | trim
  | set_gap
  | set_circumference
  | set_pack
  | redraw
  | undo
  | redo

fn Desk.act(edit self, action: Action, edit rng: random.Rng) {
  roller = copy @layout.roller
  match action {
    :move => @move_by(rng.below(3) - 1, rng.below(3) - 1)
    :place => {
      @choose(rng.below(@layout.shapes.size))
      @place()
    }
    :lift => if @held is none { @pick_up() } else { @put_down() }
    :tab => @visit_piece(1)
    :problem => _ = @visit_problem()
    :turn => @turn()
    :slide => @slide(-1, 0)
    :remove => @remove()
    :clear => @clear()
    :fill => @fill()
    :trim => _ = @trim()
    :set_gap => @set_roller(Roller { ..roller, gap: rng.below(4) })
    :set_circumference => @set_roller(Roller { ..roller, circumference: 1 + rng.below(30) })
    :set_pack => @set_pack(List.filled_by(@layout.shapes.size, _ => rng.below(2)))
    :redraw => @keep_shape(0, named("A", block(1 + rng.below(10), 1 + rng.below(10))))
    :undo => @undo()
    :redo => @redo()
  }
}

// Returns the tags of the pieces after a change, given those before it. A new piece gets a new tag.
fn retagged(
  take tags: List<Int>,
  before: Desk,
  action: Action,
  after: Desk,
  step: Int,
) -> List<Int> {
  (had, left) = (before.layout.pieces, after.layout.pieces)
  if action is :remove {
    _ = tags.remove(before.target() else panic("it removed one"))
  } else if left.size < had.size {
    // Each shape keeps its oldest pieces.
    for index, piece in reverse had {
      older = had[..index].count(other => other.shape == piece.shape)
      if older >= left.count(other => other.shape == piece.shape) { _ = tags.remove(index) }
    }
  }

  while tags.size < left.size { tags.push((step + 1) * 10_000 + tags.size) }
  tags
}

// Returns the piece that an action which succeeded has gone to or taken hold of, if any.
fn attended(before: Desk, action: Action, after: Desk) -> Size? {
  match action {
    :place => after.layout.pieces.size - 1
    :lift | :turn | :slide => before.target()
    :tab => (before.target().map(index => index + 1) else 0) % after.layout.pieces.size
    :problem => match after.survey.problems[try after.visited_problem].trouble {
      :overlap(piece) | :too_close(piece) | :near_side(piece) => piece
      else => none
    }
    else => none
  }
}

fn is_with_cursor(desk: Desk, index: Size) -> Bool {
  (piece, cutter) = (desk.layout.pieces[index], desk.layout.cutters()[index])
  is_cut = List.filled_by(cutter.stamp.height(), row => row).any(row => {
    desk.layout.roller.wrap(cutter.top + row) == desk.y
      and cutter.stamp.covers(desk.x - cutter.left, row)
  })

  is_cut or (piece.x, piece.y) == (desk.x, desk.y)
}

// The model ties a tag to each piece, and keeps the tags of each layout in the history.
test "keys act on the piece last gone to or put down, for as long as it and the cursor stay together" (
  seed: u64,
) {
  var desk = Desk.new(assorted(seed)), rng = random.new(seed), followed: Int? = none
  var history: List<List<Int>> = [List.filled_by(desk.layout.pieces.size, index => index)]
  actions = Action.all.map(action => action) + [:place, :tab, :tab, :undo, :undo, :undo, :redo]
  for step in 0..40 {
    (before, action) = (copy desk, actions[rng.below(actions.size)])
    var is_done = true
    desk.act(action, edit rng) catch _ { is_done = false }
    if action is not :undo | :redo and desk.layout != before.layout {
      changed = retagged(history[before.history.past.size], before, action, desk, step)
      history.truncate(desk.history.past.size)
      history.push(changed)
    }

    tags = history[desk.history.past.size]
    has_moved = action is :move and desk.held is none and (desk.x, desk.y) != (before.x, before.y)
    if has_moved or (is_done and action is :problem) { followed = none }
    if is_done and attended(before, action, desk) is some(index) { followed = tags[index] }
    if followed is some(tag) and tags.find(tag) is some(index) and is_with_cursor(desk, index) {
      expect desk.target() == index
    } else {
      followed = none
      expect desk.target() == desk.layout.piece_at(desk.x, desk.y)
    }
  }
}
