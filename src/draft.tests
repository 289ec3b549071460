import ./samples { block, drawn, named, workshop }

// Sets a corner after each move.
fn trace_out(edit draft: Draft, moves: [(Int, Int)]) {
  for (right, down) in moves {
    draft.move_by(right, down)
    draft.set_corner()
  }
}

test "a box takes two corners, and can be cut away" {
  var draft = Draft.blank(workshop())
  draft.choose(:box)
  trace_out(edit draft, [(0, 0), (2, 2)])
  draft.is_cutting = true
  trace_out(edit draft, [(-1, -1), (0, 0)])
  expect draft.shape() == named("Shape 4", drawn("### #.# ###"))
}

test "a polygon ends on its first corner or its last" {
  var draft = Draft.blank(workshop())
  draft.choose(:polygon)
  trace_out(edit draft, [(0, 0), (3, 0), (0, 1), (-3, 0)])
  expect draft.shape() fails stamp.PictureError.empty
  trace_out(edit draft, [each((0, 0), (0, -1))])
  expect draft.shape().stamp().value == block(4, 2)
}

test "undo takes back corners, and then figures" {
  var draft = Draft.of(workshop(), 0)
  trace_out(edit draft, [(0, 0), (30, 5), (1, 1)])
  draft.undo()
  expect draft.corners.is_empty() and draft.has_changes()
  draft.undo()
  draft.undo()
  expect draft.shape() == workshop().shapes[0] and not draft.has_changes()
}

test "a new shape gets a name that's free" {
  expect Draft.blank(Layout.new(workshop().roller, named("Shape 2", block(1, 1)))).name == "Shape 3"
}
