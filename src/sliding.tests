import ./samples { workshop_with }

fn slid(layout: Layout, right: Int, down: Int) -> (Int, Int)? {
  slide(layout, 0, right, down).map(piece => (piece.x, piece.y))
}

test "a piece slides up to a side, or to another piece across the wraparound" {
  layout = workshop_with([(0, 50, 20), (0, 50, 70)])
  expect slid(layout, -1, 0) == (14, 20) and slid(layout, 1, 0) == (86, 20)
  expect slid(layout, 0, 1) == (50, 46) and slid(layout, 0, -1) == (50, 94)
}

test "a piece without room slides until it has some" {
  expect slid(workshop_with([(0, 50, 50), (0, 50, 50)]), 1, 0) == (74, 50)
  expect slid(workshop_with([(0, 80, 50), (0, 80, 50)]), 1, 0) is none
}

test "a piece with nothing in its way stays put" {
  expect slid(workshop_with([(0, 50, 50)]), 0, 1) is none
}
