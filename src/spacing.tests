import ./samples { Placing, Small, at, block, drawn, placed }

fn squares_crowded(a: (Int, Int), b: (Int, Int), gap: Clearance) -> List<Bool> {
  find_crowded([at(block(10, 10), a.0, a.1), at(block(10, 10), b.0, b.1)], 100, gap)
}

test "exactly the gap is enough, wherever the pair is on the roller" {
  top = each(0..100)
  expect squares_crowded((5, top), (5, (top + 13) % 100), 3) == [false, false]
  expect squares_crowded((5, top), (5, (top + 12) % 100), 3) == [true, true]
}

test "corners are measured in a straight line" {
  expect squares_crowded((0, 90), (13, 4), 5) == [false, false]
  expect squares_crowded((0, 90), (13, 3), 5) == [true, true]
}

test "with no gap, cutters may touch but not overlap" {
  expect squares_crowded((0, 0), (10, 0), 0) == [false, false]
  expect squares_crowded((0, 0), (0, 90), 0) == [false, false]
  expect squares_crowded((0, 0), (9, 91), 0) == [true, true]
}

test "a long cutter clashes with its own cut from the next turn" {
  expect find_crowded([at(block(5, 97), 9, 50)], 100, 3) == [false]
  expect find_crowded([at(block(5, 98), 9, 50)], 100, 3) == [true]
  expect find_crowded([at(block(5, 101), 9, 50)], 100, 0) == [true]
}

test "shapes nest inside each other's bounds" {
  cup = drawn("#...# #...# #...# #####")
  expect find_crowded([at(cup, 0, 0), at(block(1, 2), 2, 0)], 100, 1) == [false, false]
  expect find_crowded([at(cup, 0, 0), at(block(1, 3), 2, 0)], 100, 1) == [true, true]
}

// Lists the squares that a cutter cuts in one turn.
fn squares(cutter: Cutter, offset: Int) -> List<(Int, Int)> {
  var found = List<(Int, Int)>()
  for y, row in cutter.stamp.picture() {
    for x, square in row.bytes {
      if square == '#' { found.push((cutter.left + x, cutter.top + y + offset)) }
    }
  }

  found
}

// Measures between every corner of two squares.
fn is_too_near(a: (Int, Int), b: (Int, Int), gap: Int) -> Bool {
  a == b or [-1, 0, 1].any(x => [-1, 0, 1].any(y => {
    (a.0 - b.0 + x).pow(2) + (a.1 - b.1 + y).pow(2) < gap * gap
  }))
}

test "it agrees with measuring every square of a long sheet" (
  placings: List<Placing>,
  extra: Small,
  room: Small,
) {
  (circumference, gap) = (extra * 2 + 1, room / 2)
  cutters = placed(placings.first_items(4), circumference)
  var expected = List.filled(cutters.size, false)
  for i, a in cutters {
    for j, b in cutters {
      for turn in -10..=10 {
        if expected[i] or (i == j and turn == 0) { continue }
        others = squares(b, turn * circumference)
        expected[i] = squares(a, 0).any(p => others.any(q => is_too_near(p, q, gap)))
      }
    }
  }

  expect find_crowded(cutters, circumference, gap) == expected
}
