import ./samples { at, block, drawn, workshop_with }

test "a piece on the wraparound counts once" {
  made = of(workshop_with([(0, 12, each(0..100)), (0, 88, 0), (1, 60, 50)]))
  expect made.mix == [Load { count: 2, area: 800 }, Load { count: 1, area: 400 }, Load {}]
  one = Load { count: 1, area: 400 }
  expect made.lanes == [one, Load {}, one, one]
}

test "a biscuit goes to the lane that holds its centre" {
  roller = Roller { width: 100, lanes: 4 }
  expect [0, 19, 20, 21, 90].map(left => lane_of(roller, at(block(10, 3), left, 0)))
    == [0, 0, 1, 1, 3]
}

test "the centre is that of the dough, and not of its bounds" {
  roller = Roller { width: 6, lanes: 2 }
  lopsided = drawn("###### ##.... ##....")
  expect lane_of(roller, at(lopsided, 0, 0)) == 0
  expect lane_of(roller, at(lopsided.mirrored(), 0, 0)) == 1
}

test "lanes needn't divide the width" {
  roller = Roller { width: 10, lanes: 3 }
  expect List.filled_by(10, left => lane_of(roller, at(block(1, 1), left, 0)))
    == [0, 0, 0, 1, 1, 1, 1, 2, 2, 2]
}
