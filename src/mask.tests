import ./samples { at, block, drawn, scrap_in }

test "a shape that leaves the bottom comes back at the top" {
  roller = Roller { width: 4, circumference: 4 }
  expect scrap_of(roller, [at(drawn("#.. ##. ###"), 1, 3)]) == scrap_in(".##. .### .... .#..")
}

test "dough under two cutters is only cut once" {
  roller = Roller { width: 4, circumference: 2 }
  cutters = [at(block(2, 1), 0, 0), at(block(2, 1), 1, 0), at(block(1, 5), 0, 1)]
  expect scrap_of(roller, cutters) == scrap_in("###. #...")
}
