import ./samples { Doodle, block, doodle, drawn }

test "blank margins are dropped" {
  expect drawn("..... .#.#. .### .....").picture() == ["#.#", "###"]
}

test "a turn is clockwise, and a mirror swaps left and right" {
  expect drawn("#. #. ##").turned() == drawn("### #..")
  expect drawn("#. #. ##").mirrored() == drawn(".# .# ##")
}

test "turning and mirroring keep the area, and can be undone" (bits: Doodle) {
  shape = doodle(bits)
  expect shape.area() == bits.count_ones()
  expect shape.turned().area() == shape.area() and shape.mirrored().area() == shape.area()
  expect shape.turned().turned().turned().turned() == shape
  expect shape.mirrored().mirrored() == shape
}

test "a picture reads back" (bits: Doodle) {
  expect Stamp.of_picture(doodle(bits).picture()) == doodle(bits)
}

test "the moment gives the centre of area" {
  expect block(10, 3).moment() == 5 * 2 * 30
  expect drawn("#.. ###").moment() == 1 + 1 + 3 + 5
}

test "a picture that isn't a shape is refused" {
  expect Stamp.of_picture([]) fails :empty
  expect Stamp.of_picture(["..", ""]) fails :empty
  expect Stamp.of_picture(["#x"]) fails :bad_square
  expect Stamp.of_picture(["#".repeat(200)]).width == 200
  expect Stamp.of_picture(["#".repeat(201)]) fails :too_large
  expect Stamp.of_picture(List.filled(201, Text("#"))) fails :too_large
}

test "a box fits where all of its squares are cut" {
  ell = drawn("##.. ##.. #### ####")
  expect ell.holds_box(2, 4) and ell.holds_box(4, 2)
  expect not ell.holds_box(3, 3) and not ell.holds_box(5, 1) and not ell.holds_box(1, 5)
  expect not drawn("### #.. ###").holds_box(2, 2)
}
