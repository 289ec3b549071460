import ./samples { Doodle, doodle, drawn }
import ./shape { Shape }

fn at(x: OnBoard, y: OnBoard) -> Point { Point { x, y } }

test "a box and an oval include both of their corners' rows and columns" {
  expect Figure.box(at(7, 5), at(5, 6)).sketch().stamp() == drawn("### ###")
  expect Figure.oval(at(0, 0), at(4, 4)).sketch().stamp() == drawn(".###. ##### ##### ##### .###.")
}

test "a 100 mm oval has a circle's area" {
  disc = Figure.oval(at(100, 100), at(199, 199)).sketch().stamp() else panic("it's drawn")
  expect (disc.area() - 7854).abs() < 10
}

test "a polygon is filled, even around a notch" {
  corners = [at(0, 0), at(1, 0), at(1, 2), at(4, 2), at(4, 0), at(6, 0), at(6, 4), at(0, 4)]
  expect Figure.polygon(corners).sketch().stamp()
    == drawn("##..### ##..### ####### ####### #######")
  expect Figure.polygon([at(3, 3)]).sketch().stamp() == drawn("#")
}

test "any polygon is one biscuit, which reaches its corners" (first: Point, others: List<Point>) {
  corners = [first] + others.first_items(6)
  board = Figure.polygon(corners).sketch()
  expect corners.all(corner => board.has(corner.x, corner.y))
  _ = Shape.new("Any", board.stamp() else panic("it has a corner"))
}

test "a figure can be cut away" {
  var board = Figure.box(at(0, 0), at(2, 2)).sketch()
  board.paint(:polygon([at(1, 1)]), false)
  expect board.stamp() == drawn("### #.# ###")
  board.paint(:box(at(0, 0), at(9, 9)), false)
  expect board.stamp() is none
}

test "reflecting copies the left half over the right" {
  var board = Sketch.of(drawn("#.#.. .#### ..#.."))
  board.reflect_left_half()
  expect board.stamp() == drawn("#.#.# .###. ..#..")
}

test "a stamp comes back from the board unchanged" (bits: Doodle) {
  expect Sketch.of(doodle(bits)).stamp() == doodle(bits)
}
