// What a new file begins with: an empty roller, and some common biscuits.
import ./layout { Layout }
import ./roller { Roller }
import ./shape { Shape }
import ./sketch { Figure, Point, Sketch }

pub fn new_layout() -> Layout {
  var layout = Layout.new(Roller {}, drawn("Round", [oval(0, 0, 39, 39)]))
  others = [
    drawn("Finger", [oval(0, 0, 21, 21), :box(point(11, 0), point(48, 21)), oval(38, 0, 59, 21)]),
    drawn("Heart", [
      oval(0, 0, 23, 23),
      oval(21, 0, 44, 23),
      polygon([(2, 17), (22, 10), (42, 17), (22, 40)]),
    ]),
    drawn("Star", [
      polygon([
        (24, 0),
        (32, 15),
        (48, 18),
        (37, 30),
        (39, 46),
        (24, 39),
        (9, 46),
        (11, 30),
        (0, 18),
        (16, 15),
      ]),
    ]),
    drawn("Wedge", [polygon([(24, 0), (48, 41), (0, 41)])]),
    drawn("Ring", [oval(0, 0, 43, 43)], hole: oval(14, 14, 29, 29)),
  ]

  for shape in others {
    layout.add_shape(shape) catch e { panic("{e.message}") }
  }

  layout
}

fn drawn(name: Str, figures: [Figure], hole: Figure? = none) -> Shape {
  var board = Sketch.blank()
  for figure in figures { board.paint(figure, true) }
  if hole is some(figure) { board.paint(figure, false) }
  Shape.new(name, board.stamp() else panic("{name} is blank")) catch e {
    panic("{name} {e.message}")
  }
}

fn point(x: Int, y: Int) -> Point { Point { x, y } }

fn oval(left: Int, top: Int, right: Int, bottom: Int) -> Figure {
  :oval(point(left, top), point(right, bottom))
}

fn polygon(corners: [(Int, Int)]) -> Figure { :polygon(corners.map(((x, y)) => point(x, y))) }

test "a new layout has six shapes and no pieces" {
  expect new_layout().shapes.size == 6 and new_layout().pieces.is_empty()
}
