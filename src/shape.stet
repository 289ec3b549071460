// A named biscuit, in each of the ways that it can lie on the roller.
import ./mask { Mask }
import ./regions
import ./stamp { Stamp }

pub type QuarterTurns = Int where 0 <= it <= 3

// The shape is mirrored first, and then turned clockwise.
pub data Orientation { quarter_turns: QuarterTurns = 0, is_mirrored: Bool = false }

pub fn Orientation.turned(self, quarter_turns: QuarterTurns) -> Orientation {
  Orientation { ..self, quarter_turns: (@quarter_turns + quarter_turns) % 4 }
}

// Swaps left and right as it lies now.
pub fn Orientation.mirrored(self) -> Orientation {
  Orientation { quarter_turns: (4 - @quarter_turns) % 4, is_mirrored: not @is_mirrored }
}

pub type Shape { pub readonly name: Text, stamps: List<Frozen<Stamp>> } where stamps.size == 8

pub Shape is Equal

pub table ShapeError | message: LogLine {
  bad_name           | "needs a name, with no control characters"
  in_parts           | "is in separate parts, so it would make more than one biscuit"
}

pub fn Shape.new(name: Str, drawn: Stamp) -> Shape {
  if name.is_blank() or name.chars.any(char => char.is_unsafe_to_print()) {
    fail ShapeError.bad_name
  }

  if part_count(drawn) > 1 { fail ShapeError.in_parts }

  var stamps = List<Frozen<Stamp>>()
  for side in [copy drawn, drawn.mirrored()] {
    var lying = side
    for _ in 0..4 {
      stamps.push(Frozen.of(lying))
      lying = lying.turned()
    }
  }

  Shape { name, stamps }
}

fn part_count(drawn: Stamp) -> Size {
  // The blank row at the end keeps the top and the bottom apart.
  (width, rows) = (drawn.width, drawn.height() + 1)
  squares = List.filled_by(width * rows, square => drawn.covers(square % width, square / width))
  regions.find(Mask { width, circumference: rows, squares }).all.size
}

pub fn Shape.stamp(self, orientation: Orientation = Orientation {}) -> Frozen<Stamp> {
  @stamps[orientation.quarter_turns + if orientation.is_mirrored { 4 } else { 0 }]
}
