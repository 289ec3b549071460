// A named biscuit, in each of the ways that it can lie on the roller.
import ./mask { Mask }
import ./regions
import ./stamp { Stamp }

pub type QuarterTurns = Int where 0 <= it <= 3

// The shape is mirrored first, and then turned clockwise.
pub data Orientation { quarter_turns: QuarterTurns = 0, is_mirrored: Bool = false }

pub fn Orientation.turned(self, quarter_turns: QuarterTurns) -> Orientation {
  Orientation { ..self, quarter_turns: (@quarter_turns + quarter_turns) % 4 }
}

// Swaps left and right as it lies now.
pub fn Orientation.mirrored(self) -> Orientation {
  Orientation { quarter_turns: (4 - @quarter_turns) % 4, is_mirrored: not @is_mirrored }
}

pub type Shape { pub readonly name: Text, stamps: List<Frozen<Stamp>> } where stamps.size == 8
  claim stamp.is_mirrored(@stamps[0].value, @stamps[4].value)
  claim every index in 1..8 {
    index == 4 or stamp.is_turned(@stamps[index - 1].value, @stamps[index].value)
  }

pub Shape is Equal

pub table ShapeError | message: LogLine {
  bad_name           | "needs a name, with no control characters"
  in_parts           | "is in separate parts, so it would make more than one biscuit"
}

pub fn Shape.new(name: Str, drawn: Stamp) -> Shape {
  claim if succeeds { result.stamp().value == drawn }

  if name.is_blank() or name.chars.any(char => char.is_unsafe_to_print()) {
    fail ShapeError.bad_name
  }

  if part_count(drawn) > 1 { fail ShapeError.in_parts }

  Shape { name, stamps: four_ways(drawn) + four_ways(drawn.mirrored()) }
}

fn four_ways(upright: Stamp) -> List<Frozen<Stamp>> {
  quarter = upright.turned()
  half = quarter.turned()
  [Frozen.of(upright), Frozen.of(quarter), Frozen.of(half), Frozen.of(half.turned())]
}

fn part_count(drawn: Stamp) -> Size {
  // The blank row at the end keeps the top and the bottom apart.
  (width, rows) = (drawn.width, drawn.height() + 1)
  squares = List.filled_by(width * rows, square => drawn.covers(square % width, square / width))
  regions.find(Mask { width, circumference: rows, squares }).all.size
}

pub fn Shape.stamp(self, orientation: Orientation = Orientation {}) -> Frozen<Stamp> {
  @stamps[orientation.quarter_turns + if orientation.is_mirrored { 4 } else { 0 }]
}

// Each orientation is what its name says: the drawing, mirrored or not, and then turned.
pub proof fn orientations_are_as_named(shape: Shape, orientation: Orientation) {
  claim stamp.is_mirrored(shape.stamp().value, shape.stamp(Orientation { is_mirrored: true }).value)
  claim if orientation.quarter_turns < 3 {
    stamp.is_turned(shape.stamp(orientation).value, shape.stamp(orientation.turned(1)).value)
  }
}
