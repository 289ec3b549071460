// Small shapes for the tests of several modules.
import random
import ./cutter { Coordinate, Cutter }
import ./layout { Layout, PerPack, Piece }
import ./mask { Mask }
import ./roller { Clearance, LaneLimit, Length, Roller }
import ./shape { Orientation, Shape }
import ./stamp { Side, Stamp }

// Reads a picture whose rows are separated by spaces.
pub fn drawn(picture: Str) -> Stamp {
  Stamp.of_picture(picture.words().map(row => "{row}")) catch e { panic("{e.message}") }
}

pub fn block(width: Side, height: Side) -> Stamp {
  Stamp.of_squares(width, height, (_, _) => true) else panic("a block has a square")
}

// Any squares of a 4 by 4 board, one for each bit.
pub type Doodle = u16 where it > 0

pub fn doodle(bits: Doodle) -> Stamp {
  Stamp.of_squares(4, 4, (x, y) => ((bits >> (y * 4 + x)) & 1) == 1) else panic("a bit is set")
}

pub fn at(shape: Stamp, left: Coordinate, top: Coordinate) -> Cutter {
  Cutter { stamp: Frozen.of(shape), left, top }
}

// Generated cutters are kept close together, on a small roller, so that they often meet.
pub type Small = Int where 0 <= it <= 11
pub data Placing { bits: Doodle, left: Small, top: Small }

pub fn placed(placings: [Placing], circumference: Int) -> List<Cutter> {
  placings.first_items(8).map(each => at(doodle(each.bits), each.left, each.top % circumference))
}

// Reads a whole roller's scrap from a picture, which has # for biscuit and a space between rows.
pub fn scrap_in(picture: Str) -> Mask {
  rows = picture.words().list()
  squares = rows.flat_map(row => row.bytes.map(square => square != '#'))
  Mask { width: rows[0].size, circumference: rows.size, squares }
}

// Makes a small mask, in which about two thirds of the squares are scrap.
pub fn speckled(width: Length, circumference: Length, seed: u64) -> Mask {
  var rng = random.new(seed)
  Mask {
    width,
    circumference,
    squares: List.filled_by(width * circumference, _ => rng.below(3) > 0),
  }
}

pub fn named(name: Str, stamp: Stamp) -> Shape {
  Shape.new(name, stamp) catch e { panic("{e.message}") }
}

// Returns an empty roller, 100 mm each way, whose shapes are a 20 mm Square, a Bar of 40 by 10 mm,
// and a 20 mm Frame with a 10 mm hole.
pub fn workshop() -> Layout {
  frame = Stamp.of_squares(20, 20, (x, y) => x is not 5..=14 or y is not 5..=14)
    else panic("it has a rim")
  var layout = Layout.new(Roller { width: 100, circumference: 100 }, named("Square", block(20, 20)))
  for shape in [named("Bar", block(40, 10)), named("Frame", frame)] {
    layout.add_shape(shape) catch e { panic("{e.message}") }
  }

  layout
}

// Returns the workshop with a piece for each shape, x and y.
pub fn workshop_with(pieces: [(Size, Int, Int)]) -> Layout {
  with_pieces(workshop(), pieces.map(((shape, x, y)) => Piece { shape, x, y }))
}

// Returns a roller, 60 mm wide and 20 around, with a Bar that goes all the way around at each x.
pub fn bar_roller(places: [Int]) -> Layout {
  roller = Roller { width: 60, circumference: 20, gap: 0, strand: 0, lanes: 1 }
  bars = places.map(x => Piece { shape: 0, x, y: 10 })
  with_pieces(Layout.new(roller, named("Bar", block(10, 20))), bars)
}

// Returns a roller with room for six boxes in a row, in two lanes. Its shapes are Plain and Iced.
pub fn box_roller(
  pieces: [Piece],
  pack: List<PerPack> = [0, 0],
  lane_limit: LaneLimit = 0,
) -> Layout {
  roller = Roller { width: 148, circumference: 24, gap: 4, strand: 4, lanes: 2, lane_limit }
  var layout = Layout.new(roller, named("Plain", block(20, 20)))
  layout.add_shape(named("Iced", block(20, 20))) catch e { panic("{e.message}") }
  with_pieces(with_pack(layout, pack), pieces)
}

// These two return a piece for the box roller at each x.
pub fn plain(places: [Int]) -> List<Piece> { places.map(x => Piece { shape: 0, x, y: 12 }) }
pub fn iced(places: [Int]) -> List<Piece> { places.map(x => Piece { shape: 1, x, y: 12 }) }

// Returns a roller with an Ell and a mirrored one on it. Its other shape is a Dot.
pub fn ell_roller() -> Layout {
  ell = Stamp.of_squares(30, 30, (x, y) => x < 10 or y >= 20) else panic("it has two arms")
  roller = Roller { width: 100, circumference: 40, gap: 3, strand: 4, lanes: 1 }
  var layout = Layout.new(roller, named("Ell", ell))
  {
    layout.add_shape(named("Dot", block(10, 10)))
    for (x, is_mirrored) in [(25, false), (75, true)] {
      layout.add_piece(Piece { shape: 0, x, y: 20, orientation: Orientation { is_mirrored } })
    }
  } catch e {
    panic("{e.message}")
  }

  layout
}

// Returns a 40 mm square with some of it cut away.
pub fn square_without(is_cut_away: fn(Int, Int) -> Bool) -> Stamp {
  Stamp.of_squares(40, 40, (x, y) => not is_cut_away(x, y)) else panic("some of it is left")
}

// The slot is in its top edge, and is 2 mm wide and 5 mm deep.
pub fn slotted_square() -> Stamp { square_without((x, y) => x is 19 | 20 and y < 5) }

// Returns a roller, 120 mm each way, with just one piece on it.
pub fn alone(
  stamp: Stamp,
  strand: Clearance,
  piece: Piece = Piece { shape: 0, x: 60, y: 60 },
) -> Layout {
  roller = Roller { width: 120, circumference: 120, strand }
  with_pieces(Layout.new(roller, named("Only", stamp)), [piece])
}

// Draws one biscuit by wandering over a small board, which often leaves holes, slots and necks.
fn wandered(edit rng: random.Rng) -> Stamp {
  (width, height) = (1 + rng.below(10), 1 + rng.below(10))
  var squares = Set<(Int, Int)>(), x = 0, y = 0
  squares.add((x, y))
  for _ in 0..rng.below(12) {
    (right, down) = [(1, 0), (0, 1), (-1, 0), (0, -1)][rng.below(4)]
    for _ in 0..2 + rng.below(5) {
      (x, y) = ((x + right).clamp(0, width - 1), (y + down).clamp(0, height - 1))
      squares.add((x, y))
    }
  }

  Stamp.of_squares(width, height, (a, b) => squares.has((a, b))) else panic("it has a square")
}

// Makes a small roller with up to three shapes, whose pieces lie any way and anywhere.
pub fn scattered(seed: u64) -> Layout {
  var rng = random.new(seed)
  roller = Roller {
    width: 1 + rng.below(36),
    circumference: 1 + rng.below(30),
    gap: rng.below(4),
    strand: rng.below(6),
    lanes: 1 + rng.below(7),
  }

  var layout = Layout.new(roller, named("A", wandered(edit rng)))
  for name in ["B", "C"][..rng.below(3)] {
    layout.add_shape(named(name, wandered(edit rng))) catch e { panic("{e.message}") }
  }

  for _ in 0..rng.below([3, 12][rng.below(2)]) {
    piece = Piece {
      shape: rng.below(layout.shapes.size),
      x: rng.below(roller.width),
      y: rng.below(roller.circumference),
      orientation: Orientation { quarter_turns: rng.below(4), is_mirrored: rng.below(2) == 0 },
    }

    layout.add_piece(piece) catch :too_wide {}
  }

  layout
}

// Makes a scattered layout that may have a lane limit and a pack. Its last shape is up to 1 cm², so
// that a few pieces reach the limit.
pub fn assorted(seed: u64) -> Layout {
  var layout = scattered(seed), rng = random.new(~seed)
  roller = Roller {
    ..layout.roller,
    lanes: 1 + rng.below(3),
    lane_limit: [0, 1, 1, 2][rng.below(4)],
  }

  {
    layout.set_roller(roller)
    layout.add_shape(named("Slab", block(min(roller.width, 10), [5, 9, 10][rng.below(3)])))
    for _ in 0..rng.below(3) {
      (x, y) = (rng.below(roller.width), rng.below(roller.circumference))
      layout.add_piece(Piece { shape: layout.shapes.size - 1, x, y })
    }
  } catch e {
    panic("{e.message}")
  }

  layout.set_pack(List.filled_by(layout.shapes.size, _ => [0, 0, 1, 1, 2, 3][rng.below(6)]))
  layout
}

pub fn with_pack(take layout: Layout, pack: List<PerPack>) -> Layout {
  layout.set_pack(pack)
  layout
}

pub fn with_pieces(take layout: Layout, pieces: [Piece]) -> Layout {
  for piece in pieces {
    layout.add_piece(piece) catch e { panic("{e.message}") }
  }

  layout
}
