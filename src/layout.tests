import ./mask
import ./samples { Small, block, named, scattered, with_pack, workshop, workshop_with }
import ./stamp { Stamp }

test "a piece wraps around the roller, and stops at its sides" (
  x: i16,
  y: i16,
  orientation: Orientation,
) {
  var layout = workshop()
  layout.add_piece(Piece { shape: 1, x, y, orientation })
  expect layout.cutters()[0].margin(layout.roller) >= 0
  expect layout.pieces[0].y == Int(y).floor_mod(100)
  expect layout.pieces[0].x == x or layout.cutters()[0].margin(layout.roller) == 0
}

test "a piece is found on both sides of the wraparound, and through its hole" {
  layout = workshop_with([(0, 20, 0), (2, 60, 50)])
  expect layout.piece_at(10, 90) == 0 and layout.piece_at(29, 9) == 0
  expect layout.piece_at(30, 9) is none and layout.piece_at(29, 10) is none
  expect layout.piece_at(60, 50) == 1
}

test "a slanting piece that's longer than a turn is found where it runs into the next one" {
  slant = Stamp.of_squares(130, 120, (x, y) => y <= x <= y + 10) else panic("it's drawn")
  var layout = Layout.new(Roller { width: 220, circumference: 100 }, named("Slant", slant))
  for x in [90, 120] { layout.add_piece(Piece { shape: 0, x, y: 60 }) }
  expect layout.piece_at(140, 10) == 0
}

test "in any layout, the piece that's found on a square of product is one that cuts it" (
  seed: u64,
) {
  layout = scattered(seed)
  roller = layout.roller
  uncut_by = layout.cutters().map(cutter => mask.scrap_of(roller, [cutter]).squares)
  for square in 0..roller.width * roller.circumference {
    if uncut_by.all(uncut => uncut[square]) { continue }
    expect layout.piece_at(square % roller.width, square / roller.width) is some(found)
      and not uncut_by[found][square]
  }
}

test "the roller can't shrink past a piece's side, but can shrink around" {
  var layout = workshop_with([(0, 50, 90)])
  expect layout.set_roller(Roller { width: 59 }) fails :piece_outside
  expect layout == workshop_with([(0, 50, 90)])
  layout.set_roller(Roller { width: 60, circumference: 80 })
  expect layout.pieces == [Piece { shape: 0, x: 50, y: 10 }]
}

test "redrawing a shape changes its pieces, unless they wouldn't fit" {
  var layout = workshop_with([(0, 10, 50)])
  expect layout.set_shape(0, named("Square", block(101, 5))) fails :too_wide
  expect layout.set_shape(0, named("Bar", block(5, 5))) fails :name_taken
  expect layout == workshop_with([(0, 10, 50)])
  layout.set_shape(0, named("Square", block(30, 30)))
  expect layout.pieces == [Piece { shape: 0, x: 15, y: 50 }]
}

test "removing a shape leaves the other pieces as they were" {
  var layout = workshop_with([(2, 50, 50)])
  before = layout.cutters()
  expect layout.remove_shape(2) fails :shape_in_use
  layout.remove_shape(0)
  layout.remove_shape(0)
  expect layout.cutters() == before
  _ = layout.clear_pieces()
  expect layout.remove_shape(0) fails :last_shape
}

test "a shape keeps its number in the pack as shapes are redrawn, added and removed" {
  var layout = with_pack(workshop(), [1, 2, 3])
  layout.set_shape(2, named("Love", block(5, 5)))
  layout.add_shape(named("Dot", block(1, 1)))
  expect layout.pack == [1, 2, 3, 0]
  layout.remove_shape(1)
  expect layout.pack == [1, 3, 0]
  layout.remove_shape(0)
  layout.remove_shape(0)
  expect layout.pack == [0]
}

test "the newest of each shape are removed, wherever they lie, and the rest keep their order" {
  var layout = workshop_with([(0, 80, 10), (1, 50, 30), (0, 20, 10), (2, 20, 70), (0, 50, 10)])
  _ = layout.remove_newest([1, 1, 0])
  expect layout == workshop_with([(0, 80, 10), (0, 20, 10), (2, 20, 70)])
}

test "in any layout, removing the newest is like removing each shape's last piece in turn" (
  seed: u64,
  drawn: [Small; 3],
) {
  var layout = scattered(seed), model = copy layout
  counts = List.filled_by(layout.shapes.size, shape => Size(drawn[shape] / 2))
  for shape, count in counts {
    for _ in 0..count {
      if model.pieces.find_last_where(piece => piece.shape == shape) is some(last) {
        _ = model.remove_piece(last)
      }
    }
  }

  _ = layout.remove_newest(counts)
  expect layout == model
}
