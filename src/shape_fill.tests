import ./roller { Roller }
import ./samples {
  Small, assorted, block, box_roller, drawn, named, plain, scattered, with_pieces, workshop,
}
import ./starter
import ./survey

fn filled_with(layout: Layout, shape: Size) -> Layout { with_pieces(layout, fill(layout, shape)) }

test "squares fill a grid" { expect fill(workshop(), 0).size == 16 }

test "a shape is turned if only that fits, and left out if nothing does" {
  tall = named("Tall", block(5, 30))
  expect fill(Layout.new(Roller { width: 40, circumference: 20 }, tall), 0).size == 2
  expect fill(Layout.new(Roller { width: 20, circumference: 20 }, tall), 0).is_empty()
}

test "each starting shape fills the roller with no spacing fault or strand" {
  found = survey.of(filled_with(starter.new_layout(), each(0..6)))
  expect found.misplaced_count() == 0 and found.dough.strands.is_empty()
  expect found.dough.areas.product > 300 * 240 * 2 / 5
}

test "filling keeps the spacing, and leaves no room for another" (
  across: Small,
  around: Small,
  room: Small,
) {
  roller = Roller { width: 8 + across * 2, circumference: 1 + around * 2, gap: room / 3, strand: 0 }
  var layout = Layout.new(roller, named("Hook", drawn("#... #..# ####")))
  layout.add_shape(named("Dot", block(1, 1)))
  full = filled_with(filled_with(layout, 0), 1)
  expect survey.of(full).misplaced_count() == 0
  expect fill(full, 1).is_empty()
}

// Returns whether each piece that filling adds keeps the gap, by the survey's own check.
fn fills_clear(layout: Layout, shape: Size) -> Bool {
  not survey.of(filled_with(layout, shape)).is_misplaced[layout.pieces.size..].has(true)
}

test "filling keeps clear of two pieces of one shape, however each is turned or mirrored" {
  roller = Roller { width: 24, circumference: 10, gap: 1, strand: 0 }
  var layout = Layout.new(roller, named("Hook", drawn("#... #..# ####")))
  layout.add_shape(named("Dot", block(1, 1)))
  for x in [6, 16] {
    orientation = Orientation { quarter_turns: each(0..4), is_mirrored: each(false, true) }
    layout.add_piece(Piece { shape: 0, x, y: 0, orientation })
  }

  expect fills_clear(layout, 1) and fill(filled_with(layout, 1), 1).is_empty()
}

test "in any layout, filling keeps clear of every piece that's already there" (seed: u64) {
  layout = scattered(seed)
  for shape in 0..layout.shapes.size { expect fills_clear(layout, shape) }
}

test "filling passes over a lane that's full or overloaded, and fills the others" {
  expect fill(box_roller(plain([86, 110, 134]), lane_limit: 8), 0).map(piece => piece.x) == [14, 38]
  expect fill(box_roller(plain([14, 38]), lane_limit: 8), 0).map(piece => piece.x) == [74, 98]
  expect fill(box_roller([], lane_limit: 3), 0).is_empty()
}

test "wedges fill every lane up to the limit" {
  var layout = starter.new_layout()
  lane_counts = survey.of(filled_with(layout, 4)).production.lanes.map(load => load.count)
  expect lane_counts == [10, 11, 15, 6]
  layout.set_roller(Roller { lane_limit: 90 })
  expect survey.of(filled_with(layout, 4)).production.lanes.all(load => load.count == 8)
}

// Returns whether each lane that has gained a piece is within the limit.
fn keeps_lanes(before: Layout, after: Layout) -> Bool {
  (had, limit) = (survey.of(before).production.lanes, before.roller.lane_limit)
  for lane, load in survey.of(after).production.lanes {
    if limit > 0 and load != had[lane] and load.area > limit * 100 { return false }
  }

  true
}

test "in any layout, filling leaves no lane that it adds to over the limit" (seed: u64) {
  layout = assorted(seed)
  for shape in 0..layout.shapes.size {
    expect keeps_lanes(layout, filled_with(layout, shape)) and fills_clear(layout, shape)
  }
}

test "with a quota, it stops there, and turns the pieces so as to take up the least of the roller" {
  start = Batch.new(workshop())
  for (sweep, quarter_turns) in [(Sweep.by_columns, 1), (:by_rows, 0)] {
    bars = find_room(start, 1, 3, [sweep]).pieces
    expect bars.map(bar => bar.orientation.quarter_turns) == List.filled(3, quarter_turns)
  }

  expect find_room(start, 0, 17, [:by_rows]).pieces.size == 16
}
