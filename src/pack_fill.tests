import ./roller { Roller }
import ./samples { assorted, block, box_roller, named, plain, with_pack, with_pieces }
import ./starter
import ./survey

fn filled_with_packs(layout: Layout) -> Layout { with_pieces(layout, fill(layout)) }

// Returns the number of packs and of spares.
fn totals(layout: Layout) -> (Int, Int) {
  made = packs.of(layout) else panic("it has a pack")
  (made.whole, made.spare.sum())
}

fn assortment(roller: Roller) -> Layout {
  var layout = with_pack(starter.new_layout(), [2, 0, 1, 1, 0, 0])
  layout.set_roller(roller) catch e { panic("{e.message}") }
  layout
}

test "a new roller takes at least eight of the assortment" {
  full = filled_with_packs(assortment(Roller {}))
  expect totals(full).0 >= 8 and totals(full).1 == 0 and survey.of(full).is_sound()
}

test "with a lane limit of 90 cm², it takes seven" {
  full = filled_with_packs(assortment(Roller { lane_limit: 90 }))
  found = survey.of(full)
  expect totals(full) == (7, 0) and found.is_sound()
  expect found.production.lanes.all(load => load.area <= 9000)
}

test "pieces that are already there count toward the packs, and spares stay spare" {
  expect fill(box_roller(plain([14, 38, 62]), pack: [2, 1])).map(piece => piece.shape) == [0, 1, 1]
  expect fill(box_roller(plain([14, 38, 62, 86]), pack: [1, 1])).map(piece => piece.shape) == [1, 1]
}

test "it adds nothing if there's only room for part of a pack" {
  expect fill(box_roller(plain([14, 38, 62, 86]), pack: [1, 3])).is_empty()
}

test "a lane limit cuts the packs down" {
  expect totals(filled_with_packs(box_roller([], pack: [1, 1]))) == (3, 0)
  limited = filled_with_packs(box_roller([], pack: [1, 1], lane_limit: 8))
  expect totals(limited) == (2, 0)
  expect survey.of(limited).production.lanes.map(load => load.count) == [2, 2]
  expect fill(box_roller([], pack: [1, 1], lane_limit: 3)).is_empty()
}

test "a pack of one shape makes at least as many as f does" {
  shape = each(0..6)
  layout =
    with_pack(starter.new_layout(), List.filled_by(6, other => if other == shape { 1 } else { 0 }))
  expect fill(layout).size >= shape_fill.fill(layout, shape).size
}

test "each shape is turned its own way" {
  var layout = Layout.new(Roller { width: 40, circumference: 20 }, named("Tall", block(5, 30)))
  layout.add_shape(named("Wide", block(30, 5)))
  expect fill(with_pack(layout, [1, 1])).map(piece => piece.orientation.quarter_turns) == [1, 0]
}

test "a long thin shape gets the only space that fits it, before a larger one can take that" {
  // The Post leaves 12 mm on its left and 4 mm on its right.
  roller = Roller { width: 17, circumference: 4, gap: 0, strand: 0 }
  var layout = Layout.new(roller, named("Post", block(1, 4)))
  layout.add_shape(named("Box", block(4, 4)))
  layout.add_shape(named("Stick", block(12, 1)))
  layout.add_piece(Piece { shape: 0, x: 12, y: 2 })
  expect totals(filled_with_packs(with_pack(layout, [0, 1, 1]))) == (1, 1)
}

test "in any layout, it adds only whole packs, clear of everything and within the limit" (
  seed: u64,
) {
  layout = assorted(seed)
  (added, full) = (fill(layout), filled_with_packs(layout))
  (before, after) = (survey.of(layout), survey.of(full))
  (some(had), some(made)) = (before.packs, after.packs) else {
    expect added.is_empty()
    return
  }

  expect full.pieces == layout.pieces + added
  expect (made.whole > had.whole) == not added.is_empty()
  expect added.all(piece => made.spare[piece.shape] == 0 and not piece.orientation.is_mirrored)
  for lane, load in after.production.lanes {
    if layout.roller.lane_limit > 0 and load != before.production.lanes[lane] {
      expect load.area <= layout.roller.lane_limit * 100
    }
  }

  // It keeps the gap or the strand width, whichever is more.
  var strict = copy full
  strict.set_roller(Roller { ..full.roller, gap: max(full.roller.gap, full.roller.strand) })
  expect not survey.of(strict).is_misplaced[layout.pieces.size..].has(true)
  expect fill(full).is_empty()
}

// The test above is only as good as its layouts.
test "many of the assorted layouts have room for a pack" {
  expect List.filled_by(200, seed => fill(assorted(u64(seed)))).count(added => not added.is_empty())
    >= 20
}
