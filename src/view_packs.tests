// The keys for packs: P, F and T.
import ./app { App }
import ./keyboard { down, erase, escape, limit_keys, pack_keys }
import ./layout { Layout }
import ./report
import ./samples {
  assorted, block, box_roller, iced, named, plain, with_pack, workshop, workshop_with,
}
import ./screens { positions, press, shape_names }
import ./starter
import ./survey

// Returns the report's heading for the packs, and the rows under it.
fn pack_report(app: App) -> List<Text> {
  lines = report.lines(app.desk.layout.value, app.desk.survey.value)
  start = lines.find_where(line => line.starts_with("Packs per turn")) else return []
  count = lines[start..].find("") else panic("the lanes follow")
  lines[start..start + count].map(line => line.words().list().join(" "))
}

// Does by hand what T is for: reads each shape's spares from the report, and removes its last
// pieces.
fn trimmed_by_hand(app: App) -> Layout {
  var layout = copy app.desk.layout.value
  for row in pack_report(app) {
    [name, _, "a", "pack", spare, "spare"] = row.words().list() else continue
    shape = layout.find_shape(name) else panic("the report names a shape")
    for _ in 0..(spare.to_int() else panic("it's a count")) {
      _ = layout.remove_piece(
        layout.pieces.find_last_where(piece => piece.shape == shape) else panic("it has one")
      )
    }
  }

  layout
}

test "P refuses 100, and a shape keeps its number through a deletion and a new name" {
  var app = App.new(starter.new_layout())
  expect press(edit app, pack_keys([0, 0, 100])).contains("Heart: use 0 to 99.")
  expect app.screen is :pack(_)
  expect not press(edit app, escape).contains("Packs") and pack_report(app).is_empty()
  _ = press(edit app, "{pack_keys([0, 0, 3, 1])}2Dy2en{erase}Love\r\r")
  expect pack_report(app)
    == ["Packs per turn: 0, with 0 spare", "Love 3 a pack 0 spare", "Star 1 a pack 0 spare"]
}

test "a change to the pack is a step of its own, even with a piece in the hand" {
  var app = App.new(workshop())
  _ = press(edit app, "\r{pack_keys([1, 2])}")
  expect app.desk.layout.pack == [1, 2, 0] and app.desk.held is none
  _ = press(edit app, "P\ru")
  expect app.desk.layout.value == workshop_with([(0, 50, 50)])
}

test "P reaches the last of many shapes, and its refusal is in sight" {
  var layout = workshop()
  for number in 4..=40 { layout.add_shape(named("Shape {number}", block(1, 1))) }
  var app = App.new(layout)
  screen = press(edit app, "P{down.repeat(39)}{erase}100\r", (80, each(24, 12, 60)))
  rows = screen.lines().map(line => line.words().list().join(" "))
  expect rows.any(row => row.contains("Shape 40 100"))
    and screen.contains("│ Shape 40: use 0 to 99.")
  _ = press(edit app, escape)
  _ = press(edit app, "P{down.repeat(39)}7\r")
  expect app.desk.layout.pack[39] == 7 and app.desk.layout.pack.sum() == 7
}

test "F needs a pack, and is one step of undo that leaves the pack set" {
  var app = App.new(starter.new_layout())
  expect press(edit app, "F").contains("Set up a pack first, with P.")
  expect press(edit app, "{pack_keys([2, 0, 1, 1])}F").contains("Added 32 pieces, making 8 packs")
  full = copy app.desk.layout.value
  _ = press(edit app, "u")
  expect positions(app).is_empty() and app.desk.layout.pack == [2, 0, 1, 1, 0, 0]
  _ = press(edit app, "UuF")
  expect app.desk.layout.value == full
  screen = press(edit app, "u{limit_keys(90)}F")
  expect screen.contains("Added 28 pieces, making 7 packs per turn.")
}

test "F completes the packs that were begun by hand, and says when there's no room for more" {
  var app = App.new(box_roller(plain([14, 38, 62]), pack: [2, 1]))
  expect pack_report(app)[0] == "Packs per turn: 0, with 3 spare" and app.desk.survey.is_sound()
  expect press(edit app, "F").contains("Added 3 pieces, making 2 packs per turn.")
  expect app.desk.survey.production.mix.map(load => load.count) == [4, 2]
  expect press(edit app, "F").contains("There's no room for another pack.")

  app = App.new(box_roller(plain([14, 38, 62, 86]), pack: [1, 3]))
  expect press(edit app, "F").contains("There's no room for another pack.")
  expect press(edit app, "{pack_keys([1, 1])}F").contains("Added 2 pieces")
  expect pack_report(app)
    == ["Packs per turn: 2, with 2 spare", "Plain 1 a pack 2 spare", "Iced 1 a pack 0 spare"]

  app = App.new(box_roller(plain([14, 38, 62, 86, 110]), pack: [5, 1]))
  expect press(edit app, "F").contains("Added 1 piece, making 1 pack per turn.")
}

test "F puts down a held piece, whether or not it adds any, and isn't part of its carry" {
  var app = App.new(with_pack(workshop(), each([0, 0, 0], [1, 1, 0], [99, 0, 0])))
  _ = press(edit app, "\rLF")
  expect app.desk.held is none and positions(app)[0] == (0, 60, 50)
  if positions(app).size > 1 { _ = press(edit app, "u") }
  expect positions(app) == [(0, 60, 50)]
}

test "T removes the newest spares as one step, and a second T makes no step" {
  start = box_roller(plain([14, 38, 62, 86]) + iced([110, 134]), pack: [1, 1])
  var app = App.new(start)
  expect press(edit app, "T").contains("Removed 2 spare pieces, leaving 2 packs per turn.")
  expect app.desk.layout.value == box_roller(plain([14, 38]) + iced([110, 134]), pack: [1, 1])
  expect pack_report(app)[0] == "Packs per turn: 2, with 0 spare"
  expect press(edit app, "T").contains("There are no spare pieces.")
  _ = press(edit app, "u")
  expect app.desk.layout.value == start
}

test "T removes the pieces of a shape that's outside the pack, but not the shape" {
  var app = App.new(box_roller(iced([14]) + plain([38, 62, 86]) + iced([110]), pack: [2, 0]))
  expect press(edit app, "T").contains("Removed 3 spare pieces, leaving 1 pack per turn.")
  expect app.desk.layout.value == box_roller(plain([38, 62]), pack: [2, 0])
  expect shape_names(app) == "Plain Iced"
}

test "T needs a pack" {
  var app = App.new(box_roller(plain([14, 38])))
  expect press(edit app, "T").contains("Set up a pack first, with P.")
  expect app.desk.layout.value == box_roller(plain([14, 38]))
  expect press(edit app, "u").contains("There's nothing to undo.")
}

test "T finds no spares on an empty roller, and leaves a step there to be redone" {
  var app = App.new(box_roller([], pack: [1, 1]))
  expect press(edit app, "\ruT").contains("There are no spare pieces.")
  _ = press(edit app, "U")
  expect app.desk.layout.value == box_roller(plain([74]), pack: [1, 1])
}

test "a piece that's carried is no newer, and T puts it down and isn't part of its carry" {
  var app = App.new(box_roller(plain([14, 38]) + iced([62]), pack: [1, 1]))
  expect press(edit app, "\t {"L".repeat(12)}").contains("134, 12 mm   holding Plain")
  _ = press(edit app, "T")
  expect app.desk.layout.value == box_roller(plain([134]) + iced([62]), pack: [1, 1])
  expect app.desk.held is none and (app.desk.x, app.desk.y) == (134, 12)
  _ = press(edit app, "u")
  expect app.desk.layout.value == box_roller(plain([134, 38]) + iced([62]), pack: [1, 1])
}

test "a piece that's turned and mirrored is no newer, and stays so" {
  var app = App.new(box_roller(plain([14, 38]) + iced([62]), pack: [1, 1]))
  _ = press(edit app, "\trm")
  pieces = copy app.desk.layout.pieces
  _ = press(edit app, "T")
  expect app.desk.layout.pieces == [pieces[0], pieces[2]] and pieces[0].orientation.is_mirrored
}

test "T puts down a held piece, whether it then removes that one or none" {
  (pack, left) = each(([0, 0], 3), ([2, 1], 3), ([1, 1], 2))
  var app = App.new(box_roller(plain([14]) + iced([38]), pack: [pack[0], pack[1]]))
  _ = press(edit app, "\rLT")
  expect app.desk.held is none and app.desk.layout.pieces.size == left
  expect (app.desk.x, app.desk.y) == (84, 12)
  expect app.desk.target() == if left == 3 { 2 } else { none }
}

test "T can clear a lane's mark" {
  var app = App.new(box_roller(iced([14]) + plain([86, 110, 134]), pack: [1, 1], lane_limit: 8))
  expect press(edit app, "").contains("2▲")
  expect not press(edit app, "T").contains("▲")
  expect app.desk.layout.value == box_roller(iced([14]) + plain([86]), pack: [1, 1], lane_limit: 8)
}

test "T trims a full roller to a new assortment" {
  var app = App.new(starter.new_layout())
  expect press(edit app, "{pack_keys([2, 0, 1, 1])}F").contains("making 8 packs")
  screen = press(edit app, "{pack_keys([3, 0, 0, 1])}T")
  expect screen.contains("Removed 12 spare pieces, leaving 5 packs per turn.")
  expect app.desk.survey.production.mix.map(load => load.count) == [15, 0, 0, 5, 0, 0]
}

test "T asks before it removes all the pieces, and one u brings them back" {
  start = box_roller(plain([14, 38, 62]), pack: [2, 1])
  var app = App.new(start)
  screen = press(edit app, "T")
  expect screen.contains("every piece is spare.") and screen.contains("Remove all 3 pieces?")
  expect not press(edit app, each("n", escape)).contains("Remove all")
  expect press(edit app, "u").contains("nothing to undo") and app.desk.layout.value == start
  expect press(edit app, "Ty").contains("Removed 3 spare pieces, leaving 0 packs per turn.")
  expect app.desk.layout.value == box_roller([], pack: [2, 1])
  _ = press(edit app, "u")
  expect app.desk.layout.value == start
}

test "T asks about an only piece too, which it has put down" {
  var app = App.new(box_roller([], pack: [2, 1]))
  expect press(edit app, "\rLT").contains("Remove the 1 piece?") and app.desk.held is none
  expect press(edit app, "y").contains("Removed 1 spare piece, leaving 0 packs per turn.")
  _ = press(edit app, "u")
  expect app.desk.layout.value == box_roller(plain([84]), pack: [2, 1])
}

test "in any layout, T removes what the report calls spare, and asks just if that's everything" (
  seed: u64,
) {
  var app = App.new(assorted(seed))
  _ = press(edit app, each("", "f", "\t L"))
  (start, expected) = (copy app.desk, trimmed_by_hand(app))
  is_changed = expected != start.layout.value
  is_asking = press(edit app, "T").contains("y yes")
  expect is_asking == (is_changed and expected.pieces.is_empty())
  if is_asking {
    expect app.desk.layout.value == start.layout.value
    _ = press(edit app, "y")
  }

  expect app.desk.layout.value == expected
    and app.desk.survey.packs?.whole == start.survey.packs?.whole
  expect app.desk.held is none and (app.desk.x, app.desk.y) == (start.x, start.y)
  if is_changed {
    _ = press(edit app, "u")
    expect app.desk.layout.value == start.layout.value
  }
}

// The test above is only as good as its layouts.
test "many of the assorted layouts have both packs and spares" {
  found = List.filled_by(200, seed => survey.of(assorted(u64(seed))).packs)
  expect found.count(packs => packs is some(had) and had.whole > 0 and had.spare.sum() > 0) >= 20
}
