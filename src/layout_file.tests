import io
import system { FakeDisk, FakeLog }
import tasks
import ./samples { assorted, block, scattered, workshop, workshop_with }

with Fs, Disk, FileInfo, FileControl = FakeDisk.new(), Log = FakeLog.new()

type ShapeIndex = Int where 0 <= it <= 2

test "a layout reads back as it was" (pieces: List<(ShapeIndex, i16, i16, Orientation)>) {
  var layout = workshop()
  for (shape, x, y, orientation) in pieces { layout.add_piece(Piece { shape, x, y, orientation }) }
  expect decode(encode(layout).bytes) == layout
}

test "any roller, shapes and names read back, and so do pieces after the roller has changed" (
  seed: u64,
  roller: Roller,
  name: Text,
) {
  var layout = each(scattered(seed), assorted(seed))
  layout.add_shape(Shape.new(name, block(200, 1))) catch _ {}
  expect decode(encode(layout).bytes) == layout
  layout.set_roller(roller) catch _ {}
  expect decode(encode(layout).bytes) == layout
}

const small = `{"roller":{"width":9,"circumference":9},"shapes":[{"name":"A","picture":["##"]}],"pieces":[{"shape":"A","x":4,"y":0}]}`

fn refusal(from: Str, to: Str) -> Text {
  _ = decode(small.replace(from, to).bytes) catch e { return "{e.reason}" }
  "accepted"
}

test "a file that breaks a rule is refused, with the reason" {
  expect refusal(`"x":4`, `"x":8`) == "accepted"
  expect refusal(`"x":4`, each(`"x":9`, `"x":0`, `"x":-9223372036854775808`))
    == "piece 1 is off the roller"
  expect refusal(`"y":0`, each(`"y":9`, `"y":9223372036854775807`)) == "piece 1 is off the roller"
  expect refusal(`"width":9`, `"width":1`) == "piece 1 is off the roller"
  expect refusal(`"width":9`, `"width":0`).contains("roller.width")
  expect refusal(`"shape":"A"`, `"shape":"B"`) == "piece 1 has the unknown shape B"
  expect refusal("##", "#.#").contains("separate parts")
  expect refusal("]}]", `]},{"name":"A","picture":["#"]}]`) == "two shapes are named A"
  expect refusal(`{"name":"A","picture":["##"]}`, "") == "it has no shapes"
  expect refusal(`"x"`, `"colour":1,"x"`).contains("isn't known to this version")
}

// Returns the path of each key below the node, in the order that they're written.
fn key_paths(node: json.Node, path: Str) -> List<Text> {
  var paths = List<Text>()
  match node.value() {
    :object(members) => for member in members {
      inner = if path.is_empty() { "{member.name}" } else { "{path}.{member.name}" }
      paths += [inner] + key_paths(member.value, inner)
    }
    :list(items) => for index, item in items.list() { paths += key_paths(item, "{path}[{index}]") }
    else => {}
  }

  paths
}

test "any key that's mistyped, at any depth, is refused by its name and place" (seed: u64) {
  written = encode(scattered(seed))
  (parts, paths) =
    (written.split_text(`":`).list(), key_paths(json.parse(written.bytes).root(), ""))
  slip = each("z", " 2", "é")
  for index, path in paths {
    mistyped = parts[..index + 1].join(`":`) + slip + `":` + parts[index + 1..].join(`":`)
    expect decode(mistyped.bytes) fails Invalid { .. }
    _ = decode(mistyped.bytes) catch e {
      reason = "{e.reason}"
      expect reason.contains("{path}{slip}")
      expect reason.contains("mistyped") and reason.contains("newer version")
    }
  }
}

test "a file from before lane limits has none, and one whose limit is out of range is refused" {
  expect decode(small.bytes).roller.lane_limit == 0
  expect refusal(`"width"`, `"lane_limit":40000,"width"`) == "accepted"
  expect refusal(`"width"`, each(`"lane_limit":-1,"width"`, `"lane_limit":40001,"width"`))
    .contains("roller.lane_limit")
}

test "a file from before packs has none, and one whose pack is out of range is refused" {
  expect decode(small.bytes).pack == [0]
  expect refusal(`"name"`, `"per_pack":99,"name"`) == "accepted"
  expect refusal(`"name"`, each(`"per_pack":-1,"name"`, `"per_pack":100,"name"`))
    .contains("per_pack")
}

test "a missing file opens as a new layout, and can be saved again and again" {
  var stored = open("a.json")
  expect stored.known.layout == starter.new_layout() and not stored.exists()
  stored.save("a.json", workshop_with([(0, 20, 20)]))
  stored.save("a.json", workshop())
  expect open("a.json").known.layout == workshop()
}

// Returns whether the save was made.
fn try_saving(take stored: Stored, layout: Layout) -> Bool {
  stored.save("a.json", layout) catch _ { return false }
  true
}

test "of two copies that save at once, one is refused and the other is kept" {
  stored = open("a.json")
  layouts = [workshop_with([(0, 20, 20)]), workshop_with([(1, 50, 50)])]
  saved = tasks.map(layouts, layout => try_saving(stored, layout))
  expect saved.count(is_saved => is_saved) == 1
  expect open("a.json").known.layout == layouts[if saved[0] { 0 } else { 1 }]
}

test "a power cut during a save leaves the old layout or the new one" {
  io.save("a.json", encode(workshop()))
  stored = open("a.json")
  Disk.power_loss_after = each(0..10)
  is_saved = try_saving(stored, workshop_with([(0, 20, 20)]))
  Disk.restart(each(0..4))
  found = open("a.json").known.layout
  expect found == workshop_with([(0, 20, 20)]) or (found == workshop() and not is_saved)
}

test "a save that follows a failed one survives a power cut, even with nothing new to write" {
  io.save("a.json", encode(workshop()))
  var stored = open("a.json")
  layout = workshop_with([(0, 20, 20)])
  Disk.failing_changes = [each(0..10)]
  stored.save("a.json", layout) catch _ {}
  Disk.failing_changes.clear()
  stored.save("a.json", layout)
  Disk.restart(each(0..4))
  expect open("a.json").known.layout == layout
}
