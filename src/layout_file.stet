// A layout as a JSON file. Each shape is a picture, so that it can be read and edited as text.
import file_changes { Snapshot }
import io
import json { Json }
import ./layout { Layout, PerPack, Piece }
import ./roller { Roller }
import ./shape { Orientation, QuarterTurns, Shape }
import ./stamp { Stamp }
import ./starter

data SavedLayout { roller: Roller, shapes: List<SavedShape>, pieces: List<SavedPiece> }
data SavedShape { name: Text, per_pack: PerPack = 0, picture: List<Text> }

data SavedPiece {
  shape: Text,
  x: Int,
  y: Int,
  quarter_turns: QuarterTurns = 0,
  mirrored: Bool = false,
}

SavedLayout is Json { is_saved = true }

pub data Invalid { reason: LogLine }

pub fn encode(layout: Layout) -> Text {
  saved = SavedLayout {
    roller: layout.roller,
    shapes: List.filled_by(layout.shapes.size, shape => SavedShape {
      name: layout.shapes[shape].name,
      per_pack: layout.pack[shape],
      picture: layout.shapes[shape].stamp().picture(),
    }),
    pieces: layout.pieces.map(piece => SavedPiece {
      shape: layout.shapes[piece.shape].name,
      x: piece.x,
      y: piece.y,
      quarter_turns: piece.orientation.quarter_turns,
      mirrored: piece.orientation.is_mirrored,
    }),
  }

  "{json.pretty(json.encode(saved))}\n"
}

pub fn decode(contents: [u8]) -> Layout {
  saved = json.decode_saved<SavedLayout>(contents) catch e { fail Invalid { reason: explain(e) } }
  first = saved.shapes.first() else fail Invalid { reason: "it has no shapes" }
  var layout = Layout.new(saved.roller, decode_shape(first))
  for shape in saved.shapes[1..] {
    decoded = decode_shape(shape)
    layout.add_shape(decoded) catch _ {
      fail Invalid { reason: "two shapes are named {shape.name}" }
    }
  }

  layout.set_pack(saved.shapes.map(shape => shape.per_pack))
  for index, piece in saved.pieces { add_piece(edit layout, piece, index + 1) }
  layout
}

// The library's own message is meant for a log, so it hides a key that it doesn't know. Only its
// wording tells that error from the others.
fn explain(problem: json.Error) -> LogLine {
  if not "{problem.reason}".starts_with("isn't known") { return "{problem}" }
  "the key {problem.path} isn't known to this version. It may be mistyped, or come from a newer version"
}

fn decode_shape(saved: SavedShape) -> Shape {
  drawn = Stamp.of_picture(saved.picture) catch e {
    fail Invalid { reason: "the shape {saved.name} {e.message}" }
  }

  Shape.new(saved.name, drawn) catch e {
    fail Invalid { reason: "the shape {saved.name} {e.message}" }
  }
}

// A piece that's off the roller is refused, since moving it would change someone's design.
fn add_piece(edit layout: Layout, saved: SavedPiece, number: Int) {
  shape = layout.find_shape(saved.shape)
    else fail Invalid { reason: "piece {number} has the unknown shape {saved.shape}" }
  orientation = Orientation { quarter_turns: saved.quarter_turns, is_mirrored: saved.mirrored }
  piece = Piece { shape, x: saved.x, y: saved.y, orientation }
  off_roller = Invalid { reason: "piece {number} is off the roller" }
  layout.add_piece(piece) catch _ { fail off_roller }
  if layout.pieces.last() != piece { fail off_roller }
}

// A layout, and the contents of a file that has it. If the file is missing, `layout` is a new one.
pub type Version { pub readonly layout: Layout, snapshot: Snapshot }
  claim if @snapshot.bytes is some(contents) { holds(contents, @layout) }

// The contents were read as this layout, or were written for it.
spec fn holds(contents: [u8], layout: Layout) -> Bool {
  (decode(contents) returns found and found == layout) or encode(layout).bytes == contents
}

// These are Frozen because the interface copies its state for each key.
pub type Stored {
  // What the file held when this program last read or wrote it.
  pub readonly known: Frozen<Version>,
  // What a save that failed was writing. It may be in the file, but not safely on the disk.
  attempt: Frozen<Version>? = none,
}

pub fn open(path: Path) -> Stored {
  snapshot = file_changes.snapshot(path)
  layout = if snapshot.bytes is some(contents) { decode(contents) } else { starter.new_layout() }
  Stored { known: Frozen.of(Version { layout, snapshot }) }
}

pub fn Stored.exists(self) -> Bool { @known.snapshot.bytes is not none }

// Makes sure that the file has the layout. Fails if something else has changed or removed the file,
// even if there's nothing new to write.
pub fn Stored.save(edit self, path: Path, layout: Layout) {
  claim never uses files except [io.stat, file_changes.snapshot, Snapshot.replace_if_unchanged]
  claim before Snapshot.replace_if_unchanged(seen, to, written, _) {
    to == path
      and written == encode(layout).bytes
      and (seen == (old self).known.snapshot
        or ((old self).attempt is some(tried) and seen == tried.snapshot))
  }

  claim if succeeds { @known.layout == layout and @attempt is none }
  claim if succeeds and layout != (old self).known.layout {
    Snapshot.replace_if_unchanged returned _
  }

  // A pipe can only be read once, and a second try could wait forever.
  if io.stat(path)?.kind != :pipe {
    found = file_changes.snapshot(path)
    if @attempt is some(tried) and found == tried.snapshot {
      @known = tried
    } else if found == @known.snapshot {
      @attempt = none
    } else {
      fail io.error(path, :changed)
    }
  }

  if layout == @known.layout and @attempt is none { return }
  contents = encode(layout).into_bytes()
  next = Frozen.of(Version { layout, snapshot: Snapshot { bytes: contents } })
  @attempt = next
  @known.snapshot.replace_if_unchanged(path, contents)
  (@known, @attempt) = (next, none)
}
