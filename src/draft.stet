// A shape while it's being drawn. The layout doesn't change until the draft is kept.
import ./layout { Layout }
import ./shape { Shape }
import ./sketch { Figure, Point, Sketch, board_size }
import ./stamp

pub type Tool = box | oval | polygon

pub type Draft {
  // The shape that this will replace, or none if it's new.
  pub readonly replaces: Size?,
  pub name: Text,
  pub readonly board: Frozen<Sketch>,
  pub readonly cursor: Point = Point { x: board_size / 2, y: board_size / 2 },
  pub readonly tool: Tool = :oval,
  // Figures are cut away instead of being added.
  pub is_cutting: Bool = false,
  // The corners that have been set for the next figure.
  pub readonly corners: List<Point> = [],
  past: List<Frozen<Sketch>> = [],
}

pub fn Draft.blank(layout: Layout) -> Draft {
  var number = layout.shapes.size + 1
  while layout.find_shape("Shape {number}") is not none { number += 1 }
  Draft { replaces: none, name: "Shape {number}", board: Frozen.of(Sketch.blank()) }
}

pub fn Draft.of(layout: Layout, index: Size) -> Draft {
  shape = layout.shapes[index]
  Draft { replaces: index, name: shape.name, board: Frozen.of(Sketch.of(shape.stamp().value)) }
}

pub fn Draft.move_by(edit self, right: Int, down: Int) {
  last = board_size - 1
  @cursor = Point { x: (@cursor.x + right).clamp(0, last), y: (@cursor.y + down).clamp(0, last) }
}

pub fn Draft.choose(edit self, tool: Tool) {
  @tool = tool
  if tool != :polygon { @corners.truncate(1) }
}

// Returns the figure from the corners to the cursor, if one has been started.
pub fn Draft.figure(self) -> Figure? {
  first = try @corners.first()
  match @tool {
    :box => :box(first, @cursor)
    :oval => :oval(first, @cursor)
    :polygon => :polygon(@corners + [@cursor])
  }
}

// A box or an oval ends at its second corner, and a polygon when its first or last is set again.
pub fn Draft.set_corner(edit self) {
  is_closing = @tool != :polygon or @corners.first() == @cursor or @corners.last() == @cursor
  if is_closing and not @corners.is_empty() { @finish_figure() } else { @corners.push(@cursor) }
}

pub fn Draft.finish_figure(edit self) {
  figure = @figure() else return
  is_biscuit = not @is_cutting
  @corners.clear()
  @past.push(@board)
  @board.edit_value(board => board.paint(figure, is_biscuit))
}

pub fn Draft.drop_figure(edit self) { @corners.clear() }

pub fn Draft.reflect(edit self) {
  @past.push(@board)
  @board.edit_value(board => board.reflect_left_half())
}

// Takes back the last corner, or else the last change to the board.
pub fn Draft.undo(edit self) {
  if @corners.pop() is none and @past.pop() is some(earlier) { @board = earlier }
}

pub fn Draft.has_changes(self) -> Bool { not @past.is_empty() }

pub fn Draft.shape(self) -> Shape {
  Shape.new(@name.trim(), @board.stamp() else fail stamp.PictureError.empty)
}
