// Fills the roller with whole packs.
import ./batch { Batch }
import ./layout { Layout, Piece }
import ./nesting { Sweep }
import ./packs { count_of }

// The added pieces are just those that the layout lacks for this many packs.
pub spec fn complete(layout: Layout, added: [Piece], count: Int) -> Bool {
  every shape, per_pack in layout.pack {
    count_of(added, shape) == max(count * per_pack - count_of(layout.pieces, shape), 0)
  }
}

// Returns the pieces that raise the number of packs as far as it finds room for. It goes on from
// its best answer until that gains nothing, so a second fill never finds more.
pub fn fill(layout: Layout) -> List<Piece> {
  had = packs.of(layout) else return []
  var best = Filled { added: Batch.new(layout), whole: had.whole }
  loop {
    start = copy best
    for order in orders(layout) {
      for sweep in Sweep.all {
        if most_packs(start.added, best.whole, order, sweep) is some(better) { best = better }
      }
    }

    if best.whole == start.whole { return best.added.pieces }
  }
}

// With the added pieces, the layout has `whole` packs.
type Filled { added: Batch, whole: Size }

// Returns the orders in which to try the shapes. Large or long ones are the hardest to find room
// for, and the others can go in the spaces that they leave.
fn orders(layout: Layout) -> List<List<Size>> {
  shapes: List<Size> =
    List.filled_by(layout.shapes.size, shape => Size(shape)).filter(shape => layout.pack[shape] > 0)
  stamps = layout.shapes.map(shape => shape.stamp())
  var found: List<List<Size>> = [shapes.sorted_by(shape => -stamps[shape].area())]
  found.push_unique(shapes.sorted_by(shape => -max(stamps[shape].width, stamps[shape].height())))
  found
}

// Returns the most packs that it finds room for, if that's more than `to_beat`. It tries one more
// first, since that usually settles it, and then halves the range.
fn most_packs(start: Batch, to_beat: Size, order: [Size], sweep: Sweep) -> Filled? {
  var best = try top_up(start, to_beat + 1, order, sweep)
  var too_many = ceiling(start, order) + 1
  while best.whole + 1 < too_many {
    goal = (best.whole + too_many) / 2
    if top_up(start, goal, order, sweep) is some(better) { best = better } else { too_many = goal }
  }

  best
}

// There can't be more packs than this, since new pieces can't cover more than the whole surface.
fn ceiling(start: Batch, shapes: [Size]) -> Size {
  layout = start.layout.value
  surface = layout.roller.width * layout.roller.circumference
  bounds = shapes.map(
    shape => (start.total(shape) + surface / layout.shapes[shape].stamp().area())
      / layout.pack[shape]
  )
  bounds.min() else panic("a pack has a shape")
}

// Adds what's lacking for `goal` packs, a shape at a time. Returns none if it finds no room for a
// piece.
fn top_up(start: Batch, goal: Size, order: [Size], sweep: Sweep) -> Filled? {
  var added = copy start
  for shape in order {
    wanted = goal * added.layout.pack[shape]

    // One go turns its pieces only two ways, so another may find room for the rest.
    while added.total(shape) < wanted {
      more = nesting.add_pieces(added, shape, wanted - added.total(shape), [sweep])
      if more.pieces.size == added.pieces.size { return none }
      added = more
    }
  }

  Filled { added, whole: goal }
}
