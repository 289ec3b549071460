// Fills the roller with whole packs.
import ./batch { Batch }
import ./layout { Layout, Piece }
import ./packs { count_of }
import ./shape_fill { Sweep }

// The added pieces are just those that the layout lacks for this many packs.
pub spec fn complete(layout: Layout, added: [Piece], count: Int) -> Bool {
  every shape, per_pack in layout.pack {
    count_of(added, shape) == max(count * per_pack - count_of(layout.pieces, shape), 0)
  }
}

// Returns the pieces that raise the number of packs as far as it finds room for. It goes on from
// its best answer until that gains nothing, so a second fill never finds more.
pub fn fill(layout: Layout) -> List<Piece> {
  claim batch.can_be_added(layout, result)
  claim result.is_empty() or any count: Size {
    complete(layout, result, count) and not packs.make_up(layout.pieces, layout.pack, count)
  }

  had = packs.of(layout) else return []
  var best = Filled { added: Batch.new(layout), whole: had.whole }
  loop {
    invariant is_filled(best, layout) and best.whole >= had.whole

    start = copy best
    for order in orders(layout) {
      for sweep in Sweep.all {
        if most_packs(start, best.whole, order, sweep) is some(better) { best = better }
      }
    }

    if best.whole == start.whole { return best.added.pieces }
  }
}

// If the added pieces just complete some packs, then a shape that was added has no spare.
pub proof fn leaves_no_spare(before: Layout, after: Layout, added: [Piece]) {
  require layout.has_gained(before, after, added)
  require any count: Size { complete(before, added, count) }
  claim if packs.of(after) is some(made) {
    every shape, spare in made.spare { count_of(added, shape) == 0 or spare == 0 }
  }
}

// With the added pieces, the layout has `whole` packs.
type Filled { added: Batch, whole: Size }

spec fn is_filled(filled: Filled, layout: Layout) -> Bool {
  identical(filled.added.layout.value, layout)
    and complete(layout, filled.added.pieces, filled.whole)
}

spec fn has_every_shape(order: [Size], layout: Layout) -> Bool {
  every shape, per_pack in layout.pack { per_pack == 0 or order.has(shape) }
}

// Returns the orders in which to try the shapes. Large or long ones are the hardest to find room
// for, and the others can go in the spaces that they leave.
fn orders(layout: Layout) -> List<List<Size>> {
  claim every order in result { has_every_shape(order, layout) }

  shapes: List<Size> =
    List.filled_by(layout.shapes.size, shape => Size(shape)).filter(shape => layout.pack[shape] > 0)
  stamps = layout.shapes.map(shape => shape.stamp())
  var found: List<List<Size>> = [shapes.sorted_by(shape => -stamps[shape].area())]
  found.push_unique(shapes.sorted_by(shape => -max(stamps[shape].width, stamps[shape].height())))
  found
}

// Returns the most packs that it finds room for, if that's more than `to_beat`. It tries one more
// first, since that usually settles it, and then halves the range.
fn most_packs(start: Filled, to_beat: Size, order: [Size], sweep: Sweep) -> Filled? {
  spec layout = start.added.layout.value
  proved require is_filled(start, layout), has_every_shape(order, layout), start.whole <= to_beat
  claim if result is some(found) { is_filled(found, layout) and found.whole > to_beat }

  var best = try top_up(start, to_beat + 1, order, sweep)
  var too_many = ceiling(start.added, order) + 1
  while best.whole + 1 < too_many {
    goal = (best.whole + too_many) / 2
    if top_up(start, goal, order, sweep) is some(better) { best = better } else { too_many = goal }
  }

  best
}

// There can't be more packs than this, since new pieces can't cover more than the whole surface.
fn ceiling(start: Batch, shapes: [Size]) -> Size {
  layout = start.layout.value
  surface = layout.roller.width * layout.roller.circumference
  bounds = shapes.map(
    shape => (start.total(shape) + surface / layout.shapes[shape].stamp().area())
      / layout.pack[shape]
  )
  bounds.min() else panic("a pack has a shape")
}

// Adds what's lacking for `goal` packs, a shape at a time. Returns none if it finds no room for a
// piece.
fn top_up(start: Filled, goal: Size, order: [Size], sweep: Sweep) -> Filled? {
  spec layout = start.added.layout.value
  proved require is_filled(start, layout), has_every_shape(order, layout), start.whole <= goal
  claim if result is some(found) { is_filled(found, layout) and found.whole == goal }

  var added = copy start.added
  for index, shape in order {
    // The shapes so far have just what they lacked, and no other has more than it lacks.
    invariant is_under_way(added, layout, goal, order[..index])

    wanted = goal * added.layout.pack[shape]

    // One go turns its pieces only two ways, so another may find room for the rest.
    while added.total(shape) < wanted {
      invariant is_under_way(added, layout, goal, order[..index])

      more = shape_fill.find_room(added, shape, wanted - added.total(shape), [sweep])
      if more.pieces.size == added.pieces.size { return none }
      added = more
    }
  }

  Filled { added, whole: goal }
}

// No shape has been given more than it lacks for `goal` packs, and those that are `done` lack none.
spec fn is_under_way(added: Batch, layout: Layout, goal: Int, done: [Size]) -> Bool {
  identical(added.layout.value, layout) and every shape, per_pack in layout.pack {
    lacking = max(goal * per_pack - count_of(layout.pieces, shape), 0)
    count_of(added.pieces, shape) <= lacking
      and if done.has(shape) { count_of(added.pieces, shape) == lacking }
  }
}
