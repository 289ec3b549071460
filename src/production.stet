// What one turn of the roller makes: the mix of shapes, and the load on each oven lane.
import ./cutter { Cutter }
import ./layout { Layout, Piece }
import ./roller { Roller }
import ./stamp { Stamp }

// `area` is in square millimetres.
pub data Load { count: Size = 0, area: Size = 0 }

// `mix` has a load for each shape, and `lanes` has one for each lane, from the left.
pub data Production { mix: List<Load>, lanes: List<Load> }

// The number of squares that the piece cuts.
spec fn area_of(layout: Layout, piece: Piece) -> Int {
  if piece.shape >= layout.shapes.size { return 0 }
  stamp.square_count(layout.shapes[piece.shape].stamp(piece.orientation).value)
}

// The lane holds the centre of area of a stamp at `left`. On a line, that's the one to the right.
spec fn holds_centre(roller: Roller, lane: Int, cut: Stamp, left: Int) -> Bool {
  // The centre is at `moment / weight`, and each lane is `width / lanes` wide.
  weight = 2 * stamp.square_count(cut)
  moment = left * weight + stamp.doubled_middles(cut)
  lane * (weight * roller.width) <= moment * roller.lanes < (lane + 1) * (weight * roller.width)
}

pub spec fn is_in_lane(layout: Layout, piece: Piece, lane: Int) -> Bool {
  if piece.shape >= layout.shapes.size { return false }
  cut = layout.shapes[piece.shape].stamp(piece.orientation).value
  holds_centre(layout.roller, lane, cut, piece.x - cut.width / 2)
}

// The area of those of the pieces that are in the lane.
pub spec fn lane_area(layout: Layout, pieces: [Piece], lane: Int) -> Int {
  pieces.sum(piece => if is_in_lane(layout, piece, lane) { area_of(layout, piece) } else { 0 })
}

pub spec fn is_over_limit(layout: Layout, lane: Int) -> Bool {
  layout.roller.lane_limit != 0
    and lane_area(layout, layout.pieces, lane) > 100 * layout.roller.lane_limit
}

// A load is the number and the area of just the pieces that have its shape, or are in its lane.
pub spec fn is_mix_of(mix: [Load], layout: Layout, pieces: [Piece]) -> Bool {
  mix.size == layout.shapes.size and every shape, load in mix {
    load.count == pieces.count(piece => piece.shape == shape)
      and load.area
        == pieces.sum(piece => if piece.shape == shape { area_of(layout, piece) } else { 0 })
  }
}

pub spec fn are_lanes_of(lanes: [Load], layout: Layout, pieces: [Piece]) -> Bool {
  lanes.size == layout.roller.lanes and every lane, load in lanes {
    load.count == pieces.count(piece => is_in_lane(layout, piece, lane))
      and load.area == lane_area(layout, pieces, lane)
  }
}

pub fn of(layout: Layout) -> Production {
  claim is_mix_of(result.mix, layout, layout.pieces)
  claim are_lanes_of(result.lanes, layout, layout.pieces)

  // Each piece counts once under its shape and once in the lanes, even across the wraparound. The
  // claims above are about one load at a time, so they don't say that none is missed or doubled.
  claim result.mix.sum(load => load.count) == layout.pieces.size
  claim result.lanes.sum(load => load.count) == layout.pieces.size
  claim result.lanes.sum(load => load.area) == result.mix.sum(load => load.area)

  var mix = List.filled(layout.shapes.size, Load {})
  var lanes = List.filled(layout.roller.lanes, Load {})
  for index, piece in layout.pieces {
    // The loads are those of the pieces so far.
    invariant is_mix_of(mix, layout, layout.pieces[..index])
    invariant are_lanes_of(lanes, layout, layout.pieces[..index])

    cutter = layout.cutter(piece)
    (lane, area) = (lane_of(layout.roller, cutter), cutter.stamp.area())
    prove area == area_of(layout, piece)
    mix[piece.shape] = mix[piece.shape].with_biscuit(area)
    lanes[lane] = lanes[lane].with_biscuit(area)
  }

  Production { mix, lanes }
}

fn Load.with_biscuit(self, area: Size) -> Load { Load { count: @count + 1, area: @area + area } }

// Returns the lane that holds the biscuit's centre of area. On a line, that's the one to the right.
pub fn lane_of(roller: Roller, cutter: Cutter) -> Size {
  claim every lane in 0..roller.lanes {
    holds_centre(roller, lane, cutter.stamp.value, cutter.left) == (lane == result)
  }

  // The centre is at `moment / weight`, which is kept as a fraction so that it's exact.
  weight = 2 * cutter.stamp.area()
  moment = cutter.left * weight + cutter.stamp.moment()
  moment * roller.lanes / (weight * roller.width)
}
