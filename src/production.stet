// What one turn of the roller makes: the mix of shapes, and the load on each oven lane.
import ./cutter { Cutter }
import ./layout { Layout }
import ./roller { Roller }

// `area` is in square millimetres.
pub data Load { count: Size = 0, area: Size = 0 }

// `mix` has a load for each shape, and `lanes` has one for each lane, from the left.
pub data Production { mix: List<Load>, lanes: List<Load> }

pub fn of(layout: Layout) -> Production {
  // Each piece counts once under its shape and once in the lanes, wherever it is on the roller.
  claim result.mix.size == layout.shapes.size and result.lanes.size == layout.roller.lanes
  claim result.mix.sum(load => load.count) == layout.pieces.size
  claim result.lanes.sum(load => load.count) == layout.pieces.size
  claim result.lanes.sum(load => load.area) == result.mix.sum(load => load.area)
  claim every shape, load in result.mix {
    load.count == layout.pieces.count(piece => piece.shape == shape)
  }

  var mix = List.filled(layout.shapes.size, Load {})
  var lanes = List.filled(layout.roller.lanes, Load {})
  for index, piece in layout.pieces {
    invariant mix.sum(load => load.count) == index and lanes.sum(load => load.count) == index

    cutter = layout.cutter(piece)
    (lane, area) = (lane_of(layout.roller, cutter), cutter.stamp.area())
    mix[piece.shape] = mix[piece.shape].with_biscuit(area)
    lanes[lane] = lanes[lane].with_biscuit(area)
  }

  Production { mix, lanes }
}

fn Load.with_biscuit(self, area: Size) -> Load { Load { count: @count + 1, area: @area + area } }

// Returns the lane that holds the biscuit's centre of area. On a line, that's the one to the right.
fn lane_of(roller: Roller, cutter: Cutter) -> Size {
  // The centre is at `moment / weight`, which is kept as a fraction so that it's exact.
  weight = 2 * cutter.stamp.area()
  moment = cutter.left * weight + cutter.stamp.moment()
  moment * roller.lanes / (weight * roller.width)
}
