// Pieces that filling is about to add to a layout. None of them leaves its lane over the limit.
import ./layout { Layout, Piece, is_on_roller }
import ./packs { count_of }
import ./production { is_in_lane, lane_area }

pub type Batch {
  pub readonly layout: Frozen<Layout>,
  pub readonly pieces: List<Piece> = [],
  // The area in each lane, of the layout's pieces and these together.
  lane_areas: List<Size>,
}
  claim @lane_areas.size == @layout.roller.lanes
  claim every lane, area in @lane_areas {
    area == lane_area(@layout.value, @layout.pieces, lane) + lane_area(@layout.value, @pieces, lane)
  }

  claim can_be_added(@layout.value, @pieces)

pub spec fn can_be_added(layout: Layout, added: [Piece]) -> Bool {
  keeps_limit(layout, added)
    and every piece in added { is_on_roller(layout.roller, layout.shapes, piece) }
}

// Any lane that gets one of the added pieces is within the limit once it has them all.
pub spec fn keeps_limit(layout: Layout, added: [Piece]) -> Bool {
  layout.roller.lane_limit == 0 or every lane in 0..layout.roller.lanes {
    if added.any(piece => is_in_lane(layout, piece, lane)) {
      lane_area(layout, layout.pieces, lane) + lane_area(layout, added, lane)
        <= 100 * layout.roller.lane_limit
    }
  }
}

pub fn Batch.new(layout: Layout) -> Batch {
  claim identical(result.layout.value, layout) and result.pieces.is_empty()

  lane_areas = production.of(layout).lanes.map(load => load.area)
  Batch { layout: Frozen.of(layout), lane_areas }
}

// Returns false, and adds nothing, if the piece would leave its lane over the limit.
pub fn Batch.try_add(edit self, piece: Piece) -> Bool {
  require @layout.is_within_sides(piece), 0 <= piece.y < @layout.roller.circumference
  claim identical(@layout, old @layout)
  claim @pieces == if result { old @pieces + [piece] } else { old @pieces }

  cutter = @layout.cutter(piece)
  lane = production.lane_of(@layout.roller, cutter)
  area = @lane_areas[lane] + cutter.stamp.area()
  if @layout.roller.overload(area) is not none { return false }
  @lane_areas[lane] = area
  @pieces.push(piece)
  true
}

// Returns how many pieces of the shape there will be, counting those that the layout has.
pub fn Batch.total(self, shape: Size) -> Size {
  claim result == count_of(@layout.pieces, shape) + count_of(@pieces, shape)

  @layout.pieces.count(piece => piece.shape == shape) + @pieces.count(piece => piece.shape == shape)
}
