// The roller's size, and the limits that a layout on it has to keep. Lengths are in millimetres.
//
// On the unrolled surface, x runs across the sheet of dough and y runs around the roller. Only y
// wraps.

import json { Json }

// The whole surface is examined after each edit, one square millimetre at a time, so the sizes need
// a bound. These are beyond the widest biscuit ovens.
pub const max_length = 2000
pub const max_clearance = 20
pub const max_lanes = 100

// This is in square centimetres, and is the whole surface of the largest roller.
pub const max_lane_limit = 40_000

pub type Length = Int where 1 <= it <= max_length
pub type Clearance = Int where 0 <= it <= max_clearance
pub type LaneCount = Int where 1 <= it <= max_lanes
pub type LaneLimit = Int where 0 <= it <= max_lane_limit

pub data Roller is Json {
  width: Length = 300,
  circumference: Length = 240,
  // The least distance from a cutter to another, or to a side of the sheet.
  gap: Clearance = 3,
  // Scrap that's narrower than this is likely to tear.
  strand: Clearance = 4,
  lanes: LaneCount = 4,
  // The most biscuit that a lane can take in one turn, in square centimetres. 0 means no limit.
  lane_limit: LaneLimit = 0,
}

// Returns the row of the roller that cuts row `y` of the endless sheet.
pub fn Roller.wrap(self, y: Int) -> Size {
  claim result < @circumference

  y.floor_mod(@circumference)
}

// Returns how far sliding and filling keep a piece from the others, and from the sides.
pub fn Roller.clearance(self) -> Clearance { max(@gap, @strand) }

// Returns the lane limit in square millimetres, if there is one.
pub fn Roller.most_lane_area(self) -> Size? {
  if @lane_limit == 0 { none } else { @lane_limit * 100 }
}

// Returns how far a lane with this many square millimetres of biscuit is over the limit, if it is.
pub fn Roller.overload(self, area: Size) -> Size? {
  most = try @most_lane_area()
  if area > most { area - most } else { none }
}

test "what leaves the top comes back at the bottom" {
  roller = Roller { circumference: 100 }
  expect [-1, 0, 99, 100, 250].map(y => roller.wrap(y)) == [99, 0, 99, 0, 50]
}
