// A stamp at its place on the roller.
import ./roller { Roller, max_length }
import ./stamp { Stamp }

pub type Coordinate = Int where 0 <= it < max_length

// `left` and `top` are where the stamp's first column and row fall. Its other rows follow on down
// the sheet, so they may be past the wraparound.
pub data Cutter { stamp: Frozen<Stamp>, left: Coordinate, top: Coordinate }

pub fn Cutter.right(self) -> Int { @left + @stamp.width }

// Returns the distance to the nearer side of the sheet, which is negative if it sticks out.
pub fn Cutter.margin(self, roller: Roller) -> Int { min(@left, roller.width - @right()) }
