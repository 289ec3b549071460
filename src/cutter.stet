// A stamp at its place on the roller.
import ./roller { Clearance, Roller, max_length }
import ./stamp { Stamp }

pub type Coordinate = Int where 0 <= it < max_length

// `left` and `top` are where the stamp's first column and row fall. Its other rows follow on down
// the sheet, so they may be past the wraparound.
pub data Cutter { stamp: Frozen<Stamp>, left: Coordinate, top: Coordinate }

pub fn Cutter.right(self) -> Int { @left + @stamp.width }

// Some square of its cut is under the gap from a side of the sheet.
pub spec fn is_near_a_side(cutter: Cutter, roller: Roller, gap: Int) -> Bool {
  any row in cutter.stamp.rows {
    any x in 0..cutter.stamp.width {
      stamp.has(row, x) and not gap <= cutter.left + x < roller.width - gap
    }
  }
}

// Returns the distance to the nearer side of the sheet, which is negative if it sticks out.
pub fn Cutter.margin(self, roller: Roller) -> Int {
  claim every gap: Clearance { (result < gap) == is_near_a_side(self, roller, gap) }

  min(@left, roller.width - @right())
}
