// The layout that's being worked on, with its survey and the cursor.
import ./layout { Layout }
import ./survey { Survey }

// These are Frozen because the interface copies its state for each key.
pub type Desk {
  pub readonly layout: Frozen<Layout>,
  pub readonly survey: Frozen<Survey>,
  pub readonly x: Int,
  pub readonly y: Int,
}

pub fn Desk.new(take layout: Layout) -> Desk {
  (x, y) = (layout.roller.width / 2, layout.roller.circumference / 2)
  Desk { survey: Frozen.of(survey.of(layout)), layout: Frozen.of(layout), x, y }
}

pub fn Desk.move_by(edit self, right: Int, down: Int) {
  roller = @layout.roller
  (@x, @y) = ((@x + right).clamp(0, roller.width - 1), roller.wrap(@y + down))
}
