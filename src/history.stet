// The steps of undo and redo, and how a piece's position in the layout shifts from one to the next.
import ./layout { Layout }

// A change, with the layout on its other side. `removed` has the pieces that it took out, by their
// positions before it, in order. New pieces go at the end, so nothing else shifts a position.
pub data Step { layout: Frozen<Layout>, removed: Frozen<List<Size>> }

// Returns where a piece is after the change, unless that removed it.
pub fn Step.position_after(self, before: Size?) -> Size? {
  index = try before
  if @removed.has(index) { none } else { index - @removed.count(gone => gone < index) }
}

// Returns where a piece is once the removed ones are put back.
pub fn Step.position_before(self, after: Size?) -> Size? {
  var index = try after
  for back in @removed.value {
    if back <= index { index += 1 }
  }

  index
}

pub type History {
  pub readonly past: List<Step> = [],
  future: List<Step> = [],
  // While the last step is open, further changes are part of it. They mustn't remove pieces.
  pub is_step_open: Bool = false,
}

pub fn History.new() -> History { History {} }

// Notes a new change, whose step has the layout from before it.
pub fn History.record(edit self, take step: Step) {
  if not @is_step_open { @past.push(step) }
  @future.clear()
}

// Returns the step with the layout to go back to, if there is one.
pub fn History.undo(edit self, current: Frozen<Layout>) -> Step? {
  earlier = try @past.pop()
  @future.push(Step { ..earlier, layout: current })
  earlier
}

// Returns the step with the layout to go on to, if there is one.
pub fn History.redo(edit self, current: Frozen<Layout>) -> Step? {
  later = try @future.pop()
  @past.push(Step { ..later, layout: current })
  later
}
