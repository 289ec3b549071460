// The state of the interface.
import ./desk { Desk }
import ./layout { Layout }

pub data App {
  desk: Desk,
  // Millimetres to a column of the screen, or none to show the whole roller.
  scale: Size? = none,
  // What became of the last key. The next key clears it.
  notice: Text = "",
  // Why the last save failed, if it did.
  save_error: Text? = none,
}

pub fn App.new(take layout: Layout) -> App { App { desk: Desk.new(layout) } }
