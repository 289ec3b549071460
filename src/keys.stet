// The keys that are the same on every screen, such as those that move a cursor.
import extra/term_ui as ui
import extra/tui { Key }

table Direction | right: Int | down: Int | arrow: Key | letter: Char | capital: Char {
  west          | -1         | 0         | :left      | 'h'          | 'H'
  south         | 0          | 1         | :down      | 'j'          | 'J'
  north         | 0          | -1        | :up        | 'k'          | 'K'
  east          | 1          | 0         | :right     | 'l'          | 'L'
}

const long_step = 10

// Returns how many millimetres to move right and down, if one of those keys was pressed.
pub fn movement() -> (Int, Int)? {
  var pressed: (Int, Int)? = none
  for way in Direction.all {
    if ui.is_pressed(way.arrow) { pressed = (way.right, way.down) }
    if is_typed(way.letter) { pressed = (way.right, way.down) }
    if ui.is_pressed(way.arrow, mods: :shift) {
      pressed = (way.right * long_step, way.down * long_step)
    }

    if is_typed(way.capital) { pressed = (way.right * long_step, way.down * long_step) }
  }

  pressed
}

pub fn is_typed(char: Char) -> Bool { ui.is_pressed(:char(char)) }
