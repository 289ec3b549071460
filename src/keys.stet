// The keys that are the same on every screen, such as those that move a cursor.
import extra/term_ui as ui
import extra/tui { Key }

table Direction | right: Int | down: Int | arrow: Key | letter: Char | capital: Char {
  west          | -1         | 0         | :left      | 'h'          | 'H'
  south         | 0          | 1         | :down      | 'j'          | 'J'
  north         | 0          | -1        | :up        | 'k'          | 'K'
  east          | 1          | 0         | :right     | 'l'          | 'L'
}

const long_step = 10

// Returns how many millimetres to move right and down, if one of those keys was pressed.
pub fn movement() -> (Int, Int)? {
  var pressed: (Int, Int)? = none
  for way in Direction.all {
    if ui.is_pressed(way.arrow) { pressed = (way.right, way.down) }
    if is_typed(way.letter) { pressed = (way.right, way.down) }
    if ui.is_pressed(way.arrow, mods: :shift) {
      pressed = (way.right * long_step, way.down * long_step)
    }

    if is_typed(way.capital) { pressed = (way.right * long_step, way.down * long_step) }
  }

  pressed
}

pub fn is_typed(char: Char) -> Bool { ui.is_pressed(:char(char)) }

// A terminal sends Alt with a key as Esc and that key. The widgets know that for every key but Esc
// itself, which they'd take for two presses. So this makes a run of them one Alt, for whichever key
// comes next. An arrow's own sequence begins with Esc too, and keeps that.
pub fn without_alt_escape(typed: [u8]) -> List<u8> {
  var kept = List<u8>()
  runs = typed.chunks_by(byte => byte == '\x1b')
  for index, run in runs {
    if not run.starts_with("\x1b\x1b") {
      kept.extend(run)
    } else if runs.get(index + 1) is some(next) {
      kept.extend(if next[0] is '[' | 'O' { "\x1b\x1b" } else { "\x1b" })
    }
  }

  kept
}

test "Alt-Esc is dropped, and other keys are left as they are" {
  typed = each("", "x", "\x1b", "x\x1b", "\x1bx\x1by", "\x1b[A", "\x1b\x1b[A", "\x1b\x1bOA")
  expect without_alt_escape(typed.bytes) == typed.bytes
  expect without_alt_escape("x\x1b\x1b".bytes) == "x"
  expect without_alt_escape("\x1b\x1b\x1bx".bytes) == "\x1bx"
}
