// Filters the bytes that the terminal sends, so that Alt-Esc isn't taken for Esc.
import screen_io { ScreenIo }

// The terminal, except that Alt-Esc isn't passed on.
pub data WithoutAltEscape {}

pub WithoutAltEscape is ScreenIo {
  forward size, palette, is_full_screen, hold, release, draw, write, wait_for_resize, suspend

  fn read(self, max_bytes: Size) -> ScreenIo.read {
    match ScreenIo.read(max_bytes) {
      :bytes(typed) => :bytes(without_alt_escape(typed))
      other => other
    }
  }
}

// A terminal sends Alt with a key as Esc and that key. The widgets know that for every key but Esc
// itself, which they'd take for two presses. So this makes a run of them one Alt, for whichever key
// comes next. An arrow's own sequence begins with Esc too, and keeps that.
fn without_alt_escape(typed: [u8]) -> List<u8> {
  var kept = List<u8>()
  runs = typed.chunks_by(byte => byte == '\x1b')
  for index, run in runs {
    if not run.starts_with("\x1b\x1b") {
      kept.extend(run)
    } else if runs.get(index + 1) is some(next) {
      kept.extend(if next[0] is '[' | 'O' { "\x1b\x1b" } else { "\x1b" })
    }
  }

  kept
}

test "Alt-Esc is dropped, and other keys are left as they are" {
  typed = each("", "x", "\x1b", "x\x1b", "\x1bx\x1by", "\x1b[A", "\x1b\x1b[A", "\x1b\x1bOA")
  expect without_alt_escape(typed.bytes) == typed.bytes
  expect without_alt_escape("x\x1b\x1b".bytes) == "x"
  expect without_alt_escape("\x1b\x1b\x1bx".bytes) == "\x1bx"
}
