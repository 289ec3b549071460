// These tests run the real main on a fake terminal. Time is simulated, so waiting takes no time.
import sockets { FakeSignals }
import system { FakeDisk, FakeEnv, FakeLog, FakeStdin, FakeStdout }
import tasks
import unix { FakeTerminal }
import extra/tui
import ./desk { Desk }
import ./keyboard { alt, ctrl_c, ctrl_z, delete, down, erase, escape, shift_tab, up_arrow }
import ./layout { Layout, Piece }
import ./roller { Roller }
import ./samples {
  Small, alone, bar_roller, box_roller, ell_roller, iced, plain, slotted_square, with_pack,
  workshop, workshop_with,
}
import ./screens { type_in }
import ./shape { Orientation }

with Env = FakeEnv { vars: Map(), arguments: ["a.json"] },
  Fs, Disk, FileInfo, FileControl = FakeDisk.new(),
  Log = FakeLog.new(),
  Signals = FakeSignals.new(),
  Stdin = FakeStdin { input: [], stays_open: true },
  Stdout, Console = FakeStdout.new(),
  Terminal = FakeTerminal.new()

fn put_file(layout: Layout) { Fs.files["a.json"] = layout_file.encode(layout).into_bytes() }

fn saved() -> Layout { layout_file.decode(Fs.files["a.json"]) }

fn has_logged(text: Str) -> Bool { Log.lines.any(line => line.contains(text)) }

test "q saves and quits, and the terminal is put back" {
  // If the q were lost, the program would rightly keep running.
  run_as_written()
  Stdin.after(1500ms, "\rq")
  expect main() == 0 and Terminal.mode is :normal
  expect Stdout.out.contains("Roller") and saved().pieces.size == 1
}

test "[ and ] go round the shapes, Esc puts a piece down, Delete removes it, and u is saved" {
  run_as_written()
  screens = screens_after(["[", "]", "9", "\rL{escape}", "L{delete}"], "uq")
  expect screens[0].contains("next piece: Ring")
  expect screens[1].contains("next piece: Round") and screens[2].contains("next piece: Round")
  expect screens[3].contains("160, 120 mm   on Round")
  expect screens[4].contains("170, 120 mm   next piece: Round")
  expect saved().pieces == [Piece { shape: 0, x: 160, y: 120 }]
}

test "a missing file isn't made until there's something to save" {
  run_as_written()
  Stdin.after(3s, "llq")
  expect main() == 0 and not Fs.files.has("a.json")
}

test "a drawing whose name is refused stays open, and Esc then leaves it with nothing to save" {
  run_as_written()
  screens = screens_after(["en{erase}Star\r\r", "n{erase}\r\r", escape], "q")
  expect screens[0].contains("Another shape has that name.")
  expect screens[1].contains("The shape needs a name, with no control characters.")
  expect screens.map(screen => screen.contains("keep the shape")) == [true, true, false]
  expect screens[2].contains("Yield") and not Fs.files.has("a.json")
}

test "a change is saved within a second, and so is its undoing" {
  run_as_written()
  Stdin.after(500ms, "\r")
  Stdin.after(1600ms, "uq")

  // Without the first save there would be no file, since the layout ends as it began.
  expect main() == 0 and saved().pieces.is_empty()
}

// Handles the keys as one batch, in which each takes so long. As in `ui.run`, no timer fires until
// the batch is over. Returns the time and the layout after each key, and what the file has then.
fn type_ahead(keys: [(Char, Duration)]) -> List<(MonotonicTime, Layout, Layout)> {
  put_file(workshop())
  var state = State.new(open("a.json"))
  var session = ui.Session.new((80, 24)), seen = List<(MonotonicTime, Layout, Layout)>()
  for (key, time) in keys {
    session.send_keys("{key}")
    _ = tasks.sleep(time)

    // This can't go through `type_in`, since autosave has to be inside the same `with`.
    _ = session.render((edit provider) => with ui.View = edit provider {
      view.show(edit state.app)
      autosave("a.json", edit state)
    })

    seen.push((Clock.monotonic(), state.app.desk.layout.value, saved()))
  }

  seen
}

test "a piece is saved while a key that's held down is still being caught up with" {
  run_as_written()
  seen = type_ahead([('\r', 200ms)] + List.filled(10, ('j', 200ms)))
  expect seen[10].2.pieces.size == 1
}

test "after any key, however slow, the file has a layout from the last second" (
  strokes: List<(Small, Small)>,
) {
  run_as_written()
  (start, keys) = (Clock.monotonic(), "\rjLxurfoRn?{escape}".char_list())
  seen = type_ahead(strokes.first_items(12).map(((key, time)) => (keys[key], 130ms * time)))
  history = [(start, workshop())] + seen.map(((time, layout, _)) => (time, layout))
  for index, (now, _, in_file) in seen {
    // Only the changes of the last second may be missing.
    oldest = history.find_last_where(((time, _)) => time <= now - 1s) else 0
    expect history[oldest..index + 2].any(((_, layout)) => layout == in_file)
  }
}

test "Ctrl-C isn't a success, but the work is saved" {
  run_as_written()
  put_file(workshop())
  Stdin.after(1500ms, "\r{ctrl_c}")
  expect main() == 130 and saved() == workshop_with([(0, 50, 50)])
}

fn suspensions() -> Size {
  Terminal.set_input_mode.calls.count(call => call.args.mode is :stopped)
}

// Each round has a batch of keys that ends in Ctrl-Z, a look at the file, and fg. Ten rounds are
// over before the first timed save.
const round = 90ms

fn check_each_round(batches: [Str]) {
  var model = App.new(workshop()), session = ui.Session.new((80, 24))
  for keys in batches {
    _ = type_in(edit session, edit model, keys)
    before = suspensions()
    _ = tasks.sleep(round / 2)
    expect suspensions() - before == if model.screen is :removing(_) { 0 } else { 1 }
    if suspensions() > before { expect saved() == model.desk.layout.value }
    _ = tasks.sleep(round / 2)
  }
}

test "on any screen, when Ctrl-Z gives the shell back, the file has the layout" (
  strokes: List<Small>,
) {
  run_as_written()
  put_file(workshop())
  typing = ["\r", "\rL", "r", "x", "u", "f", "X", "y", "\rn", "\ro", "\rP1", "\rR"]
  batches = strokes.first_items(10).map(key => typing[key])
  for index, keys in batches {
    Stdin.after(round * index + 20ms, "{keys}{ctrl_z}")
    Signals.after(round * index + 70ms, :cont)
  }

  Stdin.after(round * batches.size + 20ms, ctrl_c)
  (code, _) = tasks.all(() => main(), () => check_each_round(batches))
  expect code == 130
}

test "if the save at Ctrl-Z fails, it still suspends, and the title bar then says so" {
  run_as_written()
  Fs.free_bytes = 0
  Stdin.after(100ms, "\r{ctrl_z}")
  Signals.after(150ms, :cont)
  Stdin.after(200ms, ctrl_c)
  expect main() == 1 and suspensions() == 1 and Stdout.out.contains("Not saved")
}

fn screen_text() -> Text {
  var pane = tui.Pane.new(80, 24, 0)
  _ = pane.push(Stdout.out)
  pane.frame(0).text()
}

// Runs main, and types the keys with a pause after each batch, and then `last`, which has to end
// it. Returns the screen after each batch.
fn screens_after(batches: [Str], last: Str) -> List<Text> {
  for index, keys in batches { Stdin.after(200ms * index + 50ms, keys) }
  Stdin.after(200ms * batches.size + 50ms, last)
  (_, screens) = tasks.all(
    () => main(),
    () => batches.map(_ => {
      _ = tasks.sleep(200ms)
      screen_text()
    }),
  )

  screens
}

test "Alt with a letter doesn't close a dialog, answer it or change the layout" {
  run_as_written()
  in_settings = alt("f") + alt("d") + alt("x")
  screens = screens_after(["\r o", in_settings, escape, "X", alt("y"), "n", alt("x")], "q")
  expect screens[1].contains("Circumference") and not screens[2].contains("Circumference")
  expect screens[4].contains("Remove the 1 piece?") and not screens[5].contains("Remove the")
  expect saved().roller == Roller {} and saved().pieces == [Piece { shape: 0, x: 150, y: 120 }]
}

// Leaves out what's between the sides of a dialog, since Alt may edit a field.
fn outside_dialogs(screen: Str) -> List<Text> {
  screen.lines().map(line => {
    parts = line.split_text("│").list()
    if parts.size == 3 { "{parts[0]}│{parts[2]}" } else { "{line}" }
  })
}

test "on any screen, no key with Alt changes the layout, the drawing or which dialog is open" {
  run_as_written()
  set_time_limit(120s)
  start = with_pack(workshop_with([(0, 50, 50)]), [2, 0, 0])
  put_file(start)

  // The name is erased, since Alt may edit it and it's shown outside its dialog too.
  lead = each([
    "",
    " ",
    "o",
    "P",
    "X",
    "2D",
    "T",
    "R",
    "?",
    "e",
    "en{erase}",
    "em{escape}",
    "e L",
    "ep L ",
    "ep L o",
  ])

  // Terminals have two ways to send Alt with a key such as an arrow.
  codes = ["1;3A", "1;3B", "1;3C", "1;3D", "1;4A", "1;3H", "1;3F", "3;3~", "5;3~", "6;3~"]
  others = ["é", up_arrow, down, delete, shift_tab, "\x1bOC"]
  keys = List.filled_by(128, code => alt("{Char(u8(code))}"))
    + others.map(key => alt(key))
    + codes.map(code => "\x1b[{code}")
  screens = screens_after([lead] + keys.map(key => key[..]), ctrl_c)
  for index, key in keys {
    expect (key, outside_dialogs(screens[index + 1])) == (key, outside_dialogs(screens[0]))
  }

  expect saved() == start and suspensions() == 0
}

test "a slip onto X loses no pieces, since q waits for the answer and Ctrl-C removes nothing" {
  run_as_written()
  Stdin.after(500ms, each("1fX", "1fXq"))
  Stdin.after(3s, ctrl_c)
  expect main() == 130 and saved().pieces.size == 36
}

test "the work is saved and the terminal is put back after SIGTERM" {
  run_as_written()  // If the signal were lost, the program would rightly keep running.
  put_file(workshop())
  Stdin.after(1100ms, "\r")
  Signals.after(1200ms, :term)
  _ = main()
  expect Terminal.mode is :normal and Signals.exit_signal == :term
  expect saved() == workshop_with([(0, 50, 50)])
}

test "a layout that can't be saved is printed at the end" {
  run_as_written()
  Fs.free_bytes = 0
  Stdin.after(500ms, "\r")
  Stdin.after(3s, "q")
  expect main() == 1 and has_logged("printed above")
  expect Stdout.out.contains("Not saved") and Stdout.out.contains(`"shape": "Round"`)
}

test "saving goes on after the disk fails once, at any step of a save" {
  run_as_written()
  put_file(workshop())
  Disk.failing_changes = [each(0..10)]
  Stdin.after(500ms, "\r")
  Stdin.after(3500ms, "L")
  Stdin.after(7s, "q")
  expect main() == 0 and saved() == workshop_with([(0, 60, 50)])
}

test "a file that isn't a layout is left alone" {
  run_as_written()
  Fs.files["a.json"] = copy "shopping list".bytes
  Stdin.after(1s, "\rq")
  expect main() == 1 and has_logged("isn't a valid layout")
  expect Fs.files["a.json"] == "shopping list"
}

test "a mistyped key in the file is named, and the file is left alone" {
  run_as_written()
  if each(false, true) { Env.arguments = ["a.json", "--report"] }
  var layout = workshop_with([(0, 20, 20)])
  layout.add_piece(Piece { shape: 1, x: 60, y: 60, orientation: Orientation { is_mirrored: true } })
  (right, wrong, place) = each(
    (`"width"`, `"widht"`, "roller.widht"),
    (`"mirrored": true`, `"mirored": true`, "pieces[1].mirored"),
  )

  mistyped = layout_file.encode(layout).replace(right, wrong).into_bytes()
  Fs.files["a.json"] = mistyped
  expect main() == 1 and has_logged(place) and Fs.files["a.json"] == mistyped
}

test "a file that something else changes meanwhile is left alone, and the layout is printed" {
  run_as_written()
  if each(true, false) { put_file(workshop()) }
  Stdin.after(1500ms, "\r")
  Stdin.after(5s, "q")
  (code, _) = tasks.all(
    () => main(),
    () => {
      _ = tasks.sleep(500ms)
      Fs.files["a.json"] = copy "shopping list".bytes
    },
  )

  expect code == 1 and Fs.files["a.json"] == "shopping list"
  expect Stdout.out.contains("Not saved") and Stdout.out.contains(`"quarter_turns"`)
}

test "a file that's replaced or removed after the last save is noticed, and the layout is printed" {
  run_as_written()
  is_removed = each(true, false)
  Stdin.after(500ms, "\r")
  Stdin.after(5s, "q")
  (code, _) = tasks.all(
    () => main(),
    () => {
      _ = tasks.sleep(2500ms)
      if is_removed { io.remove("a.json") } else { io.save("a.json", "shopping list") }
    },
  )

  expect code == 1 and Fs.files.has("a.json") != is_removed
  expect Stdout.out.contains("Not saved") and Stdout.out.contains(`"quarter_turns"`)
}

// What the technician does, and what happens to the file meanwhile.
type Step =
  | place
  | undo
  | pause
  | overwrite(is_layout: Bool)
  | remove
  | stumble(after: Small)  // the disk fails once, after so many more changes

// Takes the steps while main runs, and then quits. Returns the layout that was on the screen.
fn take_steps(start: Layout, steps: [Step]) -> Layout {
  var model = Desk.new(start)
  for step in steps {
    _ = tasks.sleep(310ms)
    match step {
      :place => {
        Stdin.after(1ms, "\r")
        model.place()
      }
      :undo => {
        Stdin.after(1ms, "u")
        model.undo() catch :no_undo {}
      }
      :pause => _ = tasks.sleep(1s)
      :overwrite(true) => put_file(workshop_with([(1, 30, 30)]))
      :overwrite(false) => Fs.files["a.json"] = copy "shopping list".bytes
      :remove => _ = Fs.files.swap_remove("a.json")
      :stumble(after) => Disk.failing_changes.push(after)
    }
  }

  Disk.failing_changes.clear()
  Stdin.after(100ms, "q")
  model.layout.value
}

test "whatever happens to the file, the layout is in it at the end, or else is printed" (
  drawn: List<Step>,
) {
  run_as_written()
  steps = drawn.first_items(10)
  put_file(workshop())
  (code, left) = tasks.all(() => main(), () => take_steps(workshop(), steps))

  expected = layout_file.encode(left)
  is_saved = Fs.files.get("a.json") == expected.bytes
  expect code == if is_saved { 0 } else { 1 }
  expect Stdout.out.contains(expected) == not is_saved

  // The last thing that someone else did to the file stands. If nobody did, the work is saved.
  match steps.last_where(step => step is :overwrite(_) | :remove) {
    :overwrite(true) => expect saved() == workshop_with([(1, 30, 30)])
    :overwrite(false) => expect Fs.files["a.json"] == "shopping list"
    :remove => expect not Fs.files.has("a.json")
    else => expect is_saved
  }
}

test "a layout that's damaged anywhere opens as it's written, or is left alone" (
  at: u16,
  byte: u8,
) {
  run_as_written()
  var damaged = layout_file.encode(workshop_with([(0, 20, 20)])).into_bytes()
  damaged[at % damaged.size] = byte
  Fs.files["a.json"] = damaged
  Stdin.after(500ms, "\rq")
  is_layout = (layout_file.decode(damaged).pieces.size == 1) catch _ { false }
  if is_layout {
    expect main() == 0 and saved().pieces.size == 2
  } else {
    expect main() == 1 and Fs.files["a.json"] == damaged
  }
}

test "it says so if there's no terminal" {
  Terminal.attached = false
  expect main() == 1 and has_logged("can't use the terminal")
}

test "the README's example goes from a new file to a sound layout and its report" {
  run_as_written()
  screens = screens_after(["6\r 1fp", "xf"], "q")
  expect screens[0].contains("Web leaves scrap behind")
  expect screens[0].contains("1 of 1: 208 mm² of scrap stays behind, at 147, 112")
  expect screens[1].contains("Web lifts off whole")
  Env.arguments = ["a.json", "--report"]
  expect main() == 0 and Stdout.out.contains("Yield 61.4%")
  expect Stdout.out.ends_with("  Lane 4   7   8,848 mm²\n\nWeb lifts off whole\n")
}

test "--report needs no terminal, and its exit code says whether there are problems" {
  run_as_written()
  Terminal.attached = false
  Env.arguments = ["a.json", "--report"]
  expect main() == 1 and has_logged("no such file")
  put_file(workshop_with([(0, 50, 50)]))
  expect main() == 0 and Stdout.out.contains("Yield 4.0%")
  put_file(workshop_with([(2, 50, 50)]))
  expect main() == 3 and Stdout.out.contains("100 mm² of scrap stays behind")
}

test "--report exits with 3 for a slot, at every strand width above the slot's" {
  run_as_written()
  strand = each(0..=20)
  Env.arguments = ["a.json", "--report"]
  put_file(alone(slotted_square(), strand))
  (code, verdict) = if strand <= 2 {
    (0, "Web lifts off whole")
  } else {
    (3, "Web may tear in places")
  }

  expect main() == code and Stdout.out.contains(verdict)
  expect Stdout.out.contains("Product             1,590 mm²")
}

test "--report lists a separate ribbon, and exits with 3" {
  run_as_written()
  Env.arguments = ["a.json", "--report"]
  put_file(bar_roller([20]))
  expect main() == 3
  expect Stdout.out.ends_with(
    "Web is in 2 ribbons\n  300 mm² of web runs as a separate ribbon, at 0, 0\n"
  )
}

test "--report exits with 3 for a lane that's over the limit, and not for one that's at it" {
  run_as_written()
  Env.arguments = ["a.json", "--report"]
  put_file(box_roller(plain([86, 110, 134]), lane_limit: 12))
  expect main() == 0
  put_file(box_roller(plain([86, 110, 134]), lane_limit: 8))
  expect main() == 3
  expect Stdout.out.ends_with("Web lifts off whole\n  Lane 2 is 400 mm² over its limit, at 74, 0\n")
}

test "a shape that's renamed is saved with its mirrored piece still mirrored" {
  run_as_written()
  put_file(ell_roller())
  Stdin.after(500ms, "1ens\r\rq")
  expect main() == 0 and saved().shapes[0].name == "Ells"
  expect saved().pieces == [
    Piece { shape: 0, x: 25, y: 20 },
    Piece { shape: 0, x: 75, y: 20, orientation: Orientation { is_mirrored: true } },
  ]
}

test "f keeps clear of a mirrored piece, so --report finds no problem" {
  run_as_written()
  put_file(ell_roller())
  Stdin.after(500ms, "2fq")
  expect main() == 0 and saved().pieces.any(piece => piece.shape == 1)
  Env.arguments = ["a.json", "--report"]
  expect main() == 0 and Stdout.out.ends_with("Web lifts off whole\n")
}

test "a pack and the pieces that F made of it are saved, and --report finds no problem" {
  run_as_written()
  Stdin.after(500ms, "P2{down}{down}1{down}1\rFuUq")
  expect main() == 0 and saved().pack == [2, 0, 1, 1, 0, 0] and saved().pieces.size == 32
  Env.arguments = ["a.json", "--report"]
  expect main() == 0 and Stdout.out.contains("Packs per turn: 8, with 0 spare")
}

test "the pieces that T leaves are saved in their order" {
  run_as_written()
  put_file(box_roller(plain([86, 14, 62]) + iced([38]), pack: [2, 1]))
  Stdin.after(500ms, "T")
  Stdin.after(1s, "q")
  expect main() == 0 and saved() == box_roller(plain([86, 14]) + iced([38]), pack: [2, 1])
  expect Stdout.out.contains("Removed 1 spare piece, leaving 1 pack per turn.")
}

test "--report finds no problem once T has taken the spares out of an overloaded lane" {
  run_as_written()
  put_file(box_roller(iced([14]) + plain([86, 110, 134]), pack: [1, 1], lane_limit: 8))
  Env.arguments = ["a.json", "--report"]
  expect main() == 3
  Env.arguments = ["a.json"]
  Stdin.after(500ms, "Tq")
  expect main() == 0
  Env.arguments = ["a.json", "--report"]
  expect main() == 0
}
