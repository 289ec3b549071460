// cutter FILE [--report]
//
// Opens a layout on the whole terminal, and saves it in FILE as it changes.
import cli
import file_changes
import io
import screen_io { ScreenIo }
import terminal
import extra/term_ui as ui
import ./alt_escape { WithoutAltEscape }
import ./app { App }
import ./layout_file { Stored }
import ./report
import ./survey
import ./view

// A file is only ever written by a Stored, which has read it and found a layout in it.
claim never uses files except [file_changes.snapshot, layout_file.Stored.save]

// Lays out biscuit shapes on a cutting roller. FILE is saved as you work, and is made if it's
// missing.
data Options {
  file: cli.File,
  report: Bool,  // print the layout's report, and exit with 3 if it has problems
}

Options is cli.Cli { file as "FILE" }

const save_interval = 1s

// How long the program has to finish after a signal such as SIGTERM.
const time_to_stop = 5s

type Failure { message: LogLine }

// `last_save` is when a save was last tried, or else when the file was opened.
type State { app: App, stored: Stored, last_save: MonotonicTime }

fn State.new(take stored: Stored) -> State {
  State { app: App.new(stored.known.layout), stored, last_save: Clock.monotonic() }
}

fn open(path: Path) -> Stored {
  layout_file.open(path) catch e {
    fail match e {
      io.Error(problem) => Failure { message: "can't read the layout: {problem}" }
      layout_file.Invalid(problem) => Failure {
        message: "that file isn't a valid layout: {problem.reason}",
      }
    }
  }
}

fn save(path: Path, edit state: State) { state.stored.save(path, state.app.desk.layout.value) }

// Work goes on after a failure, and the save is tried again.
fn try_saving(path: Path, edit state: State) {
  state.app.save_error = none
  save(path, edit state) catch e { state.app.save_error = "{e}" }
  state.last_save = Clock.monotonic()
}

fn autosave(path: Path, edit state: State) {
  // Ctrl-Z is passed on, and then suspends the program unless the screen takes it.
  ui.intercept_keys(event => {
    if event is :key(:char('z'), :ctrl) { try_saving(path, edit state) }
    false
  })

  // The timer waits for all the keys that are queued, which can take long on a large roller.
  is_late = Clock.monotonic() - state.last_save >= save_interval
  if ui.every("save", save_interval) or is_late { try_saving(path, edit state) }
}

fn edit_layout(path: Path) -> u8 {
  var state = State.new(open(path))
  options = ui.Options { uses_mouse: false }
  (ending, received) = terminal.full_screen(time_to_stop, screen => with ScreenIo = screen.io() {
    with ScreenIo = WithoutAltEscape {} {
      ui.run(edit state, options, (edit draft, edit provider) => with ui.View = edit provider {
        view.show(edit draft.app)
        autosave(path, edit draft)
      })
    }
  }) catch e {
    fail Failure { message: "can't use the terminal: {e}" }
  }

  // If a signal stopped the program, it exits by that signal once main has returned.
  if received is some(signal) { Signals.exit_with_signal(signal) }

  save(path, edit state) catch e {
    Console.print(layout_file.encode(state.app.desk.layout.value))
    fail Failure { message: "can't save the layout, so it's printed above: {e}" }
  }

  match ending {
    :quit => 0
    :interrupted => 130  // as a shell reports Ctrl-C
  }
}

fn print_report(path: Path) -> u8 {
  claim if succeeds {
    last open(_) returned opened
      and result
        == if survey.can_be_made(opened.known.layout.roller, opened.known.layout.cutters())
            and survey.can_be_baked(opened.known.layout) {
              0
            } else {
              3
            }
  }

  stored = open(path)
  if not stored.exists() {
    fail Failure { message: "can't read the layout: {io.error(path, :missing)}" }
  }

  found = survey.of(stored.known.layout)
  for line in report.lines(stored.known.layout, found) { Console.print(line) }
  if found.is_sound() { 0 } else { 3 }
}

fn main() -> u8 {
  claim cli.read<Options> called
  claim every cli.read<Options>(_, _, _, _, _) returned options {
    options.report == (print_report called)
  }

  claim every print_report(_) returned code { result == code }
  claim if print_report failed _ { result == 1 }

  options = cli.read<Options>("cutter") catch e { return cli.report(e) }
  path = options.file.path()
  (if options.report { print_report(path) } else { edit_layout(path) }) catch failure {
    io.report(1, "cutter: {failure.message}")
  }
}
