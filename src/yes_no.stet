// The questions that wait for a y or an n.
import extra/term_ui as ui
import extra/tui { Run }
import ./keys { is_typed }

// Ctrl-Z does nothing at two of them. At the other it suspends the program, as it does elsewhere.
pub table Question | title: Str              | width: Size | answers: Str                 | ignores_ctrl_z: Bool {
  remove           | ""                      | 50          | "y yes   n no"               | true
  discard_polygon  | "Discard this polygon?" | 36          | "y discard   n keep drawing" | true
  discard_drawing  | "Discard this drawing?" | 36          | "y discard   n keep drawing" | false
}

pub type Answer = yes | no

// Shows the question in a dialog, with each of the `details` as a paragraph. Returns none until
// it's answered. Esc is a no.
pub fn ask(question: Question, details: [Run] = []) -> Answer? {
  claim if result == :yes { is_typed('y') returned true }

  var answer: Answer? = none
  ui.dialog(question.name, question.title, width: :fixed(question.width), () => {
    for paragraph in details { ui.text(paragraph.text, style: paragraph.style) }
    ui.label(question.answers)
    if is_typed('y') { answer = :yes }
    if is_typed('n') or ui.is_pressed(:escape) { answer = :no }

    // A key that the view takes isn't passed on to suspend the program.
    if question.ignores_ctrl_z { _ = ui.is_pressed(:char('z'), mods: :ctrl) }
  })

  answer
}
