// The state of the interface.
import ./desk { Desk }
import ./layout { Layout }
import ./report
import ./roller_form { RollerForm }

pub type Screen =
  | roller
  | settings(RollerForm)                          // a dialog over the roller
  | page(title: Text, lines: Frozen<List<Text>>)  // text to read, such as the report

pub data App {
  desk: Desk,
  screen: Screen = :roller,
  // Millimetres to a column of the screen, or none to show the whole roller.
  scale: Size? = none,
  // What became of the last key. The next key clears it.
  notice: Text = "",
  // Why the last save failed, if it did.
  save_error: Text? = none,
}

pub fn App.new(take layout: Layout) -> App { App { desk: Desk.new(layout) } }

pub fn App.visit_problem(edit self) {
  index = @desk.visit_problem()
  problems = @desk.survey.problems
  @notice = "{index + 1} of {problems.size}: {report.describe(@desk.layout.value, problems[index])}"
}

pub fn App.open_report(edit self) {
  @screen = :page("Report", Frozen.of(report.lines(@desk.layout.value, @desk.survey.value)))
}

pub fn App.open_settings(edit self) { @screen = :settings(RollerForm.of(@desk.layout.roller)) }

// The dialog stays open if the settings are refused.
pub fn App.apply_settings(edit self, form: RollerForm) {
  @desk.set_roller(form.roller()) catch e {
    @notice = match e {
      roller_form.OutOfRange(bad) => "{bad.field.title}: use {bad.field.least} to {bad.field.most}."
      layout.Refusal(refusal) => "{refusal.message}"
    }

    return
  }

  @screen = :roller
}
