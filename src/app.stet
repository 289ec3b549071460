// The state of the interface.
import ./desk { Desk }
import ./draft { Draft, Tool }
import ./layout { Layout }
import ./pack_form { PackForm }
import ./report
import ./roller_form { RollerForm }
import ./shape
import ./stamp

// What ends a figure before it's finished: Esc, or the choice of another tool.
pub type Interruption = escape | tool(Tool)

pub type DrawingDialog = name(opened_with: Text) | discard_drawing | discard_polygon(Interruption)

// `scale` is the millimetres to a column of the screen.
pub data Drawing { draft: Draft, scale: Size = 1, dialog: DrawingDialog? = none }

pub type Removal = all_pieces | all_as_spares | chosen_shape

pub type Screen =
  | roller
  | drawing(Drawing)
  | removing(Removal)                             // a question over the roller
  | settings(RollerForm)                          // a dialog over the roller
  | pack(PackForm)                                // another dialog
  | page(title: Text, lines: Frozen<List<Text>>)  // text to read, such as the report

pub data App {
  desk: Desk,
  screen: Screen = :roller,
  // Millimetres to a column of the screen, or none to show the whole roller.
  scale: Size? = none,
  // What became of the last key. The next key clears it.
  notice: Text = "",
  // Why the last save failed, if it did.
  save_error: Text? = none,
}

pub fn App.new(take layout: Layout) -> App { App { desk: Desk.new(layout) } }

pub fn App.show_roller(edit self) { @screen = :roller }

pub fn App.visit_problem(edit self) {
  index = @desk.visit_problem()
  problems = @desk.survey.problems
  @notice = "{index + 1} of {problems.size}: {report.describe(@desk.layout.value, problems[index])}"
}

pub fn App.fill_packs(edit self) {
  added = @desk.fill_packs().with_noun("piece", "pieces")
  packs = @desk.survey.packs else panic("it was filled with packs")
  @notice = "Added {added}, making {packs.whole.with_noun("pack", "packs")} per turn."
}

// If every piece is spare, this asks first.
pub fn App.trim(edit self) {
  removed = @desk.trim() catch :all_spare {
    @screen = :removing(:all_as_spares)
    return
  }

  @announce_trim(removed)
}

fn App.announce_trim(edit self, count: Size) {
  removed = count.with_noun("spare piece", "spare pieces")
  packs = @desk.survey.packs else panic("it was trimmed to packs")
  @notice = "Removed {removed}, leaving {packs.whole.with_noun("pack", "packs")} per turn."
}

pub fn App.ask_to_clear(edit self) {
  if @desk.layout.pieces.is_empty() { fail desk.Miss.no_pieces }
  @screen = :removing(:all_pieces)
}

pub fn App.ask_to_delete_shape(edit self) {
  @desk.layout.check_removable(@desk.chosen) catch refusal {
    @desk.put_down()  // as when any other change to the shapes is refused
    fail refusal
  }

  @screen = :removing(:chosen_shape)
}

pub fn App.remove(edit self, removal: Removal) {
  match removal {
    :all_pieces => @desk.clear()
    :all_as_spares => {
      count = @desk.layout.pieces.size
      @desk.clear()
      @announce_trim(count)
    }
    :chosen_shape => @desk.remove_chosen_shape() catch _ { panic("it was checked before asking") }
  }

  @show_roller()
}

pub fn App.open_report(edit self) {
  @screen = :page("Report", Frozen.of(report.lines(@desk.layout.value, @desk.survey.value)))
}

pub fn App.open_settings(edit self) { @screen = :settings(RollerForm.of(@desk.layout.roller)) }

// The dialog stays open if the settings are refused.
pub fn App.apply_settings(edit self, form: RollerForm) {
  @desk.set_roller(form.roller()) catch e {
    @notice = match e {
      roller_form.OutOfRange(bad) => "{bad.field.title}: use {bad.field.least} to {bad.field.most}."
      layout.Refusal(refusal) => "{refusal.message}"
    }

    return
  }

  @show_roller()
}

pub fn App.open_pack(edit self) { @screen = :pack(PackForm.of(@desk.layout.pack)) }

// The dialog stays open if a number is refused.
pub fn App.apply_pack(edit self, form: PackForm) {
  pack = form.pack() catch bad {
    @notice = "{@desk.layout.shapes[bad.shape].name}: use 0 to {layout.max_per_pack}."
    return
  }

  @desk.set_pack(pack)
  @show_roller()
}

pub fn App.draw_new_shape(edit self) {
  @screen = :drawing(Drawing { draft: Draft.blank(@desk.layout.value) })
}

pub fn App.redraw_chosen_shape(edit self) {
  @screen = :drawing(Drawing { draft: Draft.of(@desk.layout.value, @desk.chosen) })
}

// The drawing stays open if its shape is refused.
pub fn App.keep(edit self, drawn: Draft) {
  @desk.keep_shape(drawn.replaces, drawn.shape()) catch e {
    @notice = match e {
      stamp.PictureError(problem) => "The shape {problem.message}."
      shape.ShapeError(problem) => "The shape {problem.message}."
      layout.Refusal(refusal) => "{refusal.message}"
    }

    return
  }

  @show_roller()
}
