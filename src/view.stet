// What the screen shows, and what each key does.
import extra/term_ui as ui
import extra/tui { Style }
import ./app { App, Choice, Request, place }
import ./review { Question }
import ./timeline { Explanation, Scroller }
import ./trial { Trial }
import ./trial_view
import ./pairing { Span }

// Below this size the two timelines can't both be seen, so no answer is taken.
const least_columns = 80
const least_rows = 22

const muted = Style { dim: true }
const best_style = Style { color: :cyan, bold: true }
const rival_style = Style { color: :magenta, bold: true }

const done_text = """
  No stretch is left to review.

  Press t to look through the trials, and correct them by hand.
  Press e to export the timing errors, with a count of everything left out.
  The export names the conditions, so undo anything that you regret first.
  """

pub fn show(edit state: App) -> Request? {
  // Only the caller may change the review, since a change has to be saved first.
  claim identical(state.review, old state.review)

  var request: Request? = none
  ui.with_size((columns, rows) => {
    if columns < least_columns or rows < least_rows {
      ui.text("Make the window at least {least_columns} columns by {least_rows} rows.")
    } else {
      request = whole_screen(edit state, columns)
    }

    if ui.is_pressed(:char('q'), help: "quit") { ui.quit() }
    ui.key_help()
  })

  request
}

fn whole_screen(edit state: App, columns: Int) -> Request? {
  var request: Request? = none
  is_in_trial = state.cursor is not none
  ui.row(() => {
    ui.label("Which Beat Was That", style: Style { bold: true })
    ui.spacer()

    // A question's row of keys has no room for this one.
    if not is_in_trial { ui.label("t trial view", style: muted) }
    ui.spacer()
    ui.label("{state.review.value.open_count()} open, {state.review.value.decided_count()} decided")
  })

  if state.cursor is some(at) {
    request = trial_view.show(edit state, at, columns)
  } else if state.question() is some(question) {
    compare(edit state, question, columns)
    if answer_keys(edit state) is some(choice) { request = :answer(choice) }
  } else {
    ui.panel("Done", padding: (2, 1), () => ui.text(done_text))
  }

  ui.spacer()
  ui.text(state.notice.text, style: Style {
    color: if state.notice.is_problem { :red } else { :green },
  })

  if is_in_trial { trial_view.list_keys() }
  if ui.is_pressed(:char('u'), help: "undo") { request = :undo }
  export_help = if is_in_trial or state.review.value.open_count() == 0 { "export" } else { "" }
  if ui.is_pressed(:char('e'), help: export_help) { request = :export }
  if ui.is_pressed(:char('t'), help: if is_in_trial { "questions" } else { "" }) {
    state.switch_view()
  }

  request
}

fn answer_keys(edit state: App) -> Choice? {
  var choice: Choice? = none
  if ui.is_pressed(:char('a'), help: "choose A") { choice = :best }
  if ui.is_pressed(:char('b'), help: "choose B") { choice = :rival }
  if ui.is_pressed(:char('x'), help: "exclude") { choice = :exclude }
  if ui.is_pressed(:char('n'), help: "next") { state.go_to(state.position + 1) }
  if ui.is_pressed(:char('p'), help: "back") { state.go_to(state.position - 1) }
  if ui.is_pressed(:char('z'), help: "zoom") { state.toggle_zoom() }
  choice
}

fn compare(edit state: App, question: Question, columns: Int) {
  trial = state.review.trials[question.trial]
  doubt = question.doubt
  scroller = Scroller.new(trial.recording, doubt.stretch, columns - 2, state.is_zoomed)
  offset = min(state.scroll, scroller.last_offset())
  if ui.is_pressed(:left) { state.scroll = max(offset - 1, 0) }
  if ui.is_pressed(:right) { state.scroll = min(offset + 1, scroller.last_offset()) }

  visible = scroller.visible(offset)
  ui.row(gap: 2, () => {
    ui.label("Question {state.position + 1}: {place(question)}")
    ui.canvas(
      height: :fixed(1),
      (edit frame) => timeline.draw_overview(edit frame, trial.value, visible),
    )
  })

  option(
    "A",
    trial.value,
    Explanation { stretch: doubt.stretch, pairs: doubt.best, style: best_style },
    visible,
  )
  option(
    "B",
    trial.value,
    Explanation { stretch: doubt.stretch, pairs: doubt.rival, style: rival_style },
    visible,
  )
  ui.row(() => {
    ui.label(if offset > 0 { "← more" } else { "" }, width: :fixed(6))
    ui.label(timeline.legend, style: muted, align: :center, width: :fill)
    ui.label(if offset < scroller.last_offset() { "more →" } else { "" }, width: :fixed(6))
  })
}

fn option(letter: Str, trial: Trial, explanation: Explanation, visible: Span) {
  paired = explanation.pairs.size
  taps = (explanation.stretch.taps.size() - paired).with_noun("tap", "taps")
  beats = (explanation.stretch.beats.size() - paired).with_noun("beat", "beats")
  title = "{letter}: {paired.with_noun("pair", "pairs")}, leaving out {taps} and {beats}"
  ui.panel(title, border_style: Style { color: explanation.style.color }, () => {
    ui.canvas(
      height: :fixed(timeline.rows),
      (edit frame) => timeline.draw(edit frame, trial, explanation, visible),
    )
  })
}
