// The screen that shows one whole trial, and what its keys do.
import extra/term_ui as ui
import extra/tui { Style }
import ./app { App, Request, name_beats }
import ./cursor { Cursor }
import ./fates
import ./pairing { Pair }
import ./review { Review }
import ./timeline { Scroller }
import ./trial { Trial }

const muted = Style { dim: true }

pub fn show(edit state: App, at: Cursor, columns: Int) -> Request? {
  draw(state.review.value, at, columns)
  var next = at
  move_keys(edit next, state.review.value)
  if next != at { state.look_at(next) }
  if ui.is_pressed(:char('f')) { state.find_next() }

  var request: Request? = none
  if ui.is_pressed(:enter) { request = :correct(:pair) }
  if ui.is_pressed(:char('s')) { request = :correct(:skip) }
  if ui.is_pressed(:char('x')) { request = :correct(:exclude) }
  if ui.is_pressed(:char('r')) { request = :reopen }
  request
}

fn move_keys(edit at: Cursor, current: Review) {
  shown = current.trials[at.trial].value
  last = shown.recording.beats.size - 1
  rank = current.rank_of(at.trial)
  if ui.is_pressed(:left) { at.go_to(at.trial, max(at.beat - 1, 0)) }
  if ui.is_pressed(:right) { at.go_to(at.trial, min(at.beat + 1, last)) }
  if ui.is_pressed(:home) { at.go_to(at.trial, 0) }
  if ui.is_pressed(:end) { at.go_to(at.trial, last) }
  if ui.is_pressed(:char('n')) { at.go_to(current.trial_at(rank + 1), 0) }
  if ui.is_pressed(:char('p')) { at.go_to(current.trial_at(rank - 1), 0) }
  if ui.is_pressed(:up) { at.move_pick(shown, -1) }
  if ui.is_pressed(:down) { at.move_pick(shown, 1) }
  if ui.is_pressed(:char('m')) { at.toggle_mark() }
  if ui.is_pressed(:char('z'), help: "zoom") { at.is_zoomed = not at.is_zoomed }
}

// These are laid out by hand, since `ui.key_help` would wrap between a key and its meaning.
pub fn list_keys() {
  key_row([
    ("← →", "move"),
    ("Home End", "ends"),
    ("n p", "next or previous trial"),
    ("f", "find a skip or a stray"),
  ])
  key_row([
    ("↑ ↓", "pick a tap"),
    ("Enter", "pair"),
    ("s", "skip"),
    ("m", "mark"),
    ("x", "exclude"),
    ("r", "reopen"),
  ])
}

fn key_row(keys: [(Str, Str)]) {
  ui.row(() => {
    for (key, meaning) in keys {
      ui.label(key, style: Style { bold: true })
      ui.label(" {meaning}  ", style: muted)
    }
  })
}

fn draw(current: Review, at: Cursor, columns: Int) {
  shown = current.trials[at.trial].value
  recording = shown.recording
  visible = Scroller.new(recording, recording.whole(), columns - 2, at.is_zoomed).around(at.beat)
  ui.row(gap: 2, () => {
    ui.label("Trial {current.rank_of(at.trial) + 1} of {current.trials.size}")
    ui.canvas(height: :fixed(1), (edit frame) => timeline.draw_overview(edit frame, shown, visible))
  })

  ui.panel("Present alignment", () => {
    ui.canvas(
      height: :fixed(1),
      (edit frame) => timeline.draw_cursor(edit frame, recording, at, visible),
    )
    ui.canvas(
      height: :fixed(timeline.alignment_rows),
      (edit frame) => timeline.draw_alignment(edit frame, shown, at, visible),
    )
  })

  ui.label(timeline.alignment_legend, style: muted, align: :center)
  ui.text("▼ Beat {at.beat + 1} of {recording.beats.size}: {describe(shown, at.beat)}")
  ui.row(() => {
    picked = at.pick(shown).map(pair => "▲ Picked: {name_tap(shown, pair)}")
    ui.label(picked else "  No tap is a candidate.")
    ui.spacer()
    if at.mark is not none { ui.label("Marked: {name_beats(at.range())}") }
  })
}

fn name_tap(shown: Trial, pair: Pair) -> Text {
  "tap {pair.tap + 1}, {timeline.error_text(shown.recording, pair)} ms"
}

// Such as "tap 3, -20 ms, settled by the program".
fn describe(shown: Trial, beat: Size) -> Text {
  pair = shown.pair_at(beat)
  fate = match fates.of_one(shown, :beat, beat, is_paired: pair is not none) {
    :paired => name_tap(shown, pair else panic("it's paired"))
    :unpaired => "skipped"
    :excluded => "excluded"
    :lead_in => return "lead-in"
  }

  if shown.decision_at(beat) is not none { return "{fate}, decided" }
  if shown.doubts.any(doubt => doubt.stretch.beats.has(beat)) { return "{fate}, in doubt" }
  "{fate}, settled by the program"
}
