// Where the researcher is in the trial view, and what a correction there would apply to.
import ./correction { Correction }
import ./nearby
import ./pairing { Pair, Span }
import ./trial { Trial }

pub type Tool = pair | skip | exclude

// `trial` is its position in the study, which is never shown. `picked` is none until the researcher
// picks a tap for this beat.
pub data Cursor {
  trial: Size,
  beat: Size,
  picked: Size? = none,
  mark: Size? = none,
  is_zoomed: Bool = false,
}

pub fn Cursor.go_to(edit self, trial: Size, beat: Size) {
  if trial != @trial { @mark = none }
  if trial != @trial or beat != @beat { @picked = none }
  (@trial, @beat) = (trial, beat)
}

// The cursor's beat with its picked candidate, if it has any.
pub fn Cursor.pick(self, shown: Trial) -> Pair? {
  if @picked is some(tap) { return Pair { tap, beat: @beat } }
  if shown.pair_at(@beat) is some(own) { return own }
  Pair { tap: try nearby.nearest_candidate(shown.recording, @beat), beat: @beat }
}

pub fn Cursor.move_pick(edit self, shown: Trial, step: Int) {
  from = @pick(shown) else return
  if nearby.candidates(shown.recording, @beat).has(from.tap + step) { @picked = from.tap + step }
}

pub fn Cursor.toggle_mark(edit self) {
  @mark = if @mark is none { @beat } else { none }
}

// The beats from the mark to the cursor, or just the cursor's.
pub fn Cursor.range(self) -> Span {
  other = @mark else @beat
  Span { start: min(other, @beat), end: max(other, @beat) + 1 }
}

// This is none only if there's no candidate to pair.
pub fn Cursor.correction(self, shown: Trial, tool: Tool) -> Correction? {
  match tool {
    :pair => :pair(try @pick(shown))
    :skip => :skip(@beat)
    :exclude => :exclude(@range())
  }
}
