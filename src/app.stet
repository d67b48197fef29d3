// The state of the interface, and what the researcher can do to it.
import ./correction { Correction, Refusal }
import ./cursor { Cursor, Tool }
import ./decision { Decision, Verdict }
import ./loose_ends
import ./pairing { Span }
import ./review { Change, Question, Review }
import ./trial { Trial }

pub table Choice | done: Str {
  best           | "Chose A for"
  rival          | "Chose B for"
  exclude        | "Excluded"
}

// What a key asks for that needs the disk.
pub type Request = answer(Choice) | correct(Tool) | reopen | undo | export

// Whether an answer, a correction, a reopening or an undo changed the review.
pub type Outcome = changed | refused

pub data Notice { text: Text = "", is_problem: Bool = false }

// The review is frozen because the state is copied for every key. There's a cursor only in the
// trial view, and the fields above it keep the researcher's place in the questions meanwhile.
pub data App {
  review: Frozen<Review>,
  position: Size = 0,
  scroll: Size = 0,
  is_zoomed: Bool = false,
  cursor: Cursor? = none,
  notice: Notice = Notice {},
}

pub fn App.new(take review: Review) -> App { App { review: Frozen.of(review) } }

pub fn App.question(self) -> Question? { @review.value.question(@position) }

// The queue is a circle, so that a question that was passed over comes back.
pub fn App.go_to(edit self, position: Int) {
  count = @review.value.open_count()
  @position = if count == 0 { 0 } else { position.floor_mod(count) }
  (@scroll, @is_zoomed, @notice) = (0, false, Notice {})
}

// A close-up at the very start would show mostly context, so it moves one beat in.
pub fn App.toggle_zoom(edit self) {
  @is_zoomed = not @is_zoomed
  if @is_zoomed { @scroll = max(@scroll, 1) }
}

pub fn App.switch_view(edit self) {
  if @cursor is not none {
    @look_at(none)
  } else if @question() is some(asked) {
    @look_at(Cursor { trial: asked.trial, beat: asked.doubt.stretch.beats.start })
  } else {
    @look_at(Cursor { trial: @review.value.trial_at(0), beat: 0 })
  }
}

pub fn App.look_at(edit self, at: Cursor?) { (@cursor, @notice) = (at, Notice {}) }

pub fn App.find_next(edit self) {
  var at = @cursor else return
  (trial, beat) = loose_ends.next(@review.value, at.trial, at.beat) else return @report_problem(
    "There's nothing to find: no undecided beat is skipped or has a stray tap."
  )

  at.go_to(trial, beat)
  @look_at(at)
}

pub fn App.answer(edit self, choice: Choice) -> Outcome {
  // It adds one answer, which is this choice about the question on the screen.
  claim if (old self).question() is some(asked) {
    @review.changes.last() is some(given)
      and @review.changes == (old self).review.changes + [given]
      and is_answer_to(asked, choice, given)
  } else {
    identical(self, old self)
  }

  claim is_outcome(result, old self, self)

  question = @question() else return :refused
  doubt = question.doubt
  verdict: Verdict = match choice {
    :best => :chosen(doubt.best)
    :rival => :chosen(doubt.rival)
    :exclude => :excluded
  }

  answer = Change { trial: question.trial, decision: Decision { stretch: doubt.stretch, verdict } }
  @apply(answer, "{choice.done} {place(question)}.")
  :changed
}

spec fn is_answer_to(asked: Question, choice: Choice, given: Change) -> Bool {
  given.trial == asked.trial
    and not given.is_reopening
    and given.decision.stretch == asked.doubt.stretch
    and match given.decision.verdict {
      :excluded => choice is :exclude
      :chosen(pairs) => (choice is :best and pairs == asked.doubt.best)
        or (choice is :rival and pairs == asked.doubt.rival)
    }
}

pub fn App.correct(edit self, tool: Tool) -> Outcome {
  // It changes nothing, or else adds one decision, which is this correction at the cursor.
  claim identical(@review, (old self).review)
    or ((old self).cursor is some(was)
      and @review.changes.last() is some(made)
      and @review.changes == (old self).review.changes + [made]
      and is_correction_at(was, (old self).review.trials[was.trial].value, tool, made))
  claim if (old self).cursor is some(was) {
    before = (old self).review.trials[was.trial].value
    (@review.changes.size > (old self).review.changes.size)
      == (was.correction(before, tool) is some(asked) and correction.is_allowed(before, asked))
  }

  claim is_outcome(result, old self, self)

  at = @cursor else return :refused
  shown = @review.trials[at.trial]
  wanted = at.correction(shown.value, tool)
    else return @refuse(refusal_notice(correction.refusal_with_no_pick(shown.value, at.beat)))

  decision = correction.decision_for(shown.value, wanted) catch refusal {
    return @refuse(refusal_notice(refusal))
  }

  @apply(Change { trial: at.trial, decision }, confirmation(wanted))
  :changed
}

spec fn is_correction_at(at: Cursor, shown: Trial, tool: Tool, made: Change) -> Bool {
  made.trial == at.trial
    and not made.is_reopening
    and at.correction(shown, tool) is some(wanted)
    and correction.is_decision_for(shown.recording, wanted, made.decision)
}

fn confirmation(made: Correction) -> Text {
  match made {
    :pair(pair) => "Paired beat {pair.beat + 1} with tap {pair.tap + 1}."
    :skip(beat) => "Decided that beat {beat + 1} was skipped."
    :exclude(beats) => "Excluded {name_beats(beats)}."
  }
}

fn refusal_notice(refusal: Refusal) -> Text {
  action = if refusal is :no_candidate { "pair this beat" } else { "do that" }
  "Can't {action}: {reason_for(refusal)}."
}

fn reason_for(refusal: Refusal) -> Text {
  match refusal {
    :beat_taken(beat) => "beat {beat + 1} is already decided. Press r there to reopen it"
    :tap_taken(tap) => "tap {tap + 1} is already taken by another decision"
    :out_of_order(beats) => "it's out of order with the decision on {name_beats(beats)}"
    :no_taps => "this trial has no taps"
    :no_candidate => "no tap is near enough to be a candidate"
    :lead_in_beat(beat) => "beat {beat + 1} is in the lead-in"
    :lead_in_tap(tap) => "tap {tap + 1} is in the lead-in"
  }
}

pub fn App.reopen(edit self) -> Outcome {
  // It changes nothing, or else reopens one decision, which holds the cursor's beat.
  claim identical(@review, (old self).review)
    or ((old self).cursor is some(was)
      and @review.changes.last() is some(made)
      and @review.changes == (old self).review.changes + [made]
      and made.is_reopening
      and made.trial == was.trial
      and made.decision.stretch.beats.has(was.beat))
  claim if (old self).cursor is some(was) {
    (@review.changes.size > (old self).review.changes.size)
      == (old self).review.trials[was.trial].decisions.any(one => one.stretch.beats.has(was.beat))
  }

  claim is_outcome(result, old self, self)

  at = @cursor else return :refused
  decision = @review.trials[at.trial].value.decision_at(at.beat)
    else return @refuse("There's no decision on this beat to reopen.")

  change = Change { trial: at.trial, decision, is_reopening: true }
  @apply(change, "Reopened {name_beats(change.decision.stretch.beats)}.")
  :changed
}

pub fn App.undo(edit self) -> Outcome {
  claim @review.changes == (old self).review.changes[..max((old self).review.changes.size - 1, 0)]
  claim is_outcome(result, old self, self)

  var next = @review.value
  undone = next.undo() else return @refuse("There's nothing to undo.")
  what = if undone.is_reopening { "reopening" } else { "decision" }
  @move_on(next, undone, "Took back the last {what}.")
  if edit @cursor is some(at) { at.go_to(undone.trial, undone.decision.stretch.beats.start) }
  :changed
}

spec fn is_outcome(outcome: Outcome, before: App, after: App) -> Bool {
  match outcome {
    :changed => after.review.changes.size != before.review.changes.size
    :refused => identical(after, App { ..before, notice: after.notice })
  }
}

fn App.refuse(edit self, notice: Str) -> Outcome {
  @report_problem(notice)
  :refused
}

fn App.apply(edit self, change: Change, notice: Str) {
  var next = @review.value
  next.apply(change) catch _ {
    panic("a new decision clashes with no other, and a reopened one stands")
  }

  @move_on(next, change, notice)
}

// Shows the review as it is after a change or an undo.
fn App.move_on(edit self, take next: Review, changed: Change, notice: Str) {
  position = @position_in(next, changed)
  @review = Frozen.of(next)
  @go_to(position)
  if edit @cursor is some(at) { (at.picked, at.mark) = (none, none) }
  @notice = Notice { text: notice }
}

// The questions go on from the change. But the trial view keeps the question that it left, which
// may have moved in the queue.
fn App.position_in(self, next: Review, changed: Change) -> Size {
  if @cursor is none {
    return next.position_of(changed.trial, changed.decision.stretch.beats.start)
  }

  left = @question() else return 0
  next.position_of(left.trial, left.doubt.stretch.beats.start)
}

pub fn App.report_problem(edit self, text: Str) { @notice = Notice { text, is_problem: true } }

// Such as "beats 4 to 9 of trial 2".
pub fn place(question: Question) -> Text {
  "{name_beats(question.doubt.stretch.beats)} of trial {question.alias}"
}

pub fn name_beats(beats: Span) -> Text {
  first = beats.start + 1
  if first == beats.end { "beat {first}" } else { "beats {first} to {beats.end}" }
}
