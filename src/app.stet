// The state of the interface, and what the researcher can do to it.
import ./cursor { Cursor }
import ./decision { Decision, Verdict }
import ./loose_ends
import ./review { Change, Question, Review }

pub table Choice | done: Str {
  best           | "Chose A for"
  rival          | "Chose B for"
  exclude        | "Excluded"
}

pub data Notice { text: Text = "", is_problem: Bool = false }

// The review is frozen because the state is copied for every key. There's a cursor only in the
// trial view, and the fields above it keep the researcher's place in the questions meanwhile.
pub data App {
  review: Frozen<Review>,
  position: Size = 0,
  scroll: Size = 0,
  is_zoomed: Bool = false,
  cursor: Cursor? = none,
  notice: Notice = Notice {},
}

pub fn App.new(take review: Review) -> App { App { review: Frozen.of(review) } }

pub fn App.question(self) -> Question? { @review.value.question(@position) }

// The queue is a circle, so that a question that was passed over comes back.
pub fn App.go_to(edit self, position: Int) {
  count = @review.value.open_count()
  self = App { review: @review, position: if count == 0 { 0 } else { position.floor_mod(count) } }
}

// A close-up at the very start would show mostly context, so it moves one beat in.
pub fn App.toggle_zoom(edit self) {
  @is_zoomed = not @is_zoomed
  if @is_zoomed { @scroll = max(@scroll, 1) }
}

pub fn App.switch_view(edit self) {
  if @cursor is not none {
    @look_at(none)
  } else if @question() is some(asked) {
    @look_at(Cursor { trial: asked.trial, beat: asked.doubt.stretch.beats.start })
  } else {
    @look_at(Cursor { trial: @review.value.trial_at(0), beat: 0 })
  }
}

pub fn App.look_at(edit self, at: Cursor?) { (@cursor, @notice) = (at, Notice {}) }

pub fn App.find_next(edit self) {
  var at = @cursor else return
  (trial, beat) = loose_ends.next(@review.value, at.trial, at.beat) else return @report_problem(
    "There's nothing to find: no undecided beat is skipped or has a stray tap."
  )

  at.go_to(trial, beat)
  @look_at(at)
}

pub fn App.answer(edit self, choice: Choice) {
  // It adds one answer, which is this choice about the question on the screen.
  claim if (old self).question() is some(asked) {
    @review.changes.last() is some(given)
      and @review.changes == (old self).review.changes + [given]
      and is_answer_to(asked, choice, given)
  } else {
    identical(self, old self)
  }

  question = @question() else return
  doubt = question.doubt
  verdict: Verdict = match choice {
    :best => :chosen(doubt.best)
    :rival => :chosen(doubt.rival)
    :exclude => :excluded
  }

  answer = Change { trial: question.trial, decision: Decision { stretch: doubt.stretch, verdict } }
  var next = @review.value
  next.apply(answer) catch _ { panic("a doubt lies between the decisions") }
  @move_on(next, answer)
  @notice.text = "{choice.done} {place(question)}."
}

spec fn is_answer_to(asked: Question, choice: Choice, given: Change) -> Bool {
  given.trial == asked.trial
    and not given.is_reopening
    and given.decision.stretch == asked.doubt.stretch
    and match given.decision.verdict {
      :excluded => choice is :exclude
      :chosen(pairs) => (choice is :best and pairs == asked.doubt.best)
        or (choice is :rival and pairs == asked.doubt.rival)
    }
}

pub fn App.undo(edit self) {
  claim @review.changes == (old self).review.changes[..max((old self).review.changes.size - 1, 0)]

  var next = @review.value
  undone = next.undo() else return @report_problem("There's nothing to undo.")
  @move_on(next, undone)
  if edit @cursor is some(at) { at.go_to(undone.trial, undone.decision.stretch.beats.start) }
  @notice.text = "Took back the last decision."
}

fn App.move_on(edit self, take next: Review, changed: Change) {
  (at, asked) = (@cursor, @question())
  @review = Frozen.of(next)
  if at is none {
    return @go_to(@review.value.position_of(changed.trial, changed.decision.stretch.beats.start))
  }

  // The question that was left may have moved in the queue.
  position =
    asked.map(left => @review.value.position_of(left.trial, left.doubt.stretch.beats.start))
  @go_to(position else 0)
  @cursor = at
}

pub fn App.report_problem(edit self, text: Str) { @notice = Notice { text, is_problem: true } }

// Such as "beats 4 to 9 of trial 2".
pub fn place(question: Question) -> Text {
  beats = question.doubt.stretch.beats
  first = beats.start + 1
  range = if first == beats.end { "beat {first}" } else { "beats {first} to {beats.end}" }
  "{range} of trial {question.alias}"
}
