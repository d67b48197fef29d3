import ./decision { Decision }
import ./export
import ./keyboard { left, press, right }
import ./pairing { Pair, Stretch }
import ./review { Change, Review }
import ./samples { to_metronome, tuples }

fn two_questions() -> App { App.new(Review.new([samples.double_taps()], [])) }

test "both timelines, the legend and every key fit in the smallest window" {
  var state = two_questions()
  screen = press(edit state, "")
  expect screen.contains("Question 1: beat 3 of trial 1")
  expect screen.contains("B: 1 pair, leaving out 1 tap and 0 beats")
  expect screen.contains("-75") and screen.contains("+85") and screen.contains(timeline.legend)
  expect screen.contains("quit") and not screen.contains("…")
}

test "a, b and x each settle the stretch, and go on to the next" {
  (key, tap) = each(("a", 2), ("b", 3), ("x", 4))
  var state = two_questions()
  screen = press(edit state, key)
  expect screen.contains("1 open, 1 decided") and screen.contains("Question 1: beat 5")
  expect state.review.trials[0].pairs[2].tap == tap
}

test "a question that's passed over comes back, and undo returns to its stretch" {
  var state = two_questions()
  expect press(edit state, each("n", "p")).contains("Question 2: beat 5")
  expect press(edit state, "a").contains("Question 1: beat 3")
  expect press(edit state, "x").contains("No stretch is left")
  expect press(edit state, "uu").contains("Question 2: beat 5")
  expect press(edit state, "u").contains("There's nothing to undo.")
}

test "a long stretch scrolls, and stops at its ends" {
  var state = App.new(Review.new([to_metronome(20, List.filled_by(19, at => at * 500 + 240))], []))
  start = press(edit state, "")
  expect start.contains("more →") and not start.contains("← more")
  end = press(edit state, right.repeat(30))
  expect end.contains("← more") and not end.contains("more →")
  expect press(edit state, left.repeat(10)) == start
}

test "zooming separates a bounce from its tap" {
  var state = App.new(Review.new([to_metronome(6, [0, 500, 1000, 1670, 1690, 2000, 2500])], []))
  expect press(edit state, "").contains("┈2┈")
  expect press(edit state, "z").contains("┈●○┈")
}

test "no answer is taken unless both timelines can be seen" (columns: u8, rows: u8) {
  var state = two_questions()
  _ = press(edit state, "a", (columns, rows % 40))
  expect state.review.changes.is_empty() == (columns < 80 or rows % 40 < 22)
}

test "a key keeps the error that's drawn under its letter" {
  (key, title) = each(("a", "A: "), ("b", "B: "))
  var state = two_questions()
  lines = press(edit state, "").lines()
  top = lines.find_where(line => line.contains(title)) else panic("both timelines are drawn")
  errors = lines[top..].first_where(line => line.contains("ms ")) else panic("each has errors")
  _ = press(edit state, key)
  trial = state.review.trials[0]
  expect errors.contains("{trial.recording.error(trial.pairs[2]).to_int(:half_even)}")
  expect trial.pairs[2].beat == 2
}

test "a large export's notice, with its warning, fits in the smallest window in both views" {
  // Every other beat has a tap, a bounce and a stray.
  taps = List.filled_by(2000, at => at * 1000).flat_map(beat => [beat, beat + 20, beat + 250])
  first = Stretch { taps: Span { start: 0, end: 6 }, beats: Span { start: 0, end: 4 } }
  pairs: List<Pair> = [Pair { tap: 0, beat: 0 }, Pair { tap: 3, beat: 2 }]
  chosen = Change { trial: 0, decision: Decision { stretch: first, verdict: :chosen(pairs) } }
  var state = App.new(Review.new([to_metronome(4000, taps)], [chosen], lead_in_beats: 1000))
  _ = press(edit state, each("", "t"))

  state.notice.text = export.summary(state.review.value)
  screen = press(edit state, "")
  expect state.notice.text.size > 3 * 80 and state.notice.text.contains("2 kept pairs use")
  expect screen.words().list().join(" ").contains(state.notice.text)
  expect screen.contains("q quit") and not screen.contains("…")
}
