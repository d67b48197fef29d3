// Draws one explanation of a doubtful stretch, or a trial's present alignment: beats above, taps
// below, and a line for each pair.
import extra/tui { Frame, Style }
import ./cursor { Cursor }
import ./fates { EventKind, Fate }
import ./pairing { Pair, Span, Stretch }
import ./recording { Recording, Time }
import ./trial { Trial }

const number_row = 0
const beat_row = 1
const link_row = 2
const tap_row = 3
const error_row = 4  // An error that doesn't fit here goes on the row below.
pub const rows = 6

// The trial view points at the picked tap from just below it, which moves the errors down a row.
const pick_row = error_row
pub const alignment_rows = rows + 1

const margin = 6
const columns_per_beat = 7
const context_beats = 2
const close_up_beats = 3

const muted = Style { dim: true }
const cursor_style = Style { color: :cyan, bold: true }
const pick_style = Style { color: :magenta, bold: true }

// The beats that can be scrolled through, and how many of them are shown at once.
pub type Scroller { beats: Span, shown: Size }

pub fn Scroller.new(
  recording: Recording,
  stretch: Stretch,
  columns: Int,
  is_zoomed: Bool,
) -> Scroller {
  start = max(stretch.beats.start - context_beats, 0)
  end = min(stretch.beats.end + context_beats, recording.beats.size)
  room = if is_zoomed {
    close_up_beats
  } else {
    max((columns - margin) / columns_per_beat, close_up_beats)
  }

  Scroller { beats: Span { start, end }, shown: min(room, end - start) }
}

pub fn Scroller.last_offset(self) -> Size { @beats.size() - @shown }

pub fn Scroller.visible(self, offset: Size) -> Span {
  start = @beats.start + min(offset, @last_offset())
  Span { start, end: start + @shown }
}

pub fn Scroller.around(self, beat: Size) -> Span {
  @visible(max(beat - @beats.start - @shown / 2, 0))
}

// Time runs evenly across the columns, from `room_before` microseconds before the `first` beat.
type Axis { first: read Time, room_before: Int, length: Int, columns: Int }

fn Axis.new(beats: [Time], visible: Span, columns: Int) -> Axis {
  (first, last) = (visible.start, visible.end - 1)
  room_before = room_beyond(beats, first, -1)
  room_after = room_beyond(beats, last, 1)
  length = room_before + beats[last].since(beats[first]) + room_after
  Axis { first: beats[first], room_before, length, columns }
}

// How far the axis runs past its outermost beat on this side. That's as far as the beat's tap can
// be, but only halfway to the next beat, so that just the visible beats are drawn.
fn room_beyond(beats: [Time], outermost: Size, side: Int) -> Int {
  inside = beats[outermost].since(beats[outermost - side]).abs()
  hidden = beats.get(outermost + side) else return inside
  min(inside * 3 / 2, hidden.since(beats[outermost]).abs() / 2)
}

// A time that's out of sight is put just beyond the edge, so that its line runs off that side.
fn Axis.column(self, time: Time) -> Int {
  share = F64(time.since(@first) + @room_before) / F64(@length)
  margin + (share * F64(@columns)).floor().to_int_clamped(-1, @columns)
}

fn Axis.shows(self, time: Time) -> Bool { margin <= @column(time) < margin + @columns }

// How the stretch would be paired.
pub data Explanation { stretch: Stretch, pairs: [Pair], style: Style }

pub fn draw(
  edit frame: Frame,
  trial: Trial,
  explanation: Explanation,
  visible: Span,
  errors_at: Int = error_row,
) {
  if frame.columns <= margin { return }
  recording = trial.recording
  axis = Axis.new(recording.beats, visible, frame.columns - margin)
  pairs = pairs_near(trial, explanation, visible).filter(pair => {
    axis.shows(recording.beats[pair.beat]) or axis.shows(recording.taps[pair.tap])
  })

  for pair in pairs {
    ends = (axis.column(recording.beats[pair.beat]), axis.column(recording.taps[pair.tap]))
    is_disputed = explanation.stretch.has(pair)
    frame.put(
      min(ends.0, ends.1),
      link_row,
      link(ends.1 - ends.0, is_disputed),
      explanation.style_of(pair),
    )
  }

  draw_events(edit frame, axis, beat_row, recording.beats, beat => {
    mark(trial, explanation, pairs, :beat, beat)
  })

  draw_events(edit frame, axis, tap_row, recording.taps, tap => {
    mark(trial, explanation, pairs, :tap, tap)
  })

  draw_numbers(edit frame, [number_row], beat_numbers(axis, recording, explanation, visible))
  draw_numbers(
    edit frame,
    [errors_at, errors_at + 1],
    error_numbers(axis, recording, explanation, pairs),
  )
  frame.put(0, beat_row, "beat", muted)
  frame.put(0, tap_row, "tap", muted)
  frame.put(0, errors_at, "ms", muted)
}

// The cursor's beat and its tap stand out as a doubtful stretch would.
pub fn draw_alignment(edit frame: Frame, trial: Trial, at: Cursor, visible: Span) {
  if frame.columns <= margin { return }
  taps = trial.pair_at(at.beat).map(pair => Span.only(pair.tap)) else Span { start: 0, end: 0 }
  stretch = Stretch { taps, beats: Span.only(at.beat) }
  doubtful = trial.doubts.flat_map(doubt => doubt.best)
  present = Explanation { stretch, pairs: doubtful, style: cursor_style }
  draw(edit frame, trial, present, visible, errors_at: pick_row + 1)

  picked = at.pick(trial) else return
  axis = Axis.new(trial.recording.beats, visible, frame.columns - margin)
  frame.put(axis.column(trial.recording.taps[picked.tap]), pick_row, "▲", pick_style)
}

// This is the row above the alignment, which also has a line over the marked beats.
pub fn draw_cursor(edit frame: Frame, recording: Recording, at: Cursor, visible: Span) {
  if frame.columns <= margin { return }
  axis = Axis.new(recording.beats, visible, frame.columns - margin)
  if at.mark is not none {
    Span { start, end } = at.range()
    (from, to) =
      (axis.column(recording.beats[start]) - 1, axis.column(recording.beats[end - 1]) + 1)
    frame.put(from, 0, "═".repeat(to - from + 1), cursor_style)
  }

  frame.put(axis.column(recording.beats[at.beat]), 0, "▼", cursor_style)
}

// Shows which part of the whole trial is on the screen.
pub fn draw_overview(edit frame: Frame, trial: Trial, visible: Span) {
  count = trial.recording.beats.size
  start = visible.start * frame.columns / count
  end = (visible.end * frame.columns).ceil_div(count)
  frame.put(0, 0, "─".repeat(frame.columns), muted)
  frame.put(start, 0, "━".repeat(end - start), Style { bold: true })
}

fn Explanation.style_of(self, pair: Pair) -> Style {
  if @stretch.has(pair) { @style } else { muted }
}

// The explanation's pairs and the settled ones around it, as far as they might be in sight.
fn pairs_near(trial: Trial, explanation: Explanation, visible: Span) -> List<Pair> {
  near = Span { start: max(visible.start - 1, 0), end: visible.end + 1 }
  settled = trial.pairs.filter(pair => {
    near.has(pair.beat) and not trial.doubts.any(doubt => doubt.stretch.has(pair))
  })

  (settled + explanation.pairs.filter(pair => near.has(pair.beat))).sorted_by(pair => pair.tap)
}

// The line from a beat down to a tap that's `shift` columns to its right.
fn link(shift: Int, is_heavy: Bool) -> Text {
  if shift == 0 {
    return if is_heavy { "┃" } else { "│" }
  }

  line = (if is_heavy { "━" } else { "─" }).repeat(shift.abs() - 1)
  match (shift > 0, is_heavy) {
    (true, true) => "┗{line}┓"
    (true, false) => "╰{line}╮"
    (false, true) => "┏{line}┛"
    (false, false) => "╭{line}╯"
  }
}

pub const legend = "● paired  ○ left out  × excluded  ? also in doubt  2 two at once"
pub const alignment_legend = "● paired  ○ left out  × excluded  ? doubtful  2 two at once"

table dot(fate: Fate) -> Str {
  :paired               => "●"
  :unpaired             => "○"
  :excluded or :lead_in => "×"
}

// `pairs` are those that are drawn.
fn mark(
  trial: Trial,
  explanation: Explanation,
  pairs: [Pair],
  kind: EventKind,
  at: Size,
) -> tui.Run {
  is_paired = pairs.any(pair => kind.in_pair(pair) == at)
  text = dot(fates.of_one(trial, kind, at, is_paired))
  if kind.in_stretch(explanation.stretch).has(at) {
    return tui.Run { text, style: explanation.style }
  }

  is_in_doubt = trial.doubts.any(doubt => kind.in_stretch(doubt.stretch).has(at))
  tui.Run { text: if is_in_doubt { "?" } else { text } }
}

// Events that share a column are drawn as their count, so that none hides another.
fn draw_events(
  edit frame: Frame,
  axis: Axis,
  row: Int,
  times: [Time],
  mark_of: fn(Size) -> tui.Run,
) {
  frame.put(margin, row, "┈".repeat(axis.columns), muted)
  var counts = List.filled(frame.columns, 0)
  for at, time in times {
    if not axis.shows(time) { continue }
    column = axis.column(time)
    counts[column] += 1
    single = mark_of(at)
    text = match counts[column] {
      1 => single.text
      2..=9 => "{counts[column]}"
      else => "+"
    }

    frame.put(column, row, text, single.style)
  }
}

// `leeway` is how many columns it may move to the right, if there's no other room for it.
data Number { text: Text, center: Int, style: Style, is_disputed: Bool, leeway: Size = 0 }

fn beat_numbers(
  axis: Axis,
  recording: Recording,
  explanation: Explanation,
  visible: Span,
) -> List<Number> {
  List.filled_by(visible.size(), at => {
    beat = visible.start + at
    Number {
      text: "{beat + 1}",
      center: axis.column(recording.beats[beat]),
      style: muted,
      is_disputed: explanation.stretch.beats.has(beat),
    }
  })
}

fn error_numbers(
  axis: Axis,
  recording: Recording,
  explanation: Explanation,
  pairs: [Pair],
) -> List<Number> {
  pairs.filter(pair => axis.shows(recording.taps[pair.tap])).map(pair => {
    Number {
      text: error_text(recording, pair),
      center: axis.column(recording.taps[pair.tap]),
      style: explanation.style_of(pair),
      is_disputed: explanation.stretch.has(pair),
      leeway: if explanation.stretch.has(pair) { columns_per_beat } else { 0 },
    }
  })
}

pub fn error_text(recording: Recording, pair: Pair) -> Text {
  error = recording.error(pair).to_int(:half_even)
  if error > 0 { "+{error}" } else { "{error}" }
}

// A number is drawn whole or not at all, since part of one would read as another. Each goes on the
// first of the lines that has room for it, and the disputed ones choose first.
fn draw_numbers(edit frame: Frame, lines: [Int], numbers: [Number]) {
  var waiting = numbers.sorted_by(number => not number.is_disputed)
  for line in lines {
    var taken = List<(Int, Int)>()
    for number in replace(edit waiting, []) {
      width = number.text.size
      leeway = if line == lines.last() { number.leeway } else { 0 }
      wanted = max(number.center - width / 2, margin)
      starts = List.filled_by(leeway + 1, shift => min(wanted + shift, frame.columns - width))
      free = starts.first_where(at => taken.all(((from, to)) => to < at or at + width < from))
      if free is some(start) {
        frame.put(start, line, number.text, number.style)
        taken.push((start, start + width))
      } else {
        waiting.push(number)
      }
    }
  }
}
