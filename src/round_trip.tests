// Follows generated times from the lab's file, through a review, to the exported tables. What's
// expected is worked out from the numbers that went into the file, and not from what was read.
import csv
import random { Rng }
import ./app { App, Choice }
import ./cursor { Cursor, Tool }
import ./export
import ./review { Review }
import ./study { Study }
import ./trial { Trial }

// The file's rows are sorted by `rank`, which is random.
data Event { nanos: Int, written: Text, rank: u64 }

// The beats and the taps are in order of time.
data Original { label: List<Text>, beats: List<Event>, taps: List<Event> }

// Rounds to the nearest, and a tie to the even one.
fn Event.micros(self) -> Int {
  (below, rest) = (@nanos.floor_div(1000), @nanos.floor_mod(1000))
  if rest > 500 or (rest == 500 and below % 2 != 0) { below + 1 } else { below }
}

fn with_places(units: Int, places: Size) -> Text {
  scale = 10.pow(places)
  "{if units < 0 { "-" } else { "" }}{units.abs() / scale}.{(units.abs() % scale).zero_pad(places)}"
}

fn event_at(edit rng: Rng, nanos: Int) -> Event {
  plain = with_places(nanos, 6)
  written = match rng.below(5) {
    0 => plain.trim_suffix("000").trim_suffix(".000")
    1 => "{nanos}e-6"
    2 => "{with_places(nanos, 9)}E+03"
    3 if nanos >= 0 => "+00{plain}0000000000"
    else => plain
  }

  Event { nanos, written, rank: rng.next() }
}

fn original(edit rng: Rng, take label: List<Text>) -> Original {
  // The clock starts near zero, in 1970, or close to either limit.
  start =
    [-2000, 1_800_000_000_000, -3_999_999_999_000, 3_999_999_990_000][rng.below(4)] * 1_000_000
  tick = [1, 100, 1000, 1_000_000][rng.below(4)]
  ticks_per_ms = 1_000_000 / tick
  var now = start, beats = List<Event>(), taps = List<Int>()
  for _ in 0..rng.between(2, 12) {
    now += rng.between(200 * ticks_per_ms, 700 * ticks_per_ms) * tick
    beats.push(event_at(edit rng, now))
    for _ in 0..rng.below(3) {
      tap = now + rng.between(-200 * ticks_per_ms, 200 * ticks_per_ms) * tick
      taps.push_unique(tap)
      if rng.chance(0.1) { taps.push_unique(tap + tick) }
    }
  }

  // Taps in the same microsecond keep the order of their rows.
  in_order = taps.map(tap => event_at(edit rng, tap)).sorted_by(tap => (tap.micros(), tap.rank))
  Original { label, beats, taps: in_order }
}

fn lab_file(originals: [Original]) -> Text {
  var rows = List<(u64, List<Text>)>()
  for one in originals {
    rows.append(one.beats.map(beat => (beat.rank, one.label + ["beat", beat.written])))
    rows.append(one.taps.map(tap => (tap.rank, one.label + ["tap", " {tap.written} "])))
  }

  var writer = csv.Writer.for_programs(',')
  writer.write_row(["participant", "trial", "condition", "event", "time_ms"])
  for (_, row) in rows.sorted() { writer.write_row(row) }
  writer.take_text()
}

fn error_rows(one: Original, reviewed: Trial) -> List<List<Text>> {
  reviewed.pairs.map(pair => {
    (beat, tap) = (one.beats[pair.beat], one.taps[pair.tap])
    was_chosen = reviewed.decisions.any(made => made.pairs().has(pair))
    one.label + [
      "{pair.beat + 1}",
      "{pair.tap + 1}",
      beat.written,
      tap.written,
      with_places(tap.micros() - beat.micros(), 3),
      if was_chosen { "researcher" } else { "program" },
    ]
  })
}

fn is_bounce(one: Original, tap: Size) -> Bool {
  earlier = one.taps.get(tap - 1) else return false
  time = one.taps[tap].micros()
  end = one.beats.count(beat => beat.micros() <= time).clamp(1, one.beats.size - 1)
  2 * (time - earlier.micros())
    < min(300_000, one.beats[end].micros() - one.beats[end - 1].micros())
}

fn is_lead_in_tap(one: Original, tap: Size, lead_in: Size) -> Bool {
  distances = one.beats.map(beat => (beat.micros() - one.taps[tap].micros()).abs())
  distances.first_items(lead_in).min() == distances.min()
}

fn count_row(one: Original, reviewed: Trial, lead_in: Size) -> List<Text> {
  decided = reviewed.decisions.map(made => made.stretch)
  lead_in_beats = List.filled_by(one.beats.size, beat => beat).count(beat => {
    beat < lead_in and not decided.any(stretch => stretch.beats.has(beat))
  })

  lead_in_taps = List.filled_by(one.taps.size, tap => Size(tap)).filter(tap => {
    is_lead_in_tap(one, tap, lead_in) and not decided.any(stretch => stretch.taps.has(tap))
  })

  excluded = reviewed.decisions.filter(made => made.verdict is :excluded).map(made => made.stretch)
  excluded_beats = excluded.sum(stretch => stretch.beats.size())
  unpaired = List.filled_by(one.taps.size, tap => Size(tap)).filter(tap => {
    not reviewed.pairs.any(pair => pair.tap == tap)
      and not excluded.any(stretch => stretch.taps.has(tap))
      and not lead_in_taps.has(tap)
  })

  row = one.label
    + [
      one.beats.size,
      one.taps.size,
      reviewed.pairs.size,
      one.beats.size - reviewed.pairs.size - excluded_beats - lead_in_beats,
      excluded_beats,
      unpaired.count(tap => is_bounce(one, tap)),
      unpaired.count(tap => not is_bounce(one, tap)),
      excluded.sum(stretch => stretch.taps.size()),
      excluded.size,
    ].map(count => "{count}")

  if lead_in == 0 { row } else { row + ["{lead_in_beats}", "{lead_in_taps.size}"] }
}

fn correct_at_random(edit rng: Rng, edit state: App) {
  for _ in 0..12 {
    trial = rng.below(state.review.trials.size)
    shown = state.review.trials[trial]
    var at = Cursor { trial, beat: rng.below(shown.recording.beats.size) }
    at.move_pick(shown.value, rng.below(3) - 1)
    if rng.chance(0.3) { at.mark = rng.below(shown.recording.beats.size) }
    state.look_at(at)
    if rng.chance(0.2) { _ = state.reopen() } else { _ = state.correct(Tool.all[rng.below(3)]) }
  }
}

test "the tables have the times as they were written, with the right errors and counts" (
  seed: u64,
) {
  (is_corrected, has_lead_in) = (each(false, true), each(false, true))
  var rng = random.new(seed)
  originals = [
    original(edit rng, ["Lee, \"Zoë\"", "01", "=fast"]),
    original(edit rng, ["Lee, \"Zoë\"", "01", "two\nlines"]),
    original(edit rng, ["Lee, \"Zoë\"", "1", "=fast"]),
    original(edit rng, ["", "01", "=fast"]),
  ]

  experiment = Study.read(lab_file(originals))
  var state = App.new(Review.new(experiment.recordings, []))
  if is_corrected { correct_at_random(edit rng, edit state) }

  // The lead-in comes with a second session, so it may cover some of the corrections.
  lead_in = if has_lead_in { 1 + rng.below(6) } else { 0 }
  if has_lead_in {
    state = App.new(Review.new(experiment.recordings, state.review.changes, lead_in))
  }

  while state.question() is not none {
    if rng.chance(0.2) { _ = state.undo() } else { _ = state.answer(Choice.all[rng.below(3)]) }
  }

  var errors = List<List<Text>>(), counts = List<List<Text>>(), lead_in_pairs = 0
  for at, one in originals.sorted_by(
    one => (one.beats + one.taps).map(event => event.rank).sorted()
  ) {
    errors.append(error_rows(one, state.review.trials[at].value))
    counts.push(count_row(one, state.review.trials[at].value, lead_in))
    lead_in_pairs += state.review.trials[at].pairs.count(pair => {
      pair.beat < lead_in or is_lead_in_tap(one, pair.tap, lead_in)
    })
  }

  tables = export.tables(experiment, state.review.value)
  expect csv.rows(tables.errors, ',')[1..] == errors
  expect csv.rows(tables.left_out, ',')[1..] == counts

  // The screen shows the totals of these columns, and then of any pairs that use the lead-in.
  header = csv.rows(tables.left_out, ',')[0]
  last_names = if has_lead_in { "lead_in_beats lead_in_taps" } else { "" }
  var totals =
    "pairs skipped_beats excluded_beats bounces stray_taps excluded_taps {last_names}".words()
      .map(name => {
        column = header.find(name) else panic("that's a column")
        counts.sum(row => row[column].to_int() else panic("that's a count"))
      })

  if lead_in_pairs > 0 { totals.push(lead_in_pairs) }
  expect export.summary(state.review.value).words().filter_map(word => word.to_int()) == totals
}
