// The comparisons with trying every pairing take these rules from the scorer, so can't check them.
import random
import ./decision { Decision }
import ./samples { in_micros }
import ./trial { Trial }

test "a tap may pair with the beat on either side, up to a whole interval away" {
  tap = each(-2..7) * 250_000 + each(-1, 0, 1)
  beats = [0, 500_000, 1_000_000]
  expect possible_pairs(in_micros(beats, [tap]), 0).map(pair => beats[pair.beat]).sorted()
    == beats.filter(beat => (tap - beat).abs() < 500_000)
}

test "beside a pause, an interval counts as one and a half times its neighbor" {
  (beat, direction) = each((1, 1), (2, -1))
  distance = each(232_500, 232_501, 749_999, 750_000)
  beats = [0, 500_000, 10_000_000, 10_500_000]
  paused = in_micros(beats, [beats[beat] + direction * distance])
  pair = Pair { tap: 0, beat }
  expect possible_pairs(paused, 0).has(pair) == (distance < 750_000)
  expect Scorer.new(paused).is_offbeat(pair) == (distance * 100 > 750_000 * 31)
}

// A short trial in which any interval may be a pause. Taps fall in every interval, and off each
// end.
fn with_pauses(seed: u64) -> Recording {
  var rng = random.new(seed), beats: List<Int> = [0], taps = List<Int>(), now = 0
  for _ in 0..rng.between(1, 7) {
    interval = rng.between(400_000, 600_000) * [1, 1, 2, 20][rng.below(4)]
    for beat in [now, now + interval] {
      if rng.chance(0.7) { taps.push(beat + rng.between(-interval / 2, interval / 2)) }
    }

    now += interval
    beats.push(now)
  }

  in_micros(beats, taps)
}

// The interval that a tap falls in, or the nearest one, cut to 1.5 times each that's next to it.
fn slow_capped_interval(recording: Recording, tap: Size) -> Int {
  beats = recording.timing().beats
  intervals = List.filled_by(beats.size - 1, at => beats[at + 1] - beats[at])
  own = beats[1..intervals.size].count(beat => beat <= recording.taps[tap].micros)
  var capped = intervals[own]
  for at, other in intervals {
    if (at - own).abs() == 1 { capped = min(capped, other * 3 / 2) }
  }

  capped
}

test "wherever the pauses lie, the program settles no tap that's over 31% from its place" (
  seed: u64,
) {
  recording = with_pauses(seed)
  usual_phase = Scorer.new(recording).usual_phase
  var current = Trial.new(recording, [])
  loop {
    asked = current.doubts.map(doubt => doubt.stretch) + current.decisions.map(made => made.stretch)
    for pair in current.pairs.filter(pair => not asked.any(stretch => stretch.has(pair))) {
      interval = slow_capped_interval(recording, pair.tap)
      expect (recording.error(pair).units * 1000 - interval * usual_phase).abs() <= interval * 310
    }

    doubt = current.doubts.first() else break
    current =
      current.with_decision(Decision { stretch: doubt.stretch, verdict: :chosen(doubt.best) })
  }
}

// So a trial in which no interval is over 1.5 times one next to it goes by its plain intervals.
test "an interval is cut just as far as those next to it call for" (seed: u64) {
  recording = with_pauses(seed)
  for tap in 0..recording.taps.size {
    expect capped_interval(recording, tap) == slow_capped_interval(recording, tap)
  }
}
