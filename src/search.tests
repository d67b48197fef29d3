import ./exhaustive
import ./pairing { Span }
import ./recording { Recording }
import ./samples { recorded, to_metronome, tuples }

fn aligned(recording: Recording) -> List<(Int, Int)> {
  scorer = Scorer.new(recording)
  tuples(best_pairs(scorer, Gap { stretch: recording.whole() }, pair => scorer.fit(pair)))
}

test "a skipped beat is left out" {
  expect aligned(to_metronome(4, [-20, 480, 1490])) == [(0, 0), (1, 1), (2, 3)]
}

test "the first contact of a bounce is the tap, even if the second is nearer to the beat" {
  expect aligned(to_metronome(3, [-30, 455, 500, 970])) == [(0, 0), (1, 1), (3, 2)]
}

test "a lone tap between beats is left out, even beside a skipped beat" {
  expect aligned(to_metronome(5, [0, 500, 1240, 1500, 2000])) == [(0, 0), (1, 1), (3, 3), (4, 4)]
}

test "a volunteer who lags past halfway and recovers stays with their beat" {
  taps = [0, 580, 1180, 1770, 2190, 2590, 3000]
  expect aligned(to_metronome(7, taps)) == List.filled_by(7, at => (at, at))
}

test "a changing beat is followed" {
  beats = [0, 900, 1600, 2100, 2450, 2700, 2900]
  taps = [-90, 830, 1620, 2130, 2480, 2720, 2910]
  expect aligned(recorded(beats, taps)) == List.filled_by(7, at => (at, at))
}

test "a pause in the beat doesn't make the taps in it look close" {
  paused = recorded([0, 500, 1000, 11_000, 11_500], [0, 500, 900, 1400, 1900, 11_500])
  expect aligned(paused) == [(0, 0), (1, 1), (2, 2), (5, 4)]
}

test "nothing is paired if there are no taps near the beats" {
  expect aligned(to_metronome(3, [])) == []
  expect aligned(recorded([0, 1], [-4_000_000_000_000, 4_000_000_000_000])) == []
}

test "no pairing scores higher than the one that's found" (seed: u64, is_anchored: Bool) {
  recording = samples.tiny(seed)
  scorer = Scorer.new(recording)
  var gap = Gap { stretch: recording.whole() }
  last_tap = recording.taps.size - 1
  if is_anchored and last_tap > 0 {
    gap = Gap {
      stretch: Stretch { taps: Span { start: 1, end: last_tap }, beats: Span { start: 2, end: 4 } },
      before: Pair { tap: 0, beat: 1 },
      after: Pair { tap: last_tap, beat: 4 },
    }
  }

  found = best_pairs(scorer, gap, pair => scorer.fit(pair))
  totals = exhaustive.pairings(scorer, gap).map(pairs => exhaustive.total(scorer, gap, pairs))
  expect exhaustive.total(scorer, gap, found) == totals.max()
}
