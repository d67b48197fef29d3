import ./decision { Decision }
import ./nearby
import ./samples { in_micros, to_metronome }

test "a bounce in an excluded stretch counts as excluded, and one outside it as a bounce" {
  open = Trial.new(to_metronome(7, [0, 30, 500, 1245, 1260, 1745, 2500, 3000, 9000]), [])
  trial = open.with_decision(Decision { stretch: open.doubts[0].stretch, verdict: :excluded })
  expect left_out(trial) == Tally {
    bounces: 1,
    stray_taps: 1,
    excluded_taps: 3,
    skipped_beats: 0,
    excluded_beats: 3,
    excluded_stretches: 1,
    lead_in_beats: 0,
    lead_in_taps: 0,
  }
}

test "a volunteer who never tapped skipped every beat" {
  expect left_out(Trial.new(to_metronome(4, []), [])).skipped_beats == 4
}

// The bounces and the strays, when the researcher has chosen to pair nothing.
fn bounces_and_strays(beat_micros: [Int], tap_micros: [Int]) -> (Size, Size) {
  recording = in_micros(beat_micros, tap_micros)
  unpaired = Decision { stretch: recording.whole(), verdict: :chosen([]) }
  counts = left_out(Trial.new(recording, [unpaired]))
  (counts.bounces, counts.stray_taps)
}

test "a bounce follows by less than 150 ms and less than half an interval, to the microsecond" {
  (interval, longest_bounce) = each(
    (500_000, 149_999),
    (300_001, 149_999),
    (300_000, 149_999),
    (299_998, 149_998),
    (200_001, 100_000),
    (200_000, 99_999),
    (1, 0),
  )

  expect bounces_and_strays([0, interval], [0, 0]) == (1, 1)
  expect bounces_and_strays([0, interval], [0, longest_bounce]) == (1, 1)
  expect bounces_and_strays([0, interval], [0, longest_bounce + 1]) == (0, 2)
}

test "a bounce is judged by the interval that it falls in, or else by the nearest one" {
  (tap, is_in_first) = each((-5_000_000, true), (-1, true), (0, false), (5_000_000, false))
  taps = [tap - 120_000, tap]
  (slowing, quickening) = ([-200_000, 0, 900_000], [-900_000, 0, 200_000])
  expect bounces_and_strays(slowing, taps) == if is_in_first { (0, 2) } else { (1, 1) }
  expect bounces_and_strays(quickening, taps) == if is_in_first { (1, 1) } else { (0, 2) }
}

test "each bounce in a rattle is measured from the tap just before it" {
  expect bounces_and_strays([0, 500_000], [0, 100_000, 200_000, 300_000]) == (3, 1)
}

test "a decision that covers the lead-in is counted as it is without one" {
  recording = to_metronome(4, [0, 30, 700, 1000, 1500])
  made = Decision { stretch: nearby.lead_in(recording, 2), verdict: each(:excluded, :chosen([])) }
  expect left_out(Trial.new(recording, [made], lead_in_beats: each(1, 2)))
    == left_out(Trial.new(recording, [made]))
}
