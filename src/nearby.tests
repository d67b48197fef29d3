import ./samples { recorded, to_metronome }

test "a tie goes to the earlier beat, or the earlier tap" {
  recording = to_metronome(3, [250, 251, 900, 900, 1100])
  expect nearest_beat(recording, 0) == 0 and nearest_beat(recording, 1) == 1
  expect nearest_candidate(recording, 2) == 2
}

test "a tap that's on a neighboring beat, or where a missing one would be, isn't a candidate" {
  recording = recorded([0, 300, 1000], [-300, -299, 0, 300, 1000, 1699, 1700])
  expect candidates(recording, 0) == Span { start: 1, end: 3 }
  expect candidates(recording, 1) == Span { start: 3, end: 4 }
  expect candidates(recording, 2) == Span { start: 4, end: 6 }
}

test "the nearest beats and the candidates are those that measuring every distance gives" (
  seed: u64,
) {
  recording = samples.tiny(seed)
  (beats, taps) = (recording.timing().beats, recording.timing().taps)
  with_ends = [-500_000] + beats + [3_100_000]
  for beat, time in beats {
    between = taps.filter(tap => with_ends[beat] < tap < with_ends[beat + 2])
    Span { start, end } = candidates(recording, beat)
    expect taps[start..end] == between

    closest = between.sorted_by(tap => ((tap - time).abs(), tap)).first()
    expect nearest_candidate(recording, beat) == taps.find_where(tap => tap == closest)

    own = taps_nearest_to(recording, Span { start: beat, end: beat + 1 })
    for at, tap in taps {
      is_nearest = beats.all(other => ((tap - time).abs(), time) <= ((tap - other).abs(), other))
      expect (nearest_beat(recording, at) == beat) == is_nearest and own.has(at) == is_nearest
    }
  }
}

test "a lead-in has a tap that's halfway to the next beat, and stops at the trial's end" {
  (count, beats, taps) = each((0, 0, 0), (1, 1, 2), (2, 2, 3), (3, 3, 4), (1000, 3, 4))
  expect lead_in(to_metronome(3, [-9000, 250, 251, 9000]), count)
    == Stretch { taps: Span { start: 0, end: taps }, beats: Span { start: 0, end: beats } }
}
