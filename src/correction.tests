import random
import ./samples { to_metronome, tuples, with_extra_taps }

fn corrected(recording: Recording, corrections: [Correction]) -> Trial {
  var current = Trial.new(recording, [])
  for one in corrections { current = current.with_decision(decision_for(current, one)) }
  current
}

test "a pair stands however offbeat it is, and raises no question" {
  current = corrected(with_extra_taps([1180]), [:pair(Pair { tap: 3, beat: 2 })])
  expect tuples(current.pairs[1..4]) == [(1, 1), (3, 2), (4, 3)] and current.doubts == []
}

test "a skip leaves the taps on both sides of it free for the neighboring beats" {
  current = corrected(to_metronome(3, [499, 501]), [
    :skip(1),
    :pair(Pair { tap: 1, beat: 2 }),
    :pair(Pair { tap: 0, beat: 0 }),
  ])
  expect tuples(current.pairs) == [(0, 0), (1, 2)]
}

test "decisions with no tap between them can be made in any order" {
  recording = to_metronome(6, [0, 2500])
  all: List<Correction> = [
    :skip(1),
    :exclude(Span.only(2)),
    :skip(3),
    :pair(Pair { tap: 1, beat: 5 }),
  ]
  expect corrected(recording, all.reversed()) == corrected(recording, all)
}

test "a refusal says what the correction clashes with" {
  current = corrected(with_extra_taps([1150, 1300]), [:pair(Pair { tap: 4, beat: 2 })])
  expect decision_for(current, :skip(2)) fails :beat_taken(2)
  expect decision_for(current, :exclude(Span { start: 0, end: 8 })) fails :beat_taken(2)
  expect decision_for(current, :pair(Pair { tap: 4, beat: 3 })) fails :tap_taken(4)
  expect decision_for(current, :exclude(Span.only(3))) fails :tap_taken(4)
  expect decision_for(current, :pair(Pair { tap: 3, beat: 3 })) fails :out_of_order(Span {
    start: 2,
    end: 3,
  })

  expect decision_for(corrected(to_metronome(5, []), []), :skip(0)) fails :no_taps
}

test "pairs that are as far off as the times allow can be realigned around" {
  end = 4_000_000_000_000_000
  recording = samples.in_micros([-end, 1 - end, end - 1, end], [2 - end, 0, end - 2])
  (first, second) = each((0, 1), (0, 2), (1, 2))
  current = corrected(recording, [
    :pair(Pair { tap: first, beat: 1 }),
    :pair(Pair { tap: second, beat: 2 }),
  ])
  expect tuples(current.pairs) == [(first, 1), (second, 2)]
}

fn positions(span: Span) -> List<Int> { List.filled_by(span.size(), at => span.start + at) }

// This goes by the taps and beats themselves, so it doesn't matter where an empty span sits.
fn shares_or_crosses(one: Stretch, other: Stretch) -> Bool {
  is_earlier = one.beats.start < other.beats.start
  positions(one.beats).any(beat => other.beats.has(beat)) or positions(one.taps).any(tap => {
    positions(other.taps).any(theirs => tap == theirs or (tap < theirs) != is_earlier)
  })
}

fn check_refusals(seed: u64, lead_in_beats: Size = 0) {
  var rng = random.new(seed), current = Trial.new(samples.tiny(seed), [], lead_in_beats)
  for _ in 0..20 {
    if rng.chance(0.3) and rng.choice(current.doubts) is some(doubt) {
      current = current.with_decision(samples.any_answer(edit rng, doubt))
    }

    correction = samples.any_correction(edit rng, current.recording)
    wanted = as_decision(current.recording, correction).stretch
    has_reason = current.recording.taps.is_empty()
      or positions(wanted.beats).any(beat => beat < lead_in_beats)
      or positions(wanted.taps)
        .any(tap => nearby.nearest_beat(current.recording, tap) < lead_in_beats)
      or current.decisions.any(made => shares_or_crosses(made.stretch, wanted))
    accepted = decision_for(current, correction) catch _ {
      expect has_reason
      continue
    }

    expect not has_reason
    current = current.with_decision(accepted)
  }
}

test "a correction is refused only if it uses a decision's beat or tap, or crosses it" (seed: u64) {
  check_refusals(seed)
}

test "with a lead-in, it's also refused if it uses a beat or a tap of that" (seed: u64) {
  check_refusals(seed, lead_in_beats: each(1, 3, 6, 1000))
}
