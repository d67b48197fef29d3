// Turns a correction that's made by hand into a decision, or says why it can't be made.
import ./decision { Decision }
import ./nearby { is_nearest_beat }
import ./pairing { Pair, Span, Stretch }
import ./recording { Recording }
import ./trial { Trial }

pub type Correction = pair(Pair) | skip(beat: Size) | exclude(beats: Span)

// The first two give the beat or the tap that a standing decision holds, and `out_of_order` gives
// that decision's beats.
pub type Refusal =
  | beat_taken(Size)
  | tap_taken(Size)
  | out_of_order(Span)
  | no_taps
  | no_candidate
  | lead_in_beat(Size)
  | lead_in_tap(Size)

pub fn decision_for(trial: Trial, correction: Correction) -> Decision fails Refusal {
  claim if succeeds { is_decision_for(trial.recording, correction, result) }
  claim succeeds == is_allowed(trial, correction)

  wanted = as_decision(trial.recording, correction)
  if lead_in_clash(trial.lead_in, wanted.stretch) is some(refusal) { fail refusal }

  // Trials with no taps may be copies, so a saved decision couldn't say which it was made on.
  if trial.recording.taps.is_empty() { fail Refusal.no_taps }
  if clash(trial.decisions, wanted.stretch) is some(refusal) { fail refusal }
  wanted
}

// Why a beat with no tap to pick can't be paired. As in any refusal, the lead-in comes first.
pub fn refusal_with_no_pick(trial: Trial, beat: Size) -> Refusal {
  beat_alone = Stretch { taps: Span { start: 0, end: 0 }, beats: Span.only(beat) }
  lead_in_clash(trial.lead_in, beat_alone) else :no_candidate
}

pub spec fn is_allowed(trial: Trial, correction: Correction) -> Bool {
  wanted = as_decision(trial.recording, correction).stretch
  trial.recording.taps.size > 0
    and not overlap(wanted.beats, trial.lead_in.beats)
    and not overlap(wanted.taps, trial.lead_in.taps)
    and every made in trial.decisions {
      made.stretch.precedes(wanted) or wanted.precedes(made.stretch)
    }
}

spec fn overlap(one: Span, other: Span) -> Bool {
  any position in one.start..one.end { other.has(position) }
}

pub spec fn is_decision_for(recording: Recording, correction: Correction, made: Decision) -> Bool {
  (taps, beats) = (made.stretch.taps, made.stretch.beats)
  match correction {
    :pair(pair) => made.verdict is :chosen(pairs)
      and pairs == [pair]
      and taps.start == pair.tap == taps.end - 1
      and beats.start == pair.beat == beats.end - 1
    :skip(beat) =>
      made.is_blank() and taps.start == taps.end and beats.start == beat == beats.end - 1
    :exclude(range) => made.verdict is :excluded
      and beats == range
      and every tap in 0..recording.taps.size {
        every beat in 0..recording.beats.size {
          if is_nearest_beat(recording, tap, beat) { taps.has(tap) == range.has(beat) }
        }
      }
  }
}

fn as_decision(recording: Recording, correction: Correction) -> Decision {
  match correction {
    :pair(pair) => Decision {
      stretch: Stretch { taps: Span.only(pair.tap), beats: Span.only(pair.beat) },
      verdict: :chosen([pair]),
    }
    :skip(beat) => {
      // It holds no tap, and sits among them at the beat's own time. No pair reaches past a
      // neighboring beat, so there it's out of order with none.
      at = recording.taps.partition_point(tap => tap.micros < recording.beats[beat].micros)
      Decision {
        stretch: Stretch { taps: Span { start: at, end: at }, beats: Span.only(beat) },
        verdict: :chosen([]),
      }
    }
    :exclude(beats) => Decision {
      stretch: Stretch { taps: nearby.taps_nearest_to(recording, beats), beats },
      verdict: :excluded,
    }
  }
}

fn lead_in_clash(lead_in: Stretch, wanted: Stretch) -> Refusal? {
  if wanted.beats.first_shared(lead_in.beats) is some(beat) { return :lead_in_beat(beat) }
  if wanted.taps.first_shared(lead_in.taps) is some(tap) { return :lead_in_tap(tap) }
  none
}

fn clash(decisions: [Decision], wanted: Stretch) -> Refusal? {
  claim (result is none) == every made in decisions {
    made.stretch.precedes(wanted) or wanted.precedes(made.stretch)
  }

  for made in decisions {
    if made.stretch.beats.first_shared(wanted.beats) is some(beat) { return :beat_taken(beat) }
  }

  for made in decisions {
    if made.stretch.taps.first_shared(wanted.taps) is some(tap) { return :tap_taken(tap) }
  }

  for made in decisions {
    if made.stretch.precedes(wanted) or wanted.precedes(made.stretch) { continue }
    return :out_of_order(made.stretch.beats)
  }

  none
}
