// Counts what became of every tap and beat in a trial.
import ./pairing { Span }
import ./recording { Recording }
import ./score
import ./trial { Trial }

pub data Tally {
  bounces: Size,
  stray_taps: Size,
  excluded_taps: Size,
  skipped_beats: Size,
  excluded_beats: Size,
  excluded_stretches: Size,
  lead_in_beats: Size,
  lead_in_taps: Size,
}

type Fate = paired | unpaired | excluded | lead_in

pub fn left_out(trial: Trial) -> Tally {
  // Each tap and each beat is either paired or counted here, and only once.
  claim trial.pairs.size
      + result.bounces
      + result.stray_taps
      + result.excluded_taps
      + result.lead_in_taps
    == trial.recording.taps.size
  claim trial.pairs.size + result.skipped_beats + result.excluded_beats + result.lead_in_beats
    == trial.recording.beats.size

  // Each is counted under its own reason.
  spec tap_fates = range_list(0, trial.recording.taps.size).map(tap => tap_fate(trial, tap))
  spec beat_fates = range_list(0, trial.recording.beats.size).map(beat => beat_fate(trial, beat))
  claim result.bounces == bounces_before(trial, trial.recording.taps.size)
  claim result.bounces + result.stray_taps == tap_fates.count(fate => fate is :unpaired)
  claim result.excluded_taps == tap_fates.count(fate => fate is :excluded)
  claim result.skipped_beats == beat_fates.count(fate => fate is :unpaired)
  claim result.excluded_beats == beat_fates.count(fate => fate is :excluded)
  claim result.excluded_stretches == trial.decisions.count(made => made.verdict is :excluded)
  claim result.lead_in_beats == beat_fates.count(fate => fate is :lead_in)
  claim result.lead_in_taps == tap_fates.count(fate => fate is :lead_in)

  recording = trial.recording
  excluded = trial.decisions.filter(made => made.verdict is :excluded).map(made => made.stretch)
  taps = fates(
    recording.taps.size,
    trial.pairs.map(pair => pair.tap),
    excluded.map(stretch => stretch.taps),
    trial.decisions.map(made => made.stretch.taps),
    trial.lead_in.taps,
  )
  beats = fates(
    recording.beats.size,
    trial.pairs.map(pair => pair.beat),
    excluded.map(stretch => stretch.beats),
    trial.decisions.map(made => made.stretch.beats),
    trial.lead_in.beats,
  )

  prove taps == tap_fates
  prove beats == beat_fates

  var bounces = 0, stray_taps = 0
  for tap, fate in taps {
    invariant bounces + stray_taps == taps[..tap].count(other => other is :unpaired)

    if fate is not :unpaired { continue }
    if score.may_be_bounce(recording, tap) { bounces += 1 } else { stray_taps += 1 }
  }

  Tally {
    bounces,
    stray_taps,
    excluded_taps: taps.count(fate => fate is :excluded),
    skipped_beats: beats.count(fate => fate is :unpaired),
    excluded_beats: beats.count(fate => fate is :excluded),
    excluded_stretches: excluded.size,
    lead_in_beats: beats.count(fate => fate is :lead_in),
    lead_in_taps: taps.count(fate => fate is :lead_in),
  }
}

fn fates(
  count: Size,
  paired: [Size],
  excluded: [Span],
  decided: [Span],
  lead_in: Span,
) -> List<Fate> {
  proved require every j in 0..paired.size {
    every i in 0..j { paired[i] < paired[j] }
  }

  claim paired.size
      + result.count(fate => fate is :unpaired)
      + result.count(fate => fate is :excluded)
      + result.count(fate => fate is :lead_in)
    == count
  claim result.size == count
  claim every at, fate in result {
    fate == fate_of(
      paired.any(position => position == at),
      excluded.any(span => span.start <= at < span.end),
      lead_in.start <= at < lead_in.end and not decided.any(span => span.start <= at < span.end),
    )
  }

  var all = List.filled(count, Fate.unpaired)
  for position in lead_in.start..lead_in.end { all[position] = :lead_in }

  // The lead-in takes nothing from a decision.
  for done, span in decided {
    invariant every at, fate in all {
      is_decided = decided[..done].any(earlier => earlier.has(at))
      fate == fate_of(false, false, lead_in.has(at) and not is_decided)
    }

    for position in span.start..span.end { all[position] = :unpaired }
  }

  for span in excluded {
    for position in span.start..span.end { all[position] = :excluded }
  }

  for done, position in paired {
    invariant every at, fate in all {
      if fate is :paired { done > 0 and at <= paired[done - 1] }
    }

    all[position] = :paired
  }

  all
}

// The reasons, as NOTES.md gives them. These call nothing that the code above uses.
spec fn tap_fate(trial: Trial, tap: Int) -> Fate {
  fate_of(
    trial.pairs.any(pair => pair.tap == tap),
    trial.decisions.any(
      made => made.verdict is :excluded and made.stretch.taps.start <= tap < made.stretch.taps.end
    ),
    trial.lead_in.taps.start <= tap < trial.lead_in.taps.end
      and not trial.decisions.any(made => made.stretch.taps.start <= tap < made.stretch.taps.end),
  )
}

spec fn beat_fate(trial: Trial, beat: Int) -> Fate {
  fate_of(
    trial.pairs.any(pair => pair.beat == beat),
    trial.decisions.any(
      made => made.verdict is :excluded
        and made.stretch.beats.start <= beat < made.stretch.beats.end
    ),
    trial.lead_in.beats.start <= beat < trial.lead_in.beats.end
      and not trial.decisions.any(
        made => made.stretch.beats.start <= beat < made.stretch.beats.end
      ),
  )
}

spec fn fate_of(is_paired: Bool, is_excluded: Bool, is_undecided_lead_in: Bool) -> Fate {
  if is_paired { return :paired }
  if is_excluded { :excluded } else if is_undecided_lead_in { :lead_in } else { :unpaired }
}

spec fn bounces_before(trial: Trial, end: Int) -> Int {
  range_list(0, end)
    .count(tap => tap_fate(trial, tap) is :unpaired and is_bounce(trial.recording, tap))
}

spec fn is_bounce(recording: Recording, tap: Int) -> Bool {
  (taps, beats) = (recording.taps, recording.beats)
  if not (0 < tap < taps.size) { return false }
  time = taps[tap].micros
  gap = time - taps[tap - 1].micros
  gap < 150_000 and every end in 1..beats.size {
    // The first interval reaches back forever, and the last one forward.
    if (end == 1 or beats[end - 1].micros <= time)
        and (end == beats.size - 1 or time < beats[end].micros) {
      2 * gap < beats[end].micros - beats[end - 1].micros
    }
  }
}
