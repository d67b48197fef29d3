// Counts what became of every tap and beat in a trial.
import ./fates { beat_fate, tap_fate }
import ./recording { Recording }
import ./score
import ./trial { Trial }

pub data Tally {
  bounces: Size,
  stray_taps: Size,
  excluded_taps: Size,
  skipped_beats: Size,
  excluded_beats: Size,
  excluded_stretches: Size,
  lead_in_beats: Size,
  lead_in_taps: Size,
}

pub fn left_out(trial: Trial) -> Tally {
  // Each tap and each beat is either paired or counted here, and only once.
  claim trial.pairs.size
      + result.bounces
      + result.stray_taps
      + result.excluded_taps
      + result.lead_in_taps
    == trial.recording.taps.size
  claim trial.pairs.size + result.skipped_beats + result.excluded_beats + result.lead_in_beats
    == trial.recording.beats.size

  // Each is counted under its own reason.
  spec tap_fates = range_list(0, trial.recording.taps.size).map(tap => tap_fate(trial, tap))
  spec beat_fates = range_list(0, trial.recording.beats.size).map(beat => beat_fate(trial, beat))
  claim result.bounces == bounces_before(trial, trial.recording.taps.size)
  claim result.bounces + result.stray_taps == tap_fates.count(fate => fate is :unpaired)
  claim result.excluded_taps == tap_fates.count(fate => fate is :excluded)
  claim result.skipped_beats == beat_fates.count(fate => fate is :unpaired)
  claim result.excluded_beats == beat_fates.count(fate => fate is :excluded)
  claim result.excluded_stretches == trial.decisions.count(made => made.verdict is :excluded)
  claim result.lead_in_beats == beat_fates.count(fate => fate is :lead_in)
  claim result.lead_in_taps == tap_fates.count(fate => fate is :lead_in)

  (taps, beats) = (fates.of_all(trial, :tap), fates.of_all(trial, :beat))
  prove taps == tap_fates
  prove beats == beat_fates

  var bounces = 0, stray_taps = 0
  for tap, fate in taps {
    invariant bounces + stray_taps == taps[..tap].count(other => other is :unpaired)

    if fate is not :unpaired { continue }
    if score.may_be_bounce(trial.recording, tap) { bounces += 1 } else { stray_taps += 1 }
  }

  Tally {
    bounces,
    stray_taps,
    excluded_taps: taps.count(fate => fate is :excluded),
    skipped_beats: beats.count(fate => fate is :unpaired),
    excluded_beats: beats.count(fate => fate is :excluded),
    excluded_stretches: trial.decisions.count(made => made.verdict is :excluded),
    lead_in_beats: beats.count(fate => fate is :lead_in),
    lead_in_taps: taps.count(fate => fate is :lead_in),
  }
}

spec fn bounces_before(trial: Trial, end: Int) -> Int {
  range_list(0, end)
    .count(tap => tap_fate(trial, tap) is :unpaired and is_bounce(trial.recording, tap))
}

spec fn is_bounce(recording: Recording, tap: Int) -> Bool {
  (taps, beats) = (recording.taps, recording.beats)
  if not (0 < tap < taps.size) { return false }
  time = taps[tap].micros
  gap = time - taps[tap - 1].micros
  gap < 150_000 and every end in 1..beats.size {
    // The first interval reaches back forever, and the last one forward.
    if (end == 1 or beats[end - 1].micros <= time)
        and (end == beats.size - 1 or time < beats[end].micros) {
      2 * gap < beats[end].micros - beats[end - 1].micros
    }
  }
}
