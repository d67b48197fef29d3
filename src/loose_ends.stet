// Finds the beats that are worth a look: those past the lead-in that are undecided, and either
// skipped or the nearest to a stray tap.
import ./nearby
import ./review { Review }
import ./score
import ./trial { Trial }

// Returns the next (trial, beat) after this one in the blind order, which may be the same again.
pub fn next(current: Review, trial: Size, beat: Size) -> (Size, Size)? {
  if by_beat(current.trials[trial].value)[beat + 1..].find(true) is some(passed) {
    return (trial, beat + 1 + passed)
  }

  rank = current.rank_of(trial)
  for step in 1..=current.trials.size {
    other = current.trial_at(rank + step)
    if by_beat(current.trials[other].value).find(true) is some(first) { return (other, first) }
  }

  none
}

// Whether each beat is a loose end. A trial with no taps has none, since it can't be corrected.
fn by_beat(trial: Trial) -> List<Bool> {
  recording = trial.recording
  var is_loose = List.filled(recording.beats.size, not recording.taps.is_empty())
  for pair in trial.pairs { is_loose[pair.beat] = false }
  for tap, is_stray in strays(trial) {
    if is_stray { is_loose[nearby.nearest_beat(recording, tap)] = true }
  }

  for made in trial.decisions {
    for beat in made.stretch.beats.start..made.stretch.beats.end { is_loose[beat] = false }
  }

  for beat in 0..trial.lead_in.beats.end { is_loose[beat] = false }
  is_loose
}

// Whether the export would count each tap as a stray, if the lead-in didn't leave it out.
fn strays(trial: Trial) -> List<Bool> {
  recording = trial.recording
  var is_stray = List.filled_by(recording.taps.size, tap => not score.may_be_bounce(recording, tap))
  for pair in trial.pairs { is_stray[pair.tap] = false }
  for made in trial.decisions {
    if made.verdict is not :excluded { continue }
    for tap in made.stretch.taps.start..made.stretch.taps.end { is_stray[tap] = false }
  }

  is_stray
}
