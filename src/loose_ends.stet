// Finds the beats that are worth a look: those past the lead-in that are undecided, and either
// skipped or the nearest to a stray tap.
import ./fates
import ./nearby
import ./review { Review }
import ./score
import ./trial { Trial }

// Returns the next (trial, beat) after this one in the blind order, which may be the same again.
pub fn next(current: Review, trial: Size, beat: Size) -> (Size, Size)? {
  if by_beat(current.trials[trial].value)[beat + 1..].find(true) is some(passed) {
    return (trial, beat + 1 + passed)
  }

  rank = current.rank_of(trial)
  for step in 1..=current.trials.size {
    other = current.trial_at(rank + step)
    if by_beat(current.trials[other].value).find(true) is some(first) { return (other, first) }
  }

  none
}

// Whether each beat is a loose end. A trial with no taps has none, since it can't be corrected.
fn by_beat(trial: Trial) -> List<Bool> {
  recording = trial.recording
  beats = fates.of_all(trial, :beat)
  var is_loose = beats.map(fate => fate is :unpaired and not recording.taps.is_empty())
  for tap in strays(trial) {
    beat = nearby.nearest_beat(recording, tap)
    if beats[beat] is not :lead_in { is_loose[beat] = true }
  }

  for made in trial.decisions {
    for beat in made.stretch.beats.start..made.stretch.beats.end { is_loose[beat] = false }
  }

  is_loose
}

// The taps that the export counts as strays.
fn strays(trial: Trial) -> List<Size> {
  var found = List<Size>()
  for tap, fate in fates.of_all(trial, :tap) {
    if fate is :unpaired and not score.may_be_bounce(trial.recording, tap) { found.push(tap) }
  }

  found
}
