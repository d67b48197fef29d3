// Counts what became of every tap and beat in a trial.
import ./pairing { Span }
import ./score
import ./trial { Trial }

pub data Tally {
  bounces: Size,
  stray_taps: Size,
  excluded_taps: Size,
  skipped_beats: Size,
  excluded_beats: Size,
  excluded_stretches: Size,
}

type Fate = paired | unpaired | excluded

pub fn left_out(trial: Trial) -> Tally {
  // Each tap and each beat is either paired or counted here, and only once.
  claim trial.pairs.size + result.bounces + result.stray_taps + result.excluded_taps
    == trial.recording.taps.size
  claim trial.pairs.size + result.skipped_beats + result.excluded_beats
    == trial.recording.beats.size

  recording = trial.recording
  excluded = trial.decisions.filter(made => made.verdict is :excluded).map(made => made.stretch)
  taps = fates(
    recording.taps.size,
    trial.pairs.map(pair => pair.tap),
    excluded.map(stretch => stretch.taps),
  )
  beats = fates(
    recording.beats.size,
    trial.pairs.map(pair => pair.beat),
    excluded.map(stretch => stretch.beats),
  )

  var bounces = 0, stray_taps = 0
  for tap, fate in taps {
    invariant bounces + stray_taps == taps[..tap].count(other => other is :unpaired)

    if fate is not :unpaired { continue }
    if score.may_be_bounce(recording, tap) { bounces += 1 } else { stray_taps += 1 }
  }

  Tally {
    bounces,
    stray_taps,
    excluded_taps: taps.count(fate => fate is :excluded),
    skipped_beats: beats.count(fate => fate is :unpaired),
    excluded_beats: beats.count(fate => fate is :excluded),
    excluded_stretches: excluded.size,
  }
}

fn fates(count: Size, paired: [Size], excluded: [Span]) -> List<Fate> {
  proved require every j in 0..paired.size {
    every i in 0..j { paired[i] < paired[j] }
  }

  claim paired.size
      + result.count(fate => fate is :unpaired)
      + result.count(fate => fate is :excluded)
    == count

  var all = List.filled(count, Fate.unpaired)
  for span in excluded {
    for position in span.start..span.end { all[position] = :excluded }
  }

  for done, position in paired {
    invariant all.size == count and all.count(fate => fate is :paired) == done
    invariant every at, fate in all {
      if fate is :paired { done > 0 and at <= paired[done - 1] }
    }

    all[position] = :paired
  }

  all
}
