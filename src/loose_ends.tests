import random
import ./correction
import ./decision { Decision }
import ./pairing { Span, Stretch }
import ./samples { to_metronome, with_extra_taps }
import ./tally

test "skips and strays are found, but not bounces" {
  taps = [0, 30, 500, 1500, 2000, 2250, 2500, 3000, 9000]
  expect by_beat(Trial.new(to_metronome(7, taps), []))
    == [false, false, true, false, true, false, true]
}

test "a decided beat is passed over" {
  open = Trial.new(with_extra_taps([1180]), [])
  made = correction.decision_for(open, each(:skip(2), :exclude(Span.only(2))))
  expect by_beat(open)[2] and not by_beat(open.with_decision(made)).has(true)
}

test "the strays are as many as the export counts" (seed: u64) {
  var rng = random.new(seed)
  var trial = Trial.new(samples.erratic(seed), [], lead_in_beats: each(0, 5))
  for _ in 0..8 {
    wanted = samples.any_correction(edit rng, trial.recording)
    trial = trial.with_decision(correction.decision_for(trial, wanted) catch _ { continue })
    expect strays(trial).size == tally.left_out(trial).stray_taps
  }
}

test "the search visits every loose end in turn, and wraps round" (seed: u64) {
  untapped = to_metronome(4, [])
  current =
    Review.new([samples.tiny(seed), untapped, with_extra_taps([1180]), samples.erratic(seed)], [])
  var all = List<(Size, Size)>()
  for rank in 0..4 {
    trial = current.trial_at(rank)
    for beat, is_loose in by_beat(current.trials[trial].value) {
      if is_loose { all.push((trial, beat)) }
    }
  }

  for at, (trial, beat) in all {
    expect trial != 1 and next(current, trial, beat) == all[(at + 1) % all.size]
  }
}

test "the lead-in is passed over, with its skips and strays" {
  taps = [0, 30, 500, 1500, 2000, 2250, 2500, 3000, 9000]
  expect by_beat(Trial.new(to_metronome(7, taps), [], lead_in_beats: 4)).find(true) == 4
  expect by_beat(Trial.new(to_metronome(7, taps), [], lead_in_beats: 5)).find(true) == 6
}

test "a lead-in beat is passed over even if it's the nearest to a decision's stray" {
  stretch = Stretch { taps: Span.only(3), beats: Span.only(3) }
  blank = Decision { stretch, verdict: :chosen([]) }
  trial = Trial.new(with_extra_taps([1180]), [blank], lead_in_beats: 3)
  expect strays(trial) == [3, 4] and not by_beat(trial).has(true)
}
