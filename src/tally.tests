import ./decision { Decision }
import ./samples { to_metronome }

test "a bounce in an excluded stretch counts as excluded, and one outside it as a bounce" {
  open = Trial.new(to_metronome(7, [0, 30, 500, 1245, 1260, 1745, 2500, 3000, 9000]), [])
  trial = open.with_decision(Decision { stretch: open.doubts[0].stretch, verdict: :excluded })
  expect left_out(trial) == Tally {
    bounces: 1,
    stray_taps: 1,
    excluded_taps: 3,
    skipped_beats: 0,
    excluded_beats: 3,
    excluded_stretches: 1,
  }
}

test "a volunteer who never tapped skipped every beat" {
  expect left_out(Trial.new(to_metronome(4, []), [])).skipped_beats == 4
}
