// The comparisons with trying every pairing take these rules from the scorer, so can't check them.
import ./samples { in_micros }

test "a tap may pair with the beat on either side, up to a whole interval away" {
  tap = each(-2..7) * 250_000 + each(-1, 0, 1)
  beats = [0, 500_000, 1_000_000]
  expect candidates(in_micros(beats, [tap]), 0).map(pair => beats[pair.beat]).sorted()
    == beats.filter(beat => (tap - beat).abs() < 500_000)
}

test "beside a pause, an interval counts as one and a half times its neighbor" {
  (beat, direction) = each((1, 1), (2, -1))
  distance = each(232_500, 232_501, 749_999, 750_000)
  beats = [0, 500_000, 10_000_000, 10_500_000]
  paused = in_micros(beats, [beats[beat] + direction * distance])
  pair = Pair { tap: 0, beat }
  expect candidates(paused, 0).has(pair) == (distance < 750_000)
  expect Scorer.new(paused).is_offbeat(pair) == (distance * 100 > 750_000 * 31)
}
