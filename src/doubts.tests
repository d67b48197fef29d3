import random
import ./exhaustive
import ./recording { Recording }
import ./samples { to_metronome, tuples }

fn best_and_doubts(recording: Recording) -> (List<Pair>, List<Doubt>) {
  scorer = Scorer.new(recording)
  gap = Gap { stretch: recording.whole() }
  best = search.best_pairs(scorer, gap, pair => scorer.fit(pair))
  (best, find(scorer, gap, best))
}

fn questions(recording: Recording) -> List<Text> {
  best_and_doubts(recording).1.map(doubt => "{tuples(doubt.best)} or {tuples(doubt.rival)}")
}

fn is_asked_about(found: [Doubt], pair: Pair) -> Bool {
  found.any(doubt => doubt.stretch.has(pair))
}

test "a skip, a bounce and a stray tap raise no question" {
  expect questions(to_metronome(7, [-20, 480, 510, 990, 1240, 1470, 2490, 2980])) == []
}

test "two taps on either side of a beat compete for it" {
  expect questions(to_metronome(5, [0, 500, 925, 1085, 1500, 2000])) == ["[(2, 2)] or [(3, 2)]"]
}

test "a very late tap may be a stray" {
  expect questions(to_metronome(5, [0, 500, 1155, 1500, 2000])) == ["[(2, 2)] or []"]
}

test "a run of taps between beats is one question: all late, or all early" {
  expect questions(to_metronome(9, [0, 500, 1245, 1745, 2245, 2745, 3500, 4000]))
    == ["[(2, 2), (3, 3), (4, 4), (5, 5)] or [(2, 3), (3, 4), (4, 5), (5, 6)]"]
}

test "a late tap before a long rest and an early one after it are two questions" {
  expect questions(to_metronome(60, [0, 500, 1145, 28_355, 29_000, 29_500]))
    == ["[(2, 2)] or []", "[(3, 57)] or []"]
}

test "no question holds three beats in a row that have no tap near them" (seed: u64) {
  var rng = random.new(seed)
  taps = List.filled_by(30, _ => rng.between(0, 30_000))
  for doubt in best_and_doubts(to_metronome(60, taps)).1 {
    for middle in doubt.stretch.beats.start + 1..doubt.stretch.beats.end - 1 {
      expect taps.any(tap => (tap - middle * 500).abs() < 1000)
    }
  }
}

test "a trial that's between beats throughout is in doubt, however long and steady" {
  delay = each(170, 250, 330)
  (best, found) = best_and_doubts(to_metronome(200, List.filled_by(199, at => at * 500 + delay)))
  expect found.size == 1 and found[0].best == best
}

test "there's a question if another pairing is close, and otherwise only for an offbeat tap" (
  seed: u64,
) {
  recording = samples.tiny(seed)
  (best, found) = best_and_doubts(recording)
  scorer = Scorer.new(recording)
  gap = Gap { stretch: recording.whole() }
  slacks = exhaustive.pairings(scorer, gap).filter(other => other != best).map(other => {
    differences = other.count(pair => not best.has(pair)) + best.count(pair => not other.has(pair))
    loss = exhaustive.total(scorer, gap, best) - exhaustive.total(scorer, gap, other)
    differences * score.doubt_margin - loss
  })

  offbeat = best.filter(pair => scorer.is_offbeat(pair))
  expect offbeat.all(pair => is_asked_about(found, pair))
  if slacks.any(slack => slack > 0) { expect not found.is_empty() }
  if slacks.all(slack => slack < 0) and offbeat.is_empty() { expect found.is_empty() }
}

test "simulated volunteers are paired as they meant, and only a drift raises a question" {
  drifts = each(false, true)
  for seed in 0..100 {
    performance = samples.volunteer(u64(seed), drifts)
    (best, found) = best_and_doubts(performance.recording)
    expect best.filter(pair => not is_asked_about(found, pair))
      == performance.meant.filter(pair => not is_asked_about(found, pair))
    expect found.size == if drifts { 1 } else { 0 }
  }
}

test "a tap that's even a microsecond over 31% from its beat is only paired by the researcher" {
  (direction, excess) = (each(1, -1), each(0, 1, 499))

  // Its neighbors are 26% off, which holds it in place and leaves the expected phase at zero.
  delays = [0, 130_000, 130_000, 155_000 + excess, 130_000, 130_000, 0]
  beats = List.filled_by(7, beat => beat * 500_000)
  taps = List.filled_by(7, tap => beats[tap] + direction * delays[tap])
  (best, found) = best_and_doubts(samples.in_micros(beats, taps))
  expect best.has(Pair { tap: 3, beat: 3 })
  expect is_asked_about(found, Pair { tap: 3, beat: 3 }) == (excess > 0)
}
