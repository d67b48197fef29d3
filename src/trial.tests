import random
import ./decision { Verdict }
import ./samples { to_metronome, tuples }

fn decided(taps: (Size, Size), beats: (Size, Size), take verdict: Verdict) -> Decision {
  stretch = Stretch {
    taps: Span { start: taps.0, end: taps.1 },
    beats: Span { start: beats.0, end: beats.1 },
  }

  Decision { stretch, verdict }
}

fn chosen(pairs: [(Size, Size)]) -> Verdict {
  :chosen(pairs.map(((tap, beat)) => Pair { tap, beat }))
}

fn steady() -> Recording { to_metronome(5, [0, 500, 1000, 1500, 2000]) }

test "a decision stands however badly it scores, and the rest is realigned around it" {
  trial = Trial.new(steady(), [decided((2, 3), (3, 4), chosen([(2, 3)]))])
  expect tuples(trial.pairs) == [(0, 0), (1, 1), (2, 3), (4, 4)]
}

test "nothing in an excluded stretch is paired" {
  trial = Trial.new(steady(), [decided((1, 3), (1, 3), :excluded)])
  expect tuples(trial.pairs) == [(0, 0), (3, 3), (4, 4)]
}

test "a decision changes what's doubtful beside it" {
  lagging = to_metronome(6, [0, 500, 1000, 1500, 2190, 2645])
  expect Trial.new(lagging, [decided((4, 5), (4, 5), chosen([(4, 4)]))]).doubts == []
  alone = Trial.new(lagging, [decided((4, 5), (4, 5), :excluded)])
  expect alone.doubts.map(doubt => tuples(doubt.best + doubt.rival)) == [[(5, 5)]]
}

// The questions that are left after agreeing that the middle one of three taps is a stray.
fn after_agreeing(taps: [Int]) -> List<List<(Int, Int)>> {
  open = Trial.new(to_metronome(6, taps), [])
  [doubt] = open.doubts else panic("only the middle tap is asked about")
  agreed = open.with_decision(Decision { stretch: doubt.stretch, verdict: :chosen(doubt.best) })
  agreed.doubts.map(left => tuples(left.best + left.rival))
}

test "agreeing to leave a tap out doesn't unsettle the pairs beside it" {
  expect after_agreeing([400, 740, 1550]) == []
}

test "agreeing to leave a tap out doesn't lose the question that was waiting beside it" {
  expect after_agreeing([1020, 1320, 2170]) == [[(2, 4)]]
}

test "a rival that reaches across a stretch with no pairs is asked about on each side of it" {
  late = to_metronome(3, [170, 750, 1170])
  trial = Trial.new(late, [decided((1, 2), (1, 2), chosen([]))])
  expect trial.doubts.map(doubt => tuples(doubt.best + doubt.rival)) == [[(0, 0)], [(2, 2)]]
}

test "decisions that can't all hold are refused" {
  first = decided((1, 3), (1, 3), :excluded)
  second = each(
    first,
    decided((2, 4), (3, 4), :excluded),
    decided((3, 4), (0, 1), :excluded),
    decided((3, 6), (3, 5), :excluded),
    decided((3, 5), (3, 6), :excluded),
    decided((3, 4), (3, 4), chosen([(4, 4)])),
    decided((3, 5), (3, 5), chosen([(3, 3), (4, 3)])),
    decided((3, 5), (3, 5), chosen([(3, 4), (4, 3)])),
  )

  expect Trial.new(steady(), [first, second]) fails Contradiction {}
}

test "any answers, in any order, are accepted and kept, and empty the queue" (seed: u64) {
  var rng = random.new(seed), trial = Trial.new(samples.erratic(seed), [])
  var answers = List<Decision>()
  while rng.choice(trial.doubts) is some(doubt) {
    answer = samples.any_answer(edit rng, doubt)
    trial = trial.with_decision(answer)
    answers.push(answer)
    expect answers.size <= trial.recording.taps.size
  }

  for answer in answers {
    Stretch { taps, beats } = answer.stretch
    expect trial.pairs.filter(pair => taps.has(pair.tap) or beats.has(pair.beat)) == answer.pairs()
  }
}

test "after a lead-in, the pairs and the questions are those beside an exclusion" (seed: u64) {
  var rng = random.new(seed)
  var led = Trial.new(samples.erratic(seed), [], lead_in_beats: 1 + rng.below(32))
  var excluded = Trial.new(led.recording, [Decision { stretch: led.lead_in, verdict: :excluded }])
  loop {
    expect led.pairs == excluded.pairs and led.doubts == excluded.doubts
    doubt = rng.choice(led.doubts) else break
    answer = Decision { stretch: doubt.stretch, verdict: :chosen(doubt.rival) }
    (led, excluded) = (led.with_decision(answer), excluded.with_decision(answer))
  }
}

test "a decision stands in the lead-in, or across its end" {
  earlier = decided((1, 3), (1, 3), chosen([(1, 1), (2, 2)]))
  expect tuples(Trial.new(steady(), [earlier], lead_in_beats: 2).pairs)
    == [(1, 1), (2, 2), (3, 3), (4, 4)]
  expect tuples(Trial.new(steady(), [earlier], lead_in_beats: 4).pairs) == [(1, 1), (2, 2), (4, 4)]
}

test "a chosen pair steadies the next one only if it's outside the lead-in" {
  lagging = to_metronome(6, [0, 500, 1000, 1500, 2190, 2645])
  earlier = decided((4, 5), (4, 5), chosen([(4, 4)]))
  expect Trial.new(lagging, [earlier], lead_in_beats: 4).doubts == []
  alone = Trial.new(lagging, [earlier], lead_in_beats: 5)
  expect alone.doubts.map(doubt => tuples(doubt.best + doubt.rival)) == [[(5, 5)]]
}
