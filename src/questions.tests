// Compares a trial's questions with trying every pairing, before and after each decision.
import random
import ./correction
import ./decision { Decision }
import ./doubts { Doubt }
import ./exhaustive
import ./pairing { Pair, Stretch }
import ./samples { tuples }
import ./score { Scorer }
import ./search { Gap }
import ./trial { Trial }

// A small trial, and what it becomes as its questions are answered at random.
fn stages(seed: u64) -> List<Trial> {
  var rng = random.new(seed), current = Trial.new(samples.tiny(seed), [])
  var all: List<Trial> = [current]
  while rng.choice(current.doubts) is some(doubt) {
    current = current.with_decision(samples.any_answer(edit rng, doubt))
    all.push(current)
  }

  all
}

// The same, and then with corrections, and then with a lead-in over some of those decisions.
fn all_stages(seed: u64) -> List<Trial> {
  var rng = random.new(~seed), all = stages(seed)
  all.append(corrected_stages(edit rng, all[0], 6))

  earlier = all[rng.below(all.size)]
  led = Trial.new(earlier.recording, earlier.decisions, lead_in_beats: 1 + rng.below(5))
  all + [led] + corrected_stages(edit rng, led, 3)
}

// What a trial becomes if corrections are mixed in with the answers.
fn corrected_stages(edit rng: random.Rng, take current: Trial, tries: Size) -> List<Trial> {
  var all = List<Trial>()
  for _ in 0..tries {
    decision = if rng.chance(0.3) and rng.choice(current.doubts) is some(doubt) {
      Decision { stretch: doubt.stretch, verdict: :chosen(doubt.rival) }
    } else {
      wanted = samples.any_correction(edit rng, current.recording)
      correction.decision_for(current, wanted) catch _ { continue }
    }

    current = current.with_decision(decision)
    all.push(current)
  }

  all
}

fn is_before(pair: Pair, stretch: Stretch) -> Bool {
  pair.tap < stretch.taps.start and pair.beat < stretch.beats.start
}

fn is_after(pair: Pair, stretch: Stretch) -> Bool {
  pair.tap >= stretch.taps.end and pair.beat >= stretch.beats.end
}

// The pairs that use the stretch or cross it.
fn part_at(pairs: [Pair], stretch: Stretch) -> List<Pair> {
  pairs.filter(pair => not is_before(pair, stretch) and not is_after(pair, stretch))
}

// Every pairing of the whole trial that its decisions and its lead-in allow.
fn allowed(current: Trial) -> List<List<Pair>> {
  chosen = current.decisions.flat_map(made => copy made.pairs())
  all = exhaustive.pairings(
    Scorer.new(current.recording),
    Gap { stretch: current.recording.whole() },
    chosen,
  )

  all
    .filter(pairs => current.decisions.all(made => allows(made, pairs)))
    .filter(pairs => pairs.all(pair => chosen.has(pair) or is_after(pair, current.lead_in)))
}

// A decision that holds no tap, such as a skip, rules out only the use of its beats.
fn allows(made: Decision, pairs: [Pair]) -> Bool {
  Stretch { taps, beats } = made.stretch
  if taps.size() == 0 { return not pairs.any(pair => beats.has(pair.beat)) }
  part_at(pairs, made.stretch) == made.pairs()
}

// No steadiness is earned across an excluded stretch, or from the lead-in.
fn total(current: Trial, scorer: Scorer, pairs: [Pair]) -> Int {
  var sum = pairs.sum(pair => scorer.fit(pair))
  for at, pair in pairs {
    earlier = pairs.get(at - 1) else continue
    is_cut = current.decisions.any(
      made => made.verdict is :excluded
        and is_before(earlier, made.stretch)
        and is_after(pair, made.stretch)
    )
    if not is_cut and is_after(earlier, current.lead_in) { sum += scorer.steadiness(earlier, pair) }
  }

  sum
}

fn differences(one: [Pair], other: [Pair]) -> List<Pair> {
  one.filter(pair => not other.has(pair)) + other.filter(pair => not one.has(pair))
}

// This is above zero if `other` is close to the trial's own pairing, and zero if it's on the
// margin.
fn slack(current: Trial, scorer: Scorer, other: [Pair]) -> Int {
  loss = total(current, scorer, current.pairs) - total(current, scorer, other)
  differences(current.pairs, other).size * score.doubt_margin - loss
}

fn pairs_not_asked_about(current: Trial) -> List<Pair> {
  current.pairs.filter(pair => not current.doubts.any(doubt => doubt.stretch.has(pair)))
}

// One rival may reach across a stretch that was chosen to have no pairs, but a question can't.
fn are_linked(current: Trial, earlier: Stretch, later: Stretch) -> Bool {
  later.beats.start - earlier.beats.end < score.steady_beats
    and not current.pairs.any(pair => is_after(pair, earlier) and is_before(pair, later))
    and current.decisions.any(made => {
      made.verdict == :chosen([])
        and earlier.precedes(made.stretch)
        and made.stretch.precedes(later)
    })
}

// The question at this position, with any that it's linked to.
fn linked_doubts(current: Trial, at: Size) -> [Doubt] {
  all = current.doubts
  var start = at, end = at + 1
  while start > 0 and are_linked(current, all[start - 1].stretch, all[start].stretch) { start -= 1 }
  while end < all.size and are_linked(current, all[end - 1].stretch, all[end].stretch) { end += 1 }
  all[start..end]
}

fn with_rivals(current: Trial, asked: [Doubt]) -> List<Pair> {
  differences(current.pairs, asked.flat_map(doubt => doubt.best + doubt.rival))
    .sorted_by(pair => pair.tap)
}

test "no pairing that the decisions allow scores higher than the trial's own" (seed: u64) {
  for current in all_stages(seed) {
    scorer = Scorer.new(current.recording)
    expect total(current, scorer, current.pairs)
      == allowed(current).map(other => total(current, scorer, other)).max()
  }
}

fn check_reasons(seed: u64) {
  for current in all_stages(seed) {
    (scorer, pairings) = (Scorer.new(current.recording), allowed(current))
    for at, doubt in current.doubts {
      expect doubt.best == part_at(current.pairs, doubt.stretch)
      expect not doubt.rival.any(pair => doubt.best.has(pair))

      // An exclusion throws the whole stretch away, so it mustn't be wider than the dispute.
      disputed = doubt.best + doubt.rival
      Stretch { taps, beats } = doubt.stretch
      expect disputed.map(pair => pair.tap).min() == taps.start
      expect disputed.map(pair => pair.tap).max() == taps.end - 1
      expect disputed.map(pair => pair.beat).min() == beats.start
      expect disputed.map(pair => pair.beat).max() == beats.end - 1

      expect pairings.has(with_rivals(current, [doubt]))
      linked = linked_doubts(current, at)
      expect slack(current, scorer, with_rivals(current, linked)) >= 0
        or linked.any(one => one.best.any(pair => scorer.is_offbeat(pair)))
    }
  }
}

test "each question has a reason of its own: a close rival, or an offbeat tap" (seed: u64) {
  check_reasons(seed)
}

test "two questions may share a rival that reaches across a stretch with no pairs" {
  check_reasons(13_010_588_001_393_672_286)
}

test "each stretch with a close rival is asked about, or waits for the question beside it" (
  seed: u64,
) {
  for current in all_stages(seed) {
    (scorer, settled) = (Scorer.new(current.recording), pairs_not_asked_about(current))
    for other in allowed(current).filter(other => slack(current, scorer, other) > 0) {
      // A question elsewhere doesn't count, so no pair that's beyond dispute may lie between them.
      undisputed = settled.filter(pair => other.has(pair))
      expect differences(current.pairs, other).any(changed => current.doubts.any(doubt => {
        undisputed.all(pair => (pair.tap < changed.tap) == is_before(pair, doubt.stretch))
      }))
    }
  }
}

test "together, the rivals that are shown are the closest that there are" (seed: u64) {
  for current in all_stages(seed) {
    scorer = Scorer.new(current.recording)
    unchosen =
      current.pairs.filter(pair => not current.decisions.any(made => made.pairs().has(pair)))
    offbeat = unchosen.filter(pair => scorer.is_offbeat(pair))
    rivals = allowed(current).filter(other => not offbeat.any(pair => other.has(pair)))
    shown = (
      pairs_not_asked_about(current) + current.doubts.flat_map(doubt => doubt.rival)
    ).sorted_by(pair => pair.tap)
    expect rivals.has(shown)
    expect slack(current, scorer, shown) == rivals.map(other => slack(current, scorer, other)).max()
  }
}

test "a rival that waited is asked about once the question beside it is answered" {
  beats = [0, 500, 900, 1200, 1800, 2300, 2700]
  open = Trial.new(samples.recorded(beats, [-400, 1120, 1320, 2150, 2270]), [])
  [first] = open.doubts else panic("the last two taps wait")
  next = open.with_decision(Decision { stretch: first.stretch, verdict: :chosen(first.best) })
  expect next.doubts.map(doubt => tuples(doubt.best + doubt.rival)) == [[(4, 5), (3, 5)]]
}
