// Finds the pairing with the highest score, by dynamic programming over the possible pairs.
import ./pairing { Pair, Stretch, in_order }
import ./score { Scorer }

// The part of a trial to align, and the settled pairs on either side of it. Nothing is paired in
// its `blanks`, but the pairs on either side of one still steady each other.
pub data Gap {
  stretch: Stretch,
  blanks: List<Stretch> = [],
  before: Pair? = none,
  after: Pair? = none,
}

pub fn Gap.allows(self, pair: Pair) -> Bool {
  @stretch.has(pair) and @blanks.all(blank => blank.is_clear_of(pair))
}

// The best pairing that ends with `pair`. `previous` is the position of the step before it.
type Step { pair: Pair, score: Int, previous: Size? }

// Returns the best pairing in the gap. `fit` scores each pair, or rules it out by returning none.
pub fn best_pairs(scorer: Scorer, gap: Gap, fit: fn(Pair) -> Int?) -> List<Pair> {
  claim in_order(result)
  claim every pair in result { gap.allows(pair) }

  steps = all_steps(scorer, gap, fit)
  last = steps.find_max_by(step => final_score(scorer, gap, step)) else return []
  if final_score(scorer, gap, steps[last]) <= scorer.steadiness(gap.before, gap.after) { return [] }
  pairs_up_to(steps, last)
}

fn final_score(scorer: Scorer, gap: Gap, last: Step) -> Int {
  last.score + scorer.steadiness(last.pair, gap.after)
}

spec fn leads_backward(steps: [Step]) -> Bool {
  every at, step in steps {
    if step.previous is some(previous) {
      previous < at and steps[previous].pair.precedes(step.pair)
    }
  }
}

fn all_steps(scorer: Scorer, gap: Gap, fit: fn(Pair) -> Int?) -> List<Step> {
  claim leads_backward(result)
  claim every step in result { gap.allows(step.pair) }

  var steps = List<Step>(), leaders = Leaders { first_beat: gap.stretch.beats.start }
  for tap in gap.stretch.taps.start..gap.stretch.taps.end {
    for pair in score.possible_pairs(scorer.recording, tap) {
      if not gap.allows(pair) { continue }
      own_score = fit(pair) else continue
      step = best_step(scorer, gap, steps, leaders.before(pair.beat), pair)
      steps.push(Step { ..step, score: step.score + own_score })
      leaders.enter_last(steps)
    }
  }

  steps
}

// Finds the best way to arrive at `pair`. Only a recent step can earn any steadiness, so the leader
// stands for all of the older ones.
fn best_step(scorer: Scorer, gap: Gap, steps: [Step], leader: Size?, pair: Pair) -> Step {
  claim result.pair == pair
  claim if result.previous is some(at) { at < steps.size and steps[at].pair.precedes(pair) }

  var best = Step { pair, score: scorer.steadiness(gap.before, pair), previous: none }
  if leader is some(at) { best.follow_if_better(scorer, steps, at) }
  for at in reverse 0..steps.size {
    if pair.tap - steps[at].pair.tap > score.steady_taps { break }
    best.follow_if_better(scorer, steps, at)
  }

  best
}

fn Step.follow_if_better(edit self, scorer: Scorer, steps: [Step], at: Size) {
  if not steps[at].pair.precedes(@pair) { return }
  total = steps[at].score + scorer.steadiness(steps[at].pair, @pair)
  if total > @score { (@score, @previous) = (total, at) }
}

fn pairs_up_to(steps: [Step], last: Size) -> List<Pair> {
  proved require leads_backward(steps)
  claim in_order(result)
  claim every pair in result {
    any step in steps { step.pair == pair }
  }

  var at = last, latest_first: List<Pair> = [steps[last].pair]
  while steps[at].previous is some(previous) {
    invariant every j in 0..latest_first.size {
      every i in 0..j { latest_first[j].precedes(latest_first[i]) }
    }

    at = previous
    latest_first.push(steps[at].pair)
  }

  latest_first.reversed()
}

// For each beat so far, the highest-scoring step that ends on that beat or an earlier one. A tap's
// later beat is tried first, so the leader before a pair never uses that pair's own tap.
type Leaders { first_beat: Size, by_beat: List<Size?> = [] }

fn Leaders.before(self, beat: Size) -> Size? { try @by_beat.first_items(beat - @first_beat).last() }

fn Leaders.enter_last(edit self, steps: [Step]) {
  last = steps.size - 1
  beat = steps[last].pair.beat
  @by_beat.grow_to(beat - @first_beat + 1, @before(beat))
  for edit leader in @by_beat[beat - @first_beat..] {
    if leader is some(at) and steps[at].score >= steps[last].score { break }
    leader = last
  }
}
