// Finds the stretches that have competing explanations.
//
// The search is run a second time, with a reward for each way in which it disagrees with the best
// pairing. Wherever that's enough to change its mind, the researcher is asked.
import ./pairing { Pair, Span, Stretch }
import ./score { Scorer }
import ./search { Gap }

// Two ways to pair a stretch, which have no pair in common.
pub data Doubt { stretch: Stretch, best: List<Pair>, rival: List<Pair> }

pub spec fn holds_its_pairs(doubt: Doubt) -> Bool {
  doubt.best.all(pair => doubt.stretch.has(pair))
    and doubt.rival.all(pair => doubt.stretch.has(pair))
}

spec fn starts_in(gap: Gap, stretch: Stretch) -> Bool {
  gap.stretch.taps.has(stretch.taps.start) and gap.stretch.beats.has(stretch.beats.start)
}

// `best` is the best pairing of the gap. The doubts are returned in order of time.
pub fn find(scorer: Scorer, gap: Gap, best: [Pair]) -> List<Doubt> {
  proved require every pair in best { gap.allows(pair) }
  claim every doubt in result { holds_its_pairs(doubt) and starts_in(gap, doubt.stretch) }

  in_best = Set.of(best)
  rival = search.best_pairs(scorer, gap, pair => rival_fit(scorer, pair, in_best.has(pair)))
  agreed = in_best.intersection(Set.of(rival))

  // Both are cut at the same pairs, so their runs correspond. Most runs are empty.
  best_runs = best.split_where(pair => agreed.has(pair))
  rival_runs = rival.split_where(pair => agreed.has(pair))

  var found = List<Doubt>()
  for at, run in best_runs {
    invariant every doubt in found { holds_its_pairs(doubt) and starts_in(gap, doubt.stretch) }

    prove every pair in run { gap.stretch.has(pair) }
    prove if at < rival_runs.size {
      every pair in rival_runs[at] { gap.stretch.has(pair) }
    }

    for disputed in separate_disputes(gap, run + rival_runs[at]) {
      invariant every doubt in found { holds_its_pairs(doubt) and starts_in(gap, doubt.stretch) }

      prove every pair in disputed { gap.stretch.has(pair) }
      found.push(Doubt {
        stretch: stretch_around(disputed) else panic("a dispute has a pair"),
        best: disputed.filter(pair => in_best.has(pair)),
        rival: disputed.filter(pair => not in_best.has(pair)),
      })
    }
  }

  found
}

fn separate_disputes(gap: Gap, pairs: [Pair]) -> List<List<Pair>> {
  claim every dispute in result { dispute.all(pair => pairs.has(pair)) }

  by_beat = pairs.sorted_by(pair => pair.beat)
  var disputes = List<List<Pair>>(), start = 0
  for at, pair in by_beat {
    if by_beat.get(at + 1) is some(next) and share_a_question(gap, pair, next) { continue }
    disputes.push(by_beat[start..at + 1])
    start = at + 1
  }

  disputes
}

// They're near enough to be evidence for each other, and no decided stretch lies between them.
fn share_a_question(gap: Gap, earlier: Pair, later: Pair) -> Bool {
  later.beat - earlier.beat <= score.steady_beats
    and not gap.blanks.any(blank => earlier.beat < blank.beats.start <= later.beat)
}

// The rival may not agree on a tap that's between beats, so only the researcher can pair one.
fn rival_fit(scorer: Scorer, pair: Pair, is_in_best: Bool) -> Int? {
  if not is_in_best { return scorer.fit(pair) + score.doubt_margin }
  if scorer.is_offbeat(pair) { none } else { scorer.fit(pair) - score.doubt_margin }
}

fn stretch_around(pairs: [Pair]) -> Stretch? {
  claim if result is some(stretch) {
    pairs.all(pair => stretch.has(pair))
      and pairs.any(pair => pair.tap == stretch.taps.start)
      and pairs.any(pair => pair.beat == stretch.beats.start)
  }

  taps = try span_around(pairs.map(pair => pair.tap))
  Stretch { taps, beats: try span_around(pairs.map(pair => pair.beat)) }
}

fn span_around(positions: [Size]) -> Span? {
  Span { start: try positions.min(), end: (try positions.max()) + 1 }
}
