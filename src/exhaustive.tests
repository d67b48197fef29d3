// A slow and obvious model of the search, which tries every pairing.
import ./pairing { Pair }
import ./score { Scorer }
import ./search { Gap }

// A pair that was made by hand may be one that the program would never consider.
pub fn pairings(scorer: Scorer, gap: Gap, by_hand: [Pair] = []) -> List<List<Pair>> {
  var found: List<List<Pair>> = [[]]
  for tap in 0..scorer.recording.taps.size {
    possible = Set.of(score.possible_pairs(scorer.recording, tap) + by_hand)
    for pair in possible.filter(pair => pair.tap == tap and gap.stretch.has(pair)) {
      open = found.filter(pairs => pairs.all(other => other.tap < tap and other.beat < pair.beat))
      found.append(open.map(pairs => pairs + [pair]))
    }
  }

  found
}

pub fn total(scorer: Scorer, gap: Gap, pairs: [Pair]) -> Int {
  var sum = 0, previous = gap.before
  for pair in pairs {
    sum += scorer.fit(pair) + scorer.steadiness(previous, pair)
    previous = pair
  }

  sum + scorer.steadiness(previous, gap.after)
}
