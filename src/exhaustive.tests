// A slow and obvious model of the search, which tries every pairing.
import ./pairing { Pair }
import ./score { Scorer }
import ./search { Gap }

pub fn pairings(scorer: Scorer, gap: Gap) -> List<List<Pair>> {
  var found: List<List<Pair>> = [[]]
  for tap in 0..scorer.recording.taps.size {
    for pair in score.candidates(scorer.recording, tap).filter(pair => gap.stretch.has(pair)) {
      open = found.filter(pairs => pairs.all(other => other.tap < tap and other.beat < pair.beat))
      found.append(open.map(pairs => pairs + [pair]))
    }
  }

  found
}

pub fn total(scorer: Scorer, gap: Gap, pairs: [Pair]) -> Int {
  var sum = 0, previous = gap.before
  for pair in pairs {
    sum += scorer.fit(pair) + scorer.steadiness(previous, pair)
    previous = pair
  }

  sum + scorer.steadiness(previous, gap.after)
}
