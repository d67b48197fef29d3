// What a researcher has decided about one stretch.
import ./pairing { Pair, Stretch, in_order }

pub type Verdict = chosen(List<Pair>) | excluded
pub data Decision { stretch: Stretch, verdict: Verdict }

pub fn Decision.pairs(self) -> [Pair] {
  match @verdict {
    :chosen(pairs) => pairs
    :excluded => []
  }
}

pub spec fn is_sound(decision: Decision) -> Bool {
  in_order(decision.pairs()) and every pair in decision.pairs() { decision.stretch.has(pair) }
}

// An alignment has every pair that was chosen, and uses the stretch's taps and beats for no other.
pub spec fn honors(alignment: [Pair], decision: Decision) -> Bool {
  (every pair in decision.pairs() { alignment.has(pair) }) and every pair in alignment {
    if decision.stretch.taps.has(pair.tap) or decision.stretch.beats.has(pair.beat) {
      decision.verdict is :chosen(chosen) and chosen.has(pair)
    }
  }
}
