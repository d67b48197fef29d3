// What a researcher has decided about one stretch.
import ./pairing { Pair, Stretch, in_order }

pub type Verdict = chosen(List<Pair>) | excluded
pub data Decision { stretch: Stretch, verdict: Verdict }

pub fn Decision.pairs(self) -> [Pair] {
  match @verdict {
    :chosen(pairs) => pairs
    :excluded => []
  }
}

// The researcher chose to pair nothing here. Unlike an exclusion, that casts no doubt on the
// stretch.
pub fn Decision.is_blank(self) -> Bool { @verdict is :chosen(pairs) and pairs.is_empty() }

pub spec fn is_sound(decision: Decision) -> Bool {
  in_order(decision.pairs()) and every pair in decision.pairs() { decision.stretch.has(pair) }
}

// An alignment has every pair that was chosen, and uses the stretch's taps and beats for no other.
// This calls nothing that the aligner uses, so that a slip there can't change its meaning.
pub spec fn honors(alignment: [Pair], decision: Decision) -> Bool {
  match decision.verdict {
    :excluded => every pair in alignment { not touches(pair, decision.stretch) }
    :chosen(chosen) => chosen.all(pair => alignment.has(pair))
      and alignment.all(pair => chosen.has(pair) or not touches(pair, decision.stretch))
  }
}

spec fn touches(pair: Pair, stretch: Stretch) -> Bool {
  stretch.taps.start <= pair.tap < stretch.taps.end
    or stretch.beats.start <= pair.beat < stretch.beats.end
}
