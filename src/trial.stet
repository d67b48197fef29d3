// One trial under review: its decisions, and the alignment and doubts that follow from them.
import ./decision { Decision, honors, is_sound }
import ./doubts { Doubt }
import ./nearby
import ./pairing { Pair, Span, Stretch, in_order }
import ./recording { Recording }
import ./score { Scorer }
import ./search { Gap }

// The decisions, the pairs and the doubts are each in order of time. A decision from an earlier
// session may reach into the lead-in, and still stands.
pub type Trial {
  pub readonly recording: Recording,
  pub readonly lead_in: Stretch,
  pub readonly decisions: List<Decision>,
  pub readonly pairs: List<Pair>,
  pub readonly doubts: List<Doubt>,
}
  claim in_order(@pairs)
  claim every decision in @decisions { honors(@pairs, decision) }
  claim are_consistent(@decisions)
  claim @lead_in == nearby.lead_in(@recording, @lead_in.beats.end)
  // The program makes no pair of its own in the lead-in, and asks nothing about it.
  claim every pair in @pairs { is_past(@lead_in, pair) or is_chosen(@decisions, pair) }
  claim every doubt in @doubts { asks_past(@lead_in, doubt) }
  // The pairs and the doubts depend on nothing else, such as the order of the researcher's changes.
  claim (@pairs, @doubts) == align(@recording, @lead_in, @decisions)

// The decisions overlap or cross, go beyond the trial, or hold no beat or pairs that are out of
// order. Or else one that doesn't stand is reopened.
pub data Contradiction {}

// Aligns a recording around these decisions, which may be in any order.
pub fn Trial.new(
  take recording: Recording,
  decisions: [Decision],
  lead_in_beats: Size = 0,
) -> Trial {
  claim if succeeds { identical(result.recording, recording) }
  claim if succeeds {
    every decision in decisions { result.decisions.has(decision) }
  }

  claim if succeeds { is_permutation(result.decisions, decisions) }
  claim if succeeds { nearby.is_lead_in(recording, lead_in_beats, result.lead_in) }

  by_time = in_time_order(decisions)
  if not can_hold(recording, by_time) { fail Contradiction {} }
  lead_in = nearby.lead_in(recording, lead_in_beats)
  (pairs, found) = align(recording, lead_in, by_time)
  Trial { recording, lead_in, decisions: by_time, pairs, doubts: found }
}

// Returns this trial realigned around one more decision.
pub fn Trial.with_decision(self, decision: Decision) -> Trial {
  claim if succeeds { identical(result.recording, @recording) }
  claim if succeeds { result.lead_in == @lead_in }
  claim if succeeds { result.decisions.has(decision) }
  claim if succeeds {
    every earlier in @decisions { result.decisions.has(earlier) }
  }

  claim if succeeds { is_permutation(result.decisions, @decisions + [decision]) }

  Trial.new(@recording, @decisions + [decision], @lead_in.beats.size())
}

// Returns this trial realigned without one of its decisions.
pub fn Trial.without_decision(self, decision: Decision) -> Trial {
  claim if succeeds { identical(result.recording, @recording) }
  claim if succeeds { result.lead_in == @lead_in }
  claim if succeeds {
    is_permutation(result.decisions, @decisions.filter(made => made != decision))
  }

  claim if succeeds { result.decisions.size == @decisions.size - 1 }

  if not @decisions.has(decision) { fail Contradiction {} }
  Trial.new(@recording, @decisions.filter(made => made != decision), @lead_in.beats.size())
}

pub fn Trial.pair_at(self, beat: Size) -> Pair? { @pairs.first_where(pair => pair.beat == beat) }

pub fn Trial.decision_at(self, beat: Size) -> read Decision? {
  @decisions.first_where(made => made.stretch.beats.has(beat))
}

// Whether `Trial.new` would accept these decisions.
pub fn hold_together(recording: Recording, decisions: [Decision]) -> Bool {
  can_hold(recording, in_time_order(decisions))
}

// Every decision holds a beat, but one that was made by hand may hold no tap.
fn in_time_order(decisions: [Decision]) -> List<Decision> {
  decisions.sorted_by(decision => decision.stretch.beats.start)
}

pub proof fn same_decisions_give_same_trial(one: Trial, other: Trial) {
  require identical(one.recording, other.recording), is_permutation(one.decisions, other.decisions)
  require one.lead_in.beats == other.lead_in.beats
  claim one == other

  permutation_sorted(
    one.decisions,
    other.decisions,
    (a, b) => a.stretch.beats.start < b.stretch.beats.start,
  )
}

spec fn are_consistent(decisions: [Decision]) -> Bool {
  every j, later in decisions {
    later.stretch.beats.start < later.stretch.beats.end
      and is_sound(later)
      and every i in 0..j { decisions[i].stretch.precedes(later.stretch) }
  }
}

spec fn is_chosen(decisions: [Decision], pair: Pair) -> Bool {
  any made in decisions { made.pairs().has(pair) }
}

spec fn is_past(lead_in: Stretch, pair: Pair) -> Bool {
  pair.tap >= lead_in.taps.end and pair.beat >= lead_in.beats.end
}

spec fn asks_past(lead_in: Stretch, doubt: Doubt) -> Bool {
  lead_in.precedes(doubt.stretch) and doubts.holds_its_pairs(doubt)
}

fn can_hold(recording: Recording, decisions: [Decision]) -> Bool {
  claim if result { are_consistent(decisions) }

  for at, decision in decisions {
    stretch = decision.stretch
    if stretch.taps.end > recording.taps.size { return false }
    if stretch.beats.size() == 0 or stretch.beats.end > recording.beats.size { return false }
    if at > 0 and not decisions[at - 1].stretch.precedes(stretch) { return false }
    if not decision.pairs().all(pair => stretch.has(pair)) { return false }
    if not pairing.is_in_order(decision.pairs()) { return false }
  }

  true
}

// Searches only the gaps between the decisions, so no score can ever outweigh one.
fn align(
  recording: Recording,
  lead_in: Stretch,
  decisions: [Decision],
) -> (List<Pair>, List<Doubt>) {
  proved require are_consistent(decisions)
  claim in_order(result.0)
  claim every decision in decisions { honors(result.0, decision) }
  claim every pair in result.0 { is_past(lead_in, pair) or is_chosen(decisions, pair) }
  claim every doubt in result.1 { asks_past(lead_in, doubt) }

  scorer = Scorer.new(recording)
  var pairs = List<Pair>(), found = List<Doubt>(), done = 0
  for at in 0..decisions.size + 1 {
    invariant 0 <= done <= at and (at <= decisions.size or done == at)
    invariant every i in done..at { decisions[i].is_blank() }
    invariant every i in 0..min(done, decisions.size) { honors(pairs, decisions[i]) }
    invariant at > decisions.size or every pair in pairs {
      done > 0
        and pair.tap < decisions[done - 1].stretch.taps.end
        and pair.beat < decisions[done - 1].stretch.beats.end
    }

    if at < decisions.size and decisions[at].is_blank() { continue }
    gap = past_lead_in(gap_around(recording, decisions, Span { start: done, end: at }), lead_in)
    best = search.best_pairs(scorer, gap, pair => scorer.fit(pair))
    found.append(doubts.find(scorer, gap, best))
    pairs.extend(best)
    if at < decisions.size { pairs.extend(decisions[at].pairs()) }
    done = at + 1
  }

  (pairs, found)
}

// The gap that holds this run of blank decisions. The run is usually empty.
fn gap_around(recording: Recording, decisions: [Decision], run: Span) -> Gap {
  blanks = decisions[run.start..run.end].map(blank => blank.stretch)
  var gap = Gap { stretch: recording.whole(), blanks }
  if decisions.get(run.start - 1) is some(earlier) {
    gap.stretch.taps.start = earlier.stretch.taps.end
    gap.stretch.beats.start = earlier.stretch.beats.end
    gap.before = earlier.pairs().last()
  }

  if decisions.get(run.end) is some(later) {
    gap.stretch.taps.end = later.stretch.taps.start
    gap.stretch.beats.end = later.stretch.beats.start
    gap.after = later.pairs().first()
  }

  gap
}

// As beside an exclusion, nothing in the lead-in steadies the pairs after it.
fn past_lead_in(take gap: Gap, lead_in: Stretch) -> Gap {
  gap.stretch.taps = gap.stretch.taps.from(lead_in.taps.end)
  gap.stretch.beats = gap.stretch.beats.from(lead_in.beats.end)
  if gap.before is some(pair) and not lead_in.is_clear_of(pair) { gap.before = none }
  gap
}
