// What became of each tap and each beat. The export's counts, the timelines, the trial view's words
// and the search for loose ends all go by this.
import ./decision { Decision }
import ./pairing { Pair, Span, Stretch }
import ./trial { Trial }

// An unpaired beat is a skip, and an unpaired tap is a bounce or a stray.
pub type Fate = paired | unpaired | excluded | lead_in

pub type EventKind = tap | beat

pub fn EventKind.in_pair(self, pair: Pair) -> Size {
  match self {
    :tap => pair.tap
    :beat => pair.beat
  }
}

pub fn EventKind.in_stretch(self, stretch: Stretch) -> Span {
  match self {
    :tap => stretch.taps
    :beat => stretch.beats
  }
}

// The fate of a tap or a beat that's in no pair. A decision that holds it comes before the lead-in.
fn without_pair(holder: read Decision?, is_in_lead_in: Bool) -> Fate {
  match holder {
    some(made) => if made.verdict is :excluded { :excluded } else { :unpaired }
    none => if is_in_lead_in { :lead_in } else { :unpaired }
  }
}

// The fate of one tap or beat. The caller says whether it's paired, since a timeline may show other
// pairs than the trial's own.
pub fn of_one(trial: Trial, kind: EventKind, at: Size, is_paired: Bool) -> Fate {
  claim if is_paired == trial.pairs.any(pair => kind.in_pair(pair) == at) {
    result == expected_fate(trial, kind, at)
  }

  if is_paired { return :paired }
  holder = trial.decisions.first_where(made => kind.in_stretch(made.stretch).has(at))
  without_pair(holder, kind.in_stretch(trial.lead_in).has(at))
}

// The fates of all of a trial's taps, or of all its beats, with no search for each one.
pub fn of_all(trial: Trial, kind: EventKind) -> List<Fate> {
  claim result.size
    == if kind is :tap { trial.recording.taps.size } else { trial.recording.beats.size }
  claim every at, fate in result { fate == expected_fate(trial, kind, at) }
  claim trial.pairs.size
      + result.count(fate => fate is :unpaired)
      + result.count(fate => fate is :excluded)
      + result.count(fate => fate is :lead_in)
    == result.size

  lead_in = kind.in_stretch(trial.lead_in)
  count = kind.in_stretch(trial.recording.whole()).size()
  var all = List.filled_by(count, at => without_pair(none, lead_in.has(at)))
  for made in trial.decisions {
    held = kind.in_stretch(made.stretch)
    for at in held.start..held.end { all[at] = without_pair(made, lead_in.has(at)) }
  }

  for pair in trial.pairs { all[kind.in_pair(pair)] = :paired }

  all
}

spec fn expected_fate(trial: Trial, kind: EventKind, at: Int) -> Fate {
  if kind is :tap { tap_fate(trial, at) } else { beat_fate(trial, at) }
}

// The reasons, as NOTES.md gives them. These call nothing that the code above uses.
pub spec fn tap_fate(trial: Trial, tap: Int) -> Fate {
  fate_of(
    trial.pairs.any(pair => pair.tap == tap),
    trial.decisions.any(
      made => made.verdict is :excluded and made.stretch.taps.start <= tap < made.stretch.taps.end
    ),
    trial.lead_in.taps.start <= tap < trial.lead_in.taps.end
      and not trial.decisions.any(made => made.stretch.taps.start <= tap < made.stretch.taps.end),
  )
}

pub spec fn beat_fate(trial: Trial, beat: Int) -> Fate {
  fate_of(
    trial.pairs.any(pair => pair.beat == beat),
    trial.decisions.any(
      made => made.verdict is :excluded
        and made.stretch.beats.start <= beat < made.stretch.beats.end
    ),
    trial.lead_in.beats.start <= beat < trial.lead_in.beats.end
      and not trial.decisions.any(
        made => made.stretch.beats.start <= beat < made.stretch.beats.end
      ),
  )
}

spec fn fate_of(is_paired: Bool, is_excluded: Bool, is_undecided_lead_in: Bool) -> Fate {
  if is_paired { return :paired }
  if is_excluded { :excluded } else if is_undecided_lead_in { :lead_in } else { :unpaired }
}
