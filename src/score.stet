// Says how believable a pairing is. Its score is the `fit` of each pair, plus the `steadiness` from
// each pair to the next. A tap or a beat that's left out scores nothing.
//
// A phase is a tap's distance from a beat, in thousandths of the interval that the tap falls in, so
// it means the same at every tempo. It's negative if the tap is early.
import ./pairing { Pair }
import ./recording { Recording }

const whole_interval = 1000

const best_fit = 700
const fit_lost_per_phase = 3

// A tap that's further than this from where it's expected is between beats. There one beat is
// hardly likelier than the other, so the fit levels off. It's below zero, which leaves a lone tap
// out, but by less than `best_steadiness`, which lets a pairing follow a volunteer who drifts.
const offbeat_phase = 310
const offbeat_phase_per_point = 2

const best_steadiness = 600

// A volunteer isn't expected to hold a phase across more beats or taps than these.
pub const steady_beats = 3
pub const steady_taps = 8

// A tap that follows another this closely may be a bounce of the key, and is likelier to be one the
// closer it is. At a fast tempo the limit is half of the interval.
const bounce_micros = 150_000
const worst_bounce_penalty = 2000

// Another pairing competes with the best if it loses less than this for each pair that they don't
// share. One that loses exactly this much may or may not be asked about.
pub const doubt_margin = 200

// `usual_phase` is where this volunteer tends to tap. Most people are a little early.
pub type Scorer { pub readonly recording: read Recording, usual_phase: Int }

pub fn Scorer.new(recording: Recording) -> Scorer {
  // Taps that are far from any beat count as zero, so that offbeat tapping never becomes the norm.
  var total = 0
  for tap in 0..recording.taps.size {
    for pair in possible_pairs(recording, tap) {
      offset = phase(recording, pair)
      if offset.abs() < whole_interval / 4 { total += offset }
    }
  }

  Scorer {
    recording,
    usual_phase: if recording.taps.is_empty() { 0 } else { total / recording.taps.size },
  }
}

// Pairs a tap with the beat on each side of it, the later one first, if that's within an interval.
pub fn possible_pairs(recording: Recording, tap: Size) -> List<Pair> {
  next = recording.beat_after(tap)
  var pairs = List<Pair>()
  if next < recording.beats.size { pairs.push(Pair { tap, beat: next }) }
  if next > 0 { pairs.push(Pair { tap, beat: next - 1 }) }
  pairs.filter(pair => phase(recording, pair).abs() < whole_interval)
}

fn phase(recording: Recording, pair: Pair) -> Int {
  recording.error(pair).units * whole_interval / capped_interval(recording, pair.tap)
}

// A tap's interval counts for at most one and a half times each interval next to it. Otherwise a
// tap that's well into a long pause would seem close to the beat.
fn capped_interval(recording: Recording, tap: Size) -> Int {
  own = recording.interval_start(tap)
  var interval = recording.interval(own)
  for neighbor in [own - 1, own + 1] {
    if 0 <= neighbor < recording.beats.size - 1 {
      interval = min(interval, recording.interval(neighbor) * 3 / 2)
    }
  }

  interval
}

fn bounce_penalty(recording: Recording, tap: Size) -> Int {
  if tap == 0 { return 0 }
  gap = recording.taps[tap].since(recording.taps[tap - 1])
  limit = min(bounce_micros, recording.interval_at(tap) / 2)
  if gap < limit { worst_bounce_penalty * (limit - gap) / limit } else { 0 }
}

// This doesn't go by the penalty, which rounds down to zero just inside the limit.
pub fn may_be_bounce(recording: Recording, tap: Size) -> Bool {
  if tap == 0 { return false }
  gap = recording.taps[tap].since(recording.taps[tap - 1])
  gap < bounce_micros and 2 * gap < recording.interval_at(tap)
}

fn Scorer.distance(self, pair: Pair) -> Int { (phase(@recording, pair) - @usual_phase).abs() }

// This doesn't go by the phase, which is rounded.
pub fn Scorer.is_offbeat(self, pair: Pair) -> Bool {
  interval = i128(capped_interval(@recording, pair.tap))
  offset = i128(@recording.error(pair).units) * whole_interval - interval * @usual_phase
  max(offset, -offset) > interval * offbeat_phase
}

pub fn Scorer.fit(self, pair: Pair) -> Int {
  distance = @distance(pair)
  near_part = min(distance, offbeat_phase)
  lost = near_part * fit_lost_per_phase + (distance - near_part) / offbeat_phase_per_point
  best_fit - lost - bounce_penalty(@recording, pair.tap)
}

// The reward for keeping nearly the same phase from one pair to the next, if there are both. It
// fades with each beat that's skipped between them.
pub fn Scorer.steadiness(self, earlier: Pair?, later: Pair?) -> Int {
  (some(from), some(to)) = (earlier, later) else return 0
  if to.beat - from.beat > steady_beats or to.tap - from.tap > steady_taps { return 0 }
  change = (phase(@recording, to) - phase(@recording, from)).abs()
  max(best_steadiness - change, 0) / (to.beat - from.beat)
}
