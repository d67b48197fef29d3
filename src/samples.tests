// Recordings, answers and corrections for the other tests.
import random
import ./correction { Correction }
import ./decision { Decision, Verdict }
import ./doubts { Doubt }
import ./nearby
import ./pairing { Pair, Span }
import ./recording { Milliseconds, Recording, Time }

fn times(micros: [Int]) -> List<Time> {
  micros.map(time => Time.read("{Milliseconds.units(time)}") else panic("that's a time"))
}

pub fn in_micros(beats: [Int], taps: [Int]) -> Recording {
  Recording.new(times(beats), times(taps)) catch _ { panic("the beats are valid") }
}

// The times are in milliseconds.
pub fn recorded(beats: [Int], taps: [Int]) -> Recording {
  in_micros(beats.map(beat => beat * 1000), taps.map(tap => tap * 1000))
}

// The beats are at 0 ms, 500 ms and so on.
pub fn to_metronome(beat_count: Size, taps: [Int]) -> Recording {
  recorded(List.filled_by(beat_count, beat => beat * 500), taps)
}

// Eight beats with a tap 20 ms before each, and these taps too.
pub fn with_extra_taps(extra: [Int]) -> Recording {
  to_metronome(8, List.filled_by(8, beat => beat * 500 - 20) + extra)
}

// There's a question at beat 3, and another at beat 5.
pub fn double_taps() -> Recording {
  to_metronome(7, [0, 500, 925, 1085, 1500, 1925, 2085, 2500, 3000])
}

// A trial that's short enough to try every pairing of, with taps anywhere around an uneven beat.
pub fn tiny(seed: u64) -> Recording {
  var rng = random.new(seed)
  tap_count = rng.below(12)
  taps = List.filled_by(tap_count, _ => rng.between(-60, 330) * 10)
  recorded([0, 500, 900, 1200, 1800, 2300, 2700], taps)
}

// Taps that have nothing to do with the beat, and so raise many questions.
pub fn erratic(seed: u64) -> Recording {
  var rng = random.new(seed)
  to_metronome(30, List.filled_by(35, _ => rng.between(-600, 15_000)))
}

// An uneven beat with pauses of up to a minute. Every beat is tapped, and some on both sides.
pub fn paused(seed: u64) -> Recording {
  var rng = random.new(seed), beats = List<Int>(), taps = List<Int>(), now = 0
  for _ in 0..30 {
    now += if rng.chance(0.15) { rng.between(1000, 60_000) } else { rng.between(400, 700) }
    beats.push(now)
    if rng.chance(0.15) {
      taps.extend([now - rng.between(70, 90), now + rng.between(70, 90)])
    } else {
      taps.push(now + rng.between(-30, 30))
    }
  }

  recorded(beats, taps)
}

// Chooses A, B or an exclusion.
pub fn any_answer(edit rng: random.Rng, doubt: Doubt) -> Decision {
  verdicts: List<Verdict> = [:chosen(doubt.best), :chosen(doubt.rival), :excluded]
  Decision { stretch: doubt.stretch, verdict: verdicts[rng.below(3)] }
}

// Any correction that the trial view could ask for. It may well be refused.
pub fn any_correction(edit rng: random.Rng, recording: Recording) -> Correction {
  beat = rng.below(recording.beats.size)
  taps = nearby.candidates(recording, beat)
  match rng.below(4) {
    0 | 1 if taps.size() > 0 => :pair(Pair { tap: taps.start + rng.below(taps.size()), beat })
    2 => :exclude(Span { start: max(beat - rng.below(3), 0), end: beat + 1 })
    else => :skip(beat)
  }
}

// Writes each pair as (tap, beat).
pub fn tuples(pairs: [Pair]) -> List<(Int, Int)> { pairs.map(pair => (pair.tap, pair.beat)) }

// `meant` holds the pairs that the volunteer intended. Taps between beats aren't in it.
pub data Performance { recording: Recording, meant: List<Pair> }

// Simulates a volunteer who taps a little early to 60 beats of a swaying tempo, and who sometimes
// skips or bounces. One who `drifts` slides off the beat at beat 20, and is back on it by beat 36.
pub fn volunteer(seed: u64, drifts: Bool) -> Performance {
  var rng = random.new(seed), beats = List<Int>(), taps = List<Int>(), meant = List<Pair>()
  var now = 1000.0
  for beat in 0..60 {
    interval = 550.0 + 150.0 * (F64(beat) / 6.0).sin()
    now += interval
    beats.push(whole_number(now))
    if rng.chance(0.06) { continue }

    drift = if drifts { min(beat - 19, 36 - beat).clamp(0, 4) } else { 0 }
    if drift < 4 { meant.push(Pair { tap: taps.size, beat }) }
    tap = whole_number(now + interval * (F64(drift) / 8.0 - 0.06 + 0.04 * rng.normal()))
    taps.push(tap)
    if rng.chance(0.06) { taps.push(tap + rng.between(8, 60)) }
  }

  Performance { recording: recorded(beats, taps), meant }
}

fn whole_number(value: F64) -> Int { value.round().to_int() else panic("a trial is short") }
