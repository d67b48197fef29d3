// Recordings for the other tests.
import random
import ./pairing { Pair }
import ./recording { Recording, Time }

fn times(milliseconds: [Int]) -> List<Time> {
  milliseconds.map(time => Time.read("{time}") else panic("that's a time"))
}

pub fn recorded(beats: [Int], taps: [Int]) -> Recording {
  Recording.new(times(beats), times(taps)) catch _ { panic("the beats are valid") }
}

// The beats are at 0 ms, 500 ms and so on.
pub fn to_metronome(beat_count: Size, taps: [Int]) -> Recording {
  recorded(List.filled_by(beat_count, beat => beat * 500), taps)
}

// A trial that's short enough to try every pairing of, with taps anywhere around an uneven beat.
pub fn tiny(seed: u64) -> Recording {
  var rng = random.new(seed)
  tap_count = rng.below(12)
  taps = List.filled_by(tap_count, _ => rng.between(-60, 330) * 10)
  recorded([0, 500, 900, 1200, 1800, 2300, 2700], taps)
}

// Writes each pair as (tap, beat).
pub fn tuples(pairs: [Pair]) -> List<(Int, Int)> { pairs.map(pair => (pair.tap, pair.beat)) }
