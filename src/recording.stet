// The times that were recorded in one trial. A Recording doesn't say whose trial it was or in which
// condition, so code that is given only Recordings can't reveal either.

pub type Milliseconds = Decimal(3)

// A time is read as a float, which holds every microsecond up to here. That's over a century, so
// times may count from 1970.
type Micros = Int where -4_000_000_000_000_000 <= it <= 4_000_000_000_000_000

// Calculations use `micros`. An export repeats `written`, so that not even a last digit changes.
pub type Time { pub readonly micros: Micros, pub readonly written: Text }

// Reads a number of milliseconds.
pub fn Time.read(written: Str) -> Time? {
  claim if result is some(time) { time.written == written }

  rounded = try Milliseconds.from_float(try written.to_float(), :half_even)
  Time { micros: try Micros.of(rounded.units), written }
}

// The microseconds from `earlier` to this time.
pub fn Time.since(self, earlier: Time) -> Int { @micros - earlier.micros }

// Both lists are in order of time. Everywhere else, a tap or a beat is its position here.
pub type Recording { pub readonly beats: List<Time>, pub readonly taps: List<Time> }

pub table Flaw  | message: Str {
  too_few_beats | "has fewer than two beats"
  repeated_beat | "has two beats at the same time"
}

pub fn Recording.new(take beats: List<Time>, take taps: List<Time>) -> Recording {
  if beats.size < 2 { fail Flaw.too_few_beats }
  beats.sort_by_int(beat => beat.micros)
  taps.sort_by_int(tap => tap.micros)
  for beat in 1..beats.size {
    if beats[beat - 1].micros == beats[beat].micros { fail Flaw.repeated_beat }
  }

  Recording { beats, taps }
}
