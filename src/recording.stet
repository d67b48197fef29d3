// The times that were recorded in one trial. A Recording doesn't say whose trial it was or in which
// condition, so code that is given only Recordings can't reveal either.
import ./pairing { Pair, Span, Stretch }

pub type Milliseconds = Decimal(3)

// A time is read as a float, which holds every microsecond up to here. That's over a century, so
// times may count from 1970.
type Micros = Int where -4_000_000_000_000_000 <= it <= 4_000_000_000_000_000

// Calculations use `micros`. An export repeats `written`, so that not even a last digit changes.
pub type Time { pub readonly micros: Micros, pub readonly written: Text }

// Reads a number of milliseconds.
pub fn Time.read(written: Str) -> Time? {
  claim if result is some(time) { time.written == written }

  rounded = try Milliseconds.from_float(try written.to_float(), :half_even)
  Time { micros: try Micros.of(rounded.units), written }
}

// The microseconds from `earlier` to this time.
pub fn Time.since(self, earlier: Time) -> Int { @micros - earlier.micros }

// Both lists are in order of time. Everywhere else, a tap or a beat is its position here.
pub type Recording { pub readonly beats: List<Time>, pub readonly taps: List<Time> }
  claim @beats.size >= 2
  claim every j, later in @beats {
    every i in 0..j { @beats[i].micros < later.micros }
  }
  claim every j, later in @taps {
    every i in 0..j { @taps[i].micros <= later.micros }
  }

pub table Flaw  | message: Str {
  too_few_beats | "has fewer than two beats"
  repeated_beat | "has two beats at the same time"
}

pub fn Recording.new(take beats: List<Time>, take taps: List<Time>) -> Recording {
  if beats.size < 2 { fail Flaw.too_few_beats }
  beats.sort_by_int(beat => beat.micros)
  taps.sort_by_int(tap => tap.micros)
  for beat in 1..beats.size {
    if beats[beat - 1].micros == beats[beat].micros { fail Flaw.repeated_beat }
  }

  Recording { beats, taps }
}

pub fn Recording.whole(self) -> Stretch {
  Stretch { taps: Span { start: 0, end: @taps.size }, beats: Span { start: 0, end: @beats.size } }
}

// The timing error, which is negative if the tap came before its beat.
pub fn Recording.error(self, pair: Pair) -> Milliseconds {
  Milliseconds.units(@taps[pair.tap].since(@beats[pair.beat]))
}

// The first beat that's later than this tap, or the number of beats if none is.
pub fn Recording.beat_after(self, tap: Size) -> Size {
  @beats.partition_point(beat => beat.micros <= @taps[tap].micros)
}

// The microseconds between the beats on either side of this tap. Before the first beat and after
// the last, the nearest interval stands in.
pub fn Recording.interval_at(self, tap: Size) -> Int {
  end = @beat_after(tap).clamp(1, @beats.size - 1)
  @beats[end].since(@beats[end - 1])
}
