// The times that were recorded in one trial. A Recording doesn't say whose trial it was or in which
// condition, so code that is given only Recordings can't reveal either.
import ./pairing { Pair, Span, Stretch }

pub type Milliseconds = Decimal(3)

// This is over a century, so times may count from 1970.
type Micros = Int where -4_000_000_000_000_000 <= it <= 4_000_000_000_000_000

// Calculations use `micros`. An export repeats `written`, so that not even a last digit changes.
pub type Time { pub readonly micros: Micros, pub readonly written: Text }

// Reads a number of milliseconds.
pub fn Time.read(written: Str) -> Time? {
  claim if result is some(time) { time.written == written }

  Time { micros: try Micros.of(try nearest_micros(written)), written }
}

// Rounds the digits themselves, with a tie going to the even microsecond. A float would round
// twice, and so could be a microsecond off for a time that counts from 1970.
fn nearest_micros(written: Str) -> Int? {
  if Milliseconds.read(written) is some(exact) { return exact.units }

  // The float checks the spelling, and deals with an exponent that's far out either way.
  magnitude = (try written.to_float()).abs()
  if magnitude < 0.0004 { return 0 }

  lowercase = written.lower_ascii()
  (mantissa, exponent) = lowercase.trim_prefix("+").trim_prefix("-").cut('e')
  (whole, fraction) = mantissa.cut('.')
  point = 1 + whole.size + (try (exponent else "0").to_int()) + 3
  digits = "0{whole}{fraction else ""}".pad_end(point, '0')
  kept = try Micros.of(try digits[..point].to_int())
  dropped = digits[point..]
  half = "5".pad_end(dropped.size, '0')
  rounded = if dropped > half or (dropped == half and kept % 2 == 1) { kept + 1 } else { kept }
  if written.starts_with("-") { -rounded } else { rounded }
}

// The microseconds from `earlier` to this time.
pub fn Time.since(self, earlier: Time) -> Int { @micros - earlier.micros }

// Both lists are in order of time. Everywhere else, a tap or a beat is its position here.
pub type Recording { pub readonly beats: List<Time>, pub readonly taps: List<Time> }
  claim @beats.size >= 2
  claim every j, later in @beats {
    every i in 0..j { @beats[i].micros < later.micros }
  }
  claim every j, later in @taps {
    every i in 0..j { @taps[i].micros <= later.micros }
  }

pub table Flaw  | message: Str {
  too_few_beats | "has fewer than two beats"
  repeated_beat | "has two beats at the same time"
}

pub fn Recording.new(take beats: List<Time>, take taps: List<Time>) -> Recording {
  // Sorting loses no time, and makes none up.
  claim if succeeds {
    is_permutation(result.beats, old beats) and is_permutation(result.taps, old taps)
  }

  if beats.size < 2 { fail Flaw.too_few_beats }
  beats.sort_by_int(beat => beat.micros)
  taps.sort_by_int(tap => tap.micros)
  for beat in 1..beats.size {
    if beats[beat - 1].micros == beats[beat].micros { fail Flaw.repeated_beat }
  }

  Recording { beats, taps }
}

// A recording's times in microseconds, without their spelling.
pub data Timing { beats: List<Int>, taps: List<Int> }

pub fn Recording.timing(self) -> Timing {
  Timing { beats: @beats.map(beat => beat.micros), taps: @taps.map(tap => tap.micros) }
}

pub fn Recording.whole(self) -> Stretch {
  Stretch { taps: Span { start: 0, end: @taps.size }, beats: Span { start: 0, end: @beats.size } }
}

// The timing error, which is negative if the tap came before its beat.
pub fn Recording.error(self, pair: Pair) -> Milliseconds {
  Milliseconds.units(@taps[pair.tap].since(@beats[pair.beat]))
}

// The first beat that's later than this tap, or the number of beats if none is.
pub fn Recording.beat_after(self, tap: Size) -> Size {
  @beats.partition_point(beat => beat.micros <= @taps[tap].micros)
}

// The microseconds from this beat to the next.
pub fn Recording.interval(self, beat: Size) -> Int { @beats[beat + 1].since(@beats[beat]) }

// The beat that starts the interval which this tap falls in. Before the first beat and after the
// last, the nearest interval stands in.
pub fn Recording.interval_start(self, tap: Size) -> Size {
  @beat_after(tap).clamp(1, @beats.size - 1) - 1
}

pub fn Recording.interval_at(self, tap: Size) -> Int { @interval(@interval_start(tap)) }
