// Pairs of taps and beats, and the stretches of a trial that hold them.

pub data Pair { tap: Size, beat: Size }

pub fn Pair.precedes(self, later: Pair) -> Bool { @tap < later.tap and @beat < later.beat }

// Each tap matches at most one beat and each beat at most one tap, always in order.
pub spec fn in_order(pairs: [Pair]) -> Bool {
  every j in 0..pairs.size {
    every i in 0..j {
      pairs[i].tap < pairs[j].tap and pairs[i].beat < pairs[j].beat
    }
  }
}

pub fn is_in_order(pairs: [Pair]) -> Bool {
  claim result == in_order(pairs)

  for at, pair in pairs {
    if at > 0 and not pairs[at - 1].precedes(pair) { return false }
  }

  true
}

// The positions from `start` up to, but not including, `end`.
pub data Span { start: Size, end: Size } where start <= end

pub fn Span.only(position: Size) -> Span { Span { start: position, end: position + 1 } }

pub fn Span.size(self) -> Size { @end - @start }

pub fn Span.has(self, position: Int) -> Bool { @start <= position < @end }

// The part from this position on, which may be empty.
pub fn Span.from(self, position: Size) -> Span {
  Span { start: min(max(@start, position), @end), end: @end }
}

pub fn Span.first_shared(self, other: Span) -> Size? {
  first = max(@start, other.start)
  if first < min(@end, other.end) { first } else { none }
}

pub data Stretch { taps: Span, beats: Span }

pub fn Stretch.has(self, pair: Pair) -> Bool { @taps.has(pair.tap) and @beats.has(pair.beat) }

// The pair neither uses the stretch nor crosses it.
pub fn Stretch.is_clear_of(self, pair: Pair) -> Bool {
  (pair.tap < @taps.start and pair.beat < @beats.start)
    or (pair.tap >= @taps.end and pair.beat >= @beats.end)
}

pub fn Stretch.precedes(self, later: Stretch) -> Bool {
  @taps.end <= later.taps.start and @beats.end <= later.beats.start
}
