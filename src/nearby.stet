// Which taps are near a beat, and which beat is nearest to a tap. A tie goes to the earlier one.
import ./pairing { Span, Stretch }
import ./recording { Recording }

pub spec fn is_nearest_beat(recording: Recording, tap: Int, beat: Int) -> Bool {
  0 <= tap < recording.taps.size
    and 0 <= beat < recording.beats.size
    and every other, time in recording.beats {
      own = (recording.beats[beat].micros - recording.taps[tap].micros).abs()
      distance = (time.micros - recording.taps[tap].micros).abs()
      own < distance or (own == distance and beat <= other)
    }
}

pub fn nearest_beat(recording: Recording, tap: Size) -> Size {
  claim is_nearest_beat(recording, tap, result)

  later = recording.beat_after(tap).clamp(1, recording.beats.size - 1)
  time = recording.taps[tap]
  is_past_halfway = time.since(recording.beats[later - 1]) > recording.beats[later].since(time)
  if is_past_halfway { later } else { later - 1 }
}

// The taps whose nearest beat is one of these.
pub fn taps_nearest_to(recording: Recording, beats: Span) -> Span {
  claim every tap in 0..recording.taps.size {
    every beat in 0..recording.beats.size {
      if is_nearest_beat(recording, tap, beat) { result.has(tap) == beats.has(beat) }
    }
  }

  Span { start: taps_short_of(recording, beats.start), end: taps_short_of(recording, beats.end) }
}

// The first `count` beats, or all of them if there are fewer, with the taps that are nearest to
// them.
pub fn lead_in(recording: Recording, count: Size) -> Stretch {
  claim is_lead_in(recording, count, result)

  beats = Span { start: 0, end: min(count, recording.beats.size) }
  Stretch { taps: taps_nearest_to(recording, beats), beats }
}

pub spec fn is_lead_in(recording: Recording, count: Int, stretch: Stretch) -> Bool {
  stretch.taps.start == stretch.beats.start == 0
    and stretch.beats.end == min(count, recording.beats.size)
    and every tap in 0..recording.taps.size {
      every beat in 0..recording.beats.size {
        if is_nearest_beat(recording, tap, beat) { stretch.taps.has(tap) == (beat < count) }
      }
    }
}

// How many taps are nearest to a beat before this one.
fn taps_short_of(recording: Recording, beat: Size) -> Size {
  if beat == 0 { return 0 }
  if beat == recording.beats.size { return recording.taps.size }
  (earlier, later) = (recording.beats[beat - 1], recording.beats[beat])
  recording.taps.partition_point(tap => tap.since(earlier) <= later.since(tap))
}

// The taps that may be paired with a beat by hand, which are those strictly between its neighbors.
pub fn candidates(recording: Recording, beat: Size) -> Span {
  require beat < recording.beats.size
  claim every tap: Size { result.has(tap) == is_candidate(recording, tap, beat) }

  (from, to) = (neighbor_micros(recording, beat, -1), neighbor_micros(recording, beat, 1))
  Span {
    start: recording.taps.partition_point(tap => tap.micros <= from),
    end: recording.taps.partition_point(tap => tap.micros < to),
  }
}

spec fn is_candidate(recording: Recording, tap: Int, beat: Int) -> Bool {
  (beats, last) = (recording.beats, recording.beats.size - 1)
  if not (0 <= tap < recording.taps.size and 0 <= beat <= last) { return false }
  error = recording.taps[tap].micros - beats[beat].micros
  before = beats[max(beat, 1)].micros - beats[max(beat, 1) - 1].micros
  after = beats[min(beat + 1, last)].micros - beats[min(beat + 1, last) - 1].micros
  -before < error < after
}

// At a trial's ends, the missing neighbor is as far away as the other.
fn neighbor_micros(recording: Recording, beat: Size, side: Int) -> Int {
  if recording.beats.get(beat + side) is some(neighbor) { return neighbor.micros }
  2 * recording.beats[beat].micros - recording.beats[beat - side].micros
}

pub fn nearest_candidate(recording: Recording, beat: Size) -> Size? {
  Span { start, end } = candidates(recording, beat)
  time = recording.beats[beat]
  start + (try recording.taps[start..end].find_min_by(tap => tap.since(time).abs()))
}
