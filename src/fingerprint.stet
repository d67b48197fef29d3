// Names each trial by a hash of its times, so that its saved decisions can find it again.
//
// Saved folders hold hashes of the *rough* times, which are rounded by way of a float, so those
// must stay as they are. Past 15 digits, a rough time can differ from the exact one. Two trials
// that aren't copies can then be look-alikes: they have the same rough times, or would swap theirs
// if the file were sorted, since taps in one microsecond keep the order of their rows.
//
// Look-alikes go by their *exact* times instead. So a decision that was saved under the rough ones,
// and could be either trial's, fits neither.
import codec
import sha256
import ./recording { Milliseconds, Recording, Time, Timing }

// Recordings that have the same hash are numbered in order. In a study those have no taps, and so
// no decisions.
pub fn fingerprints_of(recordings: [Recording]) -> List<Text> {
  claim result.size == recordings.size
  claim every j in 0..result.size {
    every i in 0..j { result[i] != result[j] }
  }

  var seen = Map<Text, Int>(), numbered = List<(Text, Int)>()
  for hash in hashes_of(recordings) {
    invariant every one in numbered { one.0.size == 64 and one.1 <= (seen.get(one.0) else 0) }
    invariant every j in 0..numbered.size {
      every i in 0..j { numbered[i] != numbered[j] }
    }

    seen.increment(hash)
    numbered.push((hash, seen[hash]))
  }

  numbered.map(((hash, number)) => "{hash}-{number}")
}

fn hashes_of(recordings: [Recording]) -> List<Text> {
  claim result.size == recordings.size and every hash in result { hash.size == 64 }

  var hashes = List<Text>(), alike = Map<Timing, List<Size>>()
  for at, recording in recordings {
    rough = rough_timing(recording)
    hashes.push(hash_of(rough))
    if rough.taps.is_empty() { continue }
    alike.get_or_insert(Timing { ..rough, taps: rough.taps.sorted() }, []).push(at)
  }

  for _, group in alike {
    if group.size == 1 { continue }
    for at in group {
      hashes[at] = hash_of(recordings[at].timing(), prefix: "exact;")
    }
  }

  hashes
}

fn hash_of(timing: Timing, prefix: Str = "") -> Text {
  claim result.size == 64

  times = "{prefix}{timing.beats.map(beat => "{beat}").join(",")};"
    + timing.taps.map(tap => "{tap}").join(",")
  codec.hex(sha256.sha256(times))
}

fn rough_timing(recording: Recording) -> Timing {
  Timing { beats: recording.beats.map(rough_micros), taps: recording.taps.map(rough_micros) }
}

fn rough_micros(time: Time) -> Int {
  if time.written.size <= 15 { return time.micros }
  float = time.written.to_float() else panic("a time is a number")
  Milliseconds.from_float(float, :half_even)?.units else panic("a time is in range")
}
