// The file that keeps the changes between sessions. It holds no label and no time.
import json { Json }
import ./decision { Decision }
import ./fingerprint { fingerprints_of }
import ./recording { Recording }
import ./review { Change, Review, all_stand }

// A trial is named by its fingerprint, so its changes follow it if the lab's file grows or is
// sorted, and are never applied to other times.
data Entry { trial: Text, decision: Decision, is_reopening: Bool = false }
data Saved { changes: List<Entry> }

Saved is Json {
  is_saved = true
  changes as "answers"
}

pub table Problem | message: LogLine {
  damaged         | "decisions.json is damaged"
  other_times     | "a trial that has decisions is missing from the recordings, or its times differ"
}

// The contents that a review last read or saved, and any that its failed saves have left since.
// They're frozen because a session is copied for every key.
pub type Seen { versions: List<Frozen<List<u8>>> }

pub fn Seen.new(take contents: List<u8>) -> Seen { Seen { versions: [Frozen.of(contents)] } }

pub fn Seen.add(edit self, take contents: List<u8>) { @versions.push(Frozen.of(contents)) }

// The same changes count however they're spelled, as by an older version.
pub fn Seen.has(self, contents: [u8]) -> Bool {
  if @versions.any(version => version.value == contents) { return true }
  changes = entries_in(contents) else return false
  @versions.any(version => entries_in(version.value) == changes)
}

fn entries_in(contents: [u8]) -> List<Entry>? {
  file = json.decode_saved<Saved>(contents) catch _ { return none }
  file.changes
}

pub fn no_changes() -> List<u8> { json.encode(Saved { changes: [] }).into_bytes() }

pub fn encode(current: Review) -> Text {
  claim holds(result, current)

  changes = current.changes.map(change => {
    Entry {
      trial: current.fingerprints[change.trial],
      decision: change.decision,
      is_reopening: change.is_reopening,
    }
  })

  json.encode(Saved { changes })
}

pub fn resume(recordings: [Recording], contents: [u8], lead_in_beats: Size = 0) -> Review {
  claim every written: Saved {
    if succeeds and json.spells(contents, written) {
      history(result) == in_trials(written.changes, result.fingerprints)
        and every at, entry in written.changes {
          result.fingerprints.has(entry.trial) or not stands(written.changes, at)
        }
    }
  }

  claim if succeeds { all_stand(result) }
  claim if succeeds { result.fingerprints == fingerprints_of(recordings) }
  claim if succeeds { result.lead_in_beats == lead_in_beats }
  claim if succeeds {
    result.trials.size == recordings.size
      and every at, recording in recordings { identical(result.trials[at].recording, recording) }
  }

  file = json.decode_saved<Saved>(contents) catch _ { fail Problem.damaged }
  fingerprints = fingerprints_of(recordings)
  var trials = Map<Text, Size>()
  for trial, fingerprint in fingerprints {
    invariant every name, at in trials { at < fingerprints.size and fingerprints[at] == name }
    invariant every at in 0..trial { trials.has(fingerprints[at]) }

    trials[fingerprint] = trial
  }

  check_missing_trials(file.changes, trials)
  proof filter_same(
    file.changes,
    entry => trials.has(entry.trial),
    entry => fingerprints.has(entry.trial),
  )
  changes = file.changes.filter(entry => trials.has(entry.trial)).map(entry => {
    Change {
      trial: trials[entry.trial],
      decision: entry.decision,
      is_reopening: entry.is_reopening,
    }
  })

  Review.new(recordings, changes, lead_in_beats) catch _ { fail Problem.damaged }
}

// The changes of a trial that's gone may be forgotten only if all of its decisions were reopened.
fn check_missing_trials(entries: [Entry], present: Map<Text, Size>) {
  claim if succeeds {
    every at, entry in entries { present.has(entry.trial) or not stands(entries, at) }
  }

  var standing = Set<(Text, Decision)>()
  for done, entry in entries {
    invariant every at in 0..done {
      present.has(entries[at].trial)
        or standing.has((entries[at].trial, entries[at].decision))
        or not stands(entries, at)
    }

    if present.has(entry.trial) { continue }
    made = (entry.trial, entry.decision)
    if standing.has(made) != entry.is_reopening { fail Problem.damaged }
    if entry.is_reopening { standing.swap_remove(made) } else { standing.add(made) }
  }

  if not standing.is_empty() { fail Problem.other_times }
}

// This entry is a decision, and no later one reopens it.
spec fn stands(entries: [Entry], at: Int) -> Bool {
  0 <= at < entries.size and every later in at..entries.size {
    entries[later] != Entry { ..entries[at], is_reopening: true }
  }
}

pub spec fn holds(contents: [u8], current: Review) -> Bool {
  any file: Saved {
    json.spells(contents, file) and file.changes == history(current)
  }
}

// Each of the review's changes, in order, under its trial's fingerprint.
spec fn history(current: Review) -> [Entry] {
  current.changes.map(change => {
    Entry {
      trial: current.fingerprints[change.trial],
      decision: change.decision,
      is_reopening: change.is_reopening,
    }
  })
}

spec fn in_trials(entries: [Entry], fingerprints: [Text]) -> [Entry] {
  entries.filter(entry => fingerprints.has(entry.trial))
}

// The next session has every trial in which a decision stands, and the same changes in the trials
// that it has. They all stand, even if the lab's file has grown or the lead-in is another.
pub proof fn changes_outlast_a_session(before: Review, recordings: [Recording], lead_in: Size) {
  claim if encode(before) returns contents and resume(recordings, contents, lead_in) returns after {
    every at, trial in before.trials {
      trial.decisions.is_empty() or after.fingerprints.has(before.fingerprints[at])
    }
  }

  claim if encode(before) returns contents and resume(recordings, contents, lead_in) returns after {
    history(after) == in_trials(history(before), after.fingerprints) and all_stand(after)
  }

  prove every at, trial in before.trials {
    trial.decisions.is_empty()
      or any i, change in before.changes { change.trial == at and stands(history(before), i) }
  } by {
    review.standing_was_never_reopened(before.changes, at)
  }
}

// With the same recordings and lead-in, it has the same decisions, pairs and questions too.
pub proof fn a_restart_changes_no_trial(before: Review, recordings: [Recording], lead_in: Size) {
  require before.lead_in_beats == lead_in
  require before.fingerprints == fingerprints_of(recordings)
  require before.trials.size == recordings.size
  require every at, recording in recordings { identical(before.trials[at].recording, recording) }
  claim if encode(before) returns contents and resume(recordings, contents, lead_in) returns after {
    after.changes == before.changes
      and every at, trial in before.trials { after.trials[at].value == trial.value }
  }

  if encode(before) returns contents and resume(recordings, contents, lead_in) returns after {
    prove history(after) == history(before)
    review.same_history_gives_same_trials(before, after)
  }
}
