// The file that keeps the answers between sessions. It holds no label and no time.
import json { Json }
import ./decision { Decision }
import ./recording { Recording }
import ./review { Answer, Review, all_stand }

// A trial is named by its fingerprint, so its answers follow it if the lab's file grows or is
// sorted, and are never applied to other times.
data Entry { trial: Text, decision: Decision }
data Saved { answers: List<Entry> }

Saved is Json { is_saved = true }

pub table Problem | message: LogLine {
  damaged         | "decisions.json is damaged"
  other_times     | "a trial that has decisions is missing from the recordings, or its times differ"
}

pub fn encode(current: Review) -> Text {
  claim holds(result, current)

  answers = current.answers.map(answer => {
    Entry { trial: current.fingerprints[answer.trial], decision: answer.decision }
  })

  json.encode(Saved { answers })
}

pub fn resume(recordings: [Recording], contents: [u8]) -> Review {
  claim every written: Saved {
    if succeeds and json.spells(contents, written) { lists_answers(written, result) }
  }

  claim if succeeds { all_stand(result, result.answers) }
  claim if succeeds { result.fingerprints == review.fingerprints_of(recordings) }
  claim if succeeds {
    result.trials.size == recordings.size
      and every at, recording in recordings { identical(result.trials[at].recording, recording) }
  }

  file = json.decode_saved<Saved>(contents) catch _ { fail Problem.damaged }
  fingerprints = review.fingerprints_of(recordings)
  var trials = Map<Text, Size>()
  for trial, fingerprint in fingerprints {
    invariant every name, at in trials { at < fingerprints.size and fingerprints[at] == name }

    trials[fingerprint] = trial
  }

  answers = file.answers.map(entry => {
    trial = trials.get(entry.trial) else fail Problem.other_times
    Answer { trial, decision: entry.decision }
  })

  Review.new(recordings, answers) catch _ { fail Problem.damaged }
}

pub spec fn holds(contents: [u8], current: Review) -> Bool {
  any file: Saved { json.spells(contents, file) and lists_answers(file, current) }
}

// The file has each of the review's answers, in order, under its trial's fingerprint, and no other.
spec fn lists_answers(file: Saved, current: Review) -> Bool {
  file.answers.size == current.answers.size and every at, answer in current.answers {
    file.answers[at].decision == answer.decision
      and file.answers[at].trial == current.fingerprints[answer.trial]
  }
}

// The next session has the same answers, and they all stand, even if the lab's file has grown.
pub proof fn answers_outlast_a_session(before: Review, recordings: [Recording]) {
  claim if encode(before) returns contents and resume(recordings, contents) returns after {
    after.answers.size == before.answers.size
      and all_stand(after, after.answers)
      and every at, answer in before.answers {
        after.answers[at].decision == answer.decision
          and after.fingerprints[after.answers[at].trial] == before.fingerprints[answer.trial]
      }
  }
}
