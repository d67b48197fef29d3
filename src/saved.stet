// The file that keeps the answers between sessions. It holds no label and no time.
import json { Json }
import ./decision { Decision }
import ./recording { Recording }
import ./review { Answer, Review }

// A trial is named by its fingerprint, so its answers follow it if the lab's file grows or is
// sorted, and are never applied to other times.
data Entry { trial: Text, decision: Decision }
data Saved { answers: List<Entry> }

Saved is Json { is_saved = true }

pub table Problem | message: LogLine {
  damaged         | "decisions.json is damaged"
  other_times     | "a trial that has decisions is missing from the recordings, or its times differ"
}

pub fn encode(current: Review) -> Text {
  answers = current.answers.map(answer => {
    Entry { trial: current.fingerprints[answer.trial], decision: answer.decision }
  })

  json.encode(Saved { answers })
}

pub fn resume(recordings: [Recording], contents: [u8]) -> Review {
  file = json.decode_saved<Saved>(contents) catch _ { fail Problem.damaged }
  var trials = Map<Text, Size>()
  for trial, fingerprint in review.fingerprints_of(recordings) { trials[fingerprint] = trial }

  answers = file.answers.map(entry => {
    trial = trials.get(entry.trial) else fail Problem.other_times
    Answer { trial, decision: entry.decision }
  })

  Review.new(recordings, answers) catch _ { fail Problem.damaged }
}
