import random
import ./app { App, Choice }
import ./cursor { Cursor, Tool }
import ./rows { lab_file, trial_rows }
import ./samples { erratic, in_micros, to_metronome, tuples }
import ./study { Study }

fn after_answers(recordings: [Recording], count: Int) -> Review {
  var current = Review.new(recordings, [])
  for at in 0..count {
    question = current.question(0) else panic("the queue is long enough")
    decision = Decision {
      stretch: question.doubt.stretch,
      verdict: if at % 2 == 0 { :chosen(question.doubt.rival) } else { :excluded },
    }

    current.apply(Change { trial: question.trial, decision })
  }

  current
}

test "answers follow their trial when the study grows" {
  before = after_answers([erratic(1)], 2)
  after = resume([erratic(2), erratic(1)], encode(before))
  expect after.trials[1] == before.trials[0] and after.trials[0].decisions == []
}

test "two trials with the same times keep their own answers" {
  twins = [erratic(1), erratic(1)]
  before = after_answers(twins, 2)
  expect resume(twins, encode(before)) == before
}

test "answers aren't applied to other times" {
  expect resume([erratic(2)], encode(after_answers([erratic(1)], 1))) fails Problem.other_times
}

test "a file that's cut short is refused" (length: u16) {
  file = encode(after_answers([erratic(1)], 2))
  expect resume([erratic(1)], file.bytes[..Int(length) % file.size]) fails Problem.damaged
}

test "a changed digit doesn't cause a panic" {
  file = encode(after_answers([erratic(1)], 2)).into_bytes()
  for position in 0..file.size {
    for digit in "059".bytes {
      var changed = copy file
      changed[position] = digit
      resumed = resume([erratic(1)], changed) catch _ { continue }
      expect resumed.changes.size == 2
    }
  }
}

test "a microsecond's change in any one time is noticed" {
  original: List<Int> = [0, 500_000, 1_000_000, 0, 425_000, 585_000, 1_000_000]
  file = encode(after_answers([in_micros(original[..3], original[3..])], 1))
  var changed = copy original
  changed[each(0..7)] += 1
  expect resume([in_micros(changed[..3], changed[3..])], file) fails Problem.other_times
}

// A change to the fingerprints would lock a lab out of the decisions that it has already made.
const first_version: [u8] = embed "golden/decisions.json"

test "a file that the first version saved is still read" {
  resumed = resume([samples.double_taps()], first_version)
  expect tuples(resumed.trials[0].pairs) == [(0, 0), (1, 1), (3, 2), (4, 3), (7, 5), (8, 6)]
  expect resumed.open_count() == 0
}

test "a reopening is saved, and can be undone in the next session" {
  before = after_answers([erratic(1)], 2)
  var reopened = copy before
  reopened.apply(Change { ..before.changes[0], is_reopening: true })
  var resumed = resume([erratic(1)], encode(reopened))
  expect resumed == reopened and resumed.decided_count() == 1
  expect resumed.trials[0].decisions == [before.changes[1].decision]
  _ = resumed.undo()
  expect resumed == before
}

test "a history that couldn't have happened is refused, even if it ends well" {
  made = json.decode_saved<Saved>(encode(after_answers([erratic(1)], 1))).changes[0]
  reopened = Entry { ..made, is_reopening: true }
  rival = Entry { ..made, decision: Decision { ..made.decision, verdict: :excluded } }
  histories: List<List<Entry>> = [[reopened], [made, reopened, reopened], [made, rival, reopened]]
  for changes in histories {
    expect resume([erratic(1)], json.encode(Saved { changes })) fails Problem.damaged
  }
}

test "a reopening in a missing trial is forgotten only with its decision" {
  made = json.decode_saved<Saved>(encode(after_answers([erratic(1)], 1))).changes[0]
  changes: List<Entry> = [made, Entry { ..made, trial: "another", is_reopening: true }]
  expect resume([erratic(1)], json.encode(Saved { changes })) fails Problem.damaged
}

type Action = answer(position: u8, Choice) | undo
type Actions = List<Action> where it.size <= 12

test "after any answers and undos, the file resumes as the same review" (
  seed: u64,
  actions: Actions,
) {
  recordings = [erratic(seed), samples.tiny(seed), erratic(seed)]
  var state = App.new(Review.new(recordings, []))
  for action in actions {
    match action {
      :answer(position, choice) => {
        state.go_to(position)
        _ = state.answer(choice)
      }
      :undo => _ = state.undo()
    }

    expect resume(recordings, encode(state.review.value)) == state.review.value
  }
}

// The last rounds to the same microsecond as the second, but to the first by way of a float.
const close_times = ["2000", "2000.001", "2000.00050000000000000001"]

// The rows of a trial with one question. Its last beat and its last two taps are the closing times.
fn closing_with(participant: Str, closing: [Str]) -> List<Text> {
  trial_rows(
    "0 500 1000 1500 {closing[0]}",
    "0 500 925 1085 1500 {closing[1]} {closing[2]}",
    "{participant},1,x",
  )
}

fn study_of(all: [Text]) -> Study { Study.read(lab_file(all)) }

test "however alike two trials are, a decision never moves from one to the other" {
  closing = List.filled_by(6, _ => close_times[each(0..3)])
  (ann, bo) = (closing_with("ann", closing[..3]), closing_with("bo", closing[3..]))
  for earlier in [ann, ann + bo] {
    for later in [bo + ann, (ann + bo).reversed(), (bo + ann).reversed()] {
      (before, after) = (study_of(earlier), study_of(later)) catch refusal {
        expect refusal.problem is :copied_trial(_)
        return
      }

      decided = after_answers(before.recordings, 1)
      resumed = resume(after.recordings, encode(decided)) catch problem {
        expect problem == :other_times and closing.has(close_times[2])
        continue
      }

      expect resumed.changes.map(answer => after.unblind(answer.trial))
        == [before.unblind(decided.changes[0].trial)]
    }
  }
}

test "answers resume under any other lead-in, which leaves no trace in the file" (
  seed: u64,
  first: u8,
  second: u8,
) {
  var state = App.new(Review.new([erratic(seed)], [], lead_in_beats: first % 32))
  for choice in Choice.all { _ = state.answer(choice) }
  file = encode(state.review.value)
  var resumed = resume([erratic(seed)], file, lead_in_beats: second % 32)
  expect encode(resumed) == file
  expect resumed.trials[0].decisions == state.review.trials[0].decisions

  while resumed.undo() is not none {}
  expect resumed == Review.new([erratic(seed)], [], lead_in_beats: second % 32)
}

// Corrects and reopens the first two beats of each trial at random.
fn after_second_thoughts(edit rng: random.Rng, recordings: [Recording]) -> Review {
  var state = App.new(Review.new(recordings, []))
  for _ in 0..30 {
    state.look_at(Cursor { trial: rng.below(recordings.size), beat: rng.below(2) })
    if rng.chance(0.7) { _ = state.reopen() } else { _ = state.correct(Tool.all[rng.below(3)]) }
  }

  state.review.value
}

test "a trial may go or change just if no decision stands in it, and the rest keep their history" (
  seed: u64,
) {
  var rng = random.new(seed)
  recordings = [erratic(1), erratic(2), erratic(3)]
  before = after_second_thoughts(edit rng, recordings)
  kept = [2, 0, 1].filter(_ => rng.chance(0.6))
  later = kept.map(at => recordings[at]) + [erratic(4)]
  if [0, 1, 2].any(at => not kept.has(at) and before.trials[at].decisions.size > 0) {
    expect resume(later, encode(before)) fails Problem.other_times
    return
  }

  var after = resume(later, encode(before))
  for now, was in kept { expect after.trials[now] == before.trials[was] }
  for change in reverse before.changes {
    if kept.find(change.trial) is some(trial) { expect after.undo() == Change { ..change, trial } }
  }

  expect after == Review.new(later, [])
}
