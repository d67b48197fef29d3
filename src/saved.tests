import ./samples { erratic }

fn after_answers(recordings: [Recording], count: Int) -> Review {
  var current = Review.new(recordings, [])
  for at in 0..count {
    question = current.question(0) else panic("the queue is long enough")
    decision = Decision {
      stretch: question.doubt.stretch,
      verdict: if at % 2 == 0 { :chosen(question.doubt.rival) } else { :excluded },
    }

    current.decide(Answer { trial: question.trial, decision })
  }

  current
}

test "answers follow their trial when the study grows" {
  before = after_answers([erratic(1)], 2)
  after = resume([erratic(2), erratic(1)], encode(before))
  expect after.trials[1] == before.trials[0] and after.trials[0].decisions == []
}

test "two trials with the same times keep their own answers" {
  twins = [erratic(1), erratic(1)]
  before = after_answers(twins, 2)
  expect resume(twins, encode(before)) == before
}

test "answers aren't applied to other times" {
  expect resume([erratic(2)], encode(after_answers([erratic(1)], 1))) fails Problem.other_times
}

test "a file that's cut short is refused" (length: u16) {
  file = encode(after_answers([erratic(1)], 2))
  expect resume([erratic(1)], file.bytes[..Int(length) % file.size]) fails Problem.damaged
}

test "a changed digit doesn't cause a panic" {
  file = encode(after_answers([erratic(1)], 2)).into_bytes()
  for position in 0..file.size {
    for digit in "059".bytes {
      var changed = copy file
      changed[position] = digit
      resumed = resume([erratic(1)], changed) catch _ { continue }
      expect resumed.answers.size == 2
    }
  }
}
