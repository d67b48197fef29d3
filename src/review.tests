import random
import ./decision { Verdict }
import ./samples

fn queue(review: Review) -> List<Question> {
  List.filled_by(review.open_count(), at => review.question(at) else panic("it was counted"))
}

fn drifting(seeds: [u64]) -> Review {
  Review.new(seeds.map(seed => samples.volunteer(seed, drifts: true).recording), [])
}

test "the queue doesn't depend on the order of the lab's file" {
  forward = queue(drifting([1, 2, 3, 4])).map(question => (question.alias, question.doubt))
  mixed = queue(drifting([3, 1, 4, 2])).map(question => (question.alias, question.doubt))
  expect forward == mixed and forward.map(each_one => each_one.0) == [1, 2, 3, 4]
}

test "a clean trial isn't in the queue" {
  review = Review.new([samples.to_metronome(2, [0, 500])], [])
  expect review.open_count() == 0 and review.question(0) is none
}

test "undo puts the queue back as it was, one answer at a time" (seed: u32) {
  var rng = random.new(seed), earlier = List<(Int, List<Question>)>()
  var review = Review.new([samples.erratic(seed), samples.tiny(seed)], [])
  while review.open_count() > 0 {
    open = queue(review)
    position = rng.below(open.size)
    Question { trial, doubt, .. } = open[position]
    verdict: Verdict = if rng.chance(0.5) { :chosen(doubt.rival) } else { :excluded }
    review.apply(Change { trial, decision: Decision { stretch: doubt.stretch, verdict } })
    earlier.push((position, open))
  }

  while earlier.pop() is some((position, open)) {
    undone = review.undo() else panic("there was an answer")
    expect queue(review) == open
    expect review.position_of(undone.trial, undone.decision.stretch.beats.start) == position
  }

  expect review.undo() is none
}
