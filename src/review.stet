// The queue of questions across all trials, and the changes so far. It's built from Recordings
// alone, so nothing here can depend on a participant or a condition.
import ./decision { Decision, honors }
import ./doubts { Doubt }
import ./fingerprint { fingerprints_of }
import ./nearby { is_lead_in }
import ./recording { Milliseconds, Recording, Time, Timing }
import ./trial { Contradiction, Trial, hold_together, same_decisions_give_same_trial }

// A decision that was made, by an answer or a correction, or else one that was reopened.
pub data Change { trial: Size, decision: Decision, is_reopening: Bool = false }

fn Change.replay(self, edit standing: List<Decision>) {
  claim identical(standing, after_change(old standing, self))

  if @is_reopening { standing.retain(made => made != @decision) } else { standing.push(@decision) }
}

// `trials` is in the order of the study, and `changes` in the order in which they were made. The
// queue goes by `blind_order`, since a lab's file is often sorted by condition.
pub type Review {
  pub readonly trials: List<Frozen<Trial>>,
  pub readonly changes: List<Change>,
  pub readonly fingerprints: List<Text>,
  pub readonly lead_in_beats: Size,
  blind_order: List<Size>,
}
  claim @fingerprints.size == @trials.size
  claim every j in 0..@fingerprints.size {
    every i in 0..j { @fingerprints[i] != @fingerprints[j] }
  }
  claim every change in @changes { change.trial < @trials.size }
  claim every trial in @trials { is_lead_in(trial.recording, @lead_in_beats, trial.lead_in) }
  // The changes, which get saved, leave exactly the decisions that the trials hold.
  claim every at, trial in @trials { is_permutation(trial.decisions, decisions_for(@changes, at)) }

// `alias` is the number by which the researcher knows the trial.
pub data Question { trial: Size, alias: Int, doubt: Doubt }

pub fn Review.new(recordings: [Recording], changes: [Change], lead_in_beats: Size = 0) -> Review {
  claim if succeeds {
    result.trials.size == recordings.size
      and every at, recording in recordings { identical(result.trials[at].recording, recording) }
  }

  claim if succeeds { identical(result.changes, changes) and all_stand(result) }

  claim if succeeds { result.fingerprints == fingerprints_of(recordings) }

  claim if succeeds { result.lead_in_beats == lead_in_beats }

  var decisions = List.filled(recordings.size, List<Decision>())
  for done, change in changes {
    invariant every i in 0..done { changes[i].trial < recordings.size }
    invariant every at, made in decisions { identical(made, decisions_for(changes[..done], at)) }

    edit standing = decisions[change.trial]
    if change.is_reopening {
      if not standing.has(change.decision) { fail Contradiction {} }

      // An undo can bring these back, though they aren't what the trial is aligned around now.
      if not hold_together(recordings[change.trial], standing) { fail Contradiction {} }
    }

    change.replay(edit standing)
  }

  var trials = List<Frozen<Trial>>()
  for at, recording in recordings {
    trials.push(Frozen.of(Trial.new(recording, decisions[at], lead_in_beats)))
  }

  fingerprints = fingerprints_of(recordings)
  blind_order = List.filled_by(trials.size, at => Size(at)).sorted_by(at => fingerprints[at][..])
  Review { trials, changes: copy changes, fingerprints, lead_in_beats, blind_order }
}

pub fn Review.open_count(self) -> Int { @trials.sum(trial => trial.doubts.size) }

pub fn Review.decided_count(self) -> Int { @trials.sum(trial => trial.decisions.size) }

// Returns the question at this position in the queue, or none if the queue isn't that long.
pub fn Review.question(self, position: Size) -> Question? {
  claim if result is some(asked) {
    asked.trial < @trials.size and @trials[asked.trial].doubts.has(asked.doubt)
  }

  var passed = 0
  for rank, trial in @blind_order {
    open = @trials[trial].doubts
    if open.get(position - passed) is some(doubt) {
      return Question { trial, alias: rank + 1, doubt }
    }

    passed += open.size
  }

  none
}

// A trial's place in the blind order, which is one less than its alias.
pub fn Review.rank_of(self, trial: Size) -> Size {
  @blind_order.find(trial) else panic("every trial is in the blind order")
}

// The blind order wraps round at both ends.
pub fn Review.trial_at(self, rank: Int) -> Size { @blind_order[rank.floor_mod(@blind_order.size)] }

// How many questions in the queue come before this beat.
pub fn Review.position_of(self, trial: Size, beat: Size) -> Size {
  @blind_order[..@rank_of(trial)].sum(earlier => @trials[earlier].doubts.size)
    + @trials[trial].doubts.count(doubt => doubt.stretch.beats.end <= beat)
}

pub fn Review.apply(edit self, change: Change) {
  require change.trial < @trials.size
  claim keeps_times(old self, self)
  claim @fingerprints == old @fingerprints
  claim @lead_in_beats == old @lead_in_beats
  claim if fails { identical(self, old self) }
  claim if succeeds { @changes == old @changes + [change] }
  claim if succeeds {
    @decided_count() == (old self).decided_count() + if change.is_reopening { -1 } else { 1 }
  }

  claim if succeeds and not change.is_reopening {
    stands_in(@trials[change.trial].value, change.decision)
  }

  claim every at, before in old @trials {
    every earlier in before.decisions {
      stands_in(@trials[at].value, earlier)
        or (change.is_reopening and at == change.trial and earlier == change.decision)
    }
  }

  current = @trials[change.trial].value
  realigned = if change.is_reopening {
    current.without_decision(change.decision)
  } else {
    current.with_decision(change.decision)
  }

  @trials[change.trial] = Frozen.of(realigned)
  @changes.push(change)
}

// Takes back the latest change, and returns it.
pub fn Review.undo(edit self) -> Change? {
  claim keeps_times(old self, self)
  claim @fingerprints == old @fingerprints
  claim @lead_in_beats == old @lead_in_beats
  claim result == (old @changes).last()
  claim if result is some(undone) {
    old @changes == @changes + [undone]
  } else {
    identical(self, old self)
  }

  claim all_stand(self)

  latest = try @changes.pop()
  remaining = standing_after(@changes, latest.trial)
  realigned = Trial.new(@trials[latest.trial].recording, remaining, @lead_in_beats) catch _ {
    panic("these decisions held together before")
  }

  @trials[latest.trial] = Frozen.of(realigned)
  latest
}

fn standing_after(changes: [Change], trial: Size) -> List<Decision> {
  claim identical(result, decisions_for(changes, trial))

  var standing = List<Decision>()
  for change in changes {
    if change.trial == trial { change.replay(edit standing) }
  }

  standing
}

// An undo leaves the history as it was before the change, and a restart keeps it. So both give back
// exactly the same decisions, pairs and questions, if the lead-in is the same.
pub proof fn same_history_gives_same_trials(one: Review, other: Review) {
  require keeps_times(one, other), one.changes == other.changes
  require one.lead_in_beats == other.lead_in_beats
  claim every at in 0..one.trials.size { one.trials[at].value == other.trials[at].value } by {
    same_decisions_give_same_trial(one.trials[at].value, other.trials[at].value)
  }
}

pub proof fn standing_was_never_reopened(changes: [Change], trial: Size) {
  claim every decision in decisions_for(changes, trial) {
    any at, made in changes {
      made == Change { trial, decision } and every later in at..changes.size {
        changes[later] != Change { trial, decision, is_reopening: true }
      }
    }
  }

  if changes.size > 0 {
    standing_was_never_reopened(changes[..changes.size - 1], trial)
  }
}

spec fn keeps_times(before: Review, after: Review) -> Bool {
  before.trials.size == after.trials.size
    and every at, trial in before.trials { identical(trial.recording, after.trials[at].recording) }
}

spec fn stands_in(trial: Trial, decision: Decision) -> Bool {
  trial.decisions.has(decision) and honors(trial.pairs, decision)
}

// Every decision that was made and not reopened is honored.
pub spec fn all_stand(review: Review) -> Bool {
  every at, trial in review.trials {
    every made in decisions_for(review.changes, at) { stands_in(trial.value, made) }
  }
}

// The decisions that these changes leave standing in one trial.
spec fn decisions_for(changes: [Change], trial: Int) -> [Decision] {
  latest = changes.last() else return []
  before = decisions_for(changes[..changes.size - 1], trial)
  if latest.trial == trial { after_change(before, latest) } else { before }
}

spec fn after_change(standing: [Decision], change: Change) -> [Decision] {
  if change.is_reopening { return standing.filter(made => made != change.decision) }
  standing + [change.decision]
}
