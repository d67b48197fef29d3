// Reads the lab's CSV file, and separates each trial's times from the labels that identify it.
import csv
import ./recording { Recording, Time }

pub data Label { participant: Text, trial: Text, condition: Text }

// The trials, in the order in which the file first mentions them.
pub type Study { labels: List<Label>, pub readonly recordings: List<Recording> }

pub fn Study.unblind(self, trial: Size) -> Label { @labels[trial] }

// A problem never quotes a cell, since a misplaced one could hold a condition.
pub data BadLine { line: Int, problem: Text }

data Row is csv.Csv { participant: Text, trial: Text, condition: Text, event: Text, time_ms: Text }

type Events { first_line: Int, beats: List<Time> = [], taps: List<Time> = [] }

pub fn Study.read(text: Str) -> Study {
  trials = events_by_trial(text) catch csv.ParseError(e) {
    fail BadLine { line: e.line, problem: "{e.kind.message()}" }
  }

  if trials.is_empty() {
    fail BadLine { line: 1, problem: "there are no rows below the header" }
  }

  var study = Study { labels: [], recordings: [] }
  for label, events in trials {
    study.labels.push(label)
    study.recordings.push(Recording.new(events.beats, events.taps) catch flaw {
      fail BadLine { line: events.first_line, problem: "the trial that starts here {flaw.message}" }
    })
  }

  study
}

fn events_by_trial(text: Str) -> Map<Label, Events> {
  var reader = csv.named_reader(text, ','), trials = Map<Label, Events>()
  while reader.next() {
    line = reader.line
    row = reader.decode<Row>(csv.RecordOptions { trim_cells: true }) catch e {
      fail BadLine { line: 1, problem: "there's no column named {e.column}" }
    }

    time = Time.read(row.time_ms)
      else fail BadLine { line, problem: "time_ms must be a number from -4e12 to 4e12" }
    label = Label { participant: row.participant, trial: row.trial, condition: row.condition }
    edit events = trials.get_or_insert(label, Events { first_line: line })
    match row.event {
      "beat" => events.beats.push(time)
      "tap" => events.taps.push(time)
      else => fail BadLine { line, problem: "event must be beat or tap" }
    }
  }

  trials
}
