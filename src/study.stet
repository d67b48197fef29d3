// Reads the lab's CSV file, and separates each trial's times from the labels that identify it.
import csv
import ./recording { Flaw, Recording, Time, Timing }

pub data Label { participant: Text, trial: Text, condition: Text }

// The trials, in the order in which the file first mentions them.
pub type Study { labels: List<Label>, pub readonly recordings: List<Recording> }
  claim every j, later in @recordings {
    every i in 0..j { not are_copies(@recordings[i], later) }
  }

// No two performances agree to the microsecond, but any number of trials may go untapped.
spec fn are_copies(one: Recording, other: Recording) -> Bool {
  one.taps.size > 0 and same_times(one.beats, other.beats) and same_times(one.taps, other.taps)
}

spec fn same_times(these: [Time], those: [Time]) -> Bool {
  these.size == those.size and every at, time in these { time.micros == those[at].micros }
}

pub fn Study.unblind(self, trial: Size) -> Label { @labels[trial] }

pub data BadLine { line: Int, problem: Problem }
pub type Column = participant | trial | condition | event | time_ms

// A problem holds no text, so it can't quote a cell. Any misplaced one could hold a condition.
pub type Problem =
  | not_csv(csv.ErrorKind)
  | missing_column(Column)
  | repeated_column(Column)
  | no_rows
  | bad_time
  | bad_event
  | bad_trial(Flaw)
  | copied_trial(original_line: Int)

pub fn Problem.message(self) -> Text {
  match self {
    :not_csv(kind) => "{kind.message()}"
    :missing_column(column) => "there's no column named {column.name}"
    :repeated_column(column) => "two columns are named {column.name}"
    :no_rows => "there are no rows below the header"
    :bad_time => "time_ms must be a number from -4e12 to 4e12"
    :bad_event => "event must be beat or tap"
    :bad_trial(flaw) => "the trial that starts here {flaw.message}"
    :copied_trial(line) =>
      "the trial that starts here has the same times as the one that starts on line {line}"
  }
}

const spaces = ascii_set(" \t")

type Events { first_line: Int, beats: List<Time> = [], taps: List<Time> = [] }

pub fn Study.read(text: Str) -> Study {
  trials = events_by_trial(text) catch csv.ParseError(e) {
    fail BadLine { line: e.line, problem: :not_csv(e.kind) }
  }

  if trials.is_empty() { fail BadLine { line: 1, problem: :no_rows } }

  var recordings = List<Recording>()
  for _, events in trials {
    recordings.push(Recording.new(events.beats, events.taps) catch flaw {
      fail BadLine { line: events.first_line, problem: :bad_trial(flaw) }
    })
  }

  if first_copy(recordings) is some((original, later)) {
    lines = trials.map((_, events) => events.first_line)
    fail BadLine { line: lines[later], problem: :copied_trial(lines[original]) }
  }

  Study { labels: trials.keys(), recordings }
}

// Finds the first recording that copies an earlier one, and returns (original, copy).
fn first_copy(recordings: [Recording]) -> (Size, Size)? {
  claim if result is some((original, later)) {
    original < later < recordings.size and are_copies(recordings[original], recordings[later])
  }

  claim every j in 0..(result?.1 else recordings.size) {
    every i in 0..j { not are_copies(recordings[i], recordings[j]) }
  }

  var seen = Map<Timing, Size>()
  for at, recording in recordings {
    invariant every timing, i in seen {
      i < at and recordings[i].taps.size > 0 and recordings[i].timing() == timing
    }

    invariant every i in 0..at {
      recordings[i].taps.is_empty() or seen.get(recordings[i].timing()) == i
    }

    if recording.taps.is_empty() { continue }
    timing = recording.timing()
    if seen.get(timing) is some(original) { return (original, at) }
    seen[timing] = at
  }

  none
}

fn events_by_trial(text: Str) -> Map<Label, Events> {
  strict = csv.repair(text, ',', csv.Leniency { trim_around_quotes: true })
  var reader = csv.reader(strict, ','), trials = Map<Label, Events>()
  if not reader.next() { return trials }
  width = reader.row.size
  columns = Column.all.map(column => position_of(column, reader))
  while reader.next() {
    line = reader.line
    if reader.row.size != width { fail csv.ParseError { line, kind: :wrong_cell_count } }
    [participant, trial, condition, event, time_ms] =
      columns.map(column => reader.row[column].trim_chars(spaces)) else panic("there are five")
    time = Time.read(time_ms) else fail BadLine { line, problem: :bad_time }
    label = Label { participant, trial, condition }
    edit events = trials.get_or_insert(label, Events { first_line: line })
    match event {
      "beat" => events.beats.push(time)
      "tap" => events.taps.push(time)
      else => fail BadLine { line, problem: :bad_event }
    }
  }

  trials
}

// csv.named_reader would also refuse a repeated name among the columns that are ignored.
fn position_of(column: Column, header: csv.Reader) -> Size {
  names = header.row.map(cell => cell.trim_chars(spaces))
  if names.count(name => name == column.name) > 1 {
    fail BadLine { line: header.line, problem: :repeated_column(column) }
  }

  names.find(column.name) else fail BadLine { line: header.line, problem: :missing_column(column) }
}
