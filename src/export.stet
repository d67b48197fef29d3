// The tables that a finished review produces. This is the only module that may read the labels.
import csv
import ./pairing { Pair }
import ./recording { Milliseconds }
import ./review { Review }
import ./study { Label, Study }
import ./tally { Tally }
import ./trial { Trial }

const label_columns = "participant trial condition"
const error_columns = "beat tap beat_ms tap_ms error_ms paired_by"
const count_columns = """
  beats taps pairs skipped_beats excluded_beats bounces stray_taps excluded_taps excluded_stretches
  """
const lead_in_columns = "lead_in_beats lead_in_taps"

pub data Tables { errors: Text, left_out: Text }
pub data Unfinished {}

pub fn tables(study: Study, review: Review) -> Tables {
  // No condition is read while a stretch is waiting for a decision.
  claim before Study.unblind(_, _) {
    every trial in review.trials { trial.doubts.is_empty() }
  }

  claim fails == any trial in review.trials { not trial.doubts.is_empty() }

  if review.open_count() > 0 { fail Unfinished {} }
  has_lead_in = review.lead_in_beats > 0
  last_columns = if has_lead_in { lead_in_columns } else { "" }
  var errors = with_header(error_columns), left_out = with_header("{count_columns} {last_columns}")
  for at, trial in review.trials {
    label = study.unblind(at)
    for pair in trial.pairs { add_row(edit errors, label, error_cells(trial.value, pair)) }
    add_row(
      edit left_out,
      label,
      count_cells(trial.value, tally.left_out(trial.value), has_lead_in),
    )
  }

  Tables { errors: errors.take_text(), left_out: left_out.take_text() }
}

// A writer for people would alter cells that look like formulas, and these have to stay exact.
fn with_header(columns: Str) -> csv.Writer {
  var writer = csv.Writer.for_programs(',', line_ending: :lf)
  for name in "{label_columns} {columns}".words() { writer.write_cell(name) }
  writer.end_row()
  writer
}

fn add_row(edit writer: csv.Writer, label: Label, take cells: List<Text>) {
  writer.write_row([label.participant, label.trial, label.condition] + cells)
}

fn error_cells(trial: Trial, pair: Pair) -> List<Text> {
  require pair.beat < trial.recording.beats.size and pair.tap < trial.recording.taps.size
  spec beat = trial.recording.beats[pair.beat]
  spec tap = trial.recording.taps[pair.tap]
  claim result.size == 6 and result[2] == beat.written and result[3] == tap.written
  claim Milliseconds.read(result[4]) is some(error) and error.units == tap.micros - beat.micros

  [
    "{pair.beat + 1}",
    "{pair.tap + 1}",
    trial.recording.beats[pair.beat].written,
    trial.recording.taps[pair.tap].written,
    "{trial.recording.error(pair)}",
    if trial.decisions.any(made => made.stretch.has(pair)) { "researcher" } else { "program" },
  ]
}

fn count_cells(trial: Trial, left_out: Tally, has_lead_in: Bool) -> List<Text> {
  var counts: List<Int> = [
    trial.recording.beats.size,
    trial.recording.taps.size,
    trial.pairs.size,
    left_out.skipped_beats,
    left_out.excluded_beats,
    left_out.bounces,
    left_out.stray_taps,
    left_out.excluded_taps,
    left_out.excluded_stretches,
  ]

  if has_lead_in {
    counts.extend([left_out.lead_in_beats, left_out.lead_in_taps])
  }

  counts.map(count => "{count}")
}

// What the screen says after an export. It says nothing about any one condition.
pub fn summary(review: Review) -> Text {
  wrote = "Wrote errors.csv and left-out.csv."
  warning = lead_in_warning(review) else return "{wrote}\n{totals(review)}"

  // The trial view may have only four rows for this, which leaves no room for a line break.
  "{wrote} {totals(review)} {warning}"
}

fn lead_in_warning(review: Review) -> Text? {
  kept = review.trials.sum(trial => trial.pairs.count(pair => not trial.lead_in.is_clear_of(pair)))
  match kept {
    0 => none
    1 => "1 kept pair uses the lead-in, and r reopens its decision."
    else => "{kept.with_commas()} kept pairs use the lead-in, and r reopens their decisions."
  }
}

fn totals(review: Review) -> Text {
  pairs = review.trials.sum(trial => trial.pairs.size)
  all = review.trials.map(trial => tally.left_out(trial.value))
  var counts: List<Text> = [
    all.sum(one => one.skipped_beats).with_noun("skipped beat", "skipped beats"),
    all.sum(one => one.excluded_beats).with_noun("excluded beat", "excluded beats"),
    all.sum(one => one.bounces).with_noun("bounce", "bounces"),
    all.sum(one => one.stray_taps).with_noun("stray tap", "stray taps"),
    all.sum(one => one.excluded_taps).with_noun("excluded tap", "excluded taps"),
  ]

  if review.lead_in_beats > 0 {
    counts.push(all.sum(one => one.lead_in_beats).with_noun("lead-in beat", "lead-in beats"))
    counts.push(all.sum(one => one.lead_in_taps).with_noun("lead-in tap", "lead-in taps"))
  }

  "Kept {pairs.with_noun("timing error", "timing errors")}. Left out {counts.join(", ")}."
}
