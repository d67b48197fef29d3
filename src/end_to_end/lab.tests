// Runs the real main on a simulated machine, for the tests in this folder. The recordings are in
// taps.csv, and the results folder is out.
import csv
import extra/tui
import server/scenarios {
  CommandResult, HostProcess, becomes_true, read_file, start_command, write_file,
}
import ../rows { lab_file, marked_label, one_question, steady_with }

pub fn write_rows(all: [Text]) { write_file("taps.csv", lab_file(all)) }

// Two trials with a question each. The second is trial 1 on the screen.
pub fn write_two_trials() {
  write_rows(one_question("ann,1,drug") + one_question(last_tap: "2001"))
}

pub fn start_review() -> HostProcess { start_command("taps.csv out", has_terminal: true) }

pub fn start_with_lead_in(beats: Int, opening: Str) -> HostProcess {
  process = start_command("taps.csv out --lead-in {beats}", has_terminal: true)
  press(process, "", opening)
  process
}

pub fn start_with_extra_taps(extra: Str) -> HostProcess {
  write_rows(steady_with(extra))
  process = start_review()
  press(process, "", "0 open, 0 decided")
  process
}

pub fn quit(process: HostProcess) {
  process.type_text("q")
  expect process.wait_for_exit(1s) == 0
}

pub fn screen(process: HostProcess) -> Text {
  var pane = tui.Pane.new(80, 24, 0)
  _ = pane.push(process.terminal_output().bytes)
  pane.frame(0).text()
}

pub fn unwrapped(process: HostProcess) -> Text { screen(process).words().list().join(" ") }

pub fn press(process: HostProcess, keys: Str, expected: Str) {
  process.type_text(keys)
  _ = becomes_true(5s, () => screen(process).contains(expected))
  expect screen(process).contains(expected)
}

pub fn refusal(message: Str) -> CommandResult {
  CommandResult { exit_code: 1, stderr: "whichbeat: {message}\n" }
}

pub fn copy_refusal(line: Int, original: Int) -> CommandResult {
  refusal(
    "line {line} of the recordings: the trial that starts here has the same times as the one that starts on line {original}"
  )
}

// This looks at all that was ever written, and not just at what's on the screen now.
pub fn expect_blind(process: HostProcess) {
  output = process.terminal_output() + process.stdout() + process.stderr()
  expect marked_label.split(',').filter(mark => output.contains(mark)) == []
}

// The text of the two tables.
pub data Exported { errors: Text, left_out: Text }

pub fn export_now(process: HostProcess) -> Exported {
  press(process, "e", "Wrote")
  Exported {
    errors: read_file("out/errors.csv") else panic("it was exported"),
    left_out: read_file("out/left-out.csv") else panic("it was exported"),
  }
}

// Runs a whole session, which opens as expected, and exports after these keys.
pub fn review_and_export(opening: Str, keys: Str = "") -> Exported {
  process = start_review()
  press(process, "", opening)
  process.type_text(keys)
  exported = export_now(process)
  quit(process)
  exported
}

// Both tables' rows, without their headers.
pub fn Exported.rows(self) -> List<Text> {
  (@errors.lines()[1..] + @left_out.lines()[1..]).map(row => "{row}")
}

// Each pair is "beat tap error_ms paired_by".
pub fn Exported.pairs(self) -> List<Text> {
  csv.rows(@errors, ',')[1..].map(row => "{row[3]} {row[4]} {row[7]} {row[8]}")
}

// The first trial's counts that aren't zero, such as "8 pairs, 1 stray_taps".
pub fn Exported.counts(self) -> Text {
  cells = csv.rows(@left_out, ',')
  named = List.filled_by(cells[0].size, at => "{cells[1][at]} {cells[0][at]}")
  named[5..].filter(count => not count.starts_with("0")).join(", ")
}
