// Types into the built program, PROGRAM, on a terminal of its own: first README.md's example, and
// then a large study.
import exec
import io
import net
import settings
import tasks
import extra/tui

const sample: [u8] = embed "../sample.csv"
const readme: [u8] = embed "../README.md"

// Reviews taps.csv in a new folder. Each step types some keys, and waits for a text to be shown.
fn review(steps: [(Str, Str)]) {
  io.remove_tree("results")
  program = settings.program("PROGRAM") else panic("PROGRAM isn't set")
  options = exec.Start {
    input: :terminal,
    output: :terminal,
    rows: 24,
    columns: 80,
    input_permit: exec.any_input(),
  }

  :started(child) = exec.start("{program} taps.csv results", options) else panic("it didn't start")
  terminal = Exec.stream(child, :input) else panic("it has no terminal")
  var screen = tui.Pane.new(80, 24, 0)
  for (keys, expected) in steps {
    terminal.add(keys.bytes)
    wait_for(terminal, edit screen, expected)
  }

  // Read to the end, since it can't end while the terminal's buffer is full.
  terminal.add("q".bytes)
  while tasks.limit_waits(60s, () => terminal.next()) is not none {}
  if not exec.wait_for_end(child) is :exited(0) { panic("it didn't end cleanly") }
}

// Plays the program's output on `screen`, which is a terminal emulator, until that shows `text`.
fn wait_for(terminal: net.Conn, edit screen: tui.Pane, text: Str) {
  while not screen.frame(0).text().contains(text) {
    output = tasks.limit_waits(60s, () => terminal.next()) catch _ { none }
    _ = screen.push(output else panic("it didn't show {text}, but {screen.frame(0).text()}"))
  }
}

// 1,000 trials of 200 beats, and one of 50,000 that's tapped between the beats throughout.
fn large_study() -> Text {
  var text = "participant,trial,condition,event,time_ms\n"
  for trial in 0..=1000 {
    (beats, delay) = if trial == 0 { (50_000, 240) } else { (200, -30) }
    for beat in 0..beats {
      time = trial + beat * 500  // Each trial has its own start, so that none is a copy.
      text.add("p,{trial},c,beat,{time}\np,{trial},c,tap,{time + delay}\n")
    }
  }

  text
}

fn check_exported(count: Int) {
  rows = io.read_text("results/errors.csv").lines().size - 1
  if rows != count { panic("it exported {rows} errors, and not {count}") }
}

// Each row that README.md shows is in the sample or in its export.
fn check_rows_in_readme() {
  files = io.read_text("taps.csv")
    + io.read_text("results/errors.csv")
    + io.read_text("results/left-out.csv")
  page = readme.utf8_lossy()
  shown = page.lines().filter(line => line.starts_with("    p"))
  if shown.is_empty() { panic("README.md shows no rows") }
  for row in shown {
    if not files.lines().has(row.trim()) { panic("no file has README.md's row {row}") }
  }
}

fn main() {
  io.save("taps.csv", sample)
  review([("", "3 open"), ("abx", "3 decided"), ("e", "Kept 122 timing errors")])
  check_exported(122)
  check_rows_in_readme()

  io.save("taps.csv", large_study())
  review([("", "1 open"), ("xe", "excluded taps")])
  check_exported(200_000)

  // Search every trial, exclude the long one by hand, reopen it, and exclude all but its last beat.
  review([
    ("", "1 open"),
    ("tm\x1b[Fx", "Excluded beats 1 to 50000."),
    ("f", "nothing to find"),
    ("r", "1 open, 0 decided"),
    ("\r", "Paired beat 50000"),
    ("\x1b[Dm\x1b[Hxe", "49,999 excluded beats"),
  ])
  check_exported(200_001)
}
