// whichbeat RECORDINGS FOLDER [--lead-in N]
//
// This is the only module that uses files.
import cli
import file_changes { Snapshot }
import io
import screen_io { ScreenIo }
import system
import terminal
import extra/term_ui as ui
import ./app { App, Notice, Outcome, Request }
import ./export
import ./recording { Recording }
import ./review { Review }
import ./saved { Seen }
import ./study { BadLine, Study }
import ./view

// Aligns taps with beats, and asks about the stretches that have competing explanations.
data Options {
  // a CSV file with the columns participant, trial, condition, event, time_ms
  recordings: cli.File,
  // where the decisions and the export are kept
  folder: cli.File,
  // leave out each trial's first N beats, and the taps that are nearest to them
  lead_in: LeadIn = 0,
}

type LeadIn = Int where 0 <= it <= 1000

Options is cli.Cli {
  recordings as "RECORDINGS", folder as "FOLDER", lead_in as "--lead-in N"
}

// How long the program has to finish after a signal such as SIGTERM.
const time_to_stop = 5s

// A label leaves the study only inside the finished tables.
claim never uses Study.unblind except [export.tables]

// The text of the recordings and of the tables stays in two functions that word no message.
claim never uses export.tables except [save_tables]

claim never uses files except [
  load_study,
  save_tables,
  read_decisions,
  Snapshot.replace_if_unchanged,
  io.is_within,
  io.make_folders,
  io.lock,
]

type Failure { message: LogLine }
type Session { state: App, seen: Seen }

fn load_study(path: Path) -> Study fails io.Error | BadLine uses files.read {
  Study.read(io.read_text(path))
}

fn read_study(path: Path) -> Study {
  load_study(path) catch problem {
    match problem {
      io.Error(e) => fail Failure { message: "{e}" }
      BadLine(e) => fail Failure {
        message: "line {e.line} of the recordings: {system.unquoted_line(e.problem.message())}",
      }
    }
  }
}

// Two sessions in one folder would overwrite each other's decisions.
fn take_folder(folder: Path, recordings: Path) -> io.Lock {
  {
    if io.is_within(recordings, folder) {
      fail Failure {
        message: "choose a folder that doesn't hold the recordings, so that they can't be overwritten",
      }
    }

    io.make_folders(folder)
    io.lock("{folder}/", 0s)
  } catch io.Error(e) {
    if e.reason is :busy {
      fail Failure { message: "another review is open in that folder" }
    }

    fail Failure { message: "{e}" }
  }
}

fn decisions_file(folder: Path) -> Path { "{folder}/decisions.json" }

fn read_decisions(folder: Path) -> Snapshot { file_changes.snapshot(decisions_file(folder)) }

fn load_session(folder: Path, recordings: [Recording], lead_in: LeadIn) -> Session {
  found = read_decisions(folder) catch e { fail Failure { message: "{e}" } }
  contents = found.bytes else saved.no_changes()
  resumed = saved.resume(recordings, contents, lead_in) catch problem {
    fail Failure { message: problem.message }
  }

  Session { state: App.new(resumed), seen: Seen.new(contents) }
}

// The lock doesn't stop anyone from renaming the folder, or from restoring a backup into it.
fn check_decisions(folder: Path, seen: Seen) -> Snapshot {
  found = read_decisions(folder) catch io.Error { reason: :is_folder, .. } {
    Snapshot { bytes: none }
  }

  if found.bytes is some(contents) and not seen.has(contents) {
    fail io.error(decisions_file(folder), :changed)
  }

  found
}

fn save_decisions(folder: Path, edit seen: Seen, found: Snapshot, contents: [u8]) {
  found.replace_if_unchanged(decisions_file(folder), contents) catch e {
    // A save that fails at its last step has replaced the file all the same.
    may_be_there = (read_decisions(folder).bytes == contents) catch _ { true }
    if may_be_there and e.reason is not :changed { seen.add(contents) }
    fail e
  }

  seen = Seen.new(contents)
}

// The screen moves on only once the change is on the disk.
fn change_and_save(
  edit state: App,
  edit seen: Seen,
  folder: Path,
  change: fn(edit App) -> Outcome,
) {
  found = check_decisions(folder, seen)
  var next = state
  if change(edit next) is :refused {
    state.notice = next.notice
    return
  }

  save_decisions(folder, edit seen, found, saved.encode(next.review.value))
  state = next
}

fn save_tables(folder: Path, experiment: Study, finished: Review) fails export.Unfinished | io.Error
    uses files {
  tables = export.tables(experiment, finished)

  // The counts go first and come back last, so that old ones never sit beside new errors. They wait
  // under another name, which keeps their permissions even if this export fails.
  counts: Path = "{folder}/left-out.csv"
  waiting: Path = "{folder}/.left-out.waiting"
  if io.exists(counts) {
    _ = io.open_to_write(counts)  // What can't be saved over, such as a folder, mustn't be moved.
    io.rename(counts, waiting)
  }

  io.save(waiting, tables.left_out)
  io.save("{folder}/errors.csv", tables.errors)
  io.rename(waiting, counts)
}

fn write_export(edit state: App, seen: Seen, folder: Path, experiment: Study) {
  _ = check_decisions(folder, seen)
  save_tables(folder, experiment, state.review.value) catch export.Unfinished(_) {
    return state.report_problem("The export names the conditions, so decide every stretch first.")
  }

  state.notice = Notice { text: export.summary(state.review.value) }
}

fn carry_out(edit state: App, edit seen: Seen, request: Request, folder: Path, experiment: Study) {
  // No request changes the review unless its whole new history is safely on the disk.
  claim identical(state.review, old state.review)
    or (last Snapshot.replace_if_unchanged(_, _, contents, _) returned _
      and saved.holds(contents, state.review.value))

  // A change that's refused saves nothing.
  claim if Snapshot.replace_if_unchanged returned _ {
    state.review.changes.size != (old state).review.changes.size
  }

  // Nothing is saved or exported if the folder holds decisions that this review hasn't seen.
  claim before Snapshot.replace_if_unchanged(found, _, _, _) { is_known(found, old seen) }
  claim before save_tables(_, _, _) {
    (last read_decisions returned found and is_known(found, old seen))
      or read_decisions failed io.Error { reason: :is_folder, .. }
  }

  // No request removes the lead-in.
  claim state.review.lead_in_beats == (old state).review.lead_in_beats

  {
    match request {
      :answer(choice) =>
        change_and_save(edit state, edit seen, folder, (edit next) => next.answer(choice))
      :correct(tool) =>
        change_and_save(edit state, edit seen, folder, (edit next) => next.correct(tool))
      :reopen => change_and_save(edit state, edit seen, folder, (edit next) => next.reopen())
      :undo => change_and_save(edit state, edit seen, folder, (edit next) => next.undo())
      :export => write_export(edit state, seen, folder, experiment)
    }
  } catch e {
    state.report_problem(failure_notice(request, e))
  }
}

spec fn is_known(found: Snapshot, seen: Seen) -> Bool {
  if found.bytes is some(contents) { seen.has(contents) } else { true }
}

fn failure_notice(request: Request, e: io.Error) -> Text {
  if e.reason is :changed {
    "The folder's decisions were changed elsewhere, so quit and start again."
  } else if request is :export {
    "The export is incomplete, so try it again: {e}"
  } else {
    "That couldn't be saved, so try it again: {e}"
  }
}

fn run(options: Options) -> ui.Ending {
  folder = options.folder.path()
  experiment = read_study(options.recordings.path())
  _lock = take_folder(folder, options.recordings.path())
  var session = load_session(folder, experiment.recordings, options.lead_in)
  (ending, received) = terminal.full_screen(time_to_stop, screen => with ScreenIo = screen.io() {
    ui.run(edit session, (edit draft, edit provider) => with ui.View = edit provider {
      if view.show(edit draft.state) is some(request) {
        carry_out(edit draft.state, edit draft.seen, request, folder, experiment)
      }
    })
  }) catch e {
    fail Failure { message: "can't use the terminal: {e}" }
  }

  // If a signal stopped the program, it exits by that signal once main has returned.
  if received is some(signal) { Signals.exit_with_signal(signal) }
  ending
}

fn main() -> u8 {
  options = cli.read<Options>("whichbeat") catch e { return cli.report(e) }
  ending = run(options) catch e { return io.report(1, "whichbeat: {e.message}") }
  match ending {
    :quit => 0
    :interrupted => 130  // as a shell reports Ctrl-C
  }
}
