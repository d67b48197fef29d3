// whichbeat RECORDINGS FOLDER [--lead-in N]
//
// Reads the command line and the recordings, and runs a session on the terminal.
import cli
import file_changes { Snapshot }
import io
import screen_io { ScreenIo }
import system
import terminal
import extra/term_ui as ui
import ./app { App, Notice, Outcome, Request }
import ./export
import ./folder { Folder }
import ./recording { Recording }
import ./saved { Seen }
import ./study { BadLine, Study }
import ./view

// Aligns taps with beats, and asks about the stretches that have competing explanations.
data Options {
  // a CSV file with the columns participant, trial, condition, event, time_ms
  recordings: cli.File,
  // where the decisions and the export are kept
  folder: cli.File,
  // leave out each trial's first N beats, and the taps that are nearest to them
  lead_in: LeadIn = 0,
}

type LeadIn = Int where 0 <= it <= 1000

Options is cli.Cli {
  recordings as "RECORDINGS", folder as "FOLDER", lead_in as "--lead-in N"
}

// How long the program has to finish after a signal such as SIGTERM.
const time_to_stop = 5s

// A label leaves the study only inside the finished tables.
claim never uses Study.unblind except [export.tables]

// The text of the recordings and of the tables stays in two functions that word no message.
claim never uses export.tables except [Folder.save_tables]

claim never uses files except [
  load_study,
  Folder.save_tables,
  folder.read_decisions,
  Snapshot.replace_if_unchanged,
  io.is_within,
  io.make_folders,
  io.lock,
]

type Failure { message: LogLine }
type Session { state: App, folder: Folder }

fn load_study(path: Path) -> Study fails io.Error | BadLine uses files.read {
  Study.read(io.read_text(path))
}

fn read_study(path: Path) -> Study {
  load_study(path) catch problem {
    match problem {
      io.Error(e) => fail Failure { message: "{e}" }
      BadLine(e) => fail Failure {
        message: "line {e.line} of the recordings: {system.unquoted_line(e.problem.message())}",
      }
    }
  }
}

fn lock_folder(path: Path, recordings: Path) -> io.Lock {
  folder.lock(path, recordings) catch problem {
    match problem {
      io.Error(e) => fail Failure { message: "{e}" }
      folder.Problem(e) => fail Failure { message: e.message }
    }
  }
}

fn open_session(path: Path, experiment: Study, lead_in: LeadIn) -> Session {
  Session.open(path, experiment.recordings, lead_in) catch problem {
    match problem {
      io.Error(e) => fail Failure { message: "{e}" }
      saved.Problem(e) => fail Failure { message: e.message }
    }
  }
}

fn Session.open(path: Path, recordings: [Recording], lead_in_beats: Size) -> Session {
  (folder, decisions) = Folder.open(path)
  Session { state: App.new(saved.resume(recordings, decisions, lead_in_beats)), folder }
}

// The screen moves on only once the change is on the disk.
fn Session.change_and_save(edit self, change: fn(edit App) -> Outcome) {
  found = @folder.check_decisions()
  var next = @state
  match change(edit next) {
    :refused => @state.notice = next.notice
    :changed => {
      @folder.save_decisions(found, saved.encode(next.review.value))
      @state = next
    }
  }
}

fn Session.write_export(edit self, experiment: Study) {
  _ = @folder.check_decisions()
  @folder.save_tables(experiment, @state.review.value) catch export.Unfinished(_) {
    return @state.report_problem("The export names the conditions, so decide every stretch first.")
  }

  @state.notice = Notice { text: export.summary(@state.review.value) }
}

fn Session.carry_out(edit self, request: Request, experiment: Study) {
  // No request changes the review unless its whole new history is safely on the disk.
  claim identical(@state.review, old @state.review)
    or (last Snapshot.replace_if_unchanged(_, _, contents, _) returned _
      and saved.holds(contents, @state.review.value))

  // A change that's refused saves nothing.
  claim if Snapshot.replace_if_unchanged returned _ {
    @state.review.changes.size != (old @state).review.changes.size
  }

  // Nothing is saved or exported if the folder holds decisions that this review hasn't seen.
  claim before Snapshot.replace_if_unchanged(found, _, _, _) { is_known(found, old @folder.seen) }
  claim before Folder.save_tables(_, _, _) {
    (last folder.read_decisions returned found and is_known(found, old @folder.seen))
      or folder.read_decisions failed io.Error { reason: :is_folder, .. }
  }

  // No request removes the lead-in.
  claim @state.review.lead_in_beats == (old @state).review.lead_in_beats

  {
    match request {
      :answer(choice) => @change_and_save((edit next) => next.answer(choice))
      :correct(tool) => @change_and_save((edit next) => next.correct(tool))
      :reopen => @change_and_save((edit next) => next.reopen())
      :undo => @change_and_save((edit next) => next.undo())
      :export => @write_export(experiment)
    }
  } catch e {
    @state.report_problem(failure_notice(request, e))
  }
}

spec fn is_known(found: Snapshot, seen: Seen) -> Bool {
  if found.bytes is some(contents) { seen.has(contents) } else { true }
}

fn failure_notice(request: Request, e: io.Error) -> Text {
  if e.reason is :changed {
    "The folder's decisions were changed elsewhere, so quit and start again."
  } else if request is :export {
    "The export is incomplete, so try it again: {e}"
  } else {
    "That couldn't be saved, so try it again: {e}"
  }
}

fn run(options: Options) -> ui.Ending {
  experiment = read_study(options.recordings.path())
  _lock = lock_folder(options.folder.path(), options.recordings.path())
  var session = open_session(options.folder.path(), experiment, options.lead_in)
  (ending, received) = terminal.full_screen(time_to_stop, screen => with ScreenIo = screen.io() {
    ui.run(edit session, (edit draft, edit provider) => with ui.View = edit provider {
      if view.show(edit draft.state) is some(request) { draft.carry_out(request, experiment) }
    })
  }) catch e {
    fail Failure { message: "can't use the terminal: {e}" }
  }

  // If a signal stopped the program, it exits by that signal once main has returned.
  if received is some(signal) { Signals.exit_with_signal(signal) }
  ending
}

fn main() -> u8 {
  options = cli.read<Options>("whichbeat") catch e { return cli.report(e) }
  ending = run(options) catch e { return io.report(1, "whichbeat: {e.message}") }
  match ending {
    :quit => 0
    :interrupted => 130  // as a shell reports Ctrl-C
  }
}
