// whichbeat RECORDINGS FOLDER [--lead-in N]
//
// Reads the command line and the recordings, and runs a session on the terminal.
import cli
import file_changes { Snapshot }
import io
import screen_io { ScreenIo }
import system
import terminal
import extra/term_ui as ui
import ./export
import ./folder { Folder }
import ./saved
import ./session { Session }
import ./study { BadLine, Study }
import ./view

// Aligns taps with beats, and asks about the stretches that have competing explanations.
data Options {
  // a CSV file with the columns participant, trial, condition, event, time_ms
  recordings: cli.File,
  // where the decisions and the export are kept
  folder: cli.File,
  // leave out each trial's first N beats, and the taps that are nearest to them
  lead_in: LeadIn = 0,
}

type LeadIn = Int where 0 <= it <= 1000

Options is cli.Cli {
  recordings as "RECORDINGS", folder as "FOLDER", lead_in as "--lead-in N"
}

// How long the program has to finish after a signal such as SIGTERM.
const time_to_stop = 5s

// A label leaves the study only inside the finished tables.
claim never uses Study.unblind except [export.tables]

// The text of the recordings and of the tables stays in two functions that word no message.
claim never uses export.tables except [Folder.save_tables]

claim never uses files except [
  load_study,
  Folder.save_tables,
  folder.read_decisions,
  Snapshot.replace_if_unchanged,
  io.is_within,
  io.make_folders,
  io.lock,
]

type Failure { message: LogLine }

fn load_study(path: Path) -> Study fails io.Error | BadLine uses files.read {
  Study.read(io.read_text(path))
}

fn read_study(path: Path) -> Study {
  load_study(path) catch problem {
    match problem {
      io.Error(e) => fail Failure { message: "{e}" }
      BadLine(e) => fail Failure {
        message: "line {e.line} of the recordings: {system.unquoted_line(e.problem.message())}",
      }
    }
  }
}

fn lock_folder(path: Path, recordings: Path) -> io.Lock {
  folder.lock(path, recordings) catch problem {
    match problem {
      io.Error(e) => fail Failure { message: "{e}" }
      folder.Problem(e) => fail Failure { message: e.message }
    }
  }
}

fn open_session(path: Path, experiment: Study, lead_in: LeadIn) -> Session {
  Session.open(path, experiment.recordings, lead_in) catch problem {
    match problem {
      io.Error(e) => fail Failure { message: "{e}" }
      saved.Problem(e) => fail Failure { message: e.message }
    }
  }
}

fn run(options: Options) -> ui.Ending {
  experiment = read_study(options.recordings.path())
  _lock = lock_folder(options.folder.path(), options.recordings.path())
  var session = open_session(options.folder.path(), experiment, options.lead_in)
  (ending, received) = terminal.full_screen(time_to_stop, screen => with ScreenIo = screen.io() {
    ui.run(edit session, (edit draft, edit provider) => with ui.View = edit provider {
      if view.show(edit draft.state) is some(request) { draft.carry_out(request, experiment) }
    })
  }) catch e {
    fail Failure { message: "can't use the terminal: {e}" }
  }

  // If a signal stopped the program, it exits by that signal once main has returned.
  if received is some(signal) { Signals.exit_with_signal(signal) }
  ending
}

fn main() -> u8 {
  options = cli.read<Options>("whichbeat") catch e { return cli.report(e) }
  ending = run(options) catch e { return io.report(1, "whichbeat: {e.message}") }
  match ending {
    :quit => 0
    :interrupted => 130  // as a shell reports Ctrl-C
  }
}
