// whichbeat RECORDINGS
import cli
import io
import screen_io { ScreenIo }
import system
import terminal
import extra/term_ui as ui
import ./app { App }
import ./review { Review }
import ./study { Study }
import ./view

// Aligns taps with beats, and asks about the stretches that have competing explanations.
data Options {
  // a CSV file with the columns participant, trial, condition, event, time_ms
  recordings: cli.File,
}

Options is cli.Cli { recordings as "RECORDINGS" }

// How long the program has to finish after a signal such as SIGTERM.
const time_to_stop = 5s

type Failure { message: LogLine }

fn read_study(path: Path) -> Study {
  text = io.read_text(path) catch e { fail Failure { message: "{e}" } }
  Study.read(text) catch e {
    fail Failure { message: "line {e.line} of the recordings: {system.unquoted_line(e.problem)}" }
  }
}

fn run(options: Options) -> ui.Ending {
  recordings = read_study(options.recordings.path()).recordings
  var state = App.new(Review.new(recordings, []) catch _ { panic("nothing is decided yet") })
  (ending, received) = terminal.full_screen(time_to_stop, screen => with ScreenIo = screen.io() {
    ui.run(edit state, (edit draft, edit provider) => with ui.View = edit provider {
      request = view.show(edit draft) else return
      match request {
        :answer(choice) => draft.answer(choice)
        :undo => draft.undo()
      }
    })
  }) catch e {
    fail Failure { message: "can't use the terminal: {e}" }
  }

  // If a signal stopped the program, it exits by that signal once main has returned.
  if received is some(signal) { Signals.exit_with_signal(signal) }
  ending
}

fn main() -> u8 {
  options = cli.read<Options>("whichbeat") catch e { return cli.report(e) }
  ending = run(options) catch e { return io.report(1, "whichbeat: {e.message}") }
  match ending {
    :quit => 0
    :interrupted => 130  // as a shell reports Ctrl-C
  }
}
