// Types into the screens, with no terminal and no disk.
import extra/term_ui as ui
import ./app { App }
import ./view

pub const enter = "\r"
pub const up = "\x1b[A"
pub const down = "\x1b[B"
pub const right = "\x1b[C"
pub const left = "\x1b[D"
pub const home_key = "\x1b[H"
pub const end_key = "\x1b[F"

// Types the keys, and returns the text on the screen.
pub fn press(edit state: App, keys: Str, size: (Int, Int) = (80, 22)) -> Text {
  var session = ui.Session.new(size)
  session.send_keys(keys)
  frame = session.render((edit provider) => with ui.View = edit provider {
    request = view.show(edit state)
    if request is some(:answer(choice)) { _ = state.answer(choice) }
    if request is some(:correct(tool)) { _ = state.correct(tool) }
    if request is some(:reopen) { _ = state.reopen() }
    if request is some(:undo) { _ = state.undo() }
  })

  frame.text()
}
