// What the screen shows, and what each key does.
import extra/term_ui as ui
import ./recording { Recording }

pub fn show(recordings: [Recording]) {
  ui.panel("Which Beat Was That", height: :fill, () => {
    ui.label(recordings.size.with_noun("trial", "trials"))
  })

  if ui.is_pressed(:char('q'), help: "quit") { ui.quit() }
  ui.key_help()
}
