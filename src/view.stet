// What the screen shows, and what each key does.
import extra/term_ui as ui
import ./app { App }
import ./plate

// This runs again after every key or timer, so the state may change only inside a handler.
pub fn show(edit state: App) {
  ui.label("Say When to Cut")
  ui.canvas((edit frame) => plate.draw(edit frame, 10, 1, state.cake))
  if ui.is_pressed(:char('q'), help: "quit") { ui.quit() }
  ui.key_help()
}
