// Which screen is shown, and what each key and timer does.
import extra/term_ui as ui
import ./app { App }
import ./paint
import ./play_screen

const tick_time = 280ms
const rest_time = 1500ms

// This runs again after every key or timer, so the state may change only inside a handler.
pub fn show(edit state: App) {
  centered(() => {
    ui.canvas(height: :fixed(paint.rows), (edit frame) => play_screen.draw(edit frame, state))
    ui.key_help()
  })

  handle_events(edit state)
  if ui.is_pressed(:char('q'), help: "quit") { ui.quit() }
}

fn centered(children: fn()) {
  ui.spacer()
  ui.row(height: :fixed(paint.rows + 1), () => {
    ui.spacer()
    ui.column(width: :fixed(paint.columns), children)
    ui.spacer()
  })

  ui.spacer()
}

fn handle_events(edit state: App) {
  match state.phase {
    :ready => if ui.is_pressed(:enter, help: "start the knife") { state.start_knife() }
    :gliding => {
      if state.are_you_in() and ui.is_pressed(:char(' '), help: "say when") { state.say_when() }
      if ui.every("knife", tick_time) { state.tick() }
    }
    :resting => if ui.after("rest", rest_time) { state.end_rest() }
    :served => if not state.game.is_over() and ui.is_pressed(:enter, help: "next pancake") {
      state.serve_next()
    }
  }
}
