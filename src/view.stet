// Which screen is shown, and where in the window.
import extra/term_ui as ui
import extra/tui { Frame }
import ./app { App }
import ./final_screen
import ./help_screen
import ./keys
import ./notebook_screen
import ./pace { Pace }
import ./paint
import ./play_screen
import ./table_screen

// This runs again after every key or timer, so the state may change only inside a handler.
pub fn show(edit state: App, edit timing: Pace) {
  ui.with_size((columns, rows) => {
    is_game_shown = columns >= paint.columns and rows > paint.rows
    if is_game_shown {
      centered(() => {
        ui.canvas(height: :fixed(paint.rows), (edit frame) => draw(edit frame, state))
        ui.key_help()
      })
    } else {
      ui.text("The game is waiting for a window of at least {paint.columns} by {paint.rows + 1}.")
      ui.key_help()
    }

    // The keys come before the timers, since a key may start or stop the knife.
    keys.handle(edit state, edit timing, is_game_shown)
    if is_game_shown { timing.keep(edit state) } else { timing.stop() }
  })
}

fn draw(edit frame: Frame, state: App) {
  if state.is_help_open { return help_screen.draw(edit frame, state.game.length) }
  if state.cursor is some(cursor) {
    return notebook_screen.draw(edit frame, state.notebook, cursor, state.game.servings)
  }

  match state.phase {
    :ready | :gliding | :resting => play_screen.draw(edit frame, state)
    :table(number) => table_screen.draw(edit frame, state.game, number)
    :final => final_screen.draw(edit frame, state.game, state.notebook)
  }
}

fn centered(children: fn()) {
  ui.spacer()
  ui.row(height: :fixed(paint.rows + 1), () => {
    ui.spacer()
    ui.column(width: :fixed(paint.columns), children)
    ui.spacer()
  })

  ui.spacer()
}
