// Which screen is shown, and what each key and timer does.
import extra/term_ui as ui
import extra/tui { Frame }
import ./app { App }
import ./final_screen
import ./game { Number }
import ./help_screen
import ./paint
import ./play_screen
import ./table_screen

const tick_time = 280ms
const rest_time = 1500ms

// A timer that's this late means that the program was held up.
const stall_time = 50ms

// This runs again after every key or timer, so the state may change only inside a handler.
pub fn show(edit state: App) {
  ui.with_size((columns, rows) => {
    if columns < paint.columns or rows <= paint.rows {
      ui.text("The game is waiting for a window of at least {paint.columns} by {paint.rows + 1}.")
      ui.key_help()
    } else {
      centered(() => {
        ui.canvas(height: :fixed(paint.rows), (edit frame) => draw(edit frame, state))
        ui.key_help()
      })

      handle_events(edit state)
    }
  })

  if ui.is_pressed(:char('q'), help: "quit") { ui.quit() }
}

fn draw(edit frame: Frame, state: App) {
  if state.is_help_open { return help_screen.draw(edit frame) }
  match state.phase {
    :ready | :gliding | :resting => play_screen.draw(edit frame, state)
    :table(number) => table_screen.draw(edit frame, state.game, number)
    :final => final_screen.draw(edit frame, state.game)
  }
}

fn centered(children: fn()) {
  ui.spacer()
  ui.row(height: :fixed(paint.rows + 1), () => {
    ui.spacer()
    ui.column(width: :fixed(paint.columns), children)
    ui.spacer()
  })

  ui.spacer()
}

// A timer runs only while the view asks for it, so the knife stands still during a pause or the
// help.
fn handle_events(edit state: App) {
  if state.is_help_open {
    if ui.is_pressed(:enter, help: "play") or ui.is_pressed(:escape) or ui.is_pressed(:char('?')) {
      state.is_help_open = false
    }

    return
  }

  if state.is_paused {
    if ui.is_pressed(:char('p'), help: "carry on") { state.is_paused = false }
  } else {
    phase_events(edit state)
  }

  if ui.is_pressed(:char('?'), help: "help") { state.is_help_open = true }
}

fn phase_events(edit state: App) {
  match state.phase {
    :ready => {
      if ui.is_pressed(:enter, help: "start the knife") { state.start_knife() }
      if state.game.number > 0 and ui.is_pressed(:left, help: "tables") {
        state.show_table(state.game.number - 1)
      }
    }
    :gliding => {
      knife_keys(edit state)
      if is_time_up(edit state, tick_time) { state.tick() }
    }
    :resting => {
      knife_keys(edit state)
      if is_time_up(edit state, rest_time) { state.end_rest() }
    }
    :table(number) => table_keys(edit state, number)
    :final => {
      if ui.is_pressed(:char('n'), help: "new game") { state.play_again() }
      if ui.is_pressed(:left, help: "tables") { state.show_table(state.game.number) }
    }
  }
}

// Returns true once the player has had this long with the screen. After a stall the wait starts
// again, because timers are handled before keys, and any that are waiting were meant for this
// screen.
fn is_time_up(edit state: App, time: Duration) -> Bool {
  is_due = ui.after("due {state.timer_number}", time)
  has_stalled = ui.after("stall {state.timer_number}", time + stall_time)
  if is_due { state.timer_number += 1 }
  is_due and not has_stalled
}

fn knife_keys(edit state: App) {
  if state.are_you_in() {
    if ui.is_pressed(:char(' '), help: "say when") { state.say_when() }
  } else if ui.is_pressed(:char('s'), help: "skip to the table") {
    state.skip_to_table()
  }

  if ui.is_pressed(:char('p'), help: "pause") { state.is_paused = true }
}

fn table_keys(edit state: App, number: Number) {
  is_knife_waiting = not state.game.serving().round.is_over()
  latest = if is_knife_waiting { state.game.number - 1 } else { state.game.number }
  next = if is_knife_waiting {
    "back to the knife"
  } else if state.game.is_over() {
    "final scores"
  } else {
    "next pancake"
  }

  if ui.is_pressed(:enter, help: next) { state.leave_table() }
  if number > 0 and ui.is_pressed(:left, help: "earlier table") { state.show_table(number - 1) }
  if number < latest and ui.is_pressed(:right, help: "later table") { state.show_table(number + 1) }
}
