// Which screen is shown, and what each key does.
import extra/term_ui as ui
import extra/tui { Frame, Key }
import ./app { App }
import ./final_screen
import ./game { Number }
import ./help_screen
import ./notebook { Cursor }
import ./notebook_screen
import ./pace { Pace }
import ./paint
import ./play_screen
import ./table_screen

const quit_key: Key = :char('q')

// This runs again after every key or timer, so the state may change only inside a handler.
pub fn show(edit state: App, edit timing: Pace) {
  // The key is passed on, so that the library stops the program and hands back the terminal.
  ui.intercept_keys(event => {
    if event is :key(:char('z'), :ctrl) { timing.suspend(edit state) }
    false
  })

  ui.with_size((columns, rows) => {
    if columns < paint.columns or rows <= paint.rows {
      ui.text("The game is waiting for a window of at least {paint.columns} by {paint.rows + 1}.")
      ui.key_help()
      timing.stop()
    } else {
      centered(() => {
        ui.canvas(height: :fixed(paint.rows), (edit frame) => draw(edit frame, state))
        ui.key_help()
      })

      handle_waiting_keys(edit state, edit timing)
      handle_keys(edit state, (key, help) => ui.is_pressed(key, help: help))
      timing.keep(edit state)
    }
  })

  if ui.is_pressed(quit_key, help: "quit") { ui.quit() }
}

fn draw(edit frame: Frame, state: App) {
  if state.is_help_open { return help_screen.draw(edit frame, state.game.length) }
  if state.cursor is some(cursor) {
    return notebook_screen.draw(edit frame, state.notebook, cursor, state.game.servings)
  }

  match state.phase {
    :ready | :gliding | :resting => play_screen.draw(edit frame, state)
    :table(number) => table_screen.draw(edit frame, state.game, number)
    :final => final_screen.draw(edit frame, state.game, state.notebook)
  }
}

fn centered(children: fn()) {
  ui.spacer()
  ui.row(height: :fixed(paint.rows + 1), () => {
    ui.spacer()
    ui.column(width: :fixed(paint.columns), children)
    ui.spacer()
  })

  ui.spacer()
}

// A key that was waiting at a tick, or at the end of a rest, acts on the screen before that.
fn handle_waiting_keys(edit state: App, edit timing: Pace) {
  ui.intercept_keys(event => {
    :key(pressed, :plain) = event else return false
    pressed != quit_key
      and timing.put_key_first(
        edit state,
        (edit seen) => handle_keys(edit seen, (key, _) => key == pressed),
      )
  })
}

// `is_pressed` is asked about each key that works now, and is given its words for the list of keys.
fn handle_keys(edit state: App, is_pressed: fn(Key, Str) -> Bool) {
  if state.is_help_open {
    if is_pressed(:enter, "play") or is_pressed(:escape, "") or is_pressed(:char('?'), "") {
      state.is_help_open = false
    }

    return
  }

  if state.is_paused {
    if is_pressed(:char('p'), "carry on") { state.is_paused = false }
  } else if state.cursor is some(cursor) {
    notebook_keys(edit state, cursor, is_pressed)
  } else {
    phase_keys(edit state, is_pressed)
    if state.can_open_notebook() and is_pressed(:char('g'), "notebook") { state.open_notebook() }
  }

  if is_pressed(:char('?'), "help") { state.is_help_open = true }
}

// Keys that go together share one place in the list of keys, which wouldn't fit otherwise.
fn notebook_keys(edit state: App, cursor: Cursor, is_pressed: fn(Key, Str) -> Bool) {
  if is_pressed(:up, "down left right choose") { state.move_cursor(0, -1) }
  if is_pressed(:down, "") { state.move_cursor(0, 1) }
  if is_pressed(:left, "") { state.move_cursor(-1, 0) }
  if is_pressed(:right, "") { state.move_cursor(1, 0) }
  if state.notebook.can_step(cursor) and is_pressed(:char(' '), "change") { state.step_entry() }
  if is_pressed(:enter, "or g back") or is_pressed(:char('g'), "") { state.close_notebook() }
}

fn phase_keys(edit state: App, is_pressed: fn(Key, Str) -> Bool) {
  match state.phase {
    :ready => {
      if is_pressed(:enter, "start the knife") { state.start_knife() }
      if state.game.number > 0 and is_pressed(:left, "tables") {
        state.show_table(state.game.number - 1)
      }
    }
    :gliding | :resting => knife_keys(edit state, is_pressed)
    :table(number) => table_keys(edit state, number, is_pressed)
    :final => {
      if is_pressed(:char('n'), "new game") { state.play_again() }
      if is_pressed(:left, "tables") { state.show_table(state.game.number) }
    }
  }
}

fn knife_keys(edit state: App, is_pressed: fn(Key, Str) -> Bool) {
  if state.are_you_in() {
    if is_pressed(:char(' '), "say when") { state.say_when() }
  } else if is_pressed(:char('s'), "skip to the table") {
    state.skip_to_table()
  }

  if is_pressed(:char('p'), "pause") { state.is_paused = true }
}

fn table_keys(edit state: App, number: Number, is_pressed: fn(Key, Str) -> Bool) {
  is_knife_waiting = not state.game.serving().round.is_over()
  latest = if is_knife_waiting { state.game.number - 1 } else { state.game.number }
  next = if is_knife_waiting {
    "back to the knife"
  } else if state.game.is_over() {
    "final scores"
  } else {
    "next pancake"
  }

  if is_pressed(:enter, next) { state.leave_table() }
  if number > 0 and is_pressed(:left, "earlier") { state.show_table(number - 1) }
  if number < latest and is_pressed(:right, "later") { state.show_table(number + 1) }
}
