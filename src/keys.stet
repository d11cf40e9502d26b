// The way that a key takes, and what each key does.
import extra/term_ui as ui
import extra/tui { Key }
import ./app { App }
import ./game { Number }
import ./notebook { Cursor }
import ./pace { Pace }

const quit_key: Key = :char('q')

// A key is offered to each of these in turn, until one takes it. If the window is too small to show
// the game, only Ctrl-Z and q work.
pub fn handle(edit state: App, edit timing: Pace, is_game_shown: Bool) {
  // The pace comes first, since a key that was waiting at a tick or the end of a rest mustn't reach
  // the screen after it, which the player hasn't seen.
  ui.intercept_keys(event => match event {
    :key(:char('z'), :ctrl) => {
      timing.suspend(edit state)
      false  // The library needs the key too, to stop the program and hand back the terminal.
    }
    // A waiting key is used up on the earlier screen's own keys. q isn't one of those, so it would
    // be lost there, and it does the same on every screen anyway.
    :key(pressed, :plain) if is_game_shown and pressed != quit_key => timing.put_key_first(
      edit state,
      (edit seen) => screen_keys(edit seen, (key, _) => key == pressed),
    )
    else => false
  })

  if is_game_shown {
    screen_keys(edit state, (key, help) => ui.is_pressed(key, help: help))
  }

  // The keys are listed in the order that they're asked about, and q goes at the end.
  if ui.is_pressed(quit_key, help: "quit") { ui.quit() }
}

// `is_pressed` is asked about each key that works now, and is given its words for the list of keys.
fn screen_keys(edit state: App, is_pressed: fn(Key, Str) -> Bool) {
  if state.is_help_open {
    if is_pressed(:enter, "play") or is_pressed(:escape, "") or is_pressed(:char('?'), "") {
      state.is_help_open = false
    }

    return
  }

  if state.is_paused {
    if is_pressed(:char('p'), "carry on") { state.is_paused = false }
  } else if state.cursor is some(cursor) {
    notebook_keys(edit state, cursor, is_pressed)
  } else {
    phase_keys(edit state, is_pressed)
    if state.can_open_notebook() and is_pressed(:char('g'), "notebook") { state.open_notebook() }
  }

  if is_pressed(:char('?'), "help") { state.is_help_open = true }
}

// Keys that go together share one place in the list of keys, which wouldn't fit otherwise.
fn notebook_keys(edit state: App, cursor: Cursor, is_pressed: fn(Key, Str) -> Bool) {
  if is_pressed(:up, "down left right choose") { state.move_cursor(0, -1) }
  if is_pressed(:down, "") { state.move_cursor(0, 1) }
  if is_pressed(:left, "") { state.move_cursor(-1, 0) }
  if is_pressed(:right, "") { state.move_cursor(1, 0) }
  if state.notebook.can_step(cursor) and is_pressed(:char(' '), "change") { state.step_entry() }
  if is_pressed(:enter, "or g back") or is_pressed(:char('g'), "") { state.close_notebook() }
}

fn phase_keys(edit state: App, is_pressed: fn(Key, Str) -> Bool) {
  match state.phase {
    :ready => {
      if is_pressed(:enter, "start the knife") { state.start_knife() }
      if state.game.number > 0 and is_pressed(:left, "tables") {
        state.show_table(state.game.number - 1)
      }
    }
    :gliding | :resting => knife_keys(edit state, is_pressed)
    :table(number) => table_keys(edit state, number, is_pressed)
    :final => {
      if is_pressed(:char('n'), "new game") { state.play_again() }
      if is_pressed(:left, "tables") { state.show_table(state.game.number) }
    }
  }
}

fn knife_keys(edit state: App, is_pressed: fn(Key, Str) -> Bool) {
  if state.are_you_in() {
    if is_pressed(:char(' '), "say when") { state.say_when() }
  } else if is_pressed(:char('s'), "skip to the table") {
    state.skip_to_table()
  }

  if is_pressed(:char('p'), "pause") { state.is_paused = true }
}

fn table_keys(edit state: App, number: Number, is_pressed: fn(Key, Str) -> Bool) {
  is_knife_waiting = not state.game.serving().round.is_over()
  latest = if is_knife_waiting { state.game.number - 1 } else { state.game.number }
  next = if is_knife_waiting {
    "back to the knife"
  } else if state.game.is_over() {
    "final scores"
  } else {
    "next pancake"
  }

  if is_pressed(:enter, next) { state.leave_table() }
  if number > 0 and is_pressed(:left, "earlier") { state.show_table(number - 1) }
  if number < latest and is_pressed(:right, "later") { state.show_table(number + 1) }
}
