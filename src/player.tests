// A player for tests, who plays through a Session, which runs the view with no terminal.
import extra/term_ui as ui
import ./app { App }
import ./round { Piece, Round }
import ./view

// These come from NOTES.md and not from the view, so that a change of pace is noticed.
pub const tick = 280ms
pub const rest = 1500ms

pub const left_key = "\x1b[D"
pub const right_key = "\x1b[C"

pub data Player { state: App, session: ui.Session, screen: Text = "" }

// A player who has read the help, and is looking at the first pancake.
pub fn Player.new(seed: Int) -> Player {
  var player = Player { state: App.new(seed), session: ui.Session.new((80, 24)) }
  player.press("\r")
  player
}

pub fn Player.look(edit self) {
  edit state = @state
  @screen = @session
    .render((edit provider) => with ui.View = edit provider { view.show(edit state) })
    .text()
}

pub fn Player.press(edit self, keys: Str) {
  @session.send_keys(keys)
  @look()
}

pub fn Player.wait(edit self, time: Duration) {
  @session.advance(time)
  @look()
}

pub fn Player.wait_ticks(edit self, ticks: Int) {
  for _ in 0..ticks { @wait(tick) }
}

pub fn Player.wait_for_cut(edit self) {
  while @state.phase == :gliding { @wait(tick) }
}

pub fn Player.wait_for_end(edit self) {
  while @state.phase is :gliding | :resting { @wait(rest) }
}

pub fn Player.round(self) -> Round { @state.game.serving().round }

pub fn Player.first_cut_if_quiet(self) -> Piece {
  var rehearsal = copy @state
  while rehearsal.phase == :gliding { rehearsal.tick() }
  rehearsal.game.serving().round.pieces[0]
}

// A player who has just started the knife on the first pancake.
pub fn started(seed: Int) -> Player {
  var player = Player.new(seed)
  player.press("\r")
  player
}
