// The state of the interface, and what the player can do to it.
import random { Rng }
import ./game { Game, Number }

pub type Phase =
  | ready  // The pancake is served, and the knife waits for the player to start it.
  | gliding
  | resting        // The knife has just cut. Calls aren't taken, so a late one can't buy a sliver.
  | table(Number)  // The table for this pancake, which may be an earlier one.
  | final

pub type App {
  pub readonly game: Game,
  pub readonly phase: Phase = :ready,
  // Whether the player has called since the last tick.
  pub readonly is_calling: Bool = false,
  pub is_paused: Bool = false,
  pub is_help_open: Bool = true,
  rng: Rng,
}

pub fn App.new(seed: Int) -> App {
  var rng = random.new(seed)
  first = Game.new(edit rng)
  App { game: first, rng }
}

pub fn App.start_knife(edit self) { @phase = :gliding }

pub fn App.are_you_in(self) -> Bool { @game.serving().round.waiting.has(:you) }

// The call is settled at the next tick, before the knife moves, so it's for the piece on the
// screen.
pub fn App.say_when(edit self) {
  if @phase == :gliding and @are_you_in() and @game.serving().round.has_offer() {
    @is_calling = true
  }
}

pub fn App.tick(edit self) {
  pieces_before = @game.serving().round.pieces.size
  @game.tick(@is_calling)
  @is_calling = false
  if @game.serving().round.pieces.size > pieces_before { @phase = :resting }
}

pub fn App.end_rest(edit self) {
  @phase = if @game.serving().round.is_over() { :table(@game.number) } else { :gliding }
}

// Lets the others finish the pancake at once.
pub fn App.skip_to_table(edit self) {
  require not @are_you_in()

  while not @game.serving().round.is_over() { @game.tick(false) }
  @phase = :table(@game.number)
}

pub fn App.show_table(edit self, number: Number) {
  require @game.servings[number].round.is_over()

  @phase = :table(number)
}

pub fn App.leave_table(edit self) {
  if @game.is_over() {
    @phase = :final
  } else {
    @game.serve_next()
    @phase = :ready
  }
}

pub fn App.play_again(edit self) {
  @game = Game.new(edit @rng)
  @phase = :ready
}
