// The state of the interface, and what the player can do to it.
import random { Rng }
import ./game { Game, Length, Number }
import ./guess
import ./notebook { Cursor, Notebook }
import ./pancake
import ./rival { Rival }
import ./round { Round }

pub type Phase =
  | ready  // The pancake is served, and the knife waits for the player to start it.
  | gliding
  | resting        // The knife has just cut. Calls aren't taken, so a late one can't buy a sliver.
  | table(Number)  // The table for this pancake, which may be an earlier one.
  | final

pub type App {
  pub readonly game: Game,
  pub readonly phase: Phase = :ready,
  // Whether the player has called since the last tick.
  pub readonly is_calling: Bool = false,
  pub is_paused: Bool = false,
  pub is_help_open: Bool = true,
  pub readonly notebook: Notebook = Notebook.new(),
  // This is none unless the notebook is open, over the screen for the phase.
  pub readonly cursor: Cursor? = none,
  rng: Rng,
}
  // Only saying when makes a call, and it doesn't outlast the tick that it was made for. So if you
  // lose a tie, you have to call again.
  claim every method except [say_when] {
    if @is_calling { old @is_calling and @game == old @game }
  }
  // Only a new game brings new tastes.
  claim every method except [play_again] {
    @game.your_taste == (old @game).your_taste and @game.rivals == (old @game).rivals
  }
  // Every game is as long as the first.
  claim every method { @game.length == (old @game).length }
  // A call is only ever pending for a piece that you could take.
  claim if @is_calling { can_call(@game, @phase) }
  // Guesses last all game.
  claim every method except [step_entry, play_again] { @notebook == old @notebook }
  // The notebook is only open while a knife waits to start or over a table, until the game is over.
  claim if @cursor is not none { @phase is :ready | :table(_) and not @game.is_over() }
  // What's on the screen suits the state of the game, so no table is shown early.
  claim match @phase {
    :ready => is_uncut(@game.serving().round)
    :gliding => not @game.serving().round.is_over()
    :resting => not @game.serving().round.has_offer()
    :table(number) => can_show_table(@game, number)
    :final => @game.is_over()
  }

spec fn is_uncut(round: Round) -> Bool { not round.is_over() and round.blade == 0 }

// A table is for a finished pancake, and is never shown while another is being cut.
spec fn can_show_table(current: Game, number: Number) -> Bool {
  round = current.serving().round
  number < current.length
    and current.servings[number].round.is_over()
    and (round.is_over() or is_uncut(round))
}

spec fn can_call(current: Game, phase: Phase) -> Bool {
  round = current.serving().round
  phase == :gliding and round.waiting.has(:you) and round.last_cut < round.blade
}

pub fn App.new(seed: Int, length: Length) -> App {
  claim result.game.length == length and result.game.number == 0
  claim result.game == game.first_game(seed, length)

  var rng = random.new(seed)
  first = Game.new(edit rng, length)
  App { game: first, rng }
}

pub fn App.start_knife(edit self) {
  require @phase == :ready and @cursor is none
  claim @game == old @game and @phase == :gliding

  @phase = :gliding
}

// Whether a tick or the end of a rest is on its way.
pub fn App.is_knife_running(self) -> Bool {
  @phase is :gliding | :resting and not @is_paused and not @is_help_open
}

pub fn App.are_you_in(self) -> Bool { @game.serving().round.waiting.has(:you) }

// The call is settled at the next tick, before the knife moves, so it's for the piece on the
// screen.
pub fn App.say_when(edit self) {
  claim @is_calling == can_call(@game, @phase)
  claim @game == old @game and @phase == old @phase

  if @phase == :gliding and @are_you_in() and @game.serving().round.has_offer() {
    @is_calling = true
  }
}

pub fn App.tick(edit self) {
  require @phase == :gliding

  // The game moves on by one tick, with your call if you made one.
  claim @game.servings == game.after_tick(old @game, old @is_calling)
  claim @game.number == (old @game).number and not @is_calling

  // The knife rests after a cut, and at no other time.
  claim @phase
    == if @game.serving().round.pieces == (old @game).serving().round.pieces {
      Phase.gliding
    } else {
      :resting
    }

  pieces_before = @game.serving().round.pieces.size
  @game.tick(@is_calling)
  @is_calling = false
  if @game.serving().round.pieces.size > pieces_before { @phase = :resting }
}

pub fn App.end_rest(edit self) {
  require @phase == :resting
  claim @game == old @game
  claim @phase == :gliding or @phase == :table(@game.number)

  @phase = if @game.serving().round.is_over() { :table(@game.number) } else { :gliding }
}

// Lets the others finish the pancake at once.
pub fn App.skip_to_table(edit self) {
  require not @are_you_in() and @cursor is none
  claim @phase == :table((old @game).number)

  while not @game.serving().round.is_over() { @game.tick(false) }
  @phase = :table(@game.number)
}

pub fn App.show_table(edit self, number: Number) {
  require @phase is :ready | :table(_) | :final
  require @game.servings[number].round.is_over()
  claim @game == old @game and @phase == :table(number)

  @phase = :table(number)
}

pub fn App.leave_table(edit self) {
  require @phase is :table(_)
  claim @game.servings == (old @game).servings

  // If you looked back from a waiting knife, you return to it. Otherwise the next pancake waits for
  // you to start the knife, and the final scores follow the last.
  claim if not (old @game).serving().round.is_over() {
    @game == old @game and @phase == :ready
  } else if (old @game).number < @game.length - 1 {
    @game.number == (old @game).number + 1 and @phase == :ready
  } else {
    @phase == :final
  }

  if @game.is_over() {
    @phase = :final
  } else {
    if @game.serving().round.is_over() { @game.serve_next() }
    @phase = :ready
  }
}

pub fn App.play_again(edit self) {
  require @phase == :final

  @game = Game.new(edit @rng, @game.length)
  @notebook = Notebook.new()
  @phase = :ready
}

// Once the last pancake's knife has started, any table is of a game that's over.
pub fn App.can_open_notebook(self) -> Bool { @phase is :ready | :table(_) and not @game.is_over() }

pub fn App.open_notebook(edit self) {
  require @can_open_notebook()
  claim is_game_untouched(old self, self)

  @cursor = Cursor {}
}

pub fn App.move_cursor(edit self, across: Int, down: Int) {
  claim is_game_untouched(old self, self)

  @cursor = (@cursor else panic("the notebook is open")).moved(across, down)
}

pub fn App.step_entry(edit self) {
  claim is_game_untouched(old self, self)

  @notebook.step(@cursor else panic("the notebook is open"))
}

pub fn App.close_notebook(edit self) {
  claim is_game_untouched(old self, self)

  @cursor = none
}

// Whether nothing differs but the notebook and its cursor, not even the deal of the next game.
spec fn is_game_untouched(before: App, after: App) -> Bool {
  identical(after, App { ..before, notebook: after.notebook, cursor: after.cursor })
}

// A rival who's still in has a mark if you've guessed their loves. If none of your guesses about
// them is wrong they never call before it, and if all three are right they call as soon as it's
// behind the blade.
pub proof fn marks_are_honest(state: App, seated: Rival) {
  spec serving = state.game.serving()
  spec guessed = state.notebook.about(seated.who)

  require state.game.rivals.has(seated)
  require serving.round.waiting.has(seated.who) and serving.round.last_cut < pancake.width
  require guessed.loves == seated.taste.loves
  require guessed.likes is none or guessed.likes == seated.taste.likes
  require guessed.margin is none or guessed.margin == seated.margin

  spec is_calling = seated.is_calling(serving.cake, serving.round)
  claim state.notebook.mark(seated.who, serving) is some(mark)
    and if guessed.likes is none or guessed.margin is none {
      not is_calling or serving.round.blade >= mark
    } else {
      is_calling == (serving.round.blade >= mark)
    }

  spec round = serving.round
  if state.notebook.mark(seated.who, serving) is some(blade) {
    if guessed.likes is not none and guessed.margin is not none {
      rival.more_is_enough(seated, serving.cake, round.last_cut, blade, round.waiting.size)
    }
  }
}
