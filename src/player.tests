// A player for tests, who plays through a Session, which runs the view with no terminal.
import extra/term_ui as ui
import extra/tui { Frame }
import ./app { App, Phase }
import ./diner { RivalName, rival_index, rival_names }
import ./game { Length }
import ./model { Model, Note, Plan }
import ./pace { Pace }
import ./pancake { Cell }
import ./round { Piece, Round }
import ./view

// These come from NOTES.md and not from the view, so that a change of pace is noticed.
pub const tick = 280ms
pub const rest = 1500ms
pub const shortest_stall = 50ms

pub const lengths: [Length; 3] = [4, 8, 12]

pub const left_key = "\x1b[D"
pub const right_key = "\x1b[C"
pub const up_key = "\x1b[A"
pub const down_key = "\x1b[B"

pub const all_keys: List<Text> = [" ", "\r", "s", "p", "n", "g", "?", left_key, right_key]

// The view's clock stands still from Ctrl-Z until `fg`, so after this key the player is back.
pub const ctrl_z = "\x1a"

pub data Player { state: App, timing: Pace = Pace.new(), session: ui.Session, screen: Text = "" }

// A player who has read the help, and is looking at the first pancake.
pub fn Player.new(seed: Int, length: Length = 8) -> Player {
  var player = Player { state: App.new(seed, length), session: ui.Session.new((80, 24)) }
  player.press("\r")
  player
}

pub fn Player.render(edit self) -> Frame {
  edit state = @state
  edit timing = @timing
  @session.render((edit provider) => with ui.View = edit provider {
    view.show(edit state, edit timing)

    // This stands in for the library's stop at Ctrl-Z, after which a Session would take no more
    // keys.
    _ = ui.is_pressed(:char('z'), mods: :ctrl)
  })
}

pub fn Player.look(edit self) { @screen = @render().text() }

// The player has seen the screen, so these keys come a moment after it was drawn.
pub fn Player.press(edit self, keys: Str) {
  @session.advance(1us)
  @session.send_keys(keys)
  @look()
}

pub fn Player.wait(edit self, time: Duration) {
  @session.advance(time)
  @look()
}

// The program is held up for this long, and finds these keys waiting when it runs again.
pub fn Player.press_during_stall(edit self, keys: Str, time: Duration) {
  @session.send_keys(keys)
  @wait(time)
}

// The program runs for this long without being held up, so every timer is on time.
pub fn Player.run_for(edit self, time: Duration) {
  var left = time
  while left > 0ms {
    stretch = min(left, @session.next_timeout() else left)
    @wait(stretch)
    left -= stretch
  }
}

// The program is held up until this long after its next timer, and finds these keys waiting.
pub fn Player.hold_up(edit self, late_by: Duration, keys: Str = "") {
  due = @session.next_timeout() else panic("no timer is running")
  @press_during_stall(keys, due + late_by)
}

// This changes at every tick, and at the end of every rest.
pub fn Player.progress(self) -> (Phase, Round) { (@state.phase, @round()) }

pub fn Player.wait_ticks(edit self, ticks: Int) {
  for _ in 0..ticks { @wait(tick) }
}

// Waits for the next tick, or for the end of the rest.
pub fn Player.wait_for_next(edit self) {
  @wait(if @state.phase == :resting { rest } else { tick })
}

pub fn Player.wait_for_cut(edit self) {
  while @state.phase == :gliding { @wait(tick) }
}

pub fn Player.wait_for_end(edit self) {
  while @state.phase is :gliding | :resting { @wait_for_next() }
}

// For each of this many pancakes, starts the knife, keeps quiet to the end, and leaves the table.
pub fn Player.keep_quiet(edit self, pancakes: Int) {
  for _ in 0..pancakes {
    @press("\r")
    @wait_for_end()
    @press("\r")
  }
}

pub fn Player.round(self) -> Round { @state.game.serving().round }

pub fn Player.first_cut_if_quiet(self) -> Piece {
  var rehearsal = copy @state
  while rehearsal.phase == :gliding { rehearsal.tick() }
  rehearsal.game.serving().round.pieces[0]
}

// A player who has just started the knife on the first pancake.
pub fn started(seed: Int) -> Player {
  var player = Player.new(seed)
  player.press("\r")
  player
}

// A player who has kept quiet through this many pancakes, and has left the last one's table.
pub fn after_keeping_quiet(seed: Int, pancakes: Int, length: Length = 8) -> Player {
  var player = Player.new(seed, length)
  player.keep_quiet(pancakes)
  player
}

// What's in these columns of a row of the screen, space for space.
pub fn Player.cells(self, row: Int, from: Int, to: Int) -> Text {
  chars = @screen.lines()[row].pad_end(80).char_list()
  chars[from..to].map(char => "{char}").join("")
}

// The same, with one space between its words.
pub fn Player.text(self, row: Int, from: Int = 0, to: Int = 80) -> Text {
  @cells(row, from, to).words().list().join(" ")
}

// The number of the pancake whose table is on the screen, counting from 0.
pub fn Player.table_shown(self) -> Int? {
  heading = try @text(0).strip_suffix(" of {@state.game.length} What every piece was worth")
  (try heading.trim_prefix("Pancake ").to_int()) - 1
}

// Where each of the pancake's columns is on the screen. They all have a cell in the middle row.
pub fn Player.places(self) -> List<Int> {
  var places = List<Int>()
  for at, char in @screen.lines()[7].char_list() {
    if Cell.all.any(cell => model.mark(cell) == "{char}") { places.push(at) }
  }

  places
}

// The letters above the pancake, each with its column counting from 1, as in "O17 M23".
pub fn Player.marks(self) -> Text {
  places = @places()
  var marks = List<Text>()
  for place, char in @screen.lines()[1].char_list() {
    if char is 'A'..='Z' {
      marks.push("{char}{(places.find(place) else panic("a mark isn't above a column")) + 1}")
    }
  }

  marks.join(" ")
}

pub fn Player.is_in_notebook(self) -> Bool { @text(0).starts_with("Notebook") }

// What's in this rival's column of the notebook, in a row of the screen.
pub fn Player.notebook_line(self, who: RivalName, row: Int) -> Text {
  left = 27 * rival_index(who)
  @text(row, left, left + 26)
}

// Opens the notebook, changes this rival's entries to these, and goes back.
pub fn Player.write(edit self, who: RivalName, note: Note) {
  @press("g{right_key.repeat(rival_index(who))}")
  values = [
    note.loves.map(cell => model.legend(cell)),
    note.likes.map(cell => model.legend(cell)),
    note.margin.map(margin => "+{margin}%"),
  ]

  for at, value in values {
    var presses = 0
    while not @notebook_line(who, 3 + at).ends_with(value else "?") {
      if presses == 3 { panic("the entry doesn't offer that") }
      @press(" ")
      presses += 1
    }

    @press(down_key)
  }

  @press("\r")
}

pub fn Player.write_truth(edit self) {
  plain = Model.new(@state.game)
  for who in rival_names { @write(who, plain.truth(who)) }
}

// What should be on the screen.
pub type Scene = ready | gliding | called | cut | table(Int) | notebook | final

// There's an odd number of these, so that each meets every place in the order of priority.
const plans: [Plan; 5] = [:wait_for(1), :tie, :wait_for(9), :keep_quiet, :wait_for(14)]

// Plays a whole game by the keys, beside the plain model, and passes every screen to `check`. It
// looks back through the tables before each pancake, and after the final scores. It also changes
// its guesses before each pancake.
pub fn play_along(seed: Size, length: Length, check: fn(Scene, Player, Model)) {
  var player = Player.new(seed, length), plain = Model.new(player.state.game)
  for number in 0..length {
    if number > 0 {
      plain.serve_next()
      look_back(edit player, plain, number, check)
      player.press("\r")
    }

    change_guesses(edit player, edit plain, seed + number, check)
    check(:ready, player, plain)
    player.press("\r")
    share_pancake(edit player, edit plain, plans[(seed + number) % plans.size], check)
    check(:table(number), player, plain)
    player.press("\r")
  }

  check(:final, player, plain)
  look_back(edit player, plain, length, check)
}

// Each rival in turn gets guesses that are right, partly blank, wrong and blank.
fn change_guesses(
  edit player: Player,
  edit plain: Model,
  turn: Int,
  check: fn(Scene, Player, Model),
) {
  for who in rival_names {
    truth = plain.truth(who)
    loathes = plain.ranking(who)[2]
    notes = [
      truth,
      Note { loves: truth.loves },
      Note { loves: loathes, likes: truth.likes, margin: 25 },
      Note { ..truth, likes: none },
      Note { margin: 15 },
      Note { ..truth, margin: none },
      Note { loves: truth.likes, likes: loathes },
      Note { ..truth, likes: loathes },
      Note {},
    ]

    note = notes[(turn + 2 * Int(who)) % notes.size]
    player.write(who, note)
    plain.notes[Int(who)] = note
  }

  player.press("g")
  check(:notebook, player, plain)
  player.press("g")
}

fn look_back(edit player: Player, plain: Model, finished: Int, check: fn(Scene, Player, Model)) {
  for number in reverse 0..finished {
    player.press(left_key)
    check(:table(number), player, plain)
  }
}

fn share_pancake(
  edit player: Player,
  edit plain: Model,
  plan: Plan,
  check: fn(Scene, Player, Model),
) {
  while not plain.waiting().is_empty() {
    check(:gliding, player, plain)
    is_calling = plain.is_time_to_call(plan)
    if is_calling {
      player.press(" ")
      is_heard = plain.waiting().has(:you) and plain.last_cut() < plain.blade
      check(if is_heard { :called } else { :gliding }, player, plain)
    }

    pieces_before = plain.pieces().size
    plain.tick(is_calling)
    player.wait(tick)
    if plain.pieces().size > pieces_before {
      check(:cut, player, plain)
      player.wait(rest)
    }
  }
}
