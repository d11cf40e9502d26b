// The player's guesses about all three rivals, and what they mean on a pancake. Nothing here is
// given a Game or a Rival, so it can't give away anyone's real tastes.
import ./diner { Diner, RivalName, rival_index, rival_names }
import ./game { Serving }
import ./guess { Entry, Guess }
import ./pancake { Position, width }

pub type Notebook { guesses: [Guess; 3] }

// The entry that's chosen.
pub data Cursor { who: RivalName = :mabel, entry: Entry = :loves }

pub fn Notebook.new() -> Notebook { Notebook { guesses: [Guess {}; 3] } }

pub fn Notebook.about(self, who: RivalName) -> Guess { @guesses[rival_index(who)] }

pub fn Notebook.can_step(self, cursor: Cursor) -> Bool { @about(cursor.who).can_step(cursor.entry) }

pub fn Notebook.step(edit self, cursor: Cursor) {
  @guesses[rival_index(cursor.who)].step(cursor.entry)
}

// Where the blade will be when this diner calls, if the player's guess is right. Their mark is
// above the column just before that.
pub fn Notebook.mark(self, who: Diner, serving: Serving) -> Position? {
  spec now = serving.round
  claim (result is not none)
    == (who != :you
      and now.waiting.has(who)
      and now.last_cut < width
      and @about(who).loves is not none)
  claim if result is some(blade) {
    guess.is_earliest_call(@about(who), serving.cake, now.last_cut, blade, now.waiting.size)
  }

  round = serving.round
  if who == :you or not round.waiting.has(who) or round.last_cut == width { return none }
  @about(who).earliest_call(who, serving.cake, round.last_cut, round.waiting.size)
}

// How wide the piece at this place on the pancake would have been marked, by the present guess
// about its owner. One that ends at the far rim says nothing about when they'd call.
pub fn Notebook.marked_width(self, serving: Serving, place: Size) -> Int? {
  piece = serving.round.pieces[place]
  if piece.to == width { return none }
  diners = Diner.all.size - place
  (try @about(piece.owner).earliest_call(piece.owner, serving.cake, piece.from, diners))
    - piece.from
}

// Rivals go across the page and entries go down it. The cursor goes round at each edge.
pub fn Cursor.moved(self, across: Int, down: Int) -> Cursor {
  Cursor {
    who: rival_names[(rival_index(@who) + across).floor_mod(rival_names.size)],
    entry: Entry.all[(Int(@entry) + down).floor_mod(Entry.all.size)],
  }
}
