// The proved rules that aren't about one call of one function. Nothing here runs in the program.
part of game

// With the rotation that `round.priority` claims, every diner has every place equally often.
pub proof fn priority_is_fair(game: Game, who: Diner, place: Int) {
  require 0 <= place < 4
  claim times_placed(who, place, game.servings.size) * 4 == game.servings.size
}

// A seed deals the same diners and pancakes, as far as the shorter game goes.
pub proof fn deal_ignores_length(seed: Int, shorter: Length, longer: Length) {
  require shorter <= longer

  spec short = first_game(seed, shorter)
  spec long = first_game(seed, longer)
  claim short.your_taste == long.your_taste and short.rivals == long.rivals
  claim every number, serving in short.servings { serving == long.servings[number] }
}

// With the same diners at the same pancake, a tick ends the same way and a piece gets the same
// points, however long each game is.
pub proof fn play_ignores_length(game: Game, other: Game, are_you_calling: Bool) {
  require game.your_taste == other.your_taste and game.rivals == other.rivals
  require game.serving() == other.serving() and not game.serving().round.is_over()
  claim if after_tick(game, are_you_calling) returns these {
    if after_tick(other, are_you_calling) returns those {
      these[game.number] == those[other.number]
    }
  }

  claim every who: Diner { game.taste_of(who) == other.taste_of(who) }
}

// Whatever your tastes are, the same diners call, and the tick ends the same way.
pub proof fn rivals_ignore_your_taste(game: Game, other: Taste, are_you_calling: Bool) {
  require not game.serving().round.is_over()
  claim Game { ..game, your_taste: other }.callers(game.serving(), are_you_calling)
    == game.callers(game.serving(), are_you_calling)
  claim after_tick(Game { ..game, your_taste: other }, are_you_calling)
    == after_tick(game, are_you_calling)
}

// A rival can't pounce on your call: they call, or don't, just as if you'd kept quiet.
pub proof fn rivals_ignore_your_call(game: Game, who: Diner) {
  require who != :you
  claim game.callers(game.serving(), true).has(who) == game.callers(game.serving(), false).has(who)
}

// A finished pancake has four pieces, and to any taste they add up to the whole of it.
pub proof fn table_adds_up(judge: Taste, cake: Pancake, finished: Round) {
  require finished.is_over() and judge.worth(cake.columns) > 0

  spec pieces = finished.pieces
  claim pieces.size == 4
  claim judge.points(cake, pieces[0].from, pieces[0].to)
      + judge.points(cake, pieces[1].from, pieces[1].to)
      + judge.points(cake, pieces[2].from, pieces[2].to)
      + judge.points(cake, pieces[3].from, pieces[3].to)
    == taste.whole_points

  taste.pieces_add_up(judge, cake, pieces[0].to, pieces[1].to, pieces[2].to)
}
