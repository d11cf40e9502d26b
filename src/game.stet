// A whole game: the diners' tastes, the stack of pancakes, and how they're played.
part game/deal, game/scores, game/terms, game/proofs

import random { Rng }
import ./diner { Diner, rival_names }
import ./pancake { Pancake }
import ./rival { Rival, margins }
import ./round { Piece, Round }
import ./taste { Taste }

const max_length = 12

// How many pancakes a game has. The lead in ties moves on a seat with each, so it has to go all the
// way round the four diners.
pub type Length = Int
  where 4 <= it <= max_length, "has to be 4, 8 or 12",
    it % 4 == 0, "has to be 4, 8 or 12, so that everyone is first for ties equally often"

// Pancakes are numbered from 0.
pub type Number = Int where 0 <= it < max_length

pub data Serving { cake: Pancake, round: Round }

pub type Game {
  pub readonly your_taste: Taste,
  pub readonly rivals: List<Rival>,
  pub readonly length: Length,
  // All of the game's pancakes, including those still to come.
  pub readonly servings: List<Serving>,
  pub readonly number: Number = 0,
} where servings.size == length, number < length
  // No rival can call in your name.
  claim every rival in @rivals { rival.who != :you }
  // Each of the other seats has one rival.
  claim @rivals.size == 3 and every at, rival in @rivals { rival.who == rival_names[at] }
  // The notebook offers every margin that a rival can have.
  claim every rival in @rivals { margins.has(rival.margin) }
  // Nobody's tastes change during a game.
  claim every method { @your_taste == old @your_taste and @rivals == old @rivals }
  // Nor does its length.
  claim every method { @length == old @length }
  // The pancakes are served in turn. Each is whole until then, and is shared out before the next.
  claim every earlier in 0..@number { @servings[earlier].round.is_over() }
  claim every later in @number + 1..@length {
    @servings[later].round.waiting == round.priority(later) and @servings[later].round.blade == 0
  }

// The pancake that's on the table.
pub fn Game.serving(self) -> read Serving { @servings[@number] }

pub fn Game.is_over(self) -> Bool {
  // A game is over as soon as it has shared out as many pancakes as it says it has, and no sooner.
  claim result == (@servings.count(serving => serving.round.is_over()) == @length)

  @number == @length - 1 and @serving().round.is_over()
}

pub fn Game.taste_of(self, who: Diner) -> Taste {
  claim if who == :you { result == @your_taste }
  claim every rival in @rivals {
    if rival.who == who { result == rival.taste }
  }

  if who == :you { return @your_taste }
  (@rivals.first_where(rival => rival.who == who) else panic("every rival has a seat")).taste
}

// Who calls on this pancake's next tick.
fn Game.callers(self, serving: Serving, are_you_calling: Bool) -> List<Diner> {
  claim result.has(:you) == are_you_calling
  claim every rival in @rivals {
    result.has(rival.who) == rival.is_calling(serving.cake, serving.round)
  }

  var callers: List<Diner> =
    @rivals.filter(rival => rival.is_calling(serving.cake, serving.round)).map(rival => rival.who)
  if are_you_calling { callers.push(:you) }
  callers
}

pub fn Game.tick(edit self, are_you_calling: Bool) {
  require not @serving().round.is_over()

  // The other pancakes stay as they are, and no topping moves.
  claim @number == old @number
  claim every number, earlier in old @servings {
    @servings[number].cake == earlier.cake and (number == @number or @servings[number] == earlier)
  }

  // No piece is forced on you while there's pancake ahead and two rivals to share it with.
  spec before = (old @serving()).round
  claim if not are_you_calling
      and before.waiting.has(:you)
      and before.waiting.size > 2
      and before.blade < pancake.width {
    @serving().round.waiting.has(:you)
  }

  // If you're first in priority, nobody can beat you to a piece that you call for.
  claim if are_you_calling and before.has_offer() and before.waiting[0] == :you {
    @serving().round.pieces.any(
      piece => piece.owner == :you and piece.from == before.last_cut and piece.to == before.blade
    )
  }

  // If nobody speaks up, the knife moves one column and nothing is cut.
  claim if every who in before.waiting { not speaks_up(old self, are_you_calling, who) } {
    @serving().round.blade == before.blade + 1
      and @serving().round.last_cut == before.last_cut
      and @serving().round.pieces == before.pieces
      and @serving().round.waiting == before.waiting
  }

  // Otherwise the first of them in order of priority takes just what's behind the blade, and the
  // others play on from there in the same order.
  claim every place, who in before.waiting {
    if speaks_up(old self, are_you_calling, who) and every ahead in 0..place {
      not speaks_up(old self, are_you_calling, before.waiting[ahead])
    } {
      @serving().round.pieces.get(before.pieces.size) is some(piece)
        and piece.owner == who
        and piece.from == before.last_cut
        and piece.to == before.blade
        and if before.waiting.size > 2 {
          @serving().round.waiting == before.waiting[..place] + before.waiting[place + 1..]
            and @serving().round.blade == before.blade
        }
    }
  }

  // The piece lists those who spoke up for it, and nobody else.
  claim if @serving().round.pieces.get(before.pieces.size) is some(piece) {
    every who: Diner {
      piece.callers.has(who)
        == (before.waiting.has(who) and speaks_up(old self, are_you_calling, who))
    }
  }

  callers = @callers(@serving(), are_you_calling)
  prove every who in before.waiting {
    round.is_heard(before, callers, who) == speaks_up(self, are_you_calling, who)
  }

  @servings[@number].round.tick(callers)
}

pub fn Game.serve_next(edit self) {
  require @serving().round.is_over() and not @is_over()
  claim @number == old @number + 1 and @servings == old @servings

  @number += 1
}
