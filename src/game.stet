// A whole game: the diners' tastes, the stack of pancakes and the scores.
import random { Rng }
import ./diner { Diner, rival_names }
import ./pancake { Pancake }
import ./rival { Rival, margins }
import ./round { Piece, Round }
import ./taste { Taste }

const max_length = 12

// How many pancakes a game has. The lead in ties moves on a seat with each, so it has to go all the
// way round the four diners.
pub type Length = Int
  where 4 <= it <= max_length, "has to be 4, 8 or 12",
    it % 4 == 0, "has to be 4, 8 or 12, so that everyone is first for ties equally often"

// Pancakes are numbered from 0.
pub type Number = Int where 0 <= it < max_length

// How many of the first `count` pancakes give this diner this place in the order of priority.
spec fn times_placed(who: Diner, place: Int, count: Int) -> Int {
  if count <= 0 { return 0 }
  times_placed(who, place, count - 1) + if Int(who) == (count - 1 + place) % 4 { 1 } else { 0 }
}

// With the rotation that `round.priority` claims, every diner has every place equally often.
pub proof fn priority_is_fair(game: Game, who: Diner, place: Int) {
  require 0 <= place < 4
  claim times_placed(who, place, game.servings.size) * 4 == game.servings.size
}

pub data Serving { cake: Pancake, round: Round }

pub type Game {
  pub readonly your_taste: Taste,
  pub readonly rivals: List<Rival>,
  pub readonly length: Length,
  // All of the game's pancakes, including those still to come.
  pub readonly servings: List<Serving>,
  pub readonly number: Number = 0,
} where servings.size == length, number < length
  // No rival can call in your name.
  claim every rival in @rivals { rival.who != :you }
  // Each of the other seats has one rival.
  claim @rivals.size == 3 and every at, rival in @rivals { rival.who == rival_names[at] }
  // The notebook offers every margin that a rival can have.
  claim every rival in @rivals { margins.has(rival.margin) }
  // Nobody's tastes change during a game.
  claim every method { @your_taste == old @your_taste and @rivals == old @rivals }
  // Nor does its length.
  claim every method { @length == old @length }
  // The pancakes are served in turn. Each is whole until then, and is shared out before the next.
  claim every earlier in 0..@number { @servings[earlier].round.is_over() }
  claim every later in @number + 1..@length {
    @servings[later].round.waiting == round.priority(later) and @servings[later].round.blade == 0
  }

pub fn Game.new(edit rng: Rng, length: Length) -> Game {
  claim result.number == 0 and result.length == length
  claim every number, serving in result.servings { serving.round == Round.new(number) }

  // The diners are dealt first and then each pancake in turn, so none of them depends on the
  // length.
  spec diners = diners_from(old rng)
  claim result.your_taste == diners.0 and result.rivals == diners.1
  claim every number, serving in result.servings {
    nth_cake_from(diners.2, number)?.0 == serving.cake
  }

  (your_taste, rivals) = deal_diners(edit rng)
  spec first = rng
  var servings = List<Serving>()
  for number in 0..length {
    invariant if number == 0 {
      identical(rng, first)
    } else {
      nth_cake_from(first, number - 1) is some(latest) and identical(rng, latest.1)
    }

    invariant every at, serving in servings { nth_cake_from(first, at)?.0 == serving.cake }

    servings.push(Serving { cake: pancake.bake(edit rng), round: Round.new(number) })
  }

  Game { your_taste, rivals, length, servings }
}

// Your taste, and the rivals.
fn deal_diners(edit rng: Rng) -> (Taste, List<Rival>) {
  tastes = taste.shuffled(edit rng)
  var dealt = copy margins
  rng.shuffle(edit dealt)
  rivals = List.filled_by(rival_names.size, at => Rival {
    who: rival_names[at],
    taste: tastes[1 + at],
    margin: dealt[at],
  })

  (tastes[0], rivals)
}

// These four are for claims, which can't call a function that edits. The first three also return
// the generator as it's left.
fn diners_from(rng: Rng) -> (Taste, List<Rival>, Rng) {
  var own = copy rng
  (your_taste, rivals) = deal_diners(edit own)
  (your_taste, rivals, own)
}

// It's optional so that a proof needn't show that baking returns.
fn cake_from(rng: Rng) -> (Pancake, Rng)? {
  var own = copy rng
  cake = pancake.bake(edit own)
  (cake, own)
}

spec fn nth_cake_from(rng: Rng, number: Int) -> (Pancake, Rng)? {
  if number <= 0 { cake_from(rng) } else { cake_from((try nth_cake_from(rng, number - 1)).1) }
}

pub fn first_game(seed: Int, length: Length) -> Game {
  var rng = random.new(seed)
  Game.new(edit rng, length)
}

// A seed deals the same diners and pancakes, as far as the shorter game goes.
pub proof fn deal_ignores_length(seed: Int, shorter: Length, longer: Length) {
  require shorter <= longer

  spec short = first_game(seed, shorter)
  spec long = first_game(seed, longer)
  claim short.your_taste == long.your_taste and short.rivals == long.rivals
  claim every number, serving in short.servings { serving == long.servings[number] }
}

// The pancake that's on the table.
pub fn Game.serving(self) -> read Serving { @servings[@number] }

pub fn Game.is_over(self) -> Bool {
  // A game is over as soon as it has shared out as many pancakes as it says it has, and no sooner.
  claim result == (@servings.count(serving => serving.round.is_over()) == @length)

  @number == @length - 1 and @serving().round.is_over()
}

pub fn Game.taste_of(self, who: Diner) -> Taste {
  claim if who == :you { result == @your_taste }
  claim every rival in @rivals {
    if rival.who == who { result == rival.taste }
  }

  if who == :you { return @your_taste }
  (@rivals.first_where(rival => rival.who == who) else panic("every rival has a seat")).taste
}

// Who calls on this pancake's next tick.
fn Game.callers(self, serving: Serving, are_you_calling: Bool) -> List<Diner> {
  claim result.has(:you) == are_you_calling
  claim every rival in @rivals {
    result.has(rival.who) == rival.is_calling(serving.cake, serving.round)
  }

  var callers: List<Diner> =
    @rivals.filter(rival => rival.is_calling(serving.cake, serving.round)).map(rival => rival.who)
  if are_you_calling { callers.push(:you) }
  callers
}

// Whether this diner counts as calling on the next tick, if they're still in.
spec fn speaks_up(game: Game, are_you_calling: Bool, who: Diner) -> Bool {
  serving = game.serving()
  if serving.round.blade == pancake.width { return true }
  if serving.round.blade == serving.round.last_cut { return false }
  if who == :you { return are_you_calling }
  game.rivals.any(each => each.who == who and rival.has_enough(each, serving.cake, serving.round))
}

pub fn Game.tick(edit self, are_you_calling: Bool) {
  require not @serving().round.is_over()

  // The other pancakes stay as they are, and no topping moves.
  claim @number == old @number
  claim every number, earlier in old @servings {
    @servings[number].cake == earlier.cake and (number == @number or @servings[number] == earlier)
  }

  // No piece is forced on you while there's pancake ahead and two rivals to share it with.
  spec before = (old @serving()).round
  claim if not are_you_calling
      and before.waiting.has(:you)
      and before.waiting.size > 2
      and before.blade < pancake.width {
    @serving().round.waiting.has(:you)
  }

  // If you're first in priority, nobody can beat you to a piece that you call for.
  claim if are_you_calling and before.has_offer() and before.waiting[0] == :you {
    @serving().round.pieces.any(
      piece => piece.owner == :you and piece.from == before.last_cut and piece.to == before.blade
    )
  }

  // If nobody speaks up, the knife moves one column and nothing is cut.
  claim if every who in before.waiting { not speaks_up(old self, are_you_calling, who) } {
    @serving().round.blade == before.blade + 1
      and @serving().round.last_cut == before.last_cut
      and @serving().round.pieces == before.pieces
      and @serving().round.waiting == before.waiting
  }

  // Otherwise the first of them in order of priority takes just what's behind the blade, and the
  // others play on from there in the same order.
  claim every place, who in before.waiting {
    if speaks_up(old self, are_you_calling, who) and every ahead in 0..place {
      not speaks_up(old self, are_you_calling, before.waiting[ahead])
    } {
      @serving().round.pieces.get(before.pieces.size) is some(piece)
        and piece.owner == who
        and piece.from == before.last_cut
        and piece.to == before.blade
        and if before.waiting.size > 2 {
          @serving().round.waiting == before.waiting[..place] + before.waiting[place + 1..]
            and @serving().round.blade == before.blade
        }
    }
  }

  // The piece lists those who spoke up for it, and nobody else.
  claim if @serving().round.pieces.get(before.pieces.size) is some(piece) {
    every who: Diner {
      piece.callers.has(who)
        == (before.waiting.has(who) and speaks_up(old self, are_you_calling, who))
    }
  }

  callers = @callers(@serving(), are_you_calling)
  prove every who in before.waiting {
    round.is_heard(before, callers, who) == speaks_up(self, are_you_calling, who)
  }

  @servings[@number].round.tick(callers)
}

// This is for claims, which can't call a method that edits.
pub fn after_tick(take game: Game, are_you_calling: Bool) -> List<Serving> {
  game.tick(are_you_calling)
  game.servings
}

// Whatever your tastes are, the same diners call, and the tick ends the same way.
pub proof fn rivals_ignore_your_taste(game: Game, other: Taste, are_you_calling: Bool) {
  require not game.serving().round.is_over()
  claim Game { ..game, your_taste: other }.callers(game.serving(), are_you_calling)
    == game.callers(game.serving(), are_you_calling)
  claim after_tick(Game { ..game, your_taste: other }, are_you_calling)
    == after_tick(game, are_you_calling)
}

// With the same diners at the same pancake, a tick ends the same way and a piece gets the same
// points, however long each game is.
pub proof fn play_ignores_length(game: Game, other: Game, are_you_calling: Bool) {
  require game.your_taste == other.your_taste and game.rivals == other.rivals
  require game.serving() == other.serving() and not game.serving().round.is_over()
  claim if after_tick(game, are_you_calling) returns these {
    if after_tick(other, are_you_calling) returns those {
      these[game.number] == those[other.number]
    }
  }

  claim every who: Diner { game.taste_of(who) == other.taste_of(who) }
}

// A rival can't pounce on your call: they call, or don't, just as if you'd kept quiet.
pub proof fn rivals_ignore_your_call(game: Game, who: Diner) {
  require who != :you
  claim game.callers(game.serving(), true).has(who) == game.callers(game.serving(), false).has(who)
}

pub fn Game.serve_next(edit self) {
  require @serving().round.is_over() and not @is_over()
  claim @number == old @number + 1 and @servings == old @servings

  @number += 1
}

// What a piece of this pancake is worth to this diner, whoever took it.
pub fn Game.points(self, judge: Diner, cake: Pancake, piece: Piece) -> Int {
  claim result == @taste_of(judge).points(cake, piece.from, piece.to)

  @taste_of(judge).points(cake, piece.from, piece.to)
}

// A finished pancake has four pieces, and to any taste they add up to the whole of it.
pub proof fn table_adds_up(judge: Taste, cake: Pancake, finished: Round) {
  require finished.is_over() and judge.worth(cake.columns) > 0

  spec pieces = finished.pieces
  claim pieces.size == 4
  claim judge.points(cake, pieces[0].from, pieces[0].to)
      + judge.points(cake, pieces[1].from, pieces[1].to)
      + judge.points(cake, pieces[2].from, pieces[2].to)
      + judge.points(cake, pieces[3].from, pieces[3].to)
    == taste.whole_points

  taste.pieces_add_up(judge, cake, pieces[0].to, pieces[1].to, pieces[2].to)
}

// The most valuable piece that you could have had from this pancake, by calling at the right time.
pub fn Game.best_piece(self, number: Number) -> Piece {
  cake = @servings[number].cake
  var quiet = Serving { cake, round: Round.new(number) }

  // Replay the pancake with you keeping quiet, and see what a call would have won on each tick.
  var pieces = List<Piece>()
  while quiet.round.waiting.has(:you) {
    var trial = copy quiet.round
    trial.tick(@callers(quiet, true))
    if trial.piece_of(:you) is some(piece) { pieces.push(piece) }
    quiet.round.tick(@callers(quiet, false))
  }

  if quiet.round.piece_of(:you) is some(rest) { pieces.push(rest) }
  pieces.max_by(piece => @points(:you, cake, piece)) else panic("every diner gets a piece")
}

// The points for this diner's own piece. A pancake counts once it has all been shared out.
fn Game.earned(self, who: Diner, serving: Serving) -> Int {
  claim if serving.round.is_over() {
    every piece in serving.round.pieces {
      if piece.owner == who { result == @points(who, serving.cake, piece) }
    }
  } else {
    result == 0
  }

  if serving.round.is_over() and serving.round.piece_of(who) is some(piece) {
    @points(who, serving.cake, piece)
  } else {
    0
  }
}

pub fn Game.score(self, who: Diner) -> Int {
  claim result == @servings.sum(serving => @earned(who, serving))

  @servings.sum(serving => @earned(who, serving))
}

// The diners with the highest score.
pub fn Game.leaders(self) -> List<Diner> {
  claim every who: Diner {
    result.has(who) == every other: Diner { @score(other) <= @score(who) }
  }

  claim not result.is_empty()

  Diner.all.filter(who => Diner.all.all(other => @score(other) <= @score(who)))
}
