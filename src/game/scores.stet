// What the pieces are worth, and who's winning.
part of game

// What a piece of this pancake is worth to this diner, whoever took it.
pub fn Game.points(self, judge: Diner, cake: Pancake, piece: Piece) -> Int {
  claim result == @taste_of(judge).points(cake, piece.from, piece.to)

  @taste_of(judge).points(cake, piece.from, piece.to)
}

// The points for this diner's own piece. A pancake counts once it has all been shared out.
fn Game.earned(self, who: Diner, serving: Serving) -> Int {
  claim if serving.round.is_over() {
    every piece in serving.round.pieces {
      if piece.owner == who { result == @points(who, serving.cake, piece) }
    }
  } else {
    result == 0
  }

  if serving.round.is_over() and serving.round.piece_of(who) is some(piece) {
    @points(who, serving.cake, piece)
  } else {
    0
  }
}

pub fn Game.score(self, who: Diner) -> Int {
  claim result == @servings.sum(serving => @earned(who, serving))

  @servings.sum(serving => @earned(who, serving))
}

// The diners with the highest score.
pub fn Game.leaders(self) -> List<Diner> {
  claim every who: Diner {
    result.has(who) == every other: Diner { @score(other) <= @score(who) }
  }

  claim not result.is_empty()

  Diner.all.filter(who => Diner.all.all(other => @score(other) <= @score(who)))
}

// The most valuable piece that you could have had from this pancake, by calling at the right time.
pub fn Game.best_piece(self, number: Number) -> Piece {
  cake = @servings[number].cake
  var quiet = Serving { cake, round: Round.new(number) }

  // Replay the pancake with you keeping quiet, and see what a call would have won on each tick.
  var pieces = List<Piece>()
  while quiet.round.waiting.has(:you) {
    var trial = copy quiet.round
    trial.tick(@callers(quiet, true))
    if trial.piece_of(:you) is some(piece) { pieces.push(piece) }
    quiet.round.tick(@callers(quiet, false))
  }

  if quiet.round.piece_of(:you) is some(rest) { pieces.push(rest) }
  pieces.max_by(piece => @points(:you, cake, piece)) else panic("every diner gets a piece")
}
