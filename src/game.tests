import ./model { Columns, Model, Plan }
import ./pancake { width }

fn seeded(seed: Int, length: Length = 8) -> Game {
  var rng = random.new(seed)
  Game.new(edit rng, length)
}

// Plays to the end, with you calling whenever `is_calling` says so.
fn played(take game: Game, is_calling: fn(Game) -> Bool) -> Game {
  while not game.is_over() {
    if game.serving().round.is_over() { game.serve_next() }
    game.tick(is_calling(game))
  }

  game
}

fn is_blade_past(game: Game, columns: Int) -> Bool {
  game.serving().round.blade - game.serving().round.last_cut >= columns
}

test "every diner has a different taste" (seed: Int) {
  game = seeded(seed)
  tastes = Diner.all.map(who => game.taste_of(who))
  expect tastes.all(taste => tastes.count(other => other == taste) == 1)
}

test "the margins are 5, 15 and 25%, and any rival may be dealt any margin and any taste" {
  games = List.filled_by(60, seed => seeded(seed))
  expect games.all(game => game.rivals.map(rival => Int(rival.margin)).sorted() == [5, 15, 25])
  expect Set.of(games.map(game => game.your_taste)).size == 6
  for seat in 0..3 {
    expect Set.of(games.map(game => game.rivals[seat].margin)).size == 3
    expect Set.of(games.map(game => game.rivals[seat].taste)).size == 6
  }
}

test "a whole game agrees with the plain model on every tick" (
  seed: Int,
  length: Length,
  plans: [Plan; 12],
) {
  var game = seeded(seed, length), plain = Model.new(game)
  for number, plan in plans[..length] {
    if number > 0 {
      game.serve_next()
      plain.serve_next()
    }

    while not plain.waiting().is_empty() {
      is_calling = plain.is_time_to_call(plan)
      game.tick(is_calling)
      plain.tick(is_calling)
      now = game.serving().round
      expect now.blade == plain.blade and now.pieces == plain.pieces()
      expect now.waiting == plain.waiting()
    }

    expect Diner.all.all(who => game.score(who) == plain.score(who))
    expect game.is_over() == (number == length - 1)
  }
}

test "the pieces add up to 100 for everyone, and each diner scores their own" {
  patience = each(1, 12, 20, width)
  game = played(seeded(each(0..10)), now => is_blade_past(now, patience))
  for who in Diner.all {
    var own = 0
    for serving in game.servings {
      expect serving.round.pieces.sum(piece => game.points(who, serving.cake, piece)) == 100
      for piece in serving.round.pieces {
        if piece.owner == who { own += game.points(who, serving.cake, piece) }
      }
    }

    expect game.score(who) == own
  }
}

test "a game goes the same way whatever your tastes are" {
  game = seeded(each(0..5))
  var rng = random.new(0)
  other = Game { ..game, your_taste: taste.shuffled(edit rng)[each(0..6)] }
  expect played(other, now => is_blade_past(now, 14)).servings
    == played(game, now => is_blade_past(now, 14)).servings
}

test "the same calls get the same pieces and points, however long the game is" (
  seed: Int,
  patience: [Columns; 12],
) {
  long = played(seeded(seed, 12), now => is_blade_past(now, patience[now.number]))
  for length in [4, 8] {
    short = played(seeded(seed, length), now => is_blade_past(now, patience[now.number]))
    expect short.your_taste == long.your_taste and short.rivals == long.rivals
    expect short.servings == long.servings[..length]
    for who in Diner.all {
      expect short.score(who) == long.servings[..length].sum(serving => long.earned(who, serving))
    }
  }
}

test "a long game never serves the same pancake twice" (seed: Int) {
  cakes = seeded(seed, 12).servings.map(serving => serving.cake)
  expect cakes.all(cake => cakes.count(other => other == cake) == 1)
}

test "everyone leads the order for ties equally often" (length: Length) {
  leaders = seeded(1, length).servings.map(serving => serving.round.waiting[0])
  expect Diner.all.all(who => 4 * leaders.count(leader => leader == who) == length)
}

test "a pancake isn't scored until it's all shared out" {
  var game = seeded(1)
  while game.serving().round.pieces.is_empty() { game.tick(false) }
  expect Diner.all.all(who => game.score(who) == 0) and game.leaders().size == 4
}

test "the best piece is the best of all the ticks on which you could start calling" {
  var game = seeded(each(0..6))
  while not game.is_over() {
    if game.serving().round.is_over() { game.serve_next() }
    cake = game.serving().cake
    var most = 0
    for patience in 0..width + 4 {
      var trial = copy game, ticks = 0
      while trial.serving().round.waiting.has(:you) {
        trial.tick(ticks >= patience)
        ticks += 1
      }

      piece = trial.serving().round.piece_of(:you) else panic("you have no piece")
      most = max(most, game.points(:you, cake, piece))
    }

    while not game.serving().round.is_over() { game.tick(false) }
    expect game.points(:you, cake, game.best_piece(game.number)) == most
  }
}

// Whether what's behind the blade is an even share of what remains, to your taste.
fn is_even_share(game: Game) -> Bool {
  now = game.serving().round
  columns = game.serving().cake.columns
  offered = game.your_taste.worth(columns[now.last_cut..now.blade])
  offered * now.waiting.size >= game.your_taste.worth(columns[now.last_cut..])
}

fn is_rival_close(game: Game) -> Bool {
  serving = game.serving()
  game.rivals.any(rival => {
    serving.round.waiting.has(rival.who) and rival.temptation(serving.cake, serving.round) >= 90
  })
}

fn wins_in_100(is_calling: fn(Game) -> Bool) -> Int {
  var wins = 0
  for seed in 0..100 {
    if played(seeded(seed), is_calling).leaders().has(:you) { wins += 1 }
  }

  wins
}

test "it takes judgment to win" {
  set_time_limit(120s)
  expect wins_in_100(_ => false) < 10
  expect wins_in_100(is_even_share) < 15
  expect wins_in_100(game => is_even_share(game) and is_rival_close(game)) > 50
}
