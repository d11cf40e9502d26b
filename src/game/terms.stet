// The words that claims about a game are stated in. Nothing here runs in the program.
part of game

// Whether this diner counts as calling on the next tick, if they're still in.
spec fn speaks_up(game: Game, are_you_calling: Bool, who: Diner) -> Bool {
  serving = game.serving()
  if serving.round.blade == pancake.width { return true }
  if serving.round.blade == serving.round.last_cut { return false }
  if who == :you { return are_you_calling }
  game.rivals.any(each => each.who == who and rival.has_enough(each, serving.cake, serving.round))
}

// How many of the first `count` pancakes give this diner this place in the order of priority.
spec fn times_placed(who: Diner, place: Int, count: Int) -> Int {
  if count <= 0 { return 0 }
  times_placed(who, place, count - 1) + if Int(who) == (count - 1 + place) % 4 { 1 } else { 0 }
}

// A claim can't call a function that edits, so the rest of these make such a call on a copy. Those
// that deal also return the generator as it's left. They can't all be spec functions, which would
// have to prove that the call returns.
fn diners_from(rng: Rng) -> (Taste, List<Rival>, Rng) {
  var own = copy rng
  (your_taste, rivals) = deal_diners(edit own)
  (your_taste, rivals, own)
}

// It's optional so that a proof needn't show that baking returns.
fn cake_from(rng: Rng) -> (Pancake, Rng)? {
  var own = copy rng
  cake = pancake.bake(edit own)
  (cake, own)
}

spec fn nth_cake_from(rng: Rng, number: Int) -> (Pancake, Rng)? {
  if number <= 0 { cake_from(rng) } else { cake_from((try nth_cake_from(rng, number - 1)).1) }
}

// These two are public for the claims in app.stet. package.stet keeps any code from calling them.
pub fn first_game(seed: Int, length: Length) -> Game {
  var rng = random.new(seed)
  Game.new(edit rng, length)
}

pub fn after_tick(take game: Game, are_you_calling: Bool) -> List<Serving> {
  game.tick(are_you_calling)
  game.servings
}
