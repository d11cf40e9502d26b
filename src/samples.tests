// Simple pancakes and rounds, for tests whose answers are worked out by hand.
import ./diner { Diner }
import ./pancake { Cell, Pancake, width }
import ./round { Round }

// A pancake that's one cell high, in stripes that are 10 wide.
pub fn striped(kinds: [Cell; 6]) -> Pancake {
  Pancake { columns: List.filled_by(width, x => List.filled(1, kinds[x / 10])) }
}

// The first round, with the knife this far along and nothing cut.
pub fn knife_at(blade: Int) -> Round {
  var round = Round.new(0)
  for _ in 0..blade { round.tick([]) }
  round
}

// The same, once this diner has taken what was behind the blade.
pub fn after_cut(at: Int, owner: Diner) -> Round {
  var round = knife_at(at)
  round.tick([owner])
  round
}
