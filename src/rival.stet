// When a computer diner calls. A Rival holds only their own tastes, and a Round holds nobody's.
import ./diner { RivalName }
import ./pancake { Pancake, Position, width }
import ./round { Round }
import ./taste { Taste }

// How much more than an even share of what remains a rival holds out for, as a percentage of that
// share. At 100 they'd want all of it when two diners are left.
pub type Margin = Int where 0 <= it < 100

// Those that a game deals, from the least. With these, a player who never calls seldom wins, and
// one who reads the rivals usually does.
pub const margins: [Margin; 3] = [5, 15, 25]

pub data Rival { who: RivalName, taste: Taste, margin: Margin }

// Whether this piece is worth an even share of what remains plus this rival's margin, with this
// many diners left.
pub spec fn would_take(rival: Rival, cake: Pancake, from: Int, to: Int, diners: Int) -> Bool {
  100 * rival.taste.worth(cake.columns[from..to]) * diners
    >= (100 + rival.margin) * rival.taste.worth(cake.columns[from..])
}

// Whether they'd take what's behind the blade.
pub spec fn has_enough(rival: Rival, cake: Pancake, round: Round) -> Bool {
  would_take(rival, cake, round.last_cut, round.blade, round.waiting.size)
}

pub fn Rival.is_calling(self, cake: Pancake, round: Round) -> Bool {
  claim result
    == (round.waiting.has(@who) and round.last_cut < round.blade and has_enough(self, cake, round))

  // A rival never settles for less than an even share of what remains.
  claim if result {
    @taste.worth(cake.columns[round.last_cut..round.blade]) * round.waiting.size
      >= @taste.worth(cake.columns[round.last_cut..])
  }

  // Nor do they let twice that go by.
  claim if round.waiting.has(@who)
      and round.last_cut < round.blade
      and @taste.worth(cake.columns[round.last_cut..round.blade]) * round.waiting.size
        >= 2 * @taste.worth(cake.columns[round.last_cut..]) {
    result
  }

  round.waiting.has(@who) and round.has_offer() and @temptation(cake, round) >= 100
}

// What's behind the blade, as a percentage of what this rival is holding out for.
pub fn Rival.temptation(self, cake: Pancake, round: Round) -> Int {
  offered = @taste.worth(cake.columns[round.last_cut..round.blade])
  remaining = @taste.worth(cake.columns[round.last_cut..])
  @temptation_of(offered, remaining, round.waiting.size)
}

fn Rival.temptation_of(self, offered: Int, remaining: Int, diners: Int) -> Int {
  require offered >= 0 and remaining >= 0 and diners >= 0
  claim (result >= 100) == (100 * offered * diners >= (100 + @margin) * remaining)

  // If nothing that remains is worth having, there's nothing to wait for.
  if remaining == 0 { return 100 }
  100 * 100 * offered * diners / (remaining * (100 + @margin))
}

// Where the smallest piece that this rival would call for ends, if it starts at `from` and this
// many diners are left.
pub fn Rival.first_call(self, cake: Pancake, from: Position, diners: Int) -> Position {
  require from < width and 2 <= diners <= 4
  claim from < result
  claim every to in from + 1..=width { would_take(self, cake, from, to, diners) == (result <= to) }

  remaining = @taste.worth(cake.columns[from..])
  var offered = 0
  for to in from + 1..width {
    invariant offered == @taste.worth(cake.columns[from..to - 1])
    invariant every earlier in from + 1..to { not would_take(self, cake, from, earlier, diners) }

    offered += @taste.worth(cake.columns[to - 1..to])
    if @temptation_of(offered, remaining, diners) >= 100 {
      proof more_is_enough(self, cake, from, to, diners)
      return to
    }
  }

  width
}

// No cell is worth less than nothing, so a rival who'd take a piece would take any longer one.
pub proof fn more_is_enough(
  rival: Rival,
  cake: Pancake,
  from: Position,
  to: Position,
  diners: Int,
) {
  require from <= to and diners >= 0 and would_take(rival, cake, from, to, diners)
  claim every later in to..=width { would_take(rival, cake, from, later, diners) }

  prove every later in to..=width {
    rival.taste.worth(cake.columns[from..later]) >= rival.taste.worth(cake.columns[from..to])
  }
}
