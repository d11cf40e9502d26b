// What the player has guessed about one rival.
import ./diner { RivalName }
import ./pancake { Cell, Pancake, Position, width }
import ./rival { Margin, Rival, margins }
import ./taste { Taste }

pub table Entry | title: Str {
  loves         | "Loves"
  likes         | "Likes"
  margin        | "Margin"
}

pub type Topping = Cell where it != :plain

// An entry that's none is blank.
pub data Guess { loves: Topping? = none, likes: Topping? = none, margin: Margin? = none }
  where likes is none or (loves is not none and likes != loves),
    margin is none or margins.any(dealt => dealt == margin)

// Likes stays blank while loves is.
pub fn Guess.can_step(self, entry: Entry) -> Bool { entry != :likes or @loves is not none }

// Moves this entry on to its next choice, or from the last one round to blank.
pub fn Guess.step(edit self, entry: Entry) {
  require @can_step(entry)

  // allow(slow-guard): It looks through three margins, once for each press of Space.
  match entry {
    :loves => self = Guess { loves: next_choice(pancake.toppings, @loves), margin: @margin }
    :likes => @likes = next_choice(pancake.toppings.filter(topping => topping != @loves), @likes)
    :margin => @margin = next_choice(margins, @margin)
  }
}

fn next_choice<T: Equal + Copy>(choices: [T], chosen: T?) -> T? {
  at = choices.find_where(choice => choice == chosen) else return choices.first()
  choices.get(at + 1)
}

// Whether a game could deal this rival, and no entry is wrong about them.
pub spec fn fits(guess: Guess, who: Rival) -> Bool {
  margins.has(who.margin)
    and (guess.loves is none or guess.loves == who.taste.loves)
    and (guess.likes is none or guess.likes == who.taste.likes)
    and (guess.margin is none or guess.margin == who.margin)
}

// Whether no rival who fits the guess would take a smaller piece, and one of them would take this.
pub spec fn is_earliest_call(guess: Guess, cake: Pancake, from: Int, to: Int, diners: Int) -> Bool {
  from < to
    and (every fitting: Rival {
      if fits(guess, fitting) {
        every earlier in from + 1..to { not rival.would_take(fitting, cake, from, earlier, diners) }
      }
    })
    and any fitting: Rival {
      fits(guess, fitting) and rival.would_take(fitting, cake, from, to, diners)
    }
}

// Where the smallest piece that this rival would call for ends, if the guess is right. A blank
// likes or margin could be anything, so this is the earliest call that fits. With loves blank,
// there's none.
pub fn Guess.earliest_call(
  self,
  who: RivalName,
  cake: Pancake,
  from: Position,
  diners: Int,
) -> Position? {
  require from < width and 2 <= diners <= 4
  claim (result is none) == (@loves is none)
  claim if result is some(blade) { is_earliest_call(self, cake, from, blade, diners) }

  loves = try @loves

  // With the smallest margin that fits, a rival would take any piece that they would with another.
  margin = @margin else margins[0]
  prove every fitting: Rival {
    every to in from + 1..=width {
      if fits(self, fitting) and rival.would_take(fitting, cake, from, to, diners) {
        rival.would_take(Rival { who, taste: fitting.taste, margin }, cake, from, to, diners)
      }
    }
  }

  pancake.toppings
    .filter(likes => likes != loves and (@likes is none or likes == @likes))
    .map(
      likes => Rival { who, taste: Taste { loves, likes }, margin }.first_call(cake, from, diners)
    )
    .min()
}

// How many of the three entries are right about this rival. A blank isn't.
pub fn Guess.right_entries(self, truth: Rival) -> Int {
  [@loves == truth.taste.loves, @likes == truth.taste.likes, @margin == truth.margin].count(
    is_right => is_right
  )
}
