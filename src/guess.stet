// What the player has guessed about one rival.
import ./game
import ./pancake { Cell }
import ./rival { Hunger }

pub table Entry | title: Str {
  loves         | "Loves"
  likes         | "Likes"
  margin        | "Margin"
}

pub type Topping = Cell where it != :plain

// An entry that's none is blank.
pub data Guess { loves: Topping? = none, likes: Topping? = none, hunger: Hunger? = none }
  where likes is none or (loves is not none and likes != loves)

// Likes stays blank while loves is.
pub fn Guess.can_step(self, entry: Entry) -> Bool { entry != :likes or @loves is not none }

// Moves this entry on to its next choice, or from the last one round to blank.
pub fn Guess.step(edit self, entry: Entry) {
  require @can_step(entry)

  match entry {
    :loves => self = Guess { loves: next_choice(pancake.toppings, @loves), hunger: @hunger }
    :likes => @likes = next_choice(pancake.toppings.filter(topping => topping != @loves), @likes)
    :margin => @hunger = next_choice(game.hungers, @hunger)
  }
}

fn next_choice<T: Equal + Copy>(choices: [T], chosen: T?) -> T? {
  at = choices.find_where(choice => choice == chosen) else return choices.first()
  choices.get(at + 1)
}
