// The state of the interface, and what the player can do to it.
import random
import ./pancake { Pancake }

pub type App { pub readonly cake: Pancake }

pub fn App.new(seed: Int) -> App {
  var rng = random.new(seed)
  App { cake: pancake.bake(edit rng) }
}
