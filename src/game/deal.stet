// How a game is dealt: first the diners, and then the pancakes.
part of game

pub fn Game.new(edit rng: Rng, length: Length) -> Game {
  claim result.number == 0 and result.length == length
  claim every number, serving in result.servings { serving.round == Round.new(number) }

  // The diners are dealt first and then each pancake in turn, so none of them depends on the
  // length.
  spec diners = diners_from(old rng)
  claim result.your_taste == diners.0 and result.rivals == diners.1
  claim every number, serving in result.servings {
    nth_cake_from(diners.2, number)?.0 == serving.cake
  }

  (your_taste, rivals) = deal_diners(edit rng)
  spec first = rng
  var servings = List<Serving>()
  for number in 0..length {
    invariant if number == 0 {
      identical(rng, first)
    } else {
      nth_cake_from(first, number - 1) is some(latest) and identical(rng, latest.1)
    }

    invariant every at, serving in servings { nth_cake_from(first, at)?.0 == serving.cake }

    servings.push(Serving { cake: pancake.bake(edit rng), round: Round.new(number) })
  }

  Game { your_taste, rivals, length, servings }
}

// Your taste, and the rivals.
fn deal_diners(edit rng: Rng) -> (Taste, List<Rival>) {
  tastes = taste.shuffled(edit rng)
  var dealt = copy margins
  rng.shuffle(edit dealt)
  rivals = List.filled_by(rival_names.size, at => Rival {
    who: rival_names[at],
    taste: tastes[1 + at],
    margin: dealt[at],
  })

  (tastes[0], rivals)
}
