// These tests read the end of whole games, and compare it with the plain model.
import ./model { Model, legend }
import ./player { play_along }

// From the highest score down. Equal scores go by seat.
fn standings(plain: Model) -> List<Diner> { Diner.all.sorted_by(who => -plain.score(who)) }

test "the final scores give what everyone earned from each pancake, and who won" {
  play_along(each(0..5), (scene, player, plain) => {
    if scene != :final { return }
    order = standings(plain)
    winners = order.filter(who => plain.score(who) == plain.score(order[0]))
    expect player.text(2).starts_with("{winners.map(who => who.title).join(" and ")} ate ")
    expect player.text(5) == "Pancake #1 #2 #3 #4 #5 #6 #7 #8 Score"
    for place, who in order {
      earned = List.filled_by(8, number => "{plain.earned(who, number)}").join(" ")
      expect player.text(6 + place) == "{who.title} {earned} {plain.score(who)}"
    }
  })
}

test "only your own win is praised" {
  said = Diner.all.map(who => verdict([who]).map(each => each.text).join(""))
  expect said
    == ["You ate best. Well called!", "Mabel ate best.", "Otto ate best.", "Pip ate best."]
}

test "everyone's tastes and margins are revealed under the right headings" {
  play_along(each(0..5), (scene, player, plain) => {
    if scene != :final { return }
    for place, who in standings(plain) {
      ranking = plain.ranking(who)
      margin = if who == :you { "" } else { "share +{plain.margins[Int(who)]}%" }
      columns = [
        ("", Text(who.title)),
        ("Loves", legend(ranking[0])),
        ("Likes", legend(ranking[1])),
        ("Loathes", legend(ranking[2])),
        ("Waits for", margin),
      ]

      for at, (heading, expected) in columns {
        left = 10 + 12 * at
        expect player.text(13, left, left + 12) == heading
        expect player.text(14 + place, left, left + 12) == expected
      }
    }
  })
}
