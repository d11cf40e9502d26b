// These tests read the end of whole games, and compare it with the plain model.
import ./model { Model, Note, legend }
import ./player { Player, play_along }

// From the highest score down. Equal scores go by seat.
fn standings(plain: Model) -> List<Diner> { Diner.all.sorted_by(who => -plain.score(who)) }

test "the final scores give what everyone earned from each pancake, and who won" {
  play_along(each(0..5), 8, (scene, player, plain) => {
    if scene != :final { return }
    order = standings(plain)
    winners = order.filter(who => plain.score(who) == plain.score(order[0]))
    expect player.text(2).starts_with("{winners.map(who => who.title).join(" and ")} ate ")
    expect player.text(5) == "Pancake #1 #2 #3 #4 #5 #6 #7 #8 Score"
    for place, who in order {
      earned = List.filled_by(8, number => "{plain.earned(who, number)}").join(" ")
      expect player.text(6 + place) == "{who.title} {earned} {plain.score(who)}"
    }
  })
}

test "only your own win is praised" {
  said = Diner.all.map(who => verdict([who]).map(each => each.text).join(""))
  expect said
    == ["You ate best. Well called!", "Mabel ate best.", "Otto ate best.", "Pip ate best."]
}

test "everyone's tastes and margins are revealed under the right headings" {
  play_along(each(0..5), 8, (scene, player, plain) => {
    if scene != :final { return }
    for place, who in standings(plain) {
      ranking = plain.ranking(who)
      margin = if who == :you { "" } else { "share +{plain.margins[Int(who)]}%" }
      columns = [
        ("", Text(who.title)),
        ("Loves", legend(ranking[0])),
        ("Likes", legend(ranking[1])),
        ("Loathes", legend(ranking[2])),
        ("Waits for", margin),
      ]

      for at, (heading, expected) in columns {
        left = 10 + 12 * at
        expect player.text(13, left, left + 12) == heading
        expect player.text(14 + place, left, left + 12) == expected
      }
    }
  })
}

test "your guesses are beside the truth, with how many entries were right" {
  play_along(each(0..5), 8, (scene, player, plain) => {
    if scene != :final { return }
    var right = 0
    expect player.text(13, 69, 80) == "Your guess"
    for place, who in standings(plain) {
      note = plain.notes[Int(who)]
      expect player.text(14 + place, 69, 80) == if who == :you { "" } else { note.summary() }
      if who == :you { continue }
      truth = plain.truth(who)
      if note.loves == truth.loves { right += 1 }
      if note.likes == truth.likes { right += 1 }
      if note.margin == truth.margin { right += 1 }
    }

    expect player.text(19) == "You guessed {right} of 9"
  })
}

test "guesses earn no points, and a new game starts with a blank notebook" {
  var player = Player.new(1)
  player.write(:mabel, Note { loves: :butter, likes: :burnt, margin: 15 })
  player.write(:otto, Note { loves: :berry, likes: :butter })
  player.write(:pip, Note { margin: 5 })
  for _ in 0..8 { player.sit_out_pancake() }
  expect Diner.all.map(who => player.state.game.score(who)) == [171, 289, 270, 234]
  expect player.text(19) == "You guessed 5 of 9"

  player.press("n")
  expect player.marks() == "" and player.screen.count("? > ? +?%") == 3
  player.press("g")
  expect [3, 4, 5].map(row => player.text(row))
    == ["> Loves ? Loves ? Loves ?", "Likes ? Likes ? Likes ?", "Margin ? Margin ? Margin ?"]
}
