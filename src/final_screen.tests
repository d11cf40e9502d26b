// These tests read the end of whole games, and compare it with the plain model.
import ./model { Model, Note, legend }
import ./player { Player, after_keeping_quiet, left_key, lengths, play_along }

// From the highest score down. Equal scores go by seat.
fn standings(plain: Model) -> List<Diner> { Diner.all.sorted_by(who => -plain.score(who)) }

test "the final scores give what everyone earned from each pancake, and who won" {
  length = each(lengths)
  play_along(each(0..5), length, (scene, player, plain) => {
    if scene != :final { return }
    order = standings(plain)
    winners = order.filter(who => plain.score(who) == plain.score(order[0]))
    expect player.text(2).starts_with("{winners.map(who => who.title).join(" and ")} ate ")
    headings = List.filled_by(length, number => "#{number + 1}").join(" ")
    expect player.text(5) == "Pancake {headings} Score"
    for place, who in order {
      earned = List.filled_by(length, number => "{plain.earned(who, number)}").join(" ")
      expect player.text(6 + place) == "{who.title} {earned} {plain.score(who)}"
      expect player.word_ends(6 + place)[1..] == player.word_ends(5)[1..]
    }
  })
}

// The last column of each word in this row of the screen.
fn Player.word_ends(self, row: Int) -> List<Int> {
  line = "{@screen.lines()[row]} "
  List.filled_by(line.size - 1, at => at).filter(at => line[at] != ' ' and line[at + 1] == ' ')
}

test "a game of four has four columns" {
  player = after_keeping_quiet(1, pancakes: 4, length: 4)
  expect player.text(5) == "Pancake #1 #2 #3 #4 Score"
  expect [6, 7, 8].map(row => "{player.text(row, 0, 18)} {player.text(row, 40, 80)}")
    == ["Mabel 147", "Otto 138", "Pip 115"]
  expect player.text(9) == "You 42 10 15 24 91"
}

test "the winner after four pancakes needn't be the winner after eight" {
  (length, winner, first, second) =
    each((4, "Otto", "Otto 153", "Mabel 149"), (8, "Mabel", "Mabel 292", "Otto 278"))
  player = after_keeping_quiet(2, pancakes: length, length)
  expect player.text(2) == "{winner} ate best."
  for (row, expected) in [(6, first), (7, second)] {
    words = player.text(row).words().list()
    expect "{words[0]} {words[length + 1]}" == expected
  }
}

test "a game of twelve has twelve columns, which add up to each diner's score" {
  player = after_keeping_quiet(1, pancakes: 12, length: 12)
  expect player.text(5) == "Pancake #1 #2 #3 #4 #5 #6 #7 #8 #9 #10 #11 #12 Score"
  for row in 6..10 {
    numbers = player.text(row).words().filter_map(word => word.to_int())
    expect numbers.size == 13 and numbers[..12].sum() == numbers[12]
  }
}

test "the columns of scores are closer together only in a game of twelve" {
  (length, second, total) = each((4, 29, 48), (8, 29, 68), (12, 28, 77))
  ends = after_keeping_quiet(1, pancakes: length, length).word_ends(5).map(at => at + 1)
  expect ends[1] == 24 and ends[2] == second and ends.last() == total
}

test "only your own win is praised" {
  said = Diner.all.map(who => verdict([who]).map(each => each.text).join(""))
  expect said
    == ["You ate best. Well called!", "Mabel ate best.", "Otto ate best.", "Pip ate best."]
}

test "a shared first place names all who share it" {
  expect verdict([:you, :pip]).map(each => each.text).join("") == "You and Pip ate equally well."
}

test "everyone's tastes and margins are revealed under the right headings" {
  play_along(each(0..5), 8, (scene, player, plain) => {
    if scene != :final { return }
    for place, who in standings(plain) {
      ranking = plain.ranking(who)
      margin = if who == :you { "" } else { "share +{plain.margins[Int(who)]}%" }
      columns = [
        ("", Text(who.title)),
        ("Loves", legend(ranking[0])),
        ("Likes", legend(ranking[1])),
        ("Loathes", legend(ranking[2])),
        ("Waits for", margin),
      ]

      for at, (heading, expected) in columns {
        left = 10 + 12 * at
        expect player.text(13, left, left + 12) == heading
        expect player.text(14 + place, left, left + 12) == expected
      }
    }
  })
}

test "your guesses are beside the truth, with how many entries were right" {
  play_along(each(0..5), 8, (scene, player, plain) => {
    if scene != :final { return }
    var right = 0
    expect player.text(13, 69, 80) == "Your guess"
    for place, who in standings(plain) {
      note = plain.notes[Int(who)]
      expect player.text(14 + place, 69, 80) == if who == :you { "" } else { note.summary() }
      if who == :you { continue }
      truth = plain.truth(who)
      if note.loves == truth.loves { right += 1 }
      if note.likes == truth.likes { right += 1 }
      if note.margin == truth.margin { right += 1 }
    }

    expect player.text(19) == "You guessed {right} of 9"
  })
}

test "guesses earn no points, and a new game starts with a blank notebook" {
  var player = Player.new(1)
  player.write(:mabel, Note { loves: :butter, likes: :burnt, margin: 15 })
  player.write(:otto, Note { loves: :berry, likes: :butter })
  player.write(:pip, Note { margin: 5 })
  player.keep_quiet(pancakes: 8)
  expect Diner.all.map(who => player.state.game.score(who)) == [171, 289, 270, 234]
  expect player.text(19) == "You guessed 5 of 9"

  player.press("n")
  expect player.marks() == "" and player.screen.count("? > ? +?%") == 3
  player.press("g")
  expect [3, 4, 5].map(row => player.text(row))
    == ["> Loves ? Loves ? Loves ?", "Likes ? Likes ? Likes ?", "Margin ? Margin ? Margin ?"]
}

test "the eighth table leads to the final scores, and from there to a new game" {
  var player = Player.new(1)
  for number in 1..=8 {
    expect player.screen.contains("Pancake {number} of 8")
    player.keep_quiet(pancakes: 1)
  }

  finished = player.state.game
  lines = player.screen.lines()
  var above = 800
  for line in lines[6..10] {
    numbers = line.words().filter_map(word => word.to_int())
    expect numbers.size == 9 and numbers[..8].sum() == numbers[8] and numbers[8] <= above
    above = numbers[8]
  }

  winner = lines[6].words().first() else panic("nobody is listed")
  expect lines[2].trim() == "{winner} ate best."

  player.press(left_key)
  expect player.screen.contains("Pancake 8 of 8")
  player.press("\rn")
  expect player.screen.contains("Pancake 1 of 8") and player.state.game.score(:you) == 0
  expect player.state.game.servings[0].cake != finished.servings[0].cake
}
