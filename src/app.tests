// These tests are about the course of a game: how a call is settled, and what follows each pancake.
import ./diner { Diner }
import ./player { Player, after_keeping_quiet, left_key, lengths, rest, right_key, started }

test "Space takes the piece that's on the screen, for the points that are on the screen" {
  var player = started(1)
  player.wait_ticks(7)
  points = player.state.game.your_taste.points(player.state.game.serving().cake, 0, 7)
  expect player.screen.contains("Behind the blade: {points} ")
  player.press(" ")
  expect player.screen.contains("WHEN!")
  player.wait_ticks(1)
  expect player.round().pieces == [round.Piece { owner: :you, from: 0, to: 7, callers: [:you] }]
  expect player.screen.contains("You called first.")
  expect player.screen.contains("Ties go to: Mabel > Otto > Pip")
}

test "a call that's made before a pause or the help is for the same piece afterward" {
  key = each("p", "?")
  var player = started(1)
  player.wait_ticks(3)
  player.press(" {key}")
  player.wait_ticks(5)
  player.press(key)
  player.wait_ticks(1)
  expect player.round().pieces == [round.Piece { owner: :you, from: 0, to: 3, callers: [:you] }]
}

test "a call that comes just after a rival's doesn't buy a sliver" {
  var player = started(1)
  player.wait_for_cut()
  player.press(" ")
  player.wait(rest)
  player.press(" ")
  player.wait_ticks(3)
  expect player.state.are_you_in() and player.round().blade == player.round().last_cut + 3
}

test "a tie goes to whoever the screen lists first" {
  var player = started(1)
  for number in 0..4 {
    // Find out when the first rival will call, and call on the same tick.
    cut = player.first_cut_if_quiet()
    player.wait_ticks(cut.to)

    order = player.screen.lines()[0].cut_text("Ties go to: ").1 else panic("no order is shown")
    expect order.starts_with(Diner.all[number].title)
    is_yours = order.cut_text("You").0.size < order.cut_text(cut.owner.title).0.size
    winner = if is_yours { Diner.you } else { cut.owner }
    player.press(" ")
    player.wait_ticks(1)
    expect player.round().pieces[0].owner == winner
    expect player.screen.contains("called at once. {winner.title} had priority.")

    player.wait_for_end()
    player.press("\r\r")
  }
}

test "if you lose a tie, you stay in and have to call again" {
  // On the second pancake, you're last in priority.
  var player = started(each(1..=3))
  player.wait_for_end()
  player.press("\r\r")
  player.wait_ticks(player.first_cut_if_quiet().to)
  player.press(" ")
  player.wait_ticks(1)
  expect player.screen.contains(", You called at once.") and player.state.are_you_in()

  player.wait(rest)
  player.wait_ticks(3)
  expect player.state.are_you_in() and not player.screen.contains("WHEN!")
  player.press(" ")
  player.wait_ticks(1)
  piece = player.round().pieces[1]
  expect piece.owner == :you and piece.to - piece.from == 3
}

test "the final scores are the same whether or not you look back" {
  looks_back = each(false, true)
  var player = Player.new(1)
  for number in 0..8 {
    if looks_back and number > 0 { player.press("{left_key.repeat(number)}{right_key}\r") }
    player.keep_quiet(pancakes: 1)
  }

  expect player.state.phase == :final
  expect Diner.all.map(who => player.state.game.score(who)) == [171, 289, 270, 234]
}

test "in a game of four, the fourth pancake is the last" {
  var player = after_keeping_quiet(1, pancakes: 3, length: 4)
  player.press("g")
  expect player.is_in_notebook()
  player.press("g\r")
  player.wait_for_end()
  last_table = player.screen
  expect player.table_shown() == 3 and player.text(23).starts_with("enter final scores ")
  player.press("g")
  expect player.screen == last_table

  player.press("\r")
  scores = player.screen
  expect player.text(2) == "Mabel ate best."
  for key in [left_key, right_key] {
    player.press(key)
    expect player.screen == last_table
  }

  player.press("\r")
  expect player.screen == scores
  player.press("n")
  expect player.text(0).starts_with("Pancake 1 of 4 ")
}

test "in a game of twelve, the eighth pancake is like any other" {
  var player = after_keeping_quiet(1, pancakes: 7, length: 12)
  player.press("\r")
  player.wait_for_end()
  expect [17, 18, 19, 20].map(row => player.text(row, 75, 80)) == ["171", "289", "270", "234"]
  expect player.text(23).starts_with("enter next pancake ")
  player.press("g")
  expect player.is_in_notebook()
  player.press("g\r")
  expect player.text(0).starts_with("Pancake 9 of 12 ")
}

test "each new game is a new deal, and is as long as the one before" {
  length = each(lengths)
  var player = Player.new(1, length), openers = List<pancake.Pancake>()
  for _ in 0..2 {
    openers.push(player.state.game.servings[0].cake)
    for number in 1..=length {
      expect player.text(0).starts_with("Pancake {number} of {length} ")
      player.keep_quiet(pancakes: 1)
    }

    expect player.state.phase == :final
    player.press("n")
    expect not openers.has(player.state.game.servings[0].cake)
  }
}

test "a seed's later games of eight pancakes stay as they've always been" {
  var player = Player.new(1)
  for scores in [[171, 289, 270, 234], [189, 270, 255, 233], [147, 245, 291, 240]] {
    player.keep_quiet(pancakes: 8)
    expect Diner.all.map(who => player.state.game.score(who)) == scores
    player.press("n")
  }
}

test "the example in README.md runs as shown" {
  var player = started(1)
  player.run_for(4500ms)
  expect player.text(14) == "Behind the blade: 29 On the plate: 100 for 4 diners, or 25 each"
  expect player.text(18) == "● berries 8 ( -_- ) relaxed ( OoO ) on edge! ( o_o ) leaning in"
  player.run_for(600ms)
  expect player.text(14) == "Otto called first."
  player.run_for(11s)
  expect [15, 16, 17, 18, 19, 20].map(row => player.text(row)) == [
    "Otto's piece Mabel's piece Pip's piece Your piece",
    "Worth to ●23 ■1 ▒0 ●0 ■19 ▒14 ●0 ■16 ▒13 ●25 ■0 ▒0 Score",
    "You 31 15 12 [42] 42",
    "Mabel 13 [35] 29 23 35",
    "Otto [32] 13 12 43 32",
    "Pip 13 34 [28] 25 28",
  ]
}
