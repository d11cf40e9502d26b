// These tests read every screen of whole games, and compare it with the plain model.
import ./diner { rival_names }
import ./game { Length }
import ./model { Model, legend }
import ./player { Player, after_keeping_quiet, lengths, play_along, rest, started }

// The first column of each diner's card, and then the edge of the screen.
const edges = [0, 17, 38, 59, 80]

fn Player.card_line(self, who: Diner, line: Int) -> Text {
  @text(16 + line, edges[Int(who)], edges[Int(who) + 1])
}

fn for_each_play_screen(seed: Size, length: Length, check: fn(Player, Model)) {
  play_along(seed, length, (scene, player, plain) => {
    if scene is not :table(_) | :notebook | :final { check(player, plain) }
  })
}

test "each card shows that diner's own score" {
  for_each_play_screen(each(0..3), 8, (player, plain) => {
    for who in Diner.all {
      expect player.card_line(who, 0).replace("─", "") == "{who.title} {plain.score(who)}"
    }
  })
}

test "your card shows your own tastes" {
  for_each_play_screen(each(0..3), 8, (player, plain) => {
    ranking = plain.ranking(:you)
    expect [1, 2, 3, 4, 5].map(line => player.card_line(:you, line)) == [
      "Your tastes",
      "{legend(ranking[0])} 8",
      "{legend(ranking[1])} 3",
      "· plain 1",
      "{legend(ranking[2])} 0",
    ]
  })
}

test "a rival's card shows your guess about them, clear of their hands" {
  for_each_play_screen(each(0..3), 8, (player, plain) => {
    for who in rival_names {
      left = edges[Int(who)]
      expect player.text(19, left, left + 7) != "" and player.text(19, left + 7, left + 8) == ""
      expect player.text(19, left + 8, left + 21) == plain.notes[Int(who)].summary()
    }
  })
}

// All of this diner's pieces, newest first.
fn expected_choices(plain: Model, who: Diner) -> List<Text> {
  var lines = List<Text>()
  for number, pieces in plain.shared {
    for place, piece in pieces {
      size = if place == 3 { "rest" } else { "↔{piece.to - piece.from}" }
      if piece.owner == who {
        lines.push("#{number + 1} {plain.toppings(number, piece)} {size}")
      }
    }
  }

  lines.reversed()
}

test "a rival's card lists their own last three pieces, with their toppings and widths" {
  for_each_play_screen(each(0..3), each(lengths), (player, plain) => {
    var listed = 0
    for who in rival_names {
      expected = expected_choices(plain, who).first_items(3)
      listed += expected.size
      for at in 0..3 {
        expect player.card_line(who, 4 + at) == (expected.get(at) else "")
      }

      // The toppings line up, whether their counts have one digit or two.
      first = edges[Int(who)] + "#{plain.length()} ".size
      for row in 20..20 + expected.size {
        expect [first, first + 4, first + 8].map(x => player.cells(row, x, x + 1))
          == ["●", "■", "▒"]
      }
    }

    expect player.screen.count("#") == listed
  })
}

test "pieces 11, 10 and 9 line up on the cards" {
  var player = after_keeping_quiet(1, pancakes: 11, length: 12)
  for who in rival_names {
    left = edges[Int(who)]
    expect [20, 21, 22].map(row => player.text(row, left, left + 5)) == ["#11 ●", "#10 ●", "#9 ●"]
  }
}

// The moods and reactions come from the real code, which tells.tests checks.
fn expected_caption(seated: Rival, serving: Serving, plain: Model) -> Str {
  is_fresh_cut = plain.blade > 0 and plain.blade == plain.last_cut()
  if is_fresh_cut and plain.pieces()[min(plain.pieces().size, 3) - 1].callers.has(seated.who) {
    return "WHEN!"
  }

  if not plain.waiting().has(seated.who) { return "eating" }
  match tells.mood(seated, serving.cake, serving.round) {
    :relaxed => "relaxed"
    :watchful => "leaning in"
    :restless => "drumming"
    :on_edge => "on edge!"
  }
}

fn expected_remark(seated: Rival, serving: Serving, plain: Model) -> Str {
  if not plain.waiting().has(seated.who) { return "" }
  reaction = tells.reaction(seated, serving.cake, serving.round) else return ""
  match reaction {
    :delight => `"Mmm!"`
    :disgust => `"Ugh."`
  }
}

test "a rival's card shows their own fidgeting" {
  for_each_play_screen(each(0..3), 8, (player, plain) => {
    serving = player.state.game.serving()
    for seated in player.state.game.rivals {
      left = edges[Int(seated.who)] + 8
      remark = expected_remark(seated, serving, plain)
      expect player.text(17, left, left + 11) == remark
      eyes = player.text(18, left - 8, left)
      expect eyes.has('*') == (remark == `"Mmm!"`) and eyes.has('x') == (remark == `"Ugh."`)
      expect player.text(18, left, left + 11) == expected_caption(seated, serving, plain)
    }
  })
}

test "rivals fidget more and more until one of them calls" {
  var player = started(1), seen = ""
  expect player.screen.count("relaxed") == 3
  while player.state.phase == :gliding {
    seen += player.screen
    player.wait_ticks(1)
  }

  expect ["leaning in", "drumming", "on edge!"].all(caption => seen.contains(caption))
  expect not seen.contains("WHEN!") and player.screen.contains("WHEN!")
  player.wait(rest)
  player.wait_ticks(1)
  expect player.screen.count("eating") == 1
}

test "each rival has their own hair" {
  player = Player.new(1)
  lefts = rival_names.map(who => edges[Int(who)])
  expect lefts.map(left => player.text(17, left, left + 7)) == ["@@@@@", "_|===|_", `\|/`]
}

test "a drumming rival's hands take turns as the knife moves" {
  var player = started(1)
  player.wait_ticks(14)
  expect player.text(14).starts_with("Behind the blade: 25 ")
  expect player.card_line(:otto, 2).ends_with("drumming")
  expect player.cells(19, edges[2], edges[2] + 7) == " m   w "
  player.wait_ticks(1)
  expect player.cells(19, edges[2], edges[2] + 7) == " w   m "
}
