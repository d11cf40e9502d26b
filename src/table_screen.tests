// These tests read every table of whole games, and compare it with the plain model. They see each
// table after its pancake, and looking back from each later pancake and from the end.
import ./model { Model }
import ./player { Player, lengths, play_along, started }

fn for_each_table(seed: Size, length: game.Length, check: fn(Player, Model, Int)) {
  play_along(seed, length, (scene, player, plain) => {
    if scene is :table(number) { check(player, plain, number) }
  })
}

fn expected_row(plain: Model, number: Int, judge: Diner) -> Text {
  cells = plain.shared[number].map(piece => {
    points = plain.points(judge, number, piece.from, piece.to)
    if piece.owner == judge { "[{points}]" } else { "{points}" }
  })

  "{judge.title} {cells.join(" ")} {plain.score(judge)}"
}

test "a table gives each piece's owner, its toppings and its worth to everyone, and the scores" {
  for_each_table(each(0..5), each(lengths), (player, plain, number) => {
    pieces = plain.shared[number]
    owners = pieces.map(piece => "{piece.owner.title}'s piece").join(" ").replace("You's", "Your")
    toppings = pieces.map(piece => plain.toppings(number, piece)).join(" ")
    expect player.text(0) == "Pancake {number + 1} of {plain.length()} What every piece was worth"
    expect player.text(15) == owners
    expect player.text(16) == "Worth to {toppings} Score"
    for judge in Diner.all {
      expect player.text(17 + Int(judge)) == expected_row(plain, number, judge)
    }
  })
}

test "the table shows what every piece was worth to every diner" {
  var player = started(each(1..=4))
  player.wait_ticks(9)
  player.press(" ")
  player.wait_for_end()

  serving = player.state.game.serving()
  for at, judge in Diner.all {
    taste = player.state.game.taste_of(judge)
    words = player.screen.lines()[17 + at].words().list()
    expect words.size == 6 and words[0] == judge.title
    var total = 0
    for place, piece in serving.round.pieces {
      word = words[1 + place]
      points = word.trim_prefix("[").trim_suffix("]").to_int() else panic("{word} isn't a number")
      exact = 100.0 * F64(taste.worth(serving.cake.columns[piece.from..piece.to]))
        / F64(taste.worth(serving.cake.columns))
      expect (F64(points) - exact).abs() < 1.0
      expect (word == "[{words[5]}]") == (piece.owner == judge)
      total += points
    }

    expect total == 100
  }
}

// Whether the marks above the pancake are over just this piece.
fn Player.is_marked(self, piece: Piece) -> Bool {
  marks = @screen.lines()[1].pad_end(80).char_list()
  marks.count(char => char == '▾') == piece.to - piece.from
    and @places()[piece.from..piece.to].all(place => marks[place] == '▾')
}

test "under a table is the most that you could have won, and the piece that would have won it" {
  var perfect = 0, by_calling = 0, by_keeping_quiet = 0
  for seed in 0..5 {
    for_each_table(seed, 8, (player, plain, number) => {
      possible = plain.possible_pieces(number)
      points = possible.map(piece => plain.points(:you, number, piece.from, piece.to))
      most = points.max() else panic("everyone gets a piece")
      if plain.earned(:you, number) == most {
        expect player.text(22) == "Perfect timing! You couldn't have done better."
        expect player.text(1) == ""
        perfect += 1
        return
      }

      at = possible.find_where(piece => player.is_marked(piece))
        else panic("you couldn't have had that")
      expect points[at] == most
      is_quiet = possible[at].callers.is_empty()
      how = if is_quiet { "Keeping quiet" } else { "The best call" }
      expect player.text(22) == "{how} would have won you {most}, for the part marked ▾▾▾."
      if is_quiet { by_keeping_quiet += 1 } else { by_calling += 1 }
    })
  }

  expect perfect > 0 and by_calling > 0 and by_keeping_quiet > 0
}

test "the table says what the best call was, and making that call is perfect timing" {
  var hasty = started(7)
  hasty.wait_ticks(1)
  hasty.press(" ")
  hasty.wait_for_end()
  best = hasty.state.game.best_piece(0)
  expect hasty.screen.contains("would have won you")
  expect hasty.screen.lines()[1].count("▾") == best.to - best.from

  var patient = started(7)
  while patient.state.are_you_in() {
    if patient.round().last_cut == best.from and patient.round().blade == best.to {
      patient.press(" ")
    }

    patient.wait_for_next()
  }

  patient.wait_for_end()
  expect patient.screen.contains("Perfect timing!")
}
