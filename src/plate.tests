// These tests read every screen of whole games, and compare it with the plain model.
import colors { ColorSupport }
import ./model { Model }
import ./player { Player, play_along, started }

// `check` is also given the number of the pancake that should be drawn.
fn for_each_picture(seed: Size, check: fn(Player, Model, Int)) {
  play_along(seed, 8, (scene, player, plain) => {
    match scene {
      :notebook | :final => {}
      :table(number) => check(player, plain, number)
      else => check(player, plain, plain.number())
    }
  })
}

test "every cell is drawn in its place, with its own topping" {
  for_each_picture(each(0..2), (player, plain, number) => {
    places = player.places()
    expect places.size == 60
    rows = player.screen.lines()[2..13].map(line => line.pad_end(80).char_list())
    for x, column in plain.cakes[number].columns {
      blank = " ".repeat((11 - column.size) / 2)
      expected = blank + column.map(cell => model.mark(cell)).join("") + blank
      expect rows.map(row => "{row[places[x]]}").join("") == expected
    }
  })
}

test "the knife is drawn where it would cut, and there's a gap just where it has" {
  for_each_picture(each(0..3), (player, plain, number) => {
    pieces = plain.shared[number]
    places = player.places()
    chars = player.screen.lines()[7].char_list()
    columns_behind = chars.find('┃').map(knife => places.count(place => place < knife))
    expect columns_behind == if pieces.size < 4 { plain.blade } else { none }
    for x in 1..60 {
      expect chars[places[x - 1]..places[x]].has(' ') == pieces.any(piece => piece.to == x)
    }
  })
}

// What's written under these columns, without its bracket.
fn Player.label(self, from: Int, to: Int) -> Text {
  places = @places()
  text = @text(13, places[from], places[to - 1] + 2)
  Text(text.replace("└", "").replace("─", "").replace("┘", "").trim())
}

test "each piece is labeled with its owner, and the one on offer with your points" {
  for_each_picture(each(0..3), (player, plain, number) => {
    for piece in plain.shared[number].filter(taken => taken.from < taken.to) {
      room = piece.to - piece.from + 1
      expect player.label(piece.from, piece.to) == piece.owner.title.first_bytes(room)
    }

    from = plain.last_cut()
    if from < plain.blade {
      points = "{plain.points(:you, number, from, plain.blade)}"
      expect player.label(from, plain.blade) == if plain.waiting().has(:you) { points } else { "" }
    }
  })
}

test "each topping has colors of its own, on the pancake and in the legend alike" {
  var frame = Frame.new((80, 23))
  draw(edit frame, started(1).state.game.serving())
  drawn = frame.runs().flat_map(row => row)
  for cell in Cell.all {
    runs = drawn.filter(run => run.text.contains(model.mark(cell)))
    expect runs.size > 0 and runs.all(run => run.style == swatch(cell).style)
    expect Cell.all.count(other => swatch(other).style == swatch(cell).style) == 1
  }
}

// These runs as a terminal with this palette shows them.
fn as_shown(runs: [Run], palette: ColorSupport) -> List<Run> {
  var terminal = tui.Pane.new(80, 1, 0)
  _ = terminal.push(tui.format_runs(runs, palette))
  terminal.row(0)
}

test "butter can be seen on a terminal with 16 colors" {
  style = as_shown([swatch(:butter)], :ansi16)[0].style
  expect style.color != style.background
}

// A bright color as its plain one.
table dulled(color: Color) -> Color {
  :numbered(8)  => :black
  :numbered(9)  => :red
  :numbered(10) => :green
  :numbered(11) => :yellow
  :numbered(12) => :blue
  :numbered(13) => :magenta
  :numbered(14) => :cyan
  :numbered(15) => :white
  else          => color
}

// How many of the ■ on this player's screen can be seen with no bright backgrounds.
fn visible_butter(take player: Player) -> Int {
  runs = player.render().runs().flat_map(row => as_shown(row, :ansi16))
  runs
    .filter(run => run.style.color != dulled(run.style.background))
    .sum(run => run.text.count("■"))
}

test "butter can be seen on a terminal with no bright backgrounds" {
  var player = Player.new(1)
  expect visible_butter(player) == 36 + 1  // The one is under "Your tastes".

  // The help has the legend, and an example of a guess.
  player.press("?")
  expect visible_butter(player) == 2
  player.press("?g  ")
  expect player.text(3).contains("Loves ■ butter") and visible_butter(player) == 1

  // The guess is now on Mabel's card.
  player.press("g")
  expect visible_butter(player) == 36 + 2
}

test "whatever colors a terminal has, nothing on any screen is drawn in the color behind it" {
  set_time_limit(120s)
  palette = each(ColorSupport.all)
  var reader = Player.new(1)
  reader.press("?")
  expect hidden_text(reader, palette) == ""
  play_along(1, 8, (_, player, _) => { expect hidden_text(player, palette) == "" })
}

// What's on this player's screen, but can't be seen with this palette.
fn hidden_text(take player: Player, palette: ColorSupport) -> Text {
  var hidden = ""
  for row in player.render().runs() {
    for run in as_shown(row, palette) {
      if run.style.color != :usual and run.style.color == run.style.background {
        hidden.add(run.text.trim())
      }
    }
  }

  hidden
}

test "no two toppings come out in the same colors on a terminal that has any" {
  palette = each(ColorSupport.ansi16, :ansi256, :true_color)
  styles = Cell.all.map(cell => as_shown([swatch(cell)], palette)[0].style)
  expect styles.all(style => styles.count(other => other == style) == 1)
}
