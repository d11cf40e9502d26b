// These tests read every screen of whole games, and compare it with the plain model.
import colors { ColorSupport }
import ./model { Model }
import ./player { Player, play_along, started }

// `check` is also given the number of the pancake that should be drawn.
fn for_each_picture(seed: Size, check: fn(Player, Model, Int)) {
  play_along(seed, 8, (scene, player, plain) => {
    match scene {
      :notebook | :final => {}
      :table(number) => check(player, plain, number)
      else => check(player, plain, plain.number())
    }
  })
}

test "every cell is drawn in its place, with its own topping" {
  for_each_picture(each(0..2), (player, plain, number) => {
    places = player.places()
    expect places.size == 60
    rows = player.screen.lines()[2..13].map(line => line.pad_end(80).char_list())
    for x, column in plain.cakes[number].columns {
      blank = " ".repeat((11 - column.size) / 2)
      expected = blank + column.map(cell => model.mark(cell)).join("") + blank
      expect rows.map(row => "{row[places[x]]}").join("") == expected
    }
  })
}

test "the knife is drawn where it would cut, and there's a gap just where it has" {
  for_each_picture(each(0..3), (player, plain, number) => {
    pieces = plain.shared[number]
    places = player.places()
    chars = player.screen.lines()[7].char_list()
    columns_behind = chars.find('┃').map(knife => places.count(place => place < knife))
    expect columns_behind == if pieces.size < 4 { plain.blade } else { none }
    for x in 1..60 {
      expect chars[places[x - 1]..places[x]].has(' ') == pieces.any(piece => piece.to == x)
    }
  })
}

test "the knife and the cuts never hide a cell" {
  var player = started(each(1..=3))
  cells = player.state.game.serving().cake.columns.sum(column => column.size)
  while not player.round().is_over() {
    picture = player.screen.lines()[2..13].join("")
    expect ["·", "●", "■", "▒"].sum(mark => picture.count(mark)) == cells
    player.wait_for_next()
  }
}

// What's written under these columns, without its bracket.
fn Player.label(self, from: Int, to: Int) -> Text {
  places = @places()
  text = @text(13, places[from], places[to - 1] + 2)
  Text(text.replace("└", "").replace("─", "").replace("┘", "").trim())
}

test "each piece is labeled with its owner, and the one on offer with your points" {
  for_each_picture(each(0..3), (player, plain, number) => {
    for piece in plain.shared[number].filter(taken => taken.from < taken.to) {
      room = piece.to - piece.from + 1
      expect player.label(piece.from, piece.to) == piece.owner.title.first_bytes(room)
    }

    from = plain.last_cut()
    if from < plain.blade {
      points = "{plain.points(:you, number, from, plain.blade)}"
      expect player.label(from, plain.blade) == if plain.waiting().has(:you) { points } else { "" }
    }
  })
}

test "each topping has colors of its own, on the pancake and in the legend alike" {
  var frame = Frame.new((80, 23))
  draw(edit frame, started(1).state.game.serving())
  drawn = frame.runs().flat_map(row => row)
  for cell in Cell.all {
    runs = drawn.filter(run => run.text.contains(model.mark(cell)))
    expect runs.size > 0 and runs.all(run => run.style == swatch(cell).style)
    expect Cell.all.count(other => swatch(other).style == swatch(cell).style) == 1
  }
}

// Each kind of terminal, with the colors that it's sent and the bright ones that it can show.
table Terminal   | palette: ColorSupport | has_bright_text: Bool | has_bright_backgrounds: Bool {
  unstyled       | :plain                | false                 | false
  colorless      | :no_color             | false                 | false
  eight_colors   | :ansi16               | false                 | false
  linux_console  | :ansi16               | true                  | false
  sixteen_colors | :ansi16               | true                  | true
  indexed_colors | :ansi256              | true                  | true
  true_color     | :true_color           | true                  | true
}

// A bright color as its plain one.
table dulled(color: Color) -> Color {
  :numbered(8)  => :black
  :numbered(9)  => :red
  :numbered(10) => :green
  :numbered(11) => :yellow
  :numbered(12) => :blue
  :numbered(13) => :magenta
  :numbered(14) => :cyan
  :numbered(15) => :white
  else          => color
}

// These runs as this terminal shows them.
fn as_shown(runs: [Run], terminal: Terminal) -> List<Run> {
  var pane = tui.Pane.new(80, 1, 0)
  _ = pane.push(tui.format_runs(runs, terminal.palette))
  var shown = pane.row(0)
  for edit run in shown {
    if not terminal.has_bright_text { run.style.color = dulled(run.style.color) }
    if not terminal.has_bright_backgrounds { run.style.background = dulled(run.style.background) }
  }

  shown
}

// The usual colors may be white on black, or black on white.
fn can_be_seen(style: Style) -> Bool {
  match (style.color, style.background) {
    (:usual, :usual) => true
    (:usual, other) | (other, :usual) => other is not :black | :white
    (color, background) => color != background
  }
}

// What's on this player's screen, and can be seen on this terminal.
fn visible_text(take player: Player, terminal: Terminal) -> Text {
  runs = player.render().runs().flat_map(row => as_shown(row, terminal))
  runs.filter(run => can_be_seen(run.style)).map(run => run.text).join("")
}

test "butter can be seen on a terminal with no bright backgrounds" {
  terminal = each(Terminal.linux_console, :eight_colors)
  var player = Player.new(1)
  expect visible_text(player, terminal).count("■") == 36 + 1  // The one is under "Your tastes".

  // The help has the legend, and an example of a guess.
  player.press("?")
  expect visible_text(player, terminal).count("■") == 2
  player.press("?g  ")
  expect visible_text(player, terminal).contains("■ butter")

  // The guess is now on Mabel's card.
  player.press("g")
  expect visible_text(player, terminal).count("■") == 36 + 2
}

fn expect_all_visible(player: Player, terminal: Terminal) {
  expect visible_text(player, terminal).words().list() == player.screen.words().list()
}

test "whatever colors a terminal has, all that's drawn on every screen can be seen" {
  set_time_limit(120s)
  terminal = each(Terminal.all)
  play_along(1, 8, (_, player, _) => expect_all_visible(player, terminal))

  // That game had no pause, no help and no small window.
  var player = started(1)
  for key in ["p", "?"] {
    player.press(key)
    expect_all_visible(player, terminal)
  }

  player.session.resize((79, 24))
  player.look()
  expect_all_visible(player, terminal)
}

fn colors_of(cell: Cell, terminal: Terminal) -> (Color, Color) {
  style = as_shown([swatch(cell)], terminal)[0].style
  (style.color, style.background)
}

fn color_terminals() -> List<Terminal> {
  Terminal.all.filter(terminal => terminal.palette is not :plain | :no_color)
}

test "no two toppings come out in the same colors on a terminal that has any" {
  terminal = each(color_terminals())
  pairs = Cell.all.map(cell => colors_of(cell, terminal))
  expect pairs.all(pair => pairs.count(other => other == pair) == 1)
}

test "butter stands out from its background, and that from the batter, on a terminal that has any" {
  terminal = each(color_terminals())
  (color, background) = colors_of(:butter, terminal)
  expect color != background and background != colors_of(:plain, terminal).1
}
