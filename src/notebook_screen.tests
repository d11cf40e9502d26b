// These tests are about the notebook's keys, and what it shows.
import ./model { Model }
import ./player {
  Player, after_keeping_quiet, down_key, left_key, lengths, play_along, right_key, started, up_key,
}

// This rival's three entries, with a > before the one that's chosen.
fn Player.entries(self, who: RivalName) -> List<Text> {
  List.filled_by(3, at => @notebook_line(who, 3 + at))
}

fn opened() -> Player {
  var player = Player.new(1)
  player.press("g")
  player
}

test "the notebook starts blank, at Mabel's loves" {
  player = opened()
  expect rival_names.all(who => player.notebook_line(who, 2).starts_with("{who.title} ─"))
  expect player.entries(:mabel) == ["> Loves ?", "Likes ?", "Margin ?"]
  expect player.entries(:otto) == ["Loves ?", "Likes ?", "Margin ?"]
  expect player.entries(:pip) == ["Loves ?", "Likes ?", "Margin ?"]
}

test "the arrows choose one entry, and go round at the edges" {
  var player = opened()
  (key, across, down) = each((right_key, 1, 0), (left_key, 2, 0), (down_key, 0, 1), (up_key, 0, 2))
  for presses in 1..=4 {
    player.press(key)
    who = rival_names[presses * across % 3]
    expect player.entries(who)[presses * down % 3].starts_with(">")
    expect player.screen.count(">") == 1
  }
}

test "Space steps the chosen entry alone, and two rivals may have the same guess" {
  var player = opened()
  player.press("  {down_key}  {down_key} {left_key} {up_key}{up_key}  {down_key}  ")
  expect player.entries(:mabel) == ["Loves ■ butter", "Likes ▒ burnt", "Margin share +5%"]
  expect player.entries(:otto) == ["Loves ?", "Likes ?", "Margin ?"]
  expect player.entries(:pip) == ["Loves ■ butter", "> Likes ▒ burnt", "Margin share +5%"]
}

test "the notebook keeps your guesses, and opens at Mabel's loves again" {
  var player = opened()
  player.press("{right_key} {up_key}\r")
  player.keep_quiet(pancakes: 1)
  player.press("g")
  expect player.entries(:mabel)[0] == "> Loves ?" and player.entries(:otto)[0] == "Loves ● berries"
}

test "the list of keys says what they do in the notebook, and no other key does anything" {
  var player = opened()
  seen = player.screen
  player.press("spnx")
  player.wait_ticks(3)
  expect player.screen == seen
  expect player.text(23) == "up down left right choose space change enter or g back ? help q quit"

  // Likes stays blank while loves is.
  player.press("{down_key} ")
  expect player.entries(:mabel)[1] == "> Likes ?"
  expect player.text(23) == "up down left right choose enter or g back ? help q quit"
}

test "Enter or g goes back to just where you were" {
  var player = after_keeping_quiet(1, pancakes: 2)
  player.press("\r")
  player.wait_for_end()
  player.press(each("", left_key, "\r", "\r{left_key}{left_key}"))
  before = copy player
  player.press("g{right_key}{down_key}{left_key}{left_key}")
  expect player.is_in_notebook()
  player.press(each("\r", "g"))
  expect player.screen == before.screen and player.state.game == before.state.game
}

test "the help goes back to the notebook as it was" {
  var player = opened()
  player.press("{right_key} ")
  seen = player.screen
  player.press("?g {down_key}")
  expect player.screen.contains("A knife glides")
  player.press("\r")
  expect player.screen == seen
}

fn Player.ignores_g(take self) -> Bool {
  seen = @screen
  @press("g")
  @screen == seen and @state.cursor is none
}

test "g does nothing while the knife glides or rests, in a pause, or in the help" {
  var player = started(1)
  if each(false, true) { player.wait_for_cut() }
  player.press(each("", "p", "?"))
  expect player.ignores_g()
}

test "g works until the last pancake's knife has started" {
  length = each(lengths)
  var player = after_keeping_quiet(1, pancakes: length - 1, length)
  for keys in ["", left_key] {
    var reader = copy player
    reader.press("{keys}g")
    expect reader.is_in_notebook()
  }

  // These go through the last table, the one before, the final scores, and the same tables from
  // there.
  player.press("\r")
  player.wait_for_end()
  for keys in ["", left_key, "\r", left_key, left_key] {
    player.press(keys)
    expect player.ignores_g()
  }
}

fn Player.row_of_counts(self) -> Int {
  match @state.game.length {
    4 => 12
    8 => 16
    else => 19
  }
}

// The rows for this rival's pieces that have anything in them.
fn Player.checks(self, who: RivalName) -> List<Text> {
  List.filled_by(@row_of_counts() - 8, at => @notebook_line(who, 8 + at)).filter(line => line != "")
}

// Those rows from each piece's size on.
fn Player.widths(self, who: RivalName) -> List<Text> {
  @checks(who).map(line => line.words().list()[4..].join(" "))
}

fn Player.match_count(self, who: RivalName) -> Text { @notebook_line(who, @row_of_counts()) }

fn expected_checks(plain: Model, who: RivalName) -> List<Text> {
  var lines = List<Text>()
  for number, pieces in plain.shared {
    for place, piece in pieces {
      if piece.owner != who { continue }
      size = if place == 3 { "rest" } else { "↔{piece.to - piece.from}" }
      var line = "#{number + 1} {plain.toppings(number, piece)} {size}"
      if piece.to < 60 and plain.guessed_width(who, number, piece.from, 4 - place) is some(width) {
        line.add(" ↔{width}{if piece.from + width == piece.to { " ✓" } else { "" }}")
      }

      lines.push(line)
    }
  }

  lines.reversed()
}

test "the notebook lists every piece, with just the widths and counts that your guesses give" {
  play_along(each(0..5), each(lengths), (scene, player, plain) => {
    if scene != :notebook { return }
    expect explanation.lines().all(line => player.screen.contains(line))
    for who in rival_names {
      expected = expected_checks(plain, who)
      counted = expected.count(line => line.count("↔") == 2)
      matching = expected.count(line => line.ends_with("✓"))
      expect player.checks(who) == expected and expected.size == plain.number()
      expect player.match_count(who)
        == if counted > 0 { "{matching} of {counted} match" } else { "" }

      // A right guess accounts for every piece.
      expect plain.notes[Int(who)] != plain.truth(who) or matching == counted
    }
  })
}

test "the explanation is lower down in a longer game" {
  (length, row) = each((4, 15), (8, 19), (12, 21))
  var player = Player.new(1, length)
  player.press("g")
  expect player.text(row).starts_with("Beside each piece is the width")
}

test "before the twelfth pancake, eleven pieces fit with their widths and the count" {
  var player = Player.new(1, 12), plain = Model.new(player.state.game)
  for number in 0..11 {
    if number > 0 { plain.serve_next() }
    while not plain.waiting().is_empty() { plain.tick(false) }
    player.keep_quiet(pancakes: 1)
  }

  player.write_truth()
  player.press("g")
  for who in rival_names {
    plain.notes[Int(who)] = plain.truth(who)
    lines = player.checks(who)
    expect lines == expected_checks(plain, who)
    expect lines[0].starts_with("#11 ") and lines[10].starts_with("#1 ")
    expect player.match_count(who) == "11 of 11 match"
  }
}

test "the widths and the count change as you edit, and a wrong guess may match too" {
  var player = after_keeping_quiet(1, pancakes: 2)
  player.press("\r")
  player.wait_for_end()
  player.press("g{right_key}")
  expect player.widths(:otto) == ["↔11", "↔15", "↔17"] and player.match_count(:otto) == ""

  // Loves berries.
  player.press(" ")
  expect player.widths(:otto) == ["↔11 ↔10", "↔15 ↔13", "↔17 ↔15"]
  expect player.match_count(:otto) == "0 of 3 match"

  // Likes burnt, and +15%.
  player.press("{down_key}  {down_key}  ")
  expect player.widths(:otto) == ["↔11 ↔11 ✓", "↔15 ↔14", "↔17 ↔16"]
  expect player.match_count(:otto) == "1 of 3 match"

  for (keys, likes) in [(Text(" "), "burnt"), ("{up_key}  ", "butter")] {
    player.press(keys)
    expect player.entries(:otto)[1].ends_with(likes) and player.entries(:otto)[2].ends_with("+25%")
    expect player.widths(:otto) == ["↔11 ↔11 ✓", "↔15 ↔15 ✓", "↔17 ↔17 ✓"]
    expect player.match_count(:otto) == "3 of 3 match"
  }
}

test "a piece that ends at the far rim has no width beside it, and isn't counted" {
  var player = Player.new(1)
  player.write_truth()
  player.press("\r")
  player.wait_ticks(3)
  player.press(" ")
  player.wait_for_end()
  player.press("g")
  expect player.widths(:otto) == ["rest"] and player.match_count(:otto) == ""

  player.press("\r\r")
  player.keep_quiet(pancakes: 2)

  // It lists every finished pancake, even from an earlier table.
  player.press("{left_key.repeat(each(0, 3))}g")
  expect player.widths(:otto)[2] == "rest" and player.match_count(:otto) == "2 of 2 match"
  expect player.widths(:mabel) == ["↔20 ↔20 ✓", "↔15 ↔15 ✓", "↔22 ↔22 ✓"]
  expect player.match_count(:mabel) == "3 of 3 match"
}
