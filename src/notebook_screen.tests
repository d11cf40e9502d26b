// These tests are about the notebook's keys, and what it shows.
import ./diner { Diner }
import ./player { Player, down_key, left_key, right_key, started, up_key }

// This rival's three entries, with a > before the one that's chosen.
fn Player.entries(self, who: Diner) -> List<Text> {
  List.filled_by(3, at => @notebook_line(who, 3 + at))
}

fn opened() -> Player {
  var player = Player.new(1)
  player.press("g")
  player
}

test "the notebook starts blank, at Mabel's loves" {
  player = opened()
  expect Diner.all[1..].all(who => player.notebook_line(who, 2).starts_with("{who.title} ─"))
  expect player.entries(:mabel) == ["> Loves ?", "Likes ?", "Margin ?"]
  expect player.entries(:otto) == ["Loves ?", "Likes ?", "Margin ?"]
  expect player.entries(:pip) == ["Loves ?", "Likes ?", "Margin ?"]
}

test "the arrows choose one entry, and go round at the edges" {
  var player = opened()
  (key, across, down) = each((right_key, 1, 0), (left_key, 2, 0), (down_key, 0, 1), (up_key, 0, 2))
  for presses in 1..=4 {
    player.press(key)
    who = Diner.all[1 + presses * across % 3]
    expect player.entries(who)[presses * down % 3].starts_with(">")
    expect player.screen.count(">") == 1
  }
}

test "Space steps the chosen entry alone, and two rivals may have the same guess" {
  var player = opened()
  player.press("  {down_key}  {down_key} {left_key} {up_key}{up_key}  {down_key}  ")
  expect player.entries(:mabel) == ["Loves ■ butter", "Likes ▒ burnt", "Margin share +5%"]
  expect player.entries(:otto) == ["Loves ?", "Likes ?", "Margin ?"]
  expect player.entries(:pip) == ["Loves ■ butter", "> Likes ▒ burnt", "Margin share +5%"]
}

test "the notebook keeps your guesses, and opens at Mabel's loves again" {
  var player = opened()
  player.press("{right_key} {up_key}\r")
  player.sit_out_pancake()
  player.press("g")
  expect player.entries(:mabel)[0] == "> Loves ?" and player.entries(:otto)[0] == "Loves ● berries"
}

test "the list of keys says what they do in the notebook, and no other key does anything" {
  var player = opened()
  seen = player.screen
  player.press("spnx")
  player.wait_ticks(3)
  expect player.screen == seen
  expect player.text(23) == "up down left right choose space change enter or g back ? help q quit"

  // Likes stays blank while loves is.
  player.press("{down_key} ")
  expect player.entries(:mabel)[1] == "> Likes ?"
  expect player.text(23) == "up down left right choose enter or g back ? help q quit"
}

test "Enter or g goes back to just where you were" {
  var player = Player.new(1)
  for _ in 0..2 { player.sit_out_pancake() }
  player.press("\r")
  player.wait_for_end()
  player.press(each("", left_key, "\r", "\r{left_key}{left_key}"))
  before = copy player
  player.press("g{right_key}{down_key}{left_key}{left_key}")
  expect player.is_in_notebook()
  player.press(each("\r", "g"))
  expect player.screen == before.screen and player.state.game == before.state.game
}

test "the help goes back to the notebook as it was" {
  var player = opened()
  player.press("{right_key} ")
  seen = player.screen
  player.press("?g {down_key}")
  expect player.screen.contains("A knife glides")
  player.press("\r")
  expect player.screen == seen
}

fn Player.ignores_g(take self) -> Bool {
  seen = @screen
  @press("g")
  @screen == seen and @state.cursor is none
}

test "g does nothing while the knife glides or rests, in a pause, or in the help" {
  var player = started(1)
  if each(false, true) { player.wait_for_cut() }
  player.press(each("", "p", "?"))
  expect player.ignores_g()
}

test "g works until the last pancake's knife has started" {
  var player = Player.new(1)
  for _ in 0..7 { player.sit_out_pancake() }
  for keys in ["", left_key] {
    var reader = copy player
    reader.press("{keys}g")
    expect reader.is_in_notebook()
  }

  // These go through table 8, table 7, the final scores, and the same tables from there.
  player.press("\r")
  player.wait_for_end()
  for keys in ["", left_key, "\r", left_key, left_key] {
    player.press(keys)
    expect player.ignores_g()
  }
}
