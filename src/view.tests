// These tests are about the window. The keys, the pace and each screen have tests of their own.
import ./diner { Diner }
import ./player { Player, down_key, left_key, rest, right_key, started }

test "the game is centered in a larger window" {
  var player = Player.new(1)
  player.session.resize((100, 30))
  player.look()
  lines = player.screen.lines()
  expect lines[3].find_bytes("Pancake 1 of 8") == 11
  expect lines[26].words().list().join(" ") == "enter start the knife g notebook ? help q quit"
}

test "the knife waits while the window is too small to show it" {
  var player = started(1)
  player.wait_ticks(4)
  player.session.resize(each((79, 24), (80, 23)))
  player.look()
  player.wait_ticks(50)
  expect player.screen.contains("80 by 24") and player.round().blade == 4
  player.session.resize((200, 60))
  player.look()
  player.wait_ticks(1)
  expect player.screen.contains("Pancake 1 of 8") and player.round().blade == 5
}

test "in a window that's too small, q works and the game's keys don't" {
  var player = Player.new(1)
  player.session.resize(each((79, 24), (80, 23), (0, 0)))
  player.look()
  player.press("\r")
  expect player.state.phase == :ready
  player.press("q")
  expect player.session.has_quit()
}

test "no mix of keys, waits and resizes breaks the game" (
  seed: Int,
  actions: List<u8>,
  has_stalls: Bool,
) {
  game_keys = ["\r", "\r", "\r", " ", " ", "s", "pp", "p", "??", "?", "n", left_key, right_key]
  keys = game_keys[..] + ["g", "g ", down_key]
  var player = Player.new(seed)
  tastes = Diner.all.map(who => player.state.game.taste_of(who))
  for action in actions.first_items(60) {
    match action % 20 {
      16 | 19 => player.wait_ticks(action / 32)
      17 => {
        // A key and a timer arrive together, on time or after a stall.
        due = player.session.next_timeout() else 0ms
        player.press_during_stall(keys[action / 16], if has_stalls { due + rest } else { due })
      }
      18 => player.session.resize(
        if action < 200 { (80 + action / 16, 24) } else { (Int(action) - 200, 3) }
      )
      else => player.press(keys[action % 20])
    }

    expect Diner.all.map(who => player.state.game.taste_of(who)) == tastes
    expect player.state.phase != :final or player.round().is_over()
    expect player.state.cursor is none or player.state.phase is :ready | :table(_)
    if player.state.phase is :table(number) {
      expect player.state.game.servings[number].round.is_over()
      expect player.round().is_over() or player.round().blade == 0
    }
  }
}
