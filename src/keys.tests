// These tests are about what each key does. The notebook's keys are tested with its screen.
import ./player {
  Player, after_keeping_quiet, all_keys, left_key, lengths, play_along, rest, right_key, started,
}

test "q quits even if it's waiting at a tick" {
  var player = started(1)
  player.hold_up(0ms, "q")
  expect player.session.has_quit()
}

test "no key but Space calls" {
  var player = started(1)
  player.wait_ticks(3)
  player.press(each("\r", "s", "n", "x", "g", "pp", "??", "?\r", left_key, right_key))
  player.wait_ticks(1)
  expect player.round().blade == 4 and player.round().pieces.is_empty()
}

test "skipping to the table doesn't change who gets what" {
  var patient = started(1), hasty = started(1)
  patient.wait_ticks(5)
  patient.press(" ")
  patient.wait_for_end()
  hasty.wait_ticks(5)
  hasty.press(" ")
  hasty.wait_ticks(1)
  hasty.press("s")
  expect hasty.screen == patient.screen
}

test "you can skip while the knife glides too, and see that pancake's table" {
  var player = started(1)
  player.wait_for_end()
  player.press("\r\r")
  player.wait_ticks(2)
  player.press(" ")
  player.wait_ticks(1)
  player.wait(rest)
  player.wait_ticks(2)
  expect player.state.phase == :gliding
  player.press("s")
  expect player.text(0) == "Pancake 2 of 8 What every piece was worth"
}

test "Enter does nothing once you have your piece, and s goes no further than the table" {
  var player = started(1)
  player.wait_ticks(3)
  player.press(" ")
  player.wait_ticks(1)
  if each(false, true) { player.wait(rest) }
  seen = player.screen
  player.press("\r")
  expect player.screen == seen

  player.press("sss")
  expect player.text(15) == "Your piece Mabel's piece Pip's piece Otto's piece"
  expect [17, 18, 19, 20].map(row => player.text(row)) == [
    "You [1] 42 12 45 1",
    "Mabel 1 [39] 34 26 39",
    "Otto 1 41 12 [46] 46",
    "Pip 1 37 [33] 29 33",
  ]
}

test "no key that acts while the knife runs can take you past the table, however often it comes" {
  set_time_limit(120s)
  play_along(1, 8, (scene, player, plain) => {
    if scene is not :gliding | :cut { return }
    for key in all_keys {
      var hasty = copy player
      hasty.press(key.repeat(3))
      expect hasty.state.game.number == plain.number() and hasty.state.phase != :final
    }
  })
}

test "between pancakes, the arrows reach every finished table and no other, and change nothing" {
  play_along(each(0..3), each(lengths), (scene, player, plain) => {
    if scene != :ready { return }
    finished = plain.number()
    var reader = copy player
    for presses in 1..=finished + 1 {
      reader.press(left_key)
      expect reader.table_shown() == if finished > 0 { max(finished - presses, 0) } else { none }

      var back = copy reader
      if finished > 0 { back.press("\r") }
      expect back.state.game == player.state.game and back.screen == player.screen
    }

    for presses in 1..=finished + 1 {
      reader.press(right_key)
      expect reader.table_shown() == if finished > 0 { min(presses, finished - 1) } else { none }
      expect reader.state.game == player.state.game
    }
  })
}

// The keys for a table, when `latest` is the last one that's finished.
fn expected_table_keys(enter: Str, number: Int, latest: Int) -> Text {
  earlier = if number > 0 { " left earlier" } else { "" }
  later = if number < latest { " right later" } else { "" }
  "enter {enter}{earlier}{later}"
}

test "the list of keys says what you can do next, and the other keys do nothing" {
  set_time_limit(120s)
  length = each(lengths)
  play_along(1, length, (scene, player, plain) => {
    if scene == :notebook { return }  // Its list is tested with its screen.
    latest = plain.number()
    expected = match scene {
      :ready =>
        Text(if latest > 0 { "enter start the knife left tables" } else { "enter start the knife" })
      :final => "n new game left tables"
      :table(number) if not plain.waiting().is_empty() =>
        expected_table_keys("back to the knife", number, latest - 1)
      :table(number) => expected_table_keys(
        if latest == length - 1 { "final scores" } else { "next pancake" },
        number,
        latest,
      )
      else => if plain.waiting().has(:you) {
        "space say when p pause"
      } else {
        "s skip to the table p pause"
      }
    }

    has_last_knife_started = latest == length - 1 and plain.blade > 0
    can_guess = scene is :ready | :table(_) and not has_last_knife_started
    listed = if can_guess { "{expected} g notebook" } else { expected }
    expect player.text(23) == "{listed} ? help q quit"
    for (name, key) in [
      ("enter", "\r"),
      ("s", "s"),
      ("g", "g"),
      ("left", left_key),
      ("right", right_key),
    ] {
      var trial = copy player
      trial.press(key)
      expect (trial.screen != player.screen) == listed.words().has(name)
    }
  })
}

test "from the third pancake you can look back at two tables, and return to the waiting knife" {
  var player = after_keeping_quiet(1, pancakes: 2)
  for (key, number) in [(left_key, 1), (right_key, 1), (left_key, 0)] {
    player.press(key)
    expect player.table_shown() == number
  }

  player.press("\r")
  player.wait_ticks(3)
  expect player.text(0) == "Pancake 3 of 8 Ties go to: Otto > Pip > You > Mabel"
  expect player.text(14) == "Look it over, then press Enter to start the knife."
  expect player.text(16).replace("─", "") == "You 52 Mabel 72 Otto 66 Pip 61"
}

test "the arrows go through the tables so far" {
  var player = started(1)
  player.wait_for_end()
  player.press("\r\r")
  player.wait_for_end()
  player.press(left_key.repeat(3))
  expect player.screen.contains("Pancake 1 of 8")
  player.press(right_key.repeat(3))
  expect player.screen.contains("Pancake 2 of 8")
  player.press("{left_key}\r")
  expect player.screen.contains("Pancake 3 of 8")
}

test "Esc closes the opening help" {
  var player = Player { state: App.new(1, 8), session: ui.Session.new((80, 24)) }
  player.look()
  expect player.screen.contains("A knife glides")
  player.press("\x1b")
  expect player.text(14) == "Look it over, then press Enter to start the knife."
}

test "a pause outlasts the help" {
  var player = started(1)
  player.wait_ticks(16)
  expect player.text(14).starts_with("Behind the blade: 29 ")
  player.press("p?\r")
  paused = player.screen
  expect player.text(14) == "Paused."
  player.run_for(1s)
  expect player.screen == paused and player.round().blade == 16
}
