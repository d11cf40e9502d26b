// These tests are about the marks, as the screen shows them.
import ./model { Model, Note }
import ./player { Player, after_keeping_quiet, left_key, play_along, rest, right_key }
import ./samples { after_cut }

fn expected_marks(plain: Model) -> Text {
  var shown = Map<Int, Diner>()
  for who in plain.waiting() {
    if plain.marked_column(who) is some(column) and not shown.has(column) { shown[column] = who }
  }

  shown.entry_list()
    .sorted_by(each => each.key)
    .map(each => "{each.value.title[..1]}{each.key}")
    .join(" ")
}

test "every screen has just the marks that your guesses, the pancake and the cuts call for" {
  play_along(each(0..4), 8, (scene, player, plain) => {
    match scene {
      :notebook | :final => {}
      :table(_) => expect player.marks() == ""
      else => expect player.marks() == expected_marks(plain)
    }
  })
}

test "a mark moves as the guess changes, and needs a guess at loves" {
  var player = Player.new(1)
  expect player.marks() == ""
  for (note, marks) in [
    (Note { loves: :berry }, "O15"),
    (Note { loves: :berry, margin: 15 }, "O16"),
    (Note { loves: :berry, likes: :butter, margin: 15 }, "O17"),
  ] {
    player.write(:otto, note)
    expect player.marks() == marks
  }

  player.press("g{right_key} \r")
  expect player.marks() == "O21" and player.text(19, 46, 59) == "■ > ? +15%"
  player.write(:otto, Note { margin: 15 })
  expect player.marks() == ""
}

test "with all nine right, each rival cuts at their mark, and the others' are worked out again" {
  var player = Player.new(1)
  player.write_truth()
  expect player.marks() == "O17 M23"
  player.press("\r")
  for (who, column, marks) in [
    (Diner.otto, 17, "M27"),
    (Diner.mabel, 27, "P35"),
    (Diner.pip, 35, ""),
  ] {
    player.wait_for_cut()
    expect player.round().piece_of(who)?.to == column and player.marks() == marks
    player.wait(rest)
  }
}

test "a mark that the knife passes stays over its column until the next cut" {
  var player = Player.new(1)
  player.write(:mabel, Note { loves: :berry })
  player.press("\r")
  while player.state.phase == :gliding {
    expect player.marks() == "M15"
    player.wait_ticks(1)
  }

  expect player.round().piece_of(:otto)?.to == 17 and player.marks() == "M33"
  player.wait_for_end()
  expect player.round().piece_of(:mabel)?.to == 27
}

test "a shared column shows the rival who's first for ties, and a table shows no marks" {
  var player = after_keeping_quiet(1, pancakes: 2)
  for who in [Diner.mabel, :pip] { player.write(who, Note { loves: :butter }) }
  expect player.marks() == "P25"
  waiting = player.screen

  player.press(left_key)
  expect player.table_shown() == 1 and player.marks() == ""
  player.press("g")
  expect player.is_in_notebook()
  player.press("\r")
  expect player.table_shown() == 1
  player.press("\r")
  expect player.screen == waiting
}

test "marks stay through a pause, even when you're out" {
  var player = Player.new(1)
  player.write_truth()
  player.press("\r")
  player.wait_ticks(3)
  player.press(" ")
  player.wait_ticks(1)
  marks = player.marks()
  player.press("p")
  expect marks != "" and player.marks() == marks and not player.state.are_you_in()
}

// No baked pancake is likely to get this far with rivals still in.
test "there's a mark on the last column if that's all that's left, and none after a cut at the rim" {
  var player = Player.new(1)
  player.write_truth()
  (column, expected) = each((59, some(60)), (60, none))
  serving = Serving { cake: player.state.game.serving().cake, round: after_cut(column, :you) }
  expect rival_names.all(who => player.state.notebook.mark(who, serving) == expected)
}
