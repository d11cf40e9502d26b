// These tests are about Ctrl-Z. Those of the knife's pace and of hold-ups are in view.tests.
import ./player { Player, ctrl_z, play_along, rest, shortest_stall, started, tick }
import ./round

// A player who has just been offered the piece that Otto is about to call for.
fn at_ottos_piece() -> Player {
  var player = started(1)
  player.wait_ticks(17)
  expect player.text(14).starts_with("Behind the blade: 31 ")
  player
}

// Nothing on the screen changes until this much time has passed, and then the game moves on.
fn Player.expect_wait(edit self, time: Duration) {
  seen = @screen
  progress = @progress()
  @run_for(time - 1us)
  expect @screen == seen
  @run_for(1us)
  expect @progress() != progress
}

fn Player.expect_to_beat_otto(self) {
  expect @text(14) == "You, Otto called at once. You had priority."
  expect @round().pieces == [round.Piece { owner: :you, from: 0, to: 17, callers: [:you, :otto] }]
}

test "after Ctrl-Z late in a wait, there's time to call" {
  var player = at_ottos_piece()
  player.run_for(240ms)
  player.press(ctrl_z)
  player.run_for(200ms)
  player.press(" ")
  player.run_for(80ms)
  player.expect_to_beat_otto()
}

test "after Ctrl-Z, the tick comes in 280 ms" {
  var player = at_ottos_piece()
  player.run_for(each(20ms, 140ms, 240ms))
  player.press(ctrl_z)
  player.expect_wait(tick)
  expect player.text(14) == "Otto called first."
}

test "after Ctrl-Z, the rest ends in 1.5 s" {
  var player = at_ottos_piece()
  player.run_for(tick + 1300ms)
  player.press(ctrl_z)
  expect player.text(14) == "Otto called first."
  player.expect_wait(rest)
}

test "a call that's made before Ctrl-Z counts, after a whole wait" {
  var player = at_ottos_piece()
  player.run_for(100ms)
  player.press(" {ctrl_z}")
  player.expect_wait(tick)
  player.expect_to_beat_otto()
}

test "the knife doesn't move in ten short stays between Ctrl-Zs" {
  var player = started(1)
  player.wait_ticks(3)
  for _ in 0..10 {
    player.run_for(100ms)
    player.press(ctrl_z)
  }

  expect player.round().blade == 3
  player.expect_wait(tick)
  expect player.round().blade == 4
}

test "Ctrl-Z during a second stall keeps the piece on offer" {
  var player = at_ottos_piece()
  player.wait(500ms)
  player.run_for(20ms)
  player.press_during_stall(ctrl_z, 500ms)
  player.run_for(200ms)
  expect player.text(14).starts_with("Behind the blade: 31 ")
  player.press(" ")
  player.run_for(80ms)
  player.expect_to_beat_otto()
}

test "a pause outlasts Ctrl-Z" {
  var player = at_ottos_piece()
  player.press("p{ctrl_z}")
  player.run_for(1m)
  expect player.text(14) == "Paused." and player.round().blade == 17
  player.press("p")
  player.expect_wait(tick)
}

type Stalls = Int where 0 <= it <= 2
type Lateness = Int where -1500 <= it <= 100
type StepNumber = Int where 0 <= it <= 70

data Stop {
  stalls_before: Stalls,
  // When the program sees Ctrl-Z, in ms after its next timer. From 0 on, the key is waiting at it.
  late_by: Lateness,
  has_stall_after: Bool,
}

test "whenever Ctrl-Z comes, the screen stays for a whole new wait, and the same calls get the same" (
  seed: Int,
  stops: [Stop; 7],
  call_at: StepNumber,
) {
  var player = started(seed), steady = started(seed), steps = 0
  while steady.state.phase is :gliding | :resting {
    stop = stops[steps % stops.size]
    call = if steps == call_at { " " } else { "" }
    for _ in 0..stop.stalls_before { player.hold_up(500ms) }
    due = player.session.next_timeout() else panic("no timer is running")
    player.press_during_stall(call + ctrl_z, max(due + Duration.from_ms(stop.late_by), 1us))
    steady.press(call)
    expect player.screen == steady.screen

    // The new wait may start again once, whatever the old one had done.
    if stop.has_stall_after { player.hold_up(shortest_stall) }
    player.expect_wait(if steady.state.phase == :resting { rest } else { tick })
    steady.wait_for_next()
    expect player.screen == steady.screen and player.state.game == steady.state.game
    steps += 1
  }
}

test "after Ctrl-Z, a wait still starts again just once for hold-ups" {
  var player = at_ottos_piece()
  player.press(ctrl_z)
  for _ in 0..2 { player.hold_up(500ms) }
  player.run_for(5ms)
  expect player.text(14) == "Otto called first."
}

test "Ctrl-Z changes nothing on any screen" {
  play_along(1, 4, (_, player, _) => {
    for keys in ["", "p", "?"] {
      var stayed = copy player, back = copy player
      stayed.press(keys)
      back.press(keys + ctrl_z)
      expect back.screen == stayed.screen and back.state.game == stayed.state.game
    }
  })
}
