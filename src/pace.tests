// These tests are about the knife's pace, then about hold-ups, and then about Ctrl-Z.
import ./player { Player, all_keys, ctrl_z, play_along, rest, shortest_stall, started, tick }
import ./round

test "the knife waits for Enter, and then keeps its pace whatever keys are pressed" {
  var player = Player.new(1)
  player.wait_ticks(50)
  expect player.round().blade == 0
  player.press("\r")
  for column in 1..=5 {
    player.wait(tick / 2)
    player.press("x\r")
    player.wait(tick / 2)
    expect player.round().blade == column
  }
}

test "the knife takes 280 ms for a column, and rests for 1.5 s after a cut" {
  var player = started(1)
  player.wait(tick - 1ms)
  expect player.round().blade == 0
  player.wait(1ms)
  expect player.round().blade == 1

  player.wait_for_cut()
  cut = player.round().blade
  player.wait(rest - 1ms)
  expect player.state.phase == :resting
  player.wait(1ms)
  player.wait(tick - 1ms)
  expect player.round().blade == cut
  player.wait(1ms)
  expect player.round().blade == cut + 1
}

test "the knife stands still and takes no calls during a pause or the help" {
  (key, shown) = each(("p", "Paused."), ("?", "A knife glides"))
  var player = started(1)
  player.wait_ticks(4)
  player.press("{key} ")
  player.wait_ticks(50)
  expect player.screen.contains(shown) and player.round().blade == 4
  player.press(key)
  player.wait_ticks(1)
  expect player.round().blade == 5
}

test "a pause or the help holds the rest after a cut too" {
  var player = started(1)
  player.wait_for_cut()
  player.press(each("p", "?"))
  for _ in 0..10 { player.wait(rest) }
  expect player.state.phase == :resting
}

test "after a stall, the knife doesn't jump ahead of what you've seen" {
  var player = started(1)
  player.wait(1m)
  player.look()
  expect player.round().blade == 0
  player.wait(tick)
  expect player.round().blade == 1
}

test "after a stall, the knife doesn't make up for lost time" {
  var player = started(1)
  player.wait(tick * 2 - 1ms)
  seen = player.round().blade
  player.wait(1ms)
  expect player.round().blade == seen
}

test "a call that's made during a stall is for the piece that was on the screen" {
  var player = started(1)

  // At the second of these a rival calls too, and you have priority.
  columns = each(3, player.first_cut_if_quiet().to)
  player.wait_ticks(columns)
  player.press_during_stall(" ", 500ms)
  player.wait_for_cut()
  piece = player.round().pieces[0]
  expect piece.owner == :you and piece.to == columns
}

test "held up for 380 ms of every 400, the knife moves a column for every two stalls" {
  var player = started(1)
  for _ in 0..20 {
    player.wait(380ms)
    player.run_for(20ms)
  }

  expect player.round().blade == 10
}

test "a call that's made during a second stall wins the tie, for the piece that was on the screen" {
  var player = started(1)
  player.wait_ticks(17)
  player.wait(500ms)
  player.run_for(20ms)
  player.press_during_stall(" ", 500ms)
  player.run_for(20ms)
  expect player.round().pieces
    == [round.Piece { owner: :you, from: 0, to: 17, callers: [:you, :otto] }]
  player.press("s")
  expect player.state.game.score(:you) == 31
}

type Millis = Int where 0 <= it <= 700

test "however unevenly the program gets to run, every column is on the screen for a whole tick" (
  gaps: [Millis; 24],
) {
  var player = started(1), shown_for = 0ms
  for gap in gaps {
    seen = player.round()
    player.wait(Duration.from_ms(gap))
    shown_for += Duration.from_ms(gap)
    if player.round() != seen {
      expect shown_for >= tick
      shown_for = 0ms
    }
  }

  // Once things are back to normal, the knife moves on.
  stalled = player.round()
  for _ in 0..3 { player.wait_for_next() }
  expect player.round() != stalled
}

test "a key that's pressed during a stall acts on the screen that you were looking at" (
  seed: Int,
  longer_by: Millis,
) {
  var player = started(seed)
  while player.state.phase is :gliding | :resting {
    due = player.session.next_timeout() else panic("no timer is running")
    for key in [" ", "\r", "s", "p", "?"] {
      var prompt = copy player, stalled = copy player
      prompt.press(key)
      stalled.press_during_stall(key, due + shortest_stall + Duration.from_ms(longer_by))
      expect stalled.state.game == prompt.state.game and stalled.screen == prompt.screen
    }

    player.wait_for_next()
  }
}

test "each tick and rest starts again at the first stall, and is over just after the second" (
  seed: Int,
  longer_by: [Millis; 2],
) {
  var player = started(seed), steady = started(seed)
  while steady.state.phase is :gliding | :resting {
    player.hold_up(shortest_stall + Duration.from_ms(longer_by[0]))
    player.run_for(20ms)
    expect player.screen == steady.screen

    player.hold_up(shortest_stall + Duration.from_ms(longer_by[1]))
    player.run_for(5ms)
    steady.wait_for_next()
    expect player.screen == steady.screen
  }
}

// Holds the program up at each of its timers, with no time to run in between, until it moves on.
fn Player.struggle_on(edit self, late_by: Duration) {
  seen = @progress()
  for _ in 0..3 {
    if @progress() == seen { @hold_up(late_by) }
  }

  expect @progress() != seen
}

test "even if every timer is late, every pancake comes to an end" (
  seed: Int,
  late_by: [Millis; 5],
) {
  var player = started(seed), steady = started(seed), beats = 0
  while player.state.phase is :gliding | :resting {
    player.struggle_on(Duration.from_ms(late_by[beats % late_by.size]))
    steady.wait_for_next()
    expect player.screen == steady.screen
    beats += 1
  }
}

test "however many stalls come in a row, and however short, a waiting key is for the screen" {
  set_time_limit(120s)
  late_by = each(0ms, shortest_stall - 1ms, shortest_stall)
  var player = started(each(1, 2))
  while player.state.phase is :gliding | :resting {
    for key in all_keys + [" p", "x "] {
      var prompt = copy player, stalled = copy player
      prompt.press(key)
      stalled.hold_up(late_by, key)

      // The key comes first, and then the tick or the end of the rest, unless the key stopped it.
      if prompt.session.next_timeout() is not none {
        if stalled.progress() == prompt.progress() { stalled.struggle_on(0ms) }
        prompt.struggle_on(0ms)
      }

      expect stalled.state.game == prompt.state.game and stalled.screen == prompt.screen
    }

    player.hold_up(500ms)

    // Take a piece part of the way along, so that there's something to skip.
    if player.round().blade == 25 { player.press(" ") }
  }
}

test "after a pause, the help or a small window, the wait is a new one, even after stalls" {
  var player = started(1)
  player.wait_ticks(3)
  for _ in 0..each(1, 2) { player.hold_up(500ms) }
  key = each("p", "?", "")
  if key != "" {
    player.press(key.repeat(2))
  } else {
    for size in [(79, 24), (80, 24)] {
      player.session.resize(size)
      player.look()
    }
  }

  player.hold_up(500ms)
  player.run_for(tick - 1ms)
  expect player.round().blade == 3
  player.run_for(1ms)
  expect player.round().blade == 4
}

// A player who has just been offered the piece that Otto is about to call for.
fn at_ottos_piece() -> Player {
  var player = started(1)
  player.wait_ticks(17)
  expect player.text(14).starts_with("Behind the blade: 31 ")
  player
}

// Nothing on the screen changes until this much time has passed, and then the game moves on.
fn Player.expect_wait(edit self, time: Duration) {
  seen = @screen
  progress = @progress()
  @run_for(time - 1us)
  expect @screen == seen
  @run_for(1us)
  expect @progress() != progress
}

fn Player.expect_to_beat_otto(self) {
  expect @text(14) == "You, Otto called at once. You had priority."
  expect @round().pieces == [round.Piece { owner: :you, from: 0, to: 17, callers: [:you, :otto] }]
}

test "after Ctrl-Z late in a wait, there's time to call" {
  var player = at_ottos_piece()
  player.run_for(240ms)
  player.press(ctrl_z)
  player.run_for(200ms)
  player.press(" ")
  player.run_for(80ms)
  player.expect_to_beat_otto()
}

test "after Ctrl-Z, the tick comes in 280 ms" {
  var player = at_ottos_piece()
  player.run_for(each(20ms, 140ms, 240ms))
  player.press(ctrl_z)
  player.expect_wait(tick)
  expect player.text(14) == "Otto called first."
}

test "after Ctrl-Z, the rest ends in 1.5 s" {
  var player = at_ottos_piece()
  player.run_for(tick + 1300ms)
  player.press(ctrl_z)
  expect player.text(14) == "Otto called first."
  player.expect_wait(rest)
}

test "a call that's made before Ctrl-Z counts, after a whole wait" {
  var player = at_ottos_piece()
  player.run_for(100ms)
  player.press(" {ctrl_z}")
  player.expect_wait(tick)
  player.expect_to_beat_otto()
}

test "the knife doesn't move in ten short stays between Ctrl-Zs" {
  var player = started(1)
  player.wait_ticks(3)
  for _ in 0..10 {
    player.run_for(100ms)
    player.press(ctrl_z)
  }

  expect player.round().blade == 3
  player.expect_wait(tick)
  expect player.round().blade == 4
}

test "Ctrl-Z during a second stall keeps the piece on offer" {
  var player = at_ottos_piece()
  player.wait(500ms)
  player.run_for(20ms)
  player.press_during_stall(ctrl_z, 500ms)
  player.run_for(200ms)
  expect player.text(14).starts_with("Behind the blade: 31 ")
  player.press(" ")
  player.run_for(80ms)
  player.expect_to_beat_otto()
}

test "a pause outlasts Ctrl-Z" {
  var player = at_ottos_piece()
  player.press("p{ctrl_z}")
  player.run_for(1m)
  expect player.text(14) == "Paused." and player.round().blade == 17
  player.press("p")
  player.expect_wait(tick)
}

type Stalls = Int where 0 <= it <= 2
type Lateness = Int where -1500 <= it <= 100
type BeatNumber = Int where 0 <= it <= 70

data Stop {
  stalls_before: Stalls,
  // When the program sees Ctrl-Z, in ms after its next timer. From 0 on, the key is waiting at it.
  late_by: Lateness,
  has_stall_after: Bool,
}

test "whenever Ctrl-Z comes, the screen stays for a whole new wait, and the same calls get the same" (
  seed: Int,
  stops: [Stop; 7],
  call_at: BeatNumber,
) {
  var player = started(seed), steady = started(seed), beats = 0
  while steady.state.phase is :gliding | :resting {
    stop = stops[beats % stops.size]
    call = if beats == call_at { " " } else { "" }
    for _ in 0..stop.stalls_before { player.hold_up(500ms) }
    due = player.session.next_timeout() else panic("no timer is running")
    player.press_during_stall(call + ctrl_z, max(due + Duration.from_ms(stop.late_by), 1us))
    steady.press(call)
    expect player.screen == steady.screen

    // The new wait may start again once, whatever the old one had done.
    if stop.has_stall_after { player.hold_up(shortest_stall) }
    player.expect_wait(if steady.state.phase == :resting { rest } else { tick })
    steady.wait_for_next()
    expect player.screen == steady.screen and player.state.game == steady.state.game
    beats += 1
  }
}

test "after Ctrl-Z, a wait still starts again just once for hold-ups" {
  var player = at_ottos_piece()
  player.press(ctrl_z)
  for _ in 0..2 { player.hold_up(500ms) }
  player.run_for(5ms)
  expect player.text(14) == "Otto called first."
}

test "Ctrl-Z changes nothing on any screen" {
  play_along(1, 4, (_, player, _) => {
    for keys in ["", "p", "?"] {
      var stayed = copy player, back = copy player
      stayed.press(keys)
      back.press(keys + ctrl_z)
      expect back.screen == stayed.screen and back.state.game == stayed.state.game
    }
  })
}
