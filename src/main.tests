// These tests run the real main on a fake terminal. Time is simulated, so waiting takes no time.
import sockets { FakeSignals }
import system { FakeEnv, FakeLog, FakeStdin, FakeStdout }
import unix { FakeTerminal }
import extra/tui

with Env = FakeEnv.new(),
  Log = FakeLog.new(),
  Signals = FakeSignals.new(),
  Stdin = FakeStdin { input: [], stays_open: true },
  Stdout, Console = FakeStdout.new(),
  Terminal = FakeTerminal.new()

test "q quits, and the terminal is put back" {
  // If the q were lost, the program would rightly keep running.
  run_as_written()
  Stdin.after(2s, "q")
  expect main() == 0 and Terminal.mode is :normal
  expect Stdout.out.contains("pancake")
}

test "Ctrl-C isn't a success" {
  run_as_written()
  Stdin.after(1s, "\x03")
  expect main() == 130
}

test "the terminal is put back after SIGTERM" {
  run_as_written()  // If the signal were lost, the program would rightly keep running.
  Signals.after(1s, :term)
  _ = main()
  expect Terminal.mode is :normal and Signals.exit_signal == :term
}

test "Ctrl-Z stops the program from every screen, and in a window that's too small" {
  run_as_written()
  Env.arguments = ["--seed", "1", "--pancakes", "4"]
  (keys, columns) = each(
    ("", 80),
    ("", 79),
    ("\r", 80),
    ("\rg", 80),
    ("\r\r", 80),
    ("\r\rp", 80),
    ("\r\r.", 80),
    ("\r\r.\r\r.\r\r.\r\r.\r", 80),
  )

  // Each dot is long enough for a pancake to be shared out.
  Terminal.columns = columns
  for at, typed in "{keys}\x1a.q".split('.').list() { Stdin.after(1s + 30s * at, typed) }
  expect main() == 0 and Terminal.mode is :normal
  expect Terminal.set_input_mode.calls.count(call => call.args.mode == :stopped) == 1
}

test "it says so if there's no terminal" {
  Terminal.attached = false
  expect main() == 1 and Log.lines.any(line => line.contains("can't use the terminal"))
}

// Returns all that the program draws up to the first pancake.
fn opening(seed: Str?) -> List<u8> {
  Env.arguments = if seed is some(number) { ["--seed", number] } else { [] }
  Stdout.out.clear()
  Stdin.after(1s, "\r")
  Stdin.after(2s, "q")
  expect main() == 0
  Stdout.out
}

test "the same seed serves the same pancake" {
  run_as_written()
  first = opening("7")
  expect opening("7") == first and opening("8") != first
}

test "with no seed, each run serves another pancake" {
  run_as_written()
  first = opening(none)
  expect opening(none) != first
}

test "a seed has to be a number" {
  run_as_written()
  Env.arguments = ["--seed", "x"]
  expect main() == 2
}

test "a game is as long as --pancakes says, before or after --seed or alone, and otherwise eight" {
  run_as_written()
  (arguments, length) = each(
    ("", 8),
    ("--seed 1", 8),
    ("--pancakes 12", 12),
    ("--seed 1 --pancakes 4", 4),
    ("--pancakes 4 --seed 2", 4),
    ("--pancakes 8 --seed 2", 8),
  )

  Env.arguments = arguments.words().map(word => Text(word))
  Stdin.after(1s, "q")
  expect main() == 0

  // This is what was drawn before the program left its own screen.
  var screen = tui.Pane.new(80, 24, 0)
  _ = screen.push(Stdout.out.cut_bytes("\x1b[?1049l").0)
  expect screen.frame(0).text().contains("The most points after {length} pancakes wins.")
}

// Returns what's said about the length that follows --pancakes.
fn refusal(length: Str) -> Text {
  Env.arguments = "--pancakes {length}".words().map(word => Text(word))
  expect main() == 2 and Stdout.out.is_empty() and Log.lines.size == 1
  Text(Log.lines[0])
}

test "a length that can't be used gets one line that says why, and nothing is drawn" {
  run_as_written()
  (length, why) = each(
    ("0", "has to be 4, 8 or 12"),
    ("-4", "has to be 4, 8 or 12"),
    ("16", "has to be 4, 8 or 12"),
    ("four", "has to be an integer"),
    ("", "needs a value"),
  )

  expect refusal(length).contains(why)
}

test "a length that would have some diners lead ties more often than others is refused" {
  run_as_written()
  expect refusal("{each(1, 2, 3, 5, 6, 7, 9, 10, 11)}").contains("has to be 4, 8 or 12")
}

test "--help lists --pancakes" {
  _ = cli.parse<Options>("saywhen", ["--help"]) catch e {
    expect e.help.any(line => line.contains("--pancakes N"))
    return
  }

  panic("it gave no help")
}
