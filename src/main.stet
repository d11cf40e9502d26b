// saywhen [--seed N] [--pancakes N]
//
// Plays Say When to Cut on the terminal, until the player quits.
import cli
import io
import screen_io { ScreenIo }
import terminal
import extra/term_ui as ui
import ./app { App }
import ./game
import ./pace { Pace }
import ./view

// Call "When!" on a moving knife, before your rivals claim the piece of pancake.
data Options {
  seed: Int?,                 // the same number serves the same diners and pancakes
  pancakes: game.Length = 8,  // how many pancakes a game has: 4, 8 or 12
}

Options is cli.Cli { seed as "--seed N", pancakes as "--pancakes N" }

// How long the program has to finish after a signal such as SIGTERM.
const time_to_stop = 5s

// Takes over the terminal, runs the view until it ends, and then puts the terminal back.
fn run_on_screen(app: App) -> ui.Ending {
  var state = (app, Pace.new())
  (ending, received) = terminal.full_screen(time_to_stop, screen => with ScreenIo = screen.io() {
    ui.run(edit state, (edit draft, edit provider) => with ui.View = edit provider {
      view.show(edit draft.0, edit draft.1)
    })
  })

  // If a signal stopped the program, it exits by that signal once main has returned.
  if received is some(signal) { Signals.exit_with_signal(signal) }
  ending
}

fn main() -> u8 {
  options = cli.read<Options>("saywhen") catch e { return cli.report(e) }
  app = App.new(options.seed else Random.below(Int.max_value()), options.pancakes)
  ending = run_on_screen(app) catch e {
    return io.report(1, "saywhen: can't use the terminal: {e}")
  }

  match ending {
    :quit => 0
    :interrupted => 130  // as a shell reports Ctrl-C
  }
}
