// How a margin, a guess and a past piece are written, on every screen that shows them.
import extra/tui { Run }
import ./guess { Guess }
import ./paint { faint, run }
import ./pancake { Pancake }
import ./plate
import ./rival { Margin }
import ./round { Piece }

// As in "share +15%".
pub fn margin_line(margin: Margin) -> List<Run> { [run("share +{margin}%")] }

// Loves, likes and margin, as in "● > ■ +15%".
pub fn guess_line(guessed: Guess) -> List<Run> {
  blank = run("?", faint)
  [
    guessed.loves.map(topping => plate.swatch(topping)) else blank,
    run(" > ", faint),
    guessed.likes.map(topping => plate.swatch(topping)) else blank,
    guessed.margin.map(margin => run(" +{margin}%")) else run(" +?%", faint),
  ]
}

// The pancake's number, the toppings, and how many columns the diner waited for. Leftovers weren't
// a choice, so they say so.
pub fn choice_line(number: Int, length: Int, cake: Pancake, piece: Piece) -> List<Run> {
  size = if piece.callers.is_empty() { " rest" } else { " ↔{piece.to - piece.from}" }
  label = "#{number + 1}".pad_start(1 + digits(length))
  [run("{label} ", faint)] + plate.topping_counts(cake, piece) + [run(size, faint)]
}

// How many digits to leave room for, so that the pieces of a game this long line up.
pub fn digits(length: Int) -> Size { "{length}".size }
