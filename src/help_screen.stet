// The screen that opens the game and explains it.
import extra/tui { Frame }
import ./game { Length }
import ./paint { run }
import ./pancake
import ./plate

// These fill the screen to its last row.
fn rules(length: Length) -> Text {
  """
    A knife glides across a pancake. Press Space to take everything behind the
    blade, and leave the round. Wait, and your piece grows, unless a rival calls
    first. The last diner left gets all that remains. If calls come on the same
    tick, the order at the top right decides. It rotates with each pancake.

    Everyone likes the toppings differently, but a whole pancake is worth 100
    points to each. The most points after {length} pancakes wins.

    Rivals keep their tastes all game, so study them:
      - They go from relaxed to leaning in, drumming and on edge as their call
        gets nearer. Some are jumpier than others.
      - They say "Mmm!" or "Ugh." as the knife passes a topping.
      - Their last pieces are listed: which pancake, how much of each topping,
        and how many columns (↔) they waited for.

    Before each pancake, g opens a notebook. Guess each rival's loves, likes and
    margin, shown as ● > ■ +15%, and check it against their pieces. A margin of
    "share +15%" means they call once a piece is worth 15% more to them than an
    even share of what's left. Their initial above the pancake marks the last
    column of the smallest piece that they'd call for, if you're right.
    """
}

pub fn draw(edit frame: Frame, length: Length) {
  paint.put_centered(edit frame, 0, [run("S A Y   W H E N   T O   C U T", paint.strong)])
  legend =
    pancake.toppings.flat_map(cell => [plate.swatch(cell), run(" {plate.cell_name(cell)}   ")])
  paint.put_centered(edit frame, 1, [run("   ")] + legend)
  for row, line in rules(length).lines() { frame.put(2, 3 + row, line, paint.usual) }
}
