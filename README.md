# Say When to Cut

A terminal game. A knife glides across a pancake scattered with berries, butter and burnt patches.
Call first, and you take everything behind the blade and leave the round. Wait, and your piece grows,
unless one of three rivals with different tastes claims it. Watch them fidget, and study their past
pieces and the table after each pancake. A whole pancake is worth 100 points to each diner, and the
most points after the last pancake wins.

Write down what you think each rival loves and likes, and their margin, in the notebook. It checks
your guesses against their past pieces, and their initials above the pancake mark where they'll call
if you're right. Cards show a guess as `● > ■ +15%`: loves berries, likes butter, and waits for an
even share of what's left plus 15% of that share.

    stet build
    tmp/main
    tmp/main --seed 7        # the same diners and pancakes every time
    tmp/main --pancakes 4    # a game of 4, 8 or 12 pancakes, and otherwise 8

It needs a UTF-8 terminal of at least 80 by 24, and can be played without color (`NO_COLOR=1`).

| Key | What it does |
|-|-|
| Space | Say when |
| Enter | Start the knife, or leave a table: on to what's next, or back to the waiting knife |
| s | Skip to the table, once you have your piece |
| Left, Right | Look through the finished pancakes' tables. Left opens them while the knife waits to start, and from the final scores |
| g | Open the notebook, while the knife waits to start or from a table, until the last pancake's knife has started. In it the arrows choose an entry, Space changes it, and Enter or g goes back |
| p | Pause |
| Ctrl-Z | Go to the shell. After `fg` the game is as you left it, with a whole tick or rest to come |
| ? | Show the rules |
| n | Start a new game, from the final scores |
| q | Quit |

## Limits
- A game has 4, 8 or 12 pancakes, so that each of the four diners is first for ties equally often.
  Any other length is refused.
- Inside tmux on a terminal of 8 colors, run it with `TERM=linux` or `TERM=screen`. If it's told that
  there are 256, tmux shows the batter and its dots in the same red. The toppings still show.
- The knife doesn't wait for a terminal that has stopped drawing, as over a bad connection. It moves
  on behind the frozen screen, which can cost you your call.
- If the program is held up in the half millisecond or so between a tick and drawing it, a call made
  during that hold-up is for the column that it was about to draw.

## What's proved
A *tick* is one beat of the knife, on which it either moves a column or cuts.

All of these rules have the same two gaps. They're about the game's state, and stop short of the
keys, the screen and the clock, including the code that replays a tick when a key was waiting for it.
And they take a piece's worth as the code adds it up: that it's 8, 3, 1 or 0 a cell is only tested.

Cutting:
- When a pancake is finished, every cell has gone to exactly one diner, and every diner has exactly
  one piece.
- Of those who call on a tick, the first in the order for ties takes just what's behind the blade,
  and leaves. If nobody calls, the knife moves one column, up to the far rim. Every tick brings the
  end of the pancake nearer.
- No piece is forced on you while there's pancake ahead and two rivals are still in.
- A call of yours counts for the next tick and no other, so if you lose a tie you have to call
  again. You can't call while the knife rests after a cut, or while nothing is behind the blade.
- The order for ties moves on a seat with each pancake. In a game of 4, 8 or 12, everyone starts in
  every place in it equally often.

Rivals:
- Your tastes make no difference to who calls or who gets what, and nobody's tastes change during a
  game.
- Short of the far rim, a rival calls just when the piece behind the blade is worth, to them, an even
  share of what remains plus their margin. So they never call for less than an even share, and never
  let two even shares go by. Your calling on the same tick doesn't sway them.

Points:
- A piece's points are less than one from its exact share of the pancake's worth, and a finished
  pancake's four pieces add up to 100 for every diner.
- It's the running total at each cut that's rounded, to the nearest point with a half going up. A
  piece gets the difference between its two cuts.
- A diner's score is the points for their own pieces of the finished pancakes, by their own tastes,
  and the winners are just those with the highest score.
- A pancake's top edge is always plain, so it's never covered in a topping that someone loathes.

A whole game:
- A game has just as many pancakes as it was started with, served in turn. It's over when they've all
  been shared out, and the final scores come no sooner. A new game is as long as the one before.
- A seed's first game has the same diners and pancakes whatever its length, as far as the shorter
  game goes. The length makes no difference to who gets a piece, or to its points.
- A table is only ever open for a finished pancake, and opening one changes nothing in the game.
- Leaving a table serves the next pancake with the knife waiting, or after the last, ends the game.
  But if you looked back from a waiting knife, you return to it with nothing changed.

The notebook:
- A rival has a mark just when they're still in, there's pancake left after the last cut, and you've
  guessed their loves. It's at the earliest call that fits your guess, from the last cut and with the
  diners now left. Nobody's real tastes come into it.
- If none of your guesses about a rival is wrong, they never call before their mark. If all three
  are right, they call as soon as the marked column is behind the blade.
- Opening the notebook, writing in it and closing it change nothing else, and your guesses make no
  difference to who gets what. They change only when you change an entry or start a new game.
- The notebook is only open while a knife waits to start or over a table, before the game is over.

## What's only tested
- Everything on the screen. Tests play whole games by the keys beside a plain model of the rules,
  src/model.tests. On every tick they compare the picture, the order for ties, the points on offer,
  your tastes, the scores, the rivals' past pieces, your guesses and the marks with it, and then each
  table, the notebook and the final screen. Of the colors, they check only that each topping has its
  own, that butter's background isn't the batter's, and that nothing is drawn in the color behind it.
  They do so for terminals of 8 colors, 16 and more, and for one with no bright backgrounds.
- How the notebook's entries step, that a new game blanks them, which mark shows in a shared column,
  and how many entries were right. Also the notebook's widths and counts, and that they give nothing
  away: the code that works them out and draws them isn't given anyone's tastes.
- What each key does, including that only Space calls, and that skipping to the table doesn't change
  who gets what. Also the knife's pace, and that it waits in a pause, the help or a small window.
- What happens when the program is held up: that a wait starts again just once, that the ticks keep
  coming, and that a waiting key acts on the screen that was showing.
- Ctrl-Z: that it stops the program from every screen, that a whole wait follows whenever it comes,
  and that it doesn't change who gets what. A script tries it once under a real shell.
- Reading `--pancakes`, and that the help, the headings, the notebook and the final scores fit a game
  of each length. Also that a long game's pancakes all differ, and that one seed's first three games
  of eight still end with the scores that they always have.
- Scattering the toppings, and dealing the tastes and the margins.
- The fidgeting, the best call that's shown under the table, and that it takes judgment to win.

It's checked at run time that a pancake is worth something to each diner, that the knife doesn't
move on a finished one, and that each step, such as a tick or leaving a table, comes in its turn.
