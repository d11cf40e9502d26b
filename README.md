# Say When to Cut

Say When to Cut is a terminal game about judging how long to wait. You share a pancake with three
computer rivals, Mabel, Otto and Pip. A knife glides across it, and whoever calls first takes
everything behind the blade. The longer you wait, the bigger your piece, unless a rival claims it.
Everyone likes the toppings differently, so you win by working out what the others want.

## Try it
You need a UTF-8 terminal of at least 80 by 24. Build the game and start it:

    stet build
    tmp/main --seed 1

Press Enter to close the help, and Enter again to start the knife. Then press nothing, and watch.
After about five seconds, the screen looks like this:

```text
 Pancake 1 of 8                            Ties go to: You > Mabel > Otto > Pip
                           █
                           ┃  ························
                    ·······┃·······▒▒▒▒·▒·▒▒▒▒·······●·········
                ····●●●●···┃········▒▒▒▒▒▒▒▒▒······●···●●●·●●●·····
             ···●·●····●··●┃●···········▒···············●●··●●········
            ···●●··●●●···●·┃●·····················●●·●··●·●············
           ·········●●··●··┃·······················●●●●●●···············
            ·······●·●●●···┃·······▒···■■■■■···········●·●·············
             ··············┃····▒▒▒▒▒·■■■■■■■·························
                ···········┃■■■■■■■■■■▒■■■■■·······················
                    ·······┃··■■■■■■■■■▒·······················
                           ┃  ························
           └───── 29 ─────┘
       Behind the blade: 29    On the plate: 100 for 4 diners, or 25 each

 You──────── 0   Mabel──────────── 0  Otto───────────── 0  Pip────────────── 0
 Your tastes      @@@@@               _|===|_                \|/
 ● berries   8   ( -_- ) relaxed      ( OoO ) on edge!     ( o_o ) leaning in
 ■ butter    3    `-=-'  ? > ? +?%    \|   |  ? > ? +?%     m   m  ? > ? +?%
 · plain     1
 ▒ burnt     0
```

The piece behind the blade is worth 29 points to you, and Otto is on edge. A moment later the screen
says "Otto called first." Mabel and Pip call in their turn, which leaves you the rest. Some ten
seconds after Otto's call, this table shows what every piece was worth to every diner:

```text
              Otto's piece  Mabel's piece    Pip's piece     Your piece
 Worth to      ●23 ■1  ▒0     ●0  ■19 ▒14    ●0  ■16 ▒13    ●25 ■0  ▒0    Score
 You                   31             15             12            [42]      42
 Mabel                 13            [35]            29             23       35
 Otto                 [32]            13             12             43       32
 Pip                   13             34            [28]            25       28
```

The brackets mark what each diner scored, so you have 42 points. Press Enter for the next pancake, or
q to quit. If you start again and press Space while it says "Behind the blade: 31", you beat Otto to
his piece, and it says "You, Otto called at once. You had priority."

The same `--seed` deals the same diners and pancakes every time, and without one each game is new. A
game has eight pancakes, unless you add `--pancakes 4` or `--pancakes 12`. To play without color, set
`NO_COLOR=1`.

## How to play
Press Space to take the piece behind the blade. You then leave the round, and the others play on for
what remains. If several diners call at once, the order at the top right decides, and those who lose
have to call again. The most points after the last pancake wins.

Each diner loves one topping, likes another and loathes the third. A cell is worth 8 to them if they
love it, 3 if they like it, 1 if it's plain and 0 if they loathe it. Those worths are scaled, so that
a whole pancake is 100 points to everyone.

Your own tastes are on the screen, but your rivals' are secret. A rival calls once the piece is worth
an even share of what's left, plus their *margin*, which is 5%, 15% or 25% of that share. They keep
their tastes and margins all game, so watch them fidget, and study their past pieces and the tables.

Once you have a hunch, press g to write it in the notebook. You can guess what each rival loves, what
they like and their margin, and the notebook checks your guess against their past pieces. The rival's
initial then appears above the pancake, to mark the last column of the smallest piece that they'd
call for if you're right. Their card shows your guess in short: `● > ■ +15%` means that they love
berries, like butter and have a margin of 15%. Guesses earn no points.

| Key | What it does |
|-|-|
| Space | Say when, and take the piece |
| Enter | Start the knife, or leave a table: on to what's next, or back to the waiting knife |
| s | Skip to the table, once you have your piece |
| Left, Right | Look through the finished pancakes' tables. Left opens them while the knife waits to start, and from the final scores |
| g | Open the notebook, while the knife waits to start or from a table, until the last pancake's knife has started. In it the arrows choose an entry, Space changes it, and Enter or g goes back |
| p | Pause |
| Ctrl-Z | Go to the shell, until you type `fg` |
| ? | Show the rules |
| n | Start a new game, from the final scores |
| q | Quit |

## Limits
- A game has 4, 8 or 12 pancakes, so that each of the four diners is first for ties equally often.
  Any other length is refused.
- Inside tmux on a terminal of 8 colors, run it with `TERM=linux` or `TERM=screen`. If it's told that
  there are 256, tmux shows the batter and its dots in the same red. The toppings still show.
- The knife doesn't wait for a terminal that has stopped drawing, as over a bad connection. It moves
  on behind the frozen screen, which can cost you your call.
- If the program is held up in the half millisecond or so between a tick and drawing it, a call made
  during that hold-up is for the column that it was about to draw.

## What's proved
The compiler proves the following for every game that could be dealt. On each *tick*, the knife either
moves a column or cuts. `stet prove --list-claims` prints the exact claims.

**The cutting is fair.** Every cell of a finished pancake has gone to exactly one diner, and every
diner has exactly one piece. Of those who call on a tick, the first in the order for ties takes just
what's behind the blade. That order moves on a seat with each pancake, so everyone starts in every
place equally often. If nobody calls, the knife moves one column, up to the far rim, and every tick
brings the end nearer. No piece is forced on you while there's pancake ahead and two rivals are still
in. Your call counts for the next tick and no other, and you can't call while the knife rests after a
cut, or while nothing is behind the blade.

**The rivals don't cheat.** Short of the far rim, a rival calls just when the piece is worth their
even share plus their margin, so they never settle for less than one share, or let two go by. Your
calling on the same tick doesn't sway them, your tastes make no difference to who gets what, and
nobody's tastes change during a game.

**The points add up.** A piece's points are less than one from its exact share, and a finished
pancake's four pieces add up to 100 for every diner. That's because the running total at each cut is
rounded, with a half going up, and a piece gets the difference between its two cuts. Diners score
their own pieces by their own tastes, and the winners are just those with the highest score. A
pancake's top edge is always plain, so it's never covered in a topping that someone loathes.

**A game runs its course.** It serves just as many pancakes as it was started with, and the final
scores come no sooner. A new game is as long as the one before. A seed's first game has the same
diners and pancakes whatever its length, as far as the shorter game goes, and the length doesn't
affect who gets a piece or its points. Only a finished pancake's table can be opened, and looking back
at one changes nothing. Leaving a table takes you to a waiting knife, or after the last pancake to the
final scores.

**The marks are honest.** A rival has a mark just when they're still in, there's pancake left and
you've guessed their loves. It's at the earliest call that fits your guess, from the last cut and with
the diners now left, and nobody's real tastes come into it. If none of your guesses about them is
wrong, they never call before it, and if all three are right, they call as soon as it's behind the
blade. The notebook only opens while a knife waits or over a table, before the game is over. Using it
changes nothing else, and your guesses change only when you change them or start a new game.

All of these proofs have the same two gaps. They're about the game's state, and stop short of the
keys, the screen and the clock, including the code that replays a tick when a key was waiting for it.
And they take a piece's worth as the code adds it up: that it's 8, 3, 1 or 0 a cell is only tested.

## What's only tested
Everything on the screen is only tested. The tests play whole games by the keys, and compare the
pancake, the cards, the marks, the tables, the notebook and the final scores with a plain model of the
rules, in src/model.tests. They also check that the screens fit a game of each length. Of the colors,
they check only that each topping has its own, that butter's background isn't the batter's, and that
nothing is drawn in the color behind it. They do so for terminals of 8 colors, 16 and more, and for
one with no bright backgrounds.

The keys and the clock are only tested too. That covers what each key does, that skipping to the table
doesn't change who gets what, and the knife's pace through a pause, the help, a small window, a
hold-up or Ctrl-Z. A script tries Ctrl-Z once under a real shell.

In the notebook, only tests check how the entries step, that a new game blanks them, which mark shows
in a shared column and how many entries were right. The same goes for its widths and counts, and that
they give nothing away, though the code that works them out isn't given anyone's tastes.

Tests are also all that check reading `--pancakes`, scattering the toppings, dealing the tastes and
margins, the fidgeting, the best call that's shown under a table, and that it takes judgment to win.
They check that a long game's pancakes all differ, and that one seed's first three games still end
with the scores that they always have.

Three things are checked as the game runs: that a pancake is worth something to each diner, that the
knife doesn't move on a finished one, and that each action, such as leaving a table, comes in its turn.

To run the proofs and the tests, use `stet prove` and `stet test --scripts`.
