# Say When to Cut

A terminal game. A knife glides across a pancake scattered with berries, butter and burnt patches.
Call first, and you take everything behind the blade and leave the round. Wait, and your piece grows,
unless one of three rivals with different tastes claims it. Watch them fidget, and study their past
pieces and the table after each pancake. A whole pancake is worth 100 points to each diner, and the
most points after eight pancakes wins.

    stet build
    tmp/main
    tmp/main --seed 7    # the same diners and pancakes every time

It needs a UTF-8 terminal of at least 80 by 24, and can be played without color (`NO_COLOR=1`).

| Key | What it does |
|-|-|
| Space | Say when |
| Enter | Start the knife, skip to the table once you have your piece, or go on |
| Left, Right | Look through the tables so far |
| p | Pause |
| ? | Show the rules |
| n | Start a new game, from the final scores |
| q | Quit |

## What's proved
- When a pancake is finished, every cell has gone to exactly one diner, and every diner has exactly
  one piece.
- On a tick with something behind the blade, the caller who is first in priority takes just that,
  and leaves. If nobody calls, the knife moves one column, up to the far rim. Every tick brings the
  end of the pancake nearer.
- No piece is forced on you while there's pancake ahead and two rivals are still in.
- Priority moves on a seat with each pancake, so everyone has every place in it equally often.
- A tick ends the same way whatever your tastes are, and nobody's tastes change during a game.
- A rival never calls for less than an even share of what remains, by their own tastes, and always
  calls by the time it's twice that.
- A piece's points are less than one from its exact share of the pancake's worth. Wherever the three
  cuts fall, the four pieces add up to 100.

## What's only tested
Everything on the screen, including the table and the order for ties. Also the keys and the knife's
pace, baking, dealing the tastes, what each topping is worth, adding up the scores, the fidgeting,
the best call that's shown under the table, and that it takes judgment to win.

It's checked at run time that a pancake is worth something to each diner, and that the knife doesn't
move on a finished one.
