# Notes

## Rules that must always hold
1. Every cell of a pancake goes to exactly one diner, and every diner gets exactly one piece.
2. If I call first, I get just what's behind the blade, and I'm out of the round. Nobody is handed
   a piece they didn't call for while there's still pancake ahead and someone to share it with.
3. Calls on the same tick go by the order on the screen, and everyone leads that order equally often.
4. My rivals never see my tastes, and their own, margins included, don't change during a game.
5. The table is honest: for every diner the four pieces add up to 100, and each is less than a point
   from its exact share. Each diner scores what their own piece is worth to them.
6. The knife moves one column a tick until someone calls. However often the program is held up
   against my will, every pancake comes to an end, and my call counts on the next tick, for the piece
   that was on the screen, even across a pause. I accept one gap: if a hold-up begins in the half
   millisecond between a tick and its drawing, a call made during it is for the column that was about
   to be drawn.
7. Looking at tables changes nothing in the game, and never shows a table for an unfinished pancake.
8. The notebook gives nothing away. Until the final scores, the marks, widths and counts depend only
   on my guesses, the pancakes served and the pieces cut, and never on anyone's real tastes or
   margins.
9. If none of my guesses about a rival is wrong, they never call before their mark. If all three are
   right, they call just when the marked column is the last behind the blade, unless someone cuts
   first.
10. The notebook changes nothing in the game. Whatever I write, the same calls get the same pieces
    and scores.
11. A game serves, scores and shows just as many pancakes as it says it has, and the final scores
    come after the last of them and no sooner.
12. In a seed's first game, the same calls on a pancake get the same pieces and points, however long
    the game is.
13. Everything that's drawn, on every screen, can be seen on a terminal that reports its colors
    truly, whether it has none, 8, 16 or more.
14. Ctrl-Z never costs me any time to call in, and never changes who gets what for the same calls.
    From any screen, it's a pause that ends at `fg`, with no key to press. I come back to just what
    was on the screen, and a call that I'd made still counts.

## Other rules
### The deal
- For a length that's refused, one line on standard error says what's wrong, and the exit status is 2.
- A longer game goes on with fresh pancakes. A seed's games after the first depend on the length too.
- No two diners have the same tastes, and someone may well love the burnt patches.
- Each game deals the three margins at random, one to each rival.

### The knife
- The knife moves a column every 280 ms, and rests for 1.5 s after a cut. It never makes up for lost
  time.
- The wait for a tick or the end of a rest stops during a pause, the help or Ctrl-Z, and while the
  window is too small, and a whole new wait begins afterward, every time. Any wait also starts again,
  just once, if the program is held up for 50 ms or more past its end, as by a signal from outside or
  a busy machine. If it's held up again, the tick happens or the rest ends.
- Keys that are waiting at a tick or the end of a rest are dealt with first, for the screen that was
  showing. If one of them stops the wait or skips to the table, that tick or end doesn't happen.
- The last diner in gets all that remains, at once. If the knife reaches the far rim, everyone still
  in counts as calling: the first in priority gets what's there, and the others get empty pieces.

### Rivals
- Rivals go by exact worths, and not by points, and they may see how many diners are left. One who
  loathes all that remains calls at once.
- Fidgeting is never a bluff, but it shows early on Pip and late on Otto.
- A rival says "Mmm!" or "Ugh." if the last two columns behind the blade have three or more cells
  that they love or loathe, going by whichever there are more of. A draw is "Mmm!".

### Points
- Scores add up whole points, so rounding may decide a close game. Two like pieces may differ by a
  point, and the slightly better one may get the less. Diners with the same final score share the win.
- The even share that's shown is the plate's points divided by the diners, rounded down.
- A pancake is scored when it's all shared out. An earlier table shows the scores as they are now.

### The notebook
- Each rival has three entries: loves, likes and margin. All are blank in a new game. Two rivals may
  have the same guess. A card and the final scores show a blank as ?.
- The notebook opens at Mabel's loves every time. Left and Right choose the rival, Up and Down choose
  the entry, and each goes round at the edge. Leaving it goes back to just where I was, and so does
  leaving the help from it.
- Space steps an entry on, and round to blank again. Loves goes through berries, butter and burnt,
  likes through the other two in that order, and margin through +5%, +15% and +25%. Changing loves
  blanks likes, which stays blank while loves is.
- For a mark, a blank likes or margin could be anything, whatever I've guessed of the other rivals.
  Marks show while the knife waits, glides, rests or is paused, even when I'm out, but not on tables.
  They only move at a cut, so one that the knife passes stays over its column. Where they share a
  column, the rival who's first in the order for ties is shown.
- The notebook lists each rival's pieces of the finished pancakes, newest first, even when it's
  opened from an earlier table. Beside each is the width that my present guess would have marked,
  from that piece's start and with the diners then left, and it says how many match. A piece that
  ends at the far rim gets no width and isn't counted. With loves blank, or nothing to count, there's
  no count.
- The final scores show my guesses, and say how many of the nine entries were right. Each counts by
  itself, so a likes can be right under a wrong loves. A blank isn't right.

### The screen
- Each kind of cell has its own mark, and its own pair of colors on any terminal that has colors, even
  one with no bright ones. Butter is gold on cream, or yellow on white with 16 colors or 8.
- The list of keys always says what Enter, s, g, Left and Right will do, and what the keys do in the
  notebook. One that isn't listed does nothing, as Enter does while the knife glides or rests.
- The final scores have a column for each pancake of the game, and no others.
- Nothing is saved, and q quits without asking.
