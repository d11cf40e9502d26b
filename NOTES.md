# Notes

## Open questions
- Is it acceptable that rule 6 has a gap of about half a millisecond in each tick? If a hold-up
  begins after a tick is played and before it's drawn, a call made during it is for the column that
  was about to be drawn. Being sure of what was on the screen would take a reply from the terminal.

## Rules that must always hold
1. Every cell of a pancake goes to exactly one diner, and every diner gets exactly one piece.
2. If I call first, I get just what's behind the blade, and I'm out of the round. Nobody is handed
   a piece they didn't call for while there's still pancake ahead and someone to share it with.
3. Calls on the same tick go by the order on the screen, and everyone leads that order equally often.
4. My rivals never see my tastes, and their own don't change during a game.
5. The table is honest: for every diner the four pieces add up to 100, and each is less than a point
   from its exact share. Each diner scores what their own piece is worth to them.
6. The knife moves one column a tick until someone calls. However often the program is held up,
   every pancake comes to an end, and my call is for the piece that was on the screen.
7. Looking at tables changes nothing in the game, and never shows a table for an unfinished pancake.

## Other rules
- A cell is worth 8 to a diner who loves its topping, 3 if they like it, 0 if they loathe it, and 1
  if it's plain. No two diners have the same tastes, and someone may well love the burnt patches.
- A rival calls once the piece is worth an even share of what remains, plus 5%, 15% or 25% of that
  share. Each game deals those three margins at random. A rival who loathes all that remains calls
  at once.
- A rival's hunger, which is that margin, is part of their fixed tastes. They may see how many
  diners are left.
- Priority moves on one seat with each pancake, and not after each tie.
- Fidgeting is never a bluff, but it shows early on Pip and late on Otto.
- A rival says "Mmm!" or "Ugh." if the last two columns behind the blade have three or more cells
  that they love or loathe, going by whichever there are more of. A draw is "Mmm!".
- The knife moves a column every 280 ms. A call counts on the next tick, for the piece on the
  screen, even if there's a pause or a stall in between.
- If the program is held up for 50 ms or more past a tick or the end of a rest, as by Ctrl-Z or a
  busy machine, that wait starts again, at most once. If it's held up again, the tick happens or the
  rest ends. The knife never makes up for lost time.
- Keys that are waiting at a tick or the end of a rest are dealt with first, for the screen that was
  showing. If one of them pauses, opens the help or skips, that tick or end doesn't happen.
- The knife doesn't wait for a terminal that has stopped drawing.
- After a cut, the knife rests for 1.5 s. Space does nothing then, or while nothing is behind the
  blade, so a late call doesn't buy a sliver.
- A diner who loses a tie stays in, and has to call again.
- The last diner in gets all that remains, at once.
- If the knife reaches the far rim, everyone still in counts as calling. The first in priority gets
  what's there, and the others get empty pieces.
- The running total at each cut is rounded to the nearest whole point, with an exact half going up,
  and a piece's points are the difference between its two cuts. Two like pieces may differ by a
  point, and the slightly better one may get the less.
- Scores add up whole points, so rounding may decide a close game.
- The even share that's shown is the plate's points divided by the diners, rounded down. Rivals go
  by exact worths, and not by points.
- A pancake is scored when it's all shared out. An earlier table shows the scores as they are now.
- The list of keys always says what Enter, s, Left and Right will do. One that isn't listed does
  nothing, as Enter does while the knife glides or rests.
- Diners with the same final score share the win.
- The knife stands still during a pause or the help, and while the window is too small. A new wait
  begins afterward, and may itself start again once.
- Nothing is saved, and q quits without asking.
