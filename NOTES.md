# Notes

## Open questions
- May the batter or its dots change shade for everyone, to keep rule 13 in one more case? If tmux
  tells the game that there are 256 colors (`TERM=tmux-256color`) on a terminal that has 8, it picks
  the colors itself, and makes both of those red. Plain cells are then bare batter, though every
  topping shows. The game can't tell, and the nearest shades that tmux keeps apart are olive or gray.
  You only said that butter's shade may change, so I've left them.

## Rules that must always hold
1. Every cell of a pancake goes to exactly one diner, and every diner gets exactly one piece.
2. If I call first, I get just what's behind the blade, and I'm out of the round. Nobody is handed
   a piece they didn't call for while there's still pancake ahead and someone to share it with.
3. Calls on the same tick go by the order on the screen, and everyone leads that order equally often.
4. My rivals never see my tastes, and their own don't change during a game.
5. The table is honest: for every diner the four pieces add up to 100, and each is less than a point
   from its exact share. Each diner scores what their own piece is worth to them.
6. The knife moves one column a tick until someone calls. However often the program is held up
   against my will, every pancake comes to an end, and my call is for the piece that was on the
   screen. I accept one gap: if a hold-up begins in the half millisecond between a tick and its
   drawing, a call made during it is for the column that was about to be drawn.
7. Looking at tables changes nothing in the game, and never shows a table for an unfinished pancake.
8. The notebook gives nothing away. Until the final scores, the marks, widths and counts depend only
   on my guesses, the pancakes served and the pieces cut, and never on anyone's real tastes or
   margins.
9. If none of my guesses about a rival is wrong, they never call before their mark. If all three are
   right, they call just when the marked column is the last behind the blade, unless someone cuts
   first.
10. The notebook changes nothing in the game. Whatever I write, the same calls get the same pieces
    and scores.
11. A game serves, scores and shows just as many pancakes as it says it has, and the final scores
    come after the last of them and no sooner.
12. In a seed's first game, the same calls on a pancake get the same pieces and points, however long
    the game is.
13. Everything that's drawn, on every screen, can be seen, whether my terminal has no colors, 8, 16
    or more.
14. Ctrl-Z never costs me any time to call in, and never changes who gets what for the same calls.

## Other rules
- A game has 4, 8 or 12 pancakes, as `--pancakes` says, and eight without it. A new game is as long
  as the one before. For any other length the game doesn't open: one line on standard error says
  what's wrong, and the exit status is 2.
- A seed deals the same diners and pancakes in its first game, whatever the length. A shorter game
  stops sooner, and a longer one goes on with fresh pancakes. The games after the first depend on the
  length as well as the seed.
- A cell is worth 8 to a diner who loves its topping, 3 if they like it, 0 if they loathe it, and 1
  if it's plain. No two diners have the same tastes, and someone may well love the burnt patches.
- Each kind of cell has its own mark, and its own pair of colors on any terminal that has colors, even
  one with no bright ones. Butter is gold on cream, or yellow on white with 16 colors or 8.
- A rival calls once the piece is worth an even share of what remains, plus 5%, 15% or 25% of that
  share. Each game deals those three margins at random. A rival who loathes all that remains calls
  at once.
- A rival's hunger, which is that margin, is part of their fixed tastes. They may see how many
  diners are left.
- Priority moves on one seat with each pancake, and not after each tie.
- Fidgeting is never a bluff, but it shows early on Pip and late on Otto.
- A rival says "Mmm!" or "Ugh." if the last two columns behind the blade have three or more cells
  that they love or loathe, going by whichever there are more of. A draw is "Mmm!".
- The knife moves a column every 280 ms. A call counts on the next tick, for the piece on the
  screen, even if there's a pause or a stall in between.
- If the program is held up for 50 ms or more past a tick or the end of a rest, as by a signal
  from outside or a busy machine, that wait starts again, at most once. If it's held up again, the
  tick happens or the rest ends. The knife never makes up for lost time.
- Keys that are waiting at a tick or the end of a rest are dealt with first, for the screen that was
  showing. If one of them is Ctrl-Z, or pauses, opens the help or skips, that tick or end doesn't
  happen.
- The knife doesn't wait for a terminal that has stopped drawing.
- After a cut, the knife rests for 1.5 s. Space does nothing then, or while nothing is behind the
  blade, so a late call doesn't buy a sliver.
- A diner who loses a tie stays in, and has to call again.
- The last diner in gets all that remains, at once.
- If the knife reaches the far rim, everyone still in counts as calling. The first in priority gets
  what's there, and the others get empty pieces.
- The running total at each cut is rounded to the nearest whole point, with an exact half going up,
  and a piece's points are the difference between its two cuts. Two like pieces may differ by a
  point, and the slightly better one may get the less.
- Scores add up whole points, so rounding may decide a close game.
- The even share that's shown is the plate's points divided by the diners, rounded down. Rivals go
  by exact worths, and not by points.
- A pancake is scored when it's all shared out. An earlier table shows the scores as they are now.
- The list of keys always says what Enter, s, g, Left and Right will do, and what the keys do in the
  notebook. One that isn't listed does nothing, as Enter does while the knife glides or rests.
- Diners with the same final score share the win.
- The knife stands still during a pause or the help, and while the window is too small. A new wait
  begins afterward, and may itself start again once.
- Ctrl-Z hands the terminal to the shell from any screen, and is a pause that ends at `fg`, with no
  key to press. I come back to just what was on the screen, and a whole wait begins, every time. A
  call that I'd made still counts, and a pause, the help or the notebook is still there.
- The notebook opens while the knife waits to start and from any table, until the last pancake's
  knife has started. Leaving it goes back to just where I was, and so does leaving the help from it.
- Each rival has three entries: loves, likes and margin. All are blank in a new game. Two rivals may
  have the same guess.
- The notebook opens at Mabel's loves every time. Left and Right choose the rival, Up and Down choose
  the entry, and each goes round at the edge.
- Space steps an entry on, and round to blank again. Loves goes through berries, butter and burnt,
  likes through the other two in that order, and margin through +5%, +15% and +25%. Changing loves
  blanks likes, which stays blank while loves is.
- A rival who's still in, and whose loves I've guessed, has their initial above the last column of
  the smallest piece that they'd call for if I'm right, from the last cut and with the diners now
  left. A blank likes or margin could be anything, whatever I've guessed of the others, so the mark
  is at the earliest call that fits.
- Marks show while the knife waits, glides, rests or is paused, even when I'm out, but not on tables
  or once the pancake is all cut. They only move at a cut, so one that the knife passes stays over
  its column. Where they share a column, the rival who's first in the order for ties is shown.
- A rival's card and the final scores show my guess as loves, likes and margin, as in "● > ■ +15%",
  with a ? for each blank.
- The notebook lists each rival's pieces of the finished pancakes, newest first, even when it's
  opened from an earlier table. Beside each is the width that my present guess would have marked,
  from that piece's start and with the diners then left, and it says how many match. A piece that
  ends at the far rim gets no width and isn't counted. With loves blank, or nothing to count, there's
  no count.
- The final scores have a column for each pancake of the game, and no others.
- The final scores say how many of the nine entries were right. Each counts by itself, so a likes can
  be right under a wrong loves. A blank isn't right, and guesses earn no points.
- Nothing is saved, and q quits without asking.
