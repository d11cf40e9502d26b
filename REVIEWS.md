# Reviews

## 2027-01-09, second review, at 175ca37
One more bug, in the colors. The code hasn't changed since the review below, so its Ctrl-Z bug and
its two questions for the owner are still open.

### Bug: butter is invisible on a terminal with no bright backgrounds, such as the Linux console
- **Input:** Run `TERM=linux tmp/main --seed 1` on such a terminal, and press Enter. To get one, start
  `TERM=linux tmux -u` in a window of at least 80 by 25, and run that command inside it.
- **Right answer:** The butter can be seen, as the berries and the burnt patches can. SPEC.md has
  the player judge a pancake by its three toppings. README.md asks only for a UTF-8 terminal, and
  says that nothing is drawn in the color behind it, "even on a terminal with just 16".
- **What it did:** It drew butter as yellow on bright yellow (SGR 33 on 103), which reached the
  screen as yellow on yellow (33 on 43), the batter's color too. All 36 butter cells were just holes
  in the dots, and the ■ was blank under "Your tastes" and in the help's legend. The notebook and
  the guess on a rival's card send the same two colors.
- It was seen in tmux's output, since there was no real console to try. For that, `man console_codes`
  says of 100 to 107: "same as 40..47 (bright not supported)". It's the same with `TERM=screen`
  inside a tmux that was started with `TERM=xterm`. With `NO_COLOR=1`, or 256 colors, butter shows.

### What was tried
All of it was in the built program, on a pseudo-terminal, and nothing else was wrong.
- Six values of `TERM`, and tmux on terminals of 8 and 256 colors, reading the colors of each mark.
  Also `LANG=C`, no `TERM`, and standard input or output closed or piped.
- Three games of eight in a row for each of 12 seeds, beside a build from before the ticket
  (89334ed). Every fresh pancake, table and final screen had the same text.
- 300 games of four, taking one column of each pancake. Every table and score added up, and the
  right winners were named, including four shared wins.
- About 500 calls during a first or second stall, ending from 10 ms before the tick to 400 ms after.
  Ahead of Space were clicks, 300 turns of the wheel, a paste, a held key, Ctrl-L, a resize, a pause
  or the help. Each took the piece on the screen. (Esc just before Space is read as Alt-Space, and
  doesn't call.)
- After Ctrl-Z: `bg`, `kill %1`, a hangup, leaving the shell, and resizing before `fg`.
- The gap in rule 6, by stopping the program at 50 µs steps around a tick. It's there as described,
  and the call got one column more. It lasts about 0.6 ms at 80 by 24, and about 1 ms at 300 by 100.

## 2027-01-09, at 20d2d47
One small bug, in the knife's timing. None in who gets what, the points or the notebook.

### Bug: after Ctrl-Z, the knife's wait doesn't start again
- **Input:** In a shell with job control, run `tmp/main --seed 1`, press Enter twice, and keep quiet
  until it says "Behind the blade: 31", at 17 columns. Press Ctrl-Z 240 ms after that's drawn. Wait
  two seconds, type `fg`, and press Space 200 ms later.
- **Right answer:** "You, Otto called at once. You had priority.", and the piece is yours. NOTES.md
  says that if the program is held up for 50 ms or more past a tick or the end of a rest, "as by
  Ctrl-Z", that wait starts again. So there's a whole 280 ms to call in after `fg`.
- **What it did:** "Otto called first.", and the piece is his, in two runs out of two. Only what was
  left of the old wait is given: Ctrl-Z at 20, 140 and 240 ms into a wait brought the next tick 261,
  141 and 40 ms after `fg`. A rest is the same, and ended 180 ms after `fg` and not 1.5 s.
- It takes the key itself. Stopped by `kill -TSTP` or `kill -STOP` at those three moments, the program
  waits the whole 280 ms, and with `kill -TSTP` the input above gets the right answer.

### For the owner to decide
README.md or NOTES.md names each of these already.
- **Lengths other than 4, 8 and 12 are refused.** The ticket says "up to 12", but `--pancakes 5` or
  `--pancakes 10` gets one line and status 2, to keep rule 3. It's the open question in NOTES.md.
- **A frozen terminal can cost you the piece, or the pancake.** With `--seed 1`, output was held at 3
  columns for 3 s, and Space then took 13 columns. Held for 25 s, the whole pancake was shared out
  unseen. Should the knife wait for the screen?

### What was tried
All of it was in the built program, on a pseudo-terminal.
- 64 whole games with random calls, skips and guesses: 16 seeds, including 0, -1 and both ends of the
  range, at each length, with a second game after each game of four. Half were without color. A
  separate model, fed from the screen, agreed with every table, best call, opening mark, notebook
  width and count, final score, winner and tally of guesses. Each seed dealt the same at every length.
- 24 runs of 100 s of random keys, bursts, pastes, broken UTF-8, resizes from 0 by 0 to 300 by 100,
  and stops by signal. Each reached the final scores with no panic, and quit cleanly.
- A call during a stall, a small window, Ctrl-S, a closed terminal, and the screens for pancake 12.
- About 30 odd command lines, such as a length that's empty, huge, repeated, or has a newline in it.
  Each refusal was one line on standard error, with status 2.

The half-millisecond gap in rule 6, which the owner has accepted, wasn't tried.
