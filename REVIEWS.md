# Reviews

## 2027-01-09, at 20d2d47
One small bug, in the knife's timing. None in who gets what, the points or the notebook.

### Bug: after Ctrl-Z, the knife's wait doesn't start again
- **Input:** In a shell with job control, run `tmp/main --seed 1`, press Enter twice, and keep quiet
  until it says "Behind the blade: 31", at 17 columns. Press Ctrl-Z 240 ms after that's drawn. Wait
  two seconds, type `fg`, and press Space 200 ms later.
- **Right answer:** "You, Otto called at once. You had priority.", and the piece is yours. NOTES.md
  says that if the program is held up for 50 ms or more past a tick or the end of a rest, "as by
  Ctrl-Z", that wait starts again. So there's a whole 280 ms to call in after `fg`.
- **What it did:** "Otto called first.", and the piece is his, in two runs out of two. Only what was
  left of the old wait is given: Ctrl-Z at 20, 140 and 240 ms into a wait brought the next tick 261,
  141 and 40 ms after `fg`. A rest is the same, and ended 180 ms after `fg` and not 1.5 s.
- It takes the key itself. Stopped by `kill -TSTP` or `kill -STOP` at those three moments, the program
  waits the whole 280 ms, and with `kill -TSTP` the input above gets the right answer.

### For the owner to decide
README.md or NOTES.md names each of these already.
- **Lengths other than 4, 8 and 12 are refused.** The ticket says "up to 12", but `--pancakes 5` or
  `--pancakes 10` gets one line and status 2, to keep rule 3. It's the open question in NOTES.md.
- **A frozen terminal can cost you the piece, or the pancake.** With `--seed 1`, output was held at 3
  columns for 3 s, and Space then took 13 columns. Held for 25 s, the whole pancake was shared out
  unseen. Should the knife wait for the screen?

### What was tried
All of it was in the built program, on a pseudo-terminal.
- 64 whole games with random calls, skips and guesses: 16 seeds, including 0, -1 and both ends of the
  range, at each length, with a second game after each game of four. Half were without color. A
  separate model, fed from the screen, agreed with every table, best call, opening mark, notebook
  width and count, final score, winner and tally of guesses. Each seed dealt the same at every length.
- 24 runs of 100 s of random keys, bursts, pastes, broken UTF-8, resizes from 0 by 0 to 300 by 100,
  and stops by signal. Each reached the final scores with no panic, and quit cleanly.
- A call during a stall, a small window, Ctrl-S, a closed terminal, and the screens for pancake 12.
- About 30 odd command lines, such as a length that's empty, huge, repeated, or has a newline in it.
  Each refusal was one line on standard error, with status 2.

The half-millisecond gap in rule 6, which the owner has accepted, wasn't tried.
