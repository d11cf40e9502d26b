# Notes

## Open questions
- SPEC.md says that computer diners call "from their own fixed tastes and the pancake remaining". I
  count how hungry a diner is as part of their fixed tastes, and let them see how many diners still
  have to share what remains. Is that too much?
- SPEC.md doesn't say when the priority rotates. Here it moves on one seat with each pancake, and
  not after each tie, so that it can't change while the knife is moving.

## Rules that must always hold
1. Every cell of a pancake goes to exactly one diner, and every diner gets exactly one piece.
2. If I call first, I get just what's behind the blade, and I'm out of the round. Nobody is handed
   a piece they didn't call for while there's still pancake ahead and someone to share it with.
3. Calls on the same tick go by the order on the screen, and everyone leads that order equally often.
4. My rivals never see my tastes, and their own don't change during a game.
5. The table is honest: the pieces add up to the whole pancake for every diner, and each diner
   scores what their own piece is worth to them.
6. The knife moves one column a tick until someone calls, so every pancake comes to an end.
