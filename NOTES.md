# Notes

## Open questions
- The spec doesn't say whether the game ends with the first reversal. A favor that can be spent only
  once matters more if there's a next time, so a game is a year of four meetings. The player can
  leave after any of them, and nothing is saved between runs.
- It doesn't say what follows if the player does ask outright. Here the player loses that meeting,
  and the neighbor holds it against them for the rest of the year.

## Rules that must always hold
1. The neighbor never asks me outright to move.
2. The translation under a line is what he acted on when it was said, never something worked out
   afterward, and every line has one.
3. An old favor can be called in only once, by either of us, all year.
4. His tally of favors and mine agree.
5. Whatever I say about the weather, he hears a hint in it.
6. Somebody backs up in the end, and it's never the one who had the better of the argument, unless
   they offered to or asked outright.
