# Notes

## Open questions
- The spec doesn't say whether the game ends with the first reversal. A favor that can be spent only
  once matters more if there's a next time, so a game is a year of four meetings. The player can
  leave after any of them, and nothing is saved between runs.
- It doesn't say what follows if the player does ask outright. Here the player loses that meeting,
  and the neighbor holds it against them for the rest of the year.

## Rules that must always hold
1. The neighbor never asks me outright to move.
2. The translation under a line is what he acted on when it was said, never something worked out
   afterward, and every line has one.
3. An old favor can be called in only once, by either of us, all year.
4. His tally of favors and mine agree.
5. Whatever I say about the weather, he hears a hint in it.
6. Somebody backs up in the end, and it's never the one who had the better of the argument, unless
   they offered to or asked outright.

## Other rules
- A line makes one remark. If it has several topics, he hears the first of: a demand, an offer, a
  named favor, the weather, a gate, the hill or a cab, a load, the time, reversing, favors in general.
- A line with no topic that he knows is small talk. It costs no time, and he makes no point in reply.
  `...` or `wait` is a silence, which does cost time. A blank line is ignored.
- A hint is worth 1 to 3 points, and counts once in a meeting, whichever farmer drops it.
- The weather helps whoever it would trouble, and most when it's today's weather. Praising the day
  always says that the player has time to spare.
- Mentioning a favor calls it in, even one that the player owes. It stays spent whoever backs up.
- A spent favor, or a claim that he doesn't believe, costs the player a point.
- He knows where the gates are, and whether he's busy (a tie) or not (slippers). He believes in the
  player's hurry until they plead it on the free day, and never after that meeting.
- The player backs up if still 5 behind after a remark. He backs up if his answer would leave him 5
  behind, or if he's behind with no answer that he's willing to give. After eight remarks whoever is
  behind backs up, and in a tie it's the player.
- Offering to back up while level or ahead earns a favor. No other reversal does.
- After an outright demand, the player starts each later meeting 2 behind.
- Leaving in the middle of a meeting, by `quit` or the end of input, still prints its translation.
- Between meetings, any line but `quit` goes on to the next.
