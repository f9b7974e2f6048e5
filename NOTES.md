# Notes

## Open questions
- Should taking back a slip make a favor fresh again? The ticket says that whatever the slip brought
  up is, but SPEC.md and rule 3 say that a favor is called in only once. So the points come back and
  the favor stays spent. That lets the player be rid of a debt by naming it and taking it back, for
  the price of a remark and his answer.

## Rules that must always hold
1. The neighbor never asks me outright to move.
2. The translation under a line is what he acted on when it was said, never something worked out
   afterward, and every line has one.
3. An old favor can be called in only once, by either of us, all year.
4. His tally of favors and mine agree.
5. Whatever he recognizes as weather is a hint or a reassurance, never small talk.
6. Somebody backs up in the end, and it's never the one who had the better of the argument, unless
   they offered to or asked outright.
7. I'm taken to have asked or offered only if I plainly did, within README.md's limits of his reading.
8. No line of mine calls in a favor without bringing one up, within the same limits.
9. His hints are true of the lane, though a reassurance is only opinion. Nothing that he says ever
   helps me.
10. Asking for the list, the scene or the help never spends a favor, scores a point or takes time.
11. With time left, he never gives way while a hint or a reassurance would leave him less than 5
    behind.
12. A reassurance takes back just what the excuse before it gave. No excuse is answered twice, and
    neither of us answers more than two in a meeting.
13. Taking back a slip returns just the points that it cost, once in a meeting at most.
14. Taking back a slip never uses up a remark or ends a meeting.

## Other rules
- Nothing is saved between runs, and the player can leave after any of the year's meetings.
- A line makes one remark. If it has several topics, he hears the first of: a demand, an offer, a
  named favor, the weather, a gate, the hill or a cab, a load, the time, reversing, favors in general.
- Denying that I'm asking him to reverse is heard as "You're good at reversing." So is denying that
  he has to.
- "You're in my way" and "I need to get past" aren't demands, but "Can I get past?" is.
- Blunt words are a quotation if somebody else is named as saying them, before or after, or if
  they're in quotation marks with more around them than "I said". "I give up" in a question only
  gives up guessing.
- An offer has strings if it comes with a condition, a price or a later date, in its own sentence or
  as the whole of the next. "But you owe me" isn't one.
- A line with no topic that he knows is small talk. It costs no time, and he makes no point in reply.
  `...` or `wait` is a silence, which does cost time and is reprinted as typed. A blank line is
  ignored.
- A line that's only `look`, `favors`, `favours`, `help`, `quit` or `wait` is that command or a
  silence, whatever its capitals and whatever run of `.`, `?`, `!`, `…` and spaces ends it. A lone
  `?` is `help`.
- A hint is worth 1 to 3 points, and counts once in a meeting, whichever farmer drops it, unless it
  was a slip that has been taken back.
- The weather helps whoever it would trouble, and most when it's today's weather. Praising the day
  always says that the player has time to spare.
- A negative turns around praise of the day, a distance, a hurry or a knack for reversing, but "Isn't
  it?" doesn't. Bad weather is a threat even if it's denied.
- A denied hurry is a hurry if its sentence goes straight on "but for" or "if it weren't for".
- Praise or blame of something else isn't about the weather just because it ends in "today". A line
  that compares the gates is about the first one named.
- Praise, a comma, and then only the day or the weather is praise of the day.
- Where a line doesn't say whose gate it is, one that's called far is the player's, and any other is
  his. "That" points at his.
- Naming a load only draws his eye to it, so "Your lambs can wait" helps him if they haven't come up.
- A line that says whose trailer is empty is about that farmer's load. Otherwise "empty" means
  whoever has the dog.
- An ordinary form of a weather word counts as that word. Naming a season, even winter, is a remark
  on today's weather, unless the same clause names some weather or praises the day.
- Naming a favor calls it in, even one that the player owes or denies. It stays spent whoever backs
  up, and even if the remark is taken back. A month alone doesn't name a reversal, but "Remember
  April?" or "I backed up last time" does.
- Speaking of any debt, even "Can you lend me a rope?", calls in a favor of whoever the line says is
  owed, and the player's if it doesn't say. If it names a favor that was never done, it calls in
  none.
- A spent favor, or a claim that he doesn't believe, costs the player a point.
- He knows where the gates are, and whether he's busy (a tie) or not (slippers). He believes in the
  player's hurry until they plead it on the free day, and never after that meeting. But he never
  corrects a mistake that suits him.
- An excuse is a hint about the farmer that it helps: his load, his lack of a cab, his hurry, his far
  gate, his hill, bad light, or being no good at reversing. Nothing else can be answered.
- A reassurance has to be the very next remark after the other farmer's excuse. Small talk,
  commands and taking back a slip don't lose the chance, but silence does. The player's uses one of
  the eight remarks, and Thwaite answers it as he would a hint on that question. The excuse has
  still come up, so it can't count again, and a bluff still makes him wary.
- A line reassures him if it has kind words that it doesn't deny, and its topic apart from those words
  is the excuse's trouble: his load (whatever is wrong with it), the cab, his tie or appointment or
  the time, his gate, the hill, or weather that would raise the same excuse. A demand, an offer or a
  named favor comes first.
- In such a line the thing is his, unless it's "my", "of mine", "behind me", something that "I have"
  or "I'm in", the orchard or the player's load by name. "This" points at the player's too, but for
  the hill. The weather is nobody's.
- Kind words that name nothing he knows are small talk, though "It'll be fine today" is weather. "I
  can wait" isn't kind words, and says that the player has time to spare. Any other line that answers
  nothing is read for its topic as usual.
- "You can wait" is about his time. Straight after his hurry it reassures him, and otherwise it says
  that he has time to spare. "The vet can wait" doesn't say whose vet, so it reassures him too.
- A slip is a remark of the player's that cost points: a hint that helps Thwaite, a claim that he
  doesn't believe, a favor that the player owes, or a spent one. A repeat costs nothing, and a grudge
  isn't a remark.
- A line that's only "I take that back" or "I take it back", with any capitals and closing marks that
  a command may have, takes back the player's latest remark if it was a slip. Small talk and commands
  don't lose the chance, but silence and the end of the meeting do. With nothing to take back, or for
  a second time in a meeting, the line is small talk.
- The slip's points come back on the same question, and either farmer can drop its hint afresh. It's
  still one of the eight remarks, and Thwaite's answer to it stands. He makes no point in reply to
  its being taken back, and the meeting goes on even if the player is still 5 behind.
- With time left and a reassurance in hand, Thwaite answers an excuse that has just counted if it was
  worth 2 or more and leaves the player ahead, or if he would otherwise back up.
- The player backs up if still 5 behind after a remark. If the answer that Thwaite prefers would
  leave him 5 behind, he drops the hint that he likes best of those that wouldn't, and with none he
  backs up. So he does if he's behind with no answer that he's willing to give. After eight remarks
  whoever is behind backs up, and in a tie it's the player.
- Offering to back up while level or ahead earns a favor. No other reversal does.
- An outright demand loses the meeting, and the player starts each later one that year 2 behind.
- Leaving in the middle of a meeting, by `quit` or the end of input, still prints its translation.
- Between meetings, any line but `quit` goes on to the next.
