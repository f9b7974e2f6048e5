# Reviews

## 2027-01-07, at 26c7c79

I played about 500 hand-written lines through the built game: near-demands, offers, debts, gates,
hurry, kind words after seven kinds of excuse, and taking back slips. I checked the reprints of 3,000
random years (12,000 meetings, 2,233 slips taken back) for the sums, the eight remarks, slips,
reassurances, favors called in twice and the tallies. I also tried CR LF, control characters, the
edges of `--seed`, closed input, a 100 MB line (19 s) and piping the game into itself.

Nothing crashed, and the scoring and the favors always added up. The bugs are all in how he reads a
line. Each input is the first remark unless it says otherwise.

### Bugs, worst first

**1. An offer with strings attached gives the lane away.** With `--seed 1`, any of these:
- "Lend me the baler and I'll back up."
- "I'll back up, but not today."
- "I'll back up, at a price."
- "I'll back up, but it'll cost you."
- "I'll back up, next Tuesday."

None should be an offer. README.md says that an offer with strings isn't one, and NOTES.md that
strings are a condition, a price or a later date. Each is translated "I'll back up.", the meeting
ends, the vet is missed, and it can't be taken back. "I'll back up if you lend me the baler.",
"I'll back up, for a price." and "I'll back up, tomorrow." are rightly not offers.

**2. Asking him about his time is heard as being about mine.** The help says "Or ask if he's in no
rush." With `--seed 2` he's in slippers, and "In no rush, are you?" should be 2 to me, as "Are you
in no rush?" is. It's translated "I have nothing better to do than reverse. [hurry: 2 to him]". So
are "Got all day, have you?" and "In no rush, Thwaite?"

The other way round, it can cost the rest of the year. With `--seed 3` I have nowhere to be, and
"In a hurry, are you?" is translated "I have somewhere to be." After the meeting I'm told "He won't
believe in your hurry again", though I never claimed one. Go on with "After you.", Enter and "I
mustn't be late.", and July's real appointment is taken for a fib.

**3. Saying that no gate is near is heard as saying that one is.** With `--seed 1` my gate is 600
yards back. Any of these:
- "There's no gate behind me for miles."
- "I haven't passed a gate for miles."
- "My gate is nowhere near."
- "My nearest gate is 600 yards back."

Each says that my gate is far, so it should be 1 to me, as "There's no gate near me." is. Each is
translated "There's a gate right behind me. I could be in it by now. [reversing: 2 to him]".

**4. A true comparison of the gates is punished as a lie.** With `--seed 1` his gate is 300 yards
back and mine is 600. "Your gate is nearer than mine." is true, and NOTES.md says that he knows where
the gates are, so it shouldn't cost a point. It's translated "I hope you're fool enough to believe
this: There's a gate right behind you. [reversing: 1 to him]". So is "Your gate isn't as far as
mine.", while "My gate is further than yours." is 1 to me.

**5. A doubled space stops a slip from being taken back.** With `--seed 1`, say "Lovely day." and
then `I  take that back.`, with two spaces after the "I". It should return the 2 points, since the
line has only those words, and "Your lambs can  wait." still reassures him. It's small talk, and the
reprint closes the gap, so it shows "I take that back." above "I am making a noise." Typing it again
works.

### For the owner to decide

README.md or NOTES.md allows each of these, but a player could be hurt by it.

- **A debt can be wiped out by naming it and taking it back.** With `--seed 1`, "How's the chimney?"
  and "I take that back." return the 3 points, and the chimney leaves the list of what I owe for the
  year. Naming it again is raking it up. The ticket says that whatever a slip brought up is fresh
  again, for either of us. This is the open question in NOTES.md.
- **The costliest mishearings can't be taken back,** though the ticket gives mishearing as a reason
  for taking things back. With `--seed 1`, "Reverse, I'm afraid, is beyond me." and "Back up the
  road, the vet is waiting." are demands, which lose the meeting and leave a grudge all year. "I'll
  back up? Never." is an offer. "The vet is due for my calves" spends my best favor, and since it
  gained points it isn't a slip. Every line in README.md's table is still misheard as it says.
- **Putting my own trouble first spoils a reassurance.** With `--seed 7`, after two silences he
  pleads his hurry. "You can wait, I'm late." reassures him, but "I'm late, but you can wait." pleads
  my own hurry, which on that free day is a bluff. With `--seed 1`, after two silences, "My dog can't
  wait, but your lambs can wait." is about the dog, and the chance is lost.
- **"No you can wait", with no comma, makes his case.** With `--seed 2` it's translated "You have
  somewhere to be", 2 to him, where "No, you can wait" is 2 to me.
