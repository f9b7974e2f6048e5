# Reviews

## 2027-01-07, at 26c7c79

I played about 500 hand-written lines through the built game: near-demands, offers, debts, gates,
hurry, kind words after seven kinds of excuse, and taking back slips. I checked the reprints of 3,000
random years (12,000 meetings, 2,233 slips taken back) for the sums, the eight remarks, slips,
reassurances, favors called in twice and the tallies. I also tried CR LF, control characters, the
edges of `--seed`, closed input, a 100 MB line (19 s) and piping the game into itself.

Nothing crashed, and the scoring and the favors always added up. The bugs are all in how he reads a
line. Each input is the first remark unless it says otherwise.

### Bugs, worst first

**1. An offer with strings attached gives the lane away.** With `--seed 1`, any of these:
- "Lend me the baler and I'll back up."
- "I'll back up, but not today."
- "I'll back up, at a price."
- "I'll back up, but it'll cost you."
- "I'll back up, next Tuesday."

None should be an offer. README.md says that an offer with strings isn't one, and NOTES.md that
strings are a condition, a price or a later date. Each is translated "I'll back up.", the meeting
ends, the vet is missed, and it can't be taken back. "I'll back up if you lend me the baler.",
"I'll back up, for a price." and "I'll back up, tomorrow." are rightly not offers.

**2. Asking him about his time is heard as being about mine.** The help says "Or ask if he's in no
rush." With `--seed 2` he's in slippers, and "In no rush, are you?" should be 2 to me, as "Are you
in no rush?" is. It's translated "I have nothing better to do than reverse. [hurry: 2 to him]". So
are "Got all day, have you?" and "In no rush, Thwaite?"

The other way round, it can cost the rest of the year. With `--seed 3` I have nowhere to be, and
"In a hurry, are you?" is translated "I have somewhere to be." After the meeting I'm told "He won't
believe in your hurry again", though I never claimed one. Go on with "After you.", Enter and "I
mustn't be late.", and July's real appointment is taken for a fib.

**3. Saying that no gate is near is heard as saying that one is.** With `--seed 1` my gate is 600
yards back. Any of these:
- "There's no gate behind me for miles."
- "I haven't passed a gate for miles."
- "My gate is nowhere near."
- "My nearest gate is 600 yards back."

Each says that my gate is far, so it should be 1 to me, as "There's no gate near me." is. Each is
translated "There's a gate right behind me. I could be in it by now. [reversing: 2 to him]".

**4. A true comparison of the gates is punished as a lie.** With `--seed 1` his gate is 300 yards
back and mine is 600. "Your gate is nearer than mine." is true, and NOTES.md says that he knows where
the gates are, so it shouldn't cost a point. It's translated "I hope you're fool enough to believe
this: There's a gate right behind you. [reversing: 1 to him]". So is "Your gate isn't as far as
mine.", while "My gate is further than yours." is 1 to me.

**5. A doubled space stops a slip from being taken back.** With `--seed 1`, say "Lovely day." and
then `I  take that back.`, with two spaces after the "I". It should return the 2 points, since the
line has only those words, and "Your lambs can  wait." still reassures him. It's small talk, and the
reprint closes the gap, so it shows "I take that back." above "I am making a noise." Typing it again
works.

### For the owner to decide

README.md or NOTES.md allows each of these, but a player could be hurt by it.

- **A debt can be wiped out by naming it and taking it back.** With `--seed 1`, "How's the chimney?"
  and "I take that back." return the 3 points, and the chimney leaves the list of what I owe for the
  year. Naming it again is raking it up. The ticket says that whatever a slip brought up is fresh
  again, for either of us. This is the open question in NOTES.md.
- **The costliest mishearings can't be taken back,** though the ticket gives mishearing as a reason
  for taking things back. With `--seed 1`, "Reverse, I'm afraid, is beyond me." and "Back up the
  road, the vet is waiting." are demands, which lose the meeting and leave a grudge all year. "I'll
  back up? Never." is an offer. "The vet is due for my calves" spends my best favor, and since it
  gained points it isn't a slip. Every line in README.md's table is still misheard as it says.
- **Putting my own trouble first spoils a reassurance.** With `--seed 7`, after two silences he
  pleads his hurry. "You can wait, I'm late." reassures him, but "I'm late, but you can wait." pleads
  my own hurry, which on that free day is a bluff. With `--seed 1`, after two silences, "My dog can't
  wait, but your lambs can wait." is about the dog, and the chance is lost.
- **"No you can wait", with no comma, makes his case.** With `--seed 2` it's translated "You have
  somewhere to be", 2 to him, where "No, you can wait" is 2 to me.

## 2027-01-07, a second look, at 4afe664

I looked where the review above didn't, with about 500 more lines through the built game: reversals
recalled in later months, two favors in a line, the weather, loads, his clothes, a knack for
reversing, negatives and other apostrophes. I also said the scene's own sentences back to him for
every load and sky, answered 82 of his weather excuses in all four months, and tried a real terminal,
Ctrl-D, the prompt between meetings, a full disk and a folder as input.

Nothing crashed, and I saw no fault in the scenes, his replies or the year's ending. The bugs are
again in how he reads a line, and none is in the list above. Each input is the first remark with
`--seed 1` unless it says otherwise. "Give way" means "After you." and then Enter.

### Bugs, worst first

**1. The wrong reversal is called in, and spent.** Give way in April and in July. In September, "I
backed up last time." and "I backed up in the summer." should each call in July. Each is translated
"You owe me for backing up in April.", and "Remember April?" is then raking it up, 1 to him, though I
never mentioned April. (Two tests in src/reminders.tests expect April for "last time".)

It also lets me plead one reversal twice. Give way in April, say "Remember April?" in July, and give
way again. In September, "I backed up in the spring." names a spent favor, so it should cost 1. It
gains 3 as "You owe me for backing up in July.", and July leaves the list.

**2. Plainly recalling a reversal makes his case.** Give way in April, when my gate is 600 yards back.
In July, any of these:
- "I backed up 600 yards for you in April."
- "I backed up into the gateway for you in April."

Each names the favor, which NOTES.md puts before a gate, so it should be 3 to me, as "I backed up for
you in April." is. Each is translated "There's a gate right behind me. I could be in it by now.
[reversing: 2 to him]". "Didn't I back up in April?" is "I'm no good at reversing.", and "I backed up
all that way for you in April." is small talk.

**3. Praise or blame of something else is weather if it ends in "today".** NOTES.md says that it isn't.
"Nice to see you today.", "Lovely to see you this morning." and "You look fine today." should be small
talk, as "Nice to see you." is. Each is translated "I'm enjoying this. I have all day to reverse in.
[hurry: 2 to him]". The other way round, "My back is bad today." and "Prices were terrible today." are
"I have no cab. I need to get home first. [hurry: 2 to you]", and "Looks like rain." is then a repeat.

**4. Saying that he isn't going anywhere says that he's in a hurry.** With `--seed 2` he's in slippers.
"Not going anywhere?", "You're not going anywhere special, are you?" and "I see you're not wearing a
tie." should be 2 to me, as "You're not in a hurry." is, since NOTES.md says that a negative turns a
hurry around. Each is translated "You have somewhere to be. You're in more of a hurry. [hurry: 2 to
him]". So is "I'm not going anywhere.", which isn't about him at all.

**5. Insisting on my hurry says that I have none.** The vet is due, and each of these should be 2 to me:
- "I'm in a hurry if you don't mind."
- "I'm in a hurry or I wouldn't mention it."
- "I don't mind telling you I'm in a hurry."
- "I've never been in such a hurry."

None denies the hurry. Each is translated "I have nothing better to do than reverse. [hurry: 2 to
him]", while "I'm in a hurry, if you don't mind." is heard rightly.

**6. Remarks on reversing are heard as their opposites.** Each of these should be 1 to me, and is 1 to
him:
- "You'd have no trouble reversing." and "No one reverses better than you." are translated "You're no
  good at reversing." "Nobody reverses better than you." is heard rightly.
- "Well I reverse like a drunk." and "My clutch is going as well." are translated "I'm the better
  reverser, so it falls to me." Without "Well" or "as well", both are heard rightly.

**7. An apostrophe typed as `´`, `‘` or a backtick loses the negative.** "I don´t owe you anything."
should be small talk, as it is with `'` or `’`. It's translated "I owe you for the loan of the baler.
[debt: 2 to him]", and the baler is spent for the year. "I can´t sit here all day." is "I have nothing
better to do than reverse."

### For the owner to decide

README.md or NOTES.md allows each of these, but a player could be hurt by it.

- **Of two favors in a line, he may pick the one that I waved away.** "Never mind the ladder, how's
  that calf?" calls in the ladder, 2 to him, and so does "How's that calf? Thanks again for the
  ladder." Yet "Never mind the baler, what about the ram?" calls in the ram. No rule says which wins.
- **Remarks on the scene spend favors.** With `--seed 3`, "There's a ditch behind me." costs 3 for the
  tow, and "The meadow is flooded." costs 2 for the wedding.
- **The hill is lost if I say where it leads,** since a gate comes first. With `--seed 4`, "It's a
  steep hill behind me." is 3 to me, but "It's uphill to my gate." is 2 to him.
- **Regretting the sun is enjoying the day.** In the rain, "The sun's gone in.", "We could do with some
  sun." and "I doubt it'll stay dry today." are each 2 to him.
