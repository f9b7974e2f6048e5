# Neither Tractor Will Reverse

You meet your neighbor Thwaite in a lane that's one tractor wide, and asking outright would be
unforgivable. So you type remarks about loads, gates, the weather and old favors. He works out what
each implies about who is in more of a hurry, who can reverse more easily and who owes whom, and
answers just as sideways. When somebody backs up, the conversation is reprinted with what it meant:

        You: "Looks like rain."
           = I have no cab. I need to get home first. [hurry: 2 to you]

    Thwaite: "It's given you a lovely color, all that fresh air."
           = I don't care that you have no cab. [hurry: 2 to him]

That was a reassurance. Twice in a meeting, each of you can kindly explain away the excuse that the
other has just made, and take back its points. So when he says "Hark at them. You'd think lambs
could tell the time", tell him that his lambs can wait.

If you make his case by accident, say "I take that back" straight after. Once in a meeting, that
returns the points that your latest remark cost, and doesn't use up one of your eight:

        You: "I take that back."
           = I wish I hadn't said that. [hurry: 2 to you]

    Thwaite: "I never caught it, over the engine."
           = I heard every word.

The hint is then fresh again, for either of you. His answer to it stands, and you can still reassure
him about that. A favor that you brought up stays spent, since it can be called in only once.

A game is a year of four meetings, and you have an appointment to keep after three of them. Favors,
grudges and fibs carry over.

## Running it

    stet build
    tmp/main             # a new year
    tmp/main --seed 1    # the same year every time, and the one quoted above

Type one remark to a line, in plain English. `look`, `favors`, `help` and `quit` are commands,
and so are "Favors?" and "QUIT!", but a line with more words, such as "Any favors?", is a remark.
Look at both tractors before you speak, since a careless remark makes his case for him.

## How he reads you

He goes by words and a few simple rules, so he won't always be right. A line counts when it's said,
even if he mishears it and it ends the meeting or spends a favor.

- **A demand** is only an order ("Back up"), a question that asks him to move ("Won't you
  reverse?"), or saying that you want him to or that he must.
- **An offer** is only saying that you will give way ("I'll back up", "After you"), or asking
  whether you shall.
- **A doubtful line is neither.** Nor is denying that you're asking, saying how well either of you
  reverses, quoting somebody else, or an offer with strings attached. Such a line is read for its
  topic like any other, and with none it's small talk, which costs nothing. So a demand in unusual
  words can go unheard. A bare "Reverse" or "Move" between commas is an order, unless he can tell
  that you're quoting it, naming the gear or a place ("Back up the lane, there's a gate"), listing
  what you can't do, or scoffing ("Reverse, in this mud!").
- **A favor** is called in only if you name it ("How's that ram?"), or speak of owing, lending, a
  debt, a favor or a good turn without denying it. He knows the commoner other senses of a name,
  such as "Mind the ditch", but not all of them.
- **A reassurance** has to name the trouble in his latest excuse: his load, the cab, his tie or
  appointment or the time, his gate, the hill, or weather that would raise the same excuse. It also
  has to say one of these, contracted or not, without denying it: "never mind", "don't worry",
  "don't you worry", "wouldn't worry", "shouldn't worry", "needn't worry", "no need to worry", "not
  to worry", "can wait" (but not "I can wait"), "will keep", "will be fine", "will be all right",
  "is nothing" or "are nothing". If it comes early or late, names the wrong trouble or is your third,
  it's an ordinary remark, which may make his case. If it names nothing, it's small talk. "You can
  wait" names his time, so unless it answers his hurry it says that he has time to spare.
- **Taking back a slip** needs a line that's only "I take that back" or "I take it back", with any
  capitals and closing marks. Small talk and commands don't lose you the chance, but silence does,
  and so does the end of the meeting. With nothing to take back, it's small talk.
- **The weather** is any weather word that he knows, in any ordinary form, or the name of a season.

These are the limit of his reading. He's known to mishear them, and others like them:

| You say | He hears |
|-|-|
| "Reverse! Me? Never." | a demand |
| "I'll shift the load", "You win?" | an offer |
| "The vet is due for my calves" | the calving, called in |
| "I'd have all day but for the vet" | that you have time to spare |
| "I'm in no hurry, but for you I'll make an exception" | that you're in a hurry |
| "You can see it's a long way back" | that his gate is far |
| "How far is the gate?" | that yours is |
| "Your lambs will keep shouting", "The hill is nothing but trouble" | a reassurance, after that excuse |
| "Don't worry, it's not going to rain" | that you're enjoying the day |

## What's proved, and what's only tested

The proofs start from what he hears in your line, and stop at what he means by his reply. So the
rules below hold even when he mishears you, and they don't say that he heard you right. In them, a
silence counts as a remark, but small talk and taking back a slip don't.

### Proved

**What he says**
- He never means an outright demand, and every line of his is one of the set wordings for what he
  means.
- Nothing that he says gains you a point.
- His hints are true of the lane. Here and below, a gate is near if it's under 100 yards back,
  weather can be a threat without being today's, and how well you reverse is only opinion.

**What he makes of your remarks**
- A line keeps the meaning that he gave it at the time.
- The hint that he draws is about the farmer and the topic that he heard. If you only mention the
  weather, a load, the hill or a cab, it's also true of the lane.
- A remark on the weather is never small talk. It's a hint, a repeat or a reassurance.
- A false hint never counts for you, except that he takes your hurry on trust. He stops trusting it
  just when he has believed it at an earlier meeting where you had no appointment.
- Asking for the list of favors, the scene or the help is never part of the conversation, so it
  costs no favor, point or time.

**The score**
- His reckoning is exactly the sum of the lines' points.
- A hint is worth 1 to 3 points, and counts once in a meeting unless you take it back.
- A claim that he doesn't believe, or raking up a spent favor, costs you 1.

**Reassurances**
- A reassurance takes back just the points that the other farmer's excuse gave, on the same question.
  It has to be the next remark after that excuse.
- No excuse is answered twice, and neither of you answers more than two in a meeting.
- While you have one left, your line reassures him just when he hears it make light of the trouble
  in that excuse. Otherwise he reads it like any other line.
- With time and a reassurance left, he always answers an excuse of yours that was worth 2 or more
  and left you ahead. He never answers one that didn't leave you ahead.

**Taking back a slip**
- It works just when your latest remark cost you points, the meeting is still going on, and you've
  taken back nothing else in it. During a meeting, any other try is small talk.
- It returns just those points, on the same question, and never uses up a remark or ends the meeting.
- The slip's hint is fresh again, and no other is. You can reassure him about just what you could
  before.

**Favors**
- No favor is called in twice in a game, by either of you.
- A favor is spent just when a line has called it in, even a line that you then take back. Your line
  calls one in only if he hears it as being about that favor.
- What either tally says is owed is what the other says is owing.
- A favor never changes hands, and only an offer made while you're level or ahead earns a new one.

**Who backs up**
- Somebody backs up by your eighth remark. Unless you offered or asked outright, it's never the one
  who's ahead.
- You back up just when you offer, ask outright, are still 5 or more behind after a remark, or run
  out of time without being ahead.
- Asking outright also starts you 2 behind in each later meeting.
- He never sits on while 5 or more behind.
- With time left, he never gives way while he could reassure you, or while an unused hint would leave
  him less than 5 behind. That means any true hint that helps him, except that you're idle, that
  you're enjoying the day, or that he's no good at reversing.

### Only tested

- **All of his reading of your words.** That's a line's topic, whose thing it's about, and whether
  it's a demand, an offer, a favor, kind words, taking something back or a command. It goes by lists
  of words, so an unusual phrase can be misheard, or pass as small talk.
- **That none of his wordings is a request.** Each sentence has to be a plain statement with no word
  of wanting or moving, or be on a list that somebody has read.
- **That each wording fits its translation.** [The phrasebook](src/golden/phrasebook.txt) has every
  pair, and a change to either fails a test until it's copied there.
- **Everything that's printed.** That's the scene, the scores, the tallies and lists of favors, the
  outcome, and that every line is reprinted above the right translation.
- **Which farmer each kind of hint helps,** and so which hints are excuses. The exact worth of a hint
  or a favor is tested only for some.
- **The rest of his choices.** That's which hint or favor he picks, when he's willing to spend a
  favor, and that he answers an excuse worth 1 only if he would otherwise back up.
- **The shape of a game.** A year has four meetings and one day with no appointment, play goes on
  after a command as if you hadn't typed it, and careful play usually wins.

### Checked as the game runs

The proofs don't rule out a crash. The game would stop if any of these failed:
- The two gates are at different distances.
- Nobody speaks once a meeting has ended, and a meeting is settled only when it has.
- The same favor is never done twice.
- Only an excuse is answered with a reassurance, and a demand, an offer, a silence or taking back a
  slip is never also read as one.

## The code

A line goes through `remarks` (its topic), `mind` (what it implies), `tactics` (what he'll mean in
return) and `voice` (how he puts it). `meeting` keeps the transcript that `translation` reprints,
`year` holds the ledger and joins the meetings up, and `session` does all the reading and printing.
`remarks` leaves demands and offers to `bluntness`, favors to `reminders`, and phrases such as "never
mind" to `kindness`. `commands` spots the lines that aren't meant for Thwaite.
