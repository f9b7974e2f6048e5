# Neither Tractor Will Reverse

You meet your neighbor Thwaite in a lane that's one tractor wide, and asking outright would be
unforgivable. So you type remarks about loads, gates, the weather and old favors. He works out what
each implies about who is in more of a hurry, who can reverse more easily and who owes whom, and
answers just as sideways. When somebody backs up, the conversation is reprinted with what it meant:

        You: "Looks like rain."
           = I have no cab. I need to get home first. [hurry: 2 to you]

    Thwaite: "Hark at them. You'd think lambs could tell the time."
           = My lambs won't wait. I'm in more of a hurry. [hurry: 2 to him]

A game is a year of four meetings, and you have an appointment to keep after three of them. Favors,
grudges and fibs carry over.

## Running it

    stet build
    tmp/main             # a new year
    tmp/main --seed 1    # the same year every time, and the one quoted above

Type one remark to a line, in plain English. `look`, `favors`, `help` and `quit` are commands.
Look at both tractors before you speak, since a careless remark makes his case for him.

## How he reads you

He goes by words and a few simple rules, so he won't always be right.

- **A demand** is only an order ("Back up"), a question that asks him to move ("Won't you
  reverse?"), or saying that you want him to or that he must.
- **An offer** is only saying that you will give way ("I'll back up", "After you"), or asking
  whether you shall.
- **A doubtful line is neither.** Nor is denying that you're asking, saying how well either of you
  reverses, quoting somebody else, or an offer with strings attached. Such a line is read for its
  topic like any other, and with none it's small talk, which costs nothing. So a demand in unusual
  words can go unheard. A bare "Reverse" or "Move" between commas is an order, unless he can tell
  that you're quoting it or naming the gear.
- **A favor** is called in only if you name it ("How's that ram?"), or speak of owing, lending, a
  debt, a favor or a good turn without denying it. He knows few other senses of a name, so "Mind the
  ditch" names the tow out of it.
- **The weather** is any weather word that he knows, in any ordinary form, or the name of a season.

## What's proved, and what's only tested

The proofs are about meanings. Getting from your words to a topic, and from a meaning to his words
or a translation, is only tested.

| Proved | Only tested |
|-|-|
| No line of Thwaite's has the meaning of an outright demand. | None of his wordings reads as a request. Every one is tried. |
| Your line keeps the meaning that he gave it then, no line is revised later, and his reckoning is exactly the sum of the lines' meanings. | What each meaning is worth, and that the reprint has a translation under every line, with scores that add up. |
| Calling in a favor spends it, a spent one can't be called in, and no ledger operation makes it good again. | The same ledger is carried through the year, and a line calls in a favor only by bringing one up. |
| What either farmer's tally says he's owed is what the other's says he owes. | The printed tallies match the favors in the printed conversations. |
| A remark that's recognized as being about the weather is always taken as a hint, or as a repeat of one. | Recognizing it. That goes by a list of words, so an unusual phrase can pass as small talk. |
| Every remark but small talk uses up time, and somebody backs up when it runs out. Unless you offered or asked outright, it's never the one who was ahead in his reckoning. | That you're taken to have offered or asked only if you plainly did, that the time is eight remarks, how he picks a reply, and that careful play usually wins. |

## The code

A line goes through `remarks` (its topic), `mind` (what it implies), `tactics` (what he'll mean in
return) and `voice` (how he puts it). `meeting` keeps the transcript that `translation` reprints,
`year` joins the meetings up, and `session` does all the reading and printing. `remarks` leaves
demands and offers to `bluntness`, and favors to `reminders`.
