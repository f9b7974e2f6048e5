# Neither Tractor Will Reverse

You meet your neighbor Thwaite in a lane that's one tractor wide, and asking outright would be
unforgivable. So you type remarks about loads, gates, the weather and old favors. He works out what
each implies about who is in more of a hurry, who can reverse more easily and who owes whom, and
answers just as sideways. When somebody backs up, the conversation is reprinted with what it meant:

        You: "Looks like rain."
           = I have no cab. I need to get home first. [hurry: 2 to you]

    Thwaite: "It's given you a lovely color, all that fresh air."
           = I don't care that you have no cab. [hurry: 2 to him]

That was a reassurance. Twice in a meeting, each of you can kindly explain away the excuse that the
other has just made, and take back its points. So when he says "Hark at them. You'd think lambs
could tell the time", tell him that his lambs can wait.

If you make his case by accident, say "I take that back" straight after. Once in a meeting, that
returns the points that your latest remark cost, and doesn't use up one of your eight:

        You: "I take that back."
           = I wish I hadn't said that. [hurry: 2 to you]

    Thwaite: "I never caught it, over the engine."
           = I heard every word.

The hint is then fresh again, for either of you. His answer to it stands, and you can still reassure
him about that. A favor that you brought up stays spent, since it can be called in only once.

A game is a year of four meetings, and you have an appointment to keep after three of them. Favors,
grudges and fibs carry over.

## Running it

    stet build
    tmp/main             # a new year
    tmp/main --seed 1    # the same year every time, and the one quoted above

Type one remark to a line, in plain English. `look`, `favors`, `help` and `quit` are commands,
and so are "Favors?" and "QUIT!", but a line with more words, such as "Any favors?", is a remark.
Look at both tractors before you speak, since a careless remark makes his case for him.

## How he reads you

He goes by words and a few simple rules, so he won't always be right. A line counts when it's said,
even if he mishears it and it ends the meeting or spends a favor.

- **A demand** is only an order ("Back up"), a question that asks him to move ("Won't you
  reverse?"), or saying that you want him to or that he must.
- **An offer** is only saying that you will give way ("I'll back up", "After you"), or asking
  whether you shall.
- **A doubtful line is neither.** Nor is denying that you're asking, saying how well either of you
  reverses, quoting somebody else, or an offer with strings attached. Such a line is read for its
  topic like any other, and with none it's small talk, which costs nothing. So a demand in unusual
  words can go unheard. A bare "Reverse" or "Move" between commas is an order, unless he can tell
  that you're quoting it, naming the gear or a place ("Back up the lane, there's a gate"), listing
  what you can't do, or scoffing ("Reverse, in this mud!").
- **A favor** is called in only if you name it ("How's that ram?"), or speak of owing, lending, a
  debt, a favor or a good turn without denying it. He knows the commoner other senses of a name,
  such as "Mind the ditch", but not all of them.
- **A reassurance** has to name the trouble in his latest excuse: his load, the cab, his tie or
  appointment or the time, his gate, the hill, or weather that would raise the same excuse. It also
  has to say one of these, contracted or not, without denying it: "never mind", "don't worry",
  "don't you worry", "wouldn't worry", "shouldn't worry", "needn't worry", "no need to worry", "not
  to worry", "can wait" (but not "I can wait"), "will keep", "will be fine", "will be all right",
  "is nothing" or "are nothing". If it comes early or late, names the wrong trouble or is your third,
  it's an ordinary remark, which may make his case. If it names nothing, it's small talk. "You can
  wait" names his time, so unless it answers his hurry it says that he has time to spare.
- **Taking back a slip** needs a line that's only "I take that back" or "I take it back", with any
  capitals and closing marks. Small talk and commands don't lose you the chance, but silence does,
  and so does the end of the meeting. With nothing to take back, it's small talk.
- **The weather** is any weather word that he knows, in any ordinary form, or the name of a season.

These are the limit of his reading. He's known to mishear them, and others like them:

| You say | He hears |
|-|-|
| "Reverse! Me? Never." | a demand |
| "I'll shift the load", "You win?" | an offer |
| "The vet is due for my calves" | the calving, called in |
| "I'd have all day but for the vet" | that you have time to spare |
| "I'm in no hurry, but for you I'll make an exception" | that you're in a hurry |
| "You can see it's a long way back" | that his gate is far |
| "How far is the gate?" | that yours is |
| "Your lambs will keep shouting", "The hill is nothing but trouble" | a reassurance, after that excuse |
| "Don't worry, it's not going to rain" | that you're enjoying the day |

## What's proved, and what's only tested

The proofs are about meanings. Getting from your words to a topic, and from a meaning to his words
or a translation, is only tested.

| Proved | Only tested |
|-|-|
| No line of Thwaite's has the meaning of an outright demand, and each is one of the wordings of its own meaning. | That no wording is a request. Every sentence has to be a plain statement with no word of wanting or moving, or be on a list that somebody has read. |
| His hints, reassurances and favors never help you, and he's never given one to put into words that would. | That each wording fits its translation. [The phrasebook](src/golden/phrasebook.txt) has every pair, and a change to either fails until it's copied there. |
| His hints are true of the lane, and a false one of yours never counts for you. What he reads into your talk of the weather, a load, the hill or a cab is true of the lane too. How well you reverse is only opinion, he takes your hurry on trust until he's wary, and weather can be a threat without being today's. | That the lane you're shown is that lane, and which hint or favor he picks. |
| Your line keeps the meaning that he gave it then, and no line is revised later. The hint he hears is about the farmer and the topic of your remark. | Finding that farmer and topic in your words. That every line is reprinted above its translation, and that each translation names the right farmer, reason, load and favor. All of those are tried. |
| His reckoning is exactly the sum of the lines' meanings. A hint is worth 1 to 3 points to the farmer that it helps, and counts once in a meeting unless you take it back. A fib or a spent favor costs you 1. | Which hints are excuses, and that the printed scores add up. Only some hints' and favors' exact worth is tested. |
| A reassurance takes back just the points, on the same question, of the other farmer's excuse in the last line that wasn't small talk, a slip being taken back or his reply to that. No excuse is answered twice, and neither of you answers more than two in a meeting. While you have one left, your line is one just when it's recognized as making light of that excuse's trouble. Otherwise he hears its ordinary remark. | Recognizing the kind words, the trouble and whose it is, and that a named favor comes first. |
| With time and a reassurance left, he always answers an excuse of yours that was worth 2 or more and left you ahead, and never one that didn't leave you ahead. | That he answers one worth 1 only if he would otherwise back up. |
| A line that's recognized as taking something back does so just when your latest remark cost you points and you've taken back none in this meeting. Otherwise it's small talk. It returns just those points, on the same question, and never uses up a remark or ends the meeting. That remark's hint is fresh again, no other is, and you can reassure him about just what you could before. | Recognizing the line, and what's printed for it. |
| No favor is called in twice, by either farmer, in a whole run of the game. One is spent just when a line has called it in, and your line calls one in only if it's heard as a remark about that favor. | That a line is heard so only if it brings a favor up. |
| What either farmer's tally says he's owed is what the other's says he owes. A favor never changes hands, and only an offer made while level or ahead earns a new one. | That the printed tallies and lists match the favors in the printed conversations. |
| A remark that's recognized as being about the weather is always taken as a hint, a repeat of one that has counted, or a reassurance. | Recognizing it. That goes by a list of words, so an unusual phrase can pass as small talk. |
| Somebody backs up by your eighth remark, not counting small talk or taking back a slip. Unless you offered or asked outright, it's never the one who was ahead in his reckoning. | That you're taken to have offered or asked only if you plainly did, and that careful play usually wins. |
| You back up if you're still 5 behind after any remark but small talk or taking back a slip, and otherwise only if you offered, asked, or ran out of time without being ahead. He never sits on while 5 behind. With time left, he never gives way while a hint of his that hasn't come up yet would leave him less than 5 behind, or while he could reassure you. His hints are all the true ones that help him, but for saying that you're idle or enjoying the day, or that he's clumsy. | Which of those hints he drops, and when he's willing to spend a favor instead. |
| A demand loses the meeting, and starts you 2 behind in each later one. He's wary just when he has believed in your hurry on a day when you had no errand. | That a year has four meetings and one free day, and what you're told of the outcome. |
| A line that's recognized as asking for the list, the scene or the help never becomes part of the conversation, which is where favors, points and time are spent. | Recognizing it, whatever its capitals and closing marks, and that the conversation goes on just as if you hadn't asked. |

The proofs don't rule out a crash. A few things are checked as the game runs, and would stop it: the
two gates are at different distances, nobody speaks once a meeting has ended, a meeting is settled
only when it has ended, no deed is done twice, only an excuse is answered, and no demand, offer,
silence or taking back is also read as a reassurance.

## The code

A line goes through `remarks` (its topic), `mind` (what it implies), `tactics` (what he'll mean in
return) and `voice` (how he puts it). `meeting` keeps the transcript that `translation` reprints,
`year` holds the ledger and joins the meetings up, and `session` does all the reading and printing.
`remarks` leaves demands and offers to `bluntness`, favors to `reminders`, and phrases such as "never
mind" to `kindness`. `commands` spots the lines that aren't meant for Thwaite.
