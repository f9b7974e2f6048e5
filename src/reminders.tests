// Tries lines on a ledger that has every favor open, so that any word that could spend one does.
import ./favors { Deed, Favor, Ledger }
import ./lane { Side }
import ./remarks
import ./samples

fn called_in(line: Str) -> Favor? {
  var ledger = Ledger.new()
  for deed in Deed.all {
    ledger.record(Favor { deed, by: if deed is :baler { :neighbor } else { :player } })
  }

  if remarks.read(line, samples.july, ledger).remark is :favor(favor) { favor } else { none }
}

fn spending(said: [Str]) -> List<Str> { said.filter(line => called_in(line) is not none) }

const debts = [
  "owe _ anything", "owe _ a favor", "lend _ a thing", "do _ any favours", "do _ a good turn",
]

test "speaking of a debt calls in a favor of whoever is owed" {
  frame = each("_.", "Don't forget _.", "No doubt _.", "It's no secret, _.", "_, if I'm not wrong.")
  (words, by) = each(
    ("you owe me", Side.player),
    ("I lent you something", Side.player),
    ("I'm always lending you things", Side.player),
    ("I did you a favour", Side.player),
    ("you're in my debt", Side.player),
    ("you never returned that favor", Side.player),
    ("I don't owe you, you owe me", Side.player),
    ("I owe you", Side.neighbor),
    ("you did me a good turn", Side.neighbor),
    ("it was good of you to lend me it", Side.neighbor),
  )
  expect called_in(frame.replace("_", words))?.by == by
}

// How one farmer is spoken of.
table Person | side: Side | i: Str | am: Str  | have: Str | me: Str | my: Str {
  speaker    | :player    | "I"    | "I'm"    | "I've"    | "me"    | "my"
  listener   | :neighbor  | "you"  | "you're" | "you've"  | "you"   | "your"
}

test "a debt is read the same way round, whichever of us owes it" {
  (debtor, lender) = each((Person.speaker, Person.listener), (Person.listener, Person.speaker))
  adverb = each("", "certainly", "still", "once", "no doubt")
  said = [
    "{debtor.i} {adverb} owe {lender.me}.",
    "{debtor.i} {adverb} do owe {lender.me} a favor.",
    "{debtor.i} must {adverb} owe something.",
    "{debtor.have} {adverb} owed {lender.me} for years.",
    "{debtor.am} {adverb} indebted to {lender.me}.",
    "{debtor.am} {adverb} in debt to {lender.me}.",
    "{debtor.am} {adverb} in {lender.my} debt.",
    "{debtor.i} should {adverb} return the favor.",
    "{lender.am} {adverb} owed a favor.",
    "I'm {adverb} sure {debtor.i} owed a favor.",
    "{lender.i} {adverb} lent {debtor.me} something.",
    "{lender.have} {adverb} lent {debtor.me} plenty.",
    "{lender.i} {adverb} did {debtor.me} a good turn.",
    "{lender.have} {adverb} done {debtor.me} a favor.",
    "{lender.i} know {debtor.i} {adverb} owe {lender.me}.",
    "{debtor.i} know {lender.i} {adverb} lent {debtor.me} it.",
    "There's {adverb} {debtor.my} debt to {lender.me}.",
    "I {adverb} remember {debtor.my} debt.",
    "{lender.i} {adverb} did {debtor.me} a favor, it wasn't a debt.",
  ]

  expect said.filter(line => called_in(line)?.by != lender.side) == []
}

expect called_in(each("Thanks for the favor.", "We owe you.", "Owe you one."))?.by == :neighbor

test "if the line doesn't say who is owed, I am" {
  line = each(
    "Do me a favor.",
    "Could you do me a favor?",
    "I think a favor is owed.",
    "I remember a debt.",
    "I expect a favor in return.",
    "I want that favor returned.",
  )
  expect called_in(line)?.by == :player
}

expect called_in("Don't you owe me a favor?")?.by == :player

test "a debt that's denied calls in nothing" {
  denial = each("don't", "didn't", "never", "do not", "wouldn't", "no longer")
  (subject, object) = each(("I", "you"), ("You", "me"))
  frame = each("_.", "Don't forget _.", "As for favors, _.")
  line = "{subject} {denial} {each(debts).replace("_", object)}"
  expect called_in(frame.replace("_", line)) is none
}

test "however it's denied" {
  said = [
    "You owe me nothing.",
    "I owe you nowt.",
    "I owe you no favors.",
    "I doubt I owe you.",
    "Nobody owes anybody.",
    "I'm not in your debt.",
    "There's no debt between us.",
    "I wouldn't say you owe me.",
    "Neither of us owes the other.",
    "Owe you? I owe you nothing.",
    "It wasn't a favor.",
    "There's nothing you owe me.",
    "I don't remember owing you.",
  ]

  expect spending(said) == []
}

test "a word that only looks like a debt or a favor calls in nothing" {
  word = each(
    "favorite",
    "favourites",
    "favorable",
    "remember",
    "remembered",
    "good turnout",
    "ditchwater",
    "fire",
    "meadow",
    "married",
    "tow",
    "April",
    "July",
    "September",
    "December",
    "last time",
    "reversed",
    "backed up",
    "in favor",
    "in your favour",
    "owing to",
    "for Lent",
    "lend a hand",
  )
  expect spending([word, "Well, {word}, my father always thought.", "I saw {word} there."]) == []
}

test "nor does everyday talk that has a favor's word in it" {
  said = [
    "Don't make me ram you.",
    "April showers.",
    "Cold for July.",
    "It rained last time.",
    "I can't remember a wetter April.",
    "I'd rather be home by the fire.",
    "You have sheep in tow.",
    "How long have you been married?",
    "The drains backed up.",
    "I reversed into a wall once.",
    "You backed up last time.",
  ]

  expect spending(said) == []
}

test "naming a favor calls in that one" {
  deed = each(Deed.all)
  line = each("Remember _?", "You owe me for _.", "I wouldn't dream of mentioning _.")
  expect called_in(line.replace("_", deed.title))?.deed == deed
}

test "and so does a reminder of it" {
  (line, deed) = each(
    ("Remember the fire?", Deed.chimney),
    ("I put out your fire.", Deed.chimney),
    ("How's the meadow?", Deed.wedding),
    ("How's that calf?", Deed.calving),
    ("That was quite a tow.", Deed.ditch),
    ("I backed up last time.", Deed.april_reversal),
    ("Remember last time?", Deed.april_reversal),
    ("Remember July?", Deed.july_reversal),
    ("You owe me for September.", Deed.september_reversal),
    ("I reversed in December.", Deed.december_reversal),
  )
  expect called_in(line)?.deed == deed
}

test "what might happen in a ditch isn't the tow out of it" {
  frame =
    each("Mind _.", "Watch out for _.", "I'll end up in _.", "You'd be in _.", "I might hit _.")
  expect spending([frame.replace("_", each("the ditch", "that ditch", "the ditches"))]) == []
}

test "a month, last time or a reversal of mine is no favor if it's about something else" {
  recalling = each("Remember", "I can't forget", "What about", "Do you recall")
  month = each("April", "July", "September", "December")
  said: List<Text> = [
    "{recalling} {month} showers?",
    "{recalling} {month} market?",
    "{recalling} last time it snowed?",
    "I reversed over a cat last {month}.",
    "I backed up my computer.",
    "I reversed here into a wall.",
    "I gave way to temptation.",
  ]

  expect said.filter(line => called_in(line) is not none) == []
}

test "nor is a favor's word in another sense" {
  said = [
    "My calves ache.",
    "I've cramp in my calf.",
    "You should ditch that trailer.",
    "I must get home to light the fire.",
    "I could ram it.",
  ]

  expect spending(said) == []
}

test "a reversal is called in wherever and whenever I say it was" {
  line = each(
    "I backed up _ in the rain.",
    "I backed up for you _.",
    "I gave way to you _.",
    "I backed up all the way to the orchard _.",
    "I reversed in this lane _.",
    "You owe me for backing up _.",
  )
  (when, deed) = each(("in July", Deed.july_reversal), ("last time", Deed.april_reversal))
  expect called_in(line.replace("_", when))?.deed == deed
}

expect called_in("You owe me for backing up.")?.deed == :april_reversal

test "naming a favor that was never done doesn't spend another in its place" {
  missing = each(Deed.all)
  var ledger = Ledger.new()
  for at, deed in Deed.all {
    if deed != missing { ledger.record(Favor { deed, by: Side.all[at % 2] }) }
  }

  line = each("You owe me for _.", "I owe you for _.", "Remember _? That was a favor.")
  expect remarks.read(line.replace("_", missing.title), samples.july, ledger).remark
    is not :favor(_)
}
