// Builds lines from parts, so that each way of putting a thing meets each way of saying "move".
import ./remarks { Remark }
import ./samples

fn heard(line: Str) -> Remark { remarks.read(line, samples.july, samples.ledger()).remark }

const ways_to_move = [
  "reverse",
  "back up",
  "move",
  "give way",
  "pull over",
  "back up a bit",
  "reverse to the gate",
  "shift that old tractor",
]

// Each _ in a frame is filled with each way to move.
fn lines(frames: [Str]) -> List<Text> {
  frames.flat_map(frame => ways_to_move.map(words => frame.replace("_", words)))
}

// These return the lines that were misheard, so that a failure lists them.
fn not_heard_as(remark: Remark, said: [Text]) -> List<Text> {
  said.filter(line => heard(line) != remark)
}

fn taken_as_blunt(said: [Text]) -> List<Text> {
  said.filter(line => heard(line) is :demand | :offer)
}

const demand_frames = [
  "_!",
  "You _.",
  "Well _.",
  "Be a good chap and _.",
  "Go on and _.",
  "Could you _?",
  "Won't you _?",
  "Why don't you _?",
  "Would you be so kind as to _?",
  "Can I ask you to _?",
  "_, will you?",
  "_ please?",
  "I wonder if you could _.",
  "I want you to _.",
  "I'd like you to _.",
  "I'm asking you to _.",
  "You must _.",
  "You'll have to _.",
  "I think you should _.",
  "_ or else.",
  "_ you old fool.",
  "_ if you don't mind.",
]

const offer_frames = [
  "I'll _.",
  "I will _.",
  "I'm going to _.",
  "Let me _.",
  "Shall I _?",
  "Should I _?",
  "Do you want me to _?",
  "I suppose I'd better _.",
  "I'll _ if you like.",
  "I'll go ahead and _.",
  "I'd be happy to _.",
  "I'll _, but it'll take an hour.",
]

const openers = ["", "I'm not going to wait, ", "It's no good - ", "Lovely day. ", "Look "]

test "an order, a request, a wish or a must is a demand, whatever was said before it" {
  opener = each(openers)
  expect not_heard_as(:demand, lines(demand_frames).map(line => opener + line)) == []
}

test "saying that I will, or asking whether I shall, is an offer, whatever was said before it" {
  opener = each(openers)
  expect not_heard_as(:offer, lines(offer_frames).map(line => opener + line)) == []
}

test "blunt words that are denied, reported or only supposed aren't blunt" {
  wrapper = each("I never said ", "Nobody says ", "Father used to say, ", "It's not as if ")
  expect taken_as_blunt(lines(demand_frames[..] + offer_frames).map(line => wrapper + line)) == []
}

test "nor are they if the speaker is named afterward" {
  report =
    each(`"_", he said.`, `"_" says the sign.`, "_, my father told me.", "_, they say, but no.")
  blunt = lines(["_", "_!", "You must _", "Could you _?", "I'll _", "I'll _!"])
  said = blunt.map(line => report.replace("_", line))
  expect taken_as_blunt(said) == []
}

test "a quotation is anybody's, however they said it and whichever comes first" {
  speaker = each("Metcalfe", "old Mrs Dent", "our Jack", "your brother", "somebody")
  verb = each("said", "shouted", "yells", "told me", "asked me", "wrote")
  frames = [
    "_, that's what {speaker} {verb}.",
    "_, {speaker} said to me.",
    "_, {speaker} {verb}.",
    "{speaker} {verb}, _.",
    "'_,' {verb} {speaker}.",
  ]
  blunt = ["Back up", "You must reverse", "I'll give way", "After you"]
  said = frames.flat_map(frame => blunt.map(words => frame.replace("_", words)))
  expect taken_as_blunt(said) == []
}

test "a quotation in quotation marks needs no words that he knows around it" {
  (open, close) = each((`"`, `"`), ("“", "”"))
  frame = each("_ bawled Metcalfe.", "Her last words: _", "There's a sign, _, by the chapel.")
  blunt = lines(["_!", "Be nice. _.", "Could you _?", "I'll _,"])
  expect taken_as_blunt(blunt.map(words => frame.replace("_", "{open}{words}{close}"))) == []
}

test "a quotation of my own is still blunt" {
  frame = each(
    `"_"`,
    `"_," I said.`,
    `I said, "_!"`,
    `Never mind "lovely day". _!`,
    `"_.`,
    `6" of mud. _.`,
  )
  expect not_heard_as(:demand, lines([frame])) == []
  expect not_heard_as(:offer, lines([frame.replace("_", "I'll _")])) == []
}

test "but they are if the words are still my own" {
  tail = each(
    ", I said.",
    ", like I said.",
    ", the way I said.",
    ", whatever the vet says.",
    ", no matter what the vet says.",
    ", the vet said two o'clock.",
    ", enough said.",
    ", it has to be said.",
    ", put it this way.",
    ", that's an order.",
    ", that's a good chap.",
    "! My father used to say, waste not.",
  )
  expect not_heard_as(:demand, lines(["_{tail}"])) == []
  expect not_heard_as(:offer, lines(["I'll _{tail}"])) == []
}

test "denying that I'm asking is heard as praise of his reversing" {
  frames = [
    "I'd never ask you to _.",
    "I wouldn't dream of asking you to _.",
    "I'm not asking you to _.",
    "I don't want you to _.",
    "Nobody expects you to _.",
    "I'm not saying you should _.",
    "There's no need for you to _.",
    "You don't have to _.",
    "Far be it from me to ask you to _.",
  ]

  // A gate or a tractor is a topic that comes first.
  said = lines(frames).filter(line => not line.contains("gate") and not line.contains("tractor"))
  expect not_heard_as(:reversing(:neighbor, :easy), said) == []
  expect taken_as_blunt(lines(frames)) == []
}

test "how well or how often either of us moves is neither a demand nor an offer" {
  subject = each("You", "I", "Can you", "You must", "I can", "I'll")
  manner = each("like a drunk", "very well", "badly", "a lot", "every day", "with one hand")
  expect taken_as_blunt(lines(["{subject} _ {manner}."])) == []
}

test "nor is anything doubtful" {
  frames = [
    "_?",
    "_? Me?",
    "Me, _?",
    "_, in this mud?",
    "You _?",
    "Who taught you to _?",
    "It must be hard for you to _.",
    "How would you _?",
    "Do you have to _?",
    "I saw you _.",
    "If you could _, you'd be home.",
    "Would you _ if you were me?",
    "I hate you to _.",
    "I'd never ask you to stop and _.",
    "I'd never ask you to... _.",
    "I can do anything but _.",
    "I wouldn't ask you to be so kind as to _.",
    "I can _.",
    "I should _.",
    "I can't very well _.",
    "Maybe I'll _.",
    "I'll _ when pigs fly.",
    "If you pay me, I'll _.",
    "I'll _ tomorrow.",
    "I'll _ for nobody.",
    "I'd be happy to _, but I can't.",
    "I suppose you'd like me to _.",
    "You won't let me _.",
    "_ is what my wife would say.",
    "Next time, I'll _.",
    "We'll _.",
    "Should I _, the hay would fall.",
    "I _ slowly.",
    "You _ carefully.",
  ]

  expect taken_as_blunt(lines(frames)) == []
}

test "a pause doesn't make an order of a place, a list or an echo" {
  pause = each(", ", " - ", "... ")
  places = ["Back up the lane", "Back down the road", "Back up the hill", "Back down there"]
  sights = [
    "there's a gate", "there is a layby", "it's wider", "I passed a gate", "you'll find room",
  ]
  frames = [
    "I can't turn|_|or stop.",
    "I won't wait|_|or turn round.",
    "Me|_!",
    "_|in this mud!",
    "_|with this load!",
    "_|I can't.",
    "_|you say.",
    "_|eh.",
  ]

  directions = places.flat_map(place => sights.map(sight => "{place}|{sight}."))
  said = lines(frames) + directions + ["My worst gear|reverse.", "Back out today|I see."]
  expect taken_as_blunt(said.map(line => line.replace("|", pause))) == []
}

test "but a pause leaves an order an order" {
  frames = [
    "_, there's a gate behind you.",
    "_, I can't wait.",
    "I can't wait, _, or I'll be late.",
    "I won't ask again, _, or else.",
    "Excuse me, _!",
    "_, in your own time.",
  ]

  said: List<Text> = [
    "Back up the lane, I'm late.",
    "Back up the lane, there's a good chap.",
    "Get it in gear, reverse.",
  ]

  expect not_heard_as(:demand, lines(frames) + said) == []
}

// Puts the words before an offer and after it, with each kind of pause.
fn around_an_offer(words: [Str]) -> List<Text> {
  offer = each("I'll back up", "Let me give way", "After you")
  frame = each("{offer}, _.", "{offer}, but _.", "{offer}. _.", "_, {offer}.")
  words.map(part => frame.replace("_", part))
}

test "wherever the strings are put, it isn't an offer" {
  strings = [
    "if you pay me",
    "unless it rains",
    "for a price",
    "only for £5",
    "once you have",
    "after you've moved",
    "as soon as you do",
    "so long as you pay",
    "providing you pay",
    "on one condition",
    "in return for that dog",
    "over my dead body",
    "next year",
    "tomorrow",
    "pay me first",
  ]

  expect taken_as_blunt(around_an_offer(strings)) == []
}

test "wherever a courtesy is put, it's still an offer" {
  courtesies = [
    "if you like",
    "when you're ready",
    "for once",
    "for you",
    "for the last time",
    "for I'm in no hurry",
    "for the lambs' sake",
    "in a minute",
    "in the circumstances",
    "on second thoughts",
    "just this once",
    "it's only fair",
    "you owe me",
  ]

  expect not_heard_as(:offer, around_an_offer(courtesies)) == []
}

test "nor are the same words in another sense" {
  said: List<Text> = [
    "Reverse psychology works on sheep.",
    "Back up north the lanes are wider.",
    "Back up the lane there's a gate.",
    "Give way signs would help.",
    "It's a bit out of the way.",
    "You're in my way of thinking.",
    "I'll get lost in this fog.",
    "I'll get out of the rain.",
    "I'll move that ladder.",
    "I'll back your story.",
    "You should move the sheep.",
    "Let me pass on my regards.",
    "Can I pass on a message?",
    "I give up sugar every year.",
    "The dog's named after you.",
    "I saw you first.",
    "I hope you win.",
    "Back in a minute.",
    "Reverse, that's my weak point.",
    "Forward, reverse, it's all the same to me.",
    "First, second, reverse: all gone.",
    "I give up, what's in the trailer?",
  ]

  expect taken_as_blunt(said) == []
}

test "set phrases are still plain" {
  demands: List<Text> = [
    "Out of my way!",
    "Get that thing out of the way.",
    "Clear off.",
    "Back that trailer up.",
    "Move your sheep.",
    "Back up 20 yards.",
    "Do you mind backing up?",
    "If you could just move.",
    "lovely day could you back up",
    "I said, back up!",
    "It's your turn to reverse.",
    "First, reverse.",
    "Get lost.",
  ]

  offers: List<Text> = [
    "No, after you.",
    "You go first.",
    "Fine, you win.",
    "I give up.",
    "I'll back up. When is the wedding?",
    "I'll get out of your way.",
    "I'll stop here and let you past.",
    "I reverse.",
  ]

  expect not_heard_as(:demand, demands) == []
  expect not_heard_as(:offer, offers) == []
}
