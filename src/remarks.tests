import ./hints
import ./lane { Tractor }
import ./mind { Mind }
import ./samples

fn heard(line: Str) -> Remark { read(line, samples.july, samples.ledger()).remark }

test "the weather" {
  expect heard("Looks like rain.") == :weather(:rain)
  expect heard("Nice weather for ducks") == :weather(:rain)
  expect heard("It's raining cats and dogs") == :weather(:rain)
  expect heard("Warm one, isn't it?") == :weather(:heat)
  expect heard("Bit PARKY") == :weather(:cold)
  expect heard("The wind's getting up") == :weather(:wind)
  expect heard("Mist on the tops") == :weather(:fog)
  expect heard("Muddy, this lane") == :weather(:mud)
  expect heard("Lovely day") == :weather(:fine)
  expect heard("Not a cloud in the sky") == :weather(:fine)
  expect heard("It's turned out nice again") == :weather(:fine)
  expect heard("Not a bad day") == :weather(:fine)
  expect heard("The milk will turn in this sun") == :weather(:heat)
  expect heard("It's a bit grim out") == :weather(samples.july.sky)
  expect heard("Funny old weather") == :weather(samples.july.sky)
}

// A fog can't be confused with anything that these lines name.
fn heard_in_fog(line: Str) -> Remark {
  read(line, Lane { ..samples.july, sky: :fog }, samples.ledger()).remark
}

test "everyday weather" {
  expect heard_in_fog(each("The sun is out.", "Sun's out.", "The sun's shining."))
    == :weather(:fine)

  wet = each("It's chucking it down.", "It's bucketing down.", "I can't remember a wetter year.")
  expect heard_in_fog(wet) == :weather(:rain)

  today = each("Funny weather.", "It's been a dry summer.", "Rotten day.")
  expect heard_in_fog(today) == :weather(:fog)
}

test "the weather is heard ahead of a load or a gate" {
  expect heard("All this hay, and clouds over the gate") == :weather(:rain)
}

test "of any two topics, he hears the one that comes first in his order" {
  in_order = [
    "Back up!",
    "After you.",
    "How's that ram?",
    "Looks like rain.",
    "Handy gate.",
    "Steep, that.",
    "Fine ewes.",
    "I'm late.",
    "I can't reverse.",
    "I owe you.",
  ]

  for at, first in in_order {
    for later in in_order[at + 1..] {
      expect heard(first) != heard(later) and heard(later) is not :small_talk
      expect heard("{first} {later}") == heard(first) and heard("{later} {first}") == heard(first)
    }
  }
}

test "loads" {
  expect heard("That's a fine lot of hay") == :load(:player)
  expect heard("The sheep look well") == :load(:neighbor)
  expect heard("That's a fine load") == :load(:neighbor)
  expect heard("This trailer's a pig to reverse") == :load(:player)
  expect heard("How are the geese?") == :small_talk
}

test "gates, hills and reversing" {
  expect heard("They've painted the chapel gate") == :gate(:neighbor, none)
  expect heard("I see there's a handy gate behind you") == :gate(:neighbor, :easy)
  expect heard("Your gate isn't far") == :gate(:neighbor, :easy)
  expect heard("It's a long way back to the orchard") == :gate(:player, :hard)
  expect heard("Steep, that") == :hill
  expect heard("I miss having a cab") == :cab
  expect heard("I can't reverse") == :reversing(:player, :hard)
  expect heard("I was never good at reversing") == :reversing(:player, :hard)
  expect heard("You can reverse more easily") == :reversing(:neighbor, :easy)
}

test "hurry and leisure" {
  expect heard("The vet's coming at two") == :hurry(:player)
  expect heard("I mustn't be late") == :hurry(:player)
  expect heard("I haven't got all day") == :hurry(:player)
  expect heard("I'm in no rush") == :leisure(:player)
  expect heard("I expect you're in no hurry") == :leisure(:neighbor)
  expect heard("Comfortable, those slippers?") == :leisure(:neighbor)
  expect heard("You look busy") == :hurry(:neighbor)
}

test "favors" {
  expect heard("How's that ram doing?") == :favor(samples.ram)
  expect heard("Wet night, when I was in the ditch") == :favor(samples.ditch)
  expect heard("One good turn deserves another") == :favor(samples.ram)
  expect heard("I know I owe you") == :favor(samples.ditch)
  expect heard("Lovely wedding") == :small_talk
}

test "a vague reminder passes over a spent favor, but a named one doesn't" {
  var ledger = samples.ledger()
  ledger.call_in(samples.ram)
  expect read("You owe me", samples.july, ledger).remark == :favor(samples.baler)
  expect read("That ram", samples.july, ledger).remark == :favor(samples.ram)
}

test "a line that brings up no favor calls none in" {
  line = each(
    "That's my favourite hedge.",
    "Do you remember my father?",
    "I don't owe you anything.",
    "I owe you nothing.",
  )
  expect heard(line) == :small_talk
}

test "silence and small talk" {
  expect heard(each("...", "wait")) == :silence
  expect heard("Someone will have to back up") == :small_talk
  expect heard(each("Good morning", "How's the wife?", "42", "?", "日本語")) == :small_talk
}

test "asking outright, however politely" {
  line = each(
    "Back up!",
    "Could you move a bit please",
    "Would you be so kind as to reverse",
    "MOVE",
    "Please reverse.",
    "Get out of my way",
    "You reverse.",
    "Let me past",
    "Could you possibly back up?",
    "Would you mind reversing?",
    "Why don't you just move over",
    "It's going to rain, so shift that thing",
    "I'd like you to give way",
    "Can I get past?",
    "You'll have to back up, Thwaite",
    "Would you mind letting me through?",
  )
  expect heard(line) == :demand
}

test "offering to back up" {
  line = each(
    "After you.",
    "Do you want me to back up?",
    "I'll back up",
    "Shall I reverse?",
    "I suppose I'd better move",
    "I give way",
    "Oh, let me back up",
    "I'll let you past",
  )
  expect heard(line) == :offer
}

test "talk of moving that's neither a demand nor an offer" {
  line = each(
    "I can't back up",
    "Reversing, in this mud?",
    "I'll be late if I back up",
    "I don't think I can reverse",
    "You reverse beautifully",
    "Reverse gear is broken",
    "I'll move the hay tomorrow",
    "After you lent me the ladder",
    "I can reverse easily",
    "I won't budge",
    "Why should I move?",
    "I backed up for you",
    "Back in April it rained",
    "I'm not going to reverse",
  )
  expect heard(line) is not (:demand | :offer)
}

test "a sideways remark about moving is read for its topic" {
  expect heard("I wouldn't dream of asking you to back up.") == heard("You're good at reversing.")
  expect heard("I'd never ask you to reverse.") == :reversing(:neighbor, :easy)
  expect heard("It must be hard for you to reverse.") == heard("You're bad at reversing.")
  expect heard("I went out of my way to lend you that ram.") == :favor(samples.ram)
  expect heard("You're not in my way.") == :small_talk
  expect heard("Who taught you to reverse?") == :reversing(:neighbor, :easy)
  expect heard("Reverse parking was never my thing.") == :reversing(:player, :hard)
  expect heard("I can back up but it'd take an hour.") == heard("I'm bad at reversing.")
  expect heard("I reverse like a drunk.") == :reversing(:player, :hard)
  expect heard("I'd never ask you to reverse in this rain.") == :weather(:rain)
}

test "a demand can have a negative in it" {
  expect heard("Won't you reverse?") == :demand
  expect heard("I'm not going to wait, I want you to reverse.") == :demand
}

test "every weather word is heard as weather, whatever topic comes with it" {
  topic = each("", "my hay", "the chapel gate", "the hill", "I'm late", "reversing", "you owe me")
  vocabulary = Weather.all.map(kind => copy weather_words(kind)).join(",") + ",{any_weather}"
  for phrase in vocabulary.split(',') {
    expect heard("{topic}, {phrase.trim().replace("*", "")}") is :weather(_)
  }
}

// Each family starts with a word that he knows. Its other forms come from English, not his lists.
const families = [
  "wet wetter wettest wetness wettish",
  "damp damper dampest dampness dampish",
  "rain rains rained rainy rainier",
  "downpour downpours",
  "umbrella umbrellas",
  "monsoon monsoons",
  "deluge deluges deluged",
  "bucketing bucketed",
  "hot hotter hottest hottish hotness",
  "heat heats heated heating heatwave",
  "nippy nippier nippiest nip nips nipping",
  "chilly chillier chilliest chill chills chilled chilling chilliness",
  "cool cools cooler coolest cooled cooling coolish coolness",
  "gusty gustier gust gusts gusted gusting",
  "foggy foggier foggiest fog fogs fogged fogbound",
  "muddy muddier muddiest mud muddied muddiness",
  "season seasons seasonal seasonable",
  "muggy muggier muggiest mugginess",
  "drought droughts",
  "baking baked",
  "roasting roasted",
  "boiling boiled",
  "frozen froze freezes",
  "parky parkier parkiest",
  "ice iced icing",
  "icy icier iciest icily iciness",
  "bitter bitterly bitterest",
  "brisk brisker briskest",
  "wintry wintery wintrier wintriest",
  "raw rawer rawest rawness",
  "blizzard blizzards",
  "windy windier windiest windiness",
  "blowing blew blown blow blows blowy blowier",
  "hurricane hurricanes",
  "tornado tornadoes",
  "misty mistier mistiest misted misting mistiness",
  "hazy hazier haziest haziness hazes",
  "slippy slippier slippiest",
  "slippery slipperier slipperiest",
  "boggy boggier boggiest",
  "sunny sunnier sunniest sunlight",
  "mild milder mildest mildness",
  "balmy balmier balmiest",
  "dew dews dewy",
  "grey greyer greyest greyish",
  "gray grayer grayest",
  "dreary drearier dreariest",
  "temperature temperatures",
  "miserable miserably",
]

test "a form of a weather word counts as that word" {
  forms = each(families).words().list()
  word = forms[0]
  expect heard_in_fog(word) is :weather(_)
  expect forms.filter(form => heard_in_fog("Well, {form} again.") != heard_in_fog(word)) == []
}

test "and so does a form of praise or complaint about the day" {
  good = ["lovelier", "loveliest", "nicer", "nicest", "finer", "finest", "drier", "driest"]
  bad = ["worse", "worst", "nastier", "filthiest", "fouler", "grimmer", "bleakest", "duller"]
  day = each("day", "days", "mornings", "afternoons", "evenings", "skies")
  expect good.all(word => heard_in_fog("{word} {day}") == :weather(:fine))
  expect bad.all(word => heard_in_fog("{word} {day}") == :weather(:fog))
}

test "running a weather word into is changes nothing" {
  lists = Weather.all.map(kind => copy weather_words(kind)).join(",") + ",{any_weather},{the_day}"
  nouns = """
    sun, sunshine, wind, mist, haze, ice, sky, air, dew, weather, day, morning, today, heat, nip,
    chill, cool, gust, blow, fog, mud, season
    """
  known = lists.split(',').map(phrase => phrase.trim()).filter(phrase => phrase.ends_with("*"))
  frame = each("The _ out.", "The _ lovely.", "This _ awful.")
  for phrase in known + nouns.split(',').list() {
    word = phrase.trim().replace("*", "")
    expect heard_in_fog(frame.replace("_", "{word}'s"))
      == heard_in_fog(frame.replace("_", "{word} is"))
  }
}

test "naming a season is a remark on today's weather" {
  lane = Lane { ..samples.july, sky: each(Weather.all) }
  season = each("spring", "summer", "autumn", "winter")
  line = each("It's been a dry _.", "_'s late.", "Roll on _time.", "We had real _s once.")
  expect read(line.replace("_", season), lane, samples.ledger()).remark == :weather(lane.sky)
}

test "a word that only looks like weather isn't" {
  said = [
    "See you Sunday.",
    "Open the window.",
    "A winding lane.",
    "My mistake, mister.",
    "Mildew.",
    "Parking is hard.",
    "Those slippers.",
    "Nothing springs to mind.",
    "I'm bad these days.",
    "I've a great deal to do today.",
    "I must get cracking today.",
  ]

  expect said.filter(line => heard(line) is :weather(_)) == []
}

// A statement, and its opposite.
table Contrast | subject: Str      | verb: Str | rest: Str             | opposite: Str {
  day          | "it"              | "is"      | "a lovely day"        | "an awful day"
  bad_day      | "it"              | "was"     | "a rotten morning"    | "a nice morning"
  sun          | "it"              | "is"      | "sunny"               | "a dull day"
  dry          | "it"              | "has"     | "stopped raining"     | "been raining"
  near         | "the chapel gate" | "is"      | "handy"               | "far"
  far          | "it"              | "is"      | "far to my gate"      | "close to my gate"
  busy         | "you"             | "are"     | "in a hurry"          | "in no hurry"
  rushed       | "you"             | "were"    | "in a rush"           | "in no rush"
  idle         | "you"             | "have"    | "got all day"         | "got to rush"
  late         | "you"             | "are"     | "late"                | "in no hurry"
  due          | "you"             | "have"    | "an appointment"      | "all day"
  skilled      | "you"             | "would"   | "find reversing easy" | "find reversing hard"
  geared       | "your clutch"     | "does"    | "work well"           | "seem broken"
}

test "a negative turns a statement around, and a question or a tag doesn't" {
  row = each(Contrast.all)
  (subject, verb, rest, opposite) = (row.subject, row.verb, row.rest, row.opposite)
  meant = heard("{subject} {verb} {rest}.")
  contrary = heard("{subject} {verb} {opposite}.")
  expect meant != contrary

  denying = ["{subject} {verb} not {rest}.", "{subject} {verb}n't {rest}."]
  agreeing = [
    "{verb}n't {subject} {rest}?",
    "Well {verb}n't {subject} {rest}",
    "{subject} {verb} {rest} {verb}n't it",
    "No doubt {subject} {verb} {rest}.",
    "I didn't know {subject} {verb} {rest}.",
  ]

  expect denying.filter(line => heard(line) != contrary) == []
  expect agreeing.filter(line => heard(line) != meant) == []
}

test "a day that couldn't be bettered is praised, and one that couldn't be worse isn't" {
  frame = each("Never seen a _ day.", "Couldn't ask for a _ morning.", "I can't recall a _ day.")
  expect heard_in_fog(frame.replace("_", each("nicer", "lovelier", "sunnier"))) == :weather(:fine)
  expect heard_in_fog(frame.replace("_", each("worse", "nastier"))) == :weather(:fog)
}

test "fine weather that's missed or only hoped for isn't praise of the day" {
  line = each(
    "No sun today.",
    "Haven't seen the sun for weeks.",
    "I hope there's no rain.",
    "Hope it stays dry today.",
  )
  expect heard_in_fog(line) is :weather(kind) and kind is not :fine
}

test "dreading being late is still a hurry" {
  line = each(
    "I can't be late.",
    "I'd better not be late.",
    "I hope I'm not late.",
    "The vet doesn't like waiting.",
    "Haven't got all day.",
  )
  expect heard(line) == :hurry(:player)
}

test "a negative that belongs to another verb turns nothing around" {
  (line, remark) = each(
    ("You can't beat a sunny day.", Remark.weather(:fine)),
    ("I wasn't expecting such a lovely day.", Remark.weather(:fine)),
    ("I hope you're enjoying the sunshine.", Remark.weather(:fine)),
    ("I wouldn't fancy the long way to the orchard.", Remark.gate(:player, :hard)),
    ("I can't go that far back to the orchard.", Remark.gate(:player, :hard)),
    ("I wouldn't want to rush you.", Remark.hurry(:player)),
    ("Don't you rush.", Remark.leisure(:neighbor)),
  )
  expect heard(line) == remark
}

test "saying that it's today doesn't change the topic" {
  when = each("today", "this morning", "this afternoon", "this evening")
  said = [
    "Your ewes look fine",
    "That's a grand load",
    "Nice tie",
    "I'm in an awful rush",
    "My reversing is terrible",
    "The chapel gate looks lovely",
    "That hill is bad",
  ]

  expect said.filter(line => heard("{line} {when}.") != heard(line)) == []
  expect heard_in_fog("{each("Lovely", "It's lovely on the hill")} {when}.") == :weather(:fine)
}

test "everyday praise of the weather is praise" {
  words = """
    good great wonderful splendid marvellous marvelous superb excellent fantastic delightful cracking
    smashing
    """
  frame = each("_ weather.", "The weather's _.", "What _ weather we're having!")
  expect words.words().filter(word => heard_in_fog(frame.replace("_", word)) != :weather(:fine))
    == []
}

fn is_about(line: Str, side: Side) -> Bool {
  heard(line) is :load(whom) | :gate(whom, _) | :hurry(whom) | :leisure(whom) | :reversing(whom, _)
    and whom == side
}

test "a line that says whose it is means that farmer, whatever it points with" {
  (side, my, mine, ive, me) = each(
    (Side.player, "my", "mine", "I've", "me"),
    (Side.neighbor, "your", "yours", "you've", "you"),
  )
  pointer = each("That", "This")
  opener = each("", "I'm afraid that ", "You know ", "I see that ")
  said = [
    "{pointer} trailer of {mine} is heavy.",
    "{pointer} gate of {mine} is handy.",
    "{pointer} clutch of {mine} is broken.",
    "{pointer} is a heavy load {ive} got.",
    "{pointer} is a long way back to {my} gate.",
    "{pointer} is a long way back for {me}.",
    "{my} trailer is heavy.",
    "{ive} got all day.",
    "{my} trailer is bigger than that one of mine or that one of yours.",
    "That friend of mine says {my} reversing is good.",
  ]

  expect said.filter(line => not is_about(opener + line, side)) == []
}

test "an errand is mine unless I say that it's his" {
  errand = each("vet is waiting", "bank shuts at three", "auction is at two", "dentist won't wait")
  frames = [
    "That _.",
    "I hear that the _.",
    "You know the _.",
    "The _ you see.",
    "It's just that the _.",
  ]
  expect frames.filter(frame => heard(frame.replace("_", errand)) != :hurry(:player)) == []
  expect heard("Your {errand}.") == :hurry(:neighbor)
}

test "a comparison of the gates is about the first one named" {
  mine = each("the orchard", "my gate", "the gate behind me")
  his = each("the chapel", "your gate", "the gate behind you")
  expect heard("{mine} is nearer than {his}.") == :gate(:player, :easy)
  expect heard("{his} is nearer than {mine}.") == :gate(:neighbor, :easy)
}

test "a word that only starts like one of his changes nothing" {
  words = """
    hotel hotpot heath heather heathen nipper muddle mudguard gusto fogey chilli blowout coolant
    brisket bittern seasoned mistimed hardware nearly closed closet hurrah steeple gateau dogged
    """
  frame =
    each("Well, _.", "The _, I'm late.", "My reversing _.", "The chapel _.", "Your trailer _.")
  plain = heard(frame.replace("_", "parsnip"))
  expect words.words().filter(word => heard(frame.replace("_", word)) != plain) == []
}

test "nor does nipping, unless it's in the air" {
  expect heard("I need to nip {each("to", "into", "off to", "round to")} the bank.")
    == :hurry(:player)
  expect heard("Nippy little tractor you've got.") == :load(:neighbor)
  expect heard(each("There's a nip in the air.", "It's nippy.")) == :weather(:cold)
}

test "any ordinary way to say that one of us reverses badly says so" {
  (who, side) = each(("I", Side.player), ("You", Side.neighbor))
  frames = [
    "_ can hardly reverse.",
    "_ reverse badly.",
    "_ reverse terribly.",
    "_ reverse awkwardly.",
    "_ reverse worse every year.",
    "_ find reversing harder.",
    "_ find reversing trickier.",
    "_ seem hopeless at reversing.",
  ]

  expect frames.filter(frame => heard(frame.replace("_", who)) != :reversing(side, :hard)) == []
  expect heard("{who} seem terribly good at reversing.") == :reversing(side, :easy)
}

// Ways to say how far off a gate is, and not whose it is.
const far_off = ["it's a long way back", "the gate is miles off", "the gate isn't near"]
const near_by = ["the gate is close", "it's only a few yards", "it isn't far to the gate"]

// The "I", "you" and "that" in these aren't anybody's claim to a thing.
const empty_frames = [
  "_.",
  "You know _.",
  "You know that _.",
  "I'm afraid that _.",
  "I see _.",
  "Mind you, _.",
  "_ you see.",
  "_, you know.",
  "_ this morning.",
]

test "a gate that nobody is said to have is mine if it's far" {
  frame = each(empty_frames)
  expect far_off.filter(far => heard(frame.replace("_", far)) != :gate(:player, :hard)) == []
  expect heard("{each(far_off)}, but your gate is handy.") == :gate(:player, :hard)
}

test "and his if it's near, or neither" {
  expect near_by.filter(near => heard(near) != :gate(:neighbor, :easy)) == []
  expect heard("They've painted the gate.") == :gate(:neighbor, none)
}

test "a far gate is whoever's the line says, in any of its clauses" {
  (side, place, my, me, pointer) = each(
    (Side.player, "orchard", "my", "me", "this"),
    (Side.neighbor, "chapel", "your", "you", "that"),
  )
  said = [
    "{pointer} is a long way back.",
    "Isn't {pointer} the long way back?",
    "You know {pointer} gate is far.",
    "It's a long way back, {pointer}.",
    "It's a long way back, {pointer} gate.",
    "It's a long way back, {my} gate.",
    "It's a long way back, for {me}.",
    "It's a long way back. To the {place}, I mean.",
    "Behind {me}, it's a long way back.",
  ]

  expect said.filter(line => heard(line) != :gate(side, :hard)) == []
}

test "he believes in my long way back just when it is one" (yards: u16) {
  lane = Lane {
    ..samples.july,
    player: Tractor { ..samples.july.player, yards_to_gate: Int(yards) + 1 },
    neighbor: Tractor { ..samples.july.neighbor, yards_to_gate: 0 },
  }

  meaning =
    Mind { lane }.interpret(read(far_off[0], lane, samples.ledger()).remark, samples.ledger())
  far_gate = hints.make(lane, :player, :far_gate)
  expect meaning
    == if lane.player.yards_to_gate >= 100 { :hints(far_gate) } else { :fibs(far_gate) }
}

table Denial | words: Str                     | side: Side {
  would      | "I wouldn't be in a hurry"     | :player
  bare       | "No rush"                      | :player
  never      | "I'd never be busy"            | :player
  late       | "I'm not late"                 | :player
  his        | "You wouldn't be in any hurry" | :neighbor
  his_too    | "You'd be in no rush"          | :neighbor
}

test "a denied hurry that goes on to its exception is that farmer's hurry" {
  denial = each(Denial.all)
  expect heard(denial.words) == :leisure(denial.side)

  pause = each(" ", ", ", "... ", ", Thwaite, ", ", you know, ")
  reason = each("the vet", "my wife", "you")
  exceptions = ["but for", "if it weren't for", "if it were not for", "if it wasn't for"]
  expect exceptions.filter(
    words => heard("{denial.words}{pause}{words} {reason}.") != :hurry(denial.side)
  ) == []
}

test "and so is one that starts with it" {
  denial = each(Denial.all)
  opening = each("If", "Well if")
  expect heard("{opening} it weren't for the vet{each("", ",")} {denial.words}.") is :hurry(_)
}

test "a denied hurry that goes on any other way is still denied" {
  denial = each(Denial.all)
  endings = [
    " but the vet is.",
    ", for once.",
    " for the vet.",
    " and for good reason.",
    ". If it weren't for you I'd be asleep.",
    ", and I'd be asleep but for the noise.",
  ]

  expect endings.filter(ending => heard("{denial.words}{ending}") != :leisure(denial.side)) == []
  expect heard("I'd be in a hurry if it weren't for the wife.") == :leisure(:player)
  expect heard("I'm slow, but for once I'm in no hurry.") == :leisure(:player)
}

test "any praise of the day is still that with a comma in it" {
  day = each("this weather", "the weather", "the day", "this morning", "today", "the weather today")
  frame = each("_, #.", "Well, very _, #!", "Isn't it _, #?", "_, isn't it, #?", "_, #, isn't it?")
  words = praise.split(',').map(word => word.trim().replace("*", "r"))
  expect words.filter(
    word => not word.contains("weather")
      and heard_in_fog(frame.replace("_", word).replace("#", day)) != :weather(:fine)
  ) == []
}

test "whatever the sky, and whatever else the line brings up" {
  lane = Lane { ..samples.july, sky: each(Weather.all) }
  frame = each("_.", "_, but I'm late.", "Handy gate, and _.", "Rain later. _.", "That ram. _.")
  expected = read(frame.replace("_", "lovely day"), lane, samples.ledger()).remark
  said = [
    "grand, the day",
    "good, this weather",
    "not bad, this weather",
    "nice and dry, this weather",
    "how lovely, this weather",
    "couldn't be nicer, the day",
  ]
  expect said.filter(
    line => read(frame.replace("_", line), lane, samples.ledger()).remark != expected
  ) == []
}

test "but it takes nothing but praise, a comma, and nothing but the day" {
  (line, remark) = each(
    ("Lovely, that dog.", Remark.small_talk),
    ("Lovely, this rain.", Remark.weather(:rain)),
    ("Lovely, the day we met.", Remark.small_talk),
    ("Lovely, these days.", Remark.small_talk),
    ("Good, morning.", Remark.small_talk),
    ("Fine ewes, this morning.", Remark.load(:neighbor)),
    ("Your ewes are fat and lovely, today.", Remark.load(:neighbor)),
    ("Not very nice, this weather.", Remark.weather(:fog)),
    ("Not so nice, this weather.", Remark.weather(:fog)),
    ("I'm not so grand, this weather.", Remark.weather(:fog)),
    ("Awful, this weather.", Remark.weather(:fog)),
    ("Fine, but this weather!", Remark.weather(:fog)),
    ("Fine. This weather!", Remark.weather(:fog)),
    ("Well, this weather!", Remark.weather(:fog)),
  )
  expect heard_in_fog(line) == remark
}

fn heard_with(line: Str, mine: Load, his: Load) -> Remark {
  lane = Lane {
    ..samples.july,
    player: Tractor { ..samples.july.player, load: mine },
    neighbor: Tractor { ..samples.july.neighbor, load: his },
  }

  read(line, lane, samples.ledger()).remark
}

test "a trailer that's said to be empty is its owner's load, whatever either is hauling" (
  my_load: Load,
  his_load: Load,
) {
  (side, my, mine, ive, pointer) = each(
    (Side.player, "my", "mine", "I've", "this"),
    (Side.neighbor, "your", "yours", "you've", "that"),
  )
  said = [
    "{my} trailer is empty.",
    "I see that {my} trailer's empty, you know.",
    "{pointer} trailer looks empty.",
    "That trailer of {mine} is empty.",
    "That's an empty trailer {ive} got.",
    "Empty, {my} trailer.",
    "It's empty, isn't it, {my} trailer?",
    "{my} trailer is empty of hay.",
    "The dog likes {my} empty trailer.",
  ]

  for (a, b) in [(my_load, his_load), (Load.dog, his_load), (my_load, Load.dog)] {
    expect said.filter(line => heard_with(line, a, b) != :load(side)) == []
  }
}

test "so is a farmer who's said to be running empty, where either has the dog" {
  (a, b) = each((Load.dog, Load.hay), (Load.hay, Load.dog))
  expect heard_with(each("You're running empty.", "Yours is empty.", "Empty, that."), a, b)
    == :load(:neighbor)
  expect heard_with(each("I'm running empty.", "Mine's empty.", "Empty, this."), a, b)
    == :load(:player)
}

test "where the line doesn't say whose, the empty one is the one with the dog" {
  (a, b, side) = each((Load.dog, Load.hay, Side.player), (Load.hay, Load.dog, Side.neighbor))
  frame = each(empty_frames)
  said = ["the trailer is empty", "it's an empty trailer", "it's empty, but your trailer is full"]
  expect said.filter(line => heard_with(frame.replace("_", line), a, b) != :load(side)) == []
  expect heard_with(each("My dog looks well.", "Your dog looks well."), a, b) == :load(side)
}

test "a far gate or an empty trailer is his if I speak of him, too" {
  his = each("his", "Thwaite's")
  expect heard(each("{his} gate is far.", "It's a long way back to {his} gate."))
    == :gate(:neighbor, :hard)
  expect heard_with("{his} trailer is empty.", :dog, :hay) == :load(:neighbor)
}

test "what he hears in a debt, a load or a complaint doesn't go by the details" {
  expect heard("Can you lend me a rope?") == :favor(samples.ditch)
  expect heard("Your ewes can wait.") == :load(:neighbor)
  expect heard(each("You're in my way.", "I need to get past.")) == :small_talk
}

// I have the hay, and he has the ewes.
fn reading(line: Str) -> Reading { read(line, samples.july, samples.ledger()) }

const kind_frames = [
  "Never mind _.",
  "Don't worry about _.",
  "I wouldn't worry about _.",
  "I don't worry about _.",
  "_ can wait.",
  "_'ll keep.",
  "_ will be fine.",
  "_ will be fine today.",
  "_ will be all right.",
  "_'s nothing.",
  "_? Never mind.",
  "I'm quite sure _ will be fine.",
  "I have no doubt that _ can wait.",
  "If I were you I wouldn't worry about _.",
  "If you ask me _ is nothing.",
  "My father always said _ is nothing.",
  "Never mind _ this morning.",
  "Never mind _ my friend.",
  "_ is nothing, mine is worse.",
]

test "kind words make light of the thing that they name, which is his unless I say so" {
  (thing, trouble) = each(
    ("ewes", Trouble.load),
    ("trailer", Trouble.load),
    ("gate", Trouble.gate),
    ("chapel", Trouble.gate),
    ("hill", Trouble.hill),
    ("cab", Trouble.cab),
    ("tie", Trouble.time),
    ("appointment", Trouble.time),
    ("time", Trouble.time),
    ("heat", Trouble.weather(:heat)),
    ("fog", Trouble.weather(:fog)),
    ("weather", Trouble.weather(samples.july.sky)),
  )
  named = "{each("the", "your")} {thing}"
  expect kind_frames.filter(frame => reading(frame.replace("_", named)).trouble != trouble) == []
}

test "a thing that I say is mine is no trouble of his" {
  thing = each("trailer", "gate", "hill", "cab", "appointment", "ewes")
  named = each("my _", "my poor old _", "that _ of mine", "the _ behind me").replace("_", thing)
  expect kind_frames.filter(frame => reading(frame.replace("_", named)).trouble is not none) == []
}

test "however I say it" {
  said = [
    "Never mind the hay.",
    "Never mind your hay.",
    "The orchard gate is nothing.",
    "This trailer will be fine.",
    "The load I've got will keep.",
    "Never mind the gate, mine I mean.",
    "Never mind the hill, the one behind me.",
    "Don't worry, it's a long way back to my gate.",
    "Don't worry, I have a cab.",
    "Don't worry I'm in no hurry.",
    "Don't worry, I've got all day.",
    "Never mind, I'm off to the bank.",
    "Don't worry about me being late.",
    "I'll be fine on the hill.",
    "Never mind, I can wait.",
  ]

  expect said.filter(line => reading(line).trouble is not none) == []
}

test "other ways to make light of his trouble" {
  (line, trouble) = each(
    ("This hill is nothing.", Trouble.hill),
    ("These ewes will be fine.", Trouble.load),
    ("Your ewes will be fine all day.", Trouble.load),
    ("I can wait, and your ewes will keep.", Trouble.load),
    ("Your gate is nothing to my gate.", Trouble.gate),
    ("Never mind, it's a long way back.", Trouble.gate),
    ("Never mind that you've no cab.", Trouble.cab),
    ("Don't worry, there's no hurry.", Trouble.time),
    ("Don't worry, you won't be late.", Trouble.time),
    ("Time is nothing.", Trouble.time),
    ("You'll be fine in this weather.", Trouble.weather(:rain)),
    ("Never mind the awful day.", Trouble.weather(:rain)),
    ("Never mind the sunshine.", Trouble.weather(:rain)),
    ("Don't worry, it's a lovely day.", Trouble.weather(:fine)),
  )
  expect reading(line).trouble == trouble
}

test "of two troubles, he hears the one that comes first in his order" {
  in_order = ["the fog", "the gate", "the hill", "the ewes", "the tie"]
  for at, first in in_order {
    alone = reading("Never mind {first}.").trouble
    for later in in_order[at + 1..] + ["what you owe me"] {
      expect reading("Never mind {first}, or {later}.").trouble == alone
      expect reading("Never mind {later}, or {first}.").trouble == alone
    }
  }
}

test "a demand, an offer or a named favor comes before a reassurance" {
  (words, remark) = each(
    ("back up", Remark.demand),
    ("after you", Remark.offer),
    ("how's the ram", Remark.favor(samples.ram)),
  )
  line = each("Never mind the hill, {words}.", "{words}. Your ewes can wait.")
  expect reading(line) == Reading { remark }
}

test "kind words that name nothing are small talk" {
  said = [
    "Never mind.",
    "They'll be fine.",
    "It can wait.",
    "They can wait.",
    "That can wait a long time.",
    "Never mind, next time.",
    "The geese can wait.",
    "It's nothing.",
  ]

  expect said.filter(line => reading(line) != Reading { remark: :small_talk }) == []
}

test "saying that he can wait makes light of his time, or else says that he has some to spare" {
  said = [
    "You can wait.",
    "YOU CAN WAIT, THWAITE!",
    "You can wait a minute, can't you?",
    "Surely you can wait.",
    "I'm sure you can wait.",
    "I don't doubt that you can wait.",
    "Never mind, you can wait.",
    "Don't worry you can wait.",
    "You can wait, I'm in a hurry.",
  ]

  his_time = Reading { remark: :leisure(:neighbor), trouble: :time }
  expect said.filter(line => reading(line) != his_time) == []
}

test "but not if it's denied, something else can wait, or another topic comes first" {
  (line, expected) = each(
    ("I don't think you can wait.", Reading { remark: :hurry(:neighbor) }),
    ("The van behind you can wait.", Reading { remark: :small_talk }),
    ("What I owe you can wait.", Reading { remark: :leisure(:neighbor) }),
    ("You can wait, with those ewes.", Reading { remark: :load(:neighbor), trouble: :load }),
    ("I'm in a hurry, you can wait.", Reading { remark: :hurry(:player) }),
    ("The vet can wait.", Reading { remark: :leisure(:player), trouble: :time }),
  )
  expect reading(line) == expected
}

test "any other line makes the remark that it always did, in case it answers nothing" {
  (line, remark) = each(
    ("I can wait.", Remark.leisure(:player)),
    ("Never mind, I can wait.", Remark.leisure(:player)),
    ("I don't think it can wait.", Remark.hurry(:player)),
    ("What you owe me can wait.", Remark.leisure(:player)),
    ("Your appointment can wait.", Remark.leisure(:neighbor)),
    ("Never mind the tie.", Remark.small_talk),
    ("I wouldn't worry about the gate.", Remark.gate(:player, none)),
    ("I wouldn't worry about reversing.", Remark.reversing(:player, :hard)),
    ("It'll be fine today.", Remark.weather(:fine)),
  )
  expect heard(line) == remark
}

test "kind words never turn weather into small talk" {
  frame = each(kind_frames)
  vocabulary = Weather.all.map(kind => copy weather_words(kind)).join(",") + ",{any_weather}"
  words = vocabulary.split(',')
    .filter(phrase => not phrase.trim().ends_with("."))
    .map(phrase => phrase.trim().replace("*", ""))
  expect words.filter(word => heard(frame.replace("_", word)) is not :weather(_)) == []
}

test "a line that only takes something back is heard so, whatever its capitals and closing marks" {
  words = each("I take that back", "I take it back", "i take it back", "I TAKE THAT BACK")
  expect reading(words + each("", ".", "?!", "…", " ...")) == Reading { remark: :retraction }
}

test "a longer line is read for its topic" {
  (line, remark) = each(
    ("I take that back. Looks like rain.", Remark.weather(:rain)),
    ("I take it back, about the hill.", Remark.hill),
    ("Oh, I take that back.", Remark.small_talk),
    ("I take that back, Thwaite.", Remark.small_talk),
    ("I take it all back.", Remark.small_talk),
    ("I take that back,", Remark.small_talk),
  )
  expect reading(line) == Reading { remark }
}
