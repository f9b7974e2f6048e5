// Finds what a typed line is about. What it implies is for the neighbor to work out.
import ./bluntness
import ./clauses { Clause, Sentence }
import ./commands
import ./favors { Deed, Favor, Ledger }
import ./kindness
import ./lane { Lane, Load, Side, Weather }
import ./reminders

pub type Ease = easy | hard

pub type Remark =
  | weather(Weather)
  | load(Side)
  | gate(Side, Ease?)      // The ease is none if the speaker didn't say near or far.
  | reversing(Side, Ease)  // about backing up in general
  | hill
  | cab
  | hurry(Side)
  | leisure(Side)
  | favor(Favor)
  | demand
  | offer
  | retraction  // "I take that back."
  | silence
  | small_talk

// A thing of Thwaite's that a line makes light of.
pub type Trouble = weather(Weather) | load | gate | hill | cab | time

// A line with a trouble is a reassurance if it answers his excuse, and otherwise just its remark.
pub data Reading { remark: Remark, trouble: Trouble? = none }
  where trouble is none or remark is not (:demand | :offer | :retraction | :silence)

// A line makes one remark. If it touches on several topics, the first of these is the one he hears.
pub fn read(line: Str, lane: Lane, ledger: Ledger) -> Reading {
  // He never hears a favor that wasn't done, or takes one farmer's for the other's.
  claim if result.remark is :favor(favor) { ledger.doers.get(favor.deed) == favor.by }

  // Weather that he recognizes among kind words is still weather if it answers nothing.
  claim if result.trouble is some(:weather(_)) { result.remark is :weather(_) }

  bare = commands.bare(line)
  if line is "..." | "…" or bare == "wait" { return Reading { remark: :silence } }
  if bare is "i take that back" | "i take it back" { return Reading { remark: :retraction } }

  own = bluntness.own_sentences(line)
  if own.any(bluntness.is_demand) { return Reading { remark: :demand } }
  if bluntness.has_offer(own) { return Reading { remark: :offer } }

  sentences = clauses.sentences(line)
  said = sentences.flat_map(sentence => sentence.clauses)
  if named_favor(said, ledger) is some(remark) { return Reading { remark } }

  usual = lane_topic(sentences, said, lane) else any_favor(said, ledger) else :small_talk
  rest = kindness.remainder(line) else return Reading { remark: usual }
  read_kindly(rest, usual, lane, ledger)
}

// `said` is all the clauses of the sentences.
fn lane_topic(sentences: [Sentence], said: [Clause], lane: Lane) -> Remark? {
  claim result is not some(:favor(_))

  first_amid(
    sentences,
    (earlier, clause, _) => day_after_praise(earlier, clause) else weather(clause, lane),
  )
    else first_in(said, clause => gate(clause, said))
    else first_in(said, hill_or_cab)
    else first_amid(sentences, (_, clause, later) => load(clause, later, lane))
    else first_amid(
      sentences,
      (_, clause, later) => excepted_hurry(clause, later) else time(clause),
    )
    else first_in(said, reversing)
}

fn first_in(said: [Clause], topic: fn(Clause) -> Remark?) -> Remark? {
  for clause in said {
    if topic(clause) is some(remark) { return remark }
  }

  none
}

// For a topic that also depends on the earlier or later clauses of its sentence.
fn first_amid(sentences: [Sentence], topic: fn([Clause], Clause, [Clause]) -> Remark?) -> Remark? {
  for sentence in sentences {
    said = sentence.clauses
    for at, clause in said {
      if topic(said[..at], clause, said[at + 1..]) is some(remark) { return remark }
    }
  }

  none
}

// A word's forms are spelled out where its stem would match others, such as "Sunday" or "winding".
// With its apostrophe gone, "sun's" is "suns".
table weather_words(weather: Weather) -> Str {
  :rain => """
    rain*, shower*, drizzl*, cloud*, overcast, storm*, thunder*, lightning*, wet, wets, wett*,
    wetness, damp*, pour*, downpour*, spitting, to spit ., hail*, umbrella*, ducks, cats ., soak*,
    drench*, monsoon*, delug*, chucking it down, chucked it down, chuck it down, chucks it down,
    chucking down, bucketing, bucketed, bucket down, buckets down
    """
  :heat => """
    hot, hott*, hotness, heat, heats, heated, heating, heatwave*, warm*, scorch*, swelter*, boiling,
    boiled, baking, baked, roasting, roasted, muggy, muggie*, mugginess, humid*, drought*, this sun,
    this suns, the sun .
    """
  :cold => """
    cold*, frost*, freez*, froze*, chill, chills, chilled, chilling, chilly, chillie*, chilliness,
    nip, nips, nipping, nippy, nippi*, parky, parkie*, snow*, sleet*, blizzard*, ice, ices, iced,
    icy, ici*, bitter, bitterly, bitterer, bitterest, bitterness, brisk, brisker, briskest, briskly,
    briskness, cool, cools, coole*, cooli*, coolness, wintry, wintery, wintri*, raw, rawer, rawest,
    rawness, bit fresh, bit fresher
    """
  :wind => """
    wind, winds, windy, windie*, windiness, windswept, gale*, gust, gusts, gusted, gusty, gusti*,
    breez*, blow, blows, blown, blowy, blowi*, blew, bluster*, squall*, hurricane*, tornado*
    """
  :fog  => """
    fog, fogs, fogg*, fogbound, mist, mists, misty, misted, mistie*, mistily, mistin*, murk*, haze,
    hazes, hazy, hazi*, gloom*, dark*, visibilit*, pea soup*
    """
  :mud  => """
    mud, muds, muddy, muddi*, mudbath, puddle*, slippy, slippie*, slippery, slipperi*, boggy,
    boggi*, flood*, sodden, underfoot
    """
  :fine => """
    sun, suns, sunn*, sunshin*, sunlight*, sunlit, blue sky*, blue skies, mild, milder, mildest,
    mildness, balmy, balmi*, dry spell*, brighten*
    """
}

const no_rain = "not a cloud, no rain, no sign of rain, stopped raining, not going to rain"
const praise = """
  lovely, lovelie*, nice, nicer, nicest, fine, finer, finest, grand, grander, grandest, beautiful,
  glorious, pleasant, pleasante*, gorgeous, perfect, dry, dryer, drier, driest, great, wonderful,
  splendid, marvellous, marvelous, superb, excellent, fantastic, delightful, cracking, smashing,
  good weather, weathers good, weather is good
  """
const the_day = """
  day, days, morning*, afternoon*, evening*, weather, weathers, out ., turned out, outside, today*,
  sky, skys, skies
  """
const complaint = """
  awful, horrible, terrible, dreadful, nasty, nastie*, filthy, filthie*, foul, fouler, foulest, grim,
  grimme*, bleak*, dull*, bad, worse, worst, rotten*
  """
const any_weather = """
  weather*, sky, skys, skies, forecast*, barometer*, climate*, temperature*, degrees, one degree,
  air, airs, dew, dews, dewy, thaw*, day for it, what a day, miserabl*, dreary, dreari*, grey,
  greye*, greyish, greyness, gray, graye*, grayish, grayness, time of year, season, seasons,
  seasona*, unseason*, elements, spring, springs, springtime, summer*, midsummer*, autumn*,
  this fall, last fall, the fall ., winter*, midwinter*
  """
const not_weather = """
  these days, those days, springs to mind, spring to mind, spring on, springs on, great deal,
  great pity, great shame, great big, get cracking, nip to, nip into, nip off, nip out, nip round,
  nippy little
  """

fn weather(said: Clause, lane: Lane) -> Remark? {
  clause = said.without(not_weather)
  sky = lane.sky
  if clause.has(no_rain) {
    return :weather(if is_lacking(clause, no_rain) { :rain } else { :fine })
  }

  if Weather.all.first_where(kind => clause.has(weather_words(kind))) is some(kind) {
    return :weather(
      if kind is :fine and is_lacking(clause, weather_words(:fine)) { sky } else { kind }
    )
  }

  if clause.has("{praise}, {complaint}") and is_about_the_day(clause, lane) {
    return :weather(if is_praise(clause, praise) { :fine } else { sky })
  }

  if clause.has(any_weather) { :weather(sky) } else { none }
}

// "Not bad" is praise, and "Not nice" isn't.
fn is_praise(clause: Clause, good: Str) -> Bool {
  verdicts = "{good}, {complaint}"
  clause.has(verdicts) and clause.has(good) != is_lacking(clause, verdicts)
}

const around_praise = """
  well, it, its, thats, is, isnt, not, half, very, quite, rather, pretty, right, most, too,
  absolutely, simply, truly, perfectly, indeed, enough, again, how, couldnt, be
  """

// "Lovely, this weather", where one clause only praises and the next only names the day.
fn day_after_praise(earlier: [Clause], clause: Clause) -> Remark? {
  is_the_day = clause.has(the_day) and clause.is_only("{the_day}, the, this, that, isnt, it")
  if not is_the_day or clause.conjunction != "" { return none }

  good = if clause.has("weather") { "{praise}, good" } else { praise }
  other = earlier.find_last_where(said => not said.is_only("{good}, {complaint}, {around_praise}"))
  lead = if other is some(at) { earlier[at + 1..] } else { earlier }

  // The praise ends a clause about something else in "Your ewes are fat and lovely, today" and
  // "I'm not so grand, this weather".
  is_borrowed = other is not none
    and (not clause.without(times_of_day).has(the_day) or lead.first()?.conjunction == "so")
  if not is_borrowed and is_praise(clauses.joined(lead), good) { :weather(:fine) } else { none }
}

const times_of_day = "today, this morning, this afternoon, this evening"

// In "Your ewes look fine today", the day only says when.
fn is_about_the_day(clause: Clause, lane: Lane) -> Bool {
  if not clause.has(the_day) { return false }

  timeless = clause.without(times_of_day)
  other_topic = gate(clause, [])
    else hill_or_cab(clause)
    else load(clause, [], lane)
    else time(clause)
    else reversing(clause)
  timeless.has("{the_day}, its, it is") or other_topic is none
}

const comparisons = """
  lovelier, nicer, finer, grander, pleasanter, dryer, drier, sunnier, milder, balmier, worse,
  nastier, filthier, fouler, grimmer, bleaker, duller
  """

// Whether the day isn't as the words have it. "Never seen a nicer day" says that it is.
fn is_lacking(clause: Clause, words: Str) -> Bool {
  if clause.has(comparisons) and clause.has("never, cant, cannot, couldnt, havent") { return false }

  is_wished_for = not clause.has("{complaint}, you, youre")
    and clause.before(words)?.has("hope, hoping, wish") == true
  is_wished_for or clause.negates(words)
}

const gate_words = """
  gate, gates, gateway*, gatepost*, orchard, chapel, passing place, layby, lay by, way back, yards
  """

const near_words =
  "near, nearer, nearest, nearby, close, closer, closest, handy, only, right behind"

const far_words = "far, long, mile*, fair way"

// These don't bring the gate any nearer, as in "I wouldn't fancy that long way back".
const reluctance = """
  cant go, cant reverse, cant back, wouldnt like, wouldnt fancy, wouldnt want, dont like, dont fancy,
  dont want
  """

fn gate(clause: Clause, line: [Clause]) -> Remark? {
  if not clause.has(gate_words) { return none }

  said = distance(clause)
  if said == :hard { return :gate(whose_far_gate(clause, line), said) }

  :gate(gate_named_first(clause) else clause.owner(gate_words) else :neighbor, said)
}

fn distance(clause: Clause) -> Ease? { ease(clause.without(reluctance), near_words, far_words) }

// It's the speaker's own, unless the line says otherwise, as in "It's a long way back, your gate".
// A gate that another clause calls near is the other one.
fn whose_far_gate(clause: Clause, line: [Clause]) -> Side {
  stated_gate(clause)
    else line.filter(other => distance(other) != :easy).filter_map(stated_gate).first()
    else :player
}

fn stated_gate(clause: Clause) -> Side? {
  gate_named_first(clause) else clause.stated_owner(gate_words) else clause.pointed_at()
}

const my_gate = "orchard, behind me, my gate, back for me"
const his_gate = "chapel, behind you, your gate, back for you"

fn gate_named_first(clause: Clause) -> Side? {
  lead = clause.before(my_gate) else return if clause.has(his_gate) { :neighbor } else { none }
  if lead.has(his_gate) { :neighbor } else { :player }
}

// Returns none if the clause has neither kind of word.
fn ease(clause: Clause, if_easy: Str, if_hard: Str) -> Ease? {
  is_hard = clause.has(if_hard)
  if not is_hard and not clause.has(if_easy) { return none }

  if is_hard != clause.is_negative() { :hard } else { :easy }
}

const hill_words = """
  hill*, uphill, downhill, slope*, steep, steeper, steepest, steepish, steeply, steepness, gradient
  """

const cab_words = "cab, cabs, roof"

fn hill_or_cab(clause: Clause) -> Remark? {
  if clause.has(hill_words) { return :hill }
  if clause.has(cab_words) { :cab } else { none }
}

table load_words(load: Load) -> Str {
  :lambs  => "lamb*, sheep, flock, animals, stock"
  :ewes   => "ewe, ewes, sheep, flock, fleece*, animals, stock"
  :milk   => "milk, churn*"
  :geese  => "geese, goose, birds, crates"
  :hay    => "hay, wagon"
  :barley => "barley, grain, corn"
  :straw  => "straw, rope, tower"
  :muck   => "muck*, manure, dung, spreader, smell*"
  :logs   => "log, logs, timber, firewood, wood, axle"
  :seed   => "seed*, sack*"
  :dog    => "dog, dogs, doggy, doggie, collie, empty"
}

const any_load = "load*, trailer*, tractor*, cargo, bales, haul*, carrying, heavy"

fn loads_named(clause: Clause, lane: Lane) -> List<Side> {
  Side.all.filter(side => clause.has(load_words(lane.tractor(side).load)))
}

fn load(clause: Clause, later: [Clause], lane: Lane) -> Remark? {
  sides = loads_named(clause, lane)
  if sides.is_empty() and not clause.has(any_load) { return none }
  if whose_is_empty(clause, later) is some(side) { return :load(side) }
  if sides is [side] { return :load(side) }

  :load(clause.owner("{any_load}, {load_words(lane.player.load)}") else :player)
}

const running_empty = """
  running empty, im empty, i am empty, youre empty, you are empty, mine is empty, yours is empty
  """

// The owner can come afterward, as in "Empty, your trailer".
fn whose_is_empty(clause: Clause, later: [Clause]) -> Side? {
  if not clause.has("empty") { return none }
  if clause.has("mines empty") { return :player }

  clause.stated_owner("{any_load}, {running_empty}")
    else later
      .filter(other => other.conjunction == "")
      .filter_map(other => other.stated_owner(any_load) else other.pointed_at())
      .first()
}

// "No hurry" and "I haven't got all day" turn these two around.
const haste = "hurry*, hurrie*, rush*, busy, pressed, urgent*"
const idleness = """
  all day, all afternoon, plenty of time, all the time, time to spare, got time, have time,
  your time, nowhere to, day off, can wait
  """
const engagement = """
  late, due, appointment, meeting, a lot on, lots to do, waiting, expected, the time, clock, oclock,
  getting on, somewhere to be, places to be, vet, vets, bank, auction, bull, dentist, tooth
  """

fn time(clause: Clause) -> Remark? {
  if clause.has("slippers, dont you rush, dont you hurry") { return :leisure(:neighbor) }
  if clause.has("rush you ., hurry you .") {
    return :hurry(:player)  // "I don't want to rush you."
  }

  if clause.has("your tie, nice tie, a tie, that tie, smart, going anywhere") {
    return :hurry(:neighbor)
  }

  // "That vet" doesn't point across the lane, as "that trailer" does.
  side = clause.without("you know, you see, that, thats, those")
      .owner("{haste}, {idleness}, {engagement}")
    else :player
  if clause.has(haste) or clause.has(idleness) {
    return if clause.has(haste) != clause.is_negative() { :hurry(side) } else { :leisure(side) }
  }

  if not clause.has(engagement) { return none }

  if denies_engagement(clause) { :leisure(side) } else { :hurry(side) }
}

const if_not_for = "if it werent for, if it were not for, if it wasnt for, if it was not for"

// "I wouldn't be in a hurry but for the vet" says that I am in one.
fn excepted_hurry(clause: Clause, later: [Clause]) -> Remark? {
  if clause.before(if_not_for) is some(lead) {
    return denied_hurry(if time(lead) is none { try clause.after(if_not_for) } else { lead })
  }

  hurry = try denied_hurry(clause)
  next = try later.first_where(other => not other.is_aside())
  is_exception =
    next.starts_with(if_not_for) or (next.conjunction == "but" and next.starts_with("for"))
  if is_exception { hurry } else { none }
}

// Returns the hurry that the clause denies.
fn denied_hurry(clause: Clause) -> Remark? {
  if clause.is_negative() and time(clause) is some(:leisure(side)) { :hurry(side) } else { none }
}

// "I'm not late", but not "I mustn't be late" or "I hope I'm not late".
fn denies_engagement(clause: Clause) -> Bool {
  lead = clause.before("late, due, expected, appointment, meeting") else return false
  lead.without("a, an, any, got, have, running").ends_with("no, not, arent, isnt, havent, dont")
    and lead.is_negative()
    and not clause.has("hope, yet")
}

const reversing_words = "revers*, backing, back up, backward*, mirror*, gear*, clutch"
const easy_words = "easy, easier, easily, good, better, well, beautifully, dab hand, expert"
const hard_words = """
  hard, harder, hardest, tricky, trickie*, difficult, awkward*, bad, badly, worse, worst, terrible,
  terribly ., impossible, broken, hopeless, useless
  """

fn reversing(clause: Clause) -> Remark? {
  if bluntness.is_disclaimer(clause) { return :reversing(:neighbor, :easy) }
  if clause.has("narrow") { return :reversing(:player, :hard) }
  if not clause.has(reversing_words) { return none }

  said = ease(clause, easy_words, hard_words)
  owner = clause.owner(reversing_words)
  if said is none and owner is none { return none }

  side = owner else :player
  :reversing(side, said else if side is :player or clause.is_negative() { :hard } else { :easy })
}

// Where the words fit several favors, they're taken to mean one that hasn't been spent.
fn likeliest_favor(ledger: Ledger, fits: fn(Favor) -> Bool) -> Remark? {
  claim if result is some(:favor(favor)) { ledger.doers.get(favor.deed) == favor.by }

  found = Deed.all.filter_map(deed => ledger.find(deed)).filter(fits)
  favor = found.first_where(favor => ledger.is_open(favor)) else found.first()
  :favor(try favor)
}

fn named_favor(said: [Clause], ledger: Ledger) -> Remark? {
  likeliest_favor(ledger, favor => reminders.names(said, favor.deed))
}

fn any_favor(said: [Clause], ledger: Ledger) -> Remark? {
  by = try reminders.creditor(said)

  // The debt is for a favor that was never done, and no other will do in its place.
  if Deed.all.any(deed => reminders.names(said, deed)) { return none }

  likeliest_favor(ledger, favor => favor.by == by)
}

// `rest` is the line without its kind words, since "can wait" doesn't make it about the time, nor
// "will be fine" about the day. `usual` is the remark that he hears in the whole line.
fn read_kindly(rest: [Sentence], usual: Remark, lane: Lane, ledger: Ledger) -> Reading {
  said = rest.flat_map(sentence => sentence.clauses)
  topic = lane_topic(rest, said, lane)
  if topic is some(:weather(named)) {
    heard = if usual is :weather(kind) { kind } else { named }

    // What's left of "Never mind the sunshine" only looks like praise of the day.
    trouble: Trouble = :weather(if named is :fine { heard } else { named })
    return Reading { remark: :weather(heard), trouble }
  }

  (trouble, words) = likeliest_trouble(topic, lane)
  naming = said.first_where(clause => clause.has(words))
    else said.first_where(clause => clause.is_only("time"))
  if naming is some(clause) {
    is_his = not is_said_to_be_mine(trouble, words, clause, said, lane)

    // The whole of "Don't worry you can wait" only looks like a denial.
    has_time = usual is :leisure(_) | :hurry(_) and kindness.says_he_can_wait(clause)
    return Reading {
      remark: if has_time { :leisure(:neighbor) } else { usual },
      trouble: if is_his { trouble } else { none },
    }
  }

  names_nothing = topic is none and any_favor(said, ledger) is none
  Reading {
    remark: if names_nothing and usual is :leisure(_) | :hurry(_) { :small_talk } else { usual },
  }
}

// These only name his hurry in a line that has kind words.
const his_hurry = "tie, smart, going anywhere, appointments, about time, what time"

// Returns the trouble, and the words that would name it.
fn likeliest_trouble(topic: Remark?, lane: Lane) -> (Trouble, Text) {
  match topic {
    some(:gate(_, _)) => (:gate, gate_words)
    some(:hill) => (:hill, hill_words)
    some(:cab) => (:cab, cab_words)
    some(:load(_)) =>
      (:load, "{any_load}, {load_words(lane.player.load)}, {load_words(lane.neighbor.load)}")
    else => (:time, "{haste}, {idleness}, {engagement}, {his_hurry}")
  }
}

const claiming = "my, mine, me, behind, it, is, that, the, one, i, mean"

// `words` name the trouble in `clause`, which is one of the `line`'s.
fn is_said_to_be_mine(
  trouble: Trouble,
  words: Str,
  clause: Clause,
  line: [Clause],
  lane: Lane,
) -> Bool {
  named = match trouble {
    :gate => gate_named_first(clause)
    :load => if loads_named(clause, lane) is [side] { side } else { none }
    else => none
  }

  if named == :player { return true }
  if (clause.possessor(words) else named) is some(side) { return side is :player }

  // There's only one hill, so "this hill" doesn't say whose.
  (trouble is not :hill and clause.without(times_of_day).is_led_by(["this", "these"], words))
    or line.any(other => other.has("my, mine, behind me") and other.is_only("{claiming}, {words}"))
}
