// Spots the two things that can be said outright: "you back up" and "I'll back up".
//
// Either one ends a meeting, so a doubtful clause counts as neither. A plain clause is made of
// asides, an opening, a way of moving, and where to. Words that fit none of those make it doubtful.
import unicode
import ./clauses { Clause, Sentence }

const moves = """
  back up, back off, back out, back down, back away, back it, back that, back your, back into,
  go back, reverse, move, shift, budge, pull over, pull in, give way, make way, make room
  """
const his_moves = "{moves}, let me past, let me by, let me through, let me pass, clear off"
const my_moves = """
  {moves}, let you past, let you by, let you through, let you pass, get out of your way,
  get out of the way
  """

// "Get" and "take" are only about moving in "Get that thing out of my way".
const out_of_the_way = "out of my way, out of the way, out of the road, out of the lane"
const clearing = "{his_moves}, {out_of_the_way}, get, take"

const requests = """
  can you, could you, would you, will you, wont you, cant you, couldnt you, why dont you,
  why wont you, why not, how about you, what about you, are you going to, arent you going to,
  when are you going to, when will you, would you care to, would you be good enough to,
  would you be kind enough to, do you think you could, can i ask you to, could i ask you to,
  may i ask you to, might i ask you to, can i get you to, could i get you to, can i trouble you to,
  could i trouble you to, could i persuade you to
  """
const wishes = """
  i want you, i want you to, i do want you to, i need you to, im going to need you to,
  id like you to, i would like you to, id love you to, id prefer you to, i expect you to,
  i wish you would, i wish youd, i ask you to, im asking you to, i am asking you to,
  i must ask you to, ill have to ask you to, im going to have to ask you to, ill thank you to,
  i beg you to, im begging you to, i urge you to, im telling you to, i am telling you to,
  i told you to, i asked you to, i order you to, im ordering you to, i insist you,
  i insist that you, i must insist that you, i demand you, i demand that you,
  im waiting for you to, be good enough to, be kind enough to
  """
const musts = """
  you must, you should, you need to, you have to, youll have to, you will have to, youll need to,
  you will need to, youre going to have to, you are going to have to, youve got to,
  you have got to, you ought to, youd better, you had better, your turn to, its your turn to,
  it is your turn to, time for you to, its time for you to, it is time for you to,
  its up to you to
  """
const asking = "{requests}, {wishes}, {musts}, you going to"

// The orders that can lead up to one about moving, as in "Be a good chap and reverse".
const commands = "be, do me, do us, stop, shut up, hurry up, go ahead, go on, come on, get in"
const tags = "will you, would you, can you, could you, wont you, cant you, why dont you"
const politeness = "wonder*, grateful, obliged, appreciate*, thank*, please, kindly, just, help"

const disclaimed = """
  ask you to, asking you to, asked you to, asks you to, asking anyone to, ask anyone to,
  asking that you, ask that you, want you to, wants you to, expect you to, expects you to,
  expecting you to, need you to, need for you to, tell you to, telling you to, told you to,
  like you to, make you, making you, suggest you, suggesting you, suggest that you,
  suggesting that you, {musts}, you dont have to, you dont need to, you neednt
  """

const offering = """
  ill, i will, i shall, im going to, i am going to, ill have to, i will have to, id better,
  i had better, let me, shall i, my turn to, its my turn to, it is my turn to, want me to,
  do you want me to, would you like me to
  """
const willing = "happy to, im happy to, i am happy to, id be happy to, ill be happy to"
const concessions = "after you, you first, you go first, i yield, i give up, i give in, you win"
const conditions = "if, unless, when, provided, as long as, maybe, perhaps"
const strings = """
  if, unless, when, provided, providing, assuming, as long as, long as, as soon as, once, after you,
  after youve, on condition, on one condition, on the condition, on the understanding, in return,
  in exchange, for, pay me, next week, next month, next year, over my dead body, in your dreams
  """

// What can come before an opening without changing it.
const asides = """
  im not going to wait, i cant wait, im late, im in a hurry, i think that, i think, i suppose,
  i reckon, i guess, im afraid that, im afraid, i am afraid, it looks like, looks like, it seems,
  i said, i say, sorry to say, have to say, i must say, what you say, whatever you say, excuse me,
  for gods sake, for goodness sake, for heavens sake, come on, go on, all right, very well,
  in that case, this time, im sorry, sorry, well, right, look, listen, fine, yes, aye, ah, anyway,
  surely, actually, honestly, seriously, mate, neighbor, neighbour
  """

// What can come after the verb: small words, and the name of a tractor or a place in the lane.
const small_words = """
  this time, all the way, that lot, for once, at once, for you, to you, behind you, behind me,
  bit more, little more, a, the, that, those, this, your, my, it, me, us, yourself, to, into, in,
  up, down, back, over, out, of, off, along, away, aside, past, through, behind, for, from, towards,
  toward, there, here, way, bit, little, touch, tad, further, few, ten, twenty, fifty, hundred,
  right, straight, first, instead, again, already, today, instant, second, minute, moment,
  immediately, quick, quickly, slowly, carefully, gently, old, great, rusty, thanks, man, mate
  """
const things = """
  tractor, trailer, wagon, spreader, load, thing, heap, junk, scrap, machine, contraption, vehicle,
  rig, arse, ass, backside, gate, gateway, chapel, orchard, lane, road, hill, verge, side,
  passing place, layby, yard, yards, feet, inch
  """
const cargo = "sheep, lambs, ewes, milk, churns, geese, hay, barley, straw, muck, logs, seed, dog"

// These make a clause a statement about moving, as in "Back up the lane there's a gate".
const statements = """
  is, was, are, were, its, theres, thats, has, had, have, would, can, i, you, we, they, he, she,
  like, than, with, if, when, unless, every
  """

// Nothing after one of these matters.
const courtesies = """
  if you like, if youd like, if you want, if you wish, if you prefer, if you insist, if you please,
  if you would, if you will, if you can, if you could, if you dont mind, if you wouldnt mind,
  if i must, if it helps, if that helps, when youre ready, when you can
  """
const afterthoughts = """
  {courtesies}, {tags}, or, before, while, until, since, as i, as im, as its, as youre,
  to let me, to let you, for gods sake, you old, you daft, you stupid, you fool, you idiot, you .
  """

// Returns the sentences that are the player's own, and not put down to somebody else, as in
// "Back up, he said".
pub fn own_sentences(line: Str) -> List<Sentence> {
  sentences = clauses.sentences(without_quotations(line))
  var own = List<Sentence>()
  for at, sentence in sentences {
    if sentence.clauses.any(names_a_speaker) { continue }

    // The mark in "Back up! he said" splits it into two sentences.
    if sentences.get(at + 1) is some(next) and attributes(next) { continue }

    own.push(sentence)
  }

  own
}

// What's in quotation marks is the player's own only if there's no more around it than "I said".
// Otherwise a word stands in for it, so that `Reverse "psychology"` doesn't become an order.
fn without_quotations(line: Str) -> Text {
  parts = unicode.split_where(line, c => c is '"' | '“' | '”')
  if parts.size % 2 == 0 { return line }  // The marks aren't in pairs.

  outside = parts.chunks(2).map(pair => pair[0])
  is_mine = clauses.sentences(outside.join(", "))
    .all(sentence => sentence.clauses.all(clause => clause.without(asides).is_empty()))
  if is_mine { line } else { outside.join(" something ") }
}

const reported = """
  says, said, told me, tells me, asked me, asks me, shouted, shouts, yelled, yells, cried, cries,
  bellowed, roared, muttered, replied, wrote, reads, called it, calls it, puts it,
  said to me, says to me
  """
const reporting = "{reported}, say, tell me, call it, put it, motto"

// These leave the words mine, as in "Like I said", "Whatever the vet says" and "Enough said".
const nobody_else = "i, im, ive, id, you, matter what, care what, whatever, enough, be said"

fn names_a_speaker(clause: Clause) -> Bool {
  if not clause.has(reporting) or clause.has(nobody_else) { return false }

  words = clause.without(asides)
  speaker = if words.starts_with(reported) {
    words.after(reported)
  } else {
    words.before_ending(reporting)
  }

  speaker?.is_empty() == false
}

// A speaker who opens a longer sentence of his own is about to be quoted, and hasn't just been.
fn attributes(next: Sentence) -> Bool {
  names_a_speaker(next.clauses[0]) and (next.clauses.size == 1 or next.runs_on())
}

pub fn is_demand(sentence: Sentence) -> Bool {
  said = unquoted(sentence)
  if not said.any(clause => clause.has("{clearing}, pass, mind")) { return false }

  // "Reverse?" is only an echo, unless it's "Reverse, will you?"
  words = sentence.whole()
  is_echo = sentence.is_question() and not words.has("{tags}, please, kindly, ok, okay")
  is_polite = words.has(politeness)
  for at, clause in said {
    previous = said.get(at - 1)
    if asks(clause) or asks_to_pass(clause) or (is_polite and asks_if(clause)) { return true }
    is_order = not is_echo and orders(clause, previous)
    next = sentence.clauses.get(at + 1)
    if is_order and not only_looks_like_one(clause, previous, next) { return true }
    if carries_on(clause, previous, "{asking}, {commands}", his_moves) { return true }
  }

  false
}

// The clauses on either side can show that a bare verb isn't an order.
fn only_looks_like_one(clause: Clause, previous: read Clause?, next: read Clause?) -> Bool {
  names_the_gear(clause, previous, next)
    or names_a_place(clause, next)
    or is_in_a_denied_list(previous, next)
    or is_scoffed_at(previous, next)
}

// These keep it an order, as in "Reverse, that's final" and "Back up there, it's your turn".
const urging = "an order, final, all, good chap, good man, good lad, good fellow, your turn"

// "Back up the lane, there's a gate."
fn names_a_place(clause: Clause, next: read Clause?) -> Bool {
  sightings = """
    theres, there is, there are, there was, its, it is, i saw, i passed, you passed, youll find
    """
  clause.starts_with("back up, back down")
    and clause.ends_with("lane, road, hill, there")
    and next is some(comment)
    and comment.starts_with(sightings)
    and not comment.has(urging)
}

// "I can't turn, reverse, or move", but not "I can't wait, reverse, or I'll be late".
fn is_in_a_denied_list(previous: read Clause?, next: read Clause?) -> Bool {
  previous?.has_denial() == true
    and next is some(last)
    and last.starts_with("or, nor")
    and not last.has("else, i, ill, im, you, youll")
}

// "Me, reverse!" and "Reverse, in this mud!"
fn is_scoffed_at(previous: read Clause?, next: read Clause?) -> Bool {
  if previous is some(subject) and is_just(subject, "me") { return true }

  next is some(retort)
    and (retort.starts_with("in this, with this, with these, with my")
      or is_just(retort, "i cant, i cannot, i wont, never, you say, i see, eh, my foot"))
}

// "Reverse" is a noun in "Forward, reverse, it's all one" and "Reverse, that's my weak point".
fn names_the_gear(clause: Clause, previous: read Clause?, next: read Clause?) -> Bool {
  if not is_just(clause, "reverse") { return false }
  if previous is some(gear) and is_just(gear, "forward, forwards, second, third, neutral") {
    return true
  }

  if previous is some(noun) and noun.ends_with("gear") and not noun.has("in, into") { return true }

  next is some(comment) and comment.starts_with("thats, that is") and not comment.has(urging)
}

fn verbs_for_him(clause: Clause) -> Str {
  if clause.has(out_of_the_way) { clearing } else { his_moves }
}

fn asks(clause: Clause) -> Bool {
  verbs = verbs_for_him(clause)
  lead = clause.before(verbs) else return false

  // A question stands by itself, even if no comma sets it off.
  is_request = lead.before_ending(requests) is some(earlier)
    and not earlier.has_denial()
    and not earlier.has("how, why, what, which, when, where, who, if, only, say*, said, ask*")
  (is_request or opens_with(lead, asking)) and is_about_this_lane(clause, verbs)
}

fn asks_to_pass(clause: Clause) -> Bool {
  says(clause, "can i, could i, may i", "get past, get by, get through, pass")
    or says(clause, "would you mind, do you mind", "backing, reversing, moving, shifting, letting")
}

fn asks_if(clause: Clause) -> Bool {
  lead = clause.before(his_moves) else return false
  lead.ends_with("if you could, if you would, if youd")
    and not lead.has_denial()
    and is_about_this_lane(clause, his_moves)
}

fn orders(clause: Clause, previous: read Clause?) -> Bool {
  if is_just(clause, "get lost") { return true }

  verbs = verbs_for_him(clause)
  lead = clause.before(verbs) else return false
  if not lead.without(asides).is_empty() { return is_bare(clause, "you", verbs) }

  // The verb may only finish what came before, as in "I can do anything but reverse".
  is_unfinished = previous is some(words) and words.ends_with("you to, anything, everything")
  not is_unfinished and clause.conjunction != "and" and is_about_this_lane(clause, verbs)
}

// Strings can trail after the offer's own sentence, as in "I'll back up. For a price."
pub fn has_offer(sentences: [Sentence]) -> Bool {
  for at, sentence in sentences {
    if not is_offer(sentence) { continue }
    if sentences.get(at + 1) is some(next) and is_only_a_string(next) { continue }

    return true
  }

  false
}

fn is_only_a_string(sentence: Sentence) -> Bool {
  not sentence.is_question() and sentence.clauses is [only] and is_a_string(only)
}

// A clause that sets a condition, a price or a later date.
fn is_a_string(clause: Clause) -> Bool {
  words = clause.without("{courtesies}, {asides}, only")

  // A price in figures leaves only its "for".
  if is_just(words, "not, tomorrow, next time, one day, for") { return true }

  words.starts_with(strings)
    and not words.has("sake, for i, for im, for the last time, for all the good")
    and not words.without("{small_words}, after you, you, once").is_empty()
}

pub fn is_offer(sentence: Sentence) -> Bool {
  said = unquoted(sentence)
  if not said.any(clause => clause.has("{my_moves}, {concessions}")) { return false }

  words = sentence.whole().without(courtesies)
  if said.any(is_a_string) or words.has(conditions) { return false }

  has_excuse = words.has("but")
  for at, clause in said {
    // "I give up, what is it?" only gives up guessing.
    if sentence.is_question() and is_just(clause, "i give up") { continue }
    if is_just(clause, concessions) or says(clause, offering, my_moves) { return true }
    if carries_on(clause, said.get(at - 1), offering, my_moves) { return true }
    if not has_excuse and says(clause, willing, my_moves) { return true }
    if sentence.is_question() and says(clause, "should i", my_moves) { return true }
    if not sentence.is_question() and is_bare(clause, "i", my_moves) { return true }
  }

  false
}

// "I'd never ask you to reverse", or some other denial of a demand.
pub fn is_disclaimer(clause: Clause) -> Bool {
  lead = clause.before(his_moves) else return false
  lead.ends_with(disclaimed)
    and (lead.has_denial() or lead.has("far be it"))
    and (clause.has("reverse, back up") or is_about_this_lane(clause, his_moves))
}

// Stops where a quotation starts, as in "Father used to say, give way".
fn unquoted(sentence: Sentence) -> [Clause] {
  quoting = "say, says, said, saying"
  at = sentence.clauses.find_where(
    clause => clause.ends_with(quoting) and clause.without(asides).ends_with(quoting)
  )
  sentence.clauses[..at else sentence.clauses.size]
}

fn says(clause: Clause, openings: Str, verbs: Str) -> Bool {
  lead = clause.before(verbs) else return false
  opens_with(lead, openings) and is_about_this_lane(clause, verbs)
}

// "No" is an aside in "No I'll back up", though it isn't in "No reverse".
fn opens_with(lead: Clause, openings: Str) -> Bool {
  lead.before_ending(openings) is some(earlier) and earlier.without("{asides}, no").is_empty()
}

fn is_just(clause: Clause, phrases: Str) -> Bool {
  clause.has(phrases) and opens_with(clause.before(courtesies) else clause, phrases)
}

// "You reverse" is an order and "I reverse" is an offer, but much more than that describes a habit.
fn is_bare(clause: Clause, subject: Str, verbs: Str) -> Bool {
  allowed = """
    {out_of_the_way}, to the gate, to the chapel, this time, a bit, first, over, back, it, that,
    your, old, tractor, thing
    """
  says(clause, subject, verbs) and clause.after(verbs)?.without(allowed).is_empty() == true
}

// In "I'll stop and back up" and "Be so kind as to move", the opening is in the clause before.
fn carries_on(clause: Clause, previous: read Clause?, openings: Str, verbs: Str) -> Bool {
  earlier = previous else return false
  lead = clause.before(verbs) else return false
  is_joined =
    (clause.conjunction == "and" and lead.is_empty()) or opens_with(lead, "kind as to, good as to")
  is_joined
    and is_about_this_lane(clause, verbs)
    and not earlier.has_denial()
    and (opens_with(earlier, openings) or earlier.without(asides).starts_with(openings))
}

// The words after the verb say no more than what to move, where and how soon.
fn is_about_this_lane(clause: Clause, verbs: Str) -> Bool {
  tail = clause.after(verbs) else return false
  rest = tail.before(afterthoughts) else tail
  named = rest.without(small_words)
  if named.is_empty() { return true }
  if named.has(statements) or named.has_denial() { return false }

  (rest.starts_with("{small_words}, {things}") and named.ends_with(things))
    or (rest.starts_with("your, that, those") and named.ends_with(cargo))
}
