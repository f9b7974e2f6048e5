// Splits a typed line into sentences and clauses, and finds phrases in them.
//
// A *vocabulary* is a list of phrases, separated by commas. A phrase matches whole words, but one
// that ends in * matches any ending, and one that ends in " ." has to finish the clause.
import unicode
import ./lane { Side }

// The words are in lower case with no apostrophes, and each has a space on both sides. A period
// follows the last. The conjunction is the one that leads into the clause, or else empty.
pub type Clause { text: Text, pub readonly conjunction: Text = "" }

pub type Sentence { text: Text, pub readonly clauses: List<Clause> }

const conjunctions = ["and", "but", "so", "because"]

const fillers = [
  "please", "kindly", "just", "now", "then", "oh", "oi", "hey", "ok", "okay", "alright", "possibly",
  "perhaps", "maybe", "really", "bloody", "damn", "mr", "thwaite",
]

pub fn sentences(line: Str) -> List<Sentence> {
  var plain = unicode.lower(line).replace("’", "'").replace("we'll", "we will").replace("'", "")
  for pause in ["...", " - ", "--", "–"] { plain = plain.replace(pause, ",") }

  // A question keeps its mark.
  unicode
    .split_where(plain.replace("!?", "?").replace("?", "?."), c => c is '.' | ';' | '!')
    .map(text => Sentence { text, clauses: split(text) })
    .filter(sentence => not sentence.clauses.is_empty())
}

fn split(sentence: Str) -> List<Clause> {
  var clauses = List<Clause>(), conjunction = ""
  for part in unicode.split_where(sentence, c => c is ',' | ':' | '—') {
    words = words_of(part).filter(word => not fillers.has(word))
    var at = 0
    for run in words.split_where(word => conjunctions.has(word)) {
      if not run.is_empty() {
        clauses.push(Clause { ..of_words(run), conjunction })
        conjunction = ""
      }

      at += run.size + 1
      if at <= words.size { conjunction = words[at - 1] }
    }
  }

  clauses
}

fn words_of(text: Str) -> List<Str> {
  unicode.split_where(text, c => not unicode.is_letter(c)).filter(word => not word.is_empty())
}

fn of_words(words: [Str]) -> Clause { Clause { text: " {words.join(" ")} . " } }

// Runs clauses together as one, without their conjunctions.
pub fn joined(said: [Clause]) -> Clause { of_words(said.flat_map(clause => words_of(clause.text))) }

pub fn Sentence.is_question(self) -> Bool { @text.ends_with("?") }

// It comes straight after the last one's mark, with a comma and no space.
pub fn Sentence.runs_on(self) -> Bool { @text.starts_with(",") }

// All of the sentence's words as one clause, with its conjunctions and fillers left in.
pub fn Sentence.whole(self) -> Clause { of_words(words_of(@text)) }

// Rewords each clause, and drops any that's left with no words.
pub fn Sentence.with_each(self, reworded: fn(Clause) -> Clause) -> Sentence {
  clauses = @clauses.map(clause => Clause { ..reworded(clause), conjunction: clause.conjunction })
  Sentence { text: @text, clauses: clauses.filter(clause => not clause.is_empty()) }
}

fn pattern(phrase: Str) -> Text {
  trimmed = phrase.trim()
  if trimmed.strip_suffix("*") is some(stem) { " {stem}" } else { " {trimmed} " }
}

pub fn Clause.has(self, vocabulary: Str) -> Bool { @before(vocabulary) is not none }

// Returns the words that lead up to the earliest match, or none if nothing matches.
pub fn Clause.before(self, vocabulary: Str) -> Clause? {
  Clause { text: "{@text[..try @find(vocabulary)]} . " }
}

fn Clause.find(self, vocabulary: Str) -> Int? {
  vocabulary.split(',').filter_map(phrase => @find_phrase(phrase)).min()
}

fn Clause.find_phrase(self, phrase: Str) -> Int? {
  // Most phrases aren't there, and this finds that out without building a pattern.
  if not @text.contains(phrase.trim().trim_suffix("*")) { return none }

  @text.find_bytes(pattern(phrase))
}

// Returns the words that follow the earliest match, or the longest one if several start there. The
// phrases have to be whole words, here and in `before_ending` and `without`.
pub fn Clause.after(self, vocabulary: Str) -> Clause? {
  rest = @text[(try @find(vocabulary))..]
  size =
    try vocabulary.split(',').map(pattern).filter(p => rest.starts_with(p)).map(p => p.size).max()
  Clause { text: rest[size - 1..] }
}

// Returns the words that lead up to the longest phrase that finishes the clause.
pub fn Clause.before_ending(self, vocabulary: Str) -> Clause? {
  leads = vocabulary.split(',').filter_map(phrase => @text.strip_suffix("{pattern(phrase)}. "))
  Clause { text: "{try leads.min_by(lead => lead.size)} . " }
}

// Takes the phrases out, in the order that they're listed.
pub fn Clause.without(self, vocabulary: Str) -> Clause {
  var text = @text
  for phrase in vocabulary.split(',') {
    if @find_phrase(phrase) is not none { text = text.replace(pattern(phrase), " ") }
  }

  Clause { text }
}

pub fn Clause.is_empty(self) -> Bool { @text == " . " }

// Whether every word is in the vocabulary, whose phrases have to be single words.
pub fn Clause.is_only(self, vocabulary: Str) -> Bool {
  words_of(@text).all(word => of_words([word]).has(vocabulary))
}

pub fn Clause.starts_with(self, vocabulary: Str) -> Bool { @find(vocabulary) == 0 }

pub fn Clause.ends_with(self, vocabulary: Str) -> Bool {
  vocabulary.split(',').any(phrase => @text.ends_with("{pattern(phrase)}. "))
}

const negated_verbs = [
  "cant", "cannot", "couldnt", "wont", "wouldnt", "dont", "doesnt", "didnt", "isnt", "arent",
  "aint", "wasnt", "werent", "havent", "hasnt", "hadnt", "shant", "shouldnt", "mustnt", "neednt",
]

// These leave what follows them standing.
const not_negatives = """
  no doubt, not half, didnt know, didnt realize, didnt realise, didnt expect, wasnt expecting,
  cant believe, cant beat, cant complain, shouldnt wonder
  """

// Whether the clause turns a statement around. A question such as "Isn't it far?" doesn't.
pub fn Clause.is_negative(self) -> Bool {
  words = words_of(@without("well, {not_negatives}").text)
  for at, word in words {
    if word is "no" | "not" | "never" | "hardly" { return true }
    if negated_verbs.has(word) and not is_asking(words, at) { return true }
  }

  false
}

// The verb comes before its subject, as in "Isn't the gate handy?" but not "Haven't the time".
fn is_asking(words: [Str], at: Size) -> Bool {
  next = words.get(at + 1) else return false
  next is "i" | "you" | "it" | "we" | "they"
    or (at == 0 and words[at] != "havent" and determiners.has(next))
}

// Whether a negative comes before the matching phrase.
pub fn Clause.negates(self, vocabulary: Str) -> Bool { @before(vocabulary)?.is_negative() == true }

// Any word that could deny what's being said, and not only one that turns an adjective around.
fn is_denial(word: Str) -> Bool {
  negated_verbs.has(word)
    or word is "no" | "not" | "never" | "hardly" | "nor" | "neither" | "none" | "noone"
    or word is "nobody" | "nobodys" | "nothing" | "nothings" | "nowt"
}

pub fn Clause.has_denial(self) -> Bool { @text.words().any(is_denial) }

// Returns the words that follow each denial, as far as the next.
pub fn Clause.denied(self) -> List<Clause> {
  runs = words_of(@text).split_where(is_denial).map(of_words)
  runs[1..]
}

table person(word: Str) -> Side? {
  "i" or "im" or "ive" or "ill" or "id" or "me" or "my" or "mine" or "this" or "these" => :player
  "you" or "youre" or "youve" or "youll" or "youd" or "your" or "yours" => :neighbor
  "that" or "thats" or "those" => :neighbor
  else                         => none
}

// Says whose thing the matching phrase is: the last person named before it, or else the first
// after. "This" and "that" give way to "of mine" or "you've got".
pub fn Clause.owner(self, vocabulary: Str) -> Side? {
  lead = try @before(vocabulary)
  word = lead.text.words().list().last_where(word => person(word) is not none)
    else return @text.words().filter_map(person).first()

  if word is "this" | "these" | "that" | "thats" | "those" {
    thing = @before("than") else self
    if thing.has("of mine, ive got ., i have .") { return :player }
    if thing.has("of yours, youve got ., you have .") { return :neighbor }
  }

  person(word)
}

const asides = """
  you know, you see, mind you, i see, i think, i suppose, i reckon, i expect, i hear, i notice,
  i bet, i guess, im afraid, this morning, this afternoon, this evening
  """

pub fn Clause.is_aside(self) -> Bool { @without(asides).is_empty() }

// Like `owner`, but nobody owns a thing just by "You know that it's" or "I see the", and Thwaite
// can be spoken of as well as to.
pub fn Clause.stated_owner(self, vocabulary: Str) -> Side? {
  plain = @without(asides)
  is_reported = plain.starts_with("that it, that its, that the, that there, that theres")
  side = if is_reported { plain.after("that")?.owner(vocabulary) } else { plain.owner(vocabulary) }
  if side is none and @has(vocabulary) and @has("his, him, thwaites") { :neighbor } else { side }
}

const pointing = "this, that, one, is, for, me, you, mine, yours"

// Says who is meant by a clause that only points, as the last does in "Steep, that".
pub fn Clause.pointed_at(self) -> Side? {
  if @is_only(pointing) { @owner(pointing) } else { none }
}

table doer(word: Str) -> Side? {
  "i" or "im" or "ive" or "ill" or "id" or "we" => :player
  "you" or "youre" or "youve" or "youll" or "youd" => :neighbor
  else => none
}

const determiners = ["a", "an", "the", "that", "this", "some", "my", "your"]

// Says who does what the matching phrase names: the last "I" or "you" before it, unless a thing
// comes between them, as in "I think a favor is owed".
pub fn Clause.subject(self, vocabulary: Str) -> Side? {
  lead = try @before(vocabulary)
  doer(
    try lead.text.words().list().last_where(word => doer(word) is not none or determiners.has(word))
  )
}

// Whether one of the openers starts the name of the thing that matches, as in "my old trailer".
pub fn Clause.is_led_by(self, openers: [Str], vocabulary: Str) -> Bool {
  words = words_of(@text)
  var at = 0
  for name in words.split_where(starts_a_name) {
    if at > 0 and openers.has(words[at - 1]) and of_words(name).has(vocabulary) { return true }
    at += name.size + 1
  }

  false
}

fn starts_a_name(word: Str) -> Bool { person(word) is not none or determiners.has(word) }

// What can come between "I" and a thing that I have, or am in.
const links = [
  "am", "have", "havent", "got", "be", "will", "wont", "must", "mustnt", "cant", "not", "no", "a",
  "an", "the", "any", "in", "on", "at", "to", "up", "for", "of", "with", "off", "going", "running",
  "such", "quite", "rather", "only", "bit", "long", "fair", "big", "steep",
]

// Like `stated_owner`, but it goes only by words that are attached to the thing, so the gate is
// nobody's in "I'm sure the gate is near" or "My father knew the gate".
pub fn Clause.possessor(self, vocabulary: Str) -> Side? {
  lead = words_of((try @before(vocabulary)).text)
  if lead.last_where(starts_a_name) == "your" { return :neighbor }
  if lead.last_where(word => not links.has(word)) is some("i" | "im" | "ive") { return :player }
  if @is_led_by(["my"], vocabulary) { return :player }
  if @has("of yours, behind you") { return :neighbor }
  if @has("of mine, is mine, behind me, me being, ive got ., i have .") { :player } else { none }
}
