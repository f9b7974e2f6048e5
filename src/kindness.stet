// Spots the kind words that make light of a trouble, as in "Never mind the hill".
import ./clauses { Clause, Sentence }

// The "I" of "I wouldn't worry" goes with it, so that it isn't taken for anybody's claim to a
// thing.
const soothing = """
  never mind, dont worry, do not worry, dont you worry, i wouldnt worry, i would not worry,
  i shouldnt worry, wouldnt worry, would not worry, id not worry, shouldnt worry, neednt worry,
  no need to worry, not to worry, will keep, will be fine, will be all right, is nothing,
  are nothing
  """
const any_kind_words = "{soothing}, can wait"

// Returns what's left of the line once its kind words are taken out, or none if it has none. "You
// can wait" stays, since it also names his time.
pub fn remainder(line: Str) -> List<Sentence>? {
  // Most lines have none, and this finds that out without splitting the line again.
  text = spelled_out(line)
  last_words = any_kind_words.split(',').filter_map(phrase => phrase.words().last())
  if not last_words.any(word => text.contains(word)) { return none }

  sentences = clauses.sentences(text)
  if not sentences.any(sentence => sentence.clauses.any(is_kind) and not is_disowned(sentence)) {
    return none
  }

  sentences.map(sentence => sentence.with_each(clause => if is_kind(clause) {
    clause.without(if says_he_can_wait(clause) { soothing } else { kind_words(clause) })
  } else {
    clause
  }))
}

// A clause has no apostrophes, so it couldn't tell "the hill's nothing" from "the hills".
const contractions = [
  ("’", "'"),
  ("'ll ", " will "),
  ("'s ", " is "),
  ("'re ", " are "),
  ("alright", "all right"),
  ("itll ", "it will "),
  ("theyll ", "they will "),
  ("youll ", "you will "),
  ("thatll ", "that will "),
  ("its nothing", "it is nothing"),
  ("thats nothing", "that is nothing"),
]

fn spelled_out(line: Str) -> Text {
  var text = line.lower_ascii()
  for (short, long) in contractions { text = text.replace(short, long) }
  text
}

// "I can wait" is no kindness. It says that I have time to spare.
fn kind_words(clause: Clause) -> Str {
  if clause.has("i can wait") { soothing } else { any_kind_words }
}

// After these it's something else that can wait, as in "What I owe you can wait".
const taking_an_object = "owe, tell, ask, behind, for, to, of, with, from"

pub fn says_he_can_wait(clause: Clause) -> Bool {
  clause.before("you can wait")?.ends_with(taking_an_object) == false and is_kind(clause)
}

// These deny nothing that follows them, as in "Having no cab is nothing".
const not_denials = "no cab, no roof, not having, no doubt, dont doubt, no your, no the, no that"

fn is_kind(clause: Clause) -> Bool {
  words = kind_words(clause)
  lead = clause.before(words)?.without(not_denials) else return false
  is_denied = lead.is_negative()
    or lead.has("doubt, deny, nothing, none, nobody, neither, nor")
    or clause.after(words)?.starts_with("no longer, no more") == true
  not is_denied
}

// The denial is a clause of its own in "I don't think, Thwaite, that they can wait". One that goes
// on "so" is about something else.
fn is_disowned(sentence: Sentence) -> Bool {
  for at, clause in sentence.clauses {
    if not clause.ends_with("think, say, saying, believe, suppose") or is_kind(clause) { continue }
    if clause.is_negative() and sentence.clauses.get(at + 1)?.conjunction != "so" { return true }
  }

  false
}
