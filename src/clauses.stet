// Splits a typed line into clauses, and finds phrases in them.
//
// A *vocabulary* is a list of phrases, separated by commas. A phrase matches whole words, but one
// that ends in * matches any ending, and one that ends in " ." has to finish the clause.
import unicode
import ./lane { Side }

// The words are in lower case with no apostrophes, and each has a space on both sides. A period
// follows the last.
pub type Clause { text: Text }

const conjunctions = ["and", "but", "so", "because"]

const fillers = [
  "please", "kindly", "just", "now", "then", "oh", "oi", "hey", "ok", "okay", "alright", "possibly",
  "perhaps", "maybe", "really", "bloody", "damn", "mr", "thwaite",
]

pub fn split(line: Str) -> List<Clause> {
  plain = unicode.lower(line).replace("'", "").replace("’", "")
  var clauses = List<Clause>()
  for part in unicode.split_where(plain, c => c is ',' | '.' | ';' | ':' | '!' | '?' | '—') {
    words = unicode
      .split_where(part, c => not unicode.is_letter(c))
      .filter(word => not word.is_empty() and not fillers.has(word))
    for run in words.split_where(word => conjunctions.has(word)) {
      if not run.is_empty() { clauses.push(Clause { text: " {run.join(" ")} . " }) }
    }
  }

  clauses
}

fn pattern(phrase: Str) -> Text {
  trimmed = phrase.trim()
  if trimmed.strip_suffix("*") is some(stem) { " {stem}" } else { " {trimmed} " }
}

pub fn Clause.has(self, vocabulary: Str) -> Bool { @before(vocabulary) is not none }

// Returns the words that lead up to the earliest match, or none if nothing matches.
pub fn Clause.before(self, vocabulary: Str) -> Clause? {
  at = try vocabulary.split(',').filter_map(phrase => @text.find_bytes(pattern(phrase))).min()
  Clause { text: "{@text[..at]} . " }
}

pub fn Clause.is_empty(self) -> Bool { @text == " . " }

pub fn Clause.is_one_word(self) -> Bool { @text.count(" ") == 3 }

pub fn Clause.ends_with(self, vocabulary: Str) -> Bool {
  vocabulary.split(',').any(phrase => @text.ends_with("{pattern(phrase)}. "))
}

pub fn Clause.is_negative(self) -> Bool {
  @has("no, not, never, hardly, cant, cannot, couldnt, wont, dont, isnt, arent, havent, aint")
}

table person(word: Str) -> Side? {
  "i" or "im" or "ive" or "ill" or "id" or "me" or "my" or "mine" or "this" or "these" => :player
  "you" or "youre" or "youve" or "youll" or "youd" or "your" or "yours" => :neighbor
  "that" or "thats" or "those" => :neighbor
  else                         => none
}

// Says whose thing the matching phrase is: the last person named before it, or else the first
// after.
pub fn Clause.owner(self, vocabulary: Str) -> Side? {
  lead = try @before(vocabulary)
  lead.text.words().filter_map(person).last() else @text.words().filter_map(person).first()
}
