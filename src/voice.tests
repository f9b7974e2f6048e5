import unicode
import ./bluntness
import ./clauses
import ./samples { his_meanings }

test "nothing that he can say would be a demand or an offer if the player said it" {
  for words in his_meanings().flat_map(phrasings) {
    said = clauses.sentences(words)
    expect not said.any(bluntness.is_demand) and not said.any(bluntness.is_offer)
  }
}

test "nothing that he can say has the words of a request" {
  asking = [
    "please", "back up", "move", "shift", "give way", "my way", "let me", "could you", "can you",
    "would you", "will you", "you must", "you should", "you need", "you have to", "i want",
    "i need",
  ]

  for words in his_meanings().flat_map(phrasings) {
    expect not asking.any(phrase => words.lower_ascii().contains(phrase))
  }
}

test "he has words on every turn, and varies them" (turn: Size) {
  expect his_meanings().all(meaning => not say(meaning, turn).is_blank())
  expect say(:stalls, turn % 100) != say(:stalls, turn % 100 + 1)
}

// The reading of the player's lines gives them the benefit of the doubt, and this gives him none. A
// sentence is suspect unless it opens like a statement, asks nothing, and has no word of wanting,
// obliging or moving.
fn is_suspect(sentence: Str) -> Bool {
  words = unicode
    .split_where(sentence.lower_ascii(), c => not unicode.is_letter(c))
    .filter(word => not word.is_empty())
  opening = words.first_where(word => not interjections.words().has(word)) else return false
  sentence.ends_with("?")
    or sentence.ends_with("!")
    or not openings.words().has(opening)
    or sentence.contains("you to")
    or words.any(word => pressing.words().has(word))
    or words.any(word => moving.words().any(stem => word.starts_with(stem)))
}

const interjections = "ah mm oh no not but just so well now then"
const openings = "i it that there they we she my your the here things nippy"
const pressing = """
  please kindly want wanted wanting need needs needed wish hope ask asking beg insist must should
  ought better got will would could can may might shall let if unless chance obliged grateful
  appreciate prefer rather suggest turn
  """
const moving = "back revers mov shift budg way past pass through room clear pull retreat yield"

fn sentences_of(words: Str) -> List<Text> {
  var marked = copy words
  for mark in [".", "?", "!"] { marked = marked.replace("{mark} ", "{mark}\n") }
  marked.lines().map(sentence => copy sentence)
}

// The suspect sentences that somebody has read, and found to ask for nothing. Read a new one as the
// player would before you add it.
const cleared: List<Text> = [
  "Happen.",
  "Fancy.",
  "Still speaking your mind?",
  "Slow grower.",
  "You can almost watch it.",
  "Do you know, I believe I dropped a glove by the chapel.",
  "It does the gearbox good to run the other way now and then.",
  "Well, there was no need for that.",
  "Oh, were you wanting the lane as well?",
  "You've some lambs with a look of my old ram about them.",
  "I was going to do my gutters, and then I thought, now where's that ladder?",
  "You'd hardly know you'd been in it.",
  "How's that calf?",
  "Chimney drawing well?",
  "My eyebrows are nearly back.",
  "Hark at them.",
  "You'd think lambs could tell the time.",
  "Five tons, that barley.",
  "Funny thing about this spreader.",
  "In reverse, it spreads.",
  "You notice it more, I believe, if you're lambs.",
  "You notice it more, I believe, if you're geese.",
  "Was that a spot of rain?",
  "Bit of a breeze.",
  "Must be a different sort of weather altogether, in a cab.",
  "But then you'd never know what the weather was doing to you.",
  "Was that the church clock?",
  "That must feel like a holiday.",
  "I passed the chapel gate, oh, it seems like last week.",
  "You can't even see the chapel from here.",
  "So wide.",
  "I can count the hinges on the orchard gate from here.",
  "Two.",
  "Old Metcalfe tried this hill backward once.",
  "You don't notice how steep it is, coming down.",
  "I never had the neck for reversing.",
  "They still talk about your reversing, you know, at the county show.",
  "Your father could go backward through a keyhole.",
] + Load.all.map(load => "It's wonderful what {load.noun} will put up with.")

test "every sentence of his is a plain statement, or has been read and cleared" {
  sentences = Set.of(his_meanings().flat_map(phrasings).flat_map(sentences_of)).keys()
  suspects = sentences.filter(sentence => is_suspect(sentence))
  expect suspects.filter(sentence => not cleared.has(sentence)) == []
  expect cleared.filter(sentence => not suspects.has(sentence)) == []
}

test "a request in unusual words would be suspect" {
  request = each(
    "Any chance of going backwards?",
    "Put it in reverse.",
    "Well, hop it.",
    "Now then. Off you go.",
    "Just go.",
    "You first.",
    "The orchard gate, I think?",
    "It's your turn.",
    "It's time you were in reverse.",
    "I'd like you to go.",
    "I'd be obliged if that tractor went.",
    "That tractor has got to go.",
    "There's the gate, so back into it.",
    "I need the lane.",
  )
  expect sentences_of(request).any(is_suspect)
}
