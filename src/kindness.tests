fn is_kindly(line: Str) -> Bool { remainder(line) is not none }

// Returns whether just these words are left of the line.
fn leaves(line: Str, words: Str) -> Bool {
  left = remainder(line) else return false
  clauses.joined(left.flat_map(sentence => sentence.clauses)) == clauses.sentences(words)[0].whole()
}

test "each of the ticket's phrases is kind, contracted or not" {
  apostrophe = each("'", "’")
  said = [
    "Never mind the milk.",
    "Don't worry, the milk.",
    "Do not worry, the milk.",
    "I wouldn't worry, the milk.",
    "I would not worry, the milk.",
    "I'd not worry, the milk.",
    "The milk can wait.",
    "The milk will keep.",
    "The milk'll keep.",
    "The milk will be fine.",
    "THE MILK'LL BE JUST FINE!",
    "The milk will be all right.",
    "The milk'll be alright.",
    "The milk is nothing.",
    "The milk's really nothing.",
  ]

  expect said.filter(line => not leaves(line.replace("'", apostrophe), "the milk")) == []
}

test "and so are a few others, and a pronoun's contraction without its apostrophe" {
  said = [
    "Don't you worry.",
    "You needn't worry.",
    "I shouldn't worry.",
    "No need to worry.",
    "Not to worry.",
    "They're nothing.",
    "dont worry",
    "itll keep",
    "theyll be fine",
    "thats nothing",
  ]

  expect said.filter(line => not is_kindly(line)) == []
}

const statements = ["can wait", "will keep", "will be fine", "will be all right", "is nothing"]

test "kind words that are denied aren't kind" {
  frame = each(
    "I don't think the milk _.",
    "I wouldn't say that the milk _.",
    "I never said the milk _.",
    "I don't think, Thwaite, that the milk _.",
    "The milk _, I don't think.",
    "It isn't true that the milk _.",
    "I doubt the milk _.",
    "No milk _.",
    "None of the milk _.",
    "Nobody thinks the milk _.",
    "The milk _ no longer.",
  )
  expect statements.filter(words => is_kindly(frame.replace("_", words))) == []

  said = [
    "The milk can't wait.",
    "The milk won't keep.",
    "The milk'll not be fine.",
    "The milk will never be all right.",
    "The milk isn't nothing.",
    "The milk's not nothing.",
    "I'm not saying never mind.",
    "I won't say don't worry.",
  ]

  expect said.filter(is_kindly) == []
}

test "a negative that belongs to something else denies nothing" {
  frame = each(
    "No, the milk _.",
    "No the milk _.",
    "No doubt the milk _.",
    "I don't doubt that the milk _.",
    "Don't you think the milk _?",
    "The milk _, won't it?",
    "The milk _, don't you think?",
    "I don't think so, the milk _.",
    "The milk _ if it's not shaken.",
    "I'm not blind, the milk _.",
    "Having no cab _.",
  )
  expect statements.filter(words => not is_kindly(frame.replace("_", words))) == []
}

test "saying that I can wait isn't kind, and stays in a line that is" {
  expect not is_kindly(each("I can wait.", "I can wait for your lambs."))
  expect leaves(each("Never mind, I can wait.", "Never mind I can wait."), "I can wait")
}

test "any text can be searched for them" (line: Text) { expect is_kindly("Never mind. {line}") }
