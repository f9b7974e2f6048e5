import ./bluntness
import ./clauses
import ./favors { Favor }
import ./hints { Reason }
import ./lane { Side }

// Every meaning that he has words for.
fn his_meanings() -> List<Meaning> {
  var all: List<Meaning> = [:nothing, :stands_firm, :bears_grudge, :stalls]
  for ending in Ending.all { all.push(:ends(ending)) }
  for deed in Deed.all { all.push(:calls_in(Favor { deed, by: :neighbor })) }
  for about in Side.all {
    for reason in Reason.all {
      for load in Load.all { all.push(:hints(Hint { about, reason, load, weight: 1 })) }
    }
  }

  all
}

test "nothing that he can say would be a demand or an offer if the player said it" {
  for words in his_meanings().flat_map(phrasings) {
    said = clauses.sentences(words)
    expect not said.any(bluntness.is_demand) and not said.any(bluntness.is_offer)
  }
}

test "nothing that he can say has the words of a request" {
  asking = [
    "please", "back up", "move", "shift", "give way", "my way", "let me", "could you", "can you",
    "would you", "will you", "you must", "you should", "you need", "you have to", "i want",
    "i need",
  ]

  for words in his_meanings().flat_map(phrasings) {
    expect not asking.any(phrase => words.lower_ascii().contains(phrase))
  }
}

test "he has words on every turn, and varies them" (turn: Size) {
  expect his_meanings().all(meaning => not say(meaning, turn).is_blank())
  expect say(:stalls, turn % 100) != say(:stalls, turn % 100 + 1)
}
