fn all_of(line: Str) -> List<Clause> { sentences(line).flat_map(sentence => sentence.clauses) }

fn texts(line: Str) -> List<Text> { all_of(line).map(clause => clause.text) }

fn clause(line: Str) -> Clause { all_of(line)[0] }

expect texts("Well, I’m LATE and it's raining!") == [" well . ", " im late . ", " its raining . "]
expect texts(" ... please? ").is_empty()

expect texts("Late - again... Well-nigh") == [" late . ", " again . ", " well nigh . "]

test "a sentence knows whether it's a question, and keeps the words that its clauses drop" {
  [echo, answer] = sentences("Me, reverse?! Perhaps, but no.") else panic("not two sentences")
  expect echo.is_question() and echo.clauses.size == 2
  expect not answer.is_question() and answer.whole().text == " perhaps but no . "
}

test "a clause knows which conjunction joins it on" {
  said = all_of("Stop and look, listen and, please, wait but go")
  expect said.map(part => part.conjunction) == ["", "and", "", "and", "but"]
}

test "a phrase matches whole words, unless it's a stem" {
  expect not clause("the train is late").has("rain, rain*")
  expect not clause("it's raining").has("rain")
  expect clause("it's raining").has("snow, rain*")
  expect clause("after you").has("after you .")
  expect not clause("after you left").has("after you .")
}

test "the lead-up stops at the earliest match" {
  expect clause("could you move or reverse").before("reverse, move")?.text == " could you . "
  expect clause("move").before("move")?.is_empty() == true
  expect clause("could you").ends_with("will you, could you")
  expect not clause("could you ever").ends_with("could you")
}

test "the longest phrase is the one that's cut off" {
  expect clause("do back up a bit").after("a, back, back up")?.text == " a bit . "
  expect clause("back up").after("back up")?.is_empty() == true
  expect clause("well why not").before_ending("not, why not")?.text == " well . "
  expect clause("why not me").before_ending("not") is none
}

test "phrases can be taken out" {
  expect clause("well I think you must").without("i think, well").text == " you must . "
  expect clause("well you must").without("well").starts_with("you must")
  expect not clause("well you must").starts_with("you must")
}

test "each denial has the words that follow it" {
  expect clause("don't say I never paid").denied().map(part => part.text)
    == [" say i . ", " paid . "]
  expect clause("I paid").denied().is_empty()
}

test "a thing belongs to the nearest person" {
  expect clause("I expect you're in a hurry").owner("hurry") == :neighbor
  expect clause("you know I'm in a hurry").owner("hurry") == :player
  expect clause("a big trailer you have").owner("trailer") == :neighbor
  expect clause("a big trailer").owner("trailer") is none
}

test "any text can be split and searched" (line: Text) {
  for each_clause in all_of(line) {
    expect not each_clause.is_empty()
    _ = each_clause.owner("a*, é*")
    _ = each_clause.without("a, é").after("b, ü")
  }
}
