fn texts(line: Str) -> List<Text> { split(line).map(clause => clause.text) }

fn clause(line: Str) -> Clause { split(line)[0] }

expect texts("Well, I’m LATE and it's raining!") == [" well . ", " im late . ", " its raining . "]
expect texts(" ... please? ").is_empty()

test "a phrase matches whole words, unless it's a stem" {
  expect not clause("the train is late").has("rain, rain*")
  expect not clause("it's raining").has("rain")
  expect clause("it's raining").has("snow, rain*")
  expect clause("after you").has("after you .")
  expect not clause("after you left").has("after you .")
}

test "the lead-up stops at the earliest match" {
  expect clause("could you move or reverse").before("reverse, move")?.text == " could you . "
  expect clause("move").before("move")?.is_empty() == true
  expect clause("could you").ends_with("will you, could you")
  expect not clause("could you ever").ends_with("could you")
}

test "a thing belongs to the nearest person" {
  expect clause("I expect you're in a hurry").owner("hurry") == :neighbor
  expect clause("you know I'm in a hurry").owner("hurry") == :player
  expect clause("a big trailer you have").owner("trailer") == :neighbor
  expect clause("a big trailer").owner("trailer") is none
}

test "any text can be split and searched" (line: Text) {
  for each_clause in split(line) {
    expect not each_clause.is_empty()
    _ = each_clause.owner("a*, é*")
  }
}
