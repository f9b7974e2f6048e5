import ./remarks { Remark }

// Plays the next meeting, and offers to back up if the remarks don't finish it.
fn Year.meet(edit self, said: [Remark]) -> Meeting {
  for remark in said + [:offer] {
    if @meeting.ending is none { @exchange("…", Reading { remark }) }
  }

  talk = @meeting
  _ = @close()
  talk
}

test "a year has four meetings and one free day, which isn't the last" (seed: u32) {
  var game = Year.new(seed)
  for season in Season.all { expect game.meet([]).mind.lane.season == season }
  expect game.is_over()
  expect game.outcomes.count(outcome => outcome.errand is none) == 1
  expect game.outcomes[3].errand is not none
}

test "backing up handsomely earns a favor, which can be called in once" (seed: u32) {
  var game = Year.new(seed)
  april = Favor { deed: :april_reversal, by: :player }
  _ = game.meet([])
  expect game.meet([:favor(april)]).lines[1].meaning == :calls_in(april)
  expect game.meet([:favor(april)]).lines[1].meaning == :harps_on(april)
}

test "backing up when beaten earns nothing" (seed: u32) {
  var game = Year.new(seed)
  _ = game.meet([:weather(:fine)])
  expect game.ledger.find(:april_reversal) is none
}

test "a bluff that he has reassured me about still makes him wary" {
  var game = Year.new(7)
  expect game.meet([:hurry(:player)]).lines[2].meaning is :reassures(_)
  expect game.outcomes[0].has_bluffed and game.meeting.mind.is_wary
}

test "asking outright isn't forgiven all year" (seed: u32) {
  var game = Year.new(seed)
  expect game.meet([:demand]).lines[0].meaning == :stands_firm
  for _ in 0..3 { expect game.meet([]).lines[0].meaning == :bears_grudge }
}

test "he believes in the player's hurry until the day that it isn't true" (seed: u32) {
  var game = Year.new(seed), has_cried_wolf = false
  for _ in Season.all {
    talk = game.meet([:hurry(:player)])
    expect (talk.lines[1].meaning is :fibs(_)) == has_cried_wolf
    if talk.mind.lane.player.errand is none { has_cried_wolf = true }
  }
}
