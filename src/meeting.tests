import random
import ./favors
import ./lane { Errand, Season }
import ./remarks { Remark }
import ./samples { july }

fn play(said: [Remark], edit ledger: Ledger, has_grudge: Bool = false) -> Meeting {
  var meeting = Meeting.new(july, false, has_grudge, 0)
  for remark in said { meeting.exchange("…", Reading { remark }, edit ledger) }
  meeting
}

test "a player who makes every point gets through" {
  var ledger = samples.ledger()
  meeting = play(
    [
      :weather(:rain),
      :favor(samples.ram),
      :favor(samples.baler),
      :load(:player),
      :gate(:neighbor, none),
      :hurry(:player),
      :cab,
      :reversing(:neighbor, :easy),
    ],
    edit ledger,
  )
  expect meeting.ending == :gives_way
  expect ledger.tally(:player) == favors.Tally { owed: [], owing: [] }
}

test "a player who admires the day and then sits there backs up" {
  var ledger = samples.ledger()
  expect play([:weather(:fine), :silence], edit ledger).ending is none
  expect play([:weather(:fine), :silence, :silence], edit ledger).ending == :prevails
}

test "a favor that he has called in can't be called again, even at the next meeting" {
  var ledger = samples.ledger()
  expect play([:favor(samples.ram)], edit ledger).lines[2].meaning == :calls_in(samples.ditch)

  next = play([:favor(samples.baler), :favor(samples.ditch)], edit ledger)
  expect next.lines[2].meaning is :hints(_)
  expect next.lines[3].meaning == :harps_on(samples.ditch)
}

test "small talk changes nothing" {
  var ledger = samples.ledger()
  meeting = play(List.filled(20, Remark.small_talk), edit ledger)
  expect meeting.remarks_left == 8 and meeting.mind == Mind { lane: july }
  expect meeting.lines.size == 41
}

test "a grudge starts the player two behind" {
  var ledger = samples.ledger()
  expect play([], edit ledger, has_grudge: true).mind.debt == -2
}

test "any conversation ends within eight remarks, and he only ever helps himself" (
  seed: u32,
  season: Season,
  errand: Errand?,
  said: List<Reading>,
) {
  var rng = random.new(seed)
  var ledger = favors.draw(edit rng)
  var meeting = Meeting.new(lane.draw(edit rng, season, errand), false, false, seed)
  for reading in said + List.filled(8, Reading { remark: :silence }) {
    if meeting.ending is none { meeting.exchange("…", reading, edit ledger) }
  }

  expect meeting.ending is not none
  expect meeting.lines.count(line => line.speaker is :player and line.meaning is not :nothing) <= 8
  expect meeting.lines.all(line => line.speaker is :player or line.meaning.points() <= 0)
}
