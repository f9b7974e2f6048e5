import random
import ./favors
import ./hints
import ./lane { Errand, Season }
import ./meanings
import ./remarks { Remark }
import ./samples { july }

fn play(said: [Remark], edit ledger: Ledger, has_grudge: Bool = false) -> Meeting {
  var meeting = Meeting.new(july, false, has_grudge, 0)
  for remark in said { meeting.exchange("…", Reading { remark }, edit ledger) }
  meeting
}

test "a player who makes every point gets through" {
  var ledger = samples.ledger()
  meeting = play(
    [
      :weather(:rain),
      :favor(samples.ram),
      :favor(samples.baler),
      :load(:player),
      :gate(:neighbor, none),
      :hurry(:player),
      :cab,
      :reversing(:neighbor, :easy),
    ],
    edit ledger,
  )
  expect meeting.ending == :gives_way
  expect ledger.tally(:player) == favors.Tally { owed: [], owing: [] }
}

test "a player who admires the day and then sits there backs up" {
  var ledger = samples.ledger()
  expect play([:weather(:fine), :silence], edit ledger).ending is none
  expect play([:weather(:fine), :silence, :silence], edit ledger).ending == :prevails
}

test "a favor that he has called in can't be called again, even at the next meeting" {
  var ledger = samples.ledger()
  expect play([:favor(samples.ram)], edit ledger).lines[2].meaning == :calls_in(samples.ditch)

  next = play([:favor(samples.baler), :favor(samples.ditch)], edit ledger)
  expect next.lines[2].meaning is :hints(_)
  expect next.lines[3].meaning == :harps_on(samples.ditch)
}

test "small talk changes nothing" {
  var ledger = samples.ledger()
  meeting = play(List.filled(20, Remark.small_talk), edit ledger)
  expect meeting.remarks_left == 8 and meeting.mind == Mind { lane: july }
  expect meeting.lines.size == 41
}

test "a grudge starts the player two behind" {
  var ledger = samples.ledger()
  expect play([], edit ledger, has_grudge: true).mind.debt == -2
}

test "taking back a slip returns its points on its question, and his answer stands" {
  (slip, ground, cost) = each(
    (Remark.weather(:fine), Ground.hurry, 2),
    (Remark.hill, Ground.reversing, 1),
    (Remark.leisure(:neighbor), Ground.hurry, 1),  // He doesn't believe it.
    (Remark.favor(samples.ditch), Ground.debt, 3),
  )
  var ledger = samples.ledger()
  meeting = play([slip, :small_talk, :retraction], edit ledger)
  expect meeting.heard().meaning.effect() == meanings.Effect { ground, points: cost }
  expect meeting.reply().meaning == :lets_it_pass and meeting.remarks_left == 7

  answer = meeting.lines[2].meaning
  expect [meeting.mind.hurry, meeting.mind.reversing, meeting.mind.debt]
    == Ground.all.map(question => answer.points_on(question))
}

test "only the latest remark can be taken back, only if it cost points, and only once" {
  said = each<List<Remark>>(
    [],
    [:weather(:rain)],
    [:hill, :silence],
    [:hill, :hill],
    [:hill, :cab],
    [:hill, :retraction],
    [:hill, :retraction, :hill],
  )
  var ledger = samples.ledger()
  expect play(said + [:retraction], edit ledger).heard().meaning == :nothing
}

test "his grudge is no slip of the player's" {
  var ledger = samples.ledger()
  expect play([:retraction], edit ledger, has_grudge: true).mind.debt == -2
}

test "trying with nothing to take back doesn't use up the chance" {
  var ledger = samples.ledger()
  expect play([:retraction, :hill, :retraction], edit ledger).heard().meaning is :retracts(_)
}

test "a hint that's taken back is fresh for either farmer, and his answer isn't" {
  ewes = hints.of_load(july, :neighbor)
  var ledger = samples.ledger()
  meeting = play([:load(:neighbor), :retraction], edit ledger)
  expect meeting.mind.raised.map(hint => Meaning.hints(hint)) == [meeting.lines[2].meaning]
  expect meeting.mind.interpret(:load(:neighbor), ledger) == :hints(ewes)
  expect play([:load(:neighbor), :retraction, :cab], edit ledger).reply().meaning == :hints(ewes)
}

test "his answer to a slip that's taken back can still be answered" {
  var ledger = samples.ledger()
  var meeting = play([:weather(:fine), :retraction], edit ledger)
  meeting.exchange("…", Reading { remark: :small_talk, trouble: :load }, edit ledger)
  expect meeting.heard().meaning == :reassures(hints.of_load(july, :neighbor))
}

test "a favor that's taken back stays spent, and raking it up can be taken back too" {
  var ledger = samples.ledger()
  _ = play([:favor(samples.ditch), :retraction], edit ledger)
  next = play([:favor(samples.ditch), :retraction], edit ledger)
  expect next.lines[1].meaning == :harps_on(samples.ditch) and next.mind.debt == 0
  expect not ledger.is_open(samples.ditch)
}

test "taking back a slip doesn't end the meeting, even with the player still 5 behind" {
  var ledger = samples.ledger()
  meeting = play([:hill, :leisure(:neighbor), :retraction], edit ledger)
  expect meeting.heard().meaning is :retracts(_)
  expect meeting.mind.lead() <= -5 and meeting.ending is none
}

test "any conversation ends within eight remarks, and he only ever helps himself" (
  seed: u32,
  season: Season,
  errand: Errand?,
  said: List<Reading>,
) {
  var rng = random.new(seed)
  var ledger = favors.draw(edit rng)
  var meeting = Meeting.new(lane.draw(edit rng, season, errand), false, false, seed)
  for reading in said + List.filled(8, Reading { remark: :silence }) {
    if meeting.ending is none { meeting.exchange("…", reading, edit ledger) }
  }

  expect meeting.ending is not none
  mine = meeting.lines.filter(line => line.speaker is :player)
  expect mine.count(line => line.meaning is not (:nothing | :retracts(_))) <= 8
  expect mine.count(line => line.meaning is :retracts(_)) <= 1
  expect meeting.lines.all(line => line.speaker is :player or line.meaning.points() <= 0)
}
