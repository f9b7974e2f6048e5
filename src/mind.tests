import ./lane { Tractor, Weather }
import ./samples { july }

// Returns hurry, reversing and debt after he has heard the remarks.
fn after(take mind: Mind, said: [Remark]) -> (Int, Int, Int) {
  for remark in said {
    mind.absorb(:player, mind.interpret(remark, samples.ledger()))
  }

  (mind.hurry, mind.reversing, mind.debt)
}

const fresh = Mind { lane: july }

test "each remark moves the question that it bears on" {
  expect after(fresh, [:weather(:rain)]) == (3, 0, 0)
  expect after(fresh, [:load(:player), :gate(:neighbor, none)]) == (0, 4, 0)
  expect after(fresh, [:favor(samples.ram)]) == (0, 0, 2)
  expect after(fresh, [:reversing(:neighbor, :easy), :cab]) == (2, 1, 0)
}

test "a careless remark makes his case for him" {
  expect after(fresh, [:weather(:fine)]) == (-2, 0, 0)
  expect after(fresh, [:load(:neighbor), :hill]) == (-2, -1, 0)
  expect after(fresh, [:favor(samples.ditch)]) == (0, 0, -3)
  expect after(fresh, [:leisure(:player)]) == (-2, 0, 0)
}

test "a hint counts once, however it's put" {
  expect after(fresh, [:weather(:rain), :weather(:rain)]) == (3, 0, 0)
  expect after(fresh, [:weather(:cold), :weather(:wind), :cab]) == (2, 0, 0)
}

test "he knows where the gates are, but won't correct a mistake that suits him" {
  expect after(fresh, [:gate(:player, :hard)]) == (0, -1, 0)
  expect after(fresh, [:gate(:neighbor, :hard)]) == (0, -1, 0)
  expect fresh.interpret(:gate(:player, :hard), samples.ledger()) is :fibs(_)
  expect fresh.interpret(:gate(:neighbor, :hard), samples.ledger()) is :hints(_)
}

test "he takes the player's hurry on trust until he's wary, and knows his own" {
  expect after(fresh, [:hurry(:player)]) == (2, 0, 0)
  expect after(Mind { ..fresh, is_wary: true }, [:hurry(:player)]) == (-1, 0, 0)
  expect after(fresh, [:leisure(:neighbor)]) == (-1, 0, 0)

  in_slippers = Lane { ..july, neighbor: Tractor { ..july.neighbor, errand: none } }
  expect after(Mind { lane: in_slippers }, [:leisure(:neighbor)]) == (2, 0, 0)
}

test "bringing up a spent favor counts against the player" {
  var ledger = samples.ledger()
  ledger.call_in(samples.ram)
  meaning = fresh.interpret(:favor(samples.ram), ledger)
  expect meaning == :harps_on(samples.ram) and meaning.points() == -1
}

const troubles: List<Trouble> =
  [Trouble.load, :gate, :hill, :cab, :time] + Weather.all.map(weather => Trouble.weather(weather))

// Returns the troubles that the player could make light of.
fn answers(mind: Mind) -> List<Trouble> {
  troubles.filter(
    trouble => mind.hear(Reading { remark: :small_talk, trouble }, samples.ledger())
      is :reassures(_)
  )
}

// Who speaks makes no difference to what can be answered.
fn having_heard(said: [Meaning], lane: Lane = july) -> Mind {
  var mind = Mind { lane }
  for meaning in said { mind.absorb(:neighbor, meaning) }
  mind
}

test "an excuse is answered by its own trouble, or by weather that would raise it" {
  lane = Lane { ..july, without_cab: :neighbor }
  (reason, expected) = each(
    (hints.Reason.restless, "[load]"),
    (hints.Reason.awkward, "[load]"),
    (hints.Reason.threatened, "[load, weather(heat)]"),
    (hints.Reason.exposed, "[cab, weather(cold), weather(wind)]"),
    (hints.Reason.busy, "[time]"),
    (hints.Reason.far_gate, "[gate]"),
    (hints.Reason.uphill, "[hill, weather(mud)]"),
    (hints.Reason.blind, "[weather(fog)]"),
  )
  expect "{answers(having_heard([:hints(hints.make(lane, :neighbor, reason))], lane))}" == expected
}

test "the player can answer no hint but an excuse of his" {
  hint = hints.make(july, each(Side.all), each(hints.Reason.all))
  if hint.about is :player or hint.helps() is :player {
    expect answers(having_heard([:hints(hint)])) == []
  }
}

const his_ewes = hints.of_load(july, :neighbor)

test "only small talk can come between an excuse and its answer" {
  expect answers(having_heard([:hints(his_ewes), :nothing, :nothing])) == [:load]

  between: Meaning = each(
    Meaning.waits,
    Meaning.stalls,
    Meaning.repeats(his_ewes),
    Meaning.reassures(his_ewes),
    Meaning.calls_in(samples.ditch),
    Meaning.hints(hints.of_gate(july, :player)),
  )
  expect answers(having_heard([:hints(his_ewes), between])) == []
}

test "a reassurance takes the points back, and the excuse has still come up" {
  mind = having_heard([:hints(his_ewes), :reassures(his_ewes)])
  expect (mind.hurry, mind.reversing, mind.debt) == (0, 0, 0)
  expect mind.hear(Reading { remark: :load(:neighbor), trouble: :load }, samples.ledger())
    == :repeats(his_ewes)
}

test "the player has two reassurances, however many Thwaite has used" {
  var said = List<Meaning>()
  mine = each(0..=2)
  for (about, times) in [(Side.neighbor, mine), (Side.player, each(0..=2))] {
    for reason in [hints.Reason.busy, :uphill][..times] {
      excuse = hints.make(july, about, reason)
      said.extend([:hints(excuse), :reassures(excuse)])
    }
  }

  said.push(:hints(his_ewes))
  expect answers(having_heard(said)).has(:load) == (mine < 2)
}
