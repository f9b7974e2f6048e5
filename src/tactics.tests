import random
import ./favors
import ./lane { Lane, Season, Side, Tractor }
import ./meanings { Slip }
import ./samples { july }

const in_slippers = Lane { ..july, neighbor: Tractor { ..july.neighbor, errand: none } }
const about_rain: Meaning = :hints(hints.of_weather(july, :rain))
const about_hay: Meaning = :hints(hints.of_load(july, :player))

// He's given no excuse to take back here. `after_excuse` gives him one.
fn answer(lead: Int, heard: Meaning, lane: Lane = july, is_time_up: Bool = false) -> Meaning {
  reply(Mind { lane, hurry: lead }, samples.ledger(), heard, is_time_up)
}

test "he answers on the question that was raised" {
  expect answer(1, about_rain) is :hints(hint) and hint.reason.ground == :hurry
  expect answer(1, about_hay) == :hints(hints.of_gate(july, :player))
}

test "he spends a favor to answer one, or when he's pressed and has somewhere to be" {
  expect answer(2, :calls_in(samples.ram), in_slippers) == :calls_in(samples.ditch)
  expect answer(0, :calls_in(samples.ram)) is :hints(_)
  expect answer(3, about_rain) == :calls_in(samples.ditch)
  expect answer(2, about_rain) is :hints(_)
  expect answer(3, about_rain, in_slippers) is :hints(_)
}

test "a decisive lead ends it, and he doesn't waste a favor on a lost cause" {
  expect answer(7, about_rain) == :calls_in(samples.ditch)
  expect answer(8, about_rain) == :ends(:gives_way)
  expect answer(-4, about_rain) is :hints(_)
  expect answer(-5, about_rain) == :ends(:prevails)
}

test "with nothing left to say, he gives way if he's behind" {
  mind = Mind { lane: july, raised: hints.available(july, :neighbor) }
  expect reply(mind, Ledger.new(), :waits, false) == :stalls
  expect reply(Mind { ..mind, debt: 1 }, Ledger.new(), :waits, false) == :ends(:gives_way)
}

test "when time is up, a tie goes to Thwaite" {
  expect answer(1, :waits, is_time_up: true) == :ends(:gives_way)
  expect answer(0, :waits, is_time_up: true) == :ends(:prevails)
}

test "a demand loses, and an offer is a favor unless the player was losing" {
  expect answer(9, :demands) == :ends(:is_offended)
  expect answer(0, :offers) == :ends(:is_obliged)
  expect answer(-1, :offers) == :ends(:prevails)
}

test "he takes no advantage of small talk" {
  expect answer(each(-9, 0, 9), :nothing, is_time_up: each(false, true)) == :nothing
}

test "nor of a slip that's taken back, and it never ends the meeting" {
  heard: Meaning = :retracts(Slip { ground: :hurry, cost: 2 })
  expect answer(each(-9, 0, 4), heard, is_time_up: each(false, true)) == :lets_it_pass
}

test "with time left, he gives way only if no hint would leave him less than 5 behind" (
  seed: u32,
  season: Season,
  is_raised: [Bool; 12],
  heard: Meaning,
) {
  var rng = random.new(seed)
  ledger = favors.draw(edit rng)
  scene = lane.draw(edit rng, season, none)
  var raised = List<hints.Hint>(), unsaid = List<hints.Hint>()
  for at, hint in hints.available(scene, :neighbor) {
    if is_raised[at] { raised.push(hint) } else { unsaid.push(hint) }
  }

  for lead in -4..12 {
    if reply(Mind { lane: scene, hurry: lead, raised }, ledger, heard, false) == :ends(:gives_way) {
      expect unsaid.all(hint => lead - hint.weight >= 5)
    }
  }
}

// Two of his hints are worth 3 here: the cold for his lambs, and the icy hill.
const icy = Lane { ..july, sky: :cold, neighbor: Tractor { ..july.neighbor, load: :lambs } }

test "if his favor wouldn't save him, he drops a hint that would, on the question raised" {
  var ledger = Ledger.new()
  ledger.record(Favor { deed: :ladder, by: :neighbor })
  mind = Mind { lane: icy, hurry: 7 }
  expect reply(mind, ledger, about_rain, false) == :hints(hints.make(icy, :neighbor, :threatened))
  expect reply(mind, ledger, about_hay, false) == :hints(hints.make(icy, :neighbor, :uphill))

  // He still prefers the favor where it's enough.
  expect reply(Mind { ..mind, hurry: 6 }, ledger, about_rain, false) is :calls_in(_)
}

test "but he doesn't spend a favor that he's unwilling to, even to save himself" {
  expect answer(7, about_rain, in_slippers) == :ends(:gives_way)
}

// His mind just after the player's hint has counted, and left the player `lead` ahead.
fn after_excuse(hint: hints.Hint, lead: Int, times_answered: Size = 0) -> Mind {
  var mind = Mind { lane: july, debt: lead - Meaning.hints(hint).points() }
  mind.answered = List.filled(times_answered, hints.make(july, :player, :busy))
  mind.absorb(:player, :hints(hint))
  mind
}

fn reply_to(hint: hints.Hint, mind: Mind, is_time_up: Bool = false) -> Meaning {
  reply(mind, samples.ledger(), :hints(hint), is_time_up)
}

test "he takes back an excuse worth 2 or more just when it leaves the player ahead" {
  excuse = each(hints.of_weather(july, :rain), hints.of_load(july, :player))
  lead = each(-6..=6)
  expect reply_to(excuse, after_excuse(excuse, lead, times_answered: each(0, 1)))
    == if lead > 0 { :reassures(excuse) } else { answer(lead, :hints(excuse)) }
}

test "he takes back one worth 1 only if he would otherwise back up" {
  clumsy = hints.make(july, :player, :clumsy)
  expect reply_to(clumsy, after_excuse(clumsy, 2)) is :hints(_)
  expect reply_to(clumsy, after_excuse(clumsy, 5)) == :calls_in(samples.ditch)

  lead = each(-4..=5)
  speechless = Mind { ..after_excuse(clumsy, lead), raised: hints.available(july, :neighbor) }
  expect reply(speechless, Ledger.new(), :hints(clumsy), false)
    == if lead > 0 { :reassures(clumsy) } else { :stalls }
}

test "he has no third reassurance, and none when time is up" {
  excuse = hints.of_weather(july, :rain)
  lead = each(1..=8)
  expect reply_to(excuse, after_excuse(excuse, lead, times_answered: 2)) == answer(lead, about_rain)
  expect reply_to(excuse, after_excuse(excuse, lead), is_time_up: true) == :ends(:gives_way)
}

test "he answers nothing but the player's own excuses" {
  hint = hints.make(july, each(Side.all), each(hints.Reason.all))
  is_answered = reply_to(hint, after_excuse(hint, 8)) is :reassures(_)
  expect is_answered == (hint.about is :player and hint.helps() is :player)
}
