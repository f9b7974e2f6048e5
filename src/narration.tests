import ./hints
import ./lane { Lane, Tractor }
import ./meanings { Slip }
import ./remarks { Reading, Remark }
import ./samples { july }

test "he sucks his teeth at a point against him, and brightens at one in his favor" {
  expect reaction(:hints(hints.of_load(july, :player)))
    == "He considers your hay, and sucks his teeth."
  expect reaction(:hints(hints.of_load(july, :neighbor)))
    == "He considers his own ewes, and brightens."
  expect reaction(:calls_in(samples.ram)).contains("hurt")
  expect reaction(:calls_in(samples.ditch)).contains("touched")
  expect reaction(:reassures(hints.of_load(july, :neighbor))).starts_with("He is reassured")
}

test "he looks away from a slip that's taken back" {
  expect reaction(:retracts(Slip { ground: :debt, cost: 1 }))
    == "He looks at the hedge until it has blown over."
}

test "his posture shows who is ahead, and the post van how long is left" {
  // With no errand and no favor to call in, he runs short of answers.
  var ledger = samples.ledger()
  ledger.call_in(samples.ditch)
  in_slippers = Lane { ..july, neighbor: Tractor { ..july.neighbor, errand: none } }
  var talk = Meeting.new(in_slippers, false, false, 0)
  var moods = List<Text>()
  said: List<Remark> = [
    :load(:player),
    :weather(:rain),
    :favor(samples.ram),
    :favor(samples.baler),
    :gate(:neighbor, none),
    :hurry(:player),
    :cab,
  ]
  for remark in said {
    talk.exchange("…", Reading { remark }, edit ledger)
    moods.push("{talk.mind.lead()}: {mood(talk, talk.reply()).trim()}")
  }

  expect moods[3..] == [
    "0: Both engines idle. There is nothing in it.",
    "1: He steals a look over his shoulder.",
    "2: He steals a look over his shoulder. Far off, you hear the post van.",
    "3: His hand has strayed to the gear lever. The post van is here. There's time for one more remark.",
  ]
}

test "he only pours the tea when the player is 5 behind" {
  lead = each(-8..=4)
  expect posture(lead).contains("poured the tea") == (lead <= -5)
}
