import ./meeting { Meeting }
import ./samples { july }

test "every line has its translation under it, and the scores add up to his reckoning" {
  var ledger = samples.ledger()
  var talk = Meeting.new(july, false, false, 0)
  talk.exchange("Looks like rain.", :weather(:rain), edit ledger)
  talk.exchange("After you.", :offer, edit ledger)
  expect reprint(talk.lines).lines() == [
    `Thwaite: "Now then."`,
    `       = I am not backing up.`,
    "",
    `    You: "Looks like rain."`,
    `       = My hay will suffer in the rain. I'm in more of a hurry.`,
    `         [hurry: 3 to you]`,
    "",
    `Thwaite: "That ditch has grown over nicely. You'd hardly know you'd been in`,
    `         it."`,
    `       = You owe me for the tow out of the ditch. [debt: 3 to him]`,
    "",
    `    You: "After you."`,
    `       = I'll back up.`,
    "",
    `Thwaite: "Well, there was no need for that."`,
    `       = You didn't have to, and now I owe you. Blast.`,
  ]
  expect reckoning(talk.mind)
    == "His reckoning: hurry 3 to you, reversing level, debt 3 to him. In all, level."
}

test "a translation is in the speaker's own person" {
  gate: Meaning = :hints(hints.of_gate(july, :player))
  expect blunt(:player, gate) == "There's a gate right behind me. I could be in it by now."
  expect blunt(:neighbor, gate) == "There's a gate right behind you. You could be in it by now."
  expect blunt(:player, :calls_in(samples.ditch)) == "I owe you for the tow out of the ditch."
}

test "every meaning has a translation" (speaker: Side, meaning: Meaning) {
  expect not blunt(speaker, meaning).is_blank()
}
