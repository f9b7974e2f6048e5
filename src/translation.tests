import ./meeting { Meeting }
import ./samples { july }
import ./voice

test "every line has its translation under it, and the scores add up to his reckoning" {
  var ledger = samples.ledger()
  var talk = Meeting.new(july, false, false, 0)
  talk.exchange("Looks like rain.", :weather(:rain), edit ledger)
  talk.exchange("After you.", :offer, edit ledger)
  expect reprint(talk.lines).lines() == [
    `Thwaite: "Now then."`,
    `       = I am not backing up.`,
    "",
    `    You: "Looks like rain."`,
    `       = My hay will suffer in the rain. I'm in more of a hurry.`,
    `         [hurry: 3 to you]`,
    "",
    `Thwaite: "That ditch has grown over nicely. You'd hardly know you'd been in`,
    `         it."`,
    `       = You owe me for the tow out of the ditch. [debt: 3 to him]`,
    "",
    `    You: "After you."`,
    `       = I'll back up.`,
    "",
    `Thwaite: "Well, there was no need for that."`,
    `       = You didn't have to, and now I owe you. Blast.`,
  ]
  expect reckoning(talk.mind)
    == "His reckoning: hurry 3 to you, reversing level, debt 3 to him. In all, level."
}

test "a translation is in the speaker's own person" {
  gate: Meaning = :hints(hints.of_gate(july, :player))
  expect blunt(:player, gate) == "There's a gate right behind me. I could be in it by now."
  expect blunt(:neighbor, gate) == "There's a gate right behind you. You could be in it by now."
  expect blunt(:player, :calls_in(samples.ditch)) == "I owe you for the tow out of the ditch."
}

test "every meaning has a translation" (speaker: Side, meaning: Meaning) {
  expect not blunt(speaker, meaning).is_blank()
}

// He's proved to drop no other kind of hint.
fn helps_him_and_fits_the_load(hint: Hint) -> Bool {
  hint.helps() is :neighbor and match hint.reason {
    :restless => hint.load.handling is :restless
    :awkward => hint.load.handling is :awkward
    :nimble => hint.load.handling is :nimble
    :threatened => hint.load.fears is not none
    else => true
  }
}

// Only a reader can tell that a wording hints at its translation and asks for nothing. So when this
// test fails, read the new lines before you copy them into the file.
const phrasebook: [u8] = embed "golden/phrasebook.txt"

test "all that he can say is in the phrasebook, above what it means" {
  var entries = List<Text>()
  for meaning in samples.his_meanings() {
    if meaning is :hints(hint) and not helps_him_and_fits_the_load(hint) { continue }

    wordings = voice.phrasings(meaning).join("\n")
    entries.push_unique("{wordings}\n  = {blunt(:neighbor, meaning)}")
  }

  listed = phrasebook.utf8_lossy().trim().split_text("\n\n").map(entry => copy entry)
  expect entries.filter(entry => not listed.has(entry)) == []
  expect listed.filter(entry => not entries.has(entry)) == []
}
