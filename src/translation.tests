import ./favors { Deed }
import ./hints { Ground, Reason }
import ./lane { Load }
import ./meanings { Slip }
import ./meeting { Meeting }
import ./remarks { Reading }
import ./samples { july }
import ./voice

test "every line has its translation under it, and the scores add up to his reckoning" {
  var ledger = samples.ledger()
  var talk = Meeting.new(july, false, false, 0)
  talk.exchange("Looks like rain.", Reading { remark: :weather(:rain) }, edit ledger)
  talk.exchange("How's the ram?", Reading { remark: :favor(samples.ram) }, edit ledger)
  talk.exchange("After you.", Reading { remark: :offer }, edit ledger)
  expect reprint(talk.lines).lines() == [
    `Thwaite: "Now then."`,
    `       = I am not backing up.`,
    "",
    `    You: "Looks like rain."`,
    `       = My hay will suffer in the rain. I'm in more of a hurry.`,
    `         [hurry: 3 to you]`,
    "",
    `Thwaite: "It's wonderful what hay will put up with."`,
    `       = I don't care about your hay. [hurry: 3 to him]`,
    "",
    `    You: "How's the ram?"`,
    `       = You owe me for the loan of the ram. [debt: 2 to you]`,
    "",
    `Thwaite: "That ditch has grown over nicely. You'd hardly know you'd been in`,
    `         it."`,
    `       = You owe me for the tow out of the ditch. [debt: 3 to him]`,
    "",
    `    You: "After you."`,
    `       = I'll back up.`,
    "",
    `Thwaite: "They say the orchard's worth a look, this time of year."`,
    `       = You haven't made your case. Back you go.`,
  ]
  expect reckoning(talk.mind)
    == "His reckoning: hurry level, reversing level, debt 1 to him. In all, 1 to him."
}

test "a translation is in the speaker's own person" {
  gate: Meaning = :hints(hints.of_gate(july, :player))
  expect blunt(:player, gate) == "There's a gate right behind me. I could be in it by now."
  expect blunt(:neighbor, gate) == "There's a gate right behind you. You could be in it by now."
  expect blunt(:player, :calls_in(samples.ditch)) == "I owe you for the tow out of the ditch."
}

test "every meaning has a translation" (speaker: Side, meaning: Meaning) {
  expect not blunt(speaker, meaning).is_blank()
}

// Returns the translation that's printed under a line, with its score, as one row.
fn printed(speaker: Side, meaning: Meaning) -> Text {
  reprint([Line { speaker, words: "…", meaning }]).replace("\n         ", " ").lines()[1].trim()
}

// How a reader would tell each reason, the question that it bears on, and whom it helps when it's
// said of the player.
table telltale(reason: Reason) -> (Str, Str, Side) {
  :restless   => ("won't wait", "hurry", :player)
  :threatened => ("will suffer", "hurry", :player)
  :exposed    => ("no cab", "hurry", :player)
  :busy       => ("somewhere to be", "hurry", :player)
  :idle       => ("nothing better to do", "hurry", :neighbor)
  :basking    => ("enjoying", "hurry", :neighbor)
  :awkward    => ("can't reverse with", "reversing", :player)
  :nimble     => ("in a moment", "reversing", :neighbor)
  :far_gate   => ("too far", "reversing", :player)
  :near_gate  => ("right behind", "reversing", :neighbor)
  :uphill     => ("that hill", "reversing", :player)
  :blind      => ("bad light", "reversing", :player)
  :clumsy     => ("no good", "reversing", :player)
  :skilled    => ("better reverser", "reversing", :neighbor)
}

fn persons_in(text: Str) -> List<Str> {
  words = text.lower_ascii().replace("'", " ").replace(".", " ")
  var persons = List<Str>()
  if words.words().any(word => word is "i" | "my" | "me") { persons.push("speaker") }
  if words.words().any(word => word is "you" | "your") { persons.push("listener") }
  persons
}

fn score(ground: Str, points: Int, to: Side) -> Text {
  "[{ground}: {points} to {if to is :player { "you" } else { "him" }}]"
}

test "every hint's translation names its farmer, reason, load and score, and no other" {
  speaker = each(Side.all)
  about = each(Side.all)
  reason = each(Reason.all)
  (_, ground, helped) = telltale(reason)
  for load in Load.all {
    for weight in 1..=3 {
      hint = Hint { about, reason, load, weight }
      meant = blunt(speaker, :hints(hint))
      expect persons_in(meant) == [if about == speaker { "speaker" } else { "listener" }]
      expect Reason.all.filter(other => meant.contains(telltale(other).0)) == [reason]

      names_load = reason is :restless | :threatened | :awkward | :nimble
      named = Load.all.filter(other => meant.contains(" {other.name}"))
      expect named == Load.all.filter(other => names_load and other == load)
      if reason is :threatened and load.fears is some(weather) {
        expect meant.contains("in the {weather.name}.")
      }

      to = if about is :player { helped } else { helped.other() }
      expect printed(speaker, :hints(hint)) == "= {meant} {score(ground, weight, to)}"
      expect printed(speaker, :repeats(hint)) == "= As has been mentioned: {meant}"
      expect printed(speaker, :fibs(hint))
        == "= I hope you're fool enough to believe this: {meant} {score(ground, 1, :neighbor)}"
    }
  }
}

test "a reassurance's translation names the trouble, and gives its points to the speaker" {
  speaker = each(Side.all)
  (reason, trouble) = each(
    (Reason.restless, "about your geese"),
    (Reason.threatened, "about your geese"),
    (Reason.awkward, "about your geese"),
    (Reason.exposed, "that you have no cab"),
    (Reason.busy, "where you have to be"),
    (Reason.far_gate, "how far back your gate is"),
    (Reason.uphill, "about your hill"),
    (Reason.blind, "about your bad light"),
    (Reason.clumsy, "how badly you reverse"),
  )
  for weight in 1..=3 {
    excuse = Hint { about: speaker.other(), reason, load: :geese, weight }
    expect printed(speaker, :reassures(excuse))
      == "= I don't care {trouble}. {score(telltale(reason).1, weight, speaker)}"
  }
}

table deed_telltale(deed: Deed) -> Str {
  :april_reversal     => "April"
  :july_reversal      => "July"
  :september_reversal => "September"
  :december_reversal  => "December"
  else                => deed.name
}

test "every favor's translation names that favor, who owes it and who gains" {
  speaker = each(Side.all)
  favor = Favor { deed: each(Deed.all), by: each(Side.all) }
  called = printed(speaker, :calls_in(favor))
  raked_up = printed(speaker, :harps_on(favor))
  for meant in [called, raked_up] {
    expect Deed.all.filter(deed => meant.contains(deed_telltale(deed))) == [favor.deed]
  }

  expect called.starts_with(if favor.by == speaker { "= You owe me " } else { "= I owe you " })
  expect called.ends_with(score("debt", favor.deed.worth, favor.by))
  expect raked_up.ends_with("was settled. [debt: 1 to him]")
}

test "taking back a slip is translated with its points, and his reply with none" {
  slip = Slip { ground: each(Ground.all), cost: each(1, 2, 3) }
  expect printed(:player, :retracts(slip))
    == "= I wish I hadn't said that. {score(slip.ground.name, slip.cost, :player)}"
  expect printed(:neighbor, :lets_it_pass) == "= I heard every word."
}

test "the player's other meanings" {
  expect printed(:player, :nothing) == "= I am making a noise."
  expect printed(:player, :waits) == "= I'm hoping that you'll crack."
  expect printed(:player, :demands) == "= Back up. I was raised in a barn."
  expect printed(:player, :offers) == "= I'll back up."
}

// He's proved to drop no other kind of hint, and no other kind of excuse counts for the player.
fn fits_the_load(hint: Hint) -> Bool {
  match hint.reason {
    :restless => hint.load.handling is :restless
    :awkward => hint.load.handling is :awkward
    :nimble => hint.load.handling is :nimble
    :threatened => hint.load.fears is not none
    else => true
  }
}

// Only a reader can tell that a wording hints at its translation and asks for nothing. So when this
// test fails, read the new lines before you copy them into the file.
const phrasebook: [u8] = embed "golden/phrasebook.txt"

test "all that he can say is in the phrasebook, above what it means" {
  var entries = List<Text>()
  for meaning in samples.his_meanings() {
    if meaning is :hints(hint) and (hint.helps() is :player or not fits_the_load(hint)) { continue }
    if meaning is :reassures(excuse) and not fits_the_load(excuse) { continue }

    wordings = voice.phrasings(meaning).join("\n")
    entries.push_unique("{wordings}\n  = {blunt(:neighbor, meaning)}")
  }

  listed = phrasebook.utf8_lossy().trim().split_text("\n\n").map(entry => copy entry)
  expect entries.filter(entry => not listed.has(entry)) == []
  expect listed.filter(entry => not entries.has(entry)) == []
}
