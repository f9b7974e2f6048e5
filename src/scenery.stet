// Tells the player what can be seen from the tractor seat.
import ./favors { Deed, Ledger }
import ./lane { Errand, Lane, Weather }
import ./page

table sky(weather: Weather) -> Str {
  :rain => "Rain is coming over the tops like a bailiff."
  :heat => "It's so hot that the tar is blistering."
  :cold => "There's a frost that hasn't lifted since Sunday."
  :wind => "The wind is taking the crows somewhere they hadn't planned."
  :fog  => "The fog is so thick that the hedges are mostly hearsay."
  :mud  => "It has been a wet week, and the lane is solid mud."
  :fine => "It's a perfectly lovely day, and it would be a mistake to say so."
}

table appointment(errand: Errand?) -> Str {
  some(:vet)     => "The vet is due in your yard, and charges from when he arrives."
  some(:bank)    => "You're due at the bank, about the letter."
  some(:auction) => "The auction starts at two, and the bull you want is lot one."
  some(:dentist) => "You're due at the dentist, who has nothing else until spring."
  none           => "You have nowhere to be today, though he doesn't know that."
}

// His errand is never announced. The player has to tell from his clothes.
fn dress(errand: Errand?) -> Str {
  if errand is none { "He is wearing slippers." } else { "He is wearing a tie." }
}

pub fn describe(lane: Lane) -> Text {
  hill = if lane.hill_behind is :player { ", up a steep hill" } else { "" }
  his_hill = if lane.hill_behind is :neighbor { ", up a steep hill" } else { "" }
  cab = if lane.without_cab is :player { " Your tractor has no cab." } else { "" }
  his_cab = if lane.without_cab is :neighbor { " His tractor has no cab." } else { "" }
  yours = [
    "You have {lane.player.load.sight}.{cab}",
    "The orchard gate is {lane.player.yards_to_gate} yards behind you{hill}.",
    appointment(lane.player.errand),
  ]

  his = [
    "Thwaite has {lane.neighbor.load.sight}.{his_cab}",
    "The chapel gate is {lane.neighbor.yards_to_gate} yards behind him{his_hill}.",
    dress(lane.neighbor.errand),
  ]

  [
    page.heading(lane.season.month),
    page.paragraph("You meet Thwaite between the hedges. {sky(lane.sky)}"),
    page.paragraph(yours.join(" ")),
    page.paragraph(his.join(" ")),
  ].join("\n\n")
}

fn titles(deeds: [Deed]) -> Text {
  if deeds.is_empty() { "nothing" } else { deeds.map(deed => deed.title).join("; ") }
}

pub fn debts(ledger: Ledger) -> Text {
  tally = ledger.tally(:player)
  [
    page.hanging("He owes you for: ", "{titles(tally.owed)}."),
    page.hanging("You owe him for: ", "{titles(tally.owing)}."),
  ].join("\n")
}
