// Tells what came of a meeting, and of the year.
import ./favors { Ledger, Tally }
import ./lane { Errand }
import ./page
import ./year { Outcome }

table errand_result(errand: Errand?, is_through: Bool) -> Str {
  some(:vet)     | true  => "You beat the vet into the yard by a length."
  some(:vet)     | false => "The vet has been in your yard an hour, and has itemized it."
  some(:bank)    | true  => "You reach the bank on time, which unsettles them."
  some(:bank)    | false => "The bank has closed. There will be another letter."
  some(:auction) | true  => "You get the bull."
  some(:auction) | false => "The bull has been sold, to Thwaite's cousin."
  some(:dentist) | true  => "You get to the dentist in time. It's a victory of a kind."
  some(:dentist) | false => "You miss the dentist, and take up chewing on the left."
  none           | true  => "You had nowhere to go, and you get there first."
  none           | false => "You had nowhere to be, and it's a nice enough gateway."
}

pub fn of_meeting(outcome: Outcome) -> Text {
  var text = copy errand_result(outcome.errand, outcome.is_through())
  if outcome.has_bluffed {
    text.add(" Later he sees you leaning on a wall. He won't believe in your hurry again.")
  }

  if outcome.ending is :is_obliged { text.add(" He owes you one now, and you both know it.") }
  if outcome.ending is :is_offended { text.add(" By evening the whole parish knows you asked.") }
  page.paragraph(text)
}

fn counted(tally: Tally) -> Text { "owed {tally.owed.size}, owing {tally.owing.size}" }

pub fn tallies(ledger: Ledger) -> Text {
  [
    "Favors, by your tally: {counted(ledger.tally(:player))}.",
    "Favors, by his tally:  {counted(ledger.tally(:neighbor))}.",
  ].join("\n")
}

table reputation(times_through: Int, errands_missed: Int) -> Str {
  4 | _ => "He has started going round by the main road. You find that you miss him."
  _ | 0 => "At Christmas he tells his wife that you're deep. There is no higher praise."
  _ | 1 => "At Christmas he nods to you outside the chapel, as to an equal, or nearly."
  _ | 2 => "At Christmas he describes you as obliging. It isn't meant kindly."
  _ | _ => "The orchard gate is now known locally as yours."
}

pub fn of_year(outcomes: [Outcome]) -> Text {
  times_through = outcomes.count(outcome => outcome.is_through())
  errands = outcomes.filter(outcome => outcome.errand is not none)
  kept = errands.count(outcome => outcome.is_through())
  score = "Thwaite backed up {times_through.with_noun("time", "times")} in {outcomes.size}, and "
    + "you kept {kept} of your {errands.size} appointments."
  [
    page.heading("The year"),
    page.paragraph("{score} {reputation(times_through, errands.size - kept)}"),
  ].join("\n\n")
}
