// Chooses what Thwaite means by his reply. The words come later.
import ./favors { Favor, Ledger }
import ./hints
import ./meanings { Meaning }
import ./mind { Mind }

// A lead of this much settles the matter, once the one who's behind has had a chance to answer.
const decisive_lead = 5

// `heard` is the meaning of the player's last line, which `mind` has already absorbed.
pub fn reply(mind: Mind, ledger: Ledger, heard: Meaning, is_time_up: Bool) -> Meaning {
  claim result is :hints(_)
    | :reassures(_)
    | :calls_in(_)
    | :nothing
    | :stalls
    | :lets_it_pass
    | :ends(_)
  claim if result is :calls_in(favor) { ledger.is_open(favor) and favor.by is :neighbor }
  claim if result is :hints(hint) {
    hints.is_true_of(hint, mind.lane) and hint.helps() is :neighbor
  }

  claim if result is :hints(hint) { mind.is_new(hint) }
  claim if result is :reassures(excuse) { mind.answerable_by(:neighbor) == excuse }

  // He answers anything but small talk, and he doesn't just sit there if he's behind.
  claim (result is :nothing) == (heard is :nothing)
  claim (result is :lets_it_pass) == (heard is :retracts(_))
  claim if result is :stalls { mind.lead() <= 0 }

  // How a meeting ends.
  spec is_sideways = heard is not (:nothing | :retracts(_) | :demands | :offers)
  claim (result == :ends(:is_offended)) == (heard is :demands)
  claim (result == :ends(:is_obliged)) == (heard is :offers and mind.lead() >= 0)
  claim if is_sideways {
    (result == :ends(:prevails)) == (mind.lead() <= -5 or (is_time_up and mind.lead() <= 0))
  }

  claim if result == :ends(:gives_way) { is_sideways and mind.lead() > 0 }
  claim if result == :ends(:gives_way) and not is_time_up {
    mind.answerable_by(:neighbor) is none and every hint in hints.available(mind.lane, :neighbor) {
      mind.raised.has(hint) or mind.lead() + Meaning.hints(hint).points() >= 5
    }
  }

  // What he says instead.
  claim result.points() <= 0
  claim if result is :hints(_) | :calls_in(_) { mind.lead() + result.points() < 5 }
  claim if result is :reassures(_) { mind.lead() > 0 and not is_time_up }
  claim if is_sideways and not is_time_up and mind.answerable_by(:neighbor) is some(excuse) {
    if excuse.weight >= 2 and mind.lead() > 0 { result is :reassures(_) }
  }

  lead = mind.lead()
  if heard is :nothing { return :nothing }
  if heard is :retracts(_) { return :lets_it_pass }
  if heard is :demands { return :ends(:is_offended) }
  if heard is :offers {
    return :ends(if lead >= 0 { :is_obliged } else { :prevails })
  }

  if is_time_up {
    return :ends(if lead > 0 { :gives_way } else { :prevails })
  }

  if lead <= -decisive_lead { return :ends(:prevails) }

  argument = argue(mind, ledger, heard)
  excuse = mind.answerable_by(:neighbor) else return argument
  is_telling = excuse.weight >= 2 and lead > 0
  if is_telling or argument == :ends(:gives_way) { :reassures(excuse) } else { argument }
}

// What he does when he doesn't reassure.
fn argue(mind: Mind, ledger: Ledger, heard: Meaning) -> Meaning {
  lead = mind.lead()
  answer = best_answer(mind, ledger, heard) else {
    return if lead > 0 { :ends(:gives_way) } else { :stalls }
  }

  if lead + answer.points() < decisive_lead { return answer }

  // The answer that he prefers isn't enough, but a weightier hint may be.
  saving = best_hint(mind, heard, min_weight: lead - decisive_lead + 1)
  if saving is some(hint) { :hints(hint) } else { :ends(:gives_way) }
}

// He likes to answer a favor with a favor. Otherwise he spends one only if he has somewhere to be,
// and a hint wouldn't bring him level.
fn best_answer(mind: Mind, ledger: Ledger, heard: Meaning) -> Meaning? {
  hint = best_hint(mind, heard)
  is_challenged = heard is :calls_in(called) and called.by is :player and mind.lead() > 0
  is_pressed = mind.lane.neighbor.errand is not none and mind.lead() > (hint?.weight else 0)
  if (is_challenged or is_pressed) and best_favor(ledger) is some(favor) { return :calls_in(favor) }

  :hints(try hint)
}

// He prefers to stay on the question that the player raised.
fn best_hint(mind: Mind, heard: Meaning, min_weight: Int = 1) -> hints.Hint? {
  ground = heard.effect()?.ground
  hints.available(mind.lane, :neighbor)
    .filter(hint => not mind.raised.has(hint) and hint.weight >= min_weight)
    .max_by(hint => 2 * hint.weight + if hint.reason.ground == ground { 3 } else { 0 })
}

fn best_favor(ledger: Ledger) -> Favor? {
  deed = try ledger.tally(:neighbor).owed.max_by(deed => deed.worth)
  Favor { deed, by: :neighbor }
}
