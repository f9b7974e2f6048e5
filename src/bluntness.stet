// Spots the two things that can be said outright: "you back up" and "I'll back up".
//
// Either one ends a meeting, so a doubtful clause counts as neither.
import ./clauses { Clause }

const moves = """
  back up, back off, back out, back down, back away, back it, back that, back your, back into,
  go back ., reverse, move ., move it, move over, move aside, move back, move that, move your,
  move out, move for, shift ., shift it, shift over, shift that, shift your, budge, pull over,
  pull in ., give way, make way, make room, clear off, get lost, get out of, let me past,
  let me by, let me through, let me pass, move a bit, move a little, go back to the gate,
  let you past, let you by, let you through, let you pass
  """

// These show that a clause is about being able to reverse, and isn't a proposal to do it.
const ability = "easy, easier, easily, better than, well ., beautifully, reverse gear, reverse is"

const asking = """
  can you, could you, would you, will you, wont you, cant you, couldnt you, dont you, you must,
  you should, you need to, you have to, youll have to, youve got to, you ought to, youd better,
  you had better, you to, if you could, if you would, your turn to, about you, you going to,
  kind as to, good enough to
  """

const demands = """
  out of my way, out of the way ., in my way, can i get past, can i get by, can i get through,
  can i pass, may i pass, i need to get past, i want to get past, you mind backing,
  you mind reversing, you mind moving, you mind shifting, you mind letting me
  """

const offering = """
  ill, i will, i shall, shall i, let me, id better, i should, i can, ill have to, im going to,
  happy to, my turn to, want me to, like me to
  """

const offers = "after you ., you first ., you go first, i yield, i give up, i give in, you win ."

// Returns the words that lead up to a proposal that somebody should move.
fn proposal(clause: Clause) -> Clause? {
  if clause.has(ability) { none } else { clause.before(moves) }
}

pub fn is_demand(clause: Clause) -> Bool {
  if clause.has(demands) { return true }

  lead = proposal(clause) else return false
  is_imperative = lead.is_empty() or (lead.is_one_word() and lead.has("you, well"))
  is_imperative or lead.ends_with(asking)
}

pub fn is_offer(clause: Clause) -> Bool {
  if clause.has(offers) { return true }

  lead = proposal(clause) else return false
  if lead.is_negative() or lead.has("if, wish, doubt, why") { return false }

  lead.ends_with(offering) or (lead.is_one_word() and lead.has("i"))
}
