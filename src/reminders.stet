// Tells whether a line brings up an old favor, by naming it or by speaking of a debt.
//
// A favor that's called in is gone for the year, so a word that may mean something else won't do.
import ./clauses { Clause }
import ./favors { Deed }
import ./lane { Side }

table deed_words(deed: Deed) -> Str {
  :ram                => "ram, rams, tup"
  :baler              => "baler*"
  :ladder             => "ladder*"
  :ditch              => """
    ditch, ditches, towed, the tow, that tow, quite a tow, gave you a tow, gave me a tow,
    pulled you out, pulled me out
    """
  :calving            => "calving, calf, calves, calved, heifer"
  :wedding            => """
    wedding*, marquee, got married, the meadow, that meadow, my meadow, your meadow
    """
  :chimney            => "chimney*, the fire, that fire, my fire, your fire"
  :april_reversal     => "april"
  :july_reversal      => "july"
  :september_reversal => "september"
  :december_reversal  => "december"
}

const debt_words = """
  favor, favors, favour, favours, owe, owes, owed, owing, debt*, indebted, good turn, good turns,
  lent, lend, lends, lending
  """
const other_senses = """
  ram you, ram your, ram me, ram into, could ram, ill ram, should ditch, ill ditch, ditch your,
  by the fire, light the fire, front of the fire, tow bar, tow hitch, in favor, in favour,
  in my favor, in my favour, in your favor, in your favour, owing to, for lent, in lent, of lent,
  lend a hand, lend me a hand, lend you a hand, lend me your ear, lend me your ears
  """

fn mentions(clause: Clause, vocabulary: Str) -> Bool {
  clause.has(vocabulary) and clause.without(other_senses).has(vocabulary)
}

const hazards = """
  mind, watch, watch out for, careful of, beware, beware of, hit, end up in, be in, land in, go in,
  go into, slide into, back into, reverse into
  """

// It's the ditch beside this lane, or the calf of a leg.
fn is_another(clause: Clause, deed: Deed) -> Bool {
  match deed {
    :ditch => clause.without("a, the, that, this").before("ditch*")?.ends_with(hazards) == true
    :calving =>
      clause.has("my calf, my calves") and clause.has("ache*, aching, cramp*, hurt*, stiff")
    else => false
  }
}

pub fn names(said: [Clause], deed: Deed) -> Bool {
  has_its_words =
    said.any(clause => mentions(clause, deed_words(deed)) and not is_another(clause, deed))
  if deed is not (:april_reversal | :july_reversal | :september_reversal | :december_reversal) {
    return has_its_words
  }

  // A month says which reversal is meant, but doesn't bring one up by itself.
  said.any(recalls_reversal) and (has_its_words or not said.any(clause => clause.has(months)))
}

const months = "april, july, september, december"
const gave_way = """
  i backed up, i reversed, i gave way, i did back up, i did reverse, who backed up, who reversed,
  me that backed up, me that reversed, owe me for backing up, owe me for reversing
  """

// What can follow a reversal or its date, and leave it the one in this lane.
const occasions = """
  for you, to you, to let you, here, in this lane, in this very lane, before, the last time,
  last time, we met, when i, when we, at all, didnt i, do you, dont you, in april, in july,
  in september, in december, last april, last july, last september, last december, in the spring,
  in the summer, in the autumn, that time, that day, once, twice, earlier, already, handsomely,
  nicely, all the way, a long way, to the orchard, to the gate
  """

fn recalls_reversal(clause: Clause) -> Bool {
  if clause.after(gave_way) is some(rest) { return is_that_occasion(rest) }
  if clause.after("backing up in")?.starts_with(months) == true { return true }

  date = "{months}, last time"
  lead = clause.before(date) else return false
  if lead.ends_with("for, in, from") { return mentions(clause, debt_words) }

  lead.ends_with("remember, recall, forget, forgotten, about")
    and clause.after(date) is some(rest)
    and is_that_occasion(rest)
}

fn is_that_occasion(rest: Clause) -> Bool {
  rest.is_empty() or (rest.starts_with(occasions) and not rest.has("into"))
}

// Says who is owed, if the line speaks of a debt without denying it.
pub fn creditor(said: [Clause]) -> Side? {
  about_debt = said.filter(clause => mentions(clause, debt_words))

  // Beside a denial, it takes more than the bare word in "Favors? I owe you nothing."
  has_denial = about_debt.any(denies)
  clause = try about_debt.first_where(
    clause => not denies(clause) and (not has_denial or is_spelled_out(clause))
  )
  who_is_owed(clause) else :player
}

fn is_spelled_out(clause: Clause) -> Bool {
  clause.subject("{owing}, {lending}, in my debt, in your debt") is not none
}

const owing = "owe, owes, owed, owing, indebted, debt, debts"
const lending = "lent, lend, lends, lending, did me, done me, did you, done you, helped"

// Returns none if the clause doesn't say, as in "One good turn deserves another".
fn who_is_owed(clause: Clause) -> Side? {
  if clause.has("in my debt") { return :player }
  if clause.has("in your debt") { return :neighbor }
  if clause.has("your debt, your debts") { return :player }
  if clause.has("my debt, my debts") { return :neighbor }
  if clause.after(owing) is some(rest) {
    if rest.starts_with("me, to me, us") { return :player }
    if rest.starts_with("you, to you") { return :neighbor }

    subject = try clause.subject(owing)
    is_passive = clause.before("owed") is some(lead)
      and lead.has("im, am, youre, are")
      and not lead.ends_with("i, you, ive, youve")
    return if is_passive { subject } else { subject.other() }
  }

  if clause.subject("return, returned, repay, repaid") is some(debtor) { return debtor.other() }
  if clause.subject(lending) is some(lender) { return lender }
  if clause.has("lent me, lend me, lending me, thanks for, thank you, grateful") {
    :neighbor
  } else {
    none
  }
}

// After a negative, these insist on a debt, as in "Don't forget" and "You never repaid it".
const insisting = """
  forget*, forgot*, deny*, doubt, mention*, pay, paid, repay, repaid, return*, been paid,
  been repaid, been returned, yet, you ., you owe, you remember, you forget, i owe, i lend, i do you
  """

fn denies(clause: Clause) -> Bool {
  clause.has("nothing, nowt, nobody, zero, i doubt, i deny, out of debt")
    or clause.denied().any(words => not words.starts_with(insisting))
}
