// Who has done what for whom. There is one ledger, and each farmer's tally is a view of it.
import random
import ./lane { Side }

// A deed is done at most once in a game, so it also serves as the favor's name.
pub table Deed       | title: Str                            | worth: Int {
  ram                | "the loan of the ram"                 | 2
  baler              | "the loan of the baler"               | 2
  ladder             | "the loan of the long ladder"         | 2
  ditch              | "the tow out of the ditch"            | 3
  calving            | "the calving at three in the morning" | 3
  wedding            | "the meadow for the wedding"          | 2
  chimney            | "putting out the chimney fire"        | 3
  april_reversal     | "backing up in April"                 | 3
  july_reversal      | "backing up in July"                  | 3
  september_reversal | "backing up in September"             | 3
  december_reversal  | "backing up in December"              | 3
}

const old_deeds: List<Deed> = [:ram, :baler, :ladder, :ditch, :calving, :wedding, :chimney]

pub data Favor { deed: Deed, by: Side }

pub type Ledger { pub readonly doers: Map<Deed, Side>, pub readonly spent: Set<Deed> }
  // Nothing forgets a favor, or changes who did it.
  claim every method {
    every deed, by in (old self).doers { @doers.get(deed) == by }
  }

  // Nothing makes a spent favor good again.
  claim every method {
    every deed: Deed {
      if (old self).spent.has(deed) { @spent.has(deed) }
    }
  }

pub fn Ledger.new() -> Ledger { Ledger { doers: Map(), spent: Set() } }

// Thwaite starts one ahead, since only the player can earn more.
pub fn draw(edit rng: random.Rng) -> Ledger {
  claim result.spent.is_empty()

  var ledger = Ledger.new()
  for index, deed in rng.sample(old_deeds, 5) {
    ledger.record(Favor { deed, by: if index < 2 { :player } else { :neighbor } })
  }

  ledger
}

pub fn Ledger.record(edit self, favor: Favor) {
  require not @doers.has(favor.deed)
  claim identical(@spent, old @spent)
  claim every deed: Deed {
    @doers.get(deed) == if deed == favor.deed { some(favor.by) } else { (old self).doers.get(deed) }
  }

  @doers[favor.deed] = favor.by
}

// Returns the favor if it was ever done, whether or not it has been spent.
pub fn Ledger.find(self, deed: Deed) -> Favor? { Favor { deed, by: try @doers.get(deed) } }

pub fn Ledger.is_open(self, favor: Favor) -> Bool {
  @doers.get(favor.deed) == favor.by and not @spent.has(favor.deed)
}

pub fn Ledger.call_in(edit self, favor: Favor) {
  proved require @is_open(favor)
  claim every deed: Deed {
    @spent.has(deed) == ((old self).spent.has(deed) or deed == favor.deed)
  }

  claim identical(@doers, old @doers)

  @spent.add(favor.deed)
}

// The favors that one farmer can still call in, and those that can be called in on him.
pub data Tally { owed: List<Deed>, owing: List<Deed> }

pub fn Ledger.tally(self, side: Side) -> Tally {
  claim every deed: Deed {
    result.owed.has(deed) == (@doers.get(deed) == side and not @spent.has(deed))
  }

  Tally { owed: @open_deeds(side), owing: @open_deeds(side.other()) }
}

fn Ledger.open_deeds(self, by: Side) -> List<Deed> {
  Deed.all.filter(deed => @is_open(Favor { deed, by }))
}

// What each farmer thinks he's owed is exactly what the other thinks he owes.
pub proof fn tallies_agree(ledger: Ledger) {
  claim ledger.tally(:player).owed == ledger.tally(:neighbor).owing
  claim ledger.tally(:player).owing == ledger.tally(:neighbor).owed
}
