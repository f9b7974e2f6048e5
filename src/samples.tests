// A lane, a ledger and the meanings that the tests share.
import ./favors { Deed, Favor, Ledger }
import ./hints { Excuse, Hint, Reason }
import ./lane { Lane, Load, Side, Tractor }
import ./meanings { Ending, Meaning }

pub const ram = Favor { deed: :ram, by: :player }
pub const baler = Favor { deed: :baler, by: :player }
pub const ditch = Favor { deed: :ditch, by: :neighbor }

pub const july = Lane {
  season: :july,
  sky: :rain,
  player: Tractor { load: :hay, yards_to_gate: 20, errand: :vet },
  neighbor: Tractor { load: :ewes, yards_to_gate: 30, errand: :bank },
  hill_behind: :neighbor,
  without_cab: :player,
}

pub fn ledger() -> Ledger {
  var book = Ledger.new()
  for favor in [ram, baler, ditch] { book.record(favor) }
  book
}

// Every meaning of a kind that he can have, with every hint, whomever it helps.
pub fn his_meanings() -> List<Meaning> {
  var all: List<Meaning> = [:nothing, :stands_firm, :bears_grudge, :stalls, :lets_it_pass]
  for ending in Ending.all { all.push(:ends(ending)) }
  for deed in Deed.all { all.push(:calls_in(Favor { deed, by: :neighbor })) }
  for about in Side.all {
    for reason in Reason.all {
      for load in Load.all { all.push(:hints(Hint { about, reason, load, weight: 1 })) }
    }
  }

  for reason in Reason.all {
    for load in Load.all {
      excuse = Excuse.of(Hint { about: :player, reason, load, weight: 1 }) else continue
      all.push(:reassures(excuse))
    }
  }

  all
}
