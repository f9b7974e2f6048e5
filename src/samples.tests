// A lane and a ledger that the tests share.
import ./favors { Favor, Ledger }
import ./lane { Lane, Tractor }

pub const ram = Favor { deed: :ram, by: :player }
pub const baler = Favor { deed: :baler, by: :player }
pub const ditch = Favor { deed: :ditch, by: :neighbor }

pub const july = Lane {
  season: :july,
  sky: :rain,
  player: Tractor { load: :hay, yards_to_gate: 20, errand: :vet },
  neighbor: Tractor { load: :ewes, yards_to_gate: 30, errand: :bank },
  hill_behind: :neighbor,
  without_cab: :player,
}

pub fn ledger() -> Ledger {
  var book = Ledger.new()
  for favor in [ram, baler, ditch] { book.record(favor) }
  book
}
