test "a game starts with two favors owed to the player and three to Thwaite" (seed: u32) {
  var rng = random.new(seed)
  tally = draw(edit rng).tally(:player)
  expect tally.owed.size == 2 and tally.owing.size == 3
}

test "a favor that's called in leaves both tallies, but isn't forgotten" {
  var ledger = Ledger.new()
  ram = Favor { deed: :ram, by: :player }
  ledger.record(ram)
  ledger.record(Favor { deed: :ditch, by: :neighbor })
  expect ledger.tally(:player) == Tally { owed: [:ram], owing: [:ditch] }
  expect not ledger.is_open(Favor { deed: :ram, by: :neighbor })

  ledger.call_in(ram)
  expect ledger.tally(:player) == Tally { owed: [], owing: [:ditch] }
  expect ledger.tally(:neighbor) == Tally { owed: [:ditch], owing: [] }
  expect ledger.find(:ram) == ram and not ledger.is_open(ram)
  expect ledger.find(:baler) is none
}
