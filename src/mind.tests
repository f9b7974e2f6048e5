import ./lane { Tractor }
import ./samples { july }

// Returns hurry, reversing and debt after he has heard the remarks.
fn after(take mind: Mind, said: [Remark]) -> (Int, Int, Int) {
  for remark in said { mind.absorb(mind.interpret(remark, samples.ledger())) }
  (mind.hurry, mind.reversing, mind.debt)
}

const fresh = Mind { lane: july }

test "each remark moves the question that it bears on" {
  expect after(fresh, [:weather(:rain)]) == (3, 0, 0)
  expect after(fresh, [:load(:player), :gate(:neighbor, none)]) == (0, 4, 0)
  expect after(fresh, [:favor(samples.ram)]) == (0, 0, 2)
  expect after(fresh, [:reversing(:neighbor, :easy), :cab]) == (2, 1, 0)
}

test "a careless remark makes his case for him" {
  expect after(fresh, [:weather(:fine)]) == (-2, 0, 0)
  expect after(fresh, [:load(:neighbor), :hill]) == (-2, -1, 0)
  expect after(fresh, [:favor(samples.ditch)]) == (0, 0, -3)
  expect after(fresh, [:leisure(:player)]) == (-2, 0, 0)
}

test "a hint counts once, however it's put" {
  expect after(fresh, [:weather(:rain), :weather(:rain)]) == (3, 0, 0)
  expect after(fresh, [:weather(:cold), :weather(:wind), :cab]) == (2, 0, 0)
}

test "he knows where the gates are, but won't correct a mistake that suits him" {
  expect after(fresh, [:gate(:player, :hard)]) == (0, -1, 0)
  expect after(fresh, [:gate(:neighbor, :hard)]) == (0, -1, 0)
  expect fresh.interpret(:gate(:player, :hard), samples.ledger()) is :fibs(_)
  expect fresh.interpret(:gate(:neighbor, :hard), samples.ledger()) is :hints(_)
}

test "he takes the player's hurry on trust until he's wary, and knows his own" {
  expect after(fresh, [:hurry(:player)]) == (2, 0, 0)
  expect after(Mind { ..fresh, is_wary: true }, [:hurry(:player)]) == (-1, 0, 0)
  expect after(fresh, [:leisure(:neighbor)]) == (-1, 0, 0)

  in_slippers = Lane { ..july, neighbor: Tractor { ..july.neighbor, errand: none } }
  expect after(Mind { lane: in_slippers }, [:leisure(:neighbor)]) == (2, 0, 0)
}

test "bringing up a spent favor counts against the player" {
  var ledger = samples.ledger()
  ledger.call_in(samples.ram)
  meaning = fresh.interpret(:favor(samples.ram), ledger)
  expect meaning == :harps_on(samples.ram) and meaning.points() == -1
}
