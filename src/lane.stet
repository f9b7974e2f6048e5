// The facts of one meeting: the season, the sky, and how each tractor is placed.
import random

pub type Side = player | neighbor

pub fn Side.other(self) -> Side {
  if self is :player { :neighbor } else { :player }
}

pub type Weather = rain | heat | cold | wind | fog | mud | fine

pub table Season | month: Str {
  april          | "April"
  july           | "July"
  september      | "September"
  december       | "December"
}

// What anyone can see about a load: that it won't wait, or that it's hard or easy to reverse with.
pub type Handling = restless | awkward | nimble

pub table Load | noun: Str | handling: Handling | fears: Weather? | sight: Str {
  lambs        | "lambs"   | :restless          | :cold           | "a trailer of new lambs, all shouting"
  ewes         | "ewes"    | :restless          | :heat           | "twenty fretful ewes in full fleece"
  milk         | "milk"    | :restless          | :heat           | "six churns of this morning's milk"
  geese        | "geese"   | :restless          | :cold           | "forty shivering geese in open crates"
  hay          | "hay"     | :awkward           | :rain           | "a great wagon of hay with no sheet over it"
  barley       | "barley"  | :awkward           | :rain           | "five tons of dry barley in an open trailer"
  straw        | "straw"   | :awkward           | :wind           | "a swaying tower of straw, held on by one rope"
  muck         | "muck"    | :awkward           | none            | "a very long spreader, brim full of muck"
  logs         | "logs"    | :awkward           | none            | "a load of logs on a trailer with a bent axle"
  seed         | "seed"    | :nimble            | :rain           | "no trailer, only three paper sacks of seed"
  dog          | "dog"     | :nimble            | none            | "nothing on board but the dog"
}

pub type Errand = vet | bank | auction | dentist

pub data Tractor {
  load: Load,
  yards_to_gate: Int,  // How far it would have to reverse.
  errand: Errand?,
}

pub fn Tractor.is_near_gate(self) -> Bool { @yards_to_gate < 100 }

pub data Lane {
  season: Season,
  sky: Weather,
  player: Tractor,
  neighbor: Tractor,
  hill_behind: Side,
  without_cab: Side,
} where player.yards_to_gate != neighbor.yards_to_gate  // One of them has further to go.

pub fn Lane.tractor(self, side: Side) -> Tractor {
  if side is :player { @player } else { @neighbor }
}

fn Season.loads(self) -> List<Load> {
  match self {
    :april => [:lambs, :seed, :muck, :milk, :straw, :dog]
    :july => [:hay, :ewes, :milk, :muck, :dog]
    :september => [:barley, :straw, :ewes, :seed, :dog]
    :december => [:geese, :logs, :hay, :straw, :dog]
  }
}

fn Season.skies(self) -> List<Weather> {
  match self {
    :april => [:rain, :cold, :mud, :fine]
    :july => [:rain, :heat, :fine]
    :september => [:rain, :wind, :fog, :fine]
    :december => [:cold, :wind, :fog, :mud]
  }
}

const gate_distances = [15, 20, 30, 40, 200, 300, 400, 600]

// The two tractors never have the same load, so naming a load says whose it is.
pub fn draw(edit rng: random.Rng, season: Season, errand: Errand?) -> Lane {
  loads = rng.sample(season.loads(), 2)
  yards = rng.sample(gate_distances, 2)
  skies = season.skies()
  his_errand: Errand? = if rng.chance(0.6) { rng.choice(Errand.all) } else { none }
  Lane {
    season,
    sky: skies[rng.below(skies.size)],
    player: Tractor { load: loads[0], yards_to_gate: yards[0], errand },
    neighbor: Tractor { load: loads[1], yards_to_gate: yards[1], errand: his_errand },
    hill_behind: Side.all[rng.below(2)],
    without_cab: Side.all[rng.below(2)],
  }
}

test "the tractors differ in their loads and in how far they'd reverse" (
  seed: u32,
  season: Season,
) {
  var rng = random.new(seed)
  lane = draw(edit rng, season, none)
  expect lane.player.load != lane.neighbor.load
  expect lane.player.yards_to_gate != lane.neighbor.yards_to_gate
}
