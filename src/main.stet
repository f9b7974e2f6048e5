// The game's command line, and all of its reading and printing.
import cli
import random
import ./favors
import ./lane
import ./scenery

// Negotiate a narrow lane with a farmer who says everything indirectly.
data Options {
  seed: u32?,  // deal the same lanes and favors as another game with this seed
}

Options is cli.Cli { seed as "--seed N" }

fn main() -> u8 {
  options = cli.read<Options>("tractors") catch e { return cli.report(e) }
  seed = options.seed else u32(Random.below(100_000))
  var rng = random.new(seed)
  Console.print("NEITHER TRACTOR WILL REVERSE (seed {seed})\n")
  Console.print(scenery.describe(lane.draw(edit rng, :april, :vet)))
  Console.print("\n{scenery.debts(favors.draw(edit rng))}")
  0
}
