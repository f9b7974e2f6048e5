// The game's command line.
import cli
import io
import ./session

// Negotiate a narrow lane with a farmer who says everything indirectly.
data Options {
  seed: u32?,  // deal the same lanes and favors as another game with this seed
}

Options is cli.Cli { seed as "--seed N" }

fn main() -> u8 {
  options = cli.read<Options>("tractors") catch e { return cli.report(e) }
  session.play(options.seed else u32(Random.below(100_000))) catch e {
    return io.report(1, "tractors: {e}")
  }

  0
}
