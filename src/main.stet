// The game's command line.
import cli
import io
import random
import ./favors
import ./lane
import ./meeting { Meeting }
import ./session

// Negotiate a narrow lane with a farmer who says everything indirectly.
data Options {
  seed: u32?,  // deal the same lanes and favors as another game with this seed
}

Options is cli.Cli { seed as "--seed N" }

fn main() -> u8 {
  options = cli.read<Options>("tractors") catch e { return cli.report(e) }
  seed = options.seed else u32(Random.below(100_000))
  var rng = random.new(seed)
  session.show("NEITHER TRACTOR WILL REVERSE (seed {seed})")
  session.show(session.help)
  var ledger = favors.draw(edit rng), input = io.stdin()
  var meeting = Meeting.new(lane.draw(edit rng, :april, :vet), false, false, seed)
  session.play_meeting(edit meeting, edit ledger, edit input) catch e {
    return io.report(1, "tractors: {e}")
  }

  0
}
