// The game's command line.
import cli
import io
import ./commands
import ./favors
import ./meeting
import ./session
import ./year

// A run plays one year, and nothing is said or spent outside it. So what's proved of a year holds
// of the whole game.
claim before year.Year.new(_) { not year.Year.new called }
claim never uses meeting.Meeting.exchange except [year.Year.exchange]
claim never uses favors.Ledger.call_in except [year.Year.exchange]

// Asking for the list, the scene or the help is never a line of the conversation, so it spends no
// favor, scores no point and takes no time.
claim before year.Year.exchange(_, words, _) { commands.request(words) is none }

// Negotiate a narrow lane with a farmer who says everything indirectly.
data Options {
  seed: u32?,  // deal the same lanes and favors as another game with this seed
}

Options is cli.Cli { seed as "--seed N" }

fn main() -> u8 {
  options = cli.read<Options>("tractors") catch e { return cli.report(e) }
  session.play(options.seed else u32(Random.below(100_000))) catch e {
    return io.report(1, "tractors: {e}")
  }

  0
}
