import cli
import io
import ./play

// Insuring the Spinning Mill: a game of passing risk around. Type help as you play for the rules.
data Options {
  seed: Int?,  // play this mill and its luck again
}

Options is cli.Cli { seed as "--seed N" }

fn main() -> u8 {
  options = cli.read<Options>("mill") catch e { return cli.report(e) }
  play.week(options.seed else Random.below(1_000_000)) catch e { return io.report(2, "mill: {e}") }
  0
}
