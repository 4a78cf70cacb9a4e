// uplink FILE: simulates a greenhouse twice, with collectors that take turns and with fixed ones.
import cli
import io
import ./greenhouse { Greenhouse, RoundNumber }
import ./outcome
import ./report { Comparison }

// Simulates greenhouse sensors that take turns to upload, and compares that with fixed collectors.
data Options {
  file: cli.File,        // the greenhouse, in JSON
  seed: Int = 1,         // chooses which messages are lost
  rounds: RoundNumber?,  // stop after N rounds, even if some sensors are still running
}

Options is cli.Cli { file as "FILE" }

fn print_comparison(greenhouse: Greenhouse, options: Options) {
  turns = outcome.run(greenhouse, :taking_turns, options.seed, options.rounds)
  fixed = outcome.run(greenhouse, :fixed, options.seed, options.rounds)
  io.with_stdout(print => print(Comparison { greenhouse, turns, fixed }.report()))
}

fn main() -> u8 {
  options = cli.read<Options>("uplink") catch e { return cli.report(e) }
  described = greenhouse.parse(io.read(options.file.path())) catch e {
    return io.report(2, "uplink: {e}")
  }

  print_comparison(described, options) catch e {
    return io.report(3, "uplink: the output is incomplete: {e}")
  }

  0
}
