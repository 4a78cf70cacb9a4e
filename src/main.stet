// uplink FILE: simulates a greenhouse twice, with collectors that take turns and with fixed ones.
import cli
import io
import ./greenhouse { Greenhouse, Percent, RoundNumber }
import ./network { Event }
import ./outcome { Outcome }
import ./readings { Round }
import ./report { Comparison }
import ./rules { Policy }
import ./season { Gaps, Season, SpareCharge }
import ./trace

// Simulates greenhouse sensors that take turns to upload, and compares that with fixed collectors.
data Options {
  file: cli.File,              // the greenhouse, in JSON
  seed: Int = 1,               // chooses which messages are lost
  rounds: RoundNumber?,        // stop after N rounds, even if some sensors are still running
  trace: Bool,                 // first list each election, handover and death
  visit_every: RoundNumber?,   // run a season of --rounds, with a visit to change batteries every N
  change_below: Percent?,      // change a battery that has less than N percent left, 25 by default
  spare_charge: SpareCharge?,  // give new batteries N microjoules, and not the file's charge
}

Options is cli.Cli { file as "FILE" }

fn Options.season(self) -> Season? {
  require @visit_every is none or @rounds is not none
  claim result?.visit_every == @visit_every
  claim if result is some(season) and @change_below is some(asked) { season.change_below == asked }
  claim if result is some(season) {
    season.rounds == @rounds and season.spare_charge == @spare_charge
  }

  Season {
    rounds: try @rounds,
    visit_every: try @visit_every,
    change_below: @change_below else 25,
    spare_charge: @spare_charge,
  }
}

// Makes a run, and prints its events if they were asked for.
fn traced<Run>(
  greenhouse: Greenhouse,
  policy: Policy,
  options: Options,
  print: fn([u8]) fails io.Error,
  simulate: fn(fn(Round, Event) fails io.Error) -> Run fails io.Error,
) -> Run {
  if options.trace { print("Events, {policy.title}\n") }
  finished = simulate((round, event) => {
    if options.trace { print(trace.line(greenhouse, round, event)) }
  })

  if options.trace { print("\n") }
  finished
}

fn simulate_life(
  greenhouse: Greenhouse,
  policy: Policy,
  options: Options,
  print: fn([u8]) fails io.Error,
) -> Outcome {
  traced(greenhouse, policy, options, print, watch => {
    outcome.run(greenhouse, policy, options.seed, options.rounds, watch)
  })
}

fn simulate_season(
  greenhouse: Greenhouse,
  policy: Policy,
  season: Season,
  options: Options,
  print: fn([u8]) fails io.Error,
) -> (Outcome, List<Gaps>) {
  traced(greenhouse, policy, options, print, watch => {
    outcome.run_season(greenhouse, policy, options.seed, season, watch)
  })
}

// It reads no clock and draws no number but from the seed, so the same input gives the same report.
fn print_comparison(greenhouse: Greenhouse, options: Options) uses Stdout {
  // Both runs get the greenhouse, the seed, and the last round or the season that were asked for.
  claim before outcome.run(simulated, _, seed, last_round, _) {
    simulated == greenhouse
      and seed == options.seed
      and last_round == options.rounds
      and options.season() is none
  }

  claim before outcome.run_season(simulated, _, seed, season, _) {
    simulated == greenhouse and seed == options.seed and season == options.season()
  }

  io.with_stdout(print => {
    if options.season() is some(season) {
      (turns, turns_gaps) = simulate_season(greenhouse, :taking_turns, season, options, print)
      (fixed, fixed_gaps) = simulate_season(greenhouse, :fixed, season, options, print)
      print(Comparison { greenhouse, turns, fixed }.season_report(turns_gaps, fixed_gaps))
    } else {
      turns = simulate_life(greenhouse, :taking_turns, options, print)
      fixed = simulate_life(greenhouse, :fixed, options, print)
      print(Comparison { greenhouse, turns, fixed }.life_report())
    }
  })
}

fn main() -> u8 {
  options = cli.read<Options>("uplink") catch e { return cli.report(e) }
  if options.visit_every is not none and options.rounds is none {
    return cli.report(cli.invalid("uplink", "--visit-every needs --rounds"))
  }

  if options.change_below is not none and options.visit_every is none {
    return cli.report(cli.invalid("uplink", "--change-below needs --visit-every"))
  }

  if options.spare_charge is not none and options.visit_every is none {
    return cli.report(cli.invalid("uplink", "--spare-charge needs --visit-every"))
  }

  described = greenhouse.parse(io.read(options.file.path())) catch e {
    return io.report(2, "uplink: {e}")
  }

  print_comparison(described, options) catch e {
    return io.report(3, "uplink: the output is incomplete: {e}")
  }

  0
}
