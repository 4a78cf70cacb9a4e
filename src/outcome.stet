// One whole run, and the figures that come from it.
import ./battery { Energy }
import ./greenhouse { Greenhouse }
import ./network { Event, Network }
import ./readings { Round }
import ./rules { Policy }
import ./season { Gaps, Season }

pub type Outcome {
  pub readonly network: Network,
  pub readonly elections: Int = 0,
  pub readonly handovers: Int = 0,
  pub readonly readings_handed_over: Int = 0,
  pub readonly no_successor_reports: Int = 0,
  pub readonly no_successor_reports_heard: Int = 0,
  pub readonly times_flat: Int = 0,
  pub readonly visits: Int = 0,
  pub readonly spares_too_small: Int = 0,
}

// True if each sensor began with the greenhouse's charge, and its spares were of this size.
spec fn has_batteries_of(network: Network, greenhouse: Greenhouse, spare: Energy?) -> Bool {
  network.nodes.size == greenhouse.sensors.size and every id, node in network.nodes {
    node.sensor.battery.starting == greenhouse.sensors[id].charge
      and node.sensor.battery.spare == (spare else greenhouse.sensors[id].charge)
  }
}

// Runs with no visits, until every sensor has stopped or to the end of `last_round`.
pub fn run<E>(
  greenhouse: Greenhouse,
  policy: Policy,
  seed: Int,
  last_round: Round?,
  watch: fn(Round, Event) fails E,
) -> Outcome {
  claim before Network.new(simulated, its_policy, its_seed, its_season) {
    simulated == greenhouse and its_policy == policy and its_seed == seed and its_season is none
  }

  claim if succeeds { has_batteries_of(result.network, greenhouse, none) }
  claim Network.visit never called

  var outcome = Outcome { network: Network(greenhouse, policy, seed) }
  while outcome.network.is_running() and last_round != outcome.network.round {
    for event in outcome.network.play_round() {
      outcome.count(event)
      watch(outcome.network.round, event)
    }
  }

  outcome
}

// Runs to the season's end, even if every sensor stops. It also returns each sensor's gaps.
pub fn run_season<E>(
  greenhouse: Greenhouse,
  policy: Policy,
  seed: Int,
  season: Season,
  watch: fn(Round, Event) fails E,
) -> (Outcome, List<Gaps>) {
  claim before Network.new(simulated, its_policy, its_seed, its_season) {
    simulated == greenhouse and its_policy == policy and its_seed == seed and its_season == season
  }

  claim if succeeds {
    has_batteries_of(result.0.network, greenhouse, season.spare_charge)
  }

  claim if succeeds { result.0.network.round == season.rounds }
  claim before Network.visit(visited) {
    visited.rules.season == season
      and visited.round % season.visit_every == 0
      and visited.round != season.rounds
  }

  var outcome = Outcome { network: Network(greenhouse, policy, seed, season) }
  var gaps = List.filled(greenhouse.sensors.size, Gaps())
  while outcome.network.round != season.rounds {
    var events = outcome.network.play_round()
    note_gaps(edit gaps, outcome.network)
    if season.has_visit_after(outcome.network.round) {
      outcome.visits += 1
      events += outcome.network.visit()
    }

    for event in events {
      outcome.count(event)
      watch(outcome.network.round, event)
    }
  }

  (outcome, gaps)
}

// A sensor that breaks counts only through the round before.
fn note_gaps(edit gaps: [Gaps], network: Network) {
  for id, node in network.nodes {
    if node.fate is :broken(_) { continue }
    gaps[id].note(network.round, node.sensor.outbox.taken, network.house.records[id].delivered)
  }
}

fn Outcome.count(edit self, event: Event) {
  match event.change {
    :stood => @elections += 1
    :handed_over(_, readings) => {
      @handovers += 1
      @readings_handed_over += readings
    }
    :had_no_successor(_, was_heard) => {
      @no_successor_reports += 1
      if was_heard { @no_successor_reports_heard += 1 }
    }
    :kept_battery | :stayed_member => @spares_too_small += 1
    :went_flat => @times_flat += 1
    :attached(_) | :began_resigning(_) | :took_over(_) | :stayed_on | :broke => {}
    :got_battery(_) | :resumed => {}
  }
}

// Returns the round in which the `count`th battery went flat, if that many have.
pub fn Outcome.flat_by(self, count: Int) -> Round? {
  rounds = @network.nodes.filter_map(node => if node.fate is :flat(round) { round } else { none })
  rounds.sorted().get(count - 1)
}

pub fn Outcome.batteries_changed(self) -> Int {
  @network.nodes.sum(node => node.sensor.battery.used.count)
}

pub fn Outcome.taken(self) -> Int { @network.nodes.sum(node => Int(node.sensor.outbox.taken)) }

pub fn Outcome.delivered(self) -> Int { @network.house.records.sum(record => record.delivered) }

// Counts the readings that the house lacks, and that are kept by sensors that have stopped, or by
// those that haven't.
pub fn Outcome.undelivered(self, has_stopped: Bool) -> Int {
  @network.nodes.sum(node => {
    if (node.fate is :running) == has_stopped { return 0 }
    arrivals = @network.house.records[node.sensor.id].arrivals
    var count = 0
    for number in node.sensor.outbox.receipted..node.sensor.outbox.taken {
      if not arrivals.has(number) { count += 1 }
    }

    count
  })
}
