// One whole run, and the figures that come from it.
import ./greenhouse { Greenhouse }
import ./network { Event, Network }
import ./readings { Round }
import ./sensor { Policy }

pub type Outcome {
  pub readonly network: Network,
  pub readonly elections: Int = 0,
  pub readonly handovers: Int = 0,
  pub readonly readings_handed_over: Int = 0,
  pub readonly no_successor_reports: Int = 0,
  pub readonly no_successor_reports_heard: Int = 0,
}

// Runs until every sensor has stopped, or to the end of `last_round`.
pub fn run<E>(
  greenhouse: Greenhouse,
  policy: Policy,
  seed: Int,
  last_round: Round?,
  watch: fn(Round, Event) fails E,
) -> Outcome {
  claim before Network.new(simulated, its_policy, its_seed) {
    simulated == greenhouse and its_policy == policy and its_seed == seed
  }

  var outcome = Outcome { network: Network(greenhouse, policy, seed) }
  while outcome.network.is_running() and last_round != outcome.network.round {
    for event in outcome.network.play_round() {
      outcome.count(event)
      watch(outcome.network.round, event)
    }
  }

  outcome
}

fn Outcome.count(edit self, event: Event) {
  match event.change {
    :stood => @elections += 1
    :handed_over(_, readings) => {
      @handovers += 1
      @readings_handed_over += readings
    }
    :had_no_successor(_, was_heard) => {
      @no_successor_reports += 1
      if was_heard { @no_successor_reports_heard += 1 }
    }
    :attached(_) | :began_resigning(_) | :took_over(_) | :stayed_on | :went_flat | :broke => {}
    :got_battery(_) | :resumed => {}
  }
}

// Returns the round in which the `count`th battery went flat, if that many have.
pub fn Outcome.flat_by(self, count: Int) -> Round? {
  rounds = @network.nodes.filter_map(node => if node.fate is :flat(round) { round } else { none })
  rounds.sorted().get(count - 1)
}

pub fn Outcome.taken(self) -> Int { @network.nodes.sum(node => Int(node.sensor.outbox.taken)) }

pub fn Outcome.delivered(self) -> Int { @network.house.records.sum(record => record.delivered) }

// Counts the readings that the house lacks, and that are kept by sensors that have stopped, or by
// those that haven't.
pub fn Outcome.undelivered(self, has_stopped: Bool) -> Int {
  @network.nodes.sum(node => {
    if (node.fate is :running) == has_stopped { return 0 }
    arrivals = @network.house.records[node.sensor.id].arrivals
    var count = 0
    for number in node.sensor.outbox.receipted..node.sensor.outbox.taken {
      if not arrivals.has(number) { count += 1 }
    }

    count
  })
}
