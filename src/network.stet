// The simulated world. It gives the sensors their time slots, carries or loses their messages,
// breaks them on schedule and changes their batteries. It makes no decisions for them.
//
// Whispers in one slot don't collide, and each listener loses each one independently.
part network_visits, network_terms

import random
import ./battery { Energy }
import ./greenhouse { Greenhouse, Percent, Radio }
import ./house { House }
import ./messages { Upload, Whisper }
import ./neighbors { Reason, max_offers }
import ./readings { Round, SensorId }
import ./rules { Policy, Rules }
import ./season { Season }
import ./sensor { Sensor }

type Slot = sense | report | upload | beacon | stand | review | offer | answer | conclude

const schedule: List<Slot> = slots_of_a_round()

fn slots_of_a_round() -> List<Slot> {
  var slots: List<Slot> = [:sense, :report, :upload, :beacon, :stand, :review]
  for _ in 0..max_offers { slots += [:offer, :answer] }
  slots + [:conclude]
}

pub type Change =
  | stood
  | attached(to: SensorId)
  | began_resigning(Reason)
  | took_over(from: SensorId)  // It accepted an offer, though its answer may yet be lost.
  | handed_over(to: SensorId, readings: Size)
  | stayed_on
  | had_no_successor(readings: Size, was_heard: Bool)
  | went_flat
  | broke
  | got_battery(left_in_old: Energy)
  | resumed        // It's a fixed collector, and took up the job again with its new battery.
  | kept_battery   // It's a collector, and a spare wouldn't cover its reserve.
  | stayed_member  // It would have resumed, but its new battery doesn't cover the reserve.

pub data Event { sensor: SensorId, change: Change }

pub type Fate = running | flat(Round) | broken(Round)

// A sensor, and what the world knows about it.
pub type Node {
  pub readonly sensor: Sensor,
  pub readonly fate: Fate = :running,
  pub readonly rounds_on_duty: Int = 0,
  // The house has heard that it has no successor, since the last visit.
  has_reported: Bool = false,
  in_range: List<SensorId>,
  breaks_at: (Round, Int)?,  // the round, and the position in its schedule
}

pub type Network {
  pub readonly nodes: List<Node>,
  pub readonly house: House,
  pub readonly round: Round = 0,
  pub readonly messages_arrived: Int = 0,  // A whisper counts once for each sensor in range.
  pub readonly messages_lost: Int = 0,
  pub readonly rules: Rules,
  radio: Radio,
  luck: random.Rng,
  answers: List<Whisper> = [],  // waiting for the next slot
  events: List<Event> = [],
}
  // Whatever is lost and whoever dies, the house has each reading that its sensor has let go of.
  claim every id, node in @nodes {
    node.sensor.id == id and @house.has_all_below(id, node.sensor.outbox.receipted)
  }

  // That's because every receipt on its way is true.
  claim every node in @nodes { @house.backs(node.sensor.relay.receipts) }

  // So is each that a sensor remembers, and may repeat or leave readings out for.
  claim every node in @nodes {
    every sensor, below in node.sensor.relay.receipted_below { @house.has_all_below(sensor, below) }
  }

  // An acceptance that's on its way comes from a sensor that really has the job and the backlog.
  claim every answer in @answers { is_true_acceptance(answer, @nodes) }

  // Only a sensor that has left the job is stopped as flat, or the job would vanish with it.
  claim every node in @nodes {
    if node.fate is :flat(_) { not node.sensor.role.is_on_duty() }
  }

  claim every method { @radio == old @radio and @rules == old @rules }
  claim every method except [visit, visit_sensor] {
    stopped_are_untouched(old @nodes, @nodes, @rules.is_season())
  }
  claim every method except [visit, visit_sensor] { nobody_is_recharged(old @nodes, @nodes) }

  // However a sensor gets the job, a new event says so. `play_round` and `visit` hand the events
  // on.
  claim every method except [play_round, visit] {
    @events.starts_with(old @events)
      and new_turns_are_told(old @nodes, @nodes, @events, old @events.size)
  }

  // Once no running sensor could collect, none can until a visit, and the house gets nothing more.
  claim every method except [send_to_house, visit, visit_sensor] {
    if all_are_retired(old @nodes) { all_are_retired(@nodes) and identical(@house, old @house) }
  }

// Each reading that was ever taken is still in its sensor's outbox, or is at the house.
pub proof fn no_reading_is_lost(network: Network, id: SensorId, number: Size) {
  require id < network.nodes.size and number < network.nodes[id].sensor.outbox.taken

  spec outbox = network.nodes[id].sensor.outbox
  claim network.house.has(id, number)
    or (outbox.kept().get(number - outbox.receipted) is some(kept)
      and kept.sensor == id
      and kept.number == number)
}

pub fn Network.new(
  greenhouse: Greenhouse,
  policy: Policy,
  seed: Int,
  season: Season? = none,
) -> Network {
  claim result.is_between_rounds() and result.radio == greenhouse.radio
  claim result.rules.season == season
  claim result.nodes.size == greenhouse.sensors.size and every id, node in result.nodes {
    node.sensor.battery.starting == greenhouse.sensors[id].charge
      and node.sensor.battery.spare == (season?.spare_charge else greenhouse.sensors[id].charge)
      and node.sensor.battery.used.count == 0
  }

  rules = Rules {
    policy,
    upload_every: greenhouse.upload_every,
    margin: greenhouse.margin_percent,
    season,
  }

  var luck = random.new(seed), nodes = List<Node>()
  for id, placement in greenhouse.sensors {
    invariant nodes.size == id and every at, node in nodes {
      node.sensor.id == at
        and node.sensor.outbox.receipted == 0
        and node.sensor.relay.receipts.is_empty()
    }

    // A sensor may break at any moment of its round, even in the middle of a handover.
    breaks_at = placement.breaks_in_round.map(round => (Round(round), luck.below(schedule.size)))
    sensor = Sensor(id, placement.charge, greenhouse.costs_for(id), rules)
    nodes.push(Node { sensor, in_range: greenhouse.in_range_of(id), breaks_at })
  }

  Network { nodes, house: House(greenhouse.sensors.size), rules, radio: greenhouse.radio, luck }
}

pub fn Network.is_running(self) -> Bool { @nodes.any(node => node.fate is :running) }

// True if more readings could yet reach the house.
pub fn Network.could_hear_more(self) -> Bool {
  claim result == not all_are_retired(@nodes)

  @nodes.any(node => node.fate is :running and node.sensor.could_collect())
}

pub spec fn Network.is_between_rounds(self) -> Bool { @answers.is_empty() }

// Plays one round, and returns what changed in it.
pub fn Network.play_round(edit self) -> List<Event> {
  proved require @is_between_rounds()
  claim @is_between_rounds()
  claim new_turns_are_told(old @nodes, @nodes, result, old @events.size)

  @round += 1
  for position in 0..schedule.size {
    invariant @answers.is_empty() or (position < schedule.size and schedule[position] is :answer)

    @play_slot(position)
  }

  replace(edit @events, [])
}

fn Network.play_slot(edit self, position: Int) {
  require 0 <= position < schedule.size
  proved require @answers.is_empty() or schedule[position] is :answer
  claim @answers.is_empty() or schedule[position] is :offer

  // The only other way out is a report of no successor, which `give_turn` has the claims for.
  claim schedule[position] is :conclude or every_job_is_held(old @nodes, @nodes)

  var whispers = replace(edit @answers, [])
  for id in 0..@nodes.size {
    invariant every whisper in whispers { suits_slot(whisper, schedule[position], @nodes) }
    invariant schedule[position] is :answer or every whisper in whispers { whisper.from.id < id }
    invariant schedule[position] is :conclude or every at, node in old @nodes {
      if node.sensor.role.is_on_duty() { @nodes[at].sensor.role.is_on_duty() }
    }

    invariant if schedule[position] is :answer {
      every at, node in old @nodes { same_duty(node.sensor, @nodes[at].sensor) }
    }

    is_running = @nodes[id].fate is :running
    may_break = is_running or (@rules.is_season() and @nodes[id].fate is :flat(_))
    if may_break and @nodes[id].breaks_at == (@round, position) {
      @nodes[id].fate = :broken(@round)
      @record(id, :broke)
    } else if is_running and @give_turn(id, schedule[position]) is some(whisper) {
      whispers.push(whisper)
    }
  }

  // Everyone speaks before anyone hears, so that a sensor's place in the list gives it no edge.
  @deliver(whispers)
}

// A slot's whispers are all acceptances, or none is, so nobody takes a job as others give theirs
// up.
fn Network.deliver(edit self, whispers: [Whisper]) {
  spec are_answers = every whisper in whispers { is_true_acceptance(whisper, old @nodes) }
  spec is_speech = every whisper in whispers { is_true_speech(whisper, old @nodes) }
  proved require @answers.is_empty() and (are_answers or is_speech)
  proved require every whisper in whispers { @house.backs(whisper.body.receipts()) }
  claim if is_speech { duties_only_grow(old @nodes, @nodes) }
  claim every_job_is_held(old @nodes, @nodes)
  claim @answers.is_empty() or any whisper in whispers { whisper.body is :offer(_, _) }

  for whisper in whispers {
    invariant if is_speech { duties_only_grow(old @nodes, @nodes) }
    invariant if are_answers { only_replaced_leave(old @nodes, @nodes) }

    if @nodes[whisper.from.id].fate is :running { @broadcast(whisper) }
  }
}

// Lets a sensor act in a slot, and returns what it whispers.
fn Network.give_turn(edit self, id: SensorId, slot: Slot) -> Whisper? {
  proved require if id < @nodes.size { @nodes[id].fate is :running }
  proved require @answers.is_empty()
  claim @answers.is_empty() and @house.honors_receipts_of(old @house)
  claim every other, node in old @nodes { other == id or identical(@nodes[other], node) }
  claim if slot is :answer { result is none and identical(@nodes, old @nodes) }
  claim if result is some(whisper) {
    whisper.from.id == id
      and suits_slot(whisper, slot, @nodes)
      and @house.backs(whisper.body.receipts())
  }

  // A collector that leaves in its own turn has made a report, which is sent just as it was made.
  claim if (old @nodes)[id].sensor.role.is_on_duty() and not @nodes[id].sensor.role.is_on_duty() {
    slot is :conclude and Sensor.conclude returned some(_)
  }

  claim before Sensor.begin_round(_, round) { round == old @round }
  claim after Sensor.conclude(_) returned some(report) {
    Network.send_to_house(_, _, report) called
  }

  edit node = @nodes[id]
  match slot {
    :sense => {
      node.sensor.begin_round(@round)
      if node.sensor.role is :flat {
        node.fate = :flat(@round)
        @record(id, :went_flat)
      }
    }
    :report => {
      previous = node.sensor.collector
      whisper = node.sensor.report()
      if node.sensor.collector is some(to) and previous != to { @record(id, :attached(to)) }
      return whisper
    }
    :upload => if node.sensor.upload() is some(upload) { _ = @send_to_house(id, upload) }
    :beacon => return node.sensor.beacon()
    :stand => if node.sensor.stand() is some(beacon) {
      @record(id, :stood)
      return beacon
    }
    :review => {
      if node.sensor.role is :collecting { node.rounds_on_duty += 1 }
      if node.sensor.review() is some(reason) { @record(id, :began_resigning(reason)) }
    }
    :offer => if node.sensor.role is :resigning(_) { return node.sensor.offer() }
    :answer => {}
    :conclude => if node.sensor.role is :resigning(_) {
      change: Change = match node.sensor.conclude() {
        some(upload) => :had_no_successor(upload.readings.size, @send_to_house(id, upload))
        none => :stayed_on
      }

      @record(id, change)
    }
  }

  none
}

fn Network.broadcast(edit self, whisper: Whisper) {
  // Nothing is heard from a sensor that has stopped, even an answer that it had ready.
  proved require if whisper.from.id < @nodes.size { @nodes[whisper.from.id].fate is :running }
  proved require @house.backs(whisper.body.receipts())
  proved require if whisper.body is :accept(_) {
    @answers.is_empty()
  } else {
    is_true_speech(whisper, @nodes)
  }

  claim identical(@house, old @house)
  claim duties_follow(whisper, old @nodes, @nodes)
  claim whisper.body is :offer(_, _) or @answers == old @answers
  claim before Network.arrives(_, loss) { loss == old @radio.whisper_loss_percent }
  claim before Sensor.hear(_, _) { last Network.arrives returned true }

  for at in 0..@nodes[whisper.from.id].in_range.size {
    invariant duties_follow(whisper, old @nodes, @nodes)
    invariant whisper.body is :offer(_, _) or @answers == old @answers
    invariant @events.starts_with(old @events)
    invariant new_turns_are_told(old @nodes, @nodes, @events, old @events.size)

    id = @nodes[whisper.from.id].in_range[at]
    if @nodes[id].fate is not :running or not @arrives(@radio.whisper_loss_percent) { continue }
    spec nodes_before = @nodes
    spec events_before = @events
    edit sensor = @nodes[id].sensor
    was_on_duty = sensor.role.is_on_duty()
    backlog_size = sensor.backlog.size
    reply = sensor.hear(whisper)
    is_on_duty = sensor.role.is_on_duty()

    // The acceptances that are on their way stay true, since nobody has let go of anything.
    prove if whisper.body is not :accept(_) { duties_only_grow(nodes_before, @nodes) }
    prove every answer in @answers { is_true_acceptance(answer, @nodes) }
    if reply is some(answer) {
      prove is_true_acceptance(answer, @nodes)
      @answers.push(answer)
    }

    if was_on_duty and not is_on_duty {
      @record(id, :handed_over(whisper.from.id, backlog_size))
    } else if not was_on_duty and is_on_duty {
      @record(id, :took_over(whisper.from.id))
    }

    prove new_turns_are_told(nodes_before, @nodes, @events, events_before.size)
    proof told_in_two_steps(
      old @nodes,
      nodes_before,
      @nodes,
      events_before,
      @events,
      old @events.size,
    )
  }
}

// Returns true if the upload reached the house, whether or not the answer came back.
fn Network.send_to_house(edit self, id: SensorId, upload: Upload) -> Bool {
  proved require if id < @nodes.size { @nodes[id].fate is :running }
  proved require @answers.is_empty()
  claim @answers.is_empty()
  claim every other, node in old @nodes { other == id or identical(@nodes[other], node) }
  claim every at, node in old @nodes { @nodes[at].sensor.role == node.sensor.role }
  claim if result {
    every reading in upload.readings { @house.has(reading.sensor, reading.number) }
  }

  claim before Network.arrives(_, loss) { loss == old @radio.upload_loss_percent }

  // The upload and the answer each have to get through.
  claim before House.take_in(_, _, _) { last Network.arrives returned true }
  claim before Sensor.hear_house(_, _) {
    Network.arrives.calls.size == 2 and last Network.arrives returned true
  }

  if not @arrives(@radio.upload_loss_percent) { return false }
  for reading in upload.readings { @house.take_in(reading, @round) }
  if upload.has_no_successor { @nodes[id].has_reported = true }
  if @arrives(@radio.upload_loss_percent) {
    @nodes[id].sensor.hear_house(@house.receipts_for(upload.readings))
  }

  true
}

fn Network.arrives(edit self, loss: Percent) -> Bool {
  claim if loss == 0 { result }
  claim if loss == 100 { not result }

  is_lost = @luck.below(100) < loss
  if is_lost { @messages_lost += 1 } else { @messages_arrived += 1 }
  not is_lost
}

fn Network.record(edit self, sensor: SensorId, change: Change) {
  claim @events == old @events + [Event { sensor, change }]

  @events.push(Event { sensor, change })
}
