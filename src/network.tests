import sim
import ./battery { Purpose }
import ./greenhouse { Charge, Meters, Placement, Prices, RoundNumber, parse }
import ./samples {
  FewMeters, MediumPeriod, ShortPeriod, Sketch, SmallCharge, SmallSpare, kept_in, row, season_with,
  test_file,
}
import ./season { SpareCharge }
import ./trace

fn Network.play(edit self, rounds: Int) -> List<Event> {
  var events = List<Event>()
  for _ in 0..rounds { events += @play_round() }
  events
}

fn Network.collectors(self) -> List<Int> {
  @nodes
    .filter(node => node.fate is :running and node.sensor.role.is_on_duty())
    .map(node => Int(node.sensor.id))
}

fn Network.delivered(self) -> List<Int> { @house.records.map(record => record.delivered) }

test "the richest sensor collects, and every reading gets its receipt" {
  var network = Network(row([100_000, 105_000, 100_000]), each(Policy.all), 1)
  expect network.play(4) == [
    Event { sensor: 1, change: :stood },
    Event { sensor: 0, change: :attached(1) },
    Event { sensor: 2, change: :attached(1) },
  ]
  expect network.delivered() == [4, 4, 4]
  expect network.nodes.all(node => kept_in(node.sensor.outbox).is_empty())
}

test "equal sensors in a long row choose collectors that cover them all" {
  var network = Network(row(List.filled(7, Charge(100_000)), 1), :fixed, 1)
  _ = network.play(12)
  expect network.collectors() == [0, 2, 4, 6]
  expect network.delivered() == List.filled(7, 12)
}

test "a backlog that's handed over reaches the house even if its owner has died" {
  var greenhouse = row([100_000, 91_000, 50_000])
  greenhouse.margin_percent = 1
  greenhouse.sensors[2].breaks_in_round = 22
  var network = Network(greenhouse, :taking_turns, 1)
  expect network.play(21).last() == Event { sensor: 0, change: :handed_over(1, 3) }

  _ = network.play(3)
  expect network.nodes[2].fate == :broken(22)
  expect network.delivered() == [24, 24, network.nodes[2].sensor.outbox.taken]
}

// Each hears only the next, so 0's readings are handed from 1 to 2, whose beacons 0 never hears.
test "a receipt comes back for readings that were handed out of their owner's range" {
  var network = Network(row([1_000_000, 2_000_000, 4_000_000], 1), :taking_turns, 1)
  _ = network.play(102)
  expect network.nodes.map(node => node.sensor.outbox.receipted) == [99, 100, 100]

  // There were 25 uploads, and no reading was in two of them.
  expect network.nodes.sum(node => Int(node.sensor.battery.spent_on(:uploading)))
    == 25 * 2000 + (99 + 100 + 100) * 10
}

// Returns a row whose collector, 0, is about to offer the job to 1 and then to 2, in this round.
fn before_handover() -> Network {
  var network = Network(row([100_000, 99_000, 98_900]), :taking_turns, 1)
  loop {
    var ahead = copy network
    if ahead.play_round().any(event => event.change is :began_resigning(_)) {
      expect ahead.collectors() == [1]
      return network
    }

    network = ahead
  }
}

fn first_slot(slot: Slot) -> Int {
  schedule.find(slot) else panic("every slot is in the schedule")
}

test "a successor that breaks before it has answered is passed over for the next best" {
  position = each(0..schedule.size)
  var network = before_handover()
  network.nodes[1].breaks_at = (network.round + 1, position)
  successors = network.play_round().filter_map(event => {
    if event.change is :handed_over(to, _) { to } else { none }
  })

  expect network.nodes[1].fate == :broken(network.round)
  expect successors == [if position <= first_slot(:answer) { 2 } else { 1 }]

  // By the slot for its answer, it had taken the job.
  expect network.nodes[1].sensor.role.is_on_duty() == (position >= first_slot(:answer))
}

test "a collector whose successors are dead makes all four offers, and stays on" {
  var network = before_handover()
  for id in [1, 2] {
    network.nodes[id].breaks_at = (network.round + 1, first_slot(:offer))
  }

  on_duty = network.nodes[0].rounds_on_duty
  listening = network.nodes[0].sensor.battery.spent_on(:listening)
  expect network.play_round().map(event => event.change)
    == [:began_resigning(:turn_is_over), :broke, :broke, :stayed_on]
  expect network.collectors() == [0] and network.nodes[0].rounds_on_duty == on_duty + 1

  // It heard two reports, and listened for four answers.
  expect network.nodes[0].sensor.battery.spent_on(:listening) == listening + (2 + 4) * 2
}

test "after a handover the members move to the successor, whose duty counts from the next round" {
  var network = before_handover()
  _ = network.play_round()
  handover_round = network.round
  expect network.play(3)
    == [Event { sensor: 0, change: :attached(1) }, Event { sensor: 2, change: :attached(1) }]
  expect network.nodes.map(node => node.rounds_on_duty) == [handover_round, 3, 0]
}

test "a whisper to a sensor that has stopped counts neither as arrived nor as lost" {
  var network = lossy_row(each(Percent(0), 100), 0)
  network.nodes[1].fate = each(Fate.flat(1), Fate.broken(1))
  network.broadcast(network.nodes[0].sensor.report() else panic("it has the charge"))
  expect network.messages_arrived + network.messages_lost == 1
}

test "whenever in a handover either side breaks, the others' readings all get through" {
  victim = each(0, 1)
  var network = before_handover()
  network.nodes[victim].breaks_at = (network.round + 1, each(0..schedule.size))
  _ = network.play(60 - network.round)
  expect network.collectors().size == 1
  for id, delivered in network.delivered() {
    if id != victim { expect delivered == 60 }
  }
}

test "a sensor breaks in its round, and the seed may choose any slot" {
  var greenhouse = row([100_000])
  greenhouse.sensors[0].breaks_in_round = 3
  var positions = Set<Int>()
  for seed in 0..200 {
    var network = Network(greenhouse, :taking_turns, seed)
    if network.nodes[0].breaks_at is some((_, position)) { positions.add(position) }
    _ = network.play(3)
    expect network.nodes[0].fate == :broken(3) and not network.is_running()
  }

  expect positions.keys().sorted() == List.filled_by(schedule.size, position => Int(position))
}

test "a sensor that's flat breaks in its slot all the same, but only in a season" {
  season = each(none, some(season_with()))
  breaks_at = each(0..schedule.size)
  var network = Network(row([0]), :taking_turns, 1, season)
  network.nodes[0].breaks_at = (3, breaks_at)
  _ = network.play(2)
  network.round = 3
  for position in 0..schedule.size {
    network.play_slot(position)
    expect network.nodes[0].fate
      == if season is not none and position >= breaks_at { :broken(3) } else { :flat(1) }
  }

  expect network.events.map(event => event.change) == if season is not none { [:broke] } else { [] }
}

test "when a collector breaks with a backlog, its members elect another and lose nothing" {
  var greenhouse = row([200_000, 100_000, 101_000])
  greenhouse.sensors[0].breaks_in_round = 7
  var network = Network(greenhouse, :taking_turns, 1)
  _ = network.play(24)
  expect not network.nodes[0].sensor.backlog.is_empty()
  expect network.collectors() == [2]
  expect network.delivered() == [4, 24, 24]
}

test "nobody follows a fixed collector, and its members keep their readings" {
  var greenhouse = row([200_000, 100_000, 101_000])
  greenhouse.sensors[0].breaks_in_round = 7
  var network = Network(greenhouse, :fixed, 1)
  _ = network.play(24)
  expect network.collectors().is_empty()
  expect network.delivered() == [4, 4, 4]
  expect kept_in(network.nodes[1].sensor.outbox).size == 20
}

// Returns the memory that a sensor holds, which is what a copy of it has to ask for.
fn Network.bytes_held_by(self, id: Int) -> Int {
  var copies = List<Node>()
  sim.bytes_allocated(() => copies.push(copy @nodes[id]))
}

test "a member whose fixed collector is gone holds no more memory as the rounds pass" {
  var greenhouse = row([200_000, 100_000])
  greenhouse.sensors[0].breaks_in_round = 7
  var network = Network(greenhouse, :fixed, 1)
  _ = network.play(20)
  bytes = network.bytes_held_by(1)
  _ = network.play(2000)
  expect network.nodes[1].sensor.outbox.taken == 2020
  expect network.bytes_held_by(1) == bytes
}

test "a sensor that's left alone with nothing to pass on grows for its first reading only" {
  var greenhouse = row([91_000])
  greenhouse.costs.upload = 10_000
  greenhouse.upload_every = 5
  var network = Network(greenhouse, :taking_turns, 1)
  while network.round == 0 or network.nodes[0].sensor.role.is_on_duty() { _ = network.play_round() }
  expect kept_in(network.nodes[0].sensor.outbox).is_empty()

  _ = network.play_round()
  bytes = network.bytes_held_by(0)
  _ = network.play(100)
  expect kept_in(network.nodes[0].sensor.outbox).size == 101 and network.bytes_held_by(0) == bytes
}

// The election takes seven rounds to reach 12. By then its richer neighbor, 13, has attached to 14
// and lost it.
test "with fixed collectors, nobody waits for a neighbor that has lost its collector" {
  var greenhouse =
    row(List.filled_by(13, id => Charge(900_000 - 1000 * id)) + [950_000, 1_000_000], 1)
  greenhouse.sensors[14].breaks_in_round = 2
  var network = Network(greenhouse, :fixed, 1)
  _ = network.play(20)
  expect network.collectors() == [0, 2, 4, 6, 8, 10, 12]
  expect network.delivered()[12] == 20
}

test "a lone sensor tells the house that it has no successor before it goes flat" {
  var network = Network(row([10_000]), each(Policy.all), 1)
  expect network.play(1000).map(event => event.change)
    == [:stood, :began_resigning(:running_low), :had_no_successor(0, true), :went_flat]
  expect not network.is_running()
}

test "while the house hears nothing, every reading is kept" {
  var greenhouse = row([900_000, 900_000, 900_000])
  greenhouse.radio.upload_loss_percent = 100
  var network = Network(greenhouse, each(Policy.all), 1)
  _ = network.play(100)
  expect network.nodes.all(node => kept_in(node.sensor.outbox).size == 100)
}

test "with a third of all messages lost, the readings still get through" {
  var greenhouse = row(List.filled(6, Charge(900_000)), 2)
  greenhouse.radio.whisper_loss_percent = 33
  greenhouse.radio.upload_loss_percent = 33
  var network = Network(greenhouse, :taking_turns, each(0..10))
  _ = network.play(500)
  expect network.house.records.all(record => record.arrivals.complete_below >= 400)
}

// Each is alone. The first two spend 20 on a reading and a hello, and the last 10 more on a beacon.
test "a visit changes the batteries that are flat or below the percent, in the order listed" {
  var network =
    Network(row([2000, 1999, 9, 100_000], 0), :taking_turns, 1, season_with(change_below: 99))
  _ = network.play_round()
  expect network.visit() == [
    Event { sensor: 1, change: :got_battery(1979) },
    Event { sensor: 2, change: :got_battery(9) },
  ]
  expect network.nodes.map(node => node.sensor.battery.remaining) == [1980, 1999, 9, 99_970]
  expect network.nodes.all(node => node.fate is :running)
}

test "a visit leaves a broken sensor alone, even one that had gone flat or reported no successor" {
  var greenhouse = row([10_000])
  greenhouse.sensors[0].breaks_in_round = each(RoundNumber(2), 20, 500)
  var network = Network(greenhouse, each(Policy.all), 1, season_with(change_below: 100))
  _ = network.play(500)
  before = copy network.nodes
  expect network.visit().is_empty() and network.nodes == before
}

test "a report of no successor earns one new battery, if the house heard it" {
  (policy, loss) = (each(Policy.all), each(Percent(0), 100))
  var greenhouse = row([10_000])
  greenhouse.radio.upload_loss_percent = loss
  var network = Network(greenhouse, policy, 1, season_with(change_below: 0))
  while not network.play_round().any(event => event.change is :had_no_successor(_, _)) {}

  var expected = List<Change>()
  if loss == 0 {
    expected.push(:got_battery(network.nodes[0].sensor.battery.remaining))
  }

  if loss == 0 and policy is :fixed { expected.push(:resumed) }
  expect network.visit().map(event => event.change) == expected
  _ = network.play_round()
  expect network.visit().is_empty()
}

// It's too weak to collect, and spends 20 a round.
test "the percent is of the file's charge until the first change, and then of a spare's" {
  (spare, rounds, expected) =
    each((SpareCharge(160), 20, [6, 11, 16]), (SpareCharge(400), 30, [6, 17, 28]))
  season = season_with(change_below: 50, spare_charge: spare)
  var network = Network(row([200]), each(Policy.all), 1, season), changed_in = List<Int>()
  for round in 1..=rounds {
    _ = network.play_round()
    if not network.visit().is_empty() { changed_in.push(round) }
  }

  expect changed_in == expected
}

test "a collector keeps its battery while a spare wouldn't cover its reserve, but a member doesn't" {
  season = season_with(change_below: 100, spare_charge: 2055)
  var network = Network(row([100_000, 95_000]), each(Policy.all), 1, season)
  _ = network.play(3)
  collector = copy network.nodes[0]
  expect collector.sensor.backlog.size == 6
  left = network.nodes[1].sensor.battery.remaining
  expect network.visit()
    == [Event { sensor: 0, change: :kept_battery }, Event { sensor: 1, change: :got_battery(left) }]
  expect network.nodes[0] == collector

  // The upload empties the backlog, and so the reserve shrinks.
  _ = network.play_round()
  expect network.visit().map(event => (event.sensor, event.change is :got_battery(_)))
    == [(0, true), (1, true)]
  expect network.collectors() == [0]
}

test "a report of no successor isn't held over when a collector has to keep its battery" {
  season = season_with(change_below: 0, spare_charge: 2055)
  var network = Network(row([100_000]), :taking_turns, 1, season)
  _ = network.play(3)
  network.nodes[0].has_reported = true
  expect network.visit() == [Event { sensor: 0, change: :kept_battery }]

  _ = network.play_round()
  expect network.nodes[0].sensor.can_take_spare() and network.visit().is_empty()
}

const tries = 4000

// For any chance, 3 points is more than 3.7 standard deviations of the share of 4,000 tries.
fn expect_share(count: Int, percent: Int) {
  if percent is 0 | 100 {
    expect 100 * count == percent * tries
  } else {
    expect (100 * count - percent * tries).abs() < 3 * tries
  }
}

fn lossy_row(whisper_loss_percent: Percent, upload_loss_percent: Percent) -> Network {
  var greenhouse = row(List.filled(4, Charge(100_000)), 2)
  greenhouse.radio = Radio { ..greenhouse.radio, whisper_loss_percent, upload_loss_percent }
  Network(greenhouse, :taking_turns, 1)
}

test "each listener in range misses a whisper at the whispers' rate, whatever the others hear" {
  (loss, upload_loss) = each((0, 100), (20, 70), (100, 0))
  var network = lossy_row(loss, upload_loss), heard = [0; 4], heard_by_both = 0
  fresh = copy network.nodes
  hello = network.nodes[0].sensor.report() else panic("it has the charge")
  for _ in 0..tries {
    network.nodes = fresh
    network.broadcast(hello)
    has_heard = network.nodes.map(node => node.sensor.battery.spent_on(:listening) > 0)
    for id in 0..4 {
      if has_heard[id] { heard[id] += 1 }
    }

    if has_heard[1] and has_heard[2] { heard_by_both += 1 }
  }

  expect heard[0] == 0 and heard[3] == 0  // the speaker, and one that's out of range
  expect_share(heard[1], 100 - loss)
  expect_share(heard[2], 100 - loss)
  expect_share(heard_by_both, (100 - loss) * (100 - loss) / 100)
  expect network.messages_arrived == heard.sum()
    and network.messages_lost == 2 * tries - heard.sum()
}

test "an upload is lost at the uploads' rate, and so again is the house's answer" {
  (loss, whisper_loss) = each((0, 100), (30, 70), (100, 0))
  var network = lossy_row(whisper_loss, loss), arrived = 0, answered = 0
  network.nodes[0].sensor.begin_round(1)
  fresh = copy network.nodes
  for _ in 0..tries {
    network.nodes = fresh
    network.house = House(4)
    was_heard = network.send_to_house(0, Upload { readings: kept_in(fresh[0].sensor.outbox) })
    expect network.delivered()[0] == if was_heard { 1 } else { 0 }
    if was_heard { arrived += 1 }
    if kept_in(network.nodes[0].sensor.outbox).is_empty() { answered += 1 }
  }

  expect_share(arrived, 100 - loss)
  expect_share(answered, (100 - loss) * (100 - loss) / 100)
  expect (network.messages_arrived, network.messages_lost) == (arrived + answered, tries - answered)
}

// The tests below try generated greenhouses.
fn Network.expect_nothing_is_lost(self, greenhouse: Greenhouse, spare: Energy?) {
  for id, node in @nodes {
    battery = node.sensor.battery
    spent = Purpose.all.sum(purpose => battery.total_spent_on(purpose))
    charge = greenhouse.sensors[id].charge
    expect spent + battery.remaining + battery.used.thrown_away
      == charge + battery.used.count * (spare else charge)

    outbox = node.sensor.outbox
    record = @house.records[id]
    gone = outbox.taken - kept_in(outbox).size
    expect gone <= record.arrivals.complete_below <= outbox.taken
    expect record.delivered
      == gone + kept_in(outbox).count(kept => record.arrivals.has(kept.number))
  }
}

// Checks that each collector that left the job during a slot did it in one of the allowed ways.
fn Network.expect_orderly_exits(self, before: [Node], events: [Event]) {
  for id, earlier in before {
    if not earlier.sensor.role.is_on_duty() or @nodes[id].sensor.role.is_on_duty() { continue }
    backlog = earlier.sensor.backlog
    match events.first_where(event => event.sensor == id)?.change {
      some(:handed_over(to, _)) => {
        successor = @nodes[to].sensor
        expect @nodes[to].fate is :running
        expect successor.role is :collecting and successor.backlog.has_all(backlog)
      }
      some(:had_no_successor(readings, was_heard)) => {
        expect readings == backlog.size
        expect not was_heard
          or backlog.all(reading => @house.records[reading.sensor].arrivals.has(reading.number))
      }
      else => panic("a collector just stopped")
    }
  }
}

// Checks that the trace announces each turn that began during a slot, once, and no other.
fn Network.expect_turns_are_traced(self, greenhouse: Greenhouse, before: [Node], events: [Event]) {
  lines = events.map(event => trace.line(greenhouse, @round, event))
  for id, earlier in before {
    has_begun = not earlier.sensor.role.is_on_duty() and @nodes[id].sensor.role.is_on_duty()
    announcements = lines.count(line => {
      line.contains(": s{id} becomes a collector")
        or line.contains(": s{id} takes the job from ")
        or line.contains(": s{id} takes up the job again")
    })

    expect announcements == if has_begun { 1 } else { 0 }
  }
}

fn Network.expect_duty_is_counted(self, before: [Node]) {
  for id, node in @nodes {
    served = node.fate is :running and node.sensor.role.is_on_duty()
    expect node.rounds_on_duty == before[id].rounds_on_duty + if served { 1 } else { 0 }
  }
}

// Plays a round, checks the rules after every slot, and returns the events.
fn Network.play_checked_round(
  edit self,
  greenhouse: Greenhouse,
  spare: Energy? = none,
) -> List<Event> {
  var all_events = List<Event>()
  @round += 1
  for position in 0..schedule.size {
    before = copy @nodes
    @play_slot(position)
    events = replace(edit @events, [])
    @expect_nothing_is_lost(greenhouse, spare)
    @expect_orderly_exits(before, events)
    @expect_turns_are_traced(greenhouse, before, events)
    if schedule[position] is :review { @expect_duty_is_counted(before) }
    all_events += events
  }

  expect @nodes.all(node => node.fate is :broken(_) or node.sensor.role is not :resigning(_))
  all_events
}

test "the rules hold after every slot" (sketch: Sketch, policy: Policy, seed: u8) {
  greenhouse = sketch.greenhouse()
  var network = Network(greenhouse, policy, seed), has_settled = Set<Int>()
  for _ in 1..=60 {
    events = network.play_checked_round(greenhouse)
    if policy is :fixed { expect_first_collectors_only(events, edit has_settled) }
  }

  expect network.nodes.all(node => node.sensor.battery.used.count == 0)
}

// Returns what a visit should do, from the events so far. Those from `since` on follow the last
// one.
fn Network.due_at_visit(
  self,
  greenhouse: Greenhouse,
  policy: Policy,
  below: Int,
  spare: Energy?,
  past: [Event],
  since: Int,
) -> List<Event> {
  var due = List<Event>()
  for sensor, node in @nodes {
    if past.has(Event { sensor, change: :broke }) { continue }
    battery = node.sensor.battery
    is_in_trouble = past[since..].any(event => {
      event.sensor == sensor and event.change is :went_flat | :had_no_successor(_, true)
    })

    charge = greenhouse.sensors[sensor].charge
    was_changed = past.any(event => event.sensor == sensor and event.change is :got_battery(_))
    went_in_with = if was_changed { spare else charge } else { charge }
    if not is_in_trouble and 100 * battery.remaining >= below * went_in_with { continue }
    reserve = greenhouse.costs_for(sensor).to_hand_over(policy.offers, node.sensor.backlog.size)
    is_too_small = spare is some(size) and size < reserve
    if is_too_small and node.sensor.role.is_on_duty() {
      due.push(Event { sensor, change: :kept_battery })
      continue
    }

    due.push(Event { sensor, change: :got_battery(battery.remaining) })
    has_left = past.has(Event { sensor, change: :stood }) and not node.sensor.role.is_on_duty()
    if policy is :fixed and has_left {
      due.push(Event { sensor, change: if is_too_small { :stayed_member } else { :resumed } })
    }
  }

  due
}

test "in a season, the rules hold after every slot and every visit" (
  sketch: Sketch,
  policy: Policy,
  seed: u8,
  period: MediumPeriod,
  change_below: Percent,
  small: SmallSpare,
) {
  spare: SpareCharge? = each(none, SpareCharge(small), SpareCharge(20 * small))
  greenhouse = sketch.greenhouse()
  var network = Network(greenhouse, policy, seed, season_with(change_below, spare))
  var past = List<Event>(), since = 0
  for round in 1..=60 {
    past += network.play_checked_round(greenhouse, spare)
    if round % period != 0 { continue }
    before = copy network.nodes
    due = network.due_at_visit(greenhouse, policy, change_below, spare, past, since)
    expect network.visit() == due
    network.expect_nothing_is_lost(greenhouse, spare)
    network.expect_orderly_exits(before, due)
    network.expect_turns_are_traced(greenhouse, before, due)
    past += due
    since = past.size
  }

  var has_settled = Set<Int>()
  if policy is :fixed { expect_first_collectors_only(past, edit has_settled) }
  for id, node in network.nodes {
    expect (node.fate is :broken(_)) == (sketch.seats[id].breaks_in_round is not none)
  }
}

fn expect_first_collectors_only(events: [Event], edit has_settled: Set<Int>) {
  for event in events {
    expect event.change is not :took_over(_) | :handed_over(_, _)
    if event.change is :stood { expect not has_settled.has(event.sensor) }
    if event.change is :stood | :attached(_) { has_settled.add(event.sensor) }
  }
}

// Readings and listening are dear here, so a collector often has to skip one to keep its reserve.
test "wherever a reading is, it carries the round that it was taken in" (
  extras: [SmallCharge; 6],
  upload_every: ShortPeriod,
) {
  var greenhouse = row(extras.map(extra => Charge(1000 + 10 * extra)), 1)
  greenhouse.costs = Prices { ..greenhouse.costs, sense: 20, whisper: 1, listen: 20, upload: 50 }
  greenhouse.upload_every = upload_every
  var network = Network(greenhouse, :taking_turns, 1)
  var rounds_taken = network.nodes.map(_ => List<Round>())
  for round in 1..=60 {
    _ = network.play_round()
    for id, node in network.nodes {
      if node.sensor.outbox.taken > rounds_taken[id].size { rounds_taken[id].push(round) }
    }

    for id, node in network.nodes {
      for reading in kept_in(node.sensor.outbox) + node.sensor.backlog.keys() {
        expect reading.taken_in == rounds_taken[reading.sensor][reading.number]
      }

      record = network.house.records[id]
      var heard_until = 0
      for number, taken_in in rounds_taken[id] {
        if record.arrivals.has(number) { heard_until = taken_in }
      }

      expect record.heard_until == heard_until
    }
  }
}

test "both policies start from the same world" (sketch: Sketch, seed: Int) {
  greenhouse = sketch.greenhouse()
  var turns = Network(greenhouse, :taking_turns, seed), fixed = Network(greenhouse, :fixed, seed)
  expect turns.luck.next() == fixed.luck.next()
  expect turns.radio == greenhouse.radio and fixed.radio == greenhouse.radio
  for (policy, network) in [(Policy.taking_turns, turns), (Policy.fixed, fixed)] {
    rules = Rules { policy, upload_every: sketch.upload_every, margin: sketch.margin }
    for id, node in network.nodes {
      expect node.sensor
        == Sensor(id, 100 * sketch.seats[id].charge, greenhouse.costs_for(id), rules)
      expect node.in_range == greenhouse.in_range_of(id)
      expect node.breaks_at == turns.nodes[id].breaks_at
      expect node.breaks_at.map(at => at.0) == sketch.seats[id].breaks_in_round.map(at => Round(at))
    }
  }
}

test "with ample charge and no losses, every sensor that still runs is heard" (
  sketch: Sketch,
  policy: Policy,
) {
  var greenhouse = sketch.greenhouse()
  greenhouse.radio = Radio { whisper_range: greenhouse.radio.whisper_range }
  for edit placement in greenhouse.sensors {
    placement.charge = 1_000_000 + 100 * placement.charge
    if policy is :fixed { placement.breaks_in_round = none }  // Nobody would follow a collector.
  }

  var network = Network(greenhouse, policy, 1)
  _ = network.play(80)
  for id, node in network.nodes {
    if node.fate is :running {
      expect network.house.records[id].arrivals.complete_below >= 70
    }
  }
}

// Uploads are so dear that the far sensors are never fit, and the near ones soon stop being so.
test "a sensor with no collector, for any reason, holds no more memory as the rounds pass" (
  sketch: Sketch,
  policy: Policy,
) {
  var greenhouse = sketch.greenhouse()
  greenhouse.radio.whisper_loss_percent = 0  // Then it has met all its neighbors by round 40.
  greenhouse.costs.upload_per_square_meter = 10_000
  for edit placement in greenhouse.sensors { placement.charge = 50_000 + 10 * placement.charge }
  var network = Network(greenhouse, policy, 1)
  _ = network.play(40)
  var bytes = network.nodes.map(_ => 0), rounds_alone = network.nodes.map(_ => 0)
  for _ in 0..100 {
    _ = network.play_round()
    for id, node in network.nodes {
      is_alone = node.sensor.role is :member and node.sensor.collector is none
      rounds_alone[id] = if is_alone { rounds_alone[id] + 1 } else { 0 }

      // After one whole round alone, it holds a reading that it couldn't pass on.
      if rounds_alone[id] == 2 { bytes[id] = network.bytes_held_by(id) }
    }
  }

  for id, rounds in rounds_alone {
    if rounds > 2 { expect network.bytes_held_by(id) <= bytes[id] }
  }
}

type Doublings = Int where 0 <= it <= 6

// Whispers reach only the nearest sensors, and the charges stay far apart, so backlogs travel.
test "with ample charge and no losses, every reading soon has its receipt" (
  seats: [(FewMeters, Bool, Doublings); 8],
  upload_every: ShortPeriod,
) {
  var greenhouse = row(seats.map(seat => Charge(10_000_000 << seat.2)), 1)
  greenhouse.upload_every = upload_every
  for id, (x, is_in_back, _) in seats {
    greenhouse.sensors[id].x = samples.meters(x)
    greenhouse.sensors[id].y = if is_in_back { 1 } else { 0 }
  }

  // A reading waits for an election and an upload, and at worst it passes every sensor both ways.
  longest_wait = upload_every + 3 * seats.size
  var network = Network(greenhouse, each(Policy.all), 1)
  for _ in 0..100 {
    _ = network.play_round()
    expect network.nodes.all(node => kept_in(node.sensor.outbox).size <= longest_wait)
  }
}

// The batteries are so large that every sensor stays fit, and the charges keep their order.
fn expect_all_keep_being_heard(greenhouse: Greenhouse, from_round: Round = 120) {
  var network = Network(greenhouse, :taking_turns, 1, each(none, some(season_with())))
  _ = network.play(from_round)
  for _ in 0..2 {
    before = network.delivered()
    _ = network.play(30)
    for id, delivered in network.delivered() { expect delivered > before[id] }
  }
}

// How a sensor differs from the one before it, which is nearer to the middle of the row.
data Rise { is_above_margin: Bool, is_close: Bool }

// The job keeps sliding away from the middle, where the poorest sensor has to find a collector.
test "taking turns, every sensor keeps being heard between two slopes of charge" (
  slopes: [[Rise; 4]; 2],
  upload_every: ShortPeriod,
) {
  lengths = [each(2, 3, 4), each(3, 4)]
  var greenhouse = row([1_000_000_000], 2)
  greenhouse.upload_every = upload_every
  for side, slope in slopes {
    var last = copy greenhouse.sensors[0]
    for rise in slope[..lengths[side]] {
      gap = samples.meters(if rise.is_close { 1 } else { 2 })
      last.name = "s{greenhouse.sensors.size}"
      last.x = if side == 0 { last.x - gap } else { last.x + gap }
      last.charge += last.charge / if rise.is_above_margin { 3 } else { 20 }
      greenhouse.sensors.push(last)
    }
  }

  expect_all_keep_being_heard(greenhouse)
}

type GridLine = Int where 0 <= it <= 100

// One more sensor for a layout, on a grid that covers it.
data Newcomer { column: GridLine, row: GridLine, charge: SmallCharge }

// Random layouts hardly ever have many handovers in one round, so this varies two that do.
test "taking turns, every sensor keeps being heard where many resign at once" (
  newcomer: Newcomer,
  upload_every: ShortPeriod,
  seed: u8,
) {
  var greenhouse = parse(test_file(each("misled.json", "put-off.json"))), luck = random.new(seed)
  greenhouse.upload_every = upload_every
  greenhouse.sensors.push(Placement {
    name: "newcomer",
    x: Meters.units(5 * newcomer.column - 50),
    y: Meters.units(3 * newcomer.row - 100),
    charge: 500_000_000 * (1 + newcomer.charge),
  })

  luck.shuffle(edit greenhouse.sensors)
  expect_all_keep_being_heard(greenhouse, from_round: 200)
}

// Plays 200 rounds, and returns the bytes that it asked for, for each whisper or item in one.
fn bytes_per_item(greenhouse: Greenhouse, policy: Policy, season: Season?) -> Int {
  var network = Network(greenhouse, policy, 1, season)
  bytes = sim.bytes_allocated(() => {
    for _ in 0..200 { _ = network.play_round() }
  })

  bytes / network.nodes.sum(node => Int(node.sensor.battery.spent_on(:whispering)))
}

// Anything that's copied in each round without being sent would grow with the wait for an upload.
test "the work of a run follows what's said in it, however long the backlogs wait" (
  doublings: [Doublings; 5],
  is_season: Bool,
  is_lossy: Bool,
) {
  policy = each(Policy.all)
  season: Season? = if is_season { season_with() } else { none }
  var greenhouse = row(doublings.map(count => Charge(10_000_000 << count)), 1)
  greenhouse.costs.whisper = 1
  if is_lossy { greenhouse.radio.whisper_loss_percent = 10 }
  often = bytes_per_item(greenhouse, policy, season)
  greenhouse.upload_every = 200
  expect bytes_per_item(greenhouse, policy, season) <= 2 * often
}

// Here everyone hears everything, so what a collector knows is the truth about the batteries.
test "with no losses, the job goes to the sensor that began the round with the most charge" (
  extras: [SmallCharge; 5],
) {
  var network = Network(row(extras.map(extra => Charge(100_000 + 100 * extra))), :taking_turns, 1)
  var handovers = 0
  for _ in 0..200 {
    charges = network.nodes.map(node => Int(node.sensor.battery.remaining))
    for event in network.play_round() {
      :handed_over(to, _) = event.change else continue
      expect charges.find_max_by(charge => charge) == to
      handovers += 1
    }
  }

  expect handovers >= 3
}
