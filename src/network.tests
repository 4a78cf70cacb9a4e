// These tests play whole networks. Those of visits are in network_visits.tests, and those that
// check the rules after every slot are in network_terms.tests.
import sim
import ./greenhouse { Charge, Meters, Placement, Prices, parse }
import ./samples {
  FewMeters, ShortPeriod, Sketch, SmallCharge, kept_in, row, season_with, test_file,
}

fn Network.play(edit self, rounds: Int) -> List<Event> {
  var events = List<Event>()
  for _ in 0..rounds { events += @play_round() }
  events
}

fn Network.collectors(self) -> List<Int> {
  @nodes
    .filter(node => node.fate is :running and node.sensor.role.is_on_duty())
    .map(node => Int(node.sensor.id))
}

fn Network.delivered(self) -> List<Int> { @house.records.map(record => record.delivered) }

fn first_slot(slot: Slot) -> Int {
  schedule.find(slot) else panic("every slot is in the schedule")
}

// Returns a row whose collector, 0, is about to offer the job to 1 and then to 2, in this round.
fn before_handover() -> Network {
  var network = Network(row([100_000, 99_000, 98_900]), :taking_turns, 1)
  loop {
    var ahead = copy network
    if ahead.play_round().any(event => event.change is :began_resigning(_)) {
      expect ahead.collectors() == [1]
      return network
    }

    network = ahead
  }
}

fn lossy_row(whisper_loss_percent: Percent, upload_loss_percent: Percent) -> Network {
  var greenhouse = row(List.filled(4, Charge(100_000)), 2)
  greenhouse.radio = Radio { ..greenhouse.radio, whisper_loss_percent, upload_loss_percent }
  Network(greenhouse, :taking_turns, 1)
}

const tries = 4000

// For any chance, 3 points is more than 3.7 standard deviations of the share of 4,000 tries.
fn expect_share(count: Int, percent: Int) {
  if percent is 0 | 100 {
    expect 100 * count == percent * tries
  } else {
    expect (100 * count - percent * tries).abs() < 3 * tries
  }
}

// The batteries are so large that every sensor stays fit, and the charges keep their order.
fn expect_all_keep_being_heard(greenhouse: Greenhouse, from_round: Round = 120) {
  var network = Network(greenhouse, :taking_turns, 1, each(none, some(season_with())))
  _ = network.play(from_round)
  for _ in 0..2 {
    before = network.delivered()
    _ = network.play(30)
    for id, delivered in network.delivered() { expect delivered > before[id] }
  }
}

// Returns the memory that a sensor holds, which is what a copy of it has to ask for.
fn Network.bytes_held_by(self, id: Int) -> Int {
  var copies = List<Node>()
  sim.bytes_allocated(() => copies.push(copy @nodes[id]))
}

// Plays 200 rounds, and returns the bytes that it asked for, for each whisper or item in one.
fn bytes_per_item(greenhouse: Greenhouse, policy: Policy, season: Season?) -> Int {
  var network = Network(greenhouse, policy, 1, season)
  bytes = sim.bytes_allocated(() => {
    for _ in 0..200 { _ = network.play_round() }
  })

  bytes / network.nodes.sum(node => Int(node.sensor.battery.spent_on(:whispering)))
}

type Doublings = Int where 0 <= it <= 6

// How a sensor differs from the one before it, which is nearer to the middle of the row.
data Rise { is_above_margin: Bool, is_close: Bool }

type GridLine = Int where 0 <= it <= 100

// One more sensor for a layout, on a grid that covers it.
data Newcomer { column: GridLine, row: GridLine, charge: SmallCharge }

// Standing

test "equal sensors in a long row choose collectors that cover them all" {
  var network = Network(row(List.filled(7, Charge(100_000)), 1), :fixed, 1)
  _ = network.play(12)
  expect network.collectors() == [0, 2, 4, 6]
  expect network.delivered() == List.filled(7, 12)
}

// The election takes seven rounds to reach 12. By then its richer neighbor, 13, has attached to 14
// and lost it.
test "with fixed collectors, nobody waits for a neighbor that has lost its collector" {
  var greenhouse =
    row(List.filled_by(13, id => Charge(900_000 - 1000 * id)) + [950_000, 1_000_000], 1)
  greenhouse.sensors[14].breaks_in_round = 2
  var network = Network(greenhouse, :fixed, 1)
  _ = network.play(20)
  expect network.collectors() == [0, 2, 4, 6, 8, 10, 12]
  expect network.delivered()[12] == 20
}

test "with ample charge and no losses, every sensor that still runs is heard" (
  sketch: Sketch,
  policy: Policy,
) {
  var greenhouse = sketch.greenhouse()
  greenhouse.radio = Radio { whisper_range: greenhouse.radio.whisper_range }
  for edit placement in greenhouse.sensors {
    placement.charge = 1_000_000 + 100 * placement.charge
    if policy is :fixed { placement.breaks_in_round = none }  // Nobody would follow a collector.
  }

  var network = Network(greenhouse, policy, 1)
  _ = network.play(80)
  for id, node in network.nodes {
    if node.fate is :running {
      expect network.house.records[id].arrivals.complete_below >= 70
    }
  }
}

// The job keeps sliding away from the middle, where the poorest sensor has to find a collector.
test "taking turns, every sensor keeps being heard between two slopes of charge" (
  slopes: [[Rise; 4]; 2],
  upload_every: ShortPeriod,
) {
  lengths = [each(2, 3, 4), each(3, 4)]
  var greenhouse = row([1_000_000_000], 2)
  greenhouse.upload_every = upload_every
  for side, slope in slopes {
    var last = copy greenhouse.sensors[0]
    for rise in slope[..lengths[side]] {
      gap = samples.meters(if rise.is_close { 1 } else { 2 })
      last.name = "s{greenhouse.sensors.size}"
      last.x = if side == 0 { last.x - gap } else { last.x + gap }
      last.charge += last.charge / if rise.is_above_margin { 3 } else { 20 }
      greenhouse.sensors.push(last)
    }
  }

  expect_all_keep_being_heard(greenhouse)
}

// Random layouts hardly ever have many handovers in one round, so this varies two that do.
test "taking turns, every sensor keeps being heard where many resign at once" (
  newcomer: Newcomer,
  upload_every: ShortPeriod,
  seed: u8,
) {
  var greenhouse = parse(test_file(each("misled.json", "put-off.json"))), luck = random.new(seed)
  greenhouse.upload_every = upload_every
  greenhouse.sensors.push(Placement {
    name: "newcomer",
    x: Meters.units(5 * newcomer.column - 50),
    y: Meters.units(3 * newcomer.row - 100),
    charge: 500_000_000 * (1 + newcomer.charge),
  })

  luck.shuffle(edit greenhouse.sensors)
  expect_all_keep_being_heard(greenhouse, from_round: 200)
}

// Readings and their receipts

test "the richest sensor collects, and every reading gets its receipt" {
  var network = Network(row([100_000, 105_000, 100_000]), each(Policy.all), 1)
  expect network.play(4) == [
    Event { sensor: 1, change: :stood },
    Event { sensor: 0, change: :attached(1) },
    Event { sensor: 2, change: :attached(1) },
  ]
  expect network.delivered() == [4, 4, 4]
  expect network.nodes.all(node => kept_in(node.sensor.outbox).is_empty())
}

// Each hears only the next, so 0's readings are handed from 1 to 2, whose beacons 0 never hears.
test "a receipt comes back for readings that were handed out of their owner's range" {
  var network = Network(row([1_000_000, 2_000_000, 4_000_000], 1), :taking_turns, 1)
  _ = network.play(102)
  expect network.nodes.map(node => node.sensor.outbox.receipted) == [99, 100, 100]

  // There were 25 uploads, and no reading was in two of them.
  expect network.nodes.sum(node => Int(node.sensor.battery.spent_on(:uploading)))
    == 25 * 2000 + (99 + 100 + 100) * 10
}

// Whispers reach only the nearest sensors, and the charges stay far apart, so backlogs travel.
test "with ample charge and no losses, every reading soon has its receipt" (
  seats: [(FewMeters, Bool, Doublings); 8],
  upload_every: ShortPeriod,
) {
  var greenhouse = row(seats.map(seat => Charge(10_000_000 << seat.2)), 1)
  greenhouse.upload_every = upload_every
  for id, (x, is_in_back, _) in seats {
    greenhouse.sensors[id].x = samples.meters(x)
    greenhouse.sensors[id].y = if is_in_back { 1 } else { 0 }
  }

  // A reading waits for an election and an upload, and at worst it passes every sensor both ways.
  longest_wait = upload_every + 3 * seats.size
  var network = Network(greenhouse, each(Policy.all), 1)
  for _ in 0..100 {
    _ = network.play_round()
    expect network.nodes.all(node => kept_in(node.sensor.outbox).size <= longest_wait)
  }
}

// Readings and listening are dear here, so a collector often has to skip one to keep its reserve.
test "wherever a reading is, it carries the round that it was taken in" (
  extras: [SmallCharge; 6],
  upload_every: ShortPeriod,
) {
  var greenhouse = row(extras.map(extra => Charge(1000 + 10 * extra)), 1)
  greenhouse.costs = Prices { ..greenhouse.costs, sense: 20, whisper: 1, listen: 20, upload: 50 }
  greenhouse.upload_every = upload_every
  var network = Network(greenhouse, :taking_turns, 1)
  var rounds_taken = network.nodes.map(_ => List<Round>())
  for round in 1..=60 {
    _ = network.play_round()
    for id, node in network.nodes {
      if node.sensor.outbox.taken > rounds_taken[id].size { rounds_taken[id].push(round) }
    }

    for id, node in network.nodes {
      for reading in kept_in(node.sensor.outbox) + node.sensor.backlog.keys() {
        expect reading.taken_in == rounds_taken[reading.sensor][reading.number]
      }

      record = network.house.records[id]
      var heard_until = 0
      for number, taken_in in rounds_taken[id] {
        if record.arrivals.has(number) { heard_until = taken_in }
      }

      expect record.heard_until == heard_until
    }
  }
}

// Handovers

test "after a handover the members move to the successor, whose duty counts from the next round" {
  var network = before_handover()
  _ = network.play_round()
  handover_round = network.round
  expect network.play(3)
    == [Event { sensor: 0, change: :attached(1) }, Event { sensor: 2, change: :attached(1) }]
  expect network.nodes.map(node => node.rounds_on_duty) == [handover_round, 3, 0]
}

// Here everyone hears everything, so what a collector knows is the truth about the batteries.
test "with no losses, the job goes to the sensor that began the round with the most charge" (
  extras: [SmallCharge; 5],
) {
  var network = Network(row(extras.map(extra => Charge(100_000 + 100 * extra))), :taking_turns, 1)
  var handovers = 0
  for _ in 0..200 {
    charges = network.nodes.map(node => Int(node.sensor.battery.remaining))
    for event in network.play_round() {
      :handed_over(to, _) = event.change else continue
      expect charges.find_max_by(charge => charge) == to
      handovers += 1
    }
  }

  expect handovers >= 3
}

test "a backlog that's handed over reaches the house even if its owner has died" {
  var greenhouse = row([100_000, 91_000, 50_000])
  greenhouse.margin_percent = 1
  greenhouse.sensors[2].breaks_in_round = 22
  var network = Network(greenhouse, :taking_turns, 1)
  expect network.play(21).last() == Event { sensor: 0, change: :handed_over(1, 3) }

  _ = network.play(3)
  expect network.nodes[2].fate == :broken(22)
  expect network.delivered() == [24, 24, network.nodes[2].sensor.outbox.taken]
}

test "a successor that breaks before it has answered is passed over for the next best" {
  position = each(0..schedule.size)
  var network = before_handover()
  network.nodes[1].breaks_at = (network.round + 1, position)
  successors = network.play_round().filter_map(event => {
    if event.change is :handed_over(to, _) { to } else { none }
  })

  expect network.nodes[1].fate == :broken(network.round)
  expect successors == [if position <= first_slot(:answer) { 2 } else { 1 }]

  // By the slot for its answer, it had taken the job.
  expect network.nodes[1].sensor.role.is_on_duty() == (position >= first_slot(:answer))
}

test "a collector whose successors are dead makes all four offers, and stays on" {
  var network = before_handover()
  for id in [1, 2] {
    network.nodes[id].breaks_at = (network.round + 1, first_slot(:offer))
  }

  on_duty = network.nodes[0].rounds_on_duty
  listening = network.nodes[0].sensor.battery.spent_on(:listening)
  expect network.play_round().map(event => event.change)
    == [:began_resigning(:turn_is_over), :broke, :broke, :stayed_on]
  expect network.collectors() == [0] and network.nodes[0].rounds_on_duty == on_duty + 1

  // It heard two reports, and listened for four answers.
  expect network.nodes[0].sensor.battery.spent_on(:listening) == listening + (2 + 4) * 2
}

test "whenever in a handover either side breaks, the others' readings all get through" {
  victim = each(0, 1)
  var network = before_handover()
  network.nodes[victim].breaks_at = (network.round + 1, each(0..schedule.size))
  _ = network.play(60 - network.round)
  expect network.collectors().size == 1
  for id, delivered in network.delivered() {
    if id != victim { expect delivered == 60 }
  }
}

test "a lone sensor tells the house that it has no successor before it goes flat" {
  var network = Network(row([10_000]), each(Policy.all), 1)
  expect network.play(1000).map(event => event.change)
    == [:stood, :began_resigning(:running_low), :had_no_successor(0, true), :went_flat]
  expect not network.is_running()
}

// Sensors that break

test "a sensor breaks in its round, and the seed may choose any slot" {
  var greenhouse = row([100_000])
  greenhouse.sensors[0].breaks_in_round = 3
  var positions = Set<Int>()
  for seed in 0..200 {
    var network = Network(greenhouse, :taking_turns, seed)
    if network.nodes[0].breaks_at is some((_, position)) { positions.add(position) }
    _ = network.play(3)
    expect network.nodes[0].fate == :broken(3) and not network.is_running()
  }

  expect positions.keys().sorted() == List.filled_by(schedule.size, position => Int(position))
}

test "a sensor that's flat breaks in its slot all the same, but only in a season" {
  season = each(none, some(season_with()))
  breaks_at = each(0..schedule.size)
  var network = Network(row([0]), :taking_turns, 1, season)
  network.nodes[0].breaks_at = (3, breaks_at)
  _ = network.play(2)
  network.round = 3
  for position in 0..schedule.size {
    network.play_slot(position)
    expect network.nodes[0].fate
      == if season is not none and position >= breaks_at { :broken(3) } else { :flat(1) }
  }

  expect network.events.map(event => event.change) == if season is not none { [:broke] } else { [] }
}

test "when a collector breaks with a backlog, its members elect another and lose nothing" {
  var greenhouse = row([200_000, 100_000, 101_000])
  greenhouse.sensors[0].breaks_in_round = 7
  var network = Network(greenhouse, :taking_turns, 1)
  _ = network.play(24)
  expect not network.nodes[0].sensor.backlog.is_empty()
  expect network.collectors() == [2]
  expect network.delivered() == [4, 24, 24]
}

test "nobody follows a fixed collector, and its members keep their readings" {
  var greenhouse = row([200_000, 100_000, 101_000])
  greenhouse.sensors[0].breaks_in_round = 7
  var network = Network(greenhouse, :fixed, 1)
  _ = network.play(24)
  expect network.collectors().is_empty()
  expect network.delivered() == [4, 4, 4]
  expect kept_in(network.nodes[1].sensor.outbox).size == 20
}

// Lost messages

test "each listener in range misses a whisper at the whispers' rate, whatever the others hear" {
  (loss, upload_loss) = each((0, 100), (20, 70), (100, 0))
  var network = lossy_row(loss, upload_loss), heard = [0; 4], heard_by_both = 0
  fresh = copy network.nodes
  hello = network.nodes[0].sensor.report() else panic("it has the charge")
  for _ in 0..tries {
    network.nodes = fresh
    network.broadcast(hello)
    has_heard = network.nodes.map(node => node.sensor.battery.spent_on(:listening) > 0)
    for id in 0..4 {
      if has_heard[id] { heard[id] += 1 }
    }

    if has_heard[1] and has_heard[2] { heard_by_both += 1 }
  }

  expect heard[0] == 0 and heard[3] == 0  // the speaker, and one that's out of range
  expect_share(heard[1], 100 - loss)
  expect_share(heard[2], 100 - loss)
  expect_share(heard_by_both, (100 - loss) * (100 - loss) / 100)
  expect network.messages_arrived == heard.sum()
    and network.messages_lost == 2 * tries - heard.sum()
}

test "an upload is lost at the uploads' rate, and so again is the house's answer" {
  (loss, whisper_loss) = each((0, 100), (30, 70), (100, 0))
  var network = lossy_row(whisper_loss, loss), arrived = 0, answered = 0
  network.nodes[0].sensor.begin_round(1)
  fresh = copy network.nodes
  for _ in 0..tries {
    network.nodes = fresh
    network.house = House(4)
    was_heard = network.send_to_house(0, Upload { readings: kept_in(fresh[0].sensor.outbox) })
    expect network.delivered()[0] == if was_heard { 1 } else { 0 }
    if was_heard { arrived += 1 }
    if kept_in(network.nodes[0].sensor.outbox).is_empty() { answered += 1 }
  }

  expect_share(arrived, 100 - loss)
  expect_share(answered, (100 - loss) * (100 - loss) / 100)
  expect (network.messages_arrived, network.messages_lost) == (arrived + answered, tries - answered)
}

test "a whisper to a sensor that has stopped counts neither as arrived nor as lost" {
  var network = lossy_row(each(Percent(0), 100), 0)
  network.nodes[1].fate = each(Fate.flat(1), Fate.broken(1))
  network.broadcast(network.nodes[0].sensor.report() else panic("it has the charge"))
  expect network.messages_arrived + network.messages_lost == 1
}

test "while the house hears nothing, every reading is kept" {
  var greenhouse = row([900_000, 900_000, 900_000])
  greenhouse.radio.upload_loss_percent = 100
  var network = Network(greenhouse, each(Policy.all), 1)
  _ = network.play(100)
  expect network.nodes.all(node => kept_in(node.sensor.outbox).size == 100)
}

test "with a third of all messages lost, the readings still get through" {
  var greenhouse = row(List.filled(6, Charge(900_000)), 2)
  greenhouse.radio.whisper_loss_percent = 33
  greenhouse.radio.upload_loss_percent = 33
  var network = Network(greenhouse, :taking_turns, each(0..10))
  _ = network.play(500)
  expect network.house.records.all(record => record.arrivals.complete_below >= 400)
}

// A fair comparison

test "both policies start from the same world" (sketch: Sketch, seed: Int) {
  greenhouse = sketch.greenhouse()
  var turns = Network(greenhouse, :taking_turns, seed), fixed = Network(greenhouse, :fixed, seed)
  expect turns.luck.next() == fixed.luck.next()
  expect turns.radio == greenhouse.radio and fixed.radio == greenhouse.radio
  for (policy, network) in [(Policy.taking_turns, turns), (Policy.fixed, fixed)] {
    rules = Rules { policy, upload_every: sketch.upload_every, margin: sketch.margin }
    for id, node in network.nodes {
      expect node.sensor
        == Sensor(id, 100 * sketch.seats[id].charge, greenhouse.costs_for(id), rules)
      expect node.in_range == greenhouse.in_range_of(id)
      expect node.breaks_at == turns.nodes[id].breaks_at
      expect node.breaks_at.map(at => at.0) == sketch.seats[id].breaks_in_round.map(at => Round(at))
    }
  }
}

// Memory and work

test "a member whose fixed collector is gone holds no more memory as the rounds pass" {
  var greenhouse = row([200_000, 100_000])
  greenhouse.sensors[0].breaks_in_round = 7
  var network = Network(greenhouse, :fixed, 1)
  _ = network.play(20)
  bytes = network.bytes_held_by(1)
  _ = network.play(2000)
  expect network.nodes[1].sensor.outbox.taken == 2020
  expect network.bytes_held_by(1) == bytes
}

test "a sensor that's left alone with nothing to pass on grows for its first reading only" {
  var greenhouse = row([91_000])
  greenhouse.costs.upload = 10_000
  greenhouse.upload_every = 5
  var network = Network(greenhouse, :taking_turns, 1)
  while network.round == 0 or network.nodes[0].sensor.role.is_on_duty() { _ = network.play_round() }
  expect kept_in(network.nodes[0].sensor.outbox).is_empty()

  _ = network.play_round()
  bytes = network.bytes_held_by(0)
  _ = network.play(100)
  expect kept_in(network.nodes[0].sensor.outbox).size == 101 and network.bytes_held_by(0) == bytes
}

// Uploads are so dear that the far sensors are never fit, and the near ones soon stop being so.
test "a sensor with no collector, for any reason, holds no more memory as the rounds pass" (
  sketch: Sketch,
  policy: Policy,
) {
  var greenhouse = sketch.greenhouse()
  greenhouse.radio.whisper_loss_percent = 0  // Then it has met all its neighbors by round 40.
  greenhouse.costs.upload_per_square_meter = 10_000
  for edit placement in greenhouse.sensors { placement.charge = 50_000 + 10 * placement.charge }
  var network = Network(greenhouse, policy, 1)
  _ = network.play(40)
  var bytes = network.nodes.map(_ => 0), rounds_alone = network.nodes.map(_ => 0)
  for _ in 0..100 {
    _ = network.play_round()
    for id, node in network.nodes {
      is_alone = node.sensor.role is :member and node.sensor.collector is none
      rounds_alone[id] = if is_alone { rounds_alone[id] + 1 } else { 0 }

      // After one whole round alone, it holds a reading that it couldn't pass on.
      if rounds_alone[id] == 2 { bytes[id] = network.bytes_held_by(id) }
    }
  }

  for id, rounds in rounds_alone {
    if rounds > 2 { expect network.bytes_held_by(id) <= bytes[id] }
  }
}

// Anything that's copied in each round without being sent would grow with the wait for an upload.
test "the work of a run follows what's said in it, however long the backlogs wait" (
  doublings: [Doublings; 5],
  is_season: Bool,
  is_lossy: Bool,
) {
  policy = each(Policy.all)
  season: Season? = if is_season { season_with() } else { none }
  var greenhouse = row(doublings.map(count => Charge(10_000_000 << count)), 1)
  greenhouse.costs.whisper = 1
  if is_lossy { greenhouse.radio.whisper_loss_percent = 10 }
  often = bytes_per_item(greenhouse, policy, season)
  greenhouse.upload_every = 200
  expect bytes_per_item(greenhouse, policy, season) <= 2 * often
}
