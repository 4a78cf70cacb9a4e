import ./greenhouse { RoundNumber }
import ./samples { row, season_with }
import ./season { SpareCharge }

// Whose battery is changed

// Each is alone. The first two spend 20 on a reading and a hello, and the last 10 more on a beacon.
test "a visit changes the batteries that are flat or below the percent, in the order listed" {
  var network =
    Network(row([2000, 1999, 9, 100_000], 0), :taking_turns, 1, season_with(change_below: 99))
  _ = network.play_round()
  expect network.visit() == [
    Event { sensor: 1, change: :got_battery(1979) },
    Event { sensor: 2, change: :got_battery(9) },
  ]
  expect network.nodes.map(node => node.sensor.battery.remaining) == [1980, 1999, 9, 99_970]
  expect network.nodes.all(node => node.fate is :running)
}

test "a visit leaves a broken sensor alone, even one that had gone flat or reported no successor" {
  var greenhouse = row([10_000])
  greenhouse.sensors[0].breaks_in_round = each(RoundNumber(2), 20, 500)
  var network = Network(greenhouse, each(Policy.all), 1, season_with(change_below: 100))
  _ = network.play(500)
  before = copy network.nodes
  expect network.visit().is_empty() and network.nodes == before
}

test "a report of no successor earns one new battery, if the house heard it" {
  (policy, loss) = (each(Policy.all), each(Percent(0), 100))
  var greenhouse = row([10_000])
  greenhouse.radio.upload_loss_percent = loss
  var network = Network(greenhouse, policy, 1, season_with(change_below: 0))
  while not network.play_round().any(event => event.change is :had_no_successor(_, _)) {}

  var expected = List<Change>()
  if loss == 0 {
    expected.push(:got_battery(network.nodes[0].sensor.battery.remaining))
  }

  if loss == 0 and policy is :fixed { expected.push(:resumed) }
  expect network.visit().map(event => event.change) == expected
  _ = network.play_round()
  expect network.visit().is_empty()
}

// It's too weak to collect, and spends 20 a round.
test "the percent is of the file's charge until the first change, and then of a spare's" {
  (spare, rounds, expected) =
    each((SpareCharge(160), 20, [6, 11, 16]), (SpareCharge(400), 30, [6, 17, 28]))
  season = season_with(change_below: 50, spare_charge: spare)
  var network = Network(row([200]), each(Policy.all), 1, season), changed_in = List<Int>()
  for round in 1..=rounds {
    _ = network.play_round()
    if not network.visit().is_empty() { changed_in.push(round) }
  }

  expect changed_in == expected
}

// Spares that are too small

test "a collector keeps its battery while a spare wouldn't cover its reserve, but a member doesn't" {
  season = season_with(change_below: 100, spare_charge: 2055)
  var network = Network(row([100_000, 95_000]), each(Policy.all), 1, season)
  _ = network.play(3)
  collector = copy network.nodes[0]
  expect collector.sensor.backlog.size == 6
  left = network.nodes[1].sensor.battery.remaining
  expect network.visit()
    == [Event { sensor: 0, change: :kept_battery }, Event { sensor: 1, change: :got_battery(left) }]
  expect network.nodes[0] == collector

  // The upload empties the backlog, and so the reserve shrinks.
  _ = network.play_round()
  expect network.visit().map(event => (event.sensor, event.change is :got_battery(_)))
    == [(0, true), (1, true)]
  expect network.collectors() == [0]
}

test "a report of no successor isn't held over when a collector has to keep its battery" {
  season = season_with(change_below: 0, spare_charge: 2055)
  var network = Network(row([100_000]), :taking_turns, 1, season)
  _ = network.play(3)
  network.nodes[0].has_reported = true
  expect network.visit() == [Event { sensor: 0, change: :kept_battery }]

  _ = network.play_round()
  expect network.nodes[0].sensor.can_take_spare() and network.visit().is_empty()
}
