import ./greenhouse { Charge, Placement, Point, Prices }

// Returns sensors that stand a meter apart in a row, and lose no messages.
fn row(charges: [Charge], whisper_range: greenhouse.Distance = 10) -> Greenhouse {
  Greenhouse {
    house: Point { x: 0, y: 0 },
    radio: Radio { whisper_range },
    costs: Prices {
      sense: 10,
      whisper: 10,
      whisper_per_item: 1,
      listen: 2,
      upload: 2000,
      upload_per_square_meter: 0,
      upload_per_reading: 10,
    },
    sensors: List.filled_by(charges.size, at => {
      Placement { name: "s{at}", x: greenhouse.Meters.units(100 * at), y: 0, charge: charges[at] }
    }),
  }
}

fn Network.play(edit self, rounds: Int) -> List<Event> {
  var events = List<Event>()
  for _ in 0..rounds { events += @play_round() }
  events
}

fn Network.collectors(self) -> List<Int> {
  @nodes
    .filter(node => node.fate is :running and node.sensor.role.is_on_duty())
    .map(node => Int(node.sensor.id))
}

fn Network.delivered(self) -> List<Int> { @house.records.map(record => record.delivered) }

test "the richest sensor collects, and every reading gets its receipt" {
  var network = Network(row([100_000, 105_000, 100_000]), each(Policy.all), 1)
  expect network.play(4) == [
    Event { sensor: 1, change: :stood },
    Event { sensor: 0, change: :attached(1) },
    Event { sensor: 2, change: :attached(1) },
  ]
  expect network.delivered() == [4, 4, 4]
  expect network.nodes.all(node => node.sensor.outbox.kept.is_empty())
}

test "equal sensors in a long row choose collectors that cover them all" {
  var network = Network(row(List.filled(7, Charge(100_000)), 1), :fixed, 1)
  _ = network.play(12)
  expect network.collectors() == [0, 2, 4, 6]
  expect network.delivered() == List.filled(7, 12)
}

test "a backlog that's handed over reaches the house even if its owner has died" {
  var greenhouse = row([100_000, 91_000, 50_000])
  greenhouse.margin_percent = 1
  greenhouse.sensors[2].breaks_in_round = 22
  var network = Network(greenhouse, :taking_turns, 1)
  expect network.play(21).last() == Event { sensor: 0, change: :handed_over(1, 3) }

  _ = network.play(3)
  expect network.nodes[2].fate == :broken(22)
  expect network.delivered() == [24, 24, network.nodes[2].sensor.outbox.taken]
}

test "when a collector breaks with a backlog, its members elect another and lose nothing" {
  var greenhouse = row([200_000, 100_000, 101_000])
  greenhouse.sensors[0].breaks_in_round = 7
  var network = Network(greenhouse, :taking_turns, 1)
  _ = network.play(24)
  expect not network.nodes[0].sensor.backlog.is_empty()
  expect network.collectors() == [2]
  expect network.delivered() == [4, 24, 24]
}

test "nobody follows a fixed collector, and its members keep their readings" {
  var greenhouse = row([200_000, 100_000, 101_000])
  greenhouse.sensors[0].breaks_in_round = 7
  var network = Network(greenhouse, :fixed, 1)
  _ = network.play(24)
  expect network.collectors().is_empty()
  expect network.delivered() == [4, 4, 4]
  expect network.nodes[1].sensor.outbox.kept.size == 20
}

test "a lone sensor tells the house that it has no successor before it goes flat" {
  var network = Network(row([10_000]), each(Policy.all), 1)
  expect network.play(1000).map(event => event.change)
    == [:stood, :began_resigning(:running_low), :had_no_successor(0, true), :went_flat]
  expect not network.is_running()
}

test "while the house hears nothing, every reading is kept" {
  var greenhouse = row([900_000, 900_000, 900_000])
  greenhouse.radio.upload_loss_percent = 100
  var network = Network(greenhouse, each(Policy.all), 1)
  _ = network.play(100)
  expect network.nodes.all(node => node.sensor.outbox.kept.size == 100)
}

test "with a third of all messages lost, the readings still get through" {
  var greenhouse = row(List.filled(6, Charge(900_000)), 2)
  greenhouse.radio.whisper_loss_percent = 33
  greenhouse.radio.upload_loss_percent = 33
  var network = Network(greenhouse, :taking_turns, each(0..10))
  _ = network.play(500)
  expect network.house.records.all(record => record.arrivals.complete_below >= 400)
}
