// These tests play the part of one sensor's neighbors and of the house.

const prices = Costs {
  sense: 1,
  whisper: 10,
  whisper_per_item: 2,
  listen: 3,
  upload: 1000,
  upload_per_reading: 50,
}

fn new_sensor(charge: Energy) -> Sensor { Sensor(0, charge, prices, Rules { upload_every: 2 }) }

fn whisper(id: SensorId, charge: Energy, standing: Standing, take body: Body) -> Whisper {
  Whisper { from: Status { id, charge, standing, is_fit: true }, body }
}

fn readings_of(sensor: SensorId, count: Size) -> List<Reading> {
  List.filled_by(count, number => Reading { sensor, number, taken_in: number + 1 })
}

// Returns a sensor that has made itself a collector in round 1.
fn new_collector(charge: Energy) -> Sensor {
  var sensor = new_sensor(charge)
  sensor.begin_round(1)
  expect sensor.report()?.body == :hello
  expect sensor.stand()
  sensor
}

test "a member repeats a reading until it's held, and keeps it until the receipt" {
  var sensor = new_sensor(10_000)
  sensor.begin_round(1)
  sensor.hear(whisper(1, 5000, :collecting, :beacon([], [])))
  expect sensor.report()?.body == :report(1, readings_of(0, 1))
  expect not sensor.stand()

  sensor.begin_round(2)
  expect sensor.report()?.body == :report(1, readings_of(0, 2))
  sensor.hear(whisper(1, 5000, :collecting, :beacon([Held { sensor: 0, below: 2 }], [])))

  sensor.begin_round(3)
  expect sensor.report()?.body == :report(1, readings_of(0, 3)[2..])
  expect sensor.outbox.kept == readings_of(0, 3)

  sensor.hear(whisper(1, 5000, :collecting, :beacon([], [Receipt { sensor: 0, below: 2 }])))
  expect sensor.outbox.kept == readings_of(0, 3)[2..]
  expect Purpose.all.map(purpose => sensor.battery.spent_on(purpose)) == [3, 12 + 14 + 12, 9, 0]
}

test "a collector uploads on schedule, and keeps its backlog until the house answers" {
  var sensor = new_collector(10_000)
  expect sensor.upload() is none

  sensor.begin_round(2)
  expect sensor.report() is none
  sensor.hear(whisper(1, 5000, :attached(0), :report(0, readings_of(1, 2))))
  sensor.hear(whisper(2, 5000, :attached(9), :report(9, readings_of(2, 2))))
  expect sensor.upload() == Upload { readings: readings_of(0, 2) + readings_of(1, 2) }
  expect (sensor.backlog.size, sensor.battery.spent_on(:uploading)) == (4, 1200)

  sensor.hear_house([Receipt { sensor: 0, below: 2 }, Receipt { sensor: 1, below: 2 }])
  expect sensor.backlog.is_empty() and sensor.outbox.kept.is_empty()
  expect sensor.beacon()?.body
    == :beacon([Held { sensor: 1, below: 2 }], [Receipt { sensor: 1, below: 2 }])
}

test "a collector takes only the readings that it could still get rid of" {
  var sensor = new_collector(2100)
  sensor.hear(whisper(1, 5000, :attached(0), :report(0, readings_of(1, 100))))
  expect sensor.backlog.size == 21  // 2,086 is left, and to upload 21 readings costs 2,050.
  expect sensor.beacon()?.body == :beacon([Held { sensor: 1, below: 21 }], [])
  expect sensor.conclude() == Upload { readings: readings_of(1, 21), has_no_successor: true }
  expect sensor.role is :member
}

test "a member that can't afford to send all its readings sends the oldest" {
  var sensor = new_sensor(43)
  for round in 1..=20 { sensor.begin_round(round) }
  sensor.hear(whisper(1, 5000, :collecting, :beacon([], [])))
  expect sensor.report()?.body == :report(1, readings_of(0, 5))
}

test "a sensor that can't afford a reading is flat, and does nothing more" {
  var sensor = new_sensor(1)
  sensor.begin_round(1)
  expect sensor.report() is none and not sensor.stand() and sensor.role is :member

  sensor.begin_round(2)
  expect sensor.role is :flat and sensor.outbox.taken == 1
}
