// These tests play the part of one sensor's neighbors and of the house. The tests of handovers
// and of visits are beside those parts, and use the helpers here too.
import ./greenhouse { Period }
import ./rules { Policy }
import ./samples { kept_in, season_with, status }
import ./season { Season }

const prices = Costs {
  sense: 1,
  whisper: 10,
  whisper_per_item: 2,
  listen: 3,
  upload: 1000,
  upload_per_reading: 50,
}

fn new_sensor(
  charge: Energy,
  policy: Policy = :taking_turns,
  upload_every: Period = 2,
  season: Season? = none,
) -> Sensor {
  Sensor(0, charge, prices, Rules { policy, upload_every, margin: 10, season })
}

// Returns a sensor that has made itself a collector in round 1.
fn new_collector(
  charge: Energy,
  policy: Policy = :taking_turns,
  upload_every: Period = 2,
  season: Season? = none,
) -> Sensor {
  var sensor = new_sensor(charge, policy, upload_every, season)
  sensor.begin_round(1)
  expect sensor.report()?.body == :hello
  expect sensor.stand()?.body == :beacon([], [])
  sensor
}

// Returns a collector in round 1 that holds three readings of a member with the given charge.
fn collector_with_member(
  charge: Energy,
  member_charge: Energy,
  policy: Policy = :taking_turns,
  season: Season? = none,
) -> Sensor {
  var sensor = new_collector(charge, policy, season: season)
  _ = sensor.hear(whisper(1, member_charge, :attached(0), :report(0, readings_of(1, 3))))
  sensor
}

// Returns a sensor that has been alone for 40 rounds, and has this much charge left.
fn long_unheard(charge: Energy, season: Season?) -> Sensor {
  var sensor = new_sensor(40 + charge, season: season)
  for round in 1..=40 { sensor.begin_round(round) }
  sensor
}

fn whisper(id: SensorId, charge: Energy, standing: Standing, take body: Body) -> Whisper {
  Whisper { from: status(id, charge, standing), body }
}

fn readings_of(sensor: SensorId, count: Size) -> List<Reading> {
  List.filled_by(count, number => Reading { sensor, number, taken_in: number + 1 })
}

// Reports to neighbor 1, which turns out to have left the job.
fn Sensor.misdirect(edit self, reports: Int) {
  for _ in 0..reports {
    _ = @hear(whisper(1, 2_000_000, :collecting, :beacon([], [])))
    _ = @report()
    _ = @hear(whisper(1, 2_000_000, :attached(9), :report(9, [])))
  }
}

type Owner = Int where 1 <= it <= 2
type Few = Int where 0 <= it <= 3

// Something that befalls a collector. Readings are given by their first number and their count.
type Episode =
  | report(Owner, Few, Few)
  | offer(Owner, Few, Few)
  | answer(Owner, Few)  // The house's receipt covers this many more than its last.
  | leave
  | new_battery

// What a richer neighbor does in a round. Only in the first case is it a collector at the start.
type Letdown = resigns_in_vain | stands_and_resigns | attaches_elsewhere

// Taking readings, and reporting them

test "a sensor that can't afford a reading is flat, and does nothing more" {
  var sensor = new_sensor(1)
  sensor.begin_round(1)
  expect sensor.report() is none and sensor.stand() is none and sensor.role is :member

  sensor.begin_round(2)
  expect sensor.role is :flat and sensor.outbox.taken == 1
}

test "a member reports to the richest collector, and says so, whoever it had before" {
  var sensor = new_sensor(10_000)
  for (id, charge, expected) in [(1, 5000, 1), (2, 6000, 2), (3, 5500, 2), (2, 4000, 3)] {
    _ = sensor.hear(whisper(id, charge, :collecting, :beacon([], [])))
    sent = sensor.report()
    expect sent?.body == :report(expected, []) and sent?.from.standing == :attached(expected)
  }
}

test "a member that can't afford to send all its readings sends the oldest" {
  var sensor = new_sensor(43)
  for round in 1..=20 { sensor.begin_round(round) }
  _ = sensor.hear(whisper(1, 5000, :collecting, :beacon([], [])))
  expect sensor.report()?.body == :report(1, readings_of(0, 5))
}

test "in a season, a member reports its oldest 16 readings, and halves that if it can't pay" {
  in_season = some(season_with())
  (season, charge, count) =
    each((in_season, 1000, 16), (in_season, 42, 16), (in_season, 41, 8), (none, 90, 40))
  var sensor = long_unheard(prices.listen + charge, season)
  _ = sensor.hear(whisper(1, 5000, :collecting, :beacon([], [])))
  expect sensor.report()?.body == :report(1, readings_of(0, count))
}

// Collecting and uploading

test "a collector uploads on schedule, and keeps its backlog until the house answers" {
  var sensor = new_collector(10_000)
  expect sensor.upload() is none

  sensor.begin_round(2)
  expect sensor.report() is none
  _ = sensor.hear(whisper(1, 5000, :attached(0), :report(0, readings_of(1, 2))))
  _ = sensor.hear(whisper(2, 5000, :attached(9), :report(9, readings_of(2, 2))))
  expect sensor.upload() == Upload { readings: readings_of(0, 2) + readings_of(1, 2) }
  expect (sensor.backlog.size, sensor.battery.spent_on(:uploading)) == (4, 1200)

  sensor.hear_house([Receipt { sensor: 0, below: 2 }, Receipt { sensor: 1, below: 2 }])
  expect sensor.backlog.is_empty() and kept_in(sensor.outbox).is_empty()
  expect sensor.beacon()?.body
    == :beacon([Held { sensor: 1, below: 2 }], [Receipt { sensor: 1, below: 2 }])
}

test "a collector doesn't add its own reading to the backlog again while it waits for a receipt" {
  var sensor = new_collector(10_000)
  _ = sensor.report()
  sensor.hear_house([])
  sensor.begin_round(2)
  _ = sensor.report()
  expect sensor.backlog.keys() == readings_of(0, 2)[1..]
}

test "a collector takes only the readings that it could still get rid of" {
  var sensor = new_collector(2110, :fixed)
  _ = sensor.hear(whisper(1, 5000, :attached(0), :report(0, readings_of(1, 100))))
  expect sensor.backlog.size == 21  // 2,086 is left, and to upload 21 readings costs 2,050.
  expect sensor.beacon()?.body == :beacon([Held { sensor: 1, below: 21 }], [])
  expect sensor.review() == :running_low
  expect sensor.conclude() == Upload { readings: readings_of(1, 21), has_no_successor: true }
  expect sensor.role is :member
}

test "a full collector acknowledges repeats, but nothing past the first reading that it refuses" {
  var sensor = new_collector(2110, :fixed)
  readings = readings_of(1, 30)
  _ = sensor.hear(whisper(1, 5000, :attached(0), :report(0, copy readings[29..])))
  for _ in 0..2 {
    _ = sensor.hear(whisper(1, 5000, :attached(0), :report(0, readings)))
  }

  expect sensor.backlog.size == 21
  expect sensor.beacon()?.body == :beacon([30, 20, 20].map(below => Held { sensor: 1, below }), [])
}

test "in a season, a collector adds 16 of its own readings to its backlog in a round" {
  (season, sizes) = each((some(season_with()), [16, 32, 40]), (none, [40, 40, 40]))
  var sensor = long_unheard(10_000, season)
  expect sensor.stand() is not none
  for size in sizes {
    _ = sensor.report()
    expect sensor.backlog.keys() == readings_of(0, size)
  }
}

// Receipts

test "a member repeats a reading until it's held, and keeps it until the receipt" {
  var sensor = new_sensor(10_000)
  sensor.begin_round(1)
  _ = sensor.hear(whisper(1, 5000, :collecting, :beacon([], [])))
  expect sensor.report()?.body == :report(1, readings_of(0, 1))
  expect sensor.stand() is none

  sensor.begin_round(2)
  expect sensor.report()?.body == :report(1, readings_of(0, 2))
  _ = sensor.hear(whisper(1, 5000, :collecting, :beacon([Held { sensor: 0, below: 2 }], [])))

  sensor.begin_round(3)
  expect sensor.report()?.body == :report(1, readings_of(0, 3)[2..])
  expect kept_in(sensor.outbox) == readings_of(0, 3)

  _ = sensor.hear(whisper(1, 5000, :collecting, :beacon([], [Receipt { sensor: 0, below: 2 }])))
  expect kept_in(sensor.outbox) == readings_of(0, 3)[2..]
  expect Purpose.all.map(purpose => sensor.battery.spent_on(purpose)) == [3, 12 + 14 + 12, 9, 0]
}

test "a member passes its readings again after every three upload periods with no receipt" {
  period = each(Period(1), 2, 7)
  var sensor = new_sensor(100_000, upload_every: period), repeats = List<Int>()
  for round in 1..=1 + 6 * period {
    sensor.begin_round(round)
    _ = sensor.hear(whisper(1, 5000, :collecting, :beacon([], [])))
    :report(_, readings) = sensor.report()?.body else panic("it has a collector")
    if readings[0].number == 0 { repeats.push(round) }
    _ = sensor.hear(whisper(1, 5000, :collecting, :beacon([Held { sensor: 0, below: round }], [])))
  }

  expect repeats == [1, 1 + 3 * period, 1 + 6 * period]
}

test "a sensor that has handed readings over passes their receipt on, once, when it next collects" {
  var sensor = collector_with_member(10_000, 20_000)
  _ = sensor.beacon()
  _ = sensor.review()
  _ = sensor.hear(whisper(1, 20_000, :collecting, :accept(0)))

  // The first receipt covers none of the readings, and nothing of 2's was handed over.
  for below in [0, 2, 3] {
    receipts = [Receipt { sensor: 1, below }, Receipt { sensor: 2, below }]
    _ = sensor.hear(whisper(3, 30_000, :collecting, :beacon([], receipts)))
  }

  _ = sensor.hear(whisper(2, 500, :resigning, :offer(0, readings_of(4, 1))))
  sensor.hear_house([Receipt { sensor: 4, below: 1 }])
  expect sensor.beacon()?.body
    == :beacon([], [Receipt { sensor: 1, below: 2 }, Receipt { sensor: 4, below: 1 }])
  expect sensor.beacon()?.body == :beacon([], [])
}

test "in a season, a collector takes from a report just what it has no receipt from the house for" (
  episodes: List<Episode>,
  policy: Policy,
) {
  season = each(some(season_with()), none)
  var sensor = new_sensor(1_000_000, policy, season: season), given = [Size(0); 3]
  for episode in episodes {
    match episode {
      :report(owner, first, count) => {
        _ = sensor.hear(whisper(3, 500, :resigning, :offer(0, [])))
        _ = sensor.beacon()
        readings = copy readings_of(owner, first + count)[first..]
        wanted = readings.filter(reading => season is none or reading.number >= given[owner])
        backlog = sensor.backlog.union(Set.of(wanted))
        _ = sensor.hear(whisper(owner, 500, :attached(0), :report(0, readings)))
        expect sensor.backlog == backlog
        expect sensor.beacon()?.body == :beacon(
          if wanted.is_empty() { [] } else { [Held { sensor: owner, below: first + count }] },
          if wanted == readings { [] } else { [Receipt { sensor: owner, below: given[owner] }] },
        )
      }
      :offer(owner, first, count) => {
        readings = copy readings_of(owner, first + count)[first..]
        _ = sensor.hear(whisper(3, 500, :resigning, :offer(0, readings)))
        expect sensor.backlog.has_all(Set.of(readings))
      }
      :answer(owner, more) => {
        given[owner] += more
        sensor.hear_house([Receipt { sensor: owner, below: given[owner] }])
      }
      :leave => sensor.step_down()
      :new_battery => sensor.change_battery()
    }
  }
}

test "a receipt that's repeated goes ahead of those from that round's upload" {
  var sensor = long_unheard(10_000, season_with())
  expect sensor.stand() is not none
  sensor.hear_house([Receipt { sensor: 1, below: 2 }])
  _ = sensor.beacon()

  _ = sensor.hear(whisper(1, 5000, :attached(0), :report(0, readings_of(1, 3))))
  expect sensor.upload() == Upload { readings: copy readings_of(1, 3)[2..] }
  sensor.hear_house([Receipt { sensor: 1, below: 3 }])
  expect sensor.beacon()?.body
    == :beacon([Held { sensor: 1, below: 3 }], [2, 3].map(below => Receipt { sensor: 1, below }))
}

// Standing

test "a sensor is fit with its reserve and the price of a round with an upload, and no less" {
  // The hello and the reading are paid for before it says whether it's fit.
  (policy, reserve) = each((Policy.taking_turns, 4 * 13 + 1000), (Policy.fixed, 1000))
  shortfall = each(0, 1)
  charge = 11 + reserve + 1011 - shortfall
  var sensor = new_sensor(charge, policy)
  sensor.begin_round(1)
  expect sensor.report()?.from
    == Status { id: 0, charge, standing: :searching, is_fit: shortfall == 0 }
}

test "when its collector falls silent, a member stands only if sensors take turns" {
  policy = each(Policy.all)
  var sensor = new_sensor(10_000, policy)
  sensor.begin_round(1)
  _ = sensor.hear(whisper(1, 5000, :collecting, :beacon([], [])))
  for round in 2..=6 {
    sensor.begin_round(round)
    _ = sensor.report()
    expect (sensor.stand() is not none) == (round == 6 and policy is :taking_turns)
  }
}

test "a member that missed the handover hears the successor's beacon, and doesn't stand" {
  var sensor = new_sensor(10_000)
  sensor.begin_round(1)
  _ = sensor.hear(whisper(1, 5000, :resigning, :offer(2, [])))
  sensor.begin_round(2)
  expect sensor.report()?.body == :hello
  _ = sensor.hear(whisper(2, 6000, :collecting, :beacon([], [])))
  expect sensor.stand() is none
}

test "a member whose collector turns out to have left waits for the next round to stand" {
  var sensor = new_sensor(10_000)
  _ = sensor.hear(whisper(1, 5000, :collecting, :beacon([], [])))
  _ = sensor.report()
  _ = sensor.hear(whisper(1, 5000, :searching, :hello))
  expect sensor.stand() is none
  expect sensor.report()?.body == :hello and sensor.stand() is not none
}

// Three richer neighbors say in each round whether they're searching. None is ever a collector.
test "a sensor stands as soon as it has waited out each neighbor that's searching" (
  rounds: List<[Bool; 3]>,
) {
  var sensor = new_sensor(1_000_000), waited_for = Set<Int>(), waited_out = Set<Int>()
  for at, are_searching in rounds {
    sensor.begin_round(at + 1)
    _ = sensor.report()
    var awaited = Set<Int>()
    for other, is_searching in are_searching {
      standing: Standing = if is_searching { :searching } else { :attached(9) }
      _ = sensor.hear(whisper(other + 1, 2_000_000, standing, :hello))
      if is_searching and not waited_out.has(other) { awaited.add(other) }
      if not is_searching and waited_for.has(other) { waited_out.add(other) }
    }

    expect (sensor.stand() is not none) == awaited.is_empty()
    waited_for.add_all(awaited)

    // After a turn, it starts afresh.
    if awaited.is_empty() {
      sensor.step_down()
      waited_for.clear()
      waited_out.clear()
    }
  }
}

// Becoming wary

test "after 16 misdirected reports in a row, a sensor that stands always stays for the next round" {
  (before, acknowledged, after, stays) =
    each((15, 2, 0, false), (15, 2, 1, true), (15, 0, 15, false), (16, 0, 0, true))
  var sensor = new_sensor(1_000_000)
  sensor.begin_round(1)
  sensor.misdirect(before)
  beacon: Body = :beacon([Held { sensor: acknowledged, below: 1 }], [])
  _ = sensor.hear(whisper(1, 2_000_000, :collecting, beacon))
  sensor.misdirect(after)
  _ = sensor.hear(whisper(1, 2_000_000, :resigning, :offer(9, [])))
  _ = sensor.hear(whisper(2, 2_000_000, :attached(9), :report(9, [])))

  expect sensor.report()?.body == :hello and sensor.stand() is not none
  expect (sensor.review() is none) == stays
  if stays {
    sensor.begin_round(2)
    expect sensor.report() is none and sensor.backlog.has(readings_of(0, 2)[1])
    expect sensor.review() == :turn_is_over
  }
}

test "after 16 rounds of being put off by a collector, a sensor stands all the same, and stays" {
  (attaches_in, stands_in) = each((0, 17), (10, 27))
  var sensor = new_sensor(1_000_000)
  for round in 1..=stands_in {
    expect sensor.role is :member
    sensor.begin_round(round)
    _ = sensor.hear(whisper(1, 2_000_000, :resigning, :offer(9, [])))
    _ = sensor.report()
    _ = sensor.hear(whisper(1, 2_000_000, :collecting, :beacon([], [])))
    if round == attaches_in { _ = sensor.report() }
    _ = sensor.stand()
  }

  expect sensor.role is :collecting and sensor.review() is none
}

test "a sensor is put off only in the rounds in which it's fit to stand" {
  var sensor = new_sensor(2000, season: season_with(spare_charge: 1_000_000))
  for round in 1..=20 + 17 {
    expect sensor.role is :member
    if round == 21 { sensor.change_battery() }
    sensor.begin_round(round)
    _ = sensor.hear(whisper(1, 2_000_000, :resigning, :offer(9, [])))
    expect sensor.report()?.from.is_fit == (round > 20)
    _ = sensor.hear(whisper(1, 2_000_000, :collecting, :beacon([], [])))
    _ = sensor.stand()
  }

  expect sensor.role is :collecting
}

// Whenever the sensor resigns, neighbor 2 takes the job, and keeps it for one round.
test "however a neighbor lets it down, a fit sensor's readings come to be collected" (
  pattern: [Letdown; 3],
) {
  var sensor = new_sensor(1_000_000), last_collected = 0
  beacon = whisper(1, 2_000_000, :collecting, :beacon([], []))
  for round in 1..=300 {
    letdown = pattern[round % pattern.size]
    sensor.begin_round(round)
    is_taken =
      sensor.report()?.body is some(:report(to, _)) and (to == 2 or letdown is :resigns_in_vain)
    if is_taken or not sensor.backlog.is_empty() { last_collected = round }
    _ = sensor.hear(match letdown {
      :resigns_in_vain => beacon
      :stands_and_resigns => whisper(1, 2_000_000, :searching, :hello)
      :attaches_elsewhere => whisper(1, 2_000_000, :attached(9), :report(9, []))
    })

    _ = sensor.stand()
    if letdown is :stands_and_resigns { _ = sensor.hear(beacon) }
    _ = sensor.review()
    if letdown is not :attaches_elsewhere {
      _ = sensor.hear(whisper(1, 2_000_000, :resigning, :offer(9, [])))
    }

    _ = sensor.hear(
      if sensor.role is :resigning(_) {
        whisper(2, 1_500_000, :collecting, :accept(0))
      } else {
        whisper(2, 1_500_000, :resigning, :offer(9, []))
      }
    )
  }

  expect last_collected >= 290
}
