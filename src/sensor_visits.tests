import ./rules { Policy }
import ./samples { kept_in, season_with }
import ./season { SpareCharge }

// Returns a collector whose spares have this size, with three of a member's readings.
fn collector_with_spares(spare: SpareCharge, policy: Policy) -> Sensor {
  collector_with_member(10_000, 5000, policy, season_with(spare_charge: spare))
}

// Uses up the battery on listening to collector 1, and goes flat as this round begins.
fn Sensor.go_flat_in(edit self, round: Round) {
  while @battery.remaining >= prices.listen {
    _ = @hear(whisper(1, 5000, :collecting, :beacon([], [])))
  }

  @battery.spend(:listening, @battery.remaining)
  @begin_round(round)
  expect @role is :flat
}

// A new battery

test "a collector keeps its job and its backlog through a change of battery" {
  var sensor = collector_with_member(10_000, 5000, each(Policy.all))
  sensor.change_battery()
  expect sensor.role is :collecting and sensor.backlog.keys() == readings_of(1, 3)
  expect sensor.battery.remaining == 10_000 and kept_in(sensor.outbox) == readings_of(0, 1)
}

test "a flat sensor runs again as a member, and remembers a neighbor for as long as usual" {
  (round, body) = each(
    (5, Body.report(1, readings_of(0, 1) + [Reading { sensor: 0, number: 1, taken_in: 5 }])),
    (6, Body.hello),
  )
  var sensor = new_sensor(100, each(Policy.all))
  sensor.begin_round(1)
  sensor.go_flat_in(2)
  sensor.change_battery()
  sensor.begin_round(round)
  expect sensor.role is :member and sensor.report()?.body == body
}

// The wait is six rounds. Round 2, in which it goes flat, is the first of them.
test "the wait for a receipt goes on from where it stopped" {
  var sensor = new_sensor(100)
  sensor.begin_round(1)
  _ = sensor.hear(whisper(1, 5000, :collecting, :beacon([Held { sensor: 0, below: 1 }], [])))
  sensor.go_flat_in(2)
  sensor.change_battery()
  for round in 51..=55 {
    sensor.begin_round(round)
    expect sensor.outbox.unpassed(1)[0].number == if round < 55 { 1 } else { 0 }
  }
}

test "only a fixed collector takes up the job again, whether it's flat or has attached elsewhere" {
  policy = each(Policy.all)
  var sensor = new_collector(2110, policy)
  _ = sensor.hear(whisper(1, 5000, :attached(0), :report(0, readings_of(1, 100))))
  expect sensor.review() == :running_low and sensor.conclude() is not none
  _ = sensor.hear(whisper(1, 5000, :collecting, :beacon([], [])))
  _ = sensor.report()
  if each(false, true) { sensor.go_flat_in(2) }

  sensor.change_battery()
  expect (sensor.role, sensor.collector)
    == if policy is :fixed { (:collecting, none) } else { (:member, 1) }
}

// Spares that are too small

test "a collector can take a spare that just covers its reserve, and can then still leave the job" {
  (policy, reserve) = each((Policy.taking_turns, 4 * 19 + 1150), (Policy.fixed, 1150))
  expect not collector_with_spares(reserve - 1, policy).can_take_spare()

  var sensor = collector_with_spares(reserve, policy)
  expect sensor.can_take_spare()
  sensor.change_battery()
  sensor.begin_round(2)
  expect sensor.review() == :running_low
  for _ in 0..policy.offers { expect sensor.offer()?.body == :offer(1, readings_of(1, 3)) }
  expect sensor.conclude() == Upload { readings: readings_of(1, 3), has_no_successor: true }
  expect sensor.battery.remaining == 0
}

test "a former fixed collector takes any spare, but the job only if it could report no successor" {
  (spare, role) = each((1, Role.member), (999, Role.member), (1000, Role.collecting))
  var sensor = collector_with_spares(spare, :fixed)
  _ = sensor.hear(whisper(1, 5000, :attached(0), :report(0, readings_of(1, 200))))
  expect sensor.review() == :running_low and sensor.conclude() is not none
  if each(false, true) { sensor.go_flat_in(2) }

  expect sensor.can_take_spare()
  sensor.change_battery()
  expect sensor.role == role and sensor.battery.remaining == spare
}
