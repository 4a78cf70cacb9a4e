import ./greenhouse { Period }
import ./neighbors { max_offers }
import ./samples { season_with }

// Resigning

test "a collector keeps the job and the backlog until its successor accepts" {
  var sensor = collector_with_member(10_000, 20_000)
  expect sensor.review() == :turn_is_over
  expect sensor.offer()?.body == :offer(1, readings_of(1, 3))
  _ = sensor.hear(whisper(1, 20_000, :collecting, :accept(5)))
  expect sensor.role.is_on_duty() and sensor.backlog.size == 3

  expect sensor.offer()?.body == :offer(1, readings_of(1, 3))
  _ = sensor.hear(whisper(1, 20_000, :collecting, :accept(0)))
  expect sensor.role is :member and sensor.backlog.is_empty()
  expect sensor.offer() is none and sensor.conclude() is none

  sensor.begin_round(2)
  expect sensor.report()?.body == :report(1, readings_of(0, 2))
}

test "the offers go to the richest neighbor and then the next, whoever was heard first" {
  var sensor = new_collector(10_000)
  for id in each([1, 2, 3], [2, 3, 1], [3, 1, 2]) {
    _ = sensor.hear(whisper(id, [0, 20_000, 40_000, 30_000][id], :attached(0), :report(0, [])))
  }

  expect sensor.review() == :turn_is_over
  for to in [2, 2, 3, 3] { expect sensor.offer()?.body == :offer(to, []) }
  expect sensor.offer() is none
}

test "a fixed collector doesn't give way to a richer neighbor" {
  var sensor = new_collector(10_000, :fixed)
  _ = sensor.hear(whisper(1, 90_000, :attached(0), :report(0, [])))
  expect sensor.review() is none
}

test "a fit collector that gets no answer stays on, and waits before it tries again" {
  var sensor = collector_with_member(10_000, 20_000)
  expect sensor.review() == :turn_is_over
  for _ in 0..max_offers { expect sensor.offer() is not none }
  expect sensor.conclude() is none and sensor.role is :collecting and sensor.backlog.size == 3

  sensor.begin_round(2)
  expect sensor.review() is none
  sensor.begin_round(3)
  expect sensor.review() == :turn_is_over
}

test "the wait after a failed handover is one upload period, unless the collector runs low" {
  period = each(Period(1), 5)
  var sensor = new_collector(10_000, upload_every: period)
  for round in 1..=1 + period {
    sensor.begin_round(round)
    _ = sensor.hear(whisper(1, 20_000, :attached(0), :report(0, [])))
    expect (sensor.review() is not none) == (round == 1 or round == 1 + period)
    expect sensor.conclude() is none
  }

  _ = sensor.hear(whisper(1, 20_000, :attached(0), :report(0, readings_of(1, 100))))
  expect sensor.review() == :running_low
}

test "a collector that's down to its reserve pays for every offer, and then for the report" {
  var sensor = collector_with_member(2309, 2400)
  for _ in 0..1000 { _ = sensor.hear(whisper(1, 2400, :attached(0), :hello)) }
  expect sensor.battery.remaining == 4 * 19 + 1150

  expect sensor.review() == :running_low
  for _ in 0..max_offers { expect sensor.offer()?.body == :offer(1, readings_of(1, 3)) }
  expect sensor.offer() is none
  expect sensor.conclude() == Upload { readings: readings_of(1, 3), has_no_successor: true }
  expect sensor.battery.remaining == 0 and sensor.role is :member
}

test "a collector that its unanswered offers leave unfit reports no successor, and asks nobody else" {
  var sensor = collector_with_member(2420, 20_000)
  _ = sensor.hear(whisper(2, 2400, :attached(0), :report(0, [])))
  expect sensor.review() == :turn_is_over
  for _ in 0..max_offers { expect sensor.offer()?.body == :offer(1, readings_of(1, 3)) }
  expect sensor.conclude() == Upload { readings: readings_of(1, 3), has_no_successor: true }
}

// Taking over

test "a successor takes the whole backlog once, however often it's offered" {
  var sensor = new_sensor(10_000)
  for _ in 0..2 {
    answer = sensor.hear(whisper(1, 500, :resigning, :offer(0, readings_of(2, 3))))
    expect answer?.body == :accept(1)
    expect sensor.role is :collecting and sensor.backlog.keys() == readings_of(2, 3)
  }
}

test "an offer that's too costly, or for someone else, gets no answer" {
  var sensor = new_sensor(10_000)
  body: Body = each(:offer(0, readings_of(2, 100)), :offer(3, []))
  expect sensor.hear(whisper(1, 500, :resigning, body)) is none
  expect sensor.role is :member and sensor.backlog.is_empty()
}

test "a member takes an offer if it would be just fit with that backlog, and leaves its collector" {
  // Two whispers are heard and one is sent before it decides. Then come the reserve and a round.
  shortfall = each(0, 1)
  var sensor = new_sensor(3 + 10 + 3 + (4 * 19 + 1150) + (11 + 1150) - shortfall)
  _ = sensor.hear(whisper(1, 500, :collecting, :beacon([], [])))
  _ = sensor.report()
  answer = sensor.hear(whisper(1, 500, :resigning, :offer(0, readings_of(2, 3))))
  expect (answer?.body, sensor.collector)
    == if shortfall == 0 { (:accept(1), none) } else { (none, 1) }
}

test "readings that a successor already has don't count twice against an offer" {
  var sensor = new_sensor(10_000)
  for _ in 0..2 {
    expect sensor.hear(whisper(1, 500, :resigning, :offer(0, readings_of(2, 60)))) is not none
  }

  expect sensor.hear(whisper(1, 500, :resigning, :offer(0, readings_of(3, 60)))) is none
  expect sensor.backlog.keys() == readings_of(2, 60)
}

test "in a season, a successor still takes a whole backlog, even of its own readings" {
  var sensor = long_unheard(10_000, season_with())
  expect sensor.hear(whisper(1, 500, :resigning, :offer(0, readings_of(0, 40)))) is not none
  expect sensor.backlog.size == 40
}
