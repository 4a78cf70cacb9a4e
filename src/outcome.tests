import ./greenhouse { Charge, Percent }
import ./samples { MediumPeriod, Sketch, SmallCharge, row }

test "a season goes on when every sensor has stopped, with no visit after its last round" {
  (rounds, expected) = each((10, []), (30, [10, 20]), (31, [10, 20, 30]))
  var greenhouse = row([0, 0]), changed_in = List<Round>()
  greenhouse.sensors[1].breaks_in_round = 5
  season = Season { rounds, visit_every: 10, change_below: 25 }
  (outcome, all_gaps) = run_season(greenhouse, each(Policy.all), 1, season, (round, event) => {
    if event.change is :got_battery(_) { changed_in.push(round) }
  })

  expect changed_in == expected and outcome.network.round == rounds
  expect (outcome.visits, outcome.times_flat) == (expected.size, 2 + expected.size)
  expect all_gaps.map(gaps => (gaps.missed, gaps.longest_silence)) == [(rounds, rounds), (4, 4)]
}

// The member's readings wait in the collector until the upload in round 10.
test "a silence ends with the round before a sensor breaks, whatever arrives later" {
  var greenhouse = row([900_000, 100_000])
  greenhouse.upload_every = 10
  greenhouse.sensors[1].breaks_in_round = 6
  season = Season { rounds: 30, visit_every: 10, change_below: 25 }
  (outcome, all_gaps) = run_season(greenhouse, :fixed, 1, season, (_, _) => {})
  expect outcome.network.house.records[1].delivered > 0
  expect all_gaps.map(gaps => (gaps.missed, gaps.longest_silence)) == [(0, 9), (0, 5)]
}

test "the gaps agree with a plain list of what happened in each round" (
  sketch: Sketch,
  policy: Policy,
  seed: u8,
  period: MediumPeriod,
  change_below: Percent,
) {
  greenhouse = sketch.greenhouse()
  season = Season { rounds: 50, visit_every: period, change_below }
  var network = Network(greenhouse, policy, seed, season), history: List<Network> = [network]
  for round in 1..=50 {
    _ = network.play_round()
    history.push(network)
    if round % period == 0 and round < 50 { _ = network.visit() }
  }

  (outcome, all_gaps) = run_season(greenhouse, policy, seed, season, (_, _) => {})
  expect outcome.network.nodes == network.nodes
  for id, gaps in all_gaps {
    end = sketch.seats[id].breaks_in_round else 51
    var missed = 0, rounds_heard: List<Int> = [0]
    for round in 1..end {
      (before, after) = (history[round - 1], history[round])
      if after.nodes[id].sensor.outbox.taken == before.nodes[id].sensor.outbox.taken { missed += 1 }
      if after.house.records[id] != before.house.records[id] { rounds_heard.push(round) }
    }

    rounds_heard.push(end)
    silences =
      List.filled_by(rounds_heard.size - 1, at => rounds_heard[at + 1] - rounds_heard[at] - 1)
    expect gaps.missed == missed and gaps.longest_silence == silences.max()
  }
}

type GroupSize = Int where 2 <= it <= 4
type LongPeriod = Int where 150 <= it <= 250

// A battery carries about 400 readings, which is six rounds of full reports. Between two visits the
// sensors may take fewer than that, or twice as many.
test "with no losses, each new battery brings the house new readings from every sensor" (
  extras: [SmallCharge; 4],
  count: GroupSize,
  upload_every: MediumPeriod,
  visit_every: LongPeriod,
) {
  var greenhouse = row(extras[..count].map(extra => Charge(45_000 + 50 * extra)))
  greenhouse.costs.upload_per_reading = 100
  greenhouse.upload_every = upload_every
  season = Season { rounds: 6 * visit_every, visit_every, change_below: 100 }
  (_, all_gaps) = run_season(greenhouse, each(Policy.all), 1, season, (_, _) => {})
  for gaps in all_gaps { expect gaps.longest_silence < visit_every + upload_every }
}
