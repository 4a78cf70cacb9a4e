import ./greenhouse { Charge, Percent, Prices, RoundNumber }
import ./network { Change }
import ./outcome
import ./samples { EarlyRound, MediumPeriod, Sketch, SmallSpare, cells, row }
import ./season { Gaps, Season, SpareCharge }

fn compare(greenhouse: Greenhouse, seed: Int = 1, rounds: Round? = none) -> Comparison {
  Comparison {
    greenhouse,
    turns: outcome.run(greenhouse, :taking_turns, seed, rounds, (_, _) => {}),
    fixed: outcome.run(greenhouse, :fixed, seed, rounds, (_, _) => {}),
  }
}

// Returns sensors that are each alone, pay only for readings, and have the charge for this many.
fn loners(readings: [Charge]) -> Greenhouse {
  var greenhouse = row(readings, 0)
  greenhouse.upload_every = 1
  greenhouse.costs = Prices {
    sense: 1,
    whisper: 0,
    whisper_per_item: 0,
    listen: 0,
    upload: 0,
    upload_per_square_meter: 0,
    upload_per_reading: 0,
  }

  greenhouse
}

test "half is rounded up, both for flat batteries and for sensors that are still heard" {
  (count, half_flat, half_heard) =
    each((1, 41, 40), (2, 11, 40), (3, 41, 40), (4, 21, 40), (5, 31, 30), (6, 31, 40), (7, 41, 40))
  readings: List<Charge> = [40, 10, 70, 20, 30, 60, 50]
  report = compare(loners(readings[..count])).life_report()
  expect cells(report, "half the batteries flat") == ["{half_flat}", "{half_flat}", "1.00"]
  expect cells(report, "half of them heard until") == ["{half_heard}", "{half_heard}", "1.00"]
}

test "a broken sensor is one of the batteries, but not one of the sensors to be heard" {
  var greenhouse = loners([10, 20, 30, 90, 90])
  for id in [3, 4] { greenhouse.sensors[id].breaks_in_round = 2 }
  report = compare(greenhouse).life_report()
  expect cells(report, "half the batteries flat")[0] == "31"
  expect cells(report, "all sensors heard until")[0] == "10"
  expect cells(report, "half of them heard until")[0] == "20"
}

// When fixed, the collector goes flat early and its member late. Taking turns, both are in between.
test "a sensor that breaks in just one run is left out of what's heard in both" {
  (victim, round) = each((0, 250), (1, 1000))
  var greenhouse = row([100_000, 90_000])
  greenhouse.sensors[victim].breaks_in_round = RoundNumber(round)
  comparison = compare(greenhouse)
  runs = [comparison.turns.network, comparison.fixed.network]
  expect runs.count(run => run.nodes[victim].fate is :broken(_)) == 1

  // The other sensor's figures are the only ones, so they're both the least and the middle.
  for label in ["all sensors heard until", "half of them heard until"] {
    expect cells(comparison.life_report(), label)[..2]
      == runs.map(run => "{run.house.records[1 - victim].heard_until}")
  }
}

test "a short run's figures so far are worked out like a whole run's, though they aren't shown" {
  (breakdown, rounds) = each((none, 4), (some(RoundNumber(6)), 12))
  var greenhouse = row([100_000, 90_000])
  greenhouse.sensors[1].breaks_in_round = breakdown
  comparison = compare(greenhouse, rounds: rounds)
  for run in [comparison.turns, comparison.fixed] {
    expect comparison.all_heard_until(run) == rounds and comparison.half_heard_until(run) == rounds
  }

  for label in ["all sensors heard until", "half of them heard until"] {
    expect cells(comparison.life_report(), label) == ["-", "-", "-"]
  }
}

test "a run has a summary of what was heard only if going on would bring the house no more" (
  sketch: Sketch,
  seed: u8,
  rounds: EarlyRound,
) {
  short = compare(sketch.greenhouse(), seed, rounds)
  long = compare(sketch.greenhouse(), seed, rounds + 100)
  report = short.life_report()
  for column, (stopped, carried_on) in [(short.turns, long.turns), (short.fixed, long.fixed)] {
    for label in ["all sensors heard until", "half of them heard until"] {
      expect cells(report, label)[column] == "-" or stopped.delivered() == carried_on.delivered()
    }
  }
}

// A slow and plain account of one run, from its events and from what the house holds.
data Diary {
  greenhouse: Greenhouse,
  policy: Policy,
  last_round: Round,
  run: Outcome,
  entries: List<(Round, SensorId, Change)>,
}

fn keep_diary(greenhouse: Greenhouse, policy: Policy, seed: Int, last_round: Round) -> Diary {
  var entries = List<(Round, SensorId, Change)>()
  run = outcome.run(greenhouse, policy, seed, last_round, (round, event) => {
    entries.push((round, event.sensor, event.change))
  })

  Diary { greenhouse, policy, last_round, run, entries }
}

fn Diary.round_of(self, id: Int, change: Change) -> Round? {
  @entries.first_where(entry => entry.1 == id and entry.2 == change).map(entry => entry.0)
}

fn Diary.first_round_when_flat(self, is_enough: fn(Int) -> Bool) -> Round? {
  for round in 1..=@last_round {
    flat = @entries.count(entry => entry.0 <= round and entry.2 is :went_flat)
    if is_enough(flat) { return round }
  }

  none
}

fn Diary.last_round_when_heard(self, ids: [Int], is_enough: fn(Int) -> Bool) -> Round? {
  if ids.is_empty() { return none }
  for round in reverse 0..=@last_round {
    if is_enough(ids.count(id => @run.network.house.records[id].heard_until >= round)) {
      return round
    }
  }

  none
}

// Returns how long all of these sensors were heard so far, and how long half of them were.
fn Diary.heard_so_far(self, ids: [Int]) -> (Round?, Round?) {
  (
    @last_round_when_heard(ids, heard => heard == ids.size),
    @last_round_when_heard(ids, heard => 2 * heard >= ids.size),
  )
}

// True if some running sensor is a collector, or is fit to collect and may stand.
fn Diary.could_hear_more(self) -> Bool {
  @run.network.nodes.any(node => {
    id = node.sensor.id
    costs = @greenhouse.costs_for(id)
    offers = if @policy is :fixed { 0 } else { 4 }
    reserve = offers * (costs.whisper + costs.listen) + costs.upload
    is_fit = node.sensor.battery.remaining >= reserve + costs.sense + costs.whisper + costs.upload
    has_settled = @entries.any(entry => entry.1 == id and entry.2 is :stood | :attached(_))
    may_stand = @policy is :taking_turns or not has_settled
    node.fate is :running and (node.sensor.role.is_on_duty() or (is_fit and may_stand))
  })
}

// Returns the figure for each label. `unbroken` lists the sensors that broke in neither run.
fn Diary.figures(self, unbroken: [Int]) -> List<(Text, Int?)> {
  nodes = @run.network.nodes
  var delivered = 0, waiting = 0, stranded = 0
  for id, node in nodes {
    has_stopped = (@round_of(id, :went_flat) else @round_of(id, :broke)) is not none
    for number in 0..node.sensor.outbox.taken {
      if @run.network.house.records[id].arrivals.has(number) {
        delivered += 1
      } else if has_stopped {
        stranded += 1
      } else {
        waiting += 1
      }
    }
  }

  changes = @entries.map(entry => entry.2)
  stops = @entries.filter(entry => entry.2 is :went_flat | :broke).map(entry => entry.0)
  handed_over = changes.filter_map(change => {
    if change is :handed_over(_, readings) { Int(readings) } else { none }
  })

  (all_heard, half_heard) = if @could_hear_more() { (none, none) } else { @heard_so_far(unbroken) }
  [
    ("first battery flat", @first_round_when_flat(flat => flat > 0)),
    ("half the batteries flat", @first_round_when_flat(flat => 2 * flat >= nodes.size)),
    ("all sensors heard until", all_heard),
    ("half of them heard until", half_heard),
    ("rounds run", if stops.size == nodes.size { stops.max() } else { @last_round }),
    ("taken", delivered + waiting + stranded),
    ("reached the house", delivered),
    ("still waiting", waiting),
    ("stranded in dead sensors", stranded),
    ("elected", changes.count(change => change is :stood)),
    ("handovers", handed_over.size),
    ("readings handed over", handed_over.sum()),
    ("reports of no successor", changes.count(change => change is :had_no_successor(_, _))),
    ("that reached the house", changes.count(change => change is :had_no_successor(_, true))),
    ("arrived", @run.network.messages_arrived),
    ("lost", @run.network.messages_lost),
    ("sensing", nodes.sum(node => Int(node.sensor.battery.spent_on(:sensing)))),
    ("whispering", nodes.sum(node => Int(node.sensor.battery.spent_on(:whispering)))),
    ("listening", nodes.sum(node => Int(node.sensor.battery.spent_on(:listening)))),
    ("uploading", nodes.sum(node => Int(node.sensor.battery.spent_on(:uploading)))),
    ("remaining", nodes.sum(node => Int(node.sensor.battery.remaining))),
    ("starting charge", nodes.sum(node => Int(node.sensor.battery.starting))),
  ]
}

fn Diary.sensor_row(self, id: Int) -> Text {
  fate: Text = match (@round_of(id, :went_flat), @round_of(id, :broke)) {
    (some(round), _) => "flat in {round}"
    (_, some(round)) => "broke in {round}"
    else => "running"
  }

  node = @run.network.nodes[id]
  battery = node.sensor.battery
  record = @run.network.house.records[id]
  "{fate} {node.rounds_on_duty} {record.heard_until} {node.sensor.outbox.taken} "
    + "{record.delivered} {battery.starting - battery.remaining} {battery.remaining}"
}

// Checks that a cell is the quotient to two places, or a dash if there's none.
fn expect_quotient(cell: Str, dividend: Int?, divisor: Int?) {
  if (dividend, divisor) is (some(a), some(b)) and b > 0 {
    hundredths = cell.replace(".", "").to_int() else panic("not a number")
    expect 2 * (hundredths * b - 100 * a).abs() <= b
  } else {
    expect cell == "-"
  }
}

type SensorCount = Int where 1 <= it <= 6

test "every figure agrees with a plain account of the two runs" (
  sketch: Sketch,
  count: SensorCount,
  seed: u8,
  early: EarlyRound,
) {
  last_round = each(Round(early), 150)
  var greenhouse = sketch.greenhouse()
  greenhouse.sensors = copy greenhouse.sensors[..count]
  diaries = Policy.all.map(policy => keep_diary(greenhouse, policy, seed, last_round))
  comparison = Comparison { greenhouse, turns: diaries[0].run, fixed: diaries[1].run }
  report = comparison.life_report()
  unbroken = List
    .filled_by(count, id => Int(id))
    .filter(id => diaries.all(diary => diary.round_of(id, :broke) is none))
  figures = diaries.map(diary => diary.figures(unbroken))
  for at, (label, turns) in figures[0] {
    fixed = figures[1][at].1
    found = cells(report, label)
    expect found[..2] == [turns, fixed].map(figure => figure.map(known => "{known}") else "-")
    if found.get(2) is some(ratio) { expect_quotient(ratio, turns, fixed) }
  }

  for column, diary in diaries {
    // These are checked even where the report has dashes for them.
    expect (comparison.all_heard_until(diary.run), comparison.half_heard_until(diary.run))
      == diary.heard_so_far(unbroken)

    records = diary.run.network.house.records
    expect_quotient(
      cells(report, "mean delay, in rounds")[column],
      records.sum(record => record.total_delay),
      records.sum(record => record.delivered),
    )

    (_, some(table)) =
      report.cut_text("Each sensor, {Policy.all[column].title}") else panic("no such table")
    for id in 0..count {
      expect cells(table, "s{id}").join(" ") == diary.sensor_row(id)
    }
  }
}

// The same kind of account, of one run of a season.
data SeasonDiary {
  greenhouse: Greenhouse,
  season: Season,
  run: Outcome,
  gaps: List<Gaps>,
  entries: List<(Round, SensorId, Change)>,
}

fn keep_season_diary(
  greenhouse: Greenhouse,
  policy: Policy,
  seed: Int,
  season: Season,
) -> SeasonDiary {
  var entries = List<(Round, SensorId, Change)>()
  (run, gaps) = outcome.run_season(greenhouse, policy, seed, season, (round, event) => {
    entries.push((round, event.sensor, event.change))
  })

  SeasonDiary { greenhouse, season, run, gaps, entries }
}

// Returns what was left in each battery that was taken out of this sensor.
fn SeasonDiary.leftovers(self, id: Int) -> List<Int> {
  @entries.filter_map(entry => {
    if entry.1 == id and entry.2 is :got_battery(left) { Int(left) } else { none }
  })
}

// Returns the charge that came in this sensor's new batteries.
fn SeasonDiary.added(self, id: Int) -> Int {
  @leftovers(id).size * (@season.spare_charge else @greenhouse.sensors[id].charge)
}

fn SeasonDiary.figures(self) -> List<(Text, Int)> {
  ids = List.filled_by(@greenhouse.sensors.size, id => Int(id))
  [
    ("rounds run", @season.rounds),
    ("batteries changed", ids.sum(id => Int(@leftovers(id).size))),
    ("times a sensor went flat", @entries.count(entry => entry.2 is :went_flat)),
    ("readings missed", ids.sum(id => @gaps[id].missed)),
    ("longest silence", ids.map(id => @gaps[id].longest_silence).sorted()[ids.size - 1]),
    ("elected", @entries.count(entry => entry.2 is :stood)),
    ("handovers", @entries.count(entry => entry.2 is :handed_over(_, _))),
    ("thrown away", ids.sum(id => @leftovers(id).sum())),
    ("starting charge", @greenhouse.sensors.sum(sensor => Int(sensor.charge))),
    ("new batteries", ids.sum(id => @added(id))),
  ]
}

fn SeasonDiary.sensor_row(self, id: Int) -> Text {
  last_turn_of_fate = @entries.last_where(entry => {
    entry.1 == id and entry.2 is :went_flat | :broke | :got_battery(_)
  })

  fate: Text = match last_turn_of_fate {
    some((round, _, :went_flat)) => "flat in {round}"
    some((round, _, :broke)) => "broke in {round}"
    else => "running"
  }

  node = @run.network.nodes[id]
  record = @run.network.house.records[id]
  changes = @leftovers(id).size
  remaining = node.sensor.battery.remaining
  spent = @greenhouse.sensors[id].charge + @added(id) - @leftovers(id).sum() - remaining
  "{fate} {node.rounds_on_duty} {record.heard_until} {node.sensor.outbox.taken} "
    + "{record.delivered} {spent} {remaining} {changes} {@gaps[id].longest_silence}"
}

fn total(report: Str, column: Int, labels: [Str]) -> Int {
  labels.sum(label => cells(report, label)[column].to_int() else panic("not a number"))
}

test "a season's figures agree with a plain account of the two runs" (
  sketch: Sketch,
  seed: u8,
  period: MediumPeriod,
  change_below: Percent,
  small: SmallSpare,
) {
  spare_charge: SpareCharge? = each(none, SpareCharge(small), SpareCharge(20 * small))
  greenhouse = sketch.greenhouse()
  season = Season { rounds: 60, visit_every: period, change_below, spare_charge }
  diaries = Policy.all.map(policy => keep_season_diary(greenhouse, policy, seed, season))
  comparison = Comparison { greenhouse, turns: diaries[0].run, fixed: diaries[1].run }
  report = comparison.season_report(diaries[0].gaps, diaries[1].gaps)
  too_small = diaries.map(diary => {
    diary.entries.count(entry => entry.2 is :kept_battery | :stayed_member)
  })

  if too_small.sum() == 0 {
    expect not report.contains("too small")
  } else {
    expect cells(report, "spares too small") == too_small.map(count => "{count}")
  }

  for column, diary in diaries {
    for (label, figure) in diary.figures() { expect cells(report, label)[column] == "{figure}" }

    expect cells(report, "visits")[column] == "{59 / period}"
    expect total(report, column, [
      "sensing", "whispering", "listening", "uploading", "remaining", "thrown away",
    ]) == total(report, column, ["starting charge", "new batteries"])

    (_, some(table)) =
      report.cut_text("Each sensor, {Policy.all[column].title}") else panic("no such table")
    for id in 0..greenhouse.sensors.size {
      expect cells(table, "s{id}").join(" ") == diary.sensor_row(id)
    }
  }
}
