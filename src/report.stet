// The two reports that set taking turns beside keeping the same collectors. One is for a single set
// of batteries, and the other for a season.
import unicode
import ./battery { Battery, Purpose, Total }
import ./greenhouse { Greenhouse }
import ./outcome { Outcome }
import ./readings { Round, SensorId }
import ./rules { Policy }
import ./season { Gaps }

pub data Comparison { greenhouse: Greenhouse, turns: Outcome, fixed: Outcome }

type Row = List<Text>

const how_to_read_a_life = """
  A sensor with no collector spends little, so its battery may outlast its usefulness. "Heard until"
  is the round of the newest reading that the house got, and its summary leaves out broken sensors.

  """

const how_to_read_a_season = """
  A reading is missed in each round when a sensor takes none. "Longest silence" is the most rounds in
  a row with no new reading from one sensor. A sensor that breaks counts only until then.

  """

pub fn Comparison.life_report(self) -> Text {
  half = @greenhouse.sensors.size.ceil_div(2)
  life: List<Row> = [
    heading("Life, in rounds"),
    @ratio_row("first battery flat", run => run.flat_by(1)),
    @ratio_row("half the batteries flat", run => run.flat_by(half)),
    @heard_row("all sensors heard until", run => @all_heard_until(run)),
    @heard_row("half of them heard until", run => @half_heard_until(run)),
    @ratio_row("rounds run", run => run.network.round),
  ]
  energy = @energy_rows() + [@energy_row("starting charge", battery => battery.starting)]
  [
    summary([life, @reading_rows(), @collector_rows(), energy]),
    how_to_read_a_life,
    sensor_table(:taking_turns, @sensor_rows(@turns)),
    sensor_table(:fixed, @sensor_rows(@fixed)),
  ].join("\n")
}

pub fn Comparison.season_report(self, turns_gaps: [Gaps], fixed_gaps: [Gaps]) -> Text {
  var season: List<Row> = [
    heading("Season"),
    @count_row("rounds run", run => run.network.round),
    @count_row("visits", run => run.visits),
    @ratio_row("batteries changed", run => run.batteries_changed()),
  ]
  if @turns.spares_too_small > 0 or @fixed.spares_too_small > 0 {
    season.push(@count_row("spares too small", run => run.spares_too_small))
  }

  season += [
    @count_row("times a sensor went flat", run => run.times_flat),
    counts("readings missed", readings_missed(turns_gaps), readings_missed(fixed_gaps)),
    counts_and_ratio("longest silence", longest_silence(turns_gaps), longest_silence(fixed_gaps)),
  ]
  energy = @energy_rows() + [
    @energy_row("thrown away", battery => battery.used.thrown_away),
    @energy_row("starting charge", battery => battery.starting),
    @energy_row("new batteries", battery => battery.added()),
  ]
  [
    summary([season, @reading_rows(), @collector_rows(), energy]),
    how_to_read_a_season,
    sensor_table(:taking_turns, @season_sensor_rows(@turns, turns_gaps)),
    sensor_table(:fixed, @season_sensor_rows(@fixed, fixed_gaps)),
  ].join("\n")
}

fn readings_missed(all_gaps: [Gaps]) -> Int { all_gaps.sum(gaps => gaps.missed) }

fn longest_silence(all_gaps: [Gaps]) -> Int? { all_gaps.map(gaps => gaps.longest_silence).max() }

// While the house could hear more, a figure says only where the run was stopped.
fn Comparison.heard_row(self, label: Str, so_far: fn(Outcome) -> Round?) -> Row {
  @ratio_row(label, run => if run.network.could_hear_more() { none } else { so_far(run) })
}

fn Comparison.all_heard_until(self, run: Outcome) -> Round? { @heard_until(run).first() }

fn Comparison.half_heard_until(self, run: Outcome) -> Round? {
  rounds = @heard_until(run)
  rounds.get(rounds.size / 2)
}

// Returns the last round that the house heard about from each sensor, earliest first. A sensor that
// broke in either run is left out of both, since its figure says nothing about batteries.
fn Comparison.heard_until(self, run: Outcome) -> List<Round> {
  var rounds = List<Round>()
  for id, record in run.network.house.records {
    if not @broke_in_either_run(id) { rounds.push(record.heard_until) }
  }

  rounds.sorted()
}

fn Comparison.broke_in_either_run(self, id: SensorId) -> Bool {
  @turns.network.nodes[id].fate is :broken(_) or @fixed.network.nodes[id].fate is :broken(_)
}

fn Comparison.reading_rows(self) -> List<Row> {
  [
    ["Readings"],
    @count_row("taken", run => run.taken()),
    @ratio_row("reached the house", run => run.delivered()),
    @count_row("still waiting", run => run.undelivered(has_stopped: false)),
    @count_row("stranded in dead sensors", run => run.undelivered(has_stopped: true)),
    ["  mean delay, in rounds", mean_delay(@turns), mean_delay(@fixed)],
  ]
}

fn mean_delay(run: Outcome) -> Text {
  quotient(run.network.house.records.sum(record => record.total_delay), run.delivered())
}

fn Comparison.collector_rows(self) -> List<Row> {
  [
    ["Collectors"],
    @count_row("elected", run => run.elections),
    @count_row("handovers", run => run.handovers),
    @count_row("readings handed over", run => run.readings_handed_over),
    @count_row("reports of no successor", run => run.no_successor_reports),
    @count_row("  that reached the house", run => run.no_successor_reports_heard),
    [],
    ["Messages"],
    @count_row("arrived", run => run.network.messages_arrived),
    @count_row("lost", run => run.network.messages_lost),
  ]
}

// Returns what was spent and what remains. Each report adds where the energy came from.
fn Comparison.energy_rows(self) -> List<Row> {
  var rows: List<Row> = [["Energy, in microjoules"]]
  for purpose in Purpose.all {
    rows.push(@energy_row(purpose.name, battery => battery.total_spent_on(purpose)))
  }

  rows + [@energy_row("remaining", battery => battery.remaining)]
}

fn Comparison.energy_row(self, label: Str, amount: fn(Battery) -> Total) -> Row {
  @count_row(label, run => run.network.nodes.sum(node => amount(node.sensor.battery)))
}

fn Comparison.count_row(self, label: Str, figure: fn(Outcome) -> Total) -> Row {
  counts(label, figure(@turns), figure(@fixed))
}

fn Comparison.ratio_row(self, label: Str, figure: fn(Outcome) -> Int?) -> Row {
  counts_and_ratio(label, figure(@turns), figure(@fixed))
}

fn heading(title: Str) -> Row {
  [title, Policy.taking_turns.title, Policy.fixed.title, "ratio"]
}

fn counts(label: Str, turns: Total, fixed: Total) -> Row {
  ["  {label}", turns.text().with_commas(), fixed.text().with_commas()]
}

fn counts_and_ratio(label: Str, turns: Int?, fixed: Int?) -> Row {
  ratio: Text = if (turns, fixed) is (some(a), some(b)) { quotient(a, b) } else { "-" }
  ["  {label}", count_or_dash(turns), count_or_dash(fixed), ratio]
}

fn count_or_dash(count: Int?) -> Text { count.map(known => known.with_commas()) else "-" }

fn quotient(dividend: Int, divisor: Int) -> Text {
  if divisor == 0 { "-" } else { (F64(dividend) / F64(divisor)).to_fixed(2) }
}

fn summary(sections: [List<Row>]) -> Text {
  unicode.format_table(sections.join([[]]), [:left, :right, :right, :right])
}

// Returns the columns' titles, and then a row for each sensor.
fn Comparison.sensor_rows(self, run: Outcome) -> List<Row> {
  var rows: List<Row> = [
    ["  sensor", "fate", "on duty", "heard until", "taken", "delivered", "spent", "remaining"],
  ]
  for id, node in run.network.nodes {
    record = run.network.house.records[id]
    fate: Text = match node.fate {
      :running => "running"
      :flat(round) => "flat in {round.with_commas()}"
      :broken(round) => "broke in {round.with_commas()}"
    }

    figures: List<Total> = [
      node.rounds_on_duty,
      record.heard_until,
      node.sensor.outbox.taken,
      record.delivered,
      node.sensor.battery.total_spent(),
      node.sensor.battery.remaining,
    ]
    labels: Row = ["  {@greenhouse.sensors[id].name}", fate]
    rows.push(labels + figures.map(figure => figure.text().with_commas()))
  }

  rows
}

fn Comparison.season_sensor_rows(self, run: Outcome, gaps: [Gaps]) -> List<Row> {
  var rows = @sensor_rows(run)
  rows[0] += ["changes", "longest silence"]
  for id, node in run.network.nodes {
    rows[id + 1] += [
      node.sensor.battery.used.count.with_commas(),
      gaps[id].longest_silence.with_commas(),
    ]
  }

  rows
}

fn sensor_table(policy: Policy, rows: [Row]) -> Text {
  columns = unicode.format_table(rows, List.filled_by(rows[0].size, at => if at < 2 {
    :left
  } else {
    :right
  }))

  "Each sensor, {policy.title}\n{columns}"
}
