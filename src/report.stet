// The report that sets taking turns beside keeping the same collectors.
import unicode
import ./battery { Battery, Purpose, Total }
import ./greenhouse { Greenhouse }
import ./outcome { Outcome }
import ./readings { Round, SensorId }
import ./rules { Policy }

pub data Comparison { greenhouse: Greenhouse, turns: Outcome, fixed: Outcome }

type Row = List<Text>

const how_to_read = """
  A sensor with no collector spends little, so its battery may outlast its usefulness. "Heard until"
  is the round of the newest reading that the house got, and its summary leaves out broken sensors.

  """

const how_to_read_a_season = """
  A reading is missed in each round when a sensor takes none. "Longest silence" is the most rounds in
  a row with no new reading from one sensor. A sensor that breaks counts only until then.

  """

pub fn Comparison.report(self) -> Text {
  headline = if @is_season() { @season_rows() } else { @lifetime_rows() }
  summary = [headline, @reading_rows(), @collector_rows(), @energy_rows()].join([[]])
  [
    unicode.format_table(summary, [:left, :right, :right, :right]),
    if @is_season() { how_to_read_a_season } else { how_to_read },
    @sensor_table(:taking_turns, @turns),
    @sensor_table(:fixed, @fixed),
  ].join("\n")
}

fn Comparison.is_season(self) -> Bool { @turns.network.rules.is_season() }

fn Comparison.season_rows(self) -> List<Row> {
  var rows: List<Row> = [
    ["Season", Policy.taking_turns.title, Policy.fixed.title, "ratio"],
    @count_row("rounds run", run => run.network.round),
    @count_row("visits", run => run.visits),
    @ratio_row("batteries changed", run => run.batteries_changed()),
  ]
  if @turns.spares_too_small > 0 or @fixed.spares_too_small > 0 {
    rows.push(@count_row("spares too small", run => run.spares_too_small))
  }

  rows + [
    @count_row("times a sensor went flat", run => run.times_flat),
    @count_row("readings missed", run => run.gaps.sum(gaps => gaps.missed)),
    @ratio_row("longest silence", run => run.gaps.map(gaps => gaps.longest_silence).max()),
  ]
}

fn Comparison.lifetime_rows(self) -> List<Row> {
  half = @greenhouse.sensors.size.ceil_div(2)
  [
    ["Life, in rounds", Policy.taking_turns.title, Policy.fixed.title, "ratio"],
    @ratio_row("first battery flat", run => run.flat_by(1)),
    @ratio_row("half the batteries flat", run => run.flat_by(half)),
    @heard_row("all sensors heard until", run => @all_heard_until(run)),
    @heard_row("half of them heard until", run => @half_heard_until(run)),
    @ratio_row("rounds run", run => run.network.round),
  ]
}

// While the house could hear more, a figure says only where the run was stopped.
fn Comparison.heard_row(self, label: Str, so_far: fn(Outcome) -> Round?) -> Row {
  @ratio_row(label, run => if run.network.could_hear_more() { none } else { so_far(run) })
}

fn Comparison.all_heard_until(self, run: Outcome) -> Round? { @heard_until(run).first() }

fn Comparison.half_heard_until(self, run: Outcome) -> Round? {
  rounds = @heard_until(run)
  rounds.get(rounds.size / 2)
}

// Returns the last round that the house heard about from each sensor, earliest first. A sensor that
// broke in either run is left out of both, since its figure says nothing about batteries.
fn Comparison.heard_until(self, run: Outcome) -> List<Round> {
  var rounds = List<Round>()
  for id, record in run.network.house.records {
    if not @broke_in_either_run(id) { rounds.push(record.heard_until) }
  }

  rounds.sorted()
}

fn Comparison.broke_in_either_run(self, id: SensorId) -> Bool {
  @turns.network.nodes[id].fate is :broken(_) or @fixed.network.nodes[id].fate is :broken(_)
}

fn Comparison.reading_rows(self) -> List<Row> {
  [
    ["Readings"],
    @count_row("taken", run => run.taken()),
    @ratio_row("reached the house", run => run.delivered()),
    @count_row("still waiting", run => run.undelivered(has_stopped: false)),
    @count_row("stranded in dead sensors", run => run.undelivered(has_stopped: true)),
    ["  mean delay, in rounds", mean_delay(@turns), mean_delay(@fixed)],
  ]
}

fn mean_delay(run: Outcome) -> Text {
  quotient(run.network.house.records.sum(record => record.total_delay), run.delivered())
}

fn Comparison.collector_rows(self) -> List<Row> {
  [
    ["Collectors"],
    @count_row("elected", run => run.elections),
    @count_row("handovers", run => run.handovers),
    @count_row("readings handed over", run => run.readings_handed_over),
    @count_row("reports of no successor", run => run.no_successor_reports),
    @count_row("  that reached the house", run => run.no_successor_reports_heard),
    [],
    ["Messages"],
    @count_row("arrived", run => run.network.messages_arrived),
    @count_row("lost", run => run.network.messages_lost),
  ]
}

fn Comparison.energy_rows(self) -> List<Row> {
  var rows: List<Row> = [["Energy, in microjoules"]]
  for purpose in Purpose.all {
    rows.push(@energy_row(purpose.name, battery => battery.total_spent_on(purpose)))
  }

  rows.push(@energy_row("remaining", battery => battery.remaining))
  if @is_season() {
    rows.push(@energy_row("thrown away", battery => battery.used.thrown_away))
  }

  rows.push(@energy_row("starting charge", battery => battery.starting))
  if @is_season() {
    rows.push(@energy_row("new batteries", battery => battery.added()))
  }

  rows
}

fn Comparison.energy_row(self, label: Str, amount: fn(Battery) -> Total) -> Row {
  @count_row(label, run => run.network.nodes.sum(node => amount(node.sensor.battery)))
}

fn Comparison.count_row(self, label: Str, figure: fn(Outcome) -> Total) -> Row {
  ["  {label}", figure(@turns).text().with_commas(), figure(@fixed).text().with_commas()]
}

fn Comparison.ratio_row(self, label: Str, figure: fn(Outcome) -> Int?) -> Row {
  turns = figure(@turns)
  fixed = figure(@fixed)
  ratio: Text = if (turns, fixed) is (some(a), some(b)) { quotient(a, b) } else { "-" }
  ["  {label}", count_or_dash(turns), count_or_dash(fixed), ratio]
}

fn count_or_dash(count: Int?) -> Text { count.map(known => known.with_commas()) else "-" }

fn quotient(dividend: Int, divisor: Int) -> Text {
  if divisor == 0 { "-" } else { (F64(dividend) / F64(divisor)).to_fixed(2) }
}

fn Comparison.sensor_table(self, policy: Policy, run: Outcome) -> Text {
  var rows: List<Row> = [
    ["  sensor", "fate", "on duty", "heard until", "taken", "delivered", "spent", "remaining"],
  ]
  if @is_season() { rows[0] += ["changes", "longest silence"] }
  for id, node in run.network.nodes {
    record = run.network.house.records[id]
    fate: Text = match node.fate {
      :running => "running"
      :flat(round) => "flat in {round.with_commas()}"
      :broken(round) => "broke in {round.with_commas()}"
    }

    var figures: List<Total> = [
      node.rounds_on_duty,
      record.heard_until,
      node.sensor.outbox.taken,
      record.delivered,
      node.sensor.battery.total_spent(),
      node.sensor.battery.remaining,
    ]
    if @is_season() {
      figures += [node.sensor.battery.used.count, run.gaps[id].longest_silence]
    }

    labels: Row = ["  {@greenhouse.sensors[id].name}", fate]
    rows.push(labels + figures.map(figure => figure.text().with_commas()))
  }

  columns = unicode.format_table(rows, List.filled_by(rows[0].size, at => if at < 2 {
    :left
  } else {
    :right
  }))

  "Each sensor, {policy.title}\n{columns}"
}
