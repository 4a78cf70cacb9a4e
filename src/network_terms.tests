// These tests check the network's rules on generated greenhouses, after every slot and visit. They
// don't use the claims' terms, so that one slip can't hide from both.
import ./battery { Energy, Purpose }
import ./samples { MediumPeriod, Sketch, SmallSpare, kept_in, season_with }
import ./season { SpareCharge }
import ./trace

fn Network.expect_nothing_is_lost(self, greenhouse: Greenhouse, spare: Energy?) {
  for id, node in @nodes {
    battery = node.sensor.battery
    spent = Purpose.all.sum(purpose => battery.total_spent_on(purpose))
    charge = greenhouse.sensors[id].charge
    expect spent + battery.remaining + battery.used.thrown_away
      == charge + battery.used.count * (spare else charge)

    outbox = node.sensor.outbox
    record = @house.records[id]
    gone = outbox.taken - kept_in(outbox).size
    expect gone <= record.arrivals.complete_below <= outbox.taken
    expect record.delivered
      == gone + kept_in(outbox).count(kept => record.arrivals.has(kept.number))
  }
}

// Checks that each collector that left the job during a slot did it in one of the allowed ways.
fn Network.expect_orderly_exits(self, before: [Node], events: [Event]) {
  for id, earlier in before {
    if not earlier.sensor.role.is_on_duty() or @nodes[id].sensor.role.is_on_duty() { continue }
    backlog = earlier.sensor.backlog
    match events.first_where(event => event.sensor == id)?.change {
      some(:handed_over(to, _)) => {
        successor = @nodes[to].sensor
        expect @nodes[to].fate is :running
        expect successor.role is :collecting and successor.backlog.has_all(backlog)
      }
      some(:had_no_successor(readings, was_heard)) => {
        expect readings == backlog.size
        expect not was_heard
          or backlog.all(reading => @house.records[reading.sensor].arrivals.has(reading.number))
      }
      else => panic("a collector just stopped")
    }
  }
}

// Checks that the trace announces each turn that began during a slot, once, and no other.
fn Network.expect_turns_are_traced(self, greenhouse: Greenhouse, before: [Node], events: [Event]) {
  lines = events.map(event => trace.line(greenhouse, @round, event))
  for id, earlier in before {
    has_begun = not earlier.sensor.role.is_on_duty() and @nodes[id].sensor.role.is_on_duty()
    announcements = lines.count(line => {
      line.contains(": s{id} becomes a collector")
        or line.contains(": s{id} takes the job from ")
        or line.contains(": s{id} takes up the job again")
    })

    expect announcements == if has_begun { 1 } else { 0 }
  }
}

fn Network.expect_duty_is_counted(self, before: [Node]) {
  for id, node in @nodes {
    served = node.fate is :running and node.sensor.role.is_on_duty()
    expect node.rounds_on_duty == before[id].rounds_on_duty + if served { 1 } else { 0 }
  }
}

fn expect_first_collectors_only(events: [Event], edit has_settled: Set<Int>) {
  for event in events {
    expect event.change is not :took_over(_) | :handed_over(_, _)
    if event.change is :stood { expect not has_settled.has(event.sensor) }
    if event.change is :stood | :attached(_) { has_settled.add(event.sensor) }
  }
}

// Plays a round, checks the rules after every slot, and returns the events.
fn Network.play_checked_round(
  edit self,
  greenhouse: Greenhouse,
  spare: Energy? = none,
) -> List<Event> {
  var all_events = List<Event>()
  @round += 1
  for position in 0..schedule.size {
    before = copy @nodes
    @play_slot(position)
    events = replace(edit @events, [])
    @expect_nothing_is_lost(greenhouse, spare)
    @expect_orderly_exits(before, events)
    @expect_turns_are_traced(greenhouse, before, events)
    if schedule[position] is :review { @expect_duty_is_counted(before) }
    all_events += events
  }

  expect @nodes.all(node => node.fate is :broken(_) or node.sensor.role is not :resigning(_))
  all_events
}

// Returns what a visit should do, from the events so far. Those from `since` on follow the last
// one.
fn Network.due_at_visit(
  self,
  greenhouse: Greenhouse,
  policy: Policy,
  below: Int,
  spare: Energy?,
  past: [Event],
  since: Int,
) -> List<Event> {
  var due = List<Event>()
  for sensor, node in @nodes {
    if past.has(Event { sensor, change: :broke }) { continue }
    battery = node.sensor.battery
    is_in_trouble = past[since..].any(event => {
      event.sensor == sensor and event.change is :went_flat | :had_no_successor(_, true)
    })

    charge = greenhouse.sensors[sensor].charge
    was_changed = past.any(event => event.sensor == sensor and event.change is :got_battery(_))
    went_in_with = if was_changed { spare else charge } else { charge }
    if not is_in_trouble and 100 * battery.remaining >= below * went_in_with { continue }
    reserve = greenhouse.costs_for(sensor).to_hand_over(policy.offers, node.sensor.backlog.size)
    is_too_small = spare is some(size) and size < reserve
    if is_too_small and node.sensor.role.is_on_duty() {
      due.push(Event { sensor, change: :kept_battery })
      continue
    }

    due.push(Event { sensor, change: :got_battery(battery.remaining) })
    has_left = past.has(Event { sensor, change: :stood }) and not node.sensor.role.is_on_duty()
    if policy is :fixed and has_left {
      due.push(Event { sensor, change: if is_too_small { :stayed_member } else { :resumed } })
    }
  }

  due
}

test "the rules hold after every slot" (sketch: Sketch, policy: Policy, seed: u8) {
  greenhouse = sketch.greenhouse()
  var network = Network(greenhouse, policy, seed), has_settled = Set<Int>()
  for _ in 1..=60 {
    events = network.play_checked_round(greenhouse)
    if policy is :fixed { expect_first_collectors_only(events, edit has_settled) }
  }

  expect network.nodes.all(node => node.sensor.battery.used.count == 0)
}

test "in a season, the rules hold after every slot and every visit" (
  sketch: Sketch,
  policy: Policy,
  seed: u8,
  period: MediumPeriod,
  change_below: Percent,
  small: SmallSpare,
) {
  spare: SpareCharge? = each(none, SpareCharge(small), SpareCharge(20 * small))
  greenhouse = sketch.greenhouse()
  var network = Network(greenhouse, policy, seed, season_with(change_below, spare))
  var past = List<Event>(), since = 0
  for round in 1..=60 {
    past += network.play_checked_round(greenhouse, spare)
    if round % period != 0 { continue }
    before = copy network.nodes
    due = network.due_at_visit(greenhouse, policy, change_below, spare, past, since)
    expect network.visit() == due
    network.expect_nothing_is_lost(greenhouse, spare)
    network.expect_orderly_exits(before, due)
    network.expect_turns_are_traced(greenhouse, before, due)
    past += due
    since = past.size
  }

  var has_settled = Set<Int>()
  if policy is :fixed { expect_first_collectors_only(past, edit has_settled) }
  for id, node in network.nodes {
    expect (node.fate is :broken(_)) == (sketch.seats[id].breaks_in_round is not none)
  }
}
