// The terms that the network's claims are written in. None of this is built.
part of network

// True if the speaker is a collector, and holds all the backlog of the one that it answers.
spec fn is_true_acceptance(whisper: Whisper, nodes: [Node]) -> Bool {
  whisper.body is :accept(to)
    and to < nodes.size
    and whisper.from.id < nodes.size
    and nodes[to].sensor.role is :resigning(_)
    and has_taken_over(nodes[whisper.from.id].sensor, nodes[to].sensor)
}

spec fn has_taken_over(successor: Sensor, collector: Sensor) -> Bool {
  successor.role is :collecting and successor.backlog.has_all(collector.backlog)
}

spec fn has_successor(collector: Sensor, nodes: [Node]) -> Bool {
  any node in nodes {
    node.fate is :running and has_taken_over(node.sensor, collector)
  }
}

// True if the whisper is no acceptance, and any offer in it is all of a resigning sensor's backlog.
spec fn is_true_speech(whisper: Whisper, nodes: [Node]) -> Bool {
  match whisper.body {
    :accept(_) => false
    :offer(_, backlog) => whisper.from.id < nodes.size
      and nodes[whisper.from.id].sensor.role is :resigning(_)
      and every reading in nodes[whisper.from.id].sensor.backlog { backlog.has(reading) }
    else => true
  }
}

// Acceptances and offers each have a slot of their own.
spec fn suits_slot(whisper: Whisper, slot: Slot, nodes: [Node]) -> Bool {
  if slot is :answer { return is_true_acceptance(whisper, nodes) }
  is_true_speech(whisper, nodes) and (whisper.body is not :offer(_, _) or slot is :offer)
}

// True if each collector still has the job, or a running sensor has it with the whole backlog.
spec fn every_job_is_held(before: [Node], after: [Node]) -> Bool {
  after.size == before.size and every id, node in before {
    if node.sensor.role.is_on_duty() and not after[id].sensor.role.is_on_duty() {
      has_successor(node.sensor, after)
    }
  }
}

spec fn same_duty(before: Sensor, after: Sensor) -> Bool {
  after.role == before.role and identical(after.backlog, before.backlog)
}

spec fn has_left(before: Sensor, after: Sensor) -> Bool {
  before.role is :resigning(_) and after.role is :member
}

// True if no collector has let go of anything, and those that are resigning haven't changed.
spec fn duties_only_grow(before: [Node], after: [Node]) -> Bool {
  after.size == before.size and every id, node in before {
    match node.sensor.role {
      :collecting => has_taken_over(after[id].sensor, node.sensor)
      :resigning(_) => same_duty(node.sensor, after[id].sensor)
      :member | :flat => true
    }
  }
}

// True if no duty has changed, unless it's that this sensor has stopped resigning.
spec fn at_most_leaves(leaver: Int, before: [Node], after: [Node]) -> Bool {
  after.size == before.size and every id, node in before {
    after[id].fate == node.fate
      and (same_duty(node.sensor, after[id].sensor)
        or (id == leaver and has_left(node.sensor, after[id].sensor)))
  }
}

// How duties may change as one whisper is heard.
spec fn duties_follow(whisper: Whisper, before: [Node], after: [Node]) -> Bool {
  if whisper.body is :accept(to) { return at_most_leaves(to, before, after) }
  duties_only_grow(before, after)
}

// True if the only duties that have changed are of resigning sensors that had a running successor.
spec fn only_replaced_leave(before: [Node], after: [Node]) -> Bool {
  after.size == before.size and every id, node in before {
    after[id].fate == node.fate
      and (same_duty(node.sensor, after[id].sensor)
        or (has_left(node.sensor, after[id].sensor) and has_successor(node.sensor, before)))
  }
}

// True if each sensor that had broken or gone flat is just as it was, except that in a season a
// flat one may have broken.
spec fn stopped_are_untouched(before: [Node], after: [Node], is_season: Bool) -> Bool {
  after.size == before.size and every id, node in before {
    node.fate is :running
      or identical(after[id], node)
      or (is_season and has_broken_while_flat(node, after[id]))
  }
}

spec fn has_broken_while_flat(before: Node, after: Node) -> Bool {
  before.fate is :flat(_)
    and after.fate is :broken(_)
    and identical(after, Node { ..before, fate: after.fate })
}

// True if each sensor has the same starting charge, spares and battery as before, and no more left
// in it.
spec fn nobody_is_recharged(before: [Node], after: [Node]) -> Bool {
  after.size == before.size and every id, node in before {
    after[id].sensor.battery.starting == node.sensor.battery.starting
      and after[id].sensor.battery.spare == node.sensor.battery.spare
      and after[id].sensor.battery.used == node.sensor.battery.used
      and after[id].sensor.battery.remaining <= node.sensor.battery.remaining
  }
}

// True if a visit should change this sensor's battery.
spec fn is_due(node: Node, change_below: Int) -> Bool {
  battery = node.sensor.battery
  went_in_with = if battery.used.count == 0 { battery.starting } else { battery.spare }
  is_low = battery.remaining * 100 < went_in_with * change_below
  node.fate is not :broken(_) and (node.fate is :flat(_) or is_low or node.has_reported)
}

// True if the visit left the sensor without a battery that it was due, or with one but without its
// fixed job. This goes by what happened, and not by the spare's size, so that a visit can't fall
// short for another reason either without saying so.
spec fn spare_was_too_small(before: Node, after: Node, change_below: Int) -> Bool {
  is_due(before, change_below)
    and (after.sensor.battery.used.count == before.sensor.battery.used.count
      or after.sensor.is_former_fixed_collector())
}

// True if some event says that a spare was too small for this sensor.
spec fn tells_spare_was_too_small(events: [Event], id: Int) -> Bool {
  any event in events {
    event.sensor == id and event.change is :kept_battery | :stayed_member
  }
}

// True if the sensor got a new battery and kept all that it held, or was rightly left just as it
// was. Either way, an unbroken one's report counts for this visit only.
spec fn was_visited(before: Node, after: Node, change_below: Int) -> Bool {
  battery = before.sensor.battery
  if not is_due(before, change_below) { return identical(after, before) }
  if before.sensor.role.is_on_duty() and before.sensor.is_spare_too_small() {
    return identical(after, Node { ..before, has_reported: false })
  }

  identical(after, Node { ..before, sensor: after.sensor, fate: :running, has_reported: false })
    and after.sensor.battery.has_replaced(battery)
    and identical(after.sensor.outbox, before.sensor.outbox)
    and identical(after.sensor.backlog, before.sensor.backlog)
    and if before.sensor.role.is_on_duty() { after.sensor.role == before.sensor.role }
}

spec fn all_are_retired(nodes: [Node]) -> Bool {
  every node in nodes { node.fate is not :running or node.sensor.is_retired() }
}

// True if each sensor that has got the job since `before` has an event for that, from `first` on.
spec fn new_turns_are_told(before: [Node], after: [Node], events: [Event], first: Int) -> Bool {
  after.size == before.size and every id, node in before {
    if not node.sensor.role.is_on_duty() and after[id].sensor.role.is_on_duty() {
      any at, event in events {
        at >= first and event.sensor == id and event.change is :stood | :took_over(_) | :resumed
      }
    }
  }
}

// If the new turns of two steps in a row are each told, so are those of both together.
proof fn told_in_two_steps(
  before: [Node],
  between: [Node],
  after: [Node],
  earlier: [Event],
  events: [Event],
  first: Int,
) {
  require first <= earlier.size <= events.size and events[..earlier.size] == earlier
  require new_turns_are_told(before, between, earlier, first)
  require new_turns_are_told(between, after, events, earlier.size)
  claim new_turns_are_told(before, after, events, first)
}
