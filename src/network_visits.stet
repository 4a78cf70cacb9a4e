// The gardener's visits in a season, which change the batteries that need it.
part of network

// The gardener goes through the sensors between two rounds. Returns what that changed.
pub fn Network.visit(edit self) -> List<Event> {
  proved require @rules.is_season() and @is_between_rounds()
  claim @is_between_rounds() and @round == old @round and identical(@house, old @house)
  claim @nodes.size == old @nodes.size
    and @rules.season is some(season)
    and every id, node in old @nodes { was_visited(node, @nodes[id], season.change_below) }
  claim new_turns_are_told(old @nodes, @nodes, result, old @events.size)

  // A visit never does less than it should without saying so.
  claim @rules.season is some(season) and every id, node in old @nodes {
    if spare_was_too_small(node, @nodes[id], season.change_below) {
      tells_spare_was_too_small(result, id)
    }
  }

  change_below = @rules.season?.change_below else panic("only a season has visits")
  for id in 0..@nodes.size { @visit_sensor(id, change_below) }
  replace(edit @events, [])
}

fn Network.visit_sensor(edit self, id: SensorId, change_below: Percent) {
  proved require id < @nodes.size and @rules.is_season() and @is_between_rounds()
  claim @is_between_rounds() and @round == old @round and identical(@house, old @house)
  claim @nodes.size == old @nodes.size
    and every other, node in old @nodes { other == id or identical(@nodes[other], node) }
  claim was_visited((old @nodes)[id], @nodes[id], change_below)
  claim if spare_was_too_small((old @nodes)[id], @nodes[id], change_below) {
    tells_spare_was_too_small(@events, id)
  }

  edit node = @nodes[id]
  if not node.needs_battery(change_below) { return }
  node.has_reported = false
  if not node.sensor.can_take_spare() {
    @record(id, :kept_battery)
    return
  }

  left_in_old = node.sensor.battery.remaining
  should_resume = node.sensor.has_left_fixed_job()
  node.sensor.change_battery()
  node.fate = :running
  is_on_duty = node.sensor.role.is_on_duty()
  @record(id, :got_battery(left_in_old))
  if should_resume {
    @record(id, if is_on_duty { :resumed } else { :stayed_member })
  }
}

fn Node.needs_battery(self, change_below: Percent) -> Bool {
  battery = @sensor.battery
  match @fate {
    :broken(_) => false
    :flat(_) => true
    :running => @has_reported or 100 * battery.remaining < change_below * battery.when_new()
  }
}
