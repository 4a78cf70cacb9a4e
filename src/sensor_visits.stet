// What happens to a sensor when the gardener comes with a new battery.
part of sensor

// A collector has to keep its battery if a spare would leave it without its reserve.
pub fn Sensor.can_take_spare(self) -> Bool {
  claim result == not (@role.is_on_duty() and @is_spare_too_small())

  not @role.is_on_duty() or @battery.spare >= @reserve_for(@backlog.size)
}

pub fn Sensor.has_left_fixed_job(self) -> Bool {
  claim result == @is_former_fixed_collector()

  @rules.policy is :fixed and @has_collected and not @role.is_on_duty()
}

// This comes between rounds. A fixed collector that has left the job takes it up again, if the
// spare covers its reserve.
pub fn Sensor.change_battery(edit self) {
  proved require @can_take_spare()
  claim @battery.has_replaced(old @battery)
  claim identical(@outbox, old @outbox) and identical(@backlog, old @backlog)
  claim if old @role.is_on_duty() {
    identical(self, Sensor { ..old self, battery: @battery })
  } else if @rules.policy is :fixed and old @has_collected and not (old self).is_spare_too_small() {
    @role is :collecting
  } else {
    identical(self, Sensor { ..old self, battery: @battery, role: :member })
  }

  @battery.change()
  if @role.is_on_duty() { return }
  has_reserve = @battery.remaining >= @reserve_for(@backlog.size)
  if @has_left_fixed_job() and has_reserve { @become_collector() } else { @role = :member }
}

// Spares that are as large as the first battery always do for a sensor that has had the job.
pub proof fn only_a_smaller_spare_is_too_small(sensor: Sensor) {
  require sensor.battery.spare >= sensor.battery.starting
  claim sensor.can_take_spare()
  claim if sensor.has_collected { not sensor.is_spare_too_small() }
}
