// The last slots of a round, in which a collector may resign and offer the job to a successor.
part of sensor

// A collector decides whether to resign, and plans its handover if so.
pub fn Sensor.review(edit self) -> Reason? {
  claim @battery == old @battery
  claim if old @role is :collecting and not (old self).could_serve() {
    result == :running_low and @role is :resigning(_)
  }

  claim if result == :running_low { not (old self).could_serve() }
  claim if result is none { identical(self, old self) }
  claim if result is some(reason) {
    old @role is :collecting and @role is :resigning(plan) and match @rules.policy {
      :fixed => plan.is_empty()
      :taking_turns => asks_best_first(
        plan,
        (old self).status(),
        (old @neighbors).statuses(),
        reason,
        @rules.margin,
      )
    }
  }

  if @role is not :collecting { return none }
  if @rules.policy is :fixed {
    if @is_fit() { return none }
    @role = :resigning([])
    return :running_low
  }

  me = @status()
  others = @neighbors.statuses()
  reason = try reason_to_resign(me, others, @rules.margin)
  if reason is not :running_low and @round < @stays_until { return none }
  @role = :resigning(plan_handover(me, others, reason, @rules.margin))
  reason
}

// A collector that's resigning makes the next offer in its plan, which its reserve pays for. There
// are `max_offers` of these slots, and after each comes a slot for the answer.
pub fn Sensor.offer(edit self) -> Whisper? {
  spec listening = if result is none { 0 } else { old @costs.listen }
  claim @battery.has_paid_to_talk(old @battery, price_of_whisper(@costs, result), listening)
  claim if old @role is :resigning(plan) and not plan.is_empty() {
    result is some(whisper)
      and whisper.from == @status()
      and whisper.body is :offer(to, backlog)
      and to == plan[0]
      and backlog == (old @backlog).keys()
      and @role is :resigning(rest)
      and rest == plan[1..]
  } else {
    result is none and identical(self, old self)
  }

  :resigning(plan) = @role else return none
  successor = try plan.first()
  @battery.spend(:whispering, @costs.to_whisper(@backlog.size))
  @battery.spend(:listening, @costs.listen)
  @role = :resigning(copy plan[1..])
  Whisper { from: @status(), body: :offer(successor, @backlog.keys()) }
}

// Ends a handover that nobody accepted. A collector that's still fit stays on. One that isn't tells
// the house that it has no successor, and sends its backlog with the news.
pub fn Sensor.conclude(edit self) -> Upload? {
  claim @battery.has_paid(old @battery, :uploading, price_of_upload(@costs, result))
  claim @role is not :resigning(_)
  claim if old @role.is_on_duty() and not @role.is_on_duty() {
    result is some(upload) and upload.has_no_successor and upload.readings == (old @backlog).keys()
  } else {
    result is none and identical(@backlog, old @backlog)
  }

  if @role is not :resigning(_) { return none }
  if @is_fit() {
    @role = :collecting
    @stays_until = @round + @rules.upload_every
    return none
  }

  last_word = Upload { readings: @backlog.keys(), has_no_successor: true }
  @step_down()
  @battery.spend(:uploading, @costs.to_upload(last_word.readings.size))
  last_word
}

// Takes the job with the whole backlog, or stays silent if that's more than it can afford. An offer
// that's repeated because the answer was lost is accepted again.
fn Sensor.consider_offer(edit self, from: SensorId, backlog: [Reading]) -> Whisper? {
  proved require @role is :member | :collecting

  // Its own backlog may be far larger than the offer, so the work here mustn't grow with that.
  added = backlog.filter(reading => not @backlog.has(reading))
  if not @is_fit_for(@backlog.size + added.size) { return none }
  @backlog.extend(added)
  @become_collector()
  @say(:accept(from))
}

// A collector that's resigning listens only for the answer to its offer, and has already paid for
// that.
fn Sensor.hear_answer(edit self, whisper: Whisper) {
  if whisper.body != :accept(@id) { return }
  @neighbors.note(whisper.from, @round)
  @relay.owe_receipts_for(@backlog, @id)
  @step_down()
}

fn Sensor.step_down(edit self) {
  @role = :member
  @backlog.clear()
}
