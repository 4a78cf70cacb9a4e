// The terms that a sensor's claims are written in. None of this is built.
part of sensor

// Each offer is a whisper with the backlog and a wait for the answer, and then comes one upload.
spec fn price_of_leaving(costs: Costs, offers: Int, readings: Int) -> Int {
  offer = costs.whisper + costs.whisper_per_item * readings + costs.listen
  offers * offer + costs.upload + costs.upload_per_reading * readings
}

spec fn price_of_whisper(costs: Costs, sent: Whisper?) -> Int {
  whisper = sent else return 0
  costs.whisper
    + costs.whisper_per_item * match whisper.body {
      :hello | :accept(_) => 0
      :report(_, readings) => readings.size
      :beacon(held, receipts) => held.size + receipts.size
      :offer(_, backlog) => backlog.size
    }
}

spec fn price_of_upload(costs: Costs, sent: Upload?) -> Int {
  upload = sent else return 0
  costs.upload + costs.upload_per_reading * upload.readings.size
}

// True if a sensor has the reserve for a handover, and enough besides for a round with an upload.
spec fn Sensor.could_serve(self) -> Bool {
  round = @costs.sense + @costs.whisper + @costs.upload + @costs.upload_per_reading * @backlog.size
  @battery.remaining - round >= price_of_leaving(@costs, @rules.policy.offers, @backlog.size)
}

// True if a spare couldn't pay for leaving the job with the present backlog.
pub spec fn Sensor.is_spare_too_small(self) -> Bool {
  @battery.spare < price_of_leaving(@costs, @rules.policy.offers, @backlog.size)
}

pub spec fn Sensor.is_former_fixed_collector(self) -> Bool {
  @rules.policy is :fixed and @has_collected and not @role.is_on_duty()
}

// True if it's no collector, and is too weak to stand or has lost the right to.
pub spec fn Sensor.is_retired(self) -> Bool {
  not @role.is_on_duty()
    and (not @could_serve() or (@rules.policy is :fixed and @candidacy.has_settled))
}

// True if the only readings that have gone from the outbox are ones that a receipt here covers.
spec fn only_receipted_are_gone(before: Outbox, after: Outbox, receipts: [Receipt]) -> Bool {
  after.taken == before.taken
    and before.receipted <= after.receipted
    and after.kept() == before.kept()[after.receipted - before.receipted..]
    and (after.receipted == before.receipted or any receipt in receipts {
      receipt.sensor == before.owner and receipt.below == after.receipted
    })
}
