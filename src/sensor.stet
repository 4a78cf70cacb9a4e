// The rules that each sensor follows. A sensor knows only its own state and what it hears.
//
// A round is a series of time slots, and each has a method, here or in sensor_handovers.stet. The
// network calls them in the order that they're written in, and calls `hear` for each whisper that
// gets through.
part sensor_handovers, sensor_visits, sensor_terms

import ./battery { Battery, Energy, Purpose }
import ./candidacy { Candidacy }
import ./costs { Costs }
import ./messages { Body, Standing, Status, Upload, Whisper }
import ./neighbors {
  Neighbors, Reason, asks_best_first, choose_collector, plan_handover, reason_to_resign,
}
import ./outbox { Outbox }
import ./readings { Held, Reading, Receipt, Round, SensorId }
import ./relay { Relay }
import ./rules { Rules }

// A sensor passes its readings again if this many uploads have brought no receipt.
const uploads_before_retry = 3

// After a long silence, the waiting readings would swamp a new collector if they all came at once.
const readings_per_round_in_season = 16

pub type Role =
  | member
  | collecting
  | resigning(plan: List<SensorId>)  // It's still a collector, and has these offers left to make.
  | flat

pub fn Role.is_on_duty(self) -> Bool { self is :collecting | :resigning(_) }

pub type Sensor {
  pub readonly id: SensorId,
  pub readonly battery: Battery,
  pub readonly outbox: Outbox,
  pub readonly role: Role = :member,
  pub readonly collector: SensorId? = none,    // the one that this sensor is attached to
  pub readonly backlog: Set<Reading> = Set(),  // collected, and not known to have reached the house
  pub readonly relay: Relay = Relay(),
  costs: Costs,
  rules: Rules,
  neighbors: Neighbors = Neighbors(),
  candidacy: Candidacy = Candidacy(),
  round: Round = 0,
  announced_charge: Energy,
  has_collected: Bool = false,
  stays_until: Round = 0,  // Only low charge starts a handover before this.
}
  claim @outbox.owner == @id

  // A collector can always afford the rest of its handover, even if no offer is answered.
  claim if @role is :collecting {
    @battery.remaining >= price_of_leaving(@costs, @rules.policy.offers, @backlog.size)
  }
  claim if @role is :resigning(plan) {
    @battery.remaining >= price_of_leaving(@costs, plan.size, @backlog.size)
  }
  claim if @role is :resigning(plan) { plan.size <= @rules.policy.offers }

  // A battery that once covered the reserve would cover it again when new, though a smaller may
  // not.
  claim if @role.is_on_duty() { @has_collected }
  claim if @has_collected {
    max(@battery.starting, @battery.spare)
      >= price_of_leaving(@costs, @rules.policy.offers, @backlog.size)
  }

  claim every pub method {
    @battery.starting == old @battery.starting and @battery.spare == old @battery.spare
  }
  claim every pub method except [change_battery] {
    @battery.remaining <= old @battery.remaining and @battery.used == old @battery.used
  }
  claim every pub method {
    @id == old @id and @costs == old @costs and @rules == old @rules
  }
  claim every pub method except [begin_round] { @outbox.taken == old @outbox.taken }

  // Nothing lets go of readings or of the job, apart from the methods that are named here.
  claim every pub method except [hear, hear_house] { @outbox.keeps_all_of(old @outbox) }
  claim every pub method except [hear, conclude] {
    if old @role.is_on_duty() { @role.is_on_duty() }
  }
  claim every pub method except [hear, hear_house, conclude] { @backlog.has_all(old @backlog) }

  // A sensor that can no longer make itself a collector stays that way, unless it's offered the job
  // or gets a new battery.
  claim every pub method except [hear, change_battery] {
    if (old self).is_retired() { @is_retired() }
  }

  // The receipts that a sensor has to pass on come only from the house, or from a beacon.
  claim every pub method except [hear, hear_house, beacon] {
    @relay.receipts == old @relay.receipts
  }

  // What the house has told a sensor stays with it, through changes of job and battery.
  claim every pub method except [hear_house] {
    identical(@relay.receipted_below, old @relay.receipted_below)
  }

  // Only `review` makes a plan, and only `offer` moves on through it.
  claim every pub method except [review, offer] {
    if @role is :resigning(_) { @role == old @role }
  }

  // What a sensor knows of its neighbors changes only as it hears them, or as a round begins.
  claim every pub method except [begin_round, hear] { identical(@neighbors, old @neighbors) }
  claim every pub method except [begin_round] {
    @announced_charge == old @announced_charge and @round == old @round
  }

pub fn Sensor.new(id: SensorId, charge: Energy, costs: Costs, rules: Rules) -> Sensor {
  Sensor {
    id,
    battery: Battery(charge, rules.season?.spare_charge),
    outbox: Outbox(id),
    costs,
    rules,
    announced_charge: charge,
  }
}

// Takes the round's reading. A sensor that can no longer afford one is flat.
pub fn Sensor.begin_round(edit self, round: Round) {
  require @role is not :resigning(_)  // A handover ends in the round that it began in.
  claim @battery.has_paid(
    old @battery,
    :sensing,
    @costs.sense * (@outbox.taken - old @outbox.taken),
  )
  claim if old @role is :member {
    if old @battery.remaining < @costs.sense {
      @role is :flat and @outbox.taken == old @outbox.taken
    } else {
      @role is :member and @outbox.taken == old @outbox.taken + 1
    }
  }

  // A collector may skip a round, so a reading's number doesn't tell when it was taken.
  claim if @outbox.taken == old @outbox.taken {
    @outbox.kept() == (old @outbox).kept()
  } else {
    @outbox.kept()
      == (old @outbox).kept()
        + [Reading { sensor: @id, number: old @outbox.taken, taken_in: round }]
  }

  claim if old @role is not :flat {
    @round == round
      and @announced_charge == old @battery.remaining
      and @neighbors.has_forgotten_silent(old @neighbors, round)
  }

  if @role is :flat { return }
  @round = round
  @announced_charge = @battery.remaining
  @neighbors.forget_silent(round)
  @outbox.wait_a_round(uploads_before_retry * @rules.upload_every)
  if @try_pay(:sensing, @costs.sense) {
    @outbox.add_reading(round)
  } else if @role is :member {
    @role = :flat
  }
}

// A member passes its readings to a collector, or says hello if it knows of none. A collector adds
// its own readings to its backlog.
pub fn Sensor.report(edit self) -> Whisper? {
  claim if old @role is :member {
    @collector == choose_collector((old @neighbors).statuses())?.id
  }

  claim if result?.body is some(:report(to, _)) { @collector == to }
  claim @battery.has_paid(old @battery, :whispering, price_of_whisper(@costs, result))
  claim if @rules.is_season() {
    @backlog.size <= old @backlog.size + 16
      and if result?.body is some(:report(_, readings)) { readings.size <= 16 }
  }

  if @role is :collecting {
    readings = @outbox.unpassed(@count_to_pass())
    if @collect(readings) is some(held) { @outbox.note_held(held) }
  }

  if @role is not :member { return none }
  @collector = @neighbors.best_collector()
  collector = @collector else return @say(:hello)
  @candidacy.settle()

  // After a long time alone, there may be more readings than the battery can send.
  var count = @count_to_pass()
  while count > 0 and @costs.to_whisper(count) > @battery.remaining { count /= 2 }
  @say(:report(collector, @outbox.unpassed(count)))
}

pub fn Sensor.upload(edit self) -> Upload? {
  claim @battery.has_paid(old @battery, :uploading, price_of_upload(@costs, result))

  // A collector uploads whenever that's due and it can pay without its reserve, and only then.
  spec readings = old @backlog.size
  spec above_reserve =
    old @battery.remaining - price_of_leaving(old @costs, old @rules.policy.offers, readings)
  claim (result is not none)
    == (old @role is :collecting
      and @round % @rules.upload_every == 0
      and above_reserve >= @costs.upload + @costs.upload_per_reading * readings)

  // The house's answer clears the backlog, so none of it may be left out.
  claim if result is some(upload) {
    upload.readings == @backlog.keys() and not upload.has_no_successor
  }

  if @role is not :collecting or @round % @rules.upload_every != 0 { return none }
  if not @try_pay(:uploading, @costs.to_upload(@backlog.size)) { return none }
  Upload { readings: @backlog.keys() }
}

// Takes the house's answer to the upload just made, which shows that the whole backlog arrived. If
// that was a report of no successor, there's no beacon to pass the receipts on in.
pub fn Sensor.hear_house(edit self, receipts: [Receipt]) {
  claim @battery == old @battery
  claim only_receipted_are_gone(old @outbox, @outbox, receipts)

  // In a season it remembers each of these receipts. It forgets none, and makes none up.
  claim if @rules.is_season() {
    every receipt in receipts { @relay.remembers(receipt.sensor, receipt.below) }
  }

  claim every sensor, below in old @relay.receipted_below { @relay.remembers(sensor, below) }
  claim every sensor, below in @relay.receipted_below {
    (old @relay.receipted_below).get(sensor) == below or receipts.has(Receipt { sensor, below })
  }

  note_receipts(edit @outbox, receipts)
  if @rules.is_season() { @relay.remember(receipts) }
  if @role is not :collecting { return }
  @backlog.clear()
  @relay.pass_on(receipts, @id)
}

// A collector shows that it's there, acknowledges reports and passes on the house's receipts.
pub fn Sensor.beacon(edit self) -> Whisper? {
  claim @battery.has_paid(old @battery, :whispering, price_of_whisper(@costs, result))

  if @role is not :collecting { return none }
  @say(@relay.take_beacon())
}

// A sensor that's still searching may make itself a collector, and says so with a beacon. This
// comes after the others' beacons, so that one who missed a handover can first hear from the
// successor.
pub fn Sensor.stand(edit self) -> Whisper? {
  spec said = (old self).status()
  spec should_stand = (old @candidacy).verdict(said, (old @neighbors).statuses()) is :stands
  claim if @role != old @role { old @role is :member and should_stand }

  // Poorer neighbors wait for a sensor that says it's searching, so it mustn't then hold back.
  claim if old @role is :member and said.standing is :searching and should_stand {
    @role is :collecting
  }

  claim @battery.has_paid(old @battery, :whispering, price_of_whisper(@costs, result))

  if @role is not :member or @standing() is not :searching { return none }
  if not @candidacy.decide(@status(), @neighbors.statuses()) { return none }

  // By staying for the next round, it gets its own readings into the backlog.
  if @candidacy.is_wary { @stays_until = max(@stays_until, @round + 1) }
  @become_collector()
  @say(:beacon([], []))
}

// Returns the answer to send in the next slot, if the whisper calls for one.
pub fn Sensor.hear(edit self, whisper: Whisper) -> Whisper? {
  claim if whisper.body is :beacon(_, receipts) {
    only_receipted_are_gone(old @outbox, @outbox, receipts)
  } else {
    @outbox.kept() == (old @outbox).kept()
  }

  // It passes on no receipt that it wasn't given.
  claim every receipt in @relay.receipts {
    (old @relay.receipts).has(receipt)
      or whisper.body.receipts().has(receipt)
      or @relay.receipted_below.get(receipt.sensor) == receipt.below
  }

  // It takes no reading from a report if the house has given it a receipt for that reading.
  claim if whisper.body is :report(_, _) {
    every reading in @backlog {
      (old @backlog).has(reading) or not @relay.remembers(reading.sensor, reading.number + 1)
    }
  }

  // A collector lets go of the job and the backlog only when its offer is accepted.
  claim if old @role.is_on_duty() and whisper.body != :accept(@id) {
    @role.is_on_duty() and @backlog.has_all(old @backlog)
  }

  // A sensor answers only when it has taken on the job and all of the backlog that was offered.
  claim if result is not none {
    @role is :collecting
      and whisper.body is :offer(to, backlog)
      and to == @id
      and every reading in backlog { @backlog.has(reading) }
  }

  claim if result is some(answer) {
    answer.body == :accept(whisper.from.id) and answer.from.id == @id
  }

  claim if old @role is :collecting { @role is :collecting }
  claim if (old self).is_retired() and whisper.body is not :offer(_, _) { @is_retired() }
  claim if whisper.body is :accept(_) or old @role is :resigning(_) {
    (@role == old @role and identical(@backlog, old @backlog))
      or (old @role is :resigning(_) and whisper.body == :accept(@id) and @role is :member)
  }

  // A member that can pay to listen, or a collector that can without its reserve, notes the
  // speaker.
  spec reserve = price_of_leaving(old @costs, old @rules.policy.offers, old @backlog.size)
  spec above_reserve = old @battery.remaining - if old @role is :collecting { reserve } else { 0 }
  spec can_listen = old @role is :member | :collecting and above_reserve >= old @costs.listen
  claim if can_listen {
    @neighbors.has_noted(old @neighbors, whisper.from, @round)
  } else {
    @neighbors.has_noted(old @neighbors, whisper.from, @round) or identical(self, old self)
  }

  spec listening = if can_listen { old @costs.listen } else { 0 }
  claim @battery.has_paid_to_talk(old @battery, price_of_whisper(@costs, result), listening)

  if @role is :resigning(_) {
    @hear_answer(whisper)
    return none
  }

  if @role is :flat or not @try_pay(:listening, @costs.listen) { return none }
  @neighbors.note(whisper.from, @round)
  @candidacy.hear(whisper, @id, @collector)
  match whisper.body {
    :hello | :accept(_) => {}
    :report(to, readings) => if to == @id and @role is :collecting { @take_report(readings) }
    :beacon(all_held, receipts) => @hear_beacon(all_held, receipts)
    :offer(to, backlog) => if to == @id { return @consider_offer(whisper.from.id, backlog) }
  }

  none
}

// True if it's a collector, or could make itself one. It may be attached for now.
pub fn Sensor.could_collect(self) -> Bool {
  claim result == not @is_retired()

  @role.is_on_duty() or (@is_fit() and @candidacy.may_stand(@rules.policy))
}

fn Sensor.take_report(edit self, readings: [Reading]) {
  proved require @role is :collecting

  @relay.repeat_missed_receipt(readings)
  if @collect(readings) is some(held) { @relay.acknowledge(held) }
}

fn Sensor.hear_beacon(edit self, all_held: [Held], receipts: [Receipt]) {
  for held in all_held { @outbox.note_held(held) }
  note_receipts(edit @outbox, receipts)
  @relay.pass_on_owed(receipts)
}

fn note_receipts(edit outbox: Outbox, receipts: [Receipt]) {
  claim outbox.owner == old outbox.owner and only_receipted_are_gone(old outbox, outbox, receipts)

  for receipt in receipts { outbox.note_receipt(receipt) }
}

fn Sensor.count_to_pass(self) -> Size {
  waiting = @outbox.unpassed_count()
  if @rules.is_season() { min(waiting, readings_per_round_in_season) } else { waiting }
}

// Adds one sensor's readings to the backlog, for as long as the reserve can grow to cover them. It
// leaves out those that it knows the house to have.
fn Sensor.collect(edit self, readings: [Reading]) -> Held? {
  proved require @role is :collecting

  var held: Held? = none
  for reading in readings {
    if @relay.receipt_covering(reading) is not none { continue }
    if @battery.remaining < @reserve_for(@backlog.size + 1) and not @backlog.has(reading) { break }
    @backlog.add(reading)
    held = Held { sensor: reading.sensor, below: reading.number + 1 }
  }

  held
}

fn Sensor.become_collector(edit self) {
  proved require @battery.remaining >= price_of_leaving(@costs, @rules.policy.offers, @backlog.size)

  @role = :collecting
  @collector = none
  @has_collected = true
  @candidacy.settle()
}

// Returns the charge that a collector must keep back to leave the job with a backlog of this size.
fn Sensor.reserve_for(self, readings: Size) -> Energy {
  @costs.to_hand_over(@rules.policy.offers, readings)
}

// A sensor is fit to collect if it could serve through an upload and still have its reserve.
fn Sensor.is_fit_for(self, readings: Size) -> Bool {
  @battery.remaining >= @reserve_for(readings) + @costs.to_serve(readings)
}

fn Sensor.is_fit(self) -> Bool { @is_fit_for(@backlog.size) }

// Pays for a job, unless that would take more than the battery has, or touch a collector's reserve.
fn Sensor.try_pay(edit self, purpose: Purpose, amount: Energy) -> Bool {
  proved require @role is not :resigning(_)  // Then the reserve is being spent, by plan.

  reserve = if @role is :collecting { @reserve_for(@backlog.size) } else { 0 }
  if amount > @battery.remaining - reserve { return false }
  @battery.spend(purpose, amount)
  true
}

fn Sensor.say(edit self, take body: Body) -> Whisper? {
  proved require @role is not :resigning(_)
  claim if result is some(whisper) { whisper.from == @status() }

  if not @try_pay(:whispering, @costs.to_whisper(body.item_count())) { return none }
  Whisper { from: @status(), body }
}

fn Sensor.status(self) -> Status {
  claim result.id == @id and result.charge == @announced_charge and result.is_fit == @could_serve()
  claim (result.standing is :collecting) == (@role is :collecting)
  claim (result.standing is :resigning) == (@role is :resigning(_))

  Status { id: @id, charge: @announced_charge, standing: @standing(), is_fit: @is_fit() }
}

fn Sensor.standing(self) -> Standing {
  if @role is :collecting { return :collecting }
  if @role is :resigning(_) { return :resigning }
  if @collector is some(id) { return :attached(id) }
  if @candidacy.may_stand(@rules.policy) { :searching } else { :stranded }
}
