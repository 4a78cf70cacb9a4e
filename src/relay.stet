// What a sensor passes on to others in its next beacon, and what it remembers in order to do that.
import ./messages { Body }
import ./readings { Held, Reading, Receipt, SensorId }

// The sensor handed over another's readings, from this number on, and owes it their receipt.
data Debt { first_reading: Size }

pub type Relay {
  held: List<Held> = [],
  pub readonly receipts: List<Receipt> = [],
  debts: Map<SensorId, Debt> = Map(),
  // For each owner of readings, where the newest receipt that's remembered from the house ends.
  pub readonly receipted_below: Map<SensorId, Size> = Map(),
}

pub fn Relay.new() -> Relay { Relay {} }

// True if it remembers a receipt from the house for all of this sensor's readings below `below`.
pub spec fn Relay.remembers(self, sensor: SensorId, below: Int) -> Bool {
  @receipted_below.get(sensor) is some(known) and below <= known
}

// Returns all that's waiting to be passed on, which is said just once.
pub fn Relay.take_beacon(edit self) -> Body {
  :beacon(replace(edit @held, []), replace(edit @receipts, []))
}

pub fn Relay.acknowledge(edit self, held: Held) { @held.push(held) }

// Call this with the house's answer to an upload.
pub fn Relay.pass_on(edit self, receipts: [Receipt], me: SensorId) {
  @receipts += receipts.filter(receipt => receipt.sensor != me)
}

// A successor may be out of range of the readings' owners, so the receipts for a backlog go back
// the way that it came.
pub fn Relay.owe_receipts_for(edit self, handed_over: Set<Reading>, me: SensorId) {
  for reading in handed_over {
    if reading.sensor != me {
      _ = @debts.get_or_insert(reading.sensor, Debt { first_reading: reading.number })
    }
  }
}

// Call this with the receipts in another's beacon. One from before the handover isn't the one
// that's owed, and mustn't settle the debt.
pub fn Relay.pass_on_owed(edit self, receipts: [Receipt]) {
  for receipt in receipts {
    if @debts.get(receipt.sensor) is some(debt) and debt.first_reading < receipt.below {
      _ = @debts.swap_remove(receipt.sensor)
      @receipts.push(receipt)
    }
  }
}

// Only receipts that come straight from the house are remembered, and only in a season.
pub fn Relay.remember(edit self, receipts: [Receipt]) {
  for receipt in receipts {
    edit below = @receipted_below.get_or_insert(receipt.sensor, receipt.below)
    below = max(below, receipt.below)
  }
}

// Returns the receipt that it remembers, if that covers this reading.
pub fn Relay.receipt_covering(self, reading: Reading) -> Receipt? {
  below = try @receipted_below.get(reading.sensor)
  if reading.number < below { Receipt { sensor: reading.sensor, below } } else { none }
}

// A member that missed a receipt would spend each of its collector's batteries on the same
// readings, so it's given that receipt again. A report begins with its oldest reading.
pub fn Relay.repeat_missed_receipt(edit self, report: [Reading]) {
  if report.first() is some(oldest) and @receipt_covering(oldest) is some(receipt) {
    @receipts.push(receipt)
  }
}
