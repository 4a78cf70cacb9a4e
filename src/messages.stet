// What the sensors say on the air.
import ./battery { Energy }
import ./readings { Held, Reading, Receipt, SensorId }

pub type Standing =
  | searching  // It has no collector, and may become one.
  | stranded   // It has no collector, and may not become one, as the collectors are fixed.
  | attached(SensorId)
  | collecting
  | resigning

// What a sensor says about itself at the head of every whisper.
pub data Status {
  id: SensorId,
  // This is the charge at the start of the round. If a sensor compared its current charge with what
  // a neighbor said a moment ago, each could think that the other had more, and wait for it.
  charge: Energy,
  standing: Standing,
  is_fit: Bool,  // It has enough charge to be a collector.
}

// A cheap broadcast, which every sensor in range may hear.
pub data Whisper { from: Status, body: Body }

pub type Body =
  | hello  // from a sensor with no collector
  | report(to: SensorId, readings: List<Reading>)  // from a member to its collector
  | beacon(held: List<Held>, receipts: List<Receipt>)  // from a collector to its members
  | offer(to: SensorId, backlog: List<Reading>)  // from a collector to its chosen successor
  | accept(to: SensorId)  // from that successor, which now has the job and the backlog

// Returns how many readings, acknowledgments and receipts a whisper carries.
pub fn Body.item_count(self) -> Size {
  match self {
    :hello | :accept(_) => 0
    :report(_, readings) | :offer(_, readings) => readings.size
    :beacon(held, receipts) => held.size + receipts.size
  }
}

// Returns the receipts that a whisper passes on.
pub spec fn Body.receipts(self) -> [Receipt] {
  if self is :beacon(_, receipts) { receipts } else { [] }
}

// A costly message to the house.
pub data Upload { readings: List<Reading>, has_no_successor: Bool = false }
