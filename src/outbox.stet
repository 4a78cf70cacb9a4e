// The readings that a sensor has taken and has no receipt for.
import ./readings { Held, Reading, Receipt, Round, SensorId }

pub type Outbox {
  pub readonly owner: SensorId,
  pub readonly taken: Size = 0,
  pub readonly receipted: Size = 0,  // Receipts have covered the numbers below this one.
  pub readonly kept: List<Reading> = [],
  passed: Size = 0,  // A collector has the numbers below this one, or had them.
  rounds_waited: Int = 0,
}
  claim @receipted <= @passed <= @taken

  // Every reading that no receipt has covered is still here, in order.
  claim @kept.size == @taken - @receipted
  claim every at, reading in @kept {
    reading.sensor == @owner and reading.number == @receipted + at
  }

pub fn Outbox.new(owner: SensorId) -> Outbox {
  claim result.owner == owner and result.taken == 0

  Outbox { owner }
}

pub fn Outbox.add_reading(edit self, round: Round) {
  claim @kept == old @kept + [Reading { sensor: @owner, number: old @taken, taken_in: round }]

  @kept.push(Reading { sensor: @owner, number: @taken, taken_in: round })
  @taken += 1
}

// Returns the readings that should go to a collector next, oldest first.
pub fn Outbox.unpassed(self) -> [Reading] { @kept[@passed - @receipted..] }

pub fn Outbox.note_held(edit self, held: Held) {
  if held.sensor == @owner and @passed < held.below <= @taken { @passed = held.below }
}

pub fn Outbox.note_receipt(edit self, receipt: Receipt) {
  spec is_news = receipt.sensor == old @owner and old @receipted < receipt.below <= old @taken
  claim @receipted == if is_news { receipt.below } else { old @receipted }
  claim @kept == (old @kept)[@receipted - old @receipted..]

  if receipt.sensor != @owner or not (@receipted < receipt.below <= @taken) { return }
  @kept.remove_range(0, receipt.below - @receipted)
  @receipted = receipt.below
  @passed = max(@passed, receipt.below)
  @rounds_waited = 0
}

// Counts a round. If passed readings go `patience` rounds with no receipt, their collector may have
// died with them, so they're all passed again.
pub fn Outbox.wait_a_round(edit self, patience: Int) {
  if @passed == @receipted { return }
  @rounds_waited += 1
  if @rounds_waited >= patience {
    @passed = @receipted
    @rounds_waited = 0
  }
}
