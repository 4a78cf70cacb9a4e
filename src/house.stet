// The house, which runs on mains power, takes in readings and gives receipts for them.
import ./readings { Reading, Receipt, Round, SensorId }

// Which of one sensor's readings have arrived. They may come in any order, and more than once.
pub type Arrivals { pub readonly complete_below: Size = 0, after_gap: Set<Size> = Set() }
  // No reading is in both parts, so a receipt goes right up to the first that's missing.
  claim every number in @after_gap { number > @complete_below }

spec fn Arrivals.count(self) -> Int { @complete_below + @after_gap.size }

pub fn Arrivals.has(self, number: Size) -> Bool {
  number < @complete_below or @after_gap.has(number)
}

// Returns true if this is the first time that the reading has arrived.
fn Arrivals.add(edit self, number: Size) -> Bool {
  claim result == not (old self).has(number)
  claim every other: Size { @has(other) == ((old self).has(other) or other == number) }
  claim @complete_below >= old @complete_below
  claim @count() == (old self).count() + if result { 1 } else { 0 }

  if @has(number) { return false }
  @after_gap.add(number)
  while @after_gap.swap_remove(@complete_below) {
    invariant every other: Size {
      (other < @complete_below or @after_gap.has(other))
        == ((old self).has(other) or other == number)
    }

    @complete_below += 1
  }

  true
}

// What the house has heard of one sensor.
pub type Record {
  pub readonly arrivals: Arrivals = Arrivals {},
  pub readonly delivered: Int = 0,
  pub readonly total_delay: Int = 0,    // in rounds, from taking each reading to its first arrival
  pub readonly heard_until: Round = 0,  // when the newest reading here was taken
}
  claim @delivered == @arrivals.count()

pub type House { pub readonly records: List<Record> }

pub spec fn House.has(self, sensor: Int, number: Size) -> Bool {
  0 <= sensor < @records.size and @records[sensor].arrivals.has(number)
}

// True if all of a sensor's readings with numbers below `below` have arrived.
pub spec fn House.has_all_below(self, sensor: Int, below: Int) -> Bool {
  0 <= sensor < @records.size and below <= @records[sensor].arrivals.complete_below
}

pub spec fn House.backs(self, receipts: [Receipt]) -> Bool {
  every receipt in receipts { @has_all_below(receipt.sensor, receipt.below) }
}

// True if each receipt that the house could give earlier is still good.
pub spec fn House.honors_receipts_of(self, earlier: House) -> Bool {
  every sensor, record in earlier.records { @has_all_below(sensor, record.arrivals.complete_below) }
}

pub fn House.new(sensor_count: Size) -> House {
  claim result.records.size == sensor_count
  claim every sensor in 0..sensor_count {
    every number: Size { not result.has(sensor, number) }
  }

  House { records: List.filled(sensor_count, Record {}) }
}

pub fn House.take_in(edit self, reading: Reading, round: Round) {
  require reading.sensor < @records.size
  claim @records.size == old @records.size
  claim every sensor in 0..@records.size {
    every number: Size {
      @has(sensor, number)
        == ((old self).has(sensor, number)
          or (sensor == reading.sensor and number == reading.number))
    }
  }

  claim @honors_receipts_of(old self)

  // A repeat isn't counted again.
  claim @records[reading.sensor].delivered
    == (old @records)[reading.sensor].delivered
      + if (old self).has(reading.sensor, reading.number) { 0 } else { 1 }

  edit record = @records[reading.sensor]
  if not record.arrivals.add(reading.number) { return }
  record.delivered += 1
  record.total_delay += round - reading.taken_in
  record.heard_until = max(record.heard_until, reading.taken_in)
}

pub fn House.receipt_for(self, sensor: SensorId) -> Receipt {
  require sensor < @records.size
  claim result.sensor == sensor and @has_all_below(sensor, result.below)
  claim every number in 0..result.below { @has(sensor, number) }
  claim not @has(sensor, result.below)

  Receipt { sensor, below: @records[sensor].arrivals.complete_below }
}

// Returns the answer to an upload, which is a receipt for each sensor that had a reading in it.
pub fn House.receipts_for(self, upload: [Reading]) -> List<Receipt> {
  claim @backs(result)
  claim every receipt in result {
    every number in 0..receipt.below { @has(receipt.sensor, number) }
  }

  Set.of(upload.map(reading => reading.sensor)).map(sensor => @receipt_for(sensor))
}
