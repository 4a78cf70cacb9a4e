// The readings that a sensor has taken and has no receipt for.
import ./readings { Held, Reading, Receipt, Round, SensorId }

// Readings with numbers from `first` up to `below`, which were taken in consecutive rounds.
data Stretch { first: Size, below: Size, first_round: Round }

fn Stretch.round_of(self, number: Size) -> Round { @first_round + (number - @first) }

// A sensor may go unheard for millions of rounds, so its readings are stored as stretches. Only a
// skipped round begins another. In a season that can happen between any two visits, so nothing here
// goes through them all.
pub type Outbox {
  pub readonly owner: SensorId,
  pub readonly taken: Size = 0,
  pub readonly receipted: Size = 0,  // Receipts have covered the numbers below this one.
  stretches: Deque<Stretch> = Deque(),
  passed: Size = 0,  // A collector has the numbers below this one, or had them.
  rounds_waited: Int = 0,
}
  claim @receipted <= @passed <= @taken

  // Every reading that no receipt has covered is still here, in just one stretch.
  claim every number in @receipted..@taken {
    any stretch in @stretches { stretch.first <= number < stretch.below }
  }
  claim every at, stretch in @stretches {
    stretch.first < stretch.below <= @taken
      and every earlier in 0..at { @stretches[earlier].below <= stretch.first }
  }

  // Working out a reading's round never overflows.
  claim every stretch in @stretches {
    stretch.first_round + (stretch.below - 1 - stretch.first) <= Int.max_value()
  }

// The readings that the stretches stand for, in order.
pub spec fn Outbox.kept(self) -> [Reading] {
  claim result.size == @taken - @receipted
  claim every at, reading in result {
    reading.sensor == @owner and reading.number == @receipted + at
  }

  range_list(@receipted, @taken).map(number => {
    stretch = @stretch_holding(number)
    Reading { sensor: @owner, number, taken_in: stretch.first_round + number - stretch.first }
  })
}

spec fn Outbox.stretch_holding(self, number: Int) -> Stretch {
  require @receipted <= number < @taken
  claim @stretches.has(result) and result.first <= number < result.below
  claim every stretch in @stretches {
    if stretch.first <= number < stretch.below { stretch == result }
  }

  @stretches.into_list().filter(stretch => stretch.first <= number < stretch.below)[0]
}

// True if this has each reading that `before` had, just as it was.
pub spec fn Outbox.keeps_all_of(self, before: Outbox) -> Bool {
  @kept().size >= before.kept().size and @kept()[..before.kept().size] == before.kept()
}

pub fn Outbox.new(owner: SensorId) -> Outbox {
  claim result.owner == owner and result.taken == 0

  Outbox { owner }
}

pub fn Outbox.add_reading(edit self, round: Round) {
  claim @kept()
    == (old self).kept() + [Reading { sensor: @owner, number: old @taken, taken_in: round }]

  if edit @stretches.last() is some(last)
      and last.below == @taken
      and last.round_of(@taken) == round {
    last.below += 1
  } else {
    @stretches.push_back(Stretch { first: @taken, below: @taken + 1, first_round: round })
  }

  @taken += 1

  // Only a stretch's end has moved, so the earlier readings keep their rounds.
  prove every number in @receipted..old @taken {
    @stretch_holding(number).first == (old self).stretch_holding(number).first
      and @stretch_holding(number).first_round == (old self).stretch_holding(number).first_round
  }
}

// Returns `count` of the kept readings, beginning with the number `first`.
pub fn Outbox.readings(self, first: Size, count: Size) -> List<Reading> {
  require @receipted <= first and first + count <= @taken
  claim result == @kept()[first - @receipted..][..count]

  var readings = List<Reading>()
  readings.reserve(count)
  while readings.size < count {
    next = first + readings.size
    stretch = @stretch_with(next)
    for number in next..min(stretch.below, first + count) {
      invariant readings.size == number - first
        and every at, reading in readings { reading == @kept()[first - @receipted + at] }

      readings.push(Reading { sensor: @owner, number, taken_in: stretch.round_of(number) })
    }
  }

  readings
}

fn Outbox.stretch_with(self, number: Size) -> Stretch {
  require @receipted <= number < @taken
  claim never panics
  claim @stretches.has(result) and result.first <= number < result.below
  claim result == @stretch_holding(number)

  @stretches[@stretches.size.partition_point(at => @stretches[at].below <= number)]
}

pub fn Outbox.unpassed_count(self) -> Size { @taken - @passed }

// Returns the first `count` of the readings that should go to a collector next, oldest first.
pub fn Outbox.unpassed(self, count: Size) -> List<Reading> { @readings(@passed, count) }

pub fn Outbox.note_held(edit self, held: Held) {
  if held.sensor == @owner and @passed < held.below <= @taken { @passed = held.below }
}

pub fn Outbox.note_receipt(edit self, receipt: Receipt) {
  spec is_news = receipt.sensor == old @owner and old @receipted < receipt.below <= old @taken
  claim @receipted == if is_news { receipt.below } else { old @receipted }
  claim @kept() == (old self).kept()[@receipted - old @receipted..]

  if receipt.sensor != @owner or not (@receipted < receipt.below <= @taken) { return }
  while @stretches.first() is some(oldest) and oldest.below <= receipt.below {
    invariant @stretches.size <= (old @stretches).size and every at, stretch in @stretches {
      stretch == (old @stretches)[at + (old @stretches).size - @stretches.size]
    }

    @stretches.pop_front()
  }

  @receipted = receipt.below
  @passed = max(@passed, receipt.below)
  @rounds_waited = 0
}

// Counts a round. If passed readings go `patience` rounds with no receipt, their collector may have
// died with them, so they're all passed again.
pub fn Outbox.wait_a_round(edit self, patience: Int) {
  if @passed == @receipted { return }
  @rounds_waited += 1
  if @rounds_waited >= patience {
    @passed = @receipted
    @rounds_waited = 0
  }
}
