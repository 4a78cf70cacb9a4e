// A season, in which the gardener visits to change batteries, and the gaps that it leaves in each
// sensor's readings.
import ./greenhouse { Percent, RoundNumber }
import ./readings { Round }

pub type SpareCharge = Int where 1 <= it <= 1_000_000_000_000

pub data Season {
  rounds: RoundNumber,
  visit_every: RoundNumber,
  change_below: Percent,  // of what the battery held when it went in
  // If it's none, each sensor's spares have its starting charge.
  spare_charge: SpareCharge? = none,
}

pub fn Season.has_visit_after(self, round: Round) -> Bool {
  round % @visit_every == 0 and round != @rounds
}

pub type Gaps {
  pub readonly missed: Int = 0,  // rounds in which the sensor took no reading
  pub readonly longest_silence: Int = 0,
  silence: Int = 0,  // rounds since a new reading of its last reached the house
  delivered: Int = 0,
}

pub fn Gaps.new() -> Gaps { Gaps {} }

// Call this after each round, with how many of the sensor's readings have been taken and delivered.
pub fn Gaps.note(edit self, round: Round, taken: Size, delivered: Int) {
  @missed = round - taken
  @silence = if delivered > @delivered { 0 } else { @silence + 1 }
  @longest_silence = max(@longest_silence, @silence)
  @delivered = delivered
}

test "the longest silence may be at the start, in the middle or at the end" {
  (totals, longest) = each(
    ([0, 0, 0, 4, 4, 6], 3),
    ([1, 1, 1, 1, 2, 2], 3),
    ([0, 2, 2, 2, 2, 2], 4),
    ([1, 2, 3, 4, 5, 6], 0),
  )
  var gaps = Gaps()
  for at, delivered in totals { gaps.note(at + 1, at + 1, delivered) }
  expect (gaps.longest_silence, gaps.missed) == (longest, 0)
}
