// A sensor's battery, with an account of where its energy went, and that of the ones before it.

// An amount of energy, in microjoules.
pub type Energy = Int where it >= 0

// An amount over all of a sensor's batteries. Ten million of the largest wouldn't fit in an Int.
pub type Total = i128

pub type Purpose = sensing | whispering | listening | uploading

// The batteries that have been taken out of a sensor.
pub data Used {
  count: Int = 0,
  thrown_away: Total = 0,
  sensing: Total = 0,
  whispering: Total = 0,
  listening: Total = 0,
  uploading: Total = 0,
}

pub type Battery {
  pub readonly starting: Energy,  // in the sensor's first battery
  pub readonly spare: Energy,     // in each later one
  pub readonly remaining: Energy,
  sensing: Energy = 0,
  whispering: Energy = 0,
  listening: Energy = 0,
  uploading: Energy = 0,
  pub readonly used: Used = Used {},
}
  claim @sensing + @whispering + @listening + @uploading + @remaining
    == if @used.count == 0 { @starting } else { @spare }
  claim @used.count >= 0
  claim @used.sensing + @used.whispering + @used.listening + @used.uploading + @used.thrown_away
    == if @used.count == 0 { 0 } else { @starting + (@used.count - 1) * @spare }

// Unless a size is given for the spares, they're like the first battery.
pub fn Battery.new(charge: Energy, spare: Energy? = none) -> Battery {
  claim result.starting == charge and result.remaining == charge and result.used == Used {}
  claim result.spare == (spare else charge)

  Battery { starting: charge, spare: spare else charge, remaining: charge }
}

// Returns what the present battery held when it went in.
pub fn Battery.when_new(self) -> Energy {
  if @used.count == 0 { @starting } else { @spare }
}

// This is for the present battery alone.
pub fn Battery.spent_on(self, purpose: Purpose) -> Energy {
  match purpose {
    :sensing => @sensing
    :whispering => @whispering
    :listening => @listening
    :uploading => @uploading
  }
}

// True if this amount has been spent on this purpose since `before`, and nothing on any other.
pub spec fn Battery.has_paid(self, before: Battery, purpose: Purpose, amount: Int) -> Bool {
  @spent_on(purpose) == before.spent_on(purpose) + amount
    and @remaining == before.remaining - amount
    and every other: Purpose {
      other == purpose or @spent_on(other) == before.spent_on(other)
    }
}

// The same, for a job that's partly whispering and partly listening.
pub spec fn Battery.has_paid_to_talk(
  self,
  before: Battery,
  whispering: Int,
  listening: Int,
) -> Bool {
  @whispering == before.whispering + whispering
    and @listening == before.listening + listening
    and @remaining == before.remaining - whispering - listening
    and @sensing == before.sensing
}

// A total is for this battery and all those before it.
pub fn Battery.total_spent_on(self, purpose: Purpose) -> Total {
  earlier = match purpose {
    :sensing => @used.sensing
    :whispering => @used.whispering
    :listening => @used.listening
    :uploading => @used.uploading
  }

  earlier + @spent_on(purpose)
}

pub fn Battery.total_spent(self) -> Total {
  claim result + @remaining + @used.thrown_away == @starting + @used.count * @spare

  @total_spent_on(:sensing)
    + @total_spent_on(:whispering)
    + @total_spent_on(:listening)
    + @total_spent_on(:uploading)
}

// Returns the charge that came in new batteries.
pub fn Battery.added(self) -> Total {
  claim result == @used.count * @spare

  Total(@used.count) * @spare
}

pub fn Battery.spend(edit self, purpose: Purpose, amount: Energy) {
  proved require amount <= @remaining
  claim @remaining == old @remaining - amount and @starting == old @starting
  claim @spent_on(purpose) == (old self).spent_on(purpose) + amount

  @remaining -= amount
  match purpose {
    :sensing => @sensing += amount
    :whispering => @whispering += amount
    :listening => @listening += amount
    :uploading => @uploading += amount
  }
}

// True if this is a full spare in place of `before`, whose charge was thrown away.
pub spec fn Battery.has_replaced(self, before: Battery) -> Bool {
  @starting == before.starting
    and @spare == before.spare
    and @remaining == before.spare
    and @used.count == before.used.count + 1
    and @used.thrown_away == before.used.thrown_away + before.remaining
    and @used.sensing == before.used.sensing + before.sensing
    and @used.whispering == before.used.whispering + before.whispering
    and @used.listening == before.used.listening + before.listening
    and @used.uploading == before.used.uploading + before.uploading
}

pub fn Battery.change(edit self) {
  claim @has_replaced(old self)

  used = Used {
    count: @used.count + 1,
    thrown_away: @used.thrown_away + @remaining,
    sensing: @total_spent_on(:sensing),
    whispering: @total_spent_on(:whispering),
    listening: @total_spent_on(:listening),
    uploading: @total_spent_on(:uploading),
  }

  self = Battery { starting: @starting, spare: @spare, remaining: @spare, used }
}

test "each expense is booked to its purpose, down to the last microjoule" {
  var battery = Battery(100)
  battery.spend(:sensing, 10)
  battery.spend(:whispering, 20)
  battery.spend(:listening, 30)
  expect (battery.total_spent(), battery.remaining) == (60, 40)

  battery.spend(:uploading, 40)
  expect Purpose.all.map(purpose => battery.spent_on(purpose)) == [10, 20, 30, 40]
  expect battery.remaining == 0
}

test "a change throws away what's left, and the totals cover every battery" {
  var battery = Battery(100)
  for _ in 0..2 {
    for at, purpose in Purpose.all { battery.spend(purpose, at + 1) }
    battery.change()
  }

  battery.spend(:sensing, 5)
  expect Purpose.all.map(purpose => battery.total_spent_on(purpose)) == [7, 4, 6, 8]
  expect (battery.total_spent(), battery.remaining, battery.used.thrown_away) == (25, 95, 180)
  expect (battery.starting, battery.used.count, battery.added()) == (100, 2, 200)
}

test "every battery but the first is a spare, which may be smaller or larger" {
  (charge, spare) = each((100, 30), (100, 500), (0, 30))
  var battery = Battery(charge, spare)
  expect (battery.when_new(), battery.remaining, battery.added()) == (charge, charge, 0)

  for _ in 0..2 {
    battery.change()
    battery.spend(:sensing, 10)
    expect (battery.when_new(), battery.remaining) == (spare, spare - 10)
  }

  expect (battery.total_spent(), battery.used.thrown_away) == (20, charge + spare - 10)
  expect (battery.starting, battery.added()) == (charge, 2 * spare)
}

test "the totals may be too large for an Int" {
  var battery = Battery(1 << 62)
  for _ in 0..4 {
    battery.spend(:uploading, 1 << 61)
    battery.change()
  }

  expect "{battery.total_spent()} {battery.used.thrown_away} {battery.added()}"
    == "9223372036854775808 9223372036854775808 18446744073709551616"
}
