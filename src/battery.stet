// A battery, with an account of where its energy went.

// An amount of energy, in microjoules.
pub type Energy = Int where it >= 0

pub type Purpose = sensing | whispering | listening | uploading

pub type Battery {
  pub readonly starting: Energy,
  pub readonly remaining: Energy,
  sensing: Energy = 0,
  whispering: Energy = 0,
  listening: Energy = 0,
  uploading: Energy = 0,
}
  claim @sensing + @whispering + @listening + @uploading + @remaining == @starting

pub fn Battery.new(charge: Energy) -> Battery {
  claim result.starting == charge and result.remaining == charge

  Battery { starting: charge, remaining: charge }
}

pub fn Battery.spent_on(self, purpose: Purpose) -> Energy {
  match purpose {
    :sensing => @sensing
    :whispering => @whispering
    :listening => @listening
    :uploading => @uploading
  }
}

// True if this amount has been spent on this purpose since `before`, and nothing on any other.
pub spec fn Battery.has_paid(self, before: Battery, purpose: Purpose, amount: Int) -> Bool {
  @spent_on(purpose) == before.spent_on(purpose) + amount
    and @remaining == before.remaining - amount
    and every other: Purpose {
      other == purpose or @spent_on(other) == before.spent_on(other)
    }
}

// The same, for a job that's partly whispering and partly listening.
pub spec fn Battery.has_paid_to_talk(
  self,
  before: Battery,
  whispering: Int,
  listening: Int,
) -> Bool {
  @whispering == before.whispering + whispering
    and @listening == before.listening + listening
    and @remaining == before.remaining - whispering - listening
    and @sensing == before.sensing
}

pub fn Battery.spent(self) -> Energy {
  claim result + @remaining == @starting

  @sensing + @whispering + @listening + @uploading
}

pub fn Battery.spend(edit self, purpose: Purpose, amount: Energy) {
  proved require amount <= @remaining
  claim @remaining == old @remaining - amount and @starting == old @starting
  claim @spent_on(purpose) == (old self).spent_on(purpose) + amount

  @remaining -= amount
  match purpose {
    :sensing => @sensing += amount
    :whispering => @whispering += amount
    :listening => @listening += amount
    :uploading => @uploading += amount
  }
}

test "each expense is booked to its purpose, down to the last microjoule" {
  var battery = Battery(100)
  battery.spend(:sensing, 10)
  battery.spend(:whispering, 20)
  battery.spend(:listening, 30)
  expect (battery.spent(), battery.remaining) == (60, 40)

  battery.spend(:uploading, 40)
  expect Purpose.all.map(purpose => battery.spent_on(purpose)) == [10, 20, 30, 40]
  expect battery.remaining == 0
}
