// Readings, and the ways to acknowledge them.

// A sensor's position in the greenhouse's list.
pub type SensorId = Size

// Time passes in rounds, which all the sensors count in step, from 1.
pub type Round = Int

// Each sensor numbers its readings from 0. What was measured makes no difference to the rules, so
// it's left out.
pub data Reading { sensor: SensorId, number: Size, taken_in: Round }

// The house's word that it has all of a sensor's readings with numbers below `below`. A receipt
// covers all the earlier ones, so the next makes up for one that's lost. In a season, a collector
// also repeats one to a member that has missed it.
pub data Receipt { sensor: SensorId, below: Size }

// A collector's word that it took a member's report up to, but not including, the number `below`.
// The collector may yet die, so this only saves the member from repeating itself.
pub data Held { sensor: SensorId, below: Size }
