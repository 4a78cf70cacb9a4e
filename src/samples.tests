// Greenhouses and helpers that several modules' tests use.
import ./greenhouse { Charge, Greenhouse, Percent, Placement, Point, Prices, Radio }
import ./messages { Standing, Status }
import ./neighbors { Margin }
import ./outbox { Outbox }
import ./readings { Reading, SensorId }
import ./season { Season, SpareCharge }

const test_data = embed "../test/data/"
const examples = embed "../greenhouses/"

// Returns the text of a file in test/data or in greenhouses.
pub fn test_file(name: Str) -> Text {
  (_, bytes) = test_data.first_where(file => file.0 == name)
    else examples.first_where(file => file.0 == name)
    else panic("no such file")
  bytes.utf8_lossy()
}

// Returns the cells that follow this label, in the first row of a report that has it.
pub fn cells(report: Str, label: Str) -> List<Text> {
  line = report.lines().first_where(line => line.trim().starts_with("{label}  "))
    else panic("no such row")
  line.trim().trim_prefix(label).words().map(word => word.replace(",", ""))
}

// Returns every reading that's in an outbox, oldest first.
pub fn kept_in(outbox: Outbox) -> List<Reading> {
  outbox.readings(outbox.receipted, outbox.taken - outbox.receipted)
}

// Returns what a fit sensor says about itself.
pub fn status(id: SensorId, charge: Int, standing: Standing) -> Status {
  Status { id, charge, standing, is_fit: true }
}

// Returns sensors that stand a meter apart in a row, and lose no messages.
pub fn row(charges: [Charge], whisper_range: greenhouse.Distance = 10) -> Greenhouse {
  Greenhouse {
    house: Point { x: 0, y: 0 },
    radio: Radio { whisper_range },
    costs: Prices {
      sense: 10,
      whisper: 10,
      whisper_per_item: 1,
      listen: 2,
      upload: 2000,
      upload_per_square_meter: 0,
      upload_per_reading: 10,
    },
    sensors: List.filled_by(charges.size, at => {
      Placement { name: "s{at}", x: greenhouse.Meters.units(100 * at), y: 0, charge: charges[at] }
    }),
  }
}

// Returns a season for a test that plays the rounds, and makes any visits, by itself. The network
// doesn't look at when it ends or when they're due.
pub fn season_with(change_below: Percent = 25, spare_charge: SpareCharge? = none) -> Season {
  Season { rounds: 1, visit_every: 1, change_below, spare_charge }
}

pub type FewMeters = Int where 0 <= it <= 4
pub type SmallCharge = Int where 0 <= it <= 100  // Each test scales this to suit it.
pub type SmallSpare = Int where 1 <= it <= 3000  // Many are too small for a collector's reserve.
pub type SmallCost = Int where 0 <= it <= 30
pub type EarlyRound = Int where 1 <= it <= 30
pub type ShortPeriod = Int where 1 <= it <= 5
pub type MediumPeriod = Int where 1 <= it <= 30
pub data Seat { x: FewMeters, y: FewMeters, charge: SmallCharge, breaks_in_round: EarlyRound? }

// A greenhouse to generate, where radios may be perfect or useless, and any job may be free or cost
// more than a battery holds.
pub data Sketch {
  seats: [Seat; 6],
  range: FewMeters,
  costs: [SmallCost; 7],
  losses: [Percent; 2],
  upload_every: ShortPeriod,
  margin: Margin,
}

pub fn meters(count: FewMeters) -> greenhouse.Meters { greenhouse.Meters.units(100 * count) }

pub fn Sketch.greenhouse(self) -> Greenhouse {
  Greenhouse {
    house: Point { x: -1, y: 0 },
    radio: Radio {
      whisper_range: meters(@range),
      whisper_loss_percent: @losses[0],
      upload_loss_percent: @losses[1],
    },
    costs: Prices {
      sense: 1 + @costs[0],
      whisper: @costs[1],
      whisper_per_item: @costs[2],
      listen: @costs[3],
      upload: 20 * @costs[4],
      upload_per_square_meter: @costs[5],
      upload_per_reading: @costs[6],
    },
    upload_every: @upload_every,
    margin_percent: @margin,
    sensors: List.filled_by(@seats.size, at => {
      seat = @seats[at]
      Placement {
        name: "s{at}",
        x: meters(seat.x),
        y: meters(seat.y),
        charge: 100 * seat.charge,
        breaks_in_round: seat.breaks_in_round.map(round => greenhouse.RoundNumber(round)),
      }
    }),
  }
}
