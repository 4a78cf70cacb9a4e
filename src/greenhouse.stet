// The greenhouse that's simulated, as the gardener describes it in JSON.
//
// The ranges here are far beyond any real sensor's, and keep the arithmetic from overflowing.
import json { Json }
import ./costs { Costs }
import ./neighbors { Margin }
import ./readings { SensorId }

pub type Meters = Decimal(2)
pub type Coordinate = Meters where -10_000 <= it <= 10_000
pub type Distance = Meters where 0 <= it <= 30_000
pub type Percent = Int where 0 <= it <= 100
pub type Charge = Int where 0 <= it <= 1_000_000_000_000
pub type Cost = Int where 0 <= it <= 1_000_000_000
pub type SenseCost = Int where 1 <= it <= 1_000_000_000  // If it were free, a run might never end.
pub type CostPerArea = Int where 0 <= it <= 1_000_000
pub type RoundNumber = Int where it >= 1
pub type Period = Int where 1 <= it <= 1_000_000  // in rounds
pub type Name = Text where is_name(it), "must be printable, and not blank"

fn is_name(text: Str) -> Bool {
  not text.is_blank() and not text.char_list().any(char => char.is_unsafe_to_print())
}

pub data Point { x: Coordinate, y: Coordinate }

pub data Radio {
  whisper_range: Distance,
  whisper_loss_percent: Percent = 0,
  upload_loss_percent: Percent = 0,  // for uploads, and again for the house's answers
}

pub data Prices {
  sense: SenseCost,
  whisper: Cost,
  whisper_per_item: Cost,
  listen: Cost,
  upload: Cost,
  upload_per_square_meter: CostPerArea,  // times the square of the distance to the house
  upload_per_reading: Cost,
}

pub data Placement {
  name: Name,
  x: Coordinate,
  y: Coordinate,
  charge: Charge,
  breaks_in_round: RoundNumber? = none,
}

pub type Placements = List<Placement>
  where has_distinct_names(it), "must list at least one sensor, each with its own name"

fn has_distinct_names(sensors: [Placement]) -> Bool {
  not sensors.is_empty() and Set.of(sensors.map(sensor => sensor.name)).size == sensors.size
}

pub data Greenhouse {
  house: Point,
  radio: Radio,
  costs: Prices,
  upload_every: Period = 4,
  margin_percent: Margin = 10,
  sensors: Placements,
}

pub Greenhouse is Json

pub fn parse(source: [u8]) -> Greenhouse { json.decode_strict<Greenhouse>(source) }

fn Placement.point(self) -> Point { Point { x: @x, y: @y } }

// Returns the square of the distance between two points, in square centimeters.
fn squared_distance(a: Point, b: Point) -> Int {
  (a.x - b.x).units.pow(2) + (a.y - b.y).units.pow(2)
}

// Returns the other sensors that are close enough to hear this one's whispers.
pub fn Greenhouse.in_range_of(self, id: SensorId) -> List<SensorId> {
  here = @sensors[id].point()
  reach = @radio.whisper_range.units.pow(2)
  var found = List<SensorId>()
  for other, placement in @sensors {
    if other != id and squared_distance(here, placement.point()) <= reach { found.push(other) }
  }

  found
}

pub fn Greenhouse.costs_for(self, id: SensorId) -> Costs {
  area = squared_distance(@sensors[id].point(), @house)
  Costs {
    sense: @costs.sense,
    whisper: @costs.whisper,
    whisper_per_item: @costs.whisper_per_item,
    listen: @costs.listen,
    upload: @costs.upload + (@costs.upload_per_square_meter * area).ceil_div(100 * 100),
    upload_per_reading: @costs.upload_per_reading,
  }
}
