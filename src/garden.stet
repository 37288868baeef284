// The gardener's description of her beds.
import json { Json }
import time
import zone
import ./bucket { Capacity }
import ./rain { Depth }

// How much water a centimeter of each soil holds for roots.
pub table Soil | holds: Depth {
  sand         | 700
  sandy_loam   | 1200
  loam         | 1700
  clay         | 1600
  compost      | 2000
}

// `days_to_grow` runs from planting until the leaves cover the bed. The crop then drinks
// `full_thirst` times as much as a lawn.
pub table Crop | days_to_grow: Int | full_thirst: F64 {
  bean         | 45                | 1.05
  cabbage      | 70                | 1.05
  carrot       | 60                | 1.05
  corn         | 50                | 1.15
  cucumber     | 50                | 1.0
  lettuce      | 45                | 1.0
  onion        | 60                | 1.05
  pea          | 45                | 1.15
  pepper       | 65                | 1.05
  potato       | 55                | 1.15
  radish       | 20                | 0.9
  squash       | 50                | 0.95
  strawberry   | 60                | 0.85
  tomato       | 70                | 1.15
  other        | 50                | 1.05
}

pub type Latitude = F64 where -90.0 <= it <= 90.0
pub type Longitude = F64 where -180.0 <= it <= 180.0

pub type StationId = Text
  where not it.is_empty() and it.bytes.all(c => c is 'A'..='Z' | '0'..='9'),
    "must be a code such as KBOS"

// These ranges are far wider than any garden, and keep the arithmetic from overflowing.
pub type Measure = Decimal(2) where 0.01 <= it <= 100_000
type Centimeters = Int where 1 <= it <= 1000

type Name = Text where not it.is_blank(), "can't be blank"

pub data Watering { on: time.Date, at: time.TimeOfDay?, cans: Measure }

pub data Bed {
  name: Name,
  crop: Crop,
  planted: time.Date,
  soil: Soil,
  area_m2: Measure,
  depth_cm: Centimeters = 30,
  watered: List<Watering> = [],
}

pub data Garden {
  latitude: Latitude,
  longitude: Longitude,
  can_liters: Measure,
  stations: List<StationId> = [],  // nearest first, or empty to have them looked up
  beds: List<Bed>,
}

Garden is Json

pub fn parse(source: [u8]) -> Garden { json.decode_strict<Garden>(source) }

pub fn Bed.capacity(self) -> Capacity { @soil.holds * @depth_cm }

// With no time, or one that a clock change makes unclear, this is the earliest that she can have
// meant, which leaves the bed driest.
pub fn Watering.moment(self, local: zone.Zone) -> Moment {
  clock_time = @at else return local.start_of_day(@on)
  match local.to_moment(zone.LocalTime { date: @on, time: clock_time }) {
    :unique(moment) | :ambiguous(moment, _) | :skipped(moment, _) => moment
  }
}

pub fn Bed.is_watered_after(self, now: Moment, local: zone.Zone) -> Bool {
  @watered.any(watering => watering.moment(local) > now)
}

// A watering can, and the bed that it's poured over.
pub data Can { liters: Measure, area_m2: Measure }

pub fn Garden.can_for(self, bed: Bed) -> Can { Can { liters: @can_liters, area_m2: bed.area_m2 } }

// A liter on a square meter is a millimeter deep.
pub spec fn depth_of(can: Can, cans: Int) -> Int {
  cans * can.liters.units * 1000 / can.area_m2.units
}

pub fn Can.poured(self, cans: Measure) -> Depth {
  // If she writes down the cans that she was told to carry, they count for just what was promised.
  claim if cans.units % 100 == 0 { result == depth_of(self, cans.units / 100) }

  cans.units * @liters.units * 10 / @area_m2.units
}

pub fn Can.count_for(self, depth: Depth) -> Int {
  claim result >= 0 and (result == 0) == (depth == 0)
  claim depth_of(self, result) >= depth
  claim result == 0 or depth_of(self, result - 1) < depth

  (depth * @area_m2.units).ceil_div(@liters.units * 1000)
}
