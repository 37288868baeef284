// The garden's recent weather, put together from several stations.
import ./drying { Celsius }
import ./metar { Readings }
import ./rain { Depth }

pub const day_count = 14
pub const hour_count = day_count * 24

// Each list has an item for every hour from `start`.
pub data History { start: Moment, rain: List<Depth?>, temperature: List<Celsius> }
  where rain.size == hour_count and temperature.size == hour_count

// A history runs up to the last whole hour.
pub fn start_for(now: Moment) -> Moment { now.round_down(1h) - 1h * hour_count }

pub fn History.time_of(self, hour: Int) -> Moment { @start + 1h * hour }
pub fn History.end(self) -> Moment { @time_of(hour_count) }

// The stations come nearest first. Returns none if they have no temperature at all.
pub fn combine(start: Moment, stations: [Readings]) -> History? {
  measured = List.filled_by(
    hour_count,
    hour => stations.filter_map(station => station.temperature[hour]).first(),
  )

  // An hour with no reading counts as the warmest, so that a gap doesn't hide a dry bed.
  warmest = try measured.filter_map(reading => reading).max()
  History {
    start,
    rain: rain.merge(stations.map(station => station.rain), hour_count),
    temperature: measured.map(reading => reading else warmest),
  }
}
