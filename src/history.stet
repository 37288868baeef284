// The garden's recent weather, put together from several stations.
import ./drying { Celsius }
import ./metar { Readings, Report }
import ./rain { Depth }

pub const day_count = 14
pub const hour_count = day_count * 24

// Each list has an item for every hour from `start`. An hour's rain may be short by its margin.
pub data History {
  start: Moment,
  rain: List<Depth?>,
  margin: List<Depth>,
  temperature: List<Celsius>,
} where rain.size == hour_count and margin.size == hour_count and temperature.size == hour_count

// A history runs up to the last whole hour.
pub fn start_for(now: Moment) -> Moment {
  claim if now >= Moment.epoch() {
    result.micros() == (now.seconds() / 3600 - 14 * 24) * 3_600_000_000
  }

  now.round_down(1h) - 1h * hour_count
}

pub fn History.time_of(self, hour: Int) -> Moment { @start + 1h * hour }
pub fn History.end(self) -> Moment { @time_of(hour_count) }

// What the nearest station that has a temperature for this hour says.
spec fn nearest_temperature(stations: [Readings], hour: Int) -> Celsius? {
  station = try stations.first_where(each => (each.temperature.get(hour) else none) is not none)
  station.temperature.get(hour) else none
}

// The stations come nearest first. Returns none if they have no temperature at all.
pub fn combine(start: Moment, stations: [Readings]) -> History? {
  require stations.all(
    station => station.rain.size == hour_count and station.temperature.size == hour_count
  )
  claim (result is none)
    == every hour in 0..hour_count { nearest_temperature(stations, hour) is none }

  // The rain is the stations' own, in their order, so all that `merge` claims is true of it.
  claim if result is some(past) {
    past.start == start
      and past.rain == rain.merge(stations.map(station => station.rain), hour_count)
  }

  // Each hour has its own margin, so all that `margin` claims is true of it.
  claim if result is some(past) {
    every hour in 0..hour_count {
      past.margin[hour] == rain.margin(past.rain, stations.map(station => station.rain), hour)
    }
  }

  // An hour is known only if a station knows it, and dry only if it was dry at a station.
  claim if result is some(past) {
    every hour in 0..hour_count {
      past.rain[hour] is none
        or any station in stations { rain.is_backed_by(past.rain[hour], station.rain[hour]) }
    }
  }

  // An hour has the nearest temperature, or else the warmest of the other hours'.
  claim if result is some(past) {
    every hour in 0..hour_count {
      match nearest_temperature(stations, hour) {
        some(measured) => past.temperature[hour] == measured
        none => past.temperature.all(other => other <= past.temperature[hour])
          and any other in 0..hour_count {
            nearest_temperature(stations, other) == past.temperature[hour]
          }
      }
    }
  }

  measured = List.filled_by(
    hour_count,
    hour => stations.filter_map(station => station.temperature[hour]).first(),
  )

  prove every hour in 0..hour_count { measured[hour] == nearest_temperature(stations, hour) }

  // An hour with no reading counts as the warmest, so that a gap doesn't hide a dry bed.
  warmest = try measured.filter_map(reading => reading).max()
  caught = stations.map(station => station.rain)
  merged = rain.merge(caught, hour_count)
  History {
    start,
    margin: List.filled_by(hour_count, hour => rain.margin(merged, caught, hour)),
    rain: merged,
    temperature: measured.map(reading => reading else warmest),
  }
}

// From the stations' reports to the history: an hour that none of them is about stays unknown.
pub proof fn unreported_hour_is_unknown(
  start: Moment,
  sent: [List<Report>],
  stations: [Readings],
  hour: Int,
) {
  require 0 <= hour < hour_count and stations.size == sent.size
  require every at, reports in sent {
    metar.readings(reports, start, hour_count) returns _
      and identical(metar.readings(reports, start, hour_count), stations[at])
  }

  require every reports in sent { not metar.is_reported(hour, reports, start, hour_count) }
  claim if combine(start, stations) returns some(past) { past.rain[hour] is none }
}
