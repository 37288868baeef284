// The forecast server, and when it next expects rain.
import error
import json { Json }
import web
import ./advice { hours_between_visits }
import ./drying { Celsius }
import ./garden { Latitude, Longitude }
import ./history { History }
import ./rain { Depth }

pub type Percent = Int where 0 <= it <= 100

// Rain or a chance that the server left out is 0 here, so that no bed waits for it.
pub data Hour { temperature: Celsius, rain: Depth = 0, chance: Percent = 0 }

// The first hour is the one that's under way.
pub data Forecast { hours: List<Hour>, is_guess: Bool = false }
  where hours.size >= hours_between_visits

// Stands in for a forecast that can't be had: a day as warm as the last one, with no rain.
pub fn guess(past: History) -> Forecast {
  claim result.is_guess and result.hours_until_rain() is none
  claim result.hours.size == 24 and every at, hour in result.hours {
    hour.temperature == past.temperature[history.hour_count - 24 + at]
  }

  last_day = past.temperature.last_items(hours_between_visits)
  Forecast { hours: last_day.map(temperature => Hour { temperature }), is_guess: true }
}

// Rain is worth waiting for if hours with this chance bring this much of it within a day.
const likely_chance = 60
const useful_rain = 5000

spec fn is_rainy_before(hours: [Hour], end: Int) -> Bool {
  hours[max(end - 24, 0)..end].sum(hour => if hour.chance >= 60 { hour.rain } else { 0 }) >= 5000
}

// Counts the hours until a useful rain will have fallen, and not just begun.
pub fn Forecast.hours_until_rain(self) -> Size? {
  claim if result is some(end) { end <= @hours.size and is_rainy_before(@hours, end) }
  claim every end in 0..(result else (@hours.size + 1)) { not is_rainy_before(@hours, end) }

  for end in 0..@hours.size + 1 {
    last_day = @hours[max(end - 24, 0)..end]
    if last_day.sum(hour => hour.likely_rain()) >= useful_rain { return end }
  }

  none
}

fn Hour.likely_rain(self) -> Depth {
  if @chance >= likely_chance { @rain } else { 0 }
}

type Millimeters = F64 where 0.0 <= it <= 1000.0

// Each column has an item for each time, and its rain is for the hour that ends then.
data Columns {
  time: List<Int>,
  temperature_2m: List<Celsius?>,
  precipitation: List<Millimeters?>,
  precipitation_probability: List<Percent?>,
}
  where time.size == temperature_2m.size == precipitation.size == precipitation_probability.size,
    "its columns differ in length"

data Reply is Json { hourly: Columns }

// Returns the forecast for about a week from `start`, which is on the hour.
pub fn fetch(api: web.Client, latitude: Latitude, longitude: Longitude, start: Moment) -> Forecast {
  columns = "temperature_2m,precipitation,precipitation_probability"
  reply = api.get_json<Reply>(
    "/v1/forecast?latitude={latitude}&longitude={longitude}&hourly={columns}&timeformat=unixtime"
  )
  reply.hourly.forecast_from(start)
    else fail error.other("it doesn't cover the next {hours_between_visits} hours")
}

// The server forecast this weather for the hour that ends at `end`, in seconds since 1970.
spec fn Columns.has(self, end: Int, hour: Hour) -> Bool {
  any row in 0..@time.size {
    @time[row] == end
      and @temperature_2m[row] == hour.temperature
      and (@precipitation_probability[row] else 0) == hour.chance
      and micrometers(@precipitation[row] else 0.0) == hour.rain
  }
}

fn micrometers(millimeters: Millimeters) -> Depth {
  claim never panics
  claim (F64(result) - millimeters * 1000.0).abs() <= 1.0

  (millimeters * 1000.0).round().to_int() else panic("it's in range")
}

// A forecast stops at its first gap, since nobody could say whether a bed lasts beyond that.
fn Columns.forecast_from(self, start: Moment) -> Forecast? {
  claim if result is some(coming) {
    not coming.is_guess
      and every at, hour in coming.hours { @has(start.seconds() + 3600 * (at + 1), hour) }
  }

  var hours = List<Hour>()
  for row, end in @time {
    if end != start.seconds() + 3600 * (hours.size + 1) { continue }
    temperature = @temperature_2m[row] else break
    depth = micrometers(@precipitation[row] else 0.0)
    hours.push(Hour { temperature, rain: depth, chance: @precipitation_probability[row] else 0 })
  }

  if hours.size >= hours_between_visits { Forecast { hours } } else { none }
}
