// Each shower is its hour, its depth and its chance.
fn rain_in(showers: [(Size, Depth, Percent)]) -> Size? {
  var hours = List.filled(48, Hour { temperature: 20.0 })
  for (hour, depth, chance) in showers {
    hours[hour] = Hour { temperature: 20.0, rain: depth, chance }
  }

  Forecast { hours }.hours_until_rain()
}

test "rain counts from when 5 mm of it has fallen" {
  expect rain_in([(0, 5000, 60)]) == 1
  expect rain_in([(2, 1000, 90), (25, 4000, 90), (40, 9000, 90)]) == 26
  expect rain_in([(47, 5000, 60)]) == 48
}

test "drizzle, and a downpour that's only possible, aren't worth waiting for" {
  expect rain_in([(2, 4999, 100)]) is none
  expect rain_in([(2, 1000, 90), (26, 4000, 90)]) is none
  expect rain_in([(2, 50_000, 59)]) is none
}

// Two days from the start of 1970, with 6 mm in the hour that ends at 10:00.
fn two_days() -> Columns {
  Columns {
    time: List.filled_by(48, hour => hour * 3600),
    temperature_2m: List<Celsius?>.filled(48, 20.0),
    precipitation: List<Millimeters?>.filled_by(48, hour => if hour == 10 { 6.0 } else { 0.0 }),
    precipitation_probability: List<Percent?>.filled(48, 80),
  }
}

fn Columns.from_hour(self, hour: Int) -> Forecast? { @forecast_from(Moment.epoch() + 1h * hour) }

test "rain that was forecast for earlier today isn't still to come" {
  expect two_days().from_hour(9)?.hours_until_rain() == 1
  expect two_days().from_hour(10) is some(later) and later.hours_until_rain() is none
}

test "rain with no chance or no amount given isn't likely" {
  var columns = two_days()
  if each(true, false) {
    columns.precipitation_probability[10] = none
  } else {
    columns.precipitation[10] = none
  }

  expect columns.from_hour(0) is some(coming) and coming.hours_until_rain() is none
}

test "a forecast stops at a missing hour or temperature" {
  var columns = two_days()
  if each(true, false) { columns.time[31] += 3600 } else { columns.temperature_2m[31] = none }
  expect columns.from_hour(0)?.hours.size == 30
}

test "a forecast that's stale, or starts late, is no use" {
  expect two_days().from_hour(23)?.hours.size == 24
  expect two_days().from_hour(24) is none
  expect two_days().from_hour(-2) is none
}

test "uneven columns are refused" {
  uneven = `{"hourly": {"time": [0], "temperature_2m": [], "precipitation": [0], `
    + `"precipitation_probability": [0]}}`
  expect json.try_decode<Reply>(uneven) is none
  expect json.try_decode<Reply>(uneven.replace("[]", "[null]")) is not none
}
