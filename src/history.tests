// A station that falls silent after these temperatures.
fn station(take temperature: List<Celsius?>) -> Readings {
  temperature.grow_to(hour_count, none)
  Readings { rain: rain.untangle([], hour_count), temperature }
}

test "an hour has the nearest station's temperature, or else the warmest" {
  history = combine(Moment.epoch(), [station([10.0, none, none, 5.0]), station([30.0, 12.0])])
    else panic("there are temperatures")
  expect history.temperature[..4] == [10.0, 12.0, 12.0, 5.0]
}

test "silent stations give no history" {
  expect combine(Moment.epoch(), [station([])]) is none
  expect combine(Moment.epoch(), []) is none
}
