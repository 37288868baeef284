fn day(month: Int, of_month: Int) -> time.Date {
  time.Date.of(2027, month, of_month) else panic("that's a date")
}

test "sunlight matches FAO-56's example 8" {
  expect sunlight(-20.0, day(9, 3)).to_fixed(1) == "13.1"
}

test "a crop's thirst grows until it's full size" {
  expect [-9, 0, 35, 70, 900].map(age => thirst(:tomato, age).to_fixed(3)).join(" ")
    == "0.500 0.500 0.825 1.150 1.150"
}

test "heat and a larger crop dry a bed faster, and a hard frost not at all" {
  expect hourly_demand(12.0, 15.0, 1.0) == 100
  expect hourly_demand(12.0, 35.0, 1.0) == 200
  expect hourly_demand(12.0, 35.0, 0.5) == 100
  expect hourly_demand(12.0, -20.0, 1.0) == 0
}

test "nothing dries in the polar night, and the midnight sun is strong" {
  expect hourly_demand(sunlight(each(70.0, 90.0), day(12, 21)), 10.0, 1.0) == 0
  expect 17.0 < sunlight(each(70.0, 90.0), day(6, 21)) < 19.0
}

test "nowhere loses a millimeter in an hour" (
  latitude: Latitude,
  date: time.Date,
  temperature: Celsius,
  crop: Crop,
  age: Int,
) {
  expect hourly_demand(sunlight(latitude, date), temperature, thirst(crop, age)) < 1000
}
