const sample = `{"latitude": 42.4, "longitude": -71.1, "can_liters": 7.5, "stations": ["KBOS"], `
  + `"beds": [{"name": "Salad", "crop": "lettuce", "planted": "2027-05-01", "soil": "loam", `
  + `"area_m2": 2.5, "watered": [{"on": "2027-06-01", "at": "18:30", "cans": 1.5}]}]}`

fn complaint(from: Str, to: Str) -> Text {
  _ = parse(sample.replace(from, to)) catch e { return "{e}" }
  "accepted"
}

test "30 cm of loam holds 51 mm" { expect parse(sample).beds[0].capacity() == 51_000 }

test "each soil holds between 5% and 25% of its depth for roots" {
  expect Soil.all.all(soil => 500 <= soil.holds <= 2500)
}

test "a mistake is reported with its place" {
  expect complaint("2.5", "0").contains("beds[0].area_m2")
  expect complaint("7.5", "0").contains("can_liters")
  expect complaint("1.5", "-1").contains("beds[0].watered[0].cans")
  expect complaint("42.4", "142").contains("latitude")
  expect complaint("loam", "mud").contains("beds[0].soil")
  expect complaint("05-01", "02-30").contains("beds[0].planted")
  expect complaint("KBOS", "KBOS,KBED").contains("must be a code such as KBOS")
  expect complaint("watered", "waterd").contains("waterd")
}

test "a watering is at local time, or at the start of its day" {
  boston = zone.parse_posix("EST5EDT,M3.2.0,M11.1.0") else panic("that's a zone")
  watering = parse(sample).beds[0].watered[0]
  expect watering.moment(boston) == time.parse("2027-06-01T22:30:00Z")
  expect Watering { ..watering, at: none }.moment(boston) == time.parse("2027-06-01T04:00:00Z")
}

test "a time that a clock change makes unclear is the earliest that she can have meant" {
  boston = zone.parse_posix("EST5EDT,M3.2.0,M11.1.0") else panic("that's a zone")
  for (day, clock, meant) in [("11-07", "01:30", "05:30"), ("03-14", "02:30", "06:30")] {
    watering = parse(sample.replace("06-01", day).replace("18:30", clock)).beds[0].watered[0]
    expect watering.moment(boston) == time.parse("2027-{day}T{meant}:00Z")
  }
}

test "a can of 10 liters puts 4 mm on 2.5 square meters" {
  can = Can { liters: 10, area_m2: 2.5 }
  expect can.poured(1) == 4000 and can.poured(0.5) == 2000
  expect can.count_for(4000) == 1 and can.count_for(4001) == 2
}
