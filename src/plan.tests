import ./garden { Measure, Watering }

fn moment(text: Str) -> Moment { time.parse(text) else panic("that's a time") }
fn date(text: Str) -> time.Date { time.date(moment("{text}T00:00:00Z")) }

// The history is from 09:00 on 15 February, and it's too cold for anything to dry.
fn frost() -> Conditions {
  now = moment("2027-03-01T09:30:00Z")
  Conditions {
    past: History {
      start: history.start_for(now),
      rain: List<Depth?>.filled(history.hour_count, 0),
      margin: List<Depth>.filled(history.hour_count, 0),
      temperature: List<Celsius>.filled(history.hour_count, -10.0),
    },
    coming: Forecast { hours: List.filled(72, forecast.Hour { temperature: -10.0 }) },
    now,
    local: Zone.new_utc(),
  }
}

// A can adds 1 mm to `lettuces`.
fn yard() -> Garden {
  Garden { latitude: 0.0, longitude: 0.0, can_liters: 10, beds: [] }
}

// It holds 51 mm.
fn lettuces(take watered: List<Watering> = []) -> Bed {
  Bed {
    name: "Salad",
    crop: :lettuce,
    planted: date("2026-11-01"),
    soil: :loam,
    area_m2: 10,
    watered,
  }
}

fn watering(when: Str, cans: Measure = 1) -> Watering {
  local = Zone.new_utc().to_local(moment("{when}Z"))
  Watering { on: local.date, at: local.time, cans }
}

fn level_after(take watered: List<Watering>) -> Depth? {
  for_bed(lettuces(watered), yard(), frost())?.moisture.driest.level
}

test "a watering counts once, from the history's first second until now" {
  when =
    each("2027-02-15T09:00:00", "2027-03-01T08:59:59", "2027-03-01T09:00:00", "2027-03-01T09:30:00")
  expect level_after([watering(when)]) == 1000
  expect level_after([watering(when), watering("2027-02-15T08:59:59"), watering(when, 0.5)]) == 1500
}

test "thousands of the largest waterings in one hour just fill the bed" {
  flood = List.filled(10_000, watering("2027-02-20T12:00:00", 100_000))
  tiny = Bed { ..lettuces(flood), area_m2: 0.01 }
  expect for_bed(tiny, Garden { ..yard(), can_liters: 100_000 }, frost())?.moisture.driest.level
    == 51_000
}

// On the equator, these lettuces lose about 0.19 mm an hour at 25 degrees, and 0.26 at 35.
fn with_forecast(temperature: Celsius, rain_in: Size) -> Conditions {
  var hours = List.filled(72, forecast.Hour { temperature })
  hours[rain_in - 1] = forecast.Hour { temperature, rain: 5000, chance: 60 }
  Conditions { ..frost(), coming: Forecast { hours } }
}

test "the forecast's heat, and not the past's, decides whether a bed lasts until the rain" {
  bed = lettuces([watering("2027-02-28T12:00:00", 35.5)])
  expect for_bed(bed, yard(), with_forecast(25.0, 48))?.advice == :wait_for_rain
  expect for_bed(bed, yard(), with_forecast(35.0, 48))?.advice == :water_later(38, 3)
}

test "a bed that may have been empty when the history began doesn't wait for rain" {
  bed = lettuces([watering("2027-02-28T12:00:00", 10)])
  expect for_bed(bed, yard(), with_forecast(25.0, 48))?.advice is some(:check_soil(_))
}

test "a bed that was soaked just before the history began isn't watered unseen" {
  bed = lettuces([watering("2027-02-15T08:00:00", 60)])
  expect for_bed(bed, yard(), with_forecast(25.0, 48))?.advice is some(:check_soil(_))
}

test "a seedling needs less than a grown crop, and a bed has no plan until it's planted" {
  grown = lettuces([watering("2027-02-28T12:00:00", 25.5)])
  today = Bed { ..grown, planted: date("2027-03-01") }
  expect for_bed(grown, yard(), with_forecast(25.0, 72))?.advice == :check_soil(14)
  expect for_bed(today, yard(), with_forecast(25.0, 72))?.advice == :check_soil(8)
  expect for_bed(Bed { ..today, planted: date("2027-03-02") }, yard(), frost()) is none
}

type Hours = Int where 1 <= it <= 72
type Heat = Int where 0 <= it <= 45

test "once she has written down the cans that she was told to carry, she's asked for no more" (
  soil: garden.Soil,
  area_m2: u8,
  heat: Heat,
  rain_in: Hours,
) {
  bed = Bed { ..lettuces(), soil, area_m2: Measure(1 + Int(area_m2)) }
  conditions = with_forecast(F64(heat), rain_in)
  some(:check_soil(cans)) = for_bed(bed, yard(), conditions)?.advice else panic("it may be empty")
  done = Bed { ..bed, watered: [watering("2027-03-01T09:30:00", Measure(cans))] }
  expect for_bed(done, yard(), conditions)?.advice is some(:wait_for_rain | :water_later(_, _))
}
