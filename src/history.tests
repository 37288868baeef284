// A station that falls silent after these temperatures.
fn station(take temperature: List<Celsius?>) -> Readings {
  temperature.grow_to(hour_count, none)
  Readings { rain: rain.untangle([], hour_count), temperature }
}

test "an hour has the nearest station's temperature, or else the warmest" {
  history = combine(Moment.epoch(), [station([10.0, none, none, 5.0]), station([30.0, 12.0])])
    else panic("there are temperatures")
  expect history.temperature[..4] == [10.0, 12.0, 12.0, 5.0]
}

test "silent stations give no history" {
  expect combine(Moment.epoch(), [station([])]) is none
  expect combine(Moment.epoch(), []) is none
}

// ## From the rain that fell to the history

type HourOfStorm = Int where 0 <= it < 72
data Shower { hour: HourOfStorm, hundredths: u8 }

// Either the station's reports are lost, or they say that its gauge is out of order.
data Outage { from: HourOfStorm, hours: HourOfStorm, is_gauge: Bool }

fn Outage.includes(self, hour: Int) -> Bool { @from <= hour < @from + @hours }

fn is_broken(outages: [Outage], hour: Int) -> Bool {
  outages.any(outage => outage.is_gauge and outage.includes(hour))
}

// A station's reports of `fell`, in hundredths of an inch, with the longer totals on their
// schedule.
fn sent_reports(fell: [Int], outages: [Outage]) -> List<Report> {
  caught = List.filled_by(fell.size, hour => if is_broken(outages, hour) { 0 } else { fell[hour] })
  var reports = List<Report>()
  for end in 1..=fell.size {
    broken = is_broken(outages, end - 1)
    if not broken and outages.any(outage => outage.includes(end - 1)) { continue }
    reports.push(Report {
      station: "KBOS",
      unix_time: end * 3600 - 360,
      kind: "METAR",
      raw: if broken { "RMK AO2 PNO" } else { "RMK AO2" },
      celsius: 20.0,
      rain_1h: inches(caught, end, 1),
      rain_3h: if end % 6 == 3 { inches(caught, end, 3) } else { none },
      rain_6h: if end % 6 == 0 { inches(caught, end, 6) } else { none },
      rain_24h: if end % 24 == 0 { inches(caught, end, 24) } else { none },
    })
  }

  reports
}

// A station leaves out an amount of 0.
fn inches(fell: [Int], end: Int, length: Int) -> F64? {
  hundredths = fell[end - length..end].sum()
  if hundredths == 0 { none } else { F64(hundredths) / 100.0 }
}

// The most rain that the history allows for in a day, or none if there's no limit.
fn most_rain(past: History, start: Int) -> Int? {
  day = past.rain[start..start + 24]
  if day.has(none) { none } else { rain.known_rain(day) + past.margin[start..start + 24].sum() }
}

test "whatever three stations miss, no day gains or hides rain and no wet hour is dry" (
  showers: List<Shower>,
  outages: [List<Outage>; 3],
) {
  var fell = List.filled(72, 0)
  for shower in showers { fell[shower.hour] = shower.hundredths }
  sent = outages.map(lost => sent_reports(fell, lost))
  stations = sent.map(reports => metar.readings(reports, Moment.epoch(), hour_count))
  past = combine(Moment.epoch(), stations) else {
    expect sent.all(reports => reports.is_empty())
    return
  }

  for hour, hundredths in fell {
    if hundredths > 0 { expect past.rain[hour] != 0 }
  }

  for start in 0..72 by 24 {
    counted = rain.known_rain(past.rain[start..start + 24])
    real = fell[start..start + 24].sum() * 254
    has_daily_total = sent[0].any(report => report.unix_time == (start + 24) * 3600 - 360)
      and not List.filled_by(24, hour => is_broken(outages[0], start + hour)).has(true)
    expect if has_daily_total { counted == real } else { counted <= real }
    if most_rain(past, start) is some(most) { expect most >= real }
  }

  expect past.rain[72..].all(depth => depth is none)
}

type HourOfDay = Int where 0 <= it < 24

table Detail | hours: Int {
  hourly     | 1
  six_hourly | 6
  daily      | 24
}

// The storm reaches the stations within a day of each other, on either side of a daily total.
test "one storm counts once, whenever it passes each station and whichever totals it's in" (
  depth: u16,
  passes: [(HourOfDay, Detail); 3],
) {
  stations = passes.map(((delay, detail)) => {
    start = (12 + delay) / detail.hours * detail.hours
    rain.untangle([rain.Total { start, end: start + detail.hours, depth }], 48)
  })

  expect rain.known_rain(rain.merge(stations, 48)) == depth
}
