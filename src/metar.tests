// A routine report with no rain in it, this many minutes into the history.
fn at(minute: Int) -> Report {
  Report { station: "KBOS", unix_time: minute * 60, kind: "METAR", raw: "KBOS RMK AO2 SLP132" }
}

fn rain_in(reports: [Report], hour_count: Size) -> List<Depth?> {
  readings(reports, Moment.epoch(), hour_count).rain
}

test "a report is read from the server's JSON" {
  report = json.decode<Report>(
    `{"icaoId":"KBOS","obsTime":3240,"temp":17.2,"wdir":"VRB","visib":"10+","wxString":"-RA",`
      + `"precip":0.12,"pcp6hr":null,"metarType":"METAR","rawOb":"KBOS -RA RMK AO2 P0012"}`
  )
  expect readings([report], Moment.epoch(), 1) == Readings { rain: [3048], temperature: [17.2] }
}

test "a report with no rain is a dry hour, and a missing report isn't" {
  expect rain_in([at(174), at(54)], 3) == [0, none, 0]
}

test "a missing or senseless amount isn't a dry hour" {
  report = each(
    Report { ..at(54), raw: "KBOS RMK AO2 PNO" },
    Report { ..at(54), raw: "KBOS RMK AO2 P0000 PNO", rain_1h: 0.0 },
    Report { ..at(54), raw: "EGLL NOSIG" },
    Report { ..at(54), raw: "KAO2 RMK AO1" },
    Report { ..at(54), raw: none },
    Report { ..at(54), weather: "+TSRA BR" },
    Report { ..at(54), rain_1h: -9999.0 },
    Report { ..at(54), rain_1h: 1e300 },
    Report { ..at(54), unix_time: Int.max_value() },
  )
  expect rain_in([report], 1) == [none]
}

test "nothing that falls from the sky leaves a dry hour, but mist and fog do" {
  falling = each("-RA", "FZDZ", "SHSN", "SG", "PL", "TSGR", "GS", "UP")
  expect rain_in([Report { ..at(54), weather: falling }], 1) == [none]
  expect rain_in([Report { ..at(54), weather: each("BR", "FZFG HZ") }], 1) == [0]
}

test "an hour isn't dry if an earlier report in it, or a remark, tells of rain" {
  storm = Report { ..at(35), kind: each("SPECI", "METAR"), weather: "+TSRA", rain_1h: 1.0 }
  reports: List<Report> = each(
    [storm, at(54)],
    [Report { ..storm, rain_1h: none }, at(54)],
    [Report { ..storm, weather: none }, at(54)],
    [Report { ..at(54), rain_1h: 1.0 }, Report { ..at(59), rain_1h: 0.005 }],
    [Report { ..at(54), raw: "KBOS RMK AO2 RAB05E40" }],
    [Report { ..at(54), raw: "KBOS RMK AO2 TSB02SNE10" }],
  )
  expect rain_in(reports, 1) == [none]
}

test "a blank amount isn't a dry hour if a total or a correction says that it rained" {
  expect rain_in([at(54), at(114), Report { ..at(174), rain_3h: 0.03 }, at(234)], 4)
    == [254, 254, 254, 0]
  expect rain_in([at(54), Report { ..at(54), rain_1h: 0.1 }], 1) == [2540]
}

test "a blank hour isn't dry if rain is left over only after other blanks have taken theirs" {
  reports = [
    at(54),
    at(114),
    at(174),
    Report { ..at(234), rain_3h: 0.03 },
    at(354),
    Report { ..at(414), rain_6h: 0.09 },
    at(474),
    Report { ..at(534), rain_6h: 0.09 },
  ]
  expect rain_in(reports, 9) == [0, 254, 254, 254, 508, 508, 508, 254, 254]
}

test "running totals within an hour count once, and don't stand for the whole hour" {
  early = Report { ..at(35), rain_1h: 0.1 }
  special = Report { ..at(47), kind: "SPECI", rain_1h: 0.2 }
  routine = Report { ..at(55), rain_1h: 0.3 }
  expect rain_in([routine, early, special, routine], 1) == [7620]
  expect rain_in([early, special], 1) == [none]
  expect rain_in([routine, at(45)], 1) == [7620]
}

test "a report closes an hour from a quarter to, until the hour is up" {
  for (second, closed) in [(2699, none), (2700, some(0)), (3600, some(0)), (3601, none)] {
    expect rain_in([Report { ..at(0), unix_time: second }], 2) == [closed, none]
  }
}

test "longer totals recover the rain of missed hours" {
  first = Report { ..at(54), rain_1h: 0.1 }
  expect rain_in([first, Report { ..at(174), rain_3h: 0.3 }], 3) == [2540, 5080, 0]
  expect rain_in([first, Report { ..at(354), rain_6h: 0.14 }], 6) == [2540, 254, 254, 254, 254, 0]

  day = rain_in([first, Report { ..at(1434), rain_6h: 0.2, rain_24h: 1.0 }], 24)
  expect rain.known_rain(day) == 25_400 and rain.known_rain(day[18..]) == 5080
}

test "rain that may be from outside the history is left out" {
  reports = [
    Report { ..at(-6), rain_1h: 1.0 },
    Report { ..at(114), rain_6h: 1.0 },
    Report { ..at(174), rain_3h: 1.0 },
  ]
  expect rain_in(reports, 2) == [none, 0]
}

test "a gauge that was out of order doesn't make those hours dry once it's mended" {
  broken = Report { ..at(54), raw: "KBOS RMK AO2 PNO", weather: "+RA" }
  mended = Report { ..at(174), rain_1h: 0.01, rain_3h: 0.01 }
  expect rain_in([broken, at(114), mended], 3) == [none, 0, 254]

  briefly = Report { ..at(each(-3, 20)), kind: "SPECI", raw: "KBOS RMK AO2 PNO" }
  expect rain_in([briefly, Report { ..at(54), rain_1h: each(none, some(0.01)) }], 1) == [none]
}

test "a trace adds nothing" {
  expect rain_in([Report { ..at(54), rain_1h: 0.005 }], 1) == [0]
}

test "a faulty lightning sensor or a station's name doesn't make its gauge broken" {
  expect rain_in([Report { ..at(54), raw: "KPNO RMK AO2 TSNO" }], 1) == [0]
}

test "thunder, or a station's name, isn't a remark about rain" {
  expect rain_in([Report { ..at(54), raw: "KRAB RMK AO2 TSB05E40" }], 1) == [0]
}

test "of an hour's two temperatures, the warmer counts" {
  reports = [Report { ..at(45), celsius: 21.0 }, Report { ..at(55), celsius: 19.0 }]
  expect readings(reports, Moment.epoch(), 1).temperature == [21.0]
}

test "a broken thermometer is no reading" {
  expect readings([Report { ..at(54), celsius: 999.9 }], Moment.epoch(), 1).temperature == [none]
}

test "no report makes it panic" (reports: List<(Report, u8)>) {
  timed =
    reports.map(((report, hour)) => Report { ..report, kind: "METAR", unix_time: Int(hour) * 3600 })
  expect rain_in(timed + reports.map(((report, _)) => report), 30).size == 30
}

// What a report tells of the rain since the gauge was last emptied.
type Telling = unsent | nothing | weather | amount
data Stretch { hundredths: u8?, telling: Telling }

// Each hour has four stretches. The gauge is emptied after the last, at 54 past, so the first one's
// report comes before the clock's hour has begun.
test "whatever its reports leave out, an hour has no less rain than any of them tells of" (
  hours: [[Stretch; 4]; 3],
) {
  var reports = List<Report>(), least = List<Depth>()
  for hour, stretches in hours {
    var caught = 0, told = 0
    for index, minute in [-3, 15, 47, 54] {
      stretch = stretches[index]
      caught += Int(stretch.hundredths else 0)
      if stretch.telling is :unsent { continue }
      var report = Report {
        ..at(hour * 60 + minute),
        kind: if minute < 0 { "SPECI" } else { "METAR" },
      }

      if caught > 0 and stretch.telling is :weather {
        report.weather = "RA"
        told = max(told, 1)
      } else if caught > 0 and stretch.telling is :amount {
        report.rain_1h = F64(caught) / 100.0
        told = caught * 254
      }

      reports.push(report)
    }

    least.push(told)
  }

  for hour, depth in rain_in(reports, 3) {
    if depth is some(known) { expect known >= least[hour] }

    // An hour whose own routine report is complete isn't left in doubt by another hour's rain.
    if hours[hour][3].telling is :amount {
      expect depth == hours[hour].sum(stretch => Int(stretch.hundredths else 0)) * 254
    }
  }
}
