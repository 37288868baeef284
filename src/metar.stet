// Reads a station's reports, which are METARs, as rain and temperature for each hour.
import json { Json }
import ./drying { Celsius }
import ./rain { Depth, Total }

// Rain is in inches, and each total ends at the report's time.
pub data Report {
  station: Text,
  unix_time: Int,
  latitude: F64? = none,
  longitude: F64? = none,
  kind: Text? = none,
  raw: Text? = none,
  weather: Text? = none,
  celsius: F64? = none,
  rain_1h: F64? = none,
  rain_3h: F64? = none,
  rain_6h: F64? = none,
  rain_24h: F64? = none,
}

pub Report is Json {
  station as "icaoId"
  unix_time as "obsTime"
  latitude as "lat"
  longitude as "lon"
  kind as "metarType"
  raw as "rawOb"
  weather as "wxString"
  celsius as "temp"
  rain_1h as "precip"
  rain_3h as "pcp3hr"
  rain_6h as "pcp6hr"
  rain_24h as "pcp24hr"
}

// What one station knows of each hour.
pub data Readings { rain: List<Depth?>, temperature: List<Celsius?> }

// Reads the `hour_count` hours from `start`. The reports may be repeated, and in any order.
pub fn readings(reports: [Report], start: Moment, hour_count: Size) -> Readings {
  var closing = List.filled(hour_count, List<Report>())
  for report in reports {
    if report.closed_hour(start) is some(hour) and 0 <= hour < hour_count {
      closing[hour].push(report)
    }
  }

  Readings {
    rain: hourly_rain(closing),
    temperature: closing.map(
      closers => closers.filter_map(report => Celsius.of(try report.celsius)).max()
    ),
  }
}

// `closing` has the reports that were made at the end of each hour.
fn hourly_rain(closing: [List<Report>]) -> List<Depth?> {
  var stated = List<Total>(), implied = List<Total>()
  for hour, reports in closing {
    stated.append(totals_ending(hour + 1, reports))
    if not reports.is_empty() and reports.all(report => report.implies_dry_hour()) {
      implied.push(Total { start: hour, end: hour + 1, depth: 0 })
    }
  }

  // If a total has rain that fits nowhere, then a blank amount within it was missing, and not dry.
  draft = rain.untangle(stated + implied, closing.size)
  unplaced = stated.filter(total => total.remainder(draft) > 0)
  implied.retain(dry => not unplaced.any(total => total.covers(dry.start)))
  rain.untangle(stated + implied, closing.size)
}

// A gauge is emptied at the routine report, just before the hour. Any other report has a running
// total, which that one repeats.
fn Report.closed_hour(self, start: Moment) -> Int? {
  made = try Moment.checked_from_seconds(@unix_time)
  end = made.round_up(1h)
  if @kind != "METAR" or end - made > 15m { return none }
  (end - start).seconds() / 3600 - 1
}

// A total that began before the history is left out, since its rain may have too.
fn totals_ending(end: Size, reports: [Report]) -> List<Total> {
  var totals = List<Total>()
  latest = reports.map(report => report.unix_time).max()
  for report in reports {
    // An earlier report only saw a part of the hour.
    last_hour = if report.unix_time == latest { report.caught(report.rain_1h) } else { none }
    periods = [
      (1, last_hour),
      (3, report.caught(report.rain_3h)),
      (6, report.caught(report.rain_6h)),
      (24, report.caught(report.rain_24h)),
    ]
    for (length, caught) in periods {
      if caught is some(depth) and length <= end {
        totals.push(Total { start: end - length, end, depth })
      }
    }
  }

  totals
}

// A station says that an hour was dry by leaving the amount out. That only counts if it has a
// working gauge, and doesn't also say that something is falling.
fn Report.implies_dry_hour(self) -> Bool {
  @rain_1h is none and @has_working_gauge() and not @is_wet()
}

// More than any day's rain on record.
const max_inches = 100.0

// Returns none if the amount is missing or can't be believed.
fn Report.caught(self, amount: F64?) -> Depth? {
  inches = try amount
  if @has_broken_gauge() or not (0.0 <= inches <= max_inches) { return none }
  if inches < 0.01 { return 0 }  // A trace is sent as 0.005.
  (inches * 25_400.0).round().to_int() else panic("the amount is in range")
}

// AO2 marks an automatic station that measures rain, and PNO one whose gauge isn't operating.
pub fn Report.has_working_gauge(self) -> Bool { @has_remark("AO2") and not @has_broken_gauge() }
fn Report.has_broken_gauge(self) -> Bool { @has_remark("PNO") }
fn Report.has_remark(self, code: Str) -> Bool { @raw is some(raw) and raw.words().has(code) }

const precipitation_codes = ["RA", "DZ", "SN", "SG", "PL", "GR", "GS", "UP"]

fn Report.is_wet(self) -> Bool {
  @weather is some(weather) and precipitation_codes.any(code => weather.contains(code))
}
