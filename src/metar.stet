// Reads a station's reports, which are METARs, as rain and temperature for each hour.
import json { Json }
import ./drying { Celsius }
import ./rain { Depth, Total, counted }

// Rain is in inches, and each total ends at the report's time.
pub data Report {
  station: Text,
  unix_time: Int,
  latitude: F64? = none,
  longitude: F64? = none,
  kind: Text? = none,
  raw: Text? = none,
  weather: Text? = none,
  celsius: F64? = none,
  rain_1h: F64? = none,
  rain_3h: F64? = none,
  rain_6h: F64? = none,
  rain_24h: F64? = none,
}

pub Report is Json {
  station as "icaoId"
  unix_time as "obsTime"
  latitude as "lat"
  longitude as "lon"
  kind as "metarType"
  raw as "rawOb"
  weather as "wxString"
  celsius as "temp"
  rain_1h as "precip"
  rain_3h as "pcp3hr"
  rain_6h as "pcp6hr"
  rain_24h as "pcp24hr"
}

// What one station knows of each hour.
pub data Readings { rain: List<Depth?>, temperature: List<Celsius?> }

pub fn Readings.is_empty(self) -> Bool {
  @rain.all(depth => depth is none) and @temperature.all(heat => heat is none)
}

// A routine report from the last 15 minutes of this hour of the history.
spec fn closes(report: Report, start: Moment, hour: Int) -> Bool {
  end = start.seconds() + 3600 * (hour + 1)
  report.kind == "METAR" and end - 15 * 60 <= report.unix_time <= end
}

pub spec fn closers(reports: [Report], start: Moment, hour: Int) -> [Report] {
  reports.filter(report => closes(report, start, hour))
}

// One of an hour's closing reports says that the gauge caught `depth` in the last `length` hours.
spec fn states(reports: [Report], length: Int, depth: Depth) -> Bool {
  any report in reports {
    match length {
      1 => report.caught(report.rain_1h) == depth
        and every other in reports { other.unix_time <= report.unix_time }
      3 => report.caught(report.rain_3h) == depth
      6 => report.caught(report.rain_6h) == depth
      24 => report.caught(report.rain_24h) == depth
      else => false
    }
  }
}

// An hour has closing reports, and none has an amount, a faulty gauge or falling rain.
spec fn are_blank(reports: [Report]) -> Bool {
  reports.size > 0 and every report in reports {
    report.rain_1h is none
      and report.has_remark("AO2")
      and not report.has_remark("PNO")
      and not report.is_wet()
  }
}

pub spec fn is_stated(total: Total, reports: [Report], start: Moment, hour_count: Int) -> Bool {
  opaque
  total.end <= hour_count
    and states(closers(reports, start, total.end - 1), total.end - total.start, total.depth)
    and not was_broken(total.start, total.end, reports, start)
    and not is_exceeded(
      total,
      lead_up(closers(reports, start, total.end - 1), reports, start, total.end - 1),
    )
}

pub spec fn is_blank(hour: Int, reports: [Report], start: Moment) -> Bool {
  opaque
  are_blank(closers(reports, start, hour))
    and not was_broken(hour, hour + 1, reports, start)
    and not any earlier in lead_up(closers(reports, start, hour), reports, start, hour) {
      earlier.tells_of_rain()
    }
}

spec fn is_in_total(hour: Int, reports: [Report], start: Moment, hour_count: Int) -> Bool {
  any total: Total {
    is_stated(total, reports, start, hour_count) and total.start <= hour < total.end
  }
}

// Some report is about this hour: it's blank, or a total includes it.
pub spec fn is_reported(hour: Int, reports: [Report], start: Moment, hour_count: Int) -> Bool {
  is_blank(hour, reports, start) or is_in_total(hour, reports, start, hour_count)
}

// No two totals partly overlap. Stations send them at fixed times of day, which sees to that.
spec fn are_on_schedule(reports: [Report], start: Moment, hour_count: Int) -> Bool {
  every a: Total, b: Total {
    if is_stated(a, reports, start, hour_count) and is_stated(b, reports, start, hour_count) {
      not (a.start < b.start < a.end < b.end)
    }
  }
}

// A history has just the rain of each total, and none in a blank hour.
spec fn agree_with(history: [Depth?], reports: [Report], start: Moment) -> Bool {
  (every total: Total {
    if total.end <= history.size and is_stated(total, reports, start, history.size) {
      counted(history, total.start, total.end) == total.depth
    }
  })
    and every hour in 0..history.size {
      if is_blank(hour, reports, start) { counted(history, hour, hour + 1) == 0 }
    }
}

// Reads the `hour_count` hours from `start`. The reports may be repeated, and in any order.
pub fn readings(reports: [Report], start: Moment, hour_count: Size) -> Readings {
  claim result.rain.size == hour_count and result.temperature.size == hour_count

  // An hour is unknown if no report is about it, and only then.
  claim every hour in 0..hour_count {
    (result.rain[hour] is not none) == is_reported(hour, reports, start, hour_count)
  }

  // No rain is counted twice, however often it's reported.
  claim every total: Total {
    if total.end <= hour_count and is_stated(total, reports, start, hour_count) {
      counted(result.rain, total.start, total.end) <= total.depth
    }
  }

  // A total's rain is left out only if it fits nowhere, and never because an amount was blank.
  claim every hour in 0..hour_count {
    result.rain[hour] is none
      or (any total: Total {
        is_stated(total, reports, start, hour_count)
          and total.start <= hour < total.end <= hour_count
          and counted(result.rain, total.start, total.end) == total.depth
      })
      or (result.rain[hour] == 0 and not is_in_total(hour, reports, start, hour_count))
  }

  // If the reports are true and on schedule, each total is counted exactly, and blank hours stay
  // dry.
  claim every fell: List<Depth?> {
    if fell.size == hour_count
        and are_on_schedule(reports, start, hour_count)
        and agree_with(fell, reports, start) {
      agree_with(result.rain, reports, start)
    }
  }

  closing = by_hour(reports, start, hour_count)
  stated = stated_totals(reports, start, hour_count)
  blank = blank_hours(reports, start, hour_count)
  prove every total: Total {
    stated.has(total) == is_stated(total, reports, start, hour_count)
  }

  prove every hour in 0..hour_count {
    blank.has(Total { start: hour, end: hour + 1, depth: 0 }) == is_blank(hour, reports, start)
  }

  Readings {
    rain: hourly_rain(stated, blank, hour_count),
    temperature: closing.map(
      in_hour => in_hour.filter_map(report => Celsius.of(try report.celsius)).max()
    ),
  }
}

// Lists the reports that were made at the end of each hour.
fn by_hour(reports: [Report], start: Moment, hour_count: Size) -> List<List<Report>> {
  claim result.size == hour_count
  claim every hour in 0..hour_count { identical(result[hour], closers(reports, start, hour)) }

  var closing = List.filled(hour_count, List<Report>())
  for at, report in reports {
    invariant every hour in 0..hour_count {
      identical(closing[hour], closers(reports[..at], start, hour))
    }

    if report.closed_hour(start) is some(hour) and 0 <= hour < hour_count {
      closing[hour].push(report)
    }
  }

  closing
}

// The reports that came before the last of an hour's `closing` ones, since the gauge was emptied.
fn lead_up(closing: [Report], reports: [Report], start: Moment, hour: Int) -> List<Report> {
  latest = closing.map(report => report.unix_time).max() else return []
  reports.filter(
    report => i128(latest) - 3600 < report.unix_time < latest
      and report.closed_hour(start) != hour - 1
  )
}

// A running total can't fall, so an hour's amount that's less than an earlier one isn't all of it.
fn is_exceeded(total: Total, earlier: [Report]) -> Bool {
  total.end == total.start + 1
    and earlier.any(report => (report.caught(report.rain_1h) else 0) > total.depth)
}

// A gauge that was out of order at any time in the hours `first..end` may have missed rain. They
// begin at the previous hour's closing report, up to 15 minutes early.
fn was_broken(first: Int, end: Int, reports: [Report], start: Moment) -> Bool {
  from = start.seconds() + 3600 * first - 15 * 60
  until = start.seconds() + 3600 * end
  reports.any(
    report => from < report.unix_time <= until
      and report.has_broken_gauge()
      and report.closed_hour(start) != first - 1
  )
}

fn stated_totals(reports: [Report], start: Moment, hour_count: Size) -> List<Total> {
  claim every total: Total {
    result.has(total) == is_stated(total, reports, start, hour_count)
  }

  claim every total in result { total.end <= hour_count }

  var totals = List<Total>()
  for hour, closing in by_hour(reports, start, hour_count) {
    invariant every total: Total {
      totals.has(total) == (total.end <= hour and is_stated(total, reports, start, hour_count))
    }

    earlier = lead_up(closing, reports, start, hour)
    totals.append(
      totals_ending(hour + 1, closing).filter(
        total => not is_exceeded(total, earlier)
          and not was_broken(total.start, total.end, reports, start)
      )
    )
  }

  totals
}

// Gives a total of 0 for each hour whose reports imply that it was dry.
fn blank_hours(reports: [Report], start: Moment, hour_count: Size) -> List<Total> {
  claim every total: Total {
    result.has(total)
      == (total.end == total.start + 1
        and total.end <= hour_count
        and total.depth == 0
        and is_blank(total.start, reports, start))
  }

  var totals = List<Total>()
  for hour, closing in by_hour(reports, start, hour_count) {
    if not closing.is_empty()
        and closing.all(report => report.implies_dry_hour())
        and not was_broken(hour, hour + 1, reports, start)
        and not lead_up(closing, reports, start, hour).any(report => report.tells_of_rain()) {
      totals.push(Total { start: hour, end: hour + 1, depth: 0 })
    }
  }

  totals
}

fn hourly_rain(stated: List<Total>, blank: List<Total>, hour_count: Size) -> List<Depth?> {
  proved require every total in stated { total.end <= hour_count }
  proved require every dry in blank { dry.start + 1 == dry.end <= hour_count and dry.depth == 0 }
  claim result.size == hour_count
  claim every total in stated { counted(result, total.start, total.end) <= total.depth }
  claim every hour in 0..hour_count {
    (result[hour] is not none)
      == (stated.any(total => total.covers(hour)) or blank.any(dry => dry.start == hour))
  }

  claim every hour in 0..hour_count {
    if stated.any(total => total.covers(hour)) {
      rain.is_accounted_for(result, hour, stated)
    } else {
      (result[hour] else 0) == 0
    }
  }

  claim every fell: List<Depth?> {
    if fell.size == hour_count
        and rain.are_nested(stated + blank)
        and rain.are_true(stated + blank, fell) {
      rain.are_true(stated + blank, result)
    }
  }

  // If a total has rain that fits nowhere, then a blank amount within it was missing, and not dry.
  // Moving rain into that hour can leave another total short, so this goes on until none is.
  var implied = blank
  loop {
    invariant every dry in implied { blank.has(dry) }
    invariant every dry in blank {
      implied.has(dry) or stated.any(total => total.covers(dry.start))
    }

    invariant every fell: List<Depth?> {
      if fell.size == hour_count
          and rain.are_nested(stated + blank)
          and rain.are_true(stated + blank, fell) {
        implied == blank
      }
    }

    decreases implied.size

    history = rain.untangle(copy stated + copy implied, hour_count)
    unplaced = stated.filter(total => total.remainder(history) > 0)
    still_dry = implied.filter(dry => not unplaced.any(total => total.covers(dry.start)))
    if still_dry.size == implied.size { return history }
    implied = still_dry
  }
}

// A gauge is emptied at the routine report, just before the hour. Any other report has a running
// total, which that one repeats.
fn Report.closed_hour(self, start: Moment) -> Int? {
  claim every hour: Size { (result == hour) == closes(self, start, hour) }

  seconds = i128(@unix_time) - start.seconds()
  if @kind != "METAR" or 0 < seconds.floor_mod(3600) < 45 * 60 { return none }
  Int((seconds - 1).floor_div(3600))
}

// A total that began before the history is left out, since its rain may have too.
fn totals_ending(end: Size, reports: [Report]) -> List<Total> {
  claim every total: Total {
    result.has(total) == (total.end == end and states(reports, end - total.start, total.depth))
  }

  var totals = List<Total>()
  latest = reports.map(report => report.unix_time).max()
  for at, report in reports {
    invariant every total: Total {
      totals.has(total)
        == (total.end == end and any done in reports[..at] {
          done.total_for(end - total.start, done.unix_time == latest) == total.depth
        })
    }

    for length in [1, 3, 6, 24] {
      if report.total_for(length, report.unix_time == latest) is some(depth) and length <= end {
        totals.push(Total { start: end - length, end, depth })
      }
    }
  }

  totals
}

// The rain of the last `length` hours. If there's a later report, this one only saw a part of its
// hour.
fn Report.total_for(self, length: Int, is_latest: Bool) -> Depth? {
  match length {
    1 if is_latest => @caught(@rain_1h)
    3 => @caught(@rain_3h)
    6 => @caught(@rain_6h)
    24 => @caught(@rain_24h)
    else => none
  }
}

// A station says that an hour was dry by leaving the amount out. That only counts if it has a
// working gauge, and doesn't also say that something is falling.
fn Report.implies_dry_hour(self) -> Bool {
  @rain_1h is none and @has_working_gauge() and not @is_wet()
}

// More than any day's rain on record.
const max_inches = 100.0

// Returns none if the amount is missing or can't be believed.
fn Report.caught(self, amount: F64?) -> Depth? {
  claim never panics
  claim (result is not none)
    == (amount is some(inches) and 0.0 <= inches <= 100.0 and not @has_remark("PNO"))

  // A trace is no rain, and anything more is right to a micrometer.
  claim if result is some(depth) and amount is some(inches) {
    if inches < 0.01 { depth == 0 } else { (F64(depth) - inches * 25_400.0).abs() <= 1.0 }
  }

  inches = try amount
  if @has_broken_gauge() or not (0.0 <= inches <= max_inches) { return none }
  if inches < 0.01 { return 0 }  // A trace is sent as 0.005.
  (inches * 25_400.0).round().to_int() else panic("the amount is in range")
}

// AO2 marks an automatic station that measures rain, and PNO one whose gauge isn't operating.
pub fn Report.has_working_gauge(self) -> Bool { @has_remark("AO2") and not @has_broken_gauge() }
fn Report.has_broken_gauge(self) -> Bool { @has_remark("PNO") }
fn Report.has_remark(self, code: Str) -> Bool { @raw is some(raw) and raw.words().has(code) }

const precipitation_codes = ["RA", "DZ", "SN", "SG", "PL", "GR", "GS", "UP"]

// Something is falling, or has since the last routine report.
fn Report.is_wet(self) -> Bool {
  (@weather is some(weather) and precipitation_codes.any(code => weather.contains(code)))
    or (@raw is some(raw) and raw.words().any(word => times_precipitation(word)))
}

// A remark such as RAB05E40 or TSB02SNE10 says when something began or ended falling.
fn times_precipitation(word: Str) -> Bool {
  precipitation_codes.any(
    code => word.cut_text(code).1 is some(rest) and rest.bytes is ['B' | 'E', '0'..='9', ..]
  )
}

fn Report.tells_of_rain(self) -> Bool { (@caught(@rain_1h) else 0) > 0 or @is_wet() }
