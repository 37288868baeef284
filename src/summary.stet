// Words the results for the gardener.
import unicode
import zone { Zone }
import ./history { History }
import ./rain { Depth }

// Lists the days that had rain, or may have.
pub fn past_rain(past: History, stations: [Text], local: Zone) -> Text {
  var days = Map<Text, List<Depth?>>()
  for hour, depth in past.rain {
    days.get_or_insert(local.format("%a %-d %b", past.time_of(hour)), []).push(depth)
  }

  var rows = List<List<Text>>()
  for day, hours in days {
    if hours.any(depth => depth != 0) { rows.push(["  {day}", amount(hours)]) }
  }

  "Rain in the last {history.day_count} days, from {stations.join(", ")}: {amount(past.rain)}\n"
    + unicode.format_table(rows, [])
}

fn amount(hours: [Depth?]) -> Text {
  known = "{(F64(rain.known_rain(hours)) / 1000.0).to_fixed(1)} mm"
  gaps = hours.count(depth => depth is none)
  if gaps == 0 { return known }
  unknown = "{gaps.with_noun("hour", "hours")} unknown"
  if gaps == hours.size { unknown } else { "{known}, and {unknown}" }
}
