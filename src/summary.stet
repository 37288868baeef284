// Words the results for the gardener.
import unicode
import zone { Zone }
import ./advice { Advice }
import ./garden { Bed }
import ./history { History }
import ./moisture { Moisture }
import ./plan { Conditions, Plan }
import ./rain { Depth }

// Lists the days that had rain, or may have.
pub fn past_rain(past: History, stations: [Text], local: Zone) -> Text {
  var days = Map<Text, Tally>(), whole = Tally {}
  for hour, depth in past.rain {
    day = local.format("%a %-d %b", past.time_of(hour))
    days.get_or_insert(day, Tally {}).add(depth, past.margin[hour])
    whole.add(depth, past.margin[hour])
  }

  var rows = List<List<Text>>()
  for day, tally in days {
    if not tally.is_dry() { rows.push(["  {day}", tally.amount()]) }
  }

  "Rain in the last {history.day_count} days, from {stations.join(", ")}: {whole.amount()}\n"
    + unicode.format_table(rows, [])
}

// The rain of some hours, of which `gaps` are unknown.
type Tally { hours: Int = 0, gaps: Int = 0, known: Depth = 0, may_be_short: Bool = false }

fn Tally.add(edit self, depth: Depth?, margin: Depth) {
  @hours += 1
  if depth is some(fell) { @known += fell } else { @gaps += 1 }
  if margin > 0 { @may_be_short = true }
}

fn Tally.is_dry(self) -> Bool { @known == 0 and @gaps == 0 and not @may_be_short }

fn Tally.amount(self) -> Text {
  known = "{(F64(@known) / 1000.0).to_fixed(1)} mm{if @may_be_short { " or more" } else { "" }}"
  if @gaps == 0 { return known }
  unknown = "{@gaps.with_noun("hour", "hours")} unknown"
  if @gaps == @hours { unknown } else { "{known}, and {unknown}" }
}

pub fn next_rain(conditions: Conditions) -> Text {
  if conditions.coming.is_guess { return "There's no forecast, so no bed waits for rain.\n" }
  match conditions.coming.hours_until_rain() {
    some(hours) => "Rain is likely by {time_in(hours, conditions)}.\n"
    none => "No useful rain is likely by {forecast_end(conditions)}.\n"
  }
}

// There's a plan for each bed that's planted.
pub fn beds(all_beds: [Bed], plans: [Plan?], conditions: Conditions) -> Text {
  require plans.size == all_beds.size

  var rows: List<List<Text>> = [["Bed", "Moisture", "Advice"]]
  for at, bed in all_beds {
    rows.push(match plans[at] {
      some(planned) => [
        bed.name,
        fullness(planned.moisture),
        instruction(planned.advice, conditions),
      ]
      none => [bed.name, "", "not planted until {bed.planted}"]
    })
  }

  unicode.format_table(rows, [:left, :right])
}

fn fullness(soil: Moisture) -> Text {
  least = soil.driest.level * 100 / soil.driest.capacity
  most = soil.wettest.level * 100 / soil.wettest.capacity
  if least == most { "{least}%" } else { "{least}-{most}%" }
}

fn instruction(given: Advice, conditions: Conditions) -> Text {
  match given {
    :water(count) => "water now: {cans(count)}"
    :check_soil(count) => "feel the soil: {cans(count)} now, unless it's still moist"
    :water_later(hours, count) => "can wait until {time_in(hours, conditions)}, then {cans(count)}"
    :too_shallow => "full, but too shallow to last an hour's heat"
    :wait_for_rain => "can wait for the rain"
    :has_enough => "can wait until at least {forecast_end(conditions)}"
  }
}

fn cans(count: Int) -> Text { count.with_noun("can", "cans") }

fn forecast_end(conditions: Conditions) -> Text {
  time_in(conditions.coming.hours.size, conditions)
}

fn time_in(hours: Int, conditions: Conditions) -> Text {
  conditions.local.format("%a %-d %b %H:%M", conditions.past.end() + 1h * hours)
}
