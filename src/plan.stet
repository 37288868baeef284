// Applies the past weather and the forecast to each bed.
import time
import zone { Zone }
import ./advice { Advice, Outlook }
import ./drying { Celsius }
import ./forecast { Forecast }
import ./garden { Bed, Can, Garden, Latitude }
import ./history { History }
import ./moisture { Moisture }
import ./rain { Depth }

// The forecast begins where the history ends, which is less than an hour before `now`.
pub data Conditions { past: History, coming: Forecast, now: Moment, local: Zone }

pub data Plan { moisture: Moisture, advice: Advice }

// Returns none if the bed isn't planted yet.
pub fn for_bed(bed: Bed, yard: Garden, conditions: Conditions) -> Plan? {
  require not bed.is_watered_after(conditions.now, conditions.local)

  if bed.planted > conditions.local.to_local(conditions.now).date { return none }

  heat = conditions.coming.hours.map(hour => hour.temperature)
  outlook = Outlook {
    demand: demands(bed, yard.latitude, conditions.local, conditions.past.end(), heat),
    rain_in: conditions.coming.hours_until_rain(),
  }

  present = moisture_now(bed, yard, conditions)
  Plan { moisture: present, advice: advice.advise(present, outlook, yard.can_for(bed)) }
}

fn moisture_now(bed: Bed, yard: Garden, conditions: Conditions) -> Moisture {
  past = conditions.past

  // The extra item is for the hour that's under way, whose weather nobody has reported yet.
  var poured = List<Depth>.filled(history.hour_count + 1, 0)
  for watering in bed.watered {
    hour = (watering.moment(conditions.local) - past.start).seconds().floor_div(3600)
    if hour >= 0 { poured[hour] += yard.can_for(bed).poured(watering.cans) }
  }

  wanted = demands(bed, yard.latitude, conditions.local, past.start, past.temperature)
  hours = List.filled_by(history.hour_count, hour => moisture.Hour {
    rain: past.rain[hour],
    watering: poured[hour],
    demand: wanted[hour],
  })

  var present = moisture.carry(bed.capacity(), hours)
  present.fill(poured[history.hour_count])
  present
}

// What a bed's crop wants in each hour from `start`, as it grows.
fn demands(
  bed: Bed,
  latitude: Latitude,
  local: Zone,
  start: Moment,
  heat: [Celsius],
) -> List<Depth> {
  List.filled_by(heat.size, hour => {
    date = local.to_local(start + 1h * hour).date
    thirst = drying.thirst(bed.crop, time.days_between(bed.planted, date))
    drying.hourly_demand(drying.sunlight(latitude, date), heat[hour], thirst)
  })
}
