// Applies the past weather and the forecast to each bed.
import time
import zone { Zone }
import ./advice { Advice, Outlook }
import ./drying { Celsius }
import ./forecast { Forecast }
import ./garden { Bed, Can, Garden, Latitude }
import ./history { History }
import ./moisture { Moisture }
import ./rain { Depth }

// The forecast begins where the history ends, which is less than an hour before `now`.
pub data Conditions { past: History, coming: Forecast, now: Moment, local: Zone }

pub data Plan { moisture: Moisture, advice: Advice }

// Returns none if the bed isn't planted yet.
pub fn for_bed(bed: Bed, yard: Garden, conditions: Conditions) -> Plan? {
  require not bed.is_watered_after(conditions.now, conditions.local)

  if bed.planted > conditions.local.to_local(conditions.now).date { return none }

  heat = conditions.coming.hours.map(hour => hour.temperature)
  outlook = Outlook {
    demand: demands(bed, yard.latitude, conditions.local, conditions.past.end(), heat),
    rain_in: conditions.coming.hours_until_rain(),
  }

  present = moisture_now(bed, yard, conditions)
  Plan { moisture: present, advice: advice.advise(present, outlook, yard.can_for(bed)) }
}

fn moisture_now(bed: Bed, yard: Garden, conditions: Conditions) -> Moisture {
  past = conditions.past
  poured = poured_by_hour(pourings(bed, yard, conditions.local), past.start)
  wanted = demands(bed, yard.latitude, conditions.local, past.start, past.temperature)
  hours = List.filled_by(history.hour_count, hour => moisture.Hour {
    rain: past.rain[hour],
    watering: poured[hour],
    demand: wanted[hour],
  })

  var present = moisture.carry(bed.capacity(), hours)
  present.fill(poured[history.hour_count])
  present
}

// A watering, as the depth that it adds to its bed.
data Pouring { at: Moment, depth: Depth }

// No watering counts for more than the bed holds, so that adding them up can't overflow.
fn pourings(bed: Bed, yard: Garden, local: Zone) -> List<Pouring> {
  claim result.size == bed.watered.size
  claim every at, watering in bed.watered {
    result[at].at == watering.moment(local)
      and result[at].depth == min(
        watering.cans.units * yard.can_liters.units * 1000 / (100 * bed.area_m2.units),
        bed.soil.holds * bed.depth_cm,
      )
  }

  bed.watered.map(watering => Pouring {
    at: watering.moment(local),
    depth: min(yard.can_for(bed).poured(watering.cans), bed.capacity()),
  })
}

spec fn start_of(hour: Int, start: Moment) -> Int { start.micros() + hour * 3_600_000_000 }

spec fn poured_in(hour: Int, all: [Pouring], start: Moment) -> Int {
  all.sum(each => if start_of(hour, start) <= each.at.micros() < start_of(hour + 1, start) {
    each.depth
  } else {
    0
  })
}

// The extra item is for the hour that's under way, whose weather nobody has reported yet.
fn poured_by_hour(all: [Pouring], start: Moment) -> List<Depth> {
  claim result.size == history.hour_count + 1
  claim every hour, depth in result { depth == poured_in(hour, all, start) }

  // Since the history began, no watering is lost and none is poured twice.
  claim result.sum() == all.sum(each => if each.at >= start { each.depth } else { 0 })

  var poured = List<Depth>.filled(history.hour_count + 1, 0)
  for at, pouring in all {
    invariant poured.size == history.hour_count + 1
    invariant every hour, depth in poured { depth == poured_in(hour, all[..at], start) }
    invariant poured.sum() == all[..at].sum(each => if each.at >= start { each.depth } else { 0 })

    if pouring.at >= start { poured[(pouring.at - start) / 1h] += pouring.depth }
  }

  poured
}

// What a bed's crop wants in each hour from `start`, as it grows.
fn demands(
  bed: Bed,
  latitude: Latitude,
  local: Zone,
  start: Moment,
  heat: [Celsius],
) -> List<Depth> {
  List.filled_by(heat.size, hour => {
    date = local.to_local(start + 1h * hour).date
    thirst = drying.thirst(bed.crop, time.days_between(bed.planted, date))
    drying.hourly_demand(drying.sunlight(latitude, date), heat[hour], thirst)
  })
}
