// Applies the past weather and the forecast to each bed.
import time
import zone { Zone }
import ./advice { Advice, Outlook }
import ./bucket { Capacity }
import ./drying { Celsius }
import ./forecast { Forecast }
import ./garden { Bed, Can, Garden, Latitude }
import ./history { History }
import ./moisture { Moisture }
import ./rain { Depth }

// The forecast begins where the history ends, which is less than an hour before `now`.
pub data Conditions { past: History, coming: Forecast, now: Moment, local: Zone }

pub data Plan { moisture: Moisture, advice: Advice }

// Returns none if the bed isn't planted yet.
pub fn for_bed(bed: Bed, yard: Garden, conditions: Conditions) -> Plan? {
  require not bed.is_watered_after(conditions.now, conditions.local)

  claim (result is none) == (bed.planted > conditions.local.to_local(conditions.now).date)

  spec capacity = bed.capacity()
  spec hours = past_hours(bed, yard, conditions)
  spec just_poured =
    poured_in(history.hour_count, pourings(bed, yard, conditions.local), conditions.past.start)
  spec ahead = outlook(bed, yard, conditions)

  // Whatever it held at first, and whatever fell in the unreported hours, the bed is within its
  // range, and may be at either end.
  claim if result is some(plan) {
    plan.moisture.driest.capacity == capacity == plan.moisture.wettest.capacity
      and plan.moisture.driest.level == level_now(capacity, 0, hours, [], just_poured)
      and every first: Depth, missed: List<Depth> {
        plan.moisture.driest.level
          <= level_now(capacity, first, hours, missed, just_poured)
          <= plan.moisture.wettest.level
      }
  }

  claim every missed: List<Depth> {
    if result is some(plan) and moisture.are_downpours(missed, hours, capacity) {
      plan.moisture.wettest.level == level_now(capacity, capacity, hours, missed, just_poured)
    }
  }

  // The advice is for this bed, can and forecast, so all that `advise` claims is true of it.
  claim if result is some(plan) {
    plan.advice
      == advice.advise(plan.moisture, ahead, Can { liters: yard.can_liters, area_m2: bed.area_m2 })
  }

  // A bed that's told to wait for rain has rain coming, and is still half full when it has fallen.
  claim if result is some(plan) and plan.advice is :wait_for_rain {
    conditions.coming.hours_until_rain() is some(wait) and every first: Depth, missed: List<Depth> {
      level_now(capacity, first, hours, missed, just_poured) - ahead.demand[..wait].sum()
        >= capacity / 2
    }
  }

  // With a full history since its last soaking, she's never sent to feel the soil.
  claim if result is some(plan) and moisture.is_settled(capacity, hours) {
    plan.moisture.wettest == plan.moisture.driest and plan.advice is not :check_soil(_)
  }

  if bed.planted > conditions.local.to_local(conditions.now).date { return none }

  var present = moisture.carry(bed.capacity(), past_hours(bed, yard, conditions))
  present.fill(
    poured_by_hour(pourings(bed, yard, conditions.local), conditions.past.start)[history.hour_count]
  )
  Plan {
    moisture: present,
    advice: advice.advise(present, outlook(bed, yard, conditions), yard.can_for(bed)),
  }
}

// The level of a bed that held `first` before these hours, and has just been watered.
spec fn level_now(
  capacity: Capacity,
  first: Depth,
  hours: [moisture.Hour],
  missed: [Depth],
  just_poured: Int,
) -> Int {
  min(moisture.real_level(capacity, first, hours, missed) + just_poured, capacity)
}

fn past_hours(bed: Bed, yard: Garden, conditions: Conditions) -> List<moisture.Hour> {
  claim result.size == history.hour_count

  // An unknown hour reaches the bucket as unknown, and each has its own waterings and heat.
  claim every at, hour in result {
    hour.rain == conditions.past.rain[at]
      and hour.margin == conditions.past.margin[at]
      and hour.watering
        == poured_in(at, pourings(bed, yard, conditions.local), conditions.past.start)
      and hour.demand == demand_at(
        bed,
        yard.latitude,
        conditions.local,
        conditions.past.start + 1h * at,
        conditions.past.temperature[at],
      )
  }

  past = conditions.past
  poured = poured_by_hour(pourings(bed, yard, conditions.local), past.start)
  List.filled_by(history.hour_count, hour => moisture.Hour {
    rain: past.rain[hour],
    margin: past.margin[hour],
    watering: poured[hour],
    demand: demand_at(
      bed,
      yard.latitude,
      conditions.local,
      past.time_of(hour),
      past.temperature[hour],
    ),
  })
}

fn outlook(bed: Bed, yard: Garden, conditions: Conditions) -> Outlook {
  // A bed is judged against the forecast's own rain and heat, from where the history ends.
  claim result.rain_in == conditions.coming.hours_until_rain()
  claim result.demand.size == conditions.coming.hours.size
  claim every at, hour in conditions.coming.hours {
    result.demand[at] == demand_at(
      bed,
      yard.latitude,
      conditions.local,
      conditions.past.start + 14 * 24h + 1h * at,
      hour.temperature,
    )
  }

  coming = conditions.coming
  Outlook {
    demand: List.filled_by(
      coming.hours.size,
      hour => demand_at(
        bed,
        yard.latitude,
        conditions.local,
        conditions.past.end() + 1h * hour,
        coming.hours[hour].temperature,
      ),
    ),
    rain_in: coming.hours_until_rain(),
  }
}

// A watering, as the depth that it adds to its bed.
data Pouring { at: Moment, depth: Depth }

// No watering counts for more than the bed holds, so that adding them up can't overflow.
fn pourings(bed: Bed, yard: Garden, local: Zone) -> List<Pouring> {
  claim result.size == bed.watered.size
  claim every at, watering in bed.watered {
    result[at].at == watering.moment(local)
      and result[at].depth == min(
        watering.cans.units * yard.can_liters.units * 1000 / (100 * bed.area_m2.units),
        bed.soil.holds * bed.depth_cm,
      )
  }

  bed.watered.map(watering => Pouring {
    at: watering.moment(local),
    depth: min(yard.can_for(bed).poured(watering.cans), bed.capacity()),
  })
}

spec fn start_of(hour: Int, start: Moment) -> Int { start.micros() + hour * 3_600_000_000 }

spec fn poured_in(hour: Int, all: [Pouring], start: Moment) -> Int {
  all.sum(each => if start_of(hour, start) <= each.at.micros() < start_of(hour + 1, start) {
    each.depth
  } else {
    0
  })
}

// The extra item is for the hour that's under way, whose weather nobody has reported yet.
fn poured_by_hour(all: [Pouring], start: Moment) -> List<Depth> {
  claim result.size == history.hour_count + 1
  claim every hour, depth in result { depth == poured_in(hour, all, start) }

  // Since the history began, no watering is lost and none is poured twice.
  claim result.sum() == all.sum(each => if each.at >= start { each.depth } else { 0 })

  var poured = List<Depth>.filled(history.hour_count + 1, 0)
  for pouring in all {
    if pouring.at >= start { poured[(pouring.at - start) / 1h] += pouring.depth }
  }

  poured
}

// What a bed's crop wants in the hour from `start`, at the size that it is then.
fn demand_at(bed: Bed, latitude: Latitude, local: Zone, start: Moment, heat: Celsius) -> Depth {
  date = local.to_local(start).date
  thirst = drying.thirst(bed.crop, time.days_between(bed.planted, date))
  drying.hourly_demand(drying.sunlight(latitude, date), heat, thirst)
}
