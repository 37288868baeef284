// Decides whether a bed needs water, and how many cans.
import ./bucket { Bucket }
import ./garden { Can, depth_of }
import ./moisture { Moisture }
import ./rain { Depth }

// The gardener waters once a day, so a bed that won't last this long can't be left.
pub const hours_between_visits = 24

// What a bed's crop will want in each coming hour, and how many hours it is until the next likely
// rain has fallen.
pub data Outlook { demand: List<Depth>, rain_in: Size? }
  where demand.size >= hours_between_visits and (rain_in else 0) <= demand.size

pub type Advice =
  | water(cans: Int)
  | check_soil(cans: Int)  // It needs these cans, unless it's near the wet end of its range.
  | water_later(hours: Size, cans: Int)
  | too_shallow  // It's full, but one hour of drying will leave it thirsty.
  | wait_for_rain
  | has_enough  // It outlasts the forecast, with no rain.

// The bed's level after these hours, with no rain or watering.
spec fn level_after(bed: Bucket, demand: [Depth]) -> Int {
  claim result >= 0
  claim (result >= bed.capacity / 2) == (bed.level - demand.sum() >= bed.capacity / 2)
  claim if result >= bed.capacity / 2 { result == bed.level - demand.sum() }

  last = demand.last() else return bed.level
  bucket.level_after_drying(bed.capacity, level_after(bed, demand[..demand.size - 1]), last)
}

spec fn stays_half_full(bed: Bucket, demand: [Depth]) -> Bool {
  level_after(bed, demand) >= bed.capacity / 2
}

spec fn reaches_rain(bed: Bucket, outlook: Outlook) -> Bool {
  outlook.rain_in is some(hours) and stays_half_full(bed, outlook.demand[..hours])
}

// The bed has room, and will be thirsty within a day and before the rain.
spec fn needs_water_now(bed: Bucket, outlook: Outlook) -> Bool {
  bed.level < bed.capacity
    and not stays_half_full(bed, outlook.demand[..24])
    and not reaches_rain(bed, outlook)
}

// If they're poured `delay` hours from now, these cans fill the bed or see it through to the rain.
spec fn are_enough(cans: Int, can: Can, bed: Bucket, outlook: Outlook, delay: Int) -> Bool {
  water = bed.level + depth_of(can, cans)
  water - outlook.demand[..delay].sum() >= bed.capacity
    or (outlook.rain_in is some(hours)
      and water - outlook.demand[..hours].sum() >= bed.capacity / 2)
}

spec fn are_just_enough(cans: Int, can: Can, bed: Bucket, outlook: Outlook, delay: Int) -> Bool {
  cans >= 0
    and are_enough(cans, can, bed, outlook, delay)
    and (cans == 0 or not are_enough(cans - 1, can, bed, outlook, delay))
}

// Every promise is made for the driest that the bed can be.
pub fn advise(moisture: Moisture, outlook: Outlook, can: Can) -> Advice {
  spec driest = moisture.driest

  // Watering is postponed for rain if the bed can last until then, and only then.
  claim (result is :wait_for_rain) == reaches_rain(driest, outlook)

  // No other bed is left to go thirsty, and only a full one is put off for less than a day.
  claim if result is :has_enough { stays_half_full(driest, outlook.demand) }
  claim if result is :water_later(hours, _) {
    hours < outlook.demand.size
      and stays_half_full(driest, outlook.demand[..hours])
      and not stays_half_full(driest, outlook.demand[..hours + 1])
      and (hours >= 24 or driest.level == driest.capacity)
  }

  claim if result is :too_shallow {
    driest.level == driest.capacity
      and any wanted in outlook.demand { driest.capacity - wanted < driest.capacity / 2 }
  }

  // The cans are enough, and none is spare.
  claim if result is :water(cans) | :check_soil(cans) {
    cans > 0 and are_just_enough(cans, can, driest, outlook, 0)
  }

  claim if result is :water_later(hours, cans) {
    hours > 0 and cans > 0 and are_just_enough(cans, can, driest, outlook, hours)
  }

  // She's told to water if both ends of the range need it now, and to feel the soil if only the dry
  // end does.
  claim (result is :water(_))
    == (needs_water_now(driest, outlook) and needs_water_now(moisture.wettest, outlook))
  claim (result is :check_soil(_))
    == (needs_water_now(driest, outlook) and not needs_water_now(moisture.wettest, outlook))

  // She's never sent to feel a bed whose level is known, or one that's sure to last the day.
  claim if result is :check_soil(_) {
    moisture.wettest != driest and not stays_half_full(driest, outlook.demand[..24])
  }

  // She's never told outright to water a bed that may last for a day, or until
  // the rain, wherever in its range the bed really is.
  claim every real: Bucket {
    if result is :water(_)
        and real.capacity == moisture.wettest.capacity
        and real.level <= moisture.wettest.level {
      not stays_half_full(real, outlook.demand[..24]) and not reaches_rain(real, outlook)
    }
  }

  bed = moisture.driest
  if lasts_until_rain(bed, outlook) { return :wait_for_rain }
  hours = hours_until_thirsty(bed, outlook.demand) else return :has_enough
  if not is_due(bed, outlook) {
    depth = shortfall(bed, outlook, hours)
    return if depth == 0 { :too_shallow } else { :water_later(hours, can.count_for(depth)) }
  }

  cans = can.count_for(shortfall(bed, outlook, 0))
  if is_due(moisture.wettest, outlook) { :water(cans) } else { :check_soil(cans) }
}

fn lasts(bed: Bucket, demand: [Depth]) -> Bool { demand.sum() <= bed.reserve() }

fn lasts_until_rain(bed: Bucket, outlook: Outlook) -> Bool {
  outlook.rain_in is some(hours) and lasts(bed, outlook.demand[..hours])
}

fn is_due(bed: Bucket, outlook: Outlook) -> Bool {
  bed.room() > 0
    and not lasts(bed, outlook.demand[..hours_between_visits])
    and not lasts_until_rain(bed, outlook)
}

// Returns none if the bed lasts through all of these hours.
fn hours_until_thirsty(bed: Bucket, demand: [Depth]) -> Size? {
  claim match result {
    some(hours) => hours < demand.size
      and (hours == 0 or demand[..hours].sum() <= bed.reserve())
      and every later in hours + 1..=demand.size { demand[..later].sum() > bed.reserve() }
    none => demand.is_empty() or demand.sum() <= bed.reserve()
  }

  var used = 0
  for hour, wanted in demand {
    used += wanted
    if used > bed.reserve() { return hour }
  }

  none
}

// What to pour `delay` hours from now: enough to fill the bed, or to reach the rain if that's less.
fn shortfall(bed: Bucket, outlook: Outlook, delay: Size) -> Depth {
  to_fill = bed.room() + outlook.demand[..delay].sum()
  hours = outlook.rain_in else return to_fill
  min(to_fill, outlook.demand[..hours].sum() - bed.reserve())
}
