// Carries a bed's moisture through a history that may have gaps.
import ./bucket { Bucket, Capacity }
import ./rain { Depth }

// What a bed got in one hour, and what its crop wanted. `rain` is none if nobody reported it.
pub data Hour { rain: Depth?, watering: Depth = 0, demand: Depth = 0 }

// The bed as it is if no rain fell in the unreported hours, and as it is if they soaked it.
pub data Moisture { driest: Bucket, wettest: Bucket }

pub fn Moisture.fill(edit self, depth: Depth) {
  @driest.fill(depth)
  @wettest.fill(depth)
}

// A bed's real level, if it held `first` before these hours. `missed[i]` is what fell in hour i if
// it wasn't reported.
pub spec fn real_level(capacity: Capacity, first: Depth, hours: [Hour], missed: [Depth]) -> Int {
  claim 0 <= result <= capacity

  last = hours.last() else return min(first, capacity)
  before = real_level(capacity, first, hours[..hours.size - 1], missed)
  fell = last.rain else missed.get(hours.size - 1) else 0
  level_after_hour(capacity, before, last, fell)
}

spec fn level_after_hour(capacity: Capacity, level: Int, hour: Hour, fell: Int) -> Int {
  bucket.level_after_drying(capacity, min(level + hour.watering + fell, capacity), hour.demand)
}

pub spec fn are_downpours(missed: [Depth], hours: [Hour], capacity: Capacity) -> Bool {
  missed.size == hours.size and every depth in missed { depth >= capacity }
}

// Follows a bed that was half full before the first hour.
pub fn carry(capacity: Capacity, hours: [Hour]) -> Moisture {
  claim result.driest.capacity == capacity == result.wettest.capacity

  // The answer allows for whatever the bed held at first, and whatever fell in an unreported hour.
  claim every first: Depth, missed: List<Depth> {
    result.driest.level <= real_level(capacity, first, hours, missed) <= result.wettest.level
  }

  // Only a missing report leaves any doubt.
  claim result.driest.level == real_level(capacity, capacity / 2, hours, [])
  claim if hours.all(hour => hour.rain is not none) { result.wettest.level == result.driest.level }

  // The range is no wider than it has to be: a downpour in each unreported hour reaches its wet
  // end.
  claim every missed: List<Depth> {
    if are_downpours(missed, hours, capacity) {
      result.wettest.level == real_level(capacity, capacity / 2, hours, missed)
    }
  }

  // Half full is only a guess. If it's wrong, the range is out by no more, and in the same
  // direction.
  claim every first: Depth, missed: List<Depth> {
    result.driest.level - max(capacity / 2 - first, 0)
      <= real_level(capacity, first, hours, missed)
      <= result.wettest.level + max(first - capacity / 2, 0)
  } by {
    lead_never_grows(capacity, min(first, capacity / 2), max(first, capacity / 2), hours, missed)
  }

  var moisture = Moisture { driest: Bucket.empty(capacity), wettest: Bucket.empty(capacity) }
  moisture.fill(capacity / 2)
  for hour in hours { moisture.pass(hour) }

  moisture
}

fn Moisture.pass(edit self, hour: Hour) {
  spec capacity = old @driest.capacity
  proved require @driest.capacity == @wettest.capacity
  claim @driest.capacity == capacity == @wettest.capacity
  claim @driest.level == level_after_hour(capacity, old @driest.level, hour, hour.rain else 0)
  claim @wettest.level
    == level_after_hour(capacity, old @wettest.level, hour, hour.rain else capacity)
  claim every level: Depth, fell: Depth {
    if old @driest.level <= level <= old @wettest.level and fell == (hour.rain else fell) {
      @driest.level <= level_after_hour(capacity, level, hour, fell) <= @wettest.level
    }
  }

  @fill(hour.watering)
  match hour.rain {
    some(depth) => @fill(depth)
    none => @wettest.fill(@wettest.room())
  }

  // Drying keeps levels in order, so the real one stays between the two bounds.
  prove every drier: Depth, wetter: Depth {
    if drier <= wetter {
      bucket.level_after_drying(capacity, drier, hour.demand)
        <= bucket.level_after_drying(capacity, wetter, hour.demand)
    }
  } by {
    bucket.wetter_stays_wetter(capacity, drier, wetter, hour.demand)
  }

  @driest.dry(hour.demand)
  @wettest.dry(hour.demand)
}

proof fn lead_never_grows(
  capacity: Capacity,
  drier: Depth,
  wetter: Depth,
  hours: [Hour],
  missed: [Depth],
) {
  require drier <= wetter
  claim 0
    <= real_level(capacity, wetter, hours, missed) - real_level(capacity, drier, hours, missed)
    <= wetter - drier

  if hours.last() is some(last) {
    earlier = hours[..hours.size - 1]
    lead_never_grows(capacity, drier, wetter, earlier, missed)
    gain = last.watering + (last.rain else missed.get(hours.size - 1) else 0)
    low = min(real_level(capacity, drier, earlier, missed) + gain, capacity)
    high = min(real_level(capacity, wetter, earlier, missed) + gain, capacity)
    bucket.wetter_stays_wetter(capacity, low, high, last.demand)
    bucket.wetter_loses_more(capacity, low, high, last.demand)
  }
}
