// Carries a bed's moisture through a history that may have gaps.
import ./bucket { Bucket, Capacity }
import ./rain { Depth }

// What a bed got in one hour, and what its crop wanted. `rain` is none if nobody reported it, and
// otherwise may be short by `margin`.
pub data Hour { rain: Depth?, margin: Depth = 0, watering: Depth = 0, demand: Depth = 0 }

// The bed as it is if it began empty and got only the known rain, and as it is if it began full
// and got all that may have fallen.
pub data Moisture { driest: Bucket, wettest: Bucket }

pub fn Moisture.fill(edit self, depth: Depth) {
  @driest.fill(depth)
  @wettest.fill(depth)
}

// A bed's real level, if it held `first` before these hours. `missed[i]` is the rain of hour i that
// the history lacks, which is no more than its margin if it has a value.
pub spec fn real_level(capacity: Capacity, first: Depth, hours: [Hour], missed: [Depth]) -> Int {
  claim 0 <= result <= capacity

  last = hours.last() else return min(first, capacity)
  before = real_level(capacity, first, hours[..hours.size - 1], missed)
  level_after_hour(capacity, before, last, missed.get(hours.size - 1) else 0)
}

spec fn level_after_hour(capacity: Capacity, level: Int, hour: Hour, missed: Int) -> Int {
  fell = if hour.rain is some(known) { known + min(missed, hour.margin) } else { missed }
  bucket.level_after_drying(capacity, min(level + hour.watering + fell, capacity), hour.demand)
}

pub spec fn are_downpours(missed: [Depth], hours: [Hour], capacity: Capacity) -> Bool {
  missed.size == hours.size and every depth in missed { depth >= capacity }
}

// Some hour brought enough to fill an empty bed, and all the rain from then on is known.
pub spec fn is_settled(capacity: Capacity, hours: [Hour]) -> Bool {
  last = hours.last() else return false
  last.rain is some(fell)
    and (last.watering + fell >= capacity
      or (last.margin == 0 and is_settled(capacity, hours[..hours.size - 1])))
}

// Nobody knows what a bed held before the first hour, so it starts as anything from empty to full.
pub fn carry(capacity: Capacity, hours: [Hour]) -> Moisture {
  claim result.driest.capacity == capacity == result.wettest.capacity

  // The answer allows for whatever the bed held at first, and whatever fell in an unreported hour.
  claim every first: Depth, missed: List<Depth> {
    result.driest.level <= real_level(capacity, first, hours, missed) <= result.wettest.level
  }

  // The range is no wider than it has to be. An empty bed that missed no rain reaches its dry end,
  // and a full one with a downpour in each unreported hour reaches its wet end.
  claim result.driest.level == real_level(capacity, 0, hours, [])
  claim every missed: List<Depth> {
    if are_downpours(missed, hours, capacity) {
      result.wettest.level == real_level(capacity, capacity, hours, missed)
    }
  }

  // Once a bed has been soaked, only a later missing report leaves any doubt.
  claim if is_settled(capacity, hours) { result.wettest.level == result.driest.level }

  var moisture = Moisture { driest: Bucket.empty(capacity), wettest: Bucket.empty(capacity) }
  moisture.wettest.fill(capacity)
  for hour in hours { moisture.pass(hour) }

  moisture
}

fn Moisture.pass(edit self, hour: Hour) {
  spec capacity = old @driest.capacity
  proved require @driest.capacity == @wettest.capacity
  claim @driest.capacity == capacity == @wettest.capacity
  claim @driest.level == level_after_hour(capacity, old @driest.level, hour, 0)
  claim @wettest.level == level_after_hour(capacity, old @wettest.level, hour, capacity)
  claim every level: Depth, missed: Depth {
    if old @driest.level <= level <= old @wettest.level {
      @driest.level <= level_after_hour(capacity, level, hour, missed) <= @wettest.level
    }
  }

  @fill(hour.watering)
  match hour.rain {
    some(depth) => {
      @fill(depth)
      @wettest.fill(hour.margin)
    }
    none => @wettest.fill(@wettest.room())
  }

  // Drying keeps levels in order, so the real one stays between the two bounds.
  prove every drier: Depth, wetter: Depth {
    if drier <= wetter {
      bucket.level_after_drying(capacity, drier, hour.demand)
        <= bucket.level_after_drying(capacity, wetter, hour.demand)
    }
  } by {
    bucket.wetter_stays_wetter(capacity, drier, wetter, hour.demand)
  }

  @driest.dry(hour.demand)
  @wettest.dry(hour.demand)
}
