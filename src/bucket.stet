// A bed's soil, as a bucket that fills, overflows and dries.
import ./rain { Depth }

pub type Capacity = Depth where it >= 2

// `level` is the water that roots can draw, so at 0 the crop wilts.
pub type Bucket { pub readonly capacity: Capacity, pub readonly level: Depth }
  // A bed never holds more than its capacity, or less than nothing.
  claim 0 <= @level <= @capacity

pub Bucket is Equal

pub fn Bucket.empty(capacity: Capacity) -> Bucket { Bucket { capacity, level: 0 } }

// Below half full, a crop has to struggle for water.
pub fn Bucket.thirst_line(self) -> Depth { @capacity / 2 }

// How much the bed can lose before it's thirsty. It's negative if it already is.
pub fn Bucket.reserve(self) -> Int { @level - @thirst_line() }

pub fn Bucket.room(self) -> Depth { @capacity - @level }

// What doesn't fit drains away.
pub fn Bucket.fill(edit self, depth: Depth) {
  claim @capacity == old @capacity and @level == min(old @level + depth, @capacity)

  @level += min(depth, @room())
}

// A crop takes all that it wants until the bed is half empty, and then less in proportion. The loss
// is rounded up, so that rounding never makes a bed look wetter.
pub spec fn level_after_drying(capacity: Capacity, level: Int, demand: Int) -> Int {
  half = capacity / 2
  if level >= half { max(level - demand, 0) } else { level * max(half - demand, 0) / half }
}

pub fn Bucket.dry(edit self, demand: Depth) {
  claim @capacity == old @capacity and @level == level_after_drying(@capacity, old @level, demand)
  claim @level <= old @level

  half = @thirst_line()
  @level = if @level >= half {
    max(@level - demand, 0)
  } else {
    @level * max(half - demand, 0) / half
  }
}

pub proof fn wetter_stays_wetter(capacity: Capacity, drier: Int, wetter: Int, demand: Depth) {
  claim if 0 <= drier <= wetter {
    level_after_drying(capacity, drier, demand) <= level_after_drying(capacity, wetter, demand)
  }
}

test "a bed overflows, and dries more slowly once it's half empty" {
  var bed = Bucket.empty(1000)
  bed.fill(5000)
  expect bed.level == 1000
  bed.dry(750)
  expect bed.level == 250
  bed.dry(100)
  expect bed.level == 200
  bed.dry(5000)
  expect bed.level == 0
}
