// The bed holds 20 mm, and each can adds 1 mm.
const can = Can { liters: 10, area_m2: 10 }

fn bed_at(level: Depth) -> Bucket {
  var bed = Bucket.empty(20_000)
  bed.fill(level)
  bed
}

// The forecast is for 72 hours.
fn advice_at(
  level: Depth,
  rain_in: Size? = none,
  wettest: Depth? = none,
  demand: Depth = 100,
) -> Advice {
  moisture = Moisture { driest: bed_at(level), wettest: bed_at(wettest else level) }
  advise(moisture, Outlook { demand: List.filled(72, demand), rain_in }, can)
}

test "with no rain coming, a bed that won't last a day is filled" {
  expect advice_at(0) == :water(20)
  expect advice_at(12_399) == :water(8)
}

test "a bed that lasts a day is left until it needs water" {
  expect advice_at(12_400) == :water_later(24, 10)
  expect advice_at(17_199) == :water_later(71, 10)
  expect advice_at(17_200) == :has_enough
}

test "a bed waits for rain only if it lasts until then" {
  expect advice_at(11_000, rain_in: 10) == :wait_for_rain
  expect advice_at(10_999, rain_in: 10) == :water(1)
  expect advice_at(13_000, rain_in: 60) == :water_later(30, 3)
}

test "a thirsty bed doesn't wait even an hour, but gets only what it needs until the rain" {
  expect advice_at(8000, rain_in: 1) == :water(3)
}

test "a bed isn't given more than it holds to reach distant rain" {
  expect advice_at(8000, rain_in: 72, demand: 300) == :water(12)
}

test "a full bed that won't last a day is watered when it has room" {
  expect advice_at(20_000, demand: 500) == :water_later(20, 10)
}

test "a full bed that won't last an hour isn't put off for no cans" {
  expect advice_at(20_000, demand: 10_001) == :too_shallow
  expect advice_at(20_000, demand: 10_000) == :water_later(1, 10)
}

test "she's asked to check the soil only if an unreported hour could change the answer" {
  expect advice_at(8000, wettest: 19_000) == :check_soil(12)
  expect advice_at(8000, rain_in: 10, wettest: 11_000) == :check_soil(3)
  expect advice_at(8000, wettest: 9000) == :water(12)
  expect advice_at(18_000, wettest: 20_000) == :has_enough
}

test "the wet end has to last the whole day, or reach the rain, to leave a doubt" {
  expect advice_at(8000, wettest: 12_399) == :water(12)
  expect advice_at(8000, wettest: 12_400) == :check_soil(12)
  expect advice_at(8000, rain_in: 10, wettest: 10_999) == :water(3)
}

test "a bed that may be full isn't watered unseen, even if it won't last a day" {
  expect advice_at(8000, wettest: 20_000, demand: 500) == :check_soil(12)
}

type RainIn = Int where 0 <= it <= 30

test "every bed gets an answer, and a thirsty one gets water" (
  capacity: u16,
  level: u16,
  demand: [u8; 30],
  rain_in: RainIn?,
) {
  var bed = Bucket.empty(2 + Int(capacity))
  bed.fill(level)
  outlook = Outlook { demand: demand.map(wanted => Depth(wanted)), rain_in }
  answer = advise(Moisture { driest: bed, wettest: bed }, outlook, can)
  if bed.reserve() < 0 { expect answer is :water(_) }
}
