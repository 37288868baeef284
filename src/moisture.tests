fn levels(hours: [Hour]) -> (Int, Int) {
  moisture = carry(1000, hours)
  (moisture.driest.level, moisture.wettest.level)
}

test "a bed starts as anything from empty to full, and gains rain and watering" {
  expect levels([]) == (0, 1000)
  expect levels([Hour { rain: 100, watering: 200, demand: 30 }]) == (282, 970)
}

test "what overflowed doesn't help later" {
  expect levels([Hour { rain: 9000 }, Hour { rain: 0, demand: 400 }]) == (600, 600)
}

test "an unreported hour leaves a doubt that a dry one doesn't" {
  half_dried = Hour { rain: 1000, demand: 500 }
  expect levels([half_dried, Hour { rain: 0, demand: 10 }]) == (490, 490)
  expect levels([half_dried, Hour { rain: none, demand: 10 }]) == (490, 990)
}

test "an hour's margin raises only the wet end" {
  expect levels([Hour { rain: 1000, demand: 500 }, Hour { rain: 50, margin: 200 }]) == (550, 750)
}

test "a later soaking ends the doubt" {
  expect levels([Hour { rain: none }, Hour { rain: 0, watering: 1000, demand: 10 }]) == (990, 990)
}
