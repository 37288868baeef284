fn total(start: Size, end: Size, depth: Depth) -> Total { Total { start, end, depth } }

test "a shower that's in an hourly, a six-hour and a daily total counts once" {
  history = untangle([total(0, 24, 5000), total(6, 12, 5000), total(7, 8, 5000)], 24)
  expect history[7] == 5000
  expect known_rain(history) == 5000
}

test "a longer total gives what's left of it to the hours that were missed" {
  expect untangle([total(0, 4, 901), total(0, 1, 300), total(2, 3, 0)], 4) == [300, 301, 0, 300]
}

test "an hour that no total covers stays unknown" {
  expect untangle([total(0, 1, 0), total(2, 3, 70)], 3) == [0, none, 70]
  expect untangle([], 2) == [none, none]
}

test "a repeated total counts once" {
  expect untangle([total(0, 1, 40), total(0, 1, 40)], 1) == [40]
}

test "totals that partly overlap share the rain between them" {
  expect untangle([total(0, 2, 60), total(1, 3, 0)], 3) == [60, 0, 0]
  expect untangle([total(0, 2, 60), total(1, 3, 100)], 3) == [30, 30, 70]
}

test "rain that a longer total rules out of one hour goes to another" {
  expect untangle([total(0, 2, 60), total(1, 4, 0)], 4) == [60, 0, 0, 0]
  expect untangle([total(0, 3, 90), total(2, 8, 6)], 8) == [54, 30, 6, 0, 0, 0, 0, 0]
}

test "where totals contradict each other, the smaller wins" {
  expect untangle([total(0, 1, 90), total(0, 1, 40)], 1) == [40]
  expect untangle([total(0, 1, 50), total(1, 2, 50), total(0, 2, 70)], 2) == [50, 20]
}

type HourOfDay = Int where 0 <= it < 24
type Quarter = Int where 0 <= it < 4

test "whichever shorter totals arrive, a day has just the rain that fell" (
  fell: [u16; 24],
  hours: List<HourOfDay>,
  quarters: List<Quarter>,
) {
  periods = hours.map(hour => (hour, hour + 1)) + quarters.map(q => (q * 6, q * 6 + 6)) + [(0, 24)]
  totals =
    periods.map(((start, end)) => total(start, end, fell[start..end].sum(depth => Int(depth))))
  history = untangle(totals, 24)
  for sent in totals {
    expect known_rain(history[sent.start..sent.end]) == sent.depth
  }

  expect untangle(totals.reversed(), 24) == history
}

test "the nearest station is believed, and the next ones fill its gaps" {
  expect merge([[0, none, none, none], [70, 20, none, none], [90, 90, 0, none]], 4)
    == [0, 20, 0, none]
  expect merge([], 1) == [none]
}

test "a storm that reaches the next station an hour later counts once" {
  expect merge([[800, none, 0], [0, 800, 0]], 3) == [800, none, 0]
  expect merge([[800, none, 0], [0, 900, 0]], 3) == [800, 100, 0]
  expect merge([[none, 800, 0], [800, 0, 0]], 3) == [none, 800, 0]
}

test "a neighbor's daily total doesn't repeat a shower that the nearest station caught" {
  nearest = untangle([total(0, 1, 2400)], 24)
  neighbor = untangle([total(0, 24, 2400)], 24)
  expect known_rain(merge([nearest, neighbor], 24)) == 2400
}

test "a storm that two stations put in different days' totals counts once" {
  nearest = untangle([total(0, 24, 2400)], 48)
  neighbor = untangle([total(0, 24, 0), total(24, 48, 2400)], 48)
  expect known_rain(merge([nearest, neighbor], 48)) == 2400
}

test "storms that are two days apart both count, and one that's sooner is left unknown" {
  nearest = untangle([total(0, 1, 500)], 49)
  expect known_rain(merge([nearest, untangle([total(48, 49, 300)], 49)], 49)) == 800
  expect merge([nearest, untangle([total(47, 48, 300)], 49)], 49) == nearest
}

test "a borrowed hour's margin is the rain that its lender caught and the history lacks" {
  stations: List<List<Depth?>> = [[0, none, 0, none], untangle([total(0, 3, 900)], 4)]
  history = merge(stations, 4)
  expect history == [0, 300, 0, none]
  expect List.filled_by(4, hour => margin(history, stations, hour)) == [0, 600, 0, 0]
}

test "a neighbor that saw the same weather fills every gap" (hours: [(u16, Bool); 30]) {
  fell: List<Depth?> = hours.map(((depth, _)) => depth)
  nearest: List<Depth?> = hours.map(((depth, was_sent)) => if was_sent { depth } else { none })
  expect merge([nearest, fell], 30) == fell
}
