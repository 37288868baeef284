// Turns overlapping rain totals into one history, with an entry for each hour.
part proofs/rain

// A depth of water, in micrometers.
pub type Depth = Int where it >= 0

// A gauge caught `depth` in the hours `start..end` of the history.
pub data Total { start: Size, end: Size, depth: Depth } where start < end

pub fn Total.covers(self, hour: Int) -> Bool { @start <= hour < @end }

// The rain that a history has counted in `start..end`. In a history, none is an hour that nobody
// reported, and 0 is a dry one.
pub spec fn counted(history: [Depth?], start: Int, end: Int) -> Int {
  history[start..end].sum(hour => hour else 0)
}

// The least rain that can have fallen in these hours.
pub fn known_rain(hours: [Depth?]) -> Int { hours.sum(hour => hour else 0) }

// The part of a total that the history doesn't have yet.
pub fn Total.remainder(self, history: [Depth?]) -> Int {
  @depth - known_rain(history[@start..@end])
}

// No period has more rain in the history than the gauge caught in it.
spec fn is_within(history: [Depth?], totals: [Total]) -> Bool {
  every total in totals {
    total.end <= history.size and counted(history, total.start, total.end) <= total.depth
  }
}

// A total covers this hour, and all of its rain is in the history.
pub spec fn is_accounted_for(history: [Depth?], hour: Int, totals: [Total]) -> Bool {
  any total in totals {
    total.start <= hour < total.end <= history.size
      and counted(history, total.start, total.end) == total.depth
  }
}

// No hour that has a value could be given more rain without exceeding a total.
spec fn is_filled_up(history: [Depth?], totals: [Total]) -> Bool {
  every hour in 0..history.size {
    if history[hour] is not none { is_accounted_for(history, hour, totals) }
  }
}

// Any two periods are apart, or one is inside the other, as on a station's usual schedule.
pub spec fn are_nested(totals: [Total]) -> Bool {
  every a in totals {
    every b in totals { not (a.start < b.start < a.end < b.end) }
  }
}

// Each total is just what `fell` in its hours.
pub spec fn are_true(totals: [Total], fell: [Depth?]) -> Bool {
  every total in totals {
    total.end <= fell.size and counted(fell, total.start, total.end) == total.depth
  }
}

// Builds one station's history. Short totals go in first, since they say best when the rain fell.
// A longer one adds only what they left out, spread evenly over the hours that they missed. Where
// totals contradict each other, the smaller one wins.
pub fn untangle(totals: [Total], hour_count: Size) -> List<Depth?> {
  require totals.all(total => total.end <= hour_count)
  claim result.size == hour_count

  // No rain is counted twice.
  claim is_within(result, totals)

  // An hour has a value if a total covers it, and only then.
  claim every hour in 0..hour_count {
    (result[hour] is not none) == any total in totals { total.start <= hour < total.end }
  }

  // Rain is left out only if it fits nowhere, so an hour is dry only if a total leaves none for it.
  claim is_filled_up(result, totals)

  // If the gauge is right and keeps its schedule, every period has exactly the rain that fell in
  // it.
  claim every fell: List<Depth?> {
    if fell.size == hour_count and are_nested(totals) and are_true(totals, fell) {
      are_true(totals, result)
    }
  }

  shortest_first = totals.sorted_by(total => (total.end - total.start, total.depth, total.start))
  var history = List<Depth?>.filled(hour_count, none)

  for at, total in shortest_first {
    invariant every hour in 0..hour_count {
      (history[hour] is not none)
        == any done in shortest_first[..at] { done.start <= hour < done.end }
    }

    // Filling the gaps that are left with what really fell would still give every total exactly.
    invariant every fell: List<Depth?> {
      if fell.size == hour_count and are_nested(totals) and are_true(totals, fell) {
        are_true(totals, completed(history, fell))
      }
    }

    spec before = history
    spread(edit history, total, totals)
    prove every fell: List<Depth?> {
      if fell.size == hour_count and are_nested(totals) and are_true(totals, fell) {
        are_true(totals, completed(history, fell))
      }
    } by {
      spreading_keeps_totals_true(history, before, total, totals, fell)
    }
  }

  history
}

// Shares a total's remainder among its hours that have no value yet.
fn spread(edit history: List<Depth?>, total: Total, totals: [Total]) {
  proved require totals.has(total) and is_within(history, totals) and is_filled_up(history, totals)
  claim is_spread(history, old history, total)
  claim is_within(history, totals) and is_filled_up(history, totals)

  gaps = total.gaps(history)
  for at, hour in gaps {
    record(edit history, hour, total.remainder(history).ceil_div(gaps.size - at), totals)
  }

  // Another total may have had no room for a later hour's share, which an earlier hour can take.
  for at, hour in gaps {
    invariant adds_to(history, old history, gaps, totals)
    invariant every done in gaps[..at] { history[done] is not none }
    invariant every done in gaps[..at] { is_accounted_for(history, done, totals) }

    record(edit history, hour, total.remainder(history), totals)
  }
}

fn Total.gaps(self, history: [Depth?]) -> List<Size> {
  proved require @end <= history.size
  claim every hour in result { @covers(hour) and history[hour] is none }
  claim every hour in @start..@end { history[hour] is not none or result.has(hour) }

  var gaps = List<Size>()
  for hour in @start..@end {
    if history[hour] is none { gaps.push(hour) }
  }

  gaps
}

// The total's gaps have been filled, and no other hour has changed.
spec fn is_spread(after: [Depth?], before: [Depth?], total: Total) -> Bool {
  after.size == before.size and every hour in 0..after.size {
    if total.covers(hour) and before[hour] is none {
      after[hour] is not none
    } else {
      after[hour] == before[hour]
    }
  }
}

// Only these hours have changed, and each total that was full still is.
spec fn adds_to(after: [Depth?], before: [Depth?], hours: [Size], totals: [Total]) -> Bool {
  after.size == before.size
    and is_within(after, totals)
    and every hour in 0..after.size { hours.has(hour) or after[hour] == before[hour] }
    and every hour in 0..after.size {
      if is_accounted_for(before, hour, totals) { is_accounted_for(after, hour, totals) }
    }
}

// Adds to an hour as much of `share` as every total that covers it has room for.
fn record(edit history: List<Depth?>, hour: Size, share: Depth, totals: [Total]) {
  proved require hour < history.size and is_within(history, totals)
  claim history.size == old history.size and is_within(history, totals)
  claim history[hour] is not none
  claim every other in 0..history.size { other == hour or history[other] == (old history)[other] }
  claim every total in totals {
    if total.covers(hour) and counted(old history, total.start, total.end) + share >= total.depth {
      is_accounted_for(history, hour, totals)
    }
  }

  claim every other in 0..history.size {
    if is_accounted_for(old history, other, totals) { is_accounted_for(history, other, totals) }
  }

  var depth = share
  for total in totals {
    if total.covers(hour) { depth = min(depth, total.remainder(history)) }
  }

  add_rain(edit history, hour, depth)
  prove depth == share or is_accounted_for(history, hour, totals)
}

fn add_rain(edit history: List<Depth?>, hour: Size, depth: Depth) {
  proved require hour < history.size
  claim history.size == old history.size and history[hour] == ((old history)[hour] else 0) + depth
  claim every other in 0..history.size { other == hour or history[other] == (old history)[other] }
  claim every start in 0..history.size {
    every end in start..=history.size {
      counted(history, start, end)
        == counted(old history, start, end) + if start <= hour < end { depth } else { 0 }
    }
  }

  history[hour] = (history[hour] else 0) + depth
}

// Two stations may put the same rain this many hours apart, since it can be in one's daily total
// and in the other's next, and neither says when it fell.
const same_rain_hours = 48

// Joins the stations' histories into one. They come nearest first, and each only fills the gaps
// that the nearer ones left.
pub fn merge(stations: [List<Depth?>], hour_count: Size) -> List<Depth?> {
  require stations.all(station => station.size == hour_count)
  claim result.size == hour_count

  // No rain is counted twice: no period of up to two days has more than one station caught in it.
  claim every start in 0..hour_count {
    every end in start..=min(start + 48, hour_count) {
      counted(result, start, end) == 0
        or any station in stations { counted(result, start, end) <= counted(station, start, end) }
    }
  }

  // An hour has a value only if a station has one, and is dry only if it was dry at a station.
  claim is_backed(result, stations)

  // All that the nearest station knows is kept.
  claim every hour in 0..hour_count {
    if stations.size > 0 and stations[0][hour] is not none { result[hour] == stations[0][hour] }
  }

  // No station is passed over, unless a nearer one gave the hour its value.
  claim are_heard(stations, result)

  var history = stations.first() else return List<Depth?>.filled(hour_count, none)
  for at, neighbor in stations[1..] {
    spec before = history
    borrow(edit history, neighbor)
    proof next_is_heard(history, before, stations[..at + 1], neighbor)
  }

  history
}

pub spec fn is_backed_by(merged: Depth?, reported: Depth?) -> Bool {
  merged is some(used) and reported is some(caught) and used <= caught and (used > 0 or caught == 0)
}

spec fn is_backed(history: [Depth?], stations: [List<Depth?>]) -> Bool {
  every hour in 0..history.size {
    history[hour] is none or any station in stations {
      hour < station.size and is_backed_by(history[hour], station[hour])
    }
  }
}

spec fn are_heard(stations: [List<Depth?>], history: [Depth?]) -> Bool {
  every at, station in stations {
    station.size == history.size and every hour in 0..history.size {
      is_heard(station, history, hour) or any nearer in 0..at {
        stations[nearer].size == history.size
          and is_backed_by(history[hour], stations[nearer][hour])
      }
    }
  }
}

// The history has what this station reported for the hour, unless that's rain which it may have at
// another hour.
spec fn is_heard(station: [Depth?], history: [Depth?], hour: Int) -> Bool {
  opaque
  if not (0 <= hour < history.size == station.size) { return false }
  if station[hour] is none or history[hour] == station[hour] { return true }

  from_others = if is_backed_by(history[hour], station[hour]) { 0 } else { history[hour] else 0 }
  station[hour] != 0 and is_level_with(history, station, hour, -from_others)
}

// In some period of up to two days around this hour, the history and `extra` have as much rain as
// the station.
spec fn is_level_with(history: [Depth?], station: [Depth?], hour: Int, extra: Int) -> Bool {
  opaque
  history.size == station.size and any start in 0..=hour {
    any end in hour + 1..=min(start + 48, history.size) {
      start <= end and counted(history, start, end) + extra >= counted(station, start, end)
    }
  }
}

// A neighbor that has all of the nearest station's hours, and agrees on them, is used in full.
pub proof fn same_weather_fills_every_gap(nearest: List<Depth?>, neighbor: List<Depth?>) {
  require nearest.size == neighbor.size
  require every hour in 0..neighbor.size {
    nearest[hour] is none or nearest[hour] == neighbor[hour]
  }

  claim merge([nearest, neighbor], neighbor.size) == neighbor

  merged = merge([nearest, neighbor], neighbor.size)
  prove every hour in 0..neighbor.size { merged[hour] == neighbor[hour] } by {
    prove nearest[hour] is not none or is_heard(neighbor, merged, hour)
    gain_shows(merged, neighbor, hour)
  }
}

// Fills a history's gaps from a neighbor. If the neighbor's rain may all be in the history already,
// at another hour, the gap stays: nobody said that the hour was dry.
fn borrow(edit history: List<Depth?>, neighbor: [Depth?]) {
  proved require history.size == neighbor.size
  claim is_borrowed(history, old history, neighbor)
  claim every hour in 0..history.size {
    (old history)[hour] is not none or is_heard(neighbor, history, hour)
  }

  for hour in 0..neighbor.size {
    spec before = history
    if history[hour] is none and neighbor[hour] is some(caught) {
      depth = uncounted_rain(history, neighbor, hour, caught)
      if depth > 0 or caught == 0 { add_rain(edit history, hour, depth) }
    }

    // The history only gains rain, so a period where it was level with the neighbor still is.
    prove every done in 0..hour {
      if is_heard(neighbor, before, done) { is_heard(neighbor, history, done) }
    } by {
      stays_heard(history, before, neighbor, done)
    }
  }
}

spec fn is_borrowed(after: [Depth?], before: [Depth?], neighbor: [Depth?]) -> Bool {
  after.size == before.size == neighbor.size
    and every hour in 0..after.size {
      after[hour] == before[hour]
        or (before[hour] is none and is_backed_by(after[hour], neighbor[hour]))
    }
    and every start in 0..after.size {
      every end in start..=min(start + 48, after.size) {
        counted(after, start, end)
          <= max(counted(before, start, end), counted(neighbor, start, end))
      }
    }
}

// How much of what a neighbor caught in this hour can't be in the history yet. That's the least by
// which the neighbor leads, over all the periods around the hour.
fn uncounted_rain(history: [Depth?], neighbor: [Depth?], hour: Size, caught: Depth) -> Depth {
  proved require hour < history.size == neighbor.size
  claim result <= caught
  claim every start in 0..=hour {
    every end in hour + 1..=min(start + 48, history.size) {
      has_room(history, neighbor, start, end, result)
    }
  }

  claim result == caught or is_level_with(history, neighbor, hour, result)

  if caught == 0 { return 0 }
  var depth = caught
  for start in max(hour + 1 - same_rain_hours, 0)..hour + 1 {
    for end in hour + 1..min(start + same_rain_hours, history.size) + 1 {
      invariant depth == caught or is_level_with(history, neighbor, hour, depth)

      lead = known_rain(neighbor[start..end]) - known_rain(history[start..end])
      depth = min(depth, max(lead, 0))
      proof if depth == max(lead, 0) { period_is_level(history, neighbor, hour, depth, start, end) }
    }
  }

  depth
}

spec fn has_room(history: [Depth?], neighbor: [Depth?], start: Int, end: Int, depth: Int) -> Bool {
  depth == 0 or counted(history, start, end) + depth <= counted(neighbor, start, end)
}

// No total is longer, so a station may have put rain this many hours from when it fell.
const longest_total = 24

// How much more may have fallen in an hour than the merged history has. One that's borrowed may
// have only a share of a neighbor's long total, or the part of a storm that wasn't counted yet.
pub fn margin(history: [Depth?], stations: [List<Depth?>], hour: Size) -> Depth {
  require hour < history.size and stations.all(station => station.size == history.size)

  // With its margin, the history has all that the hour's lender caught in any day around it.
  claim if lender(history, stations, hour) is some(at) {
    every start in 0..=hour {
      every end in hour + 1..=min(start + 24, history.size) {
        counted(history, start, end) + result >= counted(stations[at], start, end)
      }
    }
  }

  // Only a borrowed hour has a margin, and it's no more than that takes.
  claim result == 0
    or (lender(history, stations, hour) is some(at) and trails(history, stations[at], hour, result))

  at = lender(history, stations, hour) else return 0
  var most = 0
  for start in max(hour + 1 - longest_total, 0)..hour + 1 {
    for end in hour + 1..min(start + longest_total, history.size) + 1 {
      lead = known_rain(stations[at][start..end]) - known_rain(history[start..end])
      most = max(most, lead)
      proof if most == lead { period_trails(history, stations[at], hour, most, start, end) }
    }
  }

  most
}

// If the history has this hour from a neighbor, this is the nearest one that knows it.
fn lender(history: [Depth?], stations: [List<Depth?>], hour: Size) -> Size? {
  proved require hour < history.size and stations.all(station => station.size == history.size)
  claim every at: Size {
    (result == at)
      == (0 < at < stations.size
        and history[hour] is not none
        and stations[at][hour] is not none
        and every nearer in 0..at { stations[nearer][hour] is none })
  }

  at = try stations.find_where(station => station[hour] is not none)
  if at > 0 and history[hour] is not none { at } else { none }
}

spec fn trails(history: [Depth?], station: [Depth?], hour: Int, gap: Int) -> Bool {
  opaque
  history.size == station.size and any start in 0..=hour {
    any end in hour + 1..=min(start + 24, history.size) {
      start <= end and counted(history, start, end) + gap == counted(station, start, end)
    }
  }
}
