// Why untangling and merging lose no rain.
part of rain

// ## Untangling
// At each step, filling the gaps that are left with what really fell would give every total
// exactly.

spec fn completed(history: [Depth?], fell: [Depth?]) -> [Depth?] {
  opaque

  claim result.size == history.size
  claim every hour in 0..history.size {
    result[hour]
      == if history[hour] is none and hour < fell.size { fell[hour] } else { history[hour] }
  }

  range_list(0, history.size).map(hour => if history[hour] is none and hour < fell.size {
    fell[hour]
  } else {
    history[hour]
  })
}

// Every shorter total has been spread already.
spec fn is_shortest_left(total: Total, totals: [Total], history: [Depth?]) -> Bool {
  every other in totals {
    if other.end - other.start < total.end - total.start {
      other.end <= history.size
        and every hour in other.start..other.end { history[hour] is not none }
    }
  }
}

proof fn counted_in_order(less: [Depth?], more: [Depth?], start: Int, end: Int) {
  require 0 <= start <= end <= less.size == more.size
  require every hour in start..end { (less[hour] else 0) <= (more[hour] else 0) }
  claim counted(less, start, end) <= counted(more, start, end)
}

proof fn counted_alike(a: [Depth?], b: [Depth?], start: Int, end: Int) {
  require 0 <= start <= end <= a.size == b.size
  require every hour in start..end { a[hour] == b[hour] }
  claim counted(a, start, end) == counted(b, start, end)
}

// A total that has a gap can only be held back by one around it, which has room for all its rain.
proof fn spreading_fills_total(
  after: [Depth?],
  before: [Depth?],
  total: Total,
  totals: [Total],
  fell: [Depth?],
) {
  require fell.size == before.size and totals.has(total) and are_nested(totals)
  require is_shortest_left(total, totals, before) and are_true(totals, completed(before, fell))
  require is_spread(after, before, total)
    and is_within(after, totals)
    and is_filled_up(after, totals)
  claim counted(after, total.start, total.end) == total.depth

  world = completed(before, fell)
  prove every gap in total.start..total.end {
    every outer in totals {
      if before[gap] is none
          and outer.covers(gap)
          and counted(after, outer.start, outer.end) == outer.depth {
        counted(after, total.start, total.end) == total.depth
      }
    }
  } by {
    counted_in_order(after, world, outer.start, total.start)
    counted_in_order(after, world, total.end, outer.end)
  }
}

proof fn spreading_keeps_totals_true(
  after: [Depth?],
  before: [Depth?],
  total: Total,
  totals: [Total],
  fell: [Depth?],
) {
  require fell.size == before.size and totals.has(total) and are_nested(totals)
  require is_shortest_left(total, totals, before) and are_true(totals, completed(before, fell))
  require is_spread(after, before, total)
    and is_within(after, totals)
    and is_filled_up(after, totals)
  claim are_true(totals, completed(after, fell))

  was = completed(before, fell)
  now = completed(after, fell)
  spreading_fills_total(after, before, total, totals, fell)
  counted_alike(now, after, total.start, total.end)
  prove every other in totals { counted(now, other.start, other.end) == other.depth } by {
    if other.start <= total.start and total.end <= other.end {
      counted_alike(was, now, other.start, total.start)
      counted_alike(was, now, total.end, other.end)
    } else {
      counted_alike(was, now, other.start, other.end)
    }
  }
}

// ## Merging
// Only gaps are ever filled, so a station that's been heard stays heard.

spec fn keeps_known_hours(after: [Depth?], before: [Depth?]) -> Bool {
  after.size == before.size
    and every hour in 0..after.size { before[hour] is none or after[hour] == before[hour] }
}

// A period gains at least as much as any one of its hours.
proof fn gain_shows(less: [Depth?], more: [Depth?], hour: Int) {
  require 0 <= hour < less.size == more.size
  require every other in 0..less.size { (less[other] else 0) <= (more[other] else 0) }
  claim every start in 0..=hour {
    every end in hour + 1..=less.size {
      counted(more, start, end) - counted(less, start, end)
        >= (more[hour] else 0) - (less[hour] else 0)
    }
  }
}

proof fn stays_heard(after: [Depth?], before: [Depth?], station: [Depth?], hour: Int) {
  require keeps_known_hours(after, before) and is_heard(station, before, hour)
  claim is_heard(station, after, hour)

  gain_shows(before, after, hour)
}

proof fn nearer_stay_heard(after: [Depth?], before: [Depth?], stations: [List<Depth?>]) {
  require keeps_known_hours(after, before) and are_heard(stations, before)
  claim are_heard(stations, after)

  prove every station in stations {
    every hour in 0..after.size {
      if is_heard(station, before, hour) { is_heard(station, after, hour) }
    }
  } by {
    stays_heard(after, before, station, hour)
  }
}

proof fn next_is_heard(
  after: [Depth?],
  before: [Depth?],
  nearer: [List<Depth?>],
  next: List<Depth?>,
) {
  require keeps_known_hours(after, before)
    and are_heard(nearer, before)
    and is_backed(before, nearer)
  require next.size == after.size
  require every hour in 0..after.size { before[hour] is not none or is_heard(next, after, hour) }
  claim are_heard(nearer + [next], after)

  nearer_stay_heard(after, before, nearer)
}

proof fn period_is_level(
  history: [Depth?],
  station: [Depth?],
  hour: Int,
  extra: Int,
  start: Int,
  end: Int,
) {
  require 0 <= start <= hour < end <= history.size == station.size and end <= start + 48
  require counted(history, start, end) + extra >= counted(station, start, end)
  claim is_level_with(history, station, hour, extra)
}

proof fn period_trails(
  history: [Depth?],
  station: [Depth?],
  hour: Int,
  gap: Int,
  start: Int,
  end: Int,
) {
  require 0 <= start <= hour < end <= history.size == station.size and end <= start + 24
  require counted(history, start, end) + gap == counted(station, start, end)
  claim trails(history, station, hour, gap)
}
