// Time on the mill's wall clock, in whole minutes.

// Minutes since the start of 1970, for the years 0 to 9999.
pub type Minute = Int where first_minute <= it <= last_minute

const first_minute = -719_528 * 1440
const last_minute = 2_932_897 * 1440

// The minutes from `start` up to `end`, which isn't one of them.
pub data Period { start: Minute, end: Minute } where start <= end

pub const all_time = Period { start: first_minute, end: last_minute }

pub fn Period.minutes(self) -> Int { @end - @start }

pub fn Period.has(self, minute: Int) -> Bool { @start <= minute < @end }

pub spec fn Period.includes(self, other: Period) -> Bool {
  @start <= other.start and other.end <= @end
}

// Returns none if the two have no minute in common.
pub fn Period.overlap(self, other: Period) -> Period? {
  start = max(@start, other.start)
  end = min(@end, other.end)
  if start < end { Period { start, end } } else { none }
}

// A set of minutes, such as all those in which a crew was at one loom.
pub type Timeline { pub readonly periods: List<Period> }
  claim is_apart(@periods)

spec fn is_apart(periods: [Period]) -> Bool {
  every i in 0..periods.size {
    every j in i + 1..periods.size { periods[i].end < periods[j].start }
  }
}

pub spec fn covers(periods: [Period], minute: Int) -> Bool {
  any period in periods { period.start <= minute < period.end }
}

pub spec fn Timeline.has(self, minute: Int) -> Bool { covers(@periods, minute) }

// The periods may overlap, and come in any order.
pub fn Timeline.new(periods: [Period]) -> Timeline {
  claim every minute: Int { result.has(minute) == covers(periods, minute) }

  sorted = periods.sorted_by(period => period.start)
  var merged = List<Period>()
  for at, period in sorted {
    invariant every done in merged {
      every i in at..sorted.size { done.start <= sorted[i].start }
    }

    invariant every minute: Int { covers(merged, minute) == covers(sorted[..at], minute) }

    if period.minutes() == 0 { continue }
    if merged.last() is some(last) and period.start <= last.end {
      merged[merged.size - 1] = Period { start: last.start, end: max(last.end, period.end) }
    } else {
      merged.push(period)
    }
  }

  Timeline { periods: merged }
}

// Says whether the window's first minute is in the timeline, and until when that stays so.
pub fn Timeline.state_from(self, window: Period) -> (Bool, Minute) {
  require window.start < window.end
  claim window.start < result.1 <= window.end
  claim every minute in window.start..result.1 { @has(minute) == result.0 }

  at = @periods.partition_point(period => period.end <= window.start)
  next = @periods.get(at) else return (false, window.end)
  if next.has(window.start) {
    (true, min(next.end, window.end))
  } else {
    (false, min(next.start, window.end))
  }
}

// The parts of the window that are in the timeline, in order.
pub fn Timeline.inside(self, window: Period) -> List<Period> {
  claim every part in result { window.includes(part) }

  later = @periods[@periods.partition_point(period => period.end <= window.start)..]
  later[..later.partition_point(period => period.start < window.end)].filter_map(
    period => period.overlap(window)
  )
}

// The parts of the window that aren't in the timeline, in order.
pub fn Timeline.outside(self, window: Period) -> List<Period> {
  claim every part in result { window.includes(part) }

  var parts = List<Period>(), start = window.start
  for period in @inside(window) {
    if start < period.start { parts.push(Period { start, end: period.start }) }
    start = period.end
  }

  if start < window.end { parts.push(Period { start, end: window.end }) }
  parts
}

pub fn Timeline.minutes_outside(self, window: Period) -> Int {
  claim result == range_list(window.start, window.end).count(minute => not @has(minute))

  var total = 0, now = window.start
  while now < window.end {
    invariant window.start <= now <= window.end
    invariant total == range_list(window.start, now).count(minute => not @has(minute))

    (is_inside, next) = @state_from(Period { start: now, end: window.end })
    proof range_list_join(window.start, now, next)
    if not is_inside { total += next - now }
    now = next
  }

  total
}

// The shortest end of the window that has this many minutes outside the timeline, or else all of
// it.
pub fn Timeline.last_minutes_outside(self, window: Period, minutes: Int) -> Period {
  require minutes >= 1

  var left = minutes
  for part in reverse @outside(window) {
    if left <= part.minutes() { return Period { ..window, start: part.end - left } }
    left -= part.minutes()
  }

  window
}

// Exactly this many minutes from `start` to `end` are outside the timeline, and no earlier end has
// as many.
pub spec fn Timeline.is_reached(self, start: Int, end: Int, minutes: Int) -> Bool {
  start <= end
    and range_list(start, end).count(minute => not @has(minute)) == minutes
    and (end == start or not @has(end - 1))
}

// The earliest time, from `start` on, by which this many minutes outside the timeline have passed.
// Returns none if that's after the year 9999.
pub fn Timeline.after_minutes_outside(self, start: Minute, minutes: Int) -> Minute? {
  require minutes >= 0
  claim if result is some(end) { @is_reached(start, end, minutes) and end < all_time.end }
  claim if result is none and start < all_time.end {
    range_list(start, all_time.end - 1).count(minute => not @has(minute)) < minutes
  }

  var left = minutes, now = start
  while left > 0 and now < all_time.end - 1 {
    invariant minutes - left == range_list(start, now).count(minute => not @has(minute))
    invariant left > 0 or now == start or not @has(now - 1)

    (is_inside, next) = @state_from(Period { start: now, end: all_time.end - 1 })
    step = if is_inside { next - now } else { min(left, next - now) }
    proof range_list_join(start, now, now + step)
    if not is_inside { left -= step }
    now += step
  }

  if left == 0 and all_time.has(now) { now } else { none }
}

pub fn total_minutes(periods: [Period]) -> Int {
  claim result == periods.sum(period => period.end - period.start)

  periods.sum(period => period.minutes())
}
