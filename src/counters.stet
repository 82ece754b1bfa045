// What a loom's pick counter says about when the loom ran. A pick is one weft thread.
import ./periods { Minute, Period, Timeline, total_minutes }

// Picks per minute.
pub type Speed = Int where it >= 1

pub type Percent = Int where 0 <= it <= 100

// A pace is a percentage of what the style's speed would weave. Below the least, the loom mostly
// stood. Above the most, the counter is at fault.
const least_pace = 50
const most_pace = 200

pub data Reading { at: Minute, count: Size }

// A time in which the loom mostly ran.
pub data Stretch { period: Period, pace: Percent }

// From one reading to the next.
type Interval { period: Period, picks: Int } where period.start < period.end, picks >= 0

pub type Counter { intervals: List<Interval> }

// The readings are in the order in which they were taken.
pub fn Counter.new(readings: [Reading]) -> Counter {
  var intervals = List<Interval>(), picks = 0
  for i in 1..readings.size {
    (earlier, later) = (readings[i - 1], readings[i])
    was_reset = later.count < earlier.count
    picks += if was_reset { later.count } else { later.count - earlier.count }

    // What's woven between two readings in one minute is carried into the next interval.
    if earlier.at != later.at {
      intervals.push(Interval { period: Period { start: earlier.at, end: later.at }, picks })
      picks = 0
    }
  }

  Counter { intervals }
}

pub fn Counter.is_empty(self) -> Bool { @intervals.is_empty() }

// The parts of the window in which the loom mostly ran, in order.
pub fn Counter.stretches(self, window: Period, speed: Speed, closures: Timeline) -> List<Stretch> {
  @stretches_where(window, speed, closures, _ => true)
}

// `keep` judges all the stretches between two readings at once. There's more than one if the mill
// closed in between.
pub fn Counter.stretches_where(
  self,
  window: Period,
  speed: Speed,
  closures: Timeline,
  keep: fn([Stretch]) -> Bool,
) -> List<Stretch> {
  claim every stretch in result { window.has(stretch.period.start) }

  var found = List<Stretch>()
  (first, end) = @positions(window)
  for interval in @intervals[first..end] {
    parts = interval.weaving_time(speed, closures)
    pace = interval.pace(parts, speed)
    if pace < least_pace or pace > most_pace { continue }

    earlier = found.size
    for part in parts {
      period = part.overlap(window) else continue
      found.push(Stretch { period, pace: Int(min(pace, 100)) })
    }

    if not keep(found[earlier..]) { found.truncate(earlier) }
  }

  found
}

// The minutes in and around the window in which the loom ran. Two readings say for how long it ran
// between them, but not when, so those minutes are put next to the busier neighbor. Picks
// that could have been woven at `top_speed` while the mill was open aren't taken for overtime.
pub fn Counter.running(
  self,
  window: Period,
  speed: Speed,
  top_speed: Speed,
  closures: Timeline,
) -> Timeline {
  var found = List<Period>()
  (first, end) = @positions(window)
  for i in first..end {
    is_starting_up =
      0 < i < @intervals.size - 1 and @intervals[i + 1].picks > @intervals[i - 1].picks
    var parts = @intervals[i].weaving_time(top_speed, closures)
    if is_starting_up { parts.reverse() }

    var left = @intervals[i].picks.ceil_div(speed)
    for part in parts {
      minutes = min(left, part.minutes())
      start = if is_starting_up { part.end - minutes } else { part.start }
      found.push(Period { start, end: start + minutes })
      left -= minutes
    }
  }

  Timeline(found)
}

// Whether the loom wove in the window between readings that are too far apart to say when.
pub fn Counter.has_gap(
  self,
  window: Period,
  speed: Speed,
  closures: Timeline,
  max_gap: Int,
) -> Bool {
  (first, end) = @positions(window)
  @intervals[first..end].any(interval => {
    interval.picks > 0 and total_minutes(interval.weaving_time(speed, closures)) > max_gap
  })
}

// Whether the counter rose in the window by more than the loom could have woven.
pub fn Counter.has_jump(self, window: Period, speed: Speed) -> Bool {
  (first, end) = @positions(window)
  @intervals[first..end].any(interval => interval.pace([interval.period], speed) > most_pace)
}

// The range of the intervals that overlap the window.
fn Counter.positions(self, window: Period) -> (Int, Int) {
  (
    @intervals.partition_point(interval => interval.period.end <= window.start),
    @intervals.partition_point(interval => interval.period.start < window.end),
  )
}

// The parts of the interval in which its picks were woven. Those are the open ones, unless it must
// have taken overtime.
fn Interval.weaving_time(self, speed: Speed, closures: Timeline) -> List<Period> {
  open = closures.outside(@period)
  if open.is_empty() or @pace(open, speed) > most_pace { [@period] } else { open }
}

fn Interval.pace(self, parts: [Period], speed: Speed) -> i128 {
  i128(@picks) * 100 / (i128(speed) * total_minutes(parts))
}
