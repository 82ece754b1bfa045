// What a loom's pick counter says about when the loom ran. A pick is one weft thread.
import ./estimates { Estimation }
import ./periods { Minute, Period, Timeline, total_minutes }

// Picks per minute.
pub type Speed = Int where it >= 1

pub type Percent = Int where 0 <= it <= 100

// A time, in hundredths of a minute.
pub type Hundredths = Int

// A pace is a percentage of what the style's speed would weave. Below the least, the loom mostly
// stood. Above the most, the counter is at fault.
pub const least_pace = 50
pub const most_pace = 200

pub data Reading { at: Minute, count: Size, is_estimate: Bool = false }

// A time in which the loom wove.
pub data Stretch {
  period: Period,
  pace: Percent,          // what counts as cloth
  best_pace: Int,         // the most that the readings allow, which may be over 100
  shortfall: Hundredths,  // the time that was surely lost, at full speed
}

pub fn Stretch.new(period: Period, pace: Size) -> Stretch {
  counted = min(pace, 100)
  Stretch { period, pace: counted, best_pace: pace, shortfall: period.minutes() * (100 - counted) }
}

// Whether the loom mostly stood.
pub fn Stretch.is_slow(self) -> Bool { @best_pace < least_pace }

// In hundredths of a minute at full speed.
pub spec fn cloth_in(stretches: [Stretch], period: Period) -> Int {
  stretches.sum(each => if period.includes(each.period) {
    (each.period.end - each.period.start) * each.pace
  } else {
    0
  })
}

// From one reading to the next.
pub data Interval { period: Period, picks: Int, estimation: Estimation = estimates.exact }
  where period.start < period.end, picks >= estimation.borrowed

pub type Counter { pub readonly intervals: List<Interval> }
  claim every i in 1..@intervals.size { @intervals[i - 1].period.end == @intervals[i].period.start }

// Whether the counter rose between the readings on either side of the minute.
pub spec fn Counter.rose_around(self, minute: Int) -> Bool {
  any interval in @intervals {
    interval.picks > 0 and interval.period.start <= minute < interval.period.end
  }
}

// How far the counter rose between the readings on either side of these minutes.
pub spec fn Counter.picks_around(self, start: Int, end: Int) -> Int {
  picks_in(@intervals, start, end)
}

spec fn picks_in(intervals: [Interval], start: Int, end: Int) -> Int {
  intervals.sum(each => if each.period.start < end and start < each.period.end {
    each.picks
  } else {
    0
  })
}

// How far the counter rose from each reading in this minute to the next reading.
spec fn rise_from(readings: [Reading], minute: Int) -> Int {
  range_list(1, readings.size)
    .sum(i => if readings[i - 1].at == minute { rise(readings[i - 1], readings[i]) } else { 0 })
}

spec fn rise(earlier: Reading, later: Reading) -> Int {
  later.count - if later.count < earlier.count { 0 } else { earlier.count }
}

// A counter that falls was reset to zero.
pub fn picks_between(earlier_count: Size, later_count: Size) -> Size {
  if later_count < earlier_count { later_count } else { later_count - earlier_count }
}

// The position of the reading at which one minute's picks no longer fit in an Int.
pub data TooManyPicks { position: Int }

// The readings are in the order in which they were taken.
pub fn Counter.new(readings: [Reading]) -> Counter {
  // No pick is invented, or moved to another time.
  claim if succeeds {
    every interval in result.intervals {
      any i in 1..readings.size {
        readings[i - 1].at <= interval.period.start
          and interval.period.end <= readings[i].at
          and (rise(readings[i - 1], readings[i]) == 0
            or (readings[i - 1].at == interval.period.start
              and readings[i].at == interval.period.end))
          and interval.picks == rise_from(readings[..i + 1], interval.period.start)
      }
    }
  }

  // Picks only reach beyond their own minute where the counter rose from one minute to a later one.
  claim if succeeds {
    every interval in result.intervals {
      interval.picks == 0
        or interval.period.end == interval.period.start + 1
        or any i in 1..readings.size {
          readings[i - 1].at == interval.period.start
            and readings[i].at == interval.period.end
            and rise(readings[i - 1], readings[i]) > 0
        }
    }
  }

  var intervals = List<Interval>(), picks = 0, estimation = estimates.exact
  for i in 1..readings.size {
    invariant if intervals.last() is some(last) { last.period.end == readings[i - 1].at }
    invariant every k in 0..i {
      k < readings.size and readings[k].at <= readings[i - 1].at or readings.size == 0
    }

    invariant if readings.size > 0 { picks == rise_from(readings[..i], readings[i - 1].at) }

    (earlier, later) = (readings[i - 1], readings[i])
    woven = picks_between(earlier.count, later.count)
    picks = picks.checked_add(woven) else fail TooManyPicks { position: i }
    estimation.add(earlier, later)

    // What's woven between two readings in one minute is carried into the next interval. If the
    // loom then stood, that interval is just the one minute.
    if earlier.at != later.at {
      period = Period { start: earlier.at, end: later.at }
      end = if picks > 0 and woven == 0 { period.start + 1 } else { period.end }
      intervals.push(Interval { period: Period { ..period, end }, picks, estimation })
      if end < period.end {
        intervals.push(Interval { period: Period { ..period, start: end }, picks: 0 })
      }

      (picks, estimation) = (0, estimates.exact)
    }
  }

  Counter { intervals }
}

pub fn Counter.is_empty(self) -> Bool { @intervals.is_empty() }

// The parts of the window in which the loom wove, in order.
pub fn Counter.stretches(self, window: Period, speed: Speed, closures: Timeline) -> List<Stretch> {
  @stretches_where(window, speed, closures, _ => true)
}

// `keep` judges all the stretches between two readings at once. There's more than one if the mill
// closed in between.
pub fn Counter.stretches_where(
  self,
  window: Period,
  speed: Speed,
  closures: Timeline,
  keep: fn([Stretch]) -> Bool,
) -> List<Stretch> {
  claim every stretch in result {
    window.has(stretch.period.start) and window.includes(stretch.period)
  }

  claim every stretch in result {
    every minute in stretch.period.start..stretch.period.end { @rose_around(minute) }
  }

  // No cloth is credited that the counter didn't count.
  claim every period: Period {
    cloth_in(result, period) * speed <= @picks_around(period.start, period.end) * 100
  }

  var found = List<Stretch>(), own = List<Stretch>()
  (first, end) = @positions(window)
  for at, interval in @intervals[first..end] {
    invariant every period: Period {
      cloth_in(found, period) * speed
        <= picks_in(@intervals[..first + at], period.start, period.end) * 100
    }

    interval.find_stretches(edit own, window, speed, closures)
    if own.is_empty() or not keep(own) { continue }
    so_far = @intervals[..first + at + 1]
    estimates.discount_borrowed(edit own, so_far, found.last(), speed, closures, keep)
    found.extend(own)
  }

  found
}

// The minutes in and around the window in which the loom ran. Two readings say for how long it ran
// between them, but not when, so those minutes are put next to the busier neighbor. Picks
// that could have been woven at `top_speed` while the mill was open aren't taken for overtime.
pub fn Counter.running(
  self,
  window: Period,
  speed: Speed,
  top_speed: Speed,
  closures: Timeline,
) -> Timeline {
  claim every minute: Int {
    if result.has(minute) { @rose_around(minute) }
  }

  var found = List<Period>()
  (first, end) = @positions(window)
  for i in first..end {
    invariant every period in found {
      every minute in period.start..period.end { @rose_around(minute) }
    }

    // Only a pair that ran looks for its neighbors, so a long closure is passed over just twice.
    var left = @intervals[i].running_minutes(speed)
    is_starting_up = left > 0 and @is_busier_after(i, closures)
    var parts = @intervals[i].weaving_time(top_speed, closures)
    if is_starting_up { parts.reverse() }

    for part in parts {
      invariant left >= 0 and (left == 0 or @intervals[i].picks > 0)

      minutes = min(left, part.minutes())
      start = if is_starting_up { part.end - minutes } else { part.start }
      found.push(Period { start, end: start + minutes })
      left -= minutes
    }
  }

  Timeline(found)
}

// Whether the interval has a neighbor on each side, and the later one has more picks.
fn Counter.is_busier_after(self, at: Int, closures: Timeline) -> Bool {
  earlier = @intervals[..at].last_where(each => not each.is_shut_down(closures)) else return false
  later =
    @intervals[at + 1..].first_where(each => not each.is_shut_down(closures)) else return false
  later.picks > earlier.picks
}

// The times that overlap the window in which the loom wove between readings that are too far apart
// to say when.
pub fn Counter.gaps(
  self,
  window: Period,
  speed: Speed,
  closures: Timeline,
  max_gap: Int,
) -> List<Period> {
  (first, end) = @positions(window)
  @intervals[first..end].filter_map(interval => {
    if interval.picks == 0 { return none }
    minutes = total_minutes(estimates.as_read(interval).weaving_time(speed, closures))
    if minutes > max_gap { interval.period } else { none }
  })
}

// The times that overlap the window in which the counter rose by more than the loom could have
// woven.
pub fn Counter.jumps(self, window: Period, speed: Speed) -> List<Period> {
  (first, end) = @positions(window)
  @intervals[first..end]
    .filter(interval => interval.is_jump(speed))
    .map(interval => estimates.as_read(interval).period)
}

// The range of the intervals that overlap the window.
pub fn Counter.positions(self, window: Period) -> (Int, Int) {
  (
    @intervals.partition_point(interval => interval.period.end <= window.start),
    @intervals.partition_point(interval => interval.period.start < window.end),
  )
}

// Replaces what's in `found`. A year has millions of intervals, so they share one list.
pub fn Interval.find_stretches(
  self,
  edit found: List<Stretch>,
  window: Period,
  speed: Speed,
  closures: Timeline,
) {
  claim every stretch in found {
    window.has(stretch.period.start)
      and window.includes(stretch.period)
      and @period.includes(stretch.period)
      and stretch.period.start < stretch.period.end
      and @picks > 0
  }

  claim every period: Period {
    cloth_in(found, period) * speed <= picks_in([self], period.start, period.end) * 100
  }

  found.clear()
  if @picks == 0 { return }

  parts = @weaving_time(speed, closures)
  exact_pace = pace_of(@picks, parts, speed)
  if exact_pace > most_pace { return }

  pace = Int(exact_pace)
  for at, part in parts {
    invariant every period: Period {
      cloth_in(found, period) <= parts[..at].sum(each => each.end - each.start) * min(pace, 100)
    }

    period = part.overlap(window) else continue
    found.push(estimates.with_benefit_of_doubt(Stretch(period, pace), self, parts, speed))
  }
}

// The parts of the interval in which its picks were woven. Those are the open ones, unless it must
// have taken overtime.
pub fn Interval.weaving_time(self, speed: Speed, closures: Timeline) -> List<Period> {
  claim every part in result { @period.includes(part) }

  open = closures.outside(@period)
  if open.is_empty() or pace_of(@picks, open, speed) > most_pace { [@period] } else { open }
}

fn Interval.is_jump(self, speed: Speed) -> Bool {
  i128(@picks) * 100 > i128(speed) * @period.minutes() * most_pace
}

// A loom that stands while the mill is closed shows nothing of how busy it was.
pub fn Interval.is_shut_down(self, closures: Timeline) -> Bool {
  @picks == 0 and closures.outside(@period).is_empty()
}

// To the nearest minute, with a half going up, so that inching a loom isn't running it.
fn Interval.running_minutes(self, speed: Speed) -> Int {
  rest = @picks % speed
  @picks / speed + if rest >= speed - rest { 1 } else { 0 }
}

pub fn pace_of(picks: i128, weaving_time: [Period], speed: Speed) -> i128 {
  picks * 100 / (i128(speed) * total_minutes(weaving_time))
}
