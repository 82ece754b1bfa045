// What a loom's pick counter says about when the loom ran. A pick is one weft thread.
import ./estimates { Estimation }
import ./periods { Minute, Period, Timeline, all_time, total_minutes }

// Picks per minute.
pub type Speed = Int where it >= 1

pub type Percent = Int where 0 <= it <= 100

// A pace is a percentage of what the style's speed would weave. Below the least, the loom mostly
// stood. Above the most, the counter is at fault.
const least_pace = 50
const most_pace = 200

// How many pairs of readings on one side of a stop give the pace there.
const pace_pairs = 4

// How much longer than it was a stop may seem, in hundredths of a minute, since counts are whole
// picks.
const count_doubt = 5

pub data Reading { at: Minute, count: Size, is_estimate: Bool = false }

// A time in which the loom wove.
pub data Stretch {
  period: Period,
  pace: Percent,   // what counts as cloth
  best_pace: Int,  // the most that the readings allow, which may be over 100
  shortfall: Int,  // the time that was surely lost at full speed, in hundredths of a minute
}

pub fn Stretch.new(period: Period, pace: Size) -> Stretch {
  counted = min(pace, 100)
  Stretch { period, pace: counted, best_pace: pace, shortfall: period.minutes() * (100 - counted) }
}

// Whether the loom mostly stood.
pub fn Stretch.is_slow(self) -> Bool { @best_pace < least_pace }

// When the loom may have stood, and the open time that it surely lost, in hundredths of a minute.
pub data Stop { period: Period, lost: Int }

// In hundredths of a minute at full speed.
pub spec fn cloth_in(stretches: [Stretch], period: Period) -> Int {
  stretches.sum(each => if period.includes(each.period) {
    (each.period.end - each.period.start) * each.pace
  } else {
    0
  })
}

// From one reading to the next.
pub data Interval { period: Period, picks: Int, estimation: Estimation = estimates.exact }
  where period.start < period.end, picks >= estimation.borrowed

pub type Counter { intervals: List<Interval> }
  claim every i in 1..@intervals.size { @intervals[i - 1].period.end == @intervals[i].period.start }

// Whether the counter rose between the readings on either side of the minute.
pub spec fn Counter.rose_around(self, minute: Int) -> Bool {
  any interval in @intervals {
    interval.picks > 0 and interval.period.start <= minute < interval.period.end
  }
}

// How far the counter rose between the readings on either side of these minutes.
pub spec fn Counter.picks_around(self, start: Int, end: Int) -> Int {
  picks_in(@intervals, start, end)
}

spec fn picks_in(intervals: [Interval], start: Int, end: Int) -> Int {
  intervals.sum(each => if each.period.start < end and start < each.period.end {
    each.picks
  } else {
    0
  })
}

// How far the counter rose from each reading in this minute to the next reading.
spec fn rise_from(readings: [Reading], minute: Int) -> Int {
  range_list(1, readings.size)
    .sum(i => if readings[i - 1].at == minute { rise(readings[i - 1], readings[i]) } else { 0 })
}

spec fn rise(earlier: Reading, later: Reading) -> Int {
  later.count - if later.count < earlier.count { 0 } else { earlier.count }
}

// A counter that falls was reset to zero.
pub fn picks_between(earlier_count: Size, later_count: Size) -> Size {
  if later_count < earlier_count { later_count } else { later_count - earlier_count }
}

// The position of the reading at which one minute's picks no longer fit in an Int.
pub data TooManyPicks { position: Int }

// The readings are in the order in which they were taken.
pub fn Counter.new(readings: [Reading]) -> Counter {
  // No pick is invented, or moved to another time.
  claim if succeeds {
    every interval in result.intervals {
      any i in 1..readings.size {
        readings[i - 1].at <= interval.period.start
          and interval.period.end <= readings[i].at
          and (rise(readings[i - 1], readings[i]) == 0
            or (readings[i - 1].at == interval.period.start
              and readings[i].at == interval.period.end))
          and interval.picks == rise_from(readings[..i + 1], interval.period.start)
      }
    }
  }

  // Picks only reach beyond their own minute where the counter rose from one minute to a later one.
  claim if succeeds {
    every interval in result.intervals {
      interval.picks == 0
        or interval.period.end == interval.period.start + 1
        or any i in 1..readings.size {
          readings[i - 1].at == interval.period.start
            and readings[i].at == interval.period.end
            and rise(readings[i - 1], readings[i]) > 0
        }
    }
  }

  var intervals = List<Interval>(), picks = 0, estimation = estimates.exact
  for i in 1..readings.size {
    invariant if intervals.last() is some(last) { last.period.end == readings[i - 1].at }
    invariant every k in 0..i {
      k < readings.size and readings[k].at <= readings[i - 1].at or readings.size == 0
    }

    invariant if readings.size > 0 { picks == rise_from(readings[..i], readings[i - 1].at) }

    (earlier, later) = (readings[i - 1], readings[i])
    woven = picks_between(earlier.count, later.count)
    picks = picks.checked_add(woven) else fail TooManyPicks { position: i }
    estimation.add(earlier, later)

    // What's woven between two readings in one minute is carried into the next interval. If the
    // loom then stood, that interval is just the one minute.
    if earlier.at != later.at {
      period = Period { start: earlier.at, end: later.at }
      end = if picks > 0 and woven == 0 { period.start + 1 } else { period.end }
      intervals.push(Interval { period: Period { ..period, end }, picks, estimation })
      if end < period.end {
        intervals.push(Interval { period: Period { ..period, start: end }, picks: 0 })
      }

      (picks, estimation) = (0, estimates.exact)
    }
  }

  Counter { intervals }
}

pub fn Counter.is_empty(self) -> Bool { @intervals.is_empty() }

// The parts of the window in which the loom wove, in order.
pub fn Counter.stretches(self, window: Period, speed: Speed, closures: Timeline) -> List<Stretch> {
  @stretches_where(window, speed, closures, _ => true)
}

// `keep` judges all the stretches between two readings at once. There's more than one if the mill
// closed in between.
pub fn Counter.stretches_where(
  self,
  window: Period,
  speed: Speed,
  closures: Timeline,
  keep: fn([Stretch]) -> Bool,
) -> List<Stretch> {
  claim every stretch in result {
    window.has(stretch.period.start) and window.includes(stretch.period)
  }

  claim every stretch in result {
    every minute in stretch.period.start..stretch.period.end { @rose_around(minute) }
  }

  // No cloth is credited that the counter didn't count.
  claim every period: Period {
    cloth_in(result, period) * speed <= @picks_around(period.start, period.end) * 100
  }

  var found = List<Stretch>(), own = List<Stretch>()
  (first, end) = @positions(window)
  for at, interval in @intervals[first..end] {
    invariant every period: Period {
      cloth_in(found, period) * speed
        <= picks_in(@intervals[..first + at], period.start, period.end) * 100
    }

    interval.find_stretches(edit own, window, speed, closures)
    if own.is_empty() or not keep(own) { continue }
    so_far = @intervals[..first + at + 1]
    estimates.discount_borrowed(edit own, so_far, found.last(), speed, closures, keep)
    found.extend(own)
  }

  found
}

// The stop between two stretches in which the loom mostly ran. It may reach into their own pairs of
// readings, so all the time that's lost from the one pair to the other is taken as this stop's.
pub fn Counter.stop_between(self, between: Period, speed: Speed, closures: Timeline) -> Stop {
  no_stop = Stop { period: between, lost: 0 }
  (earlier, end) = @positions(Period { start: between.start - 1, end: between.end + 1 })
  later = end - 1
  if earlier == later { return no_stop }

  first = estimates.start_of_pair(@intervals, earlier)
  (pace_before, pace_after) = @paces_around(first, later, speed, closures)
  before = @intervals[first..earlier + 1].sum(each => each.lost(pace_before, closures))
  after = @intervals[later].lost(pace_after, closures)
  slower = min(pace_before, pace_after)
  within = @intervals[earlier + 1..later].sum(each => each.lost(slower, closures))
  lost = before + within + after

  // With no open time between the two pairs, it takes the loss of half of theirs to show a stop.
  whole = Period { start: @intervals[first].period.start, end: @intervals[later].period.end }
  if closures.minutes_outside(between) == 0
      and lost + count_doubt < closures.minutes_outside(whole) * 50 {
    return no_stop
  }

  // The whole minutes that the two pairs lost are put next to the rest of the stop.
  (minutes_before, minutes_after) = ((before + count_doubt) / 100, (after + count_doubt) / 100)
  var period = between
  if minutes_before > 0 {
    earlier_pair = Period { ..whole, end: between.start }
    period.start = closures.last_minutes_outside(earlier_pair, minutes_before).start
  }

  if minutes_after > 0 {
    period.end = closures.after_minutes_outside(between.end, minutes_after) else all_time.end
  }

  Stop { period, lost: lost - max(count_doubt, estimates.doubt_in(@intervals[first..end])) }
}

// The picks an hour at which the loom wove before one interval and after another. Each is the
// middle one of a few, or the higher of two, so that another stop nearby doesn't thin it. Where one
// side has too few, the other makes them up.
fn Counter.paces_around(
  self,
  first: Int,
  last: Int,
  speed: Speed,
  closures: Timeline,
) -> (i128, i128) {
  before = @paces_beyond(first, -1, speed, closures)
  after = @paces_beyond(last, 1, speed, closures)
  if before.is_empty() and after.is_empty() {
    own = max(@intervals[first].hourly(speed, closures), @intervals[last].hourly(speed, closures))
    return (own, own)
  }

  (middle_pace(before + after), middle_pace(after + before))
}

// The picks an hour of the nearest intervals in one direction, for as long as the loom mostly ran.
fn Counter.paces_beyond(
  self,
  from: Int,
  step: Int,
  speed: Speed,
  closures: Timeline,
) -> List<i128> {
  var paces = List<i128>(), at = from + step
  while paces.size < pace_pairs and @intervals.get(at) is some(interval) {
    at += step
    if interval.is_shut_down(closures) { continue }
    pace = pace_of(interval.picks, interval.weaving_time(speed, closures), speed)
    if pace < least_pace or pace > most_pace { break }
    paces.push(interval.hourly(speed, closures))
  }

  paces
}

fn middle_pace(paces: [i128]) -> i128 {
  nearest = paces.first_items(pace_pairs).sorted()
  nearest[nearest.size / 2]
}

// The minutes in and around the window in which the loom ran. Two readings say for how long it ran
// between them, but not when, so those minutes are put next to the busier neighbor. Picks
// that could have been woven at `top_speed` while the mill was open aren't taken for overtime.
pub fn Counter.running(
  self,
  window: Period,
  speed: Speed,
  top_speed: Speed,
  closures: Timeline,
) -> Timeline {
  claim every minute: Int {
    if result.has(minute) { @rose_around(minute) }
  }

  var found = List<Period>()
  (first, end) = @positions(window)
  for i in first..end {
    invariant every period in found {
      every minute in period.start..period.end { @rose_around(minute) }
    }

    // Only a pair that ran looks for its neighbors, so a long closure is passed over just twice.
    var left = @intervals[i].running_minutes(speed)
    is_starting_up = left > 0 and @is_busier_after(i, closures)
    var parts = @intervals[i].weaving_time(top_speed, closures)
    if is_starting_up { parts.reverse() }

    for part in parts {
      invariant left >= 0 and (left == 0 or @intervals[i].picks > 0)

      minutes = min(left, part.minutes())
      start = if is_starting_up { part.end - minutes } else { part.start }
      found.push(Period { start, end: start + minutes })
      left -= minutes
    }
  }

  Timeline(found)
}

// Whether the interval has a neighbor on each side, and the later one has more picks.
fn Counter.is_busier_after(self, at: Int, closures: Timeline) -> Bool {
  earlier = @intervals[..at].last_where(each => not each.is_shut_down(closures)) else return false
  later =
    @intervals[at + 1..].first_where(each => not each.is_shut_down(closures)) else return false
  later.picks > earlier.picks
}

// The times that overlap the window in which the loom wove between readings that are too far apart
// to say when.
pub fn Counter.gaps(
  self,
  window: Period,
  speed: Speed,
  closures: Timeline,
  max_gap: Int,
) -> List<Period> {
  (first, end) = @positions(window)
  @intervals[first..end].filter_map(interval => {
    if interval.picks == 0 { return none }
    minutes = total_minutes(estimates.as_read(interval).weaving_time(speed, closures))
    if minutes > max_gap { interval.period } else { none }
  })
}

// The times that overlap the window in which the counter rose by more than the loom could have
// woven.
pub fn Counter.jumps(self, window: Period, speed: Speed) -> List<Period> {
  (first, end) = @positions(window)
  @intervals[first..end]
    .filter(interval => interval.is_jump(speed))
    .map(interval => estimates.as_read(interval).period)
}

// The range of the intervals that overlap the window.
fn Counter.positions(self, window: Period) -> (Int, Int) {
  (
    @intervals.partition_point(interval => interval.period.end <= window.start),
    @intervals.partition_point(interval => interval.period.start < window.end),
  )
}

// Replaces what's in `found`. A year has millions of intervals, so they share one list.
pub fn Interval.find_stretches(
  self,
  edit found: List<Stretch>,
  window: Period,
  speed: Speed,
  closures: Timeline,
) {
  claim every stretch in found {
    window.has(stretch.period.start)
      and window.includes(stretch.period)
      and @period.includes(stretch.period)
      and stretch.period.start < stretch.period.end
      and @picks > 0
  }

  claim every period: Period {
    cloth_in(found, period) * speed <= picks_in([self], period.start, period.end) * 100
  }

  found.clear()
  if @picks == 0 { return }

  parts = @weaving_time(speed, closures)
  exact_pace = pace_of(@picks, parts, speed)
  if exact_pace > most_pace { return }

  pace = Int(exact_pace)
  for at, part in parts {
    invariant every period: Period {
      cloth_in(found, period) <= parts[..at].sum(each => each.end - each.start) * min(pace, 100)
    }

    period = part.overlap(window) else continue
    found.push(estimates.with_benefit_of_doubt(Stretch(period, pace), self, parts, speed))
  }
}

// The parts of the interval in which its picks were woven. Those are the open ones, unless it must
// have taken overtime.
pub fn Interval.weaving_time(self, speed: Speed, closures: Timeline) -> List<Period> {
  claim every part in result { @period.includes(part) }

  open = closures.outside(@period)
  if open.is_empty() or pace_of(@picks, open, speed) > most_pace { [@period] } else { open }
}

fn Interval.is_jump(self, speed: Speed) -> Bool {
  i128(@picks) * 100 > i128(speed) * @period.minutes() * most_pace
}

// A loom that stands while the mill is closed shows nothing of how busy it was.
fn Interval.is_shut_down(self, closures: Timeline) -> Bool {
  @picks == 0 and closures.outside(@period).is_empty()
}

// To the nearest minute, with a half going up, so that inching a loom isn't running it.
fn Interval.running_minutes(self, speed: Speed) -> Int {
  rest = @picks % speed
  @picks / speed + if rest >= speed - rest { 1 } else { 0 }
}

// The open time that the picks don't account for, in hundredths of a minute.
fn Interval.lost(self, picks_an_hour: i128, closures: Timeline) -> Int {
  open = closures.minutes_outside(@period) * 100
  least = if open > 0 { -estimates.most_gained(self) } else { 0 }
  Int(max(open - i128(@picks) * 6000 / picks_an_hour, least))
}

fn Interval.hourly(self, speed: Speed, closures: Timeline) -> i128 {
  i128(@picks) * 60 / total_minutes(@weaving_time(speed, closures))
}

pub fn pace_of(picks: i128, weaving_time: [Period], speed: Speed) -> i128 {
  picks * 100 / (i128(speed) * total_minutes(weaving_time))
}
