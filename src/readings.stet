// Brings a counter's readings to whole minutes. Dropping their seconds would give one minute
// another's picks, so the count at the start of a minute is estimated. estimates.stet has the
// allowances that are then made for it.
import ./cells { minute_of, start_of }
import ./counters { Reading, picks_between }
import ./periods { Minute, Period, Timeline }

pub data LoggedReading { line: Int, at: Moment, count: Size }

// The time in which the picks between two readings were woven.
type Weaving { start: Moment, end: Moment }

// Each reading in its own minute, with estimates in between. Each comes with its line, which for an
// estimate is the next reading's.
pub fn in_whole_minutes(logged: [LoggedReading], closures: Timeline) -> List<(Int, Reading)> {
  require every i in 1..logged.size { logged[i - 1].at < logged[i].at }

  // Readings that are all on whole minutes stay just as they are.
  claim if logged.all(each => each.at.micros() % 60_000_000 == 0) {
    result == logged.map(each => (each.line, Reading { at: minute_of(each.at), count: each.count }))
  }

  prove every i in 0..logged.size { logged[0].at <= logged[i].at }

  var found = List<(Int, Reading)>()
  for i, reading in logged {
    at = minute_of(reading.at)
    if i > 0 and minute_of(logged[i - 1].at) < at and rise_to(logged, i) > 0 {
      // A part of a minute in which the log or the weaving begins mustn't thin out later ones.
      start = weaving_before(logged, i).start
      next = minute_of(logged[i - 1].at) + 1
      if next < at and (start == start_of(next) or logged[0].at > start_of(next - 1)) {
        found.push((reading.line, estimate(logged, i, next, closures)))
      }

      if reading.at > start_of(at) {
        found.push((reading.line, estimate(logged, i, at, closures)))
      }
    }

    found.push((reading.line, Reading { at, count: reading.count }))
  }

  // The picks of the last minute only count if that minute has an end.
  if logged.last() is some(last) and logged[0].at < last.at.round_down(1m) < last.at {
    found.push((last.line, Reading { at: minute_of(last.at) + 1, count: last.count }))
  }

  found
}

// The count at the start of a minute between reading i and the one before it.
fn estimate(logged: [LoggedReading], i: Int, at: Minute, closures: Timeline) -> Reading {
  whole = weaving_before(logged, i)
  rest = Weaving { ..whole, start: start_of(at) }
  (left, total) = if stood_while_closed(logged, i, closures) {
    (rest.open_time(closures), whole.open_time(closures))
  } else {
    (rest.time(), whole.time())
  }

  // A counter shows only finished picks, so rounding the estimate up brings it nearest the truth.
  later_picks = if left == 0s {
    0
  } else {
    Int(i128(rise_to(logged, i)) * left.micros() / total.micros())
  }

  Reading { at, count: logged[i].count - later_picks, is_estimate: true }
}

// A stop that the readings show is widened to the nearest whole minutes. Otherwise the weaving in
// its first and last minutes could hide a minute of it, and join two trials into a steady run.
fn weaving_before(logged: [LoggedReading], i: Int) -> Weaving {
  var start = logged[i - 1].at, end = logged[i].at
  if 0s < start.round_up(1m) - start < 30s and is_by_a_stop(logged, i - 1) {
    start = start.round_up(1m)
  }

  if 0s < end - end.round_down(1m) <= 30s and is_by_a_stop(logged, i) { end = end.round_down(1m) }
  Weaving { start, end }
}

// Whether the counter stood for a minute or more, until reading i or from it.
fn is_by_a_stop(logged: [LoggedReading], i: Int) -> Bool {
  var first = i, last = i
  while first > 0 and rise_to(logged, first) == 0 { first -= 1 }
  while last + 1 < logged.size and rise_to(logged, last + 1) == 0 { last += 1 }
  logged[last].at - logged[first].at >= 1m
}

// The style isn't known yet, so overtime is told by the rate of the readings nearby. It has to be
// nearer to the rate by the clock than either is to the rate in open time alone.
fn stood_while_closed(logged: [LoggedReading], i: Int, closures: Timeline) -> Bool {
  weaving = weaving_before(logged, i)
  open = weaving.open_time(closures)
  if open == 0s or open == weaving.time() { return false }

  var nearby = 0.0
  for k in max(i - 2, 1)..min(i + 3, logged.size) {
    if k != i {
      nearby = max(nearby, picks_a_second(rise_to(logged, k), logged[k].at - logged[k - 1].at))
    }
  }

  picks = rise_to(logged, i)
  (by_clock, while_open) = (picks_a_second(picks, weaving.time()), picks_a_second(picks, open))
  (nearby - by_clock).abs() > min((while_open - nearby).abs(), while_open - by_clock)
}

fn picks_a_second(picks: Int, time: Duration) -> F64 { F64(picks) / time.float_seconds() }

fn rise_to(logged: [LoggedReading], i: Int) -> Size {
  picks_between(logged[i - 1].count, logged[i].count)
}

fn Weaving.time(self) -> Duration { @end - @start }

fn Weaving.open_time(self, closures: Timeline) -> Duration {
  var open = @time()
  for closed in closures.inside(Period { start: minute_of(@start), end: minute_of(@end) + 1 }) {
    open -= min(start_of(closed.end), @end) - max(start_of(closed.start), @start)
  }

  open
}
