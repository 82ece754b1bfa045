// Which stops end a run. A stop does if it has more than `max_stop` open minutes, or if the crew
// attends it, which makes it an adjustment. The readings can show a stop in three ways, and each
// has a check here:
//
// 1. `is_brief` is for the time between two stretches, in which the counter stood. The proofs about
//    runs rest on this check alone.
// 2. `loses_too_much` is for a stop that reaches into pairs of readings that show picks. It goes by
//    the minutes that they lost, which `measure` works out.
// 3. `hides_adjustment` is for a stop inside one pair, with the crew there. It's only asked of the
//    new style's steady run. That pair's stretches are dropped, so the first check ends the run.
//
// `runs.split` makes the first two at each stretch. A rejection ends a run too, but needs no check,
// since runs are only looked for within one period of approved cloth.
import ./counters { Counter, Hundredths, Interval, Speed, Stretch, least_pace, most_pace, pace_of }
import ./estimates
import ./periods { Period, Timeline, all_time, total_minutes }

// How many pairs of readings on one side of a stop give the loom's rate there.
const rate_pairs = 4

// How much longer than it was a stop may seem, since counts are whole picks.
const count_doubt: Hundredths = 5

// With no open time between two pairs of readings, it takes the loss of this percentage of their
// own to show a stop.
const least_loss = 50

// By what percentage a pace may be too high for that loss, and still be worth measuring.
const leeway = 10

const hundredths_a_minute = 100
const minutes_an_hour = 60

// Picks an hour. Unlike a pace, a rate doesn't depend on the style's speed.
type Rate = i128

// All that one loom's stops are judged by, as it weaves at one speed.
pub data StopRules {
  counter: read Counter,
  speed: Speed,
  crew: read Timeline,
  closures: read Timeline,
  max_stop: Size,
}

// When the loom may have stood, and the open time that it surely lost.
pub data Stop { period: Period, lost: Hundredths }

pub spec fn is_brief(
  start: Int,
  end: Int,
  crew: Timeline,
  closures: Timeline,
  max_stop: Int,
) -> Bool {
  stop = range_list(start, end)
  stop.count(minute => not crew.has(minute)) == end - start
    and stop.count(minute => not closures.has(minute)) <= max_stop
}

pub fn StopRules.is_brief(self, still: Period) -> Bool {
  claim result == is_brief(still.start, still.end, @crew, @closures, @max_stop)

  @crew.minutes_outside(still) == still.minutes() and @closures.minutes_outside(still) <= @max_stop
}

// The loom mostly ran in these two stretches, and in none between them. `top_pace` is the best of
// all the stretches that are being split into runs.
pub fn StopRules.loses_too_much(self, earlier: Stretch, later: Stretch, top_pace: Int) -> Bool {
  between = Period { start: earlier.period.end, end: later.period.start }

  // Measuring between all stretches would be slow. Where one follows another in open time, a stop
  // can't show unless one of the two is down by about `least_loss`.
  slower = min(earlier.best_pace, later.best_pace)
  is_down = slower * (100 - leeway) <= top_pace * (100 - least_loss)
  if not is_down and @closures.minutes_outside(between) == 0 { return false }

  stop = @measure(between)
  @is_too_long(stop.lost) or @has_crew_in(stop.period)
}

// These are all the stretches between two readings. If the crew was there, and the loom fell
// further short of its full speed than a brief stop explains, it was presumably still being
// adjusted.
pub fn StopRules.hides_adjustment(self, stretches: [Stretch]) -> Bool {
  @is_too_long(stretches.sum(stretch => stretch.shortfall))
    and stretches.any(stretch => @has_crew_in(stretch.period))
}

fn StopRules.is_too_long(self, lost: Hundredths) -> Bool { lost > @max_stop * hundredths_a_minute }

fn StopRules.has_crew_in(self, period: Period) -> Bool { not @crew.inside(period).is_empty() }

// The stop between two stretches in which the loom mostly ran. It may reach into their own pairs of
// readings, so all the time that's lost from the one pair to the other is taken as this stop's.
pub fn StopRules.measure(self, between: Period) -> Stop {
  no_stop = Stop { period: between, lost: 0 }
  intervals = @counter.intervals
  (earlier, end) = @counter.positions(Period { start: between.start - 1, end: between.end + 1 })
  later = end - 1
  if earlier == later { return no_stop }

  first = estimates.start_of_pair(intervals, earlier)
  (rate_before, rate_after) = @rates_around(first, later)
  before = intervals[first..earlier + 1].sum(each => @lost_in(each, rate_before))
  within = intervals[earlier + 1..later].sum(each => @lost_in(each, min(rate_before, rate_after)))
  after = @lost_in(intervals[later], rate_after)
  lost = before + within + after

  // A percentage of some minutes is that many hundredths of each.
  whole = Period { start: intervals[first].period.start, end: intervals[later].period.end }
  if @closures.minutes_outside(between) == 0
      and lost + count_doubt < @closures.minutes_outside(whole) * least_loss {
    return no_stop
  }

  // The whole minutes that the two pairs lost are put next to the rest of the stop.
  (minutes_before, minutes_after) = (whole_minutes(before), whole_minutes(after))
  var period = between
  if minutes_before > 0 {
    earlier_pair = Period { ..whole, end: between.start }
    period.start = @closures.last_minutes_outside(earlier_pair, minutes_before).start
  }

  if minutes_after > 0 {
    period.end = @closures.after_minutes_outside(between.end, minutes_after) else all_time.end
  }

  Stop { period, lost: lost - max(count_doubt, estimates.doubt_in(intervals[first..end])) }
}

fn whole_minutes(lost: Hundredths) -> Int { (lost + count_doubt) / hundredths_a_minute }

// The open time that the interval's picks don't account for, at this rate.
fn StopRules.lost_in(self, interval: Interval, rate: Rate) -> Hundredths {
  open = @closures.minutes_outside(interval.period) * hundredths_a_minute
  woven = i128(interval.picks) * (minutes_an_hour * hundredths_a_minute) / rate
  least = if open > 0 { -estimates.most_gained(interval) } else { 0 }
  Int(max(open - woven, least))
}

// The rates at which the loom wove before one interval and after another. Each is the middle one of
// a few, or the higher of two, so that another stop nearby doesn't thin it. Where one side has too
// few, the other makes them up.
fn StopRules.rates_around(self, first: Int, last: Int) -> (Rate, Rate) {
  (before, after) = (@rates_beyond(first, -1), @rates_beyond(last, 1))
  if before.is_empty() and after.is_empty() {
    own = [@counter.intervals[first], @counter.intervals[last]].map(
      each => rate_of(each.picks, each.weaving_time(@speed, @closures))
    )
    faster = max(own[0], own[1])
    return (faster, faster)
  }

  (middle_rate(before + after), middle_rate(after + before))
}

// The rates of the nearest intervals in one direction, for as long as the loom mostly ran.
fn StopRules.rates_beyond(self, from: Int, step: Int) -> List<Rate> {
  var rates = List<Rate>(), at = from + step
  while rates.size < rate_pairs and @counter.intervals.get(at) is some(interval) {
    at += step
    if interval.is_shut_down(@closures) { continue }
    weaving_time = interval.weaving_time(@speed, @closures)
    pace = pace_of(interval.picks, weaving_time, @speed)
    if pace < least_pace or pace > most_pace { break }
    rates.push(rate_of(interval.picks, weaving_time))
  }

  rates
}

fn rate_of(picks: i128, weaving_time: [Period]) -> Rate {
  picks * minutes_an_hour / total_minutes(weaving_time)
}

fn middle_rate(rates: [Rate]) -> Rate {
  nearest = rates.first_items(rate_pairs).sorted()
  nearest[nearest.size / 2]
}
