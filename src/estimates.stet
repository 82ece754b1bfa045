// Every allowance that's made for estimated counts. Where readings have seconds, readings.stet
// estimates the counts at whole minutes, and those can be a pick or part of a minute out.
//
// If all readings are on whole minutes, nothing here has any effect. To follow that plain case,
// pass over each use of this module in counters.stet and stops.stet.
import ./counters {
  Hundredths, Interval, Reading, Speed, Stretch, cloth_in, pace_of, picks_between,
}
import ./periods { Period, Timeline }

// How much longer than it was a stop may seem, since an estimate may move picks out of the pairs of
// readings that it's measured in.
const stop_doubt: Hundredths = 33

// readings.stet widens a stop to whole minutes, by up to this much at each end.
const most_widening: Hundredths = 50

// How an interval rests on estimates.
pub type Estimation {
  is_estimated: Bool,           // the count at one end or both
  starts_unread: Bool,          // the earlier reading was taken in the minute before
  pub readonly borrowed: Size,  // the picks that an estimate took from before the earlier reading
}

pub const exact = Estimation { is_estimated: false, starts_unread: false, borrowed: 0 }

// Takes in the next two readings of an interval.
pub fn Estimation.add(edit self, earlier: Reading, later: Reading) {
  @is_estimated = @is_estimated or earlier.is_estimate or later.is_estimate
  @starts_unread = earlier.is_estimate
  if earlier.is_estimate and earlier.at == later.at {
    @borrowed = picks_between(earlier.count, later.count)
  }
}

// The interval, from the minute in which its earlier reading was really taken.
pub fn as_read(interval: Interval) -> Interval {
  start = interval.period.start - if interval.estimation.starts_unread { 1 } else { 0 }
  Interval { ..interval, period: Period { ..interval.period, start } }
}

// Estimates can be a pick short, and a minute further apart than their readings were. Neither may
// make a stop, though only the picks that were counted are cloth.
pub fn with_benefit_of_doubt(
  stretch: Stretch,
  interval: Interval,
  weaving_time: [Period],
  speed: Speed,
) -> Stretch {
  claim result.period == stretch.period and result.pace == stretch.pace

  if not interval.estimation.is_estimated { return stretch }

  best_pace = Int(pace_of(i128(interval.picks) + 1, weaving_time, speed))
  shortfall = (stretch.period.minutes() - 1) * max(100 - best_pace, 0)
  Stretch { ..stretch, best_pace, shortfall }
}

// Picks that were borrowed from minutes with a stop in them may be an earlier trial's. They show
// that the loom ran, but aren't cloth. `own` are the stretches of the last interval so far, and
// `previous` is the last that was kept before them.
pub fn discount_borrowed(
  edit own: List<Stretch>,
  so_far: [Interval],
  previous: read Stretch?,
  speed: Speed,
  closures: Timeline,
  keep: fn([Stretch]) -> Bool,
) {
  claim own.size == (old own).size
    and every i, stretch in own { stretch.period == (old own)[i].period }

  claim every period: Period { cloth_in(own, period) <= cloth_in(old own, period) }

  [.., lender, interval] = so_far else return
  if interval.estimation.borrowed == 0 or lender.picks == 0 or lender.period.minutes() == 1 {
    return
  }

  // A lender that mostly ran is no earlier trial. It's only looked at again if it wasn't kept.
  if previous is some(last) and lender.period.has(last.period.start) {
    if not last.is_slow() { return }
  } else {
    var lent = List<Stretch>()
    lender.find_stretches(edit lent, lender.period, speed, closures)
    if not lent.is_empty() and not lent[0].is_slow() and keep(lent) { return }
  }

  sure_picks = interval.picks - interval.estimation.borrowed
  sure_pace = pace_of(sure_picks, interval.weaving_time(speed, closures), speed)
  for i in 0..own.size {
    invariant every period: Period { cloth_in(own, period) <= cloth_in(old own, period) }

    if sure_pace < own[i].pace { own[i].pace = Int(sure_pace) }
  }
}

// The position at which this interval's pair of readings begins. An estimate may have cut the
// pair's last seconds off, as an interval of their own.
pub fn start_of_pair(intervals: [Interval], at: Int) -> Int {
  if at > 0 and intervals[at].estimation.borrowed == intervals[at].picks { at - 1 } else { at }
}

// By how much an interval may weave more than its open time allows. If an estimate widened the stop
// beside it, it has the picks of that time too.
pub fn most_gained(interval: Interval) -> Hundredths {
  if interval.estimation.is_estimated { most_widening } else { 0 }
}

// How much longer than it was a stop in these intervals may seem.
pub fn doubt_in(intervals: [Interval]) -> Hundredths {
  if intervals.any(each => each.estimation.is_estimated) { stop_doubt } else { 0 }
}
