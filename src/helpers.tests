import ./periods { Minute, Period, Timeline }

// Few enough minutes that generated periods often overlap and touch.
pub type Early = Int where 0 <= it <= 40

pub fn period(start: Minute, end: Minute) -> Period { Period { start, end } }

pub fn between(ends: (Early, Early)) -> Period { period(min(ends.0, ends.1), max(ends.0, ends.1)) }

pub fn timeline(pairs: [(Minute, Minute)]) -> Timeline {
  Timeline(pairs.map(((start, end)) => period(start, end)))
}

pub fn is_in(periods: [Period], minute: Int) -> Bool {
  periods.any(each => each.start <= minute and minute < each.end)
}
