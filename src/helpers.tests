import ./changeovers { Rules }
import ./counters { Stretch }
import ./fit { Minutes, Sample }
import ./kinds { Parts }
import ./periods { Minute, Period, Timeline }

// The rules that README.md gives for a command with no options.
pub const usual = Rules { steady: 60, max_stop: 5, max_gap: 30 }

// Few enough minutes that generated periods often overlap and touch.
pub type Early = Int where 0 <= it <= 40

pub fn period(start: Minute, end: Minute) -> Period { Period { start, end } }

pub fn between(ends: (Early, Early)) -> Period { period(min(ends.0, ends.1), max(ends.0, ends.1)) }

pub fn timeline(pairs: [(Minute, Minute)]) -> Timeline {
  Timeline(pairs.map(((start, end)) => period(start, end)))
}

pub fn is_in(periods: [Period], minute: Int) -> Bool {
  periods.any(each => each.start <= minute and minute < each.end)
}

pub fn stretch(start: Minute, end: Minute, pace: Int = 100) -> Stretch {
  shortfall = (end - start) * max(100 - pace, 0)
  Stretch { period: period(start, end), pace: min(pace, 100), best_pace: pace, shortfall }
}

// The base, and the parts with these initials.
pub fn kind(initials: Str) -> Parts {
  Parts {
    base: true,
    yarn: initials.has('y'),
    width: initials.has('w'),
    pattern: initials.has('p'),
  }
}

pub fn sample(initials: Str, work: Int) -> Sample {
  Sample { kind: kind(initials), minutes: Minutes { work, waiting: 0, trial: 0 } }
}

// The loom stops at 07:00. The crew works from 07:30 to 09:30, with a trial of 10 minutes that's
// rejected. The mill closes for an hour, and the loom starts at 12:00 and is approved at 12:15.
pub const one_changeover: List<(Text, Text)> = [
  (
    "styles.csv",
    "style,yarn,width,pattern,speed\nPoplin,pamuk,190,bezayağı,600\nDimi,pamuk,190,dimi,500",
  ),
  ("changes.csv", "loom,time,from,to\nT1,2026-03-02 07:10,Poplin,Dimi"),
  ("visits.csv", "loom,start,end\nT1,2026-03-02 07:30,2026-03-02 09:30"),
  ("closed.csv", "start,end\n2026-03-02 10:00,2026-03-02 11:00"),
  ("approvals.csv", approvals),
  ("counters.csv", readings),
]

const approvals = """
  loom,time,style,result
  T1,2026-03-02 09:25,Dimi,rejected
  T1,2026-03-02 12:15,Dimi,approved
  """

const readings = """
  loom,time,picks
  T1,2026-03-02 06:00,0
  T1,2026-03-02 06:30,18000
  T1,2026-03-02 07:00,36000
  T1,2026-03-02 09:00,0
  T1,2026-03-02 09:30,5000
  T1,2026-03-02 12:00,5000
  T1,2026-03-02 12:30,20000
  T1,2026-03-02 13:00,35000
  T1,2026-03-02 13:30,50000
  """
