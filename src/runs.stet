// Tells steady running from trials. stops.stet says what ends a run.
import ./counters { Counter, Speed, Stretch, cloth_in }
import ./periods { Minute, Period, Timeline }
import ./stops { StopRules, is_brief }

// Weaving with nothing but brief stops in it, such as for a broken thread.
pub data Run { stretches: List<Stretch> } where stretches.size > 0

pub fn Run.start(self) -> Minute { @stretches[0].period.start }

pub fn Run.end(self) -> Minute { @stretches[@stretches.size - 1].period.end }

// The run's length without its stops.
pub spec fn Run.running_minutes(self) -> Int {
  @stretches.sum(stretch => stretch.period.end - stretch.period.start)
}

// In hundredths of a minute at full speed.
pub spec fn Run.cloth(self) -> Int {
  @stretches.sum(stretch => (stretch.period.end - stretch.period.start) * stretch.pace)
}

pub spec fn Run.is_unbroken(self, crew: Timeline, closures: Timeline, max_stop: Int) -> Bool {
  every i in 1..@stretches.size {
    is_brief(@stretches[i - 1].period.end, @stretches[i].period.start, crew, closures, max_stop)
  }
}

// The counter rose wherever the run has the loom weaving, and by this many minutes' cloth in all.
pub spec fn Run.is_counted(self, counter: Counter, speed: Speed, minutes: Int) -> Bool {
  counter.picks_around(@start(), @end()) >= minutes * speed and every stretch in @stretches {
    every minute in stretch.period.start..stretch.period.end { counter.rose_around(minute) }
  }
}

// An unbroken run's stretches are in order, so all of its cloth is between its ends.
pub proof fn cloth_is_between_ends(run: Run, crew: Timeline, closures: Timeline, max_stop: Int) {
  require run.is_unbroken(crew, closures, max_stop)
  claim run.start() <= run.end()
  claim every period: Period {
    if period.start <= run.start() and run.end() <= period.end {
      cloth_in(run.stretches, period) == run.cloth()
    }
  }

  prove every i in 1..run.stretches.size {
    run.stretches[i - 1].period.end <= run.stretches[i].period.start
  }

  prove every i in 0..run.stretches.size {
    run.stretches[run.stretches.size - 1 - i].period.end <= run.end()
  }
}

// The stretches are the counter's at the rules' speed, in order. A run begins and ends with the
// loom mostly running, and takes in the slow stretches of its brief stops.
pub fn split(stretches: [Stretch], rules: StopRules) -> List<Run> {
  claim every run in result { run.is_unbroken(rules.crew, rules.closures, rules.max_stop) }
  claim every run in result {
    every stretch in run.stretches { stretches.has(stretch) }
  }

  // No stretch counts twice.
  claim every run in result {
    every period: Period {
      cloth_in(run.stretches, period) <= cloth_in(stretches, period)
    }
  }

  top_pace = stretches.max_by(stretch => stretch.best_pace)?.best_pace else return []
  var runs = List<Run>(), first = 0
  while first < stretches.size {
    if stretches[first].is_slow() {
      first += 1
      continue
    }

    last = last_of_run(stretches, first, top_pace, rules)
    runs.push(Run { stretches: stretches[first..last + 1] })
    first = last + 1
  }

  runs
}

// The position of the last stretch of the run that begins with this one.
fn last_of_run(stretches: [Stretch], first: Size, top_pace: Int, rules: StopRules) -> Size {
  require first < stretches.size
  claim first <= result < stretches.size
  claim every i in first + 1..=result { follows_briefly(stretches, i, rules) }

  var last = first
  for at in first + 1..stretches.size {
    invariant every i in first + 1..at { follows_briefly(stretches, i, rules) }

    still = Period { start: stretches[at - 1].period.end, end: stretches[at].period.start }
    if not rules.is_brief(still) { break }
    if stretches[at].is_slow() { continue }
    if rules.loses_too_much(stretches[last], stretches[at], top_pace) { break }
    last = at
  }

  last
}

spec fn follows_briefly(stretches: [Stretch], i: Int, rules: StopRules) -> Bool {
  (start, end) = (stretches[i - 1].period.end, stretches[i].period.start)
  is_brief(start, end, rules.crew, rules.closures, rules.max_stop)
}

// The run as far as it took to weave what the loom would weave at full speed in `steady` minutes.
// Returns none if the run ended before that, and so was only a trial.
pub fn Run.until_steady(self, steady: Int) -> Run? {
  require steady >= 1
  claim (result is none) == (@stretches.sum(stretch => cloth(stretch)) < steady * 100)
  claim if result is some(part) {
    part.running_minutes() >= steady
      and part.cloth() >= steady * 100
      and part.stretches.size <= @stretches.size
      and part.stretches == @stretches[..part.stretches.size]
  }

  var woven = 0
  for at, stretch in @stretches {
    woven += cloth(stretch)
    if woven / 100 >= steady { return Run { stretches: @stretches[..at + 1] } }
  }

  none
}

// Whether the run had woven that much when the minute began, wherever the readings fell.
pub fn Run.is_steady_by(self, steady: Int, minute: Minute) -> Bool {
  woven = @stretches.sum(stretch => {
    (minute.clamp(stretch.period.start, stretch.period.end) - stretch.period.start) * stretch.pace
  })

  woven / 100 >= steady
}

// In hundredths of a minute at full speed.
fn cloth(stretch: Stretch) -> Int { stretch.period.minutes() * stretch.pace }
