// What a planner should allow for each kind of change.
import ./breakdown { Breakdown }
import ./changeovers { Changeover }
import ./fit { Estimate, Fit, Minutes, Sample }
import ./kinds { Part, Parts, kind_of }
import ./separability { finest_groups, has_all_occurred, keeps_together, stands_alone }

// With this many changeovers, a kind is planned by its own average. Two changes can share work, or
// get in each other's way, which a sum of costs doesn't show.
pub const enough_samples = 5

pub data Cost {
  parts: Parts,
  seen: Int,
  estimate: Estimate,
  companions: Parts,  // the other changes that were made whenever these were
}

pub type Allowance = average(Minutes) | added_up(Minutes) | unknown

pub fn Allowance.minutes(self) -> Minutes? {
  match self {
    :average(minutes) | :added_up(minutes) => minutes
    :unknown => none
  }
}

// `totals` has the open minutes of each changeover of this kind, shortest first.
pub data Row { kind: Parts, totals: List<Int>, allowance: Allowance }

pub data Plan { costs: List<Cost>, rows: List<Row> }

pub fn samples_of(changeovers: [Changeover]) -> List<Sample> {
  claim result.size == changeovers.count(changeover => changeover.outcome is :measured(_))
  claim every sample in result {
    any changeover in changeovers { is_sample_of(sample, changeover) }
  }

  claim every changeover in changeovers {
    changeover.outcome is :left_out(_) or any sample in result { is_sample_of(sample, changeover) }
  }

  changeovers.filter_map(changeover => {
    Sample { kind: kind_of(changeover.change), minutes: open_minutes(try changeover.minutes()) }
  })
}

spec fn is_sample_of(sample: Sample, changeover: Changeover) -> Bool {
  :measured(found) = changeover.outcome else return false
  sample.kind == kind_of(changeover.change)
    and sample.minutes.work == found.minutes.work
    and sample.minutes.waiting == found.minutes.waiting
    and sample.minutes.trial == found.minutes.trial
}

fn open_minutes(minutes: Breakdown) -> Minutes {
  claim result.total() == minutes.span.end - minutes.span.start - minutes.closed

  Minutes { work: minutes.work, waiting: minutes.waiting, trial: minutes.trial }
}

// A figure for these parts splits no changes that only occurred together, and has none that never
// occurred.
spec fn is_founded(parts: Parts, samples: [Sample]) -> Bool {
  every a: Part {
    if parts.has(a) {
      (any sample in samples { sample.kind.has(a) }) and every b: Part {
        parts.has(b) or any sample in samples { sample.kind.has(a) != sample.kind.has(b) }
      }
    }
  }
}

proof fn founded_on_samples(fit: Fit, samples: [Sample]) {
  require every kind in fit.seen {
    any sample in samples { sample.kind == kind }
  }

  claim every parts: Parts {
    if keeps_together(parts, fit.seen) and has_all_occurred(parts, fit.seen) {
      is_founded(parts, samples)
    }
  }
}

pub fn Plan.new(samples: [Sample]) -> Plan {
  claim every cost in result.costs { is_founded(cost.parts, samples) }
  claim every row in result.rows { row.allowance is :unknown or is_founded(row.kind, samples) }

  // Every change that was measured has a cost. By the first claim, it shares that with any change
  // that only occurred together with it.
  claim every sample in samples {
    every part: Part {
      if sample.kind.has(part) {
        any cost in result.costs { cost.parts.has(part) }
      }
    }
  }

  // Nor are changes lumped with others, where the samples show what they add.
  claim every parts: Parts {
    if stands_alone(parts, samples.map(sample => sample.kind)) {
      any cost in result.costs { cost.parts == parts }
    }
  }

  // Every kind has a row, and one that was measured has an allowance.
  claim every kind: Parts {
    if kind.base {
      any row in result.rows { row.kind == kind }
    }
  }

  claim every row in result.rows {
    if row.allowance is :unknown {
      every sample in samples { sample.kind != row.kind }
    }
  }

  fit = Fit(samples)
  prove every parts: Parts {
    if stands_alone(parts, samples.map(sample => sample.kind)) { stands_alone(parts, fit.seen) }
  }

  proof founded_on_samples(fit, samples)
  Plan {
    costs: finest_groups(fit.seen).map(parts => cost_of(parts, fit, samples)),
    rows: kinds.all_sets().filter(parts => parts.base).map(kind => row_for(kind, fit, samples)),
  }
}

pub fn Plan.row(self, kind: Parts) -> read Row {
  @rows.first_where(row => row.kind == kind) else panic("each kind has a row")
}

fn cost_of(parts: Parts, fit: Fit, samples: [Sample]) -> Cost {
  claim result.parts == parts

  having = samples.filter(sample => sample.kind.includes(parts))
  companions = Parts {
    yarn: not parts.yarn and having.all(sample => sample.kind.yarn),
    width: not parts.width and having.all(sample => sample.kind.width),
    pattern: not parts.pattern and having.all(sample => sample.kind.pattern),
  }

  estimate = fit.estimate(parts) else panic("a group's cost is determined")
  Cost { parts, seen: having.size, estimate, companions }
}

fn row_for(kind: Parts, fit: Fit, samples: [Sample]) -> Row {
  claim result.kind == kind
  claim match result.allowance {
    :average(_) => any sample in samples { sample.kind == kind }
    :added_up(_) => keeps_together(kind, fit.seen) and has_all_occurred(kind, fit.seen)
    :unknown => every sample in samples { sample.kind != kind }
  }

  // Noisy costs never add up to a change that gives time back.
  claim if result.allowance is :added_up(minutes) {
    minutes.work >= 0 and minutes.waiting >= 0 and minutes.trial >= 0
  }

  own = samples.filter(sample => sample.kind == kind)
  totals = own.map(sample => sample.minutes.total()).sorted()
  if own.size < enough_samples and fit.estimate(kind) is some(sum) and is_possible(sum.minutes) {
    return Row { kind, totals, allowance: :added_up(sum.minutes) }
  }

  if own.is_empty() { return Row { kind, totals, allowance: :unknown } }

  // A fit to just one kind is its average.
  average = Fit(own).estimate(kind) else panic("a kind that was seen is determined")
  Row { kind, totals, allowance: :average(average.minutes) }
}

fn is_possible(minutes: Minutes) -> Bool {
  min(minutes.work, min(minutes.waiting, minutes.trial)) >= 0
}

// The least time within which this share of the kind's changeovers were done.
pub fn Row.percentile(self, percent: Int) -> Int? {
  require 1 <= percent <= 100

  if @totals.is_empty() { none } else { @totals[(@totals.size * percent).ceil_div(100) - 1] }
}
