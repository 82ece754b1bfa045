import random
import ./changeovers { IdleLimit }
import ./counters { Reading }
import ./helpers { kind, sample, usual }
import ./made_up { Logs, draw_logs }
import ./periods { Minute }
import ./spells { readings_at, spells_of, steps }

fn row(samples: [Sample], initials: Str) -> Row { Plan(samples).row(kind(initials)) }

fn work(minutes: Int) -> Minutes { Minutes { work: minutes, waiting: 0, trial: 0 } }

const singles = [sample("", 20), sample("y", 120), sample("w", 80)]

test "a kind that was never seen is added up, if its parts are known" {
  expect row(singles, "yw").allowance == :added_up(work(180))
  expect row(singles, "yp").allowance == :unknown
}

test "from five changeovers on, a kind is planned by its own average" {
  expect row(singles[..] + List.filled(4, sample("yw", 128)), "yw").allowance
    == :added_up(work(132))
  expect row(singles[..] + List.filled(5, sample("yw", 128)), "yw").allowance == :average(work(128))
}

test "costs that add up to less than nothing give no plan" {
  expect row([sample("", 200), sample("y", 50), sample("w", 50)], "yw").allowance == :unknown
}

test "a cost names the changes that always came with it" {
  costs = Plan([sample("", 20), sample("y", 120), sample("yw", 150)]).costs
  expect costs.map(cost => "{cost.parts.names()} {cost.seen} {cost.companions.names()}")
    == ["base 3 ", "yarn 2 ", "width 1 yarn"]
}

test "percentiles are times that were seen" {
  found = row([50, 900, 10, 40, 20].map(minutes => sample("p", minutes)), "p")
  expect (found.percentile(50), found.percentile(80)) == (40, 50)
  expect row([], "p").percentile(50) is none
}

fn changeovers_in(logs: Logs, max_idle: IdleLimit?) -> List<Changeover> {
  rebuilt = changeovers.rebuild(logs.mill(), usual)
  changeovers.leave_out_idle(rebuilt, max_idle)
}

fn samples_in(logs: Logs, max_idle: IdleLimit? = none) -> List<Sample> {
  samples_of(changeovers_in(logs, max_idle))
}

test "closures that move everything after them later leave the plan as it was" (seed: u32) {
  var rng = random.new(seed)
  logs = draw_logs(edit rng, [1, 5, 15, 30, 31][rng.below(5)])
  end = logs.readings[logs.readings.size - 1].at

  // The latest goes in first, so that it's moved by the others.
  var closed = logs
  for at in reverse List.filled_by(1 + rng.below(40), _ => rng.below(end)).sorted() {
    closed = closed.with_closure(at, [1, 4, 30, 1440][rng.below(4)], rng.below(2) == 0)
  }

  expect samples_in(closed) == samples_in(logs)
  expect Plan(samples_in(closed)) == Plan(samples_in(logs))

  max_idle = rng.below(60)
  expect samples_in(closed, max_idle) == samples_in(logs, max_idle)
}

// The mill closes for an hour after the reading at this minute, and the standing counter is read
// all through it.
fn with_read_closure(logs: Logs, at: Minute) -> Logs {
  index = logs.readings.find_where(each => each.at == at) else panic("there's a reading then")
  var closed = logs.with_closure(at, 60, true)
  for after in [60, 40, 20] {
    closed.readings.insert(index + 1, Reading { ..logs.readings[index], at: at + after })
  }

  closed
}

// Each change's kind and its work, waiting and trial minutes, or none if it was left out.
fn sample_by_change(logs: Logs, max_idle: IdleLimit? = none) -> List<Sample?> {
  changeovers_in(logs, max_idle).map(changeover => samples_of([changeover]).first())
}

test "reading a standing counter through closures alters neither what's measured nor its minutes" (
  seed: u32,
) {
  var rng = random.new(seed)
  logs = draw_logs(edit rng, [1, 5, 15, 30][rng.below(4)])
  var closed = copy logs
  for last in reverse logs.readings {
    if rng.below(logs.readings.size) < 10 { closed = with_read_closure(closed, last.at) }
  }

  expect sample_by_change(closed) == sample_by_change(logs)

  max_idle = Int(seed) % 60
  expect sample_by_change(closed, max_idle) == sample_by_change(logs, max_idle)
}

// A is repaired from 90 to 110. The readings at 90 and 120 show 10 minutes' weaving, which go next
// to the busier pair after them and leave 20 of work. Were a closed pair at 120 taken for that
// neighbor, they'd come first and leave 10.
test "readings in a closure don't tip the rule on earlier work" {
  (work, is_measured) = each((19, false), (20, true))
  weaving = spells_of([(0, 84), (110, 210), (240, 330)], 60 * 500)
  logs = Logs {
    readings: readings_at(steps(0, 330, 30), weaving),
    changes: [(210, "A", "B")],
    approvals: [(240, "B")],
    visits: [(90, 110), (210, 210 + work)],
  }

  found = sample_by_change(with_read_closure(logs, 120))
  expect found == sample_by_change(logs)
  expect (found[0] is not none) == is_measured
}

// Wide weaves evenly from 120, at less than half of Twill's picks. Were a stop looked for at 180
// just because the mill closed there, it would go by Twill's picks, and Wide would seem to have
// stood.
test "a closure between two running pairs of readings doesn't show a stop that they wouldn't" {
  weaving = spells_of([(0, 120)], 60 * 600) + spells_of([(120, 240)], 60 * 280)
  logs = Logs {
    readings: readings_at(steps(0, 240, 30), weaving),
    changes: [(120, "Twill", "Wide")],
    approvals: [(150, "Wide")],
  }

  found = sample_by_change(with_read_closure(logs, 180))
  expect found == sample_by_change(logs)
  expect found[0]?.minutes == Minutes { work: 0, waiting: 6, trial: 24 }
}

test "a fast style's last cloth before a closure isn't overtime on a slow one" {
  counts = [
    (0, 0),
    (30, 15_000),
    (60, 30_000),
    (90, 45_000),
    (300, 45_000),
    (330, 51_000),
    (360, 57_000),
  ]
  logs = Logs {
    readings: counts.map(((at, count)) => Reading { at, count }),
    changes: [(100, "A", "Slow")],
    approvals: [(200, "Slow")],
  }

  expect samples_in(logs.with_closure(90, 1440, each(true, false))).map(found => found.minutes)
    == [Minutes { work: 0, waiting: 210, trial: 0 }]
}
