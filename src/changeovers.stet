// Rebuilds each changeover, from the last good cloth to steady good cloth again.
import ./breakdown { Breakdown }
import ./counters { Speed }
import ./mill { Change, Loom, Mill }
import ./periods { Minute, Period, Timeline, all_time }
import ./runs { Run }

pub type Length = Int where it >= 1

// These are in minutes.
pub data Rules { steady: Length, max_stop: Size, max_gap: Length }

// Why a change can't be measured.
pub table Reason | message: Str {
  same_style     | "the style stayed the same"
  no_readings    | "the loom has no counter readings"
  no_old_cloth   | "the old style has no steady approved run before it"
  ran_rejected   | "the old style ran on after quality rejected it"
  no_stop        | "quality saw the new style before the old one stopped"
  not_approved   | "the new style was never approved"
  not_steady     | "the new style has no steady run while approved"
  counter_gap    | "the counter readings are too far apart (see --max-gap)"
  counter_jump   | "the counter rose faster than the loom can weave"
}

// `steady_run` is the weaving that showed the changeover to be over.
pub data Measured { minutes: Breakdown, steady_run: Run }

pub type Outcome = measured(Measured) | left_out(Reason)

pub data Changeover { loom: Text, change: Change, outcome: Outcome }

pub fn Changeover.minutes(self) -> Breakdown? {
  if @outcome is :measured(found) { found.minutes } else { none }
}

pub fn rebuild(mill: Mill, rules: Rules) -> List<Changeover> {
  claim result.size == mill.looms.sum(loom => loom.changes.size)

  var found = List<Changeover>()
  for loom in mill.looms { found.append(rebuild_loom(loom, mill.closures, rules)) }
  found
}

fn rebuild_loom(loom: Loom, closures: Timeline, rules: Rules) -> List<Changeover> {
  claim result.map(changeover => changeover.change) == loom.changes

  // Each search begins where the last changeover ended, so no two of them share a minute. What the
  // loom wove when its logs begin is taken as approved.
  var found = List<Changeover>(), since = all_time.start
  var approved_style = loom.changes.first()?.old_style
  for at, change in loom.changes {
    if change.new_style == change.old_style {
      found.push(Changeover { loom: loom.name, change, outcome: :left_out(:same_style) })
      continue
    }

    next = loom.changes[at + 1..].first_where(later => later.new_style != later.old_style)
    window = Period { start: since, end: next?.at else all_time.end }
    outcome = {
      start =
        last_good_cloth(loom, change, window, approved_style == change.old_style, closures, rules)
      Outcome.measured(measure(loom, change, Period { start, end: window.end }, closures, rules))
    } catch reason {
      Outcome.left_out(reason)
    }

    match outcome {
      :measured(measured) => (since, approved_style) = (measured.minutes.span.end, change.new_style)
      :left_out(_) => (since, approved_style) = (change.at, none)
    }

    found.push(Changeover { loom: loom.name, change, outcome })
  }

  found
}

// When the old style's good cloth ended. `was_approved` is how it stood as the window began.
fn last_good_cloth(
  loom: Loom,
  change: Change,
  window: Period,
  was_approved: Bool,
  closures: Timeline,
  rules: Rules,
) -> Minute {
  if loom.counter.is_empty() { fail Reason.no_readings }

  speed = change.old_style.speed
  var verdicts = loom.verdicts_on(change.old_style)
  if was_approved { verdicts.approvals.push(window.start) }
  good_runs = runs_during(loom, verdicts.good_time(window), speed, closures, rules)
    .filter(run => run.start() < change.at)
  last_steady = good_runs.find_last_where(run => run.is_steady_by(rules.steady, change.at))
    else fail Reason.no_old_cloth

  // Short runs after that are the end of the old order, until the setup crew comes. From then on
  // they're trials of a change that was logged late.
  var end = good_runs[last_steady].end()
  for run in good_runs[last_steady + 1..] {
    if not loom.crew.inside(Period { start: end, end: run.start() }).is_empty() { break }
    end = run.end()
  }

  // Either of these would give a span that has little to do with the change.
  if loom.verdicts_on(change.new_style).has_any_in(Period { start: window.start, end }) {
    fail Reason.no_stop
  }

  if end < change.at {
    later =
      runs_during(loom, Timeline([Period { start: end, end: change.at }]), speed, closures, rules)
    if later.any(run => run.until_steady(rules.steady) is not none) { fail Reason.ran_rejected }
  }

  end
}

// Measures a changeover that starts with the window, and has to be over within it.
fn measure(
  loom: Loom,
  change: Change,
  window: Period,
  closures: Timeline,
  rules: Rules,
) -> Measured {
  // A short trial run never ends a changeover.
  claim if succeeds {
    result.minutes.span.end == result.steady_run.start()
      and result.steady_run.running_minutes() >= rules.steady
      and result.steady_run.is_unbroken(loom.crew, closures, rules.max_stop)
  }

  // Nor does cloth that quality hasn't approved since the changeover began.
  claim if succeeds {
    loom.verdicts_on(change.new_style).is_good(result.minutes.span.start, result.minutes.span.end)
  }

  speed = change.new_style.speed
  good_time = loom.verdicts_on(change.new_style).good_time(window)
  if good_time.periods.is_empty() { fail Reason.not_approved }

  // A rejection ends a run, however soon it's lifted, so each approved period is searched alone.
  for period in good_time.periods {
    steady_run = first_steady_run(loom, period, speed, closures, rules) else continue
    check_counter(
      loom,
      change,
      Period { start: window.start - 1, end: steady_run.end() },
      closures,
      rules,
    )
    span = Period { start: window.start, end: steady_run.start() }
    running = loom.counter.running(span, speed, change.top_speed(), closures)
    return Measured { minutes: Breakdown(span, running, loom.crew, closures), steady_run }
  }

  fail Reason.not_steady
}

fn first_steady_run(
  loom: Loom,
  period: Period,
  speed: Speed,
  closures: Timeline,
  rules: Rules,
) -> Run? {
  stretches = loom.counter.stretches_where(period, speed, closures, between_readings => {
    not runs.hides_adjustment(between_readings, loom.crew, rules.max_stop)
  })

  for run in runs.split(stretches, loom.crew, closures, rules.max_stop) {
    if run.until_steady(rules.steady) is some(part) { return part }
  }

  none
}

// Fails unless the counter can be relied on, from the last good minute until the loom was steady.
fn check_counter(loom: Loom, change: Change, period: Period, closures: Timeline, rules: Rules) {
  top_speed = change.top_speed()
  if loom.counter.has_jump(period, top_speed) { fail Reason.counter_jump }
  if loom.counter.has_gap(period, top_speed, closures, rules.max_gap) { fail Reason.counter_gap }
}

// No run reaches from one of the periods into the next.
fn runs_during(
  loom: Loom,
  time: Timeline,
  speed: Speed,
  closures: Timeline,
  rules: Rules,
) -> List<Run> {
  time.periods.flat_map(period => {
    runs.split(loom.counter.stretches(period, speed, closures), loom.crew, closures, rules.max_stop)
  })
}
