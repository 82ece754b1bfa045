// Rebuilds each changeover, from the last good cloth to steady good cloth again.
import ./breakdown { Breakdown }
import ./counters { Speed, cloth_in }
import ./mill { Change, Loom, Mill }
import ./periods { Minute, Period, Timeline, all_time }
import ./runs { Run }

pub type Length = Int where it >= 1
pub type IdleLimit = Int where it >= 0

// These are in minutes.
pub data Rules { steady: Length, max_stop: Size, max_gap: Length }

// All that one loom's changeovers are found from.
data Evidence { loom: read Loom, closures: read Timeline, rules: Rules }

// For how many open minutes the same change, logged again, is a repeat.
const repeat_minutes = 480

// How many open minutes before the last good cloth a change's work is looked for.
const look_back_minutes = 240

// Why a change can't be measured.
pub table Reason | message: Str {
  same_style     | "the style stayed the same"
  no_readings    | "the loom has no counter readings"
  no_old_cloth   | "the old style has no steady approved run before it"
  ran_rejected   | "the old style ran on after quality rejected it"
  no_stop        | "quality saw the new style before the old one stopped"
  not_approved   | "the new style was never approved"
  not_steady     | "the new style has no steady run while approved"
  counter_gap    | "the counter readings are too far apart (see --max-gap)"
  counter_jump   | "the counter rose faster than the loom can weave"
  earlier_work   | "most of the work came before the last good cloth"
  repeat         | "it repeats the change logged before it"
  stood_idle     | "the loom stood idle too long (see --max-idle)"
}

// `steady_run` is the weaving that showed the changeover to be over.
pub data Measured { minutes: Breakdown, steady_run: Run }

pub type Outcome = measured(Measured) | left_out(Reason)

pub data Changeover { loom: Text, change: Change, outcome: Outcome }

pub fn Changeover.minutes(self) -> Breakdown? {
  if @outcome is :measured(found) { found.minutes } else { none }
}

// A short trial run never ends a changeover.
spec fn Measured.ends_steady(
  self,
  loom: Loom,
  change: Change,
  closures: Timeline,
  rules: Rules,
) -> Bool {
  @minutes.span.end == @steady_run.start()
    and is_steady(@steady_run, loom, change.new_style.speed, closures, rules)
}

spec fn is_steady(run: Run, loom: Loom, speed: Speed, closures: Timeline, rules: Rules) -> Bool {
  run.running_minutes() >= rules.steady
    and run.is_unbroken(loom.crew, closures, rules.max_stop)
    and run.is_counted(loom.counter, speed, rules.steady)
}

// Nor does cloth that quality hasn't approved since the changeover began, or that it rejects before
// the run is steady.
spec fn Measured.ends_approved(self, loom: Loom, change: Change) -> Bool {
  @minutes.span.end < @steady_run.end() and every minute in @minutes.span.end..@steady_run.end() {
    loom.verdicts_on(change.new_style).is_good(@minutes.span.start, minute)
  }
}

// Nor does cloth that's woven after the loom's next change counts as logged.
spec fn Measured.ends_in_time(
  self,
  loom: Loom,
  change: Change,
  closures: Timeline,
  rules: Rules,
) -> Bool {
  every j, next in loom.changes {
    if is_next_change(j, change, loom.changes, reasons_to_pass_over(loom.changes, closures)) {
      @steady_run.end()
        <= Evidence { loom, closures, rules }.time_of_change(next, @minutes.span.end)
    }
  }
}

// Whether the change at position j is the first real one that was logged after this one.
spec fn is_next_change(j: Int, change: Change, changes: [Change], passed_over: [Reason?]) -> Bool {
  change.at < changes[j].at
    and passed_over[j] is none
    and every k in 0..j { changes[k].at <= change.at or passed_over[k] is not none }
}

// The minutes come from this loom's counter and crew, and the mill's closures.
spec fn Measured.has_own_minutes(self, loom: Loom, change: Change, closures: Timeline) -> Bool {
  running =
    loom.counter.running(@minutes.span, change.new_style.speed, change.top_speed(), closures)
  @minutes.is_count_of(running, loom.crew, closures)
    and @minutes.has_longest_idle_of(running, loom.crew, closures)
}

// A closed minute is only charged to a change if the crew was there or the counter rose.
spec fn Measured.spares_closed_time(self, loom: Loom, closures: Timeline) -> Bool {
  @minutes.work + @minutes.waiting + @minutes.trial
    <= range_list(@minutes.span.start, @minutes.span.end).count(minute => {
      not closures.has(minute) or loom.crew.has(minute) or loom.counter.rose_around(minute)
    })
}

spec fn Changeover.is_true_to(self, loom: Loom, closures: Timeline, rules: Rules) -> Bool {
  @loom == loom.name
    and loom.changes.has(@change)
    and if @outcome is :measured(found) {
      found.ends_steady(loom, @change, closures, rules)
        and found.ends_approved(loom, @change)
        and found.ends_in_time(loom, @change, closures, rules)
        and found.has_own_minutes(loom, @change, closures)
        and found.spares_closed_time(loom, closures)
    } else {
      true
    }
}

// No two changeovers of a loom share a minute.
spec fn are_apart(changeovers: [Changeover]) -> Bool {
  every j in 0..changeovers.size {
    every i in 0..j {
      if changeovers[i].loom == changeovers[j].loom and changeovers[j].outcome is :measured(later) {
        changeovers[i].is_over_by(later.minutes.span.start)
      }
    }
  }
}

spec fn Changeover.is_over_by(self, minute: Int) -> Bool {
  if @outcome is :measured(found) { found.minutes.span.end <= minute } else { true }
}

pub fn rebuild(mill: Mill, rules: Rules) -> List<Changeover> {
  // Each change comes out once, under its own loom's name.
  claim result.map(changeover => (changeover.loom, changeover.change))
    == mill.looms.flat_map(loom => loom.changes.map(change => (loom.name, change)))

  claim every changeover in result {
    any loom in mill.looms { changeover.is_true_to(loom, mill.closures, rules) }
  }

  claim if mill.has_distinct_names() { are_apart(result) }

  var found = List<Changeover>()
  for at, loom in mill.looms {
    invariant every changeover in found {
      any i in 0..at { changeover.loom == mill.looms[i].name }
    }

    found.append(rebuild_loom(loom, mill.closures, rules))
  }

  found
}

// This comes after `rebuild`, so a loom's later changes are found as if all had been measured.
pub fn leave_out_idle(changeovers: [Changeover], max_idle: IdleLimit?) -> List<Changeover> {
  claim if max_idle is none { result == changeovers }

  // Nothing changes but that a measured changeover may be left out.
  claim result.size == changeovers.size
  claim every i, before in changeovers {
    result[i] == before
      or (before.outcome is :measured(_)
        and result[i] == Changeover { ..before, outcome: :left_out(:stood_idle) })
  }

  claim every i, before in changeovers {
    if max_idle is some(limit) and before.outcome is :measured(found) {
      (result[i] == before) == (found.minutes.longest_idle <= limit)
    }
  }

  // Work, trial and closed minutes never get a changeover left out, however many there are.
  claim every i, before in changeovers {
    if max_idle is some(limit) and before.outcome is :measured(found) {
      found.minutes.waiting > limit or result[i] == before
    }
  }

  changeovers.map(changeover => {
    if max_idle is some(limit)
        and changeover.minutes() is some(minutes)
        and minutes.longest_idle > limit {
      Changeover { ..changeover, outcome: :left_out(:stood_idle) }
    } else {
      changeover
    }
  })
}

fn rebuild_loom(loom: Loom, closures: Timeline, rules: Rules) -> List<Changeover> {
  claim result.map(changeover => (changeover.loom, changeover.change))
    == loom.changes.map(change => (loom.name, change))

  claim every changeover in result { changeover.is_true_to(loom, closures, rules) }
  claim are_apart(result)

  // Loom's `where` only compares neighbors.
  prove every j in 0..loom.changes.size {
    every i in 0..j { loom.changes[i].at < loom.changes[j].at }
  }

  evidence = Evidence { loom, closures, rules }
  passed_over = reasons_to_pass_over(loom.changes, closures)

  // Each search begins where the last changeover ended, so no two of them share a minute. What the
  // loom wove when its logs begin is taken as approved.
  var found = List<Changeover>(), since = all_time.start
  var approved_style = loom.changes.first()?.old_style
  for at, change in loom.changes {
    invariant every changeover in found { changeover.is_over_by(since) }

    // No search begins after its change was logged.
    invariant every i in at..loom.changes.size {
      passed_over[i] is not none or since <= loom.changes[i].at
    }

    if passed_over[at] is some(reason) {
      found.push(Changeover { loom: loom.name, change, outcome: :left_out(reason) })
      continue
    }

    next = passed_over[at + 1..].find(none).map(skipped => loom.changes[at + 1 + skipped])
    change_time = evidence.time_of_change(change, since)
    window = Period { start: since, end: evidence.deadline(next, change_time) }
    outcome = {
      made = Change { ..change, at: change_time }
      start = evidence.last_good_cloth(made, window, approved_style == change.old_style)
      measured = evidence.measure(change, Period { start, end: window.end })

      // Once this changeover is measured, the next change goes by the approvals since its end.
      ending = measured.minutes.span.end
      if measured.steady_run.end() > evidence.deadline(next, ending) { fail Reason.not_steady }

      recent = evidence.look_back(made, Period { start: since, end: start })
      if evidence.may_hide_setup(made, recent) { fail Reason.counter_gap }
      if evidence.earlier_work(made, recent) > measured.minutes.work { fail Reason.earlier_work }

      Outcome.measured(measured)
    } catch reason {
      Outcome.left_out(reason)
    }

    match outcome {
      :measured(measured) => (since, approved_style) = (measured.minutes.span.end, change.new_style)
      :left_out(_) => (since, approved_style) = (change_time, none)
    }

    found.push(Changeover { loom: loom.name, change, outcome })
  }

  found
}

// For each of a loom's logged changes, in order, why it changed nothing, or none if it's a real
// one.
fn reasons_to_pass_over(changes: [Change], closures: Timeline) -> List<Reason?> {
  claim result.size == changes.size

  // No change is lost as a repeat unless the last real one was the same.
  claim every j in 0..changes.size {
    if result[j] == :repeat {
      any i in 0..j {
        result[i] is none
          and changes[i].old_style == changes[j].old_style
          and changes[i].new_style == changes[j].new_style
          and every k in i + 1..j { result[k] is not none }
      }
    }
  }

  var reasons = List<Reason?>(), previous: Size? = none
  for at, change in changes {
    invariant if previous is some(i) {
      i < at and reasons[i] is none and every k in i + 1..at { reasons[k] is not none }
    }

    if change.new_style == change.old_style {
      reasons.push(:same_style)
    } else if previous is some(i) and repeats(change, changes[i], closures) {
      reasons.push(:repeat)
    } else {
      reasons.push(none)
      previous = at
    }
  }

  reasons
}

fn repeats(change: Change, previous: Change, closures: Timeline) -> Bool {
  change.old_style == previous.old_style
    and change.new_style == previous.new_style
    and closures.minutes_outside(Period { start: previous.at, end: change.at }) <= repeat_minutes
}

// When the old style's good cloth ended. `was_approved` is how it stood as the window began.
fn Evidence.last_good_cloth(self, change: Change, window: Period, was_approved: Bool) -> Minute {
  claim if succeeds { window.start <= result }

  if @loom.counter.is_empty() { fail Reason.no_readings }

  speed = change.old_style.speed
  var verdicts = @loom.verdicts_on(change.old_style)
  if was_approved { verdicts.approvals.push(window.start) }
  good_runs = @runs_during(verdicts.good_time(window), speed).filter(run => run.start() < change.at)
  last_steady = good_runs.find_last_where(run => run.is_steady_by(@rules.steady, change.at))
    else fail Reason.no_old_cloth

  // Short runs after that are the end of the old order, until the setup crew comes. From then on
  // they're trials of a change that was logged late, unless quality approves the old style again.
  approval = verdicts.last_approval_in(Period { ..window, end: change.at }) else window.start
  var end = good_runs[last_steady].end()
  for run in good_runs[last_steady + 1..] {
    between = Period { start: end, end: run.start() }
    stop = @loom.counter.stop_between(between, speed, @closures).period
    unchecked = Period { ..stop, start: approval.clamp(stop.start, stop.end) }
    if not @loom.crew.inside(unchecked).is_empty() { break }
    end = run.end()
  }

  // Either of these would give a span that has little to do with the change. A verdict on the new
  // style from before the old one was last approved is about an earlier order.
  old_seen = verdicts.last_approval_in(Period { start: window.start, end }) else window.start
  if @loom.verdicts_on(change.new_style).has_any_in(Period { start: old_seen, end }) {
    fail Reason.no_stop
  }

  if end < change.at {
    later = @runs_during(Timeline([Period { start: end, end: change.at }]), speed)
    if later.any(run => run.until_steady(@rules.steady) is not none) { fail Reason.ran_rejected }
  }

  end
}

// The last part of the old order, which ends with its last good cloth. If that cloth was really a
// long trial, the change's own setup is in here. An approval shows that the old style was still on
// the loom.
fn Evidence.look_back(self, change: Change, order: Period) -> Period {
  until = max(order.end, change.at)
  approval = @loom.verdicts_on(change.old_style).last_approval_in(Period { ..order, end: until })
  unchecked = Period { ..order, start: min(approval else order.start, order.end) }
  @closures.last_minutes_outside(unchecked, look_back_minutes)
}

// Whether the crew came during a gap in the readings that's late enough to hold the setup. The
// cloth after such a gap may be a trial, though the old style's run seems unbroken.
fn Evidence.may_hide_setup(self, change: Change, recent: Period) -> Bool {
  late_enough = Period { ..recent, start: min(recent.start, change.at) }
  gaps = @loom.counter.gaps(late_enough, change.old_style.speed, @closures, @rules.max_gap)
  gaps.any(gap => not @loom.crew.inside(gap).is_empty())
}

fn Evidence.earlier_work(self, change: Change, recent: Period) -> Int {
  running = @loom.counter.running(recent, change.old_style.speed, change.top_speed(), @closures)
  Breakdown(recent, running, @loom.crew, @closures).work
}

// When the loom's next change counts as logged. Any later cloth may be that change's.
fn Evidence.deadline(self, next: Change?, since: Minute) -> Minute {
  change = next else return all_time.end
  @time_of_change(change, since)
}

// A change that was logged after the new style's approval was made by then, so later cloth isn't
// the old style's. If a steady run came in between, the two may have nothing to do with each other.
fn Evidence.time_of_change(self, change: Change, since: Minute) -> Minute {
  claim since <= result <= change.at

  approval = @standing_approval(change, since) else return change.at
  between = Period { start: approval, end: change.at }
  steady_run = @first_steady_run(between, change.new_style.speed)
  if steady_run is none { approval } else { change.at }
}

// Since when the new style had stood approved, as the change was logged.
fn Evidence.standing_approval(self, change: Change, since: Minute) -> Minute? {
  claim since <= (result else change.at) <= change.at

  earlier = Period { start: since, end: change.at }
  old_seen = @loom.verdicts_on(change.old_style).last_approval_in(earlier) else since
  good_time = @loom.verdicts_on(change.new_style).good_time(Period { ..earlier, start: old_seen })
  latest = try good_time.periods.last_where(period => period.has(change.at - 1))
  prove good_time.has(latest.start)
  latest.start
}

// Measures a changeover that starts with the window, and has to be over within it.
fn Evidence.measure(self, change: Change, window: Period) -> Measured {
  claim if succeeds {
    result.ends_steady(@loom, change, @closures, @rules) and result.ends_approved(@loom, change)
  }

  claim if succeeds {
    result.has_own_minutes(@loom, change, @closures) and result.spares_closed_time(@loom, @closures)
  }

  claim if succeeds {
    result.minutes.span.start == window.start and result.minutes.span.end <= window.end
  }

  speed = change.new_style.speed
  good_time = @loom.verdicts_on(change.new_style).good_time(window)
  if good_time.periods.is_empty() { fail Reason.not_approved }

  // A rejection ends a run, however soon it's lifted, so each approved period is searched alone.
  for period in good_time.periods {
    steady_run = @first_steady_run(period, speed) else continue
    @check_counter(change, window.start, steady_run)
    span = Period { start: window.start, end: steady_run.start() }
    running = @loom.counter.running(span, speed, change.top_speed(), @closures)
    return Measured { minutes: Breakdown(span, running, @loom.crew, @closures), steady_run }
  }

  fail Reason.not_steady
}

fn Evidence.first_steady_run(self, period: Period, speed: Speed) -> Run? {
  claim if result is some(run) {
    is_steady(run, @loom, speed, @closures, @rules)
      and period.start <= run.start() < run.end() <= period.end
  }

  stretches = @loom.counter.stretches_where(period, speed, @closures, between_readings => {
    not runs.hides_adjustment(between_readings, @loom.crew, @rules.max_stop)
  })

  for run in runs.split(stretches, @loom.counter, speed, @loom.crew, @closures, @rules.max_stop) {
    part = run.until_steady(@rules.steady) else continue
    proof runs.cloth_is_between_ends(part, @loom.crew, @closures, @rules.max_stop)
    spec whole = Period { start: part.start(), end: part.end() }
    prove cloth_in(part.stretches, whole) <= cloth_in(run.stretches, whole)
    prove cloth_in(stretches, whole) >= @rules.steady * 100
    prove @loom.counter.picks_around(part.start(), part.end()) >= @rules.steady * speed
    prove every stretch in part.stretches { stretches.has(stretch) }
    return part
  }

  none
}

// Fails unless the counter can be relied on, from the last good minute until the loom was steady.
fn Evidence.check_counter(self, change: Change, start: Minute, steady_run: Run) {
  whole = Period { start: start - 1, end: steady_run.end() }
  if @loom.counter.has_jump(whole, change.top_speed()) { fail Reason.counter_jump }

  // An approval shows that the new style is on the loom, so the old one's speed excuses no more.
  if @loom.verdicts_on(change.new_style).first_approval_in(Period { ..whole, start }) is some(at) {
    since_approval = Period { ..whole, start: at }
    if @loom.counter.has_jump_beginning_in(since_approval, change.new_style.speed) {
      fail Reason.counter_jump
    }
  }

  // The speed decides whether a closure counts as weaving time, so each part is checked at the
  // speed at which it was read.
  parts = [
    (Period { ..whole, end: start }, change.old_style.speed),
    (Period { start, end: steady_run.start() }, change.top_speed()),
    (Period { ..whole, start: steady_run.start() }, change.new_style.speed),
  ]
  for (period, speed) in parts {
    gaps = @loom.counter.gaps(period, speed, @closures, @rules.max_gap)
    if not gaps.is_empty() { fail Reason.counter_gap }
  }
}

// No run reaches from one of the periods into the next.
fn Evidence.runs_during(self, time: Timeline, speed: Speed) -> List<Run> {
  claim every run in result {
    every stretch in run.stretches { time.has(stretch.period.start) }
  }

  time.periods.flat_map(period => {
    stretches = @loom.counter.stretches(period, speed, @closures)
    runs.split(stretches, @loom.counter, speed, @loom.crew, @closures, @rules.max_stop)
  })
}
