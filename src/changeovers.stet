// Rebuilds each changeover, from the last good cloth to steady good cloth again.
import ./breakdown { Breakdown }
import ./counters { Speed, cloth_in }
import ./mill { Change, Loom, Mill, Style }
import ./periods { Minute, Period, Timeline, all_time }
import ./runs { Run }

pub type Length = Int where it >= 1
pub type IdleLimit = Int where it >= 0

// These are in minutes.
pub data Rules { steady: Length, max_stop: Size, max_gap: Length }

// All that one loom's changeovers are found from.
data Evidence { loom: read Loom, closures: read Timeline, rules: Rules }

// Where one change's changeover is looked for.
data Search {
  change: read Change,
  counts_as_logged: Minute,  // `change.at`, or an earlier time by which the change had been made
  window: Period,            // from the end of the last changeover until the next change
  was_approved: Bool,        // whether the old style stood approved as the window began
  next: Change?,
}

// For how many open minutes the same change, logged again, is a repeat.
const repeat_minutes = 480

// How many open minutes before the last good cloth a change's work is looked for.
const look_back_minutes = 240

// Why a change can't be measured.
pub table Reason | message: Str {
  same_style     | "the style stayed the same"
  no_readings    | "the loom has no counter readings"
  no_old_cloth   | "the old style has no steady approved run before it"
  ran_rejected   | "the old style ran on after quality rejected it"
  no_stop        | "quality saw the new style before the old one stopped"
  not_approved   | "the new style was never approved"
  not_steady     | "the new style has no steady run while approved"
  counter_gap    | "the counter readings are too far apart (see --max-gap)"
  counter_jump   | "the counter rose faster than the loom can weave"
  earlier_work   | "most of the work came before the last good cloth"
  repeat         | "it repeats the change logged before it"
  stood_idle     | "the loom stood idle too long (see --max-idle)"
}

// `steady_run` is the weaving that showed the changeover to be over.
pub data Measured { minutes: Breakdown, steady_run: Run }

pub type Outcome = measured(Measured) | left_out(Reason)

pub data Changeover { loom: Text, change: Change, outcome: Outcome }

pub fn Changeover.minutes(self) -> Breakdown? {
  if @outcome is :measured(found) { found.minutes } else { none }
}

// A short trial run never ends a changeover.
spec fn Measured.ends_steady(
  self,
  loom: Loom,
  change: Change,
  closures: Timeline,
  rules: Rules,
) -> Bool {
  @minutes.span.end == @steady_run.start()
    and is_steady(@steady_run, loom, change.new_style.speed, closures, rules)
}

spec fn is_steady(run: Run, loom: Loom, speed: Speed, closures: Timeline, rules: Rules) -> Bool {
  run.running_minutes() >= rules.steady
    and run.is_unbroken(loom.crew, closures, rules.max_stop)
    and run.is_counted(loom.counter, speed, rules.steady)
}

// Nor does cloth that quality hasn't approved since the changeover began, or that it rejects before
// the run is steady.
spec fn Measured.ends_approved(self, loom: Loom, change: Change) -> Bool {
  @minutes.span.end < @steady_run.end() and every minute in @minutes.span.end..@steady_run.end() {
    loom.verdicts_on(change.new_style).is_good(@minutes.span.start, minute)
  }
}

// Nor does cloth that's woven after the loom's next change counts as logged.
spec fn Measured.ends_in_time(
  self,
  loom: Loom,
  change: Change,
  closures: Timeline,
  rules: Rules,
) -> Bool {
  every j, next in loom.changes {
    if is_next_change(j, change, loom.changes, reasons_to_pass_over(loom.changes, closures)) {
      @steady_run.end()
        <= Evidence { loom, closures, rules }.counts_as_logged(next, @minutes.span.end)
    }
  }
}

// Whether the change at position j is the first real one that was logged after this one.
spec fn is_next_change(j: Int, change: Change, changes: [Change], passed_over: [Reason?]) -> Bool {
  change.at < changes[j].at
    and passed_over[j] is none
    and every k in 0..j { changes[k].at <= change.at or passed_over[k] is not none }
}

// The minutes come from this loom's counter and crew, and the mill's closures.
spec fn Measured.has_own_minutes(self, loom: Loom, change: Change, closures: Timeline) -> Bool {
  running =
    loom.counter.running(@minutes.span, change.new_style.speed, change.top_speed(), closures)
  @minutes.is_count_of(running, loom.crew, closures)
    and @minutes.has_longest_idle_of(running, loom.crew, closures)
}

// A closed minute is only charged to a change if the crew was there or the counter rose.
spec fn Measured.spares_closed_time(self, loom: Loom, closures: Timeline) -> Bool {
  @minutes.work + @minutes.waiting + @minutes.trial
    <= range_list(@minutes.span.start, @minutes.span.end).count(minute => {
      not closures.has(minute) or loom.crew.has(minute) or loom.counter.rose_around(minute)
    })
}

spec fn Changeover.is_true_to(self, loom: Loom, closures: Timeline, rules: Rules) -> Bool {
  @loom == loom.name
    and loom.changes.has(@change)
    and if @outcome is :measured(found) {
      found.ends_steady(loom, @change, closures, rules)
        and found.ends_approved(loom, @change)
        and found.ends_in_time(loom, @change, closures, rules)
        and found.has_own_minutes(loom, @change, closures)
        and found.spares_closed_time(loom, closures)
    } else {
      true
    }
}

// No two changeovers of a loom share a minute.
spec fn are_apart(changeovers: [Changeover]) -> Bool {
  every j in 0..changeovers.size {
    every i in 0..j {
      if changeovers[i].loom == changeovers[j].loom and changeovers[j].outcome is :measured(later) {
        changeovers[i].is_over_by(later.minutes.span.start)
      }
    }
  }
}

spec fn Changeover.is_over_by(self, minute: Int) -> Bool {
  if @outcome is :measured(found) { found.minutes.span.end <= minute } else { true }
}

pub fn rebuild(mill: Mill, rules: Rules) -> List<Changeover> {
  // Each change comes out once, under its own loom's name.
  claim result.map(changeover => (changeover.loom, changeover.change))
    == mill.looms.flat_map(loom => loom.changes.map(change => (loom.name, change)))

  claim every changeover in result {
    any loom in mill.looms { changeover.is_true_to(loom, mill.closures, rules) }
  }

  claim if mill.has_distinct_names() { are_apart(result) }

  var found = List<Changeover>()
  for at, loom in mill.looms {
    invariant every changeover in found {
      any i in 0..at { changeover.loom == mill.looms[i].name }
    }

    found.append(rebuild_loom(loom, mill.closures, rules))
  }

  found
}

// This comes after `rebuild`, so a loom's later changes are found as if all had been measured.
pub fn leave_out_idle(changeovers: [Changeover], max_idle: IdleLimit?) -> List<Changeover> {
  claim if max_idle is none { result == changeovers }

  // Nothing changes but that a measured changeover may be left out.
  claim result.size == changeovers.size
  claim every i, before in changeovers {
    result[i] == before
      or (before.outcome is :measured(_)
        and result[i] == Changeover { ..before, outcome: :left_out(:stood_idle) })
  }

  claim every i, before in changeovers {
    if max_idle is some(limit) and before.outcome is :measured(found) {
      (result[i] == before) == (found.minutes.longest_idle <= limit)
    }
  }

  // Work, trial and closed minutes never get a changeover left out, however many there are.
  claim every i, before in changeovers {
    if max_idle is some(limit) and before.outcome is :measured(found) {
      found.minutes.waiting > limit or result[i] == before
    }
  }

  changeovers.map(changeover => {
    if max_idle is some(limit)
        and changeover.minutes() is some(minutes)
        and minutes.longest_idle > limit {
      Changeover { ..changeover, outcome: :left_out(:stood_idle) }
    } else {
      changeover
    }
  })
}

fn rebuild_loom(loom: Loom, closures: Timeline, rules: Rules) -> List<Changeover> {
  claim result.map(changeover => (changeover.loom, changeover.change))
    == loom.changes.map(change => (loom.name, change))

  claim every changeover in result { changeover.is_true_to(loom, closures, rules) }
  claim are_apart(result)

  // Loom's `where` only compares neighbors.
  prove every j in 0..loom.changes.size {
    every i in 0..j { loom.changes[i].at < loom.changes[j].at }
  }

  evidence = Evidence { loom, closures, rules }
  passed_over = reasons_to_pass_over(loom.changes, closures)

  // Each search begins where the last changeover ended, so no two of them share a minute. What the
  // loom wove when its logs begin is taken as approved.
  var found = List<Changeover>(), since = all_time.start
  var approved_style = loom.changes.first()?.old_style
  for at, change in loom.changes {
    invariant every changeover in found { changeover.is_over_by(since) }

    // No search begins after its change was logged.
    invariant every i in at..loom.changes.size {
      passed_over[i] is not none or since <= loom.changes[i].at
    }

    if passed_over[at] is some(reason) {
      found.push(Changeover { loom: loom.name, change, outcome: :left_out(reason) })
      continue
    }

    next = passed_over[at + 1..].find(none).map(skipped => loom.changes[at + 1 + skipped])
    search = evidence.search_for(change, next, since, approved_style == change.old_style)
    outcome = Outcome.measured(evidence.measure(search)) catch reason { Outcome.left_out(reason) }
    match outcome {
      :measured(measured) => (since, approved_style) = (measured.minutes.span.end, change.new_style)
      :left_out(_) => (since, approved_style) = (search.counts_as_logged, none)
    }

    found.push(Changeover { loom: loom.name, change, outcome })
  }

  found
}

// For each of a loom's logged changes, in order, why it changed nothing, or none if it's a real
// one.
fn reasons_to_pass_over(changes: [Change], closures: Timeline) -> List<Reason?> {
  claim result.size == changes.size

  // No change is lost as a repeat unless the last real one was the same.
  claim every j in 0..changes.size {
    if result[j] == :repeat {
      any i in 0..j {
        result[i] is none
          and changes[i].old_style == changes[j].old_style
          and changes[i].new_style == changes[j].new_style
          and every k in i + 1..j { result[k] is not none }
      }
    }
  }

  var reasons = List<Reason?>(), previous: Size? = none
  for at, change in changes {
    invariant if previous is some(i) {
      i < at and reasons[i] is none and every k in i + 1..at { reasons[k] is not none }
    }

    if change.new_style == change.old_style {
      reasons.push(:same_style)
    } else if previous is some(i) and repeats(change, changes[i], closures) {
      reasons.push(:repeat)
    } else {
      reasons.push(none)
      previous = at
    }
  }

  reasons
}

fn repeats(change: Change, previous: Change, closures: Timeline) -> Bool {
  change.old_style == previous.old_style
    and change.new_style == previous.new_style
    and closures.minutes_outside(Period { start: previous.at, end: change.at }) <= repeat_minutes
}

// `since` is where the last changeover ended, or when it counted as logged if it was left out.
fn Evidence.search_for(
  self,
  change: Change,
  next: Change?,
  since: Minute,
  was_approved: Bool,
) -> Search {
  counts_as_logged = @counts_as_logged(change, since)
  end = next.map(later => @counts_as_logged(later, counts_as_logged)) else all_time.end
  Search { change, counts_as_logged, window: Period { start: since, end }, was_approved, next }
}

// Measures the changeover, or fails with the reason to leave it out. The first reason that applies
// wins, so reordering these checks changes what's printed. `reasons_to_pass_over` comes before them
// all, and `leave_out_idle` after.
fn Evidence.measure(self, search: Search) -> Measured {
  claim if succeeds {
    result.ends_steady(@loom, search.change, @closures, @rules)
      and result.ends_approved(@loom, search.change)
  }

  claim if succeeds {
    result.has_own_minutes(@loom, search.change, @closures)
      and result.spares_closed_time(@loom, @closures)
  }

  claim if succeeds { @last_good_cloth(search) == result.minutes.span.start }
  claim if succeeds {
    search.window.start <= result.minutes.span.start
      and result.minutes.span.end <= search.window.end
  }

  claim if succeeds and search.next is some(next) {
    result.steady_run.end() <= @counts_as_logged(next, result.minutes.span.end)
  }

  change = search.change
  if @loom.counter.is_empty() { fail Reason.no_readings }

  // It starts at the last good cloth, if that has to do with this change.
  start = @last_good_cloth(search) else fail Reason.no_old_cloth
  if @saw_new_style_before(start, search) { fail Reason.no_stop }
  if @ran_on_after(start, search) { fail Reason.ran_rejected }

  // It ends where the first steady run of approved cloth begins.
  good_time = @loom.verdicts_on(change.new_style).good_time(Period { ..search.window, start })
  if good_time.periods.is_empty() { fail Reason.not_approved }
  steady_run =
    @first_steady_run_during(good_time, change.new_style.speed) else fail Reason.not_steady

  // The counter has to be sound until then, and the cloth has to be this change's.
  if @has_jump(change, start, steady_run) { fail Reason.counter_jump }
  if @has_gap(change, start, steady_run) { fail Reason.counter_gap }
  if @runs_into_next_change(steady_run, search) { fail Reason.not_steady }

  // If the last good cloth was really a long trial, the change's own setup came before it.
  minutes = @breakdown(Period { start, end: steady_run.start() }, change.new_style, change)
  look_back = @look_back(start, search)
  if @has_gap_over_setup(look_back, search) { fail Reason.counter_gap }
  if @breakdown(look_back, change.old_style, change).work > minutes.work {
    fail Reason.earlier_work
  }

  Measured { minutes, steady_run }
}

// Returns none if the old style has no steady approved run.
fn Evidence.last_good_cloth(self, search: Search) -> Minute? {
  claim if result is some(end) { search.window.start <= end }

  (window, logged) = (search.window, search.counts_as_logged)
  speed = search.change.old_style.speed
  var verdicts = @loom.verdicts_on(search.change.old_style)
  if search.was_approved { verdicts.approvals.push(window.start) }
  good_runs = @runs_during(verdicts.good_time(window), speed).filter(run => run.start() < logged)
  last_steady = try good_runs.find_last_where(run => run.is_steady_by(@rules.steady, logged))

  // Short runs after that are the end of the old order, until the setup crew comes. From then on
  // they're trials of a change that was logged late, unless quality approves the old style again.
  approval = verdicts.last_approval_in(Period { ..window, end: logged }) else window.start
  var end = good_runs[last_steady].end()
  for run in good_runs[last_steady + 1..] {
    between = Period { start: end, end: run.start() }
    stop = @loom.counter.stop_between(between, speed, @closures).period
    unchecked = Period { ..stop, start: approval.clamp(stop.start, stop.end) }
    if not @loom.crew.inside(unchecked).is_empty() { break }
    end = run.end()
  }

  end
}

// A verdict on the new style from before the old one was last approved is about an earlier order.
fn Evidence.saw_new_style_before(self, last_good: Minute, search: Search) -> Bool {
  order = Period { ..search.window, end: last_good }
  old_seen = @loom.verdicts_on(search.change.old_style).last_approval_in(order) else order.start
  @loom.verdicts_on(search.change.new_style).has_any_in(Period { ..order, start: old_seen })
}

// Whether the old style had a steady run after its last good cloth, which can't have been approved.
fn Evidence.ran_on_after(self, last_good: Minute, search: Search) -> Bool {
  if last_good >= search.counts_as_logged { return false }

  later = Timeline([Period { start: last_good, end: search.counts_as_logged }])
  @runs_during(later, search.change.old_style.speed)
    .any(run => run.until_steady(@rules.steady) is not none)
}

// Whether the counter rose too fast, from the last good minute until the loom was steady.
fn Evidence.has_jump(self, change: Change, start: Minute, steady_run: Run) -> Bool {
  whole = Period { start: start - 1, end: steady_run.end() }
  if @loom.counter.has_jump(whole, change.top_speed()) { return true }

  // An approval shows that the new style is on the loom, so the old one's speed excuses no more.
  approval = @loom.verdicts_on(change.new_style).first_approval_in(Period { ..whole, start })
    else return false
  @loom.counter.has_jump_beginning_in(Period { ..whole, start: approval }, change.new_style.speed)
}

// Whether the loom wove between readings that are too far apart, in that same time. The speed
// decides whether a closure counts as weaving time, so each part goes by the speed that it's read
// at.
fn Evidence.has_gap(self, change: Change, start: Minute, steady_run: Run) -> Bool {
  parts = [
    (Period { start: start - 1, end: start }, change.old_style.speed),
    (Period { start, end: steady_run.start() }, change.top_speed()),
    (Period { start: steady_run.start(), end: steady_run.end() }, change.new_style.speed),
  ]
  parts.any(((period, speed)) => not @gaps(period, speed).is_empty())
}

// An earlier gap only counts if the crew came during it, and it's late enough to hold the setup.
// The cloth after it may then be a trial, though the old style's run seems unbroken.
fn Evidence.has_gap_over_setup(self, look_back: Period, search: Search) -> Bool {
  late_enough = Period { ..look_back, start: min(look_back.start, search.counts_as_logged) }
  @gaps(late_enough, search.change.old_style.speed)
    .any(gap => not @loom.crew.inside(gap).is_empty())
}

fn Evidence.gaps(self, period: Period, speed: Speed) -> List<Period> {
  @loom.counter.gaps(period, speed, @closures, @rules.max_gap)
}

// The window ends where the next change counts as logged if this one is left out. If this one is
// measured, the next goes by the approvals since its end, which can give an earlier time.
fn Evidence.runs_into_next_change(self, steady_run: Run, search: Search) -> Bool {
  next = search.next else return false
  steady_run.end() > @counts_as_logged(next, steady_run.start())
}

// The last part of the old order. An approval shows that the old style was still on the loom.
fn Evidence.look_back(self, last_good: Minute, search: Search) -> Period {
  order = Period { ..search.window, end: last_good }
  checked = Period { ..order, end: max(last_good, search.counts_as_logged) }
  approval = @loom.verdicts_on(search.change.old_style).last_approval_in(checked) else order.start
  @closures.last_minutes_outside(
    Period { ..order, start: min(approval, last_good) },
    look_back_minutes,
  )
}

// The period's minutes, with the loom's picks taken as this style's.
fn Evidence.breakdown(self, period: Period, style: Style, change: Change) -> Breakdown {
  running = @loom.counter.running(period, style.speed, change.top_speed(), @closures)
  Breakdown(period, running, @loom.crew, @closures)
}

// A change that was logged after the new style's approval was made by then, so later cloth isn't
// the old style's. If a steady run came in between, the two may have nothing to do with each other.
fn Evidence.counts_as_logged(self, change: Change, since: Minute) -> Minute {
  claim since <= result <= change.at

  approval = @standing_approval(change, since) else return change.at
  between = Period { start: approval, end: change.at }
  steady_run = @first_steady_run(between, change.new_style.speed)
  if steady_run is none { approval } else { change.at }
}

// Since when the new style had stood approved, as the change was logged.
fn Evidence.standing_approval(self, change: Change, since: Minute) -> Minute? {
  claim since <= (result else change.at) <= change.at

  earlier = Period { start: since, end: change.at }
  old_seen = @loom.verdicts_on(change.old_style).last_approval_in(earlier) else since
  good_time = @loom.verdicts_on(change.new_style).good_time(Period { ..earlier, start: old_seen })
  latest = try good_time.periods.last_where(period => period.has(change.at - 1))
  prove good_time.has(latest.start)
  latest.start
}

// A rejection ends a run, however soon it's lifted, so each approved period is searched alone.
fn Evidence.first_steady_run_during(self, time: Timeline, speed: Speed) -> Run? {
  claim if result is some(run) {
    is_steady(run, @loom, speed, @closures, @rules)
      and any period in time.periods { period.start <= run.start() < run.end() <= period.end }
  }

  for period in time.periods {
    if @first_steady_run(period, speed) is some(run) { return run }
  }

  none
}

fn Evidence.first_steady_run(self, period: Period, speed: Speed) -> Run? {
  claim if result is some(run) {
    is_steady(run, @loom, speed, @closures, @rules)
      and period.start <= run.start() < run.end() <= period.end
  }

  stretches = @loom.counter.stretches_where(period, speed, @closures, between_readings => {
    not runs.hides_adjustment(between_readings, @loom.crew, @rules.max_stop)
  })

  for run in runs.split(stretches, @loom.counter, speed, @loom.crew, @closures, @rules.max_stop) {
    part = run.until_steady(@rules.steady) else continue
    proof runs.cloth_is_between_ends(part, @loom.crew, @closures, @rules.max_stop)
    spec whole = Period { start: part.start(), end: part.end() }
    prove cloth_in(part.stretches, whole) <= cloth_in(run.stretches, whole)
    prove cloth_in(stretches, whole) >= @rules.steady * 100
    prove @loom.counter.picks_around(part.start(), part.end()) >= @rules.steady * speed
    prove every stretch in part.stretches { stretches.has(stretch) }
    return part
  }

  none
}

// No run reaches from one of the periods into the next.
fn Evidence.runs_during(self, time: Timeline, speed: Speed) -> List<Run> {
  claim every run in result {
    every stretch in run.stretches { time.has(stretch.period.start) }
  }

  time.periods.flat_map(period => {
    stretches = @loom.counter.stretches(period, speed, @closures)
    runs.split(stretches, @loom.counter, speed, @loom.crew, @closures, @rules.max_stop)
  })
}
