// Measures one changeover, or says why it's left out. `Evidence.measure` has the whole story, and
// the functions below it are its steps.
part of changeovers

// How many open minutes before the last good cloth a change's work is looked for.
const look_back_minutes = 240

// All that one loom's changeovers are found from.
data Evidence { loom: read Loom, closures: read Timeline, rules: Rules }

// Where one change's changeover is looked for.
data Search {
  change: read Change,
  counts_as_logged: Minute,  // `change.at`, or an earlier time by which the change had been made
  window: Period,            // from the end of the last changeover until the next change
  was_approved: Bool,        // whether the old style stood approved as the window began
  next: Change?,
}

// `since` is where the last changeover ended, or when it counted as logged if it was left out.
fn Evidence.search_for(
  self,
  change: Change,
  next: Change?,
  since: Minute,
  was_approved: Bool,
) -> Search {
  counts_as_logged = @counts_as_logged(change, since)
  end = next.map(later => @counts_as_logged(later, counts_as_logged)) else all_time.end
  Search { change, counts_as_logged, window: Period { start: since, end }, was_approved, next }
}

// Measures the changeover, or fails with the reason to leave it out. The first reason that applies
// wins, so reordering these checks changes what's printed. `reasons_to_pass_over` comes before them
// all, and `leave_out_idle` after.
fn Evidence.measure(self, search: Search) -> Measured {
  claim if succeeds {
    result.ends_steady(@loom, search.change, @closures, @rules)
      and result.ends_approved(@loom, search.change)
  }

  claim if succeeds {
    result.has_own_minutes(@loom, search.change, @closures)
      and result.spares_closed_time(@loom, @closures)
  }

  claim if succeeds { @last_good_cloth(search) == result.minutes.span.start }
  claim if succeeds {
    search.window.start <= result.minutes.span.start
      and result.minutes.span.end <= search.window.end
  }

  claim if succeeds and search.next is some(next) {
    result.steady_run.end() <= @counts_as_logged(next, result.minutes.span.end)
  }

  change = search.change
  if @loom.counter.is_empty() { fail Reason.no_readings }

  // It starts at the last good cloth, if that has to do with this change.
  start = @last_good_cloth(search) else fail Reason.no_old_cloth
  if @saw_new_style_before(start, search) { fail Reason.no_stop }
  if @ran_on_after(start, search) { fail Reason.ran_rejected }

  // It ends where the first steady run of approved cloth begins.
  good_time = @loom.verdicts_on(change.new_style).good_time(Period { ..search.window, start })
  if good_time.periods.is_empty() { fail Reason.not_approved }
  steady_run =
    @first_steady_run_during(good_time, change.new_style.speed) else fail Reason.not_steady

  // The counter has to be sound until then, and the cloth has to be this change's.
  if @has_jump(change, start, steady_run) { fail Reason.counter_jump }
  if @has_gap(change, start, steady_run) { fail Reason.counter_gap }
  if @runs_into_next_change(steady_run, search) { fail Reason.not_steady }

  // If the last good cloth was really a long trial, the change's own setup came before it.
  minutes = @breakdown(Period { start, end: steady_run.start() }, change.new_style, change)
  look_back = @look_back(start, search)
  if @has_gap_over_setup(look_back, search) { fail Reason.counter_gap }
  if @breakdown(look_back, change.old_style, change).work > minutes.work {
    fail Reason.earlier_work
  }

  Measured { minutes, steady_run }
}

// Returns none if the old style has no steady approved run.
fn Evidence.last_good_cloth(self, search: Search) -> Minute? {
  claim if result is some(end) { search.window.start <= end }

  (window, logged) = (search.window, search.counts_as_logged)
  speed = search.change.old_style.speed
  var verdicts = @loom.verdicts_on(search.change.old_style)
  if search.was_approved { verdicts.approvals.push(window.start) }
  good_runs = @runs_during(verdicts.good_time(window), speed).filter(run => run.start() < logged)
  last_steady = try good_runs.find_last_where(run => run.is_steady_by(@rules.steady, logged))

  // Short runs after that are the end of the old order, until the setup crew comes. From then on
  // they're trials of a change that was logged late, unless quality approves the old style again.
  approval = verdicts.last_approval_in(Period { ..window, end: logged }) else window.start
  var end = good_runs[last_steady].end()
  for run in good_runs[last_steady + 1..] {
    stop = @stop_rules(speed).measure(Period { start: end, end: run.start() }).period
    unchecked = Period { ..stop, start: approval.clamp(stop.start, stop.end) }
    if not @loom.crew.inside(unchecked).is_empty() { break }
    end = run.end()
  }

  end
}

// A verdict on the new style from before the old one was last approved is about an earlier order.
fn Evidence.saw_new_style_before(self, last_good: Minute, search: Search) -> Bool {
  order = Period { ..search.window, end: last_good }
  old_seen = @loom.verdicts_on(search.change.old_style).last_approval_in(order) else order.start
  @loom.verdicts_on(search.change.new_style).has_any_in(Period { ..order, start: old_seen })
}

// Whether the old style had a steady run after its last good cloth, which can't have been approved.
fn Evidence.ran_on_after(self, last_good: Minute, search: Search) -> Bool {
  if last_good >= search.counts_as_logged { return false }

  later = Timeline([Period { start: last_good, end: search.counts_as_logged }])
  @runs_during(later, search.change.old_style.speed)
    .any(run => run.until_steady(@rules.steady) is not none)
}

// Whether the counter rose too fast, from the last good minute until the loom was steady.
fn Evidence.has_jump(self, change: Change, start: Minute, steady_run: Run) -> Bool {
  whole = Period { start: start - 1, end: steady_run.end() }
  if not @loom.counter.jumps(whole, change.top_speed()).is_empty() { return true }

  // An approval shows that the new style is on the loom, so the old one's speed excuses no more.
  approval = @loom.verdicts_on(change.new_style).first_approval_in(Period { ..whole, start })
    else return false
  jumps = @loom.counter.jumps(Period { ..whole, start: approval }, change.new_style.speed)
  jumps.any(jump => jump.start >= approval)
}

// Whether the loom wove between readings that are too far apart, in that same time. The speed
// decides whether a closure counts as weaving time, so each part goes by the speed that it's read
// at.
fn Evidence.has_gap(self, change: Change, start: Minute, steady_run: Run) -> Bool {
  parts = [
    (Period { start: start - 1, end: start }, change.old_style.speed),
    (Period { start, end: steady_run.start() }, change.top_speed()),
    (Period { start: steady_run.start(), end: steady_run.end() }, change.new_style.speed),
  ]
  parts.any(((period, speed)) => not @gaps(period, speed).is_empty())
}

// An earlier gap only counts if the crew came during it, and it's late enough to hold the setup.
// The cloth after it may then be a trial, though the old style's run seems unbroken.
fn Evidence.has_gap_over_setup(self, look_back: Period, search: Search) -> Bool {
  late_enough = Period { ..look_back, start: min(look_back.start, search.counts_as_logged) }
  @gaps(late_enough, search.change.old_style.speed)
    .any(gap => not @loom.crew.inside(gap).is_empty())
}

fn Evidence.gaps(self, period: Period, speed: Speed) -> List<Period> {
  @loom.counter.gaps(period, speed, @closures, @rules.max_gap)
}

// The window ends where the next change counts as logged if this one is left out. If this one is
// measured, the next goes by the approvals since its end, which can give an earlier time.
fn Evidence.runs_into_next_change(self, steady_run: Run, search: Search) -> Bool {
  next = search.next else return false
  steady_run.end() > @counts_as_logged(next, steady_run.start())
}

// The last part of the old order. An approval shows that the old style was still on the loom.
fn Evidence.look_back(self, last_good: Minute, search: Search) -> Period {
  order = Period { ..search.window, end: last_good }
  checked = Period { ..order, end: max(last_good, search.counts_as_logged) }
  approval = @loom.verdicts_on(search.change.old_style).last_approval_in(checked) else order.start
  @closures.last_minutes_outside(
    Period { ..order, start: min(approval, last_good) },
    look_back_minutes,
  )
}

// The period's minutes, with the loom's picks taken as this style's.
fn Evidence.breakdown(self, period: Period, style: Style, change: Change) -> Breakdown {
  running = @loom.counter.running(period, style.speed, change.top_speed(), @closures)
  Breakdown(period, running, @loom.crew, @closures)
}

// A change that was logged after the new style's approval was made by then, so later cloth isn't
// the old style's. If a steady run came in between, the two may have nothing to do with each other.
fn Evidence.counts_as_logged(self, change: Change, since: Minute) -> Minute {
  claim since <= result <= change.at

  approval = @standing_approval(change, since) else return change.at
  between = Period { start: approval, end: change.at }
  steady_run = @first_steady_run(between, change.new_style.speed)
  if steady_run is none { approval } else { change.at }
}

// Since when the new style had stood approved, as the change was logged.
fn Evidence.standing_approval(self, change: Change, since: Minute) -> Minute? {
  claim since <= (result else change.at) <= change.at

  earlier = Period { start: since, end: change.at }
  old_seen = @loom.verdicts_on(change.old_style).last_approval_in(earlier) else since
  good_time = @loom.verdicts_on(change.new_style).good_time(Period { ..earlier, start: old_seen })
  latest = try good_time.periods.last_where(period => period.has(change.at - 1))
  prove good_time.has(latest.start)
  latest.start
}

// A rejection ends a run, however soon it's lifted, so each approved period is searched alone.
fn Evidence.first_steady_run_during(self, time: Timeline, speed: Speed) -> Run? {
  claim if result is some(run) {
    is_steady(run, @loom, speed, @closures, @rules)
      and any period in time.periods { period.start <= run.start() < run.end() <= period.end }
  }

  for period in time.periods {
    if @first_steady_run(period, speed) is some(run) { return run }
  }

  none
}

fn Evidence.first_steady_run(self, period: Period, speed: Speed) -> Run? {
  claim if result is some(run) {
    is_steady(run, @loom, speed, @closures, @rules)
      and period.start <= run.start() < run.end() <= period.end
  }

  stop_rules = @stop_rules(speed)
  stretches = @loom.counter.stretches_where(period, speed, @closures, between_readings => {
    not stop_rules.hides_adjustment(between_readings)
  })

  for run in runs.split(stretches, stop_rules) {
    part = run.until_steady(@rules.steady) else continue
    proof runs.cloth_is_between_ends(part, @loom.crew, @closures, @rules.max_stop)
    spec whole = Period { start: part.start(), end: part.end() }
    prove cloth_in(part.stretches, whole) <= cloth_in(run.stretches, whole)
    prove cloth_in(stretches, whole) >= @rules.steady * 100
    prove @loom.counter.picks_around(part.start(), part.end()) >= @rules.steady * speed
    prove every stretch in part.stretches { stretches.has(stretch) }
    return part
  }

  none
}

// No run reaches from one of the periods into the next.
fn Evidence.runs_during(self, time: Timeline, speed: Speed) -> List<Run> {
  claim every run in result {
    every stretch in run.stretches { time.has(stretch.period.start) }
  }

  time.periods.flat_map(period => {
    runs.split(@loom.counter.stretches(period, speed, @closures), @stop_rules(speed))
  })
}

fn Evidence.stop_rules(self, speed: Speed) -> StopRules {
  StopRules {
    counter: @loom.counter,
    speed,
    crew: @loom.crew,
    closures: @closures,
    max_stop: @rules.max_stop,
  }
}
