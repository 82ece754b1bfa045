// Sorts each minute of a changeover into work, waiting, trial or closed.
import ./periods { Period, Timeline }

type Activity = work | waiting | trial | closed

// Overtime counts as what it was, so a minute is only closed if nothing happened in it.
table activity_for(is_running: Bool, has_crew: Bool, is_closed: Bool) -> Activity {
  true  | _     | _     => :trial
  false | true  | _     => :work
  false | false | true  => :closed
  false | false | false => :waiting
}

pub type Breakdown {
  pub readonly span: Period,
  pub readonly work: Size,
  pub readonly waiting: Size,
  pub readonly trial: Size,
  pub readonly closed: Size,
  pub readonly longest_idle: Size,  // the most waiting minutes with no work or trial between them
}
  claim @work + @waiting + @trial + @closed == @span.end - @span.start

pub fn Breakdown.new(
  span: Period,
  running: Timeline,
  crew: Timeline,
  closures: Timeline,
) -> Breakdown {
  claim result.span == span
  claim result.is_count_of(running, crew, closures)

  var work = 0, waiting = 0, trial = 0, closed = 0, now = span.start
  var idle = 0, longest_idle = 0
  while now < span.end {
    invariant span.start <= now <= span.end
    invariant work + waiting + trial + closed == now - span.start and waiting >= 0
    invariant trial == trial_minutes(span.start, now, running)
    invariant work == work_minutes(span.start, now, running, crew)
    invariant closed == closed_minutes(span.start, now, running, crew, closures)

    rest = Period { start: now, end: span.end }
    (is_running, running_until) = running.state_from(rest)
    (has_crew, crew_until) = crew.state_from(rest)
    (is_closed, closed_until) = closures.state_from(rest)
    next = min(running_until, min(crew_until, closed_until))
    proof range_list_join(span.start, now, next)
    activity = activity_for(is_running, has_crew, is_closed)
    match activity {
      :work => work += next - now
      :waiting => waiting += next - now
      :trial => trial += next - now
      :closed => closed += next - now
    }

    // A closure neither ends an idle stretch nor adds to it, so it can't alter the plan.
    match activity {
      :work | :trial => idle = 0
      :waiting => idle += next - now
      :closed => {}
    }

    longest_idle = max(longest_idle, idle)
    now = next
  }

  Breakdown { span, work, waiting, trial, closed, longest_idle }
}

pub spec fn Breakdown.is_count_of(
  self,
  running: Timeline,
  crew: Timeline,
  closures: Timeline,
) -> Bool {
  @trial == trial_minutes(@span.start, @span.end, running)
    and @work == work_minutes(@span.start, @span.end, running, crew)
    and @closed == closed_minutes(@span.start, @span.end, running, crew, closures)
}

spec fn trial_minutes(start: Int, end: Int, running: Timeline) -> Int {
  range_list(start, end).count(minute => running.has(minute))
}

spec fn work_minutes(start: Int, end: Int, running: Timeline, crew: Timeline) -> Int {
  range_list(start, end).count(minute => crew.has(minute) and not running.has(minute))
}

spec fn closed_minutes(
  start: Int,
  end: Int,
  running: Timeline,
  crew: Timeline,
  closures: Timeline,
) -> Int {
  range_list(start, end)
    .count(minute => closures.has(minute) and not crew.has(minute) and not running.has(minute))
}
