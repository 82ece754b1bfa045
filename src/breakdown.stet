// Sorts each minute of a changeover into work, waiting, trial or closed. A loom is idle while it
// stands with no crew at it, and a wait is all the time for which it stays so.
import ./periods { Period, Timeline }

type Activity = work | waiting | trial | closed

// Overtime counts as what it was, so a minute is only closed if nothing happened in it.
table activity_for(is_running: Bool, has_crew: Bool, is_closed: Bool) -> Activity {
  true  | _     | _     => :trial
  false | true  | _     => :work
  false | false | true  => :closed
  false | false | false => :waiting
}

pub type Breakdown {
  pub readonly span: Period,
  pub readonly work: Size,
  pub readonly waiting: Size,
  pub readonly trial: Size,
  pub readonly closed: Size,
  pub readonly longest_idle: Size,  // the most waiting minutes with no work or trial between them
}
  claim @work + @waiting + @trial + @closed == @span.end - @span.start
  claim @longest_idle <= @waiting

pub fn Breakdown.new(
  span: Period,
  running: Timeline,
  crew: Timeline,
  closures: Timeline,
) -> Breakdown {
  claim result.span == span
  claim result.is_count_of(running, crew, closures)
  claim result.has_longest_idle_of(running, crew, closures)

  var work = 0, waiting = 0, trial = 0, closed = 0, now = span.start
  var idle = 0, longest_idle = 0
  spec var idle_since: Int = span.start
  spec var longest: (Int, Int) = (span.start, span.start)
  while now < span.end {
    invariant span.start <= now <= span.end
    invariant work + waiting + trial + closed == now - span.start and waiting >= 0
    invariant trial == trial_minutes(span.start, now, running)
    invariant work == work_minutes(span.start, now, running, crew)
    invariant closed == closed_minutes(span.start, now, running, crew, closures)
    invariant 0 <= idle <= longest_idle <= waiting
    invariant span.start <= idle_since <= now and is_idle(idle_since, now, running, crew)
    invariant idle_since == span.start or running.has(idle_since - 1) or crew.has(idle_since - 1)
    invariant idle == open_minutes(idle_since, now, closures)
    invariant span.start <= longest.0 <= longest.1 <= now
    invariant is_idle(longest.0, longest.1, running, crew)
    invariant longest_idle == open_minutes(longest.0, longest.1, closures)
    invariant is_idle_at_most(longest_idle, span.start, now, running, crew, closures)

    rest = Period { start: now, end: span.end }
    (is_running, running_until) = running.state_from(rest)
    (has_crew, crew_until) = crew.state_from(rest)
    (is_closed, closed_until) = closures.state_from(rest)
    next = min(running_until, min(crew_until, closed_until))
    proof range_list_join(span.start, now, next)
    activity = activity_for(is_running, has_crew, is_closed)
    match activity {
      :work => work += next - now
      :waiting => waiting += next - now
      :trial => trial += next - now
      :closed => closed += next - now
    }

    // A closure neither ends a wait nor adds to it, so it can't alter the plan.
    match activity {
      :work | :trial => idle = 0
      :waiting => idle += next - now
      :closed => {}
    }

    proof range_list_join(idle_since, now, next)
    spec idle_since = if is_running or has_crew { next } else { idle_since }
    spec longest = if idle > longest_idle { (idle_since, next) } else { longest }
    proof parts_are_no_longer(idle_since, next, closures)
    longest_idle = max(longest_idle, idle)
    now = next
  }

  Breakdown { span, work, waiting, trial, closed, longest_idle }
}

pub spec fn Breakdown.is_count_of(
  self,
  running: Timeline,
  crew: Timeline,
  closures: Timeline,
) -> Bool {
  @trial == trial_minutes(@span.start, @span.end, running)
    and @work == work_minutes(@span.start, @span.end, running, crew)
    and @closed == closed_minutes(@span.start, @span.end, running, crew, closures)
}

// Some wait in the span has that many open minutes, and none has more.
pub spec fn Breakdown.has_longest_idle_of(
  self,
  running: Timeline,
  crew: Timeline,
  closures: Timeline,
) -> Bool {
  is_idle_at_most(@longest_idle, @span.start, @span.end, running, crew, closures)
    and any from in @span.start..=@span.end {
      any to in from..=@span.end {
        is_idle(from, to, running, crew) and open_minutes(from, to, closures) == @longest_idle
      }
    }
}

spec fn is_idle_at_most(
  minutes: Int,
  start: Int,
  end: Int,
  running: Timeline,
  crew: Timeline,
  closures: Timeline,
) -> Bool {
  every from in start..end {
    every to in from + 1..=end {
      if is_idle(from, to, running, crew) { open_minutes(from, to, closures) <= minutes }
    }
  }
}

spec fn is_idle(start: Int, end: Int, running: Timeline, crew: Timeline) -> Bool {
  every minute in start..end { not running.has(minute) and not crew.has(minute) }
}

spec fn open_minutes(start: Int, end: Int, closures: Timeline) -> Int {
  range_list(start, end).count(minute => not closures.has(minute))
}

proof fn parts_are_no_longer(start: Int, end: Int, closures: Timeline) {
  claim every from in start..end {
    every to in from..=end {
      open_minutes(from, to, closures) <= open_minutes(start, end, closures)
    }
  }
}

spec fn trial_minutes(start: Int, end: Int, running: Timeline) -> Int {
  range_list(start, end).count(minute => running.has(minute))
}

spec fn work_minutes(start: Int, end: Int, running: Timeline, crew: Timeline) -> Int {
  range_list(start, end).count(minute => crew.has(minute) and not running.has(minute))
}

spec fn closed_minutes(
  start: Int,
  end: Int,
  running: Timeline,
  crew: Timeline,
  closures: Timeline,
) -> Int {
  range_list(start, end)
    .count(minute => closures.has(minute) and not crew.has(minute) and not running.has(minute))
}
