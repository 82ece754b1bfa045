// When each order will be done, if every loom weaves its orders back to back.
import ./jobs { Efficiency, Job, jobs_for }
import ./orders { Queue }
import ./periods { Minute, Timeline }
import ./plan { Plan }

// `done_if_slow` is when the order would be done had each changeover so far been a slow one. It's
// none if that's after the year 9999.
pub data Times { steady: Minute, done: Minute, done_if_slow: Minute? }

// There are no times from an unknown changeover on.
pub data Entry { job: Job, times: Times? }

pub data Schedule { loom: Text, entries: List<Entry> }

pub table Status | label: Str {
  unknown        | "unknown"
  no_due         | "-"
  late           | "late"
  at_risk        | "at risk"
  on_time        | "on time"
}

// An order has times just if no changeover up to its own is unknown. The open minutes from the
// start to each time are exactly the allowances and the weaving that come before it.
spec fn is_timed(times: Times?, job: Job, earlier: [Job], start: Int, closures: Timeline) -> Bool {
  is_known = job.is_known() and every each in earlier { each.is_known() }
  found = times else return not is_known
  until_steady = minutes_for(earlier) + job.known_minutes()
  is_known
    and closures.is_reached(start, found.steady, until_steady)
    and closures.is_reached(start, found.done, until_steady + job.weaving)
}

spec fn minutes_for(jobs: [Job]) -> Int { jobs.sum(job => job.known_minutes() + job.weaving) }

spec fn are_back_to_back(entries: [Entry], jobs: [Job], start: Int, closures: Timeline) -> Bool {
  entries.size == jobs.size and every i in 0..jobs.size {
    entries[i].job == jobs[i] and is_timed(entries[i].times, jobs[i], jobs[..i], start, closures)
  }
}

pub fn for_looms(
  queues: [Queue],
  start: Minute,
  plan: Plan,
  efficiency: Efficiency,
  closures: Timeline,
) -> List<Schedule> {
  claim if succeeds {
    result.size == queues.size and every i, queue in queues {
      result[i].loom == queue.loom
        and are_back_to_back(
          result[i].entries,
          jobs_for(queue, start, plan, efficiency),
          start,
          closures,
        )
    }
  }

  queues.map(queue => Schedule {
    loom: queue.loom,
    entries: back_to_back(jobs_for(queue, start, plan, efficiency), start, closures),
  })
}

fn back_to_back(jobs: [Job], start: Minute, closures: Timeline) -> List<Entry> {
  claim if succeeds { are_back_to_back(result, jobs, start, closures) }

  // A loom is never booked to weave two orders at once.
  claim if succeeds {
    every i in 1..result.size {
      if result[i].times is some(next) {
        result[i - 1].times is some(last) and last.done <= next.steady <= next.done
      }
    }
  }

  var entries = List<Entry>()
  var times: Times? = Times { steady: start, done: start, done_if_slow: start }
  for at, job in jobs {
    invariant entries.size == at and every i in 0..at {
      entries[i].job == jobs[i] and is_timed(entries[i].times, jobs[i], jobs[..i], start, closures)
    }

    invariant if entries.last() is some(entry) { entry.times == times }
    invariant if times is some(last) {
      closures.is_reached(start, last.done, minutes_for(jobs[..at]))
    }

    if times is some(previous) { times = times_after(previous, job, closures) }

    entries.push(Entry { job, times })
  }

  entries
}

fn times_after(previous: Times, job: Job, closures: Timeline) -> Times? {
  claim if succeeds { (result is not none) == job.is_known() }
  claim if succeeds and result is some(times) {
    closures.is_reached(previous.done, times.steady, job.known_minutes())
      and closures.is_reached(times.steady, times.done, job.weaving)
  }

  allow = try job.allow()
  too_late = "this order would be done after the year 9999"
  steady =
    closures.after_minutes_outside(previous.done, allow) else fail job.order.invalid(too_late)
  done = closures.after_minutes_outside(steady, job.weaving) else fail job.order.invalid(too_late)
  Times { steady, done, done_if_slow: done_if_slow(previous, job, closures) }
}

fn done_if_slow(previous: Times, job: Job, closures: Timeline) -> Minute? {
  closures.after_minutes_outside(try previous.done_if_slow, (try job.slow_allow()) + job.weaving)
}

pub fn Entry.status(self) -> Status {
  claim (result == :unknown) == (@times is none)

  // No lateness is hidden, and no order is called late that isn't.
  claim (result == :late)
    == (@times is some(found) and @job.order.due is some(limit) and found.done > limit)

  times = @times else return :unknown
  due = @job.order.due else return :no_due
  if times.done > due { return :late }
  if times.done_if_slow is some(done) and done <= due { :on_time } else { :at_risk }
}
