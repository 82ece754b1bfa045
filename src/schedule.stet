// When each order will be done, if every loom weaves its orders back to back.
import ./jobs { Efficiency, Job, jobs_for }
import ./orders { Queue }
import ./periods { Minute, Timeline }
import ./plan { Plan }

// `done_if_slow` is when the order would be done had each changeover so far been a slow one. It's
// none if that's after the year 9999.
pub data Times { steady: Minute, done: Minute, done_if_slow: Minute? }

// There are no times from an unknown changeover on.
pub data Entry { job: Job, times: Times? }

pub data Schedule { loom: Text, entries: List<Entry> }

pub table Status | label: Str {
  unknown        | "unknown"
  no_due         | "-"
  late           | "late"
  at_risk        | "at risk"
  on_time        | "on time"
}

pub fn for_looms(
  queues: [Queue],
  start: Minute,
  plan: Plan,
  efficiency: Efficiency,
  closures: Timeline,
) -> List<Schedule> {
  queues.map(queue => Schedule {
    loom: queue.loom,
    entries: back_to_back(jobs_for(queue, start, plan, efficiency), start, closures),
  })
}

fn back_to_back(jobs: [Job], start: Minute, closures: Timeline) -> List<Entry> {
  var entries = List<Entry>()
  var times: Times? = Times { steady: start, done: start, done_if_slow: start }
  for job in jobs {
    if times is some(previous) { times = times_after(previous, job, closures) }
    entries.push(Entry { job, times })
  }

  entries
}

fn times_after(previous: Times, job: Job, closures: Timeline) -> Times? {
  allow = try job.allow()
  too_late = "this order would be done after the year 9999"
  steady =
    closures.after_minutes_outside(previous.done, allow) else fail job.order.invalid(too_late)
  done = closures.after_minutes_outside(steady, job.weaving) else fail job.order.invalid(too_late)
  Times { steady, done, done_if_slow: done_if_slow(previous, job, closures) }
}

fn done_if_slow(previous: Times, job: Job, closures: Timeline) -> Minute? {
  closures.after_minutes_outside(try previous.done_if_slow, (try job.slow_allow()) + job.weaving)
}

pub fn Entry.status(self) -> Status {
  times = @times else return :unknown
  due = @job.order.due else return :no_due
  if times.done > due { return :late }
  if times.done_if_slow is some(done) and done <= due { :on_time } else { :at_risk }
}
