// What the setup crew's logged visits say about when it was at a loom.
import ./periods { Period, Timeline, covers }

// A visit is paused for each closure that it covers whole. In any other closure it's overtime.
spec fn is_attended(visit: Period, closures: Timeline, minute: Int) -> Bool {
  visit.start <= minute < visit.end and not any closure in closures.periods {
    visit.start <= closure.start <= minute < closure.end <= visit.end
  }
}

// Each visit is judged before any are merged, since two that cover a closure between them are
// overtime.
pub fn crew_time(visits: [Period], closures: Timeline) -> Timeline {
  claim every minute: Int {
    result.has(minute) == any visit in visits { is_attended(visit, closures, minute) }
  }

  // No work is lost or invented while the mill is open.
  claim every minute: Int {
    if not closures.has(minute) { result.has(minute) == covers(visits, minute) }
  }

  Timeline(visits.flat_map(visit => without_pauses(visit, closures)))
}

fn without_pauses(visit: Period, closures: Timeline) -> List<Period> {
  claim every minute: Int {
    covers(result, minute) == is_attended(visit, closures, minute)
  }

  var parts = List<Period>(), start = visit.start
  first = closures.periods.partition_point(closure => closure.start < visit.start)
  for at in first..closures.periods.size {
    invariant start == if at == first { visit.start } else { closures.periods[at - 1].end }
    invariant every minute: Int {
      covers(parts, minute) == (minute < start and is_attended(visit, closures, minute))
    }

    closure = closures.periods[at]
    if closure.end > visit.end { break }
    parts.push(Period { start, end: closure.start })
    start = closure.end
  }

  parts.push(Period { start, end: visit.end })
  parts
}

// Leaving a visit open over a closure is the same as signing off at closing, and on at opening.
pub proof fn signing_off_changes_nothing(visit: Period, closure: Period, closures: Timeline) {
  require closures.periods.has(closure), visit.start <= closure.start, closure.end <= visit.end
  claim every minute: Int {
    is_attended(visit, closures, minute)
      == (is_attended(Period { start: visit.start, end: closure.start }, closures, minute)
        or is_attended(Period { start: closure.end, end: visit.end }, closures, minute))
  }
}
