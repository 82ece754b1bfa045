import ./helpers { Early, between, is_in, period, timeline }

fn Breakdown.parts(self) -> (Int, Int, Int, Int) { (@work, @waiting, @trial, @closed) }

test "two setters at one loom don't double the work" {
  crew = timeline([(10, 40), (20, 50)])
  expect Breakdown(period(0, 100), timeline([]), crew, timeline([])).parts() == (40, 60, 0, 0)
}

test "a watched trial is trial, and overtime is work" {
  found = Breakdown(period(0, 100), timeline([(10, 20)]), timeline([(0, 60)]), timeline([(50, 90)]))
  expect found.parts() == (50, 10, 10, 30)
}

test "a minute of work or trial ends a wait" {
  (running, crew) = each((timeline([(30, 31)]), timeline([])), (timeline([]), timeline([(30, 31)])))
  expect Breakdown(period(0, 50), running, crew, timeline([])).longest_idle == 30
  expect Breakdown(period(0, 100), running, crew, timeline([])).longest_idle == 69
}

test "a wait goes on after a closure, unless there was overtime in it" {
  (span, closures) = (period(0, 100), timeline([(20, 70)]))
  expect Breakdown(span, timeline([]), timeline([]), closures).longest_idle == 50
  expect Breakdown(span, timeline([]), timeline([(40, 41)]), closures).longest_idle == 30
  expect Breakdown(span, timeline([(40, 41)]), timeline([]), closures).longest_idle == 30
}

test "matches a count made minute by minute" (
  ends: (Early, Early),
  running: List<(Early, Early)>,
  crew: List<(Early, Early)>,
  closures: List<(Early, Early)>,
) {
  span = between(ends)
  (runs, visits, holidays) = (running.map(between), crew.map(between), closures.map(between))
  var work = 0, waiting = 0, trial = 0, closed = 0
  for minute in span.start..span.end {
    if is_in(runs, minute) {
      trial += 1
    } else if is_in(visits, minute) {
      work += 1
    } else if is_in(holidays, minute) {
      closed += 1
    } else {
      waiting += 1
    }
  }

  expect Breakdown(span, Timeline(runs), Timeline(visits), Timeline(holidays)).parts()
    == (work, waiting, trial, closed)
}

test "the longest wait is the most waiting in any part that has no work or trial" (
  running: List<(Early, Early)>,
  crew: List<(Early, Early)>,
  closures: List<(Early, Early)>,
) {
  (runs, visits) = (Timeline(running.map(between)), Timeline(crew.map(between)))
  holidays = Timeline(closures.map(between))
  var most = 0
  for end in 0..=40 {
    for start in 0..end {
      part = Breakdown(period(start, end), runs, visits, holidays)
      if part.work + part.trial == 0 { most = max(most, part.waiting) }
    }
  }

  expect Breakdown(period(0, 40), runs, visits, holidays).longest_idle == most
}
