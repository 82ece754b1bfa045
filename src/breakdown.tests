import ./helpers { Early, between, is_in, period, timeline }

fn Breakdown.parts(self) -> (Int, Int, Int, Int) { (@work, @waiting, @trial, @closed) }

test "two setters at one loom don't double the work" {
  crew = timeline([(10, 40), (20, 50)])
  expect Breakdown(period(0, 100), timeline([]), crew, timeline([])).parts() == (40, 60, 0, 0)
}

test "a watched trial is trial, and overtime is work" {
  found = Breakdown(period(0, 100), timeline([(10, 20)]), timeline([(0, 60)]), timeline([(50, 90)]))
  expect found.parts() == (50, 10, 10, 30)
}

test "matches a count made minute by minute" (
  ends: (Early, Early),
  running: List<(Early, Early)>,
  crew: List<(Early, Early)>,
  closures: List<(Early, Early)>,
) {
  span = between(ends)
  (runs, visits, holidays) = (running.map(between), crew.map(between), closures.map(between))
  var work = 0, waiting = 0, trial = 0, closed = 0
  for minute in span.start..span.end {
    if is_in(runs, minute) {
      trial += 1
    } else if is_in(visits, minute) {
      work += 1
    } else if is_in(holidays, minute) {
      closed += 1
    } else {
      waiting += 1
    }
  }

  expect Breakdown(span, Timeline(runs), Timeline(visits), Timeline(holidays)).parts()
    == (work, waiting, trial, closed)
}
