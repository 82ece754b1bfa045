import ./counters { Percent }
import ./helpers { period, timeline }

fn stretch(start: Minute, end: Minute, pace: Percent = 100) -> Stretch {
  Stretch { period: period(start, end), pace }
}

fn ends(runs: [Run]) -> List<(Int, Int)> { runs.map(run => (run.start(), run.end())) }

const never_there = timeline([])

test "a run outlasts a stop of the longest allowed, and no longer" {
  stretches = [stretch(0, 10), stretch(15, 20), stretch(26, 30)]
  expect ends(split(stretches, never_there, never_there, 5)) == [(0, 20), (26, 30)]
}

test "a stop for an adjustment ends a run, but a visit to a running loom doesn't" {
  stretches = [stretch(0, 10), stretch(10, 20), stretch(21, 30)]
  expect ends(split(stretches, timeline([(0, 30)]), never_there, 5)) == [(0, 20), (21, 30)]
}

test "only the open minutes of a stop count" {
  stretches = [stretch(0, 10), stretch(1000, 1010)]
  expect ends(split(stretches, never_there, timeline([(12, 997)]), 5)) == [(0, 1010)]
  expect ends(split(stretches, never_there, timeline([(12, 996)]), 5)) == [(0, 10), (1000, 1010)]
}

test "a run is steady by its cloth, and not by the clock" {
  expect Run { stretches: [stretch(0, 30), stretch(35, 64)] }.until_steady(60) is none
  expect Run { stretches: [stretch(0, 119, 50)] }.until_steady(60) is none
  expect Run { stretches: [stretch(0, 120, 50), stretch(120, 130)] }.until_steady(60)
    == Run { stretches: [stretch(0, 120, 50)] }
}
