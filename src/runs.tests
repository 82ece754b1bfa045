import ./counters { Reading }
import ./helpers { stretch, timeline }
import ./periods { all_time }
import ./spells { readings_at, spells_of }

// The loom's speed is 100, and it may stop for 5 minutes.
fn runs_of(counter: Counter, crew: Timeline, closures: Timeline) -> List<Run> {
  rules = StopRules { counter, speed: 100, crew, closures, max_stop: 5 }
  split(counter.stretches(all_time, rules.speed, closures), rules)
}

// The runs of a loom that weaves at full speed in these spells, and is read as each begins and
// ends.
fn ends(spells: [(Minute, Minute)], crew: Timeline, closures: Timeline) -> List<(Int, Int)> {
  minutes = spells.flat_map(((start, end)) => [start, end])
  counter = Counter(readings_at(minutes, spells_of(spells, 60 * 100)))
  runs_of(counter, crew, closures).map(run => (run.start(), run.end()))
}

const never_there = timeline([])

test "a run outlasts a stop of the longest allowed, and no longer" {
  expect ends([(0, 10), (15, 20), (26, 30)], never_there, never_there) == [(0, 20), (26, 30)]
}

test "a stop for an adjustment ends a run, but a visit to a running loom doesn't" {
  expect ends([(0, 10), (10, 20), (21, 30)], timeline([(0, 30)]), never_there)
    == [(0, 20), (21, 30)]
}

test "only the open minutes of a stop count" {
  spells: List<(Minute, Minute)> = [(0, 10), (1000, 1010)]
  expect ends(spells, never_there, timeline([(12, 997)])) == [(0, 1010)]
  expect ends(spells, never_there, timeline([(12, 996)])) == [(0, 10), (1000, 1010)]
}

test "a run is steady by its cloth, and not by the clock" {
  expect Run { stretches: [stretch(0, 30), stretch(35, 64)] }.until_steady(60) is none
  expect Run { stretches: [stretch(0, 119, 50)] }.until_steady(60) is none
  expect Run { stretches: [stretch(0, 120, 50), stretch(120, 130)] }.until_steady(60)
    == Run { stretches: [stretch(0, 120, 50)] }
}

// How many runs there are if the loom weaves these picks in each 5 minutes. Its speed gives 500.
fn runs_in(woven: [Int]) -> Int {
  counter =
    Counter(List.filled_by(woven.size + 1, i => Reading { at: 5 * i, count: woven[..i].sum() }))
  runs_of(counter, never_there, never_there).size
}

test "each side of a stop goes by its own rate" {
  (before, after) = each((500, 300), (300, 500))
  expect runs_in([before].repeat(5) + [0] + [after].repeat(5)) == 1
  expect runs_in([before].repeat(4) + [before * 4 / 5, 0] + [after].repeat(5)) == 2
  expect runs_in([before].repeat(5) + [0, after * 4 / 5] + [after].repeat(4)) == 2
}

test "neither another stop nearby nor a burst of picks alters the rate around a stop" {
  expect runs_in([500, 500, 300, 300, 400, 0, 500, 500, 500, 500, 500]) == 2
  expect runs_in([500, 500, 500, 800, 500, 0, 500, 800, 500, 500, 500]) == 1
}

test "a trial of a few minutes goes by the rate on the stop's other side" {
  expect runs_in([300, 0, 500, 500, 500]) == 2
}

test "a stop of a few seconds over the limit ends a run" {
  expect runs_in([500, 500, 490, 0, 500, 500]) == 2
}

test "stops count as one unless a whole pair of readings lies between theirs" {
  expect runs_in([500, 500, 200, 200, 500, 500]) == 2
  expect runs_in([500, 500, 200, 500, 200, 500, 500]) == 1
}

test "a crawl is a stop" { expect runs_in([400, 400, 240, 240, 240, 400, 400]) == 2 }
