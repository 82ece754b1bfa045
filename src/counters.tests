import ./helpers { period, stretch, timeline }

const speed = 100
const day = period(0, 1440)
const always_open = timeline([])

fn counter(readings: [(Minute, Size)]) -> Counter {
  Counter(readings.map(((at, count)) => Reading { at, count }))
}

test "a loom mostly runs from half its speed, and gets no credit above its speed" {
  loom = counter([(0, 0), (10, 499), (20, 999), (30, 2199)])
  found = loom.stretches(day, speed, always_open)
  expect found == [stretch(0, 10, 49), stretch(10, 20, 50), stretch(20, 30, 120)]
  expect found.map(each => each.is_slow()) == [true, false, false] and found[2].pace == 100
  expect loom.stretches(period(15, 20), speed, always_open) == [stretch(15, 20, 50)]
}

test "a counter that falls was reset to zero" {
  expect counter([(0, 70_000), (10, 900)]).stretches(day, speed, always_open)
    == [stretch(0, 10, 90)]
}

test "no pick is lost between readings in one minute" {
  expect counter([(0, 0), (0, 50), (1, 100)]).stretches(day, speed, always_open)
    == [stretch(0, 1, 100)]
}

test "a jump is no cloth" {
  loom = counter([(0, 0), (10, 2000), (20, 4010)])
  expect loom.stretches(day, speed, always_open) == [stretch(0, 10, 200)]
  expect loom.jumps(day, speed) == [period(10, 20)]
  expect loom.jumps(period(0, 10), speed) == []
}

test "a few picks are a few minutes of running, next to the busier neighbor" {
  loom = counter([(0, 0), (30, 0), (60, 450), (90, 750), (120, 750)])
  expect loom.running(day, speed, speed, always_open).periods == [period(55, 63)]
}

// When the loom ran from minute 100 to 130.
fn running_at_100(readings: [(Minute, Size)], closures: [(Minute, Minute)]) -> List<Period> {
  window = period(100, 130)
  counter(readings).running(window, speed, speed, timeline(closures)).inside(window)
}

test "a pair that's wholly in a closure and shows no picks is no neighbor" {
  slowing: List<(Minute, Size)> = [
    (10, 0),
    (40, 3000),
    (70, 3000),
    (100, 3000),
    (130, 3500),
    (160, 4500),
  ]
  expect running_at_100(slowing, [(40, 100)]) == [period(100, 105)]
  expect running_at_100(slowing, [each((41, 100), (40, 99))]) == [period(125, 130)]

  starting: List<(Minute, Size)> = [
    (70, 0),
    (100, 1000),
    (130, 1500),
    (160, 1500),
    (190, 1500),
    (220, 4500),
  ]
  expect running_at_100(starting, [(130, 190)]) == [period(125, 130)]
  expect running_at_100(starting, [each((131, 190), (130, 189))]) == [period(100, 105)]
}

test "one pick makes a pair in a closure a neighbor" {
  expect running_at_100([(10, 0), (40, 3000), (100, 3001), (130, 3501), (160, 4501)], [(40, 100)])
    == [period(125, 130)]
}

test "a pair with only idle closed ones on one side is like a log's first or last" {
  expect running_at_100([(40, 0), (100, 0), (130, 500), (160, 3500)], [(40, 100)])
    == [period(100, 105)]
  expect running_at_100([(70, 0), (100, 0), (130, 500), (160, 500)], [(130, 160)])
    == [period(100, 105)]
}

test "readings may be far apart while the loom stands" {
  expect counter([(0, 5), (600, 5)]).gaps(day, speed, always_open, 30) == []
  expect counter([(0, 5), (30, 6)]).gaps(day, speed, always_open, 30) == []
  expect counter([(0, 5), (31, 6)]).gaps(day, speed, always_open, 30) == [period(0, 31)]
}

test "a loom that stops between two readings in one minute isn't weaving until the next" {
  (count, ran_until) = each((140, 1), (150, 2))
  loom = counter([(0, 0), (1, 100), (1, count), (600, count), (601, count + 200)])
  expect loom.gaps(day, speed, always_open, 30) == []
  expect loom.running(day, speed, speed, always_open).periods
    == [period(0, ran_until), period(600, 601)]
}

test "picks between readings on either side of a closure were woven while open" {
  loom = counter([(0, 0), (1000, 1000)])
  closures = timeline([(5, 995)])
  expect loom.stretches(day, speed, closures) == [stretch(0, 5, 100), stretch(995, 1000, 100)]
  expect loom.running(day, speed, speed, closures).periods == [period(0, 5), period(995, 1000)]
  expect loom.gaps(day, speed, closures, 30) == []
}

test "a loom can run in overtime" {
  loom = counter([(0, 0), (10, 1000), (20, 2000)])
  expect loom.stretches(day, speed, timeline([(2, 500)]))
    == [stretch(0, 10, 100), stretch(10, 20, 100)]
}

type Picks = Int where 0 <= it <= 3000
type Fast = Int where 100 <= it <= 700

test "the minutes run between two readings are the nearest to their picks, with a half going up" (
  woven: [Picks; 4],
  own_speed: Fast,
) {
  loom = counter(List.filled_by(5, i => (30 * i, woven[..i].sum())))
  running = loom.running(day, own_speed, own_speed, always_open)
  for i, picks in woven {
    credited = total_minutes(running.inside(period(30 * i, 30 * i + 30))) * own_speed
    expect -own_speed < 2 * (credited - picks) <= own_speed
  }
}
