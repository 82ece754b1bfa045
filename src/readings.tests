import random
import ./helpers { timeline }

fn total_rise(counts: [Int]) -> Int {
  var total = 0
  for i in 1..counts.size {
    total += counts[i] - if counts[i] < counts[i - 1] { 0 } else { counts[i - 1] }
  }

  total
}

test "estimates keep every reading, and neither add a pick nor lose one" (seed: u32) {
  var rng = random.new(seed), logged = List<LoggedReading>(), at = start_of(-20), count = 0
  for line in 0..1 + rng.below(40) {
    at += 1s * (1 + rng.below([30, 90, 400][rng.below(3)]))
    count = [0, count, count + 1, count + rng.below(900), rng.below(900)][rng.below(5)]
    logged.push(LoggedReading { line, at, count })
  }

  closings = List.filled_by(rng.below(9), _ => rng.below(60) - 20)
  closures = timeline(closings.map(start => (start, start + rng.below(6))))
  found = in_whole_minutes(logged, closures).map(((_, reading)) => reading)
  expect found.map(each => each.at).is_sorted()
  expect total_rise(found.map(each => each.count)) == total_rise(logged.map(each => each.count))
  expect found.filter(each => not each.is_estimate)[..logged.size]
    == logged.map(each => Reading { at: minute_of(each.at), count: each.count })
}
