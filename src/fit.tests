import ./helpers { kind, sample }

fn total(samples: [Sample], parts: Parts) -> Int? {
  Fit(samples).estimate(parts).map(found => found.minutes.total())
}

test "a cost is the difference that its part makes, with a standard error" {
  samples = [sample("", 10), sample("", 16), sample("y", 100), sample("y", 108)]
  expect Fit(samples).estimate(Parts { yarn: true })
    == Estimate { minutes: Minutes { work: 91, waiting: 0, trial: 0 }, error: 5.0 }
}

test "parts that only occurred together have no costs of their own" {
  samples = [sample("", 30), sample("yw", 200), sample("yw", 220)]
  expect total(samples, Parts { yarn: true, width: true }) == 180
  expect total(samples, each(Parts { yarn: true }, Parts { width: true }, kind("y"), kind("p")))
    is none
}

test "one sample has no error, and none has no cost" {
  expect Fit([sample("y", 30)]).estimate(kind("y")) is some(Estimate { error: none, .. })
  expect total([], kind("")) is none
}

test "three halves round to two, and not to three" {
  ones = Sample { kind: kind(""), minutes: Minutes { work: 1, waiting: 1, trial: 1 } }
  expect total([ones, sample("", 0)], kind("")) == 2
}

fn true_cost(costs: [[u16; 3]; 4], parts: Parts) -> Minutes {
  rows = parts.list().map(part => costs[Int(part)])
  Minutes {
    work: rows.sum(row => Int(row[0])),
    waiting: rows.sum(row => Int(row[1])),
    trial: rows.sum(row => Int(row[2])),
  }
}

test "every estimate from exact samples is the true cost" (
  costs: [[u16; 3]; 4],
  changes: List<Parts>,
) {
  seen = changes.map(parts => Parts { ..parts, base: true })
  fit = Fit(seen.map(each => Sample { kind: each, minutes: true_cost(costs, each) }))
  for parts in kinds.all_sets() {
    if fit.estimate(parts) is some(found) { expect found.minutes == true_cost(costs, parts) }
  }
}

test "no part's changeovers are over or under on the whole, beyond rounding" (
  times: List<(Parts, u16)>,
) {
  samples =
    times.map(((parts, work)) => Sample { ..sample("", work), kind: Parts { ..parts, base: true } })
  fit = Fit(samples)
  for part in Part.all {
    having = samples.filter(each => each.kind.has(part))
    excess = having.sum(
      each => each.minutes.work - (fit.estimate(each.kind) else panic("it was seen")).minutes.work
    )
    expect 2 * excess.abs() <= having.size
  }
}
