import ./helpers { kind, sample }

fn row(samples: [Sample], initials: Str) -> Row {
  Plan(samples).rows.first_where(each => each.kind == kind(initials))
    else panic("each kind has a row")
}

fn work(minutes: Int) -> Minutes { Minutes { work: minutes, waiting: 0, trial: 0 } }

const singles = [sample("", 20), sample("y", 120), sample("w", 80)]

test "a kind that was never seen is added up, if its parts are known" {
  expect row(singles, "yw").allowance == :added_up(work(180))
  expect row(singles, "yp").allowance == :unknown
}

test "from five changeovers on, a kind is planned by its own average" {
  expect row(singles[..] + List.filled(4, sample("yw", 128)), "yw").allowance
    == :added_up(work(132))
  expect row(singles[..] + List.filled(5, sample("yw", 128)), "yw").allowance == :average(work(128))
}

test "costs that add up to less than nothing give no plan" {
  expect row([sample("", 200), sample("y", 50), sample("w", 50)], "yw").allowance == :unknown
}

test "a cost names the changes that always came with it" {
  costs = Plan([sample("", 20), sample("y", 120), sample("yw", 150)]).costs
  expect costs.map(cost => "{cost.parts.names()} {cost.seen} {cost.companions.names()}")
    == ["base 3 ", "yarn 2 ", "width 1 yarn"]
}

test "percentiles are times that were seen" {
  found = row([50, 900, 10, 40, 20].map(minutes => sample("p", minutes)), "p")
  expect (found.percentile(50), found.percentile(80)) == (40, 50)
  expect row([], "p").percentile(50) is none
}
