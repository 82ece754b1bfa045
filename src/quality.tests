import ./helpers { period }

test "cloth is good from each approval until the next rejection" {
  verdicts = Verdicts { approvals: [70, 20, 30], rejections: [50, 10] }
  expect verdicts.good_time(period(0, 100)).periods == [period(20, 50), period(70, 100)]
}

test "a rejection outweighs an approval in the same minute" {
  expect Verdicts { approvals: [20], rejections: [20] }.good_time(period(0, 100)).periods == []
}

test "an approval from an earlier order doesn't count" {
  expect Verdicts { approvals: [20] }.good_time(period(21, 100)).periods == []
}
