import ./helpers { sample }
import ./made_up { style }

// A to Twill changes the pattern, which takes 40 minutes. Any change to or from B is unknown.
fn allows(
  changes: [(Minute, Text, Text)],
  orders: [(Text, Size?)],
  start: Minute = 100,
) -> List<Int?> {
  queue = Queue {
    loom: "T1",
    changes: changes.map(((at, a, b)) => Change { at, old_style: style(a), new_style: style(b) }),
    orders: orders.map(((name, allow)) => {
      Order { line: 2, step: 0, style: style(name), picks: 0, due: none, allow }
    }),
  }

  jobs_for(queue, start, Plan([sample("p", 40)]), 100).map(job => job.allow())
}

test "a loom starts on the new style of its last change at or before the start" {
  changes: List<(Minute, Text, Text)> = [(50, "B", "Twill"), (100, "Twill", "A"), (101, "A", "B")]
  expect allows(changes, [("A", none)], 99) == [some(40)]
  expect allows(changes, [("A", none)], 100) == [some(0)]
  expect allows(changes, [("A", none)], 101) == [none]
}

test "a row whose style stayed the same doesn't say what's on the loom" {
  expect allows([(50, "B", "Twill"), (60, "A", "A")], [("A", none)]) == [some(40)]
}

test "with no change by the start, a loom is on its first order's style" {
  expect allows([(60, "B", "B"), (101, "B", "Twill")], [("A", none), ("Twill", none)])
    == [some(0), some(40)]
}

test "an order's own allow replaces the plan's figure, the lack of one, or 0" {
  expect allows([], [("A", 7), ("Twill", 0), ("B", 9), ("A", none), ("A", none)])
    == [some(7), some(0), some(9), none, some(0)]
}

test weaving_minutes {
  0, 560, 100     => 0
  560, 560, 100   => 1
  561, 560, 100   => 2
  44_800, 560, 80 => 100
  44_801, 560, 80 => 101
  999, 333, 75    => 4
  1 << 56, 1, 1   => 7_205_759_403_792_793_600
  1, 1 << 56, 100 => 1
}
