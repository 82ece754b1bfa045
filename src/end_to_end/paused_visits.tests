// Which visits are paused for a closure, and which are overtime.
import server/scenarios { CommandResult, run_command }
import ../cells { format_minute, minute_of }
import ../helpers { Early, between, is_in, period }
import ../periods { Period }
import ./days { Day, moment, with_days, write_closed }
import ./folders { Log, with_one_changeover }

const sunday: (Text, Text) = ("2026-03-08 00:00", "2026-03-09 00:00")
const saturday_to_monday: (Text, Text) = ("2026-03-07 21:45", "2026-03-09 03:00")

// A changeover from 21:30 on Saturday to 03:30 on Monday, with a trial of 15 minutes.
const weekend = Day {
  weaving: [
    ("2026-03-07 20:00", "2026-03-07 21:30", 600),
    ("2026-03-09 03:00", "2026-03-09 03:15", 500),
    ("2026-03-09 03:30", "2026-03-09 05:00", 500),
  ],
  read: :at_each_event,
  unread: ("2026-03-07 21:30", "2026-03-09 03:00"),
  changes: [("2026-03-07 21:45", "Poplin", "Keten")],
  approvals: [("2026-03-09 03:30", "Keten")],
  visits: [saturday_to_monday],
}

// The minutes are work, waiting and closed.
fn expect_weekend_list(visits: [(Text, Text)], closed: [(Text, Text)], minutes: [Int; 3]) {
  shown = minutes.map(count => "{count}".pad_start(4))
  expected = """
    Measured: 1
    Loom  From    To     Change                  Last good cloth   Steady again      Work  Waiting  Trial  Closed  Span
    T1    Poplin  Keten  yarn + width + pattern  2026-03-07 21:30  2026-03-09 03:30  {shown[0]}     {shown[1]}     15    {shown[2]}  1800

    Left out: 0

    """
  with_days([Day { ..weekend, visits }], () => {
    write_closed(closed)
    expect run_command("list logs") == CommandResult { stdout: expected }
  })
}

test "a visit is paused for each closure that it covers whole" with scenarios {
  expect_weekend_list([saturday_to_monday], [sunday], [315, 30, 1440])

  meal = ("2026-03-09 01:00", "2026-03-09 01:30")
  expect_weekend_list([saturday_to_monday], [sunday, meal], [285, 30, 1470])
}

test "a visit with the same start and end as a closure is paused" with scenarios {
  expect_weekend_list(
    [("2026-03-07 21:45", "2026-03-07 23:45"), sunday],
    [sunday],
    [120, 225, 1440],
  )
}

test "a visit inside a closure is overtime, even beside a paused one" with scenarios {
  overtime = ("2026-03-08 09:00", "2026-03-08 12:00")
  expect_weekend_list([saturday_to_monday, overtime], [sunday], [495, 30, 1260])
}

test "visits that cover a closure between them are overtime" with scenarios {
  expect_weekend_list(
    [("2026-03-07 21:45", "2026-03-08 12:00"), ("2026-03-08 12:00", "2026-03-09 03:00")],
    [sunday],
    [1755, 30, 0],
  )
}

test "closed periods that touch are one closure" with scenarios {
  expect_weekend_list(
    [("2026-03-07 21:45", "2026-03-08 01:00"), ("2026-03-08 23:00", "2026-03-09 03:00")],
    [("2026-03-08 00:00", "2026-03-08 00:30"), ("2026-03-08 00:30", "2026-03-09 00:00")],
    [435, 30, 1320],
  )
}

test "plan allows nothing for the time that a visit was paused" with scenarios {
  expected = """
    Measured 1 of 1 style change.
    1,800 minutes in all: 315 work, 30 waiting, 15 trial and 1,440 closed.

    Minutes that each change adds
    Change                         Seen  Work  Waiting  Trial  Total  ±
    base + yarn + width + pattern     1   315       30     15    360  -
    Every changeover takes the base. ± is the total's standard error.
    base + yarn + width + pattern: these logs can't separate them, so they share one cost.

    Minutes to allow while the mill is open
    Change                  Basis     Seen  Work  Waiting  Trial  Allow  Median  8 in 10
    style only              unknown      0     -        -      -      -       -        -
    yarn                    unknown      0     -        -      -      -       -        -
    width                   unknown      0     -        -      -      -       -        -
    pattern                 unknown      0     -        -      -      -       -        -
    yarn + width            unknown      0     -        -      -      -       -        -
    yarn + pattern          unknown      0     -        -      -      -       -        -
    width + pattern         unknown      0     -        -      -      -       -        -
    yarn + width + pattern  added up     1   315       30     15    360     360      360
    A kind seen 5 times gets its own average. Rarer ones are added up where possible.
    Half of those seen were done within the median, and 8 in 10 within the last column.

    """
  with_days([weekend], () => {
    write_closed([sunday])
    expect run_command("plan logs") == CommandResult { stdout: expected }
  })
}

// Visits and closed periods, in steps of time. The closed ones are few and short, so that a visit
// often covers some of them whole, and others in part.
type Visits = List<(Early, Early)> where 1 <= it.size <= 3
type Closed = List<(Early, Brief)> where 1 <= it.size <= 6
type Brief = Int where 0 <= it <= 6

fn as_times(steps: [Period], from: Str, step_minutes: Int) -> List<(Text, Text)> {
  zero = minute_of(moment(from))
  steps.map(each => {
    (format_minute(zero + each.start * step_minutes), format_minute(zero + each.end * step_minutes))
  })
}

// A slow model of the rule, which finds the closure around a step by walking out from it.
fn is_attended(visit: Period, closed: [Period], step: Int) -> Bool {
  if not is_in([visit], step) { return false }
  if not is_in(closed, step) { return true }

  var closing = step, opening = step
  while is_in(closed, closing - 1) { closing -= 1 }
  while is_in(closed, opening) { opening += 1 }
  closing < visit.start or visit.end < opening
}

test "closed time is work only for a visit that leaves out part of its closure" (
  drawn_visits: Visits,
  drawn_closed: Closed,
) with scenarios {
  visits = drawn_visits.map(between)
  closed = drawn_closed.map(((start, length)) => period(start, start + length))
  var work = 0, shut = 0
  for step in 0..48 {
    if visits.any(visit => is_attended(visit, closed, step)) {
      work += 30
    } else if is_in(closed, step) {
      shut += 30
    }
  }

  // The loom stands for 1,785 minutes, which take in all of this Sunday.
  from = "2026-03-08 00:00"
  minutes = [work, 1785 - work - shut, shut]
  expect_weekend_list(as_times(visits, from, 30), as_times(closed, from, 30), minutes)
}

// The visit as a crew would log it that signs off at closing, and on again at opening.
fn signed_off(visit: Period, closed: [Period]) -> List<Period> {
  var rows = List<Period>(), start = visit.start
  for step in visit.start..=visit.end {
    if is_attended(visit, closed, step) { continue }
    if start < step { rows.push(period(start, step)) }
    start = step + 1
  }

  rows
}

// These fall on the weaving too, where the crew's presence decides when a changeover starts and
// ends.
test "a visit left open over a closure gives the same answers as one that's signed off" (
  drawn_visits: Visits,
  drawn_closed: Closed,
) with scenarios {
  visits = drawn_visits.map(between)
  closed = drawn_closed.map(((start, length)) => period(start, start + length))
  from = "2026-03-02 06:00"
  commands = [
    "list logs",
    "plan logs",
    "list logs --steady 20",
    "plan logs --steady 20",
    "list logs --max-idle 60",
  ]
  with_one_changeover(() => {
    write_closed(as_times(closed, from, 10))
    answers = [visits, visits.flat_map(visit => signed_off(visit, closed))].map(logged => {
      Log.visits.write(as_times(logged, from, 10).map(((start, end)) => "T1,{start},{end}"))
      commands.map(command => run_command(command))
    })

    expect answers[0] == answers[1]
    expect answers[0].all(ran => ran.exit_code == 0)
  })
}
