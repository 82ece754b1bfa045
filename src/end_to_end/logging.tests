// Changes that are logged late, or more than once.
import server/scenarios { CommandResult, run_command }
import ./days { Day, to_keten, with_days, write_closed }

test "the next style's cloth doesn't end a changeover, though its change is logged late"
    with scenarios {
  sample = Day {
    weaving: [("06:00", "08:00", 600), ("10:00", "10:40", 400), ("12:40", "15:00", 560)],
    changes: [("08:00", "A", "C"), ("13:45", "C", "D")],
    approvals: [("10:00", "C"), ("12:40", "D")],
    visits: [("08:00", "10:00"), ("10:40", "12:40")],
  }

  short_order = Day {
    ..sample,
    weaving: [("06:00", "08:00", 600), ("10:00", "11:40", 400), ("12:40", "15:00", 560)],
    visits: [("08:00", "10:00"), ("11:40", "12:40")],
  }

  expected = """
    Measured: 2
    Loom  From  To  Change           Last good cloth   Steady again      Work  Waiting  Trial  Closed  Span
    T2    A     C   yarn             2026-03-02 08:00  2026-03-02 10:00   120        0      0       0   120
    T2    C     D   width + pattern  2026-03-02 11:40  2026-03-02 12:40    60        0      0       0    60

    Left out: 2
    Loom  From  To  Logged            Why
    T1    A     C   2026-03-02 08:00  the new style has no steady run while approved
    T1    C     D   2026-03-02 13:45  the old style has no steady approved run before it

    """
  with_days([sample, short_order], () => {
    expect run_command("list logs") == CommandResult { stdout: expected }
  })
}

test "a change that's logged again is measured once" with scenarios {
  expected = """
    Measured: 2
    Loom  From    To     Change                  Last good cloth   Steady again      Work  Waiting  Trial  Closed  Span
    T1    Poplin  Keten  yarn + width + pattern  2026-03-02 08:00  2026-03-02 11:00   120       40     20       0   180
    T2    Poplin  Keten  yarn + width + pattern  2026-03-02 08:00  2026-03-02 11:00   120       40     20       0   180

    Left out: 3
    Loom  From    To     Logged            Why
    T1    Poplin  Keten  2026-03-02 08:11  it repeats the change logged before it
    T2    Poplin  Keten  2026-03-02 09:00  it repeats the change logged before it
    T2    Poplin  Keten  2026-03-02 10:40  it repeats the change logged before it

    """
  looms = [to_keten.logged_at(["08:10", "08:11"]), to_keten.logged_at(["08:20", "09:00", "10:40"])]
  with_days(looms, () => {
    expect run_command("list logs") == CommandResult { stdout: expected }
  })
}

test "plan counts a repeat, and allows nothing for it" with scenarios {
  expected = """
    Measured 1 of 2 style changes.
    Left out 1: it repeats the change logged before it.
    180 minutes in all: 120 work, 40 waiting, 20 trial and 0 closed.

    Minutes that each change adds
    Change                         Seen  Work  Waiting  Trial  Total  ±
    base + yarn + width + pattern     1   120       40     20    180  -
    Every changeover takes the base. ± is the total's standard error.
    base + yarn + width + pattern: these logs can't separate them, so they share one cost.

    Minutes to allow while the mill is open
    Change                  Basis     Seen  Work  Waiting  Trial  Allow  Median  8 in 10
    style only              unknown      0     -        -      -      -       -        -
    yarn                    unknown      0     -        -      -      -       -        -
    width                   unknown      0     -        -      -      -       -        -
    pattern                 unknown      0     -        -      -      -       -        -
    yarn + width            unknown      0     -        -      -      -       -        -
    yarn + pattern          unknown      0     -        -      -      -       -        -
    width + pattern         unknown      0     -        -      -      -       -        -
    yarn + width + pattern  added up     1   120       40     20    180     180      180
    A kind seen 5 times gets its own average. Rarer ones are added up where possible.
    Half of those seen were done within the median, and 8 in 10 within the last column.

    """
  with_days([to_keten.logged_at(["08:10", "08:11"])], () => {
    expect run_command("plan logs") == CommandResult { stdout: expected }
  })
}

test "a repeat is within 480 open minutes of the change, and not of another repeat" with scenarios {
  day = to_keten.also_weaving([("12:30", "13:00", 500), ("14:00", "17:30", 500)])
  looms = [day.logged_at(["08:10", "17:10"]), day.logged_at(["08:10", "09:00", "17:11"])]
  expected = """
    Measured: 2
    Loom  From    To     Change                  Last good cloth   Steady again      Work  Waiting  Trial  Closed  Span
    T1    Poplin  Keten  yarn + width + pattern  2026-03-02 08:00  2026-03-02 11:00   120       40     20       0   180
    T2    Poplin  Keten  yarn + width + pattern  2026-03-02 08:00  2026-03-02 11:00   120       40     20       0   180

    Left out: 3
    Loom  From    To     Logged            Why
    T2    Poplin  Keten  2026-03-02 09:00  it repeats the change logged before it
    T1    Poplin  Keten  2026-03-02 17:10  it repeats the change logged before it
    T2    Poplin  Keten  2026-03-02 17:11  the old style has no steady approved run before it

    """
  with_days(looms, () => {
    write_closed([("13:00", "14:00")])
    expect run_command("list logs") == CommandResult { stdout: expected }
  })
}
