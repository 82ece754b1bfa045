// Gaps and jumps in the counter's readings.
import server/scenarios { CommandResult, run_command }
import ./days { Day, with_days }

test "a gap in the readings that swallows the setup leaves the change out" with scenarios {
  swallowed = Day {
    weaving: [("04:00", "08:00", 600), ("09:00", "09:30", 600), ("11:00", "13:00", 600)],
    unread: ("07:00", "09:10"),
    approvals: [("11:00", "B")],
    visits: [("08:00", "09:00"), ("09:30", "11:00")],
  }

  long_trial = Day {
    weaving: [("04:00", "08:00", 600), ("10:00", "13:00", 600), ("13:20", "15:00", 600)],
    unread: ("07:00", "12:00"),
    approvals: [("13:20", "B")],
    visits: [("08:00", "10:00"), ("13:00", "13:20")],
  }

  logged_late = Day { ..swallowed, changes: [("10:00", "A", "B")] }
  no_crew = Day { ..swallowed, unread: ("05:00", "07:00") }
  expected = """
    Measured: 1
    Loom  From  To  Change   Last good cloth   Steady again      Work  Waiting  Trial  Closed  Span
    T4    A     B   pattern  2026-03-02 08:00  2026-03-02 11:00   150        0     30       0   180

    Left out: 3
    Loom  From  To  Logged            Why
    T1    A     B   2026-03-02 08:00  the counter readings are too far apart (see --max-gap)
    T2    A     B   2026-03-02 08:00  the counter readings are too far apart (see --max-gap)
    T3    A     B   2026-03-02 10:00  the counter readings are too far apart (see --max-gap)

    """
  with_days([swallowed, long_trial, logged_late, no_crew], () => {
    expect run_command("list logs") == CommandResult { stdout: expected }
  })
}

test "a repair in a gap only leaves a change out if the look back reaches the gap" with scenarios {
  long_before = Day {
    weaving: [("00:00", "02:00", 600), ("02:20", "08:00", 600), ("10:00", "13:00", 600)],
    read: :every(15),
    unread: ("01:30", "03:30"),
    visits: [("02:00", "02:20"), ("08:00", "10:00")],
  }

  recent = Day {
    weaving: [("00:00", "05:00", 600), ("05:20", "08:00", 600), ("10:00", "13:00", 600)],
    read: :every(15),
    unread: ("04:30", "06:30"),
    visits: [("05:00", "05:20"), ("08:00", "10:00")],
  }

  approved_since = Day { ..recent, approvals: [("07:00", "A"), ("10:00", "B")] }
  expected = """
    Measured: 2
    Loom  From  To  Change   Last good cloth   Steady again      Work  Waiting  Trial  Closed  Span
    T1    A     B   pattern  2026-03-02 08:00  2026-03-02 10:00   120        0      0       0   120
    T2    A     B   pattern  2026-03-02 08:00  2026-03-02 10:00   120        0      0       0   120

    Left out: 1
    Loom  From  To  Logged            Why
    T3    A     B   2026-03-02 08:00  the counter readings are too far apart (see --max-gap)

    """
  with_days([long_before, approved_since, recent], () => {
    expect run_command("list logs") == CommandResult { stdout: expected }
  })
}

test "a counter fault goes by the new style's own speed, from its approval until it's steady"
    with scenarios {
  looms = [("10:45", "11:00"), ("11:45", "12:00")].map(((start, end)) => Day {
    weaving: [("06:00", "08:00", 700), (start, end, 800), ("10:00", "13:00", 400)],
    read: :every(15),
    changes: [("08:00", "D", "C")],
    approvals: [("10:00", "C")],
  })

  expected = """
    Measured: 1
    Loom  From  To  Change           Last good cloth   Steady again      Work  Waiting  Trial  Closed  Span
    T2    D     C   width + pattern  2026-03-02 08:00  2026-03-02 10:00   120        0      0       0   120

    Left out: 1
    Loom  From  To  Logged            Why
    T1    D     C   2026-03-02 08:00  the counter rose faster than the loom can weave

    """
  with_days(looms, () => {
    expect run_command("list logs") == CommandResult { stdout: expected }
  })
}
