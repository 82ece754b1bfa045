// Changes that are logged late, or more than once.
import server/scenarios { CommandResult, run_command }
import ./days { Day, with_days }

test "the next style's cloth doesn't end a changeover, though its change is logged late"
    with scenarios {
  sample = Day {
    weaving: [("06:00", "08:00", 600), ("10:00", "10:40", 400), ("12:40", "15:00", 560)],
    changes: [("08:00", "A", "C"), ("13:45", "C", "D")],
    approvals: [("10:00", "C"), ("12:40", "D")],
    visits: [("08:00", "10:00"), ("10:40", "12:40")],
  }

  short_order = Day {
    ..sample,
    weaving: [("06:00", "08:00", 600), ("10:00", "11:40", 400), ("12:40", "15:00", 560)],
    visits: [("08:00", "10:00"), ("11:40", "12:40")],
  }

  expected = """
    Measured: 2
    Loom  From  To  Change           Last good cloth   Steady again      Work  Waiting  Trial  Closed  Span
    T2    A     C   yarn             2026-03-02 08:00  2026-03-02 10:00   120        0      0       0   120
    T2    C     D   width + pattern  2026-03-02 11:40  2026-03-02 12:40    60        0      0       0    60

    Left out: 2
    Loom  From  To  Logged            Why
    T1    A     C   2026-03-02 08:00  the new style has no steady run while approved
    T1    C     D   2026-03-02 13:45  the old style has no steady approved run before it

    """
  with_days([sample, short_order], () => {
    expect run_command("list logs") == CommandResult { stdout: expected }
  })
}
