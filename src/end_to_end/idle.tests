// What --max-idle leaves out.
import server/scenarios { CommandResult, run_command }
import ./days { Day, with_days, write_closed }

test "a closed day neither adds to an idle stretch nor ends it" with scenarios {
  waited = Day {
    weaving: [("06:00", "08:00", 600), ("2026-03-03 12:00", "2026-03-03 14:00", 600)],
    read: :every(30),
    unread: ("09:00", "2026-03-03 09:00"),
    approvals: [("2026-03-03 12:00", "B")],
    visits: [("2026-03-03 10:00", "2026-03-03 12:00")],
  }

  expected = """
    Measured: 1
    Loom  From  To  Change   Last good cloth   Steady again      Work  Waiting  Trial  Closed  Span
    T1    A     B   pattern  2026-03-02 08:00  2026-03-03 12:00   120      120      0    1440  1680

    Left out: 1
    Loom  From  To  Logged            Why
    T2    A     B   2026-03-02 08:00  the loom stood idle too long (see --max-idle)

    """
  with_days([waited, Day { ..waited, visits: [("2026-03-03 10:01", "2026-03-03 12:00")] }], () => {
    write_closed([("09:00", "2026-03-03 09:00")])
    expect run_command("list logs --max-idle 120") == CommandResult { stdout: expected }
  })
}
