// The look back for work that came before the last good cloth.
import server/scenarios { CommandResult, run_command }
import ./days { Day, with_days, write_closed }

test "a change that's logged after a long trial is left out" with scenarios {
  on_time = Day {
    weaving: [("06:00", "08:00", 600), ("09:40", "10:50", 600), ("11:20", "13:00", 600)],
    read: :every(10),
    changes: [("08:10", "Poplin", "Gabardin")],
    approvals: [("11:20", "Gabardin")],
    visits: [("08:00", "09:40")],
  }

  expected = """
    Measured: 1
    Loom  From    To        Change   Last good cloth   Steady again      Work  Waiting  Trial  Closed  Span
    T2    Poplin  Gabardin  pattern  2026-03-02 08:00  2026-03-02 11:20   100       30     70       0   200

    Left out: 1
    Loom  From    To        Logged            Why
    T1    Poplin  Gabardin  2026-03-02 11:00  most of the work came before the last good cloth

    """
  with_days([on_time.logged_at(["11:00"]), on_time], () => {
    expect run_command("list logs") == CommandResult { stdout: expected }
  })
}

test "earlier work has to be more, since the last approval, and at a standing loom" with scenarios {
  tie = Day {
    weaving: [
      ("04:00", "06:00", 600),
      ("06:40", "08:00", 600),
      ("08:40", "08:50", 600),
      ("09:00", "10:30", 600),
    ],
    read: :every(10),
    changes: [("08:10", "Poplin", "Gabardin")],
    approvals: [("09:00", "Gabardin")],
    visits: [("06:00", "06:40"), ("08:00", "08:40")],
  }

  more = Day { ..tie, visits: [("06:00", "06:40"), ("08:00", "08:39")] }
  approved = Day { ..more, approvals: [("07:00", "Poplin"), ("09:00", "Gabardin")] }
  running = Day {
    ..tie,
    weaving: [("04:00", "08:00", 600), ("08:40", "08:50", 600), ("09:00", "10:30", 600)],
    visits: [("06:00", "08:39")],
  }

  expected = """
    Measured: 3
    Loom  From    To        Change   Last good cloth   Steady again      Work  Waiting  Trial  Closed  Span
    T1    Poplin  Gabardin  pattern  2026-03-02 08:00  2026-03-02 09:00    40       10     10       0    60
    T3    Poplin  Gabardin  pattern  2026-03-02 08:00  2026-03-02 09:00    39       11     10       0    60
    T4    Poplin  Gabardin  pattern  2026-03-02 08:00  2026-03-02 09:00    39       11     10       0    60

    Left out: 1
    Loom  From    To        Logged            Why
    T2    Poplin  Gabardin  2026-03-02 08:10  most of the work came before the last good cloth

    """
  with_days([tie, more, approved, running], () => {
    expect run_command("list logs") == CommandResult { stdout: expected }
  })
}

test "earlier work is counted for 240 open minutes" with scenarios {
  tie = Day {
    weaving: [
      ("06:00", "08:00", 600),
      ("09:40", "12:00", 600),
      ("13:00", "14:00", 600),
      ("14:40", "14:50", 600),
      ("15:00", "16:30", 600),
    ],
    read: :every(10),
    changes: [("14:10", "Poplin", "Gabardin")],
    approvals: [("15:00", "Gabardin")],
    visits: [("08:00", "09:40"), ("14:00", "14:40")],
  }

  more = Day { ..tie, visits: [("08:00", "09:40"), ("14:00", "14:39")] }
  expected = """
    Measured: 1
    Loom  From    To        Change   Last good cloth   Steady again      Work  Waiting  Trial  Closed  Span
    T1    Poplin  Gabardin  pattern  2026-03-02 14:00  2026-03-02 15:00    40       10     10       0    60

    Left out: 1
    Loom  From    To        Logged            Why
    T2    Poplin  Gabardin  2026-03-02 14:10  most of the work came before the last good cloth

    """
  with_days([tie, more], () => {
    write_closed([("12:00", "13:00")])
    expect run_command("list logs") == CommandResult { stdout: expected }
  })
}
