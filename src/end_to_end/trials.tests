// What counts as a trial, and when it becomes a steady run.
import server/scenarios { CommandResult, run_command }
import ./days { Day, to_keten, with_days }

test "inching isn't trial, but half a minute's picks between two readings are" with scenarios {
  day = Day { ..to_keten, read: :every(5) }
  inched = day.also_weaving([("08:00", "10:00", 2.4)])
  half_a_minute = day.also_weaving([("08:25", "08:26", 249), ("08:55", "08:56", 250)])
  ran_on = day.also_weaving([("10:20", "10:21", 749)])
  expected = """
    Measured: 3
    Loom  From    To     Change                  Last good cloth   Steady again      Work  Waiting  Trial  Closed  Span
    T1    Poplin  Keten  yarn + width + pattern  2026-03-02 08:00  2026-03-02 11:00   120       40     20       0   180
    T2    Poplin  Keten  yarn + width + pattern  2026-03-02 08:00  2026-03-02 11:00   119       40     21       0   180
    T3    Poplin  Keten  yarn + width + pattern  2026-03-02 08:00  2026-03-02 11:00   120       39     21       0   180

    Left out: 0

    """
  with_days([inched, half_a_minute, ran_on], () => {
    expect run_command("list logs") == CommandResult { stdout: expected }
  })
}

test "a run of --steady minutes ends a changeover, and a shorter one is a trial" with scenarios {
  looms = ["11:20", "11:30"].map(stop => Day {
    weaving: [("06:00", "08:00", 600), ("10:00", stop, 600), ("12:00", "14:00", 600)],
    read: :every(10),
    visits: [("08:00", "10:00"), ("11:30", "12:00")],
  })

  expected = """
    Measured: 2
    Loom  From  To  Change   Last good cloth   Steady again      Work  Waiting  Trial  Closed  Span
    T1    A     B   pattern  2026-03-02 08:00  2026-03-02 12:00   150       10     80       0   240
    T2    A     B   pattern  2026-03-02 08:00  2026-03-02 10:00   120        0      0       0   120

    Left out: 0

    """
  with_days(looms, () => {
    expect run_command("list logs --steady 90") == CommandResult { stdout: expected }
  })
}

test "the cloth after a repair in an order's last hour is a trial, unless it's approved"
    with scenarios {
  repaired = Day {
    weaving: [("05:00", "07:00", 600), ("07:05", "08:00", 600), ("10:00", "12:00", 600)],
    visits: [("07:00", "07:05"), ("08:00", "10:00")],
  }

  approved = Day { ..repaired, approvals: [("07:30", "A"), ("10:00", "B")] }
  expected = """
    Measured: 2
    Loom  From  To  Change   Last good cloth   Steady again      Work  Waiting  Trial  Closed  Span
    T1    A     B   pattern  2026-03-02 07:00  2026-03-02 10:00   125        0     55       0   180
    T2    A     B   pattern  2026-03-02 08:00  2026-03-02 10:00   120        0      0       0   120

    Left out: 0

    """
  with_days([repaired, approved], () => {
    expect run_command("list logs") == CommandResult { stdout: expected }
  })
}
