// Which stops end a run.
import server/scenarios { CommandResult, run_command }
import ./days { Day, with_days }

// B has two trials with a stop between them, and the crew comes back after the second.
fn two_trials(stop: Text, restart: Text) -> Day {
  Day {
    weaving: [
      ("06:00", "08:00", 600),
      ("10:00", stop, 600),
      (restart, "11:15", 600),
      ("15:00", "16:30", 600),
    ],
    visits: [("08:00", "10:00"), ("11:15", "15:00")],
  }
}

test "a stop is as long as the minutes that the readings show as lost" with scenarios {
  looms = [two_trials("10:33", "10:42"), two_trials("10:34", "10:40"), two_trials("10:33", "10:38")]
  up_to_5 = """
    Measured: 3
    Loom  From  To  Change   Last good cloth   Steady again      Work  Waiting  Trial  Closed  Span
    T1    A     B   pattern  2026-03-02 08:00  2026-03-02 15:00   345        9     66       0   420
    T2    A     B   pattern  2026-03-02 08:00  2026-03-02 15:00   345        6     69       0   420
    T3    A     B   pattern  2026-03-02 08:00  2026-03-02 10:00   120        0      0       0   120

    Left out: 0

    """
  up_to_8 = """
    Measured: 3
    Loom  From  To  Change   Last good cloth   Steady again      Work  Waiting  Trial  Closed  Span
    T1    A     B   pattern  2026-03-02 08:00  2026-03-02 15:00   345        9     66       0   420
    T2    A     B   pattern  2026-03-02 08:00  2026-03-02 10:00   120        0      0       0   120
    T3    A     B   pattern  2026-03-02 08:00  2026-03-02 10:00   120        0      0       0   120

    Left out: 0

    """
  with_days(looms, () => {
    expect run_command("list logs") == CommandResult { stdout: up_to_5 }
    expect run_command("list logs --max-stop 8") == CommandResult { stdout: up_to_8 }
  })
}

// The loom weaves at 82% of its speed, and B stops once.
fn one_stop(stop: Text, restart: Text) -> Day {
  Day { weaving: [("06:00", "08:00", 492), ("10:00", stop, 492), (restart, "13:00", 492)] }
}

test "a brief stop of a loom below its speed ends no run, unless the crew attends" with scenarios {
  looms = [
    one_stop("10:48", "10:52"),
    Day {
      weaving: [("00:00", "03:18", 492), ("03:22", "08:00", 492), ("10:00", "13:00", 492)],
      changes: [("02:00", "A", "B")],
    },
    Day { ..one_stop("10:43", "10:47"), read: :every(10) },
    one_stop("10:44", "10:50"),
    Day { ..one_stop("10:46", "10:50"), visits: [("08:00", "10:00"), ("10:46", "10:50")] },
  ]
  expected = """
    Measured: 5
    Loom  From  To  Change   Last good cloth   Steady again      Work  Waiting  Trial  Closed  Span
    T2    A     B   pattern  2026-03-02 08:00  2026-03-02 10:00   120        0      0       0   120
    T1    A     B   pattern  2026-03-02 08:00  2026-03-02 10:00   120        0      0       0   120
    T3    A     B   pattern  2026-03-02 08:00  2026-03-02 10:00   120        0      0       0   120
    T4    A     B   pattern  2026-03-02 08:00  2026-03-02 10:50   120       15     35       0   170
    T5    A     B   pattern  2026-03-02 08:00  2026-03-02 10:50   124        9     37       0   170

    Left out: 0

    """
  with_days(looms, () => {
    expect run_command("list logs") == CommandResult { stdout: expected }
  })
}

test "stops in neighboring pairs add up, and half-hourly readings make a call an adjustment"
    with scenarios {
  day = Day { weaving: [("06:00", "08:00", 600), ("10:00", "10:30", 600)] }
  called_at = Day {
    weaving: [("06:00", "08:00", 492), ("10:00", "13:00", 492)],
    visits: [("08:00", "10:00"), ("10:50", "10:51")],
  }

  looms = [
    day.also_weaving([("10:33", "10:35", 600), ("10:38", "13:00", 600)]),
    day.also_weaving([("10:33", "10:40", 600), ("10:43", "13:00", 600)]),
    Day { ..called_at, read: :every(30) },
    Day { ..called_at, read: :every(15) },
  ]
  expected = """
    Measured: 4
    Loom  From  To  Change   Last good cloth   Steady again      Work  Waiting  Trial  Closed  Span
    T1    A     B   pattern  2026-03-02 08:00  2026-03-02 10:40   120        6     34       0   160
    T2    A     B   pattern  2026-03-02 08:00  2026-03-02 10:00   120        0      0       0   120
    T3    A     B   pattern  2026-03-02 08:00  2026-03-02 11:00   120       10     50       0   180
    T4    A     B   pattern  2026-03-02 08:00  2026-03-02 10:00   120        0      0       0   120

    Left out: 0

    """
  with_days(looms, () => {
    expect run_command("list logs") == CommandResult { stdout: expected }
  })
}
