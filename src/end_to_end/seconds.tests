// Readings that aren't on whole minutes.
import server/scenarios { CommandResult, run_command }
import ./days { Day, moment, with_days }

// From 11:25 to 13:54, the loom is read this many seconds into each minute, or two seconds earlier.
fn read_around(second: Int) -> Day {
  var moments = List.filled_by(451, i => moment("06:30") + 1m * i)
  for i in 295..445 {
    moments[i] += 1s * if i % 3 == 0 { second } else { second - 2 }
  }

  Day {
    weaving: [("06:30", "08:00", 570), ("10:00", "10:20", 570), ("11:20", "14:00", 570)],
    read: :at(moments),
    changes: [("08:10", "Poplin", "Gabardin")],
    approvals: [("11:20", "Gabardin")],
    visits: [("08:00", "10:00"), ("11:20", "12:20")],
  }
}

test "readings whose seconds wander don't break a run that the crew watches" with scenarios {
  expected = """
    Measured: 2
    Loom  From    To        Change   Last good cloth   Steady again      Work  Waiting  Trial  Closed  Span
    T1    Poplin  Gabardin  pattern  2026-03-02 08:00  2026-03-02 11:20   120       60     20       0   200
    T2    Poplin  Gabardin  pattern  2026-03-02 08:00  2026-03-02 11:20   120       60     20       0   200

    Left out: 0

    """
  with_days([read_around(0), read_around(30)], () => {
    expect run_command("list logs") == CommandResult { stdout: expected }
  })
}
