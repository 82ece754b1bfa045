// How the changes that were left out are reported.
import server/scenarios { CommandResult, run_command }
import ./days { Day, to_keten, with_days }

test "plan counts earlier work and then repeats, after the other reasons" with scenarios {
  repaired = Day { ..to_keten.logged_at(["08:10", "08:11"]), visits: [("05:00", "06:00")] }
  jumped = to_keten.also_weaving([("11:00", "11:10", 81_300)])
  expected = """
    Measured 0 of 3 style changes.
    Left out 1: the counter rose faster than the loom can weave.
    Left out 1: most of the work came before the last good cloth.
    Left out 1: it repeats the change logged before it.

    """
  with_days([repaired, jumped], () => {
    expect run_command("plan logs") == CommandResult { stdout: expected }
  })
}

test "plan counts idle changeovers even after repeats" with scenarios {
  expected = """
    Measured 0 of 2 style changes.
    Left out 1: it repeats the change logged before it.
    Left out 1: the loom stood idle too long (see --max-idle).

    """
  with_days([to_keten.logged_at(["08:10", "08:11"])], () => {
    expect run_command("--max-idle 39 plan logs") == CommandResult { stdout: expected }
  })
}

test "list says why each change was left out" with scenarios {
  day = Day { weaving: [("06:00", "08:00", 600), ("10:00", "13:00", 600)], read: :every(30) }
  looms = [
    Day { ..day, changes: [("08:00", "A", "A")], approvals: [("10:00", "A")] },
    Day { ..day, read: :at([]) },
    Day { ..day.also_weaving([("03:00", "06:00", 600)]), rejections: [("05:00", "A")] },
    Day {
      ..day.also_weaving([("08:00", "10:00", 600)]).logged_at(["09:30"]),
      approvals: [("08:00", "B")],
      visits: [("07:30", "08:00")],
    },
  ]
  expected = """
    Measured: 0

    Left out: 4
    Loom  From  To  Logged            Why
    T1    A     A   2026-03-02 08:00  the style stayed the same
    T2    A     B   2026-03-02 08:00  the loom has no counter readings
    T3    A     B   2026-03-02 08:00  the old style ran on after quality rejected it
    T4    A     B   2026-03-02 09:30  quality saw the new style before the old one stopped

    """
  with_days(looms, () => {
    expect run_command("list logs") == CommandResult { stdout: expected }
  })
}
