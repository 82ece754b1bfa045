// How the changes that were left out are reported.
import server/scenarios { CommandResult, run_command }
import ./days { Day, to_keten, with_days }

test "plan counts earlier work and then repeats, after the other reasons" with scenarios {
  repaired = Day { ..to_keten.logged_at(["08:10", "08:11"]), visits: [("05:00", "06:00")] }
  jumped = to_keten.also_weaving([("11:00", "11:10", 81_300)])
  expected = """
    Measured 0 of 3 style changes.
    Left out 1: the counter rose faster than the loom can weave.
    Left out 1: most of the work came before the last good cloth.
    Left out 1: it repeats the change logged before it.

    """
  with_days([repaired, jumped], () => {
    expect run_command("plan logs") == CommandResult { stdout: expected }
  })
}

test "plan counts idle changeovers even after repeats" with scenarios {
  expected = """
    Measured 0 of 2 style changes.
    Left out 1: it repeats the change logged before it.
    Left out 1: the loom stood idle too long (see --max-idle).

    """
  with_days([to_keten.logged_at(["08:10", "08:11"])], () => {
    expect run_command("--max-idle 39 plan logs") == CommandResult { stdout: expected }
  })
}
