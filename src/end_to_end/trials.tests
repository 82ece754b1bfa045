// What counts as a trial, and when it becomes a steady run.
import server/scenarios { CommandResult, run_command }
import ./days { Day, to_keten, with_days }

test "inching isn't trial, but half a minute's picks between two readings are" with scenarios {
  day = Day { ..to_keten, read: :every(5) }
  inched = day.also_weaving([("08:00", "10:00", 2.4)])
  half_a_minute = day.also_weaving([("08:25", "08:26", 249), ("08:55", "08:56", 250)])
  ran_on = day.also_weaving([("10:20", "10:21", 749)])
  expected = """
    Measured: 3
    Loom  From    To     Change                  Last good cloth   Steady again      Work  Waiting  Trial  Closed  Span
    T1    Poplin  Keten  yarn + width + pattern  2026-03-02 08:00  2026-03-02 11:00   120       40     20       0   180
    T2    Poplin  Keten  yarn + width + pattern  2026-03-02 08:00  2026-03-02 11:00   119       40     21       0   180
    T3    Poplin  Keten  yarn + width + pattern  2026-03-02 08:00  2026-03-02 11:00   120       39     21       0   180

    Left out: 0

    """
  with_days([inched, half_a_minute, ran_on], () => {
    expect run_command("list logs") == CommandResult { stdout: expected }
  })
}
