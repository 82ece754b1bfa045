// These tests run the real main on a simulated machine.
import server/scenarios { CommandResult, run_command, start_command, write_file }
import ./helpers { one_changeover }

fn with_logs(scene: fn()) {
  scenarios.run(main, autostart: false, () => {
    for (name, text) in one_changeover { write_file("logs/{name}", text) }
    scene()
  })
}

test "list shows where a changeover's minutes went" with scenarios {
  expected = """
    Measured: 1
    Loom  From    To    Change   Last good cloth   Steady again      Work  Waiting  Trial  Closed  Span
    T1    Poplin  Dimi  pattern  2026-03-02 07:00  2026-03-02 12:15   110      120     25      60   315

    Left out: 0

    """
  with_logs(() => {
    expect run_command("list logs") == CommandResult { stdout: expected }
  })
}

test "plan leaves out closed minutes, and invents nothing from one changeover" with scenarios {
  expected = """
    Measured 1 of 1 style change.
    315 minutes in all: 110 work, 120 waiting, 25 trial and 60 closed.

    Minutes that each change adds
    Change          Seen  Work  Waiting  Trial  Total  ±
    base + pattern     1   110      120     25    255  -
    Every changeover takes the base. ± is the total's standard error.
    base + pattern: these logs can't separate them, so they share one cost.
    yarn: no change of it was measured, so its cost is unknown.
    width: no change of it was measured, so its cost is unknown.

    Minutes to allow while the mill is open
    Change                  Basis     Seen  Work  Waiting  Trial  Allow  Median  8 in 10
    style only              unknown      0     -        -      -      -       -        -
    yarn                    unknown      0     -        -      -      -       -        -
    width                   unknown      0     -        -      -      -       -        -
    pattern                 added up     1   110      120     25    255     255      255
    yarn + width            unknown      0     -        -      -      -       -        -
    yarn + pattern          unknown      0     -        -      -      -       -        -
    width + pattern         unknown      0     -        -      -      -       -        -
    yarn + width + pattern  unknown      0     -        -      -      -       -        -
    A kind seen 5 times gets its own average. Rarer ones are added up where possible.
    Half of those seen were done within the median, and 8 in 10 within the last column.

    """
  with_logs(() => {
    expect run_command("plan logs") == CommandResult { stdout: expected }
  })
}

test "plan says what the logs lack" with scenarios {
  with_logs(() => {
    write_file("logs/visits.csv", "loom,start,end")
    expect run_command("plan logs").stdout.contains("1 had no work at all.")
    write_file("logs/approvals.csv", "loom,time,style,result")
    expect run_command("plan logs").stdout
      == "Measured 0 of 1 style change.\nLeft out 1: the new style was never approved.\n"
    write_file("logs/changes.csv", "loom,time,from,to")
    expect run_command("plan logs") == CommandResult { stdout: "Measured 0 of 0 style changes.\n" }
  })
}

test "the options change the rules" with scenarios {
  with_logs(() => {
    expect run_command("list logs --steady 61").stdout.contains("the old style has no steady")
    expect run_command("list logs --max-gap 29").stdout.contains("too far apart")
    expect run_command("list logs --steady 0").exit_code == 2
  })
}

test "a mistake in a log exits with 1, and a missing file with 2" with scenarios {
  with_logs(() => {
    write_file("logs/visits.csv", "loom,start\n")
    expect run_command("list logs") == CommandResult {
      exit_code: 1,
      stderr: "changeovers: visits.csv, line 1: no column is called end\n",
    }

    expect run_command("list x") == CommandResult {
      exit_code: 2,
      stderr: "changeovers: \"x/styles.csv\": no such file or folder\n",
    }
  })
}

// Changes one byte of a log, or cuts the log off there.
test "a damaged log gives a report or a complaint" (file: u8, position: u16, new_byte: u8?)
    with scenarios {
  (name, text) = one_changeover[Int(file) % one_changeover.size]
  var damaged = copy text.bytes
  index = Int(position) % damaged.size
  if new_byte is some(byte) { damaged[index] = byte } else { damaged.truncate(index) }
  with_logs(() => {
    write_file("logs/{name}", damaged)
    ran = run_command("list logs")
    expect ran.exit_code == if ran.stderr.is_empty() { 0 } else { 1 }
    expect ran.stdout.is_empty() != ran.stderr.is_empty()
  })
}

test "a reader that goes away ends the tool with 141" with scenarios {
  with_logs(() => {
    process = start_command("list logs")
    process.close_output()
    expect process.wait_for_exit(1m) == 141
  })
}
