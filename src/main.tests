// These tests run the real main on a simulated machine.
import server/scenarios { CommandResult, run_command, start_command, write_file }
import ./helpers { one_changeover }

fn with_logs(scene: fn()) {
  scenarios.run(main, autostart: false, () => {
    for (name, text) in one_changeover { write_file("logs/{name}", text) }
    scene()
  })
}

test "list shows where a changeover's minutes went" with scenarios {
  expected = """
    Measured: 1
    Loom  From    To    Change   Last good cloth   Steady again      Work  Waiting  Trial  Closed  Span
    T1    Poplin  Dimi  pattern  2026-03-02 07:00  2026-03-02 12:15   110      120     25      60   315

    Left out: 0

    """
  with_logs(() => {
    expect run_command("list logs") == CommandResult { stdout: expected }
  })
}

test "the options change the rules" with scenarios {
  with_logs(() => {
    expect run_command("list logs --steady 61").stdout.contains("the old style has no steady")
    expect run_command("list logs --max-gap 29").stdout.contains("too far apart")
    expect run_command("list logs --steady 0").exit_code == 2
  })
}

test "a mistake in a log exits with 1, and a missing file with 2" with scenarios {
  with_logs(() => {
    write_file("logs/visits.csv", "loom,start\n")
    expect run_command("list logs") == CommandResult {
      exit_code: 1,
      stderr: "changeovers: visits.csv, line 1: no column is called end\n",
    }

    expect run_command("list x") == CommandResult {
      exit_code: 2,
      stderr: "changeovers: \"x/styles.csv\": no such file or folder\n",
    }
  })
}

// Changes one byte of a log, or cuts the log off there.
test "a damaged log gives a report or a complaint" (file: u8, position: u16, new_byte: u8?)
    with scenarios {
  (name, text) = one_changeover[Int(file) % one_changeover.size]
  var damaged = copy text.bytes
  index = Int(position) % damaged.size
  if new_byte is some(byte) { damaged[index] = byte } else { damaged.truncate(index) }
  with_logs(() => {
    write_file("logs/{name}", damaged)
    ran = run_command("list logs")
    expect ran.exit_code == if ran.stderr.is_empty() { 0 } else { 1 }
    expect ran.stdout.is_empty() != ran.stderr.is_empty()
  })
}

test "a reader that goes away ends the tool with 141" with scenarios {
  with_logs(() => {
    process = start_command("list logs")
    process.close_output()
    expect process.wait_for_exit(1m) == 141
  })
}
