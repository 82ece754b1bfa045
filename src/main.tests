// The command line, the exit codes and how the logs are written. These tests run the real main on
// a simulated machine, as those in end_to_end/ do for each other subject.
import random
import server/scenarios { CommandResult, remove_file, run_command, start_command, write_file }
import ./end_to_end/days { Day, moment, to_keten, with_days }
import ./end_to_end/folders { Log, on_a_machine, with_one_changeover }
import ./helpers { one_changeover }
import ./spells { count_at, spells_of, steps }

test "the options change the rules" with scenarios {
  with_one_changeover(() => {
    expect run_command("list logs --steady 61").stdout.contains("the old style has no steady")
    expect run_command("list logs --max-gap 29").stdout.contains("too far apart")
    expect run_command("list logs --steady 0").exit_code == 2
  })

  // The loom stops for 10 minutes, half an hour after the approval.
  stopped = Day {
    ..to_keten,
    weaving: [("06:00", "08:00", 600), ("11:00", "11:30", 500), ("11:40", "12:10", 500)],
    read: :at_each_event,
  }

  with_days([stopped], () => {
    expect run_command("list logs --max-stop 9").stdout.contains("the new style has no steady")
    expect run_command("list logs --max-stop 10").stdout.contains("2026-03-02 11:00")
  })
}

test "a mistake in a log exits with 1, and a missing file with 2" with scenarios {
  with_one_changeover(() => {
    write_file("logs/visits.csv", "loom,start\n")
    expect run_command("list logs") == CommandResult {
      exit_code: 1,
      stderr: "changeovers: visits.csv, line 1: no column is called end\n",
    }

    expect run_command("list x") == CommandResult {
      exit_code: 2,
      stderr: "changeovers: \"x/styles.csv\": no such file or folder\n",
    }
  })
}

test "plan refuses readings that contradict each other, and list needs visits.csv" with scenarios {
  with_days([to_keten], () => {
    remove_file("logs/visits.csv")
    expect run_command("list logs") == CommandResult {
      exit_code: 2,
      stderr: "changeovers: \"logs/visits.csv\": no such file or folder\n",
    }

    Log.visits.write([])
    Log.counters.write(["T1,2026-03-02 07:00,36000", "T1,2026-03-02 07:00,36001"])
    expect run_command("plan logs") == CommandResult {
      exit_code: 1,
      stderr: "changeovers: counters.csv, line 3: line 2 says otherwise for this loom and time\n",
    }
  })
}

test "logs may be written as a Turkish spreadsheet writes them" with scenarios {
  // The newest reading comes first, and the counter is reset at 09:00.
  old_style = spells_of([(6 * 60, 8 * 60)], 60 * 600)
  new_style = spells_of([(10 * 60, 10 * 60 + 20), (11 * 60 + 10, 13 * 60)], 60 * 500)
  counters = steps(6 * 60, 13 * 60, 10).reversed().map(at => {
    count = count_at(60 * at, if at < 9 * 60 { old_style } else { new_style })
    "2.03.2026 {at / 60}:{(at % 60).zero_pad(2)};1;T1;{count}\n"
  })

  styles = """
    style;yarn;width;pattern;speed
    İnce;yün;190,5;dimi;600
    Kalın;YÜN;190.50;saten;500
    """
  approvals = """
    loom;time;style;result
    T1;02.03.2026 11:10;KALIN;ONAY
    t1;02.03.2026 10:30;Kalın;ret
    """
  visits = """
    loom;start;end
    T1;2.03.2026 8:20;2.03.2026 9:30
    T1;2.03.2026 9:00;2.03.2026 9:50
    T1;2.03.2026 10:40;2.03.2026 11:00
    """
  expected = """
    Measured: 1
    Loom  From  To     Change   Last good cloth   Steady again      Work  Waiting  Trial  Closed  Span
    T1    İnce  Kalın  pattern  2026-03-02 08:00  2026-03-02 11:10   110       60     20       0   190

    Left out: 0

    """
  on_a_machine(() => {
    write_file("logs/styles.csv", styles)
    write_file("logs/counters.csv", "time;vardiya;loom;picks\n" + counters.join(""))
    write_file("logs/changes.csv", "loom;time;from;to\nT1;02.03.2026 08:10;INCE;kalin")
    write_file("logs/approvals.csv", approvals)
    write_file("logs/visits.csv", visits)
    expect run_command("list logs") == CommandResult { stdout: expected }
  })
}

// Changes one byte of a log, or cuts the log off there.
test "a damaged log gives a report or a complaint" (file: u8, position: u16, new_byte: u8?)
    with scenarios {
  (name, text) = one_changeover[Int(file) % one_changeover.size]
  var damaged = copy text.bytes
  index = Int(position) % damaged.size
  if new_byte is some(byte) { damaged[index] = byte } else { damaged.truncate(index) }
  with_one_changeover(() => {
    write_file("logs/{name}", damaged)
    ran = run_command("list logs")
    expect ran.exit_code == if ran.stderr.is_empty() { 0 } else { 1 }
    expect ran.stdout.is_empty() != ran.stderr.is_empty()
  })
}

test "the largest counts and speeds give a report or a complaint, however close the readings" (
  seed: u32,
) with scenarios {
  var rng = random.new(seed)
  extremes = [1, 500, 1 << 56]
  start = moment("06:00")
  step = [1ms, 1s, 1m, 24h][rng.below(4)]
  rows = List.filled_by(rng.below(1000), at => {
    "T1,{"{start + step * at}".trim_suffix("Z")},{extremes[rng.below(3)]}"
  })

  styles = ["Poplin", "Dimi"].map(name => "{name},pamuk,190,{name},{extremes[rng.below(3)]}")
  with_one_changeover(() => {
    write_file("logs/counters.csv", "loom,time,picks\n{rows.join("\n")}")
    write_file("logs/styles.csv", "style,yarn,width,pattern,speed\n{styles.join("\n")}")
    ran = run_command("plan logs")
    expect ran.exit_code == if ran.stderr.contains("this minute are too large") { 1 } else { 0 }
  })
}

test "a reader that goes away ends the tool with 141" with scenarios {
  with_one_changeover(() => {
    process = start_command("list logs")
    process.close_output()
    expect process.wait_for_exit(1m) == 141
  })
}
