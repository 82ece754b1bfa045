// The command line, the exit codes and damaged logs. These tests run the real main on a simulated
// machine, as those in end_to_end/ do for each other subject.
import random
import server/scenarios { CommandResult, run_command, start_command, write_file }
import ./end_to_end/days { Day, moment, to_keten, with_days }
import ./end_to_end/folders { with_one_changeover }
import ./helpers { one_changeover }

test "the options change the rules" with scenarios {
  with_one_changeover(() => {
    expect run_command("list logs --steady 61").stdout.contains("the old style has no steady")
    expect run_command("list logs --max-gap 29").stdout.contains("too far apart")
    expect run_command("list logs --steady 0").exit_code == 2
  })

  // The loom stops for 10 minutes, half an hour after the approval.
  stopped = Day {
    ..to_keten,
    weaving: [("06:00", "08:00", 600), ("11:00", "11:30", 500), ("11:40", "12:10", 500)],
    read: :at_each_event,
  }

  with_days([stopped], () => {
    expect run_command("list logs --max-stop 9").stdout.contains("the new style has no steady")
    expect run_command("list logs --max-stop 10").stdout.contains("2026-03-02 11:00")
  })
}

test "a mistake in a log exits with 1, and a missing file with 2" with scenarios {
  with_one_changeover(() => {
    write_file("logs/visits.csv", "loom,start\n")
    expect run_command("list logs") == CommandResult {
      exit_code: 1,
      stderr: "changeovers: visits.csv, line 1: no column is called end\n",
    }

    expect run_command("list x") == CommandResult {
      exit_code: 2,
      stderr: "changeovers: \"x/styles.csv\": no such file or folder\n",
    }
  })
}

// Changes one byte of a log, or cuts the log off there.
test "a damaged log gives a report or a complaint" (file: u8, position: u16, new_byte: u8?)
    with scenarios {
  (name, text) = one_changeover[Int(file) % one_changeover.size]
  var damaged = copy text.bytes
  index = Int(position) % damaged.size
  if new_byte is some(byte) { damaged[index] = byte } else { damaged.truncate(index) }
  with_one_changeover(() => {
    write_file("logs/{name}", damaged)
    ran = run_command("list logs")
    expect ran.exit_code == if ran.stderr.is_empty() { 0 } else { 1 }
    expect ran.stdout.is_empty() != ran.stderr.is_empty()
  })
}

test "the largest counts and speeds give a report or a complaint, however close the readings" (
  seed: u32,
) with scenarios {
  var rng = random.new(seed)
  extremes = [1, 500, 1 << 56]
  start = moment("06:00")
  step = [1ms, 1s, 1m, 24h][rng.below(4)]
  rows = List.filled_by(rng.below(1000), at => {
    "T1,{"{start + step * at}".trim_suffix("Z")},{extremes[rng.below(3)]}"
  })

  styles = ["Poplin", "Dimi"].map(name => "{name},pamuk,190,{name},{extremes[rng.below(3)]}")
  with_one_changeover(() => {
    write_file("logs/counters.csv", "loom,time,picks\n{rows.join("\n")}")
    write_file("logs/styles.csv", "style,yarn,width,pattern,speed\n{styles.join("\n")}")
    ran = run_command("plan logs")
    expect ran.exit_code == if ran.stderr.contains("this minute are too large") { 1 } else { 0 }
  })
}

test "a reader that goes away ends the tool with 141" with scenarios {
  with_one_changeover(() => {
    process = start_command("list logs")
    process.close_output()
    expect process.wait_for_exit(1m) == 141
  })
}
