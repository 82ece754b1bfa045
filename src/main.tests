// These tests run the real main on a simulated machine.
import random { Rng }
import server/scenarios { CommandResult, read_file, run_command, start_command, write_file }
import ./cells { format_minute, minute_of, parse_time }
import ./changeovers { Reason }
import ./end_to_end/folders { with_one_changeover }
import ./helpers { one_changeover, usual }
import ./kinds { kind_of }
import ./made_up { Logs, draw_logs, style }
import ./planner { Planner, cells_in, draw_orders }

test "list shows where a changeover's minutes went" with scenarios {
  expected = """
    Measured: 1
    Loom  From    To    Change   Last good cloth   Steady again      Work  Waiting  Trial  Closed  Span
    T1    Poplin  Dimi  pattern  2026-03-02 07:00  2026-03-02 12:15   110      120     25      60   315

    Left out: 0

    """
  with_one_changeover(() => {
    expect run_command("list logs") == CommandResult { stdout: expected }
  })
}

test "plan leaves out closed minutes, and invents nothing from one changeover" with scenarios {
  expected = """
    Measured 1 of 1 style change.
    315 minutes in all: 110 work, 120 waiting, 25 trial and 60 closed.

    Minutes that each change adds
    Change          Seen  Work  Waiting  Trial  Total  ±
    base + pattern     1   110      120     25    255  -
    Every changeover takes the base. ± is the total's standard error.
    base + pattern: these logs can't separate them, so they share one cost.
    yarn: no change of it was measured, so its cost is unknown.
    width: no change of it was measured, so its cost is unknown.

    Minutes to allow while the mill is open
    Change                  Basis     Seen  Work  Waiting  Trial  Allow  Median  8 in 10
    style only              unknown      0     -        -      -      -       -        -
    yarn                    unknown      0     -        -      -      -       -        -
    width                   unknown      0     -        -      -      -       -        -
    pattern                 added up     1   110      120     25    255     255      255
    yarn + width            unknown      0     -        -      -      -       -        -
    yarn + pattern          unknown      0     -        -      -      -       -        -
    width + pattern         unknown      0     -        -      -      -       -        -
    yarn + width + pattern  unknown      0     -        -      -      -       -        -
    A kind seen 5 times gets its own average. Rarer ones are added up where possible.
    Half of those seen were done within the median, and 8 in 10 within the last column.

    """
  with_one_changeover(() => {
    expect run_command("plan logs") == CommandResult { stdout: expected }
  })
}

test "plan says what the logs lack" with scenarios {
  with_one_changeover(() => {
    write_file("logs/visits.csv", "loom,start,end")
    expect run_command("plan logs").stdout.contains("1 had no work at all.")
    write_file("logs/approvals.csv", "loom,time,style,result")
    expect run_command("plan logs").stdout
      == "Measured 0 of 1 style change.\nLeft out 1: the new style was never approved.\n"
    write_file("logs/changes.csv", "loom,time,from,to")
    expect run_command("plan logs") == CommandResult { stdout: "Measured 0 of 0 style changes.\n" }
  })
}

const counters_with_a_stop = """
  loom,time,picks
  T1,2026-03-02 06:00,0
  T1,2026-03-02 06:30,18000
  T1,2026-03-02 07:00,36000
  T1,2026-03-02 12:15,36000
  T1,2026-03-02 12:45,51000
  T1,2026-03-02 12:55,51000
  T1,2026-03-02 13:25,66000
  """

test "the options change the rules" with scenarios {
  with_one_changeover(() => {
    expect run_command("list logs --steady 61").stdout.contains("the old style has no steady")
    expect run_command("list logs --max-gap 29").stdout.contains("too far apart")
    expect run_command("list logs --steady 0").exit_code == 2

    // The loom stops for 10 minutes, half an hour after the approval.
    write_file("logs/counters.csv", counters_with_a_stop)
    expect run_command("list logs --max-stop 9").stdout.contains("the new style has no steady")
    expect run_command("list logs --max-stop 10").stdout.contains("2026-03-02 12:15")
  })
}

test "a mistake in a log exits with 1, and a missing file with 2" with scenarios {
  with_one_changeover(() => {
    write_file("logs/visits.csv", "loom,start\n")
    expect run_command("list logs") == CommandResult {
      exit_code: 1,
      stderr: "changeovers: visits.csv, line 1: no column is called end\n",
    }

    expect run_command("list x") == CommandResult {
      exit_code: 2,
      stderr: "changeovers: \"x/styles.csv\": no such file or folder\n",
    }
  })
}

// Changes one byte of a log, or cuts the log off there.
test "a damaged log gives a report or a complaint" (file: u8, position: u16, new_byte: u8?)
    with scenarios {
  (name, text) = one_changeover[Int(file) % one_changeover.size]
  var damaged = copy text.bytes
  index = Int(position) % damaged.size
  if new_byte is some(byte) { damaged[index] = byte } else { damaged.truncate(index) }
  with_one_changeover(() => {
    write_file("logs/{name}", damaged)
    ran = run_command("list logs")
    expect ran.exit_code == if ran.stderr.is_empty() { 0 } else { 1 }
    expect ran.stdout.is_empty() != ran.stderr.is_empty()
  })
}

test "the largest counts and speeds give a report or a complaint, however close the readings" (
  seed: u32,
) with scenarios {
  var rng = random.new(seed)
  extremes = [1, 500, 1 << 56]
  start = parse_time("2026-03-02 06:00") else panic("that isn't a time")
  step = [1ms, 1s, 1m, 24h][rng.below(4)]
  rows = List.filled_by(rng.below(1000), at => {
    "T1,{"{start + step * at}".trim_suffix("Z")},{extremes[rng.below(3)]}"
  })

  styles = ["Poplin", "Dimi"].map(name => "{name},pamuk,190,{name},{extremes[rng.below(3)]}")
  with_one_changeover(() => {
    write_file("logs/counters.csv", "loom,time,picks\n{rows.join("\n")}")
    write_file("logs/styles.csv", "style,yarn,width,pattern,speed\n{styles.join("\n")}")
    ran = run_command("plan logs")
    expect ran.exit_code == if ran.stderr.contains("this minute are too large") { 1 } else { 0 }
  })
}

test "a reader that goes away ends the tool with 141" with scenarios {
  with_one_changeover(() => {
    process = start_command("list logs")
    process.close_output()
    expect process.wait_for_exit(1m) == 141
  })
}

// Shuffles the rows, and repeats some of them in lower case. A loom is shown as it's first spelled.
fn write_rows(edit rng: Rng, file: Str, header: Str, rows: [Text]) {
  var first = copy rows
  rng.shuffle(edit first)
  repeats = first.filter(_ => rng.below(4) == 0).map(row => row.lower_ascii())
  write_file("logs/{file}", "{header}\n{(first + repeats).join("\n")}")
}

// The looms are T0, T1 and so on, and have the same closures.
fn write_mill(edit rng: Rng, looms: [Logs]) {
  var changes = List<Text>()
  var counters = List<Text>()
  var verdicts = List<Text>()
  var visits = List<Text>()
  for number, logs in looms {
    for (at, from, to) in logs.changes { changes.push("T{number},{format_minute(at)},{from},{to}") }
    for each in logs.readings {
      counters.push("T{number},{format_minute(each.at)},{each.count}")
    }

    for (at, name) in logs.approvals { verdicts.push("T{number},{format_minute(at)},{name},onay") }
    for (at, name) in logs.rejections { verdicts.push("T{number},{format_minute(at)},{name},ret") }
    for ends in logs.visits { visits.push("T{number},{period_cells(ends)}") }
  }

  styles = ["A", "B", "Twill", "Wide"].map(name => {
    each = style(name)
    "{name},{each.yarn},{each.width},{each.pattern},{each.speed}"
  })

  write_rows(edit rng, "styles.csv", "style,yarn,width,pattern,speed", styles)
  write_rows(edit rng, "changes.csv", "loom,time,from,to", changes)
  write_rows(edit rng, "counters.csv", "loom,time,picks", counters)
  write_rows(edit rng, "approvals.csv", "loom,time,style,result", verdicts)
  write_rows(edit rng, "visits.csv", "loom,start,end", visits)
  write_rows(edit rng, "closed.csv", "start,end", looms[0].closures.map(period_cells))
}

fn period_cells(ends: (Int, Int)) -> Text { "{format_minute(ends.0)},{format_minute(ends.1)}" }

// What `list` should say of each of the loom's changes, with one space between words.
fn rows_for(name: Str, logs: Logs) -> List<Text> {
  alone = changeovers.rebuild(logs.mill(), usual)
  List.filled_by(logs.changes.size, index => {
    (at, from, to) = logs.changes[index]
    details = match alone[index].outcome {
      :measured(found) => {
        minutes = found.minutes
        span = minutes.span
        numbers = [minutes.work, minutes.waiting, minutes.trial, minutes.closed, span.minutes()]
        "{kind_of(alone[index].change).kind_name()} {format_minute(span.start)} {format_minute(span.end)} "
          + numbers.map(number => "{number}").join(" ")
      }
      :left_out(reason) => "{format_minute(at)} {reason.message}"
    }

    "{name} {from} {to} {details}"
  })
}

test "each row of changes.csv is one row of list, which no other loom's logs affect" (seed: u32)
    with scenarios {
  var rng = random.new(seed)
  closing = rng.below(900)
  var looms = List.filled_by(3, _ => {
    Logs { ..draw_logs(edit rng, 15), closures: [(closing, closing + 40)] }
  })

  // This loom has no readings, and its changes are in the same minutes as another's.
  looms.push(Logs { changes: looms[0].changes })

  var expected = List<Text>()
  for number, logs in looms { expected.append(rows_for("T{number}", logs)) }

  scenarios.run(main, autostart: false, () => {
    write_mill(edit rng, looms)
    lines = run_command("list logs").stdout.lines().map(line => line.words().list().join(" "))
    rows = lines.filter(line => line.starts_with("T"))
    expect rows.sorted() == expected.sorted()

    left_out = lines.count(line => Reason.all.any(reason => line.ends_with(reason.message)))
    measured = rows.size - left_out
    expect lines.has("Measured: {measured}") and lines.has("Left out: {left_out}")
    expect run_command("plan logs").stdout.starts_with("Measured {measured} of 12 style changes.")
  })
}

const example = embed "../example/"

// The example's logs, with two more styles and a loom that has no changes.
fn with_orders(rows: Str, scene: fn()) {
  scenarios.run(main, autostart: false, () => {
    for (name, contents) in example { write_file("logs/{name}", contents) }
    add_rows("styles.csv", "Gömleklik,pamuk,190,bezayağı,500\nKeten,keten,190,bezayağı,500")
    add_rows("counters.csv", "T4,2026-03-09 16:00,0\nT4,2026-03-09 16:15,8400")
    write_file("logs/orders.csv", rows)
    scene()
  })
}

fn add_rows(file: Str, rows: Str) {
  text = read_file("logs/{file}") else panic("the example has this log")
  write_file("logs/{file}", "{text}{rows}\n")
}

const from_tuesday = "schedule logs '2026-03-10 06:00'"

test "each loom weaves its orders back to back, with the plan's allowances between them"
    with scenarios {
  rows = """
    loom,step,style,picks
    T3,1,Poplin,60000
    T1,10,Gabardin,561
    T1,1,Poplin,72000
    T1,2,Gabardin,336000
    T3,2,Gömleklik,30000
    T1,2,Gabardin,336000
    """
  expected = """
    Measured 18 of 18 style changes.
    Scheduled 5 of 5 orders: 0 late and 0 at risk.
    Loom  Step  Style      Change        Basis     Steady            Done              Due  Status  Allow
    T3    1     Poplin     yarn + width  added up  2026-03-10 12:45  2026-03-10 14:25  -    -         405
    T3    2     Gömleklik  style only    added up  2026-03-10 16:59  2026-03-10 17:59  -    -         154
    T1    1     Poplin     none          -         2026-03-10 06:00  2026-03-10 08:00  -    -           0
    T1    2     Gabardin   pattern       average   2026-03-10 11:14  2026-03-10 21:14  -    -         194
    T1    10    Gabardin   none          -         2026-03-10 21:14  2026-03-10 21:16  -    -           0

    """
  with_orders(rows, () => {
    expect run_command(from_tuesday) == CommandResult { stdout: expected }
  })
}

test "a schedule steps over closures, and rounds up each order's weaving at its efficiency"
    with scenarios {
  rows = """
    loom,step,style,picks,due,allow
    T1,1,Poplin,115200,,
    T1,2,Gabardin,44801,,
    T2,1,Poplin,172800,2026-03-15 00:00,
    T2,2,Poplin,0,,
    T2,3,Poplin,1,2026-03-15 12:00,
    T3,1,Döşemelik,54000,2026-03-15 12:00,
    """
  expected = """
    Measured 18 of 18 style changes.
    Scheduled 6 of 6 orders: 1 late and 1 at risk.
    Loom  Step  Style      Change   Basis    Steady            Done              Due               Status   Allow
    T1    1     Poplin     none     -        2026-03-14 18:00  2026-03-14 22:00  -                 -            0
    T1    2     Gabardin   pattern  average  2026-03-16 01:14  2026-03-16 02:55  -                 -          194
    T2    1     Poplin     none     -        2026-03-14 18:00  2026-03-15 00:00  2026-03-15 00:00  on time      0
    T2    2     Poplin     none     -        2026-03-15 00:00  2026-03-15 00:00  -                 -            0
    T2    3     Poplin     none     -        2026-03-15 00:00  2026-03-16 00:01  2026-03-15 12:00  late         0
    T3    1     Döşemelik  pattern  average  2026-03-14 21:14  2026-03-14 23:44  2026-03-15 12:00  at risk    194

    """
  with_orders(rows, () => {
    expect run_command("schedule logs '2026-03-14 18:00' --efficiency 80")
      == CommandResult { stdout: expected }
  })
}

test "an order is late or at risk by as little as a minute" with scenarios {
  rows = """
    loom,step,style,picks,due,allow
    T1,1,Gabardin,56000,2026-03-10 10:53,
    T1,2,Poplin,60000,2026-03-10 16:49,
    T2,1,Gabardin,56000,2026-03-10 10:54,
    T2,2,Poplin,60000,2026-03-10 16:50,
    T3,1,Döşemelik,45000,2026-03-10 09:40,120
    """
  expected = """
    Measured 18 of 18 style changes.
    Scheduled 5 of 5 orders: 1 late and 2 at risk.
    Loom  Step  Style      Change   Basis    Steady            Done              Due               Status   Allow
    T1    1     Gabardin   pattern  average  2026-03-10 09:14  2026-03-10 10:54  2026-03-10 10:53  late       194
    T1    2     Poplin     pattern  average  2026-03-10 14:08  2026-03-10 15:48  2026-03-10 16:49  at risk    194
    T2    1     Gabardin   pattern  average  2026-03-10 09:14  2026-03-10 10:54  2026-03-10 10:54  at risk    194
    T2    2     Poplin     pattern  average  2026-03-10 14:08  2026-03-10 15:48  2026-03-10 16:50  on time    194
    T3    1     Döşemelik  pattern  given    2026-03-10 08:00  2026-03-10 09:40  2026-03-10 09:40  on time    120

    """
  with_orders(rows, () => {
    expect run_command(from_tuesday) == CommandResult { stdout: expected }
  })
}

test "an unknown changeover leaves its loom's later orders with no times, unless it's given"
    with scenarios {
  rows = """
    loom,step,style,picks,due,allow
    T1,1,Poplin,36000,2026-03-10 12:00,
    T1,2,Keten,50000,2026-03-11 12:00,
    T1,3,Poplin,60000,,200
    T1,4,Gabardin,56000,,
    T2,1,Keten,50000,2026-03-11 12:00,300
    T3,1,Çarşaflık,48000,,45
    """
  expected = """
    Measured 18 of 18 style changes.
    Scheduled 3 of 6 orders: 0 late and 0 at risk.
    Loom  Step  Style      Change   Basis    Steady            Done              Due               Status   Allow
    T1    1     Poplin     none     -        2026-03-10 06:00  2026-03-10 07:00  2026-03-10 12:00  on time      0
    T1    2     Keten      yarn     unknown  -                 -                 2026-03-11 12:00  unknown      -
    T1    3     Poplin     yarn     given    -                 -                 -                 unknown    200
    T1    4     Gabardin   pattern  average  -                 -                 -                 unknown    194
    T2    1     Keten      yarn     given    2026-03-10 11:00  2026-03-10 12:40  2026-03-11 12:00  on time    300
    T3    1     Çarşaflık  none     given    2026-03-10 06:45  2026-03-10 08:25  -                 -           45

    """
  with_orders(rows, () => {
    expect run_command(from_tuesday) == CommandResult { stdout: expected }
  })
}

test "a schedule may start in a closure, on the styles that were logged by then" with scenarios {
  rows = """
    Loom;Step;Müşteri;Style;Picks;Due
    T1;1;A;POPLİN;36000;
    T2;1;B;döşemelik;27000;09.03.2026 01:00
    T4;1;;Gabardin;33600;
    t4;2;C;Poplin;36000;
    """
  expected = """
    Measured 18 of 19 style changes.
    Scheduled 4 of 4 orders: 0 late and 0 at risk.
    Loom  Step  Style      Change   Basis    Steady            Done              Due               Status   Allow
    T1    1     Poplin     none     -        2026-03-08 00:00  2026-03-09 01:00  -                 -            0
    T2    1     Döşemelik  none     -        2026-03-08 00:00  2026-03-09 01:00  2026-03-09 01:00  on time      0
    T4    1     Gabardin   none     -        2026-03-08 00:00  2026-03-09 01:00  -                 -            0
    T4    2     Poplin     pattern  average  2026-03-09 04:14  2026-03-09 05:14  -                 -          194

    """
  with_orders(rows, () => {
    add_rows("changes.csv", "T1,2026-03-07 23:00,Keten,Keten")
    expect run_command("schedule logs '08.03.2026 00:00'") == CommandResult { stdout: expected }
  })
}

test "a schedule takes its allowances from the plan for the same options" with scenarios {
  rows = """
    loom,step,style,picks,due,allow
    T1,1,Gabardin,56000,,
    """
  expected = """
    Measured 0 of 18 style changes.
    Scheduled 0 of 1 order: 0 late and 0 at risk.
    Loom  Step  Style     Change   Basis    Steady  Done  Due  Status   Allow
    T1    1     Gabardin  pattern  unknown  -       -     -    unknown      -

    """
  with_orders(rows, () => {
    expect run_command("{from_tuesday} --max-gap 5") == CommandResult { stdout: expected }
  })
}

const one_order = "loom,step,style,picks,due,allow\nT1,1,Poplin,72000,,"

test "a mistake in the orders exits with 1, but not from plan or list" with scenarios {
  (row, message) = each(
    ("T1,1,Gabardin,56000,,", "line 2 says otherwise for this loom and step"),
    ("T1,2,Poplin,72057594037927936,,", "this order would be done after the year 9999"),
  )
  with_orders("{one_order}\n{row}", () => {
    expect run_command(from_tuesday)
      == CommandResult { exit_code: 1, stderr: "changeovers: orders.csv, line 3: {message}\n" }
    expect run_command("plan logs").exit_code == 0 and run_command("list logs").exit_code == 0
  })
}

test "a bad start or efficiency exits with 2" with scenarios {
  (command, word) = each(
    ("schedule logs '2026-03-10 06:00' --efficiency 101", "efficiency"),
    ("schedule logs '2026-03-10 06:00' --efficiency 0", "efficiency"),
    ("schedule logs '2026-03-10 06:00' --efficiency 80.5", "efficiency"),
    ("plan logs --efficiency 80", "efficiency"),
    ("schedule logs '2026-02-30 06:00'", "START"),
    ("schedule logs 2026-03-10", "START"),
    ("schedule logs", "START"),
  )
  with_orders(one_order, () => {
    ran = run_command(command)
    expect ran.exit_code == 2 and ran.stdout.is_empty()
    expect ran.stderr.lines()[0].contains(word)
  })
}

test "the efficiency may come before the command, and the start's seconds are dropped"
    with scenarios {
  with_orders(one_order, () => {
    ran = run_command("--efficiency 50 schedule logs 2026-03-10T06:00:59")
    expect ran.stdout.contains("2026-03-10 06:00  2026-03-10 10:00")
  })
}

test "a missing orders.csv exits with 2, and one with no orders gives no table" with scenarios {
  with_one_changeover(() => {
    expect run_command(from_tuesday) == CommandResult {
      exit_code: 2,
      stderr: "changeovers: \"logs/orders.csv\": no such file or folder\n",
    }

    write_file("logs/orders.csv", "loom,step,style,picks")
    expect run_command(from_tuesday) == CommandResult {
      stdout: "Measured 1 of 1 style change.\nScheduled 0 of 0 orders: 0 late and 0 at risk.\n",
    }
  })
}

test "a schedule agrees with a planner who works from the printed plan" (seed: u32) with scenarios {
  var rng = random.new(seed)
  closures: List<(Minute, Minute)> = List.filled_by(rng.below(12), _ => {
    closing = 20 * rng.below(80)
    (closing, closing + 20 * rng.below(3))
  })

  looms = List.filled_by(5, _ => Logs { ..draw_logs(edit rng, 15), closures })
  start = [20 * rng.below(60), looms[0].changes[rng.below(3)].0 - rng.below(2)][rng.below(2)]
  efficiency = [100, 1 + rng.below(100)][rng.below(2)]
  wanted = looms.map(_ => draw_orders(edit rng, start))
  var rows = List<Text>()
  for number, own in wanted { rows += own.map(order => order.csv_row("T{number}")) }

  scenarios.run(main, autostart: false, () => {
    write_mill(edit rng, looms)
    write_rows(edit rng, "orders.csv", "loom,step,style,picks,due,allow", rows)
    options = "--steady {20 + rng.below(50)}" + ["", " --max-idle {rng.below(60)}"][rng.below(2)]
    model = Planner { printed_plan: run_command("plan logs {options}").stdout, start, efficiency }
    written = read_file("logs/orders.csv") else panic("it was just written")
    expected = [0, 1, 2, 3, 4]
      .sorted_by(number => written.cut_text("\nT{number},").0.size)
      .flat_map(number => model.rows("T{number}", looms[number], wanted[number]))

    ran = run_command("schedule logs '{format_minute(start)}' --efficiency {efficiency} {options}")
    lines = ran.stdout.lines()
    unknown = expected.count(row => row[8] == "unknown")
    late = expected.count(row => row[8] == "late")
    at_risk = expected.count(row => row[8] == "at risk")
    scheduled = "{rows.size - unknown} of {rows.size.with_noun("order")}"
    expect lines[0] == model.printed_plan.lines()[0]
    expect lines[1] == "Scheduled {scheduled}: {late} late and {at_risk} at risk."
    expect lines[if rows.is_empty() { 2 } else { 3 }..].map(cells_in) == expected
  })
}
