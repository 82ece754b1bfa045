// What `schedule` prints, and what it refuses.
import random
import server/scenarios { CommandResult, read_file, run_command, write_file }
import ../cells { format_minute }
import ../made_up { Logs, draw_logs }
import ../periods { Minute }
import ../planner { Planner, cells_in, draw_orders }
import ./folders { Folder, on_a_machine, with_one_changeover }

const example = embed "../../example/"

// The example's logs, with two more styles and a loom that has no changes.
fn with_orders(rows: Str, scene: fn()) {
  on_a_machine(() => {
    for (name, contents) in example { write_file("logs/{name}", contents) }
    add_rows("styles.csv", "Gömleklik,pamuk,190,bezayağı,500\nKeten,keten,190,bezayağı,500")
    add_rows("counters.csv", "T4,2026-03-09 16:00,0\nT4,2026-03-09 16:15,8400")
    write_file("logs/orders.csv", rows)
    scene()
  })
}

fn add_rows(file: Str, rows: Str) {
  text = read_file("logs/{file}") else panic("the example has this log")
  write_file("logs/{file}", "{text}{rows}\n")
}

const from_tuesday = "schedule logs '2026-03-10 06:00'"

test "each loom weaves its orders back to back, with the plan's allowances between them"
    with scenarios {
  rows = """
    loom,step,style,picks
    T3,1,Poplin,60000
    T1,10,Gabardin,561
    T1,1,Poplin,72000
    T1,2,Gabardin,336000
    T3,2,Gömleklik,30000
    T1,2,Gabardin,336000
    """
  expected = """
    Measured 18 of 18 style changes.
    Scheduled 5 of 5 orders: 0 late and 0 at risk.
    Loom  Step  Style      Change        Basis     Steady            Done              Due  Status  Allow
    T3    1     Poplin     yarn + width  added up  2026-03-10 12:45  2026-03-10 14:25  -    -         405
    T3    2     Gömleklik  style only    added up  2026-03-10 16:59  2026-03-10 17:59  -    -         154
    T1    1     Poplin     none          -         2026-03-10 06:00  2026-03-10 08:00  -    -           0
    T1    2     Gabardin   pattern       average   2026-03-10 11:14  2026-03-10 21:14  -    -         194
    T1    10    Gabardin   none          -         2026-03-10 21:14  2026-03-10 21:16  -    -           0

    """
  with_orders(rows, () => {
    expect run_command(from_tuesday) == CommandResult { stdout: expected }
  })
}

test "a schedule steps over closures, and rounds up each order's weaving at its efficiency"
    with scenarios {
  rows = """
    loom,step,style,picks,due,allow
    T1,1,Poplin,115200,,
    T1,2,Gabardin,44801,,
    T2,1,Poplin,172800,2026-03-15 00:00,
    T2,2,Poplin,0,,
    T2,3,Poplin,1,2026-03-15 12:00,
    T3,1,Döşemelik,54000,2026-03-15 12:00,
    """
  expected = """
    Measured 18 of 18 style changes.
    Scheduled 6 of 6 orders: 1 late and 1 at risk.
    Loom  Step  Style      Change   Basis    Steady            Done              Due               Status   Allow
    T1    1     Poplin     none     -        2026-03-14 18:00  2026-03-14 22:00  -                 -            0
    T1    2     Gabardin   pattern  average  2026-03-16 01:14  2026-03-16 02:55  -                 -          194
    T2    1     Poplin     none     -        2026-03-14 18:00  2026-03-15 00:00  2026-03-15 00:00  on time      0
    T2    2     Poplin     none     -        2026-03-15 00:00  2026-03-15 00:00  -                 -            0
    T2    3     Poplin     none     -        2026-03-15 00:00  2026-03-16 00:01  2026-03-15 12:00  late         0
    T3    1     Döşemelik  pattern  average  2026-03-14 21:14  2026-03-14 23:44  2026-03-15 12:00  at risk    194

    """
  with_orders(rows, () => {
    expect run_command("schedule logs '2026-03-14 18:00' --efficiency 80")
      == CommandResult { stdout: expected }
  })
}

test "an order is late or at risk by as little as a minute" with scenarios {
  rows = """
    loom,step,style,picks,due,allow
    T1,1,Gabardin,56000,2026-03-10 10:53,
    T1,2,Poplin,60000,2026-03-10 16:49,
    T2,1,Gabardin,56000,2026-03-10 10:54,
    T2,2,Poplin,60000,2026-03-10 16:50,
    T3,1,Döşemelik,45000,2026-03-10 09:40,120
    """
  expected = """
    Measured 18 of 18 style changes.
    Scheduled 5 of 5 orders: 1 late and 2 at risk.
    Loom  Step  Style      Change   Basis    Steady            Done              Due               Status   Allow
    T1    1     Gabardin   pattern  average  2026-03-10 09:14  2026-03-10 10:54  2026-03-10 10:53  late       194
    T1    2     Poplin     pattern  average  2026-03-10 14:08  2026-03-10 15:48  2026-03-10 16:49  at risk    194
    T2    1     Gabardin   pattern  average  2026-03-10 09:14  2026-03-10 10:54  2026-03-10 10:54  at risk    194
    T2    2     Poplin     pattern  average  2026-03-10 14:08  2026-03-10 15:48  2026-03-10 16:50  on time    194
    T3    1     Döşemelik  pattern  given    2026-03-10 08:00  2026-03-10 09:40  2026-03-10 09:40  on time    120

    """
  with_orders(rows, () => {
    expect run_command(from_tuesday) == CommandResult { stdout: expected }
  })
}

test "an unknown changeover leaves its loom's later orders with no times, unless it's given"
    with scenarios {
  rows = """
    loom,step,style,picks,due,allow
    T1,1,Poplin,36000,2026-03-10 12:00,
    T1,2,Keten,50000,2026-03-11 12:00,
    T1,3,Poplin,60000,,200
    T1,4,Gabardin,56000,,
    T2,1,Keten,50000,2026-03-11 12:00,300
    T3,1,Çarşaflık,48000,,45
    """
  expected = """
    Measured 18 of 18 style changes.
    Scheduled 3 of 6 orders: 0 late and 0 at risk.
    Loom  Step  Style      Change   Basis    Steady            Done              Due               Status   Allow
    T1    1     Poplin     none     -        2026-03-10 06:00  2026-03-10 07:00  2026-03-10 12:00  on time      0
    T1    2     Keten      yarn     unknown  -                 -                 2026-03-11 12:00  unknown      -
    T1    3     Poplin     yarn     given    -                 -                 -                 unknown    200
    T1    4     Gabardin   pattern  average  -                 -                 -                 unknown    194
    T2    1     Keten      yarn     given    2026-03-10 11:00  2026-03-10 12:40  2026-03-11 12:00  on time    300
    T3    1     Çarşaflık  none     given    2026-03-10 06:45  2026-03-10 08:25  -                 -           45

    """
  with_orders(rows, () => {
    expect run_command(from_tuesday) == CommandResult { stdout: expected }
  })
}

test "a schedule may start in a closure, on the styles that were logged by then" with scenarios {
  rows = """
    Loom;Step;Müşteri;Style;Picks;Due
    T1;1;A;POPLİN;36000;
    T2;1;B;döşemelik;27000;09.03.2026 01:00
    T4;1;;Gabardin;33600;
    t4;2;C;Poplin;36000;
    """
  expected = """
    Measured 18 of 19 style changes.
    Scheduled 4 of 4 orders: 0 late and 0 at risk.
    Loom  Step  Style      Change   Basis    Steady            Done              Due               Status   Allow
    T1    1     Poplin     none     -        2026-03-08 00:00  2026-03-09 01:00  -                 -            0
    T2    1     Döşemelik  none     -        2026-03-08 00:00  2026-03-09 01:00  2026-03-09 01:00  on time      0
    T4    1     Gabardin   none     -        2026-03-08 00:00  2026-03-09 01:00  -                 -            0
    T4    2     Poplin     pattern  average  2026-03-09 04:14  2026-03-09 05:14  -                 -          194

    """
  with_orders(rows, () => {
    add_rows("changes.csv", "T1,2026-03-07 23:00,Keten,Keten")
    expect run_command("schedule logs '08.03.2026 00:00'") == CommandResult { stdout: expected }
  })
}

test "a schedule takes its allowances from the plan for the same options" with scenarios {
  rows = """
    loom,step,style,picks,due,allow
    T1,1,Gabardin,56000,,
    """
  expected = """
    Measured 0 of 18 style changes.
    Scheduled 0 of 1 order: 0 late and 0 at risk.
    Loom  Step  Style     Change   Basis    Steady  Done  Due  Status   Allow
    T1    1     Gabardin  pattern  unknown  -       -     -    unknown      -

    """
  with_orders(rows, () => {
    expect run_command("{from_tuesday} --max-gap 5") == CommandResult { stdout: expected }
  })
}

const one_order = "loom,step,style,picks,due,allow\nT1,1,Poplin,72000,,"

test "a mistake in the orders exits with 1, but not from plan or list" with scenarios {
  (row, message) = each(
    ("T1,1,Gabardin,56000,,", "line 2 says otherwise for this loom and step"),
    ("T1,2,Poplin,72057594037927936,,", "this order would be done after the year 9999"),
  )
  with_orders("{one_order}\n{row}", () => {
    expect run_command(from_tuesday)
      == CommandResult { exit_code: 1, stderr: "changeovers: orders.csv, line 3: {message}\n" }
    expect run_command("plan logs").exit_code == 0 and run_command("list logs").exit_code == 0
  })
}

test "a bad start or efficiency exits with 2" with scenarios {
  (command, word) = each(
    ("schedule logs '2026-03-10 06:00' --efficiency 101", "efficiency"),
    ("schedule logs '2026-03-10 06:00' --efficiency 0", "efficiency"),
    ("schedule logs '2026-03-10 06:00' --efficiency 80.5", "efficiency"),
    ("plan logs --efficiency 80", "efficiency"),
    ("schedule logs '2026-02-30 06:00'", "START"),
    ("schedule logs 2026-03-10", "START"),
    ("schedule logs", "START"),
  )
  with_orders(one_order, () => {
    ran = run_command(command)
    expect ran.exit_code == 2 and ran.stdout.is_empty()
    expect ran.stderr.lines()[0].contains(word)
  })
}

test "the efficiency may come before the command, and the start's seconds are dropped"
    with scenarios {
  with_orders(one_order, () => {
    ran = run_command("--efficiency 50 schedule logs 2026-03-10T06:00:59")
    expect ran.stdout.contains("2026-03-10 06:00  2026-03-10 10:00")
  })
}

test "a missing orders.csv exits with 2, and one with no orders gives no table" with scenarios {
  with_one_changeover(() => {
    expect run_command(from_tuesday) == CommandResult {
      exit_code: 2,
      stderr: "changeovers: \"logs/orders.csv\": no such file or folder\n",
    }

    write_file("logs/orders.csv", "loom,step,style,picks")
    expect run_command(from_tuesday) == CommandResult {
      stdout: "Measured 1 of 1 style change.\nScheduled 0 of 0 orders: 0 late and 0 at risk.\n",
    }
  })
}

test "a schedule agrees with a planner who works from the printed plan" (seed: u32) with scenarios {
  var rng = random.new(seed)
  closures: List<(Minute, Minute)> = List.filled_by(rng.below(12), _ => {
    closing = 20 * rng.below(80)
    (closing, closing + 20 * rng.below(3))
  })

  looms = List.filled_by(5, _ => Logs { ..draw_logs(edit rng, 15), closures })
  start = [20 * rng.below(60), looms[0].changes[rng.below(3)].0 - rng.below(2)][rng.below(2)]
  efficiency = [100, 1 + rng.below(100)][rng.below(2)]
  wanted = looms.map(_ => draw_orders(edit rng, start))
  var rows = List<Text>()
  for number, own in wanted { rows += own.map(order => order.csv_row("T{number}")) }

  var folder = Folder.of_drawn(looms)
  folder.add(:orders, rows)
  folder.scramble(edit rng)
  on_a_machine(() => {
    folder.write()
    options = "--steady {20 + rng.below(50)}" + ["", " --max-idle {rng.below(60)}"][rng.below(2)]
    model = Planner { printed_plan: run_command("plan logs {options}").stdout, start, efficiency }
    written = read_file("logs/orders.csv") else panic("it was just written")
    expected = [0, 1, 2, 3, 4]
      .sorted_by(number => written.cut_text("\nT{number},").0.size)
      .flat_map(number => model.rows("T{number}", looms[number], wanted[number]))

    ran = run_command("schedule logs '{format_minute(start)}' --efficiency {efficiency} {options}")
    lines = ran.stdout.lines()
    unknown = expected.count(row => row[8] == "unknown")
    late = expected.count(row => row[8] == "late")
    at_risk = expected.count(row => row[8] == "at risk")
    scheduled = "{rows.size - unknown} of {rows.size.with_noun("order")}"
    expect lines[0] == model.printed_plan.lines()[0]
    expect lines[1] == "Scheduled {scheduled}: {late} late and {at_risk} at risk."
    expect lines[if rows.is_empty() { 2 } else { 3 }..].map(cells_in) == expected
  })
}
