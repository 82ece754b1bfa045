// What `list` and `plan` print.
import random
import server/scenarios { CommandResult, run_command, write_file }
import ../cells { format_minute }
import ../changeovers { Reason }
import ../helpers { usual }
import ../kinds { kind_of }
import ../made_up { Logs, draw_logs }
import ./days { Day, with_days }
import ./folders { Folder, on_a_machine, with_one_changeover }

test "list shows where a changeover's minutes went" with scenarios {
  expected = """
    Measured: 1
    Loom  From    To    Change   Last good cloth   Steady again      Work  Waiting  Trial  Closed  Span
    T1    Poplin  Dimi  pattern  2026-03-02 07:00  2026-03-02 12:15   110      120     25      60   315

    Left out: 0

    """
  with_one_changeover(() => {
    expect run_command("list logs") == CommandResult { stdout: expected }
  })
}

test "plan leaves out closed minutes, and invents nothing from one changeover" with scenarios {
  expected = """
    Measured 1 of 1 style change.
    315 minutes in all: 110 work, 120 waiting, 25 trial and 60 closed.

    Minutes that each change adds
    Change          Seen  Work  Waiting  Trial  Total  ±
    base + pattern     1   110      120     25    255  -
    Every changeover takes the base. ± is the total's standard error.
    base + pattern: these logs can't separate them, so they share one cost.
    yarn: no change of it was measured, so its cost is unknown.
    width: no change of it was measured, so its cost is unknown.

    Minutes to allow while the mill is open
    Change                  Basis     Seen  Work  Waiting  Trial  Allow  Median  8 in 10
    style only              unknown      0     -        -      -      -       -        -
    yarn                    unknown      0     -        -      -      -       -        -
    width                   unknown      0     -        -      -      -       -        -
    pattern                 added up     1   110      120     25    255     255      255
    yarn + width            unknown      0     -        -      -      -       -        -
    yarn + pattern          unknown      0     -        -      -      -       -        -
    width + pattern         unknown      0     -        -      -      -       -        -
    yarn + width + pattern  unknown      0     -        -      -      -       -        -
    A kind seen 5 times gets its own average. Rarer ones are added up where possible.
    Half of those seen were done within the median, and 8 in 10 within the last column.

    """
  with_one_changeover(() => {
    expect run_command("plan logs") == CommandResult { stdout: expected }
  })
}

// A stops at 08:00, and the crew is there until the new style starts.
fn changed_to(style: Text, start: Text) -> Day {
  Day {
    weaving: [("06:30", "08:00", 600), (start, "13:00", 600)],
    read: :every(10),
    changes: [("08:00", "A", style)],
    approvals: [(start, style)],
    visits: [("08:00", start)],
  }
}

test "plan averages a kind that was seen 5 times, and adds up the others" with scenarios {
  looms = [Day { ..changed_to("A2", "08:30"), visits: [] }]
    + ["09:40", "09:50", "10:00", "10:10", "11:10"].map(start => changed_to("Y", start))
    + [changed_to("YW", "11:40")]
  expected = """
    Measured 7 of 7 style changes.
    900 minutes in all: 870 work, 30 waiting, 0 trial and 0 closed.
    1 had no work at all. Are crew visits missing?

    Minutes that each change adds
    Change  Seen  Work  Waiting  Trial  Total   ±
    base       7     0       30      0     30  35
    yarn       6   130      -30      0    100  39
    width      1    90        0      0     90  39
    Every changeover takes the base. ± is the total's standard error.
    width: only seen on top of yarn, so it may cost more alone.
    pattern: no change of it was measured, so its cost is unknown.

    Minutes to allow while the mill is open
    Change                  Basis     Seen  Work  Waiting  Trial  Allow  Median  8 in 10
    style only              added up     1     0       30      0     30      30       30
    yarn                    average      5   130        0      0    130     120      130
    width                   added up     0    90       30      0    120       -        -
    pattern                 unknown      0     -        -      -      -       -        -
    yarn + width            added up     1   220        0      0    220     220      220
    yarn + pattern          unknown      0     -        -      -      -       -        -
    width + pattern         unknown      0     -        -      -      -       -        -
    yarn + width + pattern  unknown      0     -        -      -      -       -        -
    A kind seen 5 times gets its own average. Rarer ones are added up where possible.
    Half of those seen were done within the median, and 8 in 10 within the last column.

    """
  with_days(looms, () => {
    expect run_command("plan logs") == CommandResult { stdout: expected }
  })
}

test "plan says what the logs lack" with scenarios {
  with_one_changeover(() => {
    write_file("logs/visits.csv", "loom,start,end")
    expect run_command("plan logs").stdout.contains("1 had no work at all.")
    write_file("logs/approvals.csv", "loom,time,style,result")
    expect run_command("plan logs").stdout
      == "Measured 0 of 1 style change.\nLeft out 1: the new style was never approved.\n"
    write_file("logs/changes.csv", "loom,time,from,to")
    expect run_command("plan logs") == CommandResult { stdout: "Measured 0 of 0 style changes.\n" }
  })
}

// What `list` should say of each of the loom's changes, with one space between words.
fn rows_for(name: Str, logs: Logs) -> List<Text> {
  alone = changeovers.rebuild(logs.mill(), usual)
  List.filled_by(logs.changes.size, index => {
    (at, from, to) = logs.changes[index]
    details = match alone[index].outcome {
      :measured(found) => {
        minutes = found.minutes
        span = minutes.span
        numbers = [minutes.work, minutes.waiting, minutes.trial, minutes.closed, span.minutes()]
        "{kind_of(alone[index].change).kind_name()} {format_minute(span.start)} {format_minute(span.end)} "
          + numbers.map(number => "{number}").join(" ")
      }
      :left_out(reason) => "{format_minute(at)} {reason.message}"
    }

    "{name} {from} {to} {details}"
  })
}

test "each row of changes.csv is one row of list, which no other loom's logs affect" (seed: u32)
    with scenarios {
  var rng = random.new(seed)
  closing = rng.below(900)
  var looms = List.filled_by(3, _ => {
    Logs { ..draw_logs(edit rng, 15), closures: [(closing, closing + 40)] }
  })

  // This loom has no readings, and its changes are in the same minutes as another's.
  looms.push(Logs { changes: looms[0].changes })

  var expected = List<Text>()
  for number, logs in looms { expected.append(rows_for("T{number}", logs)) }

  var folder = Folder.of_drawn(looms)
  folder.scramble(edit rng)
  on_a_machine(() => {
    folder.write()
    lines = run_command("list logs").stdout.lines().map(line => line.words().list().join(" "))
    rows = lines.filter(line => line.starts_with("T"))
    expect rows.sorted() == expected.sorted()

    left_out = lines.count(line => Reason.all.any(reason => line.ends_with(reason.message)))
    measured = rows.size - left_out
    expect lines.has("Measured: {measured}") and lines.has("Left out: {left_out}")
    expect run_command("plan logs").stdout.starts_with("Measured {measured} of 12 style changes.")
  })
}
