// What --max-idle leaves out.
import server/scenarios { CommandResult, run_command }
import ./days { Day, with_days, write_closed }
import ./folders { Log, with_one_changeover }

// Each loom here weaves Poplin until 07:30, when its change is logged.
const poplin = Day {
  weaving: [("06:00", "07:30", 600)],
  read: :at_each_event,
  changes: [("07:30", "Poplin", "Gabardin")],
}

// T3 stands for most of a day. So does T5, whose new style is never approved.
const five_looms: List<Day> = [
  Day {
    ..poplin.also_weaving([("09:00", "09:10", 600), ("09:30", "11:00", 600)]),
    approvals: [("09:30", "Gabardin")],
    visits: [("08:00", "09:00")],
  },
  Day {
    ..poplin.also_weaving([("09:50", "10:10", 600), ("10:30", "12:00", 600)]),
    approvals: [("10:30", "Gabardin")],
    visits: [("08:30", "09:50")],
  },
  Day {
    ..poplin.also_weaving([
      ("2026-03-03 08:00", "2026-03-03 08:10", 600),
      ("2026-03-03 08:30", "2026-03-03 10:00", 600),
    ]),
    approvals: [("2026-03-03 08:30", "Gabardin")],
    visits: [("2026-03-03 06:50", "2026-03-03 08:00")],
  },
  Day {
    ..poplin.also_weaving([("12:10", "12:30", 500), ("12:50", "14:20", 500)]),
    changes: [("07:30", "Poplin", "Çarşaf")],
    approvals: [("12:50", "Çarşaf")],
    visits: [("08:10", "12:10")],
  },
  Day {
    ..poplin.also_weaving([("23:30", "2026-03-03 01:00", 600)]),
    approvals: [],
    visits: [("22:30", "23:30")],
  },
]

test "a changeover in which the loom stood idle too long is left out" with scenarios {
  expected = """
    Measured: 3
    Loom  From    To        Change        Last good cloth   Steady again      Work  Waiting  Trial  Closed  Span
    T1    Poplin  Gabardin  pattern       2026-03-02 07:30  2026-03-02 09:30    60       50     10       0   120
    T2    Poplin  Gabardin  pattern       2026-03-02 07:30  2026-03-02 10:30    80       80     20       0   180
    T4    Poplin  Çarşaf    yarn + width  2026-03-02 07:30  2026-03-02 12:50   240       60     20       0   320

    Left out: 1
    Loom  From    To        Logged            Why
    T3    Poplin  Gabardin  2026-03-02 07:30  the loom stood idle too long (see --max-idle)

    """
  with_days(five_looms[..4], () => {
    expect run_command("list logs --max-idle 480") == CommandResult { stdout: expected }
  })
}

test "plan counts an idle changeover after the other reasons, and fits the rest" with scenarios {
  expected = """
    Measured 3 of 5 style changes.
    Left out 1: the new style was never approved.
    Left out 1: the loom stood idle too long (see --max-idle).
    620 minutes in all: 380 work, 190 waiting, 50 trial and 0 closed.

    Minutes that each change adds
    Change               Seen  Work  Waiting  Trial  Total   ±
    base + pattern          2    70       65     15    150  30
    base + yarn + width     1   240       60     20    320  42
    Every changeover takes the base. ± is the total's standard error.
    base + pattern: these logs can't separate them, so they share one cost.
    base + yarn + width: these logs can't separate them, so they share one cost.

    Minutes to allow while the mill is open
    Change                  Basis     Seen  Work  Waiting  Trial  Allow  Median  8 in 10
    style only              unknown      0     -        -      -      -       -        -
    yarn                    unknown      0     -        -      -      -       -        -
    width                   unknown      0     -        -      -      -       -        -
    pattern                 added up     2    70       65     15    150     120      180
    yarn + width            added up     1   240       60     20    320     320      320
    yarn + pattern          unknown      0     -        -      -      -       -        -
    width + pattern         unknown      0     -        -      -      -       -        -
    yarn + width + pattern  unknown      0     -        -      -      -       -        -
    A kind seen 5 times gets its own average. Rarer ones are added up where possible.
    Half of those seen were done within the median, and 8 in 10 within the last column.

    """
  with_days(five_looms, () => {
    expect run_command("plan logs --max-idle 480") == CommandResult { stdout: expected }
  })
}

test "a schedule uses the plan without an idle changeover, whose style is still on the loom"
    with scenarios {
  expected = """
    Measured 3 of 4 style changes.
    Scheduled 3 of 3 orders: 0 late and 1 at risk.
    Loom  Step  Style     Change   Basis     Steady            Done              Due               Status   Allow
    T3    1     Gabardin  none     -         2026-03-04 06:00  2026-03-04 07:00  -                 -            0
    T3    2     Poplin    pattern  added up  2026-03-04 09:30  2026-03-04 11:30  2026-03-04 12:00  on time    150
    T1    1     Poplin    pattern  added up  2026-03-04 08:30  2026-03-04 09:30  2026-03-04 09:45  at risk    150

    """
  with_days(five_looms[..4], () => {
    Log.orders.write([
      "T3,1,Gabardin,36000,,",
      "T3,2,Poplin,72000,2026-03-04 12:00,",
      "T1,1,Poplin,36000,2026-03-04 09:45,",
    ])
    expect run_command("schedule logs '2026-03-04 06:00' --max-idle 480")
      == CommandResult { stdout: expected }
  })
}

test "an idle limit that isn't a whole number from 0 exits with 2" with scenarios {
  command = each("plan logs", "list logs", "schedule logs '2026-03-10 06:00'")
  with_days(five_looms[..1], () => {
    ran = run_command("{command} --max-idle {each("8h", "-1", "1.5", "''", "")}")
    expect ran.exit_code == 2 and ran.stdout.is_empty()
    expect ran.stderr.lines()[0].contains("max-idle")
  })
}

test "a minute over the idle limit is too long, before the crew's work or after it" with scenarios {
  looms = [
    Day {
      ..poplin.also_weaving([("10:30", "10:40", 600), ("11:00", "12:30", 600)]),
      approvals: [("11:00", "Gabardin")],
      visits: [("09:30", "10:30")],
    },
    Day {
      ..poplin.also_weaving([("10:31", "10:41", 600), ("11:01", "12:31", 600)]),
      approvals: [("11:01", "Gabardin")],
      visits: [("09:31", "10:31")],
    },
    Day {
      ..poplin.also_weaving([("08:30", "08:40", 600), ("10:41", "12:11", 600)]),
      approvals: [("10:41", "Gabardin")],
      visits: [("07:30", "08:30")],
    },
    Day {
      ..poplin.also_weaving([("08:30", "08:40", 600), ("10:41", "12:11", 600)]),
      approvals: [("09:41", "Gabardin")],
      visits: [("07:30", "08:30")],
    },
  ]
  expected = """
    Measured: 1
    Loom  From    To        Change   Last good cloth   Steady again      Work  Waiting  Trial  Closed  Span
    T1    Poplin  Gabardin  pattern  2026-03-02 07:30  2026-03-02 11:00    60      140     10       0   210

    Left out: 3
    Loom  From    To        Logged            Why
    T2    Poplin  Gabardin  2026-03-02 07:30  the loom stood idle too long (see --max-idle)
    T3    Poplin  Gabardin  2026-03-02 07:30  the loom stood idle too long (see --max-idle)
    T4    Poplin  Gabardin  2026-03-02 07:30  the loom stood idle too long (see --max-idle)

    """
  with_days(looms, () => {
    expect run_command("list logs --max-idle 120") == CommandResult { stdout: expected }
  })
}

test "waits aren't added together, and work, trial and later stops aren't idle" with scenarios {
  looms = [
    Day {
      ..poplin.also_weaving([("11:50", "12:00", 600), ("12:20", "13:50", 600)]),
      approvals: [("12:20", "Gabardin")],
      visits: [("09:10", "09:11"), ("10:51", "11:50")],
    },
    Day {
      ..poplin.also_weaving([("10:10", "10:11", 600), ("11:51", "13:21", 600)]),
      approvals: [("11:51", "Gabardin")],
      visits: [("07:30", "08:30")],
    },
    Day {
      ..poplin.also_weaving([
        ("12:40", "16:40", 600),
        ("2026-03-03 02:40", "2026-03-03 04:10", 600),
      ]),
      approvals: [("15:10", "Gabardin")],
      visits: [("07:40", "12:40")],
    },
  ]
  expected = """
    Measured: 3
    Loom  From    To        Change   Last good cloth   Steady again      Work  Waiting  Trial  Closed  Span
    T1    Poplin  Gabardin  pattern  2026-03-02 07:30  2026-03-02 12:20    60      220     10       0   290
    T2    Poplin  Gabardin  pattern  2026-03-02 07:30  2026-03-02 11:51    60      200      1       0   261
    T3    Poplin  Gabardin  pattern  2026-03-02 07:30  2026-03-02 15:10   300       10    150       0   460

    Left out: 0

    """
  with_days(looms, () => {
    expect run_command("list logs --max-idle 120") == CommandResult { stdout: expected }
  })
}

test "the change after an idle one is found as if that one had been measured" with scenarios {
  looms = [
    Day {
      ..poplin.also_weaving([
        ("18:30", "18:40", 600),
        ("20:30", "22:30", 600),
        ("23:00", "23:10", 600),
        ("23:10", "2026-03-03 00:40", 600),
      ]),
      changes: [("07:30", "Poplin", "Gabardin"), ("22:30", "Gabardin", "Poplin")],
      approvals: [("18:50", "Gabardin"), ("23:10", "Poplin")],
      visits: [("17:30", "18:30"), ("18:50", "20:30"), ("22:30", "23:00")],
    },
  ]
  expected = """
    Measured: 1
    Loom  From      To      Change   Last good cloth   Steady again      Work  Waiting  Trial  Closed  Span
    T1    Gabardin  Poplin  pattern  2026-03-02 22:30  2026-03-02 23:10    30        0     10       0    40

    Left out: 1
    Loom  From    To        Logged            Why
    T1    Poplin  Gabardin  2026-03-02 07:30  the loom stood idle too long (see --max-idle)

    """
  with_days(looms, () => {
    expect run_command("list logs --max-idle 480") == CommandResult { stdout: expected }
  })
}

test "an idle limit of 0 keeps only the changeovers with no waiting" with scenarios {
  looms = [
    Day {
      ..poplin.also_weaving([("08:30", "08:40", 600), ("08:40", "10:10", 600)]),
      approvals: [("08:40", "Gabardin")],
      visits: [("07:30", "08:30")],
    },
    Day {
      ..poplin.also_weaving([("08:31", "08:41", 600), ("08:41", "10:11", 600)]),
      approvals: [("08:41", "Gabardin")],
      visits: [("07:31", "08:31")],
    },
  ]
  expected = """
    Measured: 1
    Loom  From    To        Change   Last good cloth   Steady again      Work  Waiting  Trial  Closed  Span
    T1    Poplin  Gabardin  pattern  2026-03-02 07:30  2026-03-02 08:40    60        0     10       0    70

    Left out: 1
    Loom  From    To        Logged            Why
    T2    Poplin  Gabardin  2026-03-02 07:30  the loom stood idle too long (see --max-idle)

    """
  with_days(looms, () => {
    expect run_command("list logs --max-idle 0") == CommandResult { stdout: expected }
  })
}

// The loom waits from 07:00 to 07:30, and from 09:30 to 12:00, when the mill closes for an hour.
test "only open minutes count toward the idle limit, on both sides of a closure" with scenarios {
  with_one_changeover(() => {
    expect run_command("list logs --max-idle 90") == run_command("list logs")
    expect run_command("list logs --max-idle 89").stdout.contains("stood idle too long")
  })
}

test "the largest idle limit leaves nothing out" with scenarios {
  with_days(five_looms, () => {
    expect run_command("plan logs --max-idle {Int.max_value()}") == run_command("plan logs")
  })
}

test "a closed day neither adds to a wait nor ends it" with scenarios {
  waited = Day {
    weaving: [("06:00", "08:00", 600), ("2026-03-03 12:00", "2026-03-03 14:00", 600)],
    read: :every(30),
    unread: ("09:00", "2026-03-03 09:00"),
    approvals: [("2026-03-03 12:00", "B")],
    visits: [("2026-03-03 10:00", "2026-03-03 12:00")],
  }

  expected = """
    Measured: 1
    Loom  From  To  Change   Last good cloth   Steady again      Work  Waiting  Trial  Closed  Span
    T1    A     B   pattern  2026-03-02 08:00  2026-03-03 12:00   120      120      0    1440  1680

    Left out: 1
    Loom  From  To  Logged            Why
    T2    A     B   2026-03-02 08:00  the loom stood idle too long (see --max-idle)

    """
  with_days([waited, Day { ..waited, visits: [("2026-03-03 10:01", "2026-03-03 12:00")] }], () => {
    write_closed([("09:00", "2026-03-03 09:00")])
    expect run_command("list logs --max-idle 120") == CommandResult { stdout: expected }
  })
}
