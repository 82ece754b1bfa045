// Loads a folder of logs. Rows may come in any order, and may be repeated.
import io
import ./cells { minute_of }
import ./counters { Counter, Speed }
import ./mill { Change, Loom, Mill, Style }
import ./periods { Period, Timeline }
import ./quality { Verdicts }
import ./readings { LoggedReading, in_whole_minutes }
import ./sheets { InvalidLog, Row, each_row }
import ./visits { crew_time }

// One loom's rows, as they came.
type LoomLog {
  name: Text,
  readings: List<LoggedReading> = [],
  changes: List<LoggedChange> = [],
  verdicts: Map<Text, Verdicts> = Map(),
  visits: List<Period> = [],
}

type LoggedChange { line: Int, change: Change }

pub const unknown_loom = "isn't in counters.csv or changes.csv"

pub fn load(folder: Path) -> Mill {
  styles = load_styles(folder)
  var looms = Map<Text, LoomLog>()

  each_row(folder, "changes.csv", ["loom", "time", "from", "to"], row => {
    change = Change {
      at: minute_of(row.time(1)),
      old_style: style_in(row, 2, styles),
      new_style: style_in(row, 3, styles),
    }

    edit loom = looms.get_or_insert(row.key(0), LoomLog { name: row.text(0) })
    loom.changes.push(LoggedChange { line: row.line, change })
  })

  each_row(folder, "counters.csv", ["loom", "time", "picks"], row => {
    reading = LoggedReading { line: row.line, at: row.time(1), count: count_in(row, 2) }
    edit loom = looms.get_or_insert(row.key(0), LoomLog { name: row.text(0) })
    loom.readings.push(reading)
  })

  // Skipping a mistyped loom in these two would lose a rejection, or turn work into waiting.
  each_row(folder, "approvals.csv", ["loom", "time", "style", "result"], row => {
    edit loom = looms.get(row.key(0)) else fail row.invalid_cell(0, unknown_loom)
    edit verdicts = loom.verdicts.get_or_insert(style_in(row, 2, styles).name, Verdicts {})
    at = minute_of(row.time(1))
    match row.key(3) {
      "approved" | "onay" => verdicts.approvals.push(at)
      "rejected" | "ret" | "red" => verdicts.rejections.push(at)
      else => fail row.invalid_cell(3, "isn't approved, rejected, onay or ret")
    }
  })

  each_row(folder, "visits.csv", ["start", "end", "loom"], row => {
    edit loom = looms.get(row.key(2)) else fail row.invalid_cell(2, unknown_loom)
    loom.visits.push(period_in(row))
  })

  for _, edit log in looms { log.put_in_order() }
  closures = load_closures(folder)

  // The rows take most of the memory, so each loom's are freed as soon as they've been used.
  var loaded = List<Loom>()
  for _, log in take looms { loaded.push(log.loom(closures)) }
  Mill { looms: loaded, closures, styles }
}

fn load_styles(folder: Path) -> Map<Text, Style> {
  var styles = Map<Text, Style>()
  each_row(folder, "styles.csv", ["style", "yarn", "width", "pattern", "speed"], row => {
    width = cells.parse_width(row.text(2)) else fail row.invalid_cell(2, "isn't like 190 or 190.5")
    speed = Speed.of(count_in(row, 4)) else fail row.invalid_cell(4, "has to be 1 or more")
    style = Style { name: row.text(0), yarn: row.key(1), width, pattern: row.key(3), speed }
    known = styles.get_or_insert(row.key(0), style)
    if known != (Style { ..style, name: known.name }) {
      fail row.invalid_cell(0, "is already listed with other details")
    }
  })

  styles
}

// A mill that never closes needs no file.
fn load_closures(folder: Path) -> Timeline {
  var closures = List<Period>()
  if io.exists("{folder}/closed.csv") {
    each_row(folder, "closed.csv", ["start", "end"], row => closures.push(period_in(row)))
  }

  Timeline(closures)
}

pub fn style_in(row: Row, column: Size, styles: Map<Text, Style>) -> Style {
  styles.get(row.key(column)) else fail row.invalid_cell(column, "isn't in styles.csv")
}

pub fn count_in(row: Row, column: Size) -> Size {
  number = row.text(column).parse_digits(10)
    else fail row.invalid_cell(column, "isn't a count in plain digits")
  Size.of(number) else fail row.invalid_cell(column, "is too large")
}

// The first two columns are the start and the end.
fn period_in(row: Row) -> Period {
  (start, end) = (row.time(0), row.time(1))
  if end < start { fail row.invalid("the end is before the start") }
  Period { start: minute_of(start), end: minute_of(end) }
}

// Puts the rows in order of time. Two that differ at the same time have no order, so they're
// refused.
fn LoomLog.put_in_order(edit self) {
  // Only identical rows are dropped.
  claim every change: Change {
    @changes.any(logged => logged.change == change)
      == (old @changes).any(logged => logged.change == change)
  }

  claim if succeeds {
    every i in 1..@changes.size { @changes[i - 1].change.at < @changes[i].change.at }
  }

  @readings.sort_by(reading => reading.at)
  for i in 1..@readings.size {
    (earlier, later) = (@readings[i - 1], @readings[i])
    if earlier.at == later.at and earlier.count != later.count {
      fail contradiction("counters.csv", earlier.line, later.line)
    }
  }

  @readings.dedup_by(reading => reading.at)

  @changes.sort_by(logged => logged.change.at)
  @changes.dedup_by(logged => logged.change)
  for i in 1..@changes.size {
    (earlier, later) = (@changes[i - 1], @changes[i])
    if earlier.change.at == later.change.at {
      fail contradiction("changes.csv", earlier.line, later.line)
    }
  }
}

// The rows have been put in order.
fn LoomLog.loom(self, closures: Timeline) -> Loom {
  by_minute = in_whole_minutes(@readings, closures)
  counter = Counter(by_minute.map(((_, reading)) => reading)) catch too_many {
    fail InvalidLog {
      file: "counters.csv",
      line: by_minute[too_many.position].0,
      message: "this loom's picks in this minute are too large",
    }
  }

  Loom {
    name: @name,
    counter,
    changes: @changes.map(logged => logged.change),
    verdicts: @verdicts,
    crew: crew_time(@visits, closures),
  }
}

fn contradiction(file: Str, earlier_line: Int, line: Int) -> InvalidLog {
  InvalidLog { file, line, message: "line {earlier_line} says otherwise for this loom and time" }
}
