// Writes the folder logs/ on a simulated machine, where the real main reads it.
import random { Rng }
import server/scenarios { write_file }
import ../cells { format_minute, minute_of, start_of }
import ../helpers { one_changeover }
import ../made_up { Logs, style }
import ../main
import ../mill { Style }
import ../periods { Minute }

pub table Log | header: Str {
  styles      | "style,yarn,width,pattern,speed"
  counters    | "loom,time,picks"
  changes     | "loom,time,from,to"
  approvals   | "loom,time,style,result"
  visits      | "loom,start,end"
  closed      | "start,end"
  orders      | "loom,step,style,picks,due,allow"
}

pub fn Log.write(self, rows: [Text]) {
  write_file("logs/{@name}.csv", "{@header}\n{rows.join("\n")}")
}

// The rows of each log that's to be written.
pub type Folder { rows: Map<Log, List<Text>> }

pub fn Folder.new(styles: [Style]) -> Folder {
  var folder = Folder { rows: Map() }
  rows = styles.map(each => "{each.name},{each.yarn},{each.width},{each.pattern},{each.speed}")
  folder.add(:styles, rows)
  folder
}

// The looms are T0, T1 and so on, and have the same closures.
pub fn Folder.of_drawn(looms: [Logs]) -> Folder {
  var folder = Folder(["A", "B", "Twill", "Wide"].map(name => style(name)))
  for number, logs in looms { folder.add_loom("T{number}", logs) }
  folder.add(:closed, looms[0].closures.map(period_cells))
  folder
}

pub fn Folder.add(edit self, log: Log, rows: [Text]) { @rows.get_or_insert(log, []).extend(rows) }

pub fn Folder.add_loom(edit self, loom: Str, logs: Logs) {
  @add_counts(loom, logs.readings.map(each => (start_of(each.at), each.count)))
  @add(:changes, logs.changes.map(((at, from, to)) => "{loom},{format_minute(at)},{from},{to}"))
  for (verdicts, result) in [(logs.approvals, "onay"), (logs.rejections, "ret")] {
    @add(:approvals, verdicts.map(((at, name)) => "{loom},{format_minute(at)},{name},{result}"))
  }

  @add(:visits, logs.visits.map(ends => "{loom},{period_cells(ends)}"))
}

// These readings may have seconds.
pub fn Folder.add_counts(edit self, loom: Str, counts: [(Moment, Size)]) {
  @add(:counters, counts.map(((at, count)) => "{loom},{time_cell(at)},{count}"))
}

// Shuffles the rows, and repeats some of them in lower case. A loom is shown as it's first spelled.
pub fn Folder.scramble(edit self, edit rng: Rng) {
  for _, edit rows in @rows {
    rng.shuffle(edit rows)
    rows.append(rows.filter(_ => rng.below(4) == 0).map(row => row.lower_ascii()))
  }
}

pub fn Folder.write(self) {
  for log, rows in @rows { log.write(rows) }
}

fn time_cell(at: Moment) -> Text {
  if at == at.round_down(1m) { format_minute(minute_of(at)) } else { "{at}".trim_suffix("Z") }
}

pub fn period_cells(ends: (Minute, Minute)) -> Text {
  "{format_minute(ends.0)},{format_minute(ends.1)}"
}

// The scene may write files and run commands.
pub fn on_a_machine(scene: fn()) { scenarios.run(main.main, autostart: false, scene) }

// These logs are written out as text, for the tests that damage or replace a file.
pub fn with_one_changeover(scene: fn()) {
  on_a_machine(() => {
    for (name, text) in one_changeover { write_file("logs/{name}", text) }
    scene()
  })
}
