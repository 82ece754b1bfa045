// A slow model of the schedule. Like a planner, it looks each change up in the table that `plan`
// prints, and steps over the closures by hand.
import random { Rng }
import ./cells { format_minute }
import ./made_up { Logs, style }

pub data Wanted { step: Int, style: Text, picks: Int, due: Int?, allow: Int? }

pub data Planner { printed_plan: Text, start: Int, efficiency: Int }

// The steps rise, and the dues are near enough that every status is common.
pub fn draw_orders(edit rng: Rng, start: Int) -> List<Wanted> {
  List.filled_by(rng.below(6), at => Wanted {
    step: 4 * at + rng.below(4),
    style: ["A", "B", "Twill", "Wide"][rng.below(4)],
    picks: [0, 21_000, rng.below(30_000)][rng.below(3)],
    due: if rng.below(5) == 0 { none } else { start - 10 + rng.below(200 * (at + 1)) },
    allow: if rng.below(3) == 0 { 20 * rng.below(4) } else { none },
  })
}

pub fn Wanted.csv_row(self, loom: Str) -> Text {
  due = @due.map(at => format_minute(at)) else ""
  "{loom},{@step},{@style},{@picks},{due},{@allow.map(minutes => "{minutes}") else ""}"
}

pub fn cells_in(line: Str) -> List<Text> {
  line.split_text("  ").map(cell => "{cell.trim()}").filter(cell => not cell.is_empty())
}

data Figure { change: Text, basis: Text, allow: Int?, eight_in_ten: Int? = none }

fn Planner.look_up(self, from: Str, to: Str) -> Figure {
  if from == to { return Figure { change: "none", basis: "-", allow: 0 } }

  var parts = List<Text>()
  if style(from).yarn != style(to).yarn { parts.push("yarn") }
  if style(from).width != style(to).width { parts.push("width") }
  if style(from).pattern != style(to).pattern { parts.push("pattern") }
  change = parts.join(" + ")
  line = @printed_plan.lines().last_where(each => each.starts_with("{change}  "))
    else return Figure { change, basis: "unknown", allow: none }
  row = cells_in(line)
  Figure { change, basis: row[1], allow: row[6].to_int(), eight_in_ten: row[8].to_int() }
}

// The cells of one loom's rows.
pub fn Planner.rows(self, loom: Str, logs: Logs, orders: [Wanted]) -> List<List<Text>> {
  var on_loom: Text = orders.first()?.style else return []
  for (at, from, to) in logs.changes {
    if at <= @start and from != to { on_loom = to }
  }

  var rows = List<List<Text>>(), needed = 0, delay = 0, is_known = true
  for order in orders {
    var figure = @look_up(on_loom, order.style)
    if order.allow is not none {
      figure = Figure { change: figure.change, basis: "given", allow: order.allow }
    }

    on_loom = order.style
    is_known = is_known and figure.allow is not none
    var steady = "-", done = "-", status = "unknown"
    if is_known and figure.allow is some(allow) {
      if figure.eight_in_ten is some(slow) and slow > allow { delay += slow - allow }
      needed += allow
      steady = format_minute(@walk(logs, needed))
      for _ in 0..order.picks * 100 by style(order.style).speed * @efficiency { needed += 1 }
      done = format_minute(@walk(logs, needed))
      status = match order.due {
        none => "-"
        some(due) if @walk(logs, needed) > due => "late"
        some(due) if @walk(logs, needed + delay) > due => "at risk"
        else => "on time"
      }
    }

    due = order.due.map(at => format_minute(at)) else "-"
    shown = figure.allow.map(minutes => "{minutes}") else "-"
    names: List<Text> = [loom, "{order.step}", order.style, figure.change, figure.basis]
    rows.push(names + [steady, done, due, status, shown])
  }

  rows
}

fn Planner.walk(self, logs: Logs, open_minutes: Int) -> Int {
  var now = @start, passed = 0
  while passed < open_minutes {
    if not logs.closures.any(((start, end)) => start <= now < end) { passed += 1 }
    now += 1
  }

  now
}
