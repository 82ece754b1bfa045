// The text that the command prints.
import unicode
import ./cells { format_minute }
import ./changeovers { Changeover, Reason }
import ./fit { Minutes, Sample }
import ./jobs { Basis }
import ./kinds { Part, kind_of }
import ./plan { Allowance, Cost, Plan, Row, enough_samples, samples_of }
import ./schedule { Entry, Schedule }

// Each changeover, in order of time.
pub fn list(changeovers: [Changeover]) -> Text {
  var measured = List<List<Text>>(), left_out = List<List<Text>>()
  for each in changeovers.sorted_by(each => (each.change.at, each.loom[..])) {
    names: List<Text> = [each.loom, each.change.old_style.name, each.change.new_style.name]
    match each.outcome {
      :measured(found) => {
        minutes = found.minutes
        span = minutes.span
        numbers = [minutes.work, minutes.waiting, minutes.trial, minutes.closed, span.minutes()]
        details: List<Text> = [
          kind_of(each.change).kind_name(),
          format_minute(span.start),
          format_minute(span.end),
        ]
        measured.push(names + details + numbers.map(number => "{number}"))
      }
      :left_out(reason) =>
        left_out.push(names + [format_minute(each.change.at), "{reason.message}"])
    }
  }

  headings = ["Loom", "From", "To", "Change", "Last good cloth", "Steady again"]
  var text = "Measured: {measured.size}\n"
  text += table_of(headings, ["Work", "Waiting", "Trial", "Closed", "Span"], measured)
  text += "\nLeft out: {left_out.size}\n"
  text + table_of(["Loom", "From", "To", "Logged", "Why"], [], left_out)
}

pub fn planning(changeovers: [Changeover]) -> Text {
  samples = samples_of(changeovers)
  if samples.is_empty() { return summary(changeovers) }
  found = Plan(samples)
  "{summary(changeovers)}\n{costs_section(found.costs, samples)}\n{allowances_section(found.rows)}"
}

pub fn scheduling(changeovers: [Changeover], schedules: [Schedule]) -> Text {
  statuses = schedules.flat_map(each => each.entries.map(entry => entry.status()))
  scheduled = statuses.count(status => status != :unknown).with_commas()
  late = statuses.count(status => status == :late).with_commas()
  at_risk = statuses.count(status => status == :at_risk).with_commas()
  orders = statuses.size.with_noun("order")

  headings = ["Loom", "Step", "Style", "Change", "Basis", "Steady", "Done", "Due", "Status"]
  rows = schedules.flat_map(each => each.entries.map(entry => order_cells(each.loom, entry)))
  measured_line(changeovers)
    + "Scheduled {scheduled} of {orders}: {late} late and {at_risk} at risk.\n"
    + table_of(headings, ["Allow"], rows)
}

fn measured_line(changeovers: [Changeover]) -> Text {
  measured = changeovers.count(each => each.outcome is :measured(_))
  changes = changeovers.size.with_noun("style change", "style changes")
  "Measured {measured.with_commas()} of {changes}.\n"
}

fn summary(changeovers: [Changeover]) -> Text {
  measured = changeovers.filter_map(each => each.minutes())
  var text = measured_line(changeovers)
  for reason in Reason.all {
    count = changeovers.count(each => each.outcome == :left_out(reason))
    if count > 0 {
      text += "Left out {count.with_commas()}: {reason.message}.\n"
    }
  }

  if measured.is_empty() { return text }

  text += "{measured.sum(each => each.span.minutes()).with_commas()} minutes in all: "
  text += "{measured.sum(each => each.work).with_commas()} work, "
  text += "{measured.sum(each => each.waiting).with_commas()} waiting, "
  text += "{measured.sum(each => each.trial).with_commas()} trial and "
  text += "{measured.sum(each => each.closed).with_commas()} closed.\n"
  without_work = measured.count(each => each.work == 0)
  if without_work > 0 {
    text += "{without_work.with_commas()} had no work at all. Are crew visits missing?\n"
  }

  text
}

fn costs_section(costs: [Cost], samples: [Sample]) -> Text {
  var rows = List<List<Text>>(), notes = ""
  for cost in costs {
    names = cost.parts.names()
    var row: List<Text> = [names, "{cost.seen}"]
    row += minute_cells(cost.estimate.minutes)
    row.push(cost.estimate.error.map(error => error.to_fixed(0)) else "-")
    rows.push(row)

    if cost.parts.list().size > 1 {
      notes += "{names}: these logs can't separate them, so they share one cost.\n"
    }

    if not cost.companions.list().is_empty() {
      notes += "{names}: only seen on top of {cost.companions.names()}, so it may cost more alone.\n"
    }
  }

  for part in Part.all {
    if not samples.any(sample => sample.kind.has(part)) {
      notes += "{part.name}: no change of it was measured, so its cost is unknown.\n"
    }
  }

  "Minutes that each change adds\n"
    + table_of(["Change"], ["Seen", "Work", "Waiting", "Trial", "Total", "±"], rows)
    + "Every changeover takes the base. ± is the total's standard error.\n"
    + notes
}

fn allowances_section(rows: [Row]) -> Text {
  numbers = ["Seen", "Work", "Waiting", "Trial", "Allow", "Median", "8 in 10"]
  "Minutes to allow while the mill is open\n"
    + table_of(["Change", "Basis"], numbers, rows.map(allowance_cells))
    + "A kind seen {enough_samples} times gets its own average. Rarer ones are added up where possible.\n"
    + "Half of those seen were done within the median, and 8 in 10 within the last column.\n"
}

fn allowance_cells(row: Row) -> List<Text> {
  minutes = row.allowance.minutes().map(minute_cells) else List<Text>.filled(4, "-")
  start: List<Text> = [row.kind.kind_name(), allowance_label(row.allowance), "{row.totals.size}"]
  start
    + minutes
    + [50, 80].map(percent => row.percentile(percent).map(total => "{total}") else "-")
}

fn allowance_label(allowance: Allowance) -> Text {
  match allowance {
    :average(_) => "average"
    :added_up(_) => "added up"
    :unknown => "unknown"
  }
}

fn order_cells(loom: Str, entry: Entry) -> List<Text> {
  (job, order) = (entry.job, entry.job.order)
  [
    loom,
    "{order.step}",
    order.style.name,
    job.kind?.kind_name() else "none",
    basis_label(job.basis),
    entry.times.map(times => format_minute(times.steady)) else "-",
    entry.times.map(times => format_minute(times.done)) else "-",
    order.due.map(format_minute) else "-",
    entry.status().label,
    job.allow().map(minutes => "{minutes}") else "-",
  ]
}

fn basis_label(basis: Basis) -> Text {
  match basis {
    :same_style => "-"
    :given(_) => "given"
    :planned(allowance, _) => allowance_label(allowance)
  }
}

fn minute_cells(minutes: Minutes) -> List<Text> {
  [minutes.work, minutes.waiting, minutes.trial, minutes.total()].map(number => "{number}")
}

// The columns of words come first, and then those of numbers. With no rows, there's no table.
fn table_of(words: [Str], numbers: [Str], rows: [List<Text>]) -> Text {
  if rows.is_empty() { return "" }
  var lines: List<List<Text>> = [(words + numbers).map(heading => "{heading}")]
  lines.extend(rows)
  alignments = words.map(_ => unicode.Align.left) + numbers.map(_ => unicode.Align.right)
  unicode.format_table(lines, alignments)
}
