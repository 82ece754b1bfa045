// The text that the command prints.
import unicode
import ./cells { format_minute }
import ./changeovers { Changeover }
import ./kinds { kind_of }

// Each changeover, in order of time.
pub fn list(changeovers: [Changeover]) -> Text {
  var measured = List<List<Text>>(), left_out = List<List<Text>>()
  for each in changeovers.sorted_by(each => (each.change.at, each.loom[..])) {
    names: List<Text> = [each.loom, each.change.old_style.name, each.change.new_style.name]
    match each.outcome {
      :measured(found) => {
        minutes = found.minutes
        span = minutes.span
        numbers = [minutes.work, minutes.waiting, minutes.trial, minutes.closed, span.minutes()]
        details: List<Text> = [
          kind_of(each.change).kind_name(),
          format_minute(span.start),
          format_minute(span.end),
        ]
        measured.push(names + details + numbers.map(number => "{number}"))
      }
      :left_out(reason) =>
        left_out.push(names + [format_minute(each.change.at), "{reason.message}"])
    }
  }

  headings = ["Loom", "From", "To", "Change", "Last good cloth", "Steady again"]
  var text = "Measured: {measured.size}\n"
  text += table_of(headings, ["Work", "Waiting", "Trial", "Closed", "Span"], measured)
  text += "\nLeft out: {left_out.size}\n"
  text + table_of(["Loom", "From", "To", "Logged", "Why"], [], left_out)
}

// The columns of words come first, and then those of numbers. With no rows, there's no table.
fn table_of(words: [Str], numbers: [Str], rows: [List<Text>]) -> Text {
  if rows.is_empty() { return "" }
  var lines: List<List<Text>> = [(words + numbers).map(heading => "{heading}")]
  lines.extend(rows)
  alignments = words.map(_ => unicode.Align.left) + numbers.map(_ => unicode.Align.right)
  unicode.format_table(lines, alignments)
}
