// Reads a CSV file a row at a time, since a year of counter readings can be very long.
import csv
import io
import unicode
import ./cells

pub data InvalidLog { file: Text, line: Int?, message: Text }

pub fn InvalidLog.describe(self) -> Text {
  if @line is some(line) { "{@file}, line {line}: {@message}" } else { "{@file}: {@message}" }
}

// The cells that were asked for are numbered in the order in which they were asked for.
pub type Row { file: Str, pub readonly line: Int, columns: [Str], positions: [Int], cells: [Text] }

// The file may have other columns too, in any order.
pub fn each_row(folder: Path, file: Str, columns: [Str], handle: fn(Row) fails InvalidLog) {
  var input = io.reader("{folder}/{file}")
  header = input.read_line() else fail InvalidLog { file, line: none, message: "the file is empty" }
  var reader = csv.named_line_reader(csv.guess_separator(header.utf8_lossy()))
  _ = is_row(reader.add_line(header), reader, file)
  positions = columns.map(column => find_column(reader.names, column, file))

  input.each_line(line => {
    if is_row(reader.add_line(line), reader, file) {
      handle(Row { file, line: reader.line, columns, positions, cells: reader.row })
    }
  })

  _ = is_row(reader.end(), reader, file)
}

// Spreadsheets often end with rows of empty cells, which don't count.
fn is_row(step: csv.LineResult, reader: csv.LineReader, file: Str) -> Bool {
  match step {
    :row => not reader.row.all(cell => cell.is_blank())
    :need_input => false
    :invalid(:invalid_utf8) => fail InvalidLog {
      file,
      line: reader.error_line(),
      message: "this isn't UTF-8, so save the file as CSV UTF-8",
    }
    :invalid(kind) => fail InvalidLog {
      file,
      line: reader.error_line(),
      message: "{kind.message()}",
    }
  }
}

fn find_column(names: [Text], column: Str, file: Str) -> Int {
  keys = names.map(name => cells.name_key(unicode.trim(name)))
  if keys.count(key => key == column) > 1 {
    fail InvalidLog { file, line: 1, message: "two columns are called {column}" }
  }

  keys.find_where(key => key == column)
    else fail InvalidLog { file, line: 1, message: "no column is called {column}" }
}

pub fn Row.text(self, column: Size) -> Str {
  text = unicode.trim(@cells[@positions[column]])
  if text.is_empty() { fail @invalid("{@columns[column]} is blank") }
  text
}

pub fn Row.key(self, column: Size) -> Text { cells.name_key(@text(column)) }

pub fn Row.time(self, column: Size) -> Moment {
  cells.parse_time(@text(column))
    else fail @invalid_cell(column, "isn't like 2026-03-02 14:05 or 02.03.2026 14:05")
}

pub fn Row.invalid(self, message: Str) -> InvalidLog {
  InvalidLog { file: @file, line: @line, message }
}

pub fn Row.invalid_cell(self, column: Size, problem: Str) -> InvalidLog {
  @invalid("{@columns[column]} \"{@cells[@positions[column]]}\" {problem}")
}
