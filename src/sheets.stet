// Reads a CSV file a row at a time, since a year of counter readings can be very long.
import csv
import io
import unicode
import ./cells

pub data InvalidLog { file: Text, line: Int?, message: Text }

pub fn InvalidLog.describe(self) -> Text {
  if @line is some(line) { "{@file}, line {line}: {@message}" } else { "{@file}: {@message}" }
}

// The cells that were asked for are numbered in the order in which they were asked for.
pub type Row { file: Str, pub readonly line: Int, columns: [Str], positions: [Int?], cells: [Text] }

// The file may have other columns too, in any order.
pub fn each_row(folder: Path, file: Str, columns: [Str], handle: fn(Row) fails InvalidLog) {
  each_row_with(folder, file, columns, [], handle)
}

// The optional columns are numbered after the required ones.
pub fn each_row_with(
  folder: Path,
  file: Str,
  required: [Str],
  optional: [Str],
  handle: fn(Row) fails InvalidLog,
) {
  var input = io.reader("{folder}/{file}")
  header = read_header(edit input)
    else fail InvalidLog { file, line: none, message: "the file is empty" }
  var reader = csv.named_line_reader_with(csv.Options {
    separator: find_separator(header.utf8_lossy(), required),
    // find_column refuses those that matter.
    header_rules: csv.HeaderRules { duplicate_names: :first },
  })

  for line in header.split('\n') { _ = is_row(reader.add_line(line), reader, file) }
  columns = required + optional
  positions = columns.map(column => {
    position = find_column(reader.names, column, file)
    if position is none and required.has(column) {
      fail InvalidLog { file, line: 1, message: "no column is called {column}" }
    }

    position
  })

  input.each_line(line => {
    if is_row(reader.add_line(line), reader, file) {
      handle(Row { file, line: reader.line, columns, positions, cells: reader.row })
    }
  })

  _ = is_row(reader.end(), reader, file)
}

// A heading in quotes may have line breaks in it.
fn read_header(edit input: io.Reader) -> List<u8>? {
  var header = try input.read_line()
  var quotes = header.count(byte => byte == '"')
  while quotes % 2 == 1 and input.read_line() is some(line) {
    header.push('\n')
    header.extend(line)
    quotes += line.count(byte => byte == '"')
  }

  header
}

// Another column's heading can mislead a guess, so look for the columns first.
fn find_separator(header: Str, columns: [Str]) -> csv.Separator {
  separators: [csv.Separator; 2] = [',', ';']
  for separator in separators {
    rows = csv.rows(header, separator) catch _ { continue }
    keys = rows.flat_map(names => names.map(heading_key))
    if columns.all(column => keys.any(key => key == column)) { return separator }
  }

  csv.guess_separator(header)
}

fn heading_key(name: Str) -> Text { cells.name_key(unicode.trim(name)) }

// Spreadsheets often end with rows of empty cells, which don't count.
fn is_row(step: csv.LineResult, reader: csv.LineReader, file: Str) -> Bool {
  match step {
    :row => not reader.row.all(cell => cell.is_blank())
    :need_input => false
    :invalid(:invalid_utf8) => fail InvalidLog {
      file,
      line: reader.error_line(),
      message: "this isn't UTF-8, so save the file as CSV UTF-8",
    }
    :invalid(kind) => fail InvalidLog {
      file,
      line: reader.error_line(),
      message: "{kind.message()}",
    }
  }
}

fn find_column(names: [Text], column: Str, file: Str) -> Int? {
  keys = names.map(heading_key)
  if keys.count(key => key == column) > 1 {
    fail InvalidLog { file, line: 1, message: "two columns are called {column}" }
  }

  keys.find_where(key => key == column)
}

// An optional column that the file lacks is blank in every row.
fn Row.cell(self, column: Size) -> Str {
  if @positions[column] is some(position) { @cells[position] } else { "" }
}

pub fn Row.is_blank(self, column: Size) -> Bool { unicode.trim(@cell(column)).is_empty() }

pub fn Row.text(self, column: Size) -> Str {
  text = unicode.trim(@cell(column))
  if text.is_empty() { fail @invalid("{@columns[column]} is blank") }
  text
}

pub fn Row.key(self, column: Size) -> Text { cells.name_key(@text(column)) }

pub fn Row.time(self, column: Size) -> Moment {
  cells.parse_time(@text(column))
    else fail @invalid_cell(column, "isn't like 2026-03-02 14:05 or 02.03.2026 14:05")
}

pub fn Row.invalid(self, message: Str) -> InvalidLog {
  InvalidLog { file: @file, line: @line, message }
}

pub fn Row.invalid_cell(self, column: Size, problem: Str) -> InvalidLog {
  @invalid("{@columns[column]} \"{@cell(column)}\" {problem}")
}
