// What the two CSV inputs have in common.
import csv
import unicode
import ./events { Seconds }

pub data Problem { line: Int, message: Text }

Problem is Shown {
  fn text(self) -> Text { "line {@line}: {@message}" }
}

// Reads the header, which has to name each of `columns`, in any order and any case.
pub fn open(text: Str, columns: [Str]) -> csv.Reader {
  var reader = csv.named_reader(text, ',')
  reader.rename_columns(name => name.trim().lower_ascii())
  for column in columns {
    if not reader.names.has(column) { fail problem(reader, "there's no column called {column}") }
  }

  reader
}

pub fn problem(row: csv.Reader, message: Str) -> Problem { Problem { line: row.line, message } }

pub fn cell(row: csv.Reader, column: Str) -> Str {
  unicode.trim(row.get(column) else panic("`open` checked the columns"))
}

pub fn required(row: csv.Reader, column: Str) -> Str {
  text = cell(row, column)
  if text.is_empty() { fail problem(row, "{column} is empty") }
  text
}

// Reads a whole number of minutes, and returns it in seconds.
pub fn parse_minutes(text: Str) -> Seconds? {
  count = try u32.of(try text.to_u64())
  Int(count) * 60
}

pub fn minutes(row: csv.Reader, column: Str) -> Seconds {
  parse_minutes(cell(row, column))
    else fail problem(row, "{column} should be a whole number of minutes")
}
