// Reads a CSV file a row at a time, and words what's wrong with it.
import csv
import io
import time

pub data InputError { message: Text }

pub type Row { path: read Path, reader: read csv.LineReader }

pub fn file_error(path: Path, problem: Str) -> InputError {
  InputError { message: "{path}: {problem}" }
}

// Passes on each row of a file, which must have these columns and at least one row.
pub fn each_row(path: Path, columns: [Str], handle: fn(Row) fails InputError) {
  var reader = csv.named_line_reader(','), has_rows = false
  io.reader(path).each_line(line => {
    match reader.add_line(line) {
      :row => {
        if not has_rows and columns.first_where(name => reader.get(name) is none) is some(name) {
          fail file_error(path, "there's no column called {name}")
        }

        has_rows = true
        handle(Row { path, reader })
      }
      :need_input => {}
      :invalid(kind) => fail file_error(path, "line {reader.error_line()}: {kind.message()}")
    }
  }) catch io.Error(e) {
    fail InputError { message: "{e.unquoted()}" }
  }

  if reader.end() is :invalid(kind) {
    fail file_error(path, "line {reader.error_line()}: {kind.message()}")
  }

  if not has_rows { fail file_error(path, "there are no rows of data") }
}

pub fn Row.error(self, column: Str, problem: Str) -> InputError {
  file_error(@path, "line {@reader.line}: {column} {problem}")
}

pub fn Row.text(self, column: Str) -> Str {
  (@reader.get(column) else panic("each_row has checked the columns")).trim()
}

pub fn Row.time(self, column: Str) -> Moment {
  time.parse(@text(column))
    else fail @error(column, "must be a time with its zone, such as 2026-01-15T11:00:00Z")
}

// Returns none for a missing value, which is a blank or NaN.
pub fn Row.optional_number(self, column: Str) -> F64? {
  cell = @text(column)
  if cell.is_empty() or cell.equals_no_case_ascii("nan") { return none }
  if cell.to_float() is some(number) and number.is_finite() { return number }
  fail @error(column, "must be a number")
}

pub fn Row.number(self, column: Str) -> F64 {
  @optional_number(column) else fail @error(column, "is missing")
}
